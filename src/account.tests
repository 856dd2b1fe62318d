import test_tabs { open_tab }
import server/scenarios { anonymous, checkpoint, wait }
import ./helpers { invited, sign_in_by_form }
import ./main { play }

test "signing in takes the right password, which its owner can change" with scenarios, test_tabs {
  play(() => {
    (_, tab) = (invited("ann"), open_tab("/lines"))
    sign_in_by_form(tab, "ann", "a-wrong-one")
    expect tab.is_visible("Those details don't match an account.")
    sign_in_by_form(tab, "ann", "a-password")
    tab.visit("/account")
    tab.type("Current password", "a-password")
    tab.type("New password", "another-password")
    tab.click("Change password")
    expect tab.is_visible("Your password has been changed.")
  })
}

test "nobody joins without an invitation, or is mailed a code" with scenarios {
  play(() => {
    (since, code) = (checkpoint(), each("null", `""`, `"123456"`))

    // It's written out, so that it fails if the route or its fields are renamed.
    fields = `"name":"bo","email":"bo@example.com","password":"a-password"`
    visitor = anonymous().with_header("idempotency-key", "joining-call")
    reply = visitor.post("/_calls/account/join", "\{{fields},\"code\":{code}}")
    expect reply.status() == 403 and reply.contains("You need an invitation to join.")
    wait(20s)
    expect since.outgoing_calls("MAIL bo@example.com").is_empty()
    expect anonymous().send(Server.account.sign_in("bo@example.com", "a-password")) fails _
  })
}
