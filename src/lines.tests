import test_tabs { open_tab }
import server/scenarios { anonymous }
import ./account { joined }
import ./main { play }

test "the team sees the lines, and a visitor is asked to sign in" with scenarios, test_tabs {
  play(() => {
    expect joined("vi").open_tab("/lines").is_visible("No lines yet")
    expect open_tab("/lines").is_visible("Team sign-in")
    expect anonymous().send(Server.lines.list()) fails e and e.kind is :signed_out
  })
}
