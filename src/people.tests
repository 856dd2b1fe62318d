import test_tabs { css }
import server/scenarios { anonymous, checkpoint }
import ./account
import ./helpers { id_of, invited, mailed_code, signed_in }
import ./main { play, play_with }
import ./people
import ./reset

test "an admin invites someone as staff, demotes them, and disables them"
    with scenarios, test_tabs {
  play(() => {
    (office, since) = (signed_in("admin").open_tab("/account"), checkpoint())
    office.click("People")
    office.type("Their name", "ann")
    office.type("Their email", "ann@example.com")
    office.type("Their role", "staff")
    office.click("Invite")
    anonymous().send(Server.reset.set_password(mailed_code("ann", since), "a-password"))

    ann = signed_in("ann")
    expect ann.send(Server.people.list()).size == 2
    office.click("Make ann@example.com viewer")
    expect ann.send(Server.people.list()) fails e and e.kind is :forbidden
    office.click("Disable ann@example.com")
    expect ann.send(Server.people.list()) fails e and e.kind is :signed_out
  })
}

test "staff can't give a role, or change their equals or an admin" with scenarios {
  play(() => {
    (ann, _) = (invited("ann", :staff), invited("bo", :staff))
    inviting = Server.people.invite("cy", "cy@example.com", :staff)
    expect ann.send(inviting) fails e and e.kind is :forbidden
    for person in ann.send(Server.people.list()) {
      expect ann.send(Server.people.set_disabled(person.id, true)) fails e and e.kind is :forbidden
    }
  })
}

test "someone who may not invite or give a role is told that, and no more" with scenarios {
  play(() => {
    (vi, pat) = (invited("vi"), invited("pat", :planner))
    expect vi.send(Server.people.invite("Cy", "cy@example.com", :viewer)) fails e
      and e.message == "You don't have permission to do that."
    for giving in [
      Server.people.invite("Cy", "cy@example.com", :staff),
      Server.people.set_role(id_of("vi"), :staff),
    ] {
      expect pat.send(giving) fails e and e.message == "You aren't allowed to do that."
    }
  })
}

test "an admin can disable another, even the first, but not themselves" with scenarios {
  play(() => {
    (ann, first) = (invited("ann", :admin), signed_in("admin"))
    (ann_id, first_id) = (id_of("ann"), id_of("admin"))
    ann.send(Server.people.set_disabled(first_id, true))
    expect first.send(Server.people.list()) fails e and e.kind is :signed_out
    expect ann.send(Server.people.set_disabled(ann_id, true)) fails e and e.kind is :forbidden
  })
}

test "nobody is invited if the site can't send mail" with scenarios {
  play_with(["MAIL_FROM=app@example.com"], () => {
    admin = signed_in("admin")
    expect admin.send(Server.people.invite("Ann", "ann@example.com", :viewer)) fails e
      and e.message == "This site can't send email yet."
    expect admin.send(Server.people.list()).size == 1
  })
}

test "a planner can't turn someone who's invited as staff into a viewer" with scenarios {
  play(() => {
    (admin, pat) = (signed_in("admin"), invited("pat", :planner))
    admin.send(Server.people.invite("Sam", "sam@example.com", :staff))
    expect pat.send(Server.people.invite("Sam", "sam@example.com", :viewer)) fails e
      and e.kind is :forbidden
    expect admin.send(Server.people.list()).map(it => it.role) == [:admin, :planner, :staff]

    // An admin can, and the planner may then send them a new link.
    for inviter in [admin, pat] {
      inviter.send(Server.people.invite("Sam", "sam@example.com", :viewer))
      expect pat.send(Server.people.list()).map(it => it.role) == [:admin, :planner, :viewer]
    }
  })
}

fn is_disabled(name: Str) -> Bool {
  signed_in("admin")
    .send(Server.people.list())
    .any(it => it.email == "{name}@example.com" and it.is_disabled)
}

fn can_sign_in(name: Str) -> Bool {
  anonymous().post_call(Server.account.sign_in("{name}@example.com", "a-password")).status() == 200
}

test "only an admin can enable someone, whoever disabled them" with scenarios, test_tabs {
  play(() => {
    (admin, pat, cy) = (signed_in("admin"), invited("pat", :planner), invited("cy", :staff))
    _ = (invited("sam", :staff), invited("vi"))
    (sam_id, vi_id) = (id_of("sam"), id_of("vi"))
    admin.send(Server.people.set_disabled(sam_id, true))
    cy.send(Server.people.set_disabled(vi_id, true))

    for colleague in [pat, cy] {
      for (name, id) in [("sam", sam_id), ("vi", vi_id)] {
        expect colleague.send(Server.people.set_disabled(id, false)) fails e
          and e.kind is :forbidden
        expect colleague.send(Server.people.invite(name, "{name}@example.com", :viewer)) fails _
        expect is_disabled(name) and not can_sign_in(name)
      }

      tab = colleague.open_tab("/people")
      expect tab.count(css("button", text: "Enable")) == 0
      expect tab.texts(css("li small"))[3..] == ["staff, disabled", "viewer, disabled"]
    }

    office = admin.open_tab("/people")
    for name in ["sam", "vi"] { office.click("Enable {name}@example.com") }
    expect signed_in("sam").send(Server.account.allowed()) == [:count, :invite]
    expect signed_in("vi").send(Server.account.allowed()).is_empty()
  })
}

test "a planner can't get round a disabled invitation by deleting it" with scenarios, test_tabs {
  play(() => {
    (admin, pat) = (signed_in("admin"), invited("pat", :planner))
    for name in ["sam", "vi"] {
      admin.send(Server.people.invite(name, "{name}@example.com", :viewer))
    }

    sam_id = id_of("sam")
    admin.send(Server.people.set_disabled(sam_id, true))
    expect pat.send(Server.people.withdraw(sam_id)) fails e and e.kind is :forbidden
    for address in ["sam@example.com", "Sam@Example.com"] {
      expect pat.send(Server.people.invite("Sam", address, :viewer)) fails _
    }

    tab = pat.open_tab("/people")
    expect not tab.is_visible("Delete sam@example.com")

    tab.click("Delete vi@example.com")
    admin.open_tab("/people").click("Delete sam@example.com")
    expect admin.send(Server.people.list()).map(it => it.role) == [:admin, :planner]
  })
}
