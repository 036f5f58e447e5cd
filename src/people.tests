import test_tabs { open_tab }
import server/scenarios { checkpoint }
import ./main { play }
import ./people
import ./users { choose_password, id_of, invited, mailed_code, signed_in }

test "an admin invites someone as a consultant, demotes them, and disables them"
    with scenarios, test_tabs {
  play(() => {
    (office, since) = (signed_in("admin").open_tab("/account"), checkpoint())
    office.click("People")
    office.type("Their name", "eve")
    office.type("Their email", "eve@example.com")
    office.type("Their role", "consultant")
    office.click("Invite")
    choose_password(mailed_code("eve", since))

    eve = signed_in("eve")
    expect eve.send(Server.people.list()).size == 2
    office.click("Make eve@example.com manager")
    expect eve.send(Server.people.list()) fails e and e.kind is :forbidden
    office.click("Disable eve@example.com")
    expect eve.send(Server.people.list()) fails e and e.kind is :signed_out
  })
}

test "a consultant can't give a role, or change their equals or an admin" with scenarios {
  play(() => {
    (eve, _) = (invited("eve", :consultant), invited("hal", :consultant))
    inviting = Server.people.invite("jo", "jo@example.com", :consultant)
    expect eve.send(inviting) fails e and e.kind is :forbidden
    for person in eve.send(Server.people.list()) {
      expect eve.send(Server.people.set_disabled(person.id, true)) fails e and e.kind is :forbidden
    }
  })
}

test "an admin can disable another, even the first, but not themselves" with scenarios {
  play(() => {
    (ida, first) = (invited("ida", :admin), signed_in("admin"))
    ida.send(Server.people.set_disabled(id_of(ida, "admin"), true))
    expect first.send(Server.people.list()) fails e and e.kind is :signed_out
    expect ida.send(Server.people.set_disabled(id_of(ida, "ida"), true)) fails e
      and e.kind is :forbidden
  })
}
