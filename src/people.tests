import test_tabs { BrowserTab, css, open_tab }
import server/scenarios { becomes_true, checkpoint, wait }
import ./account
import ./main { play }
import ./observing { words_for }
import ./people
import ./scene { scene_with_deal }
import ./users { choose_password, id_of, invited, mailed_code, sign_in_by_form, signed_in }

test "an admin invites someone as a consultant, demotes them, and disables them"
    with scenarios, test_tabs {
  play(() => {
    (office, since) = (signed_in("admin").open_tab("/account"), checkpoint())
    office.click("People")
    office.type("Their name", "eve")
    office.type("Their email", "eve@example.com")
    office.type("Their role", "consultant")
    office.click("Invite")
    choose_password(mailed_code("eve", since))

    eve = signed_in("eve")
    expect eve.send(Server.people.list()).size == 2
    office.click("Make eve@example.com manager")
    expect eve.send(Server.people.list()) fails e and e.kind is :forbidden
    office.click("Disable eve@example.com")
    expect eve.send(Server.people.list()) fails e and e.kind is :signed_out
  })
}

test "a consultant can't give a role, or change their equals or an admin" with scenarios {
  play(() => {
    (eve, _) = (invited("eve", :consultant), invited("hal", :consultant))
    inviting = Server.people.invite("jo", "jo@example.com", :consultant)
    expect eve.send(inviting) fails e and e.kind is :forbidden
    for person in eve.send(Server.people.list()) {
      expect eve.send(Server.people.set_disabled(person.id, true)) fails e and e.kind is :forbidden
    }
  })
}

test "an admin can disable another, even the first, but not themselves" with scenarios {
  play(() => {
    (ida, first) = (invited("ida", :admin), signed_in("admin"))
    ida.send(Server.people.set_disabled(id_of(ida, "admin"), true))
    expect first.send(Server.people.list()) fails e and e.kind is :signed_out
    expect ida.send(Server.people.set_disabled(id_of(ida, "ida"), true)) fails e
      and e.kind is :forbidden
  })
}

// Returns the code in the link that they're mailed.
fn invite_by_form(office: BrowserTab, name: Str) -> Text {
  since = checkpoint()
  office.type("Their name", name)
  office.type("Their email", "{name}@example.com")
  office.click("Invite")
  mailed_code(name, since)
}

const dead_link = "This link has been used or has expired."

test "deleting an invitation ends its link, and a new one works" with scenarios, test_tabs {
  play(() => {
    (scene, _, _) = scene_with_deal()
    office = scene.eve.open_tab("/people")
    code = invite_by_form(office, "flo")
    expect office.has_text(css(".list"), "flo@example.com")
    office.click("Delete flo@example.com")
    expect not office.has_text(css(".list"), "flo")
    expect choose_password(code) fails e and e.message == dead_link

    choose_password(invite_by_form(office, "flo"))
    expect signed_in("flo").send(Server.account.me()).name == "flo"
  })
}

test "an invitation's link works for a week" with scenarios, test_tabs {
  play(() => {
    (scene, _, _) = scene_with_deal()
    office = scene.eve.open_tab("/people")
    (flos, gils) = (invite_by_form(office, "flo"), invite_by_form(office, "gil"))
    office.close()
    wait(24h * 6)
    choose_password(flos)
    expect signed_in("flo").send(Server.account.me()).name == "flo"
    wait(24h * 2)
    expect choose_password(gils) fails e and e.message == dead_link
  })
}

test "someone who is disabled as they type keeps their words, once they can sign in again"
    with scenarios, test_tabs {
  play(() => {
    (scene, deal, _) = scene_with_deal()
    tab = scene.bo.open_tab("/deals/{deal}")
    tab.type("Message", "Gate opens at 7")
    scene.set_disabled("bo", true)
    expect becomes_true(1m, () => tab.is_visible("Your session has ended."))
    expect tab.is_visible("Sign in")

    scene.set_disabled("bo", false)
    sign_in_by_form(tab, "bo", "a-password")
    expect not tab.is_visible("Your session has ended.")
    expect tab.value("Message") == "Gate opens at 7" and words_for(scene.ann, deal).is_empty()
  })
}
