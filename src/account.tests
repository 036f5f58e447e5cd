import test_tabs { css, open_tab }
import server/scenarios { anonymous, checkpoint, wait }
import ./examples { basin }
import ./main { play }
import ./people
import ./reset
import ./sites
import ./users { invited, mailed_code, sign_in_by_form, signed_in }

test "signing in takes the right password, which its owner can change" with scenarios, test_tabs {
  play(() => {
    (_, tab) = (invited("ann"), open_tab("/"))
    sign_in_by_form(tab, "ann", "a-wrong-one")
    expect tab.is_visible("Those details don't match an account.")
    sign_in_by_form(tab, "ann", "a-password")
    tab.visit("/account")
    tab.type("Current password", "a-password")
    tab.type("New password", "another-password")
    tab.click("Change password")
    expect tab.is_visible("Your password has been changed.")
  })
}

test "a visitor can't create an account, and is told to ask for an invitation"
    with scenarios, test_tabs {
  play(() => {
    (tab, since) = (open_tab("/"), checkpoint())
    expect tab.texts(css("button, a")) == ["Sign in", "Forgot your password?"]
    expect tab.is_visible("New here? Ask the consultancy for an invitation.")
    code = each(none, some(""), some("1234"))
    expect anonymous()
        .send(Server.account.join("dee", "dee@example.com", "a-password", code)) fails e
      and e.message == "You need an invitation to join."
    expect anonymous().send(Server.account.sign_in("dee@example.com", "a-password")) fails _
    anonymous().send(Server.reset.send_link("dee@example.com"))

    // Mail does go to someone who is invited.
    _ = invited("bo")
    wait(1m)
    expect since.outgoing_calls("MAIL dee@example.com").is_empty()
    expect signed_in("admin").send(Server.people.list()).map(it => copy it.name).sorted()
      == ["Admin", "bo"]
  })
}

test "someone whom a consultant invites chooses a password, signs in and posts a site"
    with scenarios, test_tabs {
  play(() => {
    office = invited("eve", :consultant).open_tab("/people")
    since = checkpoint()
    office.type("Their name", "Cy")
    office.type("Their email", "cy@example.com")
    office.click("Invite")

    tab = open_tab("/reset#{mailed_code("cy", since)}", browser: "cy")
    tab.type("Password", "a-password")
    tab.click("Set password")
    tab.click("Sign in with it")
    sign_in_by_form(tab, "cy", "a-password")
    expect tab.is_visible("Post soil to remove")
    tab.visit("/sites/{signed_in("cy").send(Server.sites.post(:dig, basin()))}")
    expect tab.is_visible("Basin Lane · Managed by you")
  })
}
