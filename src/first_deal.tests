// The example in README.md, step by step, in one browser.
import test_tabs { BrowserTab, css, open_tab }
import server/scenarios { checkpoint }
import ./main { play }
import ./observing { badges }
import ./users { mailed_code, sign_in_by_form }

fn follow_link(tab: BrowserTab, name: Str, code: Str) {
  tab.visit("/reset#{code}")
  tab.type("Password", "a-password")
  tab.click("Set password")
  tab.click("Sign in with it")
  sign_in_by_form(tab, name, "a-password")
}

fn switch_to(tab: BrowserTab, name: Str) {
  tab.click("Sign out")
  sign_in_by_form(tab, name, "a-password")
}

fn post_site(tab: BrowserTab, name: Str, per_day: Int, total: Int) {
  tab.type("Site name", name)
  tab.type("Location", "Mill Lane")
  tab.click(css("input[value=clay]"))
  tab.type("First day", "2027-03-08")
  tab.type("Last day", "2027-03-12")
  tab.type("Loads a day", "{per_day}")
  tab.type("Loads in all", "{total}")
  tab.click("Post site")
}

test "README.md's example goes from an empty server to an agreed deal" with scenarios, test_tabs {
  play(() => {
    (tab, since) = (open_tab("/"), checkpoint())
    sign_in_by_form(tab, "admin", "a-password")
    tab.click("People")
    for name in ["Ann", "Bo"] {
      tab.type("Their name", name)
      tab.type("Their email", "{name.lower_ascii()}@example.com")
      tab.click("Invite")
    }

    follow_link(tab, "bo", mailed_code("bo", since))
    tab.click("Post fill needed")
    post_site(tab, "Levee", 10, 80)

    switch_to(tab, "admin")
    tab.click("Review Levee")
    tab.click(css("input[value=clay]"))
    tab.click("Save review")

    follow_link(tab, "ann", mailed_code("ann", since))
    tab.click("Post soil to remove")
    post_site(tab, "Basin", 12, 100)

    tab.click("50 loads")
    tab.type("Loads a day", "8")
    tab.click("Send offer")

    switch_to(tab, "bo")
    tab.click(css("a", text: "Needs your answer"))
    tab.click("Accept 40 loads")
    expect badges(tab) == ["Agreed"]
    tab.click("Board")
    expect tab.texts(css("tbody .row-link, tbody td:last-child")) == ["Levee", "40", "Basin", "60"]
  })
}
