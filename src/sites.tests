import test_tabs { css }
import server/scenarios { anonymous, kill, start }
import ./account { joined, signed_in }
import ./examples { basin, levee, plan_for, posting_for }
import ./main { play }

with scenarios

test "a site is posted once, even if that's sent again after the server is killed" {
  play(() => {
    ann = joined("ann")
    same_call = ann.with_header("idempotency-key", "k1")
    id = same_call.send(Server.sites.post(:dig, basin()))
    kill()
    start([])
    expect same_call.send(Server.sites.post(:dig, basin())) == id
    expect ann.send(Server.sites.board()).size == 1
  })
}

test "a visitor can't see the board, and a consultant can't post to it" {
  play(() => {
    expect anonymous().send(Server.sites.board()) fails e and e.kind is :signed_out
    expect signed_in("admin").send(Server.sites.post(:fill, levee())) fails e
      and e.kind is :forbidden
  })
}

test "a site whose last day has come can't be posted" {
  play(() => {
    posting = posting_for("Basin", plan_for(1, 1, 12, 100))
    expect joined("ann").send(Server.sites.post(:dig, posting)) fails e
      and e.message == "The last day has to be tomorrow or later."
  })
}

test "the board shows everyone's sites, with the earliest first" with test_tabs {
  play(() => {
    (ann, bo) = (joined("ann"), joined("bo"))
    expect ann.open_tab("/").is_visible("No sites are on the board yet.")
    _ = bo.send(Server.sites.post(:fill, levee()))
    _ = ann.send(Server.sites.post(:dig, basin()))
    expect ann.open_tab("/").texts(css("tbody tr")) == [
      "Basin Basin Lane · ann Dirt available Clay Mar 2 – Mar 12, 2027 Mon–Fri 12 100",
      "Levee Levee Lane · bo Dirt wanted Clay Mar 8 – Mar 19, 2027 Mon–Fri 10 80",
    ]
  })
}

test "a manager posts a dig, and its page shows each working day" with test_tabs {
  play(() => {
    tab = joined("ann").open_tab("/")
    tab.click("Post soil to remove")
    tab.type("Site name", "Basin")
    tab.type("Location", "Mill Lane")
    tab.click(css("input[value=silt]"))
    tab.type("First day", "2027-03-04")
    tab.type("Last day", "2027-03-03")
    tab.click("Fri")
    tab.click("Sat")
    tab.type("Loads a day", "12")
    tab.type("Loads in all", "100")
    tab.click("Post site")
    expect tab.has_text(css("form"), "The last day can't be before the first.")

    tab.type("Last day", "2027-03-08")
    tab.click("Post site")
    expect tab.texts(css("h1")) == ["Basin"] and tab.is_visible("River silt")
    expect tab.texts(css(".stats > div"))
      == ["To remove 100", "Agreed 0", "Still to place 100", "Loads a day 12"]
    expect tab.texts(css(".calendar .working")) == ["4 0/12", "6 0/12", "8 0/12"]
    expect tab.is_visible(
      "The days that are left have room for only 36 of the 100 loads still to place."
    )
  })
}
