import test_tabs { css }
import server/scenarios { becomes_true, wait }
import ../share/plan { Plan }
import ../share/room { Terms }
import ./examples { march, plan_for, posting_for, terms_for }
import ./main { play }
import ./moves { accepting, approving, countering, proposing }
import ./observing { badges }
import ./scene { Scene, approved_fill, set_scene }

with scenarios, test_tabs

test "two managers go from a match to a deal, and each sees the other's moves" {
  play(() => {
    scene = set_scene()
    ann = scene.ann.open_tab("/matches")
    ann.click("50 loads")
    expect ann.is_visible("That comes to 50 loads over 5 days, Mar 8 – Mar 12, 2027.")
    ann.type("Loads a day", "8")
    ann.type("Most loads in all", "27")
    expect ann.is_visible("That comes to 27 loads over 4 days, Mar 8 – Mar 11, 2027.")
    expect ann.texts(css(".offered")).join(",") == ",,,8,8,8,3,,,,"
    ann.click("Send offer")
    expect badges(ann) == ["Waiting for them"] and not ann.is_visible("Accept 27 loads")

    bo = scene.bo.open_tab(ann.address())
    expect bo.is_visible("ann offers up to 8 loads a day") and bo.is_enabled("Accept 27 loads")
    bo.click("Counter")
    bo.type("Loads a day", "6")
    bo.type("From", "2027-03-10")
    bo.click("Send offer")
    expect becomes_true(15s, () => badges(ann) == ["Needs your answer"])

    ann.click("Accept 18 loads")
    expect becomes_true(15s, () => badges(bo) == ["Agreed"])
    expect bo.texts(css(".stats > div"))
      == ["Loads agreed 18", "Most in a day 6", "First day Mar 10, 2027", "Last day Mar 12, 2027"]
    expect bo.texts(css(".tickets li")) == ["Wed, Mar 10 6", "Thu, Mar 11 6", "Fri, Mar 12 6"]

    bo.click("See what else could move")
    expect bo.texts(css(".stats dd:first-of-type")) == ["32 loads", "32", "82", "62"]
    expect bo.texts(css(".bar.dig")).join(",") == "12,,,12,12,6,6,6,,,"
    bo.click("Levee")
    expect bo.texts(css(".calendar .working"))[..4].join(", ") == "8 0/10, 9 0/10, 10 6/10, 11 6/10"
    expect bo.texts(css(".stats dd")) == ["80", "18", "62", "10"]
  })
}

test "an offer whose room has been taken says so, and can be countered to fit" {
  play(() => {
    scene = set_scene()
    dee = scene.dee
    id = scene.offer(terms_for(10))
    yard = approved_fill(dee, scene.admin, posting_for("Yard", plan_for(9, 9, 9, 90)), [:clay])
    rival = accepting(dee, scene.ann.send(proposing(scene.ann, scene.basin, yard, terms_for(9))))

    // Bo presses first, but on a slow connection, so Dee's acceptance overtakes his.
    bo = scene.bo.open_tab("/deals/{id}")
    bo.set_network(:late_request(2s))
    bo.click("Accept 50 loads")
    dee.send(rival)
    expect becomes_true(
      20s,
      () => bo.is_visible("Basin now has room for only 3 loads on Tue, Mar 9."),
    )
    bo.set_network(:ok)
    expect becomes_true(20s, () => bo.is_disabled("Accept 50 loads"))
    bo.click("Counter")
    expect bo.is_visible("That comes to 43 loads over 5 days, Mar 8 – Mar 12, 2027.")
  })
}

test "Accept is stopped once if the offer was changed while the manager looked away" {
  play(() => {
    scene = set_scene()
    id = scene.offer(terms_for(2))
    bo = scene.bo.open_tab("/deals/{id}")
    bo.hide()
    scene.ann.send(countering(scene.ann, id, terms_for(10)))
    bo.show()
    bo.click("Accept 50 loads")
    expect bo.has_text(css("body"), "has changed since") and scene.booked(scene.levee) == 0
    bo.click("Accept 50 loads")
    expect scene.booked(scene.levee) == 50
  })
}

test "a deal is agreed once, whatever the network does" {
  play(() => {
    scene = set_scene()
    bo = scene.bo.open_tab("/deals/{scene.offer(terms_for(4))}")
    bo.set_network(each(:lost_request(1), :lost_reply(1), :repeat(5s)))
    bo.click("Accept 20 loads")
    wait(45s)
    expect badges(bo) == ["Agreed"] and scene.booked(scene.basin) == 20
    expect not bo.has_text(css("body"), "changed since")
  })
}

test "an offer can be withdrawn or declined, and a consultant can only look" {
  play(() => {
    scene = set_scene()
    ann = scene.ann.open_tab("/deals/{scene.offer(terms_for(4))}")
    office = scene.admin.open_tab(ann.address())
    expect badges(office) == ["Under offer"] and not office.is_visible("Counter")
    ann.click("Withdraw")
    ann.click("Withdraw it")
    bo = scene.bo.open_tab("/deals/{scene.offer(terms_for(4))}")
    bo.click("Decline")
    bo.click("Decline it")
    expect badges(ann) == ["Withdrawn"] and badges(bo) == ["Declined"]
  })
}

test "a deal that's called off shows which loads still count" {
  play(() => {
    scene = set_scene()
    id = scene.agree(terms_for(8, last: 10))
    wait(24h * 8)
    ann = scene.ann.open_tab("/deals/{id}")
    expect badges(ann) == ["Under way"]
    ann.click("Call off")
    ann.type("Your reason, for the other manager", "The gate is flooded.")
    ann.click("Call it off")
    expect ann.texts(css(".bubble")) == ["The gate is flooded."]
    expect badges(ann) == ["Called off"] and ann.texts(css(".stats dd"))[0] == "16"
    expect ann.texts(css(".tickets .counts")) == ["Mon, Mar 8 8", "Tue, Mar 9 8"]
  })
}

test "withdrawing an approval stops a deal, but one that had ended stays finished" {
  play(() => {
    scene = set_scene()
    ids = [scene.agree(terms_for(1, last: 8)), scene.agree(terms_for(1)), scene.offer(terms_for(1))]
    wait(24h * 8)
    _ = scene.admin.send(approving(scene.admin, scene.levee, []))
    expect ids.map(id => badges(scene.ann.open_tab("/deals/{id}")))
      == [["Finished"], ["Stopped"], ["Lapsed"]]
  })
}

test "each person's list has just the deals that they may see, with their own turn first" {
  play(() => {
    scene = set_scene()
    dee = scene.dee
    _ = scene.agree(terms_for(3, first: 11))
    yard = approved_fill(dee, scene.admin, posting_for("Yard", plan_for(2, 31, 9, 90)), [:clay])
    _ = dee.send(proposing(dee, scene.basin, yard, terms_for(7, last: 4)))
    expect scene.ann.open_tab("/deals").texts(css(".deals tbody tr")) == [
      "Basin Your site Yard dee Clay Mar 2 – Mar 4, 2027 Up to 7 a day 21 Needs your answer",
      "Basin Your site Levee bo Clay Mar 11 – Mar 12, 2027 Up to 3 a day 6 Agreed",
    ]
    expect scene.admin.open_tab("/deals").texts(css(".deals .badge")) == ["Under offer", "Agreed"]
    expect scene.admin.open_tab("/sites/{yard}").texts(css(".deals .badge")) == ["Under offer"]
    expect scene.bo.open_tab("/sites/{scene.basin}").texts(css(".deals .badge")) == ["Agreed"]
    expect scene.bo.open_tab("/sites/{yard}").count(css(".deals")) == 0
  })
}

test "no screen breaks, whatever a manager or a consultant presses" {
  set_time_limit(3m)
  is_manager = each(true, false)
  play(() => {
    scene = set_scene()
    _ = scene.agree(terms_for(3))
    id = scene.offer(terms_for(2))
    person = if is_manager { copy scene.bo } else { copy scene.admin }
    person.open_tab("/deals/{id}").run_random_steps(60)
  })
}

test "a deal is under way from its first day through its last" {
  play(() => {
    scene = set_scene()
    id = scene.agree(terms_for(8, last: 9))
    wait(24h * 6)
    for expected in ["Agreed", "Under way", "Under way", "Finished"] {
      tab = scene.ann.open_tab("/deals/{id}")
      expect badges(tab) == [expected]
      tab.close()  // A long wait makes the clock jump, which times out an open tab's requests.
      wait(24h)
    }
  })
}

// Ann offers Bo a load a day, between sites that work for two years. Returns the deal's id.
fn offer_between(scene: Scene, first_day: Date, last_day: Date) -> Text {
  plan = Plan { ..plan_for(2, 31, 5, 1_000), last_day: Date.of(2029, 3, 1) else never }
  dig = scene.ann.send(Server.sites.post(:dig, posting_for("Cutting", plan)))
  fill = approved_fill(scene.bo, scene.admin, posting_for("Bank", plan), [:clay])
  scene.ann.send(proposing(scene.ann, dig, fill, Terms { per_day: 1, first_day, last_day }))
}

test "an offer for next year doesn't look like one for next week" {
  play(() => {
    scene = set_scene()
    id = offer_between(scene, Date.of(2028, 3, 8) else never, Date.of(2028, 3, 10) else never)
    expect scene.bo.open_tab("/deals/{id}").texts(css(".stats > div"))[2..]
      == ["First day Mar 8, 2028", "Last day Mar 10, 2028"]
  })
}

test "nor does a change for next year" {
  play(() => {
    scene = set_scene()
    id = offer_between(scene, march(8), march(8))
    scene.bo.send(accepting(scene.bo, id))
    tab = scene.bo.open_tab("/deals/{id}")
    tab.click("Change loads")
    tab.type("Day", "2028-03-08")
    tab.type("Loads a day", "2")
    expect tab.texts(css(".changed-days li")) == ["Wed, Mar 8, 2028 0 → 2"]
    tab.click("Send change")
    expect tab.texts(css(".open-change li")) == ["Wed, Mar 8, 2028 0 → 2"]
    tab.click("Call off")
    expect tab.is_visible("Its open change will be closed too.")
  })
}

type DayCount = Int where 3 <= it <= 364

test "each screen with a deal's dates has their years" (
  lead: DayCount,
  length: DayCount,
  is_agreed: Bool,
) {
  set_time_limit(2m)
  play(() => {
    scene = set_scene()
    (first, last) =
      (march(2).plus_days(lead) else never, march(2).plus_days(lead + length) else never)
    id = offer_between(scene, first, last)
    if is_agreed { scene.bo.send(accepting(scene.bo, id)) }
    deal = scene.bo.send(Server.deals.one(id)).summary
    for address in ["/deals/{id}", "/deals", "/sites/{deal.fill.id}"] {
      shown = scene.bo.open_tab(address).texts(css(".stats, .deals")).join(" ")
      expect [deal.first_day, deal.last_day].all(day => shown.contains("{(day else never).year}"))
    }
  })
}
