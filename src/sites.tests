import sim
import test_tabs { BrowserTab, css }
import server/scenarios { TestClient, anonymous, kill, start, wait }
import ../share/plan { Plan }
import ./examples { basin, late_basin, levee, march, plan_for, posting_for, terms_for }
import ./main { play }
import ./matches
import ./moves { accepting, has_worked, listing, race }
import ./people
import ./scene { Scene, set_scene }
import ./users { id_of, invited, signed_in }

with scenarios

test "a site is posted once, even if that's sent again after the server is killed" {
  play(() => {
    ann = invited("ann")
    same_call = ann.with_header("idempotency-key", "k1")
    id = same_call.send(Server.sites.post(:dig, basin()))
    kill()
    start([])
    expect same_call.send(Server.sites.post(:dig, basin())) == id
    expect ann.send(Server.sites.board()).size == 1
  })
}

test "a visitor can't see the board, and a consultant can't post to it" {
  play(() => {
    expect anonymous().send(Server.sites.board()) fails e and e.kind is :signed_out
    expect signed_in("admin").send(Server.sites.post(:fill, levee())) fails e
      and e.kind is :forbidden
  })
}

test "a site whose last day has come can't be posted" {
  play(() => {
    posting = posting_for("Basin", plan_for(1, 1, 12, 100))
    expect invited("ann").send(Server.sites.post(:dig, posting)) fails e
      and e.message == "The last day has to be tomorrow or later."
  })
}

test "the board shows everyone's sites, with the earliest first" with test_tabs {
  play(() => {
    (ann, bo) = (invited("ann"), invited("bo"))
    expect ann.open_tab("/board").is_visible("No sites are on the board yet.")
    _ = bo.send(Server.sites.post(:fill, levee()))
    _ = ann.send(Server.sites.post(:dig, basin()))
    expect ann.open_tab("/board").texts(css("tbody tr")) == [
      "Basin Basin Lane · ann Dirt available Clay Mar 2 – Mar 12, 2027 Mon–Fri 12 100",
      "Levee Levee Lane · bo Dirt wanted Clay Awaiting review Mar 8 – Mar 19, 2027 Mon–Fri 10 80",
    ]
  })
}

test "a manager posts a dig, and its page shows each working day" with test_tabs {
  play(() => {
    tab = invited("ann").open_tab("/")
    tab.click("Post soil to remove")
    tab.type("Site name", "Basin")
    tab.type("Location", "Mill Lane")
    tab.click(css("input[value=silt]"))
    tab.type("First day", "2027-03-04")
    tab.type("Last day", "2027-03-03")
    tab.click("Fri")
    tab.click("Sat")
    tab.type("Loads a day", "12")
    tab.type("Loads in all", "100")
    tab.click("Post site")
    expect tab.has_text(css("form"), "The last day can't be before the first.")

    tab.type("Last day", "2027-03-08")
    tab.click("Post site")
    expect tab.texts(css("h1")) == ["Basin"] and tab.is_visible("River silt")
    expect tab.texts(css(".stats > div"))
      == ["To remove 100", "Agreed 0", "Still to place 100", "Loads a day 12"]
    expect tab.texts(css(".calendar .working")) == ["4 0/12", "6 0/12", "8 0/12"]
    expect tab.is_visible(
      "The days that are left have room for only 36 of the 100 loads still to place."
    )
  })
}

test "a manager edits their site, and gives two days their own limits" with test_tabs {
  play(() => {
    ann = invited("ann")
    tab = ann.open_tab("/sites/{ann.send(Server.sites.post(:dig, basin()))}")
    tab.click("Wed, Mar 3: 0 of 12 loads agreed")
    tab.type("Most loads on this day", "0")
    tab.click("Save")
    tab.click("Sat, Mar 6: not working")
    tab.type("Most loads on this day", "4")
    tab.click("Save")

    tab.click("Edit")
    tab.type("Last day", "2027-03-08")
    tab.type("Loads a day", "9")
    tab.click("Save")
    expect tab.texts(css(".calendar .working")) == ["2 0/9", "4 0/9", "5 0/9", "6 0/4", "8 0/9"]
  })
}

test "the calendar of a long job turns a month at a time" with test_tabs {
  play(() => {
    (ann, plan) = (invited("ann"), plan_for(2, 12, 12, 100))
    long = Plan {
      ..plan,
      first_day: Date.of(2027, 2, 20) else never,
      last_day: Date.of(2027, 5, 1) else never,
    }

    tab = ann.open_tab("/sites/{ann.send(Server.sites.post(:dig, posting_for("Basin", long)))}")
    expect tab.texts(css(".month h3")) == ["March 2027", "April 2027"]
    tab.click("Later month")
    expect tab.texts(css(".month h3")) == ["April 2027", "May 2027"]
      and tab.is_disabled("Later month")
    for _ in 0..2 { tab.click("Earlier month") }
    expect tab.texts(css(".month h3")) == ["February 2027", "March 2027"]
  })
}

test "only its manager can edit a site, and not its settled days" {
  play(() => {
    (ann, other) =
      (invited("ann"), if each(true, false) { invited("bo") } else { signed_in("admin") })
    id = ann.send(Server.sites.post(:dig, basin()))
    renaming = Server.sites.update(id, Edit.of(basin(), Posting { ..basin(), name: "Pond" }))
    closing = Server.sites.set_day_limit(id, march(2), Edit.of(12, 0))
    expect other.send(renaming) fails e and e.kind is :forbidden
    expect other.send(closing) fails e and e.kind is :forbidden
    expect ann.send(Server.sites.set_day_limit(id, march(15), Edit.of(0, 5))) fails e
      and e.message == "That day is outside the site's working dates."

    _ = ann.send(renaming)
    expect ann.send(Server.sites.update(id, Edit.of(basin(), Posting {
      ..basin(),
      name: "Pit",
    }))) fails e and e.code == "changed_elsewhere"

    wait(24h)
    expect ann.send(closing) fails e and e.message == "Today and earlier days can't be changed."
  })
}

// ## Taking a site off the board

const by_consultant = "A consultant took this site off the board, so it gets no matches. Only a consultant can lift that hold."

const by_manager =
  "Its manager took this site off the board, so it gets no matches. Only its manager can undo that."

fn take_off(tab: BrowserTab) {
  tab.click("Take off the board")
  tab.click("Take it off")
}

fn alerts(person: TestClient, id: Str) -> List<Text> {
  tab = person.open_tab("/sites/{id}")
  shown = tab.texts(css("p.alert"))
  tab.close()
  shown
}

fn Scene.matched_loads(self) -> List<Int> { @bo.send(Server.matches.list()).map(it => it.loads) }

test "a consultant's hold lasts until a consultant lifts it" with test_tabs {
  play(() => {
    scene = set_scene(dig: late_basin())
    (ann, bo, id) = (scene.ann, scene.bo, scene.basin)
    _ = scene.agree(terms_for(2, first: 8, last: 12))
    offer = scene.offer(terms_for(1, first: 15, last: 19))
    expect bo.send(listing(bo, id, false)) fails e and e.kind is :forbidden
    office = scene.eve.open_tab("/sites/{id}")
    take_off(office)
    office.close()
    expect bo.send(listing(bo, id, true)) fails e and e.kind is :forbidden

    _ = ann.send(Server.sites.update(id, Edit.of(late_basin(), Posting {
      ..late_basin(),
      notes: "All clear now.",
    })))

    _ = ann.send(Server.sites.set_day_limit(id, march(13), Edit.of(0, 1)))
    ann.send(listing(ann, id, true))
    kill()
    start([])
    expect alerts(ann, id) == [by_consultant]
    expect not ann.open_tab("/sites/{id}").is_visible("Put back on the board")
    expect ann.open_tab("/").texts(css("article .badge")) == ["Off the board"]
    expect bo.send(Server.sites.board()).map(it => copy it.id) == [scene.levee]
    expect scene.matched_loads().is_empty() and scene.booked(id) == 10
    expect bo.send(accepting(bo, offer)) fails e and e.message == "Basin is off the board."

    invited("hal", :consultant).open_tab("/sites/{id}").click("Lift the hold")
    expect alerts(ann, id).is_empty() and scene.matched_loads() == [70]
    bo.send(accepting(bo, offer))
    expect scene.booked(id) == 15
  })
}

test "a manager's take-down and a consultant's hold are undone separately" with test_tabs {
  play(() => {
    scene = set_scene(dig: late_basin())
    (ann, admin, id) = (scene.ann, scene.admin, scene.basin)
    take_off(ann.open_tab("/sites/{id}"))
    office = admin.open_tab("/sites/{id}")
    take_off(office)
    expect alerts(scene.bo, id) == [by_consultant, by_manager]
    office.click("Lift the hold")
    admin.send(listing(admin, id, true))
    expect alerts(ann, id) == [by_manager] and scene.matched_loads().is_empty()
    expect not office.is_visible("Put back on the board")

    // On her own site, she's still only its manager.
    take_off(office)
    admin.send(Server.people.set_role(id_of(admin, "ann"), each(:consultant, :admin)))
    own = ann.open_tab("/sites/{id}")
    own.click("Put back on the board")
    ann.send(listing(ann, id, true))
    expect not own.is_visible("Lift the hold")
    expect alerts(ann, id) == [by_consultant] and scene.matched_loads().is_empty()
    take_off(own)
    expect alerts(ann, id) == [by_consultant, by_manager]

    // On anyone else's, she's a consultant.
    admin.send(listing(admin, scene.levee, false))
    ann.send(listing(ann, scene.levee, true))
    admin.send(listing(admin, id, true))
    own.click("Put back on the board")
    expect scene.matched_loads() == [80]
  })
}

test "a hold that's made as its manager puts the site back still stands" (seed: sim.Seed) {
  play(() => {
    scene = set_scene()
    (ann, admin, id) = (scene.ann, scene.admin, scene.basin)
    ann.send(listing(ann, id, false))
    replies = race(seed, [
      admin.new_call(listing(admin, id, false)),
      ann.new_call(listing(ann, id, true)),
      ann.new_call(Server.sites.update(id, Edit.of(basin(), Posting { ..basin(), name: "Pond" }))),
    ])

    shown = ann.send(Server.sites.one(id))
    expect replies.all(has_worked) and shown.is_held and shown.is_listed
  })
}

test "a site that's over still says who has taken it off the board" with test_tabs {
  play(() => {
    scene = set_scene()
    scene.admin.send(listing(scene.admin, scene.basin, false))
    wait(24h * 11)
    expect alerts(scene.ann, scene.basin)
      == [by_consultant, "This site has no working days left, so it gets no more matches."]
  })
}
