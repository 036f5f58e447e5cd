import sim
import test_tabs { css }
import server/scenarios { TestClient, becomes_true, kill, start, wait }
import ../share/plan { DailyLoads, Plan, TotalLoads }
import ./deals
import ./examples { basin, late_basin, levee, march, plan_for, posting_for, terms_for }
import ./main { play }
import ./matches
import ./moves { accepting, approving, calling_off, has_worked, listing, proposing, race }
import ./overview
import ./people
import ./scene { Scene, scene_with_deal, set_scene }
import ./sites
import ./users { id_of, invited, signed_in }

with scenarios

test "a consultant reviews a fill, and its manager sees the result" with test_tabs {
  play(() => {
    bo = invited("bo")
    _ = bo.send(Server.sites.post(:dig, basin()))
    site = bo.open_tab("/sites/{bo.send(Server.sites.post(:fill, levee()))}")
    expect site.has_text(css("[aria-label=Approval]"), "Waiting for a consultant's review.")
    expect not site.is_visible("Review")

    office = invited("eve", :consultant).open_tab("/approvals")
    expect office.texts(css("tbody tr")) == ["Levee Levee Lane Clay Not reviewed yet Review"]
    office.click("Review Levee")
    office.click(css("input[value=rock]"))
    office.click(css("input[value=clay]"))
    office.type("Conditions, which everyone can read", "Keep it off the bank.")
    office.click("Save review")
    expect office.texts(css("tbody tr")) == ["Levee Levee Lane Clay Clay Crushed rock Change"]
    office.click("Review Levee")
    office.click(css("input[value=rock]"))
    expect office.has_text(css(".alert"), "Withdrawing crushed rock closes any open offers")
    office.click("Cancel")

    expect bo.open_tab("/board").is_visible("Approved, and 1 more")
    site.reload()
    expect site.texts(css(".approved .soil")) == ["Clay", "Crushed rock"]
    expect site.is_visible("Keep it off the bank.")
      and site.is_visible("Reviewed by eve on Mar 1, 2027.")
  })
}

test "a manager can't approve soil for their own site, even once they're a consultant" {
  play(() => {
    (bo, admin) = (invited("bo"), signed_in("admin"))
    id = bo.send(Server.sites.post(:fill, levee()))
    expect bo.send(approving(bo, id, [:clay])) fails e and e.kind is :forbidden
    admin.send(Server.people.set_role(id_of(admin, "bo"), :consultant))
    expect bo.send(approving(bo, id, [:clay])) fails e
      and e.message == "You manage this site, so another consultant has to review it."
    expect not bo.send(Server.sites.one(id)).site.may_review
  })
}

test "a dig's manager who is made a consultant can't approve their own soil for a fill"
    with test_tabs {
  play(() => {
    (ann, admin) = (invited("ann"), signed_in("admin"))
    _ = ann.send(Server.sites.post(:dig, Posting { ..basin(), soil: :made_ground }))
    id = invited("bo").send(Server.sites.post(:fill, levee()))
    admin.send(Server.people.set_role(id_of(admin, "ann"), :consultant))
    expect ann.send(approving(ann, id, [:made_ground])) fails e and e.kind is :forbidden
    tab = ann.open_tab("/")
    expect tab.is_visible("You manage a site, so other consultants have to do the reviews.")
  })
}

test "a dig has no approval" {
  play(() => {
    (ann, admin) = (invited("ann"), signed_in("admin"))
    id = ann.send(Server.sites.post(:dig, basin()))
    expect admin.send(approving(admin, id, [:clay])) fails e and e.kind is :forbidden
  })
}

test "a manager can't move a fill while it's being reviewed, or afterward" {
  play(() => {
    (bo, admin) = (invited("bo"), signed_in("admin"))
    id = bo.send(Server.sites.post(:fill, levee()))
    stale = approving(admin, id, [:clay])
    moved = Posting { ..levee(), location: "The water meadow" }
    _ = bo.send(Server.sites.update(id, Edit.of(levee(), moved)))
    expect admin.send(stale) fails e and e.code == "changed_elsewhere"

    _ = admin.send(approving(admin, id, [:clay]))
    expect bo.send(Server.sites.update(id, Edit.of(moved, levee()))) fails e
      and e.message.contains("can't be changed")
  })
}

test "one consultant's review doesn't overwrite another's unseen" (first: List<Soil>) {
  play(() => {
    (admin, eve) = (signed_in("admin"), invited("eve", :consultant))
    id = invited("bo").send(Server.sites.post(:fill, levee()))
    stale = approving(eve, id, Soil.all.filter(soil => not first.has(soil)))
    _ = admin.send(approving(admin, id, first))
    expect eve.send(stale) fails e and e.code == "changed_elsewhere"
  })
}

test "a first review that approves nothing isn't overwritten unseen" with test_tabs {
  play(() => {
    (admin, eve) = (signed_in("admin"), invited("eve", :consultant))
    id = invited("bo").send(Server.sites.post(:fill, levee()))
    stale = approving(eve, id, [:made_ground])
    office = eve.open_tab("/approvals")
    office.click("Review Levee")
    office.click(css("input[value=rock]"))
    _ = admin.send(approving(admin, id, []))
    expect eve.send(stale) fails e and e.code == "changed_elsewhere"

    // The page says so, and a second press goes through.
    office.click("Save review")
    expect office.has_text(css("form"), "changed")
    expect admin.send(Server.sites.one(id)).site.review?.decision == Decision {}
    office.click("Save review")
    expect admin.send(Server.sites.one(id)).site.review?.decision == Decision { soils: [:rock] }
  })
}

test "a review's conditions are shown on the screens where a deal is made" with test_tabs {
  play(() => {
    (scene, deal, _) = scene_with_deal()
    office = scene.eve.open_tab("/approvals")
    office.click("Review Levee")
    office.type("Conditions, which everyone can read", "No tipping after 4")
    office.click("Save review")
    for address in ["/deals/{deal}", "/matches/{scene.basin}/{scene.levee}"] {
      expect scene.ann.open_tab(address).texts(css(".alert"))
        == ["Conditions at Levee, from eve: No tipping after 4"]
    }
  })
}

test "a fill that may take nothing says so on each screen, and doesn't wait" with test_tabs {
  play(() => {
    (scene, _, park) = scene_with_deal()
    _ = scene.eve.send(approving(scene.eve, park, []))
    office = scene.eve.open_tab("/board")
    expect office.texts(css("tbody tr")).sorted()[1..] == [
      "Levee Levee Lane · bo Dirt wanted Clay Approved Mar 8 – Mar 26, 2027 Mon–Fri 12 50",
      "Park Park Lane · cy Dirt wanted Clay Not approved Mar 8 – Mar 26, 2027 Mon–Fri 12 50",
    ]
    office.click("Approvals")
    expect office.texts(css("tbody tr")).sorted()
      == ["Levee Levee Lane Clay Clay Change", "Park Park Lane Clay Nothing Change"]
    office.click("Park")
    expect office.is_visible("No soil class is approved.")
    office.click("Overview")
    expect office.texts(css(".stats > div"))[0] == "Sites to review 0"
    expect office.count(css("nav .badge")) == 0
  })
}

// ## A fill that grows

fn Scene.replanning(self, plan: Plan) -> calls.ExportCall<Posting> {
  saved = @bo.send(Server.sites.one(@levee)).site.posting
  Server.sites.update(@levee, Edit.of(saved, Posting { ..saved, plan }))
}

fn Scene.replan(self, plan: Plan) { _ = @bo.send(@replanning(plan)) }

// Expects the levee's mark, or none, on each screen that has one, and this many fills in the count.
fn Scene.expect_mark(self, mark: Str?, count: Int) {
  marks: List<Text> = if mark is some(text) { ["Grown since its review {text}"] } else { [] }
  for address in ["/", "/approvals", "/sites/{@levee}"] {
    office = @admin.open_tab(address)
    expect office.texts(css(".review-again")) == marks
    expect office.texts(css("nav .badge")).join("") == if count > 0 { "{count}" } else { "" }
    if address == "/" { expect office.count(css(".to-review li")) == count }
    if address == "/approvals" { expect office.count(css("tbody button.primary")) == count }
    office.close()
  }

  own = @bo.open_tab("/sites/{@levee}")
  expect own.texts(css(".review-again")) == marks and own.count(css("nav .badge")) == 0
  own.close()
}

const raised = "Reviewed at 80 loads, until Mar 19, 2027. Now 100 loads, until Mar 19, 2027."

test "a fill whose total is raised waits for review until one is saved" with test_tabs {
  play(() => {
    scene = set_scene(dig: late_basin())
    scene.replan(plan_for(8, 19, 10, 100))
    _ = scene.bo.send(Server.sites.post(:fill, posting_for("Park", plan_for(15, 31, 5, 30))))
    kill()
    start([])
    scene.expect_mark(raised, 2)
    expect scene.bo.send(Server.overview.waiting()).reviews == 0
    expect scene.bo.send(Server.matches.list()).map(it => it.loads) == [100]

    office = scene.admin.open_tab("/approvals")
    office.click("Review Levee")
    expect office.has_text(css("form"), "bo asks for 100 loads of clay, until Mar 19, 2027.")
    expect office.texts(css("form .review-again")) == ["Grown since its review {raised}"]
    office.click("Save review")
    expect office.texts(css("tbody tr"))
      == ["Park Park Lane Clay Not reviewed yet Review", "Levee Levee Lane Clay Clay Change"]
    scene.expect_mark(none, 1)
    for total in [90, 100] { scene.replan(plan_for(8, 19, 10, TotalLoads(total))) }
    scene.expect_mark(none, 1)
  })
}

test "a fill waits for review while its last day is later, and not for other edits" with test_tabs {
  play(() => {
    scene = set_scene(dig: late_basin())
    renamed = Posting { ..levee(), name: "Dike", plan: plan_for(8, 19, 12, 80) }
    _ = scene.bo.send(Server.sites.update(scene.levee, Edit.of(levee(), renamed)))
    _ = scene.bo.send(Server.sites.set_day_limit(scene.levee, march(13), Edit.of(0, 999)))
    scene.expect_mark(none, 0)
    scene.replan(plan_for(8, 22, 12, 80))
    scene.expect_mark(
      "Reviewed at 80 loads, until Mar 19, 2027. Now 80 loads, until Mar 22, 2027.",
      1,
    )
    scene.replan(plan_for(8, 19, 12, 80))
    scene.expect_mark(none, 0)
  })
}

test "a grown fill keeps its deals and offers, and waits until its last day" with test_tabs {
  play(() => {
    scene = set_scene(dig: late_basin())
    (_, offer) = (scene.agree(terms_for(2)), scene.offer(terms_for(1)))
    scene.replan(plan_for(8, 19, 10, 100))
    scene.bo.send(accepting(scene.bo, offer))
    expect scene.booked(scene.levee) == 30

    person = each(copy scene.bo, copy scene.admin)
    person.send(listing(person, scene.levee, false))
    scene.expect_mark(raised, 1)
    person.send(listing(person, scene.levee, true))
    scene.expect_mark(raised, 1)
    wait(24h * 18)
    scene.expect_mark(none, 0)
  })
}

type Near = Int where -2 <= it <= 2
type Step = replan(days: Near, loads: Near, first: Near) | review
type Steps = List<Step> where it.size <= 8

test "a fill waits just when it has outgrown its latest review" (steps: Steps) {
  play(() => {
    scene = set_scene()
    var now = (80, 19), reviewed = (80, 19)
    for step in steps {
      match step {
        :replan(days, loads, first) => {
          now = (80 + loads, 19 + days)
          scene.replan(plan_for(8 + first, now.1, DailyLoads(10 + first), TotalLoads(now.0)))
        }
        :review => {
          _ = scene.admin.send(approving(scene.admin, scene.levee, [:clay]))
          reviewed = now
        }
      }

      has_grown = now.0 > reviewed.0 or now.1 > reviewed.1
      mark = Wait.grown(Extent { total_loads: reviewed.0, last_day: march(reviewed.1) })
      expect scene.admin.send(Server.overview.all()).to_review.map(it => it.wait)
        == if has_grown { [some(mark)] } else { [] }
      expect scene.admin.send(Server.overview.waiting()).reviews == if has_grown { 1 } else { 0 }
    }
  })
}

test "a fill that grows as it's reviewed still waits" (seed: sim.Seed) {
  play(() => {
    scene = set_scene()
    (admin, bo) = (scene.admin, scene.bo)
    replies = race(seed, [
      admin.new_call(approving(admin, scene.levee, [:clay, :rock])),
      bo.new_call(scene.replanning(plan_for(8, 19, 10, 100_000))),
    ])

    expect has_worked(replies[1])
    expect has_worked(replies[0]) or replies[0].contains("changed_elsewhere")
    expect admin.send(Server.sites.one(scene.levee)).site.wait == :grown(levee().plan.extent())
  })
}

// ## A grown fill that leaves the board

// Cy raises Park's total to 150, and agrees 5 a day from the 15th to the 19th. Then he takes it off
// the board, or Eve holds it. Returns the deal's id.
fn Scene.grow_and_take_down(self, park: Str, is_held: Bool) -> Text {
  was = @cy.send(Server.sites.one(park)).site.posting
  grown = Posting { ..was, plan: plan_for(8, 26, 12, 150) }
  _ = @cy.send(Server.sites.update(park, Edit.of(was, grown)))
  id = @cy.send(proposing(@cy, @basin, park, terms_for(5, first: 15, last: 19)))
  @ann.send(accepting(@ann, id))
  person = if is_held { copy @eve } else { copy @cy }
  person.send(listing(person, park, false))
  id
}

fn Scene.expect_park_to_wait(self, park: Str, is_waiting: Bool) {
  count = if is_waiting { 1 } else { 0 }
  for address in ["/", "/approvals", "/sites/{park}"] {
    office = @eve.open_tab(address)
    expect office.texts(css("nav .badge")) == List.filled(count, Text("1"))
    expect office.texts(css(".review-again .status"))
      == List.filled(count, Text("Grown since its review"))
    if not address.starts_with("/sites") { expect office.count("Review Park") == count }
    office.close()
  }
}

test "a grown fill that's off the board waits for a review of the loads to come" with test_tabs {
  play(() => {
    (scene, _, park) = scene_with_deal()
    Scene { cy, eve, .. } = scene
    id = scene.grow_and_take_down(park, is_held: each(false, true))
    scene.expect_park_to_wait(park, true)
    expect not eve.open_tab("/board").is_visible("Park")
    expect eve.send(Server.matches.for_site(park)).is_empty()

    office = eve.open_tab("/approvals")
    office.click("Review Park")
    office.click("Save review")
    expect office.texts(css("tbody tr")) == ["Levee Levee Lane Clay Clay Change"]
    scene.expect_park_to_wait(park, false)
    expect cy.send(Server.deals.one(id)).summary.loads == 25

    // The saved review took its row away, and its dialog doesn't come back with the row.
    for person in [cy, eve] { person.send(listing(person, park, true)) }
    expect becomes_true(15s, () => office.is_visible("Review Park"))
    expect office.count(css("dialog[open]")) == 0
  })
}

test "it stops waiting on the day of its last loads" with test_tabs {
  play(() => {
    (scene, _, park) = scene_with_deal()
    _ = scene.grow_and_take_down(park, is_held: each(false, true))
    wait(24h * 17)
    scene.expect_park_to_wait(park, true)
    wait(24h)
    scene.expect_park_to_wait(park, false)
  })
}

test "it stops waiting when its deal is called off, until it's put back" with test_tabs {
  play(() => {
    (scene, _, park) = scene_with_deal()
    id = scene.grow_and_take_down(park, is_held: false)
    scene.expect_park_to_wait(park, true)
    scene.ann.send(calling_off(scene.ann, id))
    scene.expect_park_to_wait(park, false)
    scene.cy.send(listing(scene.cy, park, true))
    scene.expect_park_to_wait(park, true)
  })
}
