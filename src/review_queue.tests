import calls { Edit }
import sim
import test_tabs { css }
import server/scenarios { becomes_true, kill, start, wait }
import ../share/plan { DailyLoads, Plan, TotalLoads }
import ../share/posting { Posting }
import ./deals
import ./examples { late_basin, levee, march, plan_for, posting_for, terms_for }
import ./main { play }
import ./matches
import ./moves { accepting, approving, calling_off, has_worked, listing, proposing, race }
import ./overview
import ./scene { Scene, scene_with_deal, set_scene }

with scenarios

// ## A fill that grows

fn Scene.replanning(self, plan: Plan) -> calls.ExportCall<Posting> {
  saved = @bo.send(Server.sites.one(@levee)).site.posting
  Server.sites.update(@levee, Edit.of(saved, Posting { ..saved, plan }))
}

fn Scene.replan(self, plan: Plan) { _ = @bo.send(@replanning(plan)) }

// Expects the levee's mark, or none, on each screen that has one, and this many fills in the count.
fn Scene.expect_mark(self, mark: Str?, count: Int) {
  marks: List<Text> = if mark is some(text) { ["Grown since its review {text}"] } else { [] }
  for address in ["/", "/approvals", "/sites/{@levee}"] {
    office = @admin.open_tab(address)
    expect office.texts(css(".review-again")) == marks
    expect office.texts(css("nav .badge")).join("") == if count > 0 { "{count}" } else { "" }
    if address == "/" { expect office.count(css(".to-review li")) == count }
    if address == "/approvals" { expect office.count(css("tbody button.primary")) == count }
    office.close()
  }

  own = @bo.open_tab("/sites/{@levee}")
  expect own.texts(css(".review-again")) == marks and own.count(css("nav .badge")) == 0
  own.close()
}

const raised = "Reviewed at 80 loads, until Mar 19, 2027. Now 100 loads, until Mar 19, 2027."

test "a fill whose total is raised waits for review until one is saved" with test_tabs {
  play(() => {
    scene = set_scene(dig: late_basin())
    scene.replan(plan_for(8, 19, 10, 100))
    _ = scene.bo.send(Server.sites.post(:fill, posting_for("Park", plan_for(15, 31, 5, 30))))
    kill()
    start([])
    scene.expect_mark(raised, 2)
    expect scene.bo.send(Server.overview.waiting()).reviews == 0
    expect scene.bo.send(Server.matches.list()).map(it => it.loads) == [100]

    office = scene.admin.open_tab("/approvals")
    office.click("Review Levee")
    expect office.has_text(css("form"), "bo asks for 100 loads of clay, until Mar 19, 2027.")
    expect office.texts(css("form .review-again")) == ["Grown since its review {raised}"]
    office.click("Save review")
    expect office.texts(css("tbody tr"))
      == ["Park Park Lane Clay Not reviewed yet Review", "Levee Levee Lane Clay Clay Change"]
    scene.expect_mark(none, 1)
    for total in [90, 100] { scene.replan(plan_for(8, 19, 10, TotalLoads(total))) }
    scene.expect_mark(none, 1)
  })
}

test "a fill waits for review while its last day is later, and not for other edits" with test_tabs {
  play(() => {
    scene = set_scene(dig: late_basin())
    renamed = Posting { ..levee(), name: "Dike", plan: plan_for(8, 19, 12, 80) }
    _ = scene.bo.send(Server.sites.update(scene.levee, Edit.of(levee(), renamed)))
    _ = scene.bo.send(Server.sites.set_day_limit(scene.levee, march(13), Edit.of(0, 999)))
    scene.expect_mark(none, 0)
    scene.replan(plan_for(8, 22, 12, 80))
    scene.expect_mark(
      "Reviewed at 80 loads, until Mar 19, 2027. Now 80 loads, until Mar 22, 2027.",
      1,
    )
    scene.replan(plan_for(8, 19, 12, 80))
    scene.expect_mark(none, 0)
  })
}

test "a grown fill keeps its deals and offers, and waits until its last day" with test_tabs {
  play(() => {
    scene = set_scene(dig: late_basin())
    (_, offer) = (scene.agree(terms_for(2)), scene.offer(terms_for(1)))
    scene.replan(plan_for(8, 19, 10, 100))
    scene.bo.send(accepting(scene.bo, offer))
    expect scene.booked(scene.levee) == 30

    person = each(copy scene.bo, copy scene.admin)
    person.send(listing(person, scene.levee, false))
    scene.expect_mark(raised, 1)
    person.send(listing(person, scene.levee, true))
    scene.expect_mark(raised, 1)
    wait(24h * 18)
    scene.expect_mark(none, 0)
  })
}

type Near = Int where -2 <= it <= 2
type Step = replan(days: Near, loads: Near, first: Near) | review
type Steps = List<Step> where it.size <= 8

test "a fill waits just when it has outgrown its latest review" (steps: Steps) {
  play(() => {
    scene = set_scene()
    var now = (80, 19), reviewed = (80, 19)
    for step in steps {
      match step {
        :replan(days, loads, first) => {
          now = (80 + loads, 19 + days)
          scene.replan(plan_for(8 + first, now.1, DailyLoads(10 + first), TotalLoads(now.0)))
        }
        :review => {
          _ = scene.admin.send(approving(scene.admin, scene.levee, [:clay]))
          reviewed = now
        }
      }

      has_grown = now.0 > reviewed.0 or now.1 > reviewed.1
      mark = Wait.grown(Extent { total_loads: reviewed.0, last_day: march(reviewed.1) })
      expect scene.admin.send(Server.overview.all()).to_review.map(it => it.wait)
        == if has_grown { [some(mark)] } else { [] }
      expect scene.admin.send(Server.overview.waiting()).reviews == if has_grown { 1 } else { 0 }
    }
  })
}

test "a fill that grows as it's reviewed still waits" (seed: sim.Seed) {
  play(() => {
    scene = set_scene()
    (admin, bo) = (scene.admin, scene.bo)
    replies = race(seed, [
      admin.new_call(approving(admin, scene.levee, [:clay, :rock])),
      bo.new_call(scene.replanning(plan_for(8, 19, 10, 100_000))),
    ])

    expect has_worked(replies[1])
    expect has_worked(replies[0]) or replies[0].contains("changed_elsewhere")
    expect admin.send(Server.sites.one(scene.levee)).site.wait == :grown(levee().plan.extent())
  })
}

// ## A grown fill that leaves the board

// Cy raises Park's total to 150, and agrees 5 a day from the 15th to the 19th. Then he takes it off
// the board, or Eve holds it. Returns the deal's id.
fn Scene.grow_and_take_down(self, park: Str, is_held: Bool) -> Text {
  was = @cy.send(Server.sites.one(park)).site.posting
  grown = Posting { ..was, plan: plan_for(8, 26, 12, 150) }
  _ = @cy.send(Server.sites.update(park, Edit.of(was, grown)))
  id = @cy.send(proposing(@cy, @basin, park, terms_for(5, first: 15, last: 19)))
  @ann.send(accepting(@ann, id))
  person = if is_held { copy @eve } else { copy @cy }
  person.send(listing(person, park, false))
  id
}

fn Scene.expect_park_to_wait(self, park: Str, is_waiting: Bool) {
  count = if is_waiting { 1 } else { 0 }
  for address in ["/", "/approvals", "/sites/{park}"] {
    office = @eve.open_tab(address)
    expect office.texts(css("nav .badge")) == List.filled(count, Text("1"))
    expect office.texts(css(".review-again .status"))
      == List.filled(count, Text("Grown since its review"))
    if not address.starts_with("/sites") { expect office.count("Review Park") == count }
    office.close()
  }
}

test "a grown fill that's off the board waits for a review of the loads to come" with test_tabs {
  play(() => {
    (scene, _, park) = scene_with_deal()
    Scene { cy, eve, .. } = scene
    id = scene.grow_and_take_down(park, is_held: each(false, true))
    scene.expect_park_to_wait(park, true)
    expect not eve.open_tab("/board").is_visible("Park")
    expect eve.send(Server.matches.for_site(park)).is_empty()

    office = eve.open_tab("/approvals")
    office.click("Review Park")
    office.click("Save review")
    expect office.texts(css("tbody tr")) == ["Levee Levee Lane Clay Clay Change"]
    scene.expect_park_to_wait(park, false)
    expect cy.send(Server.deals.one(id)).summary.loads == 25

    // The saved review took its row away, and its dialog doesn't come back with the row.
    for person in [cy, eve] { person.send(listing(person, park, true)) }
    expect becomes_true(15s, () => office.is_visible("Review Park"))
    expect office.count(css("dialog[open]")) == 0
  })
}

test "it stops waiting on the day of its last loads" with test_tabs {
  play(() => {
    (scene, _, park) = scene_with_deal()
    _ = scene.grow_and_take_down(park, is_held: each(false, true))
    wait(24h * 17)
    scene.expect_park_to_wait(park, true)
    wait(24h)
    scene.expect_park_to_wait(park, false)
  })
}

test "it stops waiting when its deal is called off, until it's put back" with test_tabs {
  play(() => {
    (scene, _, park) = scene_with_deal()
    id = scene.grow_and_take_down(park, is_held: false)
    scene.expect_park_to_wait(park, true)
    scene.ann.send(calling_off(scene.ann, id))
    scene.expect_park_to_wait(park, false)
    scene.cy.send(listing(scene.cy, park, true))
    scene.expect_park_to_wait(park, true)
  })
}
