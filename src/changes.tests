import calls { Edit }
import sim
import server/scenarios { TestClient, kill, start, wait }
import ../share/soil { Soil }
import ./deals
import ./examples { march, plan_for, posting_for, terms_for, three_week_site }
import ./main { play }
import ./moves {
  accepting, accepting_change, approving, calling_off, changing, closing_change, has_worked,
  listing, proposing, race, seen_deal,
}
import ./overview
import ./scene { Scene, scene_with_deal }
import ./sites

with scenarios

fn Scene.refusal(self, id: Str, days: [(Int, Int)]) -> Text {
  @ann.send(changing(@ann, id, days)) catch e { return e.message }
  "It was proposed."
}

fn Scene.booked_on(self, id: Str, day: Int) -> Int? {
  (try @ann.send(Server.deals.one(id)).booking).get(march(day)).map(loads => Int(loads))
}

test "a day's loads can be moved, once the other manager accepts" {
  play(() => {
    (scene, id, _) = scene_with_deal(last: 19)
    Scene { ann, bo, admin, levee, .. } = scene
    closing_the_day = Server.sites.set_day_limit(levee, march(10), Edit.of(12, 0))
    bo.send(changing(bo, id, [(10, 0), (22, 10)]))
    expect bo.send(closing_the_day) fails e and e.message.contains("too little room")
    expect scene.booked_on(id, 10) == 10 and scene.booked_on(id, 22) is none

    acceptance = accepting_change(ann, id)
    expect bo.send(accepting_change(bo, id)) fails e
      and e.kind is :forbidden
      and e.message == "The other manager has to accept your change."
    expect bo.send(acceptance) fails e and e.code == "changed_elsewhere"
    for call in [acceptance, closing_change(admin, id), changing(admin, id, [(10, 1)])] {
      expect admin.send(call) fails e and e.kind is :forbidden
      expect scene.cy.send(call) fails e and e.kind is :not_found
    }

    kill()
    start([])
    ann.send(acceptance)
    expect scene.loads(id) == 100 and bo.send(Server.deals.one(id)).summary.last_day == march(22)
    expect bo.send(closing_the_day) == 0
    expect ann.send(accepting_change(ann, id)) fails e
      and e.message == "This deal has no open change."
  })
}

test "a day that has come can go back up to what it began with, while there's room" {
  play(() => {
    (scene, id, park) = scene_with_deal(last: 19)
    cy = scene.cy
    wait(24h * 9)
    scene.change(id, [(9, 0), (10, 6)])
    expect scene.refusal(id, [(10, 11)])
      == "Wed, Mar 10 has come, and began with only 10 loads agreed."
    scene.change(id, [(10, 8)])
    expect scene.loads(id) == 88

    offer = proposing(scene.ann, scene.basin, park, terms_for(12, first: 22, last: 22))
    cy.send(accepting(cy, scene.ann.send(offer)))
    expect scene.refusal(id, [(10, 9)])
      == "Basin's total leaves room for only 88 loads in this deal."
  })
}

test "a change that doesn't fit or alters nothing is refused, and a declined one leaves no mark" {
  play(() => {
    (scene, id, _) = scene_with_deal(last: 19)
    Scene { ann, bo, .. } = scene
    before = seen_deal(ann, id).value
    expect scene.refusal(id, [(9, 13), (10, 7)])
      == "Basin has room for only 12 loads from this deal on Tue, Mar 9."
    expect scene.refusal(id, [(12, 5), (13, 5)])
      == "Basin has room for no loads from this deal on Sat, Mar 13."
    expect scene.refusal(id, [(22, 1)])
      == "Basin's total leaves room for only 100 loads in this deal."
    expect scene.refusal(id, [(9, 10), (22, 0)]) == "That change alters nothing."
    expect scene.refusal(id, []) == "That change alters nothing."

    ann.send(changing(ann, id, [(9, 12), (10, 8)]))
    bo.send(closing_change(bo, id))
    expect seen_deal(ann, id).value == before and scene.loads(id) == 100
  })
}

test "if both a day's limit and the total are broken, an offer names the total and a change the day" {
  play(() => {
    (scene, id, park) = scene_with_deal()
    Scene { ann, cy, basin, .. } = scene
    offer = ann.send(proposing(ann, basin, park, terms_for(10, first: 15, last: 19)))
    _ = scene.agree(terms_for(12, first: 15, last: 15))
    expect cy.send(accepting(cy, offer)) fails e
      and e.message == "Basin now has only 38 loads left."
    expect scene.refusal(id, [(15, 12), (16, 12), (17, 12), (18, 12)])
      == "Basin has room for no loads from this deal on Mon, Mar 15."
  })
}

test "a day whose figure stays the same is no part of a change, so it can come meanwhile" {
  play(() => {
    (scene, id, _) = scene_with_deal(last: 19)
    Scene { ann, bo, .. } = scene
    ann.send(changing(ann, id, [(8, 10), (9, 4)]))
    wait(24h * 7)
    bo.send(accepting_change(bo, id))
    expect scene.loads(id) == 94
  })
}

test "an offer can't be changed as if it were a deal, but it can be open beside a change" {
  play(() => {
    (scene, id, _) = scene_with_deal(last: 19)
    scene.change(id, [(8, 0)])
    offer = scene.offer(terms_for(5, first: 22))
    expect scene.bo.send(changing(scene.bo, offer, [(22, 1)])) fails e
      and e.message == "Only a deal that has been agreed can be changed."

    scene.bo.send(changing(scene.bo, id, [(9, 12)]))
    scene.bo.send(accepting(scene.bo, offer))
    expect scene.ann.send(accepting_change(scene.ann, id)) fails e
      and e.message == "Basin's total leaves room for only 90 loads in this deal."
  })
}

test "of a change and an offer that are accepted together, just one gets the room" (
  seed: sim.Seed,
) {
  play(() => {
    (scene, id, park) = scene_with_deal(last: 19)
    Scene { ann, bo, cy, basin, .. } = scene
    larger = Edit.of(three_week_site("Basin", 100), three_week_site("Basin", 150))

    _ = ann.send(Server.sites.update(basin, larger))
    bo.send(changing(bo, id, [(19, 0), (22, 10)]))
    offer = ann.send(proposing(ann, basin, park, terms_for(5, first: 22, last: 22)))
    replies =
      race(seed, [ann.new_call(accepting_change(ann, id)), cy.new_call(accepting(cy, offer))])
    expect replies.count(has_worked) == 1 and replies.all(reply => reply.status() < 500)
    expect (scene.booked_on(id, 19), scene.booked(basin))
      == if has_worked(replies[0]) { (none, 100) } else { (some(10), 105) }
  })
}

test "only the latest change can be accepted, and not once a day that it was planning has come" {
  play(() => {
    (scene, id, _) = scene_with_deal(last: 19)
    Scene { ann, bo, .. } = scene
    wait(24h * 7)
    ann.send(changing(ann, id, [(9, 4)]))
    bo.send(changing(bo, id, [(9, 5)]))
    stale = accepting_change(ann, id)
    bo.send(changing(bo, id, [(9, 6)]))
    expect ann.send(stale) fails e and e.code == "changed_elsewhere"

    wait(24h)
    expect ann.send(accepting_change(ann, id)) fails e
      and e.message == "Tue, Mar 9 was still to come when it was proposed, and has now come."
    scene.change(id, [(9, 6)])
    expect scene.loads(id) == 96
  })
}

test "a deal can be cut while a site is held, and corrected after it loses its approval" {
  play(() => {
    (scene, id, _) = scene_with_deal(last: 19)
    Scene { ann, bo, admin, levee, .. } = scene
    wait(24h * 8)
    bo.send(changing(bo, id, [(19, 0), (22, 10)]))
    admin.send(listing(admin, levee, false))
    expect admin.send(Server.overview.all()).held.map(site => copy site.id) == [levee]
    held = "Levee is off the board. No day that's still to come can be raised."
    expect ann.send(accepting_change(ann, id)) fails e and e.message == held
    expect scene.refusal(id, [(19, 0), (22, 1)]) == held
    scene.change(id, [(19, 0)])
    expect scene.loads(id) == 90

    bo.send(changing(bo, id, [(18, 5)]))
    _ = admin.send(approving(admin, levee, []))
    expect seen_deal(ann, id).value.change is none and scene.loads(id) == 20
    scene.change(id, [(9, 3)])
    expect scene.loads(id) == 13

    // Approving the soil again doesn't start the deal again.
    if each(false, true) { _ = admin.send(approving(admin, levee, [:clay])) }
    expect scene.refusal(id, [(10, 1)])
      == "This deal ended on Tue, Mar 9, so Wed, Mar 10 can't be changed."
    scene.change(id, [(9, 10)])
    expect scene.loads(id) == 20
  })
}

test "a call-off closes the open change, and leaves only the days up to then to change" {
  play(() => {
    (scene, id, _) = scene_with_deal(last: 19)
    Scene { ann, bo, .. } = scene
    wait(24h * 8)
    scene.change(id, [(8, 4)])
    ann.send(changing(ann, id, [(9, 1)]))
    bo.send(calling_off(bo, id))
    expect seen_deal(ann, id).value.change is none and scene.loads(id) == 14

    wait(24h * 14)
    expect scene.refusal(id, [(10, 1)]).starts_with("This deal ended on Tue, Mar 9")
    scene.change(id, [(8, 10), (9, 0), (10, 0)])
    expect scene.loads(id) == 10
  })
}

test "a review only closes the changes of the class that it withdraws, even on an ended deal" {
  play(() => {
    (scene, id, park) = scene_with_deal(last: 19)
    Scene { ann, admin, levee, .. } = scene
    wait(24h * 8)
    if each(false, true) { ann.send(calling_off(ann, id)) }
    reviews: List<(List<Soil>, Bool)> = [
      ([:clay, :rock], true),
      ([:clay], true),
      ([:rock], false),
      ([], true),
    ]
    for (soils, stays_open) in reviews {
      ann.send(changing(ann, id, [(9, 1)]))
      _ = admin.send(approving(admin, park, soils))
      expect seen_deal(ann, id).value.change is not none
      _ = admin.send(approving(admin, levee, soils))
      expect (seen_deal(ann, id).value.change is not none) == stays_open
    }
  })
}

test "a deal that has finished can be given more days, and then called off" {
  play(() => {
    (scene, id, _) = scene_with_deal(last: 19)
    ann = scene.ann
    wait(24h * 21)
    expect ann.send(Server.deals.one(id)).summary.stage is :finished
    scene.change(id, [(19, 0), (24, 10)])
    expect ann.send(Server.deals.one(id)).summary.stage is :under_way
    ann.send(calling_off(ann, id))
    expect scene.loads(id) == 90
  })
}

type Rival = replaces | withdraws | calls_off | closes_the_day | holds | withdraws_the_class

test "a change that's accepted as it's undercut is made in full or not at all" (seed: sim.Seed) {
  set_time_limit(3m)
  rival = each(Rival.all)
  play(() => {
    (scene, id, _) = scene_with_deal(last: 19)
    Scene { ann, bo, admin, levee, .. } = scene
    bo.send(changing(bo, id, [(19, 0), (22, 5)]))
    undercut = match rival {
      :replaces => bo.new_call(changing(bo, id, [(19, 1)]))
      :withdraws => bo.new_call(closing_change(bo, id))
      :calls_off => bo.new_call(calling_off(bo, id))
      :closes_the_day => bo.new_call(Server.sites.set_day_limit(levee, march(22), Edit.of(12, 0)))
      :holds => admin.new_call(listing(admin, levee, false))
      :withdraws_the_class => admin.new_call(approving(admin, levee, []))
    }

    replies = race(seed, [ann.new_call(accepting_change(ann, id)), undercut])
    (is_changed, is_undercut) = (has_worked(replies[0]), has_worked(replies[1]))
    expect replies.all(reply => reply.status() < 500)
    expect is_undercut == (rival is :holds | :withdraws_the_class or not is_changed)
    has_ended = is_undercut and rival is :calls_off | :withdraws_the_class
    expect scene.loads(id) == if has_ended { 0 } else if is_changed { 95 } else { 100 }
  })
}

test "if both managers propose a change at once, only one is made" (seed: sim.Seed) {
  play(() => {
    (scene, id, _) = scene_with_deal(last: 19)
    Scene { ann, bo, .. } = scene
    replies =
      race(seed, [ann, bo].map(manager => manager.new_call(changing(manager, id, [(8, 1)]))))
    expect replies.count(reply => reply.contains("has changed since you saw it")) == 1
    expect seen_deal(ann, id).value.change?.side
      == if has_worked(replies[0]) { :dig } else { :fill }
  })
}

test "a day that's recorded as 0 keeps its limit, so the record can still be put right" {
  play(() => {
    (scene, id, _) = scene_with_deal(last: 19)
    wait(24h * 21)
    scene.change(id, [(9, 0)])
    slower = Edit.of(three_week_site("Levee", 100), posting_for("Levee", plan_for(8, 26, 5, 100)))

    _ = scene.bo.send(Server.sites.update(scene.levee, slower))
    scene.change(id, [(9, 10)])
    expect scene.loads(id) == 100
  })
}

test "a site's start can be put back past a day that's recorded as 0" {
  play(() => {
    (scene, id, _) = scene_with_deal(last: 19)
    wait(24h * 8)
    scene.change(id, [(8, 0)])
    later = Edit.of(three_week_site("Levee", 100), posting_for("Levee", plan_for(9, 26, 12, 100)))

    _ = scene.bo.send(Server.sites.update(scene.levee, later))
    expect scene.refusal(id, [(8, 1)])
      == "Levee has room for no loads from this deal on Mon, Mar 8."
    scene.change(id, [(9, 5)])
    expect scene.loads(id) == 85
  })
}
