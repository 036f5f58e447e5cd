import calls { Edit }
import sim
import server/scenarios { TestClient, kill, start, wait }
import ./account { joined, signed_in }
import ./deals
import ./examples { in_march, march, plan_for, posting_for }
import ./main { play }
import ./scene {
  Scene, accepting, accepting_change, approved_fill, changing, closing_change, has_worked,
  proposing, race, seen_deal, terms_for,
}
import ./sites

with scenarios

// Ann's basin has 100 loads, Bo's levee needs 100, and Cy's park needs 50. They all work from the
// 8th to the 26th, at 12 a day. `id` is Ann and Bo's deal, for 10 a day from the 8th to the 19th.
pub data Running { scene: Scene, id: Text, cy: TestClient, park: Text }

pub fn running_deal() -> Running {
  (ann, bo, cy, admin) = (joined("ann"), joined("bo"), joined("cy"), signed_in("admin"))
  plan = plan_for(8, 26, 12, 100)
  basin = ann.send(Server.sites.post(:dig, posting_for("Basin", plan)))
  levee = approved_fill(bo, admin, posting_for("Levee", plan), [:clay])
  park = approved_fill(cy, admin, posting_for("Park", plan_for(8, 26, 12, 50)), [:clay])
  scene = Scene { ann, bo, admin, basin, levee }
  Running { id: scene.agree(terms_for(10, last: 19)), scene, cy, park }
}

// The deal's loads, which both sites have to count too if it's their only deal.
pub fn Running.loads(self) -> Int {
  loads = @scene.ann.send(Server.deals.one(@id)).summary.loads
  expect @scene.booked(@scene.basin) == loads and @scene.booked(@scene.levee) == loads
  loads
}

fn Running.refusal(self, days: [(Int, Int)]) -> Text {
  @scene.ann.send(changing(@scene.ann, @id, days)) catch e { return e.message }
  "It was proposed."
}

fn Running.booked_on(self, day: Int) -> Int? {
  (try @scene.ann.send(Server.deals.one(@id)).booking).get(march(day)).map(loads => Int(loads))
}

test "a day's loads can be moved, once the other manager accepts" {
  play(() => {
    running = running_deal()
    (Scene { ann, bo, admin, levee, .. }, id) = (running.scene, running.id)
    closing_the_day = Server.sites.set_day_limit(levee, march(10), Edit.of(12, 0))
    bo.send(changing(bo, id, [(10, 0), (22, 10)]))
    expect bo.send(closing_the_day) fails e and e.message.contains("too little room")
    expect running.booked_on(10) == 10 and running.booked_on(22) is none

    acceptance = accepting_change(ann, id)
    expect bo.send(acceptance) fails e and e.kind is :forbidden
    for call in [acceptance, closing_change(admin, id), changing(admin, id, [(10, 1)])] {
      expect admin.send(call) fails e and e.kind is :forbidden
      expect running.cy.send(call) fails e and e.kind is :not_found
    }

    kill()
    start([])
    ann.send(acceptance)
    expect running.loads() == 100 and bo.send(Server.deals.one(id)).summary.last_day == march(22)
    expect bo.send(closing_the_day) == 0
    expect ann.send(accepting_change(ann, id)) fails e
      and e.message == "This deal has no open change."
  })
}

test "a day that has come can go back up to what it began with, while there's room" {
  play(() => {
    running = running_deal()
    Running { scene, id, cy, park } = running
    wait(24h * 9)
    scene.change(id, [(9, 0), (10, 6)])
    expect running.refusal([(10, 11)])
      == "Wed, Mar 10 has come, and began with only 10 loads agreed."
    scene.change(id, [(10, 8)])
    expect running.loads() == 88

    offer = proposing(scene.ann, scene.basin, park, terms_for(12, first: 22, last: 22))
    cy.send(accepting(cy, scene.ann.send(offer)))
    expect running.refusal([(10, 9)]) == "Basin's total leaves room for only 88 loads in this deal."
  })
}

test "a change that doesn't fit or alters nothing is refused, and a declined one leaves no mark" {
  play(() => {
    running = running_deal()
    (Scene { ann, bo, .. }, id) = (running.scene, running.id)
    before = seen_deal(ann, id).value
    expect running.refusal([(9, 13), (10, 7)])
      == "Basin has room for only 12 loads from this deal on Tue, Mar 9."
    expect running.refusal([(12, 5), (13, 5)])
      == "Basin has room for no loads from this deal on Sat, Mar 13."
    expect running.refusal([(22, 1)])
      == "Basin's total leaves room for only 100 loads in this deal."
    expect running.refusal([(9, 10), (22, 0)]) == "That change alters nothing."
    expect running.refusal([]) == "That change alters nothing."

    ann.send(changing(ann, id, [(9, 12), (10, 8)]))
    bo.send(closing_change(bo, id))
    expect seen_deal(ann, id).value == before and running.loads() == 100
  })
}

test "a day whose figure stays the same is no part of a change, so it can come meanwhile" {
  play(() => {
    running = running_deal()
    (Scene { ann, bo, .. }, id) = (running.scene, running.id)
    ann.send(changing(ann, id, [(8, 10), (9, 4)]))
    wait(24h * 7)
    bo.send(accepting_change(bo, id))
    expect running.loads() == 94
  })
}

test "an offer can't be changed as if it were a deal, but it can be open beside a change" {
  play(() => {
    running = running_deal()
    (scene, id) = (running.scene, running.id)
    scene.change(id, [(8, 0)])
    offer = scene.offer(terms_for(5, first: 22))
    expect scene.bo.send(changing(scene.bo, offer, [(22, 1)])) fails e
      and e.message == "Only a deal that has been agreed can be changed."

    scene.bo.send(changing(scene.bo, id, [(9, 12)]))
    scene.bo.send(accepting(scene.bo, offer))
    expect scene.ann.send(accepting_change(scene.ann, id)) fails e
      and e.message == "Basin's total leaves room for only 90 loads in this deal."
  })
}

test "of a change and an offer that are accepted together, just one gets the room" (
  seed: sim.Seed,
) {
  play(() => {
    running = running_deal()
    (Scene { ann, bo, basin, .. }, id, cy) = (running.scene, running.id, running.cy)
    larger = Edit.of(
      posting_for("Basin", plan_for(8, 26, 12, 100)),
      posting_for("Basin", plan_for(8, 26, 12, 150)),
    )

    _ = ann.send(Server.sites.update(basin, larger))
    bo.send(changing(bo, id, [(19, 0), (22, 10)]))
    offer = ann.send(proposing(ann, basin, running.park, terms_for(5, first: 22, last: 22)))
    replies =
      race(seed, [ann.new_call(accepting_change(ann, id)), cy.new_call(accepting(cy, offer))])
    expect replies.count(has_worked) == 1 and replies.all(reply => reply.status() < 500)
    expect (running.booked_on(19), running.scene.booked(basin))
      == if has_worked(replies[0]) { (none, 100) } else { (some(10), 105) }
  })
}

test "only the latest change can be accepted, and not once a day that it was planning has come" {
  play(() => {
    running = running_deal()
    (Scene { ann, bo, .. }, id) = (running.scene, running.id)
    wait(24h * 7)
    ann.send(changing(ann, id, [(9, 4)]))
    bo.send(changing(bo, id, [(9, 5)]))
    stale = accepting_change(ann, id)
    bo.send(changing(bo, id, [(9, 6)]))
    expect ann.send(stale) fails e and e.code == "changed_elsewhere"

    wait(24h)
    expect ann.send(accepting_change(ann, id)) fails e
      and e.message == "Tue, Mar 9 was still to come when it was proposed, and has now come."
    running.scene.change(id, [(9, 6)])
    expect running.loads() == 96
  })
}
