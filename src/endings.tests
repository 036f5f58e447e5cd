import sim
import server/scenarios { wait }
import ./examples { march, plan_for, posting_for, terms_for }
import ./main { play }
import ./matches
import ./moves { accepting, approving, calling_off, has_worked, proposing, race, seen_deal }
import ./scene { set_scene }
import ./sites

with scenarios

test "either manager can call a deal off, which frees its loads from tomorrow" {
  play(() => {
    scene = set_scene()
    id = scene.agree(terms_for(8))
    wait(24h * 8)
    expect scene.admin.send(calling_off(scene.admin, id)) fails e and e.kind is :forbidden
    manager = if each(true, false) { copy scene.ann } else { copy scene.bo }
    manager.send(calling_off(manager, id))
    expect scene.booked(scene.basin) == 16 and scene.booked(scene.levee) == 16
    expect scene.ann.send(Server.matches.list())[0].loads == 30
  })
}

test "an open offer or a deal on its last day can't be called off" {
  play(() => {
    scene = set_scene()
    (agreed, open) = (scene.agree(terms_for(8, last: 8)), scene.offer(terms_for(1)))
    wait(24h * 7)
    for id in [agreed, open] {
      expect scene.ann.send(calling_off(scene.ann, id)) fails e
        and e.message == "This deal has no loads left to call off."
    }
  })
}

test "withdrawing a class stops its deals and offers, and no others" {
  play(() => {
    scene = set_scene()
    dee = scene.dee
    (admin, bo) = (scene.admin, scene.bo)
    _ = admin.send(approving(admin, scene.levee, [:clay, :rock]))
    quarry =
      dee.send(Server.sites.post(:dig, posting_for("Quarry", plan_for(8, 9, 1, 9), soil: :rock)))
    rock = dee.send(proposing(dee, quarry, scene.levee, terms_for(1)))
    bo.send(accepting(bo, rock))
    (clay, more_clay) = (scene.agree(terms_for(8)), scene.offer(terms_for(1, first: 10)))

    wait(24h * 7)
    _ = admin.send(approving(admin, scene.levee, [:rock]))
    expect [rock, clay, more_clay].map(id => seen_deal(bo, id).value.status)
      == [:agreed, :stopped(march(8)), :lapsed]
    expect scene.booked(scene.basin) == 8 and scene.booked(scene.levee) == 10
  })
}

test "an offer that's accepted as its class is withdrawn leaves nothing booked" (seed: sim.Seed) {
  play(() => {
    scene = set_scene()
    (bo, admin, id) = (scene.bo, scene.admin, scene.offer(terms_for(8)))
    replies = race(seed, [
      bo.new_call(accepting(bo, id)),
      admin.new_call(approving(admin, scene.levee, [])),
    ])

    expect scene.booked(scene.basin) == 0 and scene.booked(scene.levee) == 0
    expect seen_deal(bo, id).value.status
      == if has_worked(replies[0]) { :stopped(march(1)) } else { :lapsed }
  })
}
