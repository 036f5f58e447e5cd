import calls { Edit }
import sim
import server/scenarios { kill, start, wait }
import ../share/posting { Posting }
import ./deals
import ./examples { basin, in_march, march, plan_for, posting_for, terms_for }
import ./main { play }
import ./moves { accepting, closing, countering, has_worked, listing, proposing, race, seen_deal }
import ./scene { approved_fill, set_scene }
import ./sites
import ./users { invited }

with scenarios

test "one manager proposes, the other counters, and the first accepts" {
  play(() => {
    scene = set_scene()
    (ann, bo, id) = (scene.ann, scene.bo, scene.offer(terms_for(10)))
    expect scene.booked(scene.basin) == 0
    bo.send(countering(bo, id, terms_for(6, first: 10)))
    expect bo.send(accepting(bo, id)) fails e
      and e.kind is :forbidden
      and e.message == "The other manager has to accept your offer."
    ann.send(accepting(ann, id))

    kill()
    start([])
    expect seen_deal(bo, id).value.offer.schedule == in_march([(10, 6), (11, 6), (12, 6)])
    expect scene.booked(scene.basin) == 18 and scene.booked(scene.levee) == 18
    expect ann.send(accepting(ann, id)) fails e and e.message == "This offer is no longer open."
  })
}

test "an offer that has changed isn't accepted unseen" {
  play(() => {
    scene = set_scene()
    (ann, id) = (scene.ann, scene.offer(terms_for(2)))
    stale = accepting(scene.bo, id)
    ann.send(countering(ann, id, terms_for(10)))
    expect scene.bo.send(stale) fails e and e.code == "changed_elsewhere"
    expect scene.booked(scene.levee) == 0
  })
}

test "an offer isn't made if its preview is out of date, or it has no loads, or one is open" {
  play(() => {
    scene = set_scene()
    stale = proposing(scene.ann, scene.basin, scene.levee, terms_for(10))
    _ = scene.agree(terms_for(4))
    expect scene.ann.send(stale) fails e and e.code == "changed_elsewhere"
    expect scene.offer(terms_for(5, first: 13)) fails e and e.message.contains("no room in common")
    _ = scene.offer(terms_for(5))
    expect scene.bo.send(proposing(scene.bo, scene.basin, scene.levee, terms_for(1))) fails e
      and e.message.contains("already have an open offer")
  })
}

test "nobody offers soil that isn't approved, or deals with themselves or for someone else" {
  play(() => {
    scene = set_scene()
    (ann, plan) = (scene.ann, plan_for(2, 31, 9, 90))
    park = approved_fill(scene.bo, scene.admin, posting_for("Park", plan), [:topsoil])
    own = approved_fill(ann, scene.admin, posting_for("Own", plan), [:clay])
    expect ann.send(proposing(ann, scene.basin, park, terms_for(5))) fails e
      and e.message == "A consultant hasn't approved clay for Park."
    expect ann.send(proposing(ann, scene.basin, own, terms_for(5))) fails e
      and e.message.contains("same manager")

    offered = proposing(ann, scene.basin, scene.levee, terms_for(5))
    dee = scene.dee
    expect dee.send(offered) fails e and e.kind is :forbidden
    acceptance = accepting(scene.bo, ann.send(offered))
    expect dee.send(acceptance) fails e and e.kind is :not_found
    expect scene.admin.send(acceptance) fails e and e.kind is :forbidden
  })
}

test "nobody proposes or counters while either site is off the board" {
  play(() => {
    scene = set_scene()
    (ann, bo, id) = (scene.ann, scene.bo, scene.offer(terms_for(5)))
    (site_id, refusal) =
      each((scene.basin, "Basin is off the board."), (scene.levee, "Levee is off the board."))
    owner = if site_id == scene.basin { copy ann } else { copy bo }
    person = each(copy scene.admin, owner)
    person.send(listing(person, site_id, false))
    expect bo.send(countering(bo, id, terms_for(4))) fails e and e.message == refusal

    bo.send(closing(bo, id))
    for manager in [ann, bo] {
      expect manager.send(proposing(manager, scene.basin, scene.levee, terms_for(5))) fails e
        and e.message == refusal
    }
  })
}

test "an offer can't be accepted once its first day has come, or its site is off the board" {
  play(() => {
    scene = set_scene()
    acceptance = accepting(scene.bo, scene.offer(terms_for(5)))
    scene.ann.send(listing(scene.ann, scene.basin, false))
    expect scene.bo.send(acceptance) fails e and e.message == "Basin is off the board."
    scene.ann.send(listing(scene.ann, scene.basin, true))
    wait(24h * 7)
    expect scene.bo.send(acceptance) fails e
      and e.message == "It's too late to agree loads for Mon, Mar 8."
  })
}

test "a site can't be edited out from under a deal" {
  play(() => {
    scene = set_scene()
    _ = scene.agree(terms_for(8))
    editing = Server.sites.update(scene.basin, Edit.of(basin(), Posting {
      ..basin(),
      plan: plan_for(2, 12, 12, 39),
    }))

    expect scene.ann.send(editing) fails e
      and e.message == "That leaves too little room for the 40 loads agreed in all."
    expect scene.ann.send(Server.sites.set_day_limit(scene.basin, march(9), Edit.of(12, 7))) fails e
      and e.message == "That leaves too little room for the 8 loads agreed for Tue, Mar 9."
    swapping = Edit.of(basin(), Posting { ..basin(), soil: :made_ground })
    expect scene.ann.send(Server.sites.update(scene.basin, swapping)) fails e
      and e.message.contains("can't be changed")
  })
}

// The basin can load 12 a day and has 100 in all. Three offers of 5 a day don't fit on one day, and
// three of 36 loads fit every day but not the total.
test "of three deals that are accepted together, only the two that fit are agreed" (
  seed: sim.Seed,
) {
  (terms, each_deal, refusal) = each(
    (terms_for(5, last: 3), 10, "Basin now has room for only 2 loads on Tue, Mar 2."),
    (terms_for(4), 36, "Basin now has only 28 loads left."),
  )

  play(() => {
    scene = set_scene()
    takers = [copy scene.cy, copy scene.dee, invited("flo")]
    fills = takers.map(taker => {
      approved_fill(taker, scene.admin, posting_for("Yard", plan_for(2, 31, 9, 90)), [:clay])
    })

    replies = race(seed, List.filled_by(3, i => {
      id = scene.ann.send(proposing(scene.ann, scene.basin, fills[i], terms))
      takers[i].new_call(accepting(takers[i], id))
    }))

    expect replies.count(reply => reply.contains(refusal)) == 1
    expect scene.booked(scene.basin) == 2 * each_deal
    for i, fill in fills {
      expect scene.booked(fill) == if has_worked(replies[i]) { each_deal } else { 0 }
    }
  })
}

// The levee can tip 10 a day and needs 80 in all.
test "of two digs that accept together, only one gets the fill's room" (seed: sim.Seed) {
  (terms, each_deal, refusal) = each(
    (terms_for(6, last: 8), 6, "Levee now has room for only 4 loads on Mon, Mar 8."),
    (terms_for(5), 50, "Levee now has only 30 loads left."),
  )

  play(() => {
    scene = set_scene()
    givers = [copy scene.ann, copy scene.dee]
    digs = givers.map(giver => {
      giver.send(Server.sites.post(:dig, posting_for("Pit", plan_for(2, 31, 9, 90))))
    })

    replies = race(seed, List.filled_by(2, i => {
      id = scene.bo.send(proposing(scene.bo, digs[i], scene.levee, terms))
      givers[i].new_call(accepting(givers[i], id))
    }))

    expect replies.count(reply => reply.contains(refusal)) == 1
    expect scene.booked(scene.levee) == each_deal
    for i, dig in digs {
      expect scene.booked(dig) == if has_worked(replies[i]) { each_deal } else { 0 }
    }
  })
}

type Rival = cuts_a_day | cuts_the_total | changes_the_offer | withdraws_the_offer

test "if Ann undercuts her offer as Bo accepts it, just one of them succeeds" (seed: sim.Seed) {
  rival = each(Rival.all)
  play(() => {
    scene = set_scene()
    (ann, bo, id) = (scene.ann, scene.bo, scene.offer(terms_for(8)))
    smaller = Posting { ..basin(), plan: plan_for(2, 12, 12, 39) }
    undercut = match rival {
      :cuts_a_day => ann.new_call(Server.sites.set_day_limit(scene.basin, march(9), Edit.of(12, 7)))
      :cuts_the_total => ann.new_call(Server.sites.update(scene.basin, Edit.of(basin(), smaller)))
      :changes_the_offer => ann.new_call(countering(ann, id, terms_for(10)))
      :withdraws_the_offer => ann.new_call(closing(ann, id))
    }

    replies = race(seed, [bo.new_call(accepting(bo, id)), undercut])
    expect replies.count(has_worked) == 1 and replies.all(reply => reply.status() < 500)
    for site_id in [scene.basin, scene.levee] {
      expect scene.booked(site_id) == if has_worked(replies[0]) { 40 } else { 0 }
    }
  })
}

test "if both managers propose at once, only one offer is made" (seed: sim.Seed) {
  play(() => {
    scene = set_scene()
    replies = race(seed, [scene.ann, scene.bo].map(manager => {
      manager.new_call(proposing(manager, scene.basin, scene.levee, terms_for(5)))
    }))

    expect replies.count(reply => reply.contains("already have an open offer")) == 1
    expect scene.ann.send(Server.deals.list()).map(deal => deal.stage)
      == [if has_worked(replies[0]) { :their_turn } else { :my_turn }]
  })
}

test "a deal is booked at both sites or neither, even if the server crashes or its disk fails" {
  play(() => {
    scene = set_scene()
    acceptance = accepting(scene.bo, scene.offer(terms_for(8)))
    same_call = scene.bo.with_header("idempotency-key", "accept")
    _ = simulate(() => same_call.post_call(acceptance))
    expect scene.booked(scene.basin) == scene.booked(scene.levee)
    same_call.send(acceptance)
    expect scene.booked(scene.basin) == 40 and scene.booked(scene.levee) == 40
  })
}
