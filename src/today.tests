import calls { Edit }
import zone
import server/scenarios { checkpoint, move_clock }
import ./comparisons
import ./deals
import ./examples { march, plan_for, posting_for, terms_for }
import ./main { play_in }
import ./matches
import ./moves {
  accepting, accepting_change, approving, calling_off, changing, closing, countering, seen_deal,
}
import ./overview
import ./scene { Scene, set_scene }
import ./sites
import ./trucks

const london = "GMT0BST,M3.5.0/1,M10.5.0"

fn moment(text: Str) -> Moment { time.parse(text) else panic("that isn't a time") }

test "the day turns at midnight in the server's zone, even as the clocks change" {
  (rule, midnight, day) = each(
    ("UTC0", "2027-03-08T00:00:00Z", 8),
    ("NZDT-13", "2027-03-07T11:00:00Z", 8),
    ("IST-5:30", "2027-03-07T18:30:00Z", 8),
    ("SST11", "2027-03-08T11:00:00Z", 8),
    (london, "2027-03-28T00:00:00Z", 28),
    (london, "2027-03-28T23:00:00Z", 29),
  )

  local = zone.parse_posix(rule) else panic("that isn't a zone")
  expect today_in(local, moment(midnight) - 1ms) == march(day - 1)
  expect today_in(local, moment(midnight)) == march(day)
}

// Sets the scene in a zone that's ahead of UTC or behind it. The clock is then at five seconds to
// or past the midnight that begins Monday the 8th, which is the first day that the sites share.
fn around_midnight(is_past: Bool, is_ahead: Bool, scene: fn(Scene, Text, Text)) {
  (rule, midnight) = if is_ahead {
    ("NZDT-13", "2027-03-07T11:00:00Z")
  } else {
    ("SST11", "2027-03-08T11:00:00Z")
  }

  play_in(rule, () => {
    people = set_scene()
    (agreed, open) = (people.agree(terms_for(3)), people.offer(terms_for(2)))
    wanted = moment(midnight) + if is_past { 5s } else { -5s }
    move_clock(Duration.from_ms(wanted.ms() - checkpoint().at))
    scene(people, agreed, open)
  })
}

test "every screen turns to the next day at midnight" with scenarios {
  is_past = each(false, true)
  around_midnight(is_past, each(false, true), (scene, agreed, _) => {
    (ann, today) = (scene.ann, march(if is_past { 8 } else { 7 }))
    expect ann.send(Server.sites.one(scene.basin)).today == today
    expect ann.send(Server.deals.one(agreed)).today == today
    expect ann.send(Server.overview.all()).today == today
    expect ann.send(Server.trucks.week(none)).today == today

    loads = if is_past { 28 } else { 35 }
    expect ann.send(Server.matches.list())[0].loads == loads
    expect ann.send(Server.matches.for_site(scene.levee))[0].loads == loads
    expect ann.send(Server.comparisons.one(scene.basin, scene.levee)).room.most() == loads
    for listed in [ann.send(Server.deals.list()), ann.send(Server.deals.for_site(scene.levee))] {
      expect listed[0].stage == if is_past { :under_way } else { :agreed }
    }
  })
}

test "a day can be offered, agreed and edited until the midnight that begins it" with scenarios {
  is_past = each(false, true)
  around_midnight(is_past, each(false, true), (scene, _, open) => {
    (ann, bo) = (scene.ann, scene.bo)
    replies = [
      bo.post_call(accepting(bo, open)),
      bo.post_call(Server.sites.set_day_limit(scene.levee, march(8), Edit.of(10, 9))),
      ann.post_call(Server.sites.post(:dig, posting_for("Ditch", plan_for(8, 8, 1, 1)))),
    ]

    refusals = ["It's too late", "Today and earlier days", "has to be tomorrow or later"]
    for at, reply in replies {
      expect if is_past { reply.contains(refusals[at]) } else { reply.status() == 200 }
    }

    if is_past { bo.send(closing(bo, open)) }
    offer = seen_deal(ann, scene.offer(terms_for(1))).value.offer
    expect offer.schedule.keys().min() == march(if is_past { 9 } else { 8 })
  })
}

test "a counter, a new last day and the board go by the same midnight" with scenarios {
  is_past = each(false, true)
  around_midnight(is_past, each(false, true), (scene, _, open) => {
    (ann, bo) = (scene.ann, scene.bo)
    bo.send(countering(bo, open, terms_for(1)))
    expect seen_deal(ann, open).value.offer.schedule.keys().min()
      == march(if is_past { 9 } else { 8 })

    longer = posting_for("Ditch", plan_for(2, 9, 1, 1))
    ditch = ann.send(Server.sites.post(:dig, longer))
    shortening = Edit.of(longer, posting_for("Ditch", plan_for(2, 8, 1, 1)))
    reply = ann.post_call(Server.sites.update(ditch, shortening))
    expect if is_past { reply.contains("tomorrow or later") } else { reply.status() == 200 }

    // A day later, the ditch is on its last day either way.
    expect ann.send(Server.sites.board()).size == 3
    move_clock(24h)
    expect ann.send(Server.sites.board()).size == 2
  })
}

test "a deal that ends keeps a day's loads from the midnight that begins it" with scenarios {
  (is_past, is_called_off) = (each(false, true), each(false, true))
  around_midnight(is_past, each(false, true), (scene, agreed, _) => {
    if is_called_off {
      scene.bo.send(calling_off(scene.bo, agreed))
    } else {
      _ = scene.admin.send(approving(scene.admin, scene.levee, []))
    }

    expect scene.booked(scene.basin) == if is_past { 3 } else { 0 }
  })
}

test "a change can plan a day until the midnight that begins it" with scenarios {
  is_past = each(false, true)
  around_midnight(is_past, each(false, true), (scene, agreed, _) => {
    reply = scene.ann.post_call(changing(scene.ann, agreed, [(8, 4)]))
    if is_past {
      expect reply.contains("has come")
      return
    }

    move_clock(10s)
    expect scene.bo.send(accepting_change(scene.bo, agreed)) fails e
      and e.message.ends_with("and has now come.")
  })
}
