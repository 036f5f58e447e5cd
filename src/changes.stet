// Proposing a change to an agreed deal's loads, and answering it.
import calls { Seen }
import time { Date }
import server/backend { ServerZone, Tx, User }
import ../share/schedule { Figures, Schedule, alterations, loads_on, total_of }
import ./access
import ./change { Change }
import ./deal { Deal }
import ./negotiation { Position, deal_as_seen }
import ./pair { Pair }
import ./state { State }
import ./thread
import ./today { today_in }

// If a change is open, this takes its place, as a counter or as the manager's own second try.
export mutation propose(
  user: User,
  edit db: State,
  edit tx: Tx,
  zone: ServerZone,
  seen: Seen<Position>,
  figures: Figures,
) {
  // What's saved is what was sent, less the days that it leaves alone. Nothing is trimmed.
  claim if succeeds {
    db.deals.row(seen.value.id)?.booking() is some(booking)
      and db.changes.row(seen.value.id) is some(saved)
      and not saved.figures.is_empty()
      and every day: Date {
        saved.figures.get(day)
          == if figures.get(day) == loads_on(booking, day) { none } else { figures.get(day) }
      }
  }

  claim identical(db.deals, (old db).deals) and identical(db.sites, (old db).sites)

  (deal, pair, side) = deal_as_seen(db, user, tx, seen)
  (id, today) = (seen.value.id, db.stamp_today(tx, zone))
  change = Change { side, figures: alterations(booking_of(deal), figures), proposed_on: today }
  if change.figures.is_empty() { fail calls.invalid("That change alters nothing.") }
  loads = total_of(booking_of(applied(change, id, deal, pair, today)))
  db.use_allowance(tx, zone)
  db.changes.put(id, change)
  thread.record(edit db, edit tx, id, :proposed_change(change.figures.size, loads))
}

// Like an offer, this is tested against the room that's left when its turn comes.
export mutation accept(
  user: User,
  edit db: State,
  edit tx: Tx,
  zone: ServerZone,
  seen: Seen<Position>,
) {
  // The store's rules say what mustn't be changed, and refusing everything would keep them.
  claim if user.id == old tx.user_id
      and is_acceptable(old db, user.id, seen.value, today_in(zone, old tx.now)) {
    succeeds
  }

  // The deal gets the figures that this manager saw, and no other day of it moves.
  claim if succeeds {
    seen.value.change is some(shown)
      and (old db).deals.row(seen.value.id)?.booking() is some(was)
      and db.deals.row(seen.value.id)?.booking() is some(now)
      and every day: Date {
        loads_on(now, day)
          == if shown.figures.has(day) { shown.figures[day] } else { loads_on(was, day) }
      }
  }

  (deal, pair, _) = deal_as_seen(db, user, tx, seen)
  id = seen.value.id
  change = open_change(db, id)
  access.check_may_accept(db, tx, id, pair, :change, change.side)
  today = db.stamp_today(tx, zone)
  if deal.is_live() and not pair.approved.has(pair.dig.soil) {
    panic("a deal stops when it loses its approval")
  }

  changed = applied(change, id, deal, pair, today)
  booking = booking_of(changed)
  db.sites.put(deal.dig_id, pair.dig.with_booking_changed(id, booking))
  db.sites.put(deal.fill_id, pair.fill.with_booking_changed(id, booking))
  db.deals.put(id, changed)
  db.changes.remove(id)
  thread.record(edit db, edit tx, id, :accepted_change)
  prove (old db).deals.row(id) is some(was)
    and db.deals.row(id) is some(now)
    and now.has_history_of(was, today)
}

spec fn is_acceptable(db: State, user_id: Str, seen: Position, today: Date) -> Bool {
  deal = db.deals.row(seen.id) else return false
  change = db.changes.row(seen.id) else return false
  dig = db.sites.row(deal.dig_id) else return false
  fill = db.sites.row(deal.fill_id) else return false
  (proposer, answerer) = if change.side is :dig { (dig, fill) } else { (fill, dig) }
  pair = Pair {
    dig_id: deal.dig_id,
    dig,
    fill_id: deal.fill_id,
    fill,
    approved: db.approved_for(deal.fill_id),
  }

  negotiation.is_current_for(db, user_id, seen)
    and (answerer.manager_id == user_id and proposer.manager_id != user_id)
    and access.proposer_of(db, seen.id) != user_id
    and change.may_be_made(seen.id, deal, pair, today)
}

// Declines the other manager's change, or withdraws one's own.
export mutation close(user: User, edit db: State, edit tx: Tx, seen: Seen<Position>) {
  ((_, _, side), id) = (deal_as_seen(db, user, tx, seen), seen.value.id)
  is_own = open_change(db, id).side == side
  db.changes.remove(id)
  thread.record(edit db, edit tx, id, if is_own { :withdrew_change } else { :declined_change })
}

fn open_change(db: State, deal_id: Str) -> Change {
  db.changes.get(deal_id) else fail calls.invalid("This deal has no open change.")
}

fn booking_of(deal: Deal) -> Schedule {
  claim succeeds == (deal.status is :agreed | :called_off(_) | :stopped(_))
  claim if succeeds { identical(deal.booking(), some(result)) }

  deal.booking() else fail calls.invalid("Only a deal that has been agreed can be changed.")
}

fn applied(change: Change, id: Str, deal: Deal, pair: Pair, today: Date) -> Deal {
  claim succeeds == change.may_be_made(id, deal, pair, today)
  claim if succeeds { change.leads_to(result, deal, pair, today) }
  claim if succeeds and deal.booking() is some(was) and result.booking() is some(now) {
    every day: Date {
      loads_on(now, day)
        == if change.figures.has(day) { change.figures[day] } else { loads_on(was, day) }
    }
  }

  change.applied_to(id, deal, pair, today) catch snag { fail calls.invalid(snag.explain(pair)) }
}
