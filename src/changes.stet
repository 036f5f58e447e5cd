// Proposing a change to an agreed deal's loads, and answering it.
import calls { Seen }
import time { Date }
import server/backend { ServerZone, Tx, User }
import ../share/schedule { Figures, Schedule, alterations, total_of }
import ./access
import ./change { Change }
import ./deal { Deal }
import ./negotiation { Position, deal_as_seen }
import ./pair { Pair }
import ./site { Site }
import ./state { State }
import ./thread

// If a change is open, this takes its place, as a counter or as the manager's own second try.
export mutation propose(
  user: User,
  edit db: State,
  edit tx: Tx,
  zone: ServerZone,
  seen: Seen<Position>,
  figures: Figures,
) {
  (deal, pair, side) = deal_as_seen(db, user, tx, seen)
  (id, today) = (seen.value.id, db.stamp_today(tx, zone))
  change = Change { side, figures: alterations(booking_of(deal), figures), proposed_on: today }
  if change.figures.is_empty() { fail calls.invalid("That change alters nothing.") }
  loads = total_of(booking_of(applied(change, id, deal, pair, today)))
  db.use_allowance(tx, zone)
  db.changes.put(id, change)
  thread.record(edit db, edit tx, id, :proposed_change(change.figures.size, loads))
}

// Like an offer, this is tested against the room that's left when its turn comes.
export mutation accept(
  user: User,
  edit db: State,
  edit tx: Tx,
  zone: ServerZone,
  seen: Seen<Position>,
) {
  (deal, pair, _) = deal_as_seen(db, user, tx, seen)
  (id, today) = (seen.value.id, db.stamp_today(tx, zone))
  change = open_change(db, id)
  access.check_may_accept_change(tx, pair, change.side)
  changed = applied(change, id, deal, pair, today)
  booking = booking_of(changed)
  db.sites.put(deal.dig_id, rebooked(pair.dig, id, booking))
  db.sites.put(deal.fill_id, rebooked(pair.fill, id, booking))
  db.deals.put(id, changed)
  db.changes.remove(id)
  thread.record(edit db, edit tx, id, :accepted_change)
}

// Declines the other manager's change, or withdraws one's own.
export mutation close(user: User, edit db: State, edit tx: Tx, seen: Seen<Position>) {
  ((_, _, side), id) = (deal_as_seen(db, user, tx, seen), seen.value.id)
  is_own = open_change(db, id).side == side
  db.changes.remove(id)
  thread.record(edit db, edit tx, id, if is_own { :withdrew_change } else { :declined_change })
}

fn open_change(db: State, deal_id: Str) -> Change {
  db.changes.get(deal_id) else fail calls.invalid("This deal has no open change.")
}

fn booking_of(deal: Deal) -> Schedule {
  deal.booking() else fail calls.invalid("Only a deal that has been agreed can be changed.")
}

fn applied(change: Change, id: Str, deal: Deal, pair: Pair, today: Date) -> Deal {
  change.applied_to(id, deal, pair, today) catch snag { fail calls.invalid(snag.explain(pair)) }
}

fn rebooked(site: Site, deal_id: Str, booking: Schedule) -> Site {
  Site { ..site, diary: site.diary.without(deal_id).with_booking(deal_id, booking) }
}
