// Proposing a deal, and answering an offer.
import calls { Seen }
import time { Date }
import server/backend { ServerZone, Tx, User }
import ../share/posting { Kind, Location }
import ../share/room { Room, Terms }
import ../share/schedule { Figures, total_of }
import ../share/soil { Soil }
import ./access
import ./deal { Deal, Offer, Revision, Status, max_live_deals }
import ./pair { Pair }
import ./rules
import ./state { State }
import ./thread { Event }
import ./today { today_in }

// An open Change as the page gets it, and sends it back. Change is a table's row, and Stet keeps
// those out of calls, so that a field that's added to one isn't shown or set by accident.
pub data ShownChange { side: Kind, figures: Figures, proposed_on: Date }

// A deal as a manager saw it when they answered. If any of it has changed, they're asked again.
// `my_side` is the site that they answered for, and is none for a consultant.
pub data Position {
  key id: Text,
  offer: Offer,
  status: Status,
  revision: Revision? = none,
  change: ShownChange? = none,
  my_side: Kind? = none,
}

pub fn Position.new(db: State, id: Str, deal: Deal, my_side: Kind?) -> Position {
  Deal { offer, status, revision, .. } = deal
  change = db.changes.get(id)
    .map(it => ShownChange { side: it.side, figures: it.figures, proposed_on: it.proposed_on })
  Position { id, offer, status, revision, change, my_side }
}

// What an offer is for. The dig's manager can edit its soil and location until its first offer is
// saved. `is_mine` is whether the sender would be giving that soil, and not taking it.
pub data Source { soil: Soil, location: Location, is_mine: Bool }

// Returns the new deal's id.
export mutation propose(
  user: User,
  edit db: State,
  edit tx: Tx,
  zone: ServerZone,
  dig_id: Text,
  fill_id: Text,
  seen_source: Seen<Source>,
  seen_room: Seen<Room>,
  terms: Terms,
) -> Text {
  // From here on, the store's rules keep the dig as its sender saw it.
  claim if succeeds {
    db.deals.row(result) is some(saved)
      and db.sites.row(saved.dig_id) is some(dig)
      and (dig.soil == seen_source.value.soil and dig.location == seen_source.value.location)
      and (saved.offer.side is :dig) == seen_source.value.is_mine
  }

  pair = access.pair(db, user, dig_id, fill_id)
  side = access.own_side(tx, pair)
  seen_source.check_unchanged(
    Source { soil: pair.dig.soil, location: pair.dig.location, is_mine: side is :dig },
    message: if seen_source.value.is_mine == (side is :dig) {
      "The soil or its location has changed since you saw it. Have another look."
    } else {
      "These sites have changed hands since you saw them. Have another look."
    },
  )

  if db.deals.find(it => it.open_pair, (dig_id, fill_id)) is not none {
    fail calls.invalid("These two sites already have an open offer. Answer that one first.")
  }

  if db.deals.count_by(it => it.live_at_fill, fill_id) >= max_live_deals {
    fail calls.invalid("{pair.fill.name} has as many open offers and agreed deals as a site can.")
  }

  offer = make_offer(pair, side, seen_room, terms, db.stamp_today(tx, zone))
  db.use_allowance(tx, zone)
  id = tx.new_id()
  db.deals.insert(id, Deal { dig_id, fill_id, offer })
  thread.record(edit db, edit tx, id, offered(offer))
  id
}

// Replaces the open offer. That's a counter, unless the offer was the manager's own.
export mutation counter(
  user: User,
  edit db: State,
  edit tx: Tx,
  zone: ServerZone,
  seen: Seen<Position>,
  seen_room: Seen<Room>,
  terms: Terms,
) {
  (deal, pair, side) = open_deal(db, user, tx, seen)
  offer = make_offer(pair, side, seen_room, terms, db.stamp_today(tx, zone))
  db.use_allowance(tx, zone)
  db.deals.put(seen.value.id, Deal { ..deal, offer })
  thread.record(edit db, edit tx, seen.value.id, offered(offer))
}

// Writes are made one at a time, so of two deals that are accepted together, the second is tested
// against the room that the first has left.
export mutation accept(
  user: User,
  edit db: State,
  edit tx: Tx,
  zone: ServerZone,
  seen: Seen<Position>,
) {
  // The store's rules say what mustn't be agreed, and refusing everything would keep them.
  claim if user.id == old tx.user_id
      and is_acceptable(old db, user.id, seen.value, today_in(zone, old tx.now)) {
    succeeds
  }

  claim if succeeds {
    db.deals.row(seen.value.id) is some(agreed)
      and agreed.status is :agreed
      and agreed.offer == seen.value.offer
  }

  (deal, pair, _) = open_deal(db, user, tx, seen)
  access.check_may_accept(db, tx, seen.value.id, pair, :offer, deal.offer.side)
  (id, schedule, today) = (seen.value.id, deal.offer.schedule, db.stamp_today(tx, zone))
  if pair.obstacle_to(schedule, today) is some(obstacle) {
    fail calls.invalid(pair.explain(obstacle))
  }

  db.sites.put(deal.dig_id, pair.dig.with_booking(id, schedule))
  db.sites.put(deal.fill_id, pair.fill.with_booking(id, schedule))
  prove db.sites.row(deal.dig_id) is some(dig)
    and db.approvals.row(deal.fill_id)?.soils.has(dig.soil) == true
  db.deals.put(id, Deal { ..deal, status: :agreed })
  thread.record(edit db, edit tx, id, :accepted)
  prove rules.only_deals_differ_at_each_site(old db, db)
  prove db.deals.row(id) is some(agreed)
    and identical(db.sites.row(agreed.dig_id)?.diary.bookings.get(id), agreed.booking())
    and identical(db.sites.row(agreed.fill_id)?.diary.bookings.get(id), agreed.booking())
}

spec fn is_acceptable(db: State, user_id: Str, seen: Position, today: Date) -> Bool {
  deal = db.deals.row(seen.id) else return false
  dig = db.sites.row(deal.dig_id) else return false
  fill = db.sites.row(deal.fill_id) else return false
  (offerer, answerer) = if deal.offer.side is :dig { (dig, fill) } else { (fill, dig) }
  (deal.status is :open and is_current_for(db, user_id, seen))
    and (answerer.manager_id == user_id and offerer.manager_id != user_id)
    and access.proposer_of(db, seen.id) != user_id
    and (dig.kind is :dig and dig.is_listed and not dig.is_held)
    and (fill.kind is :fill and fill.is_listed and not fill.is_held)
    and db.approvals.row(deal.fill_id)?.soils.has(dig.soil) == true
    and dig.diary.could_take(deal.offer.schedule, today)
    and fill.diary.could_take(deal.offer.schedule, today)
}

// Declines the other manager's offer, or withdraws one's own.
export mutation close(user: User, edit db: State, edit tx: Tx, seen: Seen<Position>) {
  (deal, _, side) = open_deal(db, user, tx, seen)
  (status, event) = if side == deal.offer.side {
    (Status.withdrawn, Event.withdrew)
  } else {
    (Status.declined, Event.declined)
  }

  db.deals.put(seen.value.id, Deal { ..deal, status })
  thread.record(edit db, edit tx, seen.value.id, event)
}

// Returns the deal, its sites and the user's side, if the deal is still as they saw it.
pub fn deal_as_seen(db: State, user: User, tx: Tx, seen: Seen<Position>) -> (Deal, Pair, Kind) {
  claim if succeeds { is_saved(db, seen.value.id, result.0, result.1) }
  claim if succeeds { access.side_of(tx.user_id, result.1) == result.2 }
  claim if succeeds { seen.value.my_side == result.2 }
  claim if user.id == tx.user_id and is_current_for(db, user.id, seen.value) { succeeds }
  claim if succeeds and db.changes.row(seen.value.id) is some(saved) {
    seen.value.change is some(shown) and shown.figures == saved.figures
  }

  (deal, pair) = access.deal(db, user, seen.value.id)
  side = access.own_side(tx, pair)
  seen.check_unchanged(
    Position(db, seen.value.id, deal, side),
    message: "This deal has changed since you saw it. Have another look.",
  )
  (deal, pair, side)
}

// Whether one of the deal's managers has seen it as it now is.
pub spec fn is_current_for(db: State, user_id: Str, seen: Position) -> Bool {
  opaque
  deal = db.deals.row(seen.id) else return false
  dig = db.sites.row(deal.dig_id) else return false
  fill = db.sites.row(deal.fill_id) else return false
  (dig.kind is :dig and fill.kind is :fill)
    and (dig.manager_id == user_id or fill.manager_id == user_id)
    and seen.my_side == (if dig.manager_id == user_id { Kind.dig } else { Kind.fill })
    and (identical(seen.offer, deal.offer) and seen.status == deal.status)
    and identical(seen.revision, deal.revision)
    and match (seen.change, db.changes.row(seen.id)) {
      (some(shown), some(saved)) => shown.side == saved.side
        and identical(shown.figures, saved.figures)
        and shown.proposed_on == saved.proposed_on
      (shown, saved) => shown is none and saved is none
    }
}

spec fn is_saved(db: State, id: Str, deal: Deal, pair: Pair) -> Bool {
  identical(db.deals.row(id), some(deal))
    and identical(db.sites.row(deal.dig_id), some(pair.dig))
    and identical(db.sites.row(deal.fill_id), some(pair.fill))
    and (pair.dig.kind is :dig and pair.fill.kind is :fill)
    and if db.approvals.row(deal.fill_id) is some(approval) {
      pair.approved == approval.soils
    } else {
      pair.approved.is_empty()
    }
}

fn open_deal(db: State, user: User, tx: Tx, seen: Seen<Position>) -> (Deal, Pair, Kind) {
  claim if succeeds { is_saved(db, seen.value.id, result.0, result.1) }
  claim if succeeds { access.side_of(tx.user_id, result.1) == result.2 }
  claim if succeeds { result.0.status is :open and result.0.revision is none }
  claim if succeeds { result.0.offer == seen.value.offer }
  claim if user.id == tx.user_id
      and is_current_for(db, user.id, seen.value)
      and db.deals.row(seen.value.id)?.status == :open {
    succeeds
  }

  found = deal_as_seen(db, user, tx, seen)
  if found.0.status is not :open { fail calls.invalid("This offer is no longer open.") }
  if found.0.revision is not none { panic("only a deal that was agreed is changed") }
  found
}

// The page previews the schedule from `seen_room`, so if that still holds, this is the same one.
fn make_offer(pair: Pair, side: Kind, seen_room: Seen<Room>, terms: Terms, today: Date) -> Offer {
  // Nobody is sent an offer that they couldn't accept at that moment.
  claim if succeeds {
    pair.approved.has(pair.dig.soil)
      and (pair.dig.is_listed and not pair.dig.is_held)
      and (pair.fill.is_listed and not pair.fill.is_held)
      and pair.dig.manager_id != pair.fill.manager_id
      and total_of(result.schedule) <= min(pair.dig.diary.left(), pair.fill.diary.left())
      and every day, loads in result.schedule {
        day > today and loads <= min(pair.dig.diary.free_on(day), pair.fill.diary.free_on(day))
      }
  }

  claim if succeeds {
    result.side == side
      and result.terms == terms
      and not result.schedule.is_empty()
      and identical(result.schedule, pair.room(today).spread(terms))
  }

  if pair.obstacle() is some(obstacle) { fail calls.invalid(pair.explain(obstacle)) }
  room = pair.room(today)
  seen_room.check_unchanged(
    room,
    message: "The room at these sites has just changed. Check the loads, and send it again.",
  )
  schedule = room.spread(terms)
  if schedule.is_empty() {
    fail calls.invalid("The two sites have no room in common between those dates.")
  }

  Offer { side, terms, schedule }
}

fn offered(offer: Offer) -> Event { :offered(offer.per_day(), total_of(offer.schedule)) }
