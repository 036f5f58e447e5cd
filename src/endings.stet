// Ending a deal early. Loads up to today still count, since trucks may be on the road.
import calls { Seen }
import time { Date }
import server/backend { ServerZone, Tx, User }
import ../share/schedule { Schedule }
import ../share/soil { Soil }
import ./deal { Deal }
import ./negotiation { Position }
import ./notices
import ./rules
import ./site { Site }
import ./state { State }
import ./thread { Message, Recipient }

export mutation call_off(
  user: User,
  edit db: State,
  edit tx: Tx,
  zone: ServerZone,
  seen: Seen<Position>,
  to: Seen<Recipient>,
  reason: Message,
) {
  claim if succeeds { db.changes.row(seen.value.id) is none }

  // This comes first, so that another refusal can't hide a handover from someone who sends it
  // again.
  thread.check_recipient(db, user, tx, seen.value.id, to)
  (deal, _, _) = negotiation.deal_as_seen(db, user, tx, seen)
  today = db.stamp_today(tx, zone)
  if not deal.has_loads_after(today) {
    fail calls.invalid("This deal has no loads left to call off.")
  }

  save_ended(edit db, seen.value.id, Deal { ..deal, status: :called_off(today) })
  prove db.deals.row(seen.value.id) is some(ended)
    and (old db).deals.row(seen.value.id) is some(was)
    and (was.status is :agreed and ended.status is :called_off(_))
    and ended.revision == was.revision
  prove db.deals.differs_only_at((old db).deals, seen.value.id)
  db.changes.remove(seen.value.id)
  thread.record(
    edit db,
    edit tx,
    seen.value.id,
    :called_off(reason),
    written_to: proof_only(to.value.manager_id),
  )
  prove rules.only_deals_differ_at_each_site(old db, db)
}

// Ends each of a fill's deals whose soil it may no longer take, and tells the managers of those
// that weren't over yet or had a change open. `withdrawn` has the classes that it has just lost.
pub fn enforce_approval(edit db: State, edit tx: Tx, fill_id: Str, withdrawn: [Soil], today: Date) {
  running = running_deals(db, fill_id, withdrawn, today)
  changing = close_changes(edit db, fill_id, withdrawn)
  stop_unapproved(edit db, fill_id, today)
  for id in Set.of(running + changing) { notices.tell_managers(db, edit tx, id, :not_approved) }
}

// Returns the deals whose changes it closed. They include any that had already ended.
fn close_changes(edit db: State, fill_id: Str, soils: [Soil]) -> List<Text> {
  claim identical(db, State { ..old db, changes: db.changes })
  claim every id: Text {
    if db.deals.row(id) is some(deal)
        and deal.fill_id == fill_id
        and db.sites.row(deal.dig_id) is some(dig)
        and soils.has(dig.soil) {
      db.changes.row(id) is none
    } else {
      identical(db.changes.row(id), (old db).changes.row(id))
    }
  }

  ids = db.deals
    .all_with_key(it => it.site, fill_id)
    .keys()
    .filter(id => db.changes.has(id) and brings(db, id, fill_id, soils))
  for done, id in ids {
    invariant identical(db, State { ..old db, changes: db.changes })
    invariant every other: Text {
      if ids[..done].has(other) {
        db.changes.row(other) is none
      } else {
        identical(db.changes.row(other), (old db).changes.row(other))
      }
    }

    db.changes.remove(id)
  }

  ids
}

fn brings(db: State, deal_id: Str, fill_id: Str, soils: [Soil]) -> Bool {
  deal = db.deals.get(deal_id) else panic("a deal is never removed")
  deal.fill_id == fill_id and soils.has(db.saved_site(deal.dig_id).soil)
}

// A deal that was called off today isn't live, but its trucks may still be on the road.
fn running_deals(db: State, fill_id: Str, soils: [Soil], today: Date) -> List<Text> {
  claim every id: Text {
    if db.deals.row(id) is some(deal)
        and deal.fill_id == fill_id
        and deal.status is :open | :agreed
        and not deal.is_past(today)
        and db.sites.row(deal.dig_id) is some(dig)
        and soils.has(dig.soil) {
      result.has(id)
    }
  }

  var ids = db.deals.all_with_key(it => it.live_at_fill, fill_id).keys()
  spec live = ids
  prove every id: Text {
    if db.deals.row(id) is some(deal) and deal.fill_id == fill_id and deal.is_live() {
      live.has(id)
    }
  }

  for id, booking in db.saved_site(fill_id).diary.bookings {
    invariant every kept in live { ids.has(kept) }

    if booking.has(today) and not ids.has(id) { ids.push(id) }
  }

  ids.filter(id => is_running(db, id, soils, today))
}

fn is_running(db: State, id: Str, soils: [Soil], today: Date) -> Bool {
  deal = db.deals.get(id) else panic("a deal is never removed")
  not deal.is_past(today) and soils.has(db.saved_site(deal.dig_id).soil)
}

fn stop_unapproved(edit db: State, fill_id: Str, today: Date) {
  claim identical(db, State { ..old db, sites: db.sites, deals: db.deals })
  claim only_bookings_differ(old db, db)
  claim every id: Text {
    if (old db).sites.row(id) is some(was) and db.sites.row(id) is some(site) {
      rules.only_deals_differ(db, id, was.diary.bookings, site.diary.bookings)
    }
  }

  claim written_deals_are_stopped(old db, db, today)
  claim rules.written_deals_are_booked(old db, db)
  claim rules.has_only_approved_deals(db, fill_id)
  claim every id: Text {
    if db.deals.row(id)?.fill_id == fill_id { is_in_order(db, id) }
  }

  ids = db.deals.all_with_key(it => it.live_at_fill, fill_id).keys()
  for done, id in ids {
    invariant every at in 0..done { is_in_order(db, ids[at]) }
    invariant identical(db, State { ..old db, sites: db.sites, deals: db.deals })
    invariant only_bookings_differ(old db, db)
    invariant written_bookings_are_deals(old db, db)
    invariant written_deals_are_stopped(old db, db, today)

    deal = db.deals.get(id) else panic("the index has just listed it")
    (dig, _) = (db.saved_site(deal.dig_id), db.saved_site(deal.fill_id))
    if deal.is_live() and not db.approved_for(deal.fill_id).has(dig.soil) {
      save_ended(edit db, id, Deal { ..deal, status: deal.status.without_approval(today) })
    }
  }
}

// Saves the deal, and gives both sites back the loads that no longer count.
fn save_ended(edit db: State, id: Str, deal: Deal) {
  db.deals.put(id, deal)
  kept = deal.booking() else return
  cut_booking(edit db, deal.dig_id, id, kept)
  cut_booking(edit db, deal.fill_id, id, kept)
}

fn cut_booking(edit db: State, site_id: Str, deal_id: Str, kept: Schedule) {
  site = db.saved_site(site_id)
  db.sites.put(site_id, Site { ..site, diary: site.diary.with_booking_cut(deal_id, kept) })
}

// ## What stop_unapproved does
// The store's rules are proved for a review from these facts.

spec fn is_in_order(db: State, deal_id: Str) -> Bool {
  deal = db.deals.row(deal_id) else return true
  not deal.is_live()
    or (db.sites.row(deal.dig_id) is some(dig)
      and db.approvals.row(deal.fill_id) is some(approval)
      and approval.soils.has(dig.soil))
}

spec fn only_bookings_differ(before: State, after: State) -> Bool {
  every id: Text {
    match (before.sites.row(id), after.sites.row(id)) {
      (some(was), some(site)) => site.manager_id == was.manager_id
        and site.kind == was.kind
        and site.name == was.name
        and site.location == was.location
        and site.soil == was.soil
        and site.notes == was.notes
        and site.is_listed == was.is_listed
        and site.is_held == was.is_held
        and identical(site.diary.limits, was.diary.limits)
      (was, site) => was is none and site is none
    }
  }
}

spec fn booking_at(db: State, site_id: Str, deal_id: Str) -> Schedule? {
  site = try db.sites.row(site_id)
  try site.diary.bookings.get(deal_id)
}

spec fn written_bookings_are_deals(before: State, after: State) -> Bool {
  every site_id: Text {
    every deal_id: Text {
      identical(booking_at(after, site_id, deal_id), booking_at(before, site_id, deal_id))
        or (after.deals.row(deal_id) is some(deal)
          and deal.status is :stopped(_)
          and (deal.dig_id == site_id or deal.fill_id == site_id)
          and identical(booking_at(after, site_id, deal_id), deal.booking()))
    }
  }
}

spec fn written_deals_are_stopped(before: State, after: State, today: Date) -> Bool {
  every id: Text {
    identical(after.deals.row(id), before.deals.row(id))
      or (before.deals.row(id) is some(was)
        and was.is_live()
        and after.deals.row(id) is some(deal)
        and identical(deal, Deal { ..was, status: was.status.without_approval(today) })
        and after.sites.row(deal.dig_id) is some(dig)
        and after.approvals.row(deal.fill_id)?.soils.has(dig.soil) != true
        and after.sites.row(deal.fill_id) is not none
        and (deal.status is :lapsed
          or (identical(booking_at(after, deal.dig_id, id), deal.booking())
            and identical(booking_at(after, deal.fill_id, id), deal.booking()))))
  }
}
