// What the page shows of deals.
import fields
import time { Date }
import server/backend { Now, ServerZone, User }
import ../share/posting { Kind }
import ../share/schedule { Schedule, loads_on, total_of }
import ../share/soil { Soil }
import ../share/stage { Stage }
import ./access
import ./comparisons { Comparison }
import ./deal { Deal }
import ./negotiation { Position }
import ./pair { Pair }
import ./sites { SiteLink }
import ./state { State }
import ./thread { Recipient }
import ./today { today_in }

// `loads` is what counts against the sites, or if it was never agreed, what was offered. `per_day`
// is the busiest day's. It has no dates if a change has left it with no loads. `stage` is its open
// change's if it has one, and `standing` is always the deal's own.
pub data DealSummary {
  key id: Text,
  dig: SiteLink,
  fill: SiteLink,
  soil: Soil,
  stage: Stage,
  standing: Stage,
  loads: Int,
  per_day: Int,
  first_day: Date?,
  last_day: Date?,
}

pub DealSummary is fields.Fields

pub fn summary(db: State, user: User, id: Str, deal: Deal, today: Date) -> DealSummary {
  pair = access.pair(db, user, deal.dig_id, deal.fill_id)
  my_side = access.side_of(user.id, pair)
  standing = stage_of(deal, my_side, today)
  DealSummary {
    id,
    dig: sites.link(db, user, deal.dig_id, pair.dig),
    fill: sites.link(db, user, deal.fill_id, pair.fill),
    soil: pair.dig.soil,
    stage: db.changes.get(id).map(change => stage_of_change(change.side, my_side)) else standing,
    standing,
    loads: total_of(deal.booking() else deal.offer.schedule),
    per_day: deal.loads().values().map(loads => Int(loads)).max() else 0,
    first_day: deal.first_day(),
    last_day: deal.last_day(),
  }
}

fn stage_of(deal: Deal, my_side: Kind?, today: Date) -> Stage {
  match deal.status {
    :open if my_side is none => :under_offer
    :open => if my_side == deal.offer.side { :their_turn } else { :my_turn }
    :agreed => {
      first = deal.first_day() else return :no_loads
      if today < first { :agreed } else if deal.is_past(today) { :finished } else { :under_way }
    }
    :stopped(day) => if deal.is_past(day) { :finished } else { :stopped }
    :called_off(_) => :called_off
    :declined => :declined
    :withdrawn => :withdrawn
    :lapsed => :lapsed
  }
}

fn stage_of_change(proposer: Kind, my_side: Kind?) -> Stage {
  side = my_side else return :under_change
  if side == proposer { :change_sent } else { :change_to_answer }
}

export query list(user: User, db: State, now: Now, zone: ServerZone) -> List<DealSummary> {
  access.deals(db, user).map((id, deal) => summary(db, user, id, deal, today_in(zone, now)))
}

export query for_site(
  user: User,
  db: State,
  now: Now,
  zone: ServerZone,
  id: Text,
) -> List<DealSummary> {
  var found = access.deals(db, user)
  found.retain((_, deal) => deal.dig_id == id or deal.fill_id == id)
  found.map((deal_id, deal) => summary(db, user, deal_id, deal, today_in(zone, now)))
}

// `loads` is less than `agreed` on a day that fell short. A day doesn't count if the deal was never
// agreed, or had ended by then.
pub data DealDay { key day: Date, loads: Int, agreed: Int, counts: Bool }

fn days_of(deal: Deal) -> List<DealDay> {
  booking = deal.booking()
  days = deal.agreed().map((day, agreed) => {
    loads = loads_on(deal.loads(), day)
    DealDay { day, loads, agreed, counts: booking?.has(day) == true or loads == 0 }
  })

  days.sorted_by(it => it.day)
}

// `obstacle` says why an open offer or change can't be accepted as it is. Only a manager gets a
// `recipient`.
pub data DealDetail {
  summary: DealSummary,
  position: Position,
  booking: Schedule?,
  days: List<DealDay>,
  obstacle: Text?,
  recipient: Recipient?,
  may_call_off: Bool,
  shared_days: List<Date>,
  comparison: Comparison,
  today: Date,
}

export query one(user: User, db: State, now: Now, zone: ServerZone, id: Text) -> DealDetail {
  ((deal, pair), today) = (access.deal(db, user, id), today_in(zone, now))
  my_side = access.side_of(user.id, pair)
  DealDetail {
    summary: summary(db, user, id, deal, today),
    position: Position(db, id, deal, my_side),
    booking: deal.booking(),
    days: days_of(deal),
    obstacle: obstacle_to(db, user, id, deal, pair, today),
    recipient: my_side.map(side => Recipient { manager_id: pair.site_facing(side).manager_id }),
    may_call_off: my_side is not none and deal.has_loads_after(today),
    shared_days: pair.shared_days(),
    comparison: comparisons.compare(db, user, pair, today),
    today,
  }
}

fn obstacle_to(db: State, user: User, id: Str, deal: Deal, pair: Pair, today: Date) -> Text? {
  change = db.changes.get(id)
  if deal.status is not :open and change is none { return none }
  proposer = change?.side else deal.offer.side
  if access.self_dealing(db, user.id, id, pair, proposer) is some(reason) { return reason }
  proposed = change else return pair.explain(try pair.obstacle_to(deal.offer.schedule, today))
  _ = proposed.applied_to(id, deal, pair, today) catch snag { return snag.explain(pair) }
  none
}
