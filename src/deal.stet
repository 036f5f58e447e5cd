// A deal between a dig and a fill, from its first offer on.
import time { Date }
import server/store
import ../share/posting { Kind }
import ../share/room { Terms }
import ../share/schedule { Figures, Schedule, loads_on, up_to, with_figures }

// `side` is whose offer it is. The terms say what was asked for, and the schedule is what that came
// to when the offer was made. It's the schedule that gets accepted.
pub data Offer { side: Kind, terms: Terms, schedule: Schedule }

pub fn Offer.per_day(self) -> Int { @schedule.values().max() else panic("an offer has loads") }

// An agreed deal can be called off by a manager, or stopped by the withdrawal of its approval. Each
// of those has the last day whose loads still count. An open offer that loses its approval lapses.
pub type Status = open | agreed | declined | withdrawn | lapsed | called_off(Date) | stopped(Date)

pub fn Status.without_approval(self, today: Date) -> Status {
  match self {
    :open => :lapsed
    :agreed => :stopped(today)
    else => self
  }
}

// What a deal's accepted changes have made of its offer. The two only differ on a day that fell
// short, where `loads` has what really moved, and `agreed` has what the day began with.
pub data Revision { loads: Schedule, agreed: Schedule }
  where loads.all((day, count) => count <= loads_on(agreed, day))

pub data Deal {
  dig_id: Text,
  fill_id: Text,
  offer: Offer,
  status: Status = :open,
  revision: Revision? = none,
}

// These two include any days that an early end has released.
pub fn Deal.loads(self) -> read Schedule {
  if @revision is some(revision) { revision.loads } else { @offer.schedule }
}

pub fn Deal.agreed(self) -> read Schedule {
  if @revision is some(revision) { revision.agreed } else { @offer.schedule }
}

// A change can leave a deal with no loads, and so with no dates.
pub fn Deal.first_day(self) -> Date? { @loads().keys().min() }
pub fn Deal.last_day(self) -> Date? { @loads().keys().max() }

pub fn Deal.is_past(self, today: Date) -> Bool { @last_day() is some(last) and last < today }

// The deal once these figures are accepted. They mustn't take a day that has come above what it
// began with.
pub fn Deal.revised(self, figures: Figures, today: Date) -> Deal {
  claim identical(result, Deal { ..self, revision: result.revision })
  claim result.follows(self, figures, today)

  loads = with_figures(@loads(), figures)
  var agreed = up_to(@agreed(), today)
  for day, count in loads {
    invariant every other: Date {
      loads_on(agreed, other)
        == if other <= today {
          loads_on(@agreed(), other)
        } else if _rest.has(other) {
          0
        } else {
          loads_on(loads, other)
        }
    }

    if day > today { agreed[day] = count }
  }

  Deal { ..self, revision: Revision { loads, agreed } }
}

// It has these figures, and is otherwise as it was.
pub spec fn Deal.follows(self, was: Deal, figures: Figures, today: Date) -> Bool {
  @has_history_of(was, today) and every day: Date {
    loads_on(@loads(), day)
      == if figures.has(day) { figures[day] } else { loads_on(was.loads(), day) }
  }
}

// Each day that has come keeps what it began with, and counts no more. Later days count in full.
pub spec fn Deal.has_history_of(self, was: Deal, today: Date) -> Bool {
  opaque
  every day: Date {
    loads_on(@loads(), day) <= loads_on(@agreed(), day)
      and loads_on(@agreed(), day)
        == if day <= today { loads_on(was.agreed(), day) } else { loads_on(@loads(), day) }
  }
}

pub fn Deal.site_id(self, side: Kind) -> Str {
  if side is :dig { @dig_id } else { @fill_id }
}

// Whether soil may yet move under it.
pub fn Deal.is_live(self) -> Bool { @status is :open | :agreed }

// The loads that count against both sites, or none if it was never agreed.
pub fn Deal.booking(self) -> Schedule? {
  match @status {
    :agreed => @loads()
    :called_off(last) | :stopped(last) => up_to(@loads(), last)
    :open | :declined | :withdrawn | :lapsed => none
  }
}

// The store's rules and the code both call those, so no rule would notice a mistake in them.
pub proof fn a_deal_has_its_offer_until_it_is_changed(deal: Deal) {
  claim if deal.revision is some(revision) {
    deal.loads() == revision.loads and deal.agreed() == revision.agreed
  } else {
    deal.loads() == deal.offer.schedule and deal.agreed() == deal.offer.schedule
  }
}

pub proof fn no_day_counts_more_than_was_agreed(deal: Deal, day: Date) {
  claim if deal.booking() is some(booking) {
    loads_on(booking, day) <= loads_on(deal.agreed(), day)
  }
}

pub proof fn a_deal_is_past_once_all_its_days_are(deal: Deal, today: Date) {
  claim deal.is_past(today)
    == (not deal.loads().is_empty() and every day, _ in deal.loads() { day < today })
}

pub proof fn an_agreed_deal_counts_in_full(deal: Deal) {
  claim if deal.status is :agreed { deal.is_live() and deal.booking() == deal.loads() }
  claim if deal.status is :open { deal.is_live() and deal.booking() is none }
}

pub proof fn an_ended_deal_counts_through_its_last_day(deal: Deal, day: Date) {
  claim if deal.status is :called_off(last) | :stopped(last) {
    not deal.is_live()
      and deal.booking() is some(kept)
      and loads_on(kept, day) == if day <= last { loads_on(deal.loads(), day) } else { 0 }
  }

  claim if deal.status is :declined | :withdrawn | :lapsed {
    not deal.is_live() and deal.booking() is none
  }
}

pub fn Deal.has_loads_after(self, today: Date) -> Bool {
  @status is :agreed and @loads().any((day, _) => day > today)
}

// A review has to stop all of a fill's live deals in one write. This allows one for each day of
// the longest plan, with some to spare.
pub const max_live_deals = 750

pub data DealIndexes {
  site: store.Index<Text>,
  live_at_fill: store.Index<Text>,
  open_pair: store.Index<(Text, Text)>,
}

pub DealIndexes is store.Indexes<Text, Deal> {
  fn add_keys(edit self, _id: Text, deal: Deal) {
    @site.add(deal.dig_id)
    @site.add(deal.fill_id)
    if deal.is_live() { @live_at_fill.add(deal.fill_id) }
    if deal.status is :open { @open_pair.add_unique((deal.dig_id, deal.fill_id)) }
  }
}
