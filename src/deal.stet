// A deal between a dig and a fill, from its first offer on.
import time { Date }
import server/store
import ../share/posting { Kind }
import ../share/room { Terms }
import ../share/schedule { Schedule, loads_on, up_to }

// `side` is whose offer it is. The terms say what was asked for, and the schedule is what that came
// to when the offer was made. It's the schedule that gets accepted.
pub data Offer { side: Kind, terms: Terms, schedule: Schedule }

pub fn Offer.per_day(self) -> Int { @schedule.values().max() else panic("an offer has loads") }
pub fn Offer.first_day(self) -> Date { @schedule.keys().min() else panic("an offer has loads") }
pub fn Offer.last_day(self) -> Date { @schedule.keys().max() else panic("an offer has loads") }

// An agreed deal can be called off by a manager, or stopped by the withdrawal of its approval. Each
// of those has the last day whose loads still count. An open offer that loses its approval lapses.
pub type Status = open | agreed | declined | withdrawn | lapsed | called_off(Date) | stopped(Date)

pub fn Status.without_approval(self, today: Date) -> Status {
  match self {
    :open => :lapsed
    :agreed => :stopped(today)
    else => self
  }
}

pub data Deal { dig_id: Text, fill_id: Text, offer: Offer, status: Status = :open }

pub fn Deal.site_id(self, side: Kind) -> Str {
  if side is :dig { @dig_id } else { @fill_id }
}

// Whether soil may yet move under it.
pub fn Deal.is_live(self) -> Bool { @status is :open | :agreed }

// The loads that count against both sites, or none if it was never agreed.
pub fn Deal.booking(self) -> Schedule? {
  match @status {
    :agreed => @offer.schedule
    :called_off(last) | :stopped(last) => up_to(@offer.schedule, last)
    :open | :declined | :withdrawn | :lapsed => none
  }
}

// The store's rules and the code both call those two, so no rule would notice a mistake in them.
pub proof fn an_agreed_deal_counts_in_full(deal: Deal) {
  claim if deal.status is :agreed { deal.is_live() and deal.booking() == deal.offer.schedule }
  claim if deal.status is :open { deal.is_live() and deal.booking() is none }
}

pub proof fn an_ended_deal_counts_through_its_last_day(deal: Deal, day: Date) {
  claim if deal.status is :called_off(last) | :stopped(last) {
    not deal.is_live()
      and deal.booking() is some(kept)
      and loads_on(kept, day) == if day <= last { loads_on(deal.offer.schedule, day) } else { 0 }
  }

  claim if deal.status is :declined | :withdrawn | :lapsed {
    not deal.is_live() and deal.booking() is none
  }
}

pub fn Deal.has_loads_after(self, today: Date) -> Bool {
  @status is :agreed and @offer.schedule.any((day, _) => day > today)
}

// A review has to stop all of a fill's live deals in one change. This allows one for each day of
// the longest plan, with some to spare.
pub const max_live_deals = 750

pub data DealIndexes {
  site: store.Index<Text>,
  live_at_fill: store.Index<Text>,
  open_pair: store.Index<(Text, Text)>,
}

pub DealIndexes is store.Indexes<Text, Deal> {
  fn add_keys(edit self, _id: Text, deal: Deal) {
    @site.add(deal.dig_id)
    @site.add(deal.fill_id)
    if deal.is_live() { @live_at_fill.add(deal.fill_id) }
    if deal.status is :open { @open_pair.add_unique((deal.dig_id, deal.fill_id)) }
  }
}
