// A deal between a dig and a fill, from its first offer on.
import server/store
import ../share/posting { Kind }
import ../share/room { Terms }
import ../share/schedule { Schedule }

// `side` is whose offer it is. The terms say what was asked for, and the schedule is what that came
// to when the offer was made. It's the schedule that gets accepted.
pub data Offer { side: Kind, terms: Terms, schedule: Schedule }

pub type Status = open | agreed | declined | withdrawn

pub data Deal { dig_id: Text, fill_id: Text, offer: Offer, status: Status = :open }

pub fn Deal.site_id(self, side: Kind) -> Str {
  if side is :dig { @dig_id } else { @fill_id }
}

// Whether soil may yet move under it.
pub fn Deal.is_live(self) -> Bool { @status is :open | :agreed }

// The loads that count against both sites, or none if it was never agreed.
pub fn Deal.booking(self) -> Schedule? {
  match @status {
    :agreed => @offer.schedule
    :open | :declined | :withdrawn => none
  }
}

pub data DealIndexes { site: store.Index<Text>, open_pair: store.Index<(Text, Text)> }

pub DealIndexes is store.Indexes<Text, Deal> {
  fn add_keys(edit self, _id: Text, deal: Deal) {
    @site.add(deal.dig_id)
    @site.add(deal.fill_id)
    if deal.status is :open { @open_pair.add_unique((deal.dig_id, deal.fill_id)) }
  }
}
