// A site as it's saved.
import time { Date }
import server/store
import ../share/posting { Kind, Location, Note, Posting, SiteName }
import ../share/schedule { Schedule }
import ../share/soil { Soil }
import ./diary { Diary, Limits }

// `is_listed` is false while its manager has taken it off the board, and `is_held` is true while a
// consultant has. "Listed" is never about a hold, and "taken down" covers both.
pub data Site {
  manager_id: Text,
  kind: Kind,
  name: SiteName,
  location: Location,
  soil: Soil,
  notes: Note,
  diary: Diary,
  is_listed: Bool = true,
  is_held: Bool = false,
}

pub fn Site.new(manager_id: Str, kind: Kind, posting: Posting) -> Site {
  Posting { name, location, soil, notes, plan } = posting
  Site { manager_id, kind, name, location, soil, notes, diary: Diary { limits: Limits { plan } } }
}

pub fn Site.posting(self) -> Posting {
  Posting { name: @name, location: @location, soil: @soil, notes: @notes, plan: @diary.limits.plan }
}

// For loads that its diary has room for.
pub fn Site.with_booking(self, deal_id: Str, wanted: Schedule) -> Site {
  claim result.only_books(self, deal_id, wanted)

  Site { ..self, diary: @diary.with_booking(deal_id, wanted) }
}

// The same, in place of the loads that the deal has.
pub fn Site.with_booking_changed(self, deal_id: Str, wanted: Schedule) -> Site {
  claim result.only_books(self, deal_id, wanted)

  Site { ..self, diary: @diary.without(deal_id).with_booking(deal_id, wanted) }
}

spec fn Site.only_books(self, was: Site, deal_id: Str, wanted: Schedule) -> Bool {
  identical(self, Site { ..was, diary: @diary })
    and identical(@diary.limits, was.diary.limits)
    and identical(@diary.bookings.get(deal_id), some(wanted))
    and every id: Text {
      id == deal_id or identical(@diary.bookings.get(id), was.diary.bookings.get(id))
    }
}

pub type TakeDown = own | hold

pub fn Site.is_taken_down(self) -> Bool { not @is_listed or @is_held }

// `on_board_until` has the last day of each site that isn't taken down, so the board needn't read
// the sites that are over. `taken_down_fill_until` has that of each fill that's taken down and has
// had a deal.
pub data SiteIndexes {
  manager: store.Index<Text>,
  on_board_until: store.Index<Date>,
  taken_down_fill_until: store.Index<Date>,
  held_by_manager: store.Index<Text>,
}

pub SiteIndexes is store.Indexes<Text, Site> {
  fn add_keys(edit self, _id: Text, site: Site) {
    @manager.add(site.manager_id)
    if not site.is_taken_down() {
      @on_board_until.add(site.diary.limits.plan.last_day)
    } else if site.kind is :fill and not site.diary.bookings.is_empty() {
      @taken_down_fill_until.add(site.diary.limits.plan.last_day)
    }

    if site.is_held { @held_by_manager.add(site.manager_id) }
  }
}

// Someone who had a site until it was handed over.
pub data FormerManager { user_id: Text }

pub data FormerManagerIndexes { user: store.Index<Text> }

pub FormerManagerIndexes is store.Indexes<(Text, Int), FormerManager> {
  fn add_keys(edit self, _key: (Text, Int), former: FormerManager) { @user.add(former.user_id) }
}
