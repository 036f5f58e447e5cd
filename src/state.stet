// What the server saves, and the rules that it follows. Rows are held in memory. A *write* is all
// that one mutation saves, and it's synced to a log on disk before the reply is sent. Stet's guides
// call that a change, but here a *change* is only ever a deal's new figures.
import calls
import time { Date }
import server/backend { ServerZone }
import server/members
import server/private_rows { Private }
import server/saved_state
import server/store
import ../share/plan { Extent }
import ../share/posting { Note }
import ../share/soil { Soil }
import ./allowance { Tally, daily_allowance }
import ./change { Change }
import ./deal { Deal, DealIndexes }
import ./roles { Role }
import ./rules { Author }
import ./site { FormerManager, FormerManagerIndexes, Site, SiteIndexes }
import ./thread { Entry }
import ./today { DateStamp, today_in }

// A form shows the message that follows each `where`.
pub type UserName = Text
  where not it.is_blank() and it.char_count() <= 100, "Enter a name of up to 100 characters."

// The soil classes that a fill may take. A fill that has no Approval may take none. `extent`
// is the fill's at this review, or none if the review is from before those were saved.
pub data Approval {
  soils: List<Soil>,
  note: Note,
  consultant_id: Text,
  at: Moment,
  extent: Extent? = none,
}

pub type State {
  // By user id. Show these to others, and not email addresses.
  pub names: store.Table<Text, UserName> = store.Table(),
  pub sites: store.Table<Text, Site, store.InMemory, SiteIndexes> = store.Table(),  // by id
  pub approvals: store.Table<Text, Approval> = store.Table(),  // by the fill's id
  pub deals: store.Table<Text, Deal, store.InMemory, DealIndexes> = store.Table(),  // by id
  pub changes: store.Table<Text, Change> = store.Table(),  // those that are open, by the deal's id

  // By the site's id and a count from 0.
  pub former_managers: store.Table<(
    Text,
    Int,
  ), FormerManager, store.InMemory, FormerManagerIndexes> = store.Table(),

  // By the deal's id and a count from 0. The deal is each row's owner.
  pub threads: store.Table<(Text, Int), Private<Entry>> = store.Table(),
  pub tallies: store.Table<Text, Tally> = store.Table(),  // by user id
  pub stamp: DateStamp? = none,  // from the latest write that depended on the day
}

pub State is store.Tables

// Returns today's date, and tells the rules. They refuse a write that depends on the day without
// it.
pub fn State.stamp_today(edit self, tx: saved_state.Tx, zone: ServerZone) -> Date {
  @stamp = DateStamp(zone, tx.now)
  today_in(zone, tx.now)
}

// For an id that a saved row has.
pub fn State.saved_site(self, id: Str) -> Site {
  @sites.get(id) else panic("a site is never removed")
}

pub fn State.approved_for(self, fill_id: Str) -> List<Soil> {
  claim if @approvals.row(fill_id) is some(approval) {
    result == approval.soils
  } else {
    result.is_empty()
  }

  approval = @approvals.get(fill_id) else return []
  approval.soils
}

// Whether someone has acted on what the site says of its location and soil.
pub fn State.is_pinned(self, site_id: Str) -> Bool {
  claim if @approvals.row(site_id) is not none { result }
  claim every id: Text {
    if @deals.row(id) is some(deal) and (deal.dig_id == site_id or deal.fill_id == site_id) {
      result
    }
  }

  @approvals.has(site_id) or @deals.count_by(it => it.site, site_id) > 0
}

pub fn State.manages_a_site(self, user_id: Str) -> Bool {
  claim result == any id: Text { @sites.row(id)?.manager_id == user_id }

  @sites.count_by(it => it.manager, user_id) > 0
}

pub fn State.is_former_manager(self, user_id: Str) -> Bool {
  claim result == any key: (Text, Int) { @former_managers.row(key)?.user_id == user_id }

  @former_managers.count_by(it => it.user, user_id) > 0
}

// Who posted the site.
pub fn State.first_manager_of(self, site_id: Str) -> Text {
  @former_managers.get((site_id, 0))?.user_id else @saved_site(site_id).manager_id
}

pub fn State.added_on(self, user_id: Str, day: Date) -> Int {
  if @tallies.get(user_id) is some(tally) and tally.day == day { tally.count } else { 0 }
}

// Call this in a mutation that adds a site, an offer, a change or a message.
pub fn State.use_allowance(edit self, tx: saved_state.Tx, zone: ServerZone) {
  today = @stamp_today(tx, zone)
  added = @added_on(tx.user_id, today)
  if added >= daily_allowance {
    fail calls.invalid(
      "You can add {daily_allowance} sites, offers and messages a day. Try again tomorrow."
    )
  }

  @tallies.put(tx.user_id, Tally { day: today, count: added + 1 })
}

pub const database = saved_state.Database<State>.new()

// Users sign in with an email address that they've shown is theirs. Their session is in a cookie.
pub const store_options: saved_state.Options = saved_state.Options {
  members: members.Options {
    token_transport: :cookie,
    names: :confirmed_emails,
    // So that an admin who leaves can be removed by another. Any admin can then demote or disable
    // the rest.
    top_role: Role.admin.rank(),
  },
}

pub State is saved_state.Stored {
  keeps_members = true
  keeps_jobs = true
  staff_role = Role.consultant.rank()  // The lowest rank for an export that takes `Staff`.

  // This runs after every write, whichever mutation made it. If a rule is broken, nothing is
  // saved. state.tests breaks each of them on purpose.
  fn rules(before: State, after: State, edit tx: saved_state.Tx) {
    // A new table won't compile until it's listed here, which is a reminder to give it a rule.
    State {
      names: _,
      sites: _,
      approvals: _,
      deals: _,
      changes: _,
      former_managers: _,
      threads: _,
      tallies: _,
      stamp,
    } = after

    author = Author { id: tx.user_id, rank: tx.role }
    today = stamp?.date_at(tx.now)  // This is none if the write didn't call `stamp_today`.

    // Rules 1 and 2 of NOTES.md are the invariants below. Rule 14 is each mutation's own check of
    // its `Seen`, and rule 15 is claimed in main.stet.
    rules.keep_handovers(before, after, edit tx, author)            // rule 3
    rules.keep_two_managers(before, after, edit tx)                 // rule 4
    rules.keep_own_sites(before, after, edit tx, author)            // rule 5
    rules.keep_fixed_ground(before, after, edit tx)                 // rule 6
    rules.keep_independent_reviews(before, after, edit tx, author)  // rule 7
    rules.keep_reviewed_figures(before, after, edit tx)             // rule 8
    rules.keep_consent(before, after, edit tx, author, today)       // rule 9
    rules.keep_off_the_board(before, after, edit tx, today)         // rule 10
    rules.keep_stopping(before, after, edit tx)                     // rule 11
    rules.keep_settled_days(before, after, edit tx, today)          // rule 12
    rules.keep_private_words(before, after, edit tx, author)        // rule 13
    rules.keep_other_rules(before, after, edit tx, author, today)

    // The invariants below only look at the rows that were written, so a gap in one would be proved
    // too. These say the same of all the rows.
    if not tx.skips_proof {
      proved require if before.deals_are_in_diaries() { after.deals_are_in_diaries() }
      proved require if before.diaries_have_only_deals() { after.diaries_have_only_deals() }
      proved require if before.live_deals_are_approved() { after.live_deals_are_approved() }
      proved require if before.deals_have_two_managers() { after.deals_have_two_managers() }
    }
  }

  // These run after every write too, and a new release tests them on all the rows. The prover
  // only takes a `keeps_rule` for an invariant if it's written here, and not in a helper.
  fn invariants(before: State, after: State, edit checks: saved_state.Checks) {
    // Rule 1: no overbooking.
    kept_deals_are_booked = checks.keeps_rule(
      "an agreed deal counts against both of its sites",
      rules.deals_are_booked(before, after),
    )
    proved require kept_deals_are_booked

    kept_bookings_are_deals = checks.keeps_rule(
      "only its agreed deals count against a site",
      rules.bookings_are_deals(before, after),
    )
    proved require kept_bookings_are_deals

    // Rule 2: approved soil.
    kept_deals_are_approved = checks.keeps_rule(
      "only approved soil is offered or agreed",
      rules.deals_are_approved(before, after),
    )
    proved require kept_deals_are_approved

    kept_approvals_cover_deals =
      checks.keeps_rule("no deal outlives its approval", rules.approvals_cover_deals(before, after))
    proved require kept_approvals_cover_deals
  }
}

// ## What's true of all the rows, at all times

spec fn State.deals_are_in_diaries(self) -> Bool {
  every id: Text {
    if @deals.row(id) is some(deal) and deal.booking() is some(booking) {
      @sites.row(deal.dig_id) is some(dig)
        and dig.diary.bookings.get(id) == booking
        and @sites.row(deal.fill_id) is some(fill)
        and fill.diary.bookings.get(id) == booking
    }
  }
}

spec fn State.diaries_have_only_deals(self) -> Bool {
  every site_id: Text {
    every id: Text {
      if @sites.row(site_id) is some(site) and site.diary.bookings.has(id) {
        @deals.row(id) is some(deal)
          and (deal.dig_id == site_id or deal.fill_id == site_id)
          and deal.status is :agreed | :called_off(_) | :stopped(_)
      }
    }
  }
}

spec fn State.live_deals_are_approved(self) -> Bool {
  every id: Text {
    if @deals.row(id) is some(deal) and deal.status is :open | :agreed {
      @sites.row(deal.dig_id) is some(dig)
        and @approvals.row(deal.fill_id) is some(approval)
        and approval.soils.has(dig.soil)
    }
  }
}

spec fn State.deals_have_two_managers(self) -> Bool {
  every id: Text {
    if @deals.row(id) is some(deal)
        and deal.status is :open | :agreed | :called_off(_) | :stopped(_) {
      @sites.row(deal.dig_id) is some(dig)
        and @sites.row(deal.fill_id) is some(fill)
        and dig.manager_id != fill.manager_id
    }
  }
}

pub proof fn a_new_state_is_in_order() {
  claim State {}.deals_are_in_diaries()
  claim State {}.diaries_have_only_deals()
  claim State {}.live_deals_are_approved()
  claim State {}.deals_have_two_managers()
}
