// What the server saves, and the rules that it follows. Rows are held in memory. A *write* is all
// that one mutation saves, and it's synced to a log on disk before the reply is sent. Stet's guides
// call that a change, but here a *change* is only ever a deal's new figures.
import calls
import time { Date }
import server/backend { ServerZone }
import server/members
import server/private_rows { Private }
import server/saved_state
import server/store
import ../share/plan { Extent }
import ../share/posting { Note }
import ../share/soil { Soil }
import ./allowance { Tally, daily_allowance }
import ./change { Change }
import ./deal { Deal, DealIndexes }
import ./roles { Role }
import ./rules { Author }
import ./site { FormerManager, FormerManagerIndexes, Site, SiteIndexes }
import ./thread { Entry }
import ./today { DateStamp, today_in }

// A form shows the message that follows each `where`.
pub type UserName = Text
  where not it.is_blank() and it.char_count() <= 100, "Enter a name of up to 100 characters."

// The soil classes that a fill may take. A fill that has no Approval may take none. `extent`
// is the fill's at this review, or none if the review is from before those were saved.
pub data Approval {
  soils: List<Soil>,
  note: Note,
  consultant_id: Text,
  at: Moment,
  extent: Extent? = none,
}

pub type State {
  // By user id. Show these to others, and not email addresses.
  pub names: store.Table<Text, UserName> = store.Table(),
  pub sites: store.Table<Text, Site, store.InMemory, SiteIndexes> = store.Table(),  // by id
  pub approvals: store.Table<Text, Approval> = store.Table(),  // by the fill's id
  pub deals: store.Table<Text, Deal, store.InMemory, DealIndexes> = store.Table(),  // by id
  pub changes: store.Table<Text, Change> = store.Table(),  // those that are open, by the deal's id

  // By the site's id and a count from 0.
  pub former_managers: store.Table<(
    Text,
    Int,
  ), FormerManager, store.InMemory, FormerManagerIndexes> = store.Table(),

  // By the deal's id and a count from 0. The deal is each row's owner.
  pub threads: store.Table<(Text, Int), Private<Entry>> = store.Table(),
  pub tallies: store.Table<Text, Tally> = store.Table(),  // by user id
  pub stamp: DateStamp? = none,  // from the latest write that depended on the day
}

pub State is store.Tables

// Returns today's date, and tells the rules. They refuse a write that depends on the day without
// it.
pub fn State.stamp_today(edit self, tx: saved_state.Tx, zone: ServerZone) -> Date {
  @stamp = DateStamp(zone, tx.now)
  today_in(zone, tx.now)
}

// For an id that a saved row has.
pub fn State.saved_site(self, id: Str) -> Site {
  @sites.get(id) else panic("a site is never removed")
}

pub fn State.approved_for(self, fill_id: Str) -> List<Soil> {
  claim if @approvals.row(fill_id) is some(approval) {
    result == approval.soils
  } else {
    result.is_empty()
  }

  approval = @approvals.get(fill_id) else return []
  approval.soils
}

// Whether someone has acted on what the site says of its location and soil.
pub fn State.is_pinned(self, site_id: Str) -> Bool {
  claim if @approvals.row(site_id) is not none { result }
  claim every id: Text {
    if @deals.row(id) is some(deal) and (deal.dig_id == site_id or deal.fill_id == site_id) {
      result
    }
  }

  @approvals.has(site_id) or @deals.count_by(it => it.site, site_id) > 0
}

pub fn State.manages_a_site(self, user_id: Str) -> Bool {
  claim result == any id: Text { @sites.row(id)?.manager_id == user_id }

  @sites.count_by(it => it.manager, user_id) > 0
}

pub fn State.is_former_manager(self, user_id: Str) -> Bool {
  claim result == any key: (Text, Int) { @former_managers.row(key)?.user_id == user_id }

  @former_managers.count_by(it => it.user, user_id) > 0
}

// Who posted the site.
pub fn State.first_manager_of(self, site_id: Str) -> Text {
  @former_managers.get((site_id, 0))?.user_id else @saved_site(site_id).manager_id
}

pub fn State.added_on(self, user_id: Str, day: Date) -> Int {
  if @tallies.get(user_id) is some(tally) and tally.day == day { tally.count } else { 0 }
}

// Call this in a mutation that adds a site, an offer, a change or a message.
pub fn State.use_allowance(edit self, tx: saved_state.Tx, zone: ServerZone) {
  today = @stamp_today(tx, zone)
  added = @added_on(tx.user_id, today)
  if added >= daily_allowance {
    fail calls.invalid(
      "You can add {daily_allowance} sites, offers and messages a day. Try again tomorrow."
    )
  }

  @tallies.put(tx.user_id, Tally { day: today, count: added + 1 })
}

pub const database = saved_state.Database<State>.new()

// Users sign in with an email address that they've shown is theirs. Their session is in a cookie.
pub const store_options: saved_state.Options = saved_state.Options {
  members: members.Options {
    token_transport: :cookie,
    names: :confirmed_emails,
    // So that an admin who leaves can be removed by another. Any admin can then demote or disable
    // the rest.
    top_role: Role.admin.rank(),
  },
}

pub State is saved_state.Stored {
  keeps_members = true
  keeps_jobs = true
  staff_role = Role.consultant.rank()  // The lowest rank for an export that takes `Staff`.

  // This runs after every write, whichever mutation made it. If a rule is broken, nothing is
  // saved. state.tests breaks each of them on purpose.
  fn rules(before: State, after: State, edit tx: saved_state.Tx) {
    // A new table won't compile until it's listed here, which is a reminder to give it a rule.
    State {
      names: _,
      sites: _,
      approvals: _,
      deals: _,
      changes: _,
      former_managers: _,
      threads: _,
      tallies: _,
      stamp,
    } = after

    author = Author { id: tx.user_id, rank: tx.role }
    today = stamp?.date_at(tx.now)

    kept_names = tx.keeps_rule(
      "only a consultant can set someone else's name",
      rules.only_own_name(before, after, author),
    )
    proved require kept_names

    kept_kind = tx.keeps_rule("a site keeps its kind", rules.sites_keep_their_kind(before, after))
    proved require kept_kind

    kept_managers = tx.keeps_rule(
      "a site only changes its manager when a consultant hands it over",
      rules.only_consultants_hand_over(before, after, author),
    )
    proved require kept_managers

    kept_the_rest = tx.keeps_rule(
      "a handover changes nothing but the site's manager",
      rules.handovers_change_nothing_else(before, after),
    )
    proved require kept_the_rest

    kept_former = tx.keeps_rule(
      "a handover records the old manager, for good",
      rules.former_managers_are_kept(before, after),
    )
    proved require kept_former

    kept_apart = tx.keeps_rule(
      "a handover doesn't give one manager both sides of a deal",
      rules.handovers_keep_sides_apart(before, after),
    )
    proved require kept_apart

    kept_own_sites = tx.keeps_rule(
      "only its manager can post or edit a site",
      rules.only_own_sites(before, after, author),
    )
    proved require kept_own_sites

    kept_holds = tx.keeps_rule(
      "only a consultant who doesn't manage a site can hold it, or lift its hold",
      rules.only_consultants_hold(before, after, author),
    )
    proved require kept_holds

    kept_in_place = tx.keeps_rule(
      "a site that others rely on keeps its location and soil",
      rules.pinned_sites_stay_put(before, after),
    )
    proved require kept_in_place

    kept_approvals = tx.keeps_rule(
      "only a consultant who has never managed a site can change an approval",
      rules.only_consultants_approve(before, after, author),
    )
    proved require kept_approvals

    kept_figures = tx.keeps_rule(
      "a review saves its fill's total and last day",
      rules.reviews_save_their_figures(before, after),
    )
    proved require kept_figures

    kept_consent = tx.keeps_rule(
      "a deal is one manager's offer, which the other accepts unchanged",
      rules.deals_are_made_by_both(before, after, author),
    )
    proved require kept_consent

    kept_on_board = tx.keeps_rule(
      "an offer is only made or accepted between two managers' sites that aren't taken down",
      rules.offers_are_on_the_board(before, after),
    )
    proved require kept_on_board

    kept_fit =
      tx.keeps_rule("an offer has loads, which fit both sites", rules.offers_fit(before, after))
    proved require kept_fit

    kept_terms =
      tx.keeps_rule("an offer keeps to its terms", rules.offers_keep_to_their_terms(before, after))
    proved require kept_terms

    kept_few = tx.keeps_rule(
      "a fill has no more live deals than a review can stop",
      rules.live_deals_are_limited(before, after),
    )
    proved require kept_few

    kept_running = tx.keeps_rule(
      "a deal only lapses or stops when its soil isn't approved",
      rules.only_unapproved_deals_stop(before, after),
    )
    proved require kept_running

    kept_settled = tx.keeps_rule(
      "loads are offered, agreed and released from tomorrow on",
      rules.deals_leave_settled_days_alone(before, after, today),
    )
    proved require kept_settled

    kept_loads = tx.keeps_rule(
      "a deal's loads only change when one manager accepts the other's change",
      rules.loads_change_by_consent(before, after, author),
    )
    proved require kept_loads

    kept_own_changes = tx.keeps_rule(
      "only its managers propose a change to a deal, or answer one",
      rules.only_own_changes(before, after, author, today),
    )
    proved require kept_own_changes

    kept_days = tx.keeps_rule(
      "a change is only proposed or accepted for days that it may alter",
      rules.changes_keep_to_their_days(before, after, today),
    )
    proved require kept_days

    kept_history = tx.keeps_rule(
      "a day that has come never counts more than it began with",
      rules.days_keep_what_they_began_with(before, after, today),
    )
    proved require kept_history

    kept_limits = tx.keeps_rule(
      "a settled day that had loads keeps its limit",
      rules.settled_days_keep_their_limits(before, after, today),
    )
    proved require kept_limits

    kept_threads = tx.keeps_rule(
      "only a deal's managers add to its thread, and nobody edits it",
      rules.threads_only_grow(before, after, author),
    )
    proved require kept_threads

    kept_makers = tx.keeps_rule(
      "an offer or a change goes in its thread under its maker's name",
      rules.proposals_name_their_maker(before, after, author),
    )
    proved require kept_makers

    kept_two_people = tx.keeps_rule(
      "nobody accepts an offer or a change that they made",
      rules.nobody_accepts_their_own(before, after, author),
    )
    proved require kept_two_people

    kept_allowance = tx.keeps_rule(
      "each site, offer and message comes out of its author's daily allowance",
      rules.additions_are_counted(before, after, author, today),
    )
    proved require kept_allowance

    // The invariants below only look at the rows that were written, so a gap in one would be proved
    // too. These say the same of all the rows.
    if not tx.skips_proof {
      proved require if before.deals_are_in_diaries() { after.deals_are_in_diaries() }
      proved require if before.diaries_have_only_deals() { after.diaries_have_only_deals() }
      proved require if before.live_deals_are_approved() { after.live_deals_are_approved() }
      proved require if before.deals_have_two_managers() { after.deals_have_two_managers() }
    }
  }

  // These run after every write too, and a new release tests them on all the rows.
  fn invariants(before: State, after: State, edit checks: saved_state.Checks) {
    kept_booked = checks.keeps_rule(
      "an agreed deal counts against both of its sites",
      rules.deals_are_booked(before, after),
    )
    proved require kept_booked

    kept_only_deals = checks.keeps_rule(
      "only its agreed deals count against a site",
      rules.bookings_are_deals(before, after),
    )
    proved require kept_only_deals

    kept_approved = checks.keeps_rule(
      "only approved soil is offered or agreed",
      rules.deals_are_approved(before, after),
    )
    proved require kept_approved

    kept_covered =
      checks.keeps_rule("no deal outlives its approval", rules.approvals_cover_deals(before, after))
    proved require kept_covered
  }
}

// ## What's true of all the rows, at all times

spec fn State.deals_are_in_diaries(self) -> Bool {
  every id: Text {
    if @deals.row(id) is some(deal) and deal.booking() is some(booking) {
      @sites.row(deal.dig_id) is some(dig)
        and dig.diary.bookings.get(id) == booking
        and @sites.row(deal.fill_id) is some(fill)
        and fill.diary.bookings.get(id) == booking
    }
  }
}

spec fn State.diaries_have_only_deals(self) -> Bool {
  every site_id: Text {
    every id: Text {
      if @sites.row(site_id) is some(site) and site.diary.bookings.has(id) {
        @deals.row(id) is some(deal)
          and (deal.dig_id == site_id or deal.fill_id == site_id)
          and deal.status is :agreed | :called_off(_) | :stopped(_)
      }
    }
  }
}

spec fn State.live_deals_are_approved(self) -> Bool {
  every id: Text {
    if @deals.row(id) is some(deal) and deal.status is :open | :agreed {
      @sites.row(deal.dig_id) is some(dig)
        and @approvals.row(deal.fill_id) is some(approval)
        and approval.soils.has(dig.soil)
    }
  }
}

spec fn State.deals_have_two_managers(self) -> Bool {
  every id: Text {
    if @deals.row(id) is some(deal)
        and deal.status is :open | :agreed | :called_off(_) | :stopped(_) {
      @sites.row(deal.dig_id) is some(dig)
        and @sites.row(deal.fill_id) is some(fill)
        and dig.manager_id != fill.manager_id
    }
  }
}

pub proof fn a_new_state_is_in_order() {
  claim State {}.deals_are_in_diaries()
  claim State {}.diaries_have_only_deals()
  claim State {}.live_deals_are_approved()
  claim State {}.deals_have_two_managers()
}
