// The store's checks, under the rules of NOTES.md that they keep. Each looks at the rows that a
// write has added, edited or removed, which is what the library's `all_changes` walks.
//
// `State.invariants` calls the checks for rules 1 and 2. Each later section begins with the
// function that `State.rules` calls. In it, `keeps_rule` refuses a write that fails a check, and
// `proved require` has the prover show that no mutation makes one.
import time { Date }
import server/saved_state { Tx }
import ../share/schedule { Figures, Schedule, loads_on, total_of }
import ./access
import ./allowance { daily_allowance }
import ./change { Change }
import ./deal { Deal, max_live_deals }
import ./diary { Bookings }
import ./roles { Role }
import ./site { Site }
import ./state { State }

// Who a write is made for.
pub data Author { id: Text, rank: Int }

fn Author.is_consultant(self) -> Bool { @rank >= Role.consultant.rank() }

// ## Rule 1: no overbooking
// A Diary can't be overbooked, so what's left is to keep the diaries and the deals in step. That
// could be broken from either table, so it takes two tests.

pub fn deals_are_booked(before: State, after: State) -> Bool {
  after.deals.all_changes(before.deals, (id, old_deal, new_deal) => {
    deal = new_deal else return false
    if deal.booking() is none { return old_deal?.booking() is none }
    is_booked_at(after, deal.dig_id, id, deal) and is_booked_at(after, deal.fill_id, id, deal)
  })
}

// Enough to pass that test, in words that a mutation with a loop can claim.
pub spec fn written_deals_are_booked(before: State, after: State) -> Bool {
  every id: Text {
    identical(after.deals.row(id), before.deals.row(id))
      or (after.deals.row(id) is some(deal)
        and if deal.booking() is none {
          before.deals.row(id)?.booking() is none
        } else {
          after.sites.row(deal.dig_id) is some(dig)
            and identical(dig.diary.bookings.get(id), deal.booking())
            and after.sites.row(deal.fill_id) is some(fill)
            and identical(fill.diary.bookings.get(id), deal.booking())
        })
  }
}

fn is_booked_at(db: State, site_id: Str, deal_id: Str, deal: Deal) -> Bool {
  db.sites.get(site_id) is some(site) and site.diary.bookings.get(deal_id) == deal.booking()
}

pub fn bookings_are_deals(before: State, after: State) -> Bool {
  after.sites.all_changes(before.sites, (site_id, old_site, new_site) => {
    site = new_site else return false
    was = old_site
      else return written_bookings_match_deals(after, site_id, Bookings(), site.diary.bookings)
    written_bookings_match_deals(after, site_id, was.diary.bookings, site.diary.bookings)
  })
}

// Tests each booking that was added, edited or removed.
fn written_bookings_match_deals(db: State, site_id: Str, was: Bookings, now: Bookings) -> Bool {
  claim if only_deals_differ(db, site_id, was, now) { result }

  (now.keys() + was.keys()).all(id => {
    was.get(id) == now.get(id) or is_booking_of(db.deals.get(id), site_id, now.get(id))
  })
}

// Enough to pass that test, in words that a mutation with a loop can claim.
pub spec fn only_deals_differ(db: State, site_id: Str, was: Bookings, now: Bookings) -> Bool {
  every id: Text {
    identical(was.get(id), now.get(id))
      or (db.deals.row(id) is some(deal)
        and (deal.dig_id == site_id or deal.fill_id == site_id)
        and identical(now.get(id), deal.booking()))
  }
}

pub spec fn only_deals_differ_at_each_site(before: State, after: State) -> Bool {
  every id: Text {
    if before.sites.row(id) is some(was) and after.sites.row(id) is some(site) {
      only_deals_differ(after, id, was.diary.bookings, site.diary.bookings)
    }
  }
}

fn is_booking_of(saved: Deal?, site_id: Str, booking: read Schedule?) -> Bool {
  deal = saved else return false
  (deal.dig_id == site_id or deal.fill_id == site_id) and booking == deal.booking()
}

// ## Rule 2: approved soil
// This too could be broken from either of two tables.

pub fn deals_are_approved(before: State, after: State) -> Bool {
  after.deals.all_changes(before.deals, (_, _, new_deal) => {
    deal = new_deal else return true
    is_approved(after, deal)
  })
}

pub fn approvals_cover_deals(before: State, after: State) -> Bool {
  after.approvals.all_changes(before.approvals, (fill_id, _, _) => {
    has_only_approved_deals(after, fill_id)
  })
}

pub fn has_only_approved_deals(db: State, fill_id: Str) -> Bool {
  db.deals.all_with_key(it => it.live_at_fill, fill_id).values().all(deal => is_approved(db, deal))
}

fn is_approved(db: State, deal: Deal) -> Bool { not deal.is_live() or has_approved_soil(db, deal) }

// A dig's soil is pinned by its first offer, so no edit of a site can make this false.
fn has_approved_soil(db: State, deal: Deal) -> Bool {
  dig = db.sites.get(deal.dig_id) else return false
  db.approvals.get(deal.fill_id) is some(approval) and approval.soils.has(dig.soil)
}

// ## Rule 3: handovers

pub inline fn keep_handovers(before: State, after: State, edit tx: Tx, author: Author) {
  kept_only_consultants_hand_over = tx.keeps_rule(
    "a site only changes its manager when a consultant hands it over",
    only_consultants_hand_over(before, after, author),
  )
  proved require kept_only_consultants_hand_over

  kept_handovers_change_nothing_else = tx.keeps_rule(
    "a handover changes nothing but the site's manager",
    handovers_change_nothing_else(before, after),
  )
  proved require kept_handovers_change_nothing_else

  kept_former_managers_are_kept = tx.keeps_rule(
    "a handover records the old manager, for good",
    former_managers_are_kept(before, after),
  )
  proved require kept_former_managers_are_kept
}

fn only_consultants_hand_over(before: State, after: State, author: Author) -> Bool {
  after.sites.all_changes(before.sites, (_, old_site, new_site) => {
    not is_handed_over(old_site, new_site)
      or (author.is_consultant()
        and old_site?.manager_id != author.id
        and new_site?.manager_id != author.id)
  })
}

fn is_handed_over(old_site: Site?, new_site: Site?) -> Bool {
  (some(was), some(site)) = (old_site, new_site) else return false
  site.manager_id != was.manager_id
}

fn handovers_change_nothing_else(before: State, after: State) -> Bool {
  if after.sites.all_changes(before.sites, (_, was, site) => not is_handed_over(was, site)) {
    return true
  }

  after.sites.all_changes(before.sites, (_, old_site, new_site) => {
    (some(was), some(site)) = (old_site, new_site) else return false
    site == Site { ..was, manager_id: site.manager_id }
  })
    and after.approvals.all_changes(before.approvals, (_, _, _) => false)
    and after.deals.all_changes(before.deals, (_, _, _) => false)
    and after.changes.all_changes(before.changes, (_, _, _) => false)
}

fn former_managers_are_kept(before: State, after: State) -> Bool {
  after.sites.all_changes(before.sites, (id, old_site, new_site) => {
    next = (copy id, before.former_managers.count_under(id))
    not is_handed_over(old_site, new_site)
      or after.former_managers.get(next)?.user_id == old_site?.manager_id
  })
    and after.former_managers.all_changes(before.former_managers, (key, old_row, _) => {
      old_row is none
        and key.1 == before.former_managers.count_under(key.0)
        and is_handed_over(before.sites.get(key.0), after.sites.get(key.0))
    })
}

// ## Rule 4: two managers
// `offers_are_on_the_board` covers an offer as it's made or accepted.

pub inline fn keep_two_managers(before: State, after: State, edit tx: Tx) {
  kept_handovers_keep_sides_apart = tx.keeps_rule(
    "a handover doesn't give one manager both sides of a deal",
    handovers_keep_sides_apart(before, after),
  )
  proved require kept_handovers_keep_sides_apart
}

// This reads one deal at a time, since a site's deals may not all fit in memory.
fn handovers_keep_sides_apart(before: State, after: State) -> Bool {
  after.sites.all_changes(before.sites, (site_id, old_site, new_site) => {
    not is_handed_over(old_site, new_site)
      or after.deals
        .all_with_key(it => it.site, site_id)
        .keys()
        .all(id => takes_two(after, id) or not takes_two(before, id))
  })
}

fn takes_two(db: State, deal_id: Str) -> Bool {
  deal = db.deals.get(deal_id) else return true
  deal.status is :declined | :withdrawn | :lapsed
    or db.sites.get(deal.dig_id)?.manager_id != db.sites.get(deal.fill_id)?.manager_id
}

// ## Rule 5: a manager's own site

pub inline fn keep_own_sites(before: State, after: State, edit tx: Tx, author: Author) {
  kept_sites_keep_their_kind =
    tx.keeps_rule("a site keeps its kind", sites_keep_their_kind(before, after))
  proved require kept_sites_keep_their_kind

  kept_only_own_sites =
    tx.keeps_rule("only its manager can post or edit a site", only_own_sites(before, after, author))
  proved require kept_only_own_sites

  kept_only_consultants_hold = tx.keeps_rule(
    "only a consultant who doesn't manage a site can hold it, or lift its hold",
    only_consultants_hold(before, after, author),
  )
  proved require kept_only_consultants_hold
}

fn sites_keep_their_kind(before: State, after: State) -> Bool {
  after.sites.all_changes(before.sites, (_, old_site, new_site) => {
    site = new_site else return false
    was = old_site else return true
    site.kind == was.kind
  })
}

fn only_own_sites(before: State, after: State, author: Author) -> Bool {
  after.sites.all_changes(before.sites, (_, old_site, new_site) => {
    site = new_site else return true
    if site.manager_id == author.id { return true }
    was = old_site else return false
    says_the_same(was, site) and site.is_listed == was.is_listed
  })
}

// This leaves out the bookings, which the other side of a deal writes too.
fn says_the_same(a: Site, b: Site) -> Bool {
  a.posting() == b.posting() and a.diary.limits == b.diary.limits
}

fn only_consultants_hold(before: State, after: State, author: Author) -> Bool {
  after.sites.all_changes(before.sites, (_, old_site, new_site) => {
    site = new_site else return true
    site.is_held == (old_site?.is_held else false)
      or (author.is_consultant() and site.manager_id != author.id)
  })
}

// ## Rule 6: fixed ground

pub inline fn keep_fixed_ground(before: State, after: State, edit tx: Tx) {
  kept_pinned_sites_stay_put = tx.keeps_rule(
    "a site that others rely on keeps its location and soil",
    pinned_sites_stay_put(before, after),
  )
  proved require kept_pinned_sites_stay_put
}

fn pinned_sites_stay_put(before: State, after: State) -> Bool {
  after.sites.all_changes(before.sites, (id, old_site, new_site) => {
    (some(was), some(site)) = (old_site, new_site) else return true
    not before.is_pinned(id) or (site.location == was.location and site.soil == was.soil)
  })
}

// ## Rule 7: independent reviews

pub inline fn keep_independent_reviews(before: State, after: State, edit tx: Tx, author: Author) {
  kept_only_consultants_approve = tx.keeps_rule(
    "only a consultant who has never managed a site can change an approval",
    only_consultants_approve(before, after, author),
  )
  proved require kept_only_consultants_approve
}

fn only_consultants_approve(before: State, after: State, author: Author) -> Bool {
  after.approvals.all_changes(before.approvals, (site_id, _, _) => {
    author.is_consultant()
      and not before.manages_a_site(author.id)
      and not before.is_former_manager(author.id)
      and after.sites.get(site_id) is some(site)
      and site.manager_id != author.id
  })
}

// ## Rule 8: a fill that grows
// review_queue.stet compares a fill with the figures that its review saved.

pub inline fn keep_reviewed_figures(before: State, after: State, edit tx: Tx) {
  kept_reviews_save_their_figures = tx.keeps_rule(
    "a review saves its fill's total and last day",
    reviews_save_their_figures(before, after),
  )
  proved require kept_reviews_save_their_figures
}

fn reviews_save_their_figures(before: State, after: State) -> Bool {
  after.approvals.all_changes(before.approvals, (site_id, _, new_approval) => {
    approval = new_approval else return true
    (some(extent), some(site)) = (approval.extent, after.sites.get(site_id)) else return false
    plan = site.diary.limits.plan
    extent.total_loads == plan.total_loads and extent.last_day == plan.last_day
  })
}

// ## Rule 9: consent

pub inline fn keep_consent(before: State, after: State, edit tx: Tx, author: Author, today: Date?) {
  kept_deals_are_made_by_both = tx.keeps_rule(
    "a deal is one manager's offer, which the other accepts unchanged",
    deals_are_made_by_both(before, after, author),
  )
  proved require kept_deals_are_made_by_both

  kept_loads_change_by_consent = tx.keeps_rule(
    "a deal's loads only change when one manager accepts the other's change",
    loads_change_by_consent(before, after, author),
  )
  proved require kept_loads_change_by_consent

  kept_only_own_changes = tx.keeps_rule(
    "only its managers propose a change to a deal, or answer one",
    only_own_changes(before, after, author, today),
  )
  proved require kept_only_own_changes

  kept_proposals_name_their_maker = tx.keeps_rule(
    "an offer or a change goes in its thread under its maker's name",
    proposals_name_their_maker(before, after, author),
  )
  proved require kept_proposals_name_their_maker

  kept_nobody_accepts_their_own = tx.keeps_rule(
    "nobody accepts an offer or a change that they made",
    nobody_accepts_their_own(before, after, author),
  )
  proved require kept_nobody_accepts_their_own
}

// A rule sees rows, and not which mutation wrote them. Every move on a deal leaves it open or gives
// it a new status, apart from accepting a change. So any other write to a deal is *taken* for that,
// whatever it really did.
//
// Four rules step aside for such a write, since they'd mistake it for the move that gave the deal
// its status: deals_are_made_by_both, offers_are_on_the_board, only_unapproved_deals_stop and
// deals_leave_settled_days_alone. That leaves no gap, because loads_change_by_consent then refuses
// it unless it really does accept the open change.
fn counts_as_accepted_change(old_deal: Deal?, deal: Deal) -> Bool {
  deal.status is not :open and old_deal?.status == deal.status
}

fn deals_are_made_by_both(before: State, after: State, author: Author) -> Bool {
  after.deals.all_changes(before.deals, (_, old_deal, new_deal) => {
    deal = new_deal else return false
    (some(dig), some(fill)) =
      (after.sites.get(deal.dig_id), after.sites.get(deal.fill_id)) else return false
    (offerer, answerer) = if deal.offer.side is :dig { (dig, fill) } else { (fill, dig) }
    (is_offerer, is_answerer) = (offerer.manager_id == author.id, answerer.manager_id == author.id)

    was = old_deal
      else return deal.status is :open and is_offerer and (dig.kind, fill.kind) == (:dig, :fill)
    if deal.dig_id != was.dig_id or deal.fill_id != was.fill_id { return false }
    if deal.status is not :open and deal.offer != was.offer { return false }
    if counts_as_accepted_change(old_deal, deal) { return true }
    match deal.status {
      :open | :withdrawn => was.status is :open and is_offerer
      :declined => was.status is :open and is_answerer
      :agreed => was.status is :open and is_answerer and not is_offerer
      :called_off(_) => was.status is :agreed and (is_offerer or is_answerer)
      :lapsed => was.status is :open and author.is_consultant()
      :stopped(_) => was.status is :agreed and author.is_consultant()
    }
  })
}

fn loads_change_by_consent(before: State, after: State, author: Author) -> Bool {
  after.deals.all_changes(before.deals, (id, old_deal, new_deal) => {
    deal = new_deal else return true
    was = old_deal else return deal.revision is none
    if not counts_as_accepted_change(old_deal, deal) { return deal.revision == was.revision }
    change = before.changes.get(id) else return false
    is_party(after, deal, author)
      and after.sites.get(deal.site_id(change.side))?.manager_id != author.id
      and takes_figures(was.loads(), change.figures, deal.loads())
      and not after.changes.has(id)
  })
}

fn takes_figures(was: Schedule, figures: Figures, now: Schedule) -> Bool {
  claim if every day: Date {
    loads_on(now, day) == if figures.has(day) { figures[day] } else { loads_on(was, day) }
  } {
    result
  }

  (was.keys() + figures.keys() + now.keys()).all(day => {
    loads_on(now, day) == if figures.has(day) { figures[day] } else { loads_on(was, day) }
  })
}

fn is_party(db: State, deal: Deal, author: Author) -> Bool {
  db.sites.get(deal.dig_id)?.manager_id == author.id
    or db.sites.get(deal.fill_id)?.manager_id == author.id
}

fn only_own_changes(before: State, after: State, author: Author, today: Date?) -> Bool {
  after.changes.all_changes(before.changes, (id, _, new_change) => {
    deal = after.deals.get(id) else return false
    change = new_change
      else return is_party(after, deal, author)
        or (author.is_consultant() and not has_approved_soil(after, deal))
    deal.status is :agreed | :called_off(_) | :stopped(_)
      and after.sites.get(deal.site_id(change.side))?.manager_id == author.id
      and today == change.proposed_on
  })
}

// After two handovers, the site that has to answer may be with the person who made the proposal. So
// these next two go by people, and not by sites.
fn proposals_name_their_maker(before: State, after: State, author: Author) -> Bool {
  after.deals.all_changes(before.deals, (id, _, new_deal) => {
    new_deal?.status != :open or access.proposer_of(after, id) == author.id
  })
    and after.changes.all_changes(before.changes, (id, _, new_change) => {
      new_change is none or access.proposer_of(after, id) == author.id
    })
}

fn nobody_accepts_their_own(before: State, after: State, author: Author) -> Bool {
  after.deals.all_changes(before.deals, (id, old_deal, new_deal) => {
    deal = new_deal else return true
    is_accepted = deal.status is :agreed or counts_as_accepted_change(old_deal, deal)
    not is_accepted or access.proposer_of(before, id) != author.id
  })
}

// ## Rule 10: off the board

pub inline fn keep_off_the_board(before: State, after: State, edit tx: Tx, today: Date?) {
  kept_offers_are_on_the_board = tx.keeps_rule(
    "an offer is only made or accepted between two managers' sites that aren't taken down",
    offers_are_on_the_board(before, after),
  )
  proved require kept_offers_are_on_the_board

  kept_changes_keep_to_their_days = tx.keeps_rule(
    "a change is only proposed or accepted for days that it may alter",
    changes_keep_to_their_days(before, after, today),
  )
  proved require kept_changes_keep_to_their_days
}

// An offer or an agreed deal is only saved as it's made or accepted. So this doesn't stop a site
// from leaving the board later, or another deal from taking an offer's room.
fn offers_are_on_the_board(before: State, after: State) -> Bool {
  after.deals.all_changes(before.deals, (_, old_deal, new_deal) => {
    deal = new_deal else return true
    if not deal.is_live() or counts_as_accepted_change(old_deal, deal) { return true }
    (some(dig), some(fill)) =
      (after.sites.get(deal.dig_id), after.sites.get(deal.fill_id)) else return false
    (dig.is_listed and not dig.is_held)
      and (fill.is_listed and not fill.is_held)
      and dig.manager_id != fill.manager_id
  })
}

// This also keeps a change off the days after its deal ended, and off any that have come since it
// was proposed.
fn changes_keep_to_their_days(before: State, after: State, today: Date?) -> Bool {
  after.changes.all_changes(before.changes, (id, _, new_change) => {
    change = new_change else return true
    keeps_to_its_days(change, before, id, today)
  })
    and after.deals.all_changes(before.deals, (id, old_deal, new_deal) => {
      (some(deal), some(change)) = (new_deal, before.changes.get(id)) else return true
      not counts_as_accepted_change(old_deal, deal) or keeps_to_its_days(change, before, id, today)
    })
}

fn keeps_to_its_days(change: Change, db: State, deal_id: Str, today: Date?) -> Bool {
  (some(deal), some(date)) = (db.deals.get(deal_id), today) else return false
  (some(dig), some(fill)) =
    (db.sites.get(deal.dig_id), db.sites.get(deal.fill_id)) else return false
  is_on_board = (dig.is_listed and not dig.is_held) and (fill.is_listed and not fill.is_held)
  change.figures.all((day, figure) => {
    if deal.status is :called_off(last) | :stopped(last) and day > last { return false }
    if day <= date { return day <= change.proposed_on }
    is_on_board or figure <= loads_on(deal.loads(), day)
  })
}

// ## Rule 11: stopping

pub inline fn keep_stopping(before: State, after: State, edit tx: Tx) {
  kept_only_unapproved_deals_stop = tx.keeps_rule(
    "a deal only lapses or stops when its soil isn't approved",
    only_unapproved_deals_stop(before, after),
  )
  proved require kept_only_unapproved_deals_stop
}

fn only_unapproved_deals_stop(before: State, after: State) -> Bool {
  after.deals.all_changes(before.deals, (_, old_deal, new_deal) => {
    deal = new_deal else return true
    if counts_as_accepted_change(old_deal, deal) { return true }
    deal.status is not :lapsed | :stopped(_) or not has_approved_soil(after, deal)
  })
}

// ## Rule 12: settled days
// `changes_keep_to_their_days` keeps a part of this rule too.

pub inline fn keep_settled_days(before: State, after: State, edit tx: Tx, today: Date?) {
  kept_deals_leave_settled_days_alone = tx.keeps_rule(
    "loads are offered, agreed and released from tomorrow on",
    deals_leave_settled_days_alone(before, after, today),
  )
  proved require kept_deals_leave_settled_days_alone

  kept_days_keep_what_they_began_with = tx.keeps_rule(
    "a day that has come never counts more than it began with",
    days_keep_what_they_began_with(before, after, today),
  )
  proved require kept_days_keep_what_they_began_with

  kept_settled_days_keep_their_limits = tx.keeps_rule(
    "a settled day that had loads keeps its limit",
    settled_days_keep_their_limits(before, after, today),
  )
  proved require kept_settled_days_keep_their_limits
}

// An ending that's dated before today would free loads that have moved, and one that's dated later
// would keep loads that mustn't move.
fn deals_leave_settled_days_alone(before: State, after: State, today: Date?) -> Bool {
  after.deals.all_changes(before.deals, (_, old_deal, new_deal) => {
    deal = new_deal else return true
    if counts_as_accepted_change(old_deal, deal) { return true }
    match deal.status {
      :open | :agreed => today is some(date) and deal.offer.schedule.all((day, _) => day > date)
      :called_off(last) | :stopped(last) => today == last
      :declined | :withdrawn | :lapsed => true
    }
  })
}

// `agreed` follows the loads until a day comes, and never moves again. So on a day that has come,
// it's what that day began with.
fn days_keep_what_they_began_with(before: State, after: State, today: Date?) -> Bool {
  after.deals.all_changes(before.deals, (_, old_deal, new_deal) => {
    deal = new_deal else return true
    was = old_deal else return true
    if not counts_as_accepted_change(old_deal, deal) { return true }
    date = today else return false
    keeps_its_history(was, deal, date)
  })
}

fn keeps_its_history(was: Deal, deal: Deal, today: Date) -> Bool {
  claim if deal.has_history_of(was, today) { result }

  (was.agreed().keys() + deal.agreed().keys() + deal.loads().keys()).all(day => {
    (loads, agreed) = (loads_on(deal.loads(), day), loads_on(deal.agreed(), day))
    loads <= agreed and agreed == if day <= today { loads_on(was.agreed(), day) } else { loads }
  })
}

fn settled_days_keep_their_limits(before: State, after: State, today: Date?) -> Bool {
  after.sites.all_changes(before.sites, (_, old_site, new_site) => {
    (some(was), some(site)) = (old_site, new_site) else return true
    if site.diary.limits == was.diary.limits { return true }
    date = today else return false
    was.diary.limits.plan.days().all(day => {
      had_loads = day <= date and was.diary.booked_on(day) > 0
      not had_loads or site.diary.limits.on(day) == was.diary.limits.on(day)
    })
  })
}

// ## Rule 13: private words
// Who may read a thread is claimed in main.stet, thread.stet and privacy.stet.

pub inline fn keep_private_words(before: State, after: State, edit tx: Tx, author: Author) {
  kept_threads_only_grow = tx.keeps_rule(
    "only a deal's managers add to its thread, and nobody edits it",
    threads_only_grow(before, after, author),
  )
  proved require kept_threads_only_grow
}

fn threads_only_grow(before: State, after: State, author: Author) -> Bool {
  after.threads.all_changes(before.threads, (key, old_entry, new_entry) => {
    deal = after.deals.get(key.0) else return false
    old_entry is none
      and new_entry?.owner == key.0
      and (after.sites.get(deal.dig_id)?.manager_id == author.id
        or after.sites.get(deal.fill_id)?.manager_id == author.id)
  })
}

// ## Rules that have no number

pub inline fn keep_other_rules(
  before: State,
  after: State,
  edit tx: Tx,
  author: Author,
  today: Date?,
) {
  kept_offers_fit =
    tx.keeps_rule("an offer has loads, which fit both sites", offers_fit(before, after))
  proved require kept_offers_fit

  kept_offers_keep_to_their_terms =
    tx.keeps_rule("an offer keeps to its terms", offers_keep_to_their_terms(before, after))
  proved require kept_offers_keep_to_their_terms

  kept_live_deals_are_limited = tx.keeps_rule(
    "a fill has no more live deals than a review can stop",
    live_deals_are_limited(before, after),
  )
  proved require kept_live_deals_are_limited

  kept_additions_are_counted = tx.keeps_rule(
    "each site, offer and message comes out of its author's daily allowance",
    additions_are_counted(before, after, author, today),
  )
  proved require kept_additions_are_counted

  kept_only_own_name = tx.keeps_rule(
    "only a consultant can set someone else's name",
    only_own_name(before, after, author),
  )
  proved require kept_only_own_name
}

fn offers_fit(before: State, after: State) -> Bool {
  after.deals.all_changes(before.deals, (_, _, new_deal) => {
    deal = new_deal else return true
    if deal.status is not :open { return true }
    (some(dig), some(fill)) =
      (after.sites.get(deal.dig_id), after.sites.get(deal.fill_id)) else return false
    wanted = deal.offer.schedule
    not wanted.is_empty() and dig.diary.has_room_for(wanted) and fill.diary.has_room_for(wanted)
  })
}

fn offers_keep_to_their_terms(before: State, after: State) -> Bool {
  after.deals.all_changes(before.deals, (_, _, new_deal) => {
    deal = new_deal else return true
    if deal.status is not :open { return true }
    (terms, schedule) = (deal.offer.terms, deal.offer.schedule)
    schedule.all(
      (day, loads) => terms.first_day <= day <= terms.last_day and loads <= terms.per_day
    ) and total_of(schedule) <= (terms.at_most else total_of(schedule))
  })
}

fn live_deals_are_limited(before: State, after: State) -> Bool {
  after.deals.all_changes(before.deals, (_, old_deal, new_deal) => {
    (none, some(deal)) = (old_deal, new_deal) else return true
    after.deals.count_by(it => it.live_at_fill, deal.fill_id) <= max_live_deals
  })
}

fn additions_are_counted(before: State, after: State, author: Author, today: Date?) -> Bool {
  is_counted = today is some(date)
    and before.added_on(author.id, date) < after.added_on(author.id, date) <= daily_allowance

  after.tallies.all_changes(before.tallies, (id, _, _) => id == author.id and is_counted)
    and (is_counted or adds_nothing(before, after))
}

// Accepting or ending a deal adds to its thread, but a deal has at most two such moves. So does
// closing a change, which was counted when it was proposed.
fn adds_nothing(before: State, after: State) -> Bool {
  after.sites.all_changes(before.sites, (_, old_site, _) => old_site is not none)
    and after.deals.all_changes(before.deals, (_, _, new_deal) => new_deal?.status != :open)
    and after.changes.all_changes(before.changes, (_, _, new_change) => new_change is none)
    and after.threads.all_changes(before.threads, (key, _, _) => {
      after.deals.get(key.0)?.status != before.deals.get(key.0)?.status
        or (before.changes.has(key.0) and not after.changes.has(key.0))
    })
}

fn only_own_name(before: State, after: State, author: Author) -> Bool {
  author.is_consultant() or after.names.all_changes(before.names, (id, _, _) => id == author.id)
}
