// Which fills wait for a consultant's review, and why. approvals.stet saves the review.
import time { Date }
import server/backend { User }
import ../share/plan { Extent }
import ./access
import ./site { Site }
import ./sites { SiteSummary }
import ./state { State }

// Why a fill waits for a review. One that has grown comes with the figures that were reviewed.
pub type Wait = not_reviewed | no_figures | grown(Extent)

// A fill only waits while it's on the board, or has loads still to come.
pub fn wait_of(db: State, user: User, site_id: Str, site: Site, today: Date) -> Wait? {
  plan = site.diary.limits.plan
  if site.kind is :dig or plan.last_day <= today { return none }
  if site.is_taken_down() and not site.diary.has_loads_after(today) { return none }
  saved = access.approval(db, user, site_id) else return :not_reviewed
  reviewed = saved.extent else return :no_figures
  if plan.total_loads > reviewed.total_loads or plan.last_day > reviewed.last_day {
    return :grown(reviewed)
  }

  none
}

// The fills that wait for this consultant, with the one that starts soonest first.
pub fn to_review(db: State, user: User, today: Date) -> List<SiteSummary> {
  claim every shown in result { is_marked_truly(shown, db, today) }
  claim if access.may_review_fills(db, user) { has_each_outgrown(result, db, user, today) }

  if not access.is_consultant(user) { return [] }
  current_fills(db, user, today)
    .filter(site => site.may_review and site.wait is not none)
    .sorted_by(site => site.posting.plan.first_day)
}

// What Approvals lists: the fills on the board, and those off it that wait for a review.
pub fn current_fills(db: State, user: User, today: Date) -> List<SiteSummary> {
  claim every shown in result { is_marked_truly(shown, db, today) }
  claim every shown in result { offers_review(shown, db, user) }
  claim has_each_outgrown(result, db, user, today)

  found = sites.on_board(db, user, today) + taken_down_fills(db, user, today)
  found.filter(site => site.wait is not none or (site.kind is :fill and not site.is_taken_down))
}

// Just those that may have loads to come.
fn taken_down_fills(db: State, user: User, today: Date) -> List<SiteSummary> {
  claim every shown in result { is_marked_truly(shown, db, today) }
  claim every shown in result { offers_review(shown, db, user) }
  claim every id in access.taken_down_fill_ids(db, user, today) {
    any shown in result { shown.id == id }
  }

  access.taken_down_fill_ids(db, user, today)
    .map(id => sites.summary(db, user, id, db.saved_site(id), today))
}

// ## What the queue has

// A fill is marked, with its reviewed figures, just when it has outgrown them.
pub spec fn is_marked_truly(shown: SiteSummary, db: State, today: Date) -> Bool {
  db.sites.row(shown.id) is some(site)
    and shown.posting.plan == site.diary.limits.plan
    and if has_outgrown_review(db, shown.id, today) {
      shown.wait is some(:grown(reviewed)) and db.approvals.row(shown.id)?.extent == reviewed
    } else {
      shown.wait is not some(:grown(_))
    }
}

// Any consultant who has never managed a site is offered a fill's review.
pub spec fn offers_review(shown: SiteSummary, db: State, user: User) -> Bool {
  if db.sites.row(shown.id)?.kind == :fill and access.may_review_fills(db, user) {
    shown.may_review
  }
}

// Growth matters for as long as the fill is on the board, or has loads still to come.
spec fn has_outgrown_review(db: State, id: Str, today: Date) -> Bool {
  site = db.sites.row(id) else return false
  reviewed = db.approvals.row(id)?.extent else return false
  plan = site.diary.limits.plan
  is_on_board = site.is_listed and not site.is_held and plan.last_day > today
  (site.kind is :fill)
    and (is_on_board or any day: Date { day > today and site.diary.booked_on(day) > 0 })
    and (plan.total_loads > reviewed.total_loads or plan.last_day > reviewed.last_day)
}

// Each of these two lookups has a tested claim that it misses no site.
pub spec fn has_each_outgrown(fills: [SiteSummary], db: State, user: User, today: Date) -> Bool {
  every id: Text {
    is_found = access.sites_on_board(db, user, today).has(id)
      or access.taken_down_fill_ids(db, user, today).has(id)
    if is_found and has_outgrown_review(db, id, today) {
      any shown in fills { shown.id == id }
    }
  }
}
