// Posting and editing sites, and the board that lists them. The calls that take a form's `Edit`
// have always named it `change`, and keep that name. It has nothing to do with a deal's Change.
import calls { Edit, Seen }
import fields
import time { Date }
import server/backend { Now, ServerZone, Tx, User }
import ../share/plan { DayLimit }
import ../share/posting { Kind, Posting }
import ../share/words
import ./access
import ./account
import ./approvals { Review }
import ./diary { Excess }
import ./handovers { Tenure }
import ./review_queue { Wait, has_each_outgrown, is_marked_truly, offers_review }
import ./roles { Role }
import ./site { Site, TakeDown }
import ./state { State }
import ./today { today_in }

// Enough of a site to name it in a list.
pub data SiteLink { id: Text, name: Text, location: Text, manager: Text, is_mine: Bool }

pub SiteLink is fields.Fields

pub fn link(db: State, user: User, id: Str, site: Site) -> SiteLink {
  SiteLink {
    id,
    name: site.name,
    location: site.location,
    manager: account.name_of(db, site.manager_id),
    is_mine: access.manages(user, site),
  }
}

pub data SiteSummary {
  key id: Text,
  kind: Kind,
  posting: Posting,
  manager: Text,
  is_mine: Bool,
  is_taken_down: Bool,
  booked: Int,
  left: Int,
  review: Review?,
  wait: Wait?,
  may_review: Bool,
}

pub fn summary(db: State, user: User, id: Str, site: Site, today: Date) -> SiteSummary {
  claim result.id == id
  claim if identical(db.sites.row(id), some(site)) {
    is_marked_truly(result, db, today) and offers_review(result, db, user)
  }

  SiteSummary {
    id,
    kind: site.kind,
    posting: site.posting(),
    manager: account.name_of(db, site.manager_id),
    is_mine: access.manages(user, site),
    is_taken_down: site.is_taken_down(),
    booked: site.diary.booked_in_all(),
    left: site.diary.left(),
    review: approvals.review_of(db, user, id),
    wait: review_queue.wait_of(db, user, id, site, today),
    may_review: access.review_refusal(db, user.id, user.role, site) is none,
  }
}

pub data SiteDay { key day: Date, limit: DayLimit, booked: Int }

pub fn site_day(site: Site, day: Date) -> SiteDay {
  SiteDay { day, limit: site.diary.limits.on(day), booked: site.diary.booked_on(day) }
}

// `movable` is how many of the loads that are left would fit in the days that are left. Only the
// manager is told `is_pinned`, which would give away that there has been an offer. Only someone
// who may hand the site over gets its `tenure`.
pub data SiteDetail {
  site: SiteSummary,
  today: Date,
  days: List<SiteDay>,
  movable: Int,
  is_pinned: Bool,
  is_listed: Bool,
  is_held: Bool,
  my_take_down: TakeDown?,
  tenure: Tenure?,
}

export query one(user: User, db: State, now: Now, zone: ServerZone, id: Text) -> SiteDetail {
  claim if succeeds {
    result.site.id == id and is_marked_truly(result.site, db, today_in(zone, now))
  }

  (site, today) = (access.site(db, user, id), today_in(zone, now))
  SiteDetail {
    site: summary(db, user, id, site, today),
    today,
    days: site.diary.limits.plan.days().map(day => site_day(site, day)),
    movable: site.diary.room(today).most(),
    is_pinned: access.manages(user, site) and db.is_pinned(id),
    is_listed: site.is_listed,
    is_held: site.is_held,
    my_take_down: access.take_down_for(user, site),
    tenure: if access.may_hand_over(user, site) {
      Tenure { site_id: id, manager_id: site.manager_id }
    } else {
      none
    },
  }
}

export query board(user: User, db: State, now: Now, zone: ServerZone) -> List<SiteSummary> {
  claim succeeds and every shown in result { is_marked_truly(shown, db, today_in(zone, now)) }

  on_board(db, user, today_in(zone, now))
}

// What Approvals lists.
export query fills(user: User, db: State, now: Now, zone: ServerZone) -> List<SiteSummary> {
  claim succeeds and every shown in result { is_marked_truly(shown, db, today_in(zone, now)) }
  claim succeeds and has_each_outgrown(result, db, user, today_in(zone, now))

  review_queue.current_fills(db, user, today_in(zone, now))
}

pub fn on_board(db: State, user: User, today: Date) -> List<SiteSummary> {
  claim every shown in result { is_marked_truly(shown, db, today) }
  claim every shown in result { offers_review(shown, db, user) }
  claim every id, _ in access.sites_on_board(db, user, today) {
    any shown in result { shown.id == id }
  }

  access.sites_on_board(db, user, today).map((id, site) => summary(db, user, id, site, today))
}

// Returns the new site's id.
export mutation post(
  user: User,
  edit db: State,
  edit tx: Tx,
  now: Now,
  zone: ServerZone,
  kind: Kind,
  posting: Posting,
) -> Text {
  claim if succeeds {
    db.sites.row(result) is some(site) and site.kind == kind and site.posting() == posting
  }

  access.check_may_post(user)
  check_last_day(posting.plan.last_day, today_in(zone, now))
  db.use_allowance(tx, zone)
  id = tx.new_id()
  db.sites.insert(id, Site(tx.user_id, kind, posting))
  id
}

export mutation update(
  user: User,
  edit db: State,
  edit tx: Tx,
  zone: ServerZone,
  id: Text,
  change: Edit<Posting>,
) -> Posting {
  claim if succeeds {
    (old db).sites.row(id) is some(was)
      and change.over(was.posting()) returns asked
      and db.sites.row(id)?.posting() == asked
  }

  site = access.own_site(db, user, id)
  today = db.stamp_today(tx, zone)
  saved = site.posting()
  posting = change.over(saved)
  Posting { name, location, soil, notes, plan } = posting
  if db.is_pinned(id) and (location != site.location or soil != site.soil) {
    fail calls.invalid("The location and soil class can't be changed after a review or an offer.")
  }

  if plan.last_day != saved.plan.last_day { check_last_day(plan.last_day, today) }
  diary = site.diary.with_plan(plan, today, emptied_days(db, site)) catch excess {
    fail too_low(excess)
  }

  db.sites.put(id, Site { ..site, name, location, soil, notes, diary })
  posting
}

// The days on which one of the site's deals began with loads, and has recorded none.
fn emptied_days(db: State, site: Site) -> Set<Date> {
  var days = Set<Date>()
  for deal_id, _ in site.diary.bookings {
    revision = db.deals.get(deal_id)?.revision else continue
    for day, _ in revision.agreed {
      if not revision.loads.has(day) { days.add(day) }
    }
  }

  days
}

export mutation set_day_limit(
  user: User,
  edit db: State,
  edit tx: Tx,
  zone: ServerZone,
  id: Text,
  day: Date,
  change: Edit<DayLimit>,
) -> DayLimit {
  claim if succeeds {
    (old db).sites.row(id) is some(was)
      and change.over(was.diary.limits.on(day)) returns asked
      and db.sites.row(id)?.diary.limits.on(day) == asked
  }

  site = access.own_site(db, user, id)
  plan = site.diary.limits.plan
  if day <= db.stamp_today(tx, zone) {
    fail calls.invalid("Today and earlier days can't be changed.")
  }

  if day < plan.first_day or day > plan.last_day {
    fail calls.invalid("That day is outside the site's working dates.")
  }

  limit = change.over(site.diary.limits.on(day))
  diary = site.diary.with_day_limit(day, limit) catch excess { fail too_low(excess) }
  db.sites.put(id, Site { ..site, diary })
  limit
}

// Makes or undoes the caller's take-down. The other kind may still keep the site off the board.
// This call is older than holds, so its `is_listed` alone can also mean that a hold is lifted.
export mutation set_listed(
  user: User,
  edit db: State,
  id: Text,
  seen: Seen<TakeDown>,
  is_listed: Bool,
) {
  // The store's rules say who may change each take-down, and doing nothing would keep them.
  claim if (old db).sites.row(id) is some(was) {
    if seen.value is :own and was.manager_id == user.id {
      succeeds and db.sites.row(id)?.is_listed == is_listed
    } else if seen.value is :hold
        and was.manager_id != user.id
        and user.role >= Role.consultant.rank() {
      succeeds and db.sites.row(id)?.is_held == (not is_listed)
    } else {
      fails
    }
  }

  (site, take_down) = access.site_to_take_down(db, user, id)
  seen.check_unchanged(
    take_down,
    message: "This site has changed hands since you saw it. Have another look.",
  )
  db.sites.put(id, match take_down {
    :own => Site { ..site, is_listed }
    :hold => Site { ..site, is_held: not is_listed }
  })
}

fn too_low(excess: Excess) -> calls.CallError {
  (booked, when) = match excess {
    :on_day(day, booked) => (booked, "for {words.day_name(day)}")
    :in_all(booked) => (booked, Text("in all"))
  }

  calls.invalid("That leaves too little room for the {words.loads(booked)} agreed {when}.")
}

fn check_last_day(last_day: Date, today: Date) {
  if last_day <= today {
    fail calls.invalid("The last day has to be tomorrow or later.", field: "plan.last_day")
  }
}
