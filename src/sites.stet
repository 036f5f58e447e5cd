// Posting sites, and the board that lists them.
import calls
import time { Date }
import server/backend { Now, ServerZone, Tx, User }
import ../share/plan { DayLimit }
import ../share/posting { Kind, Posting }
import ./access
import ./account
import ./site { Site }
import ./state { State }
import ./today { today_in }

pub data SiteSummary {
  key id: Text,
  kind: Kind,
  posting: Posting,
  manager: Text,
  is_mine: Bool,
  booked: Int,
  left: Int,
}

pub fn summary(db: State, user: User, id: Str, site: Site) -> SiteSummary {
  SiteSummary {
    id,
    kind: site.kind,
    posting: site.posting(),
    manager: account.name_of(db, site.manager_id),
    is_mine: access.manages(user, site),
    booked: site.diary.booked_in_all(),
    left: site.diary.left(),
  }
}

pub data SiteDay { key day: Date, limit: DayLimit, booked: Int }

pub fn site_day(site: Site, day: Date) -> SiteDay {
  SiteDay { day, limit: site.diary.limits.on(day), booked: site.diary.booked_on(day) }
}

// `movable` is how many of the loads that are left would fit in the days that are left.
pub data SiteDetail { site: SiteSummary, today: Date, days: List<SiteDay>, movable: Int }

export query one(user: User, db: State, now: Now, zone: ServerZone, id: Text) -> SiteDetail {
  (site, today) = (access.site(db, user, id), today_in(zone, now))
  SiteDetail {
    site: summary(db, user, id, site),
    today,
    days: site.diary.limits.plan.days().map(day => site_day(site, day)),
    movable: site.diary.room(today).most(),
  }
}

export query board(user: User, db: State) -> List<SiteSummary> {
  access.sites(db, user).map((id, site) => summary(db, user, id, site))
}

// Returns the new site's id.
export mutation post(
  user: User,
  edit db: State,
  edit tx: Tx,
  now: Now,
  zone: ServerZone,
  kind: Kind,
  posting: Posting,
) -> Text {
  access.check_may_post(user)
  check_last_day(posting.plan.last_day, today_in(zone, now))
  id = tx.new_id()
  db.sites.insert(id, Site(tx.user_id, kind, posting))
  id
}

fn check_last_day(last_day: Date, today: Date) {
  if last_day <= today {
    fail calls.invalid("The last day has to be tomorrow or later.", field: "plan.last_day")
  }
}
