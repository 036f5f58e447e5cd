// Posting sites, and the board that lists them.
import calls
import time { Date }
import server/backend { Now, ServerZone, Tx, User }
import ../share/posting { Kind, Posting }
import ./access
import ./account
import ./site { Site }
import ./state { State }
import ./today { today_in }

pub data SiteSummary { key id: Text, kind: Kind, posting: Posting, manager: Text, is_mine: Bool }

pub fn summary(db: State, user: User, id: Str, site: Site) -> SiteSummary {
  SiteSummary {
    id,
    kind: site.kind,
    posting: site.posting(),
    manager: account.name_of(db, site.manager_id),
    is_mine: access.manages(user, site),
  }
}

export query board(user: User, db: State) -> List<SiteSummary> {
  access.sites(db, user).map((id, site) => summary(db, user, id, site))
}

// Returns the new site's id.
export mutation post(
  user: User,
  edit db: State,
  edit tx: Tx,
  now: Now,
  zone: ServerZone,
  kind: Kind,
  posting: Posting,
) -> Text {
  access.check_may_post(user)
  check_last_day(posting.plan.last_day, today_in(zone, now))
  id = tx.new_id()
  db.sites.insert(id, Site(tx.user_id, kind, posting))
  id
}

fn check_last_day(last_day: Date, today: Date) {
  if last_day <= today {
    fail calls.invalid("The last day has to be tomorrow or later.", field: "plan.last_day")
  }
}
