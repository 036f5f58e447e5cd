// Who may see and do what. Queries and mutations get their rows from these functions, and don't
// test the user themselves.
import calls
import server/backend { User }
import ./roles { Role }
import ./site { Site }
import ./state { State }

// An admin is a consultant too.
pub fn is_consultant(user: User) -> Bool { user.role >= Role.consultant.rank() }

// ## Sites
// Everyone who is signed in may see every site.

pub fn sites(db: State, _user: User) -> Map<Text, Site> { db.sites.all().to_map() }

pub fn site(db: State, _user: User, id: Str) -> Site {
  db.sites.get(id) else fail calls.not_found("There's no such site.")
}

pub fn manages(user: User, site: Site) -> Bool { site.manager_id == user.id }

pub fn check_may_post(user: User) {
  if is_consultant(user) {
    fail calls.forbidden("Consultants review sites, so they can't post their own.")
  }
}
