// The tests behind `State.rules`. Each looks at the rows that a change has added, edited or
// removed.
import ./roles { Role }
import ./site { Site }
import ./state { State }

// Who a change is made for.
pub data Author { id: Text, rank: Int }

fn Author.is_consultant(self) -> Bool { @rank >= Role.consultant.rank() }

pub fn only_own_name(before: State, after: State, author: Author) -> Bool {
  author.is_consultant() or after.names.all_changes(before.names, (id, _, _) => id == author.id)
}

// ## Sites

pub fn sites_keep_identity(before: State, after: State) -> Bool {
  after.sites.all_changes(before.sites, (_, old_site, new_site) => {
    site = new_site else return false
    was = old_site else return true
    site.manager_id == was.manager_id and site.kind == was.kind
  })
}

pub fn only_own_sites(before: State, after: State, author: Author) -> Bool {
  after.sites.all_changes(before.sites, (_, old_site, new_site) => {
    site = new_site else return true
    if site.manager_id == author.id { return true }
    was = old_site else return false
    is_taken_down = author.is_consultant() and not site.is_listed
    says_the_same(was, site) and (site.is_listed == was.is_listed or is_taken_down)
  })
}

// This leaves out the bookings, which the other side of a deal changes too.
fn says_the_same(a: Site, b: Site) -> Bool {
  a.posting() == b.posting() and a.diary.limits == b.diary.limits
}

pub fn pinned_sites_stay_put(before: State, after: State) -> Bool {
  after.sites.all_changes(before.sites, (id, old_site, new_site) => {
    (some(was), some(site)) = (old_site, new_site) else return true
    not before.is_pinned(id) or (site.location == was.location and site.soil == was.soil)
  })
}

// ## Approvals

pub fn only_consultants_approve(before: State, after: State, author: Author) -> Bool {
  after.approvals.all_changes(before.approvals, (site_id, _, _) => {
    author.is_consultant()
      and after.sites.get(site_id) is some(site)
      and site.manager_id != author.id
  })
}
