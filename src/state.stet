// What the server saves, and the rules that it follows. Rows are held in memory, and each change is
// synced to a log on disk before the reply is sent.
import server/members
import server/saved_state
import server/store
import ../share/posting { Note }
import ../share/soil { Soil }
import ./roles { Role }
import ./site { Site }

// A form shows the message that follows each `where`.
pub type UserName = Text
  where not it.is_blank() and it.char_count() <= 100, "Enter a name of up to 100 characters."

// The soil classes that a fill may take. A fill that has no Approval may take none.
pub data Approval { soils: List<Soil>, note: Note, consultant_id: Text, at: Moment }

pub type State {
  // By user id. Show these to others, and not email addresses.
  pub names: store.Table<Text, UserName> = store.Table(),
  pub sites: store.Table<Text, Site> = store.Table(),          // by id
  pub approvals: store.Table<Text, Approval> = store.Table(),  // by the fill's id
}

pub State is store.Tables

pub fn State.approved_for(self, fill_id: Str) -> List<Soil> {
  claim if @approvals.row(fill_id) is some(approval) {
    result == approval.soils
  } else {
    result.is_empty()
  }

  approval = @approvals.get(fill_id) else return []
  approval.soils
}

// Whether someone has acted on what the site says of its location and soil.
pub fn State.is_pinned(self, site_id: Str) -> Bool { @approvals.has(site_id) }

pub const database = saved_state.Database<State>.new()

// Users sign in with an email address that they've shown is theirs. Their session is in a cookie.
pub const store_options: saved_state.Options = saved_state.Options {
  members: members.Options {
    token_transport: :cookie,
    names: :confirmed_emails,
    // So that an admin who leaves can be removed by another. Any admin can then demote or disable
    // the rest.
    top_role: Role.admin.rank(),
  },
}

pub State is saved_state.Stored {
  keeps_members = true
  keeps_jobs = true
  staff_role = Role.consultant.rank()  // The lowest rank for an export that takes `Staff`.

  // This runs after every change, whichever mutation made it. If a rule is broken, nothing is
  // saved. state.tests breaks each of them on purpose.
  fn rules(before: State, after: State, edit tx: saved_state.Tx) {
    State { names, sites, approvals } = after
    is_consultant = tx.role >= Role.consultant.rank()

    only_own_name = names.all_changes(before.names, (member_id, _, _) => member_id == tx.user_id)
    tx.guard_rule("only a consultant can set someone else's name", only_own_name or is_consultant)

    keeps_identity = sites.all_changes(before.sites, (_, old_site, new_site) => {
      site = new_site else return false
      was = old_site else return true
      site.manager_id == was.manager_id and site.kind == was.kind
    })

    kept_identity = tx.keeps_rule("a site keeps its manager and its kind", keeps_identity)
    proved require kept_identity

    only_own_sites = sites.all_changes(before.sites, (_, old_site, new_site) => {
      site = new_site else return true
      if site.manager_id == tx.user_id { return true }
      was = old_site else return false
      says_the_same(was, site)
        and (site.is_listed == was.is_listed or (is_consultant and not site.is_listed))
    })

    kept_own_sites = tx.keeps_rule("only its manager can post or edit a site", only_own_sites)
    proved require kept_own_sites

    only_consultants = approvals.all_changes(before.approvals, (site_id, _, _) => {
      is_consultant and sites.get(site_id) is some(site) and site.manager_id != tx.user_id
    })

    kept_approvals = tx.keeps_rule(
      "only a consultant can change an approval, and not for their own site",
      only_consultants,
    )
    proved require kept_approvals

    stays_put = sites.all_changes(before.sites, (id, old_site, new_site) => {
      (some(was), some(site)) = (old_site, new_site) else return true
      not before.is_pinned(id) or (site.location == was.location and site.soil == was.soil)
    })

    kept_in_place =
      tx.keeps_rule("a site that others rely on keeps its location and soil", stays_put)
    proved require kept_in_place
  }
}

// This leaves out the bookings, which the other side of a deal changes too.
fn says_the_same(a: Site, b: Site) -> Bool {
  a.posting() == b.posting() and a.diary.limits == b.diary.limits
}
