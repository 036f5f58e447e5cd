// A consultant hands a site to another manager. Deals, offers and changes belong to sites, so they
// go with it.
import calls { Seen }
import server/backend { Tx, User }
import server/members { Member }
import ./access
import ./account
import ./notices
import ./roles { Role }
import ./site { FormerManager, Site }
import ./state { State }

// Who had a site when the consultant decided. If it has changed hands since, they're asked again.
pub data Tenure { key site_id: Text, manager_id: Text }

export mutation hand_over(
  user: User,
  edit db: State,
  edit tx: Tx,
  seen: Seen<Tenure>,
  manager_id: Text,
) {
  site_id = seen.value.site_id
  site = access.site_to_hand_over(db, user, site_id)
  seen.check_unchanged(
    Tenure { site_id, manager_id: site.manager_id },
    message: "This site has changed hands since you saw it. Have another look.",
  )

  member = tx.members.get(manager_id) else fail refusal("There's no such person.")
  name = account.name_of(db, manager_id)
  if manager_id == site.manager_id { fail refusal("{name} already manages this site.") }
  check_may_manage(member, name)
  if partner_site(db, site_id, manager_id) is some(partner) {
    fail refusal(
      "{name} manages {partner.name}, which has a deal or an open offer with this site. Nobody can be on both sides of one."
    )
  }

  place = db.former_managers.count_under(site_id)
  db.former_managers.insert((site_id, place), FormerManager { user_id: site.manager_id })
  db.sites.put(site_id, Site { ..site, manager_id })
  notices.tell_of_handover(edit tx, site_id, site, manager_id)
}

fn check_may_manage(member: Member, name: Str) {
  if member.role >= Role.consultant.rank() {
    fail refusal("{name} is a consultant, and only a site manager can take a site over.")
  }

  if member.invited { fail refusal("{name} hasn't accepted their invitation yet.") }
  if member.disabled { fail refusal("{name}'s account is disabled.") }
}

// One of this manager's sites that has an open offer or a deal with the given site. A deal that has
// ended still counts, since it takes two managers to correct its figures.
fn partner_site(db: State, site_id: Str, manager_id: Str) -> Site? {
  for deal_id in db.deals.all_with_key(it => it.site, site_id).keys() {
    deal = db.deals.get(deal_id) else panic("the index has just listed it")
    if deal.status is :declined | :withdrawn | :lapsed { continue }
    other = db.saved_site(if deal.dig_id == site_id { deal.fill_id } else { deal.dig_id })
    if other.manager_id == manager_id { return other }
  }

  none
}

fn refusal(reason: Str) -> calls.CallError { calls.invalid(reason, field: "manager_id") }
