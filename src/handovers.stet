// A consultant hands a site to another manager. Deals, offers and changes belong to sites, so they
// go with it.
import calls { Seen }
import server/backend { Tx, User }
import server/members { Member }
import ./access
import ./account
import ./notices
import ./roles { Role }
import ./site { FormerManager, Site }
import ./state { State }

// Who had a site when the consultant decided. If it has changed hands since, they're asked again.
pub data Tenure { key site_id: Text, manager_id: Text }

export mutation hand_over(
  user: User,
  edit db: State,
  edit tx: Tx,
  seen: Seen<Tenure>,
  manager_id: Text,
) {
  // The store's rules say what a handover mustn't do, and refusing every one would keep them.
  claim succeeds
    == ((old tx.members.get(manager_id)) is some(member)
      and (member.role < Role.consultant.rank() and not member.invited and not member.disabled)
      and may_go_to(old db, user, seen.value, manager_id))

  claim if succeeds {
    (old db).sites.row(seen.value.site_id) is some(was)
      and identical(db.sites.row(seen.value.site_id), some(Site { ..was, manager_id }))
  }

  claim db.sites.differs_only_at((old db).sites, seen.value.site_id)
  claim identical(db, State { ..old db, sites: db.sites, former_managers: db.former_managers })

  site_id = seen.value.site_id
  site = access.site_to_hand_over(db, user, site_id)
  seen.check_unchanged(
    Tenure { site_id, manager_id: site.manager_id },
    message: "This site has changed hands since you saw it. Have another look.",
  )

  if manager_id == user.id { fail refusal("You can't hand a site to yourself.") }
  member = tx.members.get(manager_id) else fail refusal("There's no such person.")
  name = account.name_of(db, manager_id)
  if manager_id == site.manager_id { fail refusal("{name} already manages this site.") }
  check_may_manage(member, name)
  if partner_site(db, site_id, manager_id) is some(partner) {
    fail refusal(
      "{name} manages {partner.name}, which has a deal or an open offer with this site. Nobody can be on both sides of one."
    )
  }

  place = db.former_managers.count_under(site_id)
  db.former_managers.insert((site_id, place), FormerManager { user_id: site.manager_id })
  db.sites.put(site_id, Site { ..site, manager_id })
  notices.tell_of_handover(edit tx, site_id, site, manager_id)
}

spec fn may_go_to(db: State, user: User, seen: Tenure, manager_id: Str) -> Bool {
  site = db.sites.row(seen.site_id) else return false
  (user.role >= Role.consultant.rank() and site.manager_id != user.id and manager_id != user.id)
    and (site.manager_id == seen.manager_id and site.manager_id != manager_id)
    and every id: Text { not is_partner_in(db, id, seen.site_id, manager_id) }
}

spec fn is_partner_in(db: State, deal_id: Str, site_id: Str, manager_id: Str) -> Bool {
  deal = db.deals.row(deal_id) else return false
  deal.status is :open | :agreed | :called_off(_) | :stopped(_)
    and ((deal.dig_id == site_id and db.sites.row(deal.fill_id)?.manager_id == manager_id)
      or (deal.fill_id == site_id and db.sites.row(deal.dig_id)?.manager_id == manager_id))
}

fn check_may_manage(member: Member, name: Str) {
  if member.role >= Role.consultant.rank() {
    fail refusal("{name} is a consultant, and only a site manager can take a site over.")
  }

  if member.invited { fail refusal("{name} hasn't accepted their invitation yet.") }
  if member.disabled { fail refusal("{name}'s account is disabled.") }
}

// One of this manager's sites that has an open offer or a deal with the given site. A deal that has
// ended still counts, since it takes two managers to correct its figures.
fn partner_site(db: State, site_id: Str, manager_id: Str) -> Site? {
  claim (result is none) == every id: Text { not is_partner_in(db, id, site_id, manager_id) }

  ids = db.deals.all_with_key(it => it.site, site_id).keys()
  for done, deal_id in ids {
    invariant every at in 0..done { not is_partner_in(db, ids[at], site_id, manager_id) }

    deal = db.deals.get(deal_id) else panic("the index has just listed it")
    if deal.status is :declined | :withdrawn | :lapsed { continue }
    other = db.saved_site(if deal.dig_id == site_id { deal.fill_id } else { deal.dig_id })
    if other.manager_id == manager_id { return other }
  }

  none
}

fn refusal(reason: Str) -> calls.CallError { calls.invalid(reason, field: "manager_id") }
