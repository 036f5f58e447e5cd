// Proves that replies don't depend on what their caller may not see. Nothing calls this code. Each
// function asks twice, and changes the secret in between. They don't ask access.stet who the caller
// is, or a mistake there would change the rule along with the code.
import server/backend { Now, ServerZone, User }
import server/private_rows { Private }
import server/store
import ./deals
import ./roles { Role }
import ./state { State }
import ./thread { Entry }

type Outcome<T, E> = replied(T) | refused(E)

// A refusal could give a secret away too, so it's compared like any other reply.
fn outcome<T, E>(ask: fn() -> T fails E) -> Outcome<T, E> {
  :replied(ask() catch refusal { return :refused(refusal) })
}

fn manages_deal(db: State, user: User, deal_id: Str) -> Bool {
  deal = db.deals.get(deal_id) else return false
  db.sites.get(deal.dig_id)?.manager_id == user.id
    or db.sites.get(deal.fill_id)?.manager_id == user.id
}

// This includes consultants and admins.
pub fn only_its_managers_learn_of_a_thread(
  edit db: State,
  user: User,
  deal_id: Text,
  take other_threads: store.Table<(Text, Int), Private<Entry>>,
) -> ProofOnly<Bool> fails nothing {
  claim result

  if manages_deal(db, user, deal_id) { return proof_only(true) }
  before = outcome(() => thread.entries(user, db, deal_id))
  db.threads = other_threads
  after = outcome(() => thread.entries(user, db, deal_id))
  proof_only(identical(before, after))
}

pub fn another_managers_deal_looks_like_none(
  edit db: State,
  user: User,
  now: Now,
  zone: ServerZone,
  id: Text,
) -> ProofOnly<Bool> fails nothing {
  claim result

  if manages_deal(db, user, id) or user.role >= Role.consultant.rank() { return proof_only(true) }

  // The store's rules see to it that a deal is between a dig and a fill.
  deal = db.deals.get(id) else return proof_only(true)
  if db.sites.get(deal.dig_id)?.kind != :dig or db.sites.get(deal.fill_id)?.kind != :fill {
    return proof_only(true)
  }

  before = outcome(() => deals.one(user, db, now, zone, id))
  db.deals.remove(id)
  after = outcome(() => deals.one(user, db, now, zone, id))
  proof_only(identical(before, after))
}
