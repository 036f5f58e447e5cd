// Proves that replies don't depend on what their caller may not see. Nothing calls this code. Each
// function asks twice, and changes the secret in between. They don't ask access.stet who the caller
// is, or a mistake there would change the rule along with the code.
import server/backend { Now, ServerZone, User }
import server/private_rows { Private }
import server/store
import ./access
import ./deals
import ./roles { Role }
import ./state { State }
import ./thread { Entry }

type Outcome<T, E> = replied(T) | refused(E)

// A refusal could give a secret away too, so it's compared like any other reply.
fn outcome<T, E>(ask: fn() -> T fails E) -> Outcome<T, E> {
  :replied(ask() catch refusal { return :refused(refusal) })
}

fn manages_deal(db: State, user: User, deal_id: Str) -> Bool {
  deal = db.deals.get(deal_id) else return false
  db.sites.get(deal.dig_id)?.manager_id == user.id
    or db.sites.get(deal.fill_id)?.manager_id == user.id
}

// This includes consultants and admins.
pub fn only_its_managers_learn_of_a_thread(
  edit db: State,
  user: User,
  deal_id: Text,
  take other_threads: store.Table<(Text, Int), Private<Entry>>,
) -> ProofOnly<Bool> fails nothing {
  claim result

  if manages_deal(db, user, deal_id) { return proof_only(true) }
  before = outcome(() => thread.entries(user, db, deal_id))
  db.threads = other_threads
  after = outcome(() => thread.entries(user, db, deal_id))
  proof_only(identical(before, after))
}

pub fn another_managers_deal_looks_like_none(
  edit db: State,
  user: User,
  now: Now,
  zone: ServerZone,
  id: Text,
) -> ProofOnly<Bool> fails nothing {
  claim result

  if manages_deal(db, user, id) or user.role >= Role.consultant.rank() { return proof_only(true) }

  // The store's rules see to it that a deal is between a dig and a fill.
  deal = db.deals.get(id) else return proof_only(true)
  if db.sites.get(deal.dig_id)?.kind != :dig or db.sites.get(deal.fill_id)?.kind != :fill {
    return proof_only(true)
  }

  before = outcome(() => deals.one(user, db, now, zone, id))
  db.deals.remove(id)
  after = outcome(() => deals.one(user, db, now, zone, id))
  proof_only(identical(before, after))
}

// ## Who made a proposal
// Apart from `access.thread_of`, only `access.proposer_of` may look inside a thread.

// Two threads that differ only in what was written give the same answer.
pub proof fn the_proposer_gives_away_no_words(db: State, other: State, deal_id: Str, size: Int) {
  require db.threads.count_in(:under(deal_id)) == size
  require other.threads.count_in(:under(deal_id)) == size
  require has_the_same_moves(db, other, deal_id)
  claim access.proposer_of(db, deal_id) == access.proposer_of(other, deal_id)

  agree_from(db, other, deal_id, size, size)
}

// Goes back through the thread, to its latest proposal or its start.
proof fn agree_from(db: State, other: State, deal_id: Str, size: Int, place: Int) {
  require db.threads.count_in(:under(deal_id)) == size
  require other.threads.count_in(:under(deal_id)) == size
  require has_the_same_moves(db, other, deal_id) and 0 <= place <= size
  require every later in place..size { not is_proposal(entry_at(db, deal_id, later)) }
  claim access.proposer_of(db, deal_id) == access.proposer_of(other, deal_id)
  decreases place

  if place > 0 and not is_proposal(entry_at(db, deal_id, place - 1)) {
    agree_from(db, other, deal_id, size, place - 1)
  }
}

spec fn is_proposal(entry: Entry?) -> Bool {
  entry is some(saved) and saved.event is :offered(_, _) | :proposed_change(_, _)
}

spec fn has_the_same_moves(db: State, other: State, deal_id: Str) -> Bool {
  every place: Int {
    differ_only_in_words(entry_at(db, deal_id, place), entry_at(other, deal_id, place))
  }
}

spec fn entry_at(db: State, deal_id: Str, place: Int) -> Entry? {
  stored = try db.threads.row((deal_id, place))
  try stored.read(private_rows.read_as(deal_id))
}

spec fn differ_only_in_words(one: Entry?, two: Entry?) -> Bool {
  (some(a), some(b)) = (one, two) else return one is none and two is none
  identical(b, Entry { ..a, event: b.event }) and match (a.event, b.event) {
    (:wrote(_), :wrote(_)) | (:called_off(_), :called_off(_)) => true
    else => a.event == b.event
  }
}
