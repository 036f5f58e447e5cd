// Who may see and do what. Queries and mutations get their rows from these functions, and don't
// test the user themselves.
import calls
import time { Date }
import server/backend { Tx, User }
import server/private_rows
import ../share/posting { Kind }
import ./deal { Deal }
import ./pair { Pair }
import ./roles { Role }
import ./site { Site, TakeDown }
import ./state { Approval, State }
import ./thread { Entry, Managers }

// An admin is a consultant too.
pub fn is_consultant(user: User) -> Bool { user.role >= Role.consultant.rank() }

// ## Sites
// Everyone who is signed in may see every site.

// Those that nobody has taken down, and whose last day is still to come.
pub fn sites_on_board(db: State, _user: User, today: Date) -> Map<Text, Site> {
  claim every id, site in result { identical(db.sites.row(id), some(site)) }

  // The claims on matches would hold of an empty board. This is only tested, since the prover
  // can't follow a walk that's narrowed by a date.
  tested claim every id: Text {
    result.has(id)
      == (db.sites.row(id) is some(saved)
        and saved.is_listed
        and not saved.is_held
        and saved.diary.limits.plan.last_day > today)
  }

  db.sites.all_by(it => it.on_board_until).after(today).to_map()
}

// The fills that are taken down, but may have loads to come. It has ids, since their diaries might
// not all fit in memory.
pub fn taken_down_fill_ids(db: State, _user: User, today: Date) -> List<Text> {
  tested claim every id: Text {
    if db.sites.row(id) is some(saved)
        and (saved.kind is :fill and (not saved.is_listed or saved.is_held))
        and saved.diary.has_loads_after(today) {
      result.has(id)
    }
  }

  db.sites.all_by(it => it.taken_down_fill_until).after(today).keys()
}

pub fn own_sites(db: State, user: User) -> Map<Text, Site> {
  db.sites.all_with_key(it => it.manager, user.id).to_map()
}

// Only consultants get this list. It has ids, since a flood's sites wouldn't all fit in memory.
pub fn held_site_ids(db: State, user: User) -> List<Text> {
  if not is_consultant(user) { return [] }
  db.sites.all_by(it => it.held_by_manager).keys()
}

pub fn site(db: State, _user: User, id: Str) -> Site {
  db.sites.get(id) else fail calls.not_found("There's no such site.")
}

pub fn manages(user: User, site: Site) -> Bool { site.manager_id == user.id }

pub fn check_may_post(user: User) {
  if is_consultant(user) {
    fail calls.forbidden("Consultants review sites, so they can't post their own.")
  }
}

pub fn own_site(db: State, user: User, id: Str) -> Site {
  found = site(db, user, id)
  if not manages(user, found) { fail calls.forbidden("Only the site's manager can do that.") }
  found
}

// Which of a site's two take-downs this person may make and undo, if either. Someone who manages
// the site only has their own, whatever their role.
pub fn take_down_for(user: User, site: Site) -> TakeDown? {
  if manages(user, site) { return :own }
  if is_consultant(user) { return :hold }
  none
}

pub fn site_to_take_down(db: State, user: User, id: Str) -> (Site, TakeDown) {
  found = site(db, user, id)
  take_down = take_down_for(user, found)
    else fail calls.forbidden("Only the site's manager or a consultant can do that.")
  (found, take_down)
}

pub fn may_hand_over(user: User, site: Site) -> Bool {
  is_consultant(user) and not manages(user, site)
}

pub fn site_to_hand_over(db: State, user: User, id: Str) -> Site {
  found = site(db, user, id)
  if not may_hand_over(user, found) {
    fail calls.forbidden("Only a consultant who doesn't manage the site can hand it over.")
  }

  found
}

// ## Pairs of sites

pub fn pair(db: State, user: User, dig_id: Str, fill_id: Str) -> Pair {
  (dig, fill) = (site(db, user, dig_id), site(db, user, fill_id))
  if dig.kind is not :dig or fill.kind is not :fill {
    fail calls.invalid("Soil can only go from a site that has it to one that needs it.")
  }

  Pair { dig_id, dig, fill_id, fill, approved: db.approved_for(fill_id) }
}

// Which of the two sites someone manages.
pub fn side_of(user_id: Str, sites: Pair) -> Kind? {
  if sites.dig.manager_id == user_id { return :dig }
  if sites.fill.manager_id == user_id { return :fill }
  none
}

pub fn own_side(tx: Tx, sites: Pair) -> Kind {
  side_of(tx.user_id, sites) else fail calls.forbidden("Only the two sites' managers can do that.")
}

// ## Deals
// A deal and its open change are seen by its two managers and by consultants. Nobody else can tell
// that they exist.

pub fn deal(db: State, user: User, id: Str) -> (Deal, Pair) {
  found = db.deals.get(id) else fail no_such_deal()
  parties = pair(db, user, found.dig_id, found.fill_id)
  if not may_see_deals(user, parties) { fail no_such_deal() }
  (found, parties)
}

// A consultant gets every deal, and a manager gets their own.
pub fn deals(db: State, user: User) -> Map<Text, Deal> {
  claim if user.role < Role.consultant.rank() {
    every _, listed in result { is_manager_in(listed, db, user) }
  }

  if is_consultant(user) { return db.deals.all().to_map() }
  own_deals(db, user)
}

pub fn own_deals(db: State, user: User) -> Map<Text, Deal> {
  claim every _, listed in result { is_manager_in(listed, db, user) }

  var found = Map<Text, Deal>()
  for site_id in db.sites.all_with_key(it => it.manager, user.id).keys() {
    for row in db.deals.all_with_key(it => it.site, site_id) { found[row.key()] = row.value() }
  }

  found
}

pub fn open_deal_id(db: State, user: User, parties: Pair) -> Text? {
  if not may_see_deals(user, parties) { return none }
  db.deals.find(it => it.open_pair, (parties.dig_id, parties.fill_id))?.0
}

pub type Proposal = offer | change

// Only the other site's manager may accept a deal's open offer or change, and not if they made it.
// `side` is whose proposal it is.
pub fn check_may_accept(
  db: State,
  tx: Tx,
  deal_id: Str,
  parties: Pair,
  proposal: Proposal,
  side: Kind,
) {
  if parties.site(side).manager_id == tx.user_id {
    fail calls.forbidden("The other manager has to accept your {proposal.name}.")
  }

  if self_dealing(db, tx.user_id, deal_id, parties, side) is some(reason) {
    fail calls.forbidden(reason)
  }
}

// Whoever made an open offer or change may since have been given the site that has to answer it.
// Returns why they can't accept it, if this is that person, which their screen shows too.
pub fn self_dealing(db: State, user_id: Str, deal_id: Str, parties: Pair, side: Kind) -> Text? {
  if parties.site_facing(side).manager_id != user_id or proposer_of(db, deal_id) != user_id {
    return none
  }

  "You made it yourself, while you managed {parties.site(side).name}, and a deal takes two people. You can counter or decline it."
}

// Who made a deal's latest offer or change, and so the one that's open. The thread has that, and
// nothing else in it leaves this function.
pub fn proposer_of(db: State, deal_id: Str) -> Text? {
  spec size = db.threads.count_in(:under(deal_id))
  claim if size > 0 and proposer_at(db, deal_id, size - 1) is some(last) { result == last }

  // No number of later messages hides it.
  claim every place in 0..size {
    if proposer_at(db, deal_id, place) is some(maker)
        and every later in place + 1..size { proposer_at(db, deal_id, later) is none } {
      result == maker
    }
  }

  // It gives nothing else. privacy.stet goes on from here to prove that it gives away no words.
  claim if every place in 0..size { proposer_at(db, deal_id, place) is none } { result is none }

  count = db.threads.count_under(deal_id)
  for place in reverse 0..count {
    invariant every later in place..count { proposer_at(db, deal_id, later) is none }

    if proposer_at(db, deal_id, place) is some(user_id) { return user_id }
  }

  none
}

fn proposer_at(db: State, deal_id: Str, place: Int) -> Text? {
  stored = try db.threads.get((deal_id, place))
  entry = try stored.read(private_rows.read_as(deal_id))
  if entry.event is :offered(_, _) | :proposed_change(_, _) { entry.author_id } else { none }
}

// This is the only function that gives out a thread's entries, as main.stet claims.
pub fn thread_of(db: State, user: User, deal_id: Str) -> List<Entry> {
  claim if succeeds and not result.is_empty() {
    db.deals.row(deal_id) is some(saved) and is_manager_in(saved, db, user)
  }

  // For anyone else it doesn't even look, so no refusal can quote a message either.
  claim before private_rows.read_as(owner) {
    db.deals.row(owner) is some(saved) and is_manager_in(saved, db, user)
  }

  (_, parties) = deal(db, user, deal_id)
  if side_of(user.id, parties) is none { return [] }
  reader = private_rows.read_as(deal_id)
  db.threads.all().under(deal_id).values().filter_map(stored => copy stored.read(reader))
}

// A message stays with the two who were the managers when it was written.
pub fn may_read_words(user: User, between: Managers) -> Bool { between.has(user.id) }

spec fn is_manager_in(saved: Deal, db: State, user: User) -> Bool {
  db.sites.row(saved.dig_id)?.manager_id == user.id
    or db.sites.row(saved.fill_id)?.manager_id == user.id
}

fn may_see_deals(user: User, parties: Pair) -> Bool {
  side_of(user.id, parties) is not none or is_consultant(user)
}

fn no_such_deal() -> calls.CallError { calls.not_found("There's no such deal.") }

// ## Approvals
// Everyone who is signed in may see every approval.

pub fn approval(db: State, _user: User, site_id: Str) -> Approval? { db.approvals.get(site_id) }

pub spec fn may_review_fills(db: State, user: User) -> Bool {
  user.role >= Role.consultant.rank()
    and (every id: Text { db.sites.row(id)?.manager_id != user.id })
    and every key: (Text, Int) { db.former_managers.row(key)?.user_id != user.id }
}

// Returns why someone can't review this site, or none if they can.
pub fn review_refusal(db: State, user_id: Str, rank: Int, site: Site) -> Text? {
  if rank < Role.consultant.rank() { return "Only a consultant can change an approval." }
  if site.kind is :dig { return "Only a site that receives soil has an approval." }
  if site.manager_id == user_id {
    return "You manage this site, so another consultant has to review it."
  }

  conflict_of_interest(db, user_id)
}

// A manager who is made a consultant could approve their own soil, or stop a rival's deals.
// Handing their sites over doesn't end that.
pub fn conflict_of_interest(db: State, user_id: Str) -> Text? {
  if db.manages_a_site(user_id) {
    return "You manage a site, so other consultants have to do the reviews."
  }

  if not db.is_former_manager(user_id) { return none }
  "You have managed a site, so other consultants have to do the reviews."
}

pub fn site_to_review(db: State, tx: Tx, id: Str) -> Site {
  found = db.sites.get(id) else fail calls.not_found("There's no such site.")
  if review_refusal(db, tx.user_id, tx.role, found) is some(reason) { fail calls.forbidden(reason) }
  found
}
