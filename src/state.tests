// These tests break each rule on purpose. The mutations never do, so nothing else would notice if
// one were weakened or removed.
import zone { Zone }
import ../share/posting { Posting }
import ../share/room { Terms }
import ./deal { Offer, Revision, Status }
import ./diary { Diary }
import ./examples { basin, figures_for, in_march, levee, march, terms_for }

// Ann manages the dig "basin", and Bo the fill "levee", which may take clay. Ann has offered Bo 5
// loads.
fn sample_state() -> State {
  var sample = State {}
  sample.sites.insert("basin", Site("ann", :dig, basin()))
  sample.sites.insert("levee", Site("bo", :fill, levee()))
  sample.approvals.insert("levee", approval_of([:clay]))
  sample.deals.insert("offer", Deal { dig_id: "basin", fill_id: "levee", offer: anns_offer(5) })
  note_proposal(edit sample, "offer", "ann")
  sample
}

fn note_proposal(edit db: State, deal_id: Str, author_id: Str) {
  entry = Entry { author_id, at: Moment.epoch(), event: :offered(5, 5) }
  db.threads.insert((deal_id, db.threads.count_under(deal_id)), Private(deal_id, entry))
}

fn anns_offer(loads: Int) -> Offer {
  Offer { side: :dig, terms: terms_for(loads), schedule: in_march([(8, loads)]) }
}

// Returns the name of the rule that stops this edit, or none if it's allowed. Eve is a consultant,
// and it's March 1.
fn broken_by(user_id: Str, make_edit: fn(edit State)) -> Text? {
  broken_after(sample_state(), user_id, make_edit)
}

fn broken_after(before: State, user_id: Str, make_edit: fn(edit State)) -> Text? {
  broken_on(1, before, user_id, make_edit)
}

fn broken_on(day: Int, before: State, user_id: Str, make_edit: fn(edit State)) -> Text? {
  role = if user_id == "eve" { Role.consultant } else { Role.manager }
  var after = copy before, tx = saved_state.fake_tx(user_id, march(day).start_of_day(), role.rank())
  _ = after.stamp_today(tx, Zone.new_utc())
  after.tallies.put(user_id, Tally { day: march(day), count: 1 })
  make_edit(edit after)
  saved_state.run_rules(before, after, edit tx)
  tx.broken_rule.map(rule => "{rule.text()}")
}

fn edit_basin(edit db: State, make_edit: fn(edit Site)) {
  expect db.sites.update("basin", make_edit)
}

test "only a consultant can set someone else's name" {
  expect broken_by(each("ann", "eve"), db => db.names.put("ann", "Ann")) is none
  expect broken_by("bo", db => db.names.put("ann", "Ann")) is not none
}

test "only its manager can post or edit a site" {
  rule = "only its manager can post or edit a site"
  expect broken_by("ann", db => edit_basin(edit db, site => { site.name = "Pond" })) is none
  expect broken_by(each("bo", "eve"), db => edit_basin(edit db, site => { site.name = "Pond" }))
    == rule
  expect broken_by("bo", db => db.sites.put("pond", Site("ann", :dig, basin()))) == rule
  expect broken_by("bo", db => edit_basin(edit db, site => {
    site.diary = site.diary.with_day_limit(march(4), 0)
  })) == rule
}

test "only its manager can take a site off the board without a hold, or undo that" {
  (user_id, is_listed) = (each("ann", "bo", "eve"), each(true, false))
  var before = sample_state()
  edit_basin(edit before, site => { site.is_listed = not is_listed })
  expect broken_after(before, user_id, db => edit_basin(edit db, site => {
    site.is_listed = is_listed
  })) == if user_id == "ann" { none } else { "only its manager can post or edit a site" }
}

test "only a consultant who doesn't manage a site can hold it, or lift its hold" {
  rule = "only a consultant who doesn't manage a site can hold it, or lift its hold"
  (user_id, manager_id, is_held) = (each("ann", "bo", "eve"), each("ann", "eve"), each(true, false))
  var before = sample_state()
  edit_basin(edit before, site => { (site.manager_id, site.is_held) = (manager_id, not is_held) })
  expect broken_after(before, user_id, db => edit_basin(edit db, site => {
    site.is_held = is_held
  })) == if user_id == "eve" and manager_id == "ann" { none } else { rule }
}

test "a site keeps its kind" {
  rule = "a site keeps its kind"
  expect broken_by("ann", db => edit_basin(edit db, site => { site.kind = :fill })) == rule
  expect broken_by("ann", db => db.sites.remove("basin")) == rule
}

fn approval_of(soils: List<Soil>) -> Approval {
  Approval {
    soils,
    note: "",
    consultant_id: "eve",
    at: Moment.epoch(),
    extent: levee().plan.extent(),
  }
}

test "only a consultant who has never managed a site can change an approval" {
  rule = "only a consultant who has never managed a site can change an approval"
  wider = approval_of([:clay, :silt])
  expect broken_by("eve", db => db.approvals.put("levee", wider)) is none
  expect broken_by(each("ann", "bo"), db => db.approvals.put("levee", wider)) == rule
  expect broken_by("bo", db => db.approvals.remove("levee")) == rule
  expect broken_by("eve", db => {
    db.sites.put("yard", Site("eve", :fill, levee()))
    db.approvals.put("yard", wider)
  }) == rule

  var promoted = sample_state()
  own = Site { ..Site("eve", each(:dig, :fill), basin()), is_listed: each(true, false) }
  promoted.sites.put("pond", own)
  expect broken_after(promoted, "eve", db => db.approvals.put("levee", wider)) == rule

  promoted.sites.put("pond", Site { ..own, manager_id: "dee" })
  promoted.former_managers.put(("pond", 0), FormerManager { user_id: "eve" })
  expect broken_after(promoted, "eve", db => db.approvals.put("levee", wider)) == rule
}

test "a review saves its fill's total and last day" {
  extent = each(
    none,
    some(Extent { total_loads: 81, last_day: march(19) }),
    some(Extent { total_loads: 80, last_day: march(22) }),
  )

  expect broken_by("eve", db => db.approvals.put("levee", Approval {
    ..approval_of([:clay]),
    extent,
  })) == "a review saves its fill's total and last day"
}

test "a site that others rely on keeps its location and soil" {
  expect broken_by("bo", db => {
    _ = db.sites.update("levee", site => { site.location = "Elsewhere" })
  }) == "a site that others rely on keeps its location and soil"

  expect broken_by("ann", db => edit_basin(edit db, site => { site.soil = :silt }))
    == "a site that others rely on keeps its location and soil"
}

fn edit_offer(edit db: State, make_edit: fn(edit Deal)) {
  expect db.deals.update("offer", make_edit)
}

fn book(edit db: State, site_id: Str, loads: Int) {
  expect db.sites.update(site_id, site => {
    site.diary = site.diary.with_booking("offer", in_march([(8, loads)]))
  })
}

// Agrees the offer for this many loads, without any of the mutation's checks.
fn force_agreement(edit db: State, loads: Int) {
  edit_offer(edit db, deal => { (deal.status, deal.offer) = (:agreed, anns_offer(loads)) })
  for site_id in ["basin", "levee"] { book(edit db, site_id, loads) }
}

test "a deal is one manager's offer, which the other accepts unchanged" {
  rule = "a deal is one manager's offer, which the other accepts unchanged"
  expect broken_by("bo", db => force_agreement(edit db, 5)) is none
  expect broken_by(each("ann", "eve", "dee"), db => force_agreement(edit db, 5)) == rule
  expect broken_by("bo", db => force_agreement(edit db, 6)) == rule
  expect broken_by("bo", db => edit_offer(edit db, deal => { deal.offer = anns_offer(6) })) == rule
  expect broken_by("bo", db => edit_offer(edit db, deal => { deal.status = :lapsed })) == rule
  expect broken_by("ann", db => db.deals.remove("offer")) == rule
}

test "an offer is only made or accepted between two managers' sites that aren't taken down" {
  rule = "an offer is only made or accepted between two managers' sites that aren't taken down"
  var taken_down = sample_state()
  (is_listed, is_held) = each((false, false), (true, true))
  expect taken_down.sites.update(each("basin", "levee"), site => {
    (site.is_listed, site.is_held) = (is_listed, is_held)
  })

  expect broken_after(taken_down, "ann", db => replace_offer(edit db, 6)) == rule
  expect broken_after(taken_down, "bo", db => force_agreement(edit db, 5)) == rule
  expect broken_after(taken_down, "bo", db => set_status(edit db, :declined)) is none

  expect broken_by("ann", db => {
    db.sites.put("yard", Site("ann", :fill, levee()))
    db.deals.put("own", Deal { dig_id: "basin", fill_id: "yard", offer: anns_offer(5) })
    note_proposal(edit db, "own", "ann")
  }) == rule
}

fn replace_offer(edit db: State, loads: Int) {
  edit_offer(edit db, deal => { deal.offer = anns_offer(loads) })
}

fn set_status(edit db: State, status: Status) {
  edit_offer(edit db, deal => { deal.status = status })
}

test "an offer has loads, which fit both sites" {
  expect broken_by("ann", db => replace_offer(edit db, 10)) is none

  // Too many for the levee, a day that the basin doesn't work, and no loads.
  schedule = each(in_march([(8, 11)]), in_march([(15, 1)]), in_march([]))
  expect broken_by("ann", db => edit_offer(edit db, deal => { deal.offer.schedule = schedule }))
    == "an offer has loads, which fit both sites"
}

test "an offer keeps to its terms" {
  exact = Terms { ..terms_for(5, first: 8, last: 8), at_most: 5 }
  expect broken_by("ann", db => edit_offer(edit db, deal => { deal.offer.terms = exact })) is none

  terms =
    each(terms_for(4), terms_for(5, first: 9), terms_for(5, last: 7), Terms { ..exact, at_most: 4 })
  expect broken_by("ann", db => edit_offer(edit db, deal => { deal.offer.terms = terms }))
    == "an offer keeps to its terms"
}

test "a fill takes up to 750 live deals, however many are closed" {
  (live, broken) =
    each((749, none), (750, some("a fill has no more live deals than a review can stop")))
  var before = sample_state()
  set_status(edit before, :declined)
  deal = Deal { dig_id: "basin", fill_id: "levee", offer: anns_offer(5) }
  for number in 0..live {
    before.deals.put("{number}", Deal { ..deal, status: :agreed })
  }

  expect broken_after(before, "ann", db => {
    db.deals.put("next", deal)
    note_proposal(edit db, "next", "ann")
  }) == broken
}

test "the diaries have just what was agreed" {
  expect broken_by("bo", db => {
    force_agreement(edit db, 5)
    book(edit db, each("basin", "levee"), 1)
  }) == "an agreed deal counts against both of its sites"

  expect broken_by("bo", db => book(edit db, "basin", 5))
    == "only its agreed deals count against a site"

  expect broken_after(agreed_state(), "bo", db => edit_basin(edit db, site => {
    site.diary = Diary { limits: site.diary.limits }
  })) == "only its agreed deals count against a site"
}

fn agreed_state() -> State {
  var sample = sample_state()
  force_agreement(edit sample, 5)
  sample
}

test "a deal needs its soil to be approved for as long as it's live" {
  expect broken_by("eve", db => db.approvals.put("levee", approval_of([:silt])))
    == "no deal outlives its approval"
  expect broken_by("ann", db => {
    db.sites.put("pond", Site("ann", :dig, Posting { ..basin(), soil: :silt }))
    db.deals.put("silt", Deal { dig_id: "pond", fill_id: "levee", offer: anns_offer(5) })
    note_proposal(edit db, "silt", "ann")
  }) == "only approved soil is offered or agreed"
}

test "a deal only lapses or stops when its soil isn't approved" {
  (before, status) =
    each((sample_state(), Status.lapsed), (agreed_state(), Status.stopped(march(1))))
  expect broken_after(before, "eve", db => end_deal(edit db, status))
    == "a deal only lapses or stops when its soil isn't approved"

  expect broken_after(before, "eve", db => {
    db.approvals.put("levee", approval_of([:silt]))
    end_deal(edit db, status)
  }) is none
}

// Gives the deal this status, and both diaries the loads that go with it.
fn end_deal(edit db: State, status: Status) {
  set_status(edit db, status)
  kept = db.deals.get("offer")?.booking() else return
  for site_id in ["basin", "levee"] {
    expect db.sites.update(site_id, site => {
      site.diary = site.diary.with_booking_cut("offer", kept)
    })
  }
}

const from_tomorrow = "loads are offered, agreed and released from tomorrow on"

// The deal's loads are on the 8th.
test "loads aren't offered or agreed for today or an earlier day" {
  (day, broken) = each((7, none), (8, some(from_tomorrow)), (9, some(from_tomorrow)))
  expect broken_on(day, sample_state(), "ann", db => replace_offer(edit db, 6)) == broken
  expect broken_on(day, sample_state(), "bo", db => force_agreement(edit db, 5)) == broken
  expect broken_on(day, sample_state(), "bo", db => set_status(edit db, :declined)) is none
}

test "a deal ends today, so it doesn't free loads that have moved or keep later ones" {
  (today, last) = (each(7, 8), each(7, 8))
  broken = if today == last { none } else { some(from_tomorrow) }
  expect broken_on(today, agreed_state(), "bo", db => end_deal(edit db, :called_off(march(last))))
    == broken
  expect broken_on(today, agreed_state(), "eve", db => {
    db.approvals.put("levee", approval_of([]))
    end_deal(edit db, :stopped(march(last)))
  }) == broken
}

test "a settled day that had loads keeps its limit" {
  (today, day) = (each(7, 8, 9), each(8, 9))
  is_refused = day == 8 and today >= 8
  expect broken_on(today, agreed_state(), "ann", db => edit_basin(edit db, site => {
    site.diary = site.diary.with_day_limit(march(day), 6)
  })) == if is_refused { "a settled day that had loads keeps its limit" } else { none }
}

test "a write can't go by an earlier write's date, or by none" {
  stamp = each(none, some(DateStamp(Zone.new_utc(), march(7).start_of_day())))
  expect broken_on(8, agreed_state(), "bo", db => {
    db.stamp = stamp
    end_deal(edit db, :called_off(march(7)))
  }) == from_tomorrow

  expect broken_on(8, sample_state(), "bo", db => {
    db.stamp = stamp
    force_agreement(edit db, 5)
  }) == from_tomorrow
}

test "only a deal's managers add to its thread, and nobody edits it" {
  rule = "only a deal's managers add to its thread, and nobody edits it"
  expect broken_by(each("ann", "bo"), db => db.threads.put(("offer", 1), entry_for("offer")))
    is none
  expect broken_by(each("eve", "dee"), db => db.threads.put(("offer", 1), entry_for("offer")))
    == rule
  expect broken_by("ann", db => db.threads.put(("offer", 1), entry_for("another"))) == rule
  expect broken_by("ann", db => db.threads.remove(("offer", 0))) == rule
}

fn entry_for(deal_id: Str) -> Private<Entry> {
  Private(deal_id, Entry { author_id: "ann", at: Moment.epoch(), event: :wrote("Hello") })
}

test "each site, offer and message comes out of its author's daily allowance" {
  rule = "each site, offer and message comes out of its author's daily allowance"
  (count, broken) = each((0, some(rule)), (200, none), (201, some(rule)))
  expect broken_by("ann", db => {
    db.tallies.remove("ann")
    if count > 0 { db.tallies.put("ann", Tally { day: march(1), count }) }
    match each(0..3) {
      0 => db.sites.put("pond", Site("ann", :dig, basin()))
      1 => replace_offer(edit db, 6)
      else => db.threads.put(("offer", 1), entry_for("offer"))
    }
  }) == broken

  expect broken_by("ann", db => db.tallies.put("bo", Tally { day: march(1), count: 1 })) == rule
}

// ## Changes to a deal
// The deal has 5 loads on the 8th.

fn anns_change(days: [(Int, Int)], on: Int = 1) -> Change {
  Change { side: :dig, figures: figures_for(days), proposed_on: march(on) }
}

fn state_with(change: Change) -> State {
  var sample = agreed_state()
  sample.changes.put("offer", change)
  sample
}

// Gives the deal and both diaries these loads for the 8th, and closes its change.
fn force_change(edit db: State, loads: Int, agreed: Int? = none) {
  edit_offer(edit db, deal => {
    deal.revision = Revision {
      loads: in_march([(8, loads)]),
      agreed: in_march([(8, agreed else loads)]),
    }
  })

  end_deal(edit db, db.deals.get("offer")?.status else never)
  db.changes.remove("offer")
}

test "a deal's loads only change when one manager accepts the other's change" {
  rule = "a deal's loads only change when one manager accepts the other's change"
  before = state_with(anns_change([(8, 3)]))
  expect broken_after(before, "bo", db => force_change(edit db, 3)) is none
  expect broken_after(before, each("ann", "eve", "dee"), db => force_change(edit db, 3)) == rule
  expect broken_after(before, "bo", db => force_change(edit db, 2)) == rule
  expect broken_after(agreed_state(), "bo", db => force_change(edit db, 3)) == rule
  expect broken_after(before, "bo", db => {
    force_change(edit db, 3)
    db.changes.put("offer", anns_change([(8, 3)]))
  }) == rule

  // Nor can new loads come in with an acceptance of the offer, or with a call-off.
  (start, status) = each((sample_state(), Status.agreed), (before, Status.called_off(march(1))))
  expect broken_after(start, "bo", db => {
    set_status(edit db, status)
    force_change(edit db, 3)
  }) == rule
}

test "only its managers propose a change to a deal, or answer one" {
  rule = "only its managers propose a change to a deal, or answer one"
  (change, agreed) = (anns_change([(8, 3)]), agreed_state())
  expect broken_after(agreed, "ann", db => db.changes.put("offer", change)) is none
  expect broken_after(agreed, each("bo", "eve"), db => db.changes.put("offer", change)) == rule
  expect broken_on(2, agreed, "ann", db => db.changes.put("offer", change)) == rule
  expect broken_by("ann", db => db.changes.put("offer", change)) == rule

  user_id = each("ann", "bo", "eve", "dee")
  expect broken_after(state_with(change), user_id, db => db.changes.remove("offer"))
    == if user_id is "ann" | "bo" { none } else { rule }
  expect broken_after(state_with(change), "eve", db => {
    db.approvals.put("levee", approval_of([]))
    end_deal(edit db, :stopped(march(1)))
    db.changes.remove("offer")
  }) is none
}

const its_days = "a change is only proposed or accepted for days that it may alter"

test "a change isn't accepted once a day that it was planning has come" {
  (proposed, broken) = each((7, some(its_days)), (8, none))
  before = state_with(anns_change([(8, 3)], on: proposed))
  expect broken_on(8, before, "bo", db => force_change(edit db, 3, agreed: 5)) == broken
}

test "a change doesn't raise a later day while a site is off the board" {
  (loads, broken) = each((4, none), (6, some(its_days)))
  (is_listed, is_held) = each((false, false), (true, true))
  var before = state_with(anns_change([(8, loads)]))
  expect before.sites.update(each("basin", "levee"), site => {
    (site.is_listed, site.is_held) = (is_listed, is_held)
  })

  expect broken_after(before, "bo", db => force_change(edit db, loads)) == broken
  expect broken_after(before, "ann", db => db.changes.put("offer", anns_change([
    (8, loads),
    (9, 0),
  ]))) == broken
}

test "a change doesn't go past the day that its deal ended" {
  (day, broken) = each((8, none), (9, some(its_days)))
  var before = agreed_state()
  end_deal(edit before, each(:called_off(march(8)), :stopped(march(8))))
  expect broken_on(
    10,
    before,
    "ann",
    db => db.changes.put("offer", anns_change([(day, 1)], on: 10)),
  ) == broken
}

test "a day that has come never counts more than it began with" {
  rule = "a day that has come never counts more than it began with"
  (today, loads, agreed, broken) = each(
    (8, 3, 5, none),
    (8, 6, 6, some(rule)),
    (8, 3, 3, some(rule)),
    (7, 6, 6, none),
    (7, 3, 5, some(rule)),
  )

  before = state_with(anns_change([(8, loads)], on: today))
  expect broken_on(today, before, "bo", db => force_change(edit db, loads, agreed: agreed))
    == broken
}

test "proposing a change comes out of the allowance, and answering it doesn't" {
  before = state_with(anns_change([(8, 3)]))
  expect broken_after(before, "ann", db => {
    db.tallies.remove("ann")
    db.changes.put("offer", anns_change([(8, 4)]))
  }) == "each site, offer and message comes out of its author's daily allowance"

  expect broken_after(before, "bo", db => {
    db.tallies.remove("bo")
    db.changes.remove("offer")
    db.threads.put(("offer", 1), entry_for("offer"))
  }) is none
}

// ## Handovers

fn hand_basin_to(edit db: State, manager_id: Str) {
  former = FormerManager { user_id: db.saved_site("basin").manager_id }
  db.former_managers.insert(("basin", db.former_managers.size()), former)
  edit_basin(edit db, site => { site.manager_id = manager_id })
}

test "a site only changes its manager when a consultant hands it over" {
  rule = "a site only changes its manager when a consultant hands it over"
  expect broken_by("eve", db => hand_basin_to(edit db, "dee")) is none
  expect broken_by(each("ann", "bo", "dee"), db => hand_basin_to(edit db, each("bo", "dee")))
    == rule
  expect broken_by("eve", db => hand_basin_to(edit db, "eve")) == rule

  var promoted = sample_state()
  hand_basin_to(edit promoted, "eve")
  expect broken_after(promoted, "eve", db => hand_basin_to(edit db, "dee")) == rule
}

test "a handover changes nothing but the site's manager" {
  expect broken_after(state_with(anns_change([(8, 3)])), "eve", db => {
    hand_basin_to(edit db, "dee")
    match each(0..7) {
      0 => edit_basin(edit db, site => { site.is_held = true })
      1 => edit_basin(edit db, site => { site.is_listed = false })
      2 => edit_basin(edit db, site => { site.diary = site.diary.with_day_limit(march(4), 0) })
      3 => expect db.sites.update("levee", site => { site.is_held = true })
      4 => db.approvals.put("levee", approval_of([:clay, :silt]))
      5 => set_status(edit db, :called_off(march(1)))
      else => db.changes.remove("offer")
    }
  }) == "a handover changes nothing but the site's manager"
}

test "a handover doesn't give one manager both sides of a deal" {
  rule = "a handover doesn't give one manager both sides of a deal"
  status = each(Status.open, :agreed, :called_off(march(8)), :stopped(march(8)), :declined)
  var before = if status is :open | :declined { sample_state() } else { agreed_state() }
  end_deal(edit before, status)
  expect broken_after(before, "eve", db => hand_basin_to(edit db, "bo"))
    == if status is :declined { none } else { rule }
}

test "a handover records the old manager, for good" {
  rule = "a handover records the old manager, for good"
  someone_else = FormerManager { user_id: "bo" }
  var before = sample_state()
  hand_basin_to(edit before, "dee")
  expect broken_after(before, "eve", db => hand_basin_to(edit db, "ann")) is none
  expect broken_after(before, "eve", db => db.former_managers.put(("levee", 0), someone_else))
    == rule
  expect broken_after(before, "eve", db => {
    hand_basin_to(edit db, "ann")
    key = (Text("basin"), each(0, 1))
    if each(true, false) {
      db.former_managers.remove(key)
    } else {
      db.former_managers.put(key, someone_else)
    }
  }) == rule
}

test "an offer or a change goes in its thread under its maker's name" {
  (is_offer, name) = (each(true, false), each("ann", "bo", "dee"))
  var before = if is_offer { sample_state() } else { state_with(anns_change([(8, 3)])) }
  hand_basin_to(edit before, "dee")
  expect broken_after(before, "dee", db => {
    if is_offer {
      replace_offer(edit db, 6)
    } else {
      db.changes.put("offer", anns_change([(8, 4)]))
    }

    if name != "ann" { note_proposal(edit db, "offer", name) }
  })
    == if name == "dee" {
      none
    } else {
      "an offer or a change goes in its thread under its maker's name"
    }
}

test "nobody accepts an offer or a change that they made" {
  (is_offer, name) = (each(true, false), each("ann", "bo"))
  var before = if is_offer { sample_state() } else { state_with(anns_change([(8, 3)])) }
  hand_basin_to(edit before, "dee")
  expect before.sites.update("levee", site => { site.manager_id = name })
  expect broken_after(before, name, db => {
    if is_offer { force_agreement(edit db, 5) } else { force_change(edit db, 3) }
  }) == if name == "bo" { none } else { "nobody accepts an offer or a change that they made" }
}
