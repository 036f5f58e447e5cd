// Plays random moves on the server and on a plain model of NOTES.md, and compares the two after
// each. The store's rules can't notice a fair move that's refused, and this does. The model has a
// list for the days of March wherever the server has a schedule, and shares no code with it.
import calls { Edit }
import random
import sim
import server/scenarios { Reply, TestClient, move_clock }
import ../share/plan { DailyLoads, DayLimit, Plan, TotalLoads }
import ../share/posting { Posting }
import ./deals
import ./examples { march, plan_for, posting_for, terms_for }
import ./main { play }
import ./matches
import ./moves {
  accepting, accepting_change, approving, calling_off, changing, closing, closing_change,
  countering, handing_over, has_worked, listing, proposing,
}
import ./overview
import ./sites
import ./users { invited, signed_in }

with scenarios

const last_day = 12

data ModelSite {
  id: Text,
  manager: TestClient,
  manager_name: Text,
  limits: List<Int>,
  total: Int,
  is_listed: Bool = true,
  is_held: Bool = false,
  takes_clay: Bool = true,
  has_grown: Bool = false,
}

type Phase = offered | agreed | ended | closed

// `loads` is all that the deal would have, and `made_on` is the day that it was proposed.
data ModelChange { proposer: Int, maker: Text, loads: List<Int>, made_on: Int }

// Its managers are places in `World.sites`. `began_with` gains a figure each midnight.
data ModelDeal {
  id: Text,
  offerer: Int,
  answerer: Int,
  maker: Text,
  loads: List<Int>,
  phase: Phase = :offered,
  began_with: List<Int> = List.filled(last_day + 1, 0),
  ended_on: Int? = none,
  change: ModelChange? = none,
}

fn ModelDeal.has(self, site: Int) -> Bool { @offerer == site or @answerer == site }

// Sites 0 and 1 are digs of clay, and 2 and 3 are fills. There's one manager to spare.
data World {
  admin: TestClient,
  managers: List<TestClient>,
  sites: List<ModelSite> = [],
  deals: List<ModelDeal> = [],
  today: Int = 1,
}

fn World.new() -> World {
  var world = World {
    admin: signed_in("admin"),
    managers: List.filled_by(5, number => invited("manager{number}")),
  }

  for number, (first, per_day, total) in [(2, 6, 30), (4, 4, 40), (3, 5, 25), (2, 7, 45)] {
    (manager, is_dig) = (copy world.managers[number], number < 2)
    posting = posting_for("Site", plan_for(first, last_day, DailyLoads(per_day), TotalLoads(total)))
    id = manager.send(Server.sites.post(if is_dig { :dig } else { :fill }, posting))
    if not is_dig { _ = world.admin.send(approving(world.admin, id, [:clay])) }
    limits =
      List.filled_by(last_day + 1, day => if day < first or day is 6 | 7 { 0 } else { per_day })
    world.sites.push(ModelSite { id, manager, manager_name: "manager{number}", limits, total })
  }

  world
}

// ## What the model expects

fn World.booked_on(self, site: Int, day: Int) -> Int {
  @deals
    .filter(deal => deal.has(site) and deal.phase is :agreed | :ended)
    .sum(deal => deal.loads[day])
}

fn World.left(self, site: Int) -> Int {
  var left = @sites[site].total
  for day in 1..=last_day { left -= @booked_on(site, day) }
  left
}

fn World.may_deal(self, a: Int, b: Int) -> Bool {
  @sites[a].manager_name != @sites[b].manager_name
    and [a, b].all(
      site => @sites[site].is_listed and not @sites[site].is_held and @sites[site].takes_clay
    )
}

fn World.fits(self, a: Int, b: Int, loads: [Int]) -> Bool {
  for site in [a, b] {
    if loads.sum() > @left(site) { return false }
    for day, count in loads {
      if count > 0 and day <= @today { return false }
      if @booked_on(site, day) + count > @sites[site].limits[day] { return false }
    }
  }

  true
}

// Adds one truck at a time, for as long as they fit.
fn World.spread(self, a: Int, b: Int, per_day: Int, first: Int) -> List<Int> {
  var loads = List.filled(last_day + 1, 0)
  for day in first..=last_day {
    while loads[day] <= per_day and @fits(a, b, loads) { loads[day] += 1 }
    loads[day] -= 1
  }

  loads
}

fn World.allows(self, at: Int, change: ModelChange) -> Bool {
  deal = @deals[at]
  if deal.phase is not :agreed | :ended or change.loads == deal.loads { return false }
  for day, count in change.loads {
    if count == deal.loads[day] { continue }
    if deal.ended_on is some(last) and day > last { return false }
    if day <= @today and (day > change.made_on or count > deal.began_with[day]) { return false }
    if day > @today and count > deal.loads[day] and not @may_deal(deal.offerer, deal.answerer) {
      return false
    }
  }

  var after = copy self
  after.deals[at].loads = change.loads
  [deal.offerer, deal.answerer].all(site => {
    for day, limit in @sites[site].limits {
      if after.booked_on(site, day) > limit { return false }
    }

    after.left(site) >= 0
  })
}

fn World.waits_for_review(self, site: Int) -> Bool {
  ModelSite { has_grown, is_listed, is_held, .. } = @sites[site]
  var to_come = 0
  for day in @today + 1..=last_day { to_come += @booked_on(site, day) }
  has_grown and @today < last_day and ((is_listed and not is_held) or to_come > 0)
}

fn World.open_deal(self, a: Int, b: Int) -> Int? {
  @deals.find_where(deal => deal.phase is :offered and deal.has(a) and deal.has(b))
}

fn World.compare(self) {
  for number, site in @sites {
    shown = @admin.send(Server.sites.one(site.id))
    expect shown.site.left == @left(number) and shown.site.manager == site.manager_name
    expect shown.is_listed == site.is_listed and shown.is_held == site.is_held
    expect (shown.site.wait is not none) == @waits_for_review(number)
    for it in shown.days {
      expect it.booked == @booked_on(number, it.day.day) and it.limit == site.limits[it.day.day]
    }
  }

  expect @admin.send(Server.overview.waiting()).reviews
    == [2, 3].count(fill => @waits_for_review(fill))

  for at, deal in @deals {
    if deal.phase is not :agreed | :ended { continue }
    shown = @admin.send(Server.deals.one(deal.id))
    expect shown.summary.loads == deal.loads.sum()
    expect (shown.position.change is none) == (deal.change is none)
    expect (shown.obstacle is none) == (deal.change.map(change => @allows(at, change)) else true)
    for it in shown.days.filter(it => it.counts) {
      day = it.day.day
      expect it.loads == deal.loads[day]
      expect it.agreed == if day <= @today { deal.began_with[day] } else { deal.loads[day] }
    }
  }

  var expected = List<(Int, Text, Text)>()
  for (dig, fill) in [(0, 2), (1, 2), (0, 3), (1, 3)] {
    most = @spread(dig, fill, 999, 1).sum()
    if @may_deal(dig, fill) and most > 0 { expected.push((most, @sites[dig].id, @sites[fill].id)) }
  }

  expect @admin.send(Server.matches.list()).map(it => (it.loads, copy it.dig.id, copy it.fill.id))
    == expected.sorted_by(it => -it.0)
}

// ## The moves

fn check(reply: Reply, is_allowed: Bool) -> Bool {
  expect has_worked(reply) == is_allowed and reply.status() < 500
  is_allowed
}

// Proposes a deal, or replaces the offer that's open.
fn World.offer(edit self, offerer: Int, answerer: Int, per_day: Int, first: Int) {
  (dig, fill) = (@sites[min(offerer, answerer)].id, @sites[max(offerer, answerer)].id)
  (manager, terms) = (@sites[offerer].manager, terms_for(per_day, first: first))
  (maker, loads) = (copy @sites[offerer].manager_name, @spread(offerer, answerer, per_day, first))
  is_allowed = @may_deal(offerer, answerer) and loads.sum() > 0
  if @open_deal(offerer, answerer) is some(at) {
    id = copy @deals[at].id
    reply = manager.post_call(countering(manager, id, terms))
    if check(reply, is_allowed) {
      @deals[at] = ModelDeal { id, offerer, answerer, maker, loads }
    }
  } else {
    reply = manager.post_call(proposing(manager, dig, fill, terms))
    id = reply.body.replace("\"", "")
    if check(reply, is_allowed) {
      @deals.push(ModelDeal { id, offerer, answerer, maker, loads })
    }
  }
}

fn World.accept(edit self, at: Int) {
  ModelDeal { id, offerer, answerer, maker, loads, phase, .. } = copy @deals[at]
  manager = @sites[answerer].manager
  is_allowed = phase is :offered
    and @sites[answerer].manager_name != maker
    and @may_deal(offerer, answerer)
    and @fits(offerer, answerer, loads)
  if check(manager.post_call(accepting(manager, id)), is_allowed) { @deals[at].phase = :agreed }
}

// Closes the offer or calls off the deal.
fn World.back_out(edit self, at: Int, is_offerer: Bool) {
  deal = copy @deals[at]
  manager = @sites[if is_offerer { deal.offerer } else { deal.answerer }].manager
  if deal.phase is :offered {
    manager.send(closing(manager, deal.id))
    return @end(at)
  }

  is_allowed = deal.phase is :agreed and deal.loads[@today + 1..].sum() > 0
  if check(manager.post_call(calling_off(manager, deal.id)), is_allowed) { @end(at) }
}

fn World.end(edit self, at: Int) {
  edit deal = @deals[at]
  if deal.phase is :offered { deal.phase = :closed }
  if deal.phase is not :agreed { return }
  (deal.phase, deal.ended_on, deal.change) = (:ended, @today, none)
  for day in @today + 1..=last_day { deal.loads[day] = 0 }
}

// Proposes a change, in place of any that's open.
fn World.change(edit self, at: Int, proposer: Int, days: [(Int, Int)]) {
  var change = ModelChange {
    proposer,
    maker: @sites[proposer].manager_name,
    loads: @deals[at].loads,
    made_on: @today,
  }

  for (day, count) in days { change.loads[day] = count }
  manager = @sites[proposer].manager
  reply = manager.post_call(changing(manager, @deals[at].id, days))
  if check(reply, @allows(at, change)) { @deals[at].change = change }
}

fn World.accept_change(edit self, at: Int, site: Int) {
  (manager, open) = (@sites[site].manager, copy @deals[at].change)
  is_allowed = open is some(change)
    and change.proposer != site
    and change.maker != @sites[site].manager_name
    and @allows(at, change)
  if check(manager.post_call(accepting_change(manager, @deals[at].id)), is_allowed) {
    (@deals[at].loads, @deals[at].change) = (open?.loads else never, none)
  }
}

fn World.close_change(edit self, at: Int, site: Int) {
  manager = @sites[site].manager
  _ = check(
    manager.post_call(closing_change(manager, @deals[at].id)),
    @deals[at].change is not none,
  )
  @deals[at].change = none
}

fn World.next_day(edit self) {
  if @today == last_day { return }
  move_clock(24h)
  @today += 1
  for edit deal in @deals { deal.began_with[@today] = deal.loads[@today] }
}

fn World.review(edit self, fill: Int, takes_clay: Bool) {
  _ = @admin.send(approving(@admin, @sites[fill].id, [if takes_clay { :clay } else { :silt }]))
  is_withdrawn = @sites[fill].takes_clay and not takes_clay
  (@sites[fill].takes_clay, @sites[fill].has_grown) = (takes_clay, false)
  for at in 0..@deals.size {
    if is_withdrawn and @deals[at].has(fill) {
      @end(at)
      @deals[at].change = none
    }
  }
}

fn World.grow(edit self, fill: Int) {
  edit site = @sites[fill]
  was = site.manager.send(Server.sites.one(site.id)).site.posting
  (site.total, site.has_grown) = (site.total + 1, true)
  grown = Posting { ..was, plan: Plan { ..was.plan, total_loads: TotalLoads(site.total) } }
  _ = site.manager.send(Server.sites.update(site.id, Edit.of(was, grown)))
}

fn World.set_limit(edit self, site: Int, day: Int, limit: Int) {
  edited = Edit.of(DayLimit(@sites[site].limits[day]), DayLimit(limit))
  reply =
    @sites[site].manager.post_call(Server.sites.set_day_limit(@sites[site].id, march(day), edited))
  if check(reply, day > @today and limit >= @booked_on(site, day)) {
    @sites[site].limits[day] = limit
  }
}

fn World.set_listed(edit self, site: Int, is_listed: Bool) {
  manager = copy @sites[site].manager
  manager.send(listing(manager, @sites[site].id, is_listed))
  @sites[site].is_listed = is_listed
}

fn World.set_held(edit self, site: Int, is_held: Bool) {
  @admin.send(listing(@admin, @sites[site].id, not is_held))
  @sites[site].is_held = is_held
}

fn World.hand_over(edit self, site: Int, to: Int) {
  name: Text = "manager{to}"
  is_theirs = @sites.map(it => it.manager_name == name)
  is_allowed = not is_theirs[site] and not @deals.any(deal => {
    deal.has(site)
      and deal.phase is not :closed
      and (is_theirs[deal.offerer] or is_theirs[deal.answerer])
  })

  if check(@admin.post_call(handing_over(@admin, @sites[site].id, name)), is_allowed) {
    (@sites[site].manager, @sites[site].manager_name) = (@managers[to], name)
  }

  for number, manager in @managers {
    own = @deals.filter(deal => {
      [deal.offerer, deal.answerer].any(it => @sites[it].manager_name == "manager{number}")
    })

    expect manager.send(Server.deals.list()).map(it => copy it.id).sorted()
      == own.map(it => copy it.id).sorted()
  }
}

// Gives one site to the spare manager, and the other to whoever had the first.
fn World.shift_managers(edit self, site: Int, other: Int) {
  names = List.filled_by(5, number => Text("manager{number}"))
  was = names.find(@sites[site].manager_name) else never
  @hand_over(
    site,
    names.find_where(name => not @sites.any(it => it.manager_name == name)) else never,
  )
  @hand_over(other, was)
}

test "the server agrees with a plain model" (seed: sim.Seed) {
  set_time_limit(2m)
  play(() => {
    var world = World(), rng = random.new(seed)
    for _ in 0..62 {
      (dig, fill, is_dig) = (rng.below(2), 2 + rng.below(2), rng.below(2) == 0)
      (site, other) = if is_dig { (dig, fill) } else { (fill, dig) }
      latest = world.deals.find_last_where(deal => deal.has(dig) and deal.has(fill))
      match rng.below(21) {
        0..=4 => world.offer(site, other, 1 + rng.below(5), 1 + rng.below(last_day))
        5..=9 => if latest is some(at) { world.accept(at) }
        10 => if latest is some(at) { world.back_out(at, is_dig) }
        11 => world.review(fill, rng.below(3) > 0)
        12 => world.set_limit(site, 4 + rng.below(last_day - 3), rng.below(8))
        13 => world.set_listed(site, rng.below(4) > 0)
        14 => world.set_held(site, rng.below(4) == 0)
        15 | 16 => world.hand_over(site, rng.below(5))
        17 => world.grow(fill)
        18 => world.shift_managers(site, other)
        else => world.next_day()
      }

      world.compare()
    }
  })
}

// This starts from three deals that share two sites, so that most moves can be changes.
test "the server agrees with the model on changes to deals" (seed: sim.Seed) {
  set_time_limit(2m)
  play(() => {
    var world = World(), rng = random.new(seed)
    for at, (dig, fill) in [(0, 2), (0, 3), (1, 2)] {
      world.offer(dig, fill, 2, 1)
      world.accept(at)
    }

    for _ in 0..70 {
      at = rng.below(3)
      ModelDeal { offerer: dig, answerer: fill, .. } = copy world.deals[at]
      (site, other) = if rng.below(2) == 0 { (dig, fill) } else { (fill, dig) }
      match rng.below(35) {
        0..=12 => {
          days = List.filled_by(1 + rng.below(2), _ => {
            ((world.today - 2 + rng.below(6)).clamp(1, last_day), rng.below(5))
          })

          world.change(at, site, days)
          if rng.below(8) == 0 { world.shift_managers(site, other) }
          if rng.below(2) == 0 { world.accept_change(at, other) }
        }
        13..=18 => world.accept_change(at, site)
        19 => world.close_change(at, site)
        20 => world.back_out(at, site == dig)
        21 => world.review(fill, rng.below(2) == 0)
        22 => world.set_limit(site, 4 + rng.below(last_day - 3), rng.below(8))
        23 => world.set_listed(site, rng.below(2) == 0)
        24 => world.set_held(site, rng.below(2) == 0)
        25..=27 => world.hand_over(site, rng.below(5))
        28 | 29 => world.grow(fill)
        else => world.next_day()
      }

      world.compare()
    }
  })
}
