// Plays random moves on the server and on a plain model of NOTES.md, and compares the two after
// each. The store's rules can't notice a fair move that's refused, and this does. The model has a
// list for the days of March wherever the server has a schedule, and shares no code with it.
import calls { Edit }
import random
import sim
import server/scenarios { Reply, TestClient, move_clock }
import ../share/plan { DailyLoads, DayLimit, TotalLoads }
import ./account { joined, signed_in }
import ./approvals { approving }
import ./examples { march, plan_for, posting_for }
import ./main { play }
import ./matches
import ./negotiation
import ./scene { accepting, calling_off, has_worked, proposing, seen_deal, seen_room, terms_for }
import ./sites

with scenarios

const last_day = 12

data ModelSite {
  id: Text,
  manager: TestClient,
  limits: List<Int>,
  total: Int,
  is_listed: Bool = true,
  is_held: Bool = false,
  takes_clay: Bool = true,
}

type Phase = offered | agreed | ended | closed

// Its numbers are places in `World.sites`.
data ModelDeal { id: Text, offerer: Int, answerer: Int, loads: List<Int>, phase: Phase = :offered }

fn ModelDeal.has(self, site: Int) -> Bool { @offerer == site or @answerer == site }

// Sites 0 and 1 are digs of clay, and 2 and 3 are fills.
data World {
  admin: TestClient,
  sites: List<ModelSite> = [],
  deals: List<ModelDeal> = [],
  today: Int = 1,
}

fn World.new() -> World {
  var world = World { admin: signed_in("admin") }
  for number, (first, per_day, total) in [(2, 6, 30), (4, 4, 40), (3, 5, 25), (2, 7, 45)] {
    (manager, is_dig) = (joined("manager{number}"), number < 2)
    posting = posting_for("Site", plan_for(first, last_day, DailyLoads(per_day), TotalLoads(total)))
    id = manager.send(Server.sites.post(if is_dig { :dig } else { :fill }, posting))
    if not is_dig { _ = world.admin.send(approving(world.admin, id, [:clay])) }
    limits =
      List.filled_by(last_day + 1, day => if day < first or day is 6 | 7 { 0 } else { per_day })
    world.sites.push(ModelSite { id, manager, limits, total })
  }

  world
}

// ## What the model expects

fn World.booked_on(self, site: Int, day: Int) -> Int {
  @deals
    .filter(deal => deal.has(site) and deal.phase is :agreed | :ended)
    .sum(deal => deal.loads[day])
}

fn World.left(self, site: Int) -> Int {
  var left = @sites[site].total
  for day in 1..=last_day { left -= @booked_on(site, day) }
  left
}

fn World.may_deal(self, a: Int, b: Int) -> Bool {
  [a, b].all(
    site => @sites[site].is_listed and not @sites[site].is_held and @sites[site].takes_clay
  )
}

fn World.fits(self, a: Int, b: Int, loads: [Int]) -> Bool {
  for site in [a, b] {
    if loads.sum() > @left(site) { return false }
    for day, count in loads {
      if count > 0 and day <= @today { return false }
      if @booked_on(site, day) + count > @sites[site].limits[day] { return false }
    }
  }

  true
}

// Adds one truck at a time, for as long as they fit.
fn World.spread(self, a: Int, b: Int, per_day: Int, first: Int) -> List<Int> {
  var loads = List.filled(last_day + 1, 0)
  for day in first..=last_day {
    while loads[day] <= per_day and @fits(a, b, loads) { loads[day] += 1 }
    loads[day] -= 1
  }

  loads
}

fn World.open_deal(self, a: Int, b: Int) -> Int? {
  @deals.find_where(deal => deal.phase is :offered and deal.has(a) and deal.has(b))
}

fn World.compare(self) {
  for number, site in @sites {
    shown = @admin.send(Server.sites.one(site.id))
    expect shown.site.left == @left(number)
    expect shown.is_listed == site.is_listed and shown.is_held == site.is_held
    for it in shown.days {
      expect it.booked == @booked_on(number, it.day.day) and it.limit == site.limits[it.day.day]
    }
  }

  var expected = List<(Int, Text, Text)>()
  for (dig, fill) in [(0, 2), (1, 2), (0, 3), (1, 3)] {
    most = @spread(dig, fill, 999, 1).sum()
    if @may_deal(dig, fill) and most > 0 { expected.push((most, @sites[dig].id, @sites[fill].id)) }
  }

  expect @admin.send(Server.matches.list()).map(it => (it.loads, copy it.dig.id, copy it.fill.id))
    == expected.sorted_by(it => -it.0)
}

// ## The moves

fn check(reply: Reply, is_allowed: Bool) -> Bool {
  expect has_worked(reply) == is_allowed and reply.status() < 500
  is_allowed
}

// Proposes a deal, or replaces the offer that's open.
fn World.offer(edit self, offerer: Int, answerer: Int, per_day: Int, first: Int) {
  (dig, fill) = (@sites[min(offerer, answerer)].id, @sites[max(offerer, answerer)].id)
  (manager, terms) = (@sites[offerer].manager, terms_for(per_day, first: first))
  loads = @spread(offerer, answerer, per_day, first)
  is_allowed = @may_deal(offerer, answerer) and loads.sum() > 0
  if @open_deal(offerer, answerer) is some(at) {
    id = copy @deals[at].id
    room = seen_room(manager, dig, fill)
    reply = manager.post_call(Server.negotiation.counter(seen_deal(manager, id), room, terms))
    if check(reply, is_allowed) { @deals[at] = ModelDeal { id, offerer, answerer, loads } }
  } else {
    reply = manager.post_call(proposing(manager, dig, fill, terms))
    id = reply.body.replace("\"", "")
    if check(reply, is_allowed) { @deals.push(ModelDeal { id, offerer, answerer, loads }) }
  }
}

fn World.accept(edit self, at: Int) {
  ModelDeal { id, offerer, answerer, loads, phase } = copy @deals[at]
  manager = @sites[answerer].manager
  is_allowed =
    phase is :offered and @may_deal(offerer, answerer) and @fits(offerer, answerer, loads)
  if check(manager.post_call(accepting(manager, id)), is_allowed) { @deals[at].phase = :agreed }
}

// Closes the offer or calls off the deal.
fn World.back_out(edit self, at: Int, is_offerer: Bool) {
  deal = copy @deals[at]
  manager = @sites[if is_offerer { deal.offerer } else { deal.answerer }].manager
  if deal.phase is :offered {
    manager.send(Server.negotiation.close(seen_deal(manager, deal.id)))
    return @end(at)
  }

  is_allowed = deal.phase is :agreed and deal.loads[@today + 1..].sum() > 0
  if check(manager.post_call(calling_off(manager, deal.id)), is_allowed) { @end(at) }
}

fn World.end(edit self, at: Int) {
  edit deal = @deals[at]
  if deal.phase is :offered { deal.phase = :closed }
  if deal.phase is not :agreed { return }
  deal.phase = :ended
  for day in @today + 1..=last_day { deal.loads[day] = 0 }
}

fn World.review(edit self, fill: Int, takes_clay: Bool) {
  _ = @admin.send(approving(@admin, @sites[fill].id, [if takes_clay { :clay } else { :silt }]))
  @sites[fill].takes_clay = takes_clay
  for at in 0..@deals.size {
    if not takes_clay and @deals[at].has(fill) { @end(at) }
  }
}

fn World.set_limit(edit self, site: Int, day: Int, limit: Int) {
  change = Edit.of(DayLimit(@sites[site].limits[day]), DayLimit(limit))
  reply =
    @sites[site].manager.post_call(Server.sites.set_day_limit(@sites[site].id, march(day), change))
  if check(reply, day > @today and limit >= @booked_on(site, day)) {
    @sites[site].limits[day] = limit
  }
}

fn World.set_listed(edit self, site: Int, is_listed: Bool) {
  @sites[site].manager.send(Server.sites.set_listed(@sites[site].id, is_listed))
  @sites[site].is_listed = is_listed
}

fn World.set_held(edit self, site: Int, is_held: Bool) {
  @admin.send(Server.sites.set_listed(@sites[site].id, not is_held))
  @sites[site].is_held = is_held
}

test "the server agrees with a plain model" (seed: sim.Seed) {
  set_time_limit(2m)
  play(() => {
    var world = World(), rng = random.new(seed)
    for _ in 0..50 {
      (dig, fill, is_dig) = (rng.below(2), 2 + rng.below(2), rng.below(2) == 0)
      (site, other) = if is_dig { (dig, fill) } else { (fill, dig) }
      latest = world.deals.find_last_where(deal => deal.has(dig) and deal.has(fill))
      match rng.below(17) {
        0..=4 => world.offer(site, other, 1 + rng.below(5), 1 + rng.below(last_day))
        5..=9 => if latest is some(at) { world.accept(at) }
        10 => if latest is some(at) { world.back_out(at, is_dig) }
        11 => world.review(fill, rng.below(3) > 0)
        12 => world.set_limit(site, 4 + rng.below(last_day - 3), rng.below(8))
        13 => world.set_listed(site, rng.below(4) > 0)
        14 => world.set_held(site, rng.below(4) == 0)
        else => if world.today < last_day {
          move_clock(24h)
          world.today += 1
        }
      }

      world.compare()
    }
  })
}
