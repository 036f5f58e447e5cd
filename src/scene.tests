// The people and sites that most scenes begin with.
import calls { ExportCall, Seen }
import random
import sim
import tasks
import server/scenarios { Call, Reply, TestClient }
import ../share/posting { Posting }
import ../share/room { Room, Terms }
import ../share/soil { Soil }
import ./account { joined, signed_in }
import ./approvals { approving }
import ./changes
import ./examples { basin, figures_for, levee, march }
import ./comparisons
import ./deals
import ./endings
import ./handovers
import ./negotiation { Position, Source }
import ./people { id_of }
import ./sites
import ./thread { Message, Recipient }

// Ann manages the basin and Bo the levee, which may take clay. They share five days, from the 8th
// to the 12th, at up to 10 loads a day.
pub data Scene { ann: TestClient, bo: TestClient, admin: TestClient, basin: Text, levee: Text }

pub fn set_scene(dig: Posting = basin()) -> Scene {
  (ann, bo, admin) = (joined("ann"), joined("bo"), signed_in("admin"))
  basin_id = ann.send(Server.sites.post(:dig, dig))
  levee_id = approved_fill(bo, admin, levee(), [:clay])
  Scene { ann, bo, admin, basin: basin_id, levee: levee_id }
}

pub fn approved_fill(
  manager: TestClient,
  admin: TestClient,
  posting: Posting,
  soils: List<Soil>,
) -> Text {
  id = manager.send(Server.sites.post(:fill, posting))
  _ = admin.send(approving(admin, id, soils))
  id
}

// ## Making deals
// Each of these looks first, as the page would.

pub fn terms_for(per_day: Int, first: Int = 1, last: Int = 31) -> Terms {
  Terms { per_day, first_day: march(first), last_day: march(last) }
}

pub fn seen_room(manager: TestClient, dig_id: Str, fill_id: Str) -> Seen<Room> {
  Seen.of(manager.send(Server.comparisons.one(dig_id, fill_id)).room)
}

pub fn seen_deal(manager: TestClient, id: Str) -> Seen<Position> {
  Seen.of(manager.send(Server.deals.one(id)).position)
}

pub fn proposing(manager: TestClient, dig_id: Str, fill_id: Str, terms: Terms) -> ExportCall<Text> {
  shown = manager.send(Server.comparisons.one(dig_id, fill_id))
  Posting { soil, location, .. } = shown.dig.posting
  source = Source { soil, location, is_mine: shown.dig.is_mine }
  Server.negotiation.propose(dig_id, fill_id, Seen.of(source), Seen.of(shown.room), terms)
}

pub fn accepting(manager: TestClient, id: Str) -> ExportCall<()> {
  Server.negotiation.accept(seen_deal(manager, id))
}

// Ann offers the levee these terms. Returns the deal's id.
pub fn Scene.offer(self, terms: Terms) -> Text { @ann.send(proposing(@ann, @basin, @levee, terms)) }

// The same, and Bo accepts.
pub fn Scene.agree(self, terms: Terms) -> Text {
  id = @offer(terms)
  @bo.send(accepting(@bo, id))
  id
}

pub fn Scene.booked(self, site_id: Str) -> Int {
  @admin.send(Server.sites.one(site_id)).site.booked
}

fn seen_recipient(manager: TestClient, id: Str) -> Seen<Recipient> {
  Seen.of(manager.send(Server.deals.one(id)).recipient else Recipient { manager_id: "nobody" })
}

pub fn writing(manager: TestClient, id: Str, text: Message) -> ExportCall<()> {
  Server.thread.write(id, seen_recipient(manager, id), text)
}

pub fn calling_off(manager: TestClient, id: Str) -> ExportCall<()> {
  Server.endings.call_off(
    seen_deal(manager, id),
    seen_recipient(manager, id),
    "The gate is flooded.",
  )
}

// Each pair is a day of March and its new figure.
pub fn changing(manager: TestClient, id: Str, days: [(Int, Int)]) -> ExportCall<()> {
  Server.changes.propose(seen_deal(manager, id), figures_for(days))
}

pub fn accepting_change(manager: TestClient, id: Str) -> ExportCall<()> {
  Server.changes.accept(seen_deal(manager, id))
}

pub fn closing_change(manager: TestClient, id: Str) -> ExportCall<()> {
  Server.changes.close(seen_deal(manager, id))
}

// Ann proposes the change, and Bo accepts.
pub fn Scene.change(self, id: Str, days: [(Int, Int)]) {
  @ann.send(changing(@ann, id, days))
  @bo.send(accepting_change(@bo, id))
}

// Makes or undoes whichever take-down this person's screen offers.
pub fn listing(person: TestClient, site_id: Str, is_listed: Bool) -> ExportCall<()> {
  take_down = person.send(Server.sites.one(site_id)).my_take_down else :own
  Server.sites.set_listed(site_id, Seen.of(take_down), is_listed)
}

// `to` is the name that the new manager was invited by.
pub fn handing_over(consultant: TestClient, site_id: Str, to: Str) -> ExportCall<()> {
  tenure = consultant.send(Server.sites.one(site_id)).tenure else panic("they can't hand it over")
  Server.handovers.hand_over(Seen.of(tenure), id_of(consultant, to))
}

// Sends the calls at the same moment, give or take a few milliseconds. A scene is too long for
// `simulate` to try many orders by itself, so each seed gives the callers other head starts.
pub fn race(seed: sim.Seed, sent: [Call]) -> List<Reply> {
  var rng = random.new(seed)
  lags = sent.map(_ => 1ms * rng.below(4))
  simulate(only: [], () => tasks.map_index(sent.size, i => {
    sim.sleep(lags[i])
    sent[i].send()
  }))
}

pub fn has_worked(reply: Reply) -> Bool { reply.status() < 300 }
