// The calls that people's pages would send. Each helper looks first, as the page would, and returns
// its call unsent, so that a test can send it late, in a race or as someone else.
import calls { Edit, ExportCall, Seen }
import random
import sim
import tasks
import server/scenarios { Call, Reply, TestClient }
import ../share/posting { Posting }
import ../share/room { Terms }
import ../share/soil { Soil }
import ./approvals { Decision, Reading }
import ./changes
import ./comparisons
import ./deals
import ./endings
import ./examples { figures_for }
import ./handovers
import ./negotiation { Position, Source }
import ./sites
import ./thread { Message, Recipient }
import ./users { id_of }

// ## Offers and deals

pub fn seen_deal(manager: TestClient, id: Str) -> Seen<Position> {
  Seen.of(manager.send(Server.deals.one(id)).position)
}

pub fn proposing(manager: TestClient, dig_id: Str, fill_id: Str, terms: Terms) -> ExportCall<Text> {
  shown = manager.send(Server.comparisons.one(dig_id, fill_id))
  Posting { soil, location, .. } = shown.dig.posting
  source = Source { soil, location, is_mine: shown.dig.is_mine }
  Server.negotiation.propose(dig_id, fill_id, Seen.of(source), Seen.of(shown.room), terms)
}

// A counter, or a replacement if the open offer is the manager's own.
pub fn countering(manager: TestClient, id: Str, terms: Terms) -> ExportCall<()> {
  shown = manager.send(Server.deals.one(id))
  Server.negotiation.counter(Seen.of(shown.position), Seen.of(shown.comparison.room), terms)
}

pub fn accepting(manager: TestClient, id: Str) -> ExportCall<()> {
  Server.negotiation.accept(seen_deal(manager, id))
}

// Declines the other manager's offer, or withdraws one's own.
pub fn closing(manager: TestClient, id: Str) -> ExportCall<()> {
  Server.negotiation.close(seen_deal(manager, id))
}

fn seen_recipient(manager: TestClient, id: Str) -> Seen<Recipient> {
  Seen.of(manager.send(Server.deals.one(id)).recipient else Recipient { manager_id: "nobody" })
}

pub fn writing(manager: TestClient, id: Str, text: Message) -> ExportCall<()> {
  Server.thread.write(id, seen_recipient(manager, id), text)
}

pub fn calling_off(manager: TestClient, id: Str) -> ExportCall<()> {
  Server.endings.call_off(
    seen_deal(manager, id),
    seen_recipient(manager, id),
    "The gate is flooded.",
  )
}

// ## Changes

// Each pair is a day of March and its new figure.
pub fn changing(manager: TestClient, id: Str, days: [(Int, Int)]) -> ExportCall<()> {
  Server.changes.propose(seen_deal(manager, id), figures_for(days))
}

pub fn accepting_change(manager: TestClient, id: Str) -> ExportCall<()> {
  Server.changes.accept(seen_deal(manager, id))
}

pub fn closing_change(manager: TestClient, id: Str) -> ExportCall<()> {
  Server.changes.close(seen_deal(manager, id))
}

// ## Sites

pub fn approving(reader: TestClient, site_id: Str, soils: List<Soil>) -> ExportCall<Decision> {
  site = reader.send(Server.sites.one(site_id)).site
  ticked = Edit.of(site.review?.decision else Decision {}, Decision { soils })
  reading = Reading { posting: site.posting, is_reviewed: site.review is not none }
  Server.approvals.decide(site_id, Seen.of(reading), ticked)
}

// Makes or undoes whichever take-down this person's screen offers.
pub fn listing(person: TestClient, site_id: Str, is_listed: Bool) -> ExportCall<()> {
  take_down = person.send(Server.sites.one(site_id)).my_take_down else :own
  Server.sites.set_listed(site_id, Seen.of(take_down), is_listed)
}

// `to` is the name that the new manager was invited by.
pub fn handing_over(consultant: TestClient, site_id: Str, to: Str) -> ExportCall<()> {
  tenure = consultant.send(Server.sites.one(site_id)).tenure else panic("they can't hand it over")
  Server.handovers.hand_over(Seen.of(tenure), id_of(consultant, to))
}

// ## Races

// Sends the calls at the same moment, give or take a few milliseconds. A scene is too long for
// `simulate` to try many orders by itself, so each seed gives the callers other head starts.
pub fn race(seed: sim.Seed, sent: [Call]) -> List<Reply> {
  var rng = random.new(seed)
  lags = sent.map(_ => 1ms * rng.below(4))
  simulate(only: [], () => tasks.map_index(sent.size, i => {
    sim.sleep(lags[i])
    sent[i].send()
  }))
}

pub fn has_worked(reply: Reply) -> Bool { reply.status() < 300 }
