// The people and sites that scenes begin with. A name has the same role in every test.
import server/scenarios { TestClient }
import ../share/posting { Posting }
import ../share/room { Terms }
import ../share/soil { Soil }
import ./deals
import ./examples { basin, levee, terms_for, three_week_site }
import ./moves { accepting, accepting_change, approving, changing, handing_over, proposing }
import ./people
import ./sites
import ./users { id_of, invited, signed_in }

// Ann manages the dig, Basin, and Bo the fill, Levee, which may take clay. Cy and Dee are managers
// too, and Eve is a consultant who isn't an admin.
pub data Scene {
  ann: TestClient,
  bo: TestClient,
  cy: TestClient,
  dee: TestClient,
  eve: TestClient,
  admin: TestClient,
  basin: Text,
  levee: Text,
}

// By default the two sites share five days, from the 8th to the 12th, at up to 10 loads a day.
pub fn set_scene(dig: Posting = basin(), fill: Posting = levee()) -> Scene {
  (ann, bo, cy, dee) = (invited("ann"), invited("bo"), invited("cy"), invited("dee"))
  (eve, admin) = (invited("eve", :consultant), signed_in("admin"))
  basin_id = ann.send(Server.sites.post(:dig, dig))
  levee_id = approved_fill(bo, eve, fill, [:clay])
  Scene { ann, bo, cy, dee, eve, admin, basin: basin_id, levee: levee_id }
}

// The same scene, further on. Basin has 100 loads, Levee needs 100, and Cy's fill, Park, needs 50.
// Ann and Bo have agreed 10 a day from the 8th to `last`. Returns the deal's id, and then Park's.
pub fn scene_with_deal(last: Int = 12) -> (Scene, Text, Text) {
  scene = set_scene(dig: three_week_site("Basin", 100), fill: three_week_site("Levee", 100))
  park = approved_fill(scene.cy, scene.eve, three_week_site("Park", 50), [:clay])
  deal = scene.agree(terms_for(10, first: 8, last: last))
  (scene, deal, park)
}

// ## Steps

pub fn approved_fill(
  manager: TestClient,
  consultant: TestClient,
  posting: Posting,
  soils: List<Soil>,
) -> Text {
  id = manager.send(Server.sites.post(:fill, posting))
  _ = consultant.send(approving(consultant, id, soils))
  id
}

// Ann offers Levee these terms. Returns the deal's id.
pub fn Scene.offer(self, terms: Terms) -> Text { @ann.send(proposing(@ann, @basin, @levee, terms)) }

// The same, and Bo accepts.
pub fn Scene.agree(self, terms: Terms) -> Text {
  id = @offer(terms)
  @bo.send(accepting(@bo, id))
  id
}

// Ann proposes the change, and Bo accepts.
pub fn Scene.change(self, id: Str, days: [(Int, Int)]) {
  @ann.send(changing(@ann, id, days))
  @bo.send(accepting_change(@bo, id))
}

pub fn Scene.hand(self, site_id: Str, to: Str) { @eve.send(handing_over(@eve, site_id, to)) }

pub fn Scene.set_disabled(self, name: Str, is_disabled: Bool) {
  @eve.send(Server.people.set_disabled(id_of(@eve, name), is_disabled))
}

pub fn Scene.make_consultant(self, name: Str) {
  @admin.send(Server.people.set_role(id_of(@admin, name), :consultant))
}

// ## Questions

pub fn Scene.booked(self, site_id: Str) -> Int { @eve.send(Server.sites.one(site_id)).site.booked }

pub fn Scene.manager_of(self, site_id: Str) -> Text {
  copy @eve.send(Server.sites.one(site_id)).site.manager
}

// The loads of Basin and Levee's only deal, which both sites have to count too.
pub fn Scene.loads(self, id: Str) -> Int {
  loads = @ann.send(Server.deals.one(id)).summary.loads
  expect @booked(@basin) == loads and @booked(@levee) == loads
  loads
}
