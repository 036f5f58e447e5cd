// The people and sites that most scenes begin with.
import server/scenarios { TestClient }
import ../share/posting { Posting }
import ../share/room { Terms }
import ../share/soil { Soil }
import ./examples { basin, levee }
import ./moves { accepting, accepting_change, approving, changing, proposing }
import ./sites
import ./users { invited, signed_in }

// Ann manages the basin and Bo the levee, which may take clay. They share five days, from the 8th
// to the 12th, at up to 10 loads a day.
pub data Scene { ann: TestClient, bo: TestClient, admin: TestClient, basin: Text, levee: Text }

pub fn set_scene(dig: Posting = basin()) -> Scene {
  (ann, bo, admin) = (invited("ann"), invited("bo"), signed_in("admin"))
  basin_id = ann.send(Server.sites.post(:dig, dig))
  levee_id = approved_fill(bo, admin, levee(), [:clay])
  Scene { ann, bo, admin, basin: basin_id, levee: levee_id }
}

pub fn approved_fill(
  manager: TestClient,
  admin: TestClient,
  posting: Posting,
  soils: List<Soil>,
) -> Text {
  id = manager.send(Server.sites.post(:fill, posting))
  _ = admin.send(approving(admin, id, soils))
  id
}

// Ann offers the levee these terms. Returns the deal's id.
pub fn Scene.offer(self, terms: Terms) -> Text { @ann.send(proposing(@ann, @basin, @levee, terms)) }

// The same, and Bo accepts.
pub fn Scene.agree(self, terms: Terms) -> Text {
  id = @offer(terms)
  @bo.send(accepting(@bo, id))
  id
}

pub fn Scene.booked(self, site_id: Str) -> Int {
  @admin.send(Server.sites.one(site_id)).site.booked
}

// Ann proposes the change, and Bo accepts.
pub fn Scene.change(self, id: Str, days: [(Int, Int)]) {
  @ann.send(changing(@ann, id, days))
  @bo.send(accepting_change(@bo, id))
}
