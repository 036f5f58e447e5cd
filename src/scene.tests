// The people and sites that most scenes begin with.
import server/scenarios { TestClient }
import ../share/posting { Posting }
import ../share/soil { Soil }
import ./account { joined, signed_in }
import ./approvals { approving }
import ./examples { basin, levee }
import ./sites

// Ann manages the basin and Bo the levee, which may take clay. They share five days, from the 8th
// to the 12th, at up to 10 loads a day.
pub data Scene { ann: TestClient, bo: TestClient, admin: TestClient, basin: Text, levee: Text }

pub fn set_scene() -> Scene {
  (ann, bo, admin) = (joined("ann"), joined("bo"), signed_in("admin"))
  basin_id = ann.send(Server.sites.post(:dig, basin()))
  levee_id = approved_fill(bo, admin, levee(), [:clay])
  Scene { ann, bo, admin, basin: basin_id, levee: levee_id }
}

pub fn approved_fill(
  manager: TestClient,
  admin: TestClient,
  posting: Posting,
  soils: List<Soil>,
) -> Text {
  id = manager.send(Server.sites.post(:fill, posting))
  _ = admin.send(approving(admin, id, soils))
  id
}
