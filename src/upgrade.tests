// Opens a store that was saved before there were holds, or figures in a review. In it, Ann has the
// digs Basin and Pond, and a consultant has taken Pond off the board. Bo's fill, Levee, is approved
// for clay.
import test_tabs { css }
import server/scenarios { TestClient, anonymous, checkpoint }
import ./account { mailed_code, signed_in }
import ./main { play_on }
import ./matches
import ./overview
import ./reset
import ./sites

with scenarios, test_tabs

const first_file: [u8] = embed "earlier_store/state.0"
const second_file: [u8] = embed "earlier_store/state.1"

fn play_upgraded(scene: fn()) {
  play_on([("data/state.0", first_file), ("data/state.1", second_file)], "UTC0", scene)
}

// A scene can't check a password that the real server has hashed, so this resets it.
fn returning(name: Str) -> TestClient {
  since = checkpoint()
  anonymous().send(Server.reset.send_link("{name}@example.com"))
  anonymous().send(Server.reset.set_password(mailed_code(name, since), "a-password"))
  signed_in(name)
}

test "a site that was already off the board counts as taken off by its manager" {
  play_upgraded(() => {
    ann = returning("ann")
    tab = ann.open_tab("/")
    tab.click("Pond")
    expect tab.texts(css("p.alert")) == [
      "Its manager took this site off the board, so it gets no matches. Only its manager can undo that.",
    ]
    tab.click("Put back on the board")
    expect ann.send(Server.sites.board()).size == 3
  })
}

test "a review that has no figures waits once more, without the mark" {
  play_upgraded(() => {
    admin = returning("admin")
    expect admin.send(Server.matches.list()).map(it => it.loads) == [80]
    office = admin.open_tab("/")
    expect office.texts(css("nav .badge")) == ["1"]
    expect office.texts(css(".to-review li"))
      == ["Levee Levee Lane · 80 loads from Mar 8 Waiting for another review Clay Review"]
    office.visit("/approvals")
    expect office.texts(css("tbody tr"))
      == ["Levee Levee Lane Clay Clay Waiting for another review Review"]
    office.click("Review Levee")
    office.click("Save review")
    expect office.texts(css("tbody tr")) == ["Levee Levee Lane Clay Clay Change"]
    expect admin.send(Server.overview.waiting()).reviews == 0
  })
}
