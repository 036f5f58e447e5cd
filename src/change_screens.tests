// What people see of a change to a deal.
import csv
import test_tabs { BrowserTab, css }
import server/scenarios { TestClient, wait }
import ./changes { running_deal }
import ./main { play }
import ./matches
import ./scene { Scene, calling_off, changing }

with scenarios, test_tabs

fn badges(tab: BrowserTab) -> List<Text> { tab.texts(css("hgroup .badge")) }

fn matched(manager: TestClient) -> List<Text> {
  manager.send(Server.matches.list()).map(it => Text("{it.fill.name} {it.loads}"))
}

test "an open change waits for the other manager, and moves no figure" {
  play(() => {
    running = running_deal()
    (Scene { ann, bo, admin, basin, .. }, id) = (running.scene, running.id)
    bo.send(changing(bo, id, [(10, 0), (22, 10)]))

    tab = ann.open_tab("/")
    expect tab.texts(css("nav .badge")) == ["1"]
    expect tab.texts(css(".stats > div"))[0] == "Offers and changes to answer 1"
    expect tab.texts(css(".deals tbody tr")) == [
      "Basin Your site Levee bo Clay Mar 8 – Mar 19, 2027 Up to 10 a day 100 Change to answer Agreed",
    ]
    tab.click("Basin to Levee: Change to answer")
    expect badges(tab) == ["Agreed", "Change to answer"]
    tab.visit("/trucks?day=2027-03-10")
    expect tab.texts(css(".week > li"))[2] == "Wed, Mar 10 10 loads 10 Basin → Levee Clay"

    expect bo.open_tab("/").count(css("nav .badge, .deals")) == 0
    expect bo.open_tab("/deals").texts(css(".badge")) == ["Change sent"]
    expect admin.open_tab("/deals").texts(css(".badge")) == ["Change proposed"]
    expect running.cy.open_tab("/sites/{basin}").count(css("nav .badge, .deals")) == 0
  })
}

test "a deal that was called off still says so while its change is open" {
  play(() => {
    running = running_deal()
    (Scene { ann, bo, .. }, id) = (running.scene, running.id)
    wait(24h * 8)
    ann.send(calling_off(ann, id))
    ann.send(changing(ann, id, [(9, 3)]))
    expect ann.open_tab("/").texts(css(".deals tbody td:last-child")) == ["Change sent Called off"]
    expect badges(bo.open_tab("/deals/{id}")) == ["Called off", "Change to answer"]
  })
}

test "every figure follows the days that fell short" {
  play(() => {
    running = running_deal()
    wait(24h * 9)
    running.scene.change(running.id, [(9, 0), (10, 6)])
    expect running.loads() == 86 and matched(running.scene.ann) == ["Levee 14", "Park 14"]

    tab = running.scene.ann.open_tab("/deals/{running.id}")
    expect tab.texts(css(".tickets li"))[..4]
      == ["Mon, Mar 8 10", "Tue, Mar 9 0 of 10", "Wed, Mar 10 6 of 10", "Thu, Mar 11 10"]
    tab.click("Overview")
    expect tab.texts(css(".stats > div"))
      == ["Offers to answer 0", "Loads today 6", "Loads in the next 7 days 46"]
    expect tab.has_text(css("article"), "86 of 100 loads agreed")

    tab.click("Trucks")
    expect tab.is_visible("Mar 8 – Mar 14, 2027 · 36 loads agreed")
    tab.click("Download")
    expect csv.rows(tab.downloads()[0].text(), ',')[1..].map(row => Text("{row[0]} {row[6]}"))
      == ["2027-03-08 10", "2027-03-10 6", "2027-03-11 10", "2027-03-12 10"]
  })
}
