// What people see of a change to a deal.
import csv
import test_tabs { BrowserTab, css }
import server/scenarios { TestClient, becomes_true, wait }
import ./changes { running_deal }
import ./main { play }
import ./matches
import ./scene { Scene, calling_off, changing }

with scenarios, test_tabs

fn badges(tab: BrowserTab) -> List<Text> { tab.texts(css("hgroup .badge")) }

fn matched(manager: TestClient) -> List<Text> {
  manager.send(Server.matches.list()).map(it => Text("{it.fill.name} {it.loads}"))
}

test "an open change waits for the other manager, and moves no figure" {
  play(() => {
    running = running_deal()
    (Scene { ann, bo, admin, basin, .. }, id) = (running.scene, running.id)
    bo.send(changing(bo, id, [(10, 0), (22, 10)]))

    tab = ann.open_tab("/")
    expect tab.texts(css("nav .badge")) == ["1"]
    expect tab.texts(css(".stats > div"))[0] == "Offers and changes to answer 1"
    expect tab.texts(css(".deals tbody tr")) == [
      "Basin Your site Levee bo Clay Mar 8 – Mar 19, 2027 Up to 10 a day 100 Change to answer Agreed",
    ]
    tab.click("Basin to Levee: Change to answer")
    expect badges(tab) == ["Agreed", "Change to answer"]
    tab.visit("/trucks?day=2027-03-10")
    expect tab.texts(css(".week > li"))[2] == "Wed, Mar 10 10 loads 10 Basin → Levee Clay"

    expect bo.open_tab("/").count(css("nav .badge, .deals")) == 0
    expect bo.open_tab("/deals").texts(css(".badge")) == ["Change sent"]
    expect admin.open_tab("/deals").texts(css(".badge")) == ["Change proposed"]
    expect running.cy.open_tab("/sites/{basin}").count(css("nav .badge, .deals")) == 0
  })
}

test "a deal that was called off still says so while its change is open" {
  play(() => {
    running = running_deal()
    (Scene { ann, bo, .. }, id) = (running.scene, running.id)
    wait(24h * 8)
    ann.send(calling_off(ann, id))
    ann.send(changing(ann, id, [(9, 3)]))
    expect ann.open_tab("/").texts(css(".deals tbody td:last-child")) == ["Change sent Called off"]
    expect badges(bo.open_tab("/deals/{id}")) == ["Called off", "Change to answer"]
  })
}

test "every figure follows the days that fell short" {
  play(() => {
    running = running_deal()
    wait(24h * 9)
    running.scene.change(running.id, [(9, 0), (10, 6)])
    expect running.loads() == 86 and matched(running.scene.ann) == ["Levee 14", "Park 14"]

    tab = running.scene.ann.open_tab("/deals/{running.id}")
    expect tab.texts(css(".tickets li"))[..4]
      == ["Mon, Mar 8 10", "Tue, Mar 9 0 of 10", "Wed, Mar 10 6 of 10", "Thu, Mar 11 10"]
    tab.click("Overview")
    expect tab.texts(css(".stats > div"))
      == ["Offers to answer 0", "Loads today 6", "Loads in the next 7 days 46"]
    expect tab.has_text(css("article"), "86 of 100 loads agreed")

    tab.click("Trucks")
    expect tab.is_visible("Mar 8 – Mar 14, 2027 · 36 loads agreed")
    tab.click("Download")
    expect csv.rows(tab.downloads()[0].text(), ',')[1..].map(row => Text("{row[0]} {row[6]}"))
      == ["2027-03-08 10", "2027-03-10 6", "2027-03-11 10", "2027-03-12 10"]
  })
}

fn changed_days(tab: BrowserTab) -> List<Text> { tab.texts(css(".changed-days li")) }

test "the other manager sees a change's old and new figures, and a consultant can only look" {
  play(() => {
    running = running_deal()
    (Scene { ann, bo, admin, .. }, id) = (running.scene, running.id)
    bo.send(changing(bo, id, [(22, 10), (10, 0)]))
    (anns, bos, office) =
      (ann.open_tab("/deals/{id}"), bo.open_tab("/deals/{id}"), admin.open_tab("/deals/{id}"))
    for tab in [anns, bos, office] {
      expect changed_days(tab) == ["Wed, Mar 10 10 → 0", "Mon, Mar 22 0 → 10"]
      expect tab.is_visible("The total stays at 100 loads.")
    }

    expect bos.is_visible("You propose a change to 2 days") and not bos.is_visible("Accept change")
    expect office.is_visible("bo proposes a change to 2 days")
    expect office.count(css("main button")) == 0

    anns.click("Accept change")
    expect becomes_true(15s, () => badges(bos) == ["Agreed"]) and changed_days(anns).is_empty()
    expect bos.texts(css(".stats > div"))
      == ["Loads agreed 100", "Most in a day 10", "First day Mar 8, 2027", "Last day Mar 22, 2027"]
    expect bos.texts(css(".tickets li"))[1..3] == ["Tue, Mar 9 10", "Thu, Mar 11 10"]
    moves = bos.texts(css(".thread li"))
    expect moves[2].contains("You proposed a change to 2 days, for 100 loads in all.")
    expect moves[3].contains("ann accepted the change.")
  })
}

test "a change can be declined or withdrawn, and the thread says which" {
  (button, move) = each(("Decline", "declined the change."), ("Withdraw", "withdrew the change."))
  play(() => {
    running = running_deal()
    (Scene { ann, bo, .. }, id) = (running.scene, running.id)
    ann.send(changing(ann, id, [(9, 12), (10, 8)]))
    tab = (if button == "Decline" { bo } else { ann }).open_tab("/deals/{id}")
    tab.click(button)
    tab.click("{button} it")
    expect badges(tab) == ["Agreed"] and tab.texts(css(".thread li"))[3].contains("You {move}")
    expect tab.texts(css(".tickets b")) == List.filled(10, Text("10"))
  })
}

test "Accept is stopped once if the change was replaced while the manager looked away" {
  play(() => {
    running = running_deal()
    (Scene { ann, bo, .. }, id) = (running.scene, running.id)
    bo.send(changing(bo, id, [(9, 5)]))
    tab = ann.open_tab("/deals/{id}")
    tab.hide()
    bo.send(changing(bo, id, [(9, 1)]))
    tab.show()
    tab.click("Accept change")
    expect tab.has_text(css("body"), "has changed since") and running.loads() == 100

    tab.set_network(each(:ok, :lost_reply(1), :repeat(5s)))
    tab.click("Accept change")
    wait(45s)
    expect running.loads() == 91 and tab.count(css(".thread li")) == 5
  })
}
