// What people see of a change to a deal.
import calls { Edit }
import csv
import test_tabs { BrowserTab, css }
import server/scenarios { TestClient, becomes_true, wait }
import ./examples { march }
import ./main { play }
import ./matches
import ./moves { accepting_change, calling_off, changing }
import ./observing { badges }
import ./scene { Scene, scene_with_deal }
import ./sites

with scenarios, test_tabs

fn matched(manager: TestClient) -> List<Text> {
  manager.send(Server.matches.list()).map(it => Text("{it.fill.name} {it.loads}"))
}

test "an open change waits for the other manager, and moves no figure" {
  play(() => {
    (scene, id, _) = scene_with_deal(last: 19)
    Scene { ann, bo, admin, basin, .. } = scene
    bo.send(changing(bo, id, [(10, 0), (22, 10)]))

    tab = ann.open_tab("/")
    expect tab.texts(css("nav .badge")) == ["1"]
    expect tab.texts(css(".stats > div"))[0] == "Offers and changes to answer 1"
    expect tab.texts(css(".deals tbody tr")) == [
      "Basin Your site Levee bo Clay Mar 8 – Mar 19, 2027 Up to 10 a day 100 Change to answer Agreed",
    ]
    tab.click("Basin to Levee: Change to answer")
    expect badges(tab) == ["Agreed", "Change to answer"]
    tab.visit("/trucks?day=2027-03-10")
    expect tab.texts(css(".week > li"))[2] == "Wed, Mar 10 10 loads 10 Basin → Levee Clay"

    expect bo.open_tab("/").count(css("nav .badge, .deals")) == 0
    expect bo.open_tab("/deals").texts(css(".badge")) == ["Change sent"]
    expect admin.open_tab("/deals").texts(css(".badge")) == ["Change proposed"]
    expect scene.cy.open_tab("/sites/{basin}").count(css("nav .badge, .deals")) == 0
  })
}

test "a deal that was called off still says so while its change is open" {
  play(() => {
    (scene, id, _) = scene_with_deal(last: 19)
    Scene { ann, bo, .. } = scene
    wait(24h * 8)
    ann.send(calling_off(ann, id))
    ann.send(changing(ann, id, [(9, 3)]))
    expect ann.open_tab("/").texts(css(".deals tbody td:last-child")) == ["Change sent Called off"]
    expect badges(bo.open_tab("/deals/{id}")) == ["Called off", "Change to answer"]
  })
}

test "every figure follows the days that fell short" {
  play(() => {
    (scene, id, _) = scene_with_deal(last: 19)
    wait(24h * 9)
    scene.change(id, [(9, 0), (10, 6)])
    expect scene.loads(id) == 86 and matched(scene.ann) == ["Levee 14", "Park 14"]

    tab = scene.ann.open_tab("/deals/{id}")
    expect tab.texts(css(".tickets li"))[..4]
      == ["Mon, Mar 8 10", "Tue, Mar 9 0 of 10", "Wed, Mar 10 6 of 10", "Thu, Mar 11 10"]
    tab.click("Overview")
    expect tab.texts(css(".stats > div"))
      == ["Offers to answer 0", "Loads today 6", "Loads in the next 7 days 46"]
    expect tab.has_text(css("article"), "86 of 100 loads agreed")

    tab.click("Trucks")
    expect tab.is_visible("Mar 8 – Mar 14, 2027 · 36 loads agreed")
    tab.click("Download")
    expect csv.rows(tab.downloads()[0].text(), ',')[1..].map(row => Text("{row[0]} {row[6]}"))
      == ["2027-03-08 10", "2027-03-10 6", "2027-03-11 10", "2027-03-12 10"]
  })
}

fn changed_days(tab: BrowserTab) -> List<Text> { tab.texts(css(".changed-days li")) }

test "the other manager sees a change's old and new figures, and a consultant can only look" {
  play(() => {
    (scene, id, _) = scene_with_deal(last: 19)
    Scene { ann, bo, admin, .. } = scene
    bo.send(changing(bo, id, [(22, 10), (10, 0)]))
    (anns, bos, office) =
      (ann.open_tab("/deals/{id}"), bo.open_tab("/deals/{id}"), admin.open_tab("/deals/{id}"))
    for tab in [anns, bos, office] {
      expect changed_days(tab) == ["Wed, Mar 10 10 → 0", "Mon, Mar 22 0 → 10"]
      expect tab.is_visible("The total stays at 100 loads.")
    }

    expect bos.is_visible("You propose a change to 2 days") and not bos.is_visible("Accept change")
    expect office.is_visible("bo proposes a change to 2 days")
    expect office.count(css("main button")) == 0

    anns.click("Accept change")
    expect becomes_true(15s, () => badges(bos) == ["Agreed"]) and changed_days(anns).is_empty()
    expect bos.texts(css(".stats > div"))
      == ["Loads agreed 100", "Most in a day 10", "First day Mar 8, 2027", "Last day Mar 22, 2027"]
    expect bos.texts(css(".tickets li"))[1..3] == ["Tue, Mar 9 10", "Thu, Mar 11 10"]
    moves = bos.texts(css(".thread li"))
    expect moves[2].contains("You proposed a change to 2 days, for 100 loads in all.")
    expect moves[3].contains("ann accepted the change.")
  })
}

test "a change can be declined or withdrawn, and the thread says which" {
  (button, move) = each(("Decline", "declined the change."), ("Withdraw", "withdrew the change."))
  play(() => {
    (scene, id, _) = scene_with_deal(last: 19)
    Scene { ann, bo, .. } = scene
    ann.send(changing(ann, id, [(9, 12), (10, 8)]))
    tab = (if button == "Decline" { bo } else { ann }).open_tab("/deals/{id}")
    tab.click(button)
    tab.click("{button} it")
    expect badges(tab) == ["Agreed"] and tab.texts(css(".thread li"))[3].contains("You {move}")
    expect tab.texts(css(".tickets b")) == List.filled(10, Text("10"))
  })
}

test "Accept is stopped once if the change was replaced while the manager looked away" {
  play(() => {
    (scene, id, _) = scene_with_deal(last: 19)
    Scene { ann, bo, .. } = scene
    bo.send(changing(bo, id, [(9, 5)]))
    tab = ann.open_tab("/deals/{id}")
    tab.hide()
    bo.send(changing(bo, id, [(9, 1)]))
    tab.show()
    tab.click("Accept change")
    expect tab.has_text(css("body"), "has changed since") and scene.loads(id) == 100

    tab.set_network(each(:ok, :lost_reply(1), :repeat(5s)))
    tab.click("Accept change")
    wait(45s)
    expect scene.loads(id) == 91 and tab.count(css(".thread li")) == 5
  })
}

// ## The form

fn enter(tab: BrowserTab, day: Int, loads: Int, until: Int? = none) {
  tab.type("Day", "{march(day)}")
  if until is some(last) { tab.type("Until (optional)", "{march(last)}") }
  tab.type("Loads a day", "{loads}")
}

fn drafted_days(tab: BrowserTab) -> List<Text> { tab.texts(css(".change-form li")) }

test "a manager sees each changed day and the new total before sending" {
  play(() => {
    (scene, id, _) = scene_with_deal(last: 19)
    tab = scene.bo.open_tab("/deals/{id}")
    tab.click("Change loads")
    enter(tab, 9, 10)
    expect tab.is_visible("This alters nothing yet.") and tab.is_disabled("Send change")
    enter(tab, 10, 0)
    expect tab.is_visible("The total goes from 100 to 90 loads.")
    tab.click("Add another day")

    // A day that's half entered isn't dropped without a word.
    tab.type("Day", "2027-03-13")
    expect tab.is_disabled("Send change")
    tab.type("Loads a day", "10")
    tab.click("Send change")
    expect tab.is_visible("Basin has room for no loads from this deal on Sat, Mar 13.")

    tab.click("Leave out Sat, Mar 13")
    enter(tab, 22, 10)
    expect drafted_days(tab) == ["Wed, Mar 10 10 → 0", "Mon, Mar 22 0 → 10"]
    expect tab.is_visible("The total stays at 100 loads.")
    tab.click("Send change")
    expect badges(tab) == ["Agreed", "Change sent"] and not tab.is_visible("Send change")
    expect changed_days(tab) == ["Wed, Mar 10 10 → 0", "Mon, Mar 22 0 → 10"]

    tab.click("Replace")
    expect drafted_days(tab).size == 2 and tab.value("Day") == ""
    tab.click("Clear all")
    enter(tab, 8, 1)
    tab.click("Send change")
    expect changed_days(tab) == ["Mon, Mar 8 10 → 1"]
  })
}

test "a change whose day has come says so, and can be countered with the same figure" {
  play(() => {
    (scene, id, _) = scene_with_deal(last: 19)
    Scene { ann, bo, .. } = scene
    wait(24h * 7)
    bo.send(changing(bo, id, [(9, 6)]))
    wait(24h)
    tab = ann.open_tab("/deals/{id}")
    expect tab.is_disabled("Accept change")
      and tab.texts(css(".open-change .alert")) == [
        "This change can't be accepted as it is. Tue, Mar 9 was still to come when it was proposed, and has now come.",
      ]
    tab.click("Counter")
    tab.click("Send change")
    bo.send(accepting_change(bo, id))
    expect becomes_true(15s, () => tab.texts(css(".tickets li"))[1] == "Tue, Mar 9 6 of 10")
  })
}

test "a deal can be emptied in one go, stays listed, and can be given loads again" {
  play(() => {
    (scene, id, _) = scene_with_deal(last: 19)
    Scene { ann, bo, admin, basin, .. } = scene
    tab = bo.open_tab("/deals/{id}")
    tab.click("Change loads")
    enter(tab, 8, 0, until: 19)
    expect drafted_days(tab).size == 10
    tab.click("Send change")
    ann.send(accepting_change(ann, id))
    expect scene.loads(id) == 0 and matched(ann) == ["Levee 100", "Park 50"]
    for person in [ann, bo, admin, scene.cy] {
      expect person.open_tab("/").is_visible("On the board now")
    }

    for address in ["/deals", "/sites/{basin}"] {
      expect ann.open_tab(address).texts(css(".deals tbody tr"))
        == ["Basin Your site Levee bo Clay No days 0 No loads"]
    }

    anns = ann.open_tab("/deals/{id}")
    expect anns.texts(css(".stats > div")) == ["Loads agreed 0"] and badges(anns) == ["No loads"]
    anns.click("Change loads")
    enter(anns, 18, 6, until: 23)
    anns.click("Send change")
    bo.send(accepting_change(bo, id))
    expect scene.loads(id) == 24
      and bo.open_tab("/deals/{id}").texts(css(".tickets li"))
        == ["Thu, Mar 18 6", "Fri, Mar 19 6", "Mon, Mar 22 6", "Tue, Mar 23 6"]
  })
}

test "a run of days has those that both sites work, whether or not they've come" {
  play(() => {
    (scene, id, _) = scene_with_deal(last: 19)
    Scene { ann, bo, basin, levee, .. } = scene
    _ = ann.send(Server.sites.set_day_limit(basin, march(23), Edit.of(12, 0)))
    _ = bo.send(Server.sites.set_day_limit(levee, march(24), Edit.of(12, 0)))
    for day in [20, 21] {
      _ = ann.send(Server.sites.set_day_limit(basin, march(day), Edit.of(0, 5)))
    }

    _ = bo.send(Server.sites.set_day_limit(levee, march(20), Edit.of(0, 5)))
    wait(24h * 18)

    tab = ann.open_tab("/deals/{id}")
    tab.click("Change loads")
    enter(tab, 23, 2, until: each(24, 1))
    expect tab.is_visible("The two sites share no working days between those dates.")
    enter(tab, 18, 2, until: 31)
    expect drafted_days(tab) == [
      "Thu, Mar 18 10 → 2", "Fri, Mar 19 10 → 2", "Sat, Mar 20 0 → 2", "Mon, Mar 22 0 → 2",
      "Thu, Mar 25 0 → 2", "Fri, Mar 26 0 → 2",
    ]
  })
}

test "Send is stopped once if the other manager proposes a change meanwhile" {
  play(() => {
    (scene, id, _) = scene_with_deal(last: 19)
    Scene { ann, bo, .. } = scene
    tab = ann.open_tab("/deals/{id}")
    tab.click("Change loads")
    enter(tab, 8, 1)
    bo.send(changing(bo, id, [(9, 2)]))
    expect becomes_true(15s, () => tab.is_visible("bo proposes a change to 1 day"))
    tab.click("Send change")
    expect changed_days(tab) == ["Tue, Mar 9 10 → 2", "Mon, Mar 8 10 → 1"]
    tab.click("Send change")
    expect changed_days(tab) == ["Mon, Mar 8 10 → 1"]
  })
}

test "no screen breaks, whatever is pressed while a change is open" {
  set_time_limit(3m)
  play(() => {
    (scene, id, _) = scene_with_deal(last: 19)
    Scene { ann, bo, .. } = scene
    bo.send(changing(bo, id, [(10, 0), (22, 10)]))
    ann.open_tab("/deals/{id}").run_random_steps(60)
  })
}
