import calls { Edit }
import test_tabs { BrowserTab, css }
import time { Date }
import server/scenarios
import ../share/plan { Plan, Weekday }
import ./examples { march, plan_for, posting_for, terms_for }
import ./main { play }
import ./scene { approved_fill, set_scene }

with scenarios

test "the working shows each site's room by day, and which limit decides" with test_tabs {
  play(() => {
    scene = set_scene()
    _ = scene.ann.send(Server.sites.set_day_limit(scene.basin, march(9), Edit.of(12, 4)))
    _ = scene.bo.send(Server.sites.set_day_limit(scene.levee, march(11), Edit.of(10, 0)))
    tab = scene.ann.open_tab("/sites/{scene.basin}")
    tab.click("34 loads")
    expect tab.texts(css(".stats > div")) == [
      "Could exchange 34 loads",
      "Room on 4 shared days 34 This is the limit",
      "Left to remove 100",
      "Still needed 80",
    ]
    expect tab.texts(css(".date b")).join(" ") == "5 6 7 8 9 10 11 12 13 14 15"
    expect tab.texts(css(".bar.dig")).join(",") == "12,,,12,4,12,12,12,,,"
    expect tab.texts(css(".bar.fill")).join(",") == ",,,10,10,10,,10,,,10"
    expect tab.texts(css(".bar.both")).join(",") == ",,,10,4,10,,10,,,"
  })
}

test "any two sites can be compared, and soil that isn't approved comes to nothing" with test_tabs {
  play(() => {
    scene = set_scene()
    park =
      approved_fill(scene.dee, scene.admin, posting_for("Park", plan_for(2, 31, 9, 90)), [:topsoil])
    tab = scene.admin.open_tab("/matches")
    tab.type("Dirt available", "bas")
    tab.press("enter")
    tab.type("Dirt wanted", "Park (dee)")
    tab.click("Compare")
    expect tab.is_visible("A consultant hasn't approved clay for Park.")
    expect tab.texts(css(".stats > div"))[0] == "Could exchange 0 loads"
    expect scene.ann.send(Server.comparisons.one(park, scene.basin)) fails e and e.kind is :invalid
  })
}

test "sites whose dates don't meet say so" with test_tabs {
  play(() => {
    scene = set_scene()
    later =
      approved_fill(scene.bo, scene.admin, posting_for("Later", plan_for(13, 31, 9, 90)), [:clay])
    tab = scene.ann.open_tab("/matches/{scene.basin}/{later}")
    expect tab.is_visible("These sites have no dates in common from tomorrow on.")
  })
}

test "the longest job can be agreed, at the very end of the calendar" with test_tabs {
  play(() => {
    scene = set_scene()
    plan = Plan {
      first_day: Date.of(9997, 12, 31) else never,
      last_day: Date.of(9999, 12, 31) else never,
      weekdays: Weekday.all,
      loads_per_day: 999,
      total_loads: 100_000,
    }

    dig = scene.ann.send(Server.sites.post(:dig, posting_for("Canal", plan)))
    fill = approved_fill(scene.bo, scene.admin, posting_for("Polder", plan), [:clay])
    ann = scene.ann.open_tab("/matches/{dig}/{fill}")
    expect ann.is_visible("That comes to 100,000 loads over 101 days, Dec 31, 9997 – Apr 10, 9998.")
    ann.click("Send offer")
    bo = scene.bo.open_tab(ann.address())
    bo.click("Accept 100,000 loads")
    bo.click("Polder")
    expect bo.texts(css(".stats dd")) == ["100,000", "100,000", "0", "999"]
    for day in ["0000-01-01", "9999-12-31"] {
      bo.visit("/trucks?day={day}")
      expect bo.has_text(css("hgroup"), "· 0 loads agreed")
    }
  })
}

fn height(tab: BrowserTab, selector: Str) -> Text {
  style = tab.attribute(css(selector), "style") else ""
  style.replace("height:", "").replace(";", "").trim()
}

test "the bars are drawn to scale" with test_tabs {
  play(() => {
    scene = set_scene()
    _ = scene.agree(terms_for(4))
    tab = scene.ann.open_tab("/deals/{scene.offer(terms_for(2))}")

    // The basin's 12 a day is the tallest bar, at 3rem.
    monday = "[aria-label='Mon, Mar 8: 8 to load, 6 to tip, 6 shared, 2 offered']"
    parts = [".dig .free", ".dig .taken", ".fill .free", ".both .spare", ".both .free"]
    expect parts.map(part => height(tab, "{monday} {part}"))
      == ["2rem", "1rem", "1.5rem", "1rem", "0.5rem"]

    tab.click("Levee")
    expect height(tab, "[aria-label='Mon, Mar 8: 4 of 10 loads agreed'] .level") == "40%"
  })
}
