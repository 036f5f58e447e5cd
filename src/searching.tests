// The search boxes above the tables.
import test_tabs { BrowserTab, css }
import server/scenarios { wait }
import ../share/soil { Soil }
import ./examples { plan_for, posting_for, terms_for }
import ./main { play }
import ./moves { approving, proposing }
import ./scene { Scene, scene_with_deal }
import ./sites

with scenarios, test_tabs

// The names of the sites in the rows that a search finds.
fn sites_found(tab: BrowserTab, words: Str) -> List<Text> {
  tab.type(css("input[type=search]"), words)
  wait(1s)
  tab.texts(css("tbody strong, tbody a[href^='/sites/']"))
}

test "a soil class's name finds the matches, deals and fills that show it" {
  play(() => {
    (scene, _, park) = scene_with_deal()
    Scene { dee, eve, .. } = scene
    _ = eve.send(approving(eve, park, [:clay, :silt]))
    plan = plan_for(8, 26, 12, 100)
    pit = dee.send(Server.sites.post(:dig, posting_for("Pit", plan, soil: :silt)))
    _ = dee.send(proposing(dee, pit, park, terms_for(1)))
    _ = dee.send(Server.sites.post(:fill, posting_for("Bank", plan, soil: :silt)))

    address = each("/matches", "/deals", "/approvals")
    tab = eve.open_tab(address)
    for words in ["River silt", "RIVER"] {
      expect sites_found(tab, words)
        == [if address == "/approvals" { "Bank" } else { "Pit" }, "Park"]
    }

    expect sites_found(tab, "Crushed rock").is_empty()
  })
}

// There's a dig of each class, which has a match and an offer with Park, and a fill that asks for
// each. Park may take them all.
test "on every screen, each word of each class finds just the rows that show that class" {
  set_time_limit(2m)
  play(() => {
    (scene, _, park) = scene_with_deal()
    Scene { dee, eve, .. } = scene
    _ = eve.send(approving(eve, park, Soil.all))
    for number, soil in Soil.all {
      posting = posting_for("Site {number}", plan_for(8, 26, 12, 100), soil: soil)
      _ = dee.send(proposing(dee, dee.send(Server.sites.post(:dig, posting)), park, terms_for(1)))
      _ = dee.send(Server.sites.post(:fill, posting))
    }

    tab = eve.open_tab(each("/board", "/matches", "/deals", "/approvals"))
    rows = tab.texts(css("tbody tr"))
    for soil in Soil.all {
      showing = rows.filter(row => row.contains(soil.label))
      expect not showing.is_empty()
      for words in [soil.label] + soil.label.words().list() {
        _ = sites_found(tab, words.upper_ascii())
        expect tab.texts(css("tbody tr")) == showing
      }
    }
  })
}
