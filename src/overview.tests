import test_tabs { BrowserTab, css }
import server/scenarios { becomes_true, wait }
import ../share/plan { TotalLoads }
import ../share/posting { Kind }
import ../share/soil { Soil }
import ./examples { plan_for, posting_for, terms_for }
import ./main { play }
import ./moves { accepting, approving, listing, proposing }
import ./scene { Scene, approved_fill, scene_with_deal, set_scene }
import ./users { invited }

with scenarios, test_tabs

test "a newcomer is shown how it works" {
  play(() => {
    expect invited("ann").open_tab("/").is_visible("Post a site")
  })
}

test "a manager sees what's waiting for them, their loads and how far along each site is" {
  play(() => {
    scene = set_scene()
    dee = scene.dee
    _ = scene.agree(terms_for(8, last: 10))
    _ = scene.offer(terms_for(1, first: 11))
    _ = scene.ann.send(
      Server.sites.post(:fill, posting_for("Park", plan_for(15, 31, 5, 30), soil: :topsoil))
    )
    yard = approved_fill(dee, scene.admin, posting_for("Yard", plan_for(2, 31, 9, 90)), [:clay])
    wait(24h * 8)
    tab = scene.ann.open_tab("/")
    expect tab.count(css("nav .badge")) == 0
    _ = dee.send(proposing(dee, scene.basin, yard, terms_for(2)))
    expect becomes_true(15s, () => tab.texts(css("nav .badge")) == ["1"])

    expect tab.texts(css(".stats > div"))
      == ["Offers to answer 1", "Loads today 8", "Loads in the next 7 days 16"]
    expect tab.texts(css(".deals .badge")) == ["Needs your answer"]
    expect tab.texts(css("article")) == [
      "Dirt available Clay Basin Mar 2 – Mar 12, 2027 24 of 100 loads agreed 2 matches",
      "Dirt wanted Topsoil Park Mar 15 – Mar 31, 2027 0 of 30 loads agreed Awaiting review",
    ]
    expect tab.texts(css(".balance .class"))[..3]
      == ["0 Topsoil 30", "76 Clay 146", "0 Sand and gravel 0"]
    expect tab.attribute(css("article.dig .meter > span"), "style")?.contains("24%") == true
    tab.click("Board")
    expect tab.texts(css("tbody td:last-child")).sorted() == ["30", "56", "76", "90"]
  })
}

test "a deal that a consultant stops is shown to its managers until its last day has passed" {
  play(() => {
    scene = set_scene()
    _ = scene.agree(terms_for(8, last: 8))
    _ = scene.admin.send(approving(scene.admin, scene.levee, []))
    wait(24h * 7)
    tab = scene.ann.open_tab("/")
    expect tab.texts(css(".deals .badge")) == ["Stopped"]
    tab.close()
    wait(24h)
    expect scene.ann.open_tab("/").count(css(".deals")) == 0
  })
}

// What the cards of Basin, Levee and Park say of them, on their managers' home screens.
fn Scene.outlooks(self) -> List<Text> {
  [copy @ann, copy @bo, copy @cy].flat_map(manager => {
    tab = manager.open_tab("/")
    shown = tab.texts(css("article .badge"))
    tab.close()
    shown
  })
}

test "a site says that it's all agreed for good, or else that it has no days left on its last" {
  play(() => {
    (scene, _, park) = scene_with_deal()
    Scene { ann, cy, basin, .. } = scene
    cy.send(
      accepting(cy, ann.send(proposing(ann, basin, park, terms_for(10, first: 15, last: 19))))
    )
    expect scene.outlooks() == ["All agreed", "0 matches", "All agreed"]
    wait(24h * 24)
    expect scene.outlooks() == ["All agreed", "0 matches", "All agreed"]
    wait(24h)
    expect scene.outlooks() == ["All agreed", "No days left", "All agreed"]
  })
}

test "a consultant reviews a new fill from their first screen" {
  play(() => {
    scene = set_scene()
    _ = scene.bo.send(Server.sites.post(:fill, posting_for("Park", plan_for(15, 31, 5, 30))))
    office = scene.admin.open_tab("/")
    expect office.texts(css("nav .badge")) == ["1"]
    expect office.texts(css(".to-review li"))
      == ["Park Park Lane · 30 loads from Mar 15 Clay Review"]
    office.click("Review Park")
    office.click("Save review")
    expect office.is_visible("Every receiving site on the board has been reviewed.")
  })
}

test "a consultant's first screen links to each held site, even one that's over" {
  play(() => {
    scene = set_scene()
    park = scene.bo.send(Server.sites.post(:fill, posting_for("Park", plan_for(15, 31, 5, 30))))
    for id in [scene.levee, scene.basin] { scene.admin.send(listing(scene.admin, id, false)) }
    for id in [scene.levee, park] { scene.bo.send(listing(scene.bo, id, false)) }
    wait(24h * 13)
    expect scene.ann.send(Server.overview.all()).held.is_empty()

    office = scene.admin.open_tab("/")
    expect office.texts(css(".held tbody tr")) == ["Basin Basin Lane ann", "Levee Levee Lane bo"]
    office.click("Levee")
    office.click("Lift the hold")
    office.click("Overview")
    expect office.texts(css(".held tbody tr")) == ["Basin Basin Lane ann"]
  })
}

// ## The chart

// Each figure has to be inside its own cell, which is clear of the labels and the window's edges.
fn expect_whole_figures(tab: BrowserTab) {
  cells = tab.bounding_boxes(css(".balance [role=cell]"))
  figures = tab.bounding_boxes(css(".balance [role=cell] > span"))
  expect figures.size == 2 * Soil.all.size
  for at, figure in figures {
    expect figure.x >= cells[at].x - 0.5
    expect figure.x + figure.width <= cells[at].x + cells[at].width + 0.5
  }

  expect not tab.overflows_horizontally(css("html"))
}

test "on a phone, the home screen shows all of 12,050 and 12,000" {
  play(() => {
    (scene, _, _) = scene_with_deal()
    Scene { ann, cy, eve, .. } = scene
    plan = plan_for(8, 26, 12, 12_000)
    _ = ann.send(Server.sites.post(:dig, posting_for("Cutting", plan)))
    _ = cy.send(Server.sites.post(:fill, posting_for("Road", plan, soil: :sand)))
    tab = ann.open_tab("/")
    tab.resize(390, 800)
    expect tab.texts(css(".balance .class"))[1..3]
      == ["12,050 Clay 100", "0 Sand and gravel 12,000"]
    expect_whole_figures(tab)

    office = eve.open_tab("/")
    office.resize(390, 800)
    expect office.texts(css(".to-review small")) == ["Road Lane · 12,000 loads from Mar 8"]
    expect not office.overflows_horizontally(css(".to-review small"))
  })
}

// Both sides have the longest bar and the widest figure of this many digits.
test "the chart shows whole figures of up to seven digits, at any width" {
  set_time_limit(2m)
  loads = each(9, 99, 999, 9_999, 99_999, 999_999, 8_888_888)
  play(() => {
    ann = invited("ann")
    for kind in Kind.all {
      for posted in 0..loads by 100_000 {
        plan = plan_for(8, 26, 12, TotalLoads(min(loads - posted, 100_000)))
        _ = ann.send(Server.sites.post(kind, posting_for("Site", plan, soil: :sand)))
      }
    }

    tab = invited("bo").open_tab("/")
    figure = loads.with_commas()
    expect tab.texts(css(".balance .class"))[2] == "{figure} Sand and gravel {figure}"
    for width in [320, 360, 390, 520, 600, 800, 1280] {
      tab.resize(width, 800)
      expect_whole_figures(tab)
    }
  })
}
