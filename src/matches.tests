import calls { Edit }
import test_tabs { css }
import server/scenarios { wait }
import ./examples { march, plan_for, posting_for }
import ./main { play }
import ./moves { approving, listing }
import ./scene { approved_fill, set_scene }

with scenarios

test "a fill is matched with approved soil only, and the class that it asked for comes first"
    with test_tabs {
  play(() => {
    scene = set_scene()
    dee = scene.dee
    _ = dee.send(
      Server.sites.post(:dig, posting_for("Quarry", plan_for(2, 31, 30, 500), soil: :rock))
    )
    _ = dee.send(
      Server.sites.post(:dig, posting_for("Depot", plan_for(2, 31, 30, 500), soil: :made_ground))
    )
    _ = dee.send(Server.sites.post(:dig, posting_for("Ditch", plan_for(18, 31, 4, 500))))
    _ = scene.admin.send(approving(scene.admin, scene.levee, [:clay, :rock]))
    expect scene.bo.open_tab("/sites/{scene.levee}").texts(css(".matches tbody tr")) == [
      "Basin Basin Lane · ann Clay 5 days Mar 8 – Mar 12, 2027 50 loads",
      "Ditch Ditch Lane · dee Clay 2 days Mar 18 – Mar 19, 2027 8 loads",
      "Quarry Quarry Lane · dee Crushed rock Approved, but not first choice 10 days Mar 8 – Mar 19, 2027 80 loads",
    ]
  })
}

test "there's no match without a review, a shared day or a second manager" {
  play(() => {
    scene = set_scene()
    dee = scene.dee
    _ = dee.send(Server.sites.post(:fill, posting_for("Unreviewed", plan_for(2, 31, 9, 90))))
    _ = approved_fill(dee, scene.admin, posting_for("Later", plan_for(13, 31, 9, 90)), [:clay])
    _ = approved_fill(scene.ann, scene.admin, posting_for("Own", plan_for(2, 31, 9, 90)), [:clay])
    expect scene.ann.send(Server.matches.for_site(scene.basin)).map(it => copy it.fill.name)
      == ["Levee"]
    scene.bo.send(listing(scene.bo, scene.levee, false))
    expect scene.ann.send(Server.matches.for_site(scene.basin)).is_empty()
  })
}

test "a match shrinks with a day off, and as its days pass" {
  play(() => {
    scene = set_scene()
    _ = scene.bo.send(Server.sites.set_day_limit(scene.levee, march(12), Edit.of(10, 3)))
    expect scene.ann.send(Server.matches.list())[0].loads == 43
    wait(24h * 8)
    expect scene.ann.send(Server.matches.list())[0].loads == 23
    wait(24h * 3)
    expect scene.ann.send(Server.matches.list()).is_empty()
  })
}

test "a site is on the board, and matched, until its last day begins" {
  play(() => {
    scene = set_scene()
    wait(24h * 10)
    expect scene.bo.send(Server.sites.board()).size == 2
    expect scene.bo.send(Server.matches.list()).map(it => (it.loads, it.days)) == [(10, 1)]
    wait(24h)
    expect scene.bo.send(Server.sites.board()).map(it => copy it.id) == [scene.levee]
  })
}

test "a manager's list has their own matches, and a consultant's has everyone's" with test_tabs {
  play(() => {
    scene = set_scene()
    _ = scene.dee.send(Server.sites.post(:dig, posting_for("Ditch", plan_for(18, 31, 4, 500))))
    expect scene.ann.open_tab("/matches").texts(css("tbody tr"))
      == ["Basin Your site Levee bo Clay 5 days Mar 8 – Mar 12, 2027 50 loads"]
    expect scene.admin.open_tab("/matches").texts(css("tbody .row-link")) == ["50 loads", "8 loads"]
  })
}
