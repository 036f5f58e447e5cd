import csv
import test_tabs { css }
import server/scenarios { wait }
import ./examples { plan_for, posting_for, terms_for }
import ./main { play }
import ./moves { accepting, approving, calling_off, proposing }
import ./scene { approved_fill, set_scene }

with scenarios, test_tabs

test "a week has the loads that count, and no offers or other people's deals" {
  play(() => {
    scene = set_scene()
    dee = scene.dee
    called_off = scene.agree(terms_for(8))
    _ = scene.offer(terms_for(1))
    yard = approved_fill(dee, scene.admin, posting_for("Yard", plan_for(5, 10, 9, 90)), [:clay])
    dee.send(accepting(dee, scene.ann.send(proposing(scene.ann, scene.basin, yard, terms_for(3)))))
    wait(24h * 7)
    scene.bo.send(calling_off(scene.bo, called_off))

    ann = scene.ann.open_tab("/trucks")
    expect ann.is_visible("Mar 8 – Mar 14, 2027 · 17 loads agreed")
    expect ann.texts(css(".week > li"))[..4] == [
      "Mon, Mar 8 11 loads 8 Basin → Levee Clay 3 Basin → Yard Clay",
      "Tue, Mar 9 3 loads 3 Basin → Yard Clay",
      "Wed, Mar 10 3 loads 3 Basin → Yard Clay",
      "Thu, Mar 11 No trucks",
    ]
    expect scene.bo.open_tab("/trucks").texts(css(".haul")) == ["8 Basin → Levee Clay"]
    expect scene.admin.open_tab("/trucks").count(css(".haul")) == 4

    ann.click("Week before")
    ann.click("Download")
    expect csv.rows(ann.downloads()[0].text(), ',')[1..]
      == [["2027-03-05", "Basin", "Basin Lane", "Yard", "Yard Lane", "Clay", "3", ""]]
  })
}

test "the day on which a deal loses its approval is marked" {
  play(() => {
    scene = set_scene()
    _ = scene.agree(terms_for(8))
    wait(24h * 8)
    _ = scene.admin.send(approving(scene.admin, scene.levee, []))
    expect scene.bo.open_tab("/trucks").texts(css(".haul"))
      == ["8 Basin → Levee Clay", "8 Basin → Levee Clay Approval withdrawn on this day"]
  })
}

test "today's loads are marked even if their deal was called off before it lost its approval" {
  play(() => {
    scene = set_scene()
    id = scene.agree(terms_for(8))
    wait(24h * 8)
    scene.ann.send(calling_off(scene.ann, id))
    _ = scene.admin.send(approving(scene.admin, scene.levee, []))
    expect scene.bo.open_tab("/trucks").texts(css(".haul"))
      == ["8 Basin → Levee Clay", "8 Basin → Levee Clay Approval withdrawn on this day"]
  })
}
