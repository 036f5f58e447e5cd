import test_tabs { css }
import server/scenarios
import ./examples { basin, levee }
import ./main { play }
import ./moves { approving }
import ./people
import ./scene { scene_with_deal }
import ./sites
import ./users { id_of, invited, signed_in }

with scenarios

test "a consultant reviews a fill, and its manager sees the result" with test_tabs {
  play(() => {
    bo = invited("bo")
    _ = bo.send(Server.sites.post(:dig, basin()))
    site = bo.open_tab("/sites/{bo.send(Server.sites.post(:fill, levee()))}")
    expect site.has_text(css("[aria-label=Approval]"), "Waiting for a consultant's review.")
    expect not site.is_visible("Review")

    office = invited("eve", :consultant).open_tab("/approvals")
    expect office.texts(css("tbody tr")) == ["Levee Levee Lane Clay Not reviewed yet Review"]
    office.click("Review Levee")
    office.click(css("input[value=rock]"))
    office.click(css("input[value=clay]"))
    office.type("Conditions, which everyone can read", "Keep it off the bank.")
    office.click("Save review")
    expect office.texts(css("tbody tr")) == ["Levee Levee Lane Clay Clay Crushed rock Change"]
    office.click("Review Levee")
    office.click(css("input[value=rock]"))
    expect office.has_text(css(".alert"), "Withdrawing crushed rock closes any open offers")
    office.click("Cancel")

    expect bo.open_tab("/board").is_visible("Approved, and 1 more")
    site.reload()
    expect site.texts(css(".approved .soil")) == ["Clay", "Crushed rock"]
    expect site.is_visible("Keep it off the bank.")
      and site.is_visible("Reviewed by eve on Mar 1, 2027.")
  })
}

test "a manager can't approve soil for their own site, even once they're a consultant" {
  play(() => {
    (bo, admin) = (invited("bo"), signed_in("admin"))
    id = bo.send(Server.sites.post(:fill, levee()))
    expect bo.send(approving(bo, id, [:clay])) fails e and e.kind is :forbidden
    admin.send(Server.people.set_role(id_of(admin, "bo"), :consultant))
    expect bo.send(approving(bo, id, [:clay])) fails e
      and e.message == "You manage this site, so another consultant has to review it."
    expect not bo.send(Server.sites.one(id)).site.may_review
  })
}

test "a dig's manager who is made a consultant can't approve their own soil for a fill"
    with test_tabs {
  play(() => {
    (ann, admin) = (invited("ann"), signed_in("admin"))
    _ = ann.send(Server.sites.post(:dig, Posting { ..basin(), soil: :made_ground }))
    id = invited("bo").send(Server.sites.post(:fill, levee()))
    admin.send(Server.people.set_role(id_of(admin, "ann"), :consultant))
    expect ann.send(approving(ann, id, [:made_ground])) fails e and e.kind is :forbidden
    tab = ann.open_tab("/")
    expect tab.is_visible("You manage a site, so other consultants have to do the reviews.")
  })
}

test "a dig has no approval" {
  play(() => {
    (ann, admin) = (invited("ann"), signed_in("admin"))
    id = ann.send(Server.sites.post(:dig, basin()))
    expect admin.send(approving(admin, id, [:clay])) fails e and e.kind is :forbidden
  })
}

test "a manager can't move a fill while it's being reviewed, or afterward" {
  play(() => {
    (bo, admin) = (invited("bo"), signed_in("admin"))
    id = bo.send(Server.sites.post(:fill, levee()))
    stale = approving(admin, id, [:clay])
    moved = Posting { ..levee(), location: "The water meadow" }
    _ = bo.send(Server.sites.update(id, Edit.of(levee(), moved)))
    expect admin.send(stale) fails e and e.code == "changed_elsewhere"

    _ = admin.send(approving(admin, id, [:clay]))
    expect bo.send(Server.sites.update(id, Edit.of(moved, levee()))) fails e
      and e.message.contains("can't be changed")
  })
}

test "one consultant's review doesn't overwrite another's unseen" (first: List<Soil>) {
  play(() => {
    (admin, eve) = (signed_in("admin"), invited("eve", :consultant))
    id = invited("bo").send(Server.sites.post(:fill, levee()))
    stale = approving(eve, id, Soil.all.filter(soil => not first.has(soil)))
    _ = admin.send(approving(admin, id, first))
    expect eve.send(stale) fails e and e.code == "changed_elsewhere"
  })
}

test "a first review that approves nothing isn't overwritten unseen" with test_tabs {
  play(() => {
    (admin, eve) = (signed_in("admin"), invited("eve", :consultant))
    id = invited("bo").send(Server.sites.post(:fill, levee()))
    stale = approving(eve, id, [:made_ground])
    office = eve.open_tab("/approvals")
    office.click("Review Levee")
    office.click(css("input[value=rock]"))
    _ = admin.send(approving(admin, id, []))
    expect eve.send(stale) fails e and e.code == "changed_elsewhere"

    // The page says so, and a second press goes through.
    office.click("Save review")
    expect office.has_text(css("form"), "changed")
    expect admin.send(Server.sites.one(id)).site.review?.decision == Decision {}
    office.click("Save review")
    expect admin.send(Server.sites.one(id)).site.review?.decision == Decision { soils: [:rock] }
  })
}

test "a review's conditions are shown on the screens where a deal is made" with test_tabs {
  play(() => {
    (scene, deal, _) = scene_with_deal()
    office = scene.eve.open_tab("/approvals")
    office.click("Review Levee")
    office.type("Conditions, which everyone can read", "No tipping after 4")
    office.click("Save review")
    for address in ["/deals/{deal}", "/matches/{scene.basin}/{scene.levee}"] {
      expect scene.ann.open_tab(address).texts(css(".alert"))
        == ["Conditions at Levee, from eve: No tipping after 4"]
    }
  })
}

test "a fill that may take nothing says so on each screen, and doesn't wait" with test_tabs {
  play(() => {
    (scene, _, park) = scene_with_deal()
    _ = scene.eve.send(approving(scene.eve, park, []))
    office = scene.eve.open_tab("/board")
    expect office.texts(css("tbody tr")).sorted()[1..] == [
      "Levee Levee Lane · bo Dirt wanted Clay Approved Mar 8 – Mar 26, 2027 Mon–Fri 12 50",
      "Park Park Lane · cy Dirt wanted Clay Not approved Mar 8 – Mar 26, 2027 Mon–Fri 12 50",
    ]
    office.click("Approvals")
    expect office.texts(css("tbody tr")).sorted()
      == ["Levee Levee Lane Clay Clay Change", "Park Park Lane Clay Nothing Change"]
    office.click("Park")
    expect office.is_visible("No soil class is approved.")
    office.click("Overview")
    expect office.texts(css(".stats > div"))[0] == "Sites to review 0"
    expect office.count(css("nav .badge")) == 0
  })
}
