import test_tabs { css }
import server/scenarios { TestClient }
import ./account { joined, signed_in }
import ./examples { basin, levee }
import ./main { play }
import ./people { invited }
import ./sites

with scenarios

// The call that a consultant's page would send for the site as it is now.
pub fn approving(
  reader: TestClient,
  site_id: Str,
  soils: List<Soil>,
) -> calls.ExportCall<Decision> {
  site = reader.send(Server.sites.one(site_id)).site
  change = Edit.of(site.review?.decision else Decision {}, Decision { soils })
  reading = Reading { posting: site.posting, is_reviewed: site.review is not none }
  Server.approvals.decide(site_id, Seen.of(reading), change)
}

test "a consultant reviews a fill, and its manager sees the result" with test_tabs {
  play(() => {
    bo = joined("bo")
    _ = bo.send(Server.sites.post(:dig, basin()))
    site = bo.open_tab("/sites/{bo.send(Server.sites.post(:fill, levee()))}")
    expect site.has_text(css("[aria-label=Approval]"), "Waiting for a consultant's review.")
    expect not site.is_visible("Review")

    office = invited("cy", :consultant).0.open_tab("/approvals")
    expect office.texts(css("tbody tr")) == ["Levee Levee Lane Clay Not reviewed yet Review"]
    office.click("Review Levee")
    office.click(css("input[value=rock]"))
    office.click(css("input[value=clay]"))
    office.type("Conditions, which everyone can read", "Keep it off the bank.")
    office.click("Save review")
    expect office.texts(css("tbody tr")) == ["Levee Levee Lane Clay Clay Crushed rock Change"]
    office.click("Review Levee")
    office.click(css("input[value=rock]"))
    expect office.has_text(css(".alert"), "Withdrawing crushed rock closes any open offers")
    office.click("Cancel")

    expect bo.open_tab("/board").is_visible("Approved, and 1 more")
    site.reload()
    expect site.texts(css(".approved .soil")) == ["Clay", "Crushed rock"]
    expect site.is_visible("Keep it off the bank.")
      and site.is_visible("Reviewed by cy on Mar 1, 2027.")
  })
}

test "a manager can't approve soil for their own site, even once they're a consultant" {
  play(() => {
    (bo, bo_id) = invited("bo")
    id = bo.send(Server.sites.post(:fill, levee()))
    expect bo.send(approving(bo, id, [:clay])) fails e and e.kind is :forbidden
    signed_in("admin").send(Server.people.set_role(bo_id, :consultant))
    expect bo.send(approving(bo, id, [:clay])) fails e
      and e.message == "You manage this site, so another consultant has to review it."
    expect not bo.send(Server.sites.one(id)).site.may_review
  })
}

test "a dig's manager who is made a consultant can't approve their own soil for a fill"
    with test_tabs {
  play(() => {
    (ann, ann_id) = invited("ann")
    _ = ann.send(Server.sites.post(:dig, Posting { ..basin(), soil: :made_ground }))
    id = joined("bo").send(Server.sites.post(:fill, levee()))
    signed_in("admin").send(Server.people.set_role(ann_id, :consultant))
    expect ann.send(approving(ann, id, [:made_ground])) fails e and e.kind is :forbidden
    tab = ann.open_tab("/")
    expect tab.is_visible("You manage a site, so other consultants have to do the reviews.")
  })
}

test "a dig has no approval" {
  play(() => {
    (ann, admin) = (joined("ann"), signed_in("admin"))
    id = ann.send(Server.sites.post(:dig, basin()))
    expect admin.send(approving(admin, id, [:clay])) fails e and e.kind is :forbidden
  })
}

test "a manager can't move a fill while it's being reviewed, or afterward" {
  play(() => {
    (bo, admin) = (joined("bo"), signed_in("admin"))
    id = bo.send(Server.sites.post(:fill, levee()))
    stale = approving(admin, id, [:clay])
    moved = Posting { ..levee(), location: "The water meadow" }
    _ = bo.send(Server.sites.update(id, Edit.of(levee(), moved)))
    expect admin.send(stale) fails e and e.code == "changed_elsewhere"

    _ = admin.send(approving(admin, id, [:clay]))
    expect bo.send(Server.sites.update(id, Edit.of(moved, levee()))) fails e
      and e.message.contains("can't be changed")
  })
}

test "one consultant's review doesn't overwrite another's unseen" (first: List<Soil>) {
  play(() => {
    (admin, (cy, _)) = (signed_in("admin"), invited("cy", :consultant))
    id = joined("bo").send(Server.sites.post(:fill, levee()))
    stale = approving(cy, id, Soil.all.filter(soil => not first.has(soil)))
    _ = admin.send(approving(admin, id, first))
    expect cy.send(stale) fails e and e.code == "changed_elsewhere"
  })
}

test "a first review that approves nothing isn't overwritten unseen" with test_tabs {
  play(() => {
    (admin, (cy, _)) = (signed_in("admin"), invited("cy", :consultant))
    id = joined("bo").send(Server.sites.post(:fill, levee()))
    stale = approving(cy, id, [:made_ground])
    office = cy.open_tab("/approvals")
    office.click("Review Levee")
    office.click(css("input[value=rock]"))
    _ = admin.send(approving(admin, id, []))
    expect cy.send(stale) fails e and e.code == "changed_elsewhere"

    // The page says so, and a second press goes through.
    office.click("Save review")
    expect office.has_text(css("form"), "changed")
    expect admin.send(Server.sites.one(id)).site.review?.decision == Decision {}
    office.click("Save review")
    expect admin.send(Server.sites.one(id)).site.review?.decision == Decision { soils: [:rock] }
  })
}
