#!/usr/bin/env python3
"""A fill has as many two-year deals as its total allows.

Every day of one is changed. While another change is open, a consultant hands the fill over. It then
grows and is held, and they withdraw its approval.
"""
from built_server import invited, running
from long_sites import approved_fill, change, handover, posting, propose, review

DEALS = 100_000 // 731

with running() as admin:
    ann, bo = invited(admin, "ann"), invited(admin, "bo")
    dig = ann.call("sites/post", kind="dig", posting=posting("Dig", 999))
    reviewed = posting("Fill", 999)
    reviewed["plan"]["total_loads"] = DEALS * 731
    fill = approved_fill(bo, admin, reviewed)
    for _ in range(DEALS):
        offer = propose(ann, dig, fill)
        bo.call("negotiation/accept", seen=offer)
    assert bo.call("sites/one", id=fill)["site"]["booked"] == DEALS * 731

    deal_id = offer["id"]
    for loads, booked in [(0, (DEALS - 1) * 731), (1, DEALS * 731)]:
        ann.timed("changes/propose", **change(ann, deal_id, loads))
        bo.timed("changes/accept", seen=bo.timed("deals/one", id=deal_id)["position"])
        assert bo.call("sites/one", id=fill)["site"]["booked"] == booked

    bo.call("changes/propose", **change(bo, deal_id, 0))
    ann.timed("changes/propose", **change(ann, deal_id, 0))
    cy = invited(admin, "cy")
    admin.timed("handovers/hand_over", **handover(admin, fill, "cy"))
    assert len(cy.call("deals/list")) == DEALS and not bo.call("deals/list")

    cy.call("sites/update", id=fill, change={"was": reviewed, "now": posting("Fill", 999)})
    admin.timed("sites/set_listed", id=fill, seen="hold", is_listed=False)
    assert [site["id"] for site in admin.timed("sites/fills")] == [fill]
    assert admin.timed("overview/waiting")["reviews"] == 1

    admin.timed("approvals/decide", **review(admin, fill, []))
    assert bo.call("sites/one", id=fill)["site"]["booked"] == 0
    assert not cy.call("deals/one", id=deal_id)["position"].get("change")
