#!/usr/bin/env python3
"""A consultant withdraws the approval of a fill that has as many two-year deals as its total allows."""
from built_server import invited, running
from long_sites import approved_fill, posting, propose, review

DEALS = 100_000 // 731

with running() as admin:
    ann, bo = invited(admin, "ann"), invited(admin, "bo")
    dig = ann.call("sites/post", kind="dig", posting=posting("Dig", 999))
    fill = approved_fill(bo, admin, posting("Fill", 999))
    for _ in range(DEALS):
        bo.call("negotiation/accept", seen=propose(ann, dig, fill))
    assert bo.call("sites/one", id=fill)["site"]["booked"] == DEALS * 731

    admin.timed("approvals/decide", **review(admin, fill, []))
    assert bo.call("sites/one", id=fill)["site"]["booked"] == 0
