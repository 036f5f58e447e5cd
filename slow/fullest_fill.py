#!/usr/bin/env python3
"""Whatever managers have piled onto a fill, a consultant can hand it over and withdraw its approval.

The fill gets thousands of closed offers, two-year deals for nearly all of its total, and small
deals until it takes no more. Each deal has an open change to all of its two years. After
`stet build`, run this from the project's top.
"""
import os
import sys
import urllib.error

port = os.environ.setdefault("PORT", "8089")
os.environ.setdefault("URL", f"http://127.0.0.1:{port}")
os.environ.setdefault("PROGRAM", os.path.abspath("tmp/main"))
top = os.path.dirname(os.path.dirname(os.path.abspath(__file__)))
sys.path.insert(0, f"{top}/test")
os.chdir(f"{top}/tmp")

from built_server import invited, running
from long_sites import approved_fill, change, handover, posting, propose, review


def offers(admin, name, count, fill, **terms):
    """Gives each offer as it's made, and its manager. Every 90 come from another manager's dig."""
    for number in range(count):
        if number % 90 == 0:
            manager = invited(admin, f"{name}{number}")
            dig = manager.call("sites/post", kind="dig", posting=posting("Dig", 999))
        yield propose(manager, dig, fill, **terms), manager


def agree(taker, made):
    for offer, manager in made:
        taker.call("negotiation/accept", seen=offer)
        manager.call("changes/propose", **change(manager, offer["id"], 2))


with running() as admin:
    bo = invited(admin, "bo")
    fill = approved_fill(bo, admin, posting("Fill", 999))
    for offer, _ in offers(admin, "declined", 6_500, fill):
        bo.call("negotiation/close", seen=offer)

    # Deals are stopped oldest first, so these are stopped while the diary is at its largest.
    agree(bo, offers(admin, "early", 610, fill, at_most=1))
    agree(bo, offers(admin, "long", 130, fill))
    try:
        agree(bo, offers(admin, "late", 1_000, fill, at_most=1))
    except urllib.error.HTTPError as refusal:
        assert "open offers and agreed deals" in refusal.read().decode()

    assert bo.call("sites/one", id=fill)["site"]["booked"] == 130 * 731 + 620
    cy = invited(admin, "cy")
    admin.timed("handovers/hand_over", **handover(admin, fill, "cy"))
    assert cy.call("sites/one", id=fill)["site"]["is_mine"]
    admin.timed("approvals/decide", **review(admin, fill, []))
    assert bo.call("sites/one", id=fill)["site"]["booked"] == 0
