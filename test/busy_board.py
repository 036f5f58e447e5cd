#!/usr/bin/env python3
"""Fills the built server with far more than a consultancy would have, and times its slowest calls.

Every site runs for the full two years, and every dig matches every fill. One dig then gets many
deals at once, of which only some fit.
"""
import urllib.error
from concurrent.futures import ThreadPoolExecutor

from built_server import invited, running
from long_sites import approved_fill, posting, propose

SITES_OF_EACH_KIND = 100
RIVAL_DEALS = 40


def is_accepted(manager, position):
    try:
        manager.call("negotiation/accept", seen=position)
        return True
    except urllib.error.HTTPError as refusal:
        assert "now has room for no loads" in refusal.read().decode()
        return False


with running() as admin:
    ann, bo = invited(admin, "ann"), invited(admin, "bo")
    numbers = range(SITES_OF_EACH_KIND)
    digs = [ann.call("sites/post", kind="dig", posting=posting(f"Dig {n}")) for n in numbers]
    fills = [approved_fill(bo, admin, posting(f"Fill {n}")) for n in numbers]
    assert len(admin.timed("matches/list")) == SITES_OF_EACH_KIND**2

    offers = [propose(ann, digs[0], fill) for fill in fills[:RIVAL_DEALS]]
    with ThreadPoolExecutor(8) as pool:
        assert sum(pool.map(lambda offer: is_accepted(bo, offer), offers)) == 30
    assert {day["booked"] for day in ann.timed("sites/one", id=digs[0])["days"]} == {30}
    assert len(bo.timed("matches/for_site", id=fills[0])) == SITES_OF_EACH_KIND - 1
    assert len(ann.timed("deals/list")) == RIVAL_DEALS
    assert ann.timed("overview/waiting")["offers"] == 0
    assert len(ann.timed("overview/all")["own_sites"]) == SITES_OF_EACH_KIND
