#!/usr/bin/env python3
"""The screens still answer with as many two-year sites on the board as README.md says they can bear."""
from built_server import invited, running
from long_sites import posting

MANAGERS = 20
SITES_EACH = 200

with running() as admin:
    for number in range(MANAGERS):
        manager = invited(admin, f"manager{number}")
        kind = "fill" if number % 2 else "dig"
        ids = [manager.call("sites/post", kind=kind, posting=posting("Site")) for _ in range(SITES_EACH)]

    assert len(admin.timed("sites/board")) == MANAGERS * SITES_EACH
    assert len(admin.timed("sites/fills")) == MANAGERS * SITES_EACH // 2
    assert len(admin.timed("overview/all")["to_review"]) == MANAGERS * SITES_EACH // 2
    assert len(manager.timed("overview/all")["own_sites"]) == SITES_EACH
    assert admin.timed("matches/list") == []
    assert admin.timed("matches/for_site", id=ids[0]) == []
