#!/usr/bin/env python3
"""Checks the built server's today against Python's, in zones that are read from the machine's files.

The two zones are 25 hours apart, so at any time of day, at least one of them isn't on UTC's date.
"""
import datetime
import os
import zoneinfo

from built_server import running

ZONES = ["Pacific/Kiritimati", "Pacific/Pago_Pago"]

if not all(os.path.exists(f"/usr/share/zoneinfo/{name}") for name in ZONES):
    with open(os.environ["SKIP_FILE"], "w") as reason:
        reason.write("This machine has no time zone files.")
    raise SystemExit

for name in ZONES:
    with running(TZ=name) as admin:
        before = datetime.datetime.now(zoneinfo.ZoneInfo(name)).date()
        today = admin.call("overview/all")["today"]
        after = datetime.datetime.now(zoneinfo.ZoneInfo(name)).date()
        assert today in (str(before), str(after)), f"{name}: the server says {today}, and not {before}"
