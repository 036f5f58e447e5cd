"""Sites and offers that run for the full two years, for the scripts beside this file."""
import datetime

FIRST_DAY = datetime.date.today() + datetime.timedelta(days=3)
DATES = {"first_day": str(FIRST_DAY), "last_day": str(FIRST_DAY + datetime.timedelta(days=730))}
WEEK = ["monday", "tuesday", "wednesday", "thursday", "friday", "saturday", "sunday"]


def posting(name, loads_per_day=30):
    plan = {**DATES, "weekdays": WEEK, "loads_per_day": loads_per_day, "total_loads": 100_000}
    return {"name": name, "location": "Mill Lane", "soil": "clay", "notes": "", "plan": plan}


def review(admin, site_id, soils):
    """Returns the arguments of a review, as the page would send them."""
    site = admin.call("sites/one", id=site_id)["site"]
    was = site["review"]["decision"] if site.get("review") else {"soils": [], "note": ""}
    change = {"was": was, "now": {"soils": soils, "note": ""}}
    seen = {"posting": site["posting"], "is_reviewed": bool(site.get("review"))}
    return {"site_id": site_id, "seen": seen, "change": change}


def approved_fill(manager, admin, details):
    site_id = manager.call("sites/post", kind="fill", posting=details)
    admin.call("approvals/decide", **review(admin, site_id, ["clay"]))
    return site_id


def propose(manager, dig_id, fill_id, **more_terms):
    """Makes an offer from the dig, and returns its position as the fill's manager would see it."""
    ids = {"dig_id": dig_id, "fill_id": fill_id}
    shown = manager.call("comparisons/one", **ids)
    dig = shown["dig"]
    source = {"soil": dig["posting"]["soil"], "location": dig["posting"]["location"], "is_mine": dig["is_mine"]}
    terms = {**DATES, "per_day": 1, **more_terms}
    deal_id = manager.call("negotiation/propose", **ids, seen_source=source, seen_room=shown["room"], terms=terms)
    return {**manager.call("deals/one", id=deal_id)["position"], "my_side": "fill"}


def change(manager, deal_id, loads):
    """Returns the arguments of a change that gives this figure to every day of the two years."""
    deal = manager.call("deals/one", id=deal_id)
    return {"seen": deal["position"], "figures": {day: loads for day in deal["shared_days"]}}


def handover(admin, site_id, name):
    """Returns the arguments that hand a site to the manager who was invited by this name."""
    manager_id = next(person["id"] for person in admin.call("people/list") if person["name"] == name)
    return {"seen": admin.call("sites/one", id=site_id)["tenure"], "manager_id": manager_id}
