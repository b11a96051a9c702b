"""Gives one owner more history than a request has memory for, and checks that work goes on."""
import tempfile
import time
from datetime import datetime, timedelta, timezone

from built_server import running_server

VISITS = 40_000
LONGEST_NOTE = "\U0001F600" * 1000

with tempfile.TemporaryDirectory() as folder, running_server(folder) as lead:
    place = lead.call("neighborhoods/add", plan={"name": "Pluit", "city": "north", "pairs_needed": 1})
    details = {"owner": "Ani", "neighborhood_id": place, "depth": "deep", "address": "Jl. Ani 1"}
    code = lead.call("owners/add", details=details)
    seen = lead.call("owners/one", code=code)["card"]["well"]
    for _ in range(VISITS):
        lead.call("visits/record", seen=seen, visit={"outcome": "not_home", "note": LONGEST_NOTE})
        seen["visit_count"] += 1

    # These are all the queries that the screens for wells wait for.
    for name in ["neighborhoods/list", "owners/list", "pairs/list", "rounds/waiting", "twins/list"]:
        lead.call(name)
    for name in ["neighborhoods/one", "pairs/in_place", "twins/in_place"]:
        lead.call(name, id=place)
    for name in ["owners/one", "pairs/of_well", "twins/near"]:
        lead.call(name, code=code)
    assert lead.call("visits/history", code=code)[0]["note"] == LONGEST_NOTE
    assert lead.call("rounds/mine")["stops"][0]["last_visit"]["note"] == LONGEST_NOTE

    # A yes of last week is checked against every line that has been saved since.
    last_week = (datetime.now(timezone.utc) - timedelta(days=7)).date().isoformat()
    for outcome in ["not_home", "agreed", "withdrew", "refused"]:
        started = time.monotonic()
        lead.call("visits/record", seen=seen, visit={"outcome": outcome, "day": last_week})
        print(f"{outcome} took {(time.monotonic() - started) * 1000:.0f} ms")
        seen = lead.call("owners/one", code=code)["card"]["well"]
    lead.call("owners/remove", seen=seen)
    assert lead.call("owners/list") == []
