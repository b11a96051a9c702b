"""Gives one owner more history than a request has memory for, and checks that work goes on."""
import tempfile

from built_server import running_server

VISITS = 40_000
LONGEST_NOTE = "\U0001F600" * 1000

with tempfile.TemporaryDirectory() as folder, running_server(folder) as lead:
    place = lead.call("neighborhoods/add", plan={"name": "Pluit", "city": "north", "pairs_needed": 1})
    details = {"owner": "Ani", "neighborhood_id": place, "depth": "deep", "address": "Jl. Ani 1"}
    code = lead.call("owners/add", details=details)
    seen = lead.call("owners/one", code=code)["card"]["well"]
    for _ in range(VISITS):
        lead.call("visits/record", seen=seen, visit={"outcome": "not_home", "note": LONGEST_NOTE})
        seen["visit_count"] += 1

    assert lead.call("rounds/mine")["stops"][0]["last_visit"]["note"] == LONGEST_NOTE
