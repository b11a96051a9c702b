"""Fills the built server with 2,000 wells, kills it, and checks the lists after a restart."""
import tempfile
import time
from concurrent.futures import ThreadPoolExecutor

from built_server import running_server

NEIGHBORHOODS = 40
WELLS_IN_EACH = 50


def fill_neighborhood(lead, number):
    """Leaves it with one pair, one shallow well waiting, and 24 deep and 23 shallow to visit."""
    plan = {"name": f"Kelurahan {number}", "city": "north", "pairs_needed": 5}
    place = lead.call("neighborhoods/add", plan=plan)
    for i in range(WELLS_IN_EACH):
        details = {
            "owner": f"Owner {i}",
            "neighborhood_id": place,
            "depth": "deep" if i % 2 else "shallow",
            "address": f"Jl. Raya {i}",
        }
        code = lead.call("owners/add", details=details)
        if i < 3:
            seen = lead.call("owners/one", code=code)["card"]["well"]
            lead.call("visits/record", seen=seen, visit={"outcome": "agreed"})
    lead.call("pairs/confirm", seen=lead.call("pairs/in_place", id=place)["suggested"][0])


def timed(lead, name):
    started = time.monotonic()
    result = lead.call(name)
    print(f"{name} took {(time.monotonic() - started) * 1000:.0f} ms")
    return result


with tempfile.TemporaryDirectory() as folder:
    with running_server(folder) as lead, ThreadPoolExecutor(8) as pool:
        list(pool.map(lambda number: fill_neighborhood(lead, number), range(NEIGHBORHOODS)))

    with running_server(folder) as lead:
        assert len({card["well"]["code"] for card in timed(lead, "owners/list")}) == 2000
        assert [len(place["confirmed"]) for place in timed(lead, "pairs/list")] == [1] * 40
        assert len(timed(lead, "rounds/waiting")) == 40
        assert timed(lead, "twins/list") == []
        worths = [stop["worth"] for stop in timed(lead, "rounds/mine")["stops"]]
        assert worths == ["completes_pair"] * (40 * 24) + ["starts_pair"] * (40 * 23)
