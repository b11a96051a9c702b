"""Lists 1,000 wells in a neighborhood 2 km square, and allows each screen two seconds."""
import random
import tempfile
import time
from concurrent.futures import ThreadPoolExecutor

from built_server import running_server

SHALLOW, DEEP, UNDECIDED = 320, 80, 600
SIDE = 0.018  # in degrees


def list_owner(lead, place, number, depth, has_agreed):
    draw = random.Random(number)
    details = {
        "owner": f"Owner {number}",
        "neighborhood_id": place,
        "depth": depth,
        "address": f"Jl. Raya {number}",
        "position": f"{-6.11 - draw.random() * SIDE:.6f}, {106.78 + draw.random() * SIDE:.6f}",
    }
    code = lead.call("owners/add", details=details)
    if has_agreed:
        seen = lead.call("owners/one", code=code)["card"]["well"]
        lead.call("visits/record", seen=seen, visit={"outcome": "agreed"})
    return code


def open_screen(lead, screen, names, **arguments):
    started = time.monotonic()
    results = [lead.call(name, **arguments) for name in names]
    seconds = time.monotonic() - started
    print(f"{screen} took {seconds * 1000:.0f} ms")
    assert seconds < 2, screen
    return results


with tempfile.TemporaryDirectory() as folder, running_server(folder) as lead:
    plan = {"name": "Pluit", "city": "north", "pairs_needed": 99}
    place = lead.call("neighborhoods/add", plan=plan | {"greatest_distance": 500})
    owners = [("shallow", True)] * SHALLOW + [("deep", True)] * DEEP
    owners += [("shallow", False), ("deep", False)] * (UNDECIDED // 2)
    with ThreadPoolExecutor(8) as pool:
        codes = list(pool.map(lambda it: list_owner(lead, place, it[0], *it[1]), enumerate(owners)))

    open_screen(lead, "Progress", ["neighborhoods/list"])
    open_screen(lead, "A neighborhood", ["neighborhoods/one", "pairs/in_place", "twins/in_place"], id=place)
    open_screen(lead, "An owner", ["owners/one", "visits/history", "pairs/of_well", "twins/near"], code=codes[SHALLOW])
    open_screen(lead, "Owners, and the form for one", ["owners/list", "neighborhoods/list"])
    [found], _ = open_screen(lead, "Pairs", ["pairs/list", "twins/list"])
    visits, [waiting], _ = open_screen(lead, "Visits", ["rounds/mine", "rounds/waiting", "neighborhoods/list"])

    # Shallow wells are so many that every deep one has a counterpart, and any more would too.
    assert len(found["suggested"]) == DEEP
    assert all(pair["meters_apart"] <= 500 for pair in found["suggested"])
    assert len(waiting["owners"]) == SHALLOW - DEEP
    worths = [stop["worth"] for stop in visits["stops"]]
    assert worths == ["completes_pair"] * (UNDECIDED // 2) + ["starts_pair"] * (UNDECIDED // 2)
