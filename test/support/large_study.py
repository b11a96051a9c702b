"""Fills the built server with 2,000 wells, kills it, and checks the lists after a restart."""
import http.client
import json
import os
import socket
import subprocess
import sys
import tempfile
import time
from concurrent.futures import ThreadPoolExecutor
from contextlib import closing, contextmanager

NEIGHBORHOODS = 40
WELLS_IN_EACH = 50
EMAIL, PASSWORD = "lead@example.com", "a-long-password-for-this-test"


class Client:
    def __init__(self, port):
        self.port = port
        self.headers = {"content-type": "application/json", "origin": f"http://127.0.0.1:{port}"}

    def call(self, name, **arguments):
        with closing(http.client.HTTPConnection("127.0.0.1", self.port, timeout=30)) as connection:
            connection.request("POST", f"/_calls/{name}", json.dumps(arguments), self.headers)
            reply = connection.getresponse()
            body = reply.read()
        assert reply.status < 300, (name, reply.status, body)
        if cookies := reply.headers.get_all("set-cookie"):
            self.headers["cookie"] = "; ".join(cookie.split(";")[0] for cookie in cookies)
        return json.loads(body) if body else None


def free_port():
    with socket.socket() as probe:
        probe.bind(("127.0.0.1", 0))
        return probe.getsockname()[1]


def sign_in_when_ready(port):
    lead = Client(port)
    for _ in range(300):
        try:
            lead.call("account/sign_in", email=EMAIL, password=PASSWORD)
            return lead
        except ConnectionRefusedError:
            time.sleep(0.1)
    raise TimeoutError("The server didn't start.")


@contextmanager
def running_server(folder):
    port = free_port()
    settings = {"PORT": str(port), "DATA": folder, "ADMIN_EMAIL": EMAIL, "ADMIN_PASSWORD": PASSWORD}
    server = subprocess.Popen([sys.argv[1]], env=os.environ | settings, stderr=subprocess.DEVNULL)
    try:
        yield sign_in_when_ready(port)
    finally:
        server.kill()
        server.wait()


def fill_neighborhood(lead, number):
    """Leaves it with one pair, one shallow well waiting, and 24 deep and 23 shallow to visit."""
    plan = {"name": f"Kelurahan {number}", "city": "north", "pairs_needed": 5}
    place = lead.call("neighborhoods/add", plan=plan)
    for i in range(WELLS_IN_EACH):
        details = {
            "owner": f"Owner {i}",
            "neighborhood_id": place,
            "depth": "deep" if i % 2 else "shallow",
            "address": f"Jl. Raya {i}",
        }
        code = lead.call("owners/add", details=details)
        if i < 3:
            seen = lead.call("owners/one", code=code)["card"]["well"]
            lead.call("visits/record", seen=seen, visit={"outcome": "agreed"})
    lead.call("pairs/confirm", seen=lead.call("pairs/in_place", id=place)["suggested"][0])


def timed(lead, name):
    started = time.monotonic()
    result = lead.call(name)
    print(f"{name} took {(time.monotonic() - started) * 1000:.0f} ms")
    return result


with tempfile.TemporaryDirectory() as folder:
    with running_server(folder) as lead, ThreadPoolExecutor(8) as pool:
        list(pool.map(lambda number: fill_neighborhood(lead, number), range(NEIGHBORHOODS)))

    with running_server(folder) as lead:
        assert len({card["well"]["code"] for card in timed(lead, "owners/list")}) == 2000
        assert [len(place["confirmed"]) for place in timed(lead, "pairs/list")] == [1] * 40
        assert len(timed(lead, "rounds/waiting")) == 40
        worths = [stop["worth"] for stop in timed(lead, "rounds/mine")["stops"]]
        assert worths == ["completes_pair"] * (40 * 24) + ["starts_pair"] * (40 * 23)
