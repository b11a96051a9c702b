"""Runs the built server, whose path is the script's argument, and calls it as the lead."""
import http.client
import json
import os
import socket
import subprocess
import sys
import time
from contextlib import closing, contextmanager

EMAIL, PASSWORD = "lead@example.com", "a-long-password-for-this-test"


class Client:
    def __init__(self, port):
        self.port = port
        self.headers = {"content-type": "application/json", "origin": f"http://127.0.0.1:{port}"}

    def call(self, name, **arguments):
        with closing(http.client.HTTPConnection("127.0.0.1", self.port, timeout=30)) as connection:
            connection.request("POST", f"/_calls/{name}", json.dumps(arguments), self.headers)
            reply = connection.getresponse()
            body = reply.read()
        assert reply.status < 300, (name, reply.status, body)
        if cookies := reply.headers.get_all("set-cookie"):
            self.headers["cookie"] = "; ".join(cookie.split(";")[0] for cookie in cookies)
        return json.loads(body) if body else None


def free_port():
    with socket.socket() as probe:
        probe.bind(("127.0.0.1", 0))
        return probe.getsockname()[1]


def sign_in_when_ready(port):
    lead = Client(port)
    for _ in range(300):
        try:
            lead.call("account/sign_in", email=EMAIL, password=PASSWORD)
            return lead
        except ConnectionRefusedError:
            time.sleep(0.1)
    raise TimeoutError("The server didn't start.")


@contextmanager
def running_server(folder):
    port = free_port()
    settings = {"PORT": str(port), "DATA": folder, "ADMIN_EMAIL": EMAIL, "ADMIN_PASSWORD": PASSWORD}
    server = subprocess.Popen([sys.argv[1]], env=os.environ | settings, stderr=subprocess.DEVNULL)
    try:
        yield sign_in_when_ready(port)
    finally:
        server.kill()
        server.wait()
