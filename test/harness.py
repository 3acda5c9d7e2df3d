# What the scripts in test/ and slow/ share: two copies of the built server on one database, and the
# calls to them. PROGRAM, PORT and DATABASE_URL come from the runner.
import collections
import contextlib
import http.client
import json
import os
import socket
import subprocess
import time

PORTS = [int(os.environ["PORT"]), int(os.environ["PORT"]) + 1]
PASSWORD = "the password of chief"

Timed = collections.namedtuple("Timed", ["reply", "seconds"])


def call(token, method, path, body=None, port=PORTS[0], key=None):
    headers = {"Content-Type": "application/json"}
    if token:
        headers["Authorization"] = f"Bearer {token}"
    if key:
        headers["Idempotency-Key"] = key
    connection = http.client.HTTPConnection("127.0.0.1", port, timeout=60)
    try:
        connection.request(method, path, None if body is None else json.dumps(body), headers)
        response = connection.getresponse()
        return response.status, json.loads(response.read() or "null")
    finally:
        connection.close()


def timed(status, *request, **options):
    """Makes a call that has to get this status. Returns its reply, and the seconds that it took."""
    began = time.monotonic()
    got, reply = call(*request, **options)
    seconds = time.monotonic() - began
    assert got == status, (request[1:3], got, reply)
    return Timed(reply, seconds)


def print_timed(name, *request, **options):
    """Makes a call that has to get 200, prints how long it took, and returns its reply."""
    reply, seconds = timed(200, *request, **options)
    print(f"{name}: {seconds:.3f} s")
    return reply


def salvo(pairs):
    return {"takes": [{"source_id": source, "destination_id": destination} for source, destination in pairs]}


def holding(pairs, mode, reason=None):
    return {"takes": [take | {"hold": {"mode": mode, "reason": reason}} for take in salvo(pairs)["takes"]]}


class Service:
    """`copies` has the servers' processes, and `chief` is the admin's session."""

    def __init__(self, copies):
        self.copies = copies
        self.chief = call(None, "POST", "/login", {"name": "chief", "password": PASSWORD})[1]["token"]

    def add(self, path, body):
        status, reply = call(self.chief, "POST", path, body)
        assert status == 201, (path, status, reply)
        return reply

    def add_ports(self, router, kind, count, attributes, name="Port"):
        """Returns their ids. Each has a number after its name."""
        bodies = [{"kind": kind, "name": f"{name} {n}", "attributes": attributes} for n in range(count)]
        return [self.add(f"/routers/{router}/ports", body)["id"] for body in bodies]

    def add_router(self, name, size=0, attributes=None):
        """Returns its id, its sources and its destinations."""
        router = self.add("/routers", {"name": name})["id"]
        sources = self.add_ports(router, "source", size, attributes or {})
        return router, sources, self.add_ports(router, "destination", size, attributes or {})

    def link(self, destinations, sources, count):
        """Adds tie-lines, and takes the ports that they use off both lists."""
        for _ in range(count):
            self.add("/tie-lines", {"destination_id": destinations.pop(), "source_id": sources.pop()})

    def add_key(self, panel):
        return self.add(f"/panels/{panel}/keys", {"label": "desk", "password": PASSWORD})["key"]

    def add_panel(self, name):
        """Returns its id and its key."""
        panel = self.add("/panels", {"name": name})["id"]
        return panel, self.add_key(panel)

    def list_all(self, path):
        items, after = [], ""
        while after is not None:
            status, page = call(self.chief, "GET", f"{path}?after={after}")
            assert status == 200, (path, status, page)
            items += page["items"]
            after = page.get("next")
        return items

    def crosspoints_of(self, routers):
        return [each for router in routers for each in self.list_all(f"/routers/{router}/crosspoints")]


@contextlib.contextmanager
def one_copy(port):
    settings = {"PORT": str(port), "ADMIN_NAME": "chief", "ADMIN_PASSWORD": PASSWORD}
    with open(f"server-{port}.log", "a") as log:
        server = subprocess.Popen([os.environ["PROGRAM"]], env={**os.environ, **settings}, stderr=log)
    try:
        wait_until_listening(server, port)
        yield server
    finally:
        server.kill()
        server.wait()


def wait_until_listening(server, port):
    while server.poll() is None:
        try:
            socket.create_connection(("127.0.0.1", port)).close()
            return
        except ConnectionRefusedError:
            time.sleep(0.05)
    raise AssertionError("the server didn't start")


@contextlib.contextmanager
def two_copies():
    with one_copy(PORTS[0]) as first, one_copy(PORTS[1]) as second:
        yield Service([first, second])
