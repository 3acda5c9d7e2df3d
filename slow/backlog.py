#!/usr/bin/env python3
# Times takes, a revocation and a release beside backlogs of large salvos, on two copies of the built
# server. It needs a quiet machine, so the gate doesn't run it. README.md says how to.
import collections
import pathlib
import statistics
import sys
import threading
import time
from concurrent.futures import ThreadPoolExecutor

sys.path.append(str(pathlib.Path(__file__).resolve().parent.parent / "test"))
from harness import PORTS, call, salvo, two_copies


def beside(senders, meanwhile):
    """Each sender, a key and a port, keeps a salvo open on Studio. Also returns their statuses."""
    done = threading.Event()

    def keep_sending(number):
        (key, port), statuses = senders[number], []
        while not done.is_set() and 401 not in statuses:
            pairs = [(sources[(number + len(statuses)) % 500], each) for each in destinations]
            statuses.append(call(key, "POST", "/salvos", salvo(pairs), port=port)[0])
        return statuses

    with ThreadPoolExecutor(len(senders)) as pool:
        sent = pool.map(keep_sending, range(len(senders)))
        try:
            time.sleep(2)
            result = meanwhile()
        finally:
            done.set()
        return result, collections.Counter(status for statuses in sent for status in statuses)


def usual_take():
    times = []
    for n in range(40):
        began = time.time()
        assert call(other_key, "POST", "/salvos", salvo([(master_sources[n % 2], wall)]))[0] == 200
        times.append(time.time() - began)
        time.sleep(0.05)
    return statistics.median(times)


def takes_beside_backlogs(service):
    key = service.add_panel("Busy")[1]
    many = [service.add_panel(f"Panel {n}")[1] for n in range(32)]
    usual = None
    for name, keys in [("4 salvos", [key] * 4), ("64 salvos", [key] * 64), ("32 panels' salvos", many)]:
        took, statuses = beside([(each, PORTS[0]) for each in keys], usual_take)
        usual = usual or took
        print(f"a take beside {name}: {took:.3f} s")
        assert set(statuses) == {200} and took < 3 * usual, statuses


def last_salvo_id(service):
    return call(service.chief, "GET", "/log?limit=1")[1]["items"][0]["salvo_id"]


def revocation_in_a_backlog(service, ports):
    panel, key = service.add_panel(f"Revoked on {len(ports)}")
    keys = f"/panels/{panel}/keys"
    key_id = call(service.chief, "GET", keys)[1]["items"][0]["id"]

    def revoke():
        before, began = last_salvo_id(service), time.time()
        assert call(service.chief, "DELETE", f"{keys}/{key_id}")[0] == 204
        print(f"revoking a key with 64 salvos open on {len(ports)} of the copies: {time.time() - began:.2f} s")

        # Each copy has one under way, and one more may end while we ask.
        assert last_salvo_id(service) - before <= len(ports) + 1
        return service.crosspoints_of([studio])

    shown, statuses = beside([(key, ports[n % len(ports)]) for n in range(64)], revoke)
    assert service.crosspoints_of([studio]) == shown
    assert set(statuses) == {200, 401} and statuses[401] == 64, statuses


def release_in_a_backlog(service, ports):
    key = service.add_panel(f"Released on {len(ports)}")[1]
    lock = {"source_id": sources[0], "destination_id": on_air, "hold": {"mode": "lock"}}
    assert call(key, "POST", "/takes", lock)[0] == 200

    def release():
        before, began = last_salvo_id(service), time.time()
        assert call(service.chief, "POST", "/releases", {"destination_ids": [on_air]}) == (200, {"released": [on_air]})
        print(f"an engineer's release with 64 salvos open on {len(ports)} of the copies: {time.time() - began:.2f} s")
        assert last_salvo_id(service) - before <= len(ports) + 1

    _, statuses = beside([(key, ports[n % len(ports)]) for n in range(64)], release)
    assert set(statuses) == {200}, statuses


with two_copies() as service:
    studio, sources, destinations = service.add_router("Studio", 500)
    _, master_sources, (wall, _) = service.add_router("Master", 2)
    [on_air] = service.add_ports(studio, "destination", 1, {}, "TX")
    other_key = service.add_panel("MCR")[1]
    takes_beside_backlogs(service)
    revocation_in_a_backlog(service, PORTS[:1])
    revocation_in_a_backlog(service, PORTS)
    release_in_a_backlog(service, PORTS[:1])
    release_in_a_backlog(service, PORTS)
