# Ways to make a salvo slow, and to time other calls beside it. Each `slow_by_` function returns a
# panel's key and its takes. `is_prompt` judges a call's time, given the salvo's.
import http.client
import itertools
import json
import threading
import time
from concurrent.futures import ThreadPoolExecutor

from harness import PORTS, call, salvo, timed

# The condition is false of a source with these attributes, but nearly matches at every letter.
SLOW_ATTRIBUTES = {"note": "a" * 100}
SLOW_CONDITION = 'source.note like "%aab%"'
SLOW_RULE = {"name": "Slow", "forbids": " or ".join([SLOW_CONDITION] * 35)}


def add_studio(service, name, size):
    """Returns a take for each of its destinations."""
    router = service.add_router(name)[0]
    [source] = service.add_ports(router, "source", 1, SLOW_ATTRIBUTES)
    return [(source, each) for each in service.add_ports(router, "destination", size, {})]


def add_slow_panel(service, name):
    panel, key = service.add_panel(name)
    for _ in range(100):
        service.add(f"/panels/{panel}/rules", SLOW_RULE)
    return panel, key


def slow_by_rules(service, name):
    return add_slow_panel(service, name)[1], add_studio(service, name, 1000)


def slow_by_attributes(service, name):
    attributes = {f"attribute_{n}": "É" * 100 for n in range(32)}
    _, sources, destinations = service.add_router(name, 1000, attributes)
    return service.add_panel(name)[1], list(zip(sources, destinations))


def slow_by_tie_lines(service, name, endings=("source.n != destination.n",)):
    """Each take is tried on every spare line, since only the last of them suits it."""
    panel, key = service.add_panel(name)
    for ending in endings:
        forbids = " or ".join([SLOW_CONDITION] * 30 + [ending])
        service.add(f"/panels/{panel}/rules", {"name": "Own line", "forbids": forbids})

    def numbered(router, kind):
        return [service.add_ports(router, kind, 1, {"n": n} | SLOW_ATTRIBUTES, f"{n}")[0] for n in range(400)]

    near, far = (service.add_router(f"{name} {end}")[0] for end in ("near", "far"))
    service.link(numbered(far, "destination"), numbered(near, "source"), 400)
    return key, list(zip(numbered(far, "source"), numbered(near, "destination")))


def beside_slow_salvos(service, count, tries, is_prompt, make_slow=slow_by_rules):
    """Eight panels send a take at the same moment as the salvos, and every 0.2 s until they end."""
    name = f"{count} {make_slow.__name__}"
    slow = [make_slow(service, f"Hall {n} of {name}") for n in range(count)]
    booths = [(service.add_panel(f"Booth {n} of {name}")[1], add_studio(service, f"Booth {n} of {name}", 1)) for n in range(8)]
    cue, done = threading.Barrier(count + 8), threading.Event()

    def send_slow(key, pairs):
        cue.wait()
        return timed(200, key, "POST", "/salvos", salvo(pairs)).seconds

    def operate(key, pairs):
        connection = http.client.HTTPConnection("127.0.0.1", PORTS[0], timeout=60)
        connection.connect()
        times = []
        cue.wait()
        while not (times and done.wait(0.2)):
            began = time.monotonic()
            connection.request("POST", "/takes", json.dumps(salvo(pairs)["takes"][0]), {"Authorization": f"Bearer {key}"})
            response = connection.getresponse()
            assert response.status == 200 and response.read(), response.status
            times.append(time.monotonic() - began)
        connection.close()
        return max(times)

    for _ in range(tries):
        done.clear()
        with ThreadPoolExecutor(count + 8) as pool:
            takes = [pool.submit(operate, *each) for each in booths]
            salvos = [pool.submit(send_slow, *each) for each in slow]
            try:
                salvo_time = min(each.result() for each in salvos)
            finally:
                done.set()
            take_time = max(each.result() for each in takes)
        print(f"the slowest take beside {name}, of {salvo_time:.2f} s or more: {take_time:.3f} s")
        assert is_prompt(take_time, salvo_time)


def beside_waiting_calls(service, is_prompt):
    """A slow salvo spans 16 studios, and each kind of call waits for it on either copy."""
    studios = [add_studio(service, f"Studio {n}", 63) for n in range(16)]
    takes = salvo([pair for studio in studios for pair in studio][:1000])
    master, master_key = salvo(add_studio(service, "Master", 1)), service.add_panel("MCR")[1]
    big, big_key = add_slow_panel(service, "Big")
    rule = call(service.chief, "GET", f"/panels/{big}/rules")[1]["items"][0]["id"]
    kinds = {
        "takes": [(service.add_panel(f"Studio {n}")[1], "POST", "/salvos", salvo(each[:1])) for n, each in enumerate(studios)],
        "edits to ports": [(service.chief, "PUT", f"/ports/{each}", {"name": f"MON {each}", "attributes": {}}) for _, each in studios[0][:60]],
        "edits to a rule": [(service.chief, "PUT", f"/panels/{big}/rules/{rule}", SLOW_RULE)] * 60,
    }

    alone = timed(200, big_key, "POST", "/salvos", takes).seconds
    for (kind, requests), port in itertools.product(kinds.items(), PORTS):
        idle_keys = f"/panels/{service.add_panel(f'Idle beside {kind} on {port}')[0]}/keys"
        idle_key = call(service.chief, "GET", idle_keys)[1]["items"][0]["id"]
        with ThreadPoolExecutor(len(requests) + 1) as pool:
            slow = pool.submit(timed, 200, big_key, "POST", "/salvos", takes)
            time.sleep(alone / 8)
            waiting = [pool.submit(timed, 200, *each, port=port) for each in requests]
            time.sleep(alone / 8)
            take_time = timed(200, master_key, "POST", "/salvos", master, port=port).seconds
            revoke_time = timed(204, service.chief, "DELETE", f"{idle_keys}/{idle_key}", port=port).seconds
            salvo_time, longest_wait = slow.result().seconds, max(each.result().seconds for each in waiting)
        print(f"beside {len(requests)} {kind} that wait {longest_wait:.2f} s on copy {PORTS.index(port) + 1}:",
              f"a take {take_time:.3f} s, and a revocation {revoke_time:.3f} s")
        assert is_prompt(max(take_time, revoke_time), salvo_time)


