#!/usr/bin/env python3
# Holds on two copies of the built server: the largest salvo and release, and panels that compete for
# destinations. Only two copies make panels meet at the database's locks.
import random
import time
from concurrent.futures import ThreadPoolExecutor

from harness import PORTS, call, holding, print_timed, salvo, two_copies


def history_of(service, destinations):
    wanted = set(destinations)
    return [entry for entry in reversed(service.list_all("/hold-log")) if entry["destination_id"] in wanted]


def largest_salvo_and_release(service):
    hall, sources, destinations = service.add_router("Hall", 1000)
    key = service.add_panel("Large")[1]

    # JSON spells each of these characters in 12 bytes.
    reason = "📺" * 100
    request = (key, "POST", "/salvos", holding(zip(sources, destinations), "lock", reason))
    first = print_timed("locking 1000 destinations", *request, key="lock")
    shown = service.list_all("/holds")
    assert [(each["destination_id"], each["reason"]) for each in shown] == [(each, reason) for each in destinations]
    assert [each["hold"] for each in service.crosspoints_of([hall])] == shown

    freed = print_timed("releasing them", key, "POST", "/releases", {"destination_ids": destinations[::-1]})
    assert freed == {"released": destinations}
    assert call(*request, port=PORTS[1], key="lock") == (200, first) and service.list_all("/holds") == []
    assert [entry["action"] for entry in history_of(service, destinations)] == ["placed"] * 1000 + ["released"] * 1000

    print_timed("protecting them", key, "POST", "/salvos", holding(zip(sources, destinations), "protect"))
    print_timed("switching and locking them", key, "POST", "/salvos", holding(zip(sources[::-1], destinations), "lock"))
    assert print_timed("an engineer's release", service.chief, "POST", "/releases", {"destination_ids": destinations}) == freed


def ten_at_once(service, keys):
    router, sources, destinations = service.add_router("Master", 10)
    for destination in destinations:
        def protect(n):
            return call(keys[n], "POST", "/salvos", holding([(sources[n], destination)], "protect"), port=PORTS[n % 2])

        with ThreadPoolExecutor(10) as pool:
            outcomes = [(status, reply.get("code")) for status, reply in pool.map(protect, range(10))]
        assert sorted(outcomes) == [(200, None)] + [(409, "held")] * 9, outcomes
        assert service.crosspoints_of([router])[-1]["origin_id"] == sources[outcomes.index((200, None))]
    assert [entry["destination_id"] for entry in history_of(service, destinations)] == destinations


def held_routes_stay(service, keys):
    """Each panel that gets a hold watches its route for a while, as the others try to take it."""
    studio, sources, leaving = service.add_router("Studio", 4)
    booth, local, destinations = service.add_router("Booth", 4)
    service.link(leaving, local, 2)

    def route_to(destination):
        return next(each for each in service.crosspoints_of([booth]) if each["destination_id"] == destination)

    def operate(number):
        rng, key, port, placed = random.Random(number), keys[number], PORTS[number % 2], 0
        for _ in range(40):
            source, destination = rng.choice(sources + local), rng.choice(destinations)
            mode = rng.choice(["protect", "lock", None])
            body = holding([(source, destination)], mode) if mode else salvo([(source, destination)])
            status, reply = call(key, "POST", "/salvos", body, port=port)
            assert status == 200 or reply["code"] in ("held", "no_free_tie_line"), (status, reply)
            if status != 200 or not mode:
                continue
            placed += 1
            route = route_to(destination)
            time.sleep(0.02)
            assert route["origin_id"] == source and route_to(destination) == route
            releaser = rng.choice([key, service.chief])
            freed = call(releaser, "POST", "/releases", {"destination_ids": [destination]}, port=rng.choice(PORTS))
            assert freed == (200, {"released": [destination]}), freed
        return placed

    with ThreadPoolExecutor(len(keys)) as pool:
        placed = sum(pool.map(operate, range(len(keys))))
    print(f"400 takes from 10 panels placed {placed} holds")
    assert placed > 10 and len(history_of(service, destinations)) == 2 * placed


with two_copies() as service:
    largest_salvo_and_release(service)
    keys = [service.add_panel(f"Panel {n}")[1] for n in range(10)]
    ten_at_once(service, keys)
    held_routes_stay(service, keys)
