#!/usr/bin/env python3
# Takes with a `same_as` on two copies of the built server: the largest salvo, and panels that copy
# pictures while others switch them. Only two copies make panels meet at the database's locks.
import collections
import random
import time
from concurrent.futures import ThreadPoolExecutor

from harness import PORTS, call, print_timed, salvo, two_copies


def largest_salvo(service):
    """Each of 1,000 destinations is on a tie-line, and takes the picture of the next."""
    _, sources, leaving = service.add_router("Studio", 1000)
    master, arriving, destinations = service.add_router("Master", 1000)
    service.link(leaving, arriving, 1000)
    key = service.add_panel("Large")[1]
    assert call(key, "POST", "/salvos", salvo(zip(sources, destinations)))[0] == 200

    hold = {"mode": "lock", "reason": "📺" * 100}
    others = destinations[1:] + destinations[:1]
    takes = [{"same_as": other, "destination_id": each, "hold": hold} for other, each in zip(others, destinations)]
    name = "1000 takes with a same_as and a hold, over 1000 tie-lines"
    assert len(print_timed(name, key, "POST", "/salvos", {"takes": takes})["changes"]) == 1000
    assert [each["origin_id"] for each in service.crosspoints_of([master])] == sources[1:] + sources[:1]


def pictures_that_move(service):
    """The pictures keep moving among four routers, and each can reach every other."""
    routers = [service.add_router(f"Router {n}", 8) for n in range(4)]
    for one, _, leaving in routers:
        for other, arriving, _ in routers:
            if one != other:
                service.link(leaving, arriving, 2)
    sources = [each for router in routers for each in router[1]]
    destinations = [each for router in routers for each in router[2]]
    keys = [service.add_panel(f"Panel {n}")[1] for n in range(12)]
    first = salvo(zip(sources, destinations))
    takes_of = {call(keys[0], "POST", "/salvos", first)[1]["salvo_id"]: first["takes"]}

    def operate(number):
        rng = random.Random(number)
        for _ in range(60):
            def picture():
                return rng.choice([{"source_id": rng.choice(sources)}, {"same_as": rng.choice(destinations)}])
            takes = [picture() | {"destination_id": each} for each in rng.sample(destinations, rng.randint(1, 2))]
            status, reply = call(keys[number], "POST", "/salvos", {"takes": takes}, port=PORTS[number % 2])
            assert status == 200, (status, reply)
            takes_of[reply["salvo_id"]] = takes

    began = time.time()
    with ThreadPoolExecutor(len(keys)) as pool:
        list(pool.map(operate, range(len(keys))))
    print(f"720 salvos from 12 panels: {time.time() - began:.2f} s")

    # A salvo draws its id under its routers' locks, so the ids are an order that they could have had.
    entries_of = collections.defaultdict(list)
    for entry in service.list_all("/log"):
        entries_of[entry["salvo_id"]].append(entry)
    far_end = {line["source_id"]: line["destination_id"] for line in service.list_all("/tie-lines")}
    state = {}

    def shown_at(destination):
        near = state[destination]
        return state[far_end[near]] if near in far_end else near

    for salvo_id, takes in sorted(takes_of.items()):
        wanted = [shown_at(take["same_as"]) if "same_as" in take else take["source_id"] for take in takes]
        state.update((entry["destination_id"], entry["source_id"]) for entry in entries_of[salvo_id])
        assert [shown_at(take["destination_id"]) for take in takes] == wanted, (salvo_id, takes)
    assert state == {each["destination_id"]: each["source_id"] for each in service.crosspoints_of(each[0] for each in routers)}


with two_copies() as service:
    pictures_that_move(service)
    largest_salvo(service)
