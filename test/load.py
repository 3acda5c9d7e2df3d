#!/usr/bin/env python3
# Runs two copies of the built server on one database: the largest salvo on large routers, a slow
# one while another router is busy, and then many panels at once while one copy is killed.
import collections
import http.client
import random
import threading
import time
from concurrent.futures import ThreadPoolExecutor

from harness import PORTS, call, print_timed, salvo, timed, two_copies
from slow_salvos import SLOW_ATTRIBUTES, SLOW_RULE


def largest_salvo(service):
    attributes = {f"attribute_{n}".ljust(40, "x"): "é" * 100 for n in range(31)} | {"n": 1}
    west, west_sources, west_destinations = service.add_router("West", 1152, attributes)
    east, east_sources, east_destinations = service.add_router("East", 1152, attributes)
    service.link(west_destinations, east_sources, 128)

    # Every part of each rule has to be tried, since none of them is true.
    panel, key = service.add_panel("Large")
    rule = {"name": "Long", "forbids": " or ".join(["source.n>destination.n"] * 38).ljust(1000)}
    for _ in range(100):
        service.add(f"/panels/{panel}/rules", rule)
    assert call(service.chief, "POST", f"/panels/{panel}/rules", rule)[1]["code"] == "too_many_rules"

    for shift, changes in [(0, 1128), (1, 1000)]:
        sources = (west_sources[shift:128 + shift] + east_sources[shift:])[:1000]
        pairs = list(zip(sources, east_destinations))
        reply = print_timed(f"a salvo of {len(pairs)} takes under 100 rules", key, "POST", "/salvos", salvo(pairs))
        assert len(reply["changes"]) == changes
        assert [(each["origin_id"], each["destination_id"]) for each in service.crosspoints_of([east])] == pairs

    assert call(key, "POST", "/salvos", salvo(pairs + pairs[:1]))[0] == 400
    assert len(service.list_all(f"/routers/{west}/ports")) == 2304
    take = {"source_id": west_sources[500], "destination_id": east_destinations[0]}
    print_timed("one take on those routers", key, "POST", "/takes", take)


def slow_salvo_beside_takes(service):
    hall, sources, destinations = service.add_router("Hall", 2, SLOW_ATTRIBUTES)
    destinations += service.add_ports(hall, "destination", 998, {}, "MON")
    panel, key = service.add_panel("Slow")

    def switch_all():
        sources.reverse()
        reply, seconds = timed(200, key, "POST", "/salvos", salvo((sources[0], each) for each in destinations))
        assert len(reply["changes"]) == 1000
        return seconds

    # It gets as many rules as make it take over two seconds on this machine, or the most it may have.
    for _ in range(10):
        for _ in range(10):
            service.add(f"/panels/{panel}/rules", SLOW_RULE)
        if (alone := switch_all()) > 2.2:
            break

    _, booth_sources, booth_destinations = service.add_router("Booth", 2)
    done = threading.Event()

    def operate(key, destination):
        while not done.wait(0.1):
            for source in booth_sources:
                assert call(key, "POST", "/salvos", salvo([(source, destination)]))[0] == 200

    with ThreadPoolExecutor(2) as pool:
        others = [pool.submit(operate, service.add_panel(f"Booth {each}")[1], each) for each in booth_destinations]
        try:
            print(f"a slow salvo: {alone:.2f} s alone, and {switch_all():.2f} s beside another router's takes")
        finally:
            done.set()
        for other in others:
            other.result()


def many_panels(service):
    left, left_sources, left_destinations = service.add_router("Left", 8)
    right, right_sources, right_destinations = service.add_router("Right", 8)
    service.link(left_destinations, right_sources, 3)
    service.link(right_destinations, left_sources, 3)
    keys = [service.add_panel(f"Panel {n}")[1] for n in range(16)]

    def operate(number):
        rng, replies, port = random.Random(number), [], PORTS[number % 2]
        for turn in range(40):
            if (number, turn) == (0, 20):
                service.copies[1].kill()
            destinations = rng.sample(left_destinations + right_destinations, rng.randint(1, 3))
            pairs = [(rng.choice(left_sources + right_sources), each) for each in destinations]
            request = (keys[number], "POST", "/salvos", salvo(pairs))
            try:
                status, reply = call(*request, port=port, key=f"turn-{turn}")
            except (ConnectionError, http.client.HTTPException):
                assert port == PORTS[1], "only the copy that was killed may drop a call"
                port = PORTS[0]
                status, reply = call(*request, port=port, key=f"turn-{turn}")
            assert status == 200 or reply.get("code") == "no_free_tie_line", (status, reply)
            if status == 200:
                replies.append((reply, pairs))
        return replies

    began = time.time()
    with ThreadPoolExecutor(len(keys)) as pool:
        applied = [each for replies in pool.map(operate, range(len(keys))) for each in replies]
    print(f"640 salvos from 16 panels, of which {len(applied)} were applied: {time.time() - began:.2f} s")
    assert len(applied) > 100

    # The log has just the changes that the panels were told of.
    entries = [entry for entry in reversed(service.list_all("/log")) if entry["router_id"] in (left, right)]
    def change_of(item):
        return item["destination_id"], item["previous_source_id"], item["source_id"]
    told = collections.Counter((reply["salvo_id"], *change_of(each)) for reply, _ in applied for each in reply["changes"])
    assert told == collections.Counter((entry["salvo_id"], *change_of(entry)) for entry in entries)

    # Replay it. After each salvo, its takes show, and no tie-line feeds two destinations.
    far_end = {line["source_id"]: line["destination_id"] for line in service.list_all("/tie-lines")}
    takes_of = {reply["salvo_id"]: pairs for reply, pairs in applied}
    left_to_replay = collections.Counter(entry["salvo_id"] for entry in entries)
    state = {}
    for entry in entries:
        assert state.get(entry["destination_id"]) == entry["previous_source_id"], entry
        state[entry["destination_id"]] = entry["source_id"]
        left_to_replay[entry["salvo_id"]] -= 1
        if left_to_replay[entry["salvo_id"]] == 0:
            in_use = [source for source in state.values() if source in far_end]
            assert len(in_use) == len(set(in_use)), entry
            for source, destination in takes_of[entry["salvo_id"]]:
                near = state[destination]
                assert source == (state[far_end[near]] if near in far_end else near), entry
    assert state == {each["destination_id"]: each["source_id"] for each in service.crosspoints_of([left, right])}


with two_copies() as service:
    largest_salvo(service)
    slow_salvo_beside_takes(service)
    many_panels(service)
