#!/usr/bin/env python3
# Sends the largest salvo over 1,000 tie-lines, under the most rules. Half of its takes have to pass
# over the 500 oldest lines, which only the newest rule forbids. Then it locks those routes.
import time

from load import add, add_panel, call, crosspoints_of, link, salvo, two_copies


def add_ports(router, kind, format, count, name):
    attributes = {"format": format, "n": 1}
    bodies = [{"kind": kind, "name": f"{name} {format} {n}", "attributes": attributes} for n in range(count)]
    return [add(f"/routers/{router}/ports", body)["id"] for body in bodies]


with two_copies():
    studio, master = (add("/routers", {"name": name})["id"] for name in ["Studio", "Master"])
    arrivals, sources = {}, {}
    for format in ["hd", "uhd"]:
        arriving = add_ports(master, "source", format, 500, "TL")
        arrivals[format] = arriving[::-1]
        link(add_ports(studio, "destination", format, 500, "TL"), arriving, 500)
        sources[format] = add_ports(studio, "source", format, 500, "CAM")
    destinations = add_ports(master, "destination", "uhd", 1000, "MON")

    panel, key = add_panel("Large")
    for _ in range(99):
        add(f"/panels/{panel}/rules", {"name": "Long", "forbids": " or ".join(["source.n>destination.n"] * 38)})
    add(f"/panels/{panel}/rules", {"name": "HD", "forbids": 'source.format = "uhd" and destination.format = "hd"'})

    pairs = list(zip(sources["uhd"] + sources["hd"], destinations))
    began = time.time()
    status, reply = call(key, "POST", "/salvos", salvo(pairs))
    print(f"1000 takes over 1000 tie-lines, under 100 rules: {time.time() - began:.2f} s")
    assert status == 200, reply
    shown = crosspoints_of([master])
    assert [(each["origin_id"], each["destination_id"]) for each in shown] == pairs
    assert [each["source_id"] for each in shown] == arrivals["uhd"] + arrivals["hd"]

    # The second time, each take's line is also tested to see whether it would disturb its hold.
    locks = {"takes": [take | {"hold": {"mode": "lock"}} for take in salvo(pairs)["takes"]]}
    for name in ["locking them", "locking them again"]:
        began = time.time()
        status, reply = call(key, "POST", "/salvos", locks)
        print(f"{name}: {time.time() - began:.2f} s")
        assert status == 200 and reply["changes"] == [], reply
