#!/usr/bin/env python3
# Sends the largest salvo over 1,000 tie-lines, under the most rules. Half of its takes have to pass
# over the 500 oldest lines, which only the newest rule forbids. Then it locks those routes.
from harness import holding, print_timed, salvo, two_copies

with two_copies() as service:
    studio, master = (service.add_router(name)[0] for name in ["Studio", "Master"])
    arrivals, sources = {}, {}
    for format in ["hd", "uhd"]:
        attributes = {"format": format, "n": 1}
        arriving = service.add_ports(master, "source", 500, attributes, f"TL {format}")
        arrivals[format] = arriving[::-1]
        service.link(service.add_ports(studio, "destination", 500, attributes, f"TL {format}"), arriving, 500)
        sources[format] = service.add_ports(studio, "source", 500, attributes, f"CAM {format}")
    destinations = service.add_ports(master, "destination", 1000, {"format": "uhd", "n": 1}, "MON")

    panel, key = service.add_panel("Large")
    for _ in range(99):
        service.add(f"/panels/{panel}/rules", {"name": "Long", "forbids": " or ".join(["source.n>destination.n"] * 38)})
    service.add(f"/panels/{panel}/rules", {"name": "HD", "forbids": 'source.format = "uhd" and destination.format = "hd"'})

    pairs = list(zip(sources["uhd"] + sources["hd"], destinations))
    print_timed("1000 takes over 1000 tie-lines, under 100 rules", key, "POST", "/salvos", salvo(pairs))
    shown = service.crosspoints_of([master])
    assert [(each["origin_id"], each["destination_id"]) for each in shown] == pairs
    assert [each["source_id"] for each in shown] == arrivals["uhd"] + arrivals["hd"]

    # The second time, each take's line is also tested to see whether it would disturb its hold.
    for name in ["locking them", "locking them again"]:
        assert print_timed(name, key, "POST", "/salvos", holding(pairs, "lock"))["changes"] == []
