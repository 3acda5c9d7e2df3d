#!/usr/bin/env python3
# A panel sends each call by both of its keys at once, one to each copy of the built server, and
# repeats it after another panel has cut away. Only two copies make twins meet at the panel's lock.
from concurrent.futures import ThreadPoolExecutor

from harness import PORTS, call, salvo, two_copies

with two_copies() as service, ThreadPoolExecutor(2) as pool:
    router, (cam_1, cam_2), (tx, _) = service.add_router("Master", 2)
    (panel, first_key), other = service.add_panel("A"), service.add_panel("B")[1]
    keys = [first_key, service.add_key(panel)]

    for cue in range(100):
        def send(key, port):
            return call(key, "POST", "/salvos", salvo([(cam_1, tx)]), port=port, key=f"cue-{cue}")

        first, twin = pool.map(send, keys, PORTS)
        assert first == twin and len(first[1]["changes"]) == 1, (first, twin)
        assert len(call(other, "POST", "/salvos", salvo([(cam_2, tx)]), key=f"cue-{cue}")[1]["changes"]) == 1
        assert list(pool.map(send, keys, reversed(PORTS))) == [first, first]

    assert service.crosspoints_of([router])[0]["source_id"] == cam_2 and len(service.list_all("/log")) == 200
