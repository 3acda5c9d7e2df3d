#!/usr/bin/env python3
# Times takes and revocations beside slow salvos and the calls that wait for them, on two copies of
# the built server. The gate's machine may be busy, so here a call only counts as held up if it takes
# half as long as the salvo. slow/at_once.py asks more.
import os

from harness import call, salvo, two_copies
from slow_salvos import beside_slow_salvos, beside_waiting_calls, slow_by_rules, slow_by_tie_lines


def salvo_over_its_cpu_limit(service):
    """Each rule stops only a few lines, so planning it would take most of a minute."""
    endings = [f"source.n < destination.n and destination.n >= {n}" for n in range(396, -1, -4)]
    key, pairs = slow_by_tie_lines(service, "Endless", endings)
    status, reply = call(key, "POST", "/salvos", salvo(pairs))
    assert status == 500 and "CPU time" in reply["error"], (status, reply)
    assert len(call(key, "POST", "/salvos", salvo(pairs[-1:]))[1]["changes"]) == 2


def is_well_within(call_time, salvo_time):
    return call_time < salvo_time / 2


# On one core, every take meets the salvo. On several, it's a matter of luck.
os.environ["STET_CORES"] = "1"
with two_copies() as service:
    for make_slow in (slow_by_rules, slow_by_tie_lines):
        beside_slow_salvos(service, 1, 1, is_well_within, make_slow)
    beside_slow_salvos(service, 4, 1, is_well_within)
    beside_waiting_calls(service, is_well_within)
    salvo_over_its_cpu_limit(service)
