#!/usr/bin/env python3
# Expects takes and revocations in under 0.3 s, beside slow salvos and the calls that wait for them.
# It needs a quiet machine, so the gate doesn't run it. README.md says how to.
import pathlib
import sys

sys.path.append(str(pathlib.Path(__file__).resolve().parent.parent / "test"))
from harness import two_copies
from slow_salvos import beside_slow_salvos, beside_waiting_calls, slow_by_attributes, slow_by_tie_lines


def is_at_once(call_time, _salvo_time):
    return call_time < 0.3


with two_copies() as service:
    beside_waiting_calls(service, is_at_once)
    beside_slow_salvos(service, 1, 24, is_at_once)
    beside_slow_salvos(service, 4, 24, is_at_once)
    beside_slow_salvos(service, 4, 6, is_at_once, slow_by_attributes)
    beside_slow_salvos(service, 4, 1, is_at_once, slow_by_tie_lines)
