#!/usr/bin/env python3
"""Runs the built collector over real sockets, on a rack with planted faults.

Set BOOTS=720 for a whole night.
"""
import os
import random
import time

from support.rig import Adapter, Collector

BOARDS = 200
BOOTS = int(os.environ.get("BOOTS", 40))
GOOD = [0x01, *range(0x100, 0x100 + 148), 0xA0]


def play_night(collector):
    rack = [Adapter(collector, f"b{n:03}", "v1") for n in range(BOARDS)]
    for number in range(1, BOOTS + 1):
        for slot, adapter in enumerate(rack):
            if slot in (1, 2) and number == 7:
                adapter.play(GOOD[:60] + GOOD[61:120])
                adapter.hang()
            elif slot == 3 and number == 9:
                adapter.play(GOOD[:120], lose=50)
                adapter.hang()
            elif slot == 4 and 11 <= number <= 14:
                adapter.play(GOOD[:10])
            else:
                adapter.play(GOOD, slow=0x120 if slot == 5 and number > BOOTS / 2 else None)
    time.sleep(5)  # This is long enough for the lost datagram to be given up.
    assert collector.catch_up(unsaved=0)["saved"] == collector.sent


def check_night(collector):
    good = BOARDS * BOOTS - 7
    whole = good - 1  # The boot after b003's lost datagram may be half of a declared restart.
    collector.expect("FIRMWARES", [f"v1 succeeded={good} learned={whole} hung=3 reset=4 unknown=0"])
    collector.expect("FAILURES v1", [
        "boots=4 boards=1 after-gap=0 see=b004#14 reset after 0108",
        "boots=2 boards=2 after-gap=0 see=b001#7,b002#7 skipped 013B",
        "boots=1 boards=1 after-gap=1 see=b003#9 hung after 0176",
    ])
    collector.expect("LOOPS v1", ["b004#11 undeclared resets=4 last at 0108"])
    collector.expect("SLOWER v1", ["boards=1 worst=b005:100->300ms stage 0120"])


random.seed(1)
with Collector() as running:
    play_night(running)
    check_night(running)
with Collector() as restarted:
    check_night(restarted)
