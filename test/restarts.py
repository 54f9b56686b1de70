#!/usr/bin/env python3
"""Runs the built collector on boots that restart: a night of 15,000, and then the largest models."""
import random

from support.rig import Adapter, Collector

BOARDS = 100
BOOTS = 150
PASS = [0x01, *range(0x100, 0x100 + 60)]
LONG_PASS = [0x01, *range(0xF000, 0xF000 + 998)]


def restarting(restarts, last_pass, earlier_pass=PASS):
    return [*earlier_pass, 0x2F] * restarts + last_pass


def check_night(collector):
    rack = [Adapter(collector, f"b{n:03}", "v1") for n in range(BOARDS)]
    for number in range(1, BOOTS + 1):
        for slot, adapter in enumerate(rack):
            if slot == 1 and number == 2:
                adapter.play(restarting(20, [*PASS, 0xA0]))
            elif slot == 2 and number % 10 == 0:
                adapter.play(restarting(5 if number == 50 else 4, PASS[:30] + PASS[31:]))
                adapter.hang()
            else:  # The median is 2.
                adapter.play(restarting(1 + number % 3, [*PASS, 0xA0]))
    assert collector.catch_up(unsaved=0)["saved"] == collector.sent

    collector.expect("FAILURES v1", [
        "boots=15 boards=1 after-gap=0 see=b002#150 skipped 011D after a restart",
    ])
    collector.expect("LOOPS v1", [
        "b001#2 declared resets=20 last at A0",
        "b002#50 declared resets=5 last at 013B",
    ])


def check_largest_changes(collector):
    """Four firmwares' models, all as large as can be, change along with thousands of other boots."""
    firmwares = [f"{n:064}" for n in range(4)]
    rack = [Adapter(collector, f"a{n}", firmware) for n, firmware in enumerate(firmwares)]
    for codes in LONG_PASS, [0x01, *reversed(LONG_PASS[1:])]:
        for adapter in rack:
            adapter.play(restarting(1, [*codes, 0xA0], codes))
    collector.catch_up(unsaved=0)

    for adapter in rack:
        adapter.play([0x01, 0x2F, 0x01, 0x77, 0xA0])
    for n in range(240):
        collector.send(f"BCC1 {'c' * 64} {'v' * 64} 1 {330 * n}" + " 1@1" * 330)
    counts = collector.catch_up(unsaved=0)
    assert counts["dropped"] == 0, counts

    # One board's held datagrams can't be split between changes. The one before these is lost.
    board = "h" * 64
    for n, firmware in enumerate(firmwares):
        collector.send(f"BCC1 {board} {firmware} 1 {1 + 6 * n} A0@1 1@1 2F@1 1@1 78@1 A0@1")
    for n in range(60):
        collector.send(f"BCC1 {board} {firmwares[0]} 1 {25 + 330 * n}" + " 1@1" * 330)

    collector.ask_until(
        "FIRMWARES", lambda lines: sum(" learned=4 " in line for line in lines) == len(firmwares)
    )


random.seed(1)
with Collector() as running:
    check_night(running)
    check_largest_changes(running)
