#!/usr/bin/env python3
"""Asks the built collector for a baseline when both firmwares' models are as large as they can be."""
import pathlib
import random
import time

from support.rig import Adapter, Collector, poll

STAGES = [*range(0x1000, 0x1000 + 2045)]  # Two passes of these are as long as a boot can be.


def two_passes(first, second):
    return [0x01, *first, 0x2F, 0x01, *second]


def saved_files():
    return {path: path.read_bytes() for path in pathlib.Path("data").rglob("*") if path.is_file()}


def settled_files():
    """The store writes to its journal as it starts, and may still be doing so once it's listening."""
    def two_looks():
        first = saved_files()
        time.sleep(2)
        return first == saved_files()

    poll(two_looks, until=lambda are_alike: are_alike)
    return saved_files()


def play(collector):
    """The new firmware has dropped stage 1000, and its failures miss 1001 as well."""
    Adapter(collector, "a", "v1").play(two_passes(STAGES, STAGES) + [0xA0])
    adapter = Adapter(collector, "b", "v2")
    adapter.play(two_passes(STAGES[1:], STAGES[1:]) + [0xA0])
    for failed in [two_passes(STAGES[2:], STAGES[2:]), two_passes(STAGES[1:], STAGES[2:])]:
        adapter.play(failed)
        adapter.hang()
    assert collector.catch_up(unsaved=0)["saved"] == collector.sent


def check(collector):
    groups = [
        "boots=1 boards=1 after-gap=0 see=b#2 skipped 1001",
        "boots=1 boards=1 after-gap=0 see=b#3 skipped 1001 after a restart",
    ]
    for option in ["baseline=v1", "baseline=v2", ""]:
        collector.expect(f"FAILURES v2 {option}", groups)
    collector.expect("GROUP b 3 baseline=v1", [
        groups[1],
        "end boots=1 hung after 17FC",
        "board b boots=1 of=3 rate=33.33% unknown=0 see=3",
    ])


random.seed(1)
with Collector() as running:
    play(running)
    check(running)
with Collector() as restarted:
    before = settled_files()
    check(restarted)
    assert before and saved_files() == before
