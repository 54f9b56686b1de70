#!/usr/bin/env python3
"""Starts the built collector on data from the version before windows.

That version was sent these boots, and the last of a's is still open:

    a v1: GOOD, and 01 10 30, which hung
    b v0: GOOD
"""
import pathlib
import subprocess

from support.rig import Adapter, Collector, now

SAVED = pathlib.Path(__file__).parent / "data" / "before-windows.tar.gz"
THEN = "since=2027-01-08T02:05:18.994Z until=2027-01-08T02:05:18.995Z"
GOOD = [0x01, 0x10, 0x20, 0x30, 0x40, 0xA0]

subprocess.run(["tar", "-xzf", SAVED], check=True)
with Collector() as collector:
    upgraded = now()
    adapter = Adapter(collector, "a", "v1")
    adapter.sequence, adapter.clock = 9, 70_900
    adapter.play(GOOD + GOOD)
    collector.catch_up(unsaved=0)

    # The `until` keeps out the old boots even if this machine's clock is behind theirs.
    window = f"since={upgraded} until={now()}"
    collector.expect(f"FAILURES v1 {window}", [])
    collector.expect(f"FAILURES v0 {window}", [])
    collector.expect(f"FIRMWARES {window}", ["v1 succeeded=2 learned=2 hung=0 reset=0 unknown=0"])
    collector.expect(f"GROUP a 2 {window}", [
        "boots=0 boards=0 after-gap=0 see=- skipped 20",
        "board a boots=0 of=2 rate=0.00% unknown=0 see=-",
    ])

    collector.expect(f"FIRMWARES {THEN}", [
        "v0 succeeded=1 learned=1 hung=0 reset=0 unknown=0",
        "v1 succeeded=1 learned=1 hung=1 reset=0 unknown=0",
    ])
    collector.expect(f"GROUP a 2 {THEN}", [
        "boots=1 boards=1 after-gap=0 see=a#2 skipped 20",
        "end boots=1 hung after 30",
        "board a boots=1 of=2 rate=50.00% unknown=0 see=2",
    ])
