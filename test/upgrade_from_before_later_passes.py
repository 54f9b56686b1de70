#!/usr/bin/env python3
"""Starts the built collector on data from the version before later passes were learned.

That version was sent these boots, each line on a board and a firmware of its own:

    b1 case1: GOOD
    b3 case3: GOOD, and FIRST_PASS 01 10 20 30 A0
    b6 case6: 01 10 A0 twice, and then 01 10 2F twenty times and 01 10 A0
"""
import pathlib
import subprocess

from support.rig import Adapter, Collector

SAVED = pathlib.Path(__file__).parent / "data" / "before-later-passes.tar.gz"
FIRST_PASS = "01 10 15 20 2F"
GOOD = f"{FIRST_PASS} 01 10 15 20 30 A0"


def play(collector, case, sequence, boots):
    """Goes on from checkpoint number `sequence`. A boot that doesn't end in A0 hangs."""
    adapter = Adapter(collector, f"b{case}", f"case{case}")
    adapter.sequence = sequence
    for boot in boots:
        adapter.play([int(code, 16) for code in boot.split()])
        adapter.hang()


def check(collector):
    one = "boots=1 boards=1 after-gap=0"
    collector.expect("FAILURES case1", [f"{one} see=b1#2 skipped 15 after a restart"])
    collector.expect("FAILURES case3", [f"{one} see=b3#4 hung after 20", f"{one} see=b3#5 skipped 15"])
    collector.expect("FAILURES case1 baseline=case3", [f"{one} see=b1#2 hung after 20"])
    collector.expect("FAILURES case6", [f"{one} see=b6#4 hung after 10"])
    collector.expect("LOOPS case6", [
        "b6#3 declared resets=20 last at A0",
        "b6#4 declared resets=5 last at 10",
    ])


subprocess.run(["tar", "-xzf", SAVED], check=True)
with Collector() as upgraded:
    play(upgraded, 1, 11, [f"{FIRST_PASS} 01 10 20"])
    play(upgraded, 3, 21, [GOOD, f"{FIRST_PASS} 01 10 20", "01 10 20"])
    play(upgraded, 6, 69, ["01 10 2F " * 5 + "01 10"])
    upgraded.catch_up(unsaved=0)
    check(upgraded)
with Collector() as restarted:
    check(restarted)
