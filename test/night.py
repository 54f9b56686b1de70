#!/usr/bin/env python3
"""Runs the built collector over real sockets: a rack with planted faults, and then its limits.

Set BOOTS=720 for a whole night.
"""
import os
import random
import time

from support.rig import Adapter, Collector

BOARDS = 200
BOOTS = int(os.environ.get("BOOTS", 40))
HOLDING_BOARDS = 20
TEACHING_BOARDS = 70
GOOD = [0x01, *range(0x100, 0x100 + 148), 0xA0]


def play_night(collector):
    rack = [Adapter(collector, f"b{n:03}", "v1") for n in range(BOARDS)]
    for number in range(1, BOOTS + 1):
        for slot, adapter in enumerate(rack):
            if slot in (1, 2) and number == 7:
                adapter.play(GOOD[:60] + GOOD[61:120])
                adapter.hang()
            elif slot == 3 and number == 9:
                adapter.play(GOOD[:120], lose=50)
                adapter.hang()
            elif slot == 4 and 11 <= number <= 14:
                adapter.play(GOOD[:10])
            else:
                adapter.play(GOOD, slow=0x120 if slot == 5 and number > BOOTS / 2 else None)
    time.sleep(5)  # This is long enough for the lost datagram to be given up.
    assert collector.catch_up(unsaved=0)["saved"] == collector.sent


def check_night(collector):
    good = BOARDS * BOOTS - 7
    whole = good - 1  # The boot after b003's lost datagram may be half of a declared restart.
    collector.expect("FIRMWARES", [f"v1 succeeded={good} learned={whole} hung=3 reset=4 unknown=0"])
    collector.expect("FAILURES v1", [
        "boots=4 boards=1 after-gap=0 see=b004#14 reset after 0108",
        "boots=2 boards=2 after-gap=0 see=b001#7,b002#7 skipped 013B",
        "boots=1 boards=1 after-gap=1 see=b003#9 hung after 0176",
    ])
    collector.expect("LOOPS v1", ["b004#11 undeclared resets=4 last at 0108"])
    collector.expect("SLOWER v1", ["boards=1 worst=b005:100->300ms stage 0120"])


def check_held_bursts(collector):
    """Boards that each hold all the datagrams they can end more boots than fit in one change."""
    firmware = "w" * 64
    boards = [f"held{n:060}" for n in range(HOLDING_BOARDS)]

    for board in boards:
        for n in range(1, 65):  # The first datagram is lost.
            collector.send(f"BCC1 {board} {firmware} 1 {330 * n}" + " 1@1" * 330)

    tally = f"{firmware} succeeded=0 learned=0 hung=0 reset={len(boards) * (64 * 330 - 1)} unknown=0"
    collector.ask_until("FIRMWARES", lambda lines: tally in lines)


def check_many_models(collector):
    """Boards that succeed together, each on its own firmware, teach more than fits in one change."""
    rack = [Adapter(collector, f"own{n}", f"build{n}") for n in range(TEACHING_BOARDS)]
    for adapter in rack:
        adapter.play([0x01, *range(0x1000, 0x1000 + 998)])
    collector.catch_up(unsaved=0)

    for adapter in rack:
        collector.send(f"{adapter.header} {adapter.sequence} A0@{adapter.clock}")
    counts = collector.catch_up(unsaved=0)
    assert counts["dropped"] == 0, counts
    assert sum(" learned=1 " in line for line in collector.ask("FIRMWARES")) == len(rack)


def check_limits(collector):
    longest = [0x01, *range(0x1000, 0x1000 + 4094), 0xA0]
    adapter = Adapter(collector, "long", "v2")
    for codes in [longest] * 10 + [longest[:5] + longest[6:-1]]:
        adapter.play(codes)
    adapter.hang()
    collector.catch_up(unsaved=0)
    collector.expect("FAILURES v2", ["boots=1 boards=1 after-gap=0 see=long#11 skipped 1004"])
    assert len(collector.ask("MODEL v2")) == 4096
    assert len(collector.ask("BOOT long 1")) == 4097

    # A burst from a board in a tight reset loop ends more boots than fit in one change.
    for n in range(1500):
        collector.send(f"BCC1 long {'v' * 64} 2 {270 * n}" + " 01@1" * 270)
    assert collector.catch_up(unsaved=0)["dropped"] == 0
    collector.expect(f"LOOPS {'v' * 64}", ["long#12 undeclared resets=404999 last at 01"])
    since = "since=" + collector.ask("BOOTS long")[1].split("began=")[1]
    collector.expect(f"LOOPS {'v' * 64} {since}", ["long#12 undeclared resets=404999 last at 01"])
    collector.expect("GROUP long 12", [
        "boots=404999 boards=1 after-gap=1 see=long#405010 reset after 01",
        "end boots=404999 reset after 01",
        "board long boots=404999 of=404999 rate=100.00% unknown=0"
        " see=405010,405009,405008,405007,405006",
    ])
    collector.expect(f"FAILURES {'v' * 64} baseline=v2", [
        "boots=404999 boards=1 after-gap=1 see=long#405010 reset after 01",
    ])

    earlier_boards = BOARDS + HOLDING_BOARDS + TEACHING_BOARDS + 1
    collector.send("x" * 9000)
    for n in range(10_000):
        collector.send(f"BCC1 {n:064} v3 1 0 01@1 01@2".ljust(1472))
    counts = collector.catch_up(unsaved=0)
    assert (counts["malformed"], counts["dropped"]) == (1, earlier_boards), counts
    assert len(collector.ask("BOARDS")) == 10_000
    assert collector.ask("FAILURES v3")[0].startswith(f"boots={10_000 - earlier_boards} ")
    assert len(collector.ask(f"GROUP {0:064} 1 {since}")) == 2 + 10_000 - earlier_boards
    collector.expect(f"GROUP {0:064} 1 baseline=v2", collector.ask(f"GROUP {0:064} 1"))
    collector.expect("SLOWER v2", [])


def check_held_models(collector):
    """One board's held datagrams are delivered together, however many models they would change."""
    for n in range(64):  # The datagram before these is lost.
        collector.send(f"BCC1 own0 build{n} 1 {2000 + 3 * n} A0@1 01@1 A0@1")

    collector.ask_until("BOOTS own0", lambda boots: len(boots) > 1, seconds=60)


random.seed(1)
with Collector() as running:
    play_night(running)
    check_night(running)
with Collector() as restarted:
    check_night(restarted)
    check_held_bursts(restarted)
    check_many_models(restarted)
    check_limits(restarted)
    check_held_models(restarted)
