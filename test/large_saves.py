#!/usr/bin/env python3
"""Sends the built collector more than it can save in one change. Each check starts with no data."""
import random

from support.rig import Adapter, Collector

HOLDING_BOARDS = 20
TEACHING_BOARDS = 70


def play_largest_models(collector):
    """Each board `ownN` sends a boot of 1,000 codes on `buildN`, and they all succeed together."""
    rack = [Adapter(collector, f"own{n}", f"build{n}") for n in range(TEACHING_BOARDS)]
    for adapter in rack:
        adapter.play([0x01, *range(0x1000, 0x1000 + 998)])
    collector.catch_up(unsaved=0)

    for adapter in rack:
        collector.send(f"{adapter.header} {adapter.sequence} A0@{adapter.clock}")
    collector.catch_up(unsaved=0)


def check_held_bursts(collector):
    """Boards that each hold all the datagrams they can end more boots than fit in one change."""
    firmware = "w" * 64
    boards = [f"held{n:060}" for n in range(HOLDING_BOARDS)]

    for board in boards:
        for n in range(1, 65):  # The first datagram is lost.
            collector.send(f"BCC1 {board} {firmware} 1 {330 * n}" + " 1@1" * 330)

    tally = f"{firmware} succeeded=0 learned=0 hung=0 reset={len(boards) * (64 * 330 - 1)} unknown=0"
    collector.ask_until("FIRMWARES", lambda lines: tally in lines)


def check_many_models(collector):
    """Boards that succeed together, each on its own firmware, teach more than fits in one change."""
    play_largest_models(collector)
    counts = collector.counts()
    assert counts["dropped"] == 0, counts
    assert sum(" learned=1 " in line for line in collector.ask("FIRMWARES")) == TEACHING_BOARDS


def check_held_models(collector):
    """One board's held datagrams are delivered together, however many models they would change."""
    play_largest_models(collector)
    for n in range(64):  # The datagram before these is lost.
        collector.send(f"BCC1 own0 build{n} 1 {2000 + 3 * n} A0@1 01@1 A0@1")

    collector.ask_until("BOOTS own0", lambda boots: len(boots) > 1, seconds=60)


random.seed(1)
for check in check_held_bursts, check_many_models, check_held_models:
    with Collector(data=check.__name__) as running:
        check(running)
