#!/usr/bin/env python3
"""Takes the built collector to its limits. Each check starts with no data."""
import random

from support.rig import Adapter, Collector, now

MAX_BOARDS = 10_000
EXTRA_BOARDS = 300
LONGEST = [0x01, *range(0x1000, 0x1000 + 4094), 0xA0]


def play_longest_boots(collector):
    """The board `long` sends ten good boots on v2, and one that skips 1004 and hangs."""
    adapter = Adapter(collector, "long", "v2")
    for codes in [LONGEST] * 10 + [LONGEST[:5] + LONGEST[6:-1]]:
        adapter.play(codes)
    adapter.hang()
    collector.catch_up(unsaved=0)
    return adapter


def check_longest_boots(collector):
    """Boots of 4,096 steps are kept whole, learned from and judged."""
    play_longest_boots(collector)
    collector.expect("FAILURES v2", ["boots=1 boards=1 after-gap=0 see=long#11 skipped 1004"])
    assert len(collector.ask("MODEL v2")) == 4096
    assert len(collector.ask("BOOT long 1")) == 4097


def check_tight_loop(collector):
    """A burst from a board in a tight reset loop ends more boots than fit in one change."""
    play_longest_boots(collector)
    for n in range(1500):
        collector.send(f"BCC1 long {'v' * 64} 2 {270 * n}" + " 01@1" * 270)
    assert collector.catch_up(unsaved=0)["dropped"] == 0
    collector.expect(f"LOOPS {'v' * 64}", ["long#12 undeclared resets=404999 last at 01"])
    since = "since=" + collector.ask("BOOTS long")[1].split("began=")[1]
    collector.expect(f"LOOPS {'v' * 64} {since}", ["long#12 undeclared resets=404999 last at 01"])
    collector.expect("GROUP long 12", [
        "boots=404999 boards=1 after-gap=1 see=long#405010 reset after 01",
        "end boots=404999 reset after 01",
        "board long boots=404999 of=404999 rate=100.00% unknown=0"
        " see=405010,405009,405008,405007,405006",
    ])
    collector.expect(f"FAILURES {'v' * 64} baseline=v2", [
        "boots=404999 boards=1 after-gap=1 see=long#405010 reset after 01",
    ])


def check_most_boards(collector):
    """New boards past the limit are dropped, and the known ones are still collected."""
    known = play_longest_boots(collector)
    room = MAX_BOARDS - 1
    since = f"since={now()}"
    collector.send("x" * 9000)
    for n in range(room + EXTRA_BOARDS):
        collector.send(f"BCC1 {n:064} v3 1 0 01@1 01@2".ljust(1472))
    collector.catch_up(unsaved=0)
    known.play([0x01])

    counts = collector.catch_up(unsaved=0)
    assert (counts["malformed"], counts["dropped"]) == (1, EXTRA_BOARDS), counts
    assert collector.ask("BOOTS long")[0].startswith("long#12 v2 booting ")
    assert len(collector.ask("BOARDS")) == MAX_BOARDS
    assert collector.ask("FAILURES v3")[0].startswith(f"boots={room} ")
    assert len(collector.ask(f"GROUP {0:064} 1 {since}")) == 2 + room
    collector.expect(f"GROUP {0:064} 1 baseline=v2", collector.ask(f"GROUP {0:064} 1"))
    collector.expect("SLOWER v2", [])


random.seed(1)
for check in check_longest_boots, check_tight_loop, check_most_boards:
    with Collector(data=check.__name__) as running:
        check(running)
