#!/usr/bin/env python3
"""Saves ten nights of 15,000 boots, and asks about one of them while collecting goes on.

Set CODES=150 for boots of the usual length.
"""
import os
import random
import threading
import time

from support.rig import ADDRESS, Adapter, Collector, now

BOARDS = 50
BOOTS = 300
GOOD = [0x01, *range(0x100, 0x100 + int(os.environ.get("CODES", 20)) - 2), 0xA0]


def play_night(rack, night):
    """Every board hangs now and then. Each night a different one also hangs often, and loops."""
    for number in range(1, BOOTS + 1):
        for slot, adapter in enumerate(rack):
            if number % (5 if slot == night else 30) == 0:
                adapter.play(GOOD[:10])
                adapter.hang()
            else:
                adapter.play(GOOD[:5] if slot == night and number < 4 else GOOD)


def check_night(collector, night, window):
    def expect(command, lines):
        began = time.monotonic()
        collector.expect(f"{command} {window}", lines)
        assert time.monotonic() - began < 2, command

    def latest(step):
        return ",".join(str(last - step * n) for n in range(5))

    worst, first, last = f"b{night:02}", BOOTS * night + 1, BOOTS * (night + 1)
    others = [f"b{slot:02}" for slot in range(BOARDS) if slot != night]
    examples = ",".join(f"{board}#{last}" for board in [worst, *others[:4]])
    hangs = f"boots=550 boards=50 after-gap=0 see={examples} hung after 0108"
    resets = f"boots=3 boards=1 after-gap=0 see={worst}#{first + 2} reset after 0103"

    expect("FIRMWARES", ["v1 succeeded=14447 learned=14447 hung=550 reset=3 unknown=0"])
    expect("FAILURES v1", [hangs, resets])
    expect("LOOPS v1", [f"{worst}#{first} undeclared resets=3 last at 0103"])
    expect("GROUP b00 5", [
        hangs,
        "end boots=550 hung after 0108",
        f"board {worst} boots=60 of=300 rate=20.00% unknown=0 see={latest(5)}",
        *(f"board {name} boots=10 of=300 rate=3.33% unknown=0 see={latest(30)}" for name in others),
    ])


def keep_booting(collector, stop):
    """Sends a boot every 10 ms. It doesn't ask for STATUS, since the reports have the connection."""
    codes = " ".join(f"{code:X}@0" for code in GOOD)
    sequence = 0
    while not stop.wait(0.01):
        collector.udp.sendto(f"BCC1 late v1 1 {sequence} {codes}".encode(), ADDRESS)
        collector.sent += 1
        sequence += len(GOOD)


random.seed(1)
with Collector() as running:
    adapters = [Adapter(running, f"b{slot:02}", "v1") for slot in range(BOARDS)]
    windows = []
    for index in range(10):
        dusk = now()
        play_night(adapters, index)
        running.catch_up(unsaved=0)
        windows.append(f"since={dusk} until={now()}")

    done = threading.Event()
    sender = threading.Thread(target=keep_booting, args=(running, done), daemon=True)
    sender.start()
    for index in [*range(10)] * 2:
        check_night(running, index, windows[index])
    done.set()
    sender.join()
    assert running.catch_up(unsaved=0)["saved"] == running.sent
