#!/usr/bin/env python3
"""Times FAILURES and GROUP on thousands of failures of 1,000 codes that differ in their retries.

It sends 7,000, which also differ in order. With --large, as slow/retries.sh runs it, it sends 20,000
that don't.
"""
import random
import sys

from support.rig import Adapter, Collector

BOARDS = 200
RETRIED = [0x1028, 0x101E, 0x1014, 0x100A]
UNORDERED = slice(0x32, 0x38)


def stages(tries, is_shuffled):
    codes = [*range(0x1000, 0x13E6)]
    if is_shuffled:
        codes[UNORDERED] = random.sample(codes[UNORDERED], 6)
    for code in RETRIED:
        at = codes.index(code)
        codes[at : at + 1] = [code] * random.choice(tries)
    return [0x01, *codes]


def check(collector, good_boots, failures, is_shuffled):
    def teach(adapter):
        for _ in range(good_boots):
            adapter.play(stages([2], is_shuffled) + [0xA0])
        assert collector.catch_up(unsaved=0)["saved"] == collector.sent

    def ask(option):
        see = ",".join(f"b{n}#{failures}" for n in [0, 1, 10, 100, 101])
        group = f"boots={BOARDS * failures} boards={BOARDS} after-gap=0 see={see} hung after 13E5"
        for command, lines in [("FAILURES v2", 1), ("GROUP b0 1", 2 + BOARDS)]:
            reply, seconds = collector.time(f"{command} {option}")
            assert (reply[0], len(reply)) == (group, lines), reply[:10]
            assert seconds < 10, seconds

    teach(Adapter(collector, "a", "v1"))
    for n in range(BOARDS):
        adapter = Adapter(collector, f"b{n}", "v2")
        for _ in range(failures):
            adapter.play(stages(range(1, 10), is_shuffled))
            adapter.hang()
    collector.catch_up(unsaved=0)
    ask("baseline=v1")
    teach(adapter)
    ask("")


random.seed(1)
with Collector() as running:
    if "--large" in sys.argv:
        check(running, good_boots=1, failures=100, is_shuffled=False)
    else:
        check(running, good_boots=50, failures=35, is_shuffled=True)
