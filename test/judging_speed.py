#!/usr/bin/env python3
"""Times FAILURES on firmwares whose long boots all differ, in each way that a model allows.

However they differ, judging a failure mustn't take a lookup for each pair of its codes.
"""
import random

from support.rig import Adapter, Collector

FAILURES = 1000
SECONDS = 2
STAGES = 990


# Each of these returns some good boots' stages, and a way to draw others that those allow.
def retried(stages):
    def draw():
        return [code for code in stages for _ in range(1 + (random.random() < 0.05))]

    return [stages + stages], draw


def optional(stages):
    return [stages, []], lambda: [code for code in stages if random.random() < 0.95]


def unordered(size):
    def kind(stages):
        blocks = [stages[at : at + size] for at in range(0, len(stages), size)]

        def draw():
            return [code for block in blocks for code in random.sample(block, len(block))]

        return [stages, [code for block in blocks for code in reversed(block)]], draw

    return kind


def restarted(stages):
    good, draw = random.choice([retried, optional])(stages)
    return [[0x2F, 0x01, *later] for later in good], lambda: [0x2F, 0x01, *draw()]


def time_failures(collector, name, kind):
    good, draw = kind(random.sample(range(0x100, 0x10000), STAGES))
    adapter = Adapter(collector, name, name)
    for _ in range(FAILURES):
        adapter.play([0x01, *draw(), 0x99])
        adapter.hang()
    for stages in good:
        adapter.play([0x01, *stages, 0x99, 0xA0])
    assert collector.catch_up(unsaved=0)["saved"] == collector.sent

    # Other scripts are running, so the best of three counts.
    replies, times = zip(*(collector.time(f"FAILURES {name}") for _ in range(3)))
    group = f"boots={FAILURES} boards=1 after-gap=0 see={name}#{FAILURES} hung after 99"
    assert all(reply == [group] for reply in replies), replies
    return round(min(times), 2)


random.seed(1)
KINDS = {
    "retried": retried,
    "optional": optional,
    "swapped": unordered(2),
    "shuffled": unordered(STAGES // 2),
    "restarted": restarted,
}
with Collector() as running:
    seconds = {name: time_failures(running, name, kind) for name, kind in KINDS.items()}
    assert max(seconds.values()) < SECONDS, seconds
