#!/usr/bin/env python3
"""Starts the built collector on data from the version before later passes were learned.

That version was sent these boots, each line on a board and a firmware of its own:

    b1 case1: GOOD
    b3 case3: GOOD, and FIRST_PASS 01 10 20 30 A0
    b6 case6: 01 10 A0 twice, and then 01 10 2F twenty times and 01 10 A0
"""
import contextlib
import os
import pathlib
import socket
import subprocess
import time

ADDRESS = ("127.0.0.1", int(os.environ["PORT"]))
SAVED = pathlib.Path(__file__).parent / "data" / "before-later-passes.tar.gz"
FIRST_PASS = "01 10 15 20 2F"
GOOD = f"{FIRST_PASS} 01 10 15 20 30 A0"


@contextlib.contextmanager
def collector():
    address = "%s:%d" % ADDRESS
    process = subprocess.Popen(
        [os.environ["PROGRAM"], "--adapters", address, "--listen", address, "--codes", "codes"],
        stdout=subprocess.PIPE,
    )
    try:
        assert process.stdout.readline().startswith(b"listening")
        yield
    finally:
        process.terminate()
        assert process.wait(60) == 0


def ask(command):
    with socket.create_connection(ADDRESS, timeout=60) as tcp, tcp.makefile("rw") as lines:
        print(command, file=lines, flush=True)
        word, count = lines.readline().split()
        assert word == "OK", (command, count)
        return [lines.readline().rstrip() for _ in range(int(count))]


def play(case, sequence, boots):
    """Goes on from checkpoint number `sequence`. A boot that doesn't end in A0 hangs."""
    udp = socket.socket(socket.AF_INET, socket.SOCK_DGRAM)
    for number, boot in enumerate(boots):
        header, clock = f"BCC1 b{case} case{case} 1", 70_000 * number
        codes = " ".join(f"{code}@{clock}" for code in boot.split())
        udp.sendto(f"{header} {sequence} {codes}".encode(), ADDRESS)
        sequence += len(boot.split())
        udp.sendto(f"{header} {sequence} idle@{clock + 70_000}".encode(), ADDRESS)


def wait_until_saved(count):
    deadline = time.monotonic() + 60
    while f" saved={count} " not in ask("STATUS")[0]:
        assert time.monotonic() < deadline, ask("STATUS")
        time.sleep(0.1)


def expect(command, lines):
    reply = ask(command)
    assert reply == lines, (command, reply)


def check():
    one = "boots=1 boards=1 after-gap=0"
    expect("FAILURES case1", [f"{one} see=b1#2 skipped 15 after a restart"])
    expect("FAILURES case3", [f"{one} see=b3#4 hung after 20", f"{one} see=b3#5 skipped 15"])
    expect("FAILURES case6", [f"{one} see=b6#4 hung after 10"])
    expect("LOOPS case6", ["b6#3 declared resets=20 last at A0", "b6#4 declared resets=5 last at 10"])


subprocess.run(["tar", "-xzf", SAVED], check=True)
pathlib.Path("codes").write_text("01 start\n2F restart\nA0 success\n")
with collector():
    play(1, 11, [f"{FIRST_PASS} 01 10 20"])
    play(3, 21, [GOOD, f"{FIRST_PASS} 01 10 20", "01 10 20"])
    play(6, 69, ["01 10 2F " * 5 + "01 10"])
    wait_until_saved(10)
    check()
with collector():
    check()
