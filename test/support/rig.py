"""The built collector, and an adapter that sends to it."""
import datetime
import os
import pathlib
import random
import socket
import subprocess
import time

ADDRESS = ("127.0.0.1", int(os.environ["PORT"]))
CODES = "01 start\n2F restart\nA0 success\n"
TAIWAN = datetime.timezone(datetime.timedelta(hours=8))


def now():
    return datetime.datetime.now(TAIWAN).isoformat()


def prepare_command(codes=CODES):
    """Writes the list of codes, and returns the command that starts the collector on it."""
    pathlib.Path("codes").write_text(codes)
    address = "%s:%d" % ADDRESS
    return [os.environ["PROGRAM"], "--adapters", address, "--listen", address, "--codes", "codes"]


def poll(read, until, seconds=120, pause=0.2):
    """Returns the first thing that `read` gives and `until` accepts. It fails at the deadline."""
    deadline = time.monotonic() + seconds
    while not until(found := read()):
        assert time.monotonic() < deadline, found
        time.sleep(pause)
    return found


class Collector:
    def __init__(self, data=None):
        self.options = ["--data", data] if data else []

    def __enter__(self):
        self.process = subprocess.Popen(prepare_command() + self.options, stdout=subprocess.PIPE)
        assert self.process.stdout.readline().startswith(b"listening")
        self.udp = socket.socket(socket.AF_INET, socket.SOCK_DGRAM)
        self.tcp = socket.create_connection(ADDRESS, timeout=120).makefile("rw")
        self.sent = 0
        return self

    def __exit__(self, *_):
        self.process.terminate()
        assert self.process.wait(60) == 0

    def ask(self, command):
        print(command, file=self.tcp, flush=True)
        word, count = self.tcp.readline().split()
        assert word == "OK", (command, count)
        return [self.tcp.readline().rstrip() for _ in range(int(count))]

    def time(self, command):
        """Returns the reply, and how many seconds it took."""
        began = time.monotonic()
        reply = self.ask(command)
        seconds = time.monotonic() - began
        print(f"{command}: {seconds:.2f}s")
        return reply, seconds

    def expect(self, command, lines):
        reply, _ = self.time(command)
        assert reply == lines, reply[:10]

    def ask_until(self, command, until, seconds=120):
        poll(lambda: self.ask(command), until, seconds)

    def counts(self):
        return {k: int(v) for k, v in (w.split("=") for w in self.ask("STATUS")[0].split())}

    def catch_up(self, unsaved):
        """Waits until all that was sent has been received, and all but `unsaved` dealt with."""
        def has_caught_up(counts):
            done = counts["saved"] + counts["dropped"] + counts["malformed"]
            return counts["received"] == self.sent and self.sent - done <= unsaved

        return poll(self.counts, has_caught_up, pause=0.001)

    def send(self, text):
        self.udp.sendto(text.encode(), ADDRESS)
        self.sent += 1
        if self.sent % 40 == 0:  # Any more might overflow the socket's buffer.
            self.catch_up(unsaved=10_000)


class Adapter:
    def __init__(self, collector, board, firmware):
        self.collector, self.header = collector, f"BCC1 {board} {firmware} 1"
        self.sequence = self.clock = 0

    def play(self, codes, slow=None, lose=None):
        """Sends the codes in shuffled datagrams, one of them twice."""
        datagrams = []
        for first in range(0, len(codes), 50):
            text = f"{self.header} {self.sequence}"
            for code in codes[first : first + 50]:
                text += f" {code:X}@{self.clock}"
                self.sequence += 1
                self.clock += 300 if code == slow else 100
            if first != lose:
                datagrams.append(text)
        early = datagrams[:3] + datagrams[:1]
        for text in random.sample(early, len(early)) + datagrams[3:]:
            self.collector.send(text)

    def hang(self):
        self.clock += 70_000
        self.collector.send(f"{self.header} {self.sequence} idle@{self.clock}")
