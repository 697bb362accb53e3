#!/usr/bin/env python3
"""Runs the built server with many followers, the largest inputs and a long backlog, and kills it.

The test runner sets PROGRAM and PORT, and starts this in an empty folder.
"""
import contextlib
import itertools
import os
import shutil
import socket
import string
import subprocess
import time

PORT = int(os.environ["PORT"])
CROWD = [f"reader{i}" for i in range(500)]
MAX_TEXT_SIZE = 100_000
BACKLOG = 2_500


def token_of(name):
    return f"{name}-0123456789abcdef"


@contextlib.contextmanager
def running_server(data):
    tokens = {
        "PUBLISHERS": f"press:{token_of('press')}",
        "READERS": ",".join(f"{name}:{token_of(name)}" for name in CROWD + ["ann", "bo"]),
    }
    command = [os.environ["PROGRAM"], "--listen", f"127.0.0.1:{PORT}", "--data", data]
    server = subprocess.Popen(command, env=os.environ | tokens, stdout=subprocess.PIPE)
    try:
        assert server.stdout.readline().startswith(b"listening")
        yield server
    finally:
        server.kill()
        server.wait()


@contextlib.contextmanager
def timed(title):
    start = time.monotonic()
    yield
    print(f"{time.monotonic() - start:6.2f} s  {title}", flush=True)


class Client:
    def __init__(self, role, name):
        self.socket = socket.create_connection(("127.0.0.1", PORT), timeout=60)
        self.lines = self.socket.makefile(encoding="utf-8")
        self.expect(f"{role} {token_of(name)}", f"OK {name}")

    def receive(self):
        return self.lines.readline().removesuffix("\n")

    def ask(self, request):
        self.socket.sendall(f"{request}\n".encode())
        return self.receive()

    def expect(self, request, expected):
        reply = self.ask(request)
        assert reply == expected, f"{request[:60]!r} gave {reply[:60]!r}"

    def subscribe(self, samples, wanted=10):
        for count, sample in enumerate(samples, 1):
            self.expect(f"SAMPLE {sample}", f"OK {count}")
        self.expect(f"SUBSCRIBE {wanted}", "OK")

    def expect_match(self, number, reference, text):
        fields = self.receive().split(" ", 6)
        assert fields[:3] == ["MATCH", str(number), reference], fields[:6]
        assert float(fields[3]) >= float(fields[4]) and fields[6] == text, fields[:6]


def densest_texts(count):
    """Returns texts of the largest size, in which no word comes twice."""
    words = map("".join, itertools.product(string.ascii_lowercase, repeat=4))
    return [" ".join(itertools.islice(words, MAX_TEXT_SIZE // 5)) + "." for _ in range(count)]


def check_largest_inputs():
    pages = densest_texts(12)
    with running_server("largest"):
        press = Client("PUBLISHER", "press")
        ann = Client("READER", "ann")
        with timed("subscribe with 20 of the largest samples, near the profile's quota"):
            ann.subscribe(pages[:1] * 9 + pages[1:])

        with timed("refuse a subscription that's over the quota"):
            bo = Client("READER", "bo")
            for count, page in enumerate(densest_texts(13), 1):
                bo.expect(f"SAMPLE {page}", f"OK {count}")
            bo.expect("SUBSCRIBE 10", "ERR full")
            bo.expect("STATUS", "ERR unsubscribed")

        with timed("subscribe 500 followers"):
            crowd = [Client("READER", name) for name in CROWD]
            for reader in crowd:
                reader.subscribe([pages[0][:10_000]])
                reader.expect("FOLLOW", "OK 0")

        with timed("publish the largest article, which matches everyone"):
            press.expect(f"PUBLISH page {pages[0]}", "OK new")
        with timed("deliver it"):
            for reader in crowd:
                reader.expect_match(1, "page", pages[0])

        with timed("publish texts that are costly to normalize"):
            press.expect("PUBLISH ligatures " + "\ufdfa" * 33_333, "OK new")
            press.expect("PUBLISH accents a" + "\u0301\u0316" * 24_999, "OK new")

        with timed("publish 200 short articles"):
            for i in range(200):
                press.expect(f"PUBLISH note{i} Notice {i} of the parish", "OK new")

        ann.expect("FOLLOW", "OK 0")
        ann.expect_match(1, "page", pages[0])
        with timed("show the largest profile"):
            unmarked = ann.ask("PROFILE")
        with timed("mark in the largest profile"):
            ann.expect("MARK 1 useless", "ERR full")
            ann.expect("MARK 1 useful", "OK")

    # Leaving the block has killed the server.
    with running_server("largest") as server:
        Client("PUBLISHER", "press").expect(f"PUBLISH page {pages[0]}", "OK repeat")
        ann = Client("READER", "ann")
        ann.expect("FOLLOW", "OK 1")
        assert ann.ask("READ 1").endswith(pages[0])
        ann.expect("MARKS", "OK 1=useful")
        assert ann.ask("PROFILE") != unmarked
        ann.expect("UNMARK 1", "OK")
        ann.expect("PROFILE", unmarked)

        server.terminate()
        assert ann.receive() == "BYE shutdown"
        assert server.wait(10) == 0


def check_long_backlog():
    # Each has a word of its own, so a mark on the wrong one shows in the profile. Each also names
    # one of ten towns, since a word that's in every article is too common to match on.
    towns = [f"town{i}" for i in range(10)]
    notices = {n: f"{f'{towns[n % 10]} ' * 20}mill{n}" for n in range(1, BACKLOG + 1)}
    with running_server("backlog"):
        press = Client("PUBLISHER", "press")
        Client("READER", "ann").subscribe([" ".join(towns)], wanted=1000)
        with timed(f"publish {BACKLOG} matches for a reader who's away"):
            for number, text in notices.items():
                press.expect(f"PUBLISH fire{number} {text}", "OK new")

    with running_server("backlog"):
        ann = Client("READER", "ann")
        with timed("deliver every one, in order"):
            ann.expect("FOLLOW", "OK 0")
            for number, text in notices.items():
                ann.expect_match(number, f"fire{number}", text)
        ann.expect("STATUS", f"OK wanted=1000 threshold=0.100000 matched={BACKLOG} sent={BACKLOG}")

        with timed("mark old and late deliveries, and take the marks back"):
            unmarked = ann.ask("PROFILE")
            for number in [1, 51, 300, 1_001, BACKLOG]:
                ann.expect(f"MARK {number} useful", "OK")
                assert f" mill{number}=" in ann.ask("PROFILE")
                ann.expect(f"UNMARK {number}", "OK")
                ann.expect("PROFILE", unmarked)


def check_data_from_before_finds():
    # The last build without finds wrote this. "Miasma at Leith" was published before Ann subscribed
    # to "Cholera". She was then sent "Cholera and miasma" and "Cholera tonic", and marked both.
    shutil.unpack_archive(os.path.join(os.path.dirname(__file__), "before_finds.tar.gz"), "old")
    with running_server("old"):
        ann = Client("READER", "ann")
        ann.expect("MARKS", "OK 1=useful 2=useless")
        ann.expect("PROFILE", "OK cholera=0.204 miasma=0.136 and=0.028")
        ann.expect("LOOKBACK 10", "OK f1")
        assert ann.ask("READ f1").endswith(" - miasma Miasma at Leith")
        ann.expect("MARK f1 useless", "OK")

    with running_server("old"):
        ann = Client("READER", "ann")
        ann.expect("MARKS", "OK 1=useful 2=useless f1=useless")
        for label in ["1", "2", "f1"]:
            ann.expect(f"UNMARK {label}", "OK")
        ann.expect("PROFILE", "OK cholera=0.470")


check_largest_inputs()
check_long_backlog()
check_data_from_before_finds()
