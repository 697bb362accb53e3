#!/usr/bin/env python3
"""Runs the built server with many followers and the largest inputs, and then kills it.

The test runner sets PROGRAM and PORT, and starts this in an empty folder.
"""
import contextlib
import itertools
import os
import socket
import string
import subprocess
import time

PORT = int(os.environ["PORT"])
CROWD = [f"reader{i}" for i in range(500)]
MAX_TEXT_SIZE = 100_000


def token_of(name):
    return f"{name}-0123456789abcdef"


@contextlib.contextmanager
def running_server():
    tokens = {
        "PUBLISHERS": f"press:{token_of('press')}",
        "READERS": ",".join(f"{name}:{token_of(name)}" for name in CROWD + ["ann"]),
    }
    command = [os.environ["PROGRAM"], "--listen", f"127.0.0.1:{PORT}"]
    server = subprocess.Popen(command, env=os.environ | tokens, stdout=subprocess.PIPE)
    try:
        assert server.stdout.readline().startswith(b"listening")
        yield server
    finally:
        server.kill()
        server.wait()


@contextlib.contextmanager
def timed(title):
    start = time.monotonic()
    yield
    print(f"{time.monotonic() - start:6.2f} s  {title}", flush=True)


class Client:
    def __init__(self, role, name):
        self.socket = socket.create_connection(("127.0.0.1", PORT), timeout=60)
        self.lines = self.socket.makefile(encoding="utf-8")
        self.expect(f"{role} {token_of(name)}", f"OK {name}")

    def receive(self):
        return self.lines.readline().removesuffix("\n")

    def ask(self, request):
        self.socket.sendall(f"{request}\n".encode())
        return self.receive()

    def expect(self, request, expected):
        reply = self.ask(request)
        assert reply == expected, f"{request[:60]!r} gave {reply[:60]!r}"

    def subscribe(self, samples):
        for count, sample in enumerate(samples, 1):
            self.expect(f"SAMPLE {sample}", f"OK {count}")
        self.expect("SUBSCRIBE 10", "OK")

    def expect_match(self, number, reference, text):
        fields = self.receive().split(" ", 6)
        assert fields[:3] == ["MATCH", str(number), reference], fields[:6]
        assert float(fields[3]) >= float(fields[4]) and fields[6] == text, fields[:6]


def densest_texts(count):
    """Returns texts of the largest size, in which no word comes twice."""
    words = map("".join, itertools.product(string.ascii_lowercase, repeat=4))
    return [" ".join(itertools.islice(words, MAX_TEXT_SIZE // 5)) + "." for _ in range(count)]


def main():
    pages = densest_texts(12)
    with running_server():
        press = Client("PUBLISHER", "press")
        ann = Client("READER", "ann")
        with timed("subscribe with 20 of the largest samples, near the profile's quota"):
            ann.subscribe(pages[:1] * 9 + pages[1:])

        with timed("subscribe 500 followers"):
            crowd = [Client("READER", name) for name in CROWD]
            for reader in crowd:
                reader.subscribe([pages[0][:10_000]])
                reader.expect("FOLLOW", "OK 0")

        with timed("publish the largest article, which matches everyone"):
            press.expect(f"PUBLISH page {pages[0]}", "OK new")
        with timed("deliver it"):
            for reader in crowd:
                reader.expect_match(1, "page", pages[0])

        with timed("publish texts that are costly to normalize"):
            press.expect("PUBLISH ligatures " + "\ufdfa" * 33_333, "OK new")
            press.expect("PUBLISH accents a" + "\u0301\u0316" * 24_999, "OK new")

        with timed("publish 200 short articles"):
            for i in range(200):
                press.expect(f"PUBLISH note{i} Notice {i} of the parish", "OK new")

        ann.expect("FOLLOW", "OK 0")
        ann.expect_match(1, "page", pages[0])
        with timed("show the largest profile"):
            unmarked = ann.ask("PROFILE")
        with timed("mark in the largest profile"):
            ann.expect("MARK 1 useless", "ERR full")
            ann.expect("MARK 1 useful", "OK")

    # Leaving the block has killed the server.
    with running_server() as server:
        Client("PUBLISHER", "press").expect(f"PUBLISH page {pages[0]}", "OK repeat")
        ann = Client("READER", "ann")
        ann.expect("FOLLOW", "OK 1")
        assert ann.ask("READ 1").endswith(pages[0])
        ann.expect("MARKS", "OK 1=useful")
        assert ann.ask("PROFILE") != unmarked
        ann.expect("UNMARK 1", "OK")
        ann.expect("PROFILE", unmarked)

        server.terminate()
        assert ann.receive() == "BYE shutdown"
        assert server.wait(10) == 0


main()
