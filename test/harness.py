"""Starts the built server and talks to it, for the scripts in this folder.

The test runner sets PROGRAM and PORT, and starts each script in an empty folder.
"""
import concurrent.futures
import contextlib
import math
import os
import socket
import subprocess
import time

PORT = int(os.environ["PORT"])
PUBLISHING_CONNECTIONS = 16
CROWD = [f"reader{i}" for i in range(500)]


def token_of(name):
    return f"{name}-0123456789abcdef"


@contextlib.contextmanager
def running_server(data, memory=None):
    settings = {
        "PUBLISHERS": f"press:{token_of('press')}",
        "READERS": ",".join(f"{name}:{token_of(name)}" for name in CROWD + ["ann", "bo"]),
    }
    if memory:
        settings["STET_MEMORY"] = memory
    command = [os.environ["PROGRAM"], "--listen", f"127.0.0.1:{PORT}", "--data", data]
    server = subprocess.Popen(command, env=os.environ | settings, stdout=subprocess.PIPE)
    try:
        assert server.stdout.readline().startswith(b"listening")
        yield server
    finally:
        server.kill()
        server.wait()


@contextlib.contextmanager
def timed(title, limit=math.inf):
    start = time.monotonic()
    yield
    seconds = time.monotonic() - start
    print(f"{seconds:6.2f} s  {title}", flush=True)
    assert seconds < limit


class Client:
    def __init__(self, role, name):
        self.socket = socket.create_connection(("127.0.0.1", PORT), timeout=60)
        self.lines = self.socket.makefile(encoding="utf-8")
        self.expect(f"{role} {token_of(name)}", f"OK {name}")

    def receive(self):
        return self.lines.readline().removesuffix("\n")

    def ask(self, request):
        self.socket.sendall(f"{request}\n".encode())
        return self.receive()

    def expect(self, request, expected):
        reply = self.ask(request)
        assert reply == expected, f"{request[:60]!r} gave {reply[:60]!r}"

    def subscribe(self, samples, wanted=10):
        for count, sample in enumerate(samples, 1):
            self.expect(f"SAMPLE {sample}", f"OK {count}")
        self.expect(f"SUBSCRIBE {wanted}", "OK")

    def expect_match(self, number, reference, text):
        fields = self.receive().split(" ", 6)
        assert fields[:3] == ["MATCH", str(number), reference], fields[:6]
        assert float(fields[3]) >= float(fields[4]) and fields[6] == text, fields[:6]


def find_names(first, last):
    return " ".join(f"f{number}" for number in range(first, last + 1))


def publish_all(articles):
    """Publishes a list of references and texts, on several connections at once to save time."""

    def publish_share(first):
        press = Client("PUBLISHER", "press")
        for reference, text in articles[first::PUBLISHING_CONNECTIONS]:
            press.expect(f"PUBLISH {reference} {text}", "OK new")

    with concurrent.futures.ThreadPoolExecutor(PUBLISHING_CONNECTIONS) as pool:
        list(pool.map(publish_share, range(PUBLISHING_CONNECTIONS)))
