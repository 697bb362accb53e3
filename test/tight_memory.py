#!/usr/bin/env python3
"""Looks back through archives whose words' counts don't all fit in the server's memory."""
import concurrent.futures

from harness import Client, publish_all, running_server, timed

pool = concurrent.futures.ThreadPoolExecutor(16)


def publish_numbered(texts):
    articles = [(f"{n:05}", text) for n, text in enumerate(texts)]
    list(pool.map(publish_all, [articles[i::16] for i in range(16)]))


def check_two_million_repeated_words():
    texts = [" ".join(f"w{n // 2 * 200 + i}" for i in range(200)) for n in range(20_000)]
    with running_server("pairs", memory="256M"):
        publish_numbered(texts)
        Client("READER", "ann").subscribe(texts[:1])

    with running_server("pairs", memory="256M"):
        ann = Client("READER", "ann")
        with timed("look back through 2 million repeated words in 256M", limit=10):
            ann.expect("LOOKBACK 10", "OK f1 f2")
        for name, expected in [("f1", "00000"), ("f2", "00001")]:
            _, _, reference, score, _ = ann.ask(f"READ {name}").split(" ", 4)
            assert reference == expected and abs(float(score) - 0.9997) < 0.002


check_two_million_repeated_words()
