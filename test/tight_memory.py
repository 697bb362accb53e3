#!/usr/bin/env python3
"""Looks back through archives whose words' counts don't all fit in the server's memory."""
import concurrent.futures
import random

from harness import CROWD, Client, find_names, publish_all, running_server, timed


def publish_numbered(texts):
    publish_all([(f"{n:05}", text) for n, text in enumerate(texts)])


def check_two_million_repeated_words():
    texts = [" ".join(f"w{n // 2 * 200 + i}" for i in range(200)) for n in range(20_000)]
    with running_server("pairs", memory="256M"):
        publish_numbered(texts)
        Client("READER", "ann").subscribe(texts[:1])

    with running_server("pairs", memory="256M"):
        ann = Client("READER", "ann")
        with timed("look back through 2 million repeated words in 256M", limit=10):
            ann.expect("LOOKBACK 10", "OK f1 f2")
        for name, expected in [("f1", "00000"), ("f2", "00001")]:
            _, _, reference, score, _ = ann.ask(f"READ {name}").split(" ", 4)
            assert reference == expected and abs(float(score) - 0.9997) < 0.002


def scattered_texts(word_size):
    """Returns 3,000 texts of 200 words, where each word is used one to three times in all."""
    rng = random.Random(1849)
    words = [f"{n:0{word_size}}" for n in range(300_000) for _ in range(1 + n % 3)]
    rng.shuffle(words)
    return [" ".join(words[start : start + 200]) for start in range(0, len(words), 200)]


def look_back(reader):
    reader.expect("LOOKBACK 10", f"OK {find_names(1, 10)}")
    return [reader.ask(f"READ f{number}") for number in range(1, 11)]


def check_memory_changes_no_answer(word_size, trials):
    """Each trial has a memory limit, and a number of readers who all look back at once."""
    texts = scattered_texts(word_size)
    sample = " ".join(word for text in texts[::300] for word in text.split()[:20])
    names = iter(CROWD)

    def new_reader():
        reader = Client("READER", next(names))
        reader.subscribe([sample])
        return reader

    data = f"words{word_size}"
    with running_server(data):
        publish_numbered(texts)
        expected = look_back(new_reader())

    for memory, count in trials:
        title = f"{count} at once look back through words of {word_size} bytes in {memory}"
        pool = concurrent.futures.ThreadPoolExecutor(count)
        with running_server(data, memory), timed(title):
            bo = Client("READER", "bo")
            replies = [pool.submit(look_back, new_reader()) for _ in range(count)]
            while concurrent.futures.wait(replies, timeout=0.05).not_done:
                bo.subscribe([sample])  # There's still room for others' writes.
                bo.expect("UNSUBSCRIBE", "OK")
            assert all(reply.result() == expected for reply in replies)


check_two_million_repeated_words()
check_memory_changes_no_answer(8, [("48M", 1), ("64M", 1), ("96M", 6)])
check_memory_changes_no_answer(64, [("64M", 1), ("96M", 1), ("128M", 4)])
