#!/usr/bin/env python3
"""Runs the built server with many followers, the largest inputs, a backlog and a large archive."""
import collections
import concurrent.futures
import itertools
import math
import os
import random
import shutil
import string
import time

from harness import CROWD, Client, find_names, publish_all, running_server, timed

MAX_TEXT_SIZE = 100_000
BACKLOG = 2_500
ARCHIVE = 20_000

pool = concurrent.futures.ThreadPoolExecutor(1)  # It waits for a look back while others act.


def densest_texts(count):
    """Returns texts of the largest size, in which no word comes twice."""
    words = map("".join, itertools.product(string.ascii_lowercase, repeat=4))
    return [" ".join(itertools.islice(words, MAX_TEXT_SIZE // 5)) + "." for _ in range(count)]


def server_on_copy(original, data):
    """Starts a server on its own copy of a folder that an earlier one filled."""
    shutil.copytree(original, data)
    return running_server(data)


def check_subscription_over_quota():
    with running_server("refused"), timed("refuse a subscription that's over the quota"):
        bo = Client("READER", "bo")
        for count, page in enumerate(densest_texts(13), 1):
            bo.expect(f"SAMPLE {page}", f"OK {count}")
        bo.expect("SUBSCRIBE 10", "ERR full")
        bo.expect("STATUS", "ERR unsubscribed")


def check_publishing_to_a_crowd():
    """Leaves the folder "crowd", where Ann has the largest profile and one delivery waiting."""
    page, *others = densest_texts(12)
    with running_server("crowd"):
        press = Client("PUBLISHER", "press")
        with timed("subscribe with 20 of the largest samples, near the profile's quota"):
            Client("READER", "ann").subscribe([page] * 9 + others)

        with timed("subscribe 500 followers"):
            crowd = [Client("READER", name) for name in CROWD]
            for reader in crowd:
                reader.subscribe([page[:10_000]])
                reader.expect("FOLLOW", "OK 0")

        with timed("publish the largest article, which matches everyone"):
            press.expect(f"PUBLISH page {page}", "OK new")
        with timed("deliver it"):
            for reader in crowd:
                reader.expect_match(1, "page", page)

        # These also make the page's words rare enough for a mark on it to show in a profile.
        with timed("publish 200 short articles"):
            for i in range(200):
                press.expect(f"PUBLISH note{i} Notice {i} of the parish", "OK new")

    # Leaving the block has killed the server.
    with running_server("crowd"):
        Client("PUBLISHER", "press").expect(f"PUBLISH page {page}", "OK repeat")


def check_costly_texts():
    with server_on_copy("crowd", "costly"), timed("publish texts that are costly to normalize"):
        press = Client("PUBLISHER", "press")
        press.expect("PUBLISH ligatures " + "\ufdfa" * 33_333, "OK new")
        press.expect("PUBLISH accents a" + "\u0301\u0316" * 24_999, "OK new")

    with running_server("costly"):
        Client("PUBLISHER", "press").expect("PUBLISH ligatures " + "\ufdfa" * 33_333, "OK repeat")


def check_marking_in_largest_profile():
    [page] = densest_texts(1)
    with server_on_copy("crowd", "marked"):
        ann = Client("READER", "ann")
        ann.expect("FOLLOW", "OK 0")
        ann.expect_match(1, "page", page)
        with timed("show the largest profile"):
            unmarked = ann.ask("PROFILE")
        with timed("mark in the largest profile"):
            ann.expect("MARK 1 useless", "ERR full")
            ann.expect("MARK 1 useful", "OK")

    with running_server("marked"):
        ann = Client("READER", "ann")
        ann.expect("FOLLOW", "OK 1")
        assert ann.ask("READ 1").endswith(page)
        ann.expect("MARKS", "OK 1=useful")
        assert ann.ask("PROFILE") != unmarked
        ann.expect("UNMARK 1", "OK")
        ann.expect("PROFILE", unmarked)


def check_shutdown():
    [page] = densest_texts(1)
    with server_on_copy("crowd", "stopped") as server:
        ann = Client("READER", "ann")
        ann.expect("FOLLOW", "OK 0")
        ann.expect_match(1, "page", page)
        server.terminate()
        assert ann.receive() == "BYE shutdown"
        assert server.wait(10) == 0

    with running_server("stopped"):
        Client("READER", "ann").expect("FOLLOW", "OK 1")


def check_largest_look_back():
    pages = densest_texts(12)
    with server_on_copy("crowd", "searched"):
        publish_all([(f"{i:0200}", pages[i]) for i in range(10)])
        bo = Client("READER", "bo")
        bo.subscribe(pages)
        with timed("look back with the largest profile, prefix and articles"):
            bo.expect(f"LOOKBACK 100 {9:0200}", "OK f1")
            bo.expect("LOOKBACK 100", f"OK {find_names(2, 11)}")
            assert bo.ask("READ f1").endswith(pages[9])


def check_largest_correction():
    # Each profile takes 2 MB, so together they're over the store's usual limit on one change.
    scan, proofread = densest_texts(2)
    filler = [" ".join(f"{n:032}{i:032}" for i in range(1_500)) for n in range(19)]
    reference = "r" * 200
    with running_server("corrected"):
        press = Client("PUBLISHER", "press")
        press.expect(f"PUBLISH {reference} {scan}", "OK new")
        for name in CROWD[:40]:
            reader = Client("READER", name)
            reader.subscribe([scan] + filler)
            reader.expect("LOOKBACK 1", "OK f1")
            reader.expect("MARK f1 useful", "OK")
        with timed("correct every word of the largest article, which 40 large profiles have marked"):
            press.expect(f"CORRECT {reference} {proofread}", "OK corrected")

    with running_server("corrected"):
        Client("PUBLISHER", "press").expect(f"CORRECT {reference} {proofread}", "OK repeat")
        ann = Client("READER", "ann")
        ann.subscribe([scan] + filler)
        unmarked = ann.ask("PROFILE")
        for name in CROWD[:40]:
            reader = Client("READER", name)
            assert reader.ask("READ f1").endswith(proofread)
            reader.expect("UNMARK f1", "OK")
            reader.expect("PROFILE", unmarked)


def check_profile_filled_by_correction():
    *samples, proofread = densest_texts(13)
    with running_server("filled"):
        press, ann = Client("PUBLISHER", "press"), Client("READER", "ann")
        for article in ["x cholera docks", "y cholera leith", "z wheat"]:
            press.expect(f"PUBLISH {article}", "OK new")
        ann.subscribe(["cholera"] + samples)
        ann.expect("LOOKBACK 2", "OK f1 f2")
        ann.expect("MARK f1 useful", "OK")
        ann.expect("MARK f2 useful", "OK")
        press.expect(f"CORRECT x {proofread}", "OK corrected")

        profile = ann.ask("PROFILE")
        with timed("repeat marks in a profile that's over its quota"):
            ann.expect("MARK f2 useful", "OK")
            ann.expect("MARK f1 useful", "OK")
        ann.expect("MARKS", "OK f1=useful f2=useful")
        ann.expect("PROFILE", profile)

        with timed("change them, but only if that doesn't make it larger"):
            ann.expect("MARK f2 useless", "ERR full")
            ann.expect("MARK f1 useless", "OK")
            ann.expect("UNMARK f2", "OK")
            ann.expect("MARK f2 useful", "ERR full")
            ann.expect("UNMARK f1", "OK")
            ann.expect("MARK f2 useful", "OK")


def check_long_backlog():
    # Each has a word of its own, so a mark on the wrong one shows in the profile. Each also names
    # one of ten towns, since a word that's in every article is too common to match on.
    towns = [f"town{i}" for i in range(10)]
    notices = {n: f"{f'{towns[n % 10]} ' * 20}mill{n}" for n in range(1, BACKLOG + 1)}
    with running_server("backlog"):
        press = Client("PUBLISHER", "press")
        Client("READER", "ann").subscribe([" ".join(towns)], wanted=1000)
        with timed(f"publish {BACKLOG} matches for a reader who's away"):
            for number, text in notices.items():
                press.expect(f"PUBLISH fire{number} {text}", "OK new")

    with running_server("backlog"):
        ann = Client("READER", "ann")
        with timed("deliver every one, in order"):
            ann.expect("FOLLOW", "OK 0")
            for number, text in notices.items():
                ann.expect_match(number, f"fire{number}", text)
        ann.expect("STATUS", f"OK wanted=1000 threshold=0.100000 matched={BACKLOG} sent={BACKLOG}")

        with timed("mark old and late deliveries, and take the marks back"):
            unmarked = ann.ask("PROFILE")
            for number in [1, 51, 300, 1_001, BACKLOG]:
                ann.expect(f"MARK {number} useful", "OK")
                assert f" mill{number}=" in ann.ask("PROFILE")
                ann.expect(f"UNMARK {number}", "OK")
                ann.expect("PROFILE", unmarked)


def back_issues(count):
    """Returns texts of 200 words, of which some are common, most are rare and a tenth are noise."""
    rng = random.Random(1849)
    words = [f"word{rank}" for rank in range(50_000)]
    odds = list(itertools.accumulate(1 / (rank + 1) for rank in range(len(words))))
    return [
        " ".join(rng.choices(words, cum_weights=odds, k=180) + [f"n{i}x{n}" for i in range(20)])
        for n in range(count)
    ]


def model_scores(sample, archive):
    """Scores every article by README.md's formula."""
    with_word = collections.Counter(word for text in archive.values() for word in set(text.split()))

    def weights(text, factor):
        counts = collections.Counter(text.split())
        strengths = {word: (1 + math.log(count)) * factor(word) for word, count in counts.items()}
        length = math.hypot(*strengths.values())
        return {word: strength / length for word, strength in strengths.items()}

    def rarity(word):
        return math.log((len(archive) + 1) / (with_word[word] + 0.5))

    def score(text):
        return sum(weight * liked.get(word, 0) for word, weight in weights(text, rarity).items())

    liked = weights(sample, lambda _: 1)
    return {reference: score(text) for reference, text in archive.items()}


def publish_large_archive():
    """Fills the folder "archive", and returns a sample and the texts by their references."""
    sample, *texts = back_issues(1 + ARCHIVE)
    articles = [(f"{1800 + i % 50}/{i}", text) for i, text in enumerate(texts)]
    with running_server("archive"), timed(f"publish {ARCHIVE} articles"):
        publish_all(articles)
    return sample, dict(articles)


def check_look_back_against_model(sample, archive):
    with server_on_copy("archive", "modeled"):
        ann = Client("READER", "ann")
        ann.subscribe([sample])
        with timed("look back through them, just after a restart", limit=10):
            ann.expect("LOOKBACK 100", f"OK {find_names(1, 100)}")

        left = model_scores(sample, archive)
        for number in range(1, 101):
            _, _, reference, score, _ = ann.ask(f"READ f{number}").split(" ", 4)
            assert abs(float(score) - max(left.values())) < 0.002
            assert abs(float(score) - left.pop(reference)) < 0.002


def check_look_back_holds_up_nobody(sample):
    with server_on_copy("archive", "busy"):
        press = Client("PUBLISHER", "press")
        ann, bo = Client("READER", "ann"), Client("READER", "bo")
        ann.subscribe([sample])
        ann.expect("LOOKBACK 100", f"OK {find_names(1, 100)}")  # The next has these to leave out.

        longest_wait = 0
        with timed("look back while others publish and read", limit=10):
            reply = pool.submit(ann.ask, "LOOKBACK 100")
            for i in itertools.takewhile(lambda _: not reply.done(), itertools.count()):
                start = time.monotonic()
                press.expect(f"PUBLISH note{i} Notice of the parish", "OK new")
                bo.expect("FINDS", "OK 0")
                longest_wait = max(longest_wait, time.monotonic() - start)
        print(f"{longest_wait:6.2f} s  their longest wait")
        assert reply.result() == f"OK {find_names(101, 200)}" and longest_wait < 1


def check_look_back_during_corrections():
    # The last article that a search reaches keeps changing, between a perfect match and none.
    with server_on_copy("archive", "changing"):
        press, bo = Client("PUBLISHER", "press"), Client("READER", "bo")
        press.expect("PUBLISH ~ Wheat", "OK new")
        bo.subscribe(["Cholera"])
        with timed("look back while an article is corrected over and over", limit=10):
            reply = pool.submit(bo.ask, "LOOKBACK 100")
            while not reply.done():
                press.expect("CORRECT ~ Cholera", "OK corrected")
                press.expect("CORRECT ~ Wheat", "OK corrected")
        assert reply.result() in ["OK", "OK f1"]
        press.expect("CORRECT ~ Cholera", "OK corrected")
        bo.expect("LOOKBACK 100", "OK f1" if reply.result() == "OK" else "OK")
        bo.expect("READ f1", "OK f1 ~ 1.000000 - cholera Cholera")


def check_data_from_before_finds():
    # The last build without finds wrote this. "Miasma at Leith" was published before Ann subscribed
    # to "Cholera". She was then sent "Cholera and miasma" and "Cholera tonic", and marked both.
    shutil.unpack_archive(os.path.join(os.path.dirname(__file__), "before_finds.tar.gz"), "old")
    with running_server("old"):
        ann = Client("READER", "ann")
        ann.expect("MARKS", "OK 1=useful 2=useless")
        ann.expect("PROFILE", "OK cholera=0.204 miasma=0.136 and=0.028")
        ann.expect("LOOKBACK 10", "OK f1")
        assert ann.ask("READ f1").endswith(" - miasma Miasma at Leith")
        ann.expect("MARK f1 useless", "OK")

    with running_server("old"):
        ann = Client("READER", "ann")
        ann.expect("MARKS", "OK 1=useful 2=useless f1=useless")
        for label in ["1", "2", "f1"]:
            ann.expect(f"UNMARK {label}", "OK")
        ann.expect("PROFILE", "OK cholera=0.470")


def check_correction_of_old_data():
    # It's the same folder, in which both of Ann's deliveries are marked.
    shutil.unpack_archive(os.path.join(os.path.dirname(__file__), "before_finds.tar.gz"), "fixed")
    with running_server("fixed"):
        press, ann = Client("PUBLISHER", "press"), Client("READER", "ann")
        for label, text in [("1", "Cholera and fever"), ("2", "Cholera cordial")]:
            reference = ann.ask(f"READ {label}").split()[2]
            press.expect(f"CORRECT {reference} {text}", "OK corrected")
            assert ann.ask(f"READ {label}").endswith(text)
        ann.expect("PROFILE", "OK fever=0.283 cholera=0.204 and=0.028")
        for label in ["1", "2"]:
            ann.expect(f"UNMARK {label}", "OK")
        ann.expect("PROFILE", "OK cholera=0.470")


def main():
    check_subscription_over_quota()
    check_largest_correction()
    check_profile_filled_by_correction()
    check_long_backlog()

    check_publishing_to_a_crowd()
    check_costly_texts()
    check_marking_in_largest_profile()
    check_shutdown()
    check_largest_look_back()

    sample, archive = publish_large_archive()
    check_look_back_against_model(sample, archive)
    check_look_back_holds_up_nobody(sample)
    check_look_back_during_corrections()

    check_data_from_before_finds()
    check_correction_of_old_data()


main()
