#!/usr/bin/env python3
"""Asks the built server about the whole day at real sizes, and checks and times its answers."""
import random
import time
from collections import Counter
from concurrent.futures import ThreadPoolExecutor
from itertools import combinations

from harness import KIOSK_TOKEN, ask, connect, fields, server, stream

TIMES = ["08:00", "12:00", "15:00", "18:00", "23:00"]


def timed(query):
    began = time.monotonic()
    lines = ask(query)
    print(f"{query[:24]} took {time.monotonic() - began:.2f} s")
    return lines


def numbers(line):
    return {name: int(value) for name, value in fields(line).items()}


def check_against_truth(kiosks):
    """Checks the day's commonest combinations against exact counts, and returns its status."""
    orders = [order for _, orders in kiosks for order in orders]
    truth = Counter(
        "+".join(each)
        for order in orders
        for size in (2, 3)
        for each in combinations(sorted(order), size)
    )
    status = numbers(timed("STATUS all")[0])
    assert status["orders"] == len(orders) and status["max_error"] > 0

    lines = timed("TOP all common 10000")
    listed = {line.split()[0]: numbers(line) for line in lines}
    assert len(listed) == len(lines) == min(10_000, status["combinations"])
    assert list(listed) == sorted(listed, key=lambda name: (-listed[name]["count"], name))
    for name, report in listed.items():
        assert 0 <= truth[name] - report["count"] <= report["error"] <= status["max_error"], name

    # Nothing that's left out can be commoner than the last line and the error allow.
    most_left_out = max(count for name, count in truth.items() if name not in listed)
    assert most_left_out <= numbers(lines[-1])["count"] + status["max_error"]
    assert timed(f"COUNT all {lines[-1].split()[0]}") == lines[-1:]
    print(f"{len(truth)} combinations were ordered, and the server has {status}")
    return status


def check_one_moment():
    """Orders go to breakfast and late in turn, so breakfast always has as many or one more."""
    rounds = 200
    confirmed = 0

    def order():
        nonlocal confirmed
        with connect(f"KIOSK racer {KIOSK_TOKEN}") as kiosk:
            kiosk.send("MENU 1 scone tea")
            for event in range(2, 2 + 2 * rounds, 2):
                kiosk.send(f"ORDER {event} 08:00 scone tea")
                confirmed += 1
                kiosk.send(f"ORDER {event + 1} 23:00 scone tea:deal")
                confirmed += 1
                time.sleep(0.005)

    with ThreadPoolExecutor(1) as pool:
        sending = pool.submit(order)
        while not sending.done():
            before = confirmed
            report = numbers(ask("COUNT all scone+tea")[0])
            assert report["count"] >= before and report["chosen"] - report["deal"] in (0, 1), report
        sending.result()


def the_usual_sizes(rng):
    """300 items, and 10,500 orders in each time of day, which each has favorites of its own."""
    items = [f"item{n}" for n in range(300)]
    kiosks = []
    for number in range(50):
        weights = [1 / ((rank - 10 * (number % 5)) % 300 + 5) for rank in range(300)]
        kiosks.append((items, [set(rng.choices(items, weights, k=4)) for _ in range(1050)]))

    with server("usual"):
        stream(kiosks, TIMES)
        status = check_against_truth(kiosks)
        assert status["max_error"] <= status["orders"] // 1000
        check_one_moment()


def the_largest_sizes(rng):
    """The longest names and orders fill all five tables and batches, with little in common."""
    menu = [f"{number:x>40}" for number in range(1000)]
    kiosks = [(menu, [rng.sample(menu, 32) for _ in range(39)]) for _ in TIMES]
    with server("largest", "--capacity", "100000"):
        stream(kiosks, TIMES)
        assert check_against_truth(kiosks)["combinations"] > 700_000


the_usual_sizes(random.Random(1))
the_largest_sizes(random.Random(2))
