#!/usr/bin/env python3
"""Asks the built server about the whole day at real sizes, and checks and times its answers."""
import random
import time
from concurrent.futures import ThreadPoolExecutor

from harness import KIOSK_TOKEN, ask, connect, fields, server, stream
from truth import check_counts

TIMES = ["08:00", "12:00", "15:00", "18:00", "23:00"]


def check_one_moment():
    """Orders go to breakfast and late in turn, so breakfast always has as many or one more."""
    rounds = 200
    confirmed = 0

    def order():
        nonlocal confirmed
        with connect(f"KIOSK racer {KIOSK_TOKEN}") as kiosk:
            kiosk.send("MENU 1 scone tea")
            for event in range(2, 2 + 2 * rounds, 2):
                kiosk.send(f"ORDER {event} 08:00 scone tea")
                confirmed += 1
                kiosk.send(f"ORDER {event + 1} 23:00 scone tea:deal")
                confirmed += 1
                time.sleep(0.005)

    with ThreadPoolExecutor(1) as pool:
        sending = pool.submit(order)
        while not sending.done():
            before = confirmed
            line = ask("COUNT all scone+tea")[0]
            report = {name: int(value) for name, value in fields(line).items()}
            assert report["count"] >= before and report["chosen"] - report["deal"] in (0, 1), report
        sending.result()


def the_usual_sizes(rng):
    """300 items, and 10,500 orders in each time of day, which each has favorites of its own."""
    items = [f"item{n}" for n in range(300)]
    kiosks = []
    for number in range(50):
        weights = [1 / ((rank - 10 * (number % 5)) % 300 + 5) for rank in range(300)]
        kiosks.append((items, [set(rng.choices(items, weights, k=4)) for _ in range(1050)]))

    with server("usual"):
        stream(kiosks, TIMES)
        status = check_counts("all", kiosks)
        assert 0 < status["max_error"] <= status["orders"] // 1000
        check_one_moment()


def the_largest_sizes(rng):
    """The longest names and orders fill all five tables and batches, with little in common."""
    menu = [f"{number:x>40}" for number in range(1000)]
    kiosks = [(menu, [rng.sample(menu, 32) for _ in range(39)]) for _ in TIMES]
    with server("largest", "--capacity", "100000"):
        stream(kiosks, TIMES)
        status = check_counts("all", kiosks)
        assert status["combinations"] > 700_000 and status["max_error"] > 0


the_usual_sizes(random.Random(1))
the_largest_sizes(random.Random(2))
