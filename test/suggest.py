#!/usr/bin/env python3
"""Asks the built server for suggestions at real sizes, and checks and times its answers."""
import random
import time
from concurrent.futures import ThreadPoolExecutor

from harness import KIOSK_TOKEN, PLANNER_TOKEN, ask, connect, fields, server, stream


def change(lines):
    with connect(f"PLANNER {PLANNER_TOKEN}") as planner:
        for line in lines:
            assert planner.send(line) == ["0"], line


def suggest(baskets, name="k0"):
    """Returns each basket's answer, and the median time in milliseconds."""
    answers, times = [], []
    with connect(f"KIOSK {name} {KIOSK_TOKEN}") as kiosk:
        for basket in baskets:
            began = time.monotonic()
            answers.append(kiosk.ask("SUGGEST 12:00 10 " + " ".join(basket)))
            times.append(1000 * (time.monotonic() - began))

    times.sort()
    median = times[len(times) // 2]
    print(f"baskets of {len(baskets[0])} took {median:.1f} ms, and at most {times[-1]:.1f}")
    return answers, median


def check_against_report(basket, answer, sides, pairings):
    """The report's pairings come highest lift first, so a side's first is its best."""
    best = {}
    for line in pairings:
        name = line.split()[0]
        missing = [item for item in name.split("+") if item not in basket]
        if len(missing) == 1 and missing[0] in sides:
            best.setdefault(missing[0], f"{missing[0]} from={name} lift={fields(line)['lift']}")
    assert answer == list(best.values())[:10], (basket, answer, best)


def the_usual_sizes(rng):
    """300 items, of which 30 are sides with a taste each, and 50,000 orders with a full batch."""
    mains, sides = [f"main{n}" for n in range(270)], [f"side{n}" for n in range(30)]
    weights = [1 / (rank + 5) for rank in range(270)]

    def order():
        items = set(rng.choices(mains, weights, k=rng.randint(2, 4)) + rng.sample(sides, 1))
        tastes = [side for main, side in zip(mains, sides) if main in items and rng.random() < 0.4]
        return sorted(items.union(tastes))

    orders = [order() for _ in range(50_999)]
    baskets = [rng.sample(mains[:40], 4) + rng.sample(sides, 1) for _ in range(100)]
    with server("usual"):
        stream([(mains + sides, orders[at::50]) for at in range(50)])
        change(f"SIDE {side} yes" for side in sides)
        answers, median = suggest(baskets)
        assert median < 50

        pairings = ask("TOP lunch pairings 10000")
        assert sum(map(len, answers)) > 200
        for basket, answer in zip(baskets, answers):
            check_against_report(basket, answer, sides, pairings)

    # The first server was killed.
    with server("usual"):
        again, median = suggest(baskets)
        assert again == answers and median < 50


def the_largest_sizes(rng):
    """The longest names, menu and basket, the most sides and rules, and a full table and batch."""
    menu = [f"{number:x>40}" for number in range(1000)]
    basket, sides, others = menu[:32], menu[32:232], menu[232:]
    with server("largest", "--capacity", "100000"):
        large = [rng.sample(others, 32) for _ in range(20)]
        small = [[basket[n % 12], sides[n % 12]] for n in range(999)]
        stream([(menu, large + small)])
        assert int(fields(ask("STATUS lunch")[0])["combinations"]) >= 100_000

        change(f"SIDE {side} yes" for side in sides)
        began = time.monotonic()
        triples = [f"{basket[n % 32]}+{basket[n % 32 - 1]}+{sides[n % 199]}" for n in range(998)]
        change(f"RULE lunch {each} ban" for each in triples + [f"{basket[3]}+{sides[3]}"])
        change([f"RULE lunch {basket[4]}+{sides[4]} keep"])
        print(f"1000 rules in {time.monotonic() - began:.1f} s")
        assert len(ask("SIDES")) == 200 and len(ask("RULES lunch")) == 1000

        # The first three pairs have one more order than the rest, and so a lower lift.
        (answer,), _ = suggest([basket])
        assert [line.split()[0] for line in answer] == sides[4:12] + sides[:2], answer

        kiosks = [f"k{n}" for n in range(1, 9)]
        for name in kiosks:
            with connect(f"KIOSK {name} {KIOSK_TOKEN}") as kiosk:
                kiosk.send("MENU 1 " + " ".join(menu))
        with ThreadPoolExecutor(8) as pool:
            for answers, _ in pool.map(lambda name: suggest([basket], name), kiosks):
                assert answers == [answer]


the_usual_sizes(random.Random(1))
the_largest_sizes(random.Random(2))
