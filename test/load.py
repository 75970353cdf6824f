#!/usr/bin/env python3
"""Runs the built server at real sizes, and checks its reports."""
import random
from concurrent.futures import ThreadPoolExecutor

from harness import ask, server, stream
from truth import check_counts


def a_busy_chain(rng):
    """Items are picked independently, by popularity, apart from one planted pairing."""
    items = [f"item{rank}" for rank in range(200)]
    kiosks = []
    for _ in range(100):
        menu = [(item, 0.8 / (rank + 1)) for rank, item in enumerate(items) if rng.random() < 0.95]
        orders = []
        for _ in range(505):
            order = [item for item, how_often in menu if rng.random() < how_often]
            extras = rng.choices([["coffee", "pie"], ["coffee"], ["pie"], []], [1, 2, 2, 95])[0]
            orders.append(order + extras)
        kiosks.append(([item for item, _ in menu] + ["coffee", "pie"], list(filter(None, orders))))

    with server("chain"):
        stream(kiosks)
        before = ask("TOP lunch common 10000")

    # The first server was killed.
    with server("chain") as process:
        assert ask("TOP lunch common 10000") == before
        status = check_counts("lunch", kiosks)
        assert status["max_error"] <= status["orders"] // 1000
        pairings = [line.split()[0] for line in ask("TOP lunch pairings 100")]
        assert pairings == ["coffee+pie"], pairings
        process.terminate()
        assert process.wait(10) == 0


def the_largest_sizes(rng):
    """The longest names, menus and orders go into the largest table, which overflows."""
    menu = [f"{number:x>40}" for number in range(1000)]
    kiosks = [(menu, [rng.sample(menu, 32) for _ in range(15)]) for _ in range(10)]
    with server("largest", "--capacity", "100000"):
        stream(kiosks)
        assert check_counts("lunch", kiosks)["combinations"] == 100_000
        with ThreadPoolExecutor(8) as pool:
            assert all(len(lines) == 10_000 for lines in pool.map(ask, ["TOP lunch common 10000"] * 8))


a_busy_chain(random.Random(1))
the_largest_sizes(random.Random(2))
