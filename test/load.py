#!/usr/bin/env python3
"""Runs the built server at real sizes and on old data, and checks its reports."""
import os
import random
import socket
import tarfile
from collections import Counter
from concurrent.futures import ThreadPoolExecutor
from itertools import combinations

from harness import KIOSK_TOKEN, PORT, ask, connect, fields, server, stream


def check_counts(kiosks):
    """Checks the commonest combinations against the truth, and returns the server's status."""
    truth = Counter(
        combination
        for _, orders in kiosks
        for order in orders
        for size in (2, 3)
        for combination in combinations(sorted(order), size)
    )
    status = {name: int(value) for name, value in fields(ask("STATUS lunch")[0]).items()}
    assert status["orders"] == sum(len(orders) for _, orders in kiosks)

    lines = ask("TOP lunch common 10000")
    assert len(lines) == min(10_000, status["combinations"])
    for line in lines:
        true_count, report = truth[tuple(line.split()[0].split("+"))], fields(line)
        assert 0 <= true_count - int(report["count"]) <= int(report["error"]), (line, true_count)

    # Nothing that's left out can be commoner than the last line and the error allow.
    listed = {tuple(line.split()[0].split("+")) for line in lines}
    most_left_out = max(count for each, count in truth.items() if each not in listed)
    assert most_left_out <= int(fields(lines[-1])["count"]) + status["max_error"]
    print(f"{len(truth)} combinations were ordered, and the server has {status}")
    return status


def a_busy_chain(rng):
    """Items are picked independently, by popularity, apart from one planted pairing."""
    items = [f"item{rank}" for rank in range(200)]
    kiosks = []
    for _ in range(100):
        menu = [(item, 0.8 / (rank + 1)) for rank, item in enumerate(items) if rng.random() < 0.95]
        orders = []
        for _ in range(505):
            order = [item for item, how_often in menu if rng.random() < how_often]
            extras = rng.choices([["coffee", "pie"], ["coffee"], ["pie"], []], [1, 2, 2, 95])[0]
            orders.append(order + extras)
        kiosks.append(([item for item, _ in menu] + ["coffee", "pie"], list(filter(None, orders))))

    with server("chain"):
        stream(kiosks)
        before = ask("TOP lunch common 10000")

    # The first server was killed.
    with server("chain") as process:
        assert ask("TOP lunch common 10000") == before
        status = check_counts(kiosks)
        assert status["max_error"] <= status["orders"] // 1000
        pairings = [line.split()[0] for line in ask("TOP lunch pairings 100")]
        assert pairings == ["coffee+pie"], pairings
        process.terminate()
        assert process.wait(10) == 0


def the_largest_sizes(rng):
    """The longest names, menus and orders go into the largest table, which overflows."""
    menu = [f"{number:x>40}" for number in range(1000)]
    kiosks = [(menu, [rng.sample(menu, 32) for _ in range(15)]) for _ in range(10)]
    with server("largest", "--capacity", "100000"):
        stream(kiosks)
        assert check_counts(kiosks)["combinations"] == 100_000
        with ThreadPoolExecutor(8) as pool:
            assert all(len(lines) == 10_000 for lines in pool.map(ask, ["TOP lunch common 10000"] * 8))


def unpack(version):
    """Each archive is the data folder of a server that saved that version of the evidence."""
    with tarfile.open(f"{os.path.dirname(__file__)}/saved/version-{version}.tar.xz") as archive:
        archive.extractall()


def data_from_version_1():
    unpack(1)

    # What that server reported. It listed chicken+rings, burger+fries and fish+slaw as pairings.
    lunch = [
        "burger+rings count=500 error=0 chosen=0 deal=0 prompted=500 unavailable=0",
        "chicken+rings count=500 error=0 chosen=500 deal=0 prompted=0 unavailable=0",
    ]
    dinner = [
        "burger+fries count=1194 error=0 chosen=398 deal=398 prompted=398 unavailable=0",
        "fish+slaw count=398 error=0 chosen=398 deal=0 prompted=0 unavailable=0",
        "burger+wrap count=3 error=1 chosen=0 deal=0 prompted=0 unavailable=3",
        "cola+pie count=2 error=1 chosen=2 deal=0 prompted=0 unavailable=0",
    ]
    with server("data"):
        with socket.create_connection(("127.0.0.1", PORT), 120) as link, link.makefile() as replies:
            link.sendall(f"KIOSK door {KIOSK_TOKEN}\n".encode())
            assert replies.readline() == "OK 6004\n"

        assert ask("STATUS lunch") == ["orders=4000 combinations=2 max_error=0"]
        assert ask("STATUS dinner") == ["orders=2003 combinations=4 max_error=1"]
        for daypart, counts in [("lunch", lunch), ("dinner", dinner)]:
            assert [line.split(" judged")[0] for line in ask(f"TOP {daypart} common 10")] == counts
            assert ask(f"TOP {daypart} pairings 10000") == []

        # Dinner may have forgotten an order of either of lunch's pairs.
        assert ask("STATUS all") == ["orders=6003 combinations=6 max_error=1"]
        lunch_all_day = [line.replace("error=0", "error=1") for line in lunch]
        assert ask("TOP all common 10") == dinner[:1] + lunch_all_day + dinner[1:]

        # These close a batch. The old choices mustn't be weighed against the new orders' chance.
        orders = ["burger rings:prompt", "burger", "chicken rings", "chicken"]
        orders = [order.split() for order in orders + ["fish slaw rings", "fish slaw"]] * 200
        stream([("burger chicken fish rings slaw".split(), orders)])

    with server("data"):
        assert [line.split()[0] for line in ask("TOP lunch pairings 10000")] == ["fish+slaw"]
        assert ask("COUNT lunch chicken+rings") == [
            "chicken+rings count=700 error=0 chosen=700 deal=0 prompted=0 unavailable=0 "
            "judged=1200 expected=200.0 lift=1.00 pairing=no"
        ]


def data_from_version_2():
    """That server had 201 rounds of these orders, and listed all five of their pairs."""
    unpack(2)
    pairs = ["burger+fries", "burger+rings", "chicken+fries", "chicken+rings", "fish+slaw"]
    orders = [pair.split("+") for pair in pairs] + [["coffee"]] * 5
    with server("data-2"):
        assert ask("STATUS lunch") == ["orders=2010 combinations=5 max_error=0"]
        assert [line.split(" expected")[0] for line in ask("TOP lunch common 10")] == [
            f"{pair} count=201 error=0 chosen=201 deal=0 prompted=0 unavailable=0 judged=10"
            for pair in pairs
        ]
        assert ask("TOP lunch pairings 10") == []
        stream([("burger chicken coffee fish fries rings slaw".split(), orders * 100)])

    with server("data-2"):
        assert ask("TOP lunch pairings 10") == [
            "fish+slaw count=301 error=0 chosen=301 deal=0 prompted=0 unavailable=0 "
            "judged=1010 expected=20.2 lift=5.00 pairing=yes"
        ]


def data_from_version_3():
    """That server reported these counts, and listed both pairs. Its batch had 12 orders."""
    unpack(3)
    with server("data-3"):
        assert ask("STATUS lunch") == ["orders=2012 combinations=10 max_error=0"]
        assert ask("TOP lunch pairings 10") == []
        assert ask("COUNT lunch fish+slaw") == [
            "fish+slaw count=100 error=0 chosen=100 deal=0 prompted=0 unavailable=0 "
            "judged=12 expected=0.0 lift=- pairing=no"
        ]
        assert ask("COUNT lunch wrap+beans")[0].startswith(
            "beans+wrap count=12 error=0 chosen=12 deal=0 prompted=0 unavailable=0 judged=12 "
        )

        assert ask("STATUS all") == ["orders=2012 combinations=10 max_error=0"]
        assert ask("COUNT all fish+slaw") == [
            "fish+slaw count=100 error=0 chosen=100 deal=0 prompted=0 unavailable=0"
        ]

        # That server had no sides or rules.
        assert ask("SIDES") == [] and ask("RULES lunch") == []
        with connect(f"KIOSK k0 {KIOSK_TOKEN}") as (send, replies):
            assert send("ORDER 2013 12:00 chicken beans") == ["2013", "repeat"]

            # The pairing comes back once it has been chosen 30 times more.
            for event in range(2014, 2122):
                order = "fish slaw" if event < 2044 else "burger fries"
                assert send(f"ORDER {event} 12:00 {order}") == [str(event), "saved"]

            assert ask("SIDE slaw yes") == [] and ask("RULE lunch fish+slaw keep") == []
            assert send("SUGGEST 12:00 3 fish") == ["1"]
            assert replies.readline() == "slaw from=fish+slaw lift=4.00\n"


def data_with_rules():
    """That server listed 20 false pairings beside a named deal, and saved kept lifts as floats."""
    unpack("3-rules")
    for _ in range(2):
        with server("data-3-rules"):
            with socket.create_connection(("127.0.0.1", PORT), 120) as link:
                link.sendall(f"KIOSK k0 {KIOSK_TOKEN}\n".encode())
                assert link.makefile().readline() == "OK 6668\n"

            assert ask("STATUS lunch") == ["orders=6400 combinations=72 max_error=0"]
            assert ask("COUNT lunch chicken+pie")[0].startswith(
                "chicken+pie count=800 error=0 chosen=800 deal=0 prompted=0 unavailable=0 "
            )
            assert ask("TOP lunch pairings 10000") == []
            assert ask("SIDES") == ["pie"]
            assert ask("RULES lunch") == ["chicken+pie keep lift=2.00"]

            # This saves dinner's rules in the new form, for the second start to read.
            assert ask("RULE dinner cola+pie ban") == []
            assert ask("RULES dinner") == [
                "burger+fries ban",
                "chicken+pie keep lift=1.78",
                "cola+pie ban",
                "fish+slaw keep lift=2.67",
            ]


data_from_version_1()
data_from_version_2()
data_from_version_3()
data_with_rules()
a_busy_chain(random.Random(1))
the_largest_sizes(random.Random(2))
