#!/usr/bin/env python3
"""Starts the built server on the data that older ones saved, and checks its reports."""
import os
import tarfile

from harness import KIOSK_TOKEN, ask, connect, server, stream


def sign_in(kiosk):
    """Returns the words after the OK, which should be the number of the kiosk's last event."""
    with connect(f"KIOSK {kiosk} {KIOSK_TOKEN}") as client:
        return client.greeting_reply


def unpack(version):
    """Each archive is the data folder of a server that saved that version of the evidence."""
    with tarfile.open(f"{os.path.dirname(__file__)}/saved/version-{version}.tar.xz") as archive:
        archive.extractall()


def data_from_version_1():
    unpack(1)

    # What that server reported. It listed chicken+rings, burger+fries and fish+slaw as pairings.
    lunch = [
        "burger+rings count=500 error=0 chosen=0 deal=0 prompted=500 unavailable=0",
        "chicken+rings count=500 error=0 chosen=500 deal=0 prompted=0 unavailable=0",
    ]
    dinner = [
        "burger+fries count=1194 error=0 chosen=398 deal=398 prompted=398 unavailable=0",
        "fish+slaw count=398 error=0 chosen=398 deal=0 prompted=0 unavailable=0",
        "burger+wrap count=3 error=1 chosen=0 deal=0 prompted=0 unavailable=3",
        "cola+pie count=2 error=1 chosen=2 deal=0 prompted=0 unavailable=0",
    ]
    with server("data"):
        assert sign_in("door") == ["6004"]
        assert ask("STATUS lunch") == ["orders=4000 combinations=2 max_error=0"]
        assert ask("STATUS dinner") == ["orders=2003 combinations=4 max_error=1"]
        for daypart, counts in [("lunch", lunch), ("dinner", dinner)]:
            assert [line.split(" judged")[0] for line in ask(f"TOP {daypart} common 10")] == counts
            assert ask(f"TOP {daypart} pairings 10000") == []

        # Dinner may have forgotten an order of either of lunch's pairs.
        assert ask("STATUS all") == ["orders=6003 combinations=6 max_error=1"]
        lunch_all_day = [line.replace("error=0", "error=1") for line in lunch]
        assert ask("TOP all common 10") == dinner[:1] + lunch_all_day + dinner[1:]

        # These close a batch. The old choices mustn't be weighed against the new orders' chance.
        orders = ["burger rings:prompt", "burger", "chicken rings", "chicken"]
        orders = [order.split() for order in orders + ["fish slaw rings", "fish slaw"]] * 200
        stream([("burger chicken fish rings slaw".split(), orders)])

    with server("data"):
        assert [line.split()[0] for line in ask("TOP lunch pairings 10000")] == ["fish+slaw"]
        assert ask("COUNT lunch chicken+rings") == [
            "chicken+rings count=700 error=0 chosen=700 deal=0 prompted=0 unavailable=0 "
            "judged=1200 expected=200.0 lift=1.00 pairing=no"
        ]


def data_from_version_2():
    """That server had 201 rounds of these orders, and listed all five of their pairs."""
    unpack(2)
    pairs = ["burger+fries", "burger+rings", "chicken+fries", "chicken+rings", "fish+slaw"]
    orders = [pair.split("+") for pair in pairs] + [["coffee"]] * 5
    with server("data-2"):
        assert ask("STATUS lunch") == ["orders=2010 combinations=5 max_error=0"]
        assert [line.split(" expected")[0] for line in ask("TOP lunch common 10")] == [
            f"{pair} count=201 error=0 chosen=201 deal=0 prompted=0 unavailable=0 judged=10"
            for pair in pairs
        ]
        assert ask("TOP lunch pairings 10") == []
        stream([("burger chicken coffee fish fries rings slaw".split(), orders * 100)])

    with server("data-2"):
        assert ask("TOP lunch pairings 10") == [
            "fish+slaw count=301 error=0 chosen=301 deal=0 prompted=0 unavailable=0 "
            "judged=1010 expected=20.2 lift=5.00 pairing=yes"
        ]


def data_from_version_3():
    """That server reported these counts, and listed both pairs. Its batch had 12 orders."""
    unpack(3)
    with server("data-3"):
        assert ask("STATUS lunch") == ["orders=2012 combinations=10 max_error=0"]
        assert ask("TOP lunch pairings 10") == []
        assert ask("COUNT lunch fish+slaw") == [
            "fish+slaw count=100 error=0 chosen=100 deal=0 prompted=0 unavailable=0 "
            "judged=12 expected=0.0 lift=- pairing=no"
        ]
        assert ask("COUNT lunch wrap+beans")[0].startswith(
            "beans+wrap count=12 error=0 chosen=12 deal=0 prompted=0 unavailable=0 judged=12 "
        )

        assert ask("STATUS all") == ["orders=2012 combinations=10 max_error=0"]
        assert ask("COUNT all fish+slaw") == [
            "fish+slaw count=100 error=0 chosen=100 deal=0 prompted=0 unavailable=0"
        ]

        # That server had no sides or rules.
        assert ask("SIDES") == [] and ask("RULES lunch") == []
        with connect(f"KIOSK k0 {KIOSK_TOKEN}") as kiosk:
            assert kiosk.send("ORDER 2013 12:00 chicken beans") == ["2013", "repeat"]

            # The pairing comes back once it has been chosen 30 times more.
            for event in range(2014, 2122):
                order = "fish slaw" if event < 2044 else "burger fries"
                assert kiosk.send(f"ORDER {event} 12:00 {order}") == [str(event), "saved"]

            assert ask("SIDE slaw yes") == [] and ask("RULE lunch fish+slaw keep") == []
            assert kiosk.ask("SUGGEST 12:00 3 fish") == ["slaw from=fish+slaw lift=4.00"]


def data_with_rules():
    """That server listed 20 false pairings beside a named deal, and saved kept lifts as floats."""
    unpack("3-rules")
    for _ in range(2):
        with server("data-3-rules"):
            assert sign_in("k0") == ["6668"]
            assert ask("STATUS lunch") == ["orders=6400 combinations=72 max_error=0"]
            assert ask("COUNT lunch chicken+pie")[0].startswith(
                "chicken+pie count=800 error=0 chosen=800 deal=0 prompted=0 unavailable=0 "
            )
            assert ask("TOP lunch pairings 10000") == []
            assert ask("SIDES") == ["pie"]
            assert ask("RULES lunch") == ["chicken+pie keep lift=2.00"]

            # This saves dinner's rules in the new form, for the second start to read.
            assert ask("RULE dinner cola+pie ban") == []
            assert ask("RULES dinner") == [
                "burger+fries ban",
                "chicken+pie keep lift=1.78",
                "cola+pie ban",
                "fish+slaw keep lift=2.67",
            ]


def data_from_version_4():
    """That server judged deal orders apart, so judging carries on. Lunch's batch had 5 orders."""
    unpack(4)
    with server("data-4"):
        assert sign_in("k0") == ["2006"]
        assert ask("COUNT lunch meal1+pie") == [
            "meal1+pie count=250 error=0 chosen=250 deal=0 prompted=0 unavailable=0 "
            "judged=2005 expected=75.6 lift=3.31 pairing=yes"
        ]
        assert ask("SIDES") == ["pie"]
        assert ask("RULES lunch") == ["meal1+pie keep lift=3.31"]

        # Dinner had 500 each of `burger:deal cola pie`, `fish cola` and `fish pie`. This figure
        # needs the saved count of what was chosen in deal orders.
        assert ask("COUNT dinner cola+pie")[0].endswith("expected=750.0 lift=0.67 pairing=no")


data_from_version_1()
data_from_version_2()
data_from_version_3()
data_with_rules()
data_from_version_4()
