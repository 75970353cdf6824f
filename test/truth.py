"""Checks the server's counts against exact ones, for the scripts in this folder."""
import time
from collections import Counter
from itertools import combinations

from harness import ask, fields


def timed(query):
    began = time.monotonic()
    lines = ask(query)
    print(f"{query[:24]} took {time.monotonic() - began:.2f} s")
    return lines


def check_counts(period, kiosks):
    """Checks the commonest combinations of a time of day or of `all`, and returns its status."""
    orders = [order for _, orders in kiosks for order in orders]
    truth = Counter(
        "+".join(each)
        for order in orders
        for size in (2, 3)
        for each in combinations(sorted(order), size)
    )
    status = {name: int(value) for name, value in fields(timed(f"STATUS {period}")[0]).items()}
    assert status["orders"] == len(orders)

    lines = timed(f"TOP {period} common 10000")
    listed = {line.split()[0]: int(fields(line)["count"]) for line in lines}
    assert len(listed) == len(lines) == min(10_000, status["combinations"])
    assert list(listed) == sorted(listed, key=lambda name: (-listed[name], name))
    for name, line in zip(listed, lines):
        error = int(fields(line)["error"])
        assert 0 <= truth[name] - listed[name] <= error <= status["max_error"], (line, truth[name])

    # Nothing that's left out can be commoner than the last line and the error allow.
    last = lines[-1].split()[0]
    most_left_out = max(count for name, count in truth.items() if name not in listed)
    assert most_left_out <= listed[last] + status["max_error"]
    assert timed(f"COUNT {period} {last}") == lines[-1:]
    print(f"{len(truth)} combinations were ordered, and the server has {status}")
    return status
