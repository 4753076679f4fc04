#!/usr/bin/env python3
"""Checks that the time which a file takes depends on its size, and not on its family tree."""
import itertools
import random

from driver import check, exit_record, process, snapshot

# Work that grows with the square of a file's size takes a hundred times as long as it should.
MOST_SLOWDOWN = 10
FAMILY_SIZE = 20_000
rng = random.Random(1)

# Each gives a process's parent.
SHAPES = {
    "flat": lambda pid: 1,
    "chain": lambda pid: pid - 1,
    "comb": lambda pid: pid - 1 - pid % 2,
    "vine": lambda pid: max(pid - rng.randint(1, 5), 1),
    "bush": lambda pid: rng.randrange(1, pid),
}
ORDERS = {
    "parents first": lambda family: family,
    "children first": lambda family: family[::-1],
    "shuffled": lambda family: rng.sample(family, len(family)),
}
STARTS = {"one by one": lambda pid: pid, "in one tick": lambda pid: 1}


def family_file(shape, order, start):
    """Each member uses a tick in each of three intervals, and exits in the last."""
    init = process(1, 0, 0)
    pids = range(2, FAMILY_SIZE + 2)
    family = ORDERS[order]([process(pid, SHAPES[shape](pid), 1, STARTS[start](pid)) for pid in pids])
    yield snapshot(0, [init])
    yield snapshot(30_000, [init, *family])
    yield snapshot(60_000, [init, *({**member, "ticks": 2} for member in family)])
    for member in family:
        yield exit_record(60_001, {**member, "ticks": 3})
    yield snapshot(70_000, [init])


def family_seconds(*kind):
    # These are init's OWN%, DESC%, TOTAL% and TICKS.
    return check(", ".join(kind), family_file(*kind), "0.0  200.0  200.0  60000")


flat_seconds = family_seconds("flat", "parents first", "one by one")
for kind in itertools.product(SHAPES, ORDERS, STARTS):
    assert family_seconds(*kind) < MOST_SLOWDOWN * flat_seconds, kind
