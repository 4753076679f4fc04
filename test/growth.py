#!/usr/bin/env python3
"""Checks that the time which a file takes grows with its size, for many kinds of machine."""
import itertools
import random

from costs import seconds_to_load_and_browse
from files import exit_record, process, snapshot

# Work that grows with the square of a file's size takes a hundred times as long as it should.
MOST_SLOWDOWN = 10
FAMILY_SIZE = 20_000
rng = random.Random(1)

# Each gives a process's parent.
SHAPES = {
    "flat": lambda pid: 1,
    "chain": lambda pid: pid - 1,
    "comb": lambda pid: pid - 1 - pid % 2,
    "vine": lambda pid: max(pid - rng.randint(1, 5), 1),
    "bush": lambda pid: rng.randrange(1, pid),
}
ORDERS = {
    "parents first": lambda family: family,
    "children first": lambda family: family[::-1],
    "shuffled": lambda family: rng.sample(family, len(family)),
}
STARTS = {"one by one": lambda pid: pid, "in one tick": lambda pid: 1}


def family_file(shape, order, start):
    """Each member uses a tick in each of three intervals, and exits in the last."""
    init = process(1, 0, 0)
    pids = range(2, FAMILY_SIZE + 2)
    family = ORDERS[order]([process(pid, SHAPES[shape](pid), 1, STARTS[start](pid)) for pid in pids])
    yield snapshot(0, [init])
    yield snapshot(30_000, [init, *family])
    yield snapshot(60_000, [init, *({**member, "ticks": 2} for member in family)])
    for member in family:
        yield exit_record(60_001, {**member, "ticks": 3})
    yield snapshot(70_000, [init])


def family_seconds(*kind):
    # These are init's OWN%, DESC%, TOTAL% and TICKS.
    return seconds_to_load_and_browse(", ".join(kind), family_file(*kind), "0.0  200.0  200.0  60000")


def dynasty_file(shape):
    """One member starts in each interval. They all exit, so no snapshot lists any of them."""
    init = process(1, 0, 0)
    yield snapshot(0, [init])
    for pid in range(2, FAMILY_SIZE + 2):
        yield exit_record(90_000, process(pid, SHAPES[shape](pid), 3, started=pid))
        yield snapshot(pid, [init])
    yield snapshot(FAMILY_SIZE + 101, [process(1, 0, 77)])


def dynasty_seconds(shape):
    # These are init's OWN%, DESC%, TOTAL% and TICKS.
    name = f"{shape}, over many snapshots"
    return seconds_to_load_and_browse(name, dynasty_file(shape), "77.0    0.0   77.0  60077")


def churn_file(numbers, lost_share, told_by):
    """In each interval, ten shells start a helper each. Some of the shells have no record."""
    pids = itertools.cycle(range(2, numbers + 2))
    for at in range(0, 500_000, 100):
        told = []
        for started in range(at + 1, at + 11):
            shell, helper = next(pids), next(pids)
            told.append(process(helper, shell, 1, started))
            if rng.random() >= lost_share:
                told.append(process(shell, 1, 0, started))

        listed = [process(1, 0, 0)]
        for reading in told:
            if told_by == "snapshots" or told_by == "both" and rng.random() < 0.5:
                listed.append(reading)
            else:
                yield exit_record(at + 50, reading)
        yield snapshot(at + 100, listed)
    yield snapshot(500_100, [process(1, 0, 77)])


def churn_seconds(*kind):
    # These are the whole machine's TOTAL% and TICKS.
    name = "{} numbers, {:.0%} lost, told by {}".format(*kind)
    return seconds_to_load_and_browse(name, churn_file(*kind), "77.0  50077")


flat_seconds = family_seconds("flat", "parents first", "one by one")
for kind in itertools.product(SHAPES, ORDERS, STARTS):
    assert family_seconds(*kind) < MOST_SLOWDOWN * flat_seconds, kind

# These files are about as long.
for shape in SHAPES:
    assert dynasty_seconds(shape) < MOST_SLOWDOWN * flat_seconds, shape

for told_by in ["exits", "snapshots", "both"]:
    tidy_seconds = churn_seconds(100_000, 0, told_by)
    for kind in itertools.product([41, 300], [0, 0.2, 1], [told_by]):
        assert churn_seconds(*kind) < MOST_SLOWDOWN * tidy_seconds, kind


# Each leaves the monitor with a great deal in hand.
def waiting_exits(family):
    return [snapshot(30_000, []), *(exit_record(30_001, member) for member in family)]


def counted_exits(family):
    return [*waiting_exits(family), snapshot(40_000, [])]


def running_processes(family):
    return [snapshot(30_000, family)]


SKIPPED_LINES = {
    "earlier snapshots": snapshot(5, [process(1, 0, 0)]),
    "repeated snapshots": snapshot(30_000, [process(1, 0, 0)]),
    "invalid snapshots": snapshot(50_000, [process(1, 0, 0)] * 2),
    "invalid exits": exit_record(1, process(2, 1, 0, started=2)),
    "lines that aren't records": "junk",
}


def skipping_seconds(backlog, lines):
    """What a skipped line costs mustn't depend on what came before it."""
    family = [process(pid, 1, 1, started=pid) for pid in range(2, FAMILY_SIZE + 2)]
    records = backlog(family) + [SKIPPED_LINES[lines]] * FAMILY_SIZE
    warning = f"Skipped line {len(records)} and {FAMILY_SIZE - 1} earlier"
    return seconds_to_load_and_browse(f"{lines}, after {backlog.__name__}", records, warning)


for kind in itertools.product([counted_exits, running_processes, waiting_exits], SKIPPED_LINES):
    assert skipping_seconds(*kind) < MOST_SLOWDOWN * flat_seconds, kind
