#!/usr/bin/env python3
"""Gives the built program, $PROGRAM, a long, a wide and a deep file, and checks its totals."""
from driver import check, exit_record, process, snapshot


def long_file(parent_of=lambda pid: 1):
    """Half a million helpers, which reuse 30,000 numbers."""
    for second in range(500):
        yield snapshot(second * 100, [process(1, 0, 0)])
        for helper in range(second * 1000, (second + 1) * 1000):
            at = second * 100 + 1
            pid = 2 + helper % 30_000
            yield exit_record(at, process(pid, parent_of(pid), 3, started=at))
    yield snapshot(50_000, [process(1, 0, 77)])


def long_file_of_roots():
    """The same, but each helper gives its own number as its parent's."""
    return long_file(parent_of=lambda pid: pid)


def lossy_file():
    """Half a million helpers, which reuse 1,000 numbers. Half of them had a parent with no record."""
    for second in range(500):
        yield snapshot(second * 1500, [process(1, 0, 0)])
        for at in range(second * 1500, (second + 1) * 1500, 3):
            shell, helper, other = (2 + (at + turn) % 1000 for turn in range(3))
            yield exit_record(at, process(helper, shell, 3, started=at))
            yield exit_record(at, process(other, 1, 3, started=at))
    yield snapshot(750_000, [process(1, 0, 0)])


def wide_file():
    """One parent of 100,000 running children."""
    for ticks in range(3):
        children = [process(pid, 1, ticks) for pid in range(2, 100_002)]
        yield snapshot(ticks * 3000, [process(1, 0, 0), *children])


def deep_file():
    """A chain of 100,000 processes, with all the work at the bottom."""
    for second in range(2):
        chain = [process(pid, pid - 1, 0) for pid in range(1, 100_000)]
        yield snapshot(second * 100, [*chain, process(100_000, 99_999, second * 83)])


def runaway_file():
    """A wrapper script calls itself until it's 20,000 deep, and then all of them are killed."""
    chain = [process(pid, pid - 1, 1, started=pid) for pid in range(2, 20_002)]
    yield snapshot(0, [process(1, 0, 0)])
    yield snapshot(30_000, [process(1, 0, 0), *chain])
    for link in reversed(chain):
        yield exit_record(30_001, {**link, "ticks": 2})
    yield snapshot(40_000, [process(1, 0, 0)])


def rebooted_file():
    """Each snapshot is skipped, after one from a later clock, so 200,000 exits are left waiting."""
    yield snapshot(100_000_000, [process(1, 0, 0)])
    yield from unbroken_file()


def unbroken_file():
    for at in range(100, 1_000_001, 100):
        for pid in range(2, 22):
            yield exit_record(at - 5, {**process(pid, 1, 3, started=at - 50), "name": "cc"})
        yield snapshot(at, [process(1, 0, 0)])


# These are the first process's OWN%, DESC%, TOTAL% and TICKS.
usual_seconds = check("long", long_file(), "77.0 3000.0 3077.0  1500k")
# Looking for their parents again at each snapshot takes over 30 times as long.
assert check("roots", long_file_of_roots(), "77.0    0.0   77.0     77") < 10 * usual_seconds
assert check("lossy", lossy_file(), "0.0  100.0  100.0   750k") < 5 * usual_seconds
check("wide", wide_file(), "0.0 3333.3 3333.3   200k")
check("deep", deep_file(), "0.0   83.0   83.0     83")
assert check("runaway", runaway_file(), "0.0  200.0  200.0  40000") < 3 * usual_seconds

unbroken_seconds = check("unbroken", unbroken_file(), "0.0   60.0   60.0   600k")
warning = "Skipped line 210001 and 9999 earlier: the snapshot isn't later than the one at 100000000"
assert check("rebooted", rebooted_file(), warning, columns=100) < 2 * unbroken_seconds
