#!/usr/bin/env python3
"""Gives the built program, $PROGRAM, large files of several shapes, and checks its totals and its speed."""
from costs import seconds_to_load_and_browse
from files import exit_record, process, snapshot


def long_file(parent_of=lambda pid: 1):
    """Half a million helpers, which reuse 30,000 numbers."""
    for second in range(500):
        yield snapshot(second * 100, [process(1, 0, 0)])
        for helper in range(second * 1000, (second + 1) * 1000):
            at = second * 100 + 1
            pid = 2 + helper % 30_000
            yield exit_record(at, process(pid, parent_of(pid), 3, started=at))
    yield snapshot(50_000, [process(1, 0, 77)])


def long_file_of_roots():
    """The same, but each helper gives its own number as its parent's."""
    return long_file(parent_of=lambda pid: pid)


def lossy_file():
    """Half a million helpers, which reuse 1,000 numbers. Half of them had a parent with no record."""
    for second in range(500):
        yield snapshot(second * 1500, [process(1, 0, 0)])
        for at in range(second * 1500, (second + 1) * 1500, 3):
            shell, helper, other = (2 + (at + turn) % 1000 for turn in range(3))
            yield exit_record(at, process(helper, shell, 3, started=at))
            yield exit_record(at, process(other, 1, 3, started=at))
    yield snapshot(750_000, [process(1, 0, 0)])


def wide_file():
    """One parent of 100,000 running children."""
    for ticks in range(3):
        children = [process(pid, 1, ticks) for pid in range(2, 100_002)]
        yield snapshot(ticks * 3000, [process(1, 0, 0), *children])


def deep_file():
    """A chain of 100,000 processes, with all the work at the bottom."""
    for second in range(2):
        chain = [process(pid, pid - 1, 0) for pid in range(1, 100_000)]
        yield snapshot(second * 100, [*chain, process(100_000, 99_999, second * 83)])


def runaway_file():
    """A wrapper script calls itself until it's 20,000 deep, and then all of them are killed."""
    chain = [process(pid, pid - 1, 1, started=pid) for pid in range(2, 20_002)]
    yield snapshot(0, [process(1, 0, 0)])
    yield snapshot(30_000, [process(1, 0, 0), *chain])
    for link in reversed(chain):
        yield exit_record(30_001, {**link, "ticks": 2})
    yield snapshot(40_000, [process(1, 0, 0)])


def rebooted_file():
    """Each snapshot is skipped, after one from a later clock, so 200,000 exits are left waiting."""
    yield snapshot(100_000_000, [process(1, 0, 0)])
    yield from unbroken_file()


def unbroken_file():
    for at in range(100, 1_000_001, 100):
        for pid in range(2, 22):
            yield exit_record(at - 5, process(pid, 1, 3, started=at - 50, name="cc"))
        yield snapshot(at, [process(1, 0, 0)])


# Each has its file, and the first process's OWN%, DESC%, TOTAL% and TICKS.
FILES = {
    "long": (long_file, "77.0 3000.0 3077.0  1500k"),
    "roots": (long_file_of_roots, "77.0    0.0   77.0     77"),
    "lossy": (lossy_file, "0.0  100.0  100.0   750k"),
    "wide": (wide_file, "0.0 3333.3 3333.3   200k"),
    "deep": (deep_file, "0.0   83.0   83.0     83"),
    "runaway": (runaway_file, "0.0  200.0  200.0  40000"),
    "unbroken": (unbroken_file, "0.0   60.0   60.0   600k"),
}
seconds = {name: seconds_to_load_and_browse(name, file(), figures) for name, (file, figures) in FILES.items()}

# Looking for the roots' parents again at each snapshot takes over 30 times as long.
assert seconds["roots"] < 10 * seconds["long"]
assert seconds["lossy"] < 5 * seconds["long"]
assert seconds["runaway"] < 3 * seconds["long"]

warning = "Skipped line 210001 and 9999 earlier: the snapshot isn't later than the one at 100000000"
assert seconds_to_load_and_browse("rebooted", rebooted_file(), warning, columns=100) < 2 * seconds["unbroken"]
