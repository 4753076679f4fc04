#!/usr/bin/env python3
"""Travels through six hours of 300 busy processes and 100,000 exits, and checks the costs."""
from costs import travel
from driver import loaded
from files import SIX_HOURS, exit_record, process, write_busy_machine

SNAPSHOTS, PROCESSES, EXITS = SIX_HOURS, 300, 100_000

# Each gives how many processes have exited by a snapshot. Early exits make every checkpoint large.
PACES = {
    "steady exits": lambda number: EXITS * (number - 1) // (SNAPSHOTS - 1),
    "early exits": lambda number: min(1000 * (number - 1), EXITS),
}



def interval(exited_by, number):
    """Every process uses a tick in every interval, and each helper uses three."""
    at = 1000 + number * 100
    exits = [
        exit_record(at - 5, process(1000 + helper, 1 + helper % PROCESSES, 3, started=at - 50, name="cc1"))
        for helper in range(exited_by(max(number - 1, 1)), exited_by(number))
    ]
    return exits, at, number, []


def figures(exited_by, number):
    """The top line's TOTAL% and TICKS."""
    share = PROCESSES + 3 * (exited_by(number) - exited_by(number - 1))
    ticks = PROCESSES * number + 3 * exited_by(number)
    return f"{share}.0 " + (f"{ticks:6}" if ticks < 100_000 else f"{ticks // 1000:5}k")


def tour(exited_by):
    """The stops of a run of b, until none is left."""
    stops = []
    for number in sorted(range(2, SNAPSHOTS + 1), key=lambda n: exited_by(n - 1) - exited_by(n)):
        if all(abs(number - stop) > 60 for stop in stops):
            stops.append(number)
    return stops


def check_costs(name, exited_by):
    write_busy_machine(range(1, PROCESSES + 1), (interval(exited_by, n) for n in range(1, SNAPSHOTS + 1)))

    # The long steps cover a whole stretch between two checkpoints, where they're furthest apart.
    steps = [("[", SNAPSHOTS - 1), ("]", SNAPSHOTS), *(("{", SNAPSHOTS - 60 * n) for n in range(1, 31))]
    steps += [("}", SNAPSHOTS - 60 * 29), *(("b", stop) for stop in tour(exited_by)[:10]), ("n", None)]
    # Hiding costs most when every branch is busy.
    steps += [("i", None), ("[", SNAPSHOTS - 1), ("b", tour(exited_by)[0]), ("n", None)]

    stops = [(key, number, figures(exited_by, number or SNAPSHOTS)) for key, number in steps]
    with loaded(name) as famtop:
        loading, slowest = travel(famtop, SNAPSHOTS, stops)

    # A machine that takes over 5 s to load the file gets as much longer for a key.
    assert slowest < max(0.5, loading / 10)


for name, exited_by in PACES.items():
    check_costs(name, exited_by)
