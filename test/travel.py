#!/usr/bin/env python3
"""Travels through six hours of 300 busy processes and 100,000 exits, and checks the costs."""
import os

from driver import REDRAW, loaded, peak_bytes, processor_seconds, wait_for

SNAPSHOTS, PROCESSES, EXITS = 21_600, 300, 100_000

# Each gives how many processes have exited by a snapshot. Early exits make every checkpoint large.
PACES = {
    "steady exits": lambda number: EXITS * (number - 1) // (SNAPSHOTS - 1),
    "early exits": lambda number: min(1000 * (number - 1), EXITS),
}


def write_file(exited_by):
    """Every process uses a tick in every interval, and each helper uses three."""
    listed = ",".join(
        f'{{"pid":{pid},"started":{pid},"ppid":{pid // 2},"ticks":TICKS,"name":"a-worker-{pid}"}}'
        for pid in range(1, PROCESSES + 1)
    )
    with open("ps.jsonl", "w") as file:
        for number in range(1, SNAPSHOTS + 1):
            at = 1000 + number * 100
            for helper in range(exited_by(max(number - 1, 1)), exited_by(number)):
                file.write(
                    f'{{"type":"exit","at":{at - 5},"pid":{1000 + helper},"started":{at - 50},'
                    f'"ppid":{1 + helper % PROCESSES},"ticks":3,"name":"cc1"}}\n'
                )
            processes = listed.replace("TICKS", str(number))
            file.write(f'{{"type":"snapshot","at":{at},"processes":[{processes}]}}\n')


def figures(exited_by, number):
    """The top line's TOTAL% and TICKS."""
    share = PROCESSES + 3 * (exited_by(number) - exited_by(number - 1))
    ticks = PROCESSES * number + 3 * exited_by(number)
    return f"{share}.0 " + (f"{ticks:6}" if ticks < 100_000 else f"{ticks // 1000:5}k")


def tour(exited_by):
    """The stops of a run of b, until none is left."""
    stops = []
    for number in sorted(range(2, SNAPSHOTS + 1), key=lambda n: exited_by(n - 1) - exited_by(n)):
        if all(abs(number - stop) > 60 for stop in stops):
            stops.append(number)
    return stops


def travel(name, exited_by):
    write_file(exited_by)
    # The long steps cover a whole stretch between two checkpoints, where they're furthest apart.
    steps = [("[", SNAPSHOTS - 1), ("]", SNAPSHOTS), *(("{", SNAPSHOTS - 60 * n) for n in range(1, 31))]
    steps += [("}", SNAPSHOTS - 60 * 29), *(("b", stop) for stop in tour(exited_by)[:10]), ("n", None)]
    # Hiding costs most when every branch is busy.
    steps += [("i", None), ("[", SNAPSHOTS - 1), ("b", tour(exited_by)[0]), ("n", None)]

    with loaded(name) as (program, keyboard, _):
        loading = processor_seconds(program)
        slowest = 0
        for key, number in steps:
            before = processor_seconds(program)
            os.write(keyboard, key.encode() + REDRAW)
            place = f"Snapshot {number} of {SNAPSHOTS}," if number else "b n travel"
            wait_for(name, keyboard, figures(exited_by, number or SNAPSHOTS), place)
            slowest = max(slowest, processor_seconds(program) - before)
        memory, size = peak_bytes(program), os.path.getsize("ps.jsonl")

    print(f"{name}: read in {loading:.1f} s, slowest key {slowest:.2f} s, {memory >> 20} of {size >> 20} MiB")
    assert memory < size
    # A machine that takes over 5 s to load the file gets as much longer for a key.
    assert slowest < max(0.5, loading / 10)


for name, exited_by in PACES.items():
    travel(name, exited_by)
