"""The two ways in which the scripts measure the program."""
import os
import time

from driver import END, HOME, REDRAW, loaded
from files import FILE, write_records


def seconds_to_load_and_browse(name, records, expected, columns=80):
    """Returns the processor time to read these records, show `expected`, try every layout and quit."""
    write_records(records)
    began, used_before = time.monotonic(), sum(os.times()[2:4])
    with loaded(name, expected, columns=columns) as famtop:
        shown = time.monotonic()
        famtop.press(f"{END}psssssri{HOME}")  # Pin the last row, try each order, reverse it and hide.
        famtop.quit()
    print(f"{name}: read in {shown - began:.1f} s, keys {time.monotonic() - shown:.1f} s")
    return sum(os.times()[2:4]) - used_before


def travel(famtop, snapshots, stops):
    """Goes to each stop, checks the memory, and returns the processor time of loading and of the slowest key.

    A stop is a key, the snapshot that it leads to or None for the live view, and figures that it shows.
    """
    loading, slowest = famtop.processor_seconds(), 0
    for key, number, figures in stops:
        before = famtop.processor_seconds()
        famtop.press(key + REDRAW)
        famtop.wait_for(figures, f"Snapshot {number} of {snapshots}," if number else "b n travel")
        slowest = max(slowest, famtop.processor_seconds() - before)

    memory, size = famtop.peak_bytes(), os.path.getsize(FILE)
    print(f"{famtop.name}: read in {loading:.1f} s, slowest key {slowest:.2f} s, {memory >> 20} of {size >> 20} MiB")
    assert memory < size, famtop.name
    return loading, slowest
