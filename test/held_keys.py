#!/usr/bin/env python3
"""Holds down the keys that travel, on six hours of 300 processes, and checks that the screen keeps up."""
import random
import re
import time

from driver import loaded
from files import SIX_HOURS
from jobs import write_jobs

KEYS_PER_SECOND = 30


def places_drawn(famtop, until):
    """Returns when each snapshot's number was drawn, and the number."""
    places, drawn = [], b""
    while (left := until - time.monotonic()) > 0:
        drawn += famtop.read(left)
        while place := re.search(rb"Snapshot (\d+) of", drawn):
            places.append((time.monotonic(), int(place[1])))
            drawn = drawn[place.end() :]
    return places


def repeat(famtop, keys):
    """Sends the keys as a keyboard repeats them, and checks that each second has two frames."""
    began, places = time.monotonic(), []
    for count, key in enumerate(keys):
        places += places_drawn(famtop, began + count / KEYS_PER_SECOND)
        famtop.press(key)
    frames = [sum(int(at - began) == second for at, _ in places) for second in range(len(keys) // KEYS_PER_SECOND)]
    print(f"{keys[:8]}…: frames in each second {frames}")
    assert min(frames) >= 2


def hold(famtop, keys, ends_at):
    repeat(famtop, keys)
    places = places_drawn(famtop, time.monotonic() + 1)
    assert places and places[-1][1] == ends_at, (keys, places)


write_jobs(SIX_HOURS)
with loaded("held keys") as famtop:
    hold(famtop, "[" * 300, ends_at=21_300)
    hold(famtop, "{" * 60, ends_at=17_700)
    hold(famtop, "]" * 60, ends_at=17_760)
    hold(famtop, "}" * 60, ends_at=21_360)
    # Every interval is as busy as the next, so the earliest that's left wins.
    hold(famtop, "b" * 60, ends_at=2 + 61 * 59)
    hold(famtop, "".join(random.Random(1).choices("[]{}bn", k=90)) + "n{", ends_at=21_540)

    repeat(famtop, "[" * 60 + "q")
    assert famtop.process.wait(timeout=1) == 0
