#!/usr/bin/env python3
"""Holds down the keys that travel, on six hours of 300 processes, and checks that the screen keeps up."""
import os
import random
import re
import select
import time

from driver import loaded
from jobs import SIX_HOURS, write_file

KEYS_PER_SECOND = 30


def places_drawn(keyboard, until):
    """Returns when each snapshot's number was drawn, and the number."""
    places, drawn = [], b""
    while (left := until - time.monotonic()) > 0:
        if select.select([keyboard], [], [], left)[0]:
            drawn += os.read(keyboard, 65536)
            while place := re.search(rb"Snapshot (\d+) of", drawn):
                places.append((time.monotonic(), int(place[1])))
                drawn = drawn[place.end() :]
    return places


def repeat(keyboard, keys):
    """Sends the keys as a keyboard repeats them, and checks that each second has two frames."""
    began, places = time.monotonic(), []
    for count, key in enumerate(keys):
        places += places_drawn(keyboard, began + count / KEYS_PER_SECOND)
        os.write(keyboard, key.encode())
    frames = [sum(int(at - began) == second for at, _ in places) for second in range(len(keys) // KEYS_PER_SECOND)]
    print(f"{keys[:8]}…: frames in each second {frames}")
    assert min(frames) >= 2


def hold(keyboard, keys, ends_at):
    repeat(keyboard, keys)
    places = places_drawn(keyboard, time.monotonic() + 1)
    assert places and places[-1][1] == ends_at, (keys, places)


write_file(SIX_HOURS)
with loaded("held keys") as (program, keyboard, _):
    hold(keyboard, "[" * 300, ends_at=21_300)
    hold(keyboard, "{" * 60, ends_at=17_700)
    hold(keyboard, "]" * 60, ends_at=17_760)
    hold(keyboard, "}" * 60, ends_at=21_360)
    # Every interval is as busy as the next, so the earliest that's left wins.
    hold(keyboard, "b" * 60, ends_at=2 + 61 * 59)
    hold(keyboard, "".join(random.Random(1).choices("[]{}bn", k=90)) + "n{", ends_at=21_540)

    repeat(keyboard, "[" * 60 + "q")
    assert program.wait(timeout=1) == 0
