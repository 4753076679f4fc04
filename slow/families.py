#!/usr/bin/env python3
"""Does what test/successors.py does, for more kinds of family and for twelve hours.

Run it in an empty folder, with the built program in $PROGRAM. It needs 900 MB there.
"""
import pathlib
import sys

sys.path.insert(0, str(pathlib.Path(__file__).resolve().parent.parent / "test"))
from files import SIX_HOURS
from jobs import loading_seconds

FAMILIES = {
    "comb": dict(generations_back=lambda job: 2 - job % 2),
    "idle chain": dict(generations_back=lambda job: 1, ticks=0),
    "idle chain below a fold": dict(generations_back=lambda job: 1, ticks=0, first_keys=" "),
}

flat = loading_seconds("flat", SIX_HOURS)
for name, family in FAMILIES.items():
    assert loading_seconds(name, SIX_HOURS, **family) < 3 * flat, name

flat = loading_seconds("twelve hours, flat", 2 * SIX_HOURS)
assert loading_seconds("twelve hours, chain", 2 * SIX_HOURS, generations_back=lambda job: 1) < 3 * flat
