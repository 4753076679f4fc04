#!/usr/bin/env python3
"""Checks the costs of a job that keeps starting its own successor, against those of unrelated jobs."""
import os
import random

from driver import REDRAW, loaded, peak_bytes, processor_seconds, wait_for
from jobs import SIX_HOURS, write_file


def loading_seconds(name, snapshots, generations_back=None, ticks=3, first_keys=b""):
    write_file(snapshots, generations_back, ticks)
    share = f" {299 + 4 * ticks}.0 "
    with loaded(name, first_keys) as (program, keyboard, screen):
        seconds = processor_seconds(program)
        assert b"All 300 running" in screen and share.encode() in screen, screen

        back = [1, 2, 62, 122, 182]
        stops = [*(snapshots - steps for steps in back), 2, 63, 124, 184, 185, None, snapshots - 1]
        for key, number in zip("[[{{{bbb}]n[", stops):
            os.write(keyboard, key.encode() + REDRAW)
            wait_for(name, keyboard, share, f"Snapshot {number} of" if number else "b n travel")
        memory, size = peak_bytes(program), os.path.getsize("ps.jsonl")

    print(f"{name}: read in {seconds:.1f} s, {memory >> 20} of {size >> 20} MiB")
    assert memory < size
    return seconds


rng = random.Random(1)
FAMILIES = {
    "chain": dict(generations_back=lambda job: 1),
    "comb": dict(generations_back=lambda job: 2 - job % 2),
    "vine": dict(generations_back=lambda job: rng.randint(1, 3)),
    "idle chain below a fold": dict(generations_back=lambda job: 1, ticks=0, first_keys=b" "),
}

flat = loading_seconds("flat", SIX_HOURS)
for name, family in FAMILIES.items():
    assert loading_seconds(name, SIX_HOURS, **family) < 3 * flat, name

flat = loading_seconds("twelve hours, flat", 2 * SIX_HOURS)
assert loading_seconds("twelve hours, chain", 2 * SIX_HOURS, **FAMILIES["chain"]) < 3 * flat
