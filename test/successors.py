#!/usr/bin/env python3
"""Checks the costs of a job that keeps starting its own successor, against those of unrelated jobs."""
import os

from driver import REDRAW, loaded, peak_bytes, processor_seconds, wait_for
from jobs import SIX_HOURS, write_file


def loading_seconds(name, snapshots, parent_of):
    write_file(snapshots, parent_of)
    with loaded(name) as (program, keyboard, screen):
        seconds = processor_seconds(program)
        assert b"All 300 running" in screen and b" 311.0 " in screen, screen

        back = [1, 2, 62, 122, 182]
        stops = [*(snapshots - steps for steps in back), 2, 63, 124, 184, 185, None, snapshots - 1]
        for key, number in zip("[[{{{bbb}]n[", stops):
            os.write(keyboard, key.encode() + REDRAW)
            wait_for(name, keyboard, " 311.0 ", f"Snapshot {number} of" if number else "b n travel")
        memory, size = peak_bytes(program), os.path.getsize("ps.jsonl")

    print(f"{name}: read in {seconds:.1f} s, {memory >> 20} of {size >> 20} MiB")
    assert memory < size
    return seconds


for snapshots in [SIX_HOURS, 2 * SIX_HOURS]:
    flat = loading_seconds(f"{snapshots} snapshots, flat", snapshots, lambda job: 1)
    chain = loading_seconds(f"{snapshots} snapshots, chain", snapshots, lambda job: 999 + job if job else 1)
    assert chain < 3 * flat
