#!/usr/bin/env python3
"""Gives the built program, $PROGRAM, a long, a wide and a deep file, and checks its totals."""
import fcntl
import json
import os
import pty
import select
import struct
import subprocess
import termios
import time


def process(pid, ppid, ticks, started=0):
    return {"pid": pid, "started": started, "ppid": ppid, "ticks": ticks, "name": f"p{pid}"}


def snapshot(at, processes):
    return {"type": "snapshot", "at": at, "processes": processes}


def long_file(parent_of=lambda pid: 1):
    """Half a million helpers, which reuse 30,000 numbers."""
    for second in range(500):
        yield snapshot(second * 100, [process(1, 0, 0)])
        for helper in range(second * 1000, (second + 1) * 1000):
            at = second * 100 + 1
            pid = 2 + helper % 30_000
            yield {"type": "exit", "at": at, **process(pid, parent_of(pid), 3, started=at)}
    yield snapshot(50_000, [process(1, 0, 77)])


def long_file_of_roots():
    """The same, but each helper gives its own number as its parent's."""
    return long_file(parent_of=lambda pid: pid)


def wide_file():
    """One parent of 100,000 running children."""
    for ticks in range(3):
        children = [process(pid, 1, ticks) for pid in range(2, 100_002)]
        yield snapshot(ticks * 3000, [process(1, 0, 0), *children])


def deep_file():
    """A chain of 100,000 processes, with all the work at the bottom."""
    for second in range(2):
        chain = [process(pid, pid - 1, 0) for pid in range(1, 100_000)]
        yield snapshot(second * 100, [*chain, process(100_000, 99_999, second * 83)])


def runaway_file():
    """A wrapper script calls itself until it's 20,000 deep, and then all of them are killed."""
    chain = [process(pid, pid - 1, 1, started=pid) for pid in range(2, 20_002)]
    yield snapshot(0, [process(1, 0, 0)])
    yield snapshot(30_000, [process(1, 0, 0), *chain])
    for link in reversed(chain):
        yield {"type": "exit", "at": 30_001, **link, "ticks": 2}
    yield snapshot(40_000, [process(1, 0, 0)])


def check(records, expected):
    """Returns the processor time that it takes to show `expected`, and then to handle some keys."""
    with open("ps.jsonl", "w") as file:
        file.writelines(json.dumps(record) + "\n" for record in records())

    keyboard, terminal = pty.openpty()
    fcntl.ioctl(terminal, termios.TIOCSWINSZ, struct.pack("4H", 24, 80, 0, 0))
    began, used_before = time.monotonic(), sum(os.times()[2:4])
    program = subprocess.Popen([os.environ["PROGRAM"], "ps.jsonl"], stdin=terminal, stdout=terminal)
    os.close(terminal)
    try:
        screen = b""
        while expected.encode() not in screen:
            assert select.select([keyboard], [], [], 30)[0], (expected, screen[-2000:])
            screen += os.read(keyboard, 65536)
        loaded = time.monotonic()

        os.write(keyboard, b"\x1b[Fpsssssrq")  # End, pin, each order, reverse and quit
        try:
            while os.read(keyboard, 65536):
                pass
        except OSError:
            pass  # The program has closed the terminal.
        assert program.wait() == 0
    finally:
        program.kill()
    print(f"{records.__name__}: read in {loaded - began:.1f} s, keys {time.monotonic() - loaded:.1f} s")
    return sum(os.times()[2:4]) - used_before


# These are the first process's OWN%, DESC%, TOTAL% and TICKS.
usual_seconds = check(long_file, "77.0 3000.0 3077.0  1500k")
# Looking for their parents again at each snapshot takes over 30 times as long.
assert check(long_file_of_roots, "77.0    0.0   77.0     77") < 10 * usual_seconds
check(wide_file, "0.0 3333.3 3333.3   200k")
check(deep_file, "0.0   83.0   83.0     83")
assert check(runaway_file, "0.0  200.0  200.0  40000") < 3 * usual_seconds
