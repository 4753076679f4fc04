"""Runs the built program, $PROGRAM, on a terminal of its own."""
import fcntl
import json
import os
import pty
import select
import struct
import subprocess
import termios
import time


def process(pid, ppid, ticks, started=0):
    return {"pid": pid, "started": started, "ppid": ppid, "ticks": ticks, "name": f"p{pid}"}


def snapshot(at, processes):
    return {"type": "snapshot", "at": at, "processes": processes}


def exit_record(at, reading):
    return {"type": "exit", "at": at, **reading}


def check(name, records, expected):
    """Returns the processor time that it takes to show `expected`, and then to handle some keys."""
    with open("ps.jsonl", "w") as file:
        file.writelines(json.dumps(record) + "\n" for record in records)

    keyboard, terminal = pty.openpty()
    fcntl.ioctl(terminal, termios.TIOCSWINSZ, struct.pack("4H", 24, 80, 0, 0))
    began, used_before = time.monotonic(), sum(os.times()[2:4])
    program = subprocess.Popen([os.environ["PROGRAM"], "ps.jsonl"], stdin=terminal, stdout=terminal)
    os.close(terminal)
    try:
        screen = b""
        while expected.encode() not in screen:
            assert select.select([keyboard], [], [], 30)[0], (name, expected, screen[-2000:])
            screen += os.read(keyboard, 65536)
        loaded = time.monotonic()

        os.write(keyboard, b"\x1b[Fpsssssrq")  # End, pin, each order, reverse and quit
        try:
            while os.read(keyboard, 65536):
                pass
        except OSError:
            pass  # The program has closed the terminal.
        assert program.wait() == 0
    finally:
        program.kill()
    print(f"{name}: read in {loaded - began:.1f} s, keys {time.monotonic() - loaded:.1f} s")
    return sum(os.times()[2:4]) - used_before
