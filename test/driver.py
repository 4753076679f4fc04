"""Runs the built program, $PROGRAM, on a terminal of its own."""
import contextlib
import fcntl
import json
import os
import pty
import re
import select
import struct
import subprocess
import termios
import time

REDRAW = b"\x0c"  # Otherwise only the cells that change are sent.


def process(pid, ppid, ticks, started=0):
    return {"pid": pid, "started": started, "ppid": ppid, "ticks": ticks, "name": f"p{pid}"}


def snapshot(at, processes):
    return {"type": "snapshot", "at": at, "processes": processes}


def exit_record(at, reading):
    return {"type": "exit", "at": at, **reading}


def start(columns=80):
    """Starts the program on ps.jsonl, and returns it and the other end of its terminal."""
    keyboard, terminal = pty.openpty()
    fcntl.ioctl(terminal, termios.TIOCSWINSZ, struct.pack("4H", 24, columns, 0, 0))
    program = subprocess.Popen([os.environ["PROGRAM"], "ps.jsonl"], stdin=terminal, stdout=terminal)
    os.close(terminal)
    return program, keyboard


def wait_for(name, keyboard, *expected):
    """Reads what the program draws until that has these texts in order, and returns it."""
    pattern = re.compile(b".*".join(re.escape(text.encode()) for text in expected), re.DOTALL)
    screen = b""
    while not pattern.search(screen):
        assert select.select([keyboard], [], [], 30)[0], (name, expected, screen[-2000:])
        screen += os.read(keyboard, 65536)
    return screen


@contextlib.contextmanager
def loaded(name, first_keys=b""):
    """Gives the program, its terminal and its screen once it has read a long ps.jsonl, and removes that."""
    program, keyboard = start()
    try:
        screen = wait_for(name, keyboard, "Still reading")
        os.write(keyboard, first_keys)
        while b"Still reading" in screen:
            time.sleep(0.05)
            os.write(keyboard, REDRAW)
            screen = wait_for(name, keyboard, "All ", " running", "by total")
        yield program, keyboard, screen
    finally:
        program.kill()
        program.wait()
        os.close(keyboard)
        os.remove("ps.jsonl")


def processor_seconds(program):
    with open(f"/proc/{program.pid}/stat") as stat:
        fields = stat.read().rpartition(")")[2].split()
    return (int(fields[11]) + int(fields[12])) / os.sysconf("SC_CLK_TCK")


def peak_bytes(program):
    with open(f"/proc/{program.pid}/status") as status:
        return 1024 * int(re.search(r"VmHWM:\s*(\d+)", status.read())[1])


def check(name, records, expected, columns=80):
    """Returns the processor time that it takes to show `expected`, and then to handle some keys."""
    with open("ps.jsonl", "w") as file:
        file.writelines(json.dumps(record) + "\n" for record in records)

    began, used_before = time.monotonic(), sum(os.times()[2:4])
    program, keyboard = start(columns)
    try:
        wait_for(name, keyboard, expected)
        shown = time.monotonic()

        os.write(keyboard, b"\x1b[Fpsssssri\x1b[Hq")  # End, pin, each order, reverse, hide, Home, quit
        try:
            while os.read(keyboard, 65536):
                pass
        except OSError:
            pass  # The program has closed the terminal.
        assert program.wait() == 0
    finally:
        program.kill()
    print(f"{name}: read in {shown - began:.1f} s, keys {time.monotonic() - shown:.1f} s")
    return sum(os.times()[2:4]) - used_before
