"""Runs the built program, $PROGRAM, on a terminal of its own."""
import contextlib
import fcntl
import os
import pty
import re
import select
import struct
import subprocess
import termios
import time

from files import FILE

HOME, END = "\x1b[H", "\x1b[F"
REDRAW = "\x0c"  # Otherwise only the cells that change are sent.
WHOLE_SCREEN = ["All ", " running", "by total"]


class Famtop:
    """The running program. `name` says which case it is, when one fails."""

    def __init__(self, name, columns):
        self.name = name
        self.keyboard, terminal = pty.openpty()
        fcntl.ioctl(terminal, termios.TIOCSWINSZ, struct.pack("4H", 24, columns, 0, 0))
        self.process = subprocess.Popen([os.environ["PROGRAM"], FILE], stdin=terminal, stdout=terminal)
        os.close(terminal)

    def press(self, keys):
        os.write(self.keyboard, keys.encode())

    def read(self, seconds):
        """Returns the next bytes that it draws, or none if there are none in that time."""
        if select.select([self.keyboard], [], [], seconds)[0]:
            return os.read(self.keyboard, 65536)
        return b""

    def wait_for(self, *expected):
        """Reads what it draws until that has these texts in order, and returns it."""
        pattern = re.compile(b".*".join(re.escape(text.encode()) for text in expected), re.DOTALL)
        drawn = b""
        while not pattern.search(drawn):
            more = self.read(30)
            assert more, (self.name, expected, drawn[-2000:])
            drawn += more
        return drawn.decode(errors="replace")

    def quit(self):
        self.press("q")
        with contextlib.suppress(OSError):  # That's how reading ends when it closes the terminal.
            while os.read(self.keyboard, 65536):
                pass
        assert self.process.wait() == 0, self.name

    def processor_seconds(self):
        with open(f"/proc/{self.process.pid}/stat") as stat:
            fields = stat.read().rpartition(")")[2].split()
        return (int(fields[11]) + int(fields[12])) / os.sysconf("SC_CLK_TCK")

    def peak_bytes(self):
        with open(f"/proc/{self.process.pid}/status") as status:
            return 1024 * int(re.search(r"VmHWM:\s*(\d+)", status.read())[1])


@contextlib.contextmanager
def loaded(name, *expected, columns=80, first_keys=""):
    """Gives the program once it has read all of the file and shows `expected`, and then removes the file.

    `first_keys` are pressed while it's still reading.
    """
    famtop = Famtop(name, columns)
    try:
        screen = famtop.wait_for(*WHOLE_SCREEN)
        if first_keys:
            assert "Still reading" in screen, name
            famtop.press(first_keys)
        while "Still reading" in screen:
            time.sleep(0.05)
            famtop.press(REDRAW)
            screen = famtop.wait_for(*WHOLE_SCREEN)
        assert all(text in screen for text in expected), (name, expected, screen)
        yield famtop
    finally:
        famtop.process.kill()
        famtop.process.wait()
        os.close(famtop.keyboard)
        os.remove(FILE)
