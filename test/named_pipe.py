#!/usr/bin/env python3
"""Checks that the built program, $PROGRAM, refuses a named pipe, and doesn't wait for a writer."""
import os
import subprocess

os.mkfifo("pipe")
ended = subprocess.run([os.environ["PROGRAM"], "pipe"], capture_output=True, text=True, timeout=30)
# There's no terminal here either, which has the same exit code, so the message has to name the pipe.
assert ended.returncode == 1 and ended.stderr.startswith('famtop: "pipe": '), ended
