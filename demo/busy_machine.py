"""Prints the records of a made-up machine, where a build launches hundreds of brief helpers.

The first 20 seconds come at once, and the rest in real time. It stops after two minutes.
"""
import itertools
import json
import random
import time

TICKS_PER_SECOND = 100

running = {}
numbers = itertools.cycle(range(1, 1000))  # There are so few that they're soon reused.


def start(name, parent, at):
    pid = next(number for number in numbers if number not in running)
    ppid = parent["pid"] if parent else 0
    running[pid] = {"pid": pid, "started": at, "ppid": ppid, "ticks": 0, "name": name}
    return running[pid]


def finish(process, at, more_ticks=0):
    process["ticks"] += more_ticks
    print(json.dumps({"type": "exit", "at": at, **running.pop(process["pid"])}))


init = start("init", None, 0)
cron, database, desktop, sshd = [
    start(name, init, 1) for name in ["cron", "postgres", "desktop", "sshd"]
]
workers = [start(name, database, 2) for name in ["checkpointer", "autovacuum"]]
browser = start("browser", desktop, 3)
tabs = [start("tab", browser, 4) for _ in range(3)]
editor = start("editor", desktop, 5)
make = start("make", start("bash", sshd, 6), 7)

for second in range(1, 140):
    now = second * TICKS_PER_SECOND
    for process, most in zip([*tabs, *workers, browser, editor], [70, 25, 2, 3, 8, 12, 5]):
        process["ticks"] += random.randint(0, most)

    # No snapshot ever sees one of the build's helpers.
    if second % 15 < 10:
        make["ticks"] += random.randint(1, 3)
        for at in sorted(now + random.randint(1, 80) for _ in range(random.randint(50, 120))):
            shell = start("sh", make, at)
            finish(start("cc1", shell, at), at + 8, random.randint(1, 7))
            finish(shell, at + 9)

    if second % 16 == 1:
        backup = start("backup", cron, now + 1)
        gzip = start("gzip", backup, now + 2)
    if 1 <= second % 16 <= 8:
        gzip["ticks"] += random.randint(80, 95)
    if second % 16 == 8:
        finish(gzip, now + 98)
        finish(backup, now + 99)

    snapshot = {"type": "snapshot", "at": now + TICKS_PER_SECOND, "processes": [*running.values()]}
    print(json.dumps(snapshot), flush=True)
    if second >= 20:
        time.sleep(1)
