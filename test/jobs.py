"""The file of a machine with 299 busy workers, and a job that's replaced four times a second."""
import os

from driver import REDRAW, loaded, peak_bytes, processor_seconds, wait_for

SIX_HOURS = 21_600


def write_file(snapshots, generations_back=None, ticks=3):
    """`generations_back` gives how many jobs earlier each one's parent is. Without it, that's pid 1."""
    steps = [generations_back(job) if generations_back else job + 1 for job in range(4 * snapshots)]
    lifetime = 25 * (max(steps) if generations_back else 1)  # A job lasts until its children have started.
    workers = ",".join(
        f'{{"pid":{pid},"started":0,"ppid":{pid // 2},"ticks":TICKS,"name":"a-worker-{pid}"}}'
        for pid in range(1, 300)
    )

    def fields(job):
        ppid = 1000 + job - steps[job] if steps[job] <= job else 1
        return f'"pid":{1000 + job},"started":{25 * job},"ppid":{ppid},"ticks":{ticks},"name":"job"'

    with open("ps.jsonl", "w") as file:
        for second in range(snapshots):
            for job in range(max(4 * second - 4, 0), 4 * second):
                file.write(f'{{"type":"exit","at":{25 * job + lifetime},{fields(job)}}}\n')
            processes = workers.replace("TICKS", str(second)) + f",{{{fields(4 * second)}}}"
            file.write(f'{{"type":"snapshot","at":{100 * second},"processes":[{processes}]}}\n')


def loading_seconds(name, snapshots, generations_back=None, ticks=3, first_keys=b""):
    """Returns the processor time to load such a file, once its figures and the memory have been checked."""
    write_file(snapshots, generations_back, ticks)
    share = f" {299 + 4 * ticks}.0 "
    with loaded(name, first_keys) as (program, keyboard, screen):
        seconds = processor_seconds(program)
        assert b"All 300 running" in screen and share.encode() in screen, screen

        back = [1, 2, 62, 122, 182]
        stops = [*(snapshots - steps for steps in back), 2, 63, 124, 184, 185, None, snapshots - 1]
        for key, number in zip("[[{{{bbb}]n[", stops):
            os.write(keyboard, key.encode() + REDRAW)
            wait_for(name, keyboard, share, f"Snapshot {number} of" if number else "b n travel")
        memory, size = peak_bytes(program), os.path.getsize("ps.jsonl")

    print(f"{name}: read in {seconds:.1f} s, {memory >> 20} of {size >> 20} MiB")
    assert memory < size
    return seconds
