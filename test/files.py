"""Writes the file that the scripts give to the program."""
import json

FILE = "ps.jsonl"
SIX_HOURS = 21_600  # snapshots, at one a second


def process(pid, ppid, ticks, started=0, name=None):
    return {"pid": pid, "started": started, "ppid": ppid, "ticks": ticks, "name": name or f"p{pid}"}


def snapshot(at, processes):
    return {"type": "snapshot", "at": at, "processes": processes}


def exit_record(at, reading):
    return {"type": "exit", "at": at, **reading}


def write_records(records):
    with open(FILE, "w") as file:
        file.writelines(json.dumps(record) + "\n" for record in records)


def compact(value):
    return json.dumps(value, separators=(",", ":"))


def write_busy_machine(worker_starts, intervals):
    """Writes hours of a tree of workers, which are numbered from 1 and started at these times.

    For each snapshot, `intervals` gives the exit records before it, its time, the ticks that each
    worker has used, and the other processes that it lists.
    """
    # Encoding the workers again for each snapshot would take longer than all the rest of a script.
    workers = ",".join(
        compact(process(pid, pid // 2, "TICKS", started, f"a-worker-{pid}"))
        for pid, started in enumerate(worker_starts, 1)
    )
    with open(FILE, "w") as file:
        for exits, at, ticks, others in intervals:
            file.writelines(compact(record) + "\n" for record in exits)
            processes = ",".join([workers.replace('"TICKS"', str(ticks)), *map(compact, others)])
            file.write(f'{{"type":"snapshot","at":{at},"processes":[{processes}]}}\n')
