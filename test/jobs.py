"""Writes the file of a machine with 299 busy workers, and a job that's replaced four times a second."""
SIX_HOURS = 21_600


def write_file(snapshots, parent_of=lambda job: 1):
    workers = ",".join(
        f'{{"pid":{pid},"started":0,"ppid":{pid // 2},"ticks":TICKS,"name":"a-worker-{pid}"}}'
        for pid in range(1, 300)
    )

    def fields(job):
        return f'"pid":{1000 + job},"started":{25 * job},"ppid":{parent_of(job)},"ticks":3,"name":"job"'

    with open("ps.jsonl", "w") as file:
        for second in range(snapshots):
            for job in range(max(4 * second - 4, 0), 4 * second):
                file.write(f'{{"type":"exit","at":{25 * job + 25},{fields(job)}}}\n')
            processes = workers.replace("TICKS", str(second)) + f",{{{fields(4 * second)}}}"
            file.write(f'{{"type":"snapshot","at":{100 * second},"processes":[{processes}]}}\n')
