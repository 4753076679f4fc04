"""Writes the file of a machine with 299 busy workers, and a job that's replaced four times a second."""
SIX_HOURS = 21_600


def write_file(snapshots, generations_back=None, ticks=3):
    """`generations_back` gives how many jobs earlier each one's parent is. Without it, that's pid 1."""
    steps = [generations_back(job) if generations_back else job + 1 for job in range(4 * snapshots)]
    lifetime = 25 * (max(steps) if generations_back else 1)  # A job lasts until its children have started.
    workers = ",".join(
        f'{{"pid":{pid},"started":0,"ppid":{pid // 2},"ticks":TICKS,"name":"a-worker-{pid}"}}'
        for pid in range(1, 300)
    )

    def fields(job):
        ppid = 1000 + job - steps[job] if steps[job] <= job else 1
        return f'"pid":{1000 + job},"started":{25 * job},"ppid":{ppid},"ticks":{ticks},"name":"job"'

    with open("ps.jsonl", "w") as file:
        for second in range(snapshots):
            for job in range(max(4 * second - 4, 0), 4 * second):
                file.write(f'{{"type":"exit","at":{25 * job + lifetime},{fields(job)}}}\n')
            processes = workers.replace("TICKS", str(second)) + f",{{{fields(4 * second)}}}"
            file.write(f'{{"type":"snapshot","at":{100 * second},"processes":[{processes}]}}\n')
