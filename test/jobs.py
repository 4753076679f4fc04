"""The file of a machine with 299 busy workers, and a job that's replaced four times a second."""
from costs import travel
from driver import loaded
from files import exit_record, process, write_busy_machine


def write_jobs(snapshots, generations_back=None, ticks=3):
    """`generations_back` gives how many jobs earlier each one's parent is. Without it, that's pid 1."""
    steps = [generations_back(job) if generations_back else job + 1 for job in range(4 * snapshots)]
    lifetime = 25 * (max(steps) if generations_back else 1)  # A job lasts until its children have started.

    def reading(job):
        ppid = 1000 + job - steps[job] if steps[job] <= job else 1
        return process(1000 + job, ppid, ticks, started=25 * job, name="job")

    def interval(second):
        ended = range(max(4 * second - 4, 0), 4 * second)
        exits = [exit_record(25 * job + lifetime, reading(job)) for job in ended]
        return exits, 100 * second, second, [reading(4 * second)]

    write_busy_machine([0] * 299, map(interval, range(snapshots)))


def loading_seconds(name, snapshots, generations_back=None, ticks=3, first_keys=""):
    """Returns the processor time to load such a file, once its figures and the memory have been checked."""
    write_jobs(snapshots, generations_back, ticks)
    share = f" {299 + 4 * ticks}.0 "
    back = [1, 2, 62, 122, 182]
    numbers = [*(snapshots - steps for steps in back), 2, 63, 124, 184, 185, None, snapshots - 1]
    stops = [(key, number, share) for key, number in zip("[[{{{bbb}]n[", numbers)]
    with loaded(name, "All 300 running", share, first_keys=first_keys) as famtop:
        loading, _ = travel(famtop, snapshots, stops)
    return loading
