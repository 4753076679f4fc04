// Short ways for tests to write records.
import json
import ./record { Exit, Id, Pid, Reading, Record, Snapshot, Ticks }

pub fn born(pid: Pid, started: Ticks) -> Id { Id { pid, started } }

// What stays the same from one reading of a process to the next.
pub data Sample { id: Id, ppid: Pid, name: Text }

pub fn sample(name: Str, pid: Pid, started: Ticks, ppid: Pid) -> Sample {
  Sample { id: Id { pid, started }, ppid, name }
}

pub const init = sample("init", 1, started: 0, ppid: 0)
pub const make = sample("make", 10, started: 5, ppid: 1)
pub const linker = sample("ld", 11, started: 8, ppid: 10)
pub const editor = sample("editor", 20, started: 9, ppid: 1)

pub fn snapshot(at: Ticks, listed: [(Sample, Ticks)]) -> Record {
  processes = listed.map(((one, ticks)) => {
    Reading { pid: one.id.pid, started: one.id.started, ppid: one.ppid, ticks, name: one.name }
  })

  :snapshot(Snapshot { at, processes })
}

pub fn exit(at: Ticks, one: Sample, ticks: Ticks) -> Record {
  :exit(Exit {
    at,
    pid: one.id.pid,
    started: one.id.started,
    ppid: one.ppid,
    ticks,
    name: one.name,
  })
}

// A build, with helpers that no snapshot lists.
pub const busy_build: List<Record> = [
  snapshot(100, [(init, 0), (editor, 900), (make, 0), (linker, 0)]),
  exit(250, sample("cc", 30, started: 110, ppid: 10), 140),
  exit(260, sample("as", 31, started: 240, ppid: 10), 20),
  snapshot(300, [(init, 0), (editor, 921), (make, 2), (linker, 100)]),
]

// One snapshot, in which process n is named <n>, and is the child of `ppids[n - 1]`.
pub fn numbered_family(ppids: [Pid]) -> List<Record> {
  family = List.filled_by(ppids.size, i => sample("<{i + 1}>", i + 1, started: i, ppid: ppids[i]))
  [snapshot(1000, family.map(one => (one, 0)))]
}

pub const cron = sample("cron", 5, started: 1, ppid: 1)
pub const job = sample("job", 9, started: 150, ppid: 5)
pub const later_editor = sample("editor", 9, started: 500, ppid: 1)

// A slowdown that's over. The job's number has gone to an editor since.
pub const slowdown: List<Record> = [
  snapshot(100, [(init, 0), (cron, 0)]),
  snapshot(200, [(init, 0), (cron, 0), (job, 10)]),
  exit(280, sample("gzip", 10, started: 210, ppid: 9), 300),
  snapshot(300, [(init, 0), (cron, 0), (job, 30)]),
  exit(350, job, 40),
  snapshot(400, [(init, 0), (cron, 0)]),
  snapshot(600, [(init, 0), (cron, 0), (later_editor, 400)]),
]

pub const sshd = sample("sshd", 6, started: 1, ppid: 1)
pub const bash = sample("bash", 7, started: 2, ppid: 6)
pub const db = sample("db", 8, started: 3, ppid: 1)
pub const logger = sample("logger", 9, started: 4, ppid: 8)

pub fn server_at(
  at: Ticks,
  bash_ticks: Ticks = 0,
  db_ticks: Ticks = 0,
  logger_ticks: Ticks = 40,
) -> Record {
  snapshot(at, [
    (init, 0),
    (cron, 0),
    (sshd, 70),
    (bash, bash_ticks),
    (db, db_ticks),
    (logger, logger_ticks),
  ])
}

// Most of its processes are idle in each interval.
pub const quiet_server: List<Record> = [
  server_at(100),
  server_at(200, db_ticks: 50),
  exit(250, sample("stat", 20, started: 240, ppid: 5), 0),
  server_at(300, bash_ticks: 30, db_ticks: 50),
  server_at(400, bash_ticks: 30, db_ticks: 70),
]

pub const zed = sample("Zed", 2, started: 1, ppid: 1)
pub const alpha = sample("alpha", 3, started: 1, ppid: 1)
pub const beta = sample("Beta", 4, started: 1, ppid: 1)

// Init's children are in one order by number, another by name and a third by use.
pub const siblings: List<Record> = [
  snapshot(100, [(init, 0), (zed, 0), (alpha, 0), (beta, 0)]),
  snapshot(200, [(init, 0), (zed, 20), (alpha, 10), (beta, 30)]),
]

pub fn lines(records: [Record]) -> List<List<u8>> {
  records.map(entry => json.encode(entry).into_bytes())
}
