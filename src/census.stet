// Every process that has been seen, and which of them held each number when.
import ./record { Id, Pid, Reading, Ticks }

pub type Status =
  | running
  | missing(since: Ticks)  // A snapshot left it out. A later one may still list it.
  | exited(at: Ticks)      // It has an exit record, which is final.

// `ppid` is the one that it was first seen with. `last_seen` is the latest time at which a record
// shows that it had its number.
pub data Process { name: Text, ppid: Pid, status: Status, last_seen: Ticks }

fn Process.may_have_lasted(self, time: Ticks) -> Bool {
  time <= @last_seen or @status is :running or @status is :missing(since) and time <= since
}

pub type Census {
  pub readonly processes: Map<Id, Process> = Map(),
  // When each holder of a number started, in order.
  starts: Map<Pid, List<Ticks>> = Map(),
}
  claim every _, times in @starts { times.is_sorted() }

pub fn Census.new() -> Census { Census {} }

// Adds or updates a process. Returns true if it's new, or its status has changed.
pub fn Census.enter(edit self, reading: Reading, status: Status, at: Ticks) -> Bool {
  if edit @processes.get(reading.id()) is some(known) {
    // A snapshot can list a zombie, or be written just after an exit that it didn't see.
    if known.status is :exited(_) { return false }
    known.name = reading.name
    known.last_seen = max(known.last_seen, at)
    return replace(edit known.status, status) != status
  }

  @processes[reading.id()] = Process {
    name: reading.name,
    ppid: reading.ppid,
    status,
    last_seen: max(reading.started, at),
  }

  edit starts = @starts.get_or_insert(reading.pid, [])
  starts.insert(starts.partition_point(start => start < reading.started), reading.started)
  true
}

pub fn Census.is_running(self, id: Id) -> Bool { @processes[id].status is :running }

pub fn Census.mark_missing(edit self, id: Id, since: Ticks) {
  require @is_running(id)

  @processes[id].status = :missing(since)
}

// Returns the process that had this number at that time, as far as is known yet.
pub fn Census.holder(self, pid: Pid, time: Ticks) -> Id? {
  claim if result is some(id) { id.pid == pid and id.started <= time }

  starts = try @starts.get(pid)
  count = starts.partition_point(start => start <= time)
  if count == 0 { return none }
  id = Id { pid, started: starts[count - 1] }

  // If the number changed hands in that very tick, the newcomer mustn't get the other's children.
  if id.started == time and count > 1 {
    earlier = Id { pid, started: starts[count - 2] }
    if @processes[earlier].last_seen >= time { return earlier }
  }

  if @processes[id].may_have_lasted(time) { id } else { none }
}
