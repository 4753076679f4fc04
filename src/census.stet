// Every process that has been seen, and which of them held each number when.
import bytes { Bytes }
import ./packed { Packed, pack }
import ./record { Id, Pid, Reading, Ticks }

pub type Status =
  | running
  | missing(since: Ticks)  // A snapshot left it out. A later one may still list it.
  | exited(at: Ticks)      // It has an exit record, which is final.

// `ppid` is the one that it was first seen with. `last_seen` is the latest time at which a record
// shows that it had its number. `last_listed` is the time of the latest snapshot that listed it, or
// when it started if none has.
pub data Process { name: Text, ppid: Pid, status: Status, last_seen: Ticks, last_listed: Ticks }

Process is Bytes

fn Process.may_have_lasted(self, time: Ticks) -> Bool {
  time <= @last_seen or @status is :running or @status is :missing(since) and time <= since
}

pub type Census {
  pub readonly processes: Map<Id, Process> = Map(),
  // When each holder of a number started, in order.
  starts: Map<Pid, List<Ticks>> = Map(),
}
  claim every _, times in @starts {
    every j in 0..times.size {
      every i in 0..j { times[i] < times[j] }
    }
  }
  claim every id: Id {
    @processes.has(id) == (@starts.get(id.pid) is some(times) and times.has(id.started))
  }
  claim every id, process in @processes { process.last_seen >= id.started }

// The records show that this process had its number at that time.
pub spec fn Census.was_there(self, id: Id, time: Int) -> Bool {
  @processes.get(id) is some(process) and id.started <= time <= process.last_seen
}

// Of those that are known to have taken its number by that time, this one was the last.
pub spec fn Census.is_latest(self, id: Id, time: Int) -> Bool {
  @processes.has(id) and id.started <= time and every other, _ in @processes {
    not (other.pid == id.pid and id.started < other.started <= time)
  }
}

// No record shows that the number had changed hands by then, or that this process had ended.
pub spec fn Census.is_likely(self, id: Id, time: Int) -> Bool {
  @is_latest(id, time) and @processes.get(id) is some(process) and match process.status {
    :running => true
    :missing(since) => time <= max(since, process.last_seen)
    :exited(_) => time <= process.last_seen
  }
}

// It started at that time, and the one who had the number before it was seen then too.
pub spec fn Census.is_tied(self, id: Id, time: Int) -> Bool {
  opaque

  id.started == time and any earlier, process in @processes {
    earlier.pid == id.pid and process.last_seen == time and @is_latest(earlier, time - 1)
  }
}

// The best that can be said of who had a number, while no record shows it.
pub spec fn Census.is_guess(self, holder: Id?, pid: Pid, time: Int) -> Bool {
  opaque

  match holder {
    some(id) => id.pid == pid and id.started < time and @is_likely(id, time)
    none => every id, _ in @processes { not (id.pid == pid and @is_likely(id, time)) }
  }
}

// A right answer to who had a number: one that the records show, or else the best guess. In a tie,
// it isn't the newcomer.
pub spec fn Census.is_holder(self, holder: Id?, pid: Pid, time: Int) -> Bool {
  @is_guess(holder, pid, time)
    or holder is some(id) and id.pid == pid and @was_there(id, time) and not @is_tied(id, time)
}

// What the records showed before, they still show, and a guess may be stale only if it's about
// the number of `changed`, at a time since that one started.
pub spec fn Census.keeps_answers(self, before: Census, changed: Id?) -> Bool {
  every time: Int {
    keeps_sightings = every id: Id { not before.was_there(id, time) or @was_there(id, time) }
    keeps_sightings and every pid: Pid {
      every holder: Id? {
        is_affected = changed is some(id) and id.pid == pid and id.started <= time
        if not is_affected and before.is_guess(holder, pid, time) { @is_guess(holder, pid, time) }
      }
    }
  }
}

pub fn Census.new() -> Census { Census {} }

// Adds or updates a process. Returns true if it's new, or its status has changed.
pub fn Census.enter(edit self, reading: Reading, status: Status, at: Ticks) -> Bool {
  require status is not :missing(_)
  spec id = reading.id()
  spec before = (old @processes).get(id)
  claim every other: Id {
    other == id or @processes.get(other) == (old @processes).get(other)
  }

  claim @processes.get(id) is some(process) and match before {
    none => process.ppid == reading.ppid
      and process.status == status
      and process.last_seen == max(id.started, at)
    some(known) if known.status is :exited(_) => process
      == Process { ..known, last_listed: process.last_listed }
    some(known) => process.ppid == known.ppid
      and process.status == status
      and process.last_seen == max(known.last_seen, at)
  }

  claim @processes.get(id)?.last_listed
    == if status is :running { at } else { before?.last_listed else id.started }

  claim result == (@processes.get(id)?.status != before?.status)

  claim @keeps_answers(old self, if result { id } else { none })
  claim every other: Id {
    if @is_tied(other, other.started) and not (old self).is_tied(other, other.started) {
      other.pid == id.pid and id.started < other.started and other.started == at
    }
  }

  if edit @processes.get(reading.id()) is some(known) {
    if status is :running { known.last_listed = at }

    // A snapshot can list a zombie, or be written just after an exit that it didn't see.
    if known.status is :exited(_) { return false }
    known.name = reading.name
    known.last_seen = max(known.last_seen, at)
    return replace(edit known.status, status) != status
  }

  @processes[reading.id()] = Process {
    name: reading.name,
    ppid: reading.ppid,
    status,
    last_seen: max(reading.started, at),
    last_listed: if status is :running { at } else { reading.started },
  }

  edit starts = @starts.get_or_insert(reading.pid, [])
  starts.insert(starts.partition_point(start => start < reading.started), reading.started)
  true
}

pub fn Census.is_running(self, id: Id) -> Bool { @processes[id].status is :running }

pub fn Census.mark_missing(edit self, id: Id, since: Ticks) {
  require @is_running(id)
  claim every other: Id {
    @processes.get(other)
      == if other == id {
        Process { ..(old @processes)[id], status: :missing(since) }
      } else {
        (old @processes).get(other)
      }
  }

  claim @keeps_answers(old self, id)
  claim every other: Id {
    if @is_tied(other, other.started) { (old self).is_tied(other, other.started) }
  }

  @processes[id].status = :missing(since)
}

// Returns the process that had this number at that time, as far as is known yet.
pub fn Census.holder(self, pid: Pid, time: Ticks) -> Id? {
  claim @is_holder(result, pid, time)

  starts = try @starts.get(pid)
  count = starts.partition_point(start => start <= time)
  if count == 0 { return none }
  id = Id { pid, started: starts[count - 1] }

  // If the number changed hands in that very tick, the newcomer mustn't get the other's children.
  if id.started == time and count > 1 {
    earlier = Id { pid, started: starts[count - 2] }
    if @processes[earlier].last_seen >= time { return earlier }
  }

  if @processes[id].may_have_lasted(time) { id } else { none }
}

pub type PackedCensus {
  processes: Packed<Map<Id, Process>>,
  starts: Packed<Map<Pid, List<Ticks>>>,
  pub readonly original: ProofOnly<Census>,
}
  claim identical(@processes.original, @original.processes)
  claim identical(@starts.original, @original.starts)

pub fn Census.pack(self) -> PackedCensus {
  claim identical(result.original, self)

  PackedCensus { processes: pack(@processes), starts: pack(@starts), original: proof_only(self) }
}

pub fn PackedCensus.unpack(self) -> Census {
  claim result.processes == @original.processes
  claim every id: Id {
    every time: Int { result.is_tied(id, time) == @original.is_tied(id, time) }
  }

  claim result.keeps_answers(@original, none)

  Census { processes: @processes.unpack(), starts: @starts.unpack() }
}
