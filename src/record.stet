// The records in a monitored file. Each is one line of JSON.
import bytes { Bytes }
import json { Json }

pub type Pid = Int where it >= 0

// Processor time and the clock are both measured in ticks, so a process that keeps one processor
// busy gains a tick for each tick of the clock.
pub type Ticks = Int where it >= 0

// Process numbers are reused, so it takes the starting time as well to tell which process is meant.
pub data Id { pid: Pid, started: Ticks }

// One process as a snapshot saw it. `ticks` is all the processor time that it has used itself.
pub data Reading { pid: Pid, started: Ticks, ppid: Pid, ticks: Ticks, name: Text }

pub data Snapshot { at: Ticks, processes: List<Reading> }
  where has_distinct_pids(processes), "a pid is listed twice"

pub data Exit { at: Ticks, pid: Pid, started: Ticks, ppid: Pid, ticks: Ticks, name: Text }
  where started <= at, "a process can't exit before it starts"

pub type Record = snapshot(Snapshot) | exit(Exit)

pub Record is Json { tag = :member("type") }

// The timeline packs these.
pub Id is Bytes
pub Snapshot is Bytes
pub Exit is Bytes

fn has_distinct_pids(readings: [Reading]) -> Bool {
  claim result == readings.all_distinct(reading => reading.pid)

  Set.of(readings.map(reading => reading.pid)).size == readings.size
}

pub fn Reading.id(self) -> Id { Id { pid: @pid, started: @started } }

pub fn Exit.last_reading(self) -> Reading {
  Reading { pid: @pid, started: @started, ppid: @ppid, ticks: @ticks, name: @name }
}

pub fn parse(line: [u8]) -> Record { json.decode<Record>(line) }
