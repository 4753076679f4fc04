// Rebuilds the family tree from records, and charges each reading to the ledger.
part packed_monitor, placement, reports

import ./census { Census, PackedCensus, Process, Status }
import ./history { Gains, has_same_use, history_size }
import ./ledger { Ledger, PackedLedger, Timing, due }
import ./parents
import ./record { Exit, Id, Pid, Reading, Record, Snapshot, Ticks }
import ./tally { Use }
import ./waitlist { Waitlist }

// The times of the first snapshot and of the latest.
pub data SnapshotTimes { first: Ticks, latest: Ticks }

pub data StaleSnapshot { latest: Ticks }

pub type Monitor {
  pub readonly census: Census = Census.new(),
  pub readonly ledger: Ledger = Ledger.new(),
  pub readonly times: SnapshotTimes? = none,
  pub readonly running: Set<Id> = Set(),
  // The processes whose end was reported in the latest interval.
  pub readonly just_ended: Set<Id> = Set(),
  // Exits wait for the snapshot that ends their interval, so that all the numbers change together.
  pub readonly pending_exits: List<Exit> = [],
  // The processes whose parents are guesses, to be made again when there's news of that number.
  awaiting_parent: Waitlist = Waitlist.new(),
  // The processes whose parents are to be looked for at the end of the snapshot.
  unplaced: List<Id> = [],
  // Parents that started in a tick when, as a late record has just shown, another had the number.
  contested: Set<Id> = Set(),
}
  // A process's parent has the number that it first gave as its `ppid`, and isn't younger than it.
  // So a process that takes a number gets none of the children that were there before it.
  claim every child, parent in @ledger.parents.links {
    @census.processes.get(child)?.ppid == parent.pid
      and @census.processes.has(parent)
      and parent.pid != child.pid
      and parent.started <= child.started
  }

  // A process has no ticks, in all or in any interval, until it has a record of its own.
  claim every id: Id {
    @census.processes.has(id)
      or @ledger.lifetime.use_of(id).own == 0
        and @ledger.open.of(id) == 0
        and every interval in @ledger.history { interval.gains.of(id) == 0 }
  }

  // No parent that might be wrong is forgotten.
  claim every child, _ in @census.processes { @is_placed(child) or @unplaced.has(child) }

// This holds between one record and the next, whether or not the ticks have been added up.
pub spec fn Monitor.is_consistent(self) -> Bool {
  @has_right_parents()
    and (@times is not none or @ledger.history.is_empty())
    and every id: Id { @ledger.open.of(id) == 0 }
    and every id: Id { @running.has(id) == @is_running(id) }
}

spec fn Monitor.is_running(self, id: Id) -> Bool { @census.processes.get(id)?.status == :running }

pub fn Monitor.new() -> Monitor {
  claim result.is_consistent() and result.ledger.adds_up() and result.census.processes.is_empty()
  claim result.times is none and result.pending_exits.is_empty()

  Monitor {}
}

// Whether any record of this process has been counted.
pub fn Monitor.has_seen(self, id: Id) -> Bool { @census.processes.has(id) }

pub fn Monitor.name(self, id: Id) -> Str { @census.processes[id].name }

pub fn Monitor.parent(self, id: Id) -> Id? { @ledger.parents.get(id) }

// What a process and its descendants used in the latest interval, which is nothing before the
// first.
pub fn Monitor.current_use(self, id: Id) -> Use {
  if @ledger.history.is_empty() { Use {} } else { @ledger.use_in(@ledger.history.size - 1, id) }
}

// Fails unless this snapshot is later than all that have been counted.
pub fn Monitor.check_order(self, snapshot: Snapshot) {
  if @times is some(times) and snapshot.at <= times.latest {
    fail StaleSnapshot { latest: times.latest }
  }
}

pub fn Monitor.apply(edit self, take entry: Record) {
  proved require @is_consistent()
  claim @is_consistent()
  claim fails
    == (entry is :snapshot(snapshot) and old @times is some(times) and snapshot.at <= times.latest)
  claim if fails { identical(self, old self) }
  claim if succeeds { @has_taken(old self, old entry) }
  claim terminates

  match entry {
    :exit(exit) => @pending_exits.push(exit)
    :snapshot(snapshot) => {
      @check_order(snapshot)
      @advance(snapshot)
    }
  }
}

// Brings the descendants' ticks and the totals up to date. It takes a step for each ancestor of
// those that were charged, so call it before the numbers are read, and not after every record.
pub fn Monitor.add_up(edit self) {
  proved require @is_consistent()
  claim @is_consistent() and @ledger.adds_up()
  claim @ledger.has_same_use(old @ledger) and identical(@ledger.parents, old @ledger.parents)
  claim identical(self, Monitor { ..old self, ledger: @ledger })

  @ledger.add_up()
}

fn Monitor.advance(edit self, snapshot: Snapshot) {
  proved require @is_consistent()
  claim @is_consistent()
  claim @pending_exits.is_empty() and @has_added_interval(old self, snapshot.at)
  claim every id: Id {
    told = report(old @pending_exits, snapshot.processes, id)
    @has_counted(old self, id, told, snapshot.at, @latest_gains())
      and @has_noted(old self, id, told, snapshot.at, :missing(snapshot.at))
  }

  @just_ended.clear()
  @take_readings(snapshot)
  @update_running(snapshot)

  // Parents are looked for last, because a child's record often comes before its parent's.
  @reconsider_contested()
  @place_all()
  @retry_refused()

  if @times is some(times) { @ledger.close_interval(snapshot.at - times.latest) }
  @times = SnapshotTimes { first: @times?.first else snapshot.at, latest: snapshot.at }
}

fn Monitor.take_readings(edit self, snapshot: Snapshot) {
  proved require every id: Id { @ledger.open.of(id) == 0 }
  claim @pending_exits.is_empty() and identical(@ledger.history, old @ledger.history)
  claim every id: Id {
    told = report(old @pending_exits, snapshot.processes, id)
    @has_counted(old self, id, told, snapshot.at, @ledger.open)
      and @has_noted(old self, id, told, snapshot.at, :running)
  }

  exits = replace(edit @pending_exits, [])
  for done, exit in exits {
    invariant identical(@ledger.history, old @ledger.history)
    invariant every id: Id {
      told = report(exits[..done], [], id)
      @has_counted(old self, id, told, snapshot.at, @ledger.open)
        and @has_noted(old self, id, told, snapshot.at, :running)
    }

    @take_reading(exit.last_reading(), :exited(exit.at), exit.at)
  }

  for done, reading in snapshot.processes {
    invariant identical(@ledger.history, old @ledger.history)
    invariant every id: Id {
      told = report(exits, snapshot.processes[..done], id)
      @has_counted(old self, id, told, snapshot.at, @ledger.open)
        and @has_noted(old self, id, told, snapshot.at, :running)
    }

    prove not is_listed(snapshot.processes[..done], reading.id())
    @take_reading(reading, :running, snapshot.at)
  }
}

fn Monitor.take_reading(edit self, reading: Reading, status: Status, at: Ticks) {
  require status is not :missing(_)

  id = reading.id()
  last_listed = @census.processes.get(id)?.last_listed
  if last_listed is none { @unplaced.push(id) }
  if @census.enter(reading, status, at) {
    @awaiting_parent.release(id, edit @unplaced)
    if status is :exited(_) { @just_ended.add(id) }
  }

  newcomer = Id { pid: id.pid, started: at }
  if id.started < at and @ledger.parents.ever_parents.has(newcomer) { @contested.add(newcomer) }

  // The reading has only put in doubt the parents that are now due to be looked for.
  prove every child: Id {
    if (old self).is_placed(child) { @is_placed(child) or @unplaced.has(child) }
  }

  @ledger.record_reading(id, reading.ticks, timing_of(@times, id, last_listed, status, at))
}

// When the ticks that a reading adds were used. `last_listed` is none for a process's first.
fn timing_of(
  file: SnapshotTimes?,
  id: Id,
  last_listed: Ticks?,
  status: Status,
  at: Ticks,
) -> Timing {
  times = file else return :unknown

  // There's no telling when a process that's older than the file used its first reading's ticks.
  if last_listed is none and id.started < times.first { return :unknown }

  since = last_listed else id.started
  if status is :exited(_) or since >= times.latest { return :current }
  :spread(length: at - times.latest, span: at - since)
}

fn Monitor.update_running(edit self, snapshot: Snapshot) {
  proved require every id: Id {
    if @is_running(id) { @running.has(id) or is_listed(snapshot.processes, id) }
  }

  claim identical(@ledger, old @ledger)
  claim every id: Id { @running.has(id) == @is_running(id) }
  claim every id: Id {
    known = (old @census).processes.get(id)
    @census.processes.get(id)
      == if is_listed(snapshot.processes, id) {
        known
      } else {
        unmentioned(known, :missing(snapshot.at))
      }
  }

  var listed = Set.of(snapshot.processes.map(reading => reading.id()))
  listed.retain(id => @census.is_running(id))
  prove every id: Id {
    listed.has(id) == (is_listed(snapshot.processes, id) and @is_running(id))
  }

  were_running = replace(edit @running, Set())
  for id in were_running {
    invariant every other: Id {
      known = (old @census).processes.get(other)
      is_spared = listed.has(other) or _rest.has(other)
      @census.processes.get(other)
        == if is_spared { known } else { unmentioned(known, :missing(snapshot.at)) }
    }

    if not listed.has(id) and @census.is_running(id) { @mark_missing(id, snapshot.at) }
  }

  @running = listed
}

fn Monitor.mark_missing(edit self, id: Id, since: Ticks) {
  @census.mark_missing(id, since)
  @awaiting_parent.release(id, edit @unplaced)
  @just_ended.add(id)
}
