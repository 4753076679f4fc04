// Rebuilds the family tree from records, and charges each reading to the ledger.
import ./census { Census, Status }
import ./ledger { Ledger }
import ./record { Exit, Id, Pid, Reading, Record, Snapshot, Ticks }
import ./tally { Use }

// The times of the first snapshot and of the latest.
pub data Span { first: Ticks, latest: Ticks }

pub data StaleSnapshot { latest: Ticks }

pub type Monitor {
  pub readonly census: Census = Census.new(),
  pub readonly ledger: Ledger = Ledger.new(),
  pub readonly span: Span? = none,
  pub readonly running: Set<Id> = Set(),
  // The processes whose end was reported in the latest interval.
  pub readonly just_ended: Set<Id> = Set(),
  // Exits wait for the snapshot that ends their interval, so that all the numbers change together.
  pub readonly pending_exits: List<Exit> = [],
  // The processes whose real parent may yet turn up, by that parent's number.
  awaiting_parent: Map<Pid, List<Id>> = Map(),
  // The processes whose parents are to be looked for at the end of the snapshot.
  unplaced: List<Id> = [],
  // Parents that started in a tick when, as a late record has just shown, another had the number.
  contested: Set<Id> = Set(),
}

pub fn Monitor.new() -> Monitor { Monitor {} }

pub fn Monitor.name(self, id: Id) -> Str { @census.processes[id].name }

pub fn Monitor.parent(self, id: Id) -> Id? { @ledger.parents.get(id) }

// What a process and its descendants used in the latest interval, which is nothing before the
// first.
pub fn Monitor.current_use(self, id: Id) -> Use {
  if @ledger.history.last() is some(latest) { latest.tally.use_of(id) } else { Use {} }
}

pub fn Monitor.apply(edit self, take entry: Record) {
  claim fails
    == (entry is :snapshot(snapshot) and old @span is some(span) and snapshot.at <= span.latest)
  claim if fails { identical(self, old self) }
  claim terminates

  match entry {
    :exit(exit) => @pending_exits.push(exit)
    :snapshot(snapshot) => {
      if @span is some(span) and snapshot.at <= span.latest {
        fail StaleSnapshot { latest: span.latest }
      }

      @advance(snapshot)
    }
  }
}

fn Monitor.advance(edit self, snapshot: Snapshot) {
  @just_ended.clear()
  for exit in replace(edit @pending_exits, []) {
    @take_reading(exit.last_reading(), :exited(exit.at), exit.at)
  }

  for reading in snapshot.processes { @take_reading(reading, :running, snapshot.at) }
  @update_running(snapshot)

  // Parents are looked for last, because a child's record often comes before its parent's.
  @reconsider_contested()
  @place_all()

  if @span is some(span) { @ledger.close_interval(snapshot.at - span.latest) }
  @span = Span { first: @span?.first else snapshot.at, latest: snapshot.at }
}

fn Monitor.take_reading(edit self, reading: Reading, status: Status, at: Ticks) {
  id = reading.id()
  is_new = not @census.processes.has(id)
  if is_new { @unplaced.push(id) }
  if @census.enter(reading, status, at) {
    @reconsider_children(id.pid)
    if status is :exited(_) { @just_ended.add(id) }
  }

  newcomer = Id { pid: id.pid, started: at }
  if id.started < at and @ledger.parents.ever_parents.has(newcomer) { @contested.add(newcomer) }

  // There's no telling when a process that's older than the file used its first reading's ticks.
  is_current = @span is some(span) and (not is_new or id.started >= span.first)
  @ledger.count(id, reading.ticks, is_current)
}

fn Monitor.update_running(edit self, snapshot: Snapshot) {
  var listed = Set.of(snapshot.processes.map(reading => reading.id()))
  listed.retain(id => @census.is_running(id))
  for id in replace(edit @running, Set()) {
    if not listed.has(id) and @census.is_running(id) {
      @census.mark_missing(id, snapshot.at)
      @reconsider_children(id.pid)
      @just_ended.add(id)
    }
  }

  @running = listed
}

// There's news of who held this number, so the guesses that rest on it have to be made again.
fn Monitor.reconsider_children(edit self, pid: Pid) {
  if @awaiting_parent.swap_remove(pid) is some(children) { @unplaced.append(children) }
}

// This is too rare to be worth keeping a list of each process's children.
fn Monitor.reconsider_contested(edit self) {
  if @contested.is_empty() { return }
  for child, parent in @ledger.parents.links {
    if @contested.has(parent) { @unplaced.push(child) }
  }

  @contested.clear()
}

// A circle may come of a wrong guess that's corrected later, so a process that would close one is
// tried again after the others, and at each snapshot.
fn Monitor.place_all(edit self) {
  for _ in 0..2 {
    var refused = List<Id>()
    for id in copy @unplaced {
      if not @place(id) { refused.push(id) }
    }

    @unplaced = refused
  }
}

// Returns false, and leaves the child as a root, if it would be its own ancestor.
fn Monitor.place(edit self, child: Id) -> Bool {
  ppid = @census.processes[child].ppid
  parent = @census.holder(ppid, child.started)
  if parent is some(id) and @ledger.parents.is_in_branch(id, child) {
    @ledger.set_parent(child, none)
    return false
  }

  @ledger.set_parent(child, parent)

  // A parent that hasn't been seen since the child started is only a guess, even if it seems to be
  // running. It may have ended in time for its number to be reused.
  is_certain = parent is some(id) and @census.processes[id].last_seen >= child.started
  if not is_certain { @awaiting_parent.get_or_insert(ppid, []).push(child) }
  true
}
