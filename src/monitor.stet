// Rebuilds the family tree from records, and charges each reading to the ledger.
import ./census { Census, Process, Status }
import ./ledger { Ledger, has_same_use, history_size }
import ./parents
import ./record { Exit, Id, Pid, Reading, Record, Snapshot, Ticks }
import ./reports { Report, is_listed, report }
import ./tally { Tally, Use }

// The times of the first snapshot and of the latest.
pub data Span { first: Ticks, latest: Ticks }

pub data StaleSnapshot { latest: Ticks }

pub type Monitor {
  pub readonly census: Census = Census.new(),
  pub readonly ledger: Ledger = Ledger.new(),
  pub readonly span: Span? = none,
  pub readonly running: Set<Id> = Set(),
  // The processes whose end was reported in the latest interval.
  pub readonly just_ended: Set<Id> = Set(),
  // Exits wait for the snapshot that ends their interval, so that all the numbers change together.
  pub readonly pending_exits: List<Exit> = [],
  // The processes whose real parent may yet turn up, by that parent's number.
  awaiting_parent: Map<Pid, List<Id>> = Map(),
  // The processes whose parents are to be looked for at the end of the snapshot.
  unplaced: List<Id> = [],
  // Parents that started in a tick when, as a late record has just shown, another had the number.
  contested: Set<Id> = Set(),
}
  // A process's parent has the number that it first gave as its `ppid`, and isn't younger than it.
  // So a process that takes a number gets none of the children that were there before it.
  claim every child, parent in @ledger.parents.links {
    @census.processes.get(child)?.ppid == parent.pid
      and @census.processes.has(parent)
      and parent.started <= child.started
  }

  // A process has no ticks, in all or in any interval, until it has a record of its own.
  claim every id: Id {
    @census.processes.has(id)
      or @ledger.lifetime.use_of(id).own == 0
        and @ledger.open.use_of(id).own == 0
        and every interval in @ledger.history { interval.tally.use_of(id).own == 0 }
  }

  // No parent that might be wrong is forgotten.
  claim every child, _ in @census.processes { @is_placed(child) or @unplaced.has(child) }

// Its parent is certain, or else is a guess that will be made again if there's news.
spec fn Monitor.is_placed(self, child: Id) -> Bool {
  process = @census.processes.get(child) else return false
  parent = @ledger.parents.get(child)
  is_certain = parent is some(id)
    and @census.was_there(id, child.started)
    and (not @census.is_tied(id, child.started) or @contested.has(id))
  is_certain
    or @census.is_guess(parent, process.ppid, child.started)
      and @awaiting_parent.get(process.ppid) is some(children)
      and children.has(child)
}

// It's a root, because whoever held its `ppid` is itself or one of its descendants.
spec fn Monitor.would_close_circle(self, child: Id) -> Bool {
  process = @census.processes.get(child) else return false
  @ledger.parents.get(child) is none and any id: Id {
    @census.is_holder(id, process.ppid, child.started) and @ledger.parents.descends(id, child)
  }
}

// Each process's parent is whoever held its `ppid` when it started, as far as the records show.
spec fn Monitor.has_right_parents(self) -> Bool {
  every child, process in @census.processes {
    @census.is_holder(@ledger.parents.get(child), process.ppid, child.started)
      or @would_close_circle(child)
  }
}

// A process's total is the highest of its readings, and `interval` has what that has grown by. The
// first reading of one that's older than the file, and all up to the first snapshot, are in none.
spec fn Monitor.has_counted(self, before: Monitor, id: Id, told: Report?, interval: Tally) -> Bool {
  counted = before.ledger.lifetime.use_of(id).own
  total = if told is some(found) { max(counted, found.highest_ticks) } else { counted }
  baseline = match before.span {
    none => total
    some(span) if id.started < span.first and not before.census.processes.has(id) =>
      told?.first_ticks else 0
    some(_) => counted
  }

  @ledger.lifetime.use_of(id).own == total and interval.use_of(id).own == total - baseline
}

// What's known of a process comes from its own records. It keeps its first `ppid`, and an exit is
// final. One that was running and has no record now has the status `unlisted`.
spec fn Monitor.has_noted(
  self,
  before: Monitor,
  id: Id,
  told: Report?,
  at: Ticks,
  unlisted: Status,
) -> Bool {
  known = before.census.processes.get(id)
  now = @census.processes.get(id)
  if known is some(was) and was.status is :exited(_) { return now == known }
  found = told
    else return now
      == if known is some(was) and was.status is :running {
        Process { ..was, status: unlisted }
      } else {
        known
      }

  now is some(process)
    and process.ppid == (known?.ppid else found.first_ppid)
    and process.last_seen == max(known?.last_seen else id.started, found.exited else at)
    and process.status == if found.exited is some(time) { Status.exited(time) } else { :running }
}

// The latest interval runs from the snapshot before to the one at `at`. The earlier ones are as
// they were, but that a full history has lost its oldest.
spec fn Monitor.has_added_interval(self, before: Monitor, at: Ticks) -> Bool {
  history = @ledger.history
  span = before.span else return @span == Span { first: at, latest: at }
    and has_same_use(history, before.ledger.history)
  @span == Span { first: span.first, latest: at }
    and history.last() is some(latest)
    and latest.length == at - span.latest
    and has_same_use(
      history[..history.size - 1],
      before.ledger.history.last_items(history_size - 1),
    )
}

// An exit changes nothing yet, and is kept for the next snapshot. That counts the exits and its own
// readings, in the interval that it ends.
pub spec fn Monitor.has_taken(self, before: Monitor, entry: Record) -> Bool {
  match entry {
    :exit(exit) => @pending_exits == before.pending_exits + [exit]
      and identical(self, Monitor { ..before, pending_exits: @pending_exits })
    :snapshot(snapshot) => @pending_exits.is_empty()
      and @has_added_interval(before, snapshot.at)
      and every id: Id {
        told = report(before.pending_exits, snapshot.processes, id)
        @has_counted(before, id, told, @latest_tally())
          and @has_noted(before, id, told, snapshot.at, :missing(snapshot.at))
      }
  }
}

// This holds between one record and the next.
pub spec fn Monitor.is_settled(self) -> Bool {
  @has_right_parents()
    and (@span is not none or @ledger.history.is_empty())
    and every id: Id { @ledger.open.use_of(id).own == 0 }
    and every id: Id { @running.has(id) == @is_running(id) }
}

spec fn Monitor.is_running(self, id: Id) -> Bool { @census.processes.get(id)?.status == :running }

pub fn Monitor.new() -> Monitor {
  claim result.is_settled() and result.census.processes.is_empty()

  Monitor {}
}

// The latest interval's ticks. Before there's an interval, this is an empty tally.
spec fn Monitor.latest_tally(self) -> Tally { @ledger.history.last()?.tally else @ledger.open }

pub fn Monitor.name(self, id: Id) -> Str { @census.processes[id].name }

pub fn Monitor.parent(self, id: Id) -> Id? { @ledger.parents.get(id) }

// What a process and its descendants used in the latest interval, which is nothing before the
// first.
pub fn Monitor.current_use(self, id: Id) -> Use {
  if @ledger.history.last() is some(latest) { latest.tally.use_of(id) } else { Use {} }
}

pub fn Monitor.apply(edit self, take entry: Record) {
  proved require @is_settled()
  claim @is_settled()
  claim fails
    == (entry is :snapshot(snapshot) and old @span is some(span) and snapshot.at <= span.latest)
  claim if fails { identical(self, old self) }
  claim if succeeds { @has_taken(old self, old entry) }
  claim terminates

  match entry {
    :exit(exit) => @pending_exits.push(exit)
    :snapshot(snapshot) => {
      if @span is some(span) and snapshot.at <= span.latest {
        fail StaleSnapshot { latest: span.latest }
      }

      @advance(snapshot)
    }
  }
}

fn Monitor.advance(edit self, snapshot: Snapshot) {
  proved require @is_settled()
  claim @is_settled()
  claim @pending_exits.is_empty() and @has_added_interval(old self, snapshot.at)
  claim every id: Id {
    told = report(old @pending_exits, snapshot.processes, id)
    @has_counted(old self, id, told, @latest_tally())
      and @has_noted(old self, id, told, snapshot.at, :missing(snapshot.at))
  }

  @just_ended.clear()
  @take_readings(snapshot)
  @update_running(snapshot)

  // Parents are looked for last, because a child's record often comes before its parent's.
  @reconsider_contested()
  @place_all()
  @retry_refused()

  if @span is some(span) { @ledger.close_interval(snapshot.at - span.latest) }
  @span = Span { first: @span?.first else snapshot.at, latest: snapshot.at }
}

fn Monitor.take_readings(edit self, snapshot: Snapshot) {
  proved require every id: Id { @ledger.open.use_of(id).own == 0 }
  claim @pending_exits.is_empty() and identical(@ledger.history, old @ledger.history)
  claim every id: Id {
    told = report(old @pending_exits, snapshot.processes, id)
    @has_counted(old self, id, told, @ledger.open)
      and @has_noted(old self, id, told, snapshot.at, :running)
  }

  exits = replace(edit @pending_exits, [])
  for done, exit in exits {
    invariant identical(@ledger.history, old @ledger.history)
    invariant every id: Id {
      told = report(exits[..done], [], id)
      @has_counted(old self, id, told, @ledger.open)
        and @has_noted(old self, id, told, snapshot.at, :running)
    }

    @take_reading(exit.last_reading(), :exited(exit.at), exit.at)
  }

  for done, reading in snapshot.processes {
    invariant identical(@ledger.history, old @ledger.history)
    invariant every id: Id {
      told = report(exits, snapshot.processes[..done], id)
      @has_counted(old self, id, told, @ledger.open)
        and @has_noted(old self, id, told, snapshot.at, :running)
    }

    @take_reading(reading, :running, snapshot.at)
  }
}

fn Monitor.take_reading(edit self, reading: Reading, status: Status, at: Ticks) {
  require status is not :missing(_)

  id = reading.id()
  is_new = not @census.processes.has(id)
  if is_new { @unplaced.push(id) }
  if @census.enter(reading, status, at) {
    reconsider(edit @awaiting_parent, id.pid, edit @unplaced)
    if status is :exited(_) { @just_ended.add(id) }
  }

  newcomer = Id { pid: id.pid, started: at }
  if id.started < at and @ledger.parents.ever_parents.has(newcomer) { @contested.add(newcomer) }

  // There's no telling when a process that's older than the file used its first reading's ticks.
  is_current = @span is some(span) and (not is_new or id.started >= span.first)
  @ledger.count(id, reading.ticks, is_current)
}

fn Monitor.update_running(edit self, snapshot: Snapshot) {
  proved require every id: Id {
    if @is_running(id) { @running.has(id) or is_listed(snapshot.processes, id) }
  }

  claim identical(@ledger, old @ledger)
  claim every id: Id { @running.has(id) == @is_running(id) }
  claim every id: Id {
    known = (old @census).processes.get(id)
    @census.processes.get(id)
      == if known is some(was)
          and was.status is :running
          and not is_listed(snapshot.processes, id) {
            Process { ..was, status: :missing(snapshot.at) }
          } else {
            known
          }
  }

  var listed = Set.of(snapshot.processes.map(reading => reading.id()))
  listed.retain(id => @census.is_running(id))
  prove every id: Id {
    listed.has(id) == (is_listed(snapshot.processes, id) and @is_running(id))
  }

  were_running = replace(edit @running, Set())
  for id in were_running {
    invariant every other: Id {
      known = (old @census).processes.get(other)
      @census.processes.get(other)
        == if known is some(was)
            and was.status is :running
            and not listed.has(other)
            and not _rest.has(other) {
              Process { ..was, status: :missing(snapshot.at) }
            } else {
              known
            }
    }

    if not listed.has(id) and @census.is_running(id) { @mark_missing(id, snapshot.at) }
  }

  @running = listed
}

fn Monitor.mark_missing(edit self, id: Id, since: Ticks) {
  @census.mark_missing(id, since)
  reconsider(edit @awaiting_parent, id.pid, edit @unplaced)
  @just_ended.add(id)
}

// There's news of who held this number, so the guesses that rest on it have to be made again.
fn reconsider(edit awaiting_parent: Map<Pid, List<Id>>, pid: Pid, edit unplaced: List<Id>) {
  if awaiting_parent.swap_remove(pid) is some(children) { unplaced.append(children) }
}

// This is too rare to be worth keeping a list of each process's children.
fn Monitor.reconsider_contested(edit self) {
  claim @contested.is_empty()

  if @contested.is_empty() { return }
  for child, parent in @ledger.parents.links {
    invariant every id, its_parent in @ledger.parents.links {
      _rest.has(id) or not @contested.has(its_parent) or @unplaced.has(id)
    }

    if @contested.has(parent) { @unplaced.push(child) }
  }

  @contested.clear()
}

// Leaves in `unplaced` those that would be their own ancestors.
fn Monitor.place_all(edit self) {
  claim @ledger.has_same_use(old @ledger)
  claim every child, _ in @census.processes { @is_placed(child) or @parent(child) is none }

  var refused = List<Id>()
  for at, id in copy @unplaced {
    invariant @ledger.has_same_use(old @ledger)
    invariant every child, _ in @census.processes {
      @is_placed(child)
        or refused.has(child) and @parent(child) is none
        or (old @unplaced)[at..].has(child)
    }

    if not @place(id) { refused.push(id) }
  }

  @unplaced = refused
}

// A circle may come of a wrong guess that has since been corrected.
fn Monitor.retry_refused(edit self) {
  proved require every child, _ in @census.processes { @is_placed(child) or @parent(child) is none }
  claim every child, _ in @census.processes { @is_placed(child) or @would_close_circle(child) }
  claim @ledger.has_same_use(old @ledger)

  for at, id in copy @unplaced {
    invariant @ledger.has_same_use(old @ledger)
    invariant every child, _ in @census.processes {
      @is_placed(child)
        or @would_close_circle(child)
        or @parent(child) is none and (old @unplaced)[at..].has(child)
    }

    if @parent(id) is none { _ = @place(id) }
  }
}

// Returns false, and leaves the child as a root, if it would be its own ancestor.
fn Monitor.place(edit self, child: Id) -> Bool {
  proved require @unplaced.has(child)
  claim @ledger.has_same_use(old @ledger)
  claim if result { @is_placed(child) } else { @would_close_circle(child) }
  claim every other: Id { other == child or @parent(other) == (old self).parent(other) }
  claim every other: Id {
    if other != child and (old self).is_placed(other) { @is_placed(other) }
  }

  claim every other: Id {
    if other != child
        and (old self).parent(child) is none
        and (old self).would_close_circle(other) {
      @would_close_circle(other)
    }
  }

  spec before = @ledger.parents
  ppid = @census.processes[child].ppid
  parent = @census.holder(ppid, child.started)
  if parent is some(id) and @ledger.parents.is_in_branch(id, child) {
    @ledger.set_parent(child, none)
    proof parents.stays_in_branch(before, @ledger.parents, id, child)
    prove @census.is_holder(id, ppid, child.started) and @ledger.parents.descends(id, child)
    proof if before.get(child) is none { parents.branches_only_grow(before, @ledger.parents) }
    return false
  }

  @ledger.set_parent(child, parent)
  proof if before.get(child) is none { parents.branches_only_grow(before, @ledger.parents) }

  // A parent that hasn't been seen since the child started is only a guess, even if it seems to be
  // running. It may have ended in time for its number to be reused.
  is_certain = parent is some(id) and @census.processes[id].last_seen >= child.started
  if not is_certain { @awaiting_parent.get_or_insert(ppid, []).push(child) }
  true
}
