// What an interval's records say of each process, and what the monitor has to make of them. Only
// claims use this, and it shares no code with the monitor.
part of monitor

spec data Report {
  first_ppid: Pid,
  first_ticks: Ticks,
  highest_ticks: Ticks,
  // The highest in its exit records, and the time in the first of them.
  exit_ticks: Ticks,
  exited: Ticks?,
  is_listed: Bool,
}

spec fn is_listed(listed: [Reading], id: Id) -> Bool {
  any one in listed { one.pid == id.pid and one.started == id.started }
}

// The exits come first in the file, and then the snapshot's list. It's none if neither has `id`.
spec fn report(exits: [Exit], listed: [Reading], id: Id) -> Report? {
  claim if result is some(found) {
    0 <= found.first_ticks <= found.highest_ticks and 0 <= found.exit_ticks <= found.highest_ticks
  }

  claim if is_listed(listed, id) {
    result is some(found) and found.is_listed
  } else if result is some(found) {
    not found.is_listed and found.exited is not none and found.exit_ticks == found.highest_ticks
  }

  decreases exits.size + listed.size

  if listed.last() is some(one) {
    earlier = report(exits, listed[..listed.size - 1], id)
    if one.pid != id.pid or one.started != id.started { return earlier }
    return extended(earlier, one.ppid, one.ticks, none)
  }

  exit = exits.last() else return none
  earlier = report(exits[..exits.size - 1], [], id)
  if exit.pid != id.pid or exit.started != id.started { return earlier }
  extended(earlier, exit.ppid, exit.ticks, exit.at)
}

spec fn extended(earlier: Report?, ppid: Pid, ticks: Ticks, exited: Ticks?) -> Report {
  Report {
    first_ppid: earlier?.first_ppid else ppid,
    first_ticks: earlier?.first_ticks else ticks,
    highest_ticks: max(earlier?.highest_ticks else 0, ticks),
    exit_ticks: max(earlier?.exit_ticks else 0, if exited is none { 0 } else { ticks }),
    exited: earlier?.exited else exited,
    is_listed: exited is none,
  }
}

// A process's total is the highest of its readings. `interval` has all that its exit added, and its
// part of what the snapshot at `at` added to that. The first reading of one that's older than the
// file, and all up to the first snapshot, are in none.
spec fn Monitor.has_counted(
  self,
  before: Monitor,
  id: Id,
  told: Report?,
  at: Ticks,
  interval: Gains,
) -> Bool {
  known = before.census.processes.get(id)
  counted = before.ledger.lifetime.use_of(id).own
  total = if told is some(found) { max(counted, found.highest_ticks) } else { counted }
  share = match (before.times, told) {
    (some(times), some(found)) => {
      baseline = if id.started < times.first and known is none {
        found.first_ticks
      } else {
        counted
      }

      after_exit = if found.exited is none { baseline } else { max(baseline, found.exit_ticks) }
      since = known?.last_listed else id.started
      after_exit - baseline + due(total - after_exit, at - times.latest, at - since)
    }
    else => 0
  }

  @ledger.lifetime.use_of(id).own == total and interval.of(id) == share
}

// What's known of a process comes from its own records. It keeps its first `ppid`, and an exit is
// final. One that was running and has no record now has the status `unlisted`.
spec fn Monitor.has_noted(
  self,
  before: Monitor,
  id: Id,
  told: Report?,
  at: Ticks,
  unlisted: Status,
) -> Bool {
  known = before.census.processes.get(id)
  now = @census.processes.get(id)
  found = told else return now == unmentioned(known, unlisted)
  last_listed = if found.is_listed { at } else { known?.last_listed else id.started }
  if known is some(was) and was.status is :exited(_) {
    return now == Process { ..was, last_listed }
  }

  now is some(process)
    and process.last_listed == last_listed
    and process.ppid == (known?.ppid else found.first_ppid)
    and process.last_seen == max(known?.last_seen else id.started, found.exited else at)
    and process.status == if found.exited is some(time) { Status.exited(time) } else { :running }
}

spec fn unmentioned(known: Process?, unlisted: Status) -> Process? {
  if known is some(was) and was.status is :running { return Process { ..was, status: unlisted } }
  known
}

// The latest interval runs from the snapshot before to the one at `at`. The earlier ones are as
// they were, but that a full history has lost its oldest.
spec fn Monitor.has_added_interval(self, before: Monitor, at: Ticks) -> Bool {
  history = @ledger.history
  earlier = before.ledger.history
  times = before.times
    else return @times == SnapshotTimes { first: at, latest: at } and history.is_empty()
  @times == SnapshotTimes { first: times.first, latest: at }
    and history.last() is some(latest)
    and latest.length == at - times.latest
    and has_same_use(history[..history.size - 1], earlier.last_items(history_size - 1))
}

// An exit changes nothing yet, and is kept for the next snapshot. That counts the exits and its own
// readings, in the interval that it ends.
pub spec fn Monitor.has_taken(self, before: Monitor, entry: Record) -> Bool {
  match entry {
    :exit(exit) => @pending_exits == before.pending_exits + [exit]
      and identical(self, Monitor { ..before, pending_exits: @pending_exits })
    :snapshot(snapshot) => @pending_exits.is_empty()
      and @has_added_interval(before, snapshot.at)
      and every id: Id {
        told = report(before.pending_exits, snapshot.processes, id)
        @has_counted(before, id, told, snapshot.at, @latest_gains())
          and @has_noted(before, id, told, snapshot.at, :missing(snapshot.at))
      }
  }
}

// The latest interval's ticks. Before there's an interval, there are none.
spec fn Monitor.latest_gains(self) -> Gains { @ledger.history.last()?.gains else @ledger.open }

// Both have the same processes, running or ended alike, and the same ticks for each, in all and in
// each interval. This says nothing of names, parents or exits that are still waiting.
pub spec fn Monitor.agrees_with(self, other: Monitor) -> Bool {
  @times == other.times and has_same_use(@ledger.history, other.ledger.history) and every id: Id {
    @ledger.lifetime.use_of(id).own == other.ledger.lifetime.use_of(id).own
      and is_same_story(@census.processes.get(id), other.census.processes.get(id))
  }
}

spec fn is_same_story(a: Process?, b: Process?) -> Bool {
  a?.ppid == b?.ppid
    and a?.status == b?.status
    and a?.last_seen == b?.last_seen
    and a?.last_listed == b?.last_listed
}

pub proof fn agree_through(a: Monitor, b: Monitor, c: Monitor) {
  require a.agrees_with(b), b.agrees_with(c)
  claim a.agrees_with(c)
}

// What a monitor makes of a snapshot depends on nothing else.
pub proof fn still_agree(
  a: Monitor,
  a_after: Monitor,
  b: Monitor,
  b_after: Monitor,
  snapshot: Snapshot,
) {
  require a.agrees_with(b), a.pending_exits == b.pending_exits
  require a_after.has_taken(a, :snapshot(snapshot)), b_after.has_taken(b, :snapshot(snapshot))
  claim a_after.agrees_with(b_after)
}
