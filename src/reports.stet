// What an interval's records say of each process, and what the monitor has to make of them. Only
// claims use this, and it shares no code with the monitor.
part of monitor

// `exited` is the time in its first exit record.
spec data Report { first_ppid: Pid, first_ticks: Ticks, highest_ticks: Ticks, exited: Ticks? }

spec fn is_listed(listed: [Reading], id: Id) -> Bool {
  any one in listed { one.pid == id.pid and one.started == id.started }
}

// The exits come first in the file, and then the snapshot's list. It's none if neither has `id`.
spec fn report(exits: [Exit], listed: [Reading], id: Id) -> Report? {
  claim if result is some(found) { 0 <= found.first_ticks <= found.highest_ticks }
  claim if is_listed(listed, id) {
    result is not none
  } else {
    result is none or result?.exited is not none
  }

  decreases exits.size + listed.size

  if listed.last() is some(one) {
    earlier = report(exits, listed[..listed.size - 1], id)
    if one.pid != id.pid or one.started != id.started { return earlier }
    return extended(earlier, one.ppid, one.ticks, none)
  }

  exit = exits.last() else return none
  earlier = report(exits[..exits.size - 1], [], id)
  if exit.pid != id.pid or exit.started != id.started { return earlier }
  extended(earlier, exit.ppid, exit.ticks, exit.at)
}

spec fn extended(earlier: Report?, ppid: Pid, ticks: Ticks, exited: Ticks?) -> Report {
  Report {
    first_ppid: earlier?.first_ppid else ppid,
    first_ticks: earlier?.first_ticks else ticks,
    highest_ticks: max(earlier?.highest_ticks else 0, ticks),
    exited: earlier?.exited else exited,
  }
}

// A process's total is the highest of its readings, and `interval` has what that has grown by. The
// first reading of one that's older than the file, and all up to the first snapshot, are in none.
spec fn Monitor.has_counted(self, before: Monitor, id: Id, told: Report?, interval: Tally) -> Bool {
  counted = before.ledger.lifetime.use_of(id).own
  total = if told is some(found) { max(counted, found.highest_ticks) } else { counted }
  baseline = match before.span {
    none => total
    some(span) if id.started < span.first and not before.census.processes.has(id) =>
      told?.first_ticks else 0
    some(_) => counted
  }

  @ledger.lifetime.use_of(id).own == total and interval.use_of(id).own == total - baseline
}

// What's known of a process comes from its own records. It keeps its first `ppid`, and an exit is
// final. One that was running and has no record now has the status `unlisted`.
spec fn Monitor.has_noted(
  self,
  before: Monitor,
  id: Id,
  told: Report?,
  at: Ticks,
  unlisted: Status,
) -> Bool {
  known = before.census.processes.get(id)
  now = @census.processes.get(id)
  if known is some(was) and was.status is :exited(_) { return now == known }
  found = told else return now == unmentioned(known, unlisted)
  now is some(process)
    and process.ppid == (known?.ppid else found.first_ppid)
    and process.last_seen == max(known?.last_seen else id.started, found.exited else at)
    and process.status == if found.exited is some(time) { Status.exited(time) } else { :running }
}

spec fn unmentioned(known: Process?, unlisted: Status) -> Process? {
  if known is some(was) and was.status is :running { return Process { ..was, status: unlisted } }
  known
}

// The latest interval runs from the snapshot before to the one at `at`. The earlier ones are as
// they were, but that a full history has lost its oldest.
spec fn Monitor.has_added_interval(self, before: Monitor, at: Ticks) -> Bool {
  history = @ledger.history
  earlier = before.ledger.history
  span = before.span else return @span == Span { first: at, latest: at } and history.is_empty()
  @span == Span { first: span.first, latest: at }
    and history.last() is some(latest)
    and latest.length == at - span.latest
    and has_same_use(history[..history.size - 1], earlier.last_items(history_size - 1))
}

// An exit changes nothing yet, and is kept for the next snapshot. That counts the exits and its own
// readings, in the interval that it ends.
pub spec fn Monitor.has_taken(self, before: Monitor, entry: Record) -> Bool {
  match entry {
    :exit(exit) => @pending_exits == before.pending_exits + [exit]
      and identical(self, Monitor { ..before, pending_exits: @pending_exits })
    :snapshot(snapshot) => @pending_exits.is_empty()
      and @has_added_interval(before, snapshot.at)
      and every id: Id {
        told = report(before.pending_exits, snapshot.processes, id)
        @has_counted(before, id, told, @latest_tally())
          and @has_noted(before, id, told, snapshot.at, :missing(snapshot.at))
      }
  }
}

// The latest interval's ticks. Before there's an interval, this is an empty tally.
spec fn Monitor.latest_tally(self) -> Tally { @ledger.history.last()?.tally else @ledger.open }

// Both have the same processes, running or ended alike, and the same ticks for each, in all and in
// each interval. This says nothing of names, parents or exits that are still waiting.
pub spec fn Monitor.agrees_with(self, other: Monitor) -> Bool {
  @span == other.span and has_same_use(@ledger.history, other.ledger.history) and every id: Id {
    @ledger.lifetime.use_of(id).own == other.ledger.lifetime.use_of(id).own
      and is_same_story(@census.processes.get(id), other.census.processes.get(id))
  }
}

spec fn is_same_story(a: Process?, b: Process?) -> Bool {
  a?.ppid == b?.ppid and a?.status == b?.status and a?.last_seen == b?.last_seen
}

pub proof fn agree_through(a: Monitor, b: Monitor, c: Monitor) {
  require a.agrees_with(b), b.agrees_with(c)
  claim a.agrees_with(c)
}

// What a monitor makes of a snapshot depends on nothing else.
pub proof fn still_agree(
  a: Monitor,
  a_after: Monitor,
  b: Monitor,
  b_after: Monitor,
  snapshot: Snapshot,
) {
  require a.agrees_with(b), a.pending_exits == b.pending_exits
  require a_after.has_taken(a, :snapshot(snapshot)), b_after.has_taken(b, :snapshot(snapshot))
  claim a_after.agrees_with(b_after)
}
