// Keeps the past, so that the monitor can be made again as it was at any snapshot.
//
// A monitor is too large to copy at every snapshot. So this keeps every record, and a copy now and
// then, and reads the records again from the nearest copy.
import bytes
import ./busiest { Load }
import ./monitor { Monitor, PackedMonitor, agree_through, still_agree }
import ./packed { Packed, pack }
import ./record { Exit, Id, Record, Snapshot }

// A snapshot and the exits that it counted, and for proofs, the live monitor on either side of it.
type Page {
  exits: Packed<List<Exit>>,
  snapshot: Packed<Snapshot>,
  // How many processes had been seen, once it was counted.
  seen: Size,
  before: ProofOnly<Monitor>,
  after: ProofOnly<Monitor>,
}
  claim @exits.original == @before.pending_exits
  claim any snapshot: Snapshot {
    snapshot == @snapshot.original and @after.has_taken(@before, :snapshot(snapshot))
  }

// The monitor, just after the snapshot with this number. Number 0 is before the first.
data Checkpoint { number: Size, monitor: PackedMonitor }

// How far apart checkpoints are, in readings and exits, and how much memory they may take for each.
// 200,000 take about 0.06 s to read again. A reading takes about 50 bytes less in a page than in
// the file, and the checkpoints and the monitors in use have to fit in that.
pub data Budget { min_spacing: Size = 200_000, bytes_per_reading: Allowance = 20 }

type Allowance = Int where it > 0

// A deep family takes memory to add up and lay out. Each checkpoint is charged this much for every
// ancestor of a busy process, so that there are fewer of them, and they leave room for that.
const bytes_per_ancestor = 64

pub type Timeline {
  budget: Budget,
  pages: List<Page> = [],
  // One for each snapshot but the first.
  pub readonly loads: List<Load> = [],
  checkpoints: List<Checkpoint>,
  // How many more readings and exits to keep before the next checkpoint.
  until_checkpoint: Int,
}
  claim every at, page in @pages { is_as_after(page.before, @pages, at) }

  // A load is all that the processes used in its interval, which is what the top line adds up to.
  claim @loads.size == max(@pages.size - 1, 0)
  claim every at, load in @loads {
    @pages[at + 1].after.ledger.history.last() is some(interval)
      and load.length == interval.length
      and load.ticks == interval.gains.total()
  }

  claim every checkpoint in @checkpoints {
    saved = checkpoint.monitor.original
    saved.is_consistent()
      and saved.pending_exits.is_empty()
      and is_as_after(saved, @pages, checkpoint.number)
  }

spec fn is_as_after(monitor: Monitor, pages: [Page], count: Int) -> Bool {
  if count == 0 {
    return monitor.times is none
      and monitor.ledger.history.is_empty()
      and monitor.census.processes.is_empty()
  }

  0 < count <= pages.size and monitor.agrees_with(pages[count - 1].after)
}

// It has the numbers that the live monitor had just after this snapshot, when that was all that had
// been read.
pub spec fn Timeline.recalls(self, number: Int, monitor: Monitor) -> Bool {
  is_as_after(monitor, @pages, number)
}

// It has the same past as `earlier`, and perhaps more.
pub spec fn Timeline.continues(self, earlier: Timeline) -> Bool {
  earlier.pages.size <= @pages.size
    and every at, page in earlier.pages { identical(@pages[at].after, page.after) }
}

pub fn Timeline.new(budget: Budget = Budget {}) -> Timeline {
  claim result.count() == 0

  start = Checkpoint { number: 0, monitor: Monitor.new().pack() }
  Timeline { budget, checkpoints: [start], until_checkpoint: budget.min_spacing }
}

// How many snapshots there have been. They're numbered from 1.
pub fn Timeline.count(self) -> Size { @pages.size }

// Gives a record to the live monitor, and keeps it unless the monitor refuses it.
pub fn Timeline.apply(edit self, edit live: Monitor, take entry: Record) {
  proved require live.is_consistent() and @recalls(@count(), live)
  claim live.is_consistent() and @recalls(@count(), live)
  claim @continues(old self)
  claim if succeeds {
    @count() == old @count() + if old entry is :snapshot(_) { 1 } else { 0 }
  }

  claim fails
    == (entry is :snapshot(snapshot)
      and old live.times is some(times)
      and snapshot.at <= times.latest)
  claim if fails { identical(self, old self) and identical(live, old live) }
  claim if succeeds { live.has_taken(old live, old entry) }

  // An exit waits in the monitor, and is kept along with the snapshot that counts it.
  :snapshot(snapshot) = entry else return live.apply(entry)

  // This comes first, or each skipped snapshot would pack all the exits that are waiting.
  live.check_order(snapshot)
  spec before = live
  exits = pack(live.pending_exits)
  listed = pack(snapshot)
  readings = live.pending_exits.size + snapshot.processes.size
  live.apply(entry)
  seen = live.census.processes.size
  @pages.push(Page {
    exits,
    snapshot: listed,
    seen,
    before: proof_only(before),
    after: proof_only(live),
  })

  if live.ledger.history.last() is some(latest) {
    @loads.push(Load { ticks: latest.gains.by_parent.values().sum(), length: latest.length })
  }

  @until_checkpoint -= readings
  if @until_checkpoint <= 0 { @add_checkpoint(live) }
}

// The larger a checkpoint is, the longer it is until the next.
fn Timeline.add_checkpoint(edit self, live: Monitor) {
  proved require live.is_consistent() and live.pending_exits.is_empty() and @recalls(@count(), live)
  claim identical(@pages, old @pages)

  monitor = live.pack()
  size = bytes.memory_size(monitor) else panic("a monitor is plain data")
  @checkpoints.push(Checkpoint { number: @count(), monitor })
  cost = size + live.ledger.descendants.count() * bytes_per_ancestor
  @until_checkpoint = max(@budget.min_spacing, cost / @budget.bytes_per_reading)
}

// Whether the monitor at this snapshot has seen a process, without the cost of making it.
pub fn Timeline.has_seen_by(self, number: Size, live: Monitor, id: Id) -> Bool {
  require 1 <= number <= @count()

  // The census keeps its processes in the order that they were first seen.
  live.census.processes.position(id) is some(at) and at < @pages[number - 1].seen
}

// The monitor that a file ending with this snapshot's line would give.
pub fn Timeline.monitor_at(self, number: Size) -> Monitor {
  require number <= @count()
  claim result.is_consistent() and result.ledger.adds_up()
  claim @recalls(number, result) and result.pending_exits.is_empty()

  checkpoint = @checkpoints.last_where(one => one.number <= number) else panic("there's one at 0")
  var monitor = checkpoint.monitor.unpack()
  proof if checkpoint.number > 0 {
    agree_through(monitor, checkpoint.monitor.original, @pages[checkpoint.number - 1].after)
  }

  for at in checkpoint.number..number {
    invariant monitor.is_consistent() and monitor.pending_exits.is_empty() and @recalls(at, monitor)

    replay(edit monitor, @pages[at])
  }

  monitor.add_up()
  monitor
}

fn replay(edit monitor: Monitor, page: Page) {
  proved require monitor.is_consistent() and monitor.pending_exits.is_empty()
  proved require monitor.agrees_with(page.before)
  claim monitor.is_consistent() and monitor.pending_exits.is_empty()
  claim monitor.agrees_with(page.after)

  exits = page.exits.unpack()
  snapshot = page.snapshot.unpack()
  {
    for exit in exits { monitor.apply(:exit(exit)) }

    spec before = monitor
    spec replayed = snapshot
    monitor.apply(:snapshot(snapshot))
    proof still_agree(before, monitor, page.before, page.after, replayed)
  } catch _ {
    panic("the live monitor took these records")
  }
}
