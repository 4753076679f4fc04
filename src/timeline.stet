// Keeps the past, so that the monitor can be made again as it was at any snapshot.
//
// A monitor is too large to copy at every snapshot. So this keeps every record, and a copy now and
// then, and reads the records again from the nearest copy.
import bytes
import ./busiest { Load }
import ./monitor { Monitor, PackedMonitor }
import ./packed { Packed, pack }
import ./record { Exit, Record, Snapshot }

// A snapshot and the exits that it counted.
data Page { exits: Packed<List<Exit>>, snapshot: Packed<Snapshot> }

// The monitor, just after the snapshot with this number. Number 0 is before the first.
data Checkpoint { number: Size, monitor: PackedMonitor }

// How far apart checkpoints are, in readings and exits, and how much memory they may take for each.
// 200,000 take about 0.06 s to read again. A reading takes about 50 bytes less in a page than in
// the file, and the checkpoints and the monitors in use have to fit in that.
pub data Budget { min_spacing: Size = 200_000, bytes_per_reading: Allowance = 20 }

type Allowance = Int where it > 0

pub type Timeline {
  budget: Budget,
  pages: List<Page> = [],
  // One for each snapshot but the first.
  pub readonly loads: List<Load> = [],
  checkpoints: List<Checkpoint>,
  // How many more readings and exits it will be.
  until_checkpoint: Int,
}
  claim every checkpoint in @checkpoints { checkpoint.monitor.original.is_settled() }

pub fn Timeline.new(budget: Budget = Budget {}) -> Timeline {
  start = Checkpoint { number: 0, monitor: Monitor.new().pack() }
  Timeline { budget, checkpoints: [start], until_checkpoint: budget.min_spacing }
}

// How many snapshots there have been. They're numbered from 1.
pub fn Timeline.count(self) -> Size { @pages.size }

// Gives a record to the live monitor, and keeps it unless the monitor refuses it.
pub fn Timeline.apply(edit self, edit live: Monitor, take entry: Record) {
  proved require live.is_settled()
  claim live.is_settled()
  claim fails
    == (entry is :snapshot(snapshot) and old live.span is some(span) and snapshot.at <= span.latest)
  claim if fails { identical(self, old self) and identical(live, old live) }
  claim if succeeds { live.has_taken(old live, old entry) }

  // An exit waits in the monitor, and is kept along with the snapshot that counts it.
  :snapshot(snapshot) = entry else return live.apply(entry)
  page = Page { exits: pack(live.pending_exits), snapshot: pack(snapshot) }
  readings = live.pending_exits.size + snapshot.processes.size
  live.apply(entry)
  @pages.push(page)
  if live.ledger.history.last() is some(latest) {
    @loads.push(Load { ticks: latest.tally.settled_total(), length: latest.length })
  }

  @until_checkpoint -= readings
  if @until_checkpoint <= 0 { @add_checkpoint(live) }
}

// The larger a checkpoint is, the longer it is until the next.
fn Timeline.add_checkpoint(edit self, live: Monitor) {
  proved require live.is_settled()

  monitor = live.pack()
  size = bytes.memory_size(monitor) else panic("a monitor is plain data")
  @checkpoints.push(Checkpoint { number: @count(), monitor })
  @until_checkpoint = max(@budget.min_spacing, size / @budget.bytes_per_reading)
}

// The monitor that a file ending with this snapshot's line would give.
pub fn Timeline.monitor_at(self, number: Size) -> Monitor {
  require number <= @count()
  claim result.is_settled() and result.ledger.adds_up()

  checkpoint = @checkpoints.last_where(one => one.number <= number) else panic("there's one at 0")
  var monitor = checkpoint.monitor.unpack()
  for page in @pages[checkpoint.number..number] {
    invariant monitor.is_settled()

    replay(edit monitor, page)
  }

  monitor.add_up()
  monitor
}

fn replay(edit monitor: Monitor, page: Page) {
  proved require monitor.is_settled()
  claim monitor.is_settled()

  {
    for exit in page.exits.unpack() {
      invariant monitor.is_settled()

      monitor.apply(:exit(exit))
    }

    monitor.apply(:snapshot(page.snapshot.unpack()))
  } catch _ {
    panic("the live monitor took these records")
  }
}
