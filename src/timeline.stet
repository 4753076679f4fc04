// Keeps the past, so that the monitor can be made again as it was at any snapshot.
//
// A monitor is too large to copy at every snapshot. So this keeps every record, packed, and a copy
// now and then, and reads the records again from the nearest copy.
import bytes
import ./busiest { Load }
import ./monitor { Monitor }
import ./record { Exit, Record, Snapshot }

// A snapshot and the exits that it counted, in under a third of the room that their lines take.
data Page { exits: List<u8>, snapshot: List<u8> }

// The monitor, just after the snapshot with this number. Number 0 is before the first.
data Checkpoint { number: Size, monitor: Monitor }

// How far apart checkpoints are, in readings and exits, and how much memory they may take for each.
// 400,000 take about 0.1 s to read again. A reading takes about 50 bytes less in a page than in the
// file, and the checkpoints and the monitors in use have to fit in that.
pub data Budget { min_spacing: Size = 400_000, bytes_per_reading: Allowance = 30 }

type Allowance = Int where it > 0

pub type Timeline {
  budget: Budget,
  pages: List<Page> = [],
  // One for each snapshot but the first.
  pub readonly loads: List<Load> = [],
  checkpoints: List<Checkpoint> = [],
  checkpoint_bytes: Int = 0,
  // How many readings and exits the pages hold, and at how many to try for the next checkpoint.
  readings: Int = 0,
  next_try: Int,
}

pub fn Timeline.new(budget: Budget = Budget {}) -> Timeline {
  Timeline { budget, next_try: budget.min_spacing }
}

// How many snapshots there have been. They're numbered from 1.
pub fn Timeline.count(self) -> Size { @pages.size }

// Gives a record to the live monitor, and keeps it unless the monitor refuses it.
pub fn Timeline.apply(edit self, edit live: Monitor, take entry: Record) {
  // An exit waits in the monitor, and is kept along with the snapshot that counts it.
  :snapshot(snapshot) = entry else return live.apply(entry)
  page = Page { exits: packed(live.pending_exits), snapshot: packed(snapshot) }
  readings = live.pending_exits.size + snapshot.processes.size
  live.apply(entry)
  @pages.push(page)
  if live.ledger.history.last() is some(latest) {
    @loads.push(Load { ticks: latest.tally.settled_total(), length: latest.length })
  }

  @readings += readings
  if @readings >= @next_try { @try_checkpoint(live) }
}

fn packed<T: bytes.Bytes<bytes.Anywhere>>(value: T) -> List<u8> {
  var encoded = bytes.encode(value)
  encoded.shrink_to_fit()
  encoded
}

fn Timeline.try_checkpoint(edit self, live: Monitor) {
  size = bytes.memory_size(live) else panic("a monitor is plain data")
  if @checkpoint_bytes + size <= @readings * @budget.bytes_per_reading {
    @checkpoints.push(Checkpoint { number: @count(), monitor: live })
    @checkpoint_bytes += size
    @next_try = @readings + @budget.min_spacing
  } else {
    // Measuring takes time too, so wait until there's room for the monitor to have grown a little.
    @next_try = (@checkpoint_bytes + size + size / 16) / @budget.bytes_per_reading
  }
}

// The monitor that a file ending with this snapshot's line would give.
pub fn Timeline.monitor_at(self, number: Size) -> Monitor {
  require number <= @count()

  var checkpoint = @checkpoints.last_where(one => one.number <= number)
    else Checkpoint { number: 0, monitor: Monitor.new() }
  for page in @pages[checkpoint.number..number] { replay(edit checkpoint.monitor, page) }
  checkpoint.monitor.add_up()
  checkpoint.monitor
}

fn replay(edit monitor: Monitor, page: Page) {
  exits = bytes.try_decode<List<Exit>>(page.exits) else panic("a page reads back")
  snapshot = bytes.try_decode<Snapshot>(page.snapshot) else panic("a page reads back")
  {
    for exit in take exits { monitor.apply(:exit(exit)) }
    monitor.apply(:snapshot(snapshot))
  } catch _ {
    panic("the live monitor took these records")
  }
}
