// All that has been read of the file: its numbers, its past, and the lines that were skipped.
import json
import ./monitor { Monitor, StaleSnapshot }
import ./record
import ./timeline { Budget, Timeline }

// How many lines have been skipped, and the latest of them.
pub data Skipped { count: Int, line_number: Int, reason: Text }

pub type Recording {
  // This has all of the file, even while the view is held.
  pub readonly monitor: Monitor = Monitor.new(),
  pub readonly timeline: Timeline,
  lines_read: Int = 0,
  pub readonly skipped: Skipped? = none,
}
  claim @monitor.is_consistent() and @timeline.recalls(@timeline.count(), @monitor)

pub fn Recording.new(budget: Budget = Budget {}) -> Recording {
  claim result.monitor.ledger.adds_up()

  Recording { timeline: Timeline.new(budget) }
}

// Each tick is still counted once in a branch's total, and the past is as it was in `earlier`.
pub spec fn Recording.continues(self, earlier: Recording) -> Bool {
  @timeline.continues(earlier.timeline)
    and if earlier.monitor.ledger.adds_up() { @monitor.ledger.adds_up() }
}

pub fn Recording.read_lines(edit self, lines: [List<u8>]) {
  claim @continues(old self)

  // Lines that aren't valid records change nothing but the count of lines and the warning.
  claim if not (old self).finds_record_in(lines) { @has_only_skipped(old self) }
  claim never fails

  // Every line is read, once and in order.
  claim Recording.read_line.calls.size == lines.size
  claim before Recording.read_line(_, line) { lines.get(Recording.read_line.calls.size) == line }

  latest = @monitor.times
  for line in lines {
    invariant @monitor.times == latest and identical(@monitor.ledger, old @monitor.ledger)
      or @monitor.times is some(times) and times.latest > (latest?.latest else -1)

    @read_line(line)
  }

  // Only a snapshot changes the numbers.
  if @monitor.times != latest { @monitor.add_up() }
}

// A record, unless it's a snapshot that isn't later than the monitor's latest.
spec fn is_valid(monitor: Monitor, line: [u8]) -> Bool {
  not line.trim().is_empty()
    and record.parse(line) returns entry
    and not (entry is :snapshot(snapshot)
      and monitor.times is some(times)
      and snapshot.at <= times.latest)
}

pub spec fn Recording.finds_record_in(self, lines: [List<u8>]) -> Bool {
  any line in lines { is_valid(@monitor, line) }
}

pub spec fn Recording.has_only_skipped(self, before: Recording) -> Bool {
  identical(self, Recording { ..before, lines_read: @lines_read, skipped: @skipped })
}

fn Recording.read_line(edit self, line: [u8]) {
  claim @timeline.continues(old @timeline)
  claim if not is_valid(old @monitor, line) { @has_only_skipped(old self) }
  claim if is_valid(old @monitor, line) {
    @skipped == old @skipped
      and record.parse(line) returns entry
      and @monitor.has_taken(old @monitor, entry)
  }

  @lines_read += 1
  if line.trim().is_empty() { return }
  @timeline.apply(edit @monitor, record.parse(line)) catch e {
    reason = match e {
      json.Error(problem) => "{problem}"
      StaleSnapshot(stale) => "the snapshot isn't later than the one at {stale.latest}"
    }

    @skipped = Skipped { count: (@skipped?.count else 0) + 1, line_number: @lines_read, reason }
  }
}
