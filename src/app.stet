// The state of the interface, and what the user can do to it.
import json
import ./monitor { Monitor, StaleSnapshot }
import ./outline { Order, Outline }
import ./record

// How many lines have been skipped, and the latest of them.
pub data Skipped { count: Int, line_number: Int, reason: Text }

pub type App {
  pub readonly monitor: Monitor = Monitor.new(),
  lines_read: Int = 0,
  pub readonly skipped: Skipped? = none,
  pub readonly outline: Outline = Outline {},
}

pub fn App.new() -> App { App {} }

pub fn App.read_lines(edit self, lines: [List<u8>]) {
  latest = @monitor.span
  for line in lines { @read_line(line) }

  // Only a snapshot changes the rows.
  if @monitor.span != latest { @arrange() }
}

fn App.read_line(edit self, line: [u8]) {
  @lines_read += 1
  if line.trim().is_empty() { return }
  @monitor.apply(record.parse(line)) catch e {
    reason = match e {
      json.Error(problem) => "{problem}"
      StaleSnapshot(stale) => "the snapshot isn't later than the one at {stale.latest}"
    }

    @skipped = Skipped { count: (@skipped?.count else 0) + 1, line_number: @lines_read, reason }
  }
}

fn App.arrange(edit self) { @outline = outline.build(@monitor, Order {}, Set(), []) }
