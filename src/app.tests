import random
import extra/term_ui as ui
import ./machine
import ./outline { Row }
import ./record { Record, Ticks }
import ./samples { Sample, exit, init, lines, linker, make, sample, snapshot }
import ./screens { app_after, press }
import ./timeline { Budget }

// A busy machine's file. Some lines are junk, and processes change their names.
fn untidy_file(edit rng: random.Rng) -> List<List<u8>> {
  var file = List<List<u8>>()
  for line in lines(machine.run(machine.busy_events(edit rng, 100)).written) {
    if rng.below(20) == 0 { file.push("junk".bytes) }
    file.push(line.replace("helper", "helper{rng.below(3)}"))
  }

  file
}

// For each snapshot that isn't skipped, how many lines it takes to reach its end.
fn snapshot_ends(file: [List<u8>]) -> List<Size> {
  var ends = List<Size>(), latest = -1
  for at, line in file {
    entry = record.parse(line) catch _ { continue }
    if entry is :snapshot(taken) and taken.at > latest {
      latest = taken.at
      ends.push(at + 1)
    }
  }

  ends
}

// The screen has to stay the same if all that's known of the file is forgotten, and taken from a
// monitor that has read only `file`, and has never looked back.
fn App.expect_screen_of(edit self, file: [List<u8>]) {
  var fresh = App.new()
  fresh.read_lines(file)
  held = @held.map(one => Held { ..one, monitor: fresh.monitor })
  var twin = App { ..self, monitor: fresh.monitor, held }
  twin.arrange()
  expect press(edit self, "", (120, 16)).text() == press(edit twin, "", (120, 16)).text()
}

test "after any keys, the screen is what the file up to its snapshot gives" (seed: u32) {
  var rng = random.new(seed)
  file = untidy_file(edit rng)
  var app = App { timeline: Timeline.new(Budget { min_spacing: 15, bytes_per_reading: 1000 }) }
  var lines_given = 0
  for _ in 0..30 {
    more = file[lines_given..].first_items(rng.below(6))
    number_before = app.held?.number
    app.read_lines(more)
    lines_given += more.size
    expect app.held?.number == number_before

    (selected, pin) = (app.selected, app.pin)
    travels = rng.below(2) == 0
    keys = if travels { "[[]]\{}bn" } else { "jjkhl srpi" }
    at = rng.below(keys.size)
    _ = press(edit app, keys[at..at + 1], (120, 16))
    if travels {
      // There's no selection until there's a row, which may be in the past.
      expect app.selected == (selected else app.outline.rows.first()?.id) and app.pin == pin
    }

    ends = snapshot_ends(file[..lines_given])
    expect app.timeline.count() == ends.size
    end = if app.held is some(held) { ends[held.number - 1] } else { lines_given }
    app.expect_screen_of(file[..end])
  }
}

fn drawn(edit app: App, keys: Str, height: Int) -> (Text, Text) {
  frame = press(edit app, keys, (120, height))
  (frame.text(), ui.highlighted_text(frame))
}

// The table is short, so that it has to scroll.
test "keys that arrive together do just what they do one at a time" (seed: u32) {
  var rng = random.new(seed), hasty = App.new(), slow = App.new()
  height = 7 + rng.below(2)
  choices = "[[[[[[]]]]\{}bbnnjjjksri" + each("", " p")  // A pin would stop the scrolling.
  if rng.below(2) == 0 {
    _ = (drawn(edit hasty, "i", height), drawn(edit slow, "i", height))
  }

  for batch in untidy_file(edit rng).chunks(1 + rng.below(12)) {
    hasty.read_lines(batch)
    slow.read_lines(batch)
    keys = List.filled_by(rng.below(12), _ => choices[rng.below(choices.size)..][..1])
    for key in keys { _ = drawn(edit slow, key, height) }
    expect drawn(edit hasty, keys.join(""), height) == drawn(edit slow, "", height)
  }
}

// This is written from NOTES.md. It goes by the figure on the row, which hiding doesn't look at.
fn App.should_stay(self, top: Id) -> Bool {
  monitor = @shown()
  reasons = monitor.just_ended.keys() + [@selected, @pin?.id].filter_map(id => id)
  monitor.ledger.history.is_empty()
    or monitor.current_use(top).branch() > 0
    or reasons.any(id => monitor.ledger.parents.is_in_branch(id, top))
}

// Takes the idle rows out of a layout that has them all, and joins up the rest.
fn App.rows_left_of(self, all: [Row]) -> List<Row> {
  left = all.filter(row => @should_stay(row.id))
  List.filled_by(left.size, at => {
    row = left[at]
    parent = row.parent_row.map(above => all[above].id)
    has_later_sibling = left[at + 1..].any(other => {
      other.parent_row == row.parent_row and @shown().has_seen(other.id)
    })

    Row {
      ..row,
      parent_row: left.find_where(other => other.id == parent),
      is_last_sibling: not has_later_sibling,
    }
  })
}

test "after any keys, the rows are those that i would show, without the idle ones" (seed: u32) {
  var rng = random.new(seed)
  file = untidy_file(edit rng)
  var app = App.new()
  app.toggle_hiding()
  for batch in file.chunks(1 + rng.below(6)) {
    app.read_lines(batch)
    keys = "[[]\{bnnjjkhl srp"
    at = rng.below(keys.size)
    _ = press(edit app, keys[at..at + 1])

    var twin = copy app
    twin.toggle_hiding()
    expect app.outline.rows == app.rows_left_of(twin.outline.rows)
    expect app.outline.hidden_count == twin.outline.rows.size - app.outline.rows.size
    expect app.outline.stray_exits == twin.outline.stray_exits
  }
}

// No key folds a row that has no children or isn't selected, but it may have been folded earlier.
pub fn mark_as_folded(edit app: App, id: Id) { app.folded.add(id) }
