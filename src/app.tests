import random
import extra/term_ui as ui
import ./machine
import ./outline { Row }
import ./record { Record, Ticks }
import ./samples { Sample, exit, init, lines, linker, make, sample, snapshot }
import ./screens { app_after, press }
import ./timeline { Budget }

const good_lines = lines([
  snapshot(100, [(init, 0), (make, 0), (linker, 0)]),
  exit(150, linker, 30),
  snapshot(200, [(init, 1), (make, 2)]),
])

// It would change every number, and make the last good line stale, if any of it were taken.
const tempting = `{"type":"snapshot","at":900,"processes":[{"pid":10,"started":5,"ppid":1,"ticks":99,"name":"make"}`

fn expect_only_skipped(bad: List<u8>) {
  var clean = App.new()
  clean.read_lines(good_lines)
  for at in 0..=good_lines.size {
    var app = App.new()
    app.read_lines(good_lines[..at] + [bad] + good_lines[at..])
    ledger = app.monitor.ledger
    expect ledger.lifetime == clean.monitor.ledger.lifetime
    expect ledger.history == clean.monitor.ledger.history
    expect app.monitor.pending_exits.is_empty() and app.outline == clean.outline
    expect app.skipped?.count == 1 and app.skipped?.line_number == at + 1
  }
}

test "a line that starts as a record is taken whole or not at all" {
  var app = App.new()
  app.read_lines([concat([tempting, "]}"])])
  expect app.skipped is none and app.monitor.ledger.lifetime.total == 99

  expect_only_skipped(concat([
    tempting,
    each(
      "",
      "]",
      "]}]}",
      `,{"pid":11,"started":8,"ppid":10,"ticks":-1,"name":"ld"}]}`,
      `,{"pid":10,"started":8,"ppid":10,"ticks":1,"name":"ld"}]}`,
      `]}{"type":"snapshot","at":901,"processes":[]}`,
    ),
  ]))
}

test "a line that isn't text, or nests without end, doesn't stop the monitor" {
  not_utf8: List<u8> = [0xff, 0]
  expect_only_skipped(concat([tempting[..tempting.size - 2], not_utf8, `"}]}`]))
  expect_only_skipped(concat([tempting, `],"other":`, each("[", `{"a":`).repeat(200_000)]))
}

// A busy machine's file. Some lines are junk, and processes change their names.
fn untidy_file(edit rng: random.Rng) -> List<List<u8>> {
  var file = List<List<u8>>()
  for line in lines(machine.run(machine.busy_events(edit rng, 100)).written) {
    if rng.below(20) == 0 { file.push("junk".bytes) }
    file.push(line.replace("helper", "helper{rng.below(3)}"))
  }

  file
}

// For each snapshot that isn't skipped, how many lines it takes to reach its end.
fn snapshot_ends(file: [List<u8>]) -> List<Size> {
  var ends = List<Size>(), latest = -1
  for at, line in file {
    entry = record.parse(line) catch _ { continue }
    if entry is :snapshot(taken) and taken.at > latest {
      latest = taken.at
      ends.push(at + 1)
    }
  }

  ends
}

// The screen has to stay the same if all that's known of the file is forgotten, and taken from a
// monitor that has read only `file`, and has never looked back.
fn App.expect_screen_of(edit self, file: [List<u8>]) {
  var fresh = App.new()
  fresh.read_lines(file)
  held = @held.map(one => Held { ..one, monitor: fresh.monitor })
  var twin = App { ..self, monitor: fresh.monitor, held }
  twin.arrange()
  expect press(edit self, "", (120, 16)).text() == press(edit twin, "", (120, 16)).text()
}

test "after any keys, the screen is what the file up to its snapshot gives" (seed: u32) {
  var rng = random.new(seed)
  file = untidy_file(edit rng)
  var app = App { timeline: Timeline.new(Budget { min_spacing: 15, bytes_per_reading: 1000 }) }
  var lines_given = 0
  for _ in 0..30 {
    more = file[lines_given..].first_items(rng.below(6))
    number_before = app.held?.number
    app.read_lines(more)
    lines_given += more.size
    expect app.held?.number == number_before

    (selected, pin) = (app.selected, app.pin)
    travels = rng.below(2) == 0
    keys = if travels { "[[]]\{}bn" } else { "jjkhl srpi" }
    at = rng.below(keys.size)
    _ = press(edit app, keys[at..at + 1], (120, 16))
    if travels {
      // There's no selection until there's a row, which may be in the past.
      expect app.selected == (selected else app.outline.rows.first()?.id) and app.pin == pin
    }

    ends = snapshot_ends(file[..lines_given])
    expect app.timeline.count() == ends.size
    end = if app.held is some(held) { ends[held.number - 1] } else { lines_given }
    app.expect_screen_of(file[..end])
  }
}

fn drawn(edit app: App, keys: Str, height: Int) -> (Text, Text) {
  frame = press(edit app, keys, (120, height))
  (frame.text(), ui.highlighted_text(frame))
}

// The table is short, so that it has to scroll.
test "keys that arrive together do just what they do one at a time" (seed: u32) {
  var rng = random.new(seed), hasty = App.new(), slow = App.new()
  height = 7 + rng.below(2)
  choices = "[[[[[[]]]]\{}bbnnjjjksri" + each("", " p")  // A pin would stop the scrolling.
  if rng.below(2) == 0 {
    _ = (drawn(edit hasty, "i", height), drawn(edit slow, "i", height))
  }

  for batch in untidy_file(edit rng).chunks(1 + rng.below(12)) {
    hasty.read_lines(batch)
    slow.read_lines(batch)
    keys = List.filled_by(rng.below(12), _ => choices[rng.below(choices.size)..][..1])
    for key in keys { _ = drawn(edit slow, key, height) }
    expect drawn(edit hasty, keys.join(""), height) == drawn(edit slow, "", height)
  }
}

// This is written from NOTES.md. It goes by the figure on the row, which hiding doesn't look at.
fn App.should_stay(self, top: Id) -> Bool {
  monitor = @shown()
  reasons = monitor.just_ended.keys() + [@selected, @pin?.id].filter_map(id => id)
  monitor.ledger.history.is_empty()
    or monitor.current_use(top).branch() > 0
    or reasons.any(id => monitor.ledger.parents.is_in_branch(id, top))
}

// Takes the idle rows out of a layout that has them all, and joins up the rest.
fn App.rows_left_of(self, all: [Row]) -> List<Row> {
  left = all.filter(row => @should_stay(row.id))
  List.filled_by(left.size, at => {
    row = left[at]
    parent = row.parent_row.map(above => all[above].id)
    has_later_sibling = left[at + 1..].any(other => {
      other.parent_row == row.parent_row and @shown().has_seen(other.id)
    })

    Row {
      ..row,
      parent_row: left.find_where(other => other.id == parent),
      is_last_sibling: not has_later_sibling,
    }
  })
}

test "after any keys, the rows are those that i would show, without the idle ones" (seed: u32) {
  var rng = random.new(seed)
  file = untidy_file(edit rng)
  var app = App.new()
  app.toggle_hiding()
  for batch in file.chunks(1 + rng.below(6)) {
    app.read_lines(batch)
    keys = "[[]\{bnnjjkhl srp"
    at = rng.below(keys.size)
    _ = press(edit app, keys[at..at + 1])

    var twin = copy app
    twin.toggle_hiding()
    expect app.outline.rows == app.rows_left_of(twin.outline.rows)
    expect app.outline.hidden_count == twin.outline.rows.size - app.outline.rows.size
    expect app.outline.stray_exits == twin.outline.stray_exits
  }
}

// Long lines of descent, in which a process may be busy, idle or gone by the second snapshot.
fn long_lines_of_descent(edit rng: random.Rng) -> List<Record> {
  var first = List<(Sample, Ticks)>(), second = List<(Sample, Ticks)>()
  var ticks: Ticks? = none
  for pid in 1..=40 {
    starts_line = rng.below(7) == 0
    if starts_line { ticks = [some(1), some(0), none][rng.below(3)] }
    one = sample(
      "<{pid}>",
      pid,
      started: pid,
      ppid: if starts_line { rng.below(min(pid, 3)) } else { pid - 1 },
    )
    first.push((one, 0))
    if ticks is some(used) { second.push((one, used)) }
  }

  [snapshot(100, first), snapshot(200, second)]
}

fn App.on_screen(self) -> List<Id> {
  @lines().filter_map(line => line.map(at => @outline.rows[at].id))
}

fn App.expect_page_to_show_all(edit self, direction: Int) {
  (before, ids, from) = (@on_screen(), @outline.rows.map(row => row.id), @cursor() else 0)
  @move_by(direction * @page_size())
  to = ids.find_where(id => id == @selected) else panic("it went to a row")
  for id in ids[min(from, to)..max(from, to)] {
    is_gone = not @outline.rows.any(row => row.id == id)
    expect before.has(id) or @on_screen().has(id) or is_gone
  }
}

test "a page shows each row that it passes, whichever rows go when the selection moves" (
  seed: u32,
) {
  var rng = random.new(seed), start = app_after(long_lines_of_descent(edit rng))
  start.resize(2 + rng.below(4))
  start.travel_by(-1)
  start.arrive()
  start.move_by(rng.below(40))
  if rng.below(3) == 0 { start.toggle_pin() }
  if rng.below(2) == 0 { start.toggle_hiding() }
  if rng.below(3) == 0 { start.folded.add(start.outline.rows[rng.below(40)].id) }

  // Each row is selected in turn, and then its branch may exit, be hidden or be folded away.
  for row in 0..40 {
    var app = copy start
    app.move_by(row - (app.cursor() else 0))
    app.go_live()
    app.arrive()
    for _ in 0..3 {
      app.expect_page_to_show_all(if rng.below(2) == 0 { 1 } else { -1 })
    }
  }
}
