// What the screen shows, and what each key does.
import bytes
import extra/term_ui as ui
import extra/tui { Run, Style }
import ./app { App }
import ./columns
import ./figures
import ./monitor { Monitor }
import ./outline { Exits, Row }
import ./travel { Trip }

const heading_lines = 2
const warning = Style { color: :red, bold: true }
const long_step = 60

// There's no room for all the keys in full at 80 columns, so a held view explains its own first.
const live_help = "q quit  ↑↓ move  Space fold  s r sort  p pin  i idle  []\{} b n travel"

const held_help =
  "[]\{} step  b busiest  n live  q quit  ↑↓ move  Space fold  s sort  r reverse  p pin"

// How the reading of the file is going.
pub type Progress = loading | following | unreadable(reason: Text)

// This runs again after every key or timer.
pub fn show(edit app: App, progress: Progress) {
  ui.with_size((width, height) => {
    app.resize(max(height - heading_lines, 0))
    process_table(app, width)
  })

  status_line(app, progress)
  details(app)
  footer(app)
  handle_travel(edit app)
  handle_keys(edit app)
}

// These are all the keys that travel.
table trip_for(key: Char) -> Trip? {
  '['  => :steps(-1)
  ']'  => :steps(1)
  '{'  => :steps(-long_step)
  '}'  => :steps(long_step)
  'b'  => :busiest
  'n'  => :live
  else => none
}

// Keys that travel and come together make one journey, which ends before any other key is handled.
fn handle_travel(edit app: App) {
  with_counter("journeys", (edit journeys) => {
    ui.intercept_keys(event => {
      if event is :key(:char(key), :plain) and trip_for(key) is some(trip) {
        if not app.travel.is_on_the_way() { journeys += 1 }
        app.set_out(trip)
        return true
      }

      app.arrive()
      false
    })

    // A timer waits for all the keys that have been read, unless it has no delay at all.
    // Each journey has its own, since the last one's would be overdue at the first key.
    if app.travel.is_on_the_way() and ui.after("arrive {journeys}", 1ms) { app.arrive() }
  })
}

// Keeps a number from one run of the view to the next.
fn with_counter(name: Str, children: fn(edit Int)) {
  ui.with_state("counter", name, 0, bytes.try_decode<Int>, bytes.encode_to<Int>, children)
}

// The keys that don't travel.
fn handle_keys(edit app: App) {
  if ui.is_pressed(:up) or ui.is_pressed(:char('k')) { app.move_by(-1) }
  if ui.is_pressed(:down) or ui.is_pressed(:char('j')) { app.move_by(1) }
  if ui.is_pressed(:page_up) { app.page_up() }
  if ui.is_pressed(:page_down) { app.page_down() }
  if ui.is_pressed(:home) { app.move_by(-app.outline.rows.size) }
  if ui.is_pressed(:end) { app.move_by(app.outline.rows.size) }
  if ui.is_pressed(:left) or ui.is_pressed(:char('h')) { app.step_out() }
  if ui.is_pressed(:right) or ui.is_pressed(:char('l')) { app.step_in() }
  if ui.is_pressed(:char(' ')) or ui.is_pressed(:enter) { app.toggle_fold() }
  if ui.is_pressed(:char('s')) { app.sort_by_next_key() }
  if ui.is_pressed(:char('r')) { app.reverse_order() }
  if ui.is_pressed(:char('p')) { app.toggle_pin() }
  if ui.is_pressed(:char('i')) { app.toggle_hiding() }
  if ui.is_pressed(:char('q')) { ui.quit() }
}

fn process_table(app: App, width: Size) {
  top_line(app, width)
  lines = app.lines()
  table_line(
    [Run { text: "PROCESS{off_screen_note(app, lines)}" }],
    columns.headings(width),
    Style { color: :cyan },
  )
  if app.shown().times is none { ui.label("Waiting for the first snapshot.") }
  for line, row in lines {
    if row is some(at) {
      process_line(app, at, is_adrift(app, lines, line, at), width)
    } else {
      ui.label("")
    }
  }
}

fn top_line(app: App, width: Size) {
  monitor = app.shown()
  var counts = "All {monitor.running.size} running"
  var cells = columns.machine_cells(monitor.ledger, width)
  if app.hides_idle {
    counts += ", {app.outline.hidden_count} hidden"

    // The blank cells make room for that, so it doesn't push the note on exits off the line.
    cells = " {cells.trim_start()}"
  }

  table_line([Run { text: counts }, exits_note(app.outline.stray_exits)], cells, Style {
    bold: true,
  })
}

// Says how many rows are above and below the screen. A pinned row is always on it.
fn off_screen_note(app: App, lines: [Size?]) -> Text {
  rows = app.outline.rows
  shown = lines.filter_map(row => row)
  scrolling = shown.filter(at => rows[at].id != app.pin?.id)
  first = scrolling.first() else shown.first() else return ""
  last = scrolling.last() else first

  var note = ""
  for (arrow, hidden) in [("↑", rows[..first]), ("↓", rows[last + 1..])] {
    count = hidden.count(row => row.id != app.pin?.id)
    if count > 0 { note += " {arrow}{count} more" }
  }

  note
}

// Whether this is a pinned row that its neighbors in the tree have slid away from.
fn is_adrift(app: App, lines: [Size?], line: Size, at: Size) -> Bool {
  app.outline.rows[at].id == app.pin?.id
    and (line > 0 and lines[line - 1] is some(above) and above != at - 1
      or line + 1 < lines.size and lines[line + 1] is some(below) and below != at + 1)
}

fn process_line(app: App, at: Size, hides_tree: Bool, width: Size) {
  monitor = app.shown()
  row = app.outline.rows[at]
  is_pinned = row.id == app.pin?.id
  is_selected = row.id == app.selected
  is_running = monitor.running.has(row.id)
  is_seen = monitor.has_seen(row.id)
  tree: Text = if hides_tree {
    "╌╌╌╌"
  } else {
    columns.tree_lines(app.outline.rows, at, width / 10)
  }

  var runs = [
    Run { text: tree, style: Style { dim: true } },
    Run { text: if is_pinned { " ◆" } else { "" } },
    Run { text: " {app.name(row.id)}", style: Style { dim: not is_running } },
    Run { text: status_note(is_seen, is_running), style: Style { dim: true } },
    exits_note(row.exits),
  ]

  // In reverse video, each run's style would be a patch in the bar.
  if is_selected {
    for edit run in runs { run.style = Style {} }
  }

  style = Style { reverse: is_selected, color: if is_pinned { :magenta } else { :usual } }
  cells = if is_seen {
    columns.cells(monitor.ledger, row.id, width)
  } else {
    columns.unseen_cells(row.id, width)
  }

  table_line(runs, cells, style)
}

table status_note(is_seen: Bool, is_running: Bool) -> Str {
  false | _     => " (not yet seen)"
  true  | false => " (exited)"
  true  | true  => ""
}

fn table_line(left: [Run], cells: Str, style: Style) {
  ui.row(style: style, () => {
    ui.styled_text(left, wraps: false, width: :fill)
    ui.label(cells, width: :fixed(cells.char_count()))
  })
}

// Says how many have just exited, and which name among them used the most.
fn exits_note(exits: Exits) -> Run {
  names = exits.ticks_by_name.entry_list()
  busiest = names.max_by(entry => entry.value) else return Run { text: "" }
  Run { text: " +{exits.count} exited: {busiest.key}", style: Style { color: :yellow } }
}

// Describes the selected process, since its row may be too narrow to.
fn details(app: App) {
  row = app.outline.rows[app.cursor() else return]
  ui.label("{app.name(row.id)} ({row.id.pid}): {story(app.shown(), row)}", style: Style {
    color: :cyan,
  })
}

fn story(monitor: Monitor, row: Row) -> Text {
  var text = "started at {row.id.started}"
  process = monitor.census.processes.get(row.id) else return text + ", no record yet"
  match process.status {
    :running => {}
    :missing(since) => text += ", gone by {since}"
    :exited(at) => text += ", exited at {at}"
  }

  if row.exits.count > 0 and monitor.ledger.history.last() is some(latest) {
    share = figures.percent(row.exits.ticks_by_name.values().sum(), latest.length)
    text += "; {share}% went to {row.exits.count} that just exited"
  }

  text
}

fn footer(app: App) {
  order = "by {app.order.key.name}{if app.order.is_reversed { ", reversed" } else { "" }}"
  ui.row(() => {
    if app.travel.held is some(held) and held.monitor.times is some(times) {
      place = "Snapshot {held.number} of {app.recording.timeline.count()}, at {times.latest}  "
      ui.label(place, style: Style { color: :yellow, bold: true }, width: :fixed(place.size))
    }

    help = if app.travel.held is none { live_help } else { held_help }
    ui.label(help, style: Style { dim: true }, width: :fill)
    ui.label(order, width: :fixed(order.size))
  })
}

// This takes its line even when it's blank, so that a warning never moves the table's rows.
fn status_line(app: App, progress: Progress) {
  match progress {
    :loading => ui.label("Still reading the file…", style: Style { color: :yellow })
    :unreadable(reason) => ui.label("Can't read {reason}", style: warning)
    :following => {
      skipped = app.recording.skipped else return pending_note(app.shown().pending_exits.size)
      others = if skipped.count > 1 { " and {skipped.count - 1} earlier" } else { "" }
      ui.label("Skipped line {skipped.line_number}{others}: {skipped.reason}", style: warning)
    }
  }
}

fn pending_note(count: Size) {
  if count == 0 { return ui.label("") }
  exits = count.with_noun("exit", "exits")
  ui.label("{exits} will be counted at the next snapshot.", style: Style { dim: true })
}
