// Looking back, as the screen shows it.
import random
import extra/term_ui as ui
import ./app { App, with_budget, with_monitor }
import ./machine { untidy_file }
import ./record { Record, Ticks }
import ./samples { Sample, cron, exit, init, later_editor, lines, sample, slowdown, snapshot }
import ./screens { app_after, pinned_line, place, press, screen, selected }
import ./timeline { Budget }

// The same, but that a held view has this monitor. This is for other files' tests.
pub fn with_held_monitor(travel: Travel, monitor: Monitor) -> Travel {
  Travel { ..travel, held: travel.held.map(one => Held { ..one, monitor }) }
}

fn editor_at(at: Ticks, ticks: Ticks) -> Record {
  snapshot(at, [(init, 0), (cron, 0), (later_editor, ticks)])
}

test "b goes back to the slowdown" {
  var app = app_after(slowdown)
  expect screen(edit app, "")[0].starts_with("All 3 running 200.0 740")
  expect place(edit app, "b") == "Snapshot 3 of 5, at 300"
  expect screen(edit app, "")[2..6] == [
    "▾ init 1 0.0 320.0 320.0 330 ▁█",
    "└─▾ cron 5 0.0 320.0 320.0 330 ▁█",
    "└── job +1 exited: gzip 9 20.0 300.0 320.0 330 ▁█",
    "",
  ]
  expect place(edit app, "]") == "Snapshot 4 of 5, at 400"
  expect screen(edit app, "")[3..5] == ["└── cron +1 exited: job 5 0.0 10.0 10.0 340 ▁█▁", ""]
}

table ticks_in_interval(number: Int) -> Ticks {
  50 or 250 => 90
  110       => 80
  111       => 70
  else      => 10
}

fn app_with_slowdowns() -> App {
  var records = List<Record>(), ticks = 0
  for number in 1..=300 {
    ticks += ticks_in_interval(number)
    records.push(snapshot(number * 100, [(init, ticks)]))
  }

  app_after(records)
}

fn expect_stops(edit app: App, stops: [(Str, Int)]) {
  for (keys, number) in stops {
    expect place(edit app, keys) == "Snapshot {number} of 300, at {number * 100}"
  }
}

test "b tours the separate slowdowns, and then begins again" {
  var app = app_with_slowdowns()
  expect_stops(edit app, [("b", 50), ("b", 250), ("b", 111), ("b", 172), ("b", 50), ("b", 250)])
  expect_stops(edit app, [("]", 251), ("b", 50)])
}

test "a step or n ends a run of b, and moving, folding, sorting and pinning don't" {
  var app = app_with_slowdowns()
  expect_stops(edit app, [("b", 50), ("jkhl srpb", 250), (each("[b", "]b", "\{b", "}b", "nb"), 50)])
}

test "i doesn't end a run of b" {
  var app = app_with_slowdowns()
  expect_stops(edit app, [("b", 50), ("i", 50), ("b", 250), ("ib", 111)])
}

test "steps stop at either end, and a held view stays put as the file grows" {
  var app = app_after(slowdown)
  expect place(edit app, "[") == "Snapshot 4 of 5, at 400"
  expect place(edit app, "\{") == "Snapshot 1 of 5, at 100"
  first = screen(edit app, "")
  expect first[..5] == [
    "All 2 running - 0",
    "PROCESS PID OWN% DESC% TOTAL% TICKS HISTORY",
    "▾ init 1 - - - 0",
    "└── cron 5 - - - 0",
    "",
  ]
  expect screen(edit app, "[") == first
  expect place(edit app, "}") == "Snapshot 5 of 5, at 600"
  app.read_lines(lines([editor_at(700, 450)]))
  expect place(edit app, "") == "Snapshot 5 of 6, at 600"
  expect screen(edit app, "")[3].starts_with("├── editor 9 200.0 0.0 200.0 400")
  live = screen(edit app, "n")
  expect not live.any(line => line.contains("Snapshot"))
  expect live[3].starts_with("├── editor 9 50.0") and live[0].contains(" 790 ")
}

test "a long step is 60 snapshots" {
  var app = app_after(List.filled_by(200, i => snapshot(i + 1, [(init, i)])))
  expect place(edit app, "\{") == "Snapshot 140 of 200, at 140"
  expect place(edit app, "\{[}") == "Snapshot 139 of 200, at 139"
  expect place(edit app, each("n]", "n}")) == "Snapshot 200 of 200, at 200"
}

test "a selected process stays selected in the present, though another has its number" {
  var app = app_after(slowdown)
  _ = press(edit app, "bjj")
  expect selected(edit app, "n").contains("job (exited)")
  rows = screen(edit app, "")[3..6]
  expect rows[0].starts_with("├── editor 9 200.0 0.0 200.0 400")
  expect rows[1].starts_with("└─▾ cron")
  expect rows[2].starts_with("└── job (exited) 9 0.0 0.0 0.0 340")
}

test "a process that hasn't been seen yet is last, and keeps the selection and the pin" {
  var app = app_after(slowdown)
  unseen = "─ editor (not yet seen) 9 - - - -"
  expect screen(edit app, "jb")[5] == unseen and screen(edit app, "r")[5] == unseen
  expect selected(edit app, "").contains("editor (not yet seen)")
  expect pinned_line(press(edit app, "rnp")) is some((3, text)) and text.contains("editor")
  frame = press(edit app, "b")
  expect pinned_line(frame) is some((3, held)) and held.contains("editor (not yet seen)")
  expect not ui.highlighted_text(frame).contains("job")
  expect screen(edit app, "")[2].starts_with("└── job +1 exited: gzip 9 20.0 300.0 320.0")
}

fn unseen_rows(edit app: App, keys: Str) -> List<Text> {
  screen(edit app, keys).filter(line => line.contains("(not yet seen)"))
}

test "a row that's not yet seen goes once it's neither selected nor pinned" {
  var app = app_after(slowdown)
  expect unseen_rows(edit app, "j[[").size == 1
  expect unseen_rows(edit app, "pk").size == 1 and unseen_rows(edit app, "j hl").size == 1
  expect unseen_rows(edit app, "p").size == 1 and unseen_rows(edit app, "k").is_empty()
}

test "two rows that are not yet seen, with one number, go by starting time" {
  var app = app_after(slowdown)
  expect unseen_rows(edit app, "[[jjpnkk\{" + each("", "r", "sss"))
    == ["─ ◆ job (not yet seen) 9 - - - -", "─ editor (not yet seen) 9 - - - -"]
}

test "a row that's not yet seen keeps its name, and a held row has the name that it had then" {
  renamed = Sample { ..later_editor, name: "vim" }
  var app = app_after(slowdown)
  _ = press(edit app, "j[")
  app.read_lines(lines([snapshot(700, [(init, 0), (renamed, 400)])]))
  expect unseen_rows(edit app, each("", "[")) == ["─ editor (not yet seen) 9 - - - -"]
  expect selected(edit app, "n").contains("vim")
  expect selected(edit app, "[").contains("editor")
}

test "a row that's not yet seen is named by the last stop that saw it, however fast keys come" {
  renamed = Sample { ..later_editor, name: "vim" }
  var app = app_after(slowdown + [snapshot(700, [(init, 0), (renamed, 400)])])
  expect unseen_rows(edit app, "j[[") == ["─ editor (not yet seen) 9 - - - -"]
  expect unseen_rows(edit app, "]]\{") == ["─ vim (not yet seen) 9 - - - -"]
}

test "a stop on the way can give the first selection" {
  var app = App.new()
  _ = press(edit app, "i")
  app.read_lines(lines([editor_at(600, 0), editor_at(700, 0)]))
  expect app.selected is none
  expect selected(edit app, "[n").contains("init")
}

test "each stop scrolls from where the rows were before travelling" {
  var app = app_after(samples.quiet_server)
  before = press(edit app, "jj", (80, 7)).text()
  expect before.contains("PROCESS ↑1 more ↓3 more  ")
  expect press(edit app, "[", (80, 7)).text().contains("PROCESS ↑4 more  ")
  expect press(edit app, "n", (80, 7)).text() == before
}

test "a fold stays with its process while travelling" {
  var app = app_after(slowdown)
  expect screen(edit app, "[[j ")[3].starts_with("└─▸ cron +1 exited: gzip")
  expect screen(edit app, "n\{]")[3].starts_with("└─▸ cron")
}

test "a held view has no late record and no waiting exit, but has every warning" {
  var app = app_after(slowdown + [exit(290, sample("tar", 11, started: 220, ppid: 9), 50)])
  expect press(edit app, "").text().contains("1 exit will be counted")
  expect not press(edit app, "]").text().contains("will be counted")
  app.read_lines([copy "junk".bytes] + lines([editor_at(700, 400)]))
  expect screen(edit app, "n")[3].starts_with("├── cron +1 exited: tar 5 0.0 50.0 50.0 390")
  warning = screen(edit app, "")[9]
  expect place(edit app, "b") == "Snapshot 3 of 6, at 300"
  held = screen(edit app, "")
  expect held[4].starts_with("└── job +1 exited: gzip 9 20.0 300.0 320.0 330")
  expect warning.starts_with("Skipped line 9: ") and held[9] == warning
}

test "holding the view moves no row, even a pin on the last line" {
  var app = app_after(slowdown)
  live = press(edit app, "jp", (80, 7)).text().lines()
  expect press(edit app, "]", (80, 7)).text().lines()[..6] == live[..6]
}

test "one snapshot can be held, and with none the keys do nothing" {
  var one = app_after(slowdown[..1]), empty = App.new()
  expect place(edit one, "b") == "live"
  expect place(edit one, "]") == "Snapshot 1 of 1, at 100"
  expect place(edit empty, "n[]\{}b") == "live"
  empty.read_lines(lines(slowdown))
  expect place(edit empty, "") == "live" and screen(edit empty, "")[0].contains(" 200.0 ")
}

test "the help line has the keys, live or held" {
  var app = app_after(slowdown)
  words = screen(edit app, each("", "["))[11].words().list()
  expect ["[]\{}", "b", "n", "q"].all(key => words.has(key))
}

test "a held view can be drawn at any size" (width: u8, height: u8) {
  var app = app_after(slowdown)
  _ = press(edit app, "jp[[", (width, height))
}

// For each snapshot that isn't skipped, how many lines it takes to reach its end.
fn snapshot_ends(file: [List<u8>]) -> List<Size> {
  var ends = List<Size>(), latest = -1
  for at, line in file {
    entry = record.parse(line) catch _ { continue }
    if entry is :snapshot(taken) and taken.at > latest {
      latest = taken.at
      ends.push(at + 1)
    }
  }

  ends
}

// The screen has to stay the same if all that's known of the file is forgotten, and taken from a
// monitor that has read only `file`, and has never looked back.
fn expect_screen_of(edit app: App, file: [List<u8>]) {
  var fresh = App.new()
  fresh.read_lines(file)
  var twin = with_monitor(app, fresh.recording.monitor)
  expect press(edit app, "", (120, 16)).text() == press(edit twin, "", (120, 16)).text()
}

test "after any keys, the screen is what the file up to its snapshot gives" (seed: u32) {
  var rng = random.new(seed)
  file = untidy_file(edit rng)
  var app = with_budget(Budget { min_spacing: 15, bytes_per_reading: 1000 })
  var lines_given = 0
  for _ in 0..30 {
    more = file[lines_given..].first_items(rng.below(6))
    number_before = app.travel.held?.number
    app.read_lines(more)
    lines_given += more.size
    expect app.travel.held?.number == number_before

    (selected, pin) = (app.selected, app.pin)
    travels = rng.below(2) == 0
    keys = if travels { "[[]]\{}bn" } else { "jjkhl srpi" }
    at = rng.below(keys.size)
    _ = press(edit app, keys[at..at + 1], (120, 16))
    if travels {
      // There's no selection until there's a row, which may be in the past.
      expect app.selected == (selected else app.outline.rows.first()?.id) and app.pin == pin
    }

    ends = snapshot_ends(file[..lines_given])
    expect app.recording.timeline.count() == ends.size
    end = if app.travel.held is some(held) { ends[held.number - 1] } else { lines_given }
    expect_screen_of(edit app, file[..end])
  }
}

fn drawn(edit app: App, keys: Str, height: Int) -> (Text, Text) {
  frame = press(edit app, keys, (120, height))
  (frame.text(), ui.highlighted_text(frame))
}

// The table is short, so that it has to scroll.
test "keys that arrive together do just what they do one at a time" (seed: u32) {
  var rng = random.new(seed), hasty = App.new(), slow = App.new()
  height = 7 + rng.below(2)
  choices = "[[[[[[]]]]\{}bbnnjjjksri" + each("", " p")  // A pin would stop the scrolling.
  if rng.below(2) == 0 {
    _ = (drawn(edit hasty, "i", height), drawn(edit slow, "i", height))
  }

  for batch in untidy_file(edit rng).chunks(1 + rng.below(12)) {
    hasty.read_lines(batch)
    slow.read_lines(batch)
    keys = List.filled_by(rng.below(12), _ => choices[rng.below(choices.size)..][..1])
    for key in keys { _ = drawn(edit slow, key, height) }
    expect drawn(edit hasty, keys.join(""), height) == drawn(edit slow, "", height)
  }
}
