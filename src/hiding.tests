// Hiding the idle rows, as the screen shows it.
import random
import extra/term_ui as ui
import ./app { App }
import ./machine { untidy_file }
import ./outline { Row }
import ./record { Id }
import ./samples { exit, init, lines, quiet_server, sample, server_at }
import ./screens {
  app_after, end_key, home_key, page_down_key, pinned_line, place, press, screen, selected,
}

// The table's rows after these keys, on a screen of the usual size.
fn rows(edit app: App, keys: Str) -> List<Text> {
  screen(edit app, keys)[2..9].filter(line => not line.is_empty())
}

// The names on the rows, and the top line's count of those that are hidden.
fn summary(edit app: App, keys: Str) -> Text {
  names =
    rows(edit app, keys).filter_map(row => row.words().first_where(word => word[0].is_letter()))
  counts = screen(edit app, "")[0].cut_text(" hidden").0
  names.join(" ") + if counts.cut(',').1 is some(count) { ",{count} hidden" } else { "" }
}

test "i hides the idle rows, and a second i brings them back" {
  var app = app_after(quiet_server)
  first = press(edit app, "").text()
  expect summary(edit app, "") == "init db logger cron sshd bash"
  expect press(edit app, "i").text().lines()[..4].join("\n") == """
    All 6 running, 4 hidden                                   20.0    210        ▄▃▂
    PROCESS                               PID   OWN%  DESC% TOTAL%  TICKS    HISTORY
    ▾ init                                  1    0.0   20.0   20.0    210        ▄▃▂
    └─▾ db                                  8   20.0    0.0   20.0    110        ▄ ▂
    """
  expect summary(edit app, "") == "init db, 4 hidden"
  expect press(edit app, "i").text() == first and selected(edit app, "").contains("init")
}

test "hiding is worked out for each held snapshot" {
  var app = app_after(quiet_server)
  expect place(edit app, "i[") == "Snapshot 3 of 4, at 300"
  expect summary(edit app, "") == "init sshd bash cron, 2 hidden"
  expect rows(edit app, "")[3].starts_with("└── cron +1 exited: stat 5 ")
  expect summary(edit app, "[") == "init db, 4 hidden"
  expect summary(edit app, "[") == "init cron sshd bash db logger, 0 hidden"
  expect summary(edit app, "n") == "init db, 4 hidden"
}

test "a row comes back when it uses a tick" {
  var app = app_after(quiet_server)
  _ = press(edit app, "i")
  app.read_lines(lines([server_at(500, bash_ticks: 30, db_ticks: 70, logger_ticks: 45)]))
  expect summary(edit app, "") == "init db logger, 3 hidden"
  expect rows(edit app, "")[1].starts_with("└─▾ db 8 0.0 5.0 5.0 115 ")
}

test "a fold stays while hiding is on, and its rows aren't counted as hidden" {
  var app = app_after(quiet_server)
  expect summary(edit app, "jjjj {home_key}i") == "init db, 3 hidden"
  expect summary(edit app, "[") == "init sshd cron, 2 hidden"
  expect rows(edit app, "")[1].starts_with("├─▸ sshd")
  expect summary(edit app, "i") == "init sshd cron db logger"
  expect place(edit app, "") == "Snapshot 3 of 4, at 300"
}

test "one tick keeps a row from being hidden, even if it shows as 0.0" {
  var app = app_after(quiet_server + [server_at(1_000_400, bash_ticks: 31, db_ticks: 70)])
  expect summary(edit app, "i") == "init sshd bash, 3 hidden"
  expect rows(edit app, "").all(row => row.contains(" 0.0 0.0 0.0 "))
}

test "i works before there's a snapshot" {
  var app = App.new()
  expect screen(edit app, "i")[0].starts_with("All 0 running, 0 hidden")
  app.read_lines(lines(quiet_server))
  expect summary(edit app, "") == "init db, 4 hidden" and selected(edit app, end_key).contains("db")
}

test "if every row is idle from the start, nothing is selected until one appears" {
  var app = App.new()
  _ = press(edit app, "i")
  app.read_lines(lines([server_at(100), server_at(200)]))
  expect summary(edit app, "jkhl srp{end_key}") == ", 6 hidden" and app.selected is none
  expect selected(edit app, each("i", "[")).contains("init")
}

test "an idle process keeps its row and the way down to it, until the selection leaves" {
  var app = app_after(quiet_server)
  expect selected(edit app, "{end_key}i").contains("bash")
  expect summary(edit app, "") == "init db sshd bash, 2 hidden"
  expect summary(edit app, "k") == "init db sshd, 3 hidden"
  expect summary(edit app, "k") == "init db, 4 hidden"
}

test "a selected process that goes idle stays selected, live or held" {
  var app = app_after(quiet_server)
  expect selected(edit app, "ij[").contains("db") and selected(edit app, "n").contains("db")
  app.read_lines(lines([server_at(500, bash_ticks: 30, db_ticks: 70)]))
  expect selected(edit app, "").contains("db") and summary(edit app, "") == "init db, 4 hidden"
}

test "an idle process that's pinned keeps its line" {
  var app = app_after(quiet_server)
  expect pinned_line(press(edit app, "{end_key}p{home_key}")) is some((7, _))
  expect pinned_line(press(edit app, "i")) is some((7, text)) and text.contains("◆ bash")
  expect summary(edit app, "") == "init db sshd bash, 2 hidden"
}

test "the keys that move, and the counts off the screen, go by the rows that are left" {
  var app = app_after(quiet_server)
  expect selected(edit app, "ill").contains("▾ db") and selected(edit app, "h").contains("▸ db")
  expect press(edit app, "{home_key}[", (80, 7)).text().contains("PROCESS ↓2 more  ")
  paged = press(edit app, page_down_key, (80, 7))
  expect ui.highlighted_text(paged).contains("bash")
  expect paged.text().contains("PROCESS ↑1 more ↓1 more  ")
}

test "the count of hidden rows takes nothing else off the top line" {
  stray = exit(450, sample("stray", 40, started: 410, ppid: 99), 5)
  var app = app_after(quiet_server + [stray, server_at(500, bash_ticks: 30, db_ticks: 70)])
  size = (each(76, 80, 120), 12)
  before = press(edit app, "", size).text().lines()[0]
  after = press(edit app, "i", size).text().lines()[0]
  expect after.starts_with("All 6 running, 5 hidden +1 exited: stray  ")
  expect after.last_bytes(40).trim() == before.last_bytes(40).trim()
}

test "a narrow screen has the count of hidden rows" {
  var app = app_after(quiet_server)
  expect press(edit app, "i", (each(30..80), 12)).text().starts_with("All 6 running, 4 hidden ")
}

test "the help line mentions i, and fits in 80 columns" {
  var app = app_after(quiet_server)
  expect press(edit app, each("", "i")).text().lines()[11]
    == "q quit  ↑↓ move  Space fold  s r sort  p pin  i idle  []\{} b n travel   by total"
}

// This is written from README.md. It goes by the figure on the row, which hiding doesn't look at.
fn App.should_stay(self, top: Id) -> Bool {
  monitor = @shown()
  reasons = monitor.just_ended.keys() + [@selected, @pin?.id].filter_map(id => id)
  monitor.ledger.history.is_empty()
    or monitor.current_use(top).branch() > 0
    or reasons.any(id => monitor.ledger.parents.is_in_branch(id, top))
}

// Takes the idle rows out of a layout that has them all, and joins up the rest.
fn App.rows_left_of(self, all: [Row]) -> List<Row> {
  left = all.filter(row => @should_stay(row.id))
  List.filled_by(left.size, at => {
    row = left[at]
    parent = row.parent_row.map(above => all[above].id)
    has_later_sibling = left[at + 1..].any(other => {
      other.parent_row == row.parent_row and @shown().has_seen(other.id)
    })

    Row {
      ..row,
      parent_row: left.find_where(other => other.id == parent),
      is_last_sibling: not has_later_sibling,
    }
  })
}

test "after any keys, the rows are those that i would show, without the idle ones" (seed: u32) {
  var rng = random.new(seed)
  file = untidy_file(edit rng)
  var app = App.new()
  app.toggle_hiding()
  for batch in file.chunks(1 + rng.below(6)) {
    app.read_lines(batch)
    keys = "[[]\{bnnjjkhl srp"
    at = rng.below(keys.size)
    _ = press(edit app, keys[at..at + 1])

    var twin = copy app
    twin.toggle_hiding()
    expect app.outline.rows == app.rows_left_of(twin.outline.rows)
    expect app.outline.hidden_count == twin.outline.rows.size - app.outline.rows.size
    expect app.outline.stray_exits == twin.outline.stray_exits
  }
}
