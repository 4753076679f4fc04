// A line that isn't a valid record is skipped with a warning, and changes nothing else.
import ./app { App }
import ./samples { busy_build, exit, init, lines, linker, make, snapshot }
import ./screens { app_after, press }

// The same recording, with another monitor. This is for other files' tests.
pub fn with_live_monitor(recording: Recording, monitor: Monitor) -> Recording {
  Recording { ..recording, monitor }
}

const good_lines = lines([
  snapshot(100, [(init, 0), (make, 0), (linker, 0)]),
  exit(150, linker, 30),
  snapshot(200, [(init, 1), (make, 2)]),
])

// It would change every number, and make the last good line stale, if any of it were taken.
const tempting = `{"type":"snapshot","at":900,"processes":[{"pid":10,"started":5,"ppid":1,"ticks":99,"name":"make"}`

fn expect_only_skipped(bad: List<u8>) {
  var clean = App.new()
  clean.read_lines(good_lines)
  for at in 0..=good_lines.size {
    var app = App.new()
    app.read_lines(good_lines[..at] + [bad] + good_lines[at..])
    ledger = app.recording.monitor.ledger
    expect ledger.lifetime == clean.recording.monitor.ledger.lifetime
    expect ledger.history == clean.recording.monitor.ledger.history
    expect app.recording.monitor.pending_exits.is_empty() and app.outline == clean.outline
    expect app.recording.skipped?.count == 1 and app.recording.skipped?.line_number == at + 1
  }
}

test "a line that starts as a record is taken whole or not at all" {
  var app = App.new()
  app.read_lines([concat([tempting, "]}"])])
  expect app.recording.skipped is none and app.recording.monitor.ledger.lifetime.total == 99

  expect_only_skipped(concat([
    tempting,
    each(
      "",
      "]",
      "]}]}",
      `,{"pid":11,"started":8,"ppid":10,"ticks":-1,"name":"ld"}]}`,
      `,{"pid":10,"started":8,"ppid":10,"ticks":1,"name":"ld"}]}`,
      `]}{"type":"snapshot","at":901,"processes":[]}`,
    ),
  ]))
}

test "a line that isn't text, or nests without end, doesn't stop the monitor" {
  not_utf8: List<u8> = [0xff, 0]
  expect_only_skipped(concat([tempting[..tempting.size - 2], not_utf8, `"}]}`]))
  expect_only_skipped(concat([tempting, `],"other":`, each("[", `{"a":`).repeat(200_000)]))
}

test "a bad line is reported, and changes no row" {
  var app = app_after(busy_build)
  before = press(edit app, "").text()
  app.read_lines([copy "nonsense".bytes, ['\r']] + lines(busy_build[..1]))
  after = press(edit app, "").text()
  expect after.lines()[..6] == before.lines()[..6]
  expect after.contains(
    "Skipped line 7 and 1 earlier: the snapshot isn't later than the one at 300"
  )
}
