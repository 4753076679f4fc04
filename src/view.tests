// A Session runs the view with no terminal.
import ./samples { editor, exit, init, lines, linker, make, sample, snapshot }

const first_snapshot = snapshot(100, [(init, 0), (editor, 900), (make, 0), (linker, 0)])

fn busy_app() -> App {
  var app = App.new()
  app.read_lines(lines([
    first_snapshot,
    exit(250, sample("cc", 30, started: 110, ppid: 10), 140),
    exit(260, sample("as", 31, started: 240, ppid: 10), 20),
    snapshot(300, [(init, 0), (editor, 921), (make, 2), (linker, 100)]),
  ]))
  app
}

fn press(edit app: App, keys: Str, size: (Int, Int) = (80, 12)) -> tui.Frame {
  var session = ui.Session.new(size)
  _ = session.render((edit provider) => with ui.View = edit provider { show(edit app, :following) })
  session.send_keys(keys)
  session.render((edit provider) => with ui.View = edit provider { show(edit app, :following) })
}

test "each branch shows its own share, its descendants' and its history" {
  var app = busy_app()
  expect press(edit app, "").text().lines()[..6].join("\n") == """
    All 4 running                                            141.5   1183          █
    PROCESS                               PID   OWN%  DESC% TOTAL%  TICKS    HISTORY
    ▾ init                                  1    0.0  141.5  141.5   1183          █
    ├─▾ make +2 exited: cc                 10    1.0  130.0  131.0    262          █
    │ └── ld                               11   50.0    0.0   50.0    100          ▄
    └── editor                             20   10.5    0.0   10.5    921          ▁
    """
}

test "shares aren't known until the second snapshot" {
  var app = App.new()
  expect press(edit app, "").text().contains("Waiting for the first snapshot.")
  app.read_lines(lines([first_snapshot]))
  expect press(edit app, "").text().contains("20      -      -      -    900")
}

test "a bad line is reported, and changes no row" {
  var app = busy_app()
  before = press(edit app, "").text()
  app.read_lines([copy "nonsense".bytes, ['\r']] + lines([first_snapshot]))
  after = press(edit app, "").text()
  expect after.lines()[..6] == before.lines()[..6]
  expect after.contains(
    "Skipped line 7 and 1 earlier: the snapshot isn't later than the one at 300"
  )
}

test "a long or hostile name can't disturb the figures" {
  var app = App.new()
  name = "\x1b[2J\n\t" + "界".repeat(99)
  app.read_lines(lines([snapshot(1, [(sample(name, 7, started: 0, ppid: 0), 42)])]))
  text = press(edit app, "").text()
  expect text.lines()[2].contains("7      -      -      -     42") and not text.contains("\x1b")
}

test "a screen of any size can be drawn" (width: u8, height: u8) {
  var app = busy_app()
  _ = press(edit app, "", (width, height))
}
