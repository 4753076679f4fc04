// A Session runs the view with no terminal.
import ./samples { editor, exit, init, lines, linker, make, sample, snapshot }

const first_snapshot = snapshot(100, [(init, 0), (editor, 900), (make, 0), (linker, 0)])

fn busy_app() -> App {
  var app = App.new()
  app.read_lines(lines([
    first_snapshot,
    exit(250, sample("cc", 30, started: 110, ppid: 10), 140),
    exit(260, sample("as", 31, started: 240, ppid: 10), 20),
    snapshot(300, [(init, 0), (editor, 921), (make, 2), (linker, 100)]),
  ]))
  app
}

fn press(edit app: App, keys: Str, size: (Int, Int) = (80, 12)) -> tui.Frame {
  var session = ui.Session.new(size)
  _ = session.render((edit provider) => with ui.View = edit provider { show(edit app, :following) })
  session.send_keys(keys)
  session.render((edit provider) => with ui.View = edit provider { show(edit app, :following) })
}

test "each branch shows its own share, its descendants' and its history" {
  var app = busy_app()
  expect press(edit app, "").text().lines()[..6].join("\n") == """
    All 4 running                                            141.5   1183          █
    PROCESS                               PID   OWN%  DESC% TOTAL%  TICKS    HISTORY
    ▾ init                                  1    0.0  141.5  141.5   1183          █
    ├─▾ make +2 exited: cc                 10    1.0  130.0  131.0    262          █
    │ └── ld                               11   50.0    0.0   50.0    100          ▄
    └── editor                             20   10.5    0.0   10.5    921          ▁
    """
}

test "shares aren't known until the second snapshot" {
  var app = App.new()
  expect press(edit app, "").text().contains("Waiting for the first snapshot.")
  app.read_lines(lines([first_snapshot]))
  expect press(edit app, "").text().contains("20      -      -      -    900")
}

test "a bad line is reported, and changes no row" {
  var app = busy_app()
  before = press(edit app, "").text()
  app.read_lines([copy "nonsense".bytes, ['\r']] + lines([first_snapshot]))
  after = press(edit app, "").text()
  expect after.lines()[..6] == before.lines()[..6]
  expect after.contains(
    "Skipped line 7 and 1 earlier: the snapshot isn't later than the one at 300"
  )
}

test "a long or hostile name can't disturb the figures" {
  var app = App.new()
  name = "\x1b[2J\n\t" + "界".repeat(99)
  app.read_lines(lines([snapshot(1, [(sample(name, 7, started: 0, ppid: 0), 42)])]))
  text = press(edit app, "").text()
  expect text.lines()[2].contains("7      -      -      -     42") and not text.contains("\x1b")
}

test "a screen of any size can be drawn" (width: u8, height: u8) {
  var app = busy_app()
  _ = press(edit app, "", (width, height))
}

fn selected_after(edit app: App, keys: Str, size: (Int, Int) = (80, 12)) -> Text {
  ui.highlighted_text(press(edit app, keys, size))
}

test "the highlight stays on its process through every order" {
  var app = busy_app(), rows = Set<Size?>()
  for keys in ["j", "s", "r", "s", "r", "s", "r", "s", "r", "s", "r"] {
    expect selected_after(edit app, keys).contains("make")
    rows.add(app.cursor())
  }

  expect rows.size == 2 and press(edit app, "").text().contains("by total, reversed")
}

test "a folded branch hides its rows and keeps its figures" {
  var app = busy_app()
  open = selected_after(edit app, "j")
  expect selected_after(edit app, " ") == open.replace("▾", "▸")
  expect not press(edit app, "").text().contains("── ld")
  expect press(edit app, "\r").text().contains("── ld")
}

test "Left and Right walk out of and into a branch" {
  var app = busy_app()
  expect selected_after(edit app, "\x1b[C\x1b[C\x1b[C").contains("ld")
  expect selected_after(edit app, "\x1b[D").contains("▾ make")
  expect selected_after(edit app, "h").contains("▸ make")
  expect selected_after(edit app, "hhh").contains("▸ init")
  expect selected_after(edit app, "ll").contains("▸ make")
}

test "a short screen scrolls to the selection" {
  var app = busy_app()
  expect selected_after(edit app, "\x1b[6~", (80, 6)).contains("ld")
  expect selected_after(edit app, "\x1b[Fj", (80, 6)).contains("editor")
  expect selected_after(edit app, "r", (80, 6)).contains("editor")
  expect selected_after(edit app, "\x1b[Hk", (80, 6)).contains("init")
}

test "the details say what exited helpers used" {
  var app = busy_app()
  expect press(edit app, "j").text().contains("make (10): started at 5; 80.0% went to 2 that just")
}

test "a reused number takes neither the selection nor the fold" {
  var app = busy_app()
  _ = press(edit app, "j ")
  reuser = sample("backup", 10, started: 350, ppid: 1)
  child = sample("gzip", 11, started: 351, ppid: 10)
  app.read_lines(lines([snapshot(400, [(init, 0), (reuser, 1), (child, 30)])]))
  expect selected_after(edit app, "").contains("make (exited)")
  moved_on = press(edit app, "k").text()
  expect moved_on.contains("▾ backup") and not moved_on.contains("make")
}

test "keys do no harm before there are any rows" {
  var app = App.new()
  expect press(edit app, "jkhl sr\x1b[F").text().contains("Waiting")
}
