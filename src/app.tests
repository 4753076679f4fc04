// Selecting, sorting, folding and pinning. The helpers at the top are for other files' tests, which
// can't reach an App's private fields.
import extra/term_ui as ui
import extra/tui
import ./record { Ticks }
import ./samples {
  Sample, busy_build, editor, init, lines, linker, make, sample, siblings, snapshot,
}
import ./screens {
  app_after, end_key, enter_key, home_key, left_key, page_down_key, pinned_line, press, right_key,
  screen, selected,
}
import ./timeline { Budget }

// An app that spaces its checkpoints by this budget.
pub fn with_budget(budget: Budget) -> App { App { recording: Recording.new(budget) } }

// The same app, but that its rows and numbers come from `monitor`, live or held.
pub fn with_monitor(app: App, monitor: Monitor) -> App {
  var twin = App {
    ..app,
    recording: recording.with_live_monitor(app.recording, monitor),
    travel: travel.with_held_monitor(app.travel, monitor),
  }

  twin.arrange()
  twin
}

// No key folds a row that has no children or isn't selected, but it may have been folded earlier.
pub fn mark_as_folded(edit app: App, id: Id) { app.folded.add(id) }

test "the highlight stays on its process through every order" {
  var app = app_after(busy_build), rows = Set<Size?>()
  for keys in ["j", "s", "r", "s", "r", "s", "r", "s", "r", "s", "r"] {
    expect selected(edit app, keys).contains("make")
    rows.add(app.cursor())
  }

  expect rows.size == 2 and press(edit app, "").text().contains("by total, reversed")
}

// The names of init's children, and the order that the last line gives.
fn order_after(edit app: App, keys: Str) -> Text {
  text = screen(edit app, keys)
  names = text[3..6].map(row => row.words().list()[1])
  "{names.join(" ")} by {text[11].cut_text("by ").1 else ""}"
}

test "names sort without regard to case, and s undoes r" {
  var app = app_after(siblings)
  expect order_after(edit app, "") == "Beta Zed alpha by total"
  expect order_after(edit app, "ssss") == "alpha Beta Zed by name"
  expect order_after(edit app, "r") == "Zed Beta alpha by name, reversed"
  expect order_after(edit app, "s") == "Beta Zed alpha by total"
}

test "a folded branch hides its rows and keeps its figures" {
  var app = app_after(busy_build)
  open = selected(edit app, "j")
  expect selected(edit app, " ") == open.replace("▾", "▸")
  expect not press(edit app, "").text().contains("── ld")
  expect press(edit app, enter_key).text().contains("── ld")
}

test "Left and Right walk out of and into a branch" {
  var app = app_after(busy_build)
  expect selected(edit app, right_key.repeat(3)).contains("ld")
  expect selected(edit app, left_key).contains("▾ make")
  expect selected(edit app, "h").contains("▸ make")
  expect selected(edit app, "hhh").contains("▸ init")
  expect selected(edit app, "ll").contains("▸ make")
}

test "a short screen scrolls to the selection" {
  var app = app_after(busy_build)
  expect selected(edit app, page_down_key, (80, 7)).contains("ld")
  expect press(edit app, "", (80, 7)).text().contains("PROCESS ↑1 more ↓1 more")
  expect selected(edit app, "{end_key}j", (80, 7)).contains("editor")
  expect selected(edit app, "r", (80, 7)).contains("editor")
  expect selected(edit app, "{home_key}k", (80, 7)).contains("init")
}

test "a reused number takes neither the selection nor the fold" {
  var app = app_after(busy_build)
  _ = press(edit app, "j ")
  reuser = sample("backup", 10, started: 350, ppid: 1)
  child = sample("gzip", 11, started: 351, ppid: 10)
  app.read_lines(lines([snapshot(400, [(init, 0), (reuser, 1), (child, 30)])]))
  expect selected(edit app, "").contains("make (exited)")
  moved_on = press(edit app, "k").text()
  expect moved_on.contains("▾ backup") and not moved_on.contains("make")
}

test "keys do no harm before there are any rows" {
  var app = App.new()
  expect press(edit app, "jkhl srp{end_key}").text().contains("Waiting")
}

test "a pinned process keeps its line while the rows move around it" {
  var app = app_after(busy_build)
  pinned = pinned_line(press(edit app, "jjjp"))
  expect pinned is some((5, text)) and text.contains("◆ editor")
  app.read_lines(lines([snapshot(400, [(init, 0), (editor, 999), (make, 2), (linker, 100)])]))
  shown = press(edit app, "").text()
  expect shown.lines()[4].contains("init") and shown.lines()[5].contains("├── ◆ editor")
  expect shown.lines()[6].contains("make")
  expect press(edit app, "p").text().lines()[3].contains("├── editor")
}

test "a pin takes the last line of a short screen, gets its own back, and moves with p" {
  var app = app_after(siblings)
  expect pinned_line(press(edit app, "{end_key}p{home_key}")) is some((5, text))
    and text.contains("alpha")
  short = press(edit app, "", (80, 7))
  expect pinned_line(short) is some((3, text)) and text.contains("alpha")
  expect ui.highlighted_text(short).contains("init") and short.text().lines()[2].contains("init")
  expect pinned_line(press(edit app, "")) is some((5, text)) and text.contains("alpha")
  moved = press(edit app, "jp")
  expect pinned_line(moved) is some((3, text)) and text.contains("Beta")
  expect moved.text().count("◆") == 1
}

test "the selection can leave a pin behind" {
  var app = app_after(busy_build)
  frame = press(edit app, "jpjj", (80, 7))
  expect ui.highlighted_text(frame).contains("editor")
  expect pinned_line(frame) is some((3, text)) and text.starts_with("╌╌╌╌ ◆ make")
  expect frame.text().contains("PROCESS ↑2 more  ")
}

test "a warning doesn't push a pin off the last line" {
  var app = app_after(busy_build)
  pinned = pinned_line(press(edit app, "jp", (80, 7)))
  app.read_lines([copy "nonsense".bytes])
  expect pinned is not none and pinned_line(press(edit app, "", (80, 7))) == pinned
}

test "a pin outlasts a fold above it, an exit and the reuse of its number" {
  var app = app_after(busy_build)
  _ = press(edit app, "jjpkk ")
  app.read_lines(lines([
    snapshot(400, [(init, 0), (sample("gzip", 11, started: 351, ppid: 1), 3)]),
  ]))
  expect pinned_line(press(edit app, "")) is some((4, text)) and text.contains("◆ ld (exited)")
}

test "a fold far above a pin hides all but the way down to it" {
  var app = app_after(busy_build)
  compiler = sample("cc", 12, started: 350, ppid: 10)
  app.read_lines(lines([snapshot(400, [(init, 0), (make, 2), (linker, 200), (compiler, 1)])]))
  expect press(edit app, "jjpkk").text().contains("── cc")
  folded = press(edit app, " ").text()
  expect folded.contains("▸ init") and folded.contains("◆ ld") and not folded.contains("── cc")
}

test "Right stays put on a pinned branch whose children are folded away" {
  var app = app_after(busy_build)
  backup = sample("backup", 30, started: 350, ppid: 0)
  app.read_lines(lines([snapshot(400, [(init, 0), (make, 2), (linker, 200), (backup, 0)])]))
  expect selected(edit app, "jpk jl").contains("◆ make")
  expect selected(edit app, "k jl").contains("── ld")
}

type Number = Int where 1 <= it <= 6
type Height = Int where 7 <= it <= 13

// `start` replaces any process that has the number.
type Action =
  | up
  | down
  | left
  | fold
  | pin
  | sort
  | reverse_order
  | hide
  | start(Number, Number, u8)
  | stop(Number)

table keys_for(action: Action) -> Str {
  :up            => "k"
  :down          => "j"
  :left          => "h"
  :fold          => " "
  :pin           => "p"
  :sort          => "s"
  :reverse_order => "r"
  :hide          => "i"
  else           => ""
}

// In the next test, each process has a name of its own, in angle brackets.
fn name_on(line: Str) -> Text { (line.cut('<').1 else "").cut('>').0 }

fn pinned_name(frame: tui.Frame) -> (Int, Text)? {
  pinned_line(frame).map(((at, text)) => (at, name_on(text)))
}

test "on the screen, only a move changes the selection, and only p the pin" (
  actions: List<Action>,
  height: Height,
) {
  var now = 10
  var listed: List<(Sample, Ticks)> =
    List.filled_by(6, i => (sample("<{i}>", i + 1, started: i, ppid: (i + 1) / 2), 0))
  var app = app_after([snapshot(now, listed)])
  var before = press(edit app, "", (120, height))
  for action in actions {
    if action is :start(pid, _, _) | :stop(pid) {
      now += 1
      listed.retain(((process, _)) => process.id.pid != pid)
      if action is :start(_, ppid, ticks) {
        listed.push((sample("<{now}>", pid, now, ppid), ticks))
      }

      app.read_lines(lines([snapshot(now, listed)]))
    }

    after = press(edit app, keys_for(action), (120, height))
    chosen = name_on(ui.highlighted_text(after))
    expect not chosen.is_empty()
    if action is not :up | :down | :left { expect chosen == name_on(ui.highlighted_text(before)) }
    if action is not :pin {
      expect pinned_name(after) == pinned_name(before)
    } else if pinned_name(before) is some((_, name)) and name == chosen {
      expect pinned_name(after) is none
    } else {
      line = before.text().lines().find_where(text => name_on(text) == chosen)
      expect pinned_name(after) is some((at, name)) and at == line and name == chosen
    }

    before = after
  }
}
