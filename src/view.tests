import random
import ./record { Pid, Ticks }
import ./samples {
  Sample, busy_build, numbered_family, alpha, beta, editor, exit, init, lines, linker, make, sample,
  siblings, snapshot, zed,
}
import ./screens {
  app_after, end_key, enter_key, home_key, left_key, page_down_key, page_up_key, pinned_line, press,
  right_key, screen, selected,
}

test "each branch shows its own share, its descendants' and its history" {
  var app = app_after(busy_build)
  expect press(edit app, "").text().lines()[..6].join("\n") == """
    All 4 running                                            141.5   1183          █
    PROCESS                               PID   OWN%  DESC% TOTAL%  TICKS    HISTORY
    ▾ init                                  1    0.0  141.5  141.5   1183          █
    ├─▾ make +2 exited: cc                 10    1.0  130.0  131.0    262          █
    │ └── ld                               11   50.0    0.0   50.0    100          ▄
    └── editor                             20   10.5    0.0   10.5    921          ▁
    """
}

test "shares aren't known until the second snapshot" {
  var app = App.new()
  expect press(edit app, "").text().contains("Waiting for the first snapshot.")
  app.read_lines(lines(busy_build[..1]))
  expect press(edit app, "").text().contains("20      -      -      -    900")
}

test "an exit is announced, and counted at the next snapshot" {
  var app = app_after(busy_build)
  app.read_lines(lines([exit(350, linker, 110)]))
  expect press(edit app, "").text().contains("1 exit will be counted at the next snapshot.")
  app.read_lines(lines([snapshot(400, [(init, 0), (make, 2)])]))
  shown = press(edit app, "").text()
  expect shown.contains("10    0.0   10.0   10.0    272") and not shown.contains("will be")
}

test "a long or hostile name can't disturb the figures" {
  name = "\x1b[2J\n\t" + "界".repeat(99)
  var app = app_after([snapshot(1, [(sample(name, 7, started: 0, ppid: 0), 42)])])
  text = press(edit app, "").text()
  expect text.lines()[2].contains("7      -      -      -     42") and not text.contains("\x1b")
}

fn family_screen(ppids: [Pid], width: Int) -> Text {
  var app = app_after(numbered_family(ppids))
  press(edit app, "", (width, ppids.size + 5)).text()
}

fn left_of_name(shown: Str, pid: Int) -> Text {
  line = shown.lines().first_where(text => text.contains("<{pid}>")) else panic("it has a row")
  line.cut('<').0
}

test "a deep child doesn't look like its parent's sibling" {
  shown = family_screen([0, 1, 2, 3, 4, 5, 6, 7, 8, 9, 10, 11], 80)
  expect left_of_name(shown, 11) != left_of_name(shown, 10)
}

// A reader goes by a number if the row has one, and otherwise by how far it's indented.
fn depth_as_drawn(shown: Str, pid: Int) -> Int {
  left = left_of_name(shown, pid)
  left.words().filter_map(word => word.to_int()).first() else left.char_count() / 2 - 1
}

type Width = Int where 30 <= it <= 200

test "each row shows how deep it is, in any family and at any width" (seed: u32, width: Width) {
  var rng = random.new(seed)
  ppids: List<Pid> = List.filled_by(40, i => max(i - rng.below(3), 0))
  shown = family_screen(ppids, width)
  for i, ppid in ppids {
    expect depth_as_drawn(shown, i + 1)
      == if ppid == 0 { 0 } else { depth_as_drawn(shown, ppid) + 1 }
  }
}

table headings_at(width: Int) -> Str {
  76       => "PROCESS PID OWN% DESC% TOTAL% TICKS HISTORY"
  75 or 62 => "PROCESS PID OWN% DESC% TOTAL% HISTORY"
  61 or 52 => "PROCESS OWN% DESC% TOTAL% HISTORY"
  51 or 40 => "PROCESS OWN% DESC% TOTAL%"
  else     => "PROCESS TOTAL%"
}

test "a narrow screen leaves out TICKS, then PID, then HISTORY, and then OWN% and DESC%" {
  var app = app_after(siblings)
  width = each(76, 75, 62, 61, 52, 51, 40, 39)
  headings = press(edit app, "", (width, 12)).text().lines()[1]
  expect headings.words().list().join(" ") == headings_at(width)
}

test "a history has 10 bars, or 20 on a screen of 100 columns" {
  var app = app_after(List.filled_by(26, i => snapshot(100 * (i + 1), [(init, 100 * (i + 1))])))
  expect press(edit app, "", (99, 12)).text().lines()[2].ends_with(" " + "█".repeat(10))
  expect press(edit app, "", (100, 12)).text().lines()[2].ends_with(" " + "█".repeat(20))
}

test "a screen of any size can be drawn" (width: u8, height: u8) {
  var app = app_after(busy_build)
  _ = press(edit app, "", (width, height))
}

test "the highlight stays on its process through every order" {
  var app = app_after(busy_build), rows = Set<Size?>()
  for keys in ["j", "s", "r", "s", "r", "s", "r", "s", "r", "s", "r"] {
    expect selected(edit app, keys).contains("make")
    rows.add(app.cursor())
  }

  expect rows.size == 2 and press(edit app, "").text().contains("by total, reversed")
}

// The names of init's children, and the order that the last line gives.
fn order_after(edit app: App, keys: Str) -> Text {
  text = screen(edit app, keys)
  names = text[3..6].map(row => row.words().list()[1])
  "{names.join(" ")} by {text[11].cut_text("by ").1 else ""}"
}

test "names sort without regard to case, and s undoes r" {
  var app = app_after(siblings)
  expect order_after(edit app, "") == "Beta Zed alpha by total"
  expect order_after(edit app, "ssss") == "alpha Beta Zed by name"
  expect order_after(edit app, "r") == "Zed Beta alpha by name, reversed"
  expect order_after(edit app, "s") == "Beta Zed alpha by total"
}

test "a folded branch hides its rows and keeps its figures" {
  var app = app_after(busy_build)
  open = selected(edit app, "j")
  expect selected(edit app, " ") == open.replace("▾", "▸")
  expect not press(edit app, "").text().contains("── ld")
  expect press(edit app, enter_key).text().contains("── ld")
}

test "Left and Right walk out of and into a branch" {
  var app = app_after(busy_build)
  expect selected(edit app, right_key.repeat(3)).contains("ld")
  expect selected(edit app, left_key).contains("▾ make")
  expect selected(edit app, "h").contains("▸ make")
  expect selected(edit app, "hhh").contains("▸ init")
  expect selected(edit app, "ll").contains("▸ make")
}

test "a short screen scrolls to the selection" {
  var app = app_after(busy_build)
  expect selected(edit app, page_down_key, (80, 7)).contains("ld")
  expect press(edit app, "", (80, 7)).text().contains("PROCESS ↑1 more ↓1 more")
  expect selected(edit app, "{end_key}j", (80, 7)).contains("editor")
  expect selected(edit app, "r", (80, 7)).contains("editor")
  expect selected(edit app, "{home_key}k", (80, 7)).contains("init")
}

test "the details say what exited helpers used" {
  var app = app_after(busy_build)
  expect press(edit app, "j").text().contains("make (10): started at 5; 80.0% went to 2 that just")
}

test "the details say when a process was gone by, until its exit record says when it exited" {
  var app = app_after(siblings)
  expect selected(edit app, end_key).contains("alpha")
  others: List<(Sample, Ticks)> = [(init, 0), (zed, 20), (beta, 30)]
  app.read_lines(lines([snapshot(300, others)]))
  expect screen(edit app, "")[10] == "alpha (3): started at 1, gone by 300"
  app.read_lines(lines([exit(250, alpha, 15), snapshot(400, others)]))
  expect screen(edit app, "")[10] == "alpha (3): started at 1, exited at 250"
  expect screen(edit app, "")[3].starts_with("├── alpha (exited) 3 5.0 0.0 5.0 15 ")
}

test "the details say if a held view has no record of the process yet" {
  late = sample("late", 5, started: 250, ppid: 1)
  third = snapshot(300, [(init, 0), (zed, 20), (alpha, 10), (beta, 30), (late, 40)])
  var app = app_after(siblings + [third])
  expect screen(edit app, "j[")[10] == "late (5): started at 250, no record yet"
}

test "a reused number takes neither the selection nor the fold" {
  var app = app_after(busy_build)
  _ = press(edit app, "j ")
  reuser = sample("backup", 10, started: 350, ppid: 1)
  child = sample("gzip", 11, started: 351, ppid: 10)
  app.read_lines(lines([snapshot(400, [(init, 0), (reuser, 1), (child, 30)])]))
  expect selected(edit app, "").contains("make (exited)")
  moved_on = press(edit app, "k").text()
  expect moved_on.contains("▾ backup") and not moved_on.contains("make")
}

test "keys do no harm before there are any rows" {
  var app = App.new()
  expect press(edit app, "jkhl srp{end_key}").text().contains("Waiting")
}

test "a pinned process keeps its line while the rows move around it" {
  var app = app_after(busy_build)
  pinned = pinned_line(press(edit app, "jjjp"))
  expect pinned is some((5, text)) and text.contains("◆ editor")
  app.read_lines(lines([snapshot(400, [(init, 0), (editor, 999), (make, 2), (linker, 100)])]))
  shown = press(edit app, "").text()
  expect shown.lines()[4].contains("init") and shown.lines()[5].contains("├── ◆ editor")
  expect shown.lines()[6].contains("make")
  expect press(edit app, "p").text().lines()[3].contains("├── editor")
}

test "a pin takes the last line of a short screen, gets its own back, and moves with p" {
  var app = app_after(siblings)
  expect pinned_line(press(edit app, "{end_key}p{home_key}")) is some((5, text))
    and text.contains("alpha")
  short = press(edit app, "", (80, 7))
  expect pinned_line(short) is some((3, text)) and text.contains("alpha")
  expect ui.highlighted_text(short).contains("init") and short.text().lines()[2].contains("init")
  expect pinned_line(press(edit app, "")) is some((5, text)) and text.contains("alpha")
  moved = press(edit app, "jp")
  expect pinned_line(moved) is some((3, text)) and text.contains("Beta")
  expect moved.text().count("◆") == 1
}

test "the selection can leave a pin behind" {
  var app = app_after(busy_build)
  frame = press(edit app, "jpjj", (80, 7))
  expect ui.highlighted_text(frame).contains("editor")
  expect pinned_line(frame) is some((3, text)) and text.starts_with("╌╌╌╌ ◆ make")
  expect frame.text().contains("PROCESS ↑2 more  ")
}

test "a warning doesn't push a pin off the last line" {
  var app = app_after(busy_build)
  pinned = pinned_line(press(edit app, "jp", (80, 7)))
  app.read_lines([copy "nonsense".bytes])
  expect pinned is not none and pinned_line(press(edit app, "", (80, 7))) == pinned
}

test "a pin outlasts a fold above it, an exit and the reuse of its number" {
  var app = app_after(busy_build)
  _ = press(edit app, "jjpkk ")
  app.read_lines(lines([
    snapshot(400, [(init, 0), (sample("gzip", 11, started: 351, ppid: 1), 3)]),
  ]))
  expect pinned_line(press(edit app, "")) is some((4, text)) and text.contains("◆ ld (exited)")
}

test "a fold far above a pin hides all but the way down to it" {
  var app = app_after(busy_build)
  compiler = sample("cc", 12, started: 350, ppid: 10)
  app.read_lines(lines([snapshot(400, [(init, 0), (make, 2), (linker, 200), (compiler, 1)])]))
  expect press(edit app, "jjpkk").text().contains("── cc")
  folded = press(edit app, " ").text()
  expect folded.contains("▸ init") and folded.contains("◆ ld") and not folded.contains("── cc")
}

test "Right stays put on a pinned branch whose children are folded away" {
  var app = app_after(busy_build)
  backup = sample("backup", 30, started: 350, ppid: 0)
  app.read_lines(lines([snapshot(400, [(init, 0), (make, 2), (linker, 200), (backup, 0)])]))
  expect selected(edit app, "jpk jl").contains("◆ make")
  expect selected(edit app, "k jl").contains("── ld")
}

type Number = Int where 1 <= it <= 6
type Height = Int where 7 <= it <= 13

// `start` replaces any process that has the number.
type Action =
  | up
  | down
  | left
  | fold
  | pin
  | sort
  | reverse_order
  | hide
  | start(Number, Number, u8)
  | stop(Number)

table keys_for(action: Action) -> Str {
  :up            => "k"
  :down          => "j"
  :left          => "h"
  :fold          => " "
  :pin           => "p"
  :sort          => "s"
  :reverse_order => "r"
  :hide          => "i"
  else           => ""
}

// In the next test, each process has a name of its own, in angle brackets.
fn name_on(line: Str) -> Text { (line.cut('<').1 else "").cut('>').0 }

fn pinned_name(frame: tui.Frame) -> (Int, Text)? {
  pinned_line(frame).map(((at, text)) => (at, name_on(text)))
}

test "on the screen, only a move changes the selection, and only p the pin" (
  actions: List<Action>,
  height: Height,
) {
  var now = 10
  var listed: List<(Sample, Ticks)> =
    List.filled_by(6, i => (sample("<{i}>", i + 1, started: i, ppid: (i + 1) / 2), 0))
  var app = app_after([snapshot(now, listed)])
  var before = press(edit app, "", (120, height))
  for action in actions {
    if action is :start(pid, _, _) | :stop(pid) {
      now += 1
      listed.retain(((process, _)) => process.id.pid != pid)
      if action is :start(_, ppid, ticks) {
        listed.push((sample("<{now}>", pid, now, ppid), ticks))
      }

      app.read_lines(lines([snapshot(now, listed)]))
    }

    after = press(edit app, keys_for(action), (120, height))
    chosen = name_on(ui.highlighted_text(after))
    expect not chosen.is_empty()
    if action is not :up | :down | :left { expect chosen == name_on(ui.highlighted_text(before)) }
    if action is not :pin {
      expect pinned_name(after) == pinned_name(before)
    } else if pinned_name(before) is some((_, name)) and name == chosen {
      expect pinned_name(after) is none
    } else {
      line = before.text().lines().find_where(text => name_on(text) == chosen)
      expect pinned_name(after) is some((at, name)) and at == line and name == chosen
    }

    before = after
  }
}
