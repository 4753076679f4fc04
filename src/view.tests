// How the table, the status line and the details are drawn.
import random
import ./record { Pid, Ticks }
import ./samples {
  Sample, alpha, beta, busy_build, exit, init, lines, linker, make, numbered_family, sample,
  siblings, snapshot, zed,
}
import ./screens { app_after, end_key, press, screen, selected }

test "the example in README.md gives the screen that it shows" {
  var app = App.new()
  file = [
    `{"type":"snapshot","at":100,"processes":[{"pid":10,"started":5,"ppid":1,"ticks":7,"name":"make"}]}`,
    `{"type":"exit","at":160,"pid":11,"started":110,"ppid":10,"ticks":40,"name":"cc"}`,
    `{"type":"snapshot","at":200,"processes":[{"pid":10,"started":5,"ppid":1,"ticks":9,"name":"make"}]}`,
  ]

  app.read_lines(file.map(line => copy line.bytes))
  expect press(edit app, "", (80, 7)).text().trim_end() == """
    All 1 running                                             42.0     49          ▄
    PROCESS                               PID   OWN%  DESC% TOTAL%  TICKS    HISTORY
    ─ make +1 exited: cc                   10    2.0   40.0   42.0     49          ▄


    make (10): started at 5; 40.0% went to 1 that just exited
    q quit  ↑↓ move  Space fold  s r sort  p pin  i idle  []\{} b n travel   by total
    """
}

test "each branch shows its own share, its descendants' and its history" {
  var app = app_after(busy_build)
  expect press(edit app, "").text().lines()[..6].join("\n") == """
    All 4 running                                            141.5   1183          █
    PROCESS                               PID   OWN%  DESC% TOTAL%  TICKS    HISTORY
    ▾ init                                  1    0.0  141.5  141.5   1183          █
    ├─▾ make +2 exited: cc                 10    1.0  130.0  131.0    262          █
    │ └── ld                               11   50.0    0.0   50.0    100          ▄
    └── editor                             20   10.5    0.0   10.5    921          ▁
    """
}

test "shares aren't known until the second snapshot" {
  var app = App.new()
  expect press(edit app, "").text().contains("Waiting for the first snapshot.")
  app.read_lines(lines(busy_build[..1]))
  expect press(edit app, "").text().contains("20      -      -      -    900")
}

test "an exit is announced, and counted at the next snapshot" {
  var app = app_after(busy_build)
  app.read_lines(lines([exit(350, linker, 110)]))
  expect press(edit app, "").text().contains("1 exit will be counted at the next snapshot.")
  app.read_lines(lines([snapshot(400, [(init, 0), (make, 2)])]))
  shown = press(edit app, "").text()
  expect shown.contains("10    0.0   10.0   10.0    272") and not shown.contains("will be")
}

test "a long or hostile name can't disturb the figures" {
  name = "\x1b[2J\n\t" + "界".repeat(99)
  var app = app_after([snapshot(1, [(sample(name, 7, started: 0, ppid: 0), 42)])])
  text = press(edit app, "").text()
  expect text.lines()[2].contains("7      -      -      -     42") and not text.contains("\x1b")
}

fn family_screen(ppids: [Pid], width: Int) -> Text {
  var app = app_after(numbered_family(ppids))
  press(edit app, "", (width, ppids.size + 5)).text()
}

fn left_of_name(shown: Str, pid: Int) -> Text {
  line = shown.lines().first_where(text => text.contains("<{pid}>")) else panic("it has a row")
  line.cut('<').0
}

test "a deep child doesn't look like its parent's sibling" {
  shown = family_screen([0, 1, 2, 3, 4, 5, 6, 7, 8, 9, 10, 11], 80)
  expect left_of_name(shown, 11) != left_of_name(shown, 10)
}

// A reader goes by a number if the row has one, and otherwise by how far it's indented.
fn depth_as_drawn(shown: Str, pid: Int) -> Int {
  left = left_of_name(shown, pid)
  left.words().filter_map(word => word.to_int()).first() else left.char_count() / 2 - 1
}

type Width = Int where 30 <= it <= 200

test "each row shows how deep it is, in any family and at any width" (seed: u32, width: Width) {
  var rng = random.new(seed)
  ppids: List<Pid> = List.filled_by(40, i => max(i - rng.below(3), 0))
  shown = family_screen(ppids, width)
  for i, ppid in ppids {
    expect depth_as_drawn(shown, i + 1)
      == if ppid == 0 { 0 } else { depth_as_drawn(shown, ppid) + 1 }
  }
}

table headings_at(width: Int) -> Str {
  76       => "PROCESS PID OWN% DESC% TOTAL% TICKS HISTORY"
  75 or 62 => "PROCESS PID OWN% DESC% TOTAL% HISTORY"
  61 or 52 => "PROCESS OWN% DESC% TOTAL% HISTORY"
  51 or 40 => "PROCESS OWN% DESC% TOTAL%"
  else     => "PROCESS TOTAL%"
}

test "a narrow screen leaves out TICKS, then PID, then HISTORY, and then OWN% and DESC%" {
  var app = app_after(siblings)
  width = each(76, 75, 62, 61, 52, 51, 40, 39)
  headings = press(edit app, "", (width, 12)).text().lines()[1]
  expect headings.words().list().join(" ") == headings_at(width)
}

test "a history has 10 bars, or 20 on a screen of 100 columns" {
  var app = app_after(List.filled_by(26, i => snapshot(100 * (i + 1), [(init, 100 * (i + 1))])))
  expect press(edit app, "", (99, 12)).text().lines()[2].ends_with(" " + "█".repeat(10))
  expect press(edit app, "", (100, 12)).text().lines()[2].ends_with(" " + "█".repeat(20))
}

test "a screen of any size can be drawn" (width: u8, height: u8) {
  var app = app_after(busy_build)
  _ = press(edit app, "", (width, height))
}

test "the details say what exited helpers used" {
  var app = app_after(busy_build)
  expect press(edit app, "j").text().contains("make (10): started at 5; 80.0% went to 2 that just")
}

test "the details say when a process was gone by, until its exit record says when it exited" {
  var app = app_after(siblings)
  expect selected(edit app, end_key).contains("alpha")
  others: List<(Sample, Ticks)> = [(init, 0), (zed, 20), (beta, 30)]
  app.read_lines(lines([snapshot(300, others)]))
  expect screen(edit app, "")[10] == "alpha (3): started at 1, gone by 300"
  app.read_lines(lines([exit(250, alpha, 15), snapshot(400, others)]))
  expect screen(edit app, "")[10] == "alpha (3): started at 1, exited at 250"
  expect screen(edit app, "")[3].starts_with("├── alpha (exited) 3 5.0 0.0 5.0 15 ")
}

test "the details say if a held view has no record of the process yet" {
  late = sample("late", 5, started: 250, ppid: 1)
  third = snapshot(300, [(init, 0), (zed, 20), (alpha, 10), (beta, 30), (late, 40)])
  var app = app_after(siblings + [third])
  expect screen(edit app, "j[")[10] == "late (5): started at 250, no record yet"
}
