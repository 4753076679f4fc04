import ./monitor { monitor_after }
import ./record { Record, Ticks }
import ./samples { Sample, editor, exit, init, linker, make, sample, snapshot }

// Two snapshots, with these exits between them. Every process but init is busy.
fn busy_file(exits: [Record] = []) -> List<Record> {
  [snapshot(100, [(init, 0), (editor, 900), (make, 0), (linker, 0)])]
    + exits
    + [snapshot(200, [(init, 0), (editor, 910), (make, 1), (linker, 50)])]
}

fn names(monitor: Monitor, order: Order = Order {}, folded: [Id] = [], kept: [Id] = []) -> Text {
  build(monitor, order, Set.of(folded), kept).rows.map(row => monitor.name(row.id)).join(" ")
}

test "siblings are sorted, and each takes its branch along" {
  monitor = monitor_after(busy_file())
  (make_first, editor_first) = ("init make ld editor", "init editor make ld")
  expect names(monitor, Order { key: each(:total, :pid) }) == make_first
  expect names(monitor, Order { key: each(:own, :ticks, :name) }) == editor_first
  expect names(monitor, Order { is_reversed: true }) == editor_first
}

test "a fold hides a branch, apart from what has to be kept" {
  monitor = monitor_after(busy_file())
  expect names(monitor, folded: [make.id]) == "init make editor"
  expect names(monitor, folded: [init.id]) == "init"
  expect names(monitor, folded: [init.id], kept: [linker.id]) == "init make ld"
}

test "an exited process has a row only for a descendant's sake, or if it's kept" {
  monitor = monitor_after(busy_file([exit(150, make, 1), exit(150, editor, 910)]))
  expect names(monitor) == "init make ld"
  expect names(monitor, kept: [editor.id]) == "init make ld editor"
}

test "exits are noted on the nearest ancestor that has a row" {
  monitor = monitor_after(busy_file([
    exit(120, sample("cc", 31, started: 110, ppid: 30), 8),
    exit(130, sample("cc", 32, started: 120, ppid: 30), 9),
    exit(130, sample("sh", 30, started: 110, ppid: 10), 0),
    exit(130, sample("stray", 40, started: 110, ppid: 99), 5),
  ]))
  helpers = Exits { count: 3, ticks_by_name: Map.of_pairs([("cc", 17), ("sh", 0)]) }
  open = build(monitor, Order {}, Set(), [])
  expect open.rows.map(row => row.exits) == [Exits {}, helpers, Exits {}, Exits {}]
  expect open.stray_exits == Exits { count: 1, ticks_by_name: Map.of_pairs([("stray", 5)]) }
  expect build(monitor, Order {}, Set.of([init.id]), []).rows[0].exits == helpers
}

test "kept processes that haven't been seen come last in any order, by number and then by start" {
  monitor = monitor_after(busy_file())
  order = Order { key: each(SortKey.all), is_reversed: each(false, true) }
  usual = build(monitor, order, Set(), []).rows
  unseen = [Id { pid: 2, started: 900 }, Id { pid: 10, started: 300 }, Id { pid: 10, started: 400 }]
  rows = build(monitor, order, Set.of(unseen), [unseen[2], unseen[0], unseen[1], unseen[2]]).rows
  expect rows[..usual.size] == usual and rows[usual.size..].map(row => row.id) == unseen
  expect rows[usual.size..].all(row => row.parent_row is none and row.shape is :leaf)
}

// The rows that are left of this file when idle ones are hidden, and how many are hidden.
fn unhidden(file: [Record], folded: [Id] = [], kept: [Id] = []) -> (Text, Int) {
  monitor = monitor_after(file)
  outline = build(monitor, Order {}, Set.of(folded), kept, hides_idle: true)
  (outline.rows.map(row => monitor.name(row.id)).join(" "), outline.hidden_count)
}

const at_rest = snapshot(300, [(init, 0), (editor, 910), (make, 1), (linker, 50)])

test "a tick saves a row and its ancestors from being hidden, but not its children" {
  expect unhidden(busy_file()) == ("init make ld editor", 0)
  expect unhidden(busy_file() + [at_rest]) == ("", 4)
  one_tick = snapshot(300, [(init, 0), (editor, 910), (make, 2), (linker, 50)])
  expect unhidden(busy_file() + [one_tick]) == ("init make", 2)
}

test "an exit with no ticks saves a branch from being hidden, with or without a row of its own" {
  expect unhidden(busy_file() + [exit(250, linker, 50), at_rest]) == ("init make", 1)
  expect unhidden(busy_file() + [exit(250, make, 1), at_rest]) == ("init make", 2)
}

test "an exit saves a branch from being hidden whenever it's noted, and a repeated record doesn't" {
  listed: List<(Sample, Ticks)> = [(init, 0), (editor, 910), (make, 1)]
  left_out = snapshot(300, listed)
  late = [left_out, exit(250, linker, 50), snapshot(400, listed)]
  expect unhidden(busy_file() + [left_out]) == ("init make", 1)
  expect unhidden(busy_file() + late) == ("init make", 1)
  expect unhidden(busy_file() + late + [late[1], snapshot(500, listed)]) == ("", 3)
}

test "an idle process that's kept has a row, and what's folded away isn't counted as hidden" {
  file = busy_file() + [at_rest]
  expect unhidden(file, kept: [make.id]) == ("init make", 2)
  expect unhidden(file, folded: [make.id]) == ("", 3)
  expect unhidden(file, folded: [init.id], kept: [linker.id]) == ("init make ld", 0)
}

test "nothing is idle in the first snapshot" {
  expect unhidden([at_rest]) == ("init make ld editor", 0)
}
