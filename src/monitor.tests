import ./ledger { branch_history }
import ./samples { Sample, editor, exit, init, linker, make, sample, snapshot }

const shell = sample("sh", 30, started: 110, ppid: 10)
const compiler = sample("cc", 31, started: 110, ppid: 30)

pub fn monitor_after(records: [Record]) -> Monitor {
  var monitor = Monitor.new()
  monitor.read(records)
  monitor
}

fn Monitor.read(edit self, records: [Record]) {
  for entry in records { @apply(entry) }
  @add_up()
}

fn Monitor.total(self, process: Sample) -> i128 { @ledger.lifetime.use_of(process.id).branch() }

test "helpers that no snapshot saw are charged to their family" {
  monitor = monitor_after([
    snapshot(100, [(make, 7), (init, 50)]),
    exit(150, compiler, 38),
    exit(151, shell, 2),
    snapshot(200, [(init, 50), (make, 8)]),
  ])
  expect branch_history(monitor.ledger, make.id) == [41]
    and branch_history(monitor.ledger, init.id) == [41]
  expect monitor.total(make) == 48 and monitor.total(init) == 98
  expect monitor.just_ended == Set.of([shell.id, compiler.id])
}

test "an exit adds only what snapshots haven't, however often it's repeated" {
  monitor = monitor_after([
    snapshot(100, [(make, 0), (linker, 10)]),
    exit(150, linker, 30),
    exit(150, linker, 30),
    snapshot(200, [(make, 0), (linker, 29)]),
    exit(150, linker, 30),
    snapshot(300, [(make, 0), (linker, 30)]),
  ])
  expect branch_history(monitor.ledger, make.id) == [20, 0] and monitor.total(make) == 30
  expect monitor.running == Set.of([make.id]) and monitor.just_ended.is_empty()
}

test "a process that vanishes keeps its ticks, and a late exit or a return adds the rest" {
  comes_back = each(false, true)
  var monitor =
    monitor_after([snapshot(100, [(make, 0), (linker, 10)]), snapshot(200, [(make, 0)])])
  expect monitor.total(make) == 10 and monitor.just_ended == Set.of([linker.id])
  if comes_back {
    monitor.read([snapshot(300, [(make, 0), (linker, 14)])])
  } else {
    monitor.read([exit(199, linker, 14), snapshot(300, [(make, 0)])])
  }

  expect branch_history(monitor.ledger, make.id) == [0, if comes_back { 2 } else { 4 }]
    and monitor.total(make) == 14
  expect monitor.running.has(linker.id) == comes_back
}

test "a parent whose record misses a snapshot still brings its child into the family" {
  monitor = monitor_after([
    snapshot(100, [(make, 0)]),
    exit(198, compiler, 80),
    snapshot(200, [(make, 0)]),
    exit(199, shell, 1),
    snapshot(300, [(make, 0)]),
  ])
  expect branch_history(monitor.ledger, make.id) == [80, 1] and monitor.total(make) == 81
}

test "a reused number gets none of the earlier process's time or children" {
  reuser = sample("backup", make.id.pid, started: 250, ppid: editor.id.pid)
  monitor = monitor_after([
    snapshot(100, [(init, 0), (editor, 0), (make, 5), (linker, 0)]),
    snapshot(200, [(init, 0), (editor, 0), (make, 15), (linker, 60)]),
    snapshot(300, [(init, 0), (editor, 0), (reuser, 20), (linker, 90)]),
    exit(240, make, 17),
    exit(230, shell, 3),
    snapshot(400, [(init, 0), (editor, 0), (reuser, 21), (linker, 90)]),
  ])
  expect branch_history(monitor.ledger, reuser.id) == [0, 20, 1] and monitor.total(editor) == 21
  expect branch_history(monitor.ledger, make.id) == [70, 30, 5]
}

test "a child isn't given to an earlier holder of its parent's number" {
  earlier = sample("grep", shell.id.pid, started: 101, ppid: editor.id.pid)
  var monitor = monitor_after([
    snapshot(100, [(make, 0), (editor, 0)]),
    exit(105, earlier, 0),
    snapshot(200, [(make, 0), (editor, 0), (compiler, 9)]),
  ])
  expect monitor.parent(compiler.id) is none
  monitor.read([snapshot(300, [(make, 0), (editor, 0), (shell, 0), (compiler, 9)])])
  expect monitor.total(make) == 9 and monitor.total(editor) == 0
}

test "late exits can show that a child belongs to a later holder of the number" {
  earlier = sample("grep", shell.id.pid, started: 90, ppid: editor.id.pid)
  var monitor = monitor_after([
    snapshot(100, [(make, 0), (editor, 0), (earlier, 0)]),
    exit(120, compiler, 9),
    snapshot(200, [(make, 0), (editor, 0)]),
  ])
  expect monitor.parent(compiler.id) == earlier.id
  monitor.read([
    exit(105, earlier, 0),
    exit(121, shell, 0),
    snapshot(300, [(make, 0), (editor, 0)]),
  ])

  expect branch_history(monitor.ledger, make.id) == [9, 0]
    and branch_history(monitor.ledger, editor.id) == [0, 0]
}

test "an exit that's ahead of a snapshot isn't left with the holder that the snapshot lists" {
  earlier = sample("grep", shell.id.pid, started: 90, ppid: editor.id.pid)
  monitor = monitor_after([
    snapshot(100, [(make, 0), (editor, 0), (earlier, 0)]),
    exit(120, compiler, 9),
    snapshot(105, [(make, 0), (editor, 0), (earlier, 0)]),
    snapshot(200, [(make, 0), (editor, 0), (shell, 0)]),
  ])
  expect branch_history(monitor.ledger, make.id) == [9, 0]
    and branch_history(monitor.ledger, editor.id) == [0, 0]
}

test "an early exit isn't left with a holder that turns out to be gone before it started" {
  earlier = sample("grep", shell.id.pid, started: 90, ppid: editor.id.pid)
  monitor = monitor_after([
    exit(120, compiler, 9),
    snapshot(100, [(editor, 0), (earlier, 0)]),
    snapshot(105, [(editor, 0)]),
  ])
  expect monitor.parent(compiler.id) is none and monitor.total(editor) == 0
}

test "a number that's reused in the tick when a child starts doesn't take that child" {
  // If the shell started it, each of the two has the other's number as its `ppid`.
  reuser = sample("backup", make.id.pid, shell.id.started, ppid: each(init.id.pid, shell.id.pid))
  listed: List<(Sample, Ticks)> = [(init, 0), (shell, 9), (reuser, 1)]
  order = each(listed, listed.reversed())
  var records: List<Record> = [
    snapshot(100, [(init, 0), (make, 0)]),
    snapshot(200, order),
    snapshot(300, order),
  ]
  records.insert(each(1, 2), exit(shell.id.started, make, 0))
  monitor = monitor_after(records)
  expect monitor.parent(shell.id) == make.id and monitor.parent(reuser.id)?.pid == reuser.ppid
  expect branch_history(monitor.ledger, reuser.id) == [1, 0]
    and branch_history(monitor.ledger, init.id) == [10, 0]
}

test "a snapshot in the tick when a number is reused shows who held it earlier" {
  reuser = sample("backup", make.id.pid, shell.id.started, ppid: 1)
  var records: List<Record> = [
    snapshot(100, [(make, 0)]),
    snapshot(shell.id.started, [(make, 0)]),
    snapshot(200, []),
  ]

  at = each(0..3)
  records.insert(at, exit(120, shell, 9))
  records.insert(at, exit(120, reuser, 1))
  monitor = monitor_after(records)
  expect monitor.total(make) == 9 and monitor.total(reuser) == 1
}

test "an orphan stays in its family" {
  monitor = monitor_after([
    snapshot(100, [(init, 0), (make, 0), (linker, 0)]),
    exit(150, make, 1),
    snapshot(200, [(init, 0), (Sample { ..linker, ppid: 1 }, 70)]),
  ])
  expect branch_history(monitor.ledger, make.id) == [71]
    and branch_history(monitor.ledger, init.id) == [71]
}

test "an old process that the first snapshot missed isn't a burst of use" {
  monitor =
    monitor_after([snapshot(100, []), snapshot(200, [(make, 90)]), snapshot(300, [(make, 95)])])
  expect branch_history(monitor.ledger, make.id) == [0, 5] and monitor.total(make) == 95
}

test "no process becomes its own ancestor" {
  circular = Sample { ..shell, ppid: compiler.id.pid }
  kernel = sample("kernel", 0, started: 0, ppid: 0)
  monitor = monitor_after([snapshot(200, [(kernel, 1), (circular, 2), (compiler, 4)])])
  expect monitor.parent(kernel.id) is none and monitor.parent(compiler.id) is none
  expect monitor.total(compiler) == 6 and monitor.ledger.lifetime.total == 7
}

test "a snapshot has to be later than the one before" {
  var monitor = monitor_after([snapshot(100, [])])
  expect monitor.apply(snapshot(each(99, 100), [])) fails StaleSnapshot { latest: 100 }
}
