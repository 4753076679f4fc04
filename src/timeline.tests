import random
import ./machine { Event }
import ./monitor { StaleSnapshot }
import ./samples { exit, init, linker, make, snapshot }

// Even a short file gets checkpoints with this.
fn generous(min_spacing: Size) -> Budget { Budget { min_spacing, bytes_per_reading: 1_000_000 } }

fn expect_same(got: Monitor, wanted: Monitor) {
  expect got.times == wanted.times and got.pending_exits.is_empty()
  expect got.census.processes == wanted.census.processes
  expect got.running == wanted.running and got.just_ended.keys() == wanted.just_ended.keys()
  expect got.ledger.lifetime.total == wanted.ledger.lifetime.total
  expect got.ledger.history.map(one => one.length) == wanted.ledger.history.map(one => one.length)
  intervals = wanted.ledger.history.size
  for at in 0..intervals { expect got.ledger.total_in(at) == wanted.ledger.total_in(at) }
  for id, _ in wanted.census.processes {
    expect got.parent(id) == wanted.parent(id)
    expect got.ledger.lifetime.use_of(id) == wanted.ledger.lifetime.use_of(id)
    for at in 0..intervals {
      expect got.ledger.use_in(at, id) == wanted.ledger.use_in(at, id)
    }
  }
}

// Visits the snapshots in any order, and compares each with a monitor that has no timeline.
fn expect_every_snapshot_back(records: [Record], budget: Budget, seed: u32) {
  var rng = random.new(seed), timeline = Timeline.new(budget), live = Monitor.new()
  var plain = Monitor.new(), seen = List<(Size, Monitor)>()
  for entry in records {
    timeline.apply(edit live, entry) catch _ {}
    if rng.below(3) == 0 { live.add_up() }  // A batch of lines can end anywhere.
    plain.apply(entry) catch _ { continue }
    plain.add_up()
    if entry is :snapshot(_) { seen.push((seen.size + 1, plain)) }
  }

  expect timeline.count() == seen.size
  expect timeline.loads == seen.filter_map(((_, monitor)) => {
    latest = try monitor.ledger.history.last()
    Load { ticks: monitor.ledger.total_in(monitor.ledger.history.size - 1), length: latest.length }
  })

  rng.shuffle(edit seen)
  for (number, wanted) in seen {
    expect_same(timeline.monitor_at(number), wanted)
    for id, _ in live.census.processes {
      expect timeline.has_seen_by(number, live, id) == wanted.has_seen(id)
    }
  }
}

test "each snapshot comes back as it was, whatever came later" (events: List<Event>, seed: u32) {
  budget = each(Budget {}, generous(0), generous(9))
  expect_every_snapshot_back(machine.run(events).written, budget, seed)
}

test "each snapshot of a busy machine comes back as it was" (seed: u32) {
  budget = each(Budget { min_spacing: 5, bytes_per_reading: 200 }, generous(20))
  var rng = random.new(seed)
  expect_every_snapshot_back(machine.run(machine.busy_events(edit rng, 120)).written, budget, seed)
}

test "a skipped snapshot has no number, and the exits before it wait for the next" {
  var timeline = Timeline.new(), live = Monitor.new()
  timeline.apply(edit live, snapshot(100, [(make, 0)]))
  timeline.apply(edit live, exit(150, linker, 30))
  expect timeline.apply(edit live, snapshot(100, [(make, 99)])) fails StaleSnapshot { .. }
  timeline.apply(edit live, snapshot(200, [(make, 1)]))
  expect timeline.count() == 2
  expect timeline.monitor_at(1).ledger.lifetime.total == 0
  expect timeline.monitor_at(2).ledger.lifetime.total == 31
}

test "checkpoints are spaced out, and keep within their memory" {
  budget = Budget { min_spacing: 50, bytes_per_reading: each(30, 1000) }
  var timeline = Timeline.new(budget), live = Monitor.new()
  for at in 1..=1000 {
    timeline.apply(edit live, snapshot(at, [(init, at), (make, at)]))
  }

  // The latest one is paid for by the readings that are still to come.
  paid_for = timeline.checkpoints[1..timeline.checkpoints.size - 1]
  used = paid_for.sum(one => bytes.memory_size(one.monitor) else 0)
  expect 2 <= paid_for.size < 40 and used <= 2000 * budget.bytes_per_reading
}
