const make = Id { pid: 10, started: 1 }
const compiler = Id { pid: 12, started: 3 }

// What a branch used in each interval, oldest first.
pub fn branch_history(ledger: Ledger, id: Id) -> List<i128> {
  List.filled_by(ledger.history.size, at => ledger.use_in(at, id).branch())
}

fn after_readings(readings: [Ticks]) -> Ledger {
  var ledger = Ledger.new()
  for ticks in readings {
    ledger.record_reading(compiler, ticks, :current)
    ledger.close_interval(100)
  }

  ledger
}

test "an interval has what was used since the reading before" {
  expect branch_history(after_readings([10, 30, 30, 35]), compiler) == [10, 20, 0, 5]
}

test "a reading that dips doesn't get the same ticks counted twice" {
  expect branch_history(after_readings([30, 10, 35]), compiler) == [30, 0, 5]
}

test "old ticks are in the lifetime's total, but aren't current use" {
  var ledger = Ledger.new()
  ledger.record_reading(make, 9000, :unknown)
  ledger.record_reading(make, 9004, :current)
  ledger.close_interval(100)
  ledger.add_up()
  expect ledger.lifetime.total == 9004 and branch_history(ledger, make) == [4]
}

test "a parent that's found late is charged in the right intervals" {
  var ledger = after_readings([10, 30])
  ledger.set_parent(compiler, make)
  ledger.add_up()
  expect branch_history(ledger, make) == [10, 20] and ledger.lifetime.use_of(make).below == 30
}

test "ancestors that share a descendant's ticks don't get what joins the line above them" {
  (shell, editor) = (Id { pid: 11, started: 2 }, Id { pid: 13, started: 4 })
  var ledger = after_readings([10, 30])
  ledger.record_reading(editor, 5, :current)
  ledger.close_interval(100)
  for (child, parent) in [(compiler, shell), (shell, make), (editor, make)] {
    ledger.set_parent(child, parent)
  }

  ledger.add_up()
  expect branch_history(ledger, shell) == [10, 20, 0]
    and branch_history(ledger, make) == [10, 20, 5]
  expect ledger.total_in(1) == 20 and ledger.total_in(2) == 5
}

test "only the latest intervals are kept" {
  var ledger = after_readings(List.filled_by(25, i => (i + 1) * (i + 1)))
  ledger.add_up()
  expect branch_history(ledger, compiler) == List.filled_by(20, i => i128(11 + 2 * i))
  expect ledger.lifetime.total == 625
}
