// Finds the busiest snapshots, one slowdown at a time.
import ./ledger { Length }

// Snapshots that are no further apart than this belong to one slowdown.
const slowdown_reach = 60

// What the whole machine used in an interval.
pub data Load { ticks: i128, length: Length }

// The products of ticks and lengths could overflow, but those of the remainders can't.
fn Load.exceeds(self, other: Load) -> Bool {
  whole = @ticks / @length
  other_whole = other.ticks / other.length
  if whole != other_whole { return whole > other_whole }
  @ticks % @length * other.length > other.ticks % other.length * @length
}

// The busiest snapshot that's far from all those `visited`, and the earliest in a tie. `loads`
// starts with the interval that snapshot 2 ends.
fn busiest_apart(loads: [Load], visited: [Size]) -> Size? {
  var best: Size? = none
  for at, load in loads {
    number = at + 2
    if best is some(so_far) and not load.exceeds(loads[so_far - 2]) { continue }
    if visited.all(other => (number - other).abs() > slowdown_reach) { best = number }
  }

  best
}

// Adds the next snapshot to a run of them, or begins a new run if none is left. It's empty if
// there's no interval.
pub fn next_in_run(loads: [Load], run: [Size]) -> List<Size> {
  if busiest_apart(loads, run) is some(number) { return run + [number] }
  if busiest_apart(loads, []) is some(number) { [number] } else { [] }
}
