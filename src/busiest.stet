// Finds the busiest snapshots, one slowdown at a time.
import ./history { Length }

// Snapshots that are no further apart than this belong to one slowdown.
const slowdown_reach = 60

// What the whole machine used in an interval.
pub data Load { ticks: i128, length: Length }

spec fn is_busier(a: Load, b: Load) -> Bool { a.ticks * b.length > b.ticks * a.length }

// This snapshot ends an interval, and is more than 60 from each that's been visited.
pub spec fn is_left(loads: [Load], visited: [Size], number: Int) -> Bool {
  2 <= number < loads.size + 2
    and every other in visited { number > other + 60 or number < other - 60 }
}

// It's left, and any other that's left is less busy, or as busy and later.
pub spec fn is_busiest_left(loads: [Load], visited: [Size], number: Int) -> Bool {
  is_left(loads, visited, number) and every at, load in loads {
    if is_left(loads, visited, at + 2) {
      if at + 2 < number {
        is_busier(loads[number - 2], load)
      } else {
        not is_busier(load, loads[number - 2])
      }
    }
  }
}

// `next` is the run with the busiest that's left added, or if none is, the busiest of all alone.
pub spec fn follows(loads: [Load], run: [Size], next: [Size]) -> Bool {
  number = next.last() else return false
  if every at in 0..loads.size { not is_left(loads, run, at + 2) } {
    next == [number] and is_busiest_left(loads, [], number)
  } else {
    next == run + [number] and is_busiest_left(loads, run, number)
  }
}

// The products of ticks and lengths could overflow, but those of the remainders can't.
fn Load.exceeds(self, other: Load) -> Bool {
  claim result == is_busier(self, other)
  claim never panics

  whole = @ticks / @length
  other_whole = other.ticks / other.length
  if whole != other_whole { return whole > other_whole }
  @ticks % @length * other.length > other.ticks % other.length * @length
}

// The busiest snapshot that's far from all those `visited`, and the earliest in a tie. `loads`
// starts with the interval that snapshot 2 ends.
fn busiest_apart(loads: [Load], visited: [Size]) -> Size? {
  claim match result {
    some(number) => is_busiest_left(loads, visited, number)
    none => every at in 0..loads.size { not is_left(loads, visited, at + 2) }
  }

  var best: Size? = none
  for at, load in loads {
    number = at + 2
    if best is some(so_far) and not load.exceeds(loads[so_far - 2]) { continue }
    if visited.all(other => (number - other).abs() > slowdown_reach) { best = number }
  }

  best
}

// Adds the next snapshot to a run of them, or begins a new run if none is left. It's empty if
// there's no interval.
pub fn next_in_run(loads: [Load], run: [Size]) -> List<Size> {
  claim if loads.is_empty() { result.is_empty() } else { follows(loads, run, result) }

  if busiest_apart(loads, run) is some(number) { return run + [number] }
  if busiest_apart(loads, []) is some(number) { [number] } else { [] }
}
