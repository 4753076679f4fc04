// Adds up all the intervals of a history along the family tree, in one walk. charges.stet says why
// a Tally has a walk of its own.
import ./charges
import ./history { Gains, Interval, Position, history_size }
import ./parents { Parents }
import ./record { Id }

// Ticks for each interval of a history. A process that has them all from one child shares that
// one's series, so a long line of ancestors takes little memory.
type Series = Frozen<[i128; history_size]>

fn no_ticks() -> Series { Frozen.of([0; history_size]) }

fn ticks_in(series: Map<Id?, Series>, id: Id?, at: Position) -> i128 {
  if series.get(id) is some(found) { found.value[at] } else { 0 }
}

// What each process's descendants used in each interval. The roots are the descendants of none.
pub type Descendants { series: Map<Id?, Series> = Map() }

pub fn Descendants.none_yet() -> Descendants { Descendants {} }

pub fn Descendants.of(self, parent: Id?, at: Position) -> i128 { ticks_in(@series, parent, at) }

// How many processes have a busy descendant.
pub fn Descendants.count(self) -> Size { @series.size }

// What the descendants of a parent's children used.
spec fn children_total(
  series: Map<Id?, Series>,
  parents: Parents,
  parent: Id?,
  at: Position,
) -> Int {
  series.entry_list().sum(entry => {
    if entry.key is some(child) and parents.get(child) == parent {
      entry.value.value[at]
    } else {
      0
    }
  })
}

// Each tick is counted once in each interval: a process is charged exactly the sum of its
// children's branches, and the roots' branches add up to exactly what all the processes used
// themselves.
pub spec fn Descendants.adds_up(self, history: [Interval], parents: Parents) -> Bool {
  history.size <= history_size and every at, interval in history {
    @of(none, at) == interval.gains.total() and every parent: Id? {
      @of(parent, at)
        == interval.gains.children_total(parents, parent)
          + children_total(@series, parents, parent, at)
    }
  }
}

// Children go first, so each ancestor takes one step for the whole history.
pub fn Descendants.new(history: [Interval], parents: Parents) -> Descendants {
  require history.size <= history_size
  proved require every interval in history { interval.gains.goes_by(parents) }
  claim result.adds_up(history, parents)
  claim terminates

  var owed = owed_to_parents(history), series = Map<Id?, Series>()
  top_down = charges.way_up(parents, owed.keys())
  for done, id in reverse top_down {
    invariant every one: Id {
      if owed.has(one) { top_down[..done].has(one) }
    }

    invariant not series.has(none)
    invariant every at, interval in history { total(owed, at) == interval.gains.total() }
    invariant every at, interval in history {
      every parent: Id? {
        ticks_in(series, parent, at) + ticks_in(owed, parent, at)
          == interval.gains.children_total(parents, parent)
            + children_total(series, parents, parent, at)
      }
    }

    ticks = owed.swap_remove(id) else continue
    add(edit series, id, ticks)
    add(edit owed, parents.get(id), ticks)
  }

  if owed.swap_remove(none) is some(ticks) { series[none] = ticks }
  prove owed.is_empty()
  Descendants { series }
}

spec fn total(series: Map<Id?, Series>, at: Position) -> Int {
  series.entry_list().sum(entry => entry.value.value[at])
}

// What each parent's children used themselves.
fn owed_to_parents(history: [Interval]) -> Map<Id?, Series> {
  require history.size <= history_size
  claim every at, interval in history {
    total(result, at) == interval.gains.by_parent.values().sum() and every parent: Id? {
      ticks_in(result, parent, at) == (interval.gains.by_parent.get(parent) else 0)
    }
  }

  var owed = Map<Id?, Series>()
  for done, interval in history {
    invariant every at in 0..history_size {
      total(owed, at) == if at < done { history[at].gains.by_parent.values().sum() } else { 0 }
    }

    invariant every at in 0..history_size {
      every parent: Id? {
        ticks_in(owed, parent, at)
          == if at < done { history[at].gains.by_parent.get(parent) else 0 } else { 0 }
      }
    }

    add_interval(edit owed, done, interval.gains)
  }

  owed
}

fn add_interval(edit series: Map<Id?, Series>, position: Position, gains: Gains) {
  claim every at in 0..history_size {
    if at == position {
      total(series, at) == total(old series, at) + gains.by_parent.values().sum()
    } else {
      total(series, at) == total(old series, at)
    }
  }

  claim every at in 0..history_size {
    every id: Id? {
      ticks_in(series, id, at)
        == ticks_in(old series, id, at)
          + if at == position { gains.by_parent.get(id) else 0 } else { 0 }
    }
  }

  for id, ticks in gains.by_parent {
    invariant every at in 0..history_size {
      at == position or total(series, at) == total(old series, at)
    }

    invariant total(series, position) + _rest.entry_list().sum(entry => entry.value)
      == total(old series, position) + gains.by_parent.values().sum()
    invariant every at in 0..history_size {
      every one: Id? {
        is_done = at == position and not _rest.has(one)
        ticks_in(series, one, at)
          == ticks_in(old series, one, at)
            + if is_done { gains.by_parent.get(one) else 0 } else { 0 }
      }
    }

    series.get_or_insert_by(id, no_ticks).edit_value(sums => sums[position] += ticks)
  }
}

fn add(edit series: Map<Id?, Series>, id: Id?, ticks: Series) {
  series[id] = if series.get(id) is some(found) { sum_of(found, ticks) } else { ticks }
}

fn sum_of(a: Series, b: Series) -> Series {
  claim every at in 0..history_size { result.value[at] == a.value[at] + b.value[at] }

  var sums = a.value
  for at in 0..history_size { sums[at] += b.value[at] }
  Frozen.of(sums)
}
