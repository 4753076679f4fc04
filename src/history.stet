// The latest intervals, and what each process used itself in them. charges.stet says how Gains
// differ from a Tally, and why.
import bytes { Bytes }
import ./charges { Charges }
import ./parents { Parents }
import ./record { Id, Ticks }

pub const history_size = 20

// An interval's place in the history, where the oldest is first.
pub type Position = Int where 0 <= it < history_size

pub type Length = Int where it > 0

pub type Gains {
  // The ticks that each process used itself. Most are idle, and this leaves those out.
  pub readonly own: Map<Id, i128> = Map(),
  // The same ticks, by their processes' parents.
  pub readonly by_parent: Charges = Map(),
}

pub fn Gains.new() -> Gains { Gains {} }

pub fn Gains.of(self, id: Id) -> i128 { @own.get(id) else 0 }

pub spec fn Gains.total(self) -> Int { @own.entry_list().sum(entry => entry.value) }

// What the processes directly below `parent` used themselves. For none, those are the roots.
pub spec fn Gains.children_total(self, parents: Parents, parent: Id?) -> Int {
  @own.entry_list().sum(entry => if parents.get(entry.key) == parent { entry.value } else { 0 })
}

pub spec fn Gains.goes_by(self, parents: Parents) -> Bool {
  @by_parent.values().sum() == @total() and every parent: Id? {
    (@by_parent.get(parent) else 0) == @children_total(parents, parent)
  }
}

// Unpacked gains have the same entries as the original, though they aren't identical to it.
pub proof fn copy_is_as_good(gains: Gains, parents: Parents, original: Gains, before: Parents) {
  require gains.own.entry_list() == original.own.entry_list()
  require gains.by_parent.entry_list() == original.by_parent.entry_list()
  require parents.links == before.links, original.goes_by(before)
  claim gains.goes_by(parents)
  claim every id: Id { gains.of(id) == original.of(id) }
}

// Records that a process has used `ticks` more.
pub fn Gains.charge(edit self, parents: Parents, id: Id, ticks: Ticks) {
  proved require @goes_by(parents)
  claim @goes_by(parents)
  claim every other: Id {
    @of(other) == (old self).of(other) + (if other == id { ticks } else { 0 })
  }

  if ticks == 0 { return }
  @own[id] = @of(id) + ticks
  charges.add(edit @by_parent, parents.get(id), ticks)
}

// Moves a process's ticks from its former parent to its new one, after its parent has changed.
pub fn Gains.move_child(
  edit self,
  before: ProofOnly<Parents>,
  parents: Parents,
  child: Id,
  former: Id?,
) {
  proved require @goes_by(before) and parents.has_moved(before, child, former)
  claim @goes_by(parents) and identical(@own, old @own)

  // The child's ticks leave one parent's sum, and join another's.
  prove every parent: Id? {
    @children_total(parents, parent) - (if parent == parents.get(child) { @of(child) } else { 0 })
      == @children_total(before, parent) - (if parent == former { @of(child) } else { 0 })
  }

  charges.move(edit @by_parent, parents, child, former, @of(child))
}

// The time between two snapshots, and what was used in it.
pub data Interval { length: Length, gains: Gains }

pub Gains is Bytes
pub Interval is Bytes

// It's as long as `earlier`, and each process used the same ticks in it.
pub spec fn Interval.has_same_use(self, earlier: Interval) -> Bool {
  @length == earlier.length and every id: Id { @gains.of(id) == earlier.gains.of(id) }
}

pub spec fn has_same_use(history: [Interval], earlier: [Interval]) -> Bool {
  history.size == earlier.size
    and every at, interval in history { interval.has_same_use(earlier[at]) }
}
