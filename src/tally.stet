// All the ticks that have been used, added up along the family tree. charges.stet says how this
// differs from Gains, and why.
import bytes { Bytes }
import ./charges { Charges }
import ./parents { Parents }
import ./record { Id, Ticks }

// `below` is what a process's descendants used. An i128 holds the sum of any readings in a file.
pub data Use { own: i128 = 0, below: i128 = 0 }

pub fn Use.branch(self) -> i128 { @own + @below }

pub type Tally {
  // Most processes are idle, so this leaves out the branches that used nothing.
  pub readonly uses: Map<Id, Use> = Map(),
  pub readonly total: i128 = 0,
  // Children's ticks that won't reach their parent's `below`, or the total, until `add_up`.
  pub readonly owed: Charges = Map(),
}

pub Tally is Bytes

pub fn Tally.new() -> Tally { Tally {} }

pub fn Tally.use_of(self, id: Id) -> Use { @uses.get(id) else Use {} }

// The sum of the branches directly below `parent`. For none, those are the roots' branches.
spec fn Tally.children_total(self, parents: Parents, parent: Id?) -> Int {
  @uses.entry_list().sum(entry => {
    if parents.get(entry.key) == parent { entry.value.own + entry.value.below } else { 0 }
  })
}

// What a parent's children have used that it hasn't been charged for.
spec fn Tally.shortfall(self, parents: Parents, parent: Id?) -> Int {
  charged = if parent is some(id) { @use_of(id).below } else { @total }
  @children_total(parents, parent) - charged
}

spec fn Tally.own_total(self) -> Int { @uses.entry_list().sum(entry => entry.value.own) }

// Each tick is counted once: a process is charged exactly the sum of its children's branches, and
// the roots' branches add up to exactly what all the processes used themselves.
pub spec fn Tally.adds_up(self, parents: Parents) -> Bool {
  @total == @own_total() and every parent: Id? { @shortfall(parents, parent) == 0 }
}

// It adds up, but for what's owed.
pub spec fn Tally.will_add_up(self, parents: Parents) -> Bool {
  @total + @owed.values().sum() == @own_total()
    and every parent: Id? { @shortfall(parents, parent) == (@owed.get(parent) else 0) }
}

// Records that a process has used `ticks` more.
pub fn Tally.charge(edit self, parents: Parents, id: Id, ticks: Ticks) {
  proved require @will_add_up(parents)
  claim @will_add_up(parents)
  claim every other: Id {
    @use_of(other).own == (old self).use_of(other).own + (if other == id { ticks } else { 0 })
  }

  if ticks == 0 { return }
  use = @use_of(id)
  @uses[id] = Use { ..use, own: use.own + ticks }
  charges.add(edit @owed, parents.get(id), ticks)
}

// Moves a branch's ticks from its former parent to its new one, after its parent has changed.
pub fn Tally.move_branch(
  edit self,
  before: ProofOnly<Parents>,
  parents: Parents,
  child: Id,
  former: Id?,
) {
  proved require @will_add_up(before) and parents.has_moved(before, child, former)
  claim @will_add_up(parents)
  claim every id: Id { @use_of(id).own == (old self).use_of(id).own }

  charges.move(edit @owed, parents, child, former, @use_of(child).branch())
}

// Passes all that's owed up the tree. Children go first, so each process takes one step, however
// many of its descendants were charged.
pub fn Tally.add_up(edit self, parents: Parents) {
  proved require @will_add_up(parents)
  claim @adds_up(parents) and @owed.is_empty()
  claim every id: Id { @use_of(id).own == (old self).use_of(id).own }
  claim terminates

  top_down = charges.way_up(parents, @owed.keys())
  for at, id in reverse top_down {
    invariant @will_add_up(parents)
    invariant every one: Id {
      if @owed.has(one) { top_down[..at].has(one) }
    }

    ticks = @owed.swap_remove(id) else continue
    use = @use_of(id)
    @uses[id] = Use { ..use, below: use.below + ticks }
    charges.add(edit @owed, parents.get(id), ticks)
  }

  @total += @owed.swap_remove(none) else 0
}
