// The ticks that were used in some stretch of time, added up along the family tree.
import ./parents { Parents }
import ./record { Id, Ticks }

// `below` is what a process's descendants used. An i128 holds the sum of any readings in a file.
pub data Use { own: i128 = 0, below: i128 = 0 }

pub fn Use.branch(self) -> i128 { @own + @below }

// Most processes are idle, so `uses` leaves out the branches that used nothing.
pub type Tally { pub readonly uses: Map<Id, Use> = Map(), pub readonly total: i128 = 0 }

pub fn Tally.new() -> Tally { Tally {} }

pub fn Tally.use_of(self, id: Id) -> Use { @uses.get(id) else Use {} }

// The sum of the branches directly below `parent`. For none, those are the roots' branches.
spec fn Tally.children_total(self, parents: Parents, parent: Id?) -> Int {
  @uses.entry_list().sum(entry => {
    if parents.get(entry.key) == parent { entry.value.own + entry.value.below } else { 0 }
  })
}

// What a parent's children have used that it hasn't been charged for.
spec fn Tally.shortfall(self, parents: Parents, parent: Id?) -> Int {
  charged = if parent is some(id) { @use_of(id).below } else { @total }
  @children_total(parents, parent) - charged
}

spec fn Tally.own_total(self) -> Int { @uses.entry_list().sum(entry => entry.value.own) }

// Each tick is counted once: a process is charged exactly the sum of its children's branches, and
// the roots' branches add up to exactly what all the processes used themselves.
pub spec fn Tally.adds_up(self, parents: Parents) -> Bool {
  @total == @own_total() and every parent: Id? { @shortfall(parents, parent) == 0 }
}

// Charges a child's ticks to `first`, to each of its ancestors, and then to the total.
fn Tally.pass_up(edit self, parents: Parents, first: Id?, ticks: i128) {
  claim every parent: Id? {
    @shortfall(parents, parent) + (if parent == first { ticks } else { 0 })
      == (old self).shortfall(parents, parent)
  }

  claim @total == old @total + ticks and @own_total() == (old self).own_total()
  claim every id: Id { @use_of(id).own == (old self).use_of(id).own }
  claim terminates

  var next = first
  while next is some(ancestor) {
    invariant every parent: Id? {
      @shortfall(parents, parent) + (if parent == first { ticks } else { 0 })
        == (old self).shortfall(parents, parent) + (if parent == next { ticks } else { 0 })
    }

    decreases parents.steps_left(next)

    use = @use_of(ancestor)
    @uses[ancestor] = Use { ..use, below: use.below + ticks }
    next = parents.get(ancestor)
  }

  @total += ticks
}

// Records that a process has used `ticks` more.
pub fn Tally.charge(edit self, parents: Parents, id: Id, ticks: Ticks) {
  proved require @adds_up(parents)
  claim @adds_up(parents)
  claim every other: Id {
    @use_of(other).own == (old self).use_of(other).own + (if other == id { ticks } else { 0 })
  }

  if ticks == 0 { return }
  use = @use_of(id)
  @uses[id] = Use { ..use, own: use.own + ticks }
  @pass_up(parents, parents.get(id), ticks)
}

// Moves a branch's ticks from its former ancestors to its new ones, after its parent has changed.
pub fn Tally.move_branch(
  edit self,
  before: ProofOnly<Parents>,
  parents: Parents,
  child: Id,
  former: Id?,
) {
  proved require @adds_up(before) and before.get(child) == former
  proved require every id: Id { id == child or parents.get(id) == before.get(id) }
  claim @adds_up(parents)
  claim every id: Id { @use_of(id).own == (old self).use_of(id).own }

  ticks = @use_of(child).branch()
  if ticks == 0 { return }
  @pass_up(parents, former, -ticks)
  @pass_up(parents, parents.get(child), ticks)
}
