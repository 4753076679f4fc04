// What Tally and Gains have in common. Each notes a tick twice: as its process's own, and as a
// charge to that process's parent. Charges go further up only when the numbers are added up.
//
// The rest differs, because a Tally is for all time, and Gains are for one interval.
//
// A Tally has every process that has ever used a tick, which is too many to add up again for each
// batch of lines. So it keeps its ancestors' sums, and `Tally.add_up` uses up the charges by adding
// them in. A process that changes parents takes its whole branch's sum along.
//
// In a deep family, ancestors' sums for 20 intervals would take too much memory, and each
// checkpoint would have them again. So Gains keep their charges and have no sums, and a process
// that changes parents takes only its own ticks. `Descendants.new` makes the sums afresh, and each
// step of its walk passes up a whole history, where a Tally's passes up one number.
import ./parents { Parents }
import ./record { Id }

// Ticks, by the parent that they're charged to. The roots' are charged to none.
pub type Charges = Map<Id?, i128>

pub fn add(edit charges: Charges, parent: Id?, ticks: i128) {
  charges.get_or_insert(parent, 0) += ticks
}

// Charges a child's ticks to its new parent, in place of `former`.
pub fn move(edit charges: Charges, parents: Parents, child: Id, former: Id?, ticks: i128) {
  // A new process has none in any of the 20 intervals, so this comes before looking up its parent.
  if ticks == 0 { return }
  add(edit charges, former, -ticks)
  add(edit charges, parents.get(child), ticks)
}

// The processes that charges to these parents have to pass through, with each parent ahead of its
// children. A walk goes through them in reverse, so it takes one step for each.
pub fn way_up(parents: Parents, charged: [Id?]) -> List<Id> {
  claim parents.is_top_down(result)
  claim every id: Id {
    if charged.has(id) { result.has(id) }
  }

  claim terminates

  parents.with_ancestors(charged.filter_map(id => id))
}
