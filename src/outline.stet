// Lays the family tree out as rows, with siblings sorted and branches folded.
import ./monitor { Monitor }
import ./parents { Parents }
import ./record { Id }

pub type SortKey = total | own | ticks | pid | name

// Unless it's reversed, an order has the busiest first, or the lowest number or name.
pub data Order { key: SortKey = :total, is_reversed: Bool = false }

pub type Shape = leaf | open | folded

// Processes that have just ended and have no rows, and what they used in the latest interval.
pub data Exits { count: Int = 0, ticks_by_name: Map<Text, i128> = Map() }

pub data Row {
  id: Id,
  parent_row: Size?,
  is_last_sibling: Bool,
  shape: Shape = :leaf,
  exits: Exits = Exits {},
}

// `stray_exits` are those that have no ancestor among the rows.
pub data Outline { rows: List<Row> = [], stray_exits: Exits = Exits {} }

pub spec fn has_row(rows: [Row], id: Id) -> Bool {
  any row in rows { row.id == id }
}

// One of its ancestors is folded.
pub spec fn is_folded_away(parents: Parents, folded: Set<Id>, id: Id) -> Bool {
  decreases parents.steps_left(id)

  parents.get(id) is some(parent)
    and (folded.has(parent) or is_folded_away(parents, folded, parent))
}

// The running processes have rows, as do their ancestors. So does each of `kept`, even if it has
// exited or is in a folded branch.
pub fn build(monitor: Monitor, order: Order, folded: Set<Id>, kept: [Id]) -> Outline {
  claim every id in kept { has_row(result.rows, id) }

  claim every row in result.rows {
    if row.shape is :folded { folded.has(row.id) }
  }

  // A fold hides all that's below it, apart from the way down to what's kept.
  claim every row in result.rows {
    not is_folded_away(monitor.ledger.parents, folded, row.id)
      or any id in kept { monitor.ledger.parents.descends(id, row.id) }
  }

  // If nothing is folded, every running process has a row.
  claim if folded.is_empty() {
    every id in monitor.running { has_row(result.rows, id) }
  }

  always_shown = with_ancestors(monitor, kept)
  members = with_ancestors(monitor, monitor.running.keys() + kept)
  children = sorted(monitor, order, members.keys()).group_by(id => monitor.parent(id))
  prove every id in members {
    children.get(monitor.parent(id)) is some(siblings) and siblings.has(id)
  }

  // A family can be any depth, so this keeps its own stack.
  var rows = List<Row>(), stack = List<Row>()
  if children.get(none) is some(roots) { push_siblings(edit stack, roots, none) }
  while stack.pop() is some(next) {
    invariant every row in stack { row.shape is :leaf }
    invariant every row in rows {
      if row.shape is :folded { folded.has(row.id) }
    }

    // A process that must be shown is on its way once its parent has a row.
    invariant every id in members {
      if (always_shown.has(id) or folded.is_empty()) and is_reachable(monitor, rows, id) {
        has_row(rows, id) or has_row(stack, id)
      }
    }

    var row = next
    if children.get(row.id) is some(below) {
      row.shape = if folded.has(row.id) { :folded } else { :open }
      shown = below.filter(id => row.shape is :open or always_shown.has(id))
      push_siblings(edit stack, shown, rows.size)
    }

    rows.push(row)
  }

  prove every id in kept { has_row(rows, id) } by {
    reaches_all(monitor, rows, always_shown, members, id)
  }

  prove every id in monitor.running {
    if folded.is_empty() { has_row(rows, id) }
  } by {
    reaches_all(monitor, rows, members, members, id)
  }

  var outline = Outline { rows }
  outline.add_exits(monitor)
  outline
}

spec fn is_reachable(monitor: Monitor, rows: [Row], id: Id) -> Bool {
  if monitor.parent(id) is some(parent) { has_row(rows, parent) } else { true }
}

spec fn has_ancestors(monitor: Monitor, ids: Set<Id>) -> Bool {
  every id in ids {
    if monitor.parent(id) is some(parent) { ids.has(parent) }
  }
}

// Every process can be reached from a root, since none is its own ancestor.
proof fn reaches_all(monitor: Monitor, rows: [Row], shown: Set<Id>, members: Set<Id>, id: Id) {
  require has_ancestors(monitor, shown),
    has_ancestors(monitor, members),
    shown.has(id),
    members.has(id)
  claim if every other in members {
    if shown.has(other) and is_reachable(monitor, rows, other) { has_row(rows, other) }
  } {
    has_row(rows, id)
  }

  decreases monitor.ledger.parents.steps_left(id)

  if monitor.parent(id) is some(parent) { reaches_all(monitor, rows, shown, members, parent) }
}

fn with_ancestors(monitor: Monitor, ids: [Id]) -> Set<Id> {
  claim has_ancestors(monitor, result) and every id in ids { result.has(id) }

  Set.of(monitor.ledger.parents.with_ancestors(ids))
}

// Ties go by number, so that idle rows keep still.
fn sorted(monitor: Monitor, order: Order, ids: [Id]) -> List<Id> {
  claim is_permutation(result, ids)

  var ordered = ids.sorted_by(id => (id.pid, id.started))
  match order.key {
    :total => ordered.sort_by(id => -monitor.current_use(id).branch())
    :own => ordered.sort_by(id => -monitor.current_use(id).own)
    :ticks => ordered.sort_by(id => -monitor.ledger.lifetime.use_of(id).branch())
    :pid => {}
    :name => ordered.sort_by(id => monitor.name(id).lower_ascii())
  }

  if order.is_reversed { ordered.reverse() }
  ordered
}

fn push_siblings(edit stack: List<Row>, siblings: [Id], parent_row: Size?) {
  proved require every row in stack { row.shape is :leaf }
  claim every row in stack { row.shape is :leaf }
  claim every id: Id {
    has_row(stack, id) == (has_row(old stack, id) or siblings.has(id))
  }

  for at, id in reverse siblings {
    stack.push(Row { id, parent_row, is_last_sibling: at == siblings.size - 1 })
  }
}

// Notes each process that has just ended on the row of its nearest ancestor.
fn Outline.add_exits(edit self, monitor: Monitor) {
  claim @rows.size == old @rows.size and every at, row in @rows {
    row.id == (old @rows)[at].id and row.shape == (old @rows)[at].shape
  }

  claim terminates

  var positions = Map<Id, Size>()
  for at, row in @rows { positions[row.id] = at }

  // Parents come first, so a process with no row can take the answer that its parent got.
  var nearest_rows = Map<Id, Size?>()
  for id in monitor.ledger.parents.with_ancestors(monitor.just_ended.keys()) {
    own_row = positions.get(id)
    nearest = own_row
      else if monitor.parent(id) is some(parent) { nearest_rows[parent] } else { none }
    nearest_rows[id] = nearest
    if own_row is not none or not monitor.just_ended.has(id) { continue }

    edit exits = if nearest is some(at) { @rows[at].exits } else { @stray_exits }
    exits.count += 1
    exits.ticks_by_name.get_or_insert(monitor.name(id), 0) += monitor.current_use(id).own
  }
}
