// Lays the family tree out as rows, with siblings sorted and branches folded.
import ./monitor { Monitor }
import ./record { Id }

pub type SortKey = total | own | ticks | pid | name

// Unless it's reversed, an order has the busiest first, or the lowest number or name.
pub data Order { key: SortKey = :total, is_reversed: Bool = false }

pub type Shape = leaf | open | folded

// Processes that have just ended and have no rows, and what they used in the latest interval.
pub data Exits { count: Int = 0, ticks_by_name: Map<Text, i128> = Map() }

pub data Row {
  id: Id,
  parent_row: Size?,
  is_last_sibling: Bool,
  shape: Shape = :leaf,
  exits: Exits = Exits {},
}

// `stray_exits` are those that have no ancestor among the rows.
pub data Outline { rows: List<Row> = [], stray_exits: Exits = Exits {} }

// The running processes have rows, as do their ancestors. So does each of `kept`, even if it has
// exited or is in a folded branch.
pub fn build(monitor: Monitor, order: Order, folded: Set<Id>, kept: [Id]) -> Outline {
  always_shown = with_ancestors(monitor, kept)
  children = sorted(monitor, order, with_ancestors(monitor, monitor.running.keys() + kept).keys())
    .group_by(id => monitor.parent(id))

  // A family can be any depth, so this keeps its own stack.
  var rows = List<Row>(), stack = List<Row>()
  if children.get(none) is some(roots) { push_siblings(edit stack, roots, none) }
  while stack.pop() is some(next) {
    var row = next
    if children.get(row.id) is some(below) {
      row.shape = if folded.has(row.id) { :folded } else { :open }
      shown = below.filter(id => row.shape is :open or always_shown.has(id))
      push_siblings(edit stack, shown, rows.size)
    }

    rows.push(row)
  }

  var outline = Outline { rows }
  outline.add_exits(monitor)
  outline
}

fn with_ancestors(monitor: Monitor, ids: [Id]) -> Set<Id> {
  var found = Set<Id>()
  for id in ids {
    var next: Id? = id
    while next is some(ancestor) and not found.has(ancestor) {
      found.add(ancestor)
      next = monitor.parent(ancestor)
    }
  }

  found
}

// Ties go by number, so that idle rows keep still.
fn sorted(monitor: Monitor, order: Order, ids: [Id]) -> List<Id> {
  claim is_permutation(result, ids)

  var ordered = ids.sorted_by(id => (id.pid, id.started))
  match order.key {
    :total => ordered.sort_by(id => -monitor.current_use(id).branch())
    :own => ordered.sort_by(id => -monitor.current_use(id).own)
    :ticks => ordered.sort_by(id => -monitor.ledger.lifetime.use_of(id).branch())
    :pid => {}
    :name => ordered.sort_by(id => monitor.name(id).lower_ascii())
  }

  if order.is_reversed { ordered.reverse() }
  ordered
}

fn push_siblings(edit stack: List<Row>, siblings: [Id], parent_row: Size?) {
  for at, id in reverse siblings {
    stack.push(Row { id, parent_row, is_last_sibling: at == siblings.size - 1 })
  }
}

// Notes each process that has just ended on the row of its nearest ancestor.
fn Outline.add_exits(edit self, monitor: Monitor) {
  claim terminates

  var positions = Map<Id, Size>()
  for at, row in @rows { positions[row.id] = at }

  for id in monitor.just_ended {
    if positions.has(id) { continue }
    var nearest = monitor.parent(id)
    while nearest is some(ancestor) and not positions.has(ancestor) {
      decreases monitor.ledger.parents.steps_left(nearest)

      nearest = monitor.parent(ancestor)
    }

    edit exits = if nearest is some(shown) { @rows[positions[shown]].exits } else { @stray_exits }
    exits.count += 1
    exits.ticks_by_name.get_or_insert(monitor.name(id), 0) += monitor.current_use(id).own
  }
}
