// Lays the family tree out as rows, with siblings sorted and branches folded.
part row_rules

import ./monitor { Monitor }
import ./parents { Parents }
import ./record { Id }

pub type SortKey = total | own | ticks | pid | name

// Unless it's reversed, an order has the busiest first, or the lowest number or name.
pub data Order { key: SortKey = :total, is_reversed: Bool = false }

pub type Shape = leaf | open | folded

// Processes that have just ended and have no rows, and what they used in the latest interval.
pub data Exits { count: Int = 0, ticks_by_name: Map<Text, i128> = Map() }

pub data Row {
  id: Id,
  parent_row: Size?,
  depth: Size,
  is_last_sibling: Bool,
  shape: Shape = :leaf,
  exits: Exits = Exits {},
}

pub data Outline {
  rows: List<Row> = [],
  // The exits that have no ancestor among the rows.
  stray_exits: Exits = Exits {},
  // How many more rows there would be, if idle ones weren't hidden.
  hidden_count: Int = 0,
  // How many processes it took to lay it out, with or without rows.
  family_size: Size = 0,
}

// Each of `kept` has a row, even if it has exited, is in a folded branch, is idle or hasn't been
// seen yet. row_rules.stet says just which rows there are.
pub fn build(
  monitor: Monitor,
  order: Order,
  folded: Set<Id>,
  kept: [Id],
  hides_idle: Bool = false,
) -> Outline {
  claim are_right(result.rows, monitor, folded, kept, hides_idle)

  seen = kept.filter(id => monitor.has_seen(id))
  var outline = families(monitor, order, folded, seen, hides_idle)
  outline.rows.append(unseen_rows(monitor, kept))
  outline
}

// Lays out the processes that the monitor has seen. That's the whole outline, but for the rows of
// kept processes that it hasn't, which `build` leaves out of `kept`.
fn families(
  monitor: Monitor,
  order: Order,
  folded: Set<Id>,
  kept: [Id],
  hides_idle: Bool,
) -> Outline {
  claim are_right(result.rows, monitor, folded, kept, hides_idle)

  parents = monitor.ledger.parents
  members = parents.with_ancestors(monitor.running.keys() + kept)
  branches = Set.of(members.filter_map(id => parents.get(id)))
  var shown = outside_folds(parents, folded, members)
  shown.extend(parents.with_ancestors(kept))
  prove has_ancestors(parents, shown)

  full_count = shown.size
  if hides_idle and not monitor.ledger.history.is_empty() {
    shown = shown.intersection(never_hidden(monitor, kept))
  }

  var outline = Outline {
    rows: rows_of(monitor, order, shown),
    hidden_count: full_count - shown.size,
    family_size: members.size,
  }

  for edit row in outline.rows {
    if branches.has(row.id) {
      row.shape = if folded.has(row.id) { :folded } else { :open }
    }
  }

  outline.add_exits(monitor)
  outline
}

// The branches in which something used a tick or exited, and the way down to what's kept.
fn never_hidden(monitor: Monitor, kept: [Id]) -> Set<Id> {
  proved require not monitor.ledger.history.is_empty()
  claim has_ancestors(monitor.ledger.parents, result)
  claim every id: Id {
    result.has(id) == (not is_idle(monitor, id) or leads_to(monitor.ledger.parents, id, kept))
  }

  latest = monitor.ledger.history.last() else panic("there's an interval")
  busy = latest.gains.own.keys().filter(id => monitor.current_use(id).own != 0)
  active = busy + monitor.just_ended.keys()
  prove every id: Id {
    active.has(id) == (monitor.current_use(id).own != 0 or monitor.just_ended.has(id))
  }

  prove every id: Id {
    leads_to(monitor.ledger.parents, id, active) == not is_idle(monitor, id)
  }

  Set.of(monitor.ledger.parents.with_ancestors(active + kept))
}

// These come last in any order, outside every family.
fn unseen_rows(monitor: Monitor, kept: [Id]) -> List<Row> {
  claim every id in kept { monitor.has_seen(id) or has_row(result, id) }
  claim every row in result { kept.has(row.id) and row.shape is :leaf }

  unseen = Set.of(kept.filter(id => not monitor.has_seen(id))).keys()
  unseen
    .sorted_by(id => (id.pid, id.started))
    .map(id => Row { id, parent_row: none, depth: 0, is_last_sibling: true })
}

// Puts each process below its parent, and leaves every shape as a leaf.
fn rows_of(monitor: Monitor, order: Order, shown: Set<Id>) -> List<Row> {
  proved require has_ancestors(monitor.ledger.parents, shown)
  claim every id: Id { has_row(result, id) == shown.has(id) }
  claim every row in result { row.shape is :leaf }

  children = sorted_children(monitor, order, shown)

  // A family can be any depth, so this keeps its own stack.
  var rows = List<Row>(), stack = List<Row>()
  rows.reserve(shown.size)
  if children.get(none) is some(roots) { push_siblings(edit stack, roots, none, depth: 0) }
  while stack.pop() is some(row) {
    invariant every one in stack { one.shape is :leaf }
    invariant every one in rows { one.shape is :leaf }
    invariant every id: Id {
      if has_row(rows, id) or has_row(stack, id) { shown.has(id) }
    }

    // A process is on its way once its parent has a row.
    invariant every id in shown {
      if is_reachable(monitor, rows, id) { has_row(rows, id) or has_row(stack, id) }
    }

    if children.get(row.id) is some(below) {
      push_siblings(edit stack, below, rows.size, row.depth + 1)
    }

    rows.push(row)
  }

  prove every id in shown { has_row(rows, id) } by { reaches_all(monitor, rows, shown, id) }
  rows
}

fn sorted_children(monitor: Monitor, order: Order, ids: Set<Id>) -> Map<Id?, List<Id>> {
  claim every id in ids {
    result.get(monitor.parent(id)) is some(siblings) and siblings.has(id)
  }

  claim every _, siblings in result {
    every id in siblings { ids.has(id) }
  }

  ordered = sorted(monitor, order, ids.keys())
  prove every id: Id { ordered.has(id) == ids.has(id) }
  ordered.group_by(id => monitor.parent(id))
}

fn outside_folds(parents: Parents, folded: Set<Id>, top_down: [Id]) -> Set<Id> {
  proved require parents.is_top_down(top_down)
  claim every id: Id {
    result.has(id) == (top_down.has(id) and not is_folded_away(parents, folded, id))
  }

  var found = Set<Id>()
  for done, id in top_down {
    invariant every one: Id {
      found.has(one) == (top_down[..done].has(one) and not is_folded_away(parents, folded, one))
    }

    if parents.get(id) is some(parent) and (folded.has(parent) or not found.has(parent)) {
      continue
    }

    found.add(id)
  }

  found
}

spec fn is_reachable(monitor: Monitor, rows: [Row], id: Id) -> Bool {
  if monitor.parent(id) is some(parent) { has_row(rows, parent) } else { true }
}

spec fn has_ancestors(parents: Parents, ids: Set<Id>) -> Bool {
  every id in ids {
    if parents.get(id) is some(parent) { ids.has(parent) }
  }
}

// Every process can be reached from a root, since none is its own ancestor.
proof fn reaches_all(monitor: Monitor, rows: [Row], shown: Set<Id>, id: Id) {
  require has_ancestors(monitor.ledger.parents, shown), shown.has(id)
  claim if every other in shown {
    if is_reachable(monitor, rows, other) { has_row(rows, other) }
  } {
    has_row(rows, id)
  }

  decreases monitor.ledger.parents.steps_left(id)

  if monitor.parent(id) is some(parent) { reaches_all(monitor, rows, shown, parent) }
}

// Ties go by number, so that idle rows keep still.
fn sorted(monitor: Monitor, order: Order, ids: [Id]) -> List<Id> {
  claim is_permutation(result, ids)

  var ordered = ids.sorted_by(id => (id.pid, id.started))
  match order.key {
    :total => ordered.sort_by(id => -monitor.current_use(id).branch())
    :own => ordered.sort_by(id => -monitor.current_use(id).own)
    :ticks => ordered.sort_by(id => -monitor.ledger.lifetime.use_of(id).branch())
    :pid => {}
    :name => ordered.sort_by(id => monitor.name(id).lower_ascii())
  }

  if order.is_reversed { ordered.reverse() }
  ordered
}

fn push_siblings(edit stack: List<Row>, siblings: [Id], parent_row: Size?, depth: Size) {
  proved require every row in stack { row.shape is :leaf }
  claim every row in stack { row.shape is :leaf }
  claim every id: Id {
    has_row(stack, id) == (has_row(old stack, id) or siblings.has(id))
  }

  for at, id in reverse siblings {
    stack.push(Row { id, parent_row, depth, is_last_sibling: at == siblings.size - 1 })
  }
}

// Notes each process that has just ended on the row of its nearest ancestor.
fn Outline.add_exits(edit self, monitor: Monitor) {
  claim @rows.size == old @rows.size and every at, row in @rows {
    row.id == (old @rows)[at].id and row.shape == (old @rows)[at].shape
  }

  claim terminates

  var positions = Map<Id, Size>()
  for at, row in @rows { positions[row.id] = at }

  // Parents come first, so a process with no row can take the answer that its parent got.
  var nearest_rows = Map<Id, Size?>()
  for id in monitor.ledger.parents.with_ancestors(monitor.just_ended.keys()) {
    own_row = positions.get(id)
    nearest = own_row
      else if monitor.parent(id) is some(parent) { nearest_rows[parent] } else { none }
    nearest_rows[id] = nearest
    if own_row is not none or not monitor.just_ended.has(id) { continue }

    edit exits = if nearest is some(at) { @rows[at].exits } else { @stray_exits }
    exits.count += 1
    exits.ticks_by_name.get_or_insert(monitor.name(id), 0) += monitor.current_use(id).own
  }
}
