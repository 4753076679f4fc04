// Which processes have rows. `are_right` is the definition, which every layout is proved to meet,
// and the lemmas at the end are the rules that follow from it. Only claims use this.
part of outline

// Just the processes that are due a row have one. A row is folded only if that very process was,
// and not another with its number.
pub spec fn are_right(
  rows: [Row],
  monitor: Monitor,
  folded: Set<Id>,
  kept: [Id],
  hides_idle: Bool,
) -> Bool {
  (every id: Id {
    has_row(rows, id) == is_due_a_row(monitor, folded, kept, hides_idle, id)
  })
    and every row in rows {
      if row.shape is :folded { folded.has(row.id) }
    }
}

// The way down to what's kept always has rows. So does the way down to a running process, as far as
// it isn't folded away, or idle while idle rows are hidden.
spec fn is_due_a_row(
  monitor: Monitor,
  folded: Set<Id>,
  kept: [Id],
  hides_idle: Bool,
  id: Id,
) -> Bool {
  parents = monitor.ledger.parents
  leads_to(parents, id, kept)
    or leads_to(parents, id, monitor.running.keys())
      and not is_folded_away(parents, folded, id)
      and not (hides_idle and is_idle(monitor, id))
}

pub spec fn has_row(rows: [Row], id: Id) -> Bool {
  any row in rows { row.id == id }
}

// One of its ancestors is folded.
spec fn is_folded_away(parents: Parents, folded: Set<Id>, id: Id) -> Bool {
  decreases parents.steps_left(id)

  parents.get(id) is some(parent)
    and (folded.has(parent) or is_folded_away(parents, folded, parent))
}

// It's one of `ids`, or an ancestor of one.
spec fn leads_to(parents: Parents, top: Id, ids: [Id]) -> Bool {
  any id in ids { parents.descends(id, top) }
}

// There's an interval, and nothing in this branch used a tick or exited in it.
spec fn is_idle(monitor: Monitor, top: Id) -> Bool {
  not monitor.ledger.history.is_empty() and every id: Id {
    if monitor.ledger.parents.descends(id, top) {
      monitor.current_use(id).own == 0 and not monitor.just_ended.has(id)
    }
  }
}

// Whatever is kept has a row.
pub proof fn kept_have_rows(
  rows: [Row],
  monitor: Monitor,
  folded: Set<Id>,
  kept: [Id],
  hides_idle: Bool,
) {
  require are_right(rows, monitor, folded, kept, hides_idle)
  claim every id in kept { has_row(rows, id) }
}

// A fold hides all that's below it, apart from the way down to what's kept.
pub proof fn folds_hide_their_branches(
  rows: [Row],
  monitor: Monitor,
  folded: Set<Id>,
  kept: [Id],
  hides_idle: Bool,
) {
  require are_right(rows, monitor, folded, kept, hides_idle)
  claim every row in rows {
    not is_folded_away(monitor.ledger.parents, folded, row.id)
      or any id in kept { monitor.ledger.parents.descends(id, row.id) }
  }
}

// Nothing else hides a running process, unless it's idle and idle rows are hidden.
pub proof fn running_have_rows(
  rows: [Row],
  monitor: Monitor,
  folded: Set<Id>,
  kept: [Id],
  hides_idle: Bool,
) {
  require are_right(rows, monitor, folded, kept, hides_idle)
  claim every id in monitor.running {
    is_folded_away(monitor.ledger.parents, folded, id)
      or hides_idle and is_idle(monitor, id)
      or has_row(rows, id)
  }
}

// Hiding never takes away the row of a branch in which a process used a tick.
pub proof fn busy_rows_stay(
  monitor: Monitor,
  order: Order,
  folded: Set<Id>,
  kept: [Id],
  busy: Id,
  top: Id,
) {
  require monitor.current_use(busy).own > 0, monitor.ledger.parents.descends(busy, top)
  claim if build(monitor, order, folded, kept, hides_idle: false) returns all
      and build(monitor, order, folded, kept, hides_idle: true) returns left {
    has_row(left.rows, top) == has_row(all.rows, top)
  }
}
