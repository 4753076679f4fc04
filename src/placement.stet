// Finds each process's parent, and finds it again when a later record may show a better one.
part of monitor

// Its parent is certain, or else is a guess that will be made again if there's news.
spec fn Monitor.is_placed(self, child: Id) -> Bool {
  process = @census.processes.get(child) else return false
  parent = @ledger.parents.get(child)
  if process.ppid == child.pid { return parent is none }
  is_certain = parent is some(id)
    and @census.was_there(id, child.started)
    and (not @census.is_tied(id, child.started) or @contested.has(id))
  is_certain
    or @census.is_guess(parent, process.ppid, child.started)
      and @awaiting_parent.has(process.ppid, child)
}

// It's a root, because whoever held its `ppid` is itself or one of its descendants.
spec fn Monitor.would_close_circle(self, child: Id) -> Bool {
  process = @census.processes.get(child) else return false
  @ledger.parents.get(child) is none and any id: Id {
    @census.is_holder(id, process.ppid, child.started) and @ledger.parents.descends(id, child)
  }
}

// Each process's parent is whoever held its `ppid` when it started, as far as the records show.
// One that gives its own number is a root.
spec fn Monitor.has_right_parents(self) -> Bool {
  every child, process in @census.processes {
    parent = @ledger.parents.get(child)
    if process.ppid == child.pid {
      parent is none
    } else {
      @census.is_holder(parent, process.ppid, child.started) or @would_close_circle(child)
    }
  }
}

// This is too rare to be worth keeping a list of each process's children.
fn Monitor.reconsider_contested(edit self) {
  claim @contested.is_empty()

  if @contested.is_empty() { return }
  for child, parent in @ledger.parents.links {
    // The list only grows, and gains each child of a contested parent.
    invariant every id in old @unplaced { @unplaced.has(id) }
    invariant every id, its_parent in @ledger.parents.links {
      _rest.has(id) or not @contested.has(its_parent) or @unplaced.has(id)
    }

    if @contested.has(parent) { @unplaced.push(child) }
  }

  @contested.clear()
}

// Leaves in `unplaced` those that would be their own ancestors.
fn Monitor.place_all(edit self) {
  claim @ledger.has_same_use(old @ledger)
  claim every child, _ in @census.processes { @is_placed(child) or @parent(child) is none }

  var refused = List<Id>()
  for at, id in copy @unplaced {
    invariant @ledger.has_same_use(old @ledger)
    invariant every child, _ in @census.processes {
      @is_placed(child)
        or refused.has(child) and @parent(child) is none
        or (old @unplaced)[at..].has(child)
    }

    if not @place(id) { refused.push(id) }
  }

  @unplaced = refused
}

// A circle may come of a wrong guess that has since been corrected.
fn Monitor.retry_refused(edit self) {
  proved require every child, _ in @census.processes { @is_placed(child) or @parent(child) is none }
  claim every child, _ in @census.processes { @is_placed(child) or @would_close_circle(child) }
  claim @ledger.has_same_use(old @ledger)

  for at, id in copy @unplaced {
    invariant @ledger.has_same_use(old @ledger)
    invariant every child, _ in @census.processes {
      @is_placed(child)
        or @would_close_circle(child)
        or @parent(child) is none and (old @unplaced)[at..].has(child)
    }

    if @parent(id) is none { _ = @place(id) }
  }
}

// Returns false, and leaves the child as a root, if its parent would be one of its descendants.
fn Monitor.place(edit self, child: Id) -> Bool {
  proved require @unplaced.has(child)
  claim @ledger.has_same_use(old @ledger)
  claim if result { @is_placed(child) } else { @would_close_circle(child) }
  claim every other: Id { other == child or @parent(other) == (old self).parent(other) }
  claim every other: Id {
    if other != child and (old self).is_placed(other) { @is_placed(other) }
  }

  claim every other: Id {
    if other != child
        and (old self).parent(child) is none
        and (old self).would_close_circle(other) {
      @would_close_circle(other)
    }
  }

  spec before = @ledger.parents
  ppid = @census.processes[child].ppid
  if ppid == child.pid { return true }  // It stays a root, and needn't be tried at each snapshot.
  parent = @census.holder(ppid, child.started)
  if parent is some(id) and @ledger.parents.is_in_branch(id, child) {
    @ledger.set_parent(child, none)
    proof parents.stays_in_branch(before, @ledger.parents, id, child)
    prove @census.is_holder(id, ppid, child.started) and @ledger.parents.descends(id, child)
    proof if before.get(child) is none { parents.branches_only_grow(before, @ledger.parents) }
    return false
  }

  @ledger.set_parent(child, parent)
  proof if before.get(child) is none { parents.branches_only_grow(before, @ledger.parents) }

  // A parent that hasn't been seen since the child started is only a guess, even if it seems to be
  // running. It may have ended in time for its number to be reused.
  is_certain = parent is some(id) and @census.processes[id].last_seen >= child.started
  if not is_certain { @awaiting_parent.add(ppid, child) }
  true
}
