// Each process's parent. No process is its own ancestor, so every walk up the tree ends.
import ./packed { Packed, pack }
import ./record { Id }

spec data Rank { value: Int }

pub type Parents {
  // A process that isn't in this is a root.
  pub readonly links: Map<Id, Id> = Map(),
  pub readonly ever_parents: Set<Id> = Set(),
  ranks: ProofOnly<SpecMap<Id, Rank>> = proof_only(SpecMap<Id, Rank>()),
}
  // Each step up the tree leads to a lower rank, so none leads back to where the walk began.
  claim every id: Id { rank_in(@ranks, id) >= 0 }
  claim every child, parent in @links { rank_in(@ranks, parent) < rank_in(@ranks, child) }
  claim every child, parent in @links { parent.started <= child.started }
  claim every _, parent in @links { @ever_parents.has(parent) }

spec fn rank_in(ranks: SpecMap<Id, Rank>, id: Id) -> Int {
  if ranks.get(id) is some(rank) { rank.value } else { 0 }
}

pub fn Parents.new() -> Parents { Parents {} }

pub fn Parents.get(self, child: Id) -> Id? { @links.get(child) }

// A limit on how many processes a walk up the tree from `first` visits.
pub spec fn Parents.steps_left(self, first: Id?) -> Int {
  if first is some(id) { rank_in(@ranks, id) + 1 } else { 0 }
}

// Whether `id` is `top` or one of its descendants.
pub spec fn Parents.descends(self, id: Id, top: Id) -> Bool {
  claim if result {
    id.started >= top.started and @steps_left(id) >= @steps_left(top)
  }

  claim if result { id == top or @ever_parents.has(top) }
  decreases @steps_left(id)

  id == top or @get(id) is some(parent) and @descends(parent, top)
}

pub proof fn nobody_is_their_own_ancestor(parents: Parents, id: Id) {
  claim if parents.get(id) is some(parent) { not parents.descends(parent, id) }
}

proof fn descends_from_parent(parents: Parents, id: Id, top: Id) {
  claim if parents.descends(id, top) and parents.get(top) is some(above) {
    parents.descends(id, above)
  }

  decreases parents.steps_left(id)

  if parents.get(id) is some(parent) { descends_from_parent(parents, parent, top) }
}

// A branch loses nobody when its top is moved, or when a root is given a parent.
pub proof fn stays_in_branch(before: Parents, after: Parents, id: Id, top: Id) {
  require every other: Id {
    other == top or before.get(other) is none or after.get(other) == before.get(other)
  }

  claim if before.descends(id, top) { after.descends(id, top) }
  decreases before.steps_left(id)

  if before.get(id) is some(parent) { stays_in_branch(before, after, parent, top) }
}

pub proof fn branches_only_grow(before: Parents, after: Parents) {
  require every other: Id {
    before.get(other) is none or after.get(other) == before.get(other)
  }

  claim every id: Id {
    every top: Id {
      if before.descends(id, top) { after.descends(id, top) }
    }
  }

  prove every id: Id {
    every top: Id {
      if before.descends(id, top) { after.descends(id, top) }
    }
  } by {
    stays_in_branch(before, after, id, top)
  }
}

pub fn Parents.is_in_branch(self, id: Id, top: Id) -> Bool {
  claim result == @descends(id, top)
  claim terminates

  // Without this, a long chain would be searched again for each process that joins it.
  if not @ever_parents.has(top) { return id == top }

  // No parent is younger than its child, so the search stops at one that's older than `top`.
  var next: Id? = id
  while next is some(ancestor) and ancestor.started >= top.started {
    invariant @descends(id, top) == (next is some(rest) and @descends(rest, top))
    decreases @steps_left(next)

    if ancestor == top { return true }
    next = @get(ancestor)
  }

  false
}

// Lists `ids` and their ancestors, with each parent ahead of its children. An ancestor that many
// of them share is visited once, so use this in place of a walk up the tree from each.
pub fn Parents.with_ancestors(self, ids: [Id]) -> List<Id> {
  claim every id in ids { result.has(id) }
  claim every one: Id {
    result.has(one) == any id in ids { @descends(id, one) }
  }

  claim @is_top_down(result)
  claim terminates

  var listed = List<Id>(), found = Set<Id>(), path = List<Id>()
  for done, id in ids {
    invariant @is_top_down(listed) and path.is_empty()
    invariant every one in listed {
      any below in ids { @descends(below, one) }
    }

    invariant every one: Id { found.has(one) == listed.has(one) }
    invariant every earlier in ids[..done] { found.has(earlier) }

    var next: Id? = id
    while next is some(ancestor) and not found.has(ancestor) {
      invariant every at in 1..path.size { @get(path[at - 1]) == path[at] }
      invariant if path.last() is some(last) {
        @get(last) == next and path[0] == id
      } else {
        next == id
      }

      invariant every one in path { @descends(id, one) }
      invariant if next is some(one) { @descends(id, one) }
      decreases @steps_left(next)

      proof descends_from_parent(self, id, ancestor)
      path.push(ancestor)
      next = @get(ancestor)
    }

    while path.pop() is some(ancestor) {
      invariant @is_top_down(listed)
      invariant every one: Id { found.has(one) == listed.has(one) }
      invariant every earlier in ids[..done] { found.has(earlier) }
      invariant if path.last() is some(last) and @get(last) is some(parent) { found.has(parent) }
      invariant found.has(id) or path.first() == id

      listed.push(ancestor)
      found.add(ancestor)
    }
  }

  prove every id in ids {
    every top: Id {
      if @descends(id, top) { listed.has(top) }
    }
  } by {
    lists_every_ancestor(self, listed, id, top)
  }

  listed
}

proof fn lists_every_ancestor(parents: Parents, ids: [Id], id: Id, top: Id) {
  require parents.is_top_down(ids), ids.has(id)
  claim if parents.descends(id, top) { ids.has(top) }
  decreases parents.steps_left(id)

  if parents.get(id) is some(parent) { lists_every_ancestor(parents, ids, parent, top) }
}

pub spec fn Parents.is_top_down(self, ids: [Id]) -> Bool {
  every at, id in ids {
    if @get(id) is some(parent) { ids[..at].has(parent) }
  }
}

// Processes that started in the same tick could name each other as parents.
pub spec fn Parents.allows(self, child: Id, parent: Id?) -> Bool {
  if parent is some(id) { id.started <= child.started and not @descends(id, child) } else { true }
}

// It differs from `before` in nothing but the parent of `child`, which was `former`.
pub spec fn Parents.has_moved(self, before: Parents, child: Id, former: Id?) -> Bool {
  before.get(child) == former and every id: Id { id == child or @get(id) == before.get(id) }
}

pub fn Parents.set(edit self, child: Id, parent: Id?) {
  proved require @allows(child, parent)
  claim every id: Id {
    @get(id) == if id == child { parent } else { (old self).get(id) }
  }

  if parent is some(id) {
    @ranks = proof_only(@raised(@links.keys() + [child], child, @steps_left(id)))
    @links[child] = id
    @ever_parents.add(id)
  } else {
    @links.swap_remove(child)
  }
}

// The ranks, once each of `ids` that's in the branch of `top` has been raised by `amount`.
spec fn Parents.raised(self, ids: [Id], top: Id, amount: Int) -> SpecMap<Id, Rank> {
  claim every id: Id {
    rank_in(result, id)
      == rank_in(@ranks, id) + if ids.has(id) and @descends(id, top) { amount } else { 0 }
  }

  last = ids.last() else return @ranks
  rest = @raised(ids[..ids.size - 1], top, amount)
  if not @descends(last, top) { return rest }
  rest.with_entry(last, Rank { value: rank_in(@ranks, last) + amount })
}

pub type PackedParents {
  links: Packed<Map<Id, Id>>,
  ever_parents: Packed<Set<Id>>,
  pub readonly original: ProofOnly<Parents>,
}
  claim identical(@links.original, @original.links)
  claim identical(@ever_parents.original, @original.ever_parents)

pub fn Parents.pack(self) -> PackedParents {
  claim identical(result.original, self)

  PackedParents {
    links: pack(@links),
    ever_parents: pack(@ever_parents),
    original: proof_only(self),
  }
}

pub fn PackedParents.unpack(self) -> Parents {
  claim result.links == @original.links

  Parents {
    links: @links.unpack(),
    ever_parents: @ever_parents.unpack(),
    ranks: proof_only(@original.ranks),
  }
}
