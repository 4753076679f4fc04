// A copy of a monitor that takes less memory. The census and the ledger are nearly all of it.
part of monitor

pub type PackedMonitor {
  census: PackedCensus,
  ledger: PackedLedger,
  times: SnapshotTimes?,
  running: Set<Id>,
  just_ended: Set<Id>,
  pending_exits: List<Exit>,
  awaiting_parent: Waitlist,
  unplaced: List<Id>,
  contested: Set<Id>,
  pub readonly original: ProofOnly<Monitor>,
}
  claim identical(@census.original, @original.census)
  claim identical(@ledger.original, @original.ledger)
  claim identical(@times, @original.times)
  claim identical(@running, @original.running)
  claim identical(@just_ended, @original.just_ended)
  claim identical(@pending_exits, @original.pending_exits)
  claim identical(@awaiting_parent, @original.awaiting_parent)
  claim identical(@unplaced, @original.unplaced)
  claim identical(@contested, @original.contested)

pub fn Monitor.pack(self) -> PackedMonitor {
  claim identical(result.original, self)

  PackedMonitor {
    census: @census.pack(),
    ledger: @ledger.pack(),
    times: @times,
    running: @running,
    just_ended: @just_ended,
    pending_exits: @pending_exits,
    awaiting_parent: @awaiting_parent,
    unplaced: @unplaced,
    contested: @contested,
    original: proof_only(self),
  }
}

pub fn PackedMonitor.unpack(self) -> Monitor {
  proved require @original.is_consistent()
  claim result.is_consistent() and result.agrees_with(@original)
  claim result.census.processes == @original.census.processes
  claim result.pending_exits == @original.pending_exits

  ledger = @ledger.unpack()
  proof parents.branches_only_grow(@original.ledger.parents, ledger.parents)
  Monitor {
    census: @census.unpack(),
    ledger,
    times: @times,
    running: @running,
    just_ended: @just_ended,
    pending_exits: @pending_exits,
    awaiting_parent: @awaiting_parent,
    unplaced: @unplaced,
    contested: @contested,
  }
}
