// A copy of a monitor that takes less memory. The census and the ledger are nearly all of it.
part of monitor

pub type PackedMonitor {
  census: PackedCensus,
  ledger: PackedLedger,
  span: Span?,
  running: Set<Id>,
  just_ended: Set<Id>,
  pending_exits: List<Exit>,
  awaiting_parent: Waitlist,
  unplaced: List<Id>,
  contested: Set<Id>,
}

pub fn Monitor.pack(self) -> PackedMonitor {
  PackedMonitor {
    census: @census.pack(),
    ledger: @ledger.pack(),
    span: @span,
    running: @running,
    just_ended: @just_ended,
    pending_exits: @pending_exits,
    awaiting_parent: @awaiting_parent,
    unplaced: @unplaced,
    contested: @contested,
  }
}

pub fn PackedMonitor.unpack(self) -> Monitor {
  Monitor {
    census: @census.unpack(),
    ledger: @ledger.unpack(),
    span: @span,
    running: @running,
    just_ended: @just_ended,
    pending_exits: @pending_exits,
    awaiting_parent: @awaiting_parent,
    unplaced: @unplaced,
    contested: @contested,
  }
}
