// Turns cumulative readings into the ticks that were used between one snapshot and the next.
import ./descendants { Descendants }
import ./history { Gains, Interval, Length, Position, copy_is_as_good, has_same_use, history_size }
import ./packed { Packed, pack }
import ./parents { PackedParents, Parents }
import ./record { Id, Ticks }
import ./tally { Tally, Use }

// When the ticks that a reading adds were used, as far as the file can tell.
pub type Timing =
  | unknown
  | current                               // in the open interval
  | spread(length: Length, span: Length)  // over a span that ends with it

// What an interval of this length gets of the ticks that were gained over `span`.
pub spec fn due(gain: Int, length: Int, span: Int) -> Int {
  opaque

  claim if span <= length { result == gain }

  // Spreading adds no tick, and never makes a busy process look idle.
  claim if gain >= 0 { min(gain, 1) <= result <= gain }

  if span > length > 0 { (gain * length).ceil_div(span) } else { gain }
}

// How many of a reading's new ticks the open interval gets.
fn Timing.part_of(self, gain: Ticks) -> Ticks {
  claim if self is :spread(length, span) { result == due(gain, length, span) }

  match self {
    :unknown => 0
    :current => gain
    :spread(length, span) => {
      if span <= length { return gain }
      gain.mul_div(length, span, :ceiling) else never
    }
  }
}

pub type Ledger {
  pub readonly parents: Parents = Parents.new(),
  // Everything that each process has used. A process that has exited stays here, so that a late or
  // repeated record of it can't be counted again.
  pub readonly lifetime: Tally = Tally.new(),
  // What has been charged since the last interval was closed.
  pub readonly open: Gains = Gains.new(),
  // The latest intervals, oldest first.
  pub readonly history: List<Interval> = [],
  // This is worked out afresh from the history by `add_up`.
  pub readonly descendants: Descendants = Descendants.none_yet(),
}
  claim @lifetime.will_add_up(@parents)
  claim @open.goes_by(@parents)
  claim every interval in @history { interval.gains.goes_by(@parents) }
  claim @history.size <= history_size

// Each tick is counted once in a branch's total, in all and in each interval.
pub spec fn Ledger.adds_up(self) -> Bool {
  @lifetime.adds_up(@parents) and @descendants.adds_up(@history, @parents)
}

// Each process has used the same ticks, in all and in each interval. Only parents may differ.
pub spec fn Ledger.has_same_use(self, earlier: Ledger) -> Bool {
  has_same_use(@history, earlier.history) and every id: Id {
    @lifetime.use_of(id).own == earlier.lifetime.use_of(id).own
      and @open.of(id) == earlier.open.of(id)
  }
}

pub fn Ledger.new() -> Ledger { Ledger {} }

// What a process and its descendants used in one interval of the history.
pub fn Ledger.use_in(self, at: Position, id: Id) -> Use {
  Use { own: @history[at].gains.of(id), below: @descendants.of(id, at) }
}

// What all the processes used in one interval of the history.
pub fn Ledger.total_in(self, at: Position) -> i128 { @descendants.of(none, at) }

// Records that a process has used `ticks` in all. Any that haven't been counted yet go in its
// lifetime's total, and the open interval gets its part of them.
pub fn Ledger.record_reading(edit self, id: Id, ticks: Ticks, timing: Timing) {
  // A reading that's repeated or out of date adds nothing, and takes nothing away.
  claim @lifetime.use_of(id).own == max((old @lifetime).use_of(id).own, i128(ticks))
  spec gain = max(ticks - (old @lifetime).use_of(id).own, 0)
  claim @open.of(id) - (old @open).of(id) == match timing {
    :unknown => 0
    :current => gain
    :spread(length, span) => due(gain, length, span)
  }

  // No other process gets them as its own, even one that has the same number.
  claim every other: Id {
    if other.pid != id.pid or other.started != id.started {
      @lifetime.use_of(other).own == (old @lifetime).use_of(other).own
        and @open.of(other) == (old @open).of(other)
    }
  }

  claim identical(@history, old @history) and identical(@parents, old @parents)

  counted = @lifetime.use_of(id).own
  if ticks <= counted { return }
  uncounted = Int(ticks - counted)
  @lifetime.charge(@parents, id, uncounted)
  @open.charge(@parents, id, timing.part_of(uncounted))
}

// The new parent is charged for the whole branch, in the intervals when it was busy, and a former
// parent no longer is.
pub fn Ledger.set_parent(edit self, child: Id, parent: Id?) {
  proved require @parents.allows(child, parent)
  claim every id: Id {
    @parents.get(id) == if id == child { parent } else { (old @parents).get(id) }
  }

  claim @has_same_use(old self)

  spec before = @parents
  former = @parents.get(child)
  if parent == former { return }
  @parents.set(child, parent)
  @lifetime.move_branch(proof_only(before), @parents, child, former)
  @open.move_child(proof_only(before), @parents, child, former)
  for edit interval in @history {
    interval.gains.move_child(proof_only(before), @parents, child, former)
  }
}

// Brings the ancestors' ticks up to date, after any number of readings and new parents.
pub fn Ledger.add_up(edit self) {
  claim @adds_up() and @has_same_use(old self) and identical(@parents, old @parents)

  @lifetime.add_up(@parents)
  @descendants = Descendants.new(@history, @parents)
}

pub fn Ledger.close_interval(edit self, length: Length) {
  // No tick is carried over into the next interval.
  claim @history.last() is some(closed) and identical(closed.gains, old @open)
  claim @history.last() is some(closed) and closed.length == length
  claim @open.own.is_empty()

  // The earlier intervals stay as they were, and only the oldest of a full history is dropped.
  claim @history.size == min(old @history.size + 1, history_size)
  claim identical(@history[..@history.size - 1], (old @history).last_items(history_size - 1))
  claim identical(@lifetime, old @lifetime) and identical(@parents, old @parents)

  if @history.size == history_size { @history.remove(0) }
  @history.push(Interval { length, gains: replace(edit @open, Gains.new()) })
}

pub type PackedLedger {
  parents: PackedParents,
  lifetime: Packed<Tally>,
  open: Gains,
  history: Packed<List<Interval>>,
  pub readonly original: ProofOnly<Ledger>,
}
  claim identical(@parents.original, @original.parents)
  claim identical(@lifetime.original, @original.lifetime)
  claim identical(@open, @original.open)
  claim identical(@history.original, @original.history)

pub fn Ledger.pack(self) -> PackedLedger {
  claim identical(result.original, self)

  PackedLedger {
    parents: @parents.pack(),
    lifetime: pack(@lifetime),
    open: @open,
    history: pack(@history),
    original: proof_only(self),
  }
}

pub fn PackedLedger.unpack(self) -> Ledger {
  claim result.has_same_use(@original) and result.parents.links == @original.parents.links

  parents = @parents.unpack()
  history = @history.unpack()
  prove history.size == @original.history.size
  prove every at, interval in history {
    interval.gains.goes_by(parents) and interval.has_same_use(@original.history[at])
  } by {
    copy_is_as_good(interval.gains, parents, @original.history[at].gains, @original.parents)
  }

  Ledger { parents, lifetime: @lifetime.unpack(), open: @open, history }
}
