// Which snapshot the view is held on, and where the keys that travel are taking it.
import ./busiest
import ./monitor { Monitor }
import ./record { Id }
import ./recording { Recording }
import ./timeline { Timeline }

// What a key that travels asks for.
pub type Trip =
  | steps(Int)  // this many snapshots later, which from the live view count from the newest
  | busiest     // the next slowdown
  | live

// A snapshot's number, or none for the live view.
pub type Stop = Size?

// A snapshot that the view is held on, and the monitor as it was then.
pub data Held {
  number: Size,
  monitor: Monitor,
  // What the selected and the pinned process were last called, in case it hasn't seen them yet.
  kept_names: Map<Id, Text>,
}

pub type Travel {
  pub readonly held: Held? = none,
  // The stops that keys have gone to since the view last caught up. Making a monitor takes longer
  // than a key takes to repeat, so the keys only note where they go.
  route: List<Stop> = [],
  // The busiest snapshots that have been gone to in a row. Any other trip empties it.
  run: List<Size> = [],
}

pub fn Travel.new() -> Travel { Travel {} }

pub fn Travel.is_on_the_way(self) -> Bool { not @route.is_empty() }

// Where the keys so far lead.
pub fn Travel.destination(self) -> Stop {
  if @route.is_empty() { @held?.number } else { @route[@route.size - 1] }
}

// It leads where `earlier` did, and so would any further trip.
pub spec fn Travel.leads_where(self, earlier: Travel) -> Bool {
  @destination() == earlier.destination() and @run == earlier.run
}

// A held view has the numbers that the file up to its snapshot gave, and its branches add up.
pub spec fn Travel.is_true_to(self, timeline: Timeline) -> Bool {
  held = @held else return true
  held.number >= 1
    and timeline.recalls(held.number, held.monitor)
    and held.monitor.is_consistent()
    and held.monitor.ledger.adds_up()
    and held.monitor.pending_exits.is_empty()
}

// Where a trip has to lead. Steps stop at either end, and with nowhere to go, nothing changes.
pub spec fn Travel.has_set_out(self, before: Travel, trip: Trip, timeline: Timeline) -> Bool {
  count = timeline.count()
  match trip {
    :steps(snapshots) if count > 0 => @run.is_empty()
      and @destination() == max(1, min((before.destination() else count) + snapshots, count))
    :busiest if count >= 2 =>
      @destination() == @run.last() and busiest.follows(timeline.loads, before.run, @run)
    :live => @destination() is none and @run.is_empty()
    else => identical(self, before)
  }
}

// Adds a stop to the route.
pub fn Travel.set_out(edit self, trip: Trip, timeline: Timeline) {
  claim @has_set_out(old self, trip, timeline) and identical(@held, old @held)

  match trip {
    :steps(snapshots) => {
      newest = timeline.count()
      if newest == 0 { return }
      @route.push(((@destination() else newest) + snapshots).clamp(1, newest))
      @run.clear()
    }
    :busiest => {
      run = busiest.next_in_run(timeline.loads, @run)
      number = run.last() else return
      @route.push(number)
      @run = run
    }
    :live => {
      @route.push(none)
      @run.clear()
    }
  }
}

// Empties the route, for the caller to go through.
pub fn Travel.take_route(edit self) -> List<Stop> { replace(edit @route, []) }

// Holds the view at this stop, or lets it go live.
pub fn Travel.stop_at(edit self, stop: Stop, timeline: Timeline, take kept_names: Map<Id, Text>) {
  require if stop is some(number) { 1 <= number <= timeline.count() }
  claim @held?.number == stop and @is_true_to(timeline)

  @held = none  // This frees one monitor before the next is made.
  if stop is some(number) {
    @held = Held { number, monitor: timeline.monitor_at(number), kept_names }
  }
}

// Whether `stop` has a record of this process, and none of the `later` ones does.
pub fn is_last_to_see(recording: Recording, id: Id, stop: Stop, later: [Stop]) -> Bool {
  is_seen_at(recording, id, stop) and not later.any(next => is_seen_at(recording, id, next))
}

fn is_seen_at(recording: Recording, id: Id, stop: Stop) -> Bool {
  number = stop else return true
  recording.timeline.has_seen_by(number, recording.monitor, id)
}
