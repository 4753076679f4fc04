// A simulated machine, which knows who really used each tick. It has so few process numbers that
// they're reused all the time, and its exit records may come late, out of order or twice.
import random
import ./record { Id, Record, Ticks }
import ./samples { Sample, exit, init, lines, sample, snapshot }

pub type Slot = Int where 0 <= it <= 3
pub type Delivery = prompt | late | twice

pub type Step =
  | launch(parent: Slot, ticks: u8)
  | work(who: Slot, ticks: u8)
  | end(who: Slot, Delivery)
  | deliver(which: Slot)
  | look

// After a mishap, the file may no longer have the whole truth.
pub type Event =
  | usual(Step)
  | adopt_orphans         // They get init's number as their `ppid`.
  | lose_exit(who: Slot)  // It ends, and no record says so.
  | overlook(who: Slot)   // A snapshot leaves it out, though it's alive.
  | look_slowly           // The snapshot is taken now, but exits may be written ahead of it.
  | catch_up              // The oldest of those snapshots is written.
  | stall_clock(Slot)     // The next few events, at least two, are in one tick.

// `ancestors` are the ones that it was born with.
pub data Life { sample: Sample, ancestors: List<Id>, ticks: Ticks, is_alive: Bool = true }

pub type Machine {
  now: Ticks = 0,
  events_left_in_tick: Size = 0,
  pub readonly lives: List<Life> = [Life { sample: init, ancestors: [], ticks: 0 }],
  delayed: List<Record> = [],
  unwritten_snapshots: List<Record> = [],
  pub readonly written: List<Record> = [],
}

// Plays these events between a first snapshot and a last one, which no record comes after.
pub fn run(events: [Event]) -> Machine {
  var machine = Machine {}
  machine.play(:usual(:look))
  for event in events { machine.play(event) }
  machine.events_left_in_tick = 0
  while not machine.delayed.is_empty() { machine.play(:usual(:deliver(0))) }
  machine.play(:usual(:look))
  machine
}

// A generated list seldom has enough launches to build a family.
pub fn busy_events(edit rng: random.Rng, count: Size) -> List<Event> {
  choices: List<Event> = [
    :usual(:launch(0, 3)),
    :usual(:launch(0, 4)),
    :usual(:launch(1, 5)),
    :usual(:work(1, 7)),
    :usual(:end(0, :prompt)),
    :usual(:end(0, :twice)),
    :usual(:end(1, :late)),
    :usual(:deliver(0)),
    :usual(:look),
    :adopt_orphans,
    :lose_exit(1),
    :overlook(1),
    :look_slowly,
    :catch_up,
    :stall_clock(1),
  ]

  List.filled_by(count, _ => choices[rng.below(choices.size)])
}

// A busy machine's file. Some lines are junk, and processes change their names.
pub fn untidy_file(edit rng: random.Rng) -> List<List<u8>> {
  var file = List<List<u8>>()
  for line in lines(run(busy_events(edit rng, 100)).written) {
    if rng.below(20) == 0 { file.push("junk".bytes) }
    file.push(line.replace("helper", "helper{rng.below(3)}"))
  }

  file
}

fn Machine.living(self, slot: Slot) -> Size {
  positions = List.filled_by(@lives.size, at => at).filter(at => @lives[at].is_alive)
  positions[positions.size - 1 - slot % positions.size]
}

fn Machine.play(edit self, event: Event) {
  if @events_left_in_tick > 0 { @events_left_in_tick -= 1 } else { @now += 1 }
  match event {
    :usual(step) => @step(step)
    :adopt_orphans => @adopt_orphans()
    :lose_exit(slot) => _ = @end(@living(slot))
    :overlook(slot) => @write_snapshot(@look(left_out: @lives[@living(slot)].sample.id))
    :look_slowly => @unwritten_snapshots.push(@look())
    :catch_up => if @unwritten_snapshots.size > 0 { @written.push(@unwritten_snapshots.remove(0)) }
    :stall_clock(more) => @events_left_in_tick += 2 + more
  }
}

fn Machine.step(edit self, step: Step) {
  match step {
    :launch(slot, ticks) => @launch(@living(slot), ticks)
    :work(slot, ticks) => @lives[@living(slot)].ticks += ticks
    :end(slot, delivery) => if @end(@living(slot)) is some(entry) {
      if delivery is :prompt | :twice { @written.push(entry) }
      if delivery is :late | :twice { @delayed.push(entry) }
    }
    :deliver(slot) => if slot < @delayed.size { @written.push(@delayed.remove(slot)) }
    :look => @write_snapshot(@look())
  }
}

fn Machine.launch(edit self, at: Size, ticks: Ticks) {
  // Two holders of a number that started in one tick would be one process, by README.md.
  free_pids = [2, 3, 4, 5].filter(pid => {
    not @lives.any(life => {
      life.sample.id.pid == pid and (life.is_alive or life.sample.id.started == @now)
    })
  })

  pid = free_pids.first() else return
  parent = @lives[at]
  @lives.push(Life {
    sample: sample("helper", pid, @now, parent.sample.id.pid),
    ancestors: parent.ancestors + [parent.sample.id],
    ticks,
  })
}

// Returns the exit record. Init never ends.
fn Machine.end(edit self, at: Size) -> Record? {
  edit life = @lives[at]
  if life.sample == init { return none }
  life.is_alive = false
  exit(@now, life.sample, life.ticks)
}

fn Machine.adopt_orphans(edit self) {
  living = @lives.filter(life => life.is_alive).map(life => life.sample.id)
  for edit life in @lives {
    if life.is_alive and life.ancestors.last() is some(parent) and not living.has(parent) {
      life.sample.ppid = init.id.pid
    }
  }
}

fn Machine.look(self, left_out: Id? = none) -> Record {
  listed = @lives.filter(life => life.is_alive and life.sample.id != left_out)
  snapshot(@now, listed.map(life => (life.sample, life.ticks)).reversed())
}

// Snapshots are written in the order that they were taken.
fn Machine.write_snapshot(edit self, take entry: Record) {
  @written.append(replace(edit @unwritten_snapshots, []))
  @written.push(entry)
}
