// A simulated machine, which knows who really used each tick. It has so few process numbers that
// they're reused all the time, and its exit records may come late, out of order or twice.
import ./record { Id, Record, Ticks }
import ./samples { Sample, exit, init, sample, snapshot }

pub type Slot = Int where 0 <= it <= 3
pub type Delivery = prompt | late | twice

pub type Step =
  | launch(parent: Slot, ticks: u8)
  | work(who: Slot, ticks: u8)
  | end(who: Slot, Delivery)
  | deliver(which: Slot)
  | look

pub data Life { sample: Sample, ancestors: List<Id>, ticks: Ticks, is_alive: Bool = true }

pub type Machine {
  now: Ticks = 0,
  pub readonly lives: List<Life> = [Life { sample: init, ancestors: [], ticks: 0 }],
  delayed: List<Record> = [],
  pub readonly written: List<Record> = [],
}

// Takes these steps between a first snapshot and a last one, which no record comes after.
pub fn run(steps: [Step]) -> Machine {
  var machine = Machine {}
  machine.step(:look)
  for step in steps { machine.step(step) }
  while not machine.delayed.is_empty() { machine.step(:deliver(0)) }
  machine.step(:look)
  machine
}

fn Machine.living(self, slot: Slot) -> Size {
  positions = List.filled_by(@lives.size, at => at).filter(at => @lives[at].is_alive)
  positions[positions.size - 1 - slot % positions.size]
}

fn Machine.step(edit self, step: Step) {
  @now += 1
  match step {
    :launch(slot, ticks) => @launch(@living(slot), ticks)
    :work(slot, ticks) => @lives[@living(slot)].ticks += ticks
    :end(slot, delivery) => @end(@living(slot), delivery)
    :deliver(slot) => if slot < @delayed.size { @written.push(@delayed.remove(slot)) }
    :look => @look()
  }
}

fn Machine.launch(edit self, at: Size, ticks: Ticks) {
  free_pids = [2, 3, 4, 5].filter(pid => {
    not @lives.any(life => life.is_alive and life.sample.id.pid == pid)
  })

  pid = free_pids.first() else return
  parent = @lives[at]
  @lives.push(Life {
    sample: sample("helper", pid, @now, parent.sample.id.pid),
    ancestors: parent.ancestors + [parent.sample.id],
    ticks,
  })
}

fn Machine.end(edit self, at: Size, delivery: Delivery) {
  edit life = @lives[at]
  if life.sample == init { return }
  life.is_alive = false
  entry = exit(@now, life.sample, life.ticks)
  if delivery is :prompt | :twice { @written.push(entry) }
  if delivery is :late | :twice { @delayed.push(entry) }
}

fn Machine.look(edit self) {
  listed = @lives.filter(life => life.is_alive).map(life => (life.sample, life.ticks))
  @written.push(snapshot(@now, listed.reversed()))
}
