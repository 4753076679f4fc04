// Compares the monitor with the simulated machine, and with a plain account of the file it wrote.
import random
import ./machine { Machine, Step }
import ./monitor { Monitor }
import ./record { Id, Record, Ticks }

// What the file has said of one process. `gains` has the ticks that were news in each interval, by
// the number of the snapshot that ends it.
data Mentions { ticks: Ticks = 0, gains: Map<Int, Ticks> = Map() }

// This is written from README.md and NOTES.md, and shares no code with the monitor.
data Account { snapshot_times: List<Ticks> = [], processes: Map<Id, Mentions> = Map() }

fn Account.mention(edit self, id: Id, ticks: Ticks) {
  edit process = @processes.get_or_insert(id, Mentions {})
  if ticks > process.ticks {
    process.gains.get_or_insert(@snapshot_times.size, 0) += ticks - process.ticks
    process.ticks = ticks
  }
}

fn Account.read(edit self, entry: Record) {
  match entry {
    :exit(exit) => @mention(Id { pid: exit.pid, started: exit.started }, exit.ticks)
    :snapshot(snapshot) => {
      for one in snapshot.processes {
        @mention(Id { pid: one.pid, started: one.started }, one.ticks)
      }

      @snapshot_times.push(snapshot.at)
    }
  }
}

fn is_in_branch(monitor: Monitor, id: Id, top: Id) -> Bool {
  id == top or monitor.parent(id) is some(parent) and is_in_branch(monitor, parent, top)
}

// Each tick has to be in the right interval, for its process and for each of the ancestors.
fn expect_ticks_in_place(monitor: Monitor, account: Account) {
  times = account.snapshot_times
  history = monitor.ledger.history
  expect history.size == min(times.size - 1, 20)
  first_kept = times.size - history.size
  for age, interval in history {
    expect interval.length == times[first_kept + age] - times[first_kept + age - 1]
  }

  for id, process in account.processes {
    branch = account.processes.entry_list().filter(other => is_in_branch(monitor, other.key, id))
    expect monitor.ledger.lifetime.use_of(id).own == process.ticks
    expect monitor.ledger.lifetime.use_of(id).branch() == branch.sum(member => member.value.ticks)
    for age, interval in history {
      number = first_kept + age
      use = interval.tally.use_of(id)
      expect use.own == (process.gains.get(number) else 0)
      expect use.branch() == branch.sum(member => member.value.gains.get(number) else 0)
    }
  }
}

// Gives the machine's file to a monitor, and checks that after each snapshot.
fn checked_monitor(machine: Machine) -> Monitor {
  var monitor = Monitor.new(), account = Account {}
  for entry in machine.written {
    monitor.apply(entry)
    account.read(entry)
    if entry is :snapshot(_) { expect_ticks_in_place(monitor, account) }
  }

  monitor
}

fn expect_true_totals(steps: [Step]) {
  simulated = machine.run(steps)
  monitor = checked_monitor(simulated)
  for life in simulated.lives {
    id = life.sample.id
    family = simulated.lives.filter(other => other.sample.id == id or other.ancestors.has(id))
    used = family.sum(member => member.ticks)
    expect monitor.parent(id) == life.ancestors.last()
    expect monitor.ledger.lifetime.use_of(id).branch() == used
    expect monitor.running.has(id) == life.is_alive
    if steps.count(step => step is :look) < 20 {
      expect monitor.ledger.history.sum(interval => interval.tally.use_of(id).branch()) == used
    }
  }
}

test "each branch is charged what it really used" (steps: List<Step>) { expect_true_totals(steps) }

test "so it is in every short run" {
  choices: List<Step> = [:launch(0, 3), :end(0, :late), :end(1, :late), :end(0, :twice), :look]
  for run in 0..choices.size.pow(7) {
    expect_true_totals(List.filled_by(7, at => choices[run / choices.size.pow(at) % choices.size]))
  }
}

test "so it is in a run that outlasts the history" (seed: u32) {
  choices: List<Step> = [
    :launch(0, 3),
    :launch(1, 5),
    :work(1, 7),
    :end(0, :twice),
    :end(1, :late),
    :deliver(0),
    :look,
  ]

  var rng = random.new(seed)
  expect_true_totals(List.filled_by(200, _ => choices[rng.below(choices.size)]))
}
