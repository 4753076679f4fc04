// Compares the monitor with the simulated machine, and with a plain account of the file it wrote.
import random
import ./ledger { branch_history }
import ./machine { Event, Life, Machine, Step }
import ./monitor { Monitor, StaleSnapshot }
import ./record { Id, Pid, Record, Ticks }
import ./samples { Sample, init, sample, snapshot }

// What the file has said of one process. `gains` has the ticks that each interval gets, by the
// number of the snapshot that ends it.
data Mentions {
  first_ppid: Pid,
  ticks: Ticks = 0,
  gains: Map<Int, Ticks> = Map(),
  last_seen: Ticks = 0,
  last_listed: Ticks? = none,
  exited: Ticks? = none,
  missed_since: Ticks? = none,
}

// This is written from README.md and NOTES.md, and shares no code with the monitor.
data Account { snapshot_times: List<Ticks> = [], processes: Map<Id, Mentions> = Map() }

// Returns the ticks that are news.
fn Account.mention(edit self, id: Id, ppid: Pid, ticks: Ticks, at: Ticks) -> Ticks {
  edit process = @processes.get_or_insert(id, Mentions { first_ppid: ppid })
  process.last_seen = max(process.last_seen, at)
  gain = max(ticks - process.ticks, 0)
  process.ticks += gain
  gain
}

fn Account.charge(edit self, id: Id, ticks: Ticks) {
  @processes[id].gains.get_or_insert(@snapshot_times.size, 0) += ticks
}

// What the interval gets of a gain that the snapshot at `at` shows.
fn Account.part_of(self, gain: Ticks, id: Id, at: Ticks) -> Ticks {
  previous = @snapshot_times.last() else return gain
  last_listed = @processes[id].last_listed
  if last_listed == previous { return gain }
  (span, length) = (at - (last_listed else id.started), at - previous)
  if span > length { (gain * length).ceil_div(span) } else { gain }
}

fn Account.read(edit self, entry: Record) {
  match entry {
    :exit(exit) => {
      id = Id { pid: exit.pid, started: exit.started }
      gain = @mention(id, exit.ppid, exit.ticks, exit.at)
      @charge(id, gain)
      @processes[id].exited = exit.at
    }
    :snapshot(snapshot) => {
      for _, edit process in @processes {
        process.missed_since = process.missed_since else snapshot.at
      }

      for one in snapshot.processes {
        id = Id { pid: one.pid, started: one.started }
        gain = @mention(id, one.ppid, one.ticks, snapshot.at)
        @charge(id, @part_of(gain, id, snapshot.at))
        @processes[id].last_listed = snapshot.at
        @processes[id].missed_since = none
      }

      @snapshot_times.push(snapshot.at)
    }
  }
}

fn Account.earlier_holder_seen_at_start(self, child: Id) -> Id? {
  @processes.keys().first_where(id => {
    id.pid == @processes[child].first_ppid
      and id.started < child.started
      and @processes[id].last_seen == child.started
  })
}

// The last to take the child's `ppid` before it started, unless that one is known to have ended.
fn Account.likely_parent(self, child: Id) -> Id? {
  ppid = @processes[child].first_ppid
  holders = @processes.keys().filter(id => id.pid == ppid and id.started <= child.started)
  if @earlier_holder_seen_at_start(child) is some(earlier) { return earlier }
  latest = try holders.max_by(id => id.started)
  ended = @processes[latest].exited else @processes[latest].missed_since
  if ended is some(time) and time < child.started { none } else { latest }
}

fn is_in_branch(monitor: Monitor, id: Id, top: Id) -> Bool {
  id == top or monitor.parent(id) is some(parent) and is_in_branch(monitor, parent, top)
}

// Each tick has to be in the right interval, for its process and for each of the ancestors.
fn expect_ticks_in_place(monitor: Monitor, account: Account) {
  times = account.snapshot_times
  history = monitor.ledger.history
  expect history.size == min(times.size - 1, 20)
  first_kept = times.size - history.size
  for age, interval in history {
    expect interval.length == times[first_kept + age] - times[first_kept + age - 1]
  }

  for id, process in account.processes {
    branch = account.processes.entry_list().filter(other => is_in_branch(monitor, other.key, id))
    expect monitor.ledger.lifetime.use_of(id).own == process.ticks
    expect monitor.ledger.lifetime.use_of(id).branch() == branch.sum(member => member.value.ticks)
    for age in 0..history.size {
      number = first_kept + age
      use = monitor.ledger.use_in(age, id)
      expect use.own == (process.gains.get(number) else 0)
      expect use.branch() == branch.sum(member => member.value.gains.get(number) else 0)
    }
  }
}

fn expect_right_parent(monitor: Monitor, account: Account, life: Life) {
  child = life.sample.id
  mentions = account.processes.get(child) else return
  parent = monitor.parent(child)
  likely = account.likely_parent(child)
  makes_circle = likely is some(id) and is_in_branch(monitor, id, child)
  expect parent == if makes_circle { none } else { likely }

  real = if mentions.first_ppid == init.id.pid {
    init.id
  } else {
    life.ancestors.last() else return
  }

  newcomer = Id { pid: real.pid, started: child.started }
  was_seen = account.processes.get(real) is some(known) and known.last_seen >= child.started

  // A process that took the number later doesn't get the child. If it did so in the very tick that
  // the child started, it takes a record of the real parent to show that there were two.
  if parent is some(id) and id.started > real.started { expect id == newcomer and not was_seen }

  // Once a record shows that the real parent was there, nobody else gets the child. The exception
  // is a newcomer's child in that same tick, which no file can tell from the earlier holder's.
  is_tie = real == newcomer and account.earlier_holder_seen_at_start(child) is not none
  if was_seen and not is_tie { expect parent == real or makes_circle }
}

// Gives the machine's file to a monitor, and checks that after each snapshot.
fn checked_monitor(machine: Machine) -> Monitor {
  var monitor = Monitor.new(), added_up_once = Monitor.new(), account = Account {}
  for entry in machine.written {
    if entry is :snapshot(snapshot) and snapshot.at == account.snapshot_times.last() {
      expect monitor.apply(entry) fails StaleSnapshot { latest: snapshot.at }
      continue
    }

    monitor.apply(entry)
    added_up_once.apply(entry)
    account.read(entry)
    if entry is :exit(_) { continue }
    monitor.add_up()
    for life in machine.lives { expect_right_parent(monitor, account, life) }
    expect_ticks_in_place(monitor, account)
    running = account.processes.filter((_, one) => one.exited is none and one.missed_since is none)
    expect monitor.running == Set.of(running.keys())
  }

  // A file that's already there is read in one batch.
  added_up_once.add_up()
  expect_ticks_in_place(added_up_once, account)
  monitor
}

fn expect_true_totals(steps: [Step]) {
  simulated = machine.run(steps.map(step => Event.usual(step)))
  monitor = checked_monitor(simulated)
  for life in simulated.lives {
    id = life.sample.id
    family = simulated.lives.filter(other => other.sample.id == id or other.ancestors.has(id))
    used = family.sum(member => member.ticks)
    expect monitor.parent(id) == life.ancestors.last()
    expect monitor.ledger.lifetime.use_of(id).branch() == used
    expect monitor.running.has(id) == life.is_alive
    if steps.count(step => step is :look) < 20 {
      expect branch_history(monitor.ledger, id).sum() == used
    }
  }
}

test "each branch is charged what it really used" (steps: List<Step>) { expect_true_totals(steps) }

test "each branch is charged what it really used, in every short run" {
  choices: List<Step> = [:launch(0, 3), :end(0, :late), :end(1, :late), :end(0, :twice), :look]
  for run in 0..choices.size.pow(7) {
    expect_true_totals(List.filled_by(7, at => choices[run / choices.size.pow(at) % choices.size]))
  }
}

test "each branch is charged what it really used, in a run that outlasts the history" (seed: u32) {
  choices: List<Step> = [
    :launch(0, 3),
    :launch(1, 5),
    :work(1, 7),
    :end(0, :twice),
    :end(1, :late),
    :deliver(0),
    :look,
  ]

  var rng = random.new(seed)
  expect_true_totals(List.filled_by(200, _ => choices[rng.below(choices.size)]))
}

fn expect_all_that_is_told(events: [Event]) { _ = checked_monitor(machine.run(events)) }

test "after mishaps, each branch is charged what the file tells" (events: List<Event>) {
  expect_all_that_is_told(events)
}

test "on a busy machine with mishaps, each branch is charged what the file tells" (seed: u32) {
  var rng = random.new(seed)
  for _ in 0..10 { expect_all_that_is_told(machine.busy_events(edit rng, 40)) }
}

test "each branch is charged what the file tells, for every few events in one tick" {
  choices: List<Event> = [
    :usual(:launch(0, 3)),
    :usual(:launch(1, 4)),
    :usual(:end(0, :prompt)),
    :usual(:end(1, :prompt)),
    :usual(:end(1, :late)),
    :usual(:look),
  ]

  start: List<Event> = [:usual(:launch(0, 2)), :stall_clock(3)]
  for run in 0..choices.size.pow(5) {
    rush = List.filled_by(5, at => choices[run / choices.size.pow(at) % choices.size])
    expect_all_that_is_told(start + rush + [:usual(:look)])
  }
}

// The time since the snapshot before, and whether this one lists the process.
data Look { wait: Wait, is_listed: Bool }

type Wait = Int where 1 <= it <= 1000

// This goes by what the process really did, and not by the rule for those that are left out.
test "whichever snapshots miss a steady process, it's shown at its true rate" (
  ticks_per_tick: u8,
  started: u8,
  looks: List<Look>,
) {
  steady = sample("steady", 5, started, ppid: 0)
  var monitor = Monitor.new(), now = Int(started)
  monitor.apply(snapshot(0, []))
  for look in looks {
    now += look.wait
    used = ticks_per_tick * (now - started)
    listed: List<(Sample, Ticks)> = if look.is_listed { [(steady, used)] } else { [] }
    monitor.apply(snapshot(now, listed))
    length = monitor.ledger.history.last()?.length else 0
    expect monitor.current_use(steady.id).own
      == if look.is_listed { min(ticks_per_tick * length, used) } else { 0 }
    if look.is_listed { expect monitor.ledger.lifetime.use_of(steady.id).own == used }
  }
}
