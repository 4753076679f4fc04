// What an interval's records say of one process. Only claims use this, to judge what the monitor
// has made of those records, so it shares no code with the monitor.
import ./record { Exit, Id, Pid, Reading, Ticks }

// `exited` is the time in its first exit record.
pub spec data Report { first_ppid: Pid, first_ticks: Ticks, highest_ticks: Ticks, exited: Ticks? }

pub spec fn is_listed(listed: [Reading], id: Id) -> Bool {
  any one in listed { one.pid == id.pid and one.started == id.started }
}

// The exits come first in the file, and then the snapshot's list. It's none if neither has `id`.
pub spec fn report(exits: [Exit], listed: [Reading], id: Id) -> Report? {
  claim if result is some(found) { 0 <= found.first_ticks <= found.highest_ticks }
  claim if is_listed(listed, id) {
    result is not none
  } else {
    result is none or result?.exited is not none
  }

  decreases exits.size + listed.size

  if listed.last() is some(one) {
    earlier = report(exits, listed[..listed.size - 1], id)
    if one.pid != id.pid or one.started != id.started { return earlier }
    return extended(earlier, one.ppid, one.ticks, none)
  }

  exit = exits.last() else return none
  earlier = report(exits[..exits.size - 1], [], id)
  if exit.pid != id.pid or exit.started != id.started { return earlier }
  extended(earlier, exit.ppid, exit.ticks, exit.at)
}

spec fn extended(earlier: Report?, ppid: Pid, ticks: Ticks, exited: Ticks?) -> Report {
  Report {
    first_ppid: earlier?.first_ppid else ppid,
    first_ticks: earlier?.first_ticks else ticks,
    highest_ticks: max(earlier?.highest_ticks else 0, ticks),
    exited: earlier?.exited else exited,
  }
}
