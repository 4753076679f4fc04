const init = `{"pid":1,"started":0,"ppid":0,"ticks":55,"name":"init"}`
const exit_line = `{"type":"exit","at":90,"pid":7,"started":80,"ppid":1,"ticks":9,"name":"cc"}`

fn snapshot_line(processes: Str) -> Text {
  `{"type":"snapshot","at":100,"processes":[` + processes + "]}"
}

fn problem(line: Str) -> Text {
  _ = parse(line) catch e { return "{e}" }
  "none"
}

test "a snapshot is read" {
  expect parse(snapshot_line(init)) == :snapshot(Snapshot {
    at: 100,
    processes: [Reading { pid: 1, started: 0, ppid: 0, ticks: 55, name: "init" }],
  })
}

test "an exit is read, and a field that isn't known is ignored" {
  expected = Record.exit(Exit { at: 90, pid: 7, started: 80, ppid: 1, ticks: 9, name: "cc" })
  expect parse(exit_line) == expected
  expect parse(exit_line.replace(`"at"`, `"status":1,"at"`)) == expected
}

test "a number has to be whole, in range and present" {
  ticks = each(`"ticks":-1,`, `"ticks":1.5,`, `"ticks":9223372036854775808,`, "")
  expect problem(exit_line.replace(`"ticks":9,`, ticks)).contains("ticks")
}

test "a record that contradicts itself is refused" {
  expect problem(snapshot_line("{init},{init}")).contains("a pid is listed twice")
  expect problem(exit_line.replace("90", "79")).contains("can't exit before it starts")
}

test "no part of a line passes for a record" {
  for size in 0..exit_line.size { expect problem(exit_line[..size]) != "none" }
}
