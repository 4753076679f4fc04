// Processes that snapshots leave out, as the screen shows them.
import ./app { App }
import ./record { Record, Ticks }
import ./samples { Sample, exit, init, sample, snapshot }
import ./screens { app_after, place, screen }

const w = sample("w", 5, started: 1, ppid: 1)

fn without(at: Ticks) -> Record { snapshot(at, [(init, 0)]) }

fn listing(at: Ticks, process: Sample, ticks: Ticks) -> Record {
  snapshot(at, [(init, 0), (process, ticks)])
}

// The OWN% and TICKS on w's row, after these keys.
fn figures(edit app: App, keys: Str = "") -> Text {
  words = screen(edit app, keys)[3].words().list()
  expect words[1] == "w"
  "{words[3]} {words[6]}"
}

fn figures_after(records: [Record]) -> Text {
  var app = app_after(records)
  figures(edit app)
}

test "a steady process that comes back isn't a slowdown" {
  var app = app_after(List.filled_by(401, i => {
    at = 100 * (i + 1)
    var listed: List<(Sample, Ticks)> = [(init, if at >= 40_000 { 95 } else { 0 })]
    if at <= 200 or at >= 30_200 { listed.push((w, at / 20)) }
    snapshot(at, listed)
  }))

  expect place(edit app, "b") == "Snapshot 400 of 401, at 40000"
  expect screen(edit app, "")[0].starts_with("All 2 running 100.0 ")
  expect place(edit app, "\{" + "[".repeat(38)) == "Snapshot 302 of 401, at 30200"
  expect figures(edit app) == "5.0 1510"
}

test "an interval gets its part of what a process gained while it was left out" {
  expect figures_after([listing(100, w, 0), without(200), listing(250, w, 90)]) == "60.0 90"
}

fn back_with(ticks: Ticks) -> App {
  app_after([listing(100, w, 0), without(200), without(300), listing(400, w, ticks)])
}

test "an interval's part of a gain is rounded up, so one tick keeps a row" {
  var hundred = back_with(100), one = back_with(1), most = back_with(Int.max_value())
  expect figures(edit hundred) == "34.0 100"
  expect figures(edit one) == "1.0 1" and figures(edit one, "i") == "1.0 1"
  expect figures(edit most) == "3074P 9223P"
}

fn first_listed_at_500(started: Ticks) -> Text {
  earlier = List.filled_by(4, i => without(100 * (i + 1)))
  figures_after(earlier + [listing(500, sample("w", 5, started, ppid: 1), 350)])
}

test "a process that no snapshot has listed has its gain spread since it started" {
  expect first_listed_at_500(started: 150) == "100.0 350"
  expect first_listed_at_500(started: 450) == "350.0 350"
  expect first_listed_at_500(started: 50) == "0.0 350"
}

test "a gain is spread since the last listing, even one dated before the process started" {
  early = sample("w", 5, started: 150, ppid: 1)
  expect figures_after([listing(100, early, 0), without(200), listing(300, early, 90)]) == "45.0 90"
}

test "the exit of a process that was left out is charged in full" {
  var app = app_after([listing(100, w, 0), without(200), exit(190, w, 90), without(300)])
  expect screen(edit app, "")[2].starts_with("─ init +1 exited: w 1 0.0 90.0 90.0 90 ")
}

fn top_line_after(records: [Record]) -> Text {
  var app = app_after(records)
  screen(edit app, "")[0]
}

test "if a snapshot lists a process after its exit, only what that adds is spread" {
  ended: List<Record> = [listing(100, w, 0), without(200), exit(190, w, 90)]
  expect top_line_after(ended + [listing(300, w, 90)]).starts_with("All 1 running 90.0 90 ")
  more = ended + [listing(300, w, 100)]
  expect top_line_after(more).starts_with("All 1 running 95.0 100 ")
  expect top_line_after(more + [listing(400, w, 110)]).starts_with("All 1 running 10.0 110 ")
}
