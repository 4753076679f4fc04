// Paging passes no row without showing it.
import random
import ./app { App, mark_as_folded }
import ./record { Id, Record, Ticks }
import ./samples { Sample, init, numbered_family, sample, snapshot }
import ./screens { app_after, end_key, home_key, page_down_key, page_up_key, press, selected }

test "Page Down doesn't skip a row while there's a pin" {
  var app = app_after(numbered_family(List.filled(20, 0)))
  first = press(edit app, "p{page_down_key}", (80, 9)).text()
  second = press(edit app, page_down_key, (80, 9)).text()
  expect first.contains("<6>") or second.contains("<6>")
}

test "paging from end to end shows every process, wherever the pin is" {
  count = 12
  var app = app_after(numbered_family(List.filled(count, 0)))
  size = (80, each(7, 8, 10))
  if each(false, true) { _ = press(edit app, "j".repeat(each(0..count)) + "p", size) }
  for (start, page) in [(home_key, page_down_key), (end_key, page_up_key)] {
    var seen = press(edit app, start, size).text()
    for _ in 0..count { seen += press(edit app, page, size).text() }
    for pid in 1..=count { expect seen.contains("<{pid}>") }
  }
}

test "Page Down from the end of an idle chain shows every busy row" {
  idle = List.filled_by(14, i => sample("idle{i}", 10 + i, 1, ppid: if i == 0 { 1 } else { 9 + i }))
  busy = List.filled_by(40, i => sample("busy{i}", 100 + i, 1, ppid: 1))
  var app = app_after(List.filled_by(2, ticks => {
    at_rest: List<(Sample, Ticks)> = ([init] + idle).map(one => (one, 0))
    snapshot(100 + 100 * ticks, at_rest + busy.map(one => (one, ticks)))
  }))

  size = (80, 16)
  expect selected(edit app, "sss" + "j".repeat(14) + "i", size).contains("idle13")
  var seen = press(edit app, page_down_key, size).text()
  expect seen.contains("busy0 ")
  for _ in 0..3 { seen += press(edit app, page_down_key, size).text() }
  expect app.selected == busy[39].id and busy.all(one => seen.contains("{one.name} "))
}

// Long lines of descent, in which a process may be busy, idle or gone by the second snapshot.
fn long_lines_of_descent(edit rng: random.Rng) -> List<Record> {
  var first = List<(Sample, Ticks)>(), second = List<(Sample, Ticks)>()
  var ticks: Ticks? = none
  for pid in 1..=40 {
    starts_line = rng.below(7) == 0
    if starts_line { ticks = [some(1), some(0), none][rng.below(3)] }
    one = sample(
      "<{pid}>",
      pid,
      started: pid,
      ppid: if starts_line { rng.below(min(pid, 3)) } else { pid - 1 },
    )
    first.push((one, 0))
    if ticks is some(used) { second.push((one, used)) }
  }

  [snapshot(100, first), snapshot(200, second)]
}

fn App.on_screen(self) -> List<Id> {
  @lines().filter_map(line => line.map(at => @outline.rows[at].id))
}

fn App.expect_page_to_show_all(edit self, goes_down: Bool) {
  (before, ids, from) = (@on_screen(), @outline.rows.map(row => row.id), @cursor() else 0)
  if goes_down { @page_down() } else { @page_up() }
  to = ids.find_where(id => id == @selected) else panic("it went to a row")
  for id in ids[min(from, to)..max(from, to)] {
    is_gone = not @outline.rows.any(row => row.id == id)
    expect before.has(id) or @on_screen().has(id) or is_gone
  }
}

test "a page shows each row that it passes, whichever rows go when the selection moves" (
  seed: u32,
) {
  var rng = random.new(seed), start = app_after(long_lines_of_descent(edit rng))
  start.resize(2 + rng.below(4))
  start.set_out(:steps(-1))
  start.arrive()
  start.move_by(rng.below(40))
  if rng.below(3) == 0 { start.toggle_pin() }
  if rng.below(2) == 0 { start.toggle_hiding() }
  if rng.below(3) == 0 {
    mark_as_folded(edit start, start.outline.rows[rng.below(40)].id)
  }

  // Each row is selected in turn, and then its branch may exit, be hidden or be folded away.
  for row in 0..40 {
    var app = copy start
    app.move_by(row - (app.cursor() else 0))
    app.set_out(:live)
    app.arrive()
    for _ in 0..3 { app.expect_page_to_show_all(goes_down: rng.below(2) == 0) }
  }
}
