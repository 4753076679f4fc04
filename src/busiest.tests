fn first_stop(loads: [Load]) -> Int? { next_in_run(loads, []).last() }

fn load(ticks: i128, length: Length) -> Load { Load { ticks, length } }

expect first_stop([]) is none
expect first_stop([load(0, 5), load(0, 1)]) == 2

test "the highest share wins, and not the most ticks" {
  expect first_stop([load(400, 200), load(320, 100), load(640, 200)]) == 3
}

test "shares that look the same on the screen are told apart" {
  expect first_stop([load(33_333, 100_000), load(1, 3)]) == 3
}

test "the largest numbers are compared exactly" {
  most = Int.max_value()
  ticks = i128(most) * 1000
  expect first_stop([load(ticks - 1, most - 1), load(ticks, most - 1), load(ticks, most)]) == 3
  expect first_stop([load(most - 2, most - 1), load(most - 1, most)]) == 3
}

test "a run goes on among the snapshots that have come since" {
  var loads = List.filled(61, load(1, 1))
  expect next_in_run(loads, [2]) == [2]
  loads.push(load(0, 1))
  expect next_in_run(loads, [2]) == [2, 63]
}
