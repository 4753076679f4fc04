const make = Id { pid: 10, started: 1 }
const shell = Id { pid: 11, started: 2 }
const compiler = Id { pid: 12, started: 3 }

fn linked(links: [(Id, Id)]) -> Parents {
  var parents = Parents.new()
  for (child, parent) in links { parents.set(child, parent) }
  parents
}

test "a charge reaches each ancestor once" {
  parents = linked([(shell, make), (compiler, shell)])
  var tally = Tally.new()
  tally.charge(parents, compiler, 40)
  tally.charge(parents, shell, 2)
  tally.add_up(parents)
  expect tally.use_of(compiler) == Use { own: 40 }
  expect tally.use_of(shell) == Use { own: 2, below: 40 }
  expect tally.use_of(make) == Use { below: 42 }
  expect tally.total == 42
}

test "a branch brings its ticks to a parent that's found later, and takes them when it leaves" {
  apart = linked([(compiler, shell)])
  joined = linked([(compiler, shell), (shell, make)])
  var tally = Tally.new()
  tally.charge(apart, compiler, 40)
  if each(false, true) { tally.add_up(apart) }
  tally.move_branch(proof_only(apart), joined, shell, none)
  tally.add_up(joined)
  expect tally.use_of(make) == Use { below: 40 } and tally.total == 40
  tally.move_branch(proof_only(joined), apart, shell, make)
  tally.add_up(apart)
  expect tally.use_of(make) == Use {} and tally.total == 40
}

test "the largest readings add up" {
  parents = linked([(shell, make), (compiler, make)])
  var tally = Tally.new()
  for id in [make, shell, compiler] { tally.charge(parents, id, Int.max_value()) }
  tally.add_up(parents)
  expect tally.use_of(make).branch() == i128(Int.max_value()) * 3
}
