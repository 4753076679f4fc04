fn born(pid: Int, started: Int) -> Id { Id { pid, started } }

test "a branch is found through processes that started in one tick" {
  var parents = Parents.new()
  parents.set(born(4, 7), born(3, 7))
  parents.set(born(3, 7), born(2, 7))
  parents.set(born(2, 7), born(1, 0))
  expect parents.is_in_branch(born(4, 7), each(born(1, 0), born(2, 7), born(4, 7)))
  expect not parents.is_in_branch(born(2, 7), each(born(3, 7), born(4, 7)))
  parents.set(born(3, 7), none)
  expect not parents.is_in_branch(born(4, 7), born(2, 7))
}
