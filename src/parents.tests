import ./samples { born }

test "a branch is found through processes that started in one tick" {
  var parents = Parents.new()
  parents.set(born(4, 7), born(3, 7))
  parents.set(born(3, 7), born(2, 7))
  parents.set(born(2, 7), born(1, 0))
  expect parents.is_in_branch(born(4, 7), each(born(1, 0), born(2, 7), born(4, 7)))
  expect not parents.is_in_branch(born(2, 7), each(born(3, 7), born(4, 7)))
  parents.set(born(3, 7), none)
  expect not parents.is_in_branch(born(4, 7), born(2, 7))
}

test "ancestors are listed once, and ahead of their descendants" {
  (top, middle, left, right) = (born(1, 0), born(2, 7), born(3, 7), born(4, 7))
  var parents = Parents.new()
  for (child, parent) in [(left, middle), (right, middle), (middle, top)] {
    parents.set(child, parent)
  }

  expect parents.with_ancestors([right, middle, left, right]) == [top, middle, right, left]
  expect parents.with_ancestors([middle]) == [top, middle]
}
