import ./samples { born }

fn Waitlist.released_by(edit self, holder: Id) -> List<Id> {
  var released = List<Id>()
  @release(holder, edit released)
  released
}

test "news of a process releases only those that could be its children" {
  var waitlist = Waitlist.new()
  for child in [born(21, 50), born(22, 90), born(23, 10)] { waitlist.add(7, child) }
  expect waitlist.released_by(born(8, 0)) == []
  expect waitlist.released_by(born(7, 50)) == [born(22, 90), born(21, 50)]
  expect waitlist.released_by(born(7, 11)) == []
  expect waitlist.released_by(born(7, 0)) == [born(23, 10)]
}
