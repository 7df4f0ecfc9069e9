import ./samples { day }

fn three_lots() -> Lots {
  var lots = Lots.new()
  lots.add(day(3), 30, :pending)
  lots.add(day(1), 10, :approved)
  lots.add(day(2), 20, :declined)
  lots
}

test "the oldest units of a group are removed, and a lot is split where it has to be" {
  var lots = three_lots()
  removed = lots.remove_oldest(:open, 15)
  expect (removed.total(:only(:approved)), removed.total(:only(:pending))) == (10, 5)
  expect (lots.total(:open), lots.oldest(:open)) == (25, day(3))
  expect lots.total(:only(:declined)) == 20
}

test "removing the newest units leaves the oldest date" {
  var lots = three_lots()
  expect lots.remove_newest(:open, 39).total(:open) == 39
  expect lots.oldest(:open) == day(1)
  expect lots.remove_newest(:open, 39).total(:open) == 1
  expect lots.oldest(:open) is none
}

test "of one date's units, those that are furthest along are given up last" {
  var lots = Lots.new()
  lots.add(day(1), 1, :pending)
  lots.add(day(1), 1, :traveling(0))
  lots.add(day(1), 1, :approved)
  expect lots.remove_newest(:lacking, 1).total(:only(:pending)) == 1
  expect lots.remove_newest(:lacking, 1).total(:only(:approved)) == 1
}

test "of one date's traveling units, those in the latest load are given up first" {
  var lots = Lots.new()
  lots.add(day(1), 1, :traveling(1))
  lots.add(day(1), 1, :traveling(0))
  expect lots.remove_newest(:lacking, 1).total(:only(:traveling(1))) == 1
}

test "units keep their dates at a new stage" {
  var lots = three_lots()
  moved = lots.remove_oldest(:only(:declined), 5)
  lots.add_all(moved, :traveling(7))
  expect (lots.total(:traveling), lots.oldest(:traveling)) == (5, day(2))
}
