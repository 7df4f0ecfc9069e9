fn day(number: Int) -> Moment { Moment.epoch() + 24h * number }

fn asked_for(quantity: Quantity) -> Need {
  var need = Need.new()
  need.add(day(1), quantity)
  need
}

fn Need.open(self) -> (Int, Moment?) { (@lots.total(:open), @lots.oldest(:open)) }

test "an added need goes on top, and the site has waited since the first" {
  var need = asked_for(100)
  need.add(day(2), 50)
  expect need.requested == 150
  expect need.open() == (150, day(1))
}

test "the same units can't be approved twice" {
  var need = asked_for(100)
  expect need.approve(70) == 70
  expect need.approve(70) == 30
  expect need.lots.total(:only(:approved)) == 100
}

test "a decline takes what is undecided before what is approved" {
  var need = asked_for(100)
  _ = need.approve(60)
  expect need.decline(50) == 50
  expect (need.lots.total(:only(:approved)), need.declined) == (50, 50)
  expect need.decline(80) == 50
}

test "a withdrawal takes the newest units" {
  var need = asked_for(100)
  need.add(day(2), 50)
  expect need.withdraw(149) == 149
  expect need.open() == (1, day(1))
  expect need.withdraw(5) == 1
}
