import ./samples { day }

fn asked_for(quantity: Quantity) -> Need {
  var need = Need.new()
  need.add(day(1), quantity)
  need
}

fn Need.open(self) -> (Int, Moment?) { (@lots.total(:open), @lots.oldest(:open)) }

test "an added need goes on top, and the site has waited since the first" {
  var need = asked_for(100)
  need.add(day(2), 50)
  expect need.requested == 150
  expect need.open() == (150, day(1))
}

test "the same units can't be approved twice" {
  var need = asked_for(100)
  expect need.approve(70).units == 70
  expect need.approve(70).units == 30
  expect need.lots.total(:only(:approved)) == 100
}

test "a decline takes what is undecided before what is approved" {
  var need = asked_for(100)
  _ = need.approve(60)
  expect need.decline(50) == 50
  expect (need.lots.total(:only(:approved)), need.declined) == (50, 50)
  expect need.decline(80) == 50
}

test "a withdrawal takes the newest units" {
  var need = asked_for(100)
  need.add(day(2), 50)
  expect need.withdraw(149) == 149
  expect need.open() == (1, day(1))
  expect need.withdraw(5) == 1
}

test "a dispatch covers what is approved, and the rest of it is spare" {
  var need = asked_for(100)
  _ = need.approve(60)
  expect need.start_expecting(0, 50) == 0
  expect (need.lots.total(:only(:approved)), need.lots.total(:only(:pending))) == (10, 40)
  expect need.start_expecting(1, 80) == 30
  need.receive(0, 50)
  need.receive(1, 80)
  expect (need.received, need.surplus, need.spare_total()) == (100, 30, 0)
}

test "a loss reopens the date of the lost goods, even after later goods have arrived" {
  var need = asked_for(100)
  _ = need.start_expecting(0, 100)
  need.add(day(5), 100)
  _ = need.start_expecting(1, 100)
  need.receive(1, 100)
  need.stop_expecting(0, 40)
  expect need.open() == (40, day(1))
  expect need.lots.total(:only(:approved)) == 40
}

test "losing goods that were withdrawn reopens nothing" {
  var need = asked_for(100)
  _ = need.start_expecting(0, 100)
  _ = need.withdraw(70)
  need.stop_expecting(0, 80)
  expect need.open() == (10, day(1))
}

test "spare goods meet the next request" {
  var need = asked_for(10)
  _ = need.start_expecting(0, 25)
  need.add(day(2), 20)
  expect need.open() == (5, day(2))
}

test "a load that was overtaken by its replacement is spare" {
  var need = asked_for(100)
  _ = need.start_expecting(0, 100)
  _ = need.start_expecting(1, 100)
  need.receive(1, 100)
  expect (need.received, need.spare_total()) == (100, 100)
  need.stop_expecting(0, 100)
  expect need.open() == (0, none)
}

test "withdrawing a later need frees its goods for an earlier one" {
  var need = asked_for(50)
  _ = need.start_expecting(0, 50)
  need.add(day(5), 50)
  _ = need.start_expecting(1, 50)
  need.stop_expecting(0, 50)
  _ = need.withdraw(50)
  expect (need.open().0, need.lots.oldest(:traveling)) == (0, day(1))
}

test "restating a need neither doubles it nor resets its age" {
  var need = asked_for(100)
  _ = need.restate(day(4), 100)
  _ = need.restate(day(6), 100)
  expect (need.requested, need.open()) == (100, (100, day(1)))
}

test "a count allows for goods that are traveling" {
  var need = asked_for(100)
  _ = need.start_expecting(0, 100)
  _ = need.restate(day(4), 130)
  expect (need.requested, need.open()) == (130, (30, day(4)))
  expect need.lots.oldest(:lacking) == day(1)
}

test "a lower count withdraws the difference, and keeps the oldest date" {
  var need = asked_for(100)
  need.add(day(2), 50)
  _ = need.restate(day(4), 20)
  expect (need.withdrawn, need.open()) == (130, (20, day(1)))
}

test "a count that includes declined units reopens them with their date" {
  var need = asked_for(100)
  _ = need.decline(100)
  _ = need.restate(day(4), 100)
  expect (need.requested, need.declined, need.open()) == (100, 0, (100, day(1)))
}

test "a decline that is settled doesn't lend its date to a later need" {
  var need = asked_for(100)
  _ = need.decline(100)
  match each(0..3) {
    0 => _ = need.restate(day(2), 0)
    1 => _ = need.withdraw(100)
    else => {
      _ = need.start_expecting(0, 100)
      need.receive(0, 100)
    }
  }

  _ = need.restate(day(90), 40)
  expect (need.declined, need.open()) == (100, (40, day(90)))
}
