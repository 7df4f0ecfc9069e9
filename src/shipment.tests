import ./samples { day, sample_setup }
import ./setup { Substitute }

// Four tarps as themselves, and seven in place of tents at two for one.
fn tarps() -> Shipment {
  Shipment {
    site: "north",
    dispatched_at: day(1),
    due_at: none,
    parts: [
      Part.new(Substitute { item: "tarp", wanted: "tarp" }, 0, 4, Amount.new()),
      Part.new(Substitute { item: "tarp", quantity: 2, wanted: "tent" }, 1, 7, Amount.new()),
    ],
  }
}

fn Shipment.settle_loose(
  edit self,
  outcome: Outcome,
  item: Text,
  goods: Quantity,
) -> List<Settled> {
  @settle_item(
    outcome,
    item,
    Catalog.new(sample_setup()).unpack(Map.of_pairs([(item, goods)]))[item],
  )
}

fn units(settled: [Settled]) -> List<Int> {
  settled.sorted_by(one => one.load).map(one => one.units)
}

test "substitutes that arrive one at a time add up to whole units" {
  var shipment = tarps()
  expect shipment.parts[1].expected() == 3
  expect units(shipment.settle_loose(:arrived, "tarp", 5)) == [4, 0]
  expect units(shipment.settle_loose(:arrived, "tarp", 1)) == [0, 1]
  expect not shipment.is_settled()
  expect units(shipment.settle_rest(:arrived)) == [0, 2]
  expect shipment.is_settled()
}

test "losing half of a pair loses the whole unit, and losing the odd one loses none" {
  var shipment = tarps()
  expect units(shipment.settle_loose(:lost, "tarp", 1)) == [0, 0]
  expect units(shipment.settle_loose(:lost, "tarp", 1)) == [0, 1]
  expect units(shipment.settle_rest(:lost)) == [4, 2]
}

test "more can't be settled than is aboard" {
  var shipment = tarps()
  _ = shipment.settle_loose(:lost, "tarp", 1)
  expect shipment.settle_loose(:arrived, "tarp", 11) fails Reason.not_aboard("tarp", 10)
  expect shipment.settle_loose(:arrived, "tent", 1) fails Reason.not_aboard("tent", 0)
  expect units(shipment.settle_rest(:arrived)) == [4, 3]
}

test "a substitute that is worth more than can be held is refused" {
  rate = Substitute { item: "tent", wanted: "tarp", replaces: 2 }
  expect Part.new(rate, 0, Int.max_value(), Amount.new()) fails Problem.too_many("tarp")
}

test "diverted goods leave the shipment, and aren't lost" {
  var shipment = tarps()
  _ = shipment.settle_loose(:arrived, "tarp", 1)
  diverted = shipment.settle_rest(:diverted)
  expect diverted.map(one => (one.units, one.lost_units)) == [(3, 0), (3, 0)]
  expect shipment.is_settled() and not shipment.has_lost_goods()
}

test "a recovered tarp makes no pair with one that was diverted, but is no longer lost" {
  var shipment = tarps()
  expect shipment.settle_loose(:lost, "tarp", 2).sum(one => one.lost_units) == 1
  _ = shipment.settle_rest(:diverted)
  first = shipment.settle_loose(:recovered, "tarp", 1)[1]
  second = shipment.settle_loose(:recovered, "tarp", 1)[1]
  expect (first.units, first.lost_units) == (0, 1)
  expect (second.units, second.lost_units) == (1, 0)
}
