// Goods that were logged as lost, and turn up.
import random
import ../relief { Refused, Report }
import ./samples { after_short_delivery, evening_report, goods_left, hour, messages }

test "recovered goods cover what is open, and the rest are pointed out as spare" {
  lines: List<Text> = ["loss e2", "dispatch Hilltop tent=3 due=23", "recovery e2"]
  report = after_short_delivery(lines)
  tents = report.balances[0]
  expect (tents.received, tents.traveling, tents.open, tents.lost) == (6, 4, 0, 0)
  expect (tents.spare_traveling, tents.at_risk, tents.hours_waited) == (3, 1, 19)
  expect messages(report) == ["e6: sent 3 tent more than was open at Hilltop"]

  received = after_short_delivery(lines + ["receipt e2"])
  expect received.balances.map(row => (row.received, row.spare_traveling)) == [(10, 3)]
  expect goods_left(received) == [`e5 {"tent":3}`]
}

test "a recovered substitute is rounded with the rest of its shipment" {
  lines: List<Text> = [
    "request Hilltop tent=10",
    "dispatch Hilltop tent/tarp=20",
    "loss e2 tarp=5",
    "recovery e2 tarp=1",
  ]

  report = evening_report(lines)
  expect report.balances.map(row => (row.traveling, row.at_risk, row.to_send, row.lost))
    == [(8, 8, 2, 2)]
  expect report.notices.is_empty()
  expect goods_left(report) == [`e2 {"tarp":16}`]
  expect evening_report(lines + ["recovery e2 tarp=5"]) fails Refused {
    entry: "e5",
    reason: :not_lost("tarp", 4),
  }
}

test "an item that was lost for several needs returns to its own need first" {
  report = evening_report([
    "request Hilltop tarp=4 tent=3",
    "dispatch Hilltop tarp=4 tent/tarp=6",
    "loss e2 tarp=9",
    "recovery e2 tarp=5",
  ])

  expect report.balances.map(row => "{row.item} {row.traveling}") == ["tarp 4", "tent 1"]
}

test "a shipment keeps its due time, even through a delay while it was all lost" {
  report = after_short_delivery(["loss e2", "delay e2 due=23", "recovery e2"])
  expect report.shipments.map(row => row.due) == [hour(12)]
}

test "with nothing lost, only a recovery of zeros is accepted" {
  start: List<Text> = ["request Hilltop tent=10", "dispatch Hilltop tent=10", "receipt e2 tent=10"]
  lines = start + ["delay e2 due=23", "recovery e2 tent=0"]
  report = evening_report(lines)
  expect report.balances == evening_report(start).balances
  expect report.notices.map(notice => notice.entry) == ["e4"]

  expect evening_report(lines + [each("recovery e2", "recovery e2 tent=1")]) fails Refused {
    entry: "e6",
    reason: :nothing_lost("e2"),
  }

  expect evening_report(lines + ["recovery e1 tent=0"]) fails Refused {
    entry: "e6",
    reason: :unknown_shipment("e1"),
  }

  expect evening_report(lines + ["recovery e2 tnet=0"]) fails Refused {
    entry: "e6",
    reason: :bad_goods(:unknown_item("tnet")),
  }
}

test "the largest shipment can be lost and recovered again and again" {
  sent = "dispatch Hilltop tent={Int.max_value()}"
  expect evening_report([sent, "loss e1", "recovery e1", "loss e1", "recovery e1"]).balances
    == evening_report([sent]).balances
}

// The rest uses neither the library's rules nor the models'.

type Few = Int where 0 <= it <= 4

// Requests of two dates, a mixed shipment e3 of which part has arrived, and a second shipment.
fn busy_start(tents: Few, arrived: Few, resent: Few) -> List<Text> {
  [
    "request Hilltop tent={tents} soap=30",
    "request Hilltop tent=6 tarp=2 hygiene=4",
    "dispatch Hilltop tent=4 tarp=4 hygiene=4 soap=8 tent/tarp=9",
    "receipt e3 tarp={arrived * 2 + 1} soap={arrived}",
    "dispatch Hilltop tent={resent} due=23",
  ]
}

test "a recovery undoes a loss and no more, and leaves each need and its wait alone" (
  start: (Few, Few, Few),
  lost: (Few, Few, Few, Few),
) {
  goods = "tent={lost.0} tarp={lost.1} hygiene={lost.2} soap={lost.3}"
  var lines = busy_start(start.0, start.1, start.2)
  never_lost = evening_report(lines)
  lines.push("loss e3 {goods}")
  while_lost = evening_report(lines)
  lines.push("recovery e3 {each(goods, goods.words().list().reversed().join(" "))}")
  recovered = evening_report(lines)

  expect recovered.balances.map(row => (row.item, row.lacking(), row.waiting_since))
    == while_lost.balances.map(row => (row.item, row.lacking(), row.waiting_since))
  expect recovered.balances.map(row => [row.traveling, row.at_risk, row.spare_traveling, row.lost])
    == never_lost.balances.map(row => [row.traveling, row.at_risk, row.spare_traveling, row.lost])
  expect recovered.shipments == never_lost.shipments
  expect evening_report(lines + ["recovery e3"]) fails Refused { entry: "e8", .. }
}

test "the order of a recovery's goods changes nothing" (start: (Few, Few, Few), seed: u64) {
  var rng = random.new(seed)
  var goods = ["tent", "tarp", "hygiene", "soap"].map(name => "{name}={rng.below(5)}")
  lines = busy_start(start.0, start.1, start.2) + ["loss e3"]

  // What arrives afterward shows which units each of the goods came back to.
  receipt = "receipt e3 {goods[0]}"
  in_order = evening_report(lines + ["recovery e3 {goods.join(" ")}", receipt])
  rng.shuffle(edit goods)
  expect evening_report(lines + ["recovery e3 {goods.join(" ")}", receipt]) == in_order
}
