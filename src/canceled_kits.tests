// What a withdrawal or a decline of kits takes from a site that also asked for loose goods.
import random
import ../relief { Report }
import ./samples { day, evening_report, messages, report_of, row_for }

// Hilltop asks for 70 soap, of which 50 are in kits, and 4 of its 10 kits arrive.
fn after_four_kits(lines: List<Text>) -> Report {
  start: List<Text> = [
    "request Hilltop hygiene=10 soap=20",
    "dispatch Hilltop hygiene=4",
    "receipt e2",
  ]
  evening_report(start + lines)
}

test "withdrawing an order of kits leaves the loose goods open" {
  report = after_four_kits(["withdrawal Hilltop hygiene=10"])
  soap = row_for(report, "soap")
  bucket = row_for(report, "bucket")
  expect (soap.requested, soap.received, soap.withdrawn, soap.open) == (70, 20, 30, 20)
  expect soap.hours_waited == 19
  expect (bucket.received, bucket.withdrawn) == (4, 6)
  expect messages(report) == [
    "e4: Hilltop had only 30 of 50 soap to withdraw",
    "e4: Hilltop had only 6 of 10 bucket to withdraw",
  ]
}

test "declining an order of kits leaves the loose goods open" {
  report = after_four_kits(["decline Hilltop hygiene=10"])
  soap = row_for(report, "soap")
  expect (soap.declined, soap.open, row_for(report, "bucket").declined) == (30, 20, 6)
  expect messages(report) == [
    "e4: Hilltop had only 30 of 50 soap to decline",
    "e4: Hilltop had only 6 of 10 bucket to decline",
  ]
}

test "a loose name counts in full, beside kits or beyond its own share" {
  mixed = after_four_kits(["withdrawal Hilltop hygiene=10 soap=5"])
  soap = row_for(mixed, "soap")
  expect (soap.withdrawn, soap.open) == (35, 15)
  expect messages(mixed)[0] == "e4: Hilltop had only 35 of 55 soap to withdraw"

  loose = after_four_kits(["withdrawal Hilltop soap=35"])
  expect row_for(loose, "soap") == soap
  expect loose.notices.is_empty()
}

test "a kit with no share takes nothing" {
  (kind, verb) = each(("withdrawal", "withdraw"), ("decline", "decline"))
  report = evening_report(["request Hilltop soap=20", "{kind} Hilltop hygiene=2"])
  expect row_for(report, "soap").open == 20
  expect messages(report)[0] == "e2: Hilltop had only 0 of 10 soap to {verb}"
}

test "an approval of kits isn't limited to their share" {
  expect row_for(after_four_kits(["approval Hilltop hygiene=10"]), "soap").to_send == 50
}

test "kits that were declined keep their share, so canceling them again takes loose goods" {
  again = each("decline Hilltop hygiene=10", "withdrawal Hilltop hygiene=10")
  expect row_for(after_four_kits(["decline Hilltop hygiene=10", again]), "soap").open == 0
}

test "kits that are traveling keep their share, so declining them takes loose goods" {
  soap =
    row_for(after_four_kits(["dispatch Hilltop hygiene=6", "decline Hilltop hygiene=6"]), "soap")
  expect (soap.traveling, soap.declined, soap.open) == (30, 20, 0)
}

// Hilltop asks for the same, and 4 of its 10 kits are on the road.
fn while_four_kits_travel(lines: List<Text>) -> Report {
  start: List<Text> = ["request Hilltop hygiene=10 soap=20", "dispatch Hilltop hygiene=4"]
  evening_report(start + lines)
}

test "declining just the kits that haven't left leaves the loose goods open" {
  report = while_four_kits_travel(["decline Hilltop hygiene=6"])
  soap = row_for(report, "soap")
  expect (soap.traveling, soap.declined, soap.open, soap.to_send) == (20, 30, 20, 0)
  expect report.notices.is_empty()
}

test "declining kits that have left takes loose goods, and an approval brings those back" {
  declined = while_four_kits_travel(["decline Hilltop hygiene=10"])
  expect (row_for(declined, "soap").declined, row_for(declined, "soap").open) == (50, 0)
  expect messages(declined) == ["e3: Hilltop had only 6 of 10 bucket to decline"]

  approved = while_four_kits_travel(["decline Hilltop hygiene=10", "approval Hilltop soap=20"])
  expect (row_for(approved, "soap").declined, row_for(approved, "soap").to_send) == (30, 20)
  expect messages(approved) == messages(declined) + ["e4: approves 20 soap that had been declined"]
}

test "a withdrawal takes the newest units, whichever name they were asked for under" {
  report = evening_report([
    "request Hilltop soap=20",
    "request Hilltop hygiene=10",
    "withdrawal Hilltop soap=20",
  ])

  soap = row_for(report, "soap")
  bucket = row_for(report, "bucket")
  expect (soap.requested, soap.withdrawn, soap.open, soap.hours_waited) == (70, 20, 50, 19)
  expect (bucket.open, bucket.hours_waited) == (10, 18)
  expect report.notices.is_empty()
}

// The rest keeps each order apart as the site would, with neither the library's rules nor the
// models'.

data KitOrder { name: Text, soap: Int, awaited: Int = 0 }

test "canceling kits leaves the loose goods and the other kits on order" (seed: u64) {
  var rng = random.new(seed), lines = List<Text>(), loose = 0
  var orders = [KitOrder { name: "hygiene", soap: 5 }, KitOrder { name: "family", soap: 3 }]
  for today in 0..12 {
    edit order = orders[rng.below(orders.size)]
    (more_kits, more_loose, canceled) = (rng.below(6), rng.below(6), rng.below(6))
    delivered = rng.below(order.awaited + more_kits + 1)
    order.awaited = max(order.awaited + more_kits - delivered - canceled, 0)
    loose += more_loose
    lines.push("r{today} {today} request north {order.name}={more_kits} soap={more_loose}")
    lines.push("d{today} {today} dispatch north {order.name}={delivered}")
    lines.push("a{today} {today} receipt d{today} {order.name}={delivered}")

    // Only the withdrawal stays in the log, since declined kits keep their share.
    with_decline = lines + ["n {today} decline north {order.name}={canceled}"]
    lines.push("w{today} {today} withdrawal north {order.name}={canceled}")
    for log in [lines, with_decline] {
      report = report_of(log, day(today))
      expect report.balances.sum(row => if row.item == "soap" { row.open } else { 0 })
        == loose + orders.sum(kit => kit.awaited * kit.soap)
    }
  }
}
