// An item that a site asks for both loose and in kits, where each name has a share of the need.
// These are examples, and shares_generated.tests tries the same rules on generated logs.
import ../relief { Report }
import ./samples {
  day, evening_report, log_of, messages, open_in_north, report_of, row_for, sample_setup,
}

// A count that leaves out a name.

test "restating the kits or the loose items alone drops nothing and doubles nothing" {
  report = report_of([
    "r 1 request north hygiene=10 soap=20",
    each("c 2 count north hygiene=10", "c 2 count north soap=20", "c 2 count north soap=70"),
  ])

  expect (open_in_north(report, "soap"), open_in_north(report, "bucket"))
    == ((70, day(1)), (10, day(1)))
  expect report.notices.size == 1
}

test "kits that are restated as items aren't doubled" {
  report = report_of(["r 1 request north hygiene=10", "c 2 count north soap=60"])
  expect open_in_north(report, "soap") == (60, day(1))
  expect messages(report) == ["c: leaves out the request for hygiene, so 60 soap is a minimum"]
}

test "a count lowers an item if it names each way that the item was asked for" {
  report = report_of([
    "r 1 request north hygiene=10 soap=20",
    "c 2 count north hygiene=4 soap=0",
    "d 3 count north hygiene=3",
  ])

  expect (open_in_north(report, "soap"), open_in_north(report, "bucket"))
    == ((15, day(1)), (3, day(1)))
  expect report.notices.is_empty()
}

test "what a minimum adds dates from the count" {
  report = report_of([
    "r 1 request north hygiene=10",
    "d 2 dispatch north hygiene=10",
    "c 3 count north soap=60",
  ])

  expect open_in_north(report, "soap") == (10, day(3))
}

test "a count of a loose item doesn't withdraw what was first asked for by a count in kits" {
  report = report_of(["c 1 count north hygiene=10", "d 2 count north soap=5"])
  expect open_in_north(report, "soap") == (50, day(1))
  expect messages(report) == ["d: leaves out the request for hygiene, so 5 soap is a minimum"]
}

test "a site that counts its kits and its loose items apart can still lower its need" {
  report = report_of([
    "r 1 request north hygiene=10 soap=20",
    each("b 2 count north hygiene=0", "b 2 withdrawal north hygiene=10"),
    "c 3 count north soap=5",
  ])

  expect open_in_north(report, "soap") == (5, day(1))
}

test "a few loose items don't keep alive the kits that a site no longer needs" {
  report = report_of(["r 1 request north hygiene=10 soap=1", "c 2 count north hygiene=2"])
  expect open_in_north(report, "soap") == (11, day(1))
}

test "shares that overlap may add up to more than can be held" {
  var setup = sample_setup()
  setup.kits["bar"] = Map.of_pairs([("soap", 1)])
  most = Int.max_value()
  log = log_of([
    "a 1 count north soap={most}",
    "b 2 count north bar={most}",
    "c 3 count north hygiene=1",
  ])
  expect open_in_north(relief.reconcile(setup, log, day(3)), "soap") == (most, day(1))
}

// What arrives, and which share it comes off.

// The log begins with a request for 70 soap, of which 50 are in kits.
fn after_request(lines: List<Text>) -> Report {
  request: List<Text> = ["r 1 request north hygiene=10 soap=20"]
  report_of(request + lines)
}

// How much of an item is received, withdrawn and open.
fn amounts(report: Report, item: Str) -> (Int, Int, Int) {
  row = row_for(report, item)
  (row.received, row.withdrawn, row.open)
}

const leaves_out_kit = "c: leaves out the request for hygiene, so 0 soap is a minimum"

test "delivered kits keep no loose goods on order" {
  report = after_request([
    "d 2 dispatch north hygiene=10",
    each("a 3 receipt d", "a 3 receipt d hygiene=10", "a 3 receipt d soap=50 bucket=10"),
    "c 4 count north soap=5",
  ])

  expect amounts(report, "soap") == (50, 15, 5)
  expect report.balances[0].open_since == day(1)
  expect report.notices.is_empty()
}

test "a loose count that is within the whole need adds nothing, even once the kits arrive" {
  report = evening_report([
    "request Hilltop hygiene=10 soap=20",
    "count Hilltop soap=60",
    "dispatch Hilltop hygiene=10",
    "receipt e3",
  ])

  soap = row_for(report, "soap")
  expect (soap.requested, soap.received, soap.open, soap.to_send) == (70, 50, 20, 0)
  expect soap.hours_waited == 19
  expect messages(report) == ["e2: leaves out the request for hygiene, so 60 soap is a minimum"]
}

test "what was lost from kits stays open through a count of the loose item" {
  report = after_request([
    "d 2 dispatch north hygiene=10",
    "a 3 receipt d soap=40 bucket=10",
    "l 4 loss d",
    "c 5 count north soap=0",
  ])

  expect amounts(report, "soap") == (40, 20, 10)
  expect messages(report) == [leaves_out_kit]
}

test "a receipt takes the kits that it lists before any loose goods" {
  report = after_request([
    "d 2 dispatch north hygiene=10 soap=20",
    "a 3 receipt d hygiene=10 soap=15",
    "l 4 loss d",
    "c 5 count north soap=0",
  ])

  expect amounts(report, "soap") == (65, 5, 0)
  expect report.notices.is_empty()
}

test "a loss takes the kits that it lists, and the site still lacks them" {
  report = after_request([
    "d 2 dispatch north hygiene=10 soap=20",
    "l 3 loss d hygiene=2 soap=5",
    "a 4 receipt d",
    "c 5 count north soap=0",
  ])

  expect (amounts(report, "soap"), amounts(report, "bucket")) == ((55, 5, 10), (8, 0, 2))
  expect messages(report) == [leaves_out_kit]
}

test "a receipt that lists no kit takes the loose goods first" {
  report = after_request([
    "d 2 dispatch north hygiene=10 soap=20",
    "a 3 receipt d soap=30",
    "l 4 loss d",
    "c 5 count north soap=0",
  ])

  expect amounts(report, "soap") == (30, 0, 40)
  expect messages(report) == [leaves_out_kit]
}

test "goods that were sent loose come off no share" {
  report = after_request([
    "d 2 dispatch north soap=50 bucket=10",
    "a 3 receipt d",
    "c 4 count north hygiene=0",
  ])

  expect amounts(report, "soap") == (50, 0, 20)
  expect messages(report) == ["c: leaves out the request for soap, so 0 soap is a minimum"]
}

test "kits that an entry doesn't list go in the order of their names" {
  report = report_of([
    "r 1 request north hygiene=2 family=2 soap=20",
    "d 2 dispatch north {each("hygiene=2 family=2", "family=2 hygiene=2")}",
    "a 3 receipt d soap=7",
    "l 4 loss d",
    "c 5 count north soap=0",
  ])

  expect amounts(report, "soap") == (7, 20, 9)
  expect messages(report) == [leaves_out_kit]
}

test "listed kits go in the order of their names, when a substitute takes part of the loss" {
  report = report_of([
    "r 1 request north hygiene=1 family=1 soap=20 bucket=5",
    "d 2 dispatch north hygiene=1 family=1 bucket/soap=5",
    "l 3 loss d {each("hygiene=1 family=1", "family=1 hygiene=1")}",
    "a 4 receipt d",
    "c 5 count north soap=0",
  ])

  expect amounts(report, "soap") == (5, 20, 3)
  expect messages(report) == ["c: leaves out the request for family, so 0 soap is a minimum"]
}

test "a need that has been met doesn't bind later counts" {
  report = report_of([
    "r 1 request north hygiene=10",
    "d 2 dispatch north hygiene=10",
    "a 3 receipt d",
    "s 4 request north soap=20",
    "c 5 count north soap=5",
  ])

  expect open_in_north(report, "soap") == (5, day(4))
}

test "a need that has been met doesn't bind one that begins with a count" {
  report = report_of([
    "r 1 request north hygiene=10",
    "d 2 dispatch north hygiene=10",
    "a 3 receipt d",
    "b 4 count north soap=20",
    "c 5 count north soap=5",
  ])

  expect open_in_north(report, "soap") == (5, day(4))
  expect report.notices.is_empty()
}

test "kits that have mostly arrived account for no more than was left of them" {
  report = report_of([
    "r 1 request north hygiene=10",
    "d 2 dispatch north hygiene=9",
    "a 3 receipt d",
    each("s 4 request north soap=100", "s 4 count north soap=100"),
    "c 5 count north soap=0",
  ])

  expect open_in_north(report, "soap") == (5, day(1))
}

test "recovered kits close their share when they arrive, however they're named" {
  report = evening_report([
    "request Hilltop hygiene=10 soap=20",
    "dispatch Hilltop hygiene=10",
    "loss e2",
    each("recovery e2", "recovery e2 hygiene=10", "recovery e2 soap=50 bucket=10"),
    "receipt e2",
    "count Hilltop soap=5",
  ])

  soap = report.balances[0]
  expect (soap.item, soap.received, soap.withdrawn, soap.open, soap.lost) == ("soap", 50, 15, 5, 0)
  expect report.notices.is_empty() and report.shipments.is_empty()
}

test "a recovery takes the kits that it lists, then loose goods, and then any kit" {
  (recovered, kit_share) = each(("hygiene=1", 5), ("soap=5", 10), ("soap=7", 8))
  report = evening_report([
    "request Hilltop hygiene=2 soap=20",
    "dispatch Hilltop hygiene=2 soap=5",
    "loss e2",
    "recovery e2 {recovered}",
    "receipt e2",
    "count Hilltop soap=0",
  ])

  expect report.balances.first_where(row => row.item == "soap")?.open == kit_share
}

test "diverted kits close the new site's share" {
  report = evening_report([
    "request Hilltop hygiene=10",
    "dispatch Hilltop hygiene=10",
    "request Riverside hygiene=10 soap=20",
    "diversion e2 Riverside",
    "receipt e4",
    "count Riverside soap=5",
  ])

  expect report.balances[..2].map(row => "{row.site} {row.to_send} {row.item}")
    == ["Hilltop 10 bucket", "Hilltop 50 soap"]
  soap = report.balances[2]
  expect (soap.item, soap.received, soap.withdrawn, soap.open) == ("soap", 50, 15, 5)
  expect report.notices.is_empty() and report.shipments.is_empty()
}

// Withdrawals and declines.

// Hilltop asks for 70 soap, of which 50 are in kits, and 4 of its 10 kits arrive.
fn after_four_kits(lines: List<Text>) -> Report {
  start: List<Text> = [
    "request Hilltop hygiene=10 soap=20",
    "dispatch Hilltop hygiene=4",
    "receipt e2",
  ]
  evening_report(start + lines)
}

test "withdrawing an order of kits leaves the loose goods open" {
  report = after_four_kits(["withdrawal Hilltop hygiene=10"])
  soap = row_for(report, "soap")
  bucket = row_for(report, "bucket")
  expect (soap.requested, soap.received, soap.withdrawn, soap.open) == (70, 20, 30, 20)
  expect soap.hours_waited == 19
  expect (bucket.received, bucket.withdrawn) == (4, 6)
  expect messages(report) == [
    "e4: Hilltop had only 30 of 50 soap to withdraw",
    "e4: Hilltop had only 6 of 10 bucket to withdraw",
  ]
}

test "declining an order of kits leaves the loose goods open" {
  report = after_four_kits(["decline Hilltop hygiene=10"])
  soap = row_for(report, "soap")
  expect (soap.declined, soap.open, row_for(report, "bucket").declined) == (30, 20, 6)
  expect messages(report) == [
    "e4: Hilltop had only 30 of 50 soap to decline",
    "e4: Hilltop had only 6 of 10 bucket to decline",
  ]
}

test "a loose name counts in full, beside kits or beyond its own share" {
  mixed = after_four_kits(["withdrawal Hilltop hygiene=10 soap=5"])
  soap = row_for(mixed, "soap")
  expect (soap.withdrawn, soap.open) == (35, 15)
  expect messages(mixed)[0] == "e4: Hilltop had only 35 of 55 soap to withdraw"

  loose = after_four_kits(["withdrawal Hilltop soap=35"])
  expect row_for(loose, "soap") == soap
  expect loose.notices.is_empty()
}

test "a kit with no share takes nothing" {
  (kind, verb) = each(("withdrawal", "withdraw"), ("decline", "decline"))
  report = evening_report(["request Hilltop soap=20", "{kind} Hilltop hygiene=2"])
  expect row_for(report, "soap").open == 20
  expect messages(report)[0] == "e2: Hilltop had only 0 of 10 soap to {verb}"
}

test "an approval of kits isn't limited to their share" {
  expect row_for(after_four_kits(["approval Hilltop hygiene=10"]), "soap").to_send == 50
}

test "kits that were declined keep their share, so canceling them again takes loose goods" {
  again = each("decline Hilltop hygiene=10", "withdrawal Hilltop hygiene=10")
  expect row_for(after_four_kits(["decline Hilltop hygiene=10", again]), "soap").open == 0
}

test "kits that are traveling keep their share, so declining them takes loose goods" {
  soap =
    row_for(after_four_kits(["dispatch Hilltop hygiene=6", "decline Hilltop hygiene=6"]), "soap")
  expect (soap.traveling, soap.declined, soap.open) == (30, 20, 0)
}

// Hilltop asks for the same, and 4 of its 10 kits are on the road.
fn while_four_kits_travel(lines: List<Text>) -> Report {
  start: List<Text> = ["request Hilltop hygiene=10 soap=20", "dispatch Hilltop hygiene=4"]
  evening_report(start + lines)
}

test "declining just the kits that haven't left leaves the loose goods open" {
  report = while_four_kits_travel(["decline Hilltop hygiene=6"])
  soap = row_for(report, "soap")
  expect (soap.traveling, soap.declined, soap.open, soap.to_send) == (20, 30, 20, 0)
  expect report.notices.is_empty()
}

test "declining kits that have left takes loose goods, and an approval brings those back" {
  declined = while_four_kits_travel(["decline Hilltop hygiene=10"])
  expect (row_for(declined, "soap").declined, row_for(declined, "soap").open) == (50, 0)
  expect messages(declined) == ["e3: Hilltop had only 6 of 10 bucket to decline"]

  approved = while_four_kits_travel(["decline Hilltop hygiene=10", "approval Hilltop soap=20"])
  expect (row_for(approved, "soap").declined, row_for(approved, "soap").to_send) == (30, 20)
  expect messages(approved) == messages(declined) + ["e4: approves 20 soap that had been declined"]
}

test "a withdrawal takes the newest units, whichever name they were asked for under" {
  report = evening_report([
    "request Hilltop soap=20",
    "request Hilltop hygiene=10",
    "withdrawal Hilltop soap=20",
  ])

  soap = row_for(report, "soap")
  bucket = row_for(report, "bucket")
  expect (soap.requested, soap.withdrawn, soap.open, soap.hours_waited) == (70, 20, 50, 19)
  expect (bucket.open, bucket.hours_waited) == (10, 18)
  expect report.notices.is_empty()
}

test "kits that were declined keep their date through a count of a loose item" {
  report = report_of([
    "r 1 request north hygiene=10",
    "n 2 decline north hygiene=10",
    "b 3 count north soap=0",
    "c 4 count north hygiene=10",
  ])

  expect (row_for(report, "soap").requested, open_in_north(report, "soap")) == (50, (50, day(1)))
  expect messages(report) == ["b: leaves out the request for hygiene, so 0 soap is a minimum"]
}
