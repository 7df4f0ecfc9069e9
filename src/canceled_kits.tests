// What a withdrawal or a decline of kits takes from a site that also asked for loose goods.
import ../relief { Report }
import ./samples { evening_report, messages, row_for }

// Hilltop asks for 70 soap, of which 50 are in kits, and 4 of its 10 kits arrive.
fn after_four_kits(lines: List<Str>) -> Report {
  start: List<Str> = [
    "request Hilltop hygiene=10 soap=20",
    "dispatch Hilltop hygiene=4",
    "receipt e2",
  ]
  evening_report(start + lines)
}

test "withdrawing an order of kits leaves the loose goods open" {
  report = after_four_kits(["withdrawal Hilltop hygiene=10"])
  soap = row_for(report, "soap")
  bucket = row_for(report, "bucket")
  expect (soap.requested, soap.received, soap.withdrawn, soap.open) == (70, 20, 30, 20)
  expect soap.hours_waited == 19
  expect (bucket.received, bucket.withdrawn) == (4, 6)
  expect messages(report) == [
    "e4: Hilltop had only 30 of 50 soap to withdraw",
    "e4: Hilltop had only 6 of 10 bucket to withdraw",
  ]
}

test "declining an order of kits leaves the loose goods open" {
  report = after_four_kits(["decline Hilltop hygiene=10"])
  soap = row_for(report, "soap")
  expect (soap.declined, soap.open, row_for(report, "bucket").declined) == (30, 20, 6)
  expect messages(report) == [
    "e4: Hilltop had only 30 of 50 soap to decline",
    "e4: Hilltop had only 6 of 10 bucket to decline",
  ]
}

test "a loose name counts in full, beside kits or beyond its own share" {
  mixed = after_four_kits(["withdrawal Hilltop hygiene=10 soap=5"])
  soap = row_for(mixed, "soap")
  expect (soap.withdrawn, soap.open) == (35, 15)
  expect messages(mixed)[0] == "e4: Hilltop had only 35 of 55 soap to withdraw"

  loose = after_four_kits(["withdrawal Hilltop soap=35"])
  expect row_for(loose, "soap") == soap
  expect loose.notices.is_empty()
}

test "a kit with no share takes nothing" {
  (kind, verb) = each(("withdrawal", "withdraw"), ("decline", "decline"))
  report = evening_report(["request Hilltop soap=20", "{kind} Hilltop hygiene=2"])
  expect row_for(report, "soap").open == 20
  expect messages(report)[0] == "e2: Hilltop had only 0 of 10 soap to {verb}"
}

test "an approval of kits isn't limited to their share" {
  expect row_for(after_four_kits(["approval Hilltop hygiene=10"]), "soap").to_send == 50
}

test "kits that were declined keep their share, so canceling them again takes loose goods" {
  again = each("decline Hilltop hygiene=10", "withdrawal Hilltop hygiene=10")
  expect row_for(after_four_kits(["decline Hilltop hygiene=10", again]), "soap").open == 0
}
