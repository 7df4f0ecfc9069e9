// A count that lowers a need while goods are traveling, which may mean that they had arrived.
import random
import ../relief { Report }
import ./samples { day, evening_report, messages, report_of, row_for }

// Hilltop asks for 20 tents, and 10 leave.
fn after_dispatch(lines: List<Text>) -> Report {
  start: List<Text> = ["request Hilltop tent=20", "dispatch Hilltop tent=10"]
  evening_report(start + lines)
}

const advice = "check that none had arrived"

test "a count that lowers a need while goods travel gets a notice, and its amounts stay" {
  report = after_dispatch(["count Hilltop tent=12", "receipt e2"])
  tent = row_for(report, "tent")
  expect (tent.received, tent.withdrawn, tent.open) == (10, 8, 2)
  expect messages(report) == ["e3: lowers tent by 8 while 10 were traveling; {advice}"]
}

test "a count gets no notice if it lowers nothing, or if nothing is traveling" {
  expect after_dispatch(["count Hilltop tent=20", "receipt e2"]).notices.is_empty()
  expect after_dispatch(["count Hilltop tent=25", "receipt e2"]).notices.is_empty()
  expect after_dispatch(["receipt e2", "count Hilltop tent=8"]).notices.is_empty()
  expect after_dispatch(["decline Hilltop tent=5", "count Hilltop tent=15"]).notices.is_empty()
}

test "the notice gives what was traveling before the count, overdue or not, without spare goods" {
  sent = each("dispatch Hilltop tent=15", "dispatch Hilltop tent=15 due=2")
  expect messages(evening_report(["request Hilltop tent=10", sent, "count Hilltop tent=3"])) == [
    "e2: sent 5 tent more than was open at Hilltop",
    "e3: lowers tent by 7 while 10 were traveling; {advice}",
  ]
}

test "the notice follows the count's other notices for its item" {
  report = evening_report([
    "request Hilltop hygiene=10 soap=20",
    "dispatch Hilltop hygiene=2",
    "count Hilltop hygiene=6",
  ])

  expect messages(report) == [
    "e3: leaves out the request for soap, so 30 soap is a minimum",
    "e3: lowers soap by 20 while 10 were traveling; {advice}",
    "e3: lowers bucket by 4 while 2 were traveling; {advice}",
  ]
}

test "once its kits have arrived, a site's count is exact, and still gets this notice" {
  report = evening_report([
    "request Hilltop hygiene=10 soap=20",
    "dispatch Hilltop hygiene=10",
    "receipt e2",
    "dispatch Hilltop soap=10",
    "count Hilltop soap=10",
  ])

  expect row_for(report, "soap").lacking() == 10
  expect messages(report) == ["e5: lowers soap by 10 while 10 were traveling; {advice}"]
}

// The site requests all that it needs, is sent no more than that, and counts truly. So this needs
// neither the library's rules nor the models'.
test "receipts that are dated late never drop a request without a notice" (seed: u64) {
  (item, goods, batch, worth) =
    each(("tent", "tent", 1, 1), ("tent", "tent/tarp", 2, 1), ("soap", "hygiene", 1, 5))
  var rng = random.new(seed), lines = List<Text>(), lacks = 0
  for today in 0..4 {
    (batches, unsent) = (1 + rng.below(4), rng.below(9))
    lacks += unsent
    days_late = if rng.below(3) == 0 { 1 + rng.below(3) } else { 0 }
    lines.push("r{today} {today} request north {item}={batches * worth + unsent}")
    lines.push("d{today} {today} dispatch north {goods}={batches * batch}")
    lines.push("a{today} {today + days_late} receipt d{today}")
    if rng.below(2) == 0 { lines.push("c{today} {today} count north {item}={lacks}") }
  }

  report = report_of(lines, day(9))
  expect row_for(report, item).lacking() >= lacks
    or report.notices.any(notice => notice.message.ends_with(advice))
}
