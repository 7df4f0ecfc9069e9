// Shipments that go to another site instead.
import json
import ../relief { Balance, Refused, Report }
import ./render { render }
import ./samples {
  after_short_delivery, day, evening_report, goods_left, hour, messages, report_of,
}

// Both sites ask for 10 tents, and Hilltop's go to Riverside as e4.
fn after_diversion(lines: List<Text>) -> Report {
  start: List<Text> = [
    "request Hilltop tent=10",
    "dispatch Hilltop tent=10",
    "request Riverside tent=10",
    "diversion e2 Riverside",
  ]

  evening_report(start + lines)
}

test "diverted goods cover the new site, and the old one's need reopens with nothing lost" {
  report = after_diversion([])
  [hilltop, riverside] = report.balances else panic("each site has a balance")
  expect (hilltop.traveling, hilltop.to_send, hilltop.lost, hilltop.hours_waited) == (0, 10, 0, 19)
  expect (riverside.traveling, riverside.at_risk, riverside.open, riverside.hours_waited)
    == (10, 0, 0, 17)
  expect goods_left(report) == [`e4 {"tent":10}`]
  expect report.shipments.map(row => (row.site, row.dispatched, row.due))
    == [("Riverside", hour(4), none)]
  expect report.notices.is_empty()
  expect (hilltop.alert + riverside.alert + report.shipments[0].alert).is_empty()
}

test "later entries name the new shipment" {
  report = after_diversion(["receipt e4 tent=7", "loss e4"])
  [hilltop, riverside] = report.balances else panic("each site has a balance")
  expect (riverside.received, riverside.to_send, riverside.lost) == (7, 3, 3)
  expect hilltop == after_diversion([]).balances[0]

  delayed = after_diversion(["delay e4 due=22", "delay e2 due=23"])
  expect delayed.shipments.map(row => row.due) == [hour(22)]
  expect messages(delayed) == ["e6: changes nothing, since nothing of e2 is still on the way"]

  about_old = each("receipt e2 tent=7", "loss e2", "diversion e2 Riverside", "diversion e2 Hilltop")
  expect after_diversion([about_old]) fails Refused { entry: "e5", reason: :already_diverted("e2") }
  expect after_diversion(["recovery e2"]) fails Refused { entry: "e5", reason: :nothing_lost("e2") }
}

test "only what is left is diverted, with a due time and a notice of its own" {
  report = after_short_delivery(["request Riverside tent=3", "diversion e2 Riverside due=15"])
  [hilltop, riverside] = report.balances else panic("each site has a balance")
  expect (hilltop.received, hilltop.to_send) == (6, 4)
  expect (riverside.traveling, riverside.at_risk, riverside.spare_traveling) == (3, 3, 1)
  expect goods_left(report) == [`e5 {"tent":4}`]
  expect report.shipments[0].hours_overdue == 5 and report.shipments[0].alert.is_empty()
  expect messages(report) == ["e5: sent 1 tent more than was open at Riverside"]
}

test "a shipment can be diverted back, and is then due by that site's route" {
  report = after_diversion(["diversion e4 Hilltop"])
  [hilltop, riverside] = report.balances else panic("each site has a balance")
  expect (hilltop.traveling, hilltop.at_risk, hilltop.hours_waited) == (10, 10, 19)
  expect (riverside.to_send, riverside.lost, riverside.hours_waited) == (10, 0, 17)
  expect report.shipments.map(row => (row.id, row.due)) == [("e5", hour(15))]
  expect render(report).contains("\nAlerts\n- transport officer: e5 to Hilltop is 5h overdue\n\n")
}

test "diverted substitutes stand in for the same item, and are rounded again" {
  report = evening_report([
    "request Hilltop tent=10",
    "dispatch Hilltop tent/tarp=15",
    "request Riverside tent=10",
    "diversion e2 Riverside",
  ])

  expect report.balances.map(row => (row.traveling, row.open, row.to_send))
    == [(0, 10, 7), (7, 3, 0)]
  expect goods_left(report) == [`e4 {"tarp":15}`]
  expect messages(report) == [
    "e2: 15 tarp in place of tent is rounded down to 7 tent",
    "e4: 15 tarp in place of tent is rounded down to 7 tent",
  ]
}

test "diverted substitutes don't meet the new site's need for themselves, or a later request" {
  report = evening_report([
    "dispatch Hilltop tent/tarp=20",
    "request Riverside tarp=20",
    "diversion e1 Riverside",
    "receipt e3",
    "request Riverside tent=10",
  ])

  riverside = report.balances.filter(row => row.site == "Riverside")
  expect riverside.map(row => (row.item, row.open, row.hours_waited, row.surplus_received))
    == [("tarp", 20, 18, 0), ("tent", 10, 15, 10)]
  expect report.notices.map(notice => notice.entry) == ["e1", "e3"]
}

test "substitutes that are diverted away and back aren't rounded with those that had arrived" {
  report = evening_report([
    "request Hilltop tent=10",
    "dispatch Hilltop tent/tarp=20",
    "receipt e2 tarp=5",
    "diversion e2 Riverside",
    "diversion e4 Hilltop",
    "receipt e5",
  ])

  tent = report.balances[0]
  expect (tent.site, tent.received, tent.to_send, tent.lost) == ("Hilltop", 9, 1, 0)
  expect tent.hours_waited == 19
  expect messages(report) == [
    "e4: 15 tarp in place of tent is rounded down to 7 tent",
    "e4: sent 7 tent more than was open at Riverside",
    "e5: 15 tarp in place of tent is rounded down to 7 tent",
  ]
}

test "goods that were lost before a diversion are recovered for the old site" {
  lines: List<Text> = [
    "request Hilltop tent=10",
    "dispatch Hilltop tent/tarp=20",
    "loss e2 tarp=5",
    "diversion e2 Riverside",
  ]

  expect evening_report(lines).balances.map(row => row.lost) == [3, 0]
  expect evening_report(lines + ["recovery e4"]) fails Refused {
    entry: "e5",
    reason: :nothing_lost("e4"),
  }

  report = evening_report(lines + ["recovery e2"])
  tents = report.balances[0]
  expect (tents.site, tents.traveling, tents.to_send, tents.lost) == ("Hilltop", 2, 8, 0)
  expect goods_left(report) == [`e2 {"tarp":5}`, `e4 {"tarp":15}`]
}

test "a recovered tarp can complete a pair whose other half was diverted" {
  report = evening_report([
    "request Hilltop tent=1",
    "dispatch Hilltop tent/tarp=3",
    "receipt e2 tarp=1",
    "loss e2 tarp=1",
    "diversion e2 Riverside",
    "recovery e2",
  ])

  expect report.balances.map(row => (row.site, row.traveling, row.lost)) == [("Hilltop", 1, 0)]
  expect goods_left(report) == [`e2 {"tarp":1}`, `e5 {"tarp":1}`]
}

test "the largest shipment can be diverted, but can't be sent to one site twice" {
  sent = "dispatch Hilltop tent={Int.max_value()}"
  expect evening_report([sent, "diversion e1 Riverside"]).balances.map(row => row.spare_traveling)
    == [0, Int.max_value()]
  expect evening_report([sent, "diversion e1 Riverside", "diversion e2 Hilltop"]) fails Refused {
    entry: "e3",
    reason: :bad_goods(:too_many("tent")),
  }
}

test "a diversion takes effect in time order, and may be repeated only exactly" {
  sent = "d 2 dispatch north tent=1"
  diverted = "v 2 diversion d south"
  expect goods_left(report_of(["v 3 diversion d south due=3", sent])) == [`v {"tent":1}`]
  expect goods_left(report_of([sent, "v 10 diversion d south"], day(9))) == [`d {"tent":1}`]
  expect report_of([diverted, sent]) fails Refused { entry: "v", reason: :unknown_shipment("d") }

  requests: List<Text> = ["n 1 request north tent=1", "s 1 request south tent=1"]
  repeated = report_of(requests + [sent, diverted, diverted])
  expect goods_left(repeated) == [`v {"tent":1}`]
  expect messages(repeated) == ["v: was logged again, and counts once"]

  reuse = each("v 3 diversion d south", "v 2 diversion d south due=5", "v 2 diversion v north")
  expect report_of([sent, diverted, reuse]) fails Refused { entry: "v", reason: :id_reused }
}

// The rest uses neither the library's rules nor the models'.

type Few = Int where 0 <= it <= 4

fn all_on_the_way(report: Report) -> Map<Text, Int> {
  var totals = Map<Text, Int>()
  for row in report.shipments {
    for item, quantity in row.goods { totals.get_or_insert(item, 0) += quantity }
  }

  totals
}

fn requested_and_received(report: Report) -> List<(Text, Text, Int, Int, Int)> {
  report.balances
    .filter(row => row.requested + row.received + row.surplus_received > 0)
    .map(
      row => (row.site, row.item, Int(row.requested), Int(row.received), Int(row.surplus_received))
    )
    .sorted()
}

fn without_lost(row: Balance) -> Text { json.encode(row).replace(`"lost":` + "{row.lost}", "") }

test "a diversion keeps all goods, and is a loss and a new dispatch with nothing lost" (
  tents: Few,
  arrived: Few,
  lost: Few,
  resent: Few,
) {
  lines: List<Text> = [
    "request Hilltop tent={tents} soap=30",
    "request Hilltop tent=5 hygiene=4",
    "request Riverside tent={tents} hygiene=2",
    "dispatch Hilltop tent=4 hygiene=8 soap=8 tent/tarp=9",
    "receipt e4 tarp={arrived} hygiene={arrived}",
    "loss e4 tarp={lost} soap={lost}",
    "dispatch Hilltop tent={resent}",
  ]

  left = "tent=4 hygiene={8 - arrived} soap={8 - lost} tent/tarp={9 - arrived - lost}"
  again = "dispatch Riverside {left}"
  before = evening_report(lines)
  diverted = evening_report(lines + ["diversion e4 Riverside"])
  retyped = evening_report(lines + [again, "loss e4"])

  expect all_on_the_way(diverted) == all_on_the_way(before)
  expect requested_and_received(diverted) == requested_and_received(before)
  for row in diverted.balances {
    was = before.balances.first_where(other => other.site == row.site and other.item == row.item)
    expect row.lost == (was?.lost else 0)
  }

  expect diverted.balances.map(without_lost) == retyped.balances.map(without_lost)
  expect diverted.shipments == retyped.shipments and diverted.notices == retyped.notices
  if lost > 0 {
    expect evening_report(lines + ["diversion e4 Riverside", "recovery e4"]).balances
      .all(row => row.lost == 0)
  }
}
