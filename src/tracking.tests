import ./samples { after_short_delivery, evening_report, goods_left, hour, messages }

test "a shipment that arrived short is due by its route, and is listed until the rest is settled" {
  expect json.encode(after_short_delivery([]).shipments)
    == `[{"id":"e2","site":"Hilltop","dispatched":"1970-01-01T02:00:00.000Z",`
      + `"due":"1970-01-01T12:00:00.000Z","hours_overdue":8,"goods":{"tent":4},`
      + `"alert":["transport officer"]}]`
  expect after_short_delivery([each("receipt e2", "loss e2")]).shipments.is_empty()
}

test "the earliest due comes first, and only a route's person is alerted" {
  report = evening_report([
    "dispatch Riverside hygiene=2",
    "dispatch Riverside tent=1 due=13",
    "dispatch Hilltop tent=1",
    "dispatch Hilltop tent=1 due=5",
  ])

  expect report.balances.map(row => row.at_risk) == [0, 0, 0, 0]

  rows = report.shipments
  expect rows.map(row => row.id) == ["e4", "e2", "e3", "e1"]
  expect rows.map(row => row.hours_overdue) == [15, 7, 7, none]
  expect rows.map(row => row.alert.join(",")) == ["transport officer", "", "transport officer", ""]
  expect json.encode(rows[3])
    .ends_with(`"due":null,"hours_overdue":null,"goods":{"bucket":2,"soap":10},"alert":[]}`)
}

test "a shipment isn't overdue until after its due time" {
  row = evening_report(["dispatch Hilltop tent=1 due={each(20, 21)}"]).shipments[0]
  expect row.hours_overdue is none and row.alert.is_empty()
}

test "a dispatch may be due as it leaves, but no earlier" {
  expect evening_report(["dispatch Hilltop tent=1 due=1"]).shipments[0].due == hour(1)
  expect evening_report(["dispatch Hilltop tent=1 due=0"]) fails Refused {
    entry: "e1",
    reason: :due_too_early,
  }
}

test "goods are added up under their own names, in sorted order and without zeros" {
  report = evening_report([
    "dispatch Hilltop tent=0 tarp=1 soap=2 hygiene=1 blanket=3 tent/tarp=7",
    "receipt e1 blanket=3",
    "dispatch Hilltop tent/tarp=1",
    "dispatch Hilltop tent=0",
  ])

  expect report.shipments.map(row => json.encode(row.goods))
    == [`{"bucket":1,"soap":7,"tarp":8}`, `{"tarp":1}`]
}

test "goods that are left and can't be added up are refused" {
  sent = "dispatch Hilltop tarp={Int.max_value()} tent/tarp=2"
  expect evening_report([sent]) fails Refused { entry: "e1", reason: :bad_goods(:too_many("tarp")) }
  expect evening_report([sent, "loss e1 tarp=2"]).shipments[0].goods["tarp"] == Int.max_value()
}

test "a delay sets the due time, earlier or later, even if there was none" {
  site = each("Hilltop", "Riverside")
  due = each(3, 19, 30)
  report = evening_report(["dispatch {site} tent=1", "delay e1 due=15", "delay e1 due={due}"])
  expect report.shipments[0].due == hour(due)
}

test "a delay of a shipment with nothing left changes nothing, and gets a notice" {
  report = after_short_delivery(["receipt e2", "delay e2 due=23"])
  expect report.balances == after_short_delivery(["receipt e2"]).balances
  expect messages(report) == ["e5: changes nothing, since nothing of e2 is still on the way"]
}

test "a delay of an unknown shipment, or to a time that has passed, is refused" {
  expect after_short_delivery(["delay e1 due=23"]) fails Refused {
    entry: "e4",
    reason: :unknown_shipment("e1"),
  }

  expect after_short_delivery([
    each("receipt e2", "receipt e2 tent=1"),
    "delay e2 due=4",
  ]) fails Refused { entry: "e5", reason: :due_too_early }
}

test "overdue goods are still traveling, and are at risk until a delay gives them more time" {
  late = after_short_delivery([]).balances[0]
  expect (late.traveling, late.at_risk, late.open, late.hours_waited) == (4, 4, 0, 19)

  delayed = after_short_delivery(["delay e2 due=20"]).balances[0]
  expect (delayed.traveling, delayed.at_risk, delayed.open, delayed.hours_waited) == (4, 0, 0, 19)
}

test "spare goods that aren't overdue lower the risk" {
  report = evening_report([
    "request Hilltop tent=10",
    "dispatch Hilltop tent=10",
    "dispatch Hilltop tent/tarp=7 due=23",
  ])

  expect report.balances.map(row => (row.traveling, row.spare_traveling, row.at_risk))
    == [(10, 3, 7)]
  expect goods_left(report) == [`e2 {"tent":10}`, `e3 {"tarp":7}`]
}
