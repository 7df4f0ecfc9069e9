import ./samples { day, evening_report, log_of, report_of, sample_setup }
import ./setup { Route }

test "a report shows shortages, alerts, notices and accounts" {
  lines: List<Text> = [
    "r 1 request south blanket=100",
    "s 6 request north soap=30",
    "a 2 approval south blanket=80",
    "d 2 dispatch south blanket=50",
    "l 3 loss d blanket=10",
    "e 3 dispatch north tent=2",
    "x 9 receipt d",
  ]

  expect render(report_of(lines, day(6) + 5h)) == """
    As of 1970-01-07T05:00:00Z
    Left out: 1 entry dated later

    Still lacking
    site   item     lacks  traveling  at risk  to send  to decide  waited
    south  blanket    100         40        0       40         20   5d 5h
    north  soap        30          0        0        0         30      5h

    Alerts
    - coordinator: south has waited 5d 5h for blanket
    - director: south has waited 5d 5h for blanket

    Notices
    - e: sent 2 tent more than was open at north

    On the way
    id  site   due  overdue  goods
    d   south  -          -  40 blanket
    e   north  -          -  2 tent

    Accounts
    site   item     requested  received  traveling  declined  withdrawn  open  (lost)  (spare)  (surplus)
    north  soap            30         0          0         0          0    30       0        0          0
    north  tent             0         0          0         0          0     0       0        2          0
    south  blanket        100         0         40         0          0    60      10        0          0

    """
}

test "each amount is printed under its own heading" {
  lines: List<Text> = [
    "r 1 request south soap=100",
    "n 1 decline south soap=3",
    "w 1 withdrawal south soap=4",
    "a 1 approval south soap=60",
    "d 1 dispatch south soap=50",
    "g 1 receipt d soap=20",
    "l 1 loss d soap=5",
    "e 1 dispatch north tent=9",
    "h 1 receipt e tent=2",
  ]

  expect render(report_of(lines, day(1) + 23h)) == """
    As of 1970-01-02T23:00:00Z

    Still lacking
    site   item  lacks  traveling  at risk  to send  to decide  waited
    south  soap     73         25        0       15         33     23h

    Notices
    - e: sent 9 tent more than was open at north

    On the way
    id  site   due  overdue  goods
    d   south  -          -  25 soap
    e   north  -          -  7 tent

    Accounts
    site   item  requested  received  traveling  declined  withdrawn  open  (lost)  (spare)  (surplus)
    north  tent          0         0          0         0          0     0       0        7          2
    south  soap        100        20         25         3          4    48       5        0          0

    """
}

test "unneeded goods are spare while they travel, and surplus once they arrive" {
  (_, printed) =
    render(evening_report(["dispatch Hilltop tent=10", "receipt e1 tent=4"])).cut_text("Accounts\n")
  expect printed == """
    site     item  requested  received  traveling  declined  withdrawn  open  (lost)  (spare)  (surplus)
    Hilltop  tent          0         0          0         0          0     0       0        6          4

    """
}

test "a site whose goods are all traveling is still listed, and each person's alerts are together" {
  lines: List<Text> = [
    "r 1 request south soap=5",
    "s 2 request north blanket=1",
    "t 6 request north tent=2",
    "d 6 dispatch south soap=5",
  ]

  (top, _) = render(report_of(lines, day(7))).cut_text("\nAccounts")
  expect top == """
    As of 1970-01-08T00:00:00Z

    Still lacking
    site   item     lacks  traveling  at risk  to send  to decide  waited
    south  soap         5          5        0        0          0   6d 0h
    north  blanket      1          0        0        0          1   5d 0h
    north  tent         2          0        0        0          2   1d 0h

    Alerts
    - coordinator: south has waited 6d 0h for soap
    - coordinator: north has waited 5d 0h for blanket
    - director: south has waited 6d 0h for soap
    - director: north has waited 5d 0h for blanket
    - shelter lead: north has waited 1d 0h for tent

    On the way
    id  site   due  overdue  goods
    d   south  -          -  5 soap

    """
}

test "a person's shipments follow their waits, and people with only shipments come last" {
  var setup = sample_setup()
  setup.routes.push(Route { site: "north", hours: 1, alert: "carrier" })
  setup.routes.push(Route { site: "south", hours: 30, alert: "coordinator" })
  log = log_of([
    "r 1 request south soap=20",
    "a 2 dispatch north tent/tarp=2",
    "b 2 dispatch south soap=3 due=7",
    "c 3 dispatch south hygiene=1",
    "d 3 dispatch south soap=4 due=8",
  ])

  (top, _) = render(relief.reconcile(setup, log, day(7) + 59m)).cut_text("\nAccounts")
  expect top == """
    As of 1970-01-08T00:59:00Z

    Still lacking
    site   item  lacks  traveling  at risk  to send  to decide  waited
    south  soap     20         12        8        0          8   6d 0h

    Alerts
    - coordinator: south has waited 6d 0h for soap
    - coordinator: c to south is 2d 18h overdue
    - coordinator: b to south is 0h overdue
    - director: south has waited 6d 0h for soap
    - carrier: a to north is 4d 23h overdue

    Notices
    - a: sent 1 tent more than was open at north
    - c: sent 1 bucket more than was open at south

    On the way
    id  site   due                   overdue  goods
    a   north  1970-01-03T01:00:00Z   4d 23h  2 tarp
    c   south  1970-01-05T06:00:00Z   2d 18h  1 bucket, 5 soap
    b   south  1970-01-08T00:00:00Z       0h  3 soap
    d   south  1970-01-09T00:00:00Z        -  4 soap

    """
}

test "an overdue shipment is chased even if no site lacks anything" {
  expect render(evening_report(["dispatch Hilltop tent=1"])).contains(
    "No site lacks anything.\n\nAlerts\n- transport officer: e1 to Hilltop is 9h overdue\n"
  )
}

test "an empty report says so" {
  expect render(report_of([], day(0))) == "As of 1970-01-01T00:00:00Z\n\nNo site lacks anything.\n"
}

test "an id from the field can't forge a line or steer the terminal" {
  expect bullets("Notices", ["a\nb\u{1b}[2J"]).bytes.count(byte => byte < ' ') == 3
}

type Few = Int where 0 <= it <= 9

test "the accounts show every unit that was sent as arrived, on the road or lost" (
  asked: Few,
  arrived: Few,
  on_the_road: Few,
  lost: Few,
) {
  lines: List<Text> = [
    "request Hilltop tent={asked}",
    "dispatch Hilltop tent={arrived + on_the_road + lost}",
    "receipt e2 tent={arrived}",
    "loss e2 tent={lost}",
  ]

  (_, some(printed)) = render(evening_report(lines)).cut_text("Accounts\n") else {
    expect asked + arrived + on_the_road + lost == 0
    return
  }

  [headings, row] = printed.lines().map(line => line.words().list()) else panic("there's one row")
  var under = Map<Text, Int>()
  for at in 2..headings.size {
    under[headings[at]] = row[at].to_int() else panic("it's a number")
  }

  expect under["received"] + under["(surplus)"] == arrived
  expect under["traveling"] + under["(spare)"] == on_the_road
  expect under["(lost)"] == lost
}
