import ./samples { day, log_of, sample_setup }

test "a report shows shortages, alerts, notices and accounts" {
  log = log_of([
    "r 1 request south blanket=100",
    "s 6 request north soap=30",
    "a 2 approval south blanket=80",
    "d 2 dispatch south blanket=50",
    "l 3 loss d blanket=10",
    "e 3 dispatch north tent=2",
    "x 9 receipt d",
  ])

  expect render(relief.reconcile(sample_setup(), log, day(6) + 5h)) == """
    As of 1970-01-07T05:00:00Z
    Left out: 1 entry dated later

    Still lacking
    site   item     lacks  traveling  to send  to decide  waited
    south  blanket    100         40       40         20   5d 5h
    north  soap        30          0        0         30      5h

    Alerts
    - coordinator: south has waited 5d 5h for blanket
    - director: south has waited 5d 5h for blanket

    Notices
    - e: sent 2 tent more than was open at north

    Accounts
    site   item     requested  received  traveling  declined  withdrawn  open  (lost)  (surplus)
    north  soap            30         0          0         0          0    30       0          0
    north  tent             0         0          0         0          0     0       0          2
    south  blanket        100         0         40         0          0    60      10          0

    """
}

test "an empty report says so" {
  expect render(relief.reconcile(sample_setup(), [], day(0)))
    == "As of 1970-01-01T00:00:00Z\n\nNo site lacks anything.\n"
}

test "an id from the field can't forge a line or steer the terminal" {
  expect bullets("Notices", ["a\nb\u{1b}[2J"]).bytes.count(byte => byte < ' ') == 3
}
