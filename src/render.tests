import ./samples { day, log_of, sample_setup }

test "a report shows shortages, alerts, notices and accounts" {
  log = log_of([
    "r 1 request south blanket=100",
    "s 6 request north soap=30",
    "a 2 approval south blanket=80",
    "d 2 dispatch south blanket=50",
    "l 3 loss d blanket=10",
    "e 3 dispatch north tent=2",
    "x 9 receipt d",
  ])

  expect render(relief.reconcile(sample_setup(), log, day(6) + 5h)) == """
    As of 1970-01-07T05:00:00Z
    Left out: 1 entry dated later

    Still lacking
    site   item     lacks  traveling  to send  to decide  waited
    south  blanket    100         40       40         20   5d 5h
    north  soap        30          0        0         30      5h

    Alerts
    - coordinator: south has waited 5d 5h for blanket
    - director: south has waited 5d 5h for blanket

    Notices
    - e: sent 2 tent more than was open at north

    Accounts
    site   item     requested  received  traveling  declined  withdrawn  open  (lost)  (surplus)
    north  soap            30         0          0         0          0    30       0          0
    north  tent             0         0          0         0          0     0       0          2
    south  blanket        100         0         40         0          0    60      10          0

    """
}

test "each amount is printed under its own heading" {
  log = log_of([
    "r 1 request south soap=100",
    "n 1 decline south soap=3",
    "w 1 withdrawal south soap=4",
    "a 1 approval south soap=60",
    "d 1 dispatch south soap=50",
    "g 1 receipt d soap=20",
    "l 1 loss d soap=5",
    "e 1 dispatch north tent=9",
    "h 1 receipt e tent=2",
  ])

  expect render(relief.reconcile(sample_setup(), log, day(1) + 23h)) == """
    As of 1970-01-02T23:00:00Z

    Still lacking
    site   item  lacks  traveling  to send  to decide  waited
    south  soap     73         25       15         33     23h

    Notices
    - e: sent 9 tent more than was open at north

    Accounts
    site   item  requested  received  traveling  declined  withdrawn  open  (lost)  (surplus)
    north  tent          0         0          0         0          0     0       0          9
    south  soap        100        20         25         3          4    48       5          0

    """
}

test "a site whose goods are all traveling is still listed, and each person's alerts are together" {
  log = log_of([
    "r 1 request south soap=5",
    "s 2 request north blanket=1",
    "t 6 request north tent=2",
    "d 6 dispatch south soap=5",
  ])

  (top, _) = render(relief.reconcile(sample_setup(), log, day(7))).cut_text("\nAccounts")
  expect top == """
    As of 1970-01-08T00:00:00Z

    Still lacking
    site   item     lacks  traveling  to send  to decide  waited
    south  soap         5          5        0          0   6d 0h
    north  blanket      1          0        0          1   5d 0h
    north  tent         2          0        0          2   1d 0h

    Alerts
    - coordinator: south has waited 6d 0h for soap
    - coordinator: north has waited 5d 0h for blanket
    - director: south has waited 6d 0h for soap
    - director: north has waited 5d 0h for blanket
    - shelter lead: north has waited 1d 0h for tent

    """
}

test "an empty report says so" {
  expect render(relief.reconcile(sample_setup(), [], day(0)))
    == "As of 1970-01-01T00:00:00Z\n\nNo site lacks anything.\n"
}

test "an id from the field can't forge a line or steer the terminal" {
  expect bullets("Notices", ["a\nb\u{1b}[2J"]).bytes.count(byte => byte < ' ') == 3
}
