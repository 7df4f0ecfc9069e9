import ./src/samples { day, log_of, report_of, sample_setup }
import ./src/setup { Escalation }

test "an alert begins at its time, and a restatement doesn't put it off" {
  log: List<Text> = ["r 1 request south tent=5", "c 2 count south tent=5"]
  expect report_of(log, day(3) - 1us).balances[0].alert.is_empty()
  expect report_of(log, day(3)).balances[0].alert == ["coordinator"]
  expect report_of(log, day(6)).balances[0].alert == ["coordinator", "director"]
}

test "an escalation can be for certain sites and items" {
  report = report_of(["r 1 request north tent=1 soap=1", "s 1 request south tent=1"], day(2))
  expect report.balances.map(row => row.alert.join(",")) == ["", "shelter lead", ""]
}

test "a person is alerted once, and a time too long to reach alerts nobody" {
  escalations: List<Escalation> = [
    Escalation { after_hours: 0, alert: "ann" },
    Escalation { after_hours: 1, alert: "ann" },
    Escalation { after_hours: Int.max_value(), alert: "bo" },
  ]

  log = log_of(["r 1 request north tent=1"])
  report = reconcile(Setup { ..sample_setup(), escalations }, log, day(2_000_000))
  expect report.balances[0].alert == ["ann"]
}

test "a site waits until its goods arrive" {
  log: List<Text> = ["r 1 request south tent=5", "d 2 dispatch south tent=5", "a 4 receipt d"]
  waiting = report_of(log, day(3)).balances[0]
  expect (waiting.lacking(), waiting.open, waiting.open_since) == (5, 0, none)
  expect waiting.hours_waited == 48 and waiting.alert == ["coordinator"]

  met = report_of(log, day(4)).balances[0]
  expect met.hours_waited is none and met.alert.is_empty()
}

test "the longest wait comes first, and later entries are counted but left out" {
  report = report_of(
    [
      "a 1 request north blanket=1",
      "b 2 request south soap=1",
      "c 3 request north tent=1",
      "d 4 count north blanket=0 tarp=0",
      "e 6 request south tent=1",
    ],
    day(5),
  )

  expect report.balances.map(row => row.item) == ["soap", "tent", "blanket"]
  expect report.later_entries == 1
  expect report_of([], day(1)).balances.is_empty()
}

test "equal waits go by site and then item, and even a wait of no time comes before a met need" {
  report = report_of(
    [
      "a 1 request south soap=1",
      "b 1 request north tent=1 blanket=1",
      "c 1 withdrawal north blanket=1",
    ],
    day(1),
  )

  expect report.balances.map(row => row.item) == ["tent", "soap", "blanket"]
}
