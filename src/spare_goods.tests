// Goods that are on their way beyond the need, and what happens when their shipment has a loss.
import ./samples { evening_report, messages, row_for }

test "a loss takes its shipment's spare goods first, and then reopens the newest units" {
  report = evening_report([
    "request Hilltop tent=5",
    "request Hilltop tent=5",
    "dispatch Hilltop tent=12",
    "loss e3 tent=7",
    "receipt e3",
  ])

  tent = row_for(report, "tent")
  expect (tent.requested, tent.received, tent.to_send, tent.lost) == (10, 5, 5, 7)
  expect tent.hours_waited == 18
  expect messages(report) == [
    "e2: may repeat e1, but counts as an added need",
    "e3: sent 2 tent more than was open at Hilltop",
  ]
}

test "units that spare goods cover can't be declined, so losing those goods reopens them" {
  report = evening_report([
    "request Hilltop tent=10",
    "dispatch Hilltop tent=15",
    "request Hilltop tent=5",
    "decline Hilltop tent=5",
    "loss e2",
  ])

  tent = row_for(report, "tent")
  expect (tent.requested, tent.declined, tent.to_send, tent.lost) == (15, 0, 15, 15)
  expect tent.hours_waited == 19
  expect messages(report) == [
    "e2: sent 5 tent more than was open at Hilltop",
    "e4: Hilltop had only 0 of 5 tent to decline",
  ]
}
