// An approval of units that the agency had declined.
import ../relief { Report }
import ./samples { evening_report, hour, messages, row_for }

fn after_decline(lines: List<Text>) -> Report {
  start: List<Text> = ["request Hilltop tent=10", "decline Hilltop tent=10"]
  evening_report(start + lines)
}

test "declined goods that are approved and then lost reopen with their date" {
  report = after_decline(["approval Hilltop tent=10", "dispatch Hilltop tent=10", "loss e4"])
  tent = row_for(report, "tent")
  expect (tent.requested, tent.declined, tent.to_send, tent.lost) == (10, 0, 10, 10)
  expect tent.hours_waited == 19
  expect messages(report) == ["e3: approves 10 tent that had been declined"]
}

test "declined goods that are approved and then arrive aren't surplus" {
  report = after_decline(["approval Hilltop tent=10", "dispatch Hilltop tent=10", "receipt e4"])
  tent = row_for(report, "tent")
  expect (tent.received, tent.declined, tent.surplus_received) == (10, 0, 0)
}

test "an approval takes undecided units before declined ones" {
  report = after_decline(["request Hilltop tent=3", "approval Hilltop tent=5"])
  tent = row_for(report, "tent")
  expect (tent.requested, tent.declined, tent.to_send, tent.open) == (13, 8, 5, 5)
  expect tent.hours_waited == 19
  expect messages(report) == ["e4: approves 2 tent that had been declined"]
}

test "the notice of an undone decline comes just before that item's notice of too few" {
  report = after_decline(["request Hilltop tent=3", "approval Hilltop tent=15"])
  expect row_for(report, "tent").to_send == 13
  expect messages(report) == [
    "e4: approves 10 tent that had been declined",
    "e4: Hilltop had only 13 of 15 tent to approve",
  ]

  in_kits = evening_report([
    "request Hilltop hygiene=1",
    "decline Hilltop hygiene=1",
    "approval Hilltop hygiene=2",
  ])

  expect messages(in_kits) == [
    "e3: approves 5 soap that had been declined",
    "e3: Hilltop had only 5 of 10 soap to approve",
    "e3: approves 1 bucket that had been declined",
    "e3: Hilltop had only 1 of 2 bucket to approve",
  ]
}

test "declined units that the site has given up can't be approved" {
  report = after_decline(["count Hilltop tent=0", "approval Hilltop tent=10"])
  tent = row_for(report, "tent")
  expect (tent.declined, tent.open) == (10, 0)
  expect messages(report) == ["e4: Hilltop had only 0 of 10 tent to approve"]
}

test "the oldest declined units come back first, and spare goods cover them" {
  report = after_decline([
    "request Hilltop tent=5",
    "decline Hilltop tent=5",
    "dispatch Hilltop tent=10",
    "approval Hilltop tent=11",
  ])

  tent = row_for(report, "tent")
  expect (tent.traveling, tent.spare_traveling, tent.to_send, tent.declined) == (10, 0, 1, 4)
  expect (tent.waiting_since, tent.open_since) == (hour(1), hour(3))
}
