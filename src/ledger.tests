// The fold: the order in which entries take effect, ids that are used again, and refusals.
import ./samples { day, log_of, messages, open_in_north, report_of, row_for, sample_setup }

fn folded(lines: [Text]) -> Ledger { fold(Catalog.new(sample_setup()), log_of(lines)) }

fn refusal(lines: [Text]) -> Text {
  _ = fold(
    Catalog.new(sample_setup()) catch _ { panic("the sample is valid") },
    log_of(lines),
  ) catch e {
    return "{e}"
  }

  "accepted"
}

test "a count that is reported after the goods arrive doesn't order them again" {
  report = report_of([
    "r 1 request north blanket=100",
    "d 2 dispatch north blanket=100",
    "a 4 receipt d",
    "c 3 count north blanket=120",
  ])

  expect open_in_north(report, "blanket") == (20, day(3))
  expect (row_for(report, "blanket").requested, row_for(report, "blanket").received) == (120, 100)
}

test "a count that is made after the goods arrive is a new need" {
  report = report_of([
    "r 1 request north blanket=100",
    "d 2 dispatch north blanket=100",
    "a 4 receipt d",
    "c 4 count north blanket=120",
  ])

  expect open_in_north(report, "blanket") == (120, day(4))
}

test "a late count doesn't undo a request that was made after it" {
  report =
    report_of(["r 1 request north soap=9", "s 3 request north soap=5", "c 2 count north soap=9"])
  expect open_in_north(report, "soap") == (14, day(1))
}

test "a kit is supplied item by item, and only to its own site" {
  report = report_of([
    "r 1 request north hygiene=10",
    "s 1 request south hygiene=10",
    "d 2 dispatch north hygiene=4 soap=30",
    "e 2 dispatch south hygiene=10",
    "l 3 loss d bucket=1",
    "a 3 receipt d",
  ])

  expect (open_in_north(report, "soap"), open_in_north(report, "bucket"))
    == ((0, none), (7, day(1)))
}

test "a substitute meets the need that it was sent for, and its loss reopens that need" {
  lines: List<Text> = [
    "r 1 request north tent=10",
    "d 2 dispatch north tent/tarp=20",
    "a 5 receipt d tarp=15",
    "l 6 loss d",
  ]

  report = report_of(lines)
  expect (row_for(report, "tent").received, open_in_north(report, "tent")) == (7, (3, day(1)))
  expect row_for(report, "tent").lost == 3
  expect not folded(lines).accounts.has(("north", "tarp"))
}

test "approving or sending a restated request again is pointed out" {
  report = report_of([
    "r 1 request north tent=10",
    "a 1 approval north tent=10",
    "d 2 dispatch north tent=10",
    "c 3 count north tent=12",
    "b 3 approval north tent=12",
    "e 4 dispatch north tent=12",
  ])

  expect messages(report)
    == ["b: north had only 2 of 12 tent to approve", "e: sent 10 tent more than was open at north"]
}

test "an entry that can't be true is refused" {
  sent = "d 2 dispatch north soap=5"
  expect refusal([sent, "a 1 receipt d"])
    == "entry 'a': no shipment 'd' had been dispatched by then"
  expect refusal([sent, "a 3 receipt d soap=6"])
    == "entry 'a': the shipment had only 5 of 'soap' on the way"
  expect refusal([sent, "l 3 loss d", "a 4 receipt d"])
    == "entry 'a': all of shipment 'd' had already arrived or been lost"
  expect refusal(["d 1 dispatch north tent/soap=5"])
    == "entry 'd': 'soap' isn't an accepted substitute for 'tent'"

  kind = each("request", "count", "approval", "decline", "withdrawal", "dispatch")
  expect refusal(["x 1 {kind} east soap=1"]) == "entry 'x': 'east' isn't one of the setup's sites"
}

test "totals that can't be held are refused" {
  most = "soap={Int.max_value()}"
  message = "entry 'b': the quantities of 'soap' are too large to add up"
  expect refusal(["a 1 request north {most}", "b 2 count north {most}"]) == "accepted"
  expect refusal(["a 1 request north {most}", "b 2 request north soap=1"]) == message
  expect refusal(["a 1 dispatch north {most}", "b 2 dispatch north soap=1"]) == message
  expect refusal(["a 1 count north {most}", "w 2 count north soap=0", "b 3 count north soap=1"])
    == message
}

test "a request or a count that is sent again under its id counts once, from its first date" {
  kind = each("request", "count")
  report = report_of([
    "r 5 {kind} north soap=9",
    "r 1 {kind} north soap=9",
    "d 2 dispatch north soap=4",
    "d 2 dispatch north soap=4",
    "a 3 receipt d",
  ])

  expect open_in_north(report, "soap") == (5, day(1))
  expect messages(report)
    == ["d: was logged again, and counts once", "r: was logged again, and counts once"]
}

test "an id can't name two different things" {
  message = "entry 'x': a different entry has the same id"
  expect refusal(["x 1 request north soap=1", "x 1 request north soap=2"]) == message
  expect refusal(["x 1 dispatch north soap=1", "x 2 dispatch north soap=1"]) == message
}

test "only a request or a count may be sent again at a later time" {
  words = each(
    "approval north",
    "decline north",
    "withdrawal north",
    "dispatch north",
    "receipt d",
    "loss d",
  )

  start: List<Text> = ["r 1 request north soap=9", "d 1 dispatch north soap=4"]
  first = "x 2 {words} soap=1"
  expect refusal(start + [first, "x 3 {words} soap=1"])
    == "entry 'x': a different entry has the same id"

  twice = start + [first, first]
  expect folded(twice).accounts == folded(start + [first]).accounts
  expect messages(report_of(twice)) == ["x: was logged again, and counts once"]
}

test "a count that only restates declined units needs no more room" {
  most = "soap={Int.max_value()}"
  expect refusal(["r 1 request north {most}", "n 2 decline north soap=1", "c 3 count north {most}"])
    == "accepted"
}

test "delays take effect in time order, and may be repeated only exactly" {
  sent = "d 1 dispatch north soap=4"
  first = "x 2 delay d due=5"
  expect folded([sent, "y 3 delay d due=7", first]).shipments["d"].due_at == day(7)
  expect folded([sent, first, "y 2 delay d due=7", first]).shipments["d"].due_at == day(7)
  expect refusal(["x 1 delay d due=5", sent])
    == "entry 'x': no shipment 'd' had been dispatched by then"
  expect refusal([sent, first, each("x 3 delay d due=5", "x 2 delay d due=6")])
    == "entry 'x': a different entry has the same id"
}

test "a recovery takes effect in time order, and may be repeated only exactly" {
  start: List<Text> = ["r 1 request north soap=9", "d 1 dispatch north soap=4", "l 2 loss d"]
  first = "x 3 recovery d soap=1"
  expect open_in_north(report_of(start + ["a 4 receipt d", first, first]), "soap") == (8, day(1))
  expect refusal(start + [first, "x 4 recovery d soap=1"])
    == "entry 'x': a different entry has the same id"
  expect refusal(start + ["x 1 recovery d"])
    == "entry 'x': shipment 'd' had no lost goods to recover"
  expect refusal(start + [first, "y 4 recovery d soap=4"])
    == "entry 'y': the shipment had only 3 of 'soap' still lost"
}
