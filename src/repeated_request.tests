// A request under a new id that may repeat an earlier one.
import random
import ./samples { day, evening_report, messages, report_of, row_for }

const ten_tents = "request Hilltop tent=10"

fn may_repeat(id: Str, earlier: Str) -> Text {
  "{id}: may repeat {earlier}, but counts as an added need"
}

test "a likely repeat counts as an added need, with a notice that names the latest request" {
  report = evening_report([ten_tents, "dispatch Hilltop tent=10", ten_tents, ten_tents])
  tent = row_for(report, "tent")
  expect (tent.requested, tent.traveling, tent.open, tent.to_send) == (30, 10, 20, 0)
  expect messages(report) == [may_repeat("e3", "e1"), may_repeat("e4", "e3")]
}

test "a request repeats none that was met, declined or withdrawn" {
  expect evening_report([ten_tents, "dispatch Hilltop tent=10", "receipt e2", ten_tents]).notices
    .is_empty()

  closed = each("decline Hilltop tent=10", "withdrawal Hilltop tent=10", "count Hilltop tent=0")
  expect evening_report([ten_tents, closed, ten_tents]).notices.is_empty()
}

test "a request repeats none for other goods or from another site" {
  expect evening_report([ten_tents, "request Hilltop tent=9", "request Riverside tent=10"]).notices
    .is_empty()
  expect evening_report(["request Hilltop hygiene=1", "request Hilltop soap=5 bucket=1"]).notices
    .is_empty()
}

test "the site has to lack a unit from the time of the latest such request" {
  report = evening_report([
    ten_tents,
    ten_tents,
    "withdrawal Hilltop tent=10",
    "request Hilltop tent=3",
    ten_tents,
  ])

  expect messages(report) == [may_repeat("e2", "e1")]
}

test "one item of a kit is enough, and goods in any order get one notice" {
  report = evening_report([
    "request Hilltop hygiene=2 tent=1",
    each("dispatch Hilltop soap=1", "dispatch Hilltop soap=10 bucket=1 tent=1"),
    "receipt e2",
    "request Hilltop tent=1 hygiene=2",
  ])

  expect messages(report) == [may_repeat("e4", "e1")]
}

test "an id that was logged again counts from its first time" {
  lines: List<Text> = [
    "a 1 request north tent=10",
    "b 2 request north tent=10",
    "a 3 request north tent=10",
    "c 4 request north tent=10",
  ]

  expect messages(report_of(lines, day(4)))
    == [may_repeat("b", "a"), "a: was logged again, and counts once", may_repeat("c", "b")]
}

test "an item that a request lists as 0 isn't one of its goods that the site lacks" {
  lines: List<Text> = [
    "a 1 request north tent=1 soap=0",
    "b 1 request north soap=5",
    "w 2 withdrawal north tent=1",
    "c 3 request north tent=1 soap=0",
  ]

  expect report_of(lines, day(3)).notices.is_empty()
}

// Nothing arrives or is canceled here, so this needs neither the library's rules nor the models'.
test "a request that is repeated while the site still waits is always pointed out" (seed: u64) {
  var rng = random.new(seed)
  var goods = ["tent", "hygiene", "soap"].map(name => "{name}={1 + rng.below(5)}")
  rng.shuffle(edit goods)
  goods.truncate(1 + rng.below(goods.size))

  listed = goods.join(" ")
  var lines: List<Text> = ["first 0 request north {listed}"]
  last_day = rng.below(8)
  for today in 1..=last_day {
    kinds = ["approval north", "dispatch north", "request south", "request north blanket={today}"]
    kind = kinds[rng.below(kinds.size)]
    lines.push("e{today} {today} {kind} {listed}")
    if kind == "dispatch north" and rng.below(2) == 0 {
      fate = if rng.below(2) == 0 { "loss e{today}" } else { "diversion e{today} south" }
      lines.push("f{today} {today} {fate}")
    }
  }

  rng.shuffle(edit goods)
  lines.push("again {last_day} request north {goods.join(" ")}")
  report = report_of(lines, day(last_day))
  expect messages(report).filter(message => message.starts_with("again"))
    == [may_repeat("again", "first")]
}
