// What a site's count means once some of its kits have arrived.
import random { Rng }
import ../relief { Report }
import ./samples { day, evening_report, messages, report_of, row_for }

// Each of these logs begins with a request for 70 soap, of which 50 are in kits.
fn after_request(lines: List<Text>) -> Report {
  request: List<Text> = ["r 1 request north hygiene=10 soap=20"]
  report_of(request + lines)
}

// How much of an item is received, withdrawn and open.
fn amounts(report: Report, item: Str) -> (Int, Int, Int) {
  row = row_for(report, item)
  (row.received, row.withdrawn, row.open)
}

const leaves_out_kit = "c: leaves out the request for hygiene, so 0 soap is a minimum"

test "delivered kits keep no loose goods on order" {
  report = after_request([
    "d 2 dispatch north hygiene=10",
    each("a 3 receipt d", "a 3 receipt d hygiene=10", "a 3 receipt d soap=50 bucket=10"),
    "c 4 count north soap=5",
  ])

  expect amounts(report, "soap") == (50, 15, 5)
  expect report.balances[0].open_since == day(1)
  expect report.notices.is_empty()
}

test "a loose count that is within the whole need adds nothing, even once the kits arrive" {
  report = evening_report([
    "request Hilltop hygiene=10 soap=20",
    "count Hilltop soap=60",
    "dispatch Hilltop hygiene=10",
    "receipt e3",
  ])

  soap = row_for(report, "soap")
  expect (soap.requested, soap.received, soap.open, soap.to_send) == (70, 50, 20, 0)
  expect soap.hours_waited == 19
  expect messages(report) == ["e2: leaves out the request for hygiene, so 60 soap is a minimum"]
}

test "what was lost from kits stays open through a count of the loose item" {
  report = after_request([
    "d 2 dispatch north hygiene=10",
    "a 3 receipt d soap=40 bucket=10",
    "l 4 loss d",
    "c 5 count north soap=0",
  ])

  expect amounts(report, "soap") == (40, 20, 10)
  expect messages(report) == [leaves_out_kit]
}

test "a receipt takes the kits that it lists before any loose goods" {
  report = after_request([
    "d 2 dispatch north hygiene=10 soap=20",
    "a 3 receipt d hygiene=10 soap=15",
    "l 4 loss d",
    "c 5 count north soap=0",
  ])

  expect amounts(report, "soap") == (65, 5, 0)
  expect report.notices.is_empty()
}

test "a loss takes the kits that it lists, and the site still lacks them" {
  report = after_request([
    "d 2 dispatch north hygiene=10 soap=20",
    "l 3 loss d hygiene=2 soap=5",
    "a 4 receipt d",
    "c 5 count north soap=0",
  ])

  expect (amounts(report, "soap"), amounts(report, "bucket")) == ((55, 5, 10), (8, 0, 2))
  expect messages(report) == [leaves_out_kit]
}

test "a receipt that lists no kit takes the loose goods first" {
  report = after_request([
    "d 2 dispatch north hygiene=10 soap=20",
    "a 3 receipt d soap=30",
    "l 4 loss d",
    "c 5 count north soap=0",
  ])

  expect amounts(report, "soap") == (30, 0, 40)
  expect messages(report) == [leaves_out_kit]
}

test "goods that were sent loose come off no share" {
  report = after_request([
    "d 2 dispatch north soap=50 bucket=10",
    "a 3 receipt d",
    "c 4 count north hygiene=0",
  ])

  expect amounts(report, "soap") == (50, 0, 20)
  expect messages(report) == ["c: leaves out the request for soap, so 0 soap is a minimum"]
}

test "kits that an entry doesn't list go in the order of their names" {
  report = report_of([
    "r 1 request north hygiene=2 family=2 soap=20",
    "d 2 dispatch north {each("hygiene=2 family=2", "family=2 hygiene=2")}",
    "a 3 receipt d soap=7",
    "l 4 loss d",
    "c 5 count north soap=0",
  ])

  expect amounts(report, "soap") == (7, 20, 9)
  expect messages(report) == [leaves_out_kit]
}

test "listed kits go in the order of their names, when a substitute takes part of the loss" {
  report = report_of([
    "r 1 request north hygiene=1 family=1 soap=20 bucket=5",
    "d 2 dispatch north hygiene=1 family=1 bucket/soap=5",
    "l 3 loss d {each("hygiene=1 family=1", "family=1 hygiene=1")}",
    "a 4 receipt d",
    "c 5 count north soap=0",
  ])

  expect amounts(report, "soap") == (5, 20, 3)
  expect messages(report) == ["c: leaves out the request for family, so 0 soap is a minimum"]
}

// The rest follows the kits as the site would, with neither the library's rules nor the models'.

// `awaited` is the soap that was asked for in this kit and hasn't come in one. `lacked` is the
// same, but never more than the site lacks in all, since other soap may have met the need.
data Kit { name: Text, soap: Int, awaited: Int = 0, lacked: Int = 0 }

fn Kit.change_by(edit self, kits: Int) {
  @awaited = max(@awaited + kits * @soap, 0)
  @lacked = max(@lacked + kits * @soap, 0)
}

fn some_message(edit rng: Rng, edit kits: List<Kit>, today: Int) -> List<Text> {
  kind = ["request", "request", "count", "withdrawal", "decline"][rng.below(5)]
  var line = "e{today} {today} {kind} north soap={rng.below(20)}"
  for edit kit in kits {
    if rng.below(2) == 0 { continue }
    quantity = rng.below(5)
    line += " {kit.name}={quantity}"
    if kind == "count" { kit = Kit { name: kit.name, soap: kit.soap } }
    if kind is "request" | "count" { kit.change_by(quantity) }
    if kind == "withdrawal" { kit.change_by(-quantity) }
  }

  [line]
}

// Kits travel with loose soap and a substitute. Some are lost, and the rest arrive in two parts, of
// which the first is listed under any names. There are buckets enough to list any soap as kits.
fn some_delivery(edit rng: Rng, edit kits: List<Kit>, today: Int) -> List<Text> {
  var arriving = rng.below(8)
  lost_loose = rng.below(4)
  var sent = "soap={arriving + lost_loose} soap/blanket=1", lost = "soap={lost_loose}"
  for edit kit in kits {
    arrived = if rng.below(2) == 0 { kit.awaited / kit.soap } else { rng.below(3) }
    lost_kits = rng.below(3)
    sent += " {kit.name}={arrived + lost_kits}"
    lost += " {kit.name}={lost_kits}"
    arriving += arrived * kit.soap
    kit.change_by(-arrived)
  }

  as_loose = rng.below(arriving + 1)
  named = kits[rng.below(kits.size)]
  [
    "d{today} {today} dispatch north {sent} bucket={arriving}",
    "l{today} {today} loss d{today} {lost}",
    "a{today} {today} receipt d{today} soap={as_loose} {named.name}={(arriving - as_loose) / named.soap}",
    "b{today} {today} receipt d{today}",
  ]
}

fn soap_lacking(report: Report) -> Int {
  report.balances.sum(row => if row.item == "soap" { row.lacking() } else { 0 })
}

test "a count of a loose item keeps just the kits that haven't arrived" (seed: u64) {
  var rng = random.new(seed), lines = List<Text>()
  var kits: List<Kit> = [Kit { name: "hygiene", soap: 5 }, Kit { name: "family", soap: 3 }]
  for today in 0..16 {
    lines += if rng.below(3) == 0 {
      some_delivery(edit rng, edit kits, today)
    } else {
      some_message(edit rng, edit kits, today)
    }

    before = soap_lacking(report_of(lines))
    for edit kit in kits { kit.lacked = min(kit.lacked, before) }

    counted = rng.below(6)
    report = report_of(lines + ["c {today} count north soap={counted}"])
    awaited = kits.sum(kit => kit.awaited)
    expect counted <= soap_lacking(report) <= counted + awaited
    expect awaited > 0 or report.notices.all(notice => notice.entry != "c")
    expect soap_lacking(report) >= min(kits.sum(kit => kit.lacked), before)
  }
}
