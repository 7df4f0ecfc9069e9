// What a site's count means once some of its kits have arrived.
import ../relief { Report }
import ./samples { day, log_of, sample_setup }

// Each of these logs begins with a request for 70 soap, of which 50 are in kits.
fn after_request(lines: List<Str>) -> Report {
  request: List<Str> = ["r 1 request north hygiene=10 soap=20"]
  relief.reconcile(sample_setup(), log_of(request + lines), day(9))
}

// How much of an item is received, withdrawn and open.
fn amounts(report: Report, item: Str) -> (Int, Int, Int) {
  row = report.balances.first_where(row => row.item == item) else panic("it was requested")
  (row.received, row.withdrawn, row.open)
}

fn messages(report: Report) -> List<Text> {
  report.notices.map(notice => "{notice.entry}: {notice.message}")
}

const leaves_out_kit = "c: leaves out the request for hygiene, so 0 soap is a minimum"

test "delivered kits keep no loose goods on order" {
  report = after_request([
    "d 2 dispatch north hygiene=10",
    each("a 3 receipt d", "a 3 receipt d hygiene=10", "a 3 receipt d soap=50 bucket=10"),
    "c 4 count north soap=5",
  ])

  expect amounts(report, "soap") == (50, 15, 5)
  expect report.balances[0].open_since == day(1)
  expect report.notices.is_empty()
}

test "what was lost from kits stays open through a count of the loose item" {
  report = after_request([
    "d 2 dispatch north hygiene=10",
    "a 3 receipt d soap=40 bucket=10",
    "l 4 loss d",
    "c 5 count north soap=0",
  ])

  expect amounts(report, "soap") == (40, 20, 10)
  expect messages(report) == [leaves_out_kit]
}

test "a receipt takes the kits that it lists before any loose goods" {
  report = after_request([
    "d 2 dispatch north hygiene=10 soap=20",
    "a 3 receipt d hygiene=10 soap=15",
    "l 4 loss d",
    "c 5 count north soap=0",
  ])

  expect amounts(report, "soap") == (65, 5, 0)
  expect report.notices.is_empty()
}

test "a loss takes the kits that it lists, and the site still lacks them" {
  report = after_request([
    "d 2 dispatch north hygiene=10 soap=20",
    "l 3 loss d hygiene=2 soap=5",
    "a 4 receipt d",
    "c 5 count north soap=0",
  ])

  expect (amounts(report, "soap"), amounts(report, "bucket")) == ((55, 5, 10), (8, 0, 2))
  expect messages(report) == [leaves_out_kit]
}

test "a receipt that lists no kit takes the loose goods first" {
  report = after_request([
    "d 2 dispatch north hygiene=10 soap=20",
    "a 3 receipt d soap=30",
    "l 4 loss d",
    "c 5 count north soap=0",
  ])

  expect amounts(report, "soap") == (30, 0, 40)
  expect messages(report) == [leaves_out_kit]
}

test "goods that were sent loose come off no share" {
  report = after_request([
    "d 2 dispatch north soap=50 bucket=10",
    "a 3 receipt d",
    "c 4 count north hygiene=0",
  ])

  expect amounts(report, "soap") == (50, 0, 20)
  expect messages(report) == ["c: leaves out the request for soap, so 0 soap is a minimum"]
}
