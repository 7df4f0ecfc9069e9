// A waybill says how much of a shipment was received and how much was lost, and either may be 0.
import ./samples { evening_report, report_of, row_for }

type Few = Int where 0 <= it <= 3

data Column { kits: Few = 0, soap: Few = 0, tarps: Few = 0 }

fn Column.goods(self) -> Text { "hygiene={@kits} soap={@soap} tarp={@tarps}" }

test "a true waybill is accepted in either order, and a column of zeros changes nothing" (
  any_received: Column,
  any_lost: Column,
) {
  received = each(any_received, Column {})
  lost = each(any_lost, Column {})
  var columns = [("a 3 receipt", received), ("l 3 loss", lost)]
  if each(false, true) { columns.reverse() }

  var in_full: List<Text> = [
    "r 1 request north hygiene=3 soap=3 tent=2",
    "d 2 dispatch north hygiene={received.kits + lost.kits} soap={received.soap + lost.soap}"
      + " tent/tarp={received.tarps + lost.tarps}",
  ]

  var without_zeros = copy in_full
  for (words, column) in columns {
    line = "{words} d {column.goods()}"
    in_full.push(line)
    if column != (Column {}) { without_zeros.push(line) }
  }

  expect report_of(in_full) == report_of(without_zeros)
}

test "the order of a receipt and a loss can change a wait, though the amounts are the same" {
  (receipt, loss) = ("receipt e3 tarp=20", "loss e3 tent=5")
  (fourth, fifth, hours) = each((receipt, loss, 18), (loss, receipt, 19))
  report = evening_report([
    "request Hilltop tent=5",
    "request Hilltop tent=10",
    "dispatch Hilltop tent=10 tent/tarp=20",
    fourth,
    fifth,
  ])

  tent = row_for(report, "tent")
  expect (tent.requested, tent.received, tent.traveling, tent.lost) == (15, 10, 5, 5)
  expect tent.hours_waited == hours
}
