// A waybill says how much of a shipment was received and how much was lost, and either may be 0.
import ../relief { Report }
import ./samples { day, log_of, sample_setup }

type Few = Int where 0 <= it <= 3

data Column { kits: Few = 0, soap: Few = 0, tarps: Few = 0 }

fn Column.goods(self) -> Text { "hygiene={@kits} soap={@soap} tarp={@tarps}" }

fn report_of(lines: [Text]) -> Report {
  relief.reconcile(sample_setup(), log_of(lines.map(line => line[..])), day(9))
}

test "a true waybill is accepted in either order, and a column of zeros changes nothing" (
  any_received: Column,
  any_lost: Column,
) {
  received = each(any_received, Column {})
  lost = each(any_lost, Column {})
  var columns = [("a 3 receipt", received), ("l 3 loss", lost)]
  if each(false, true) { columns.reverse() }

  var in_full: List<Text> = [
    "r 1 request north hygiene=3 soap=3 tent=2",
    "d 2 dispatch north hygiene={received.kits + lost.kits} soap={received.soap + lost.soap}"
      + " tent/tarp={received.tarps + lost.tarps}",
  ]

  var without_zeros = copy in_full
  for (words, column) in columns {
    line = "{words} d {column.goods()}"
    in_full.push(line)
    if column != (Column {}) { without_zeros.push(line) }
  }

  expect report_of(in_full) == report_of(without_zeros)
}
