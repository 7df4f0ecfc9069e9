// Lays a report out for a person to read.
import printf
import time
import unicode { Align }
import ./balance { Balance }
import ../relief { Report }
import ./tracking { ShipmentStatus }

pub fn render(report: Report) -> Text {
  var text = "As of {time.Timestamp.of(report.as_of)}\n"
  if report.later_entries > 0 {
    text += "Left out: {report.later_entries.with_noun("entry", "entries")} dated later\n"
  }

  lacking = report.balances.filter(row => row.lacking() > 0)
  text += if lacking.is_empty() { "\nNo site lacks anything.\n" } else { shortages(lacking) }
  text += bullets("Alerts", alerts(lacking, report.shipments))
  text += bullets("Notices", report.notices.map(notice => "{notice.entry}: {notice.message}"))
  if not report.shipments.is_empty() { text += on_the_way(report.shipments) }
  if not report.balances.is_empty() { text += accounts(report.balances) }
  text
}

fn shortages(lacking: [Balance]) -> Text {
  rows = lacking.map(row => {
    amounts = [row.lacking(), row.traveling, row.at_risk, row.to_send, row.open - row.to_send]
    cells(row, amounts) + [wait(row)]
  })

  section(
    "Still lacking",
    ["lacks", "traveling", "at risk", "to send", "to decide", "waited"],
    rows,
  )
}

fn on_the_way(shipments: [ShipmentStatus]) -> Text {
  var rows: List<List<Text>> = [["id", "site", "due", "overdue", "goods"]]
  for row in shipments {
    rows.push([
      row.id,
      row.site,
      row.due.map(due => "{time.Timestamp.of(due)}") else "-",
      row.hours_overdue.map(days_and_hours) else "-",
      row.goods.map((item, quantity) => "{quantity} {item}").join(", "),
    ])
  }

  "\nOn the way\n" + unicode.format_table(rows, [:left, :left, :left, :right, :left])
}

fn accounts(balances: [Balance]) -> Text {
  rows = balances.sorted_by(row => (row.site[..], row.item[..])).map(row => {
    cells(row, [
      row.requested,
      row.received,
      row.traveling,
      row.declined,
      row.withdrawn,
      row.open,
      row.lost,
      row.spare_traveling,
      row.surplus_received,
    ])
  })

  section(
    "Accounts",
    [
      "requested", "received", "traveling", "declined", "withdrawn", "open", "(lost)", "(spare)",
      "(surplus)",
    ],
    rows,
  )
}

// Each person's alerts are together, with the longest wait first and shipments last.
fn alerts(lacking: [Balance], shipments: [ShipmentStatus]) -> List<Text> {
  var lines = Map<Text, List<Text>>()
  for row in lacking {
    for person in row.alert {
      lines.get_or_insert(person, [])
        .push("{person}: {row.site} has waited {wait(row)} for {row.item}")
    }
  }

  for row in shipments {
    hours = row.hours_overdue else continue
    for person in row.alert {
      lines.get_or_insert(person, [])
        .push("{person}: {row.id} to {row.site} is {days_and_hours(hours)} overdue")
    }
  }

  lines.values().flat_map(theirs => theirs)
}

fn wait(row: Balance) -> Text {
  days_and_hours(row.hours_waited else panic("a site that lacks something is waiting"))
}

fn days_and_hours(hours: Int) -> Text {
  if hours < 24 { "{hours}h" } else { "{hours / 24}d {hours % 24}h" }
}

fn cells(row: Balance, amounts: [Int]) -> List<Text> {
  names: List<Text> = [row.site, row.item]
  names + amounts.map(amount => "{amount}")
}

// A table whose first two columns are the site and the item.
fn section(title: Str, headings: List<Text>, rows: List<List<Text>>) -> Text {
  header: List<Text> = ["site", "item"] + headings
  alignments = List.filled_by(header.size, at => if at < 2 { Align.left } else { Align.right })
  "\n{title}\n" + unicode.format_table([header] + rows, alignments)
}

fn bullets(title: Str, lines: [Text]) -> Text {
  if lines.is_empty() { return "" }
  "\n{title}\n" + lines.map(line => "- {printf.replace_control_chars(line)}\n").join("")
}
