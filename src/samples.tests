// What the tests of several modules share.
import json
import ./entries { Delay, Dispatch, Diversion, Entry, Event, Settlement, SiteGoods }
import ./lots { Quantity }
import ../relief { Balance, Report }
import ./setup { Goods, Route, Setup }

pub const setup_json = """
  \{
    "sites": ["north", "south"],
    "items": ["blanket", "bucket", "soap", "tarp", "tent"],
    "kits": \{"hygiene": \{"soap": 5, "bucket": 1}, "family": \{"soap": 3}},
    "substitutes": [
      \{"item": "tarp", "quantity": 2, "for": "tent"},
      \{"item": "blanket", "for": "tent"},
      \{"item": "blanket", "for": "soap"},
      \{"item": "soap", "for": "bucket"}
    ],
    "escalations": [
      \{"after_hours": 48, "alert": "coordinator"},
      \{"after_hours": 120, "alert": "director"},
      \{"after_hours": 24, "alert": "shelter lead", "sites": ["north"], "items": ["tent"]}
    ]
  }
  """

pub fn sample_setup() -> Setup { json.decode_strict<Setup>(setup_json) }

// Day 1 is 1970-01-02.
pub fn day(number: Int) -> Moment { Moment.epoch() + 24h * number }

// Makes a log from short lines such as "d1 3 dispatch north soap=5 tent/tarp=4": an id, a day, a
// type, a site or a shipment, and the goods. Before a slash is the item that a substitute is for.
// A word such as "due=5" gives a due time. A diversion names its shipment and then its site.
pub fn log_of(lines: [Text]) -> List<Entry> { lines.map(line => entry_of(line, day)) }

// Reports on such lines, with the sample setup. By default, it's as of a day after them all.
pub fn report_of(lines: [Text], as_of: Moment = day(99)) -> Report {
  relief.reconcile(sample_setup(), log_of(lines), as_of)
}

pub fn hour(number: Int) -> Moment { Moment.epoch() + 1h * number }

// Reports at 20:00 on entries e1, e2 and so on, at 01:00, 02:00 and so on. So the lines begin with
// their type, and give due times in hours. Hilltop has a route, and Riverside has none.
pub fn evening_report(lines: [Text]) -> Report {
  setup = Setup {
    ..sample_setup(),
    sites: ["Hilltop", "Riverside"],
    escalations: [],
    routes: [Route { site: "Hilltop", hours: 10, alert: "transport officer" }],
  }

  log = List.filled_by(lines.size, at => entry_of("e{at + 1} {at + 1} {lines[at]}", hour))
  relief.reconcile(setup, log, hour(20))
}

// Hilltop signs for 6 of 10 tents.
pub fn after_short_delivery(lines: List<Text>) -> Report {
  start: List<Text> = ["request Hilltop tent=10", "dispatch Hilltop tent=10", "receipt e2 tent=6"]
  evening_report(start + lines)
}

pub fn row_for(report: Report, item: Str) -> Balance {
  report.balances.first_where(row => row.item == item) else panic("the item has a balance")
}

// How much of an item is open there, and since when.
pub fn open_in_north(report: Report, item: Str) -> (Int, Moment?) {
  row = report.balances.first_where(row => row.site == "north" and row.item == item)
    else panic("the item has a balance")
  (row.open, row.open_since)
}

pub fn messages(report: Report) -> List<Text> {
  report.notices.map(notice => "{notice.entry}: {notice.message}")
}

pub fn goods_left(report: Report) -> List<Text> {
  report.shipments.map(row => "{row.id} {json.encode(row.goods)}")
}

fn entry_of(line: Str, time: fn(Int) -> Moment) -> Entry {
  words = line.words().list()
  var goods = Map<Text, Quantity>(), in_place_of = Map<Text, Goods>()
  var due: Moment? = none
  first_pair = if words[2] == "diversion" { 5 } else { 4 }
  for word in words[first_pair..] {
    (name, some(digits)) = word.cut('=') else panic("goods need a quantity")
    quantity = digits.to_int() else panic("a quantity is a number")
    match name.cut('/') {
      (wanted, some(item)) => {
        var sent = Map<Text, Quantity>()
        if in_place_of.get(wanted) is some(earlier) { sent = earlier }
        sent[item] = quantity
        in_place_of[wanted] = sent
      }
      ("due", none) => due = time(quantity)
      else => goods[name] = quantity
    }
  }

  target = words[3]
  event: Event = match words[2] {
    "request" => :request(SiteGoods { site: target, goods })
    "count" => :count(SiteGoods { site: target, goods })
    "approval" => :approval(SiteGoods { site: target, goods })
    "decline" => :decline(SiteGoods { site: target, goods })
    "withdrawal" => :withdrawal(SiteGoods { site: target, goods })
    "dispatch" => :dispatch(Dispatch { site: target, goods: Goods.of(goods), in_place_of, due })
    "receipt" => :receipt(Settlement { shipment: target, goods: Goods.of(goods) })
    "loss" => :loss(Settlement { shipment: target, goods: Goods.of(goods) })
    "recovery" => :recovery(Settlement { shipment: target, goods: Goods.of(goods) })
    "delay" => :delay(Delay { shipment: target, due: due else panic("a delay has a due time") })
    "diversion" => :diversion(Diversion { shipment: target, site: words[4], due })
    else => panic("there's no such type of entry")
  }

  Entry.new(words[0], time(words[1].to_int() else panic("a time is a number")), event)
}
