// Compares the library with the model of a whole log: two sites, kits that overlap, substitutes,
// repeated ids, entries at the same time, late entries and entries that have to be refused.
import json
import random { Rng }
import ./refusal { Refused }
import ./log_model { BadEntry, LogModel, replay }
import ../relief { Balance, Entry, Report }
import ./samples { day, log_of, messages }
import ./setup { Setup }

// Tarps go as themselves, in a kit and for two other items, and tents have two substitutes.
const busy_setup = """
  \{
    "sites": ["north", "south"],
    "items": ["blanket", "soap", "tarp", "tent"],
    "kits": \{"hygiene": \{"soap": 2}, "family": \{"soap": 1, "tarp": 2}},
    "substitutes": [
      \{"item": "tarp", "quantity": 2, "for": "tent"},
      \{"item": "tarp", "quantity": 2, "for": "blanket", "replaces": 3},
      \{"item": "blanket", "quantity": 3, "for": "tent"}
    ],
    "escalations": [
      \{"after_hours": 48, "alert": "coordinator"},
      \{"after_hours": 24, "alert": "shelter lead", "sites": ["north"], "items": ["tarp", "tent"]}
    ],
    "routes": [\{"site": "north", "hours": 48, "alert": "transport officer"}]
  }
  """

const names: List<Text> = ["soap", "hygiene", "family", "tarp", "tent", "blanket"]
const substitutes: List<Text> = ["tent/tarp", "blanket/tarp", "tent/blanket"]

fn pick(edit rng: Rng, choices: [Text]) -> Text { choices[rng.below(choices.size)] }

fn some_goods(edit rng: Rng, choices: [Text], limit: Int) -> Text {
  var words = List<Text>()
  for _ in 0..=rng.below(3) { words.push("{pick(edit rng, choices)}={rng.below(limit)}") }
  words.join(" ")
}

// Now and then it's a day that has passed.
fn some_due(edit rng: Rng, date: Int) -> Text { "due={date - 1 + rng.below(7)}" }

fn optional_due(edit rng: Rng, date: Int) -> Text {
  if rng.below(3) == 0 { some_due(edit rng, date) } else { "" }
}

// Makes up the words that follow an entry's id and day.
fn some_event(edit rng: Rng, model: LogModel, date: Int) -> Text {
  site = if rng.below(4) == 0 { "south" } else { "north" }
  kind = pick(edit rng, [
    "request", "count", "count", "decision", "dispatch", "settle", "settle", "delay", "recovery",
    "diversion",
  ])
  if kind == "dispatch" {
    due = optional_due(edit rng, date)
    return "dispatch {site} {some_goods(edit rng, names + substitutes + substitutes, 8)} {due}"
  }

  if kind is "settle" | "delay" | "recovery" | "diversion" and not model.cargo.is_empty() {
    with_losses = model.cargo.filter(cargo => model.goods_lost(cargo) > 0)
    choices = if kind == "recovery" and not with_losses.is_empty() {
      with_losses
    } else {
      model.cargo
    }

    shipment = choices[choices.size - 1 - rng.below(min(choices.size, 8))].shipment
    if kind == "delay" { return "delay {shipment} {some_due(edit rng, date)}" }
    if kind == "diversion" {
      return "diversion {shipment} {pick(edit rng, ["north", "south"])} {optional_due(edit rng, date)}"
    }

    aboard = model.cargo.filter(cargo => cargo.shipment == shipment).map(cargo => cargo.item)
    goods = match rng.below(8) {
      0 | 1 => ""
      2 => some_goods(edit rng, names, 2)
      else => some_goods(edit rng, aboard, 5)
    }

    if kind == "recovery" { return "recovery {shipment} {goods}" }
    return "{pick(edit rng, ["receipt", "loss"])} {shipment} {goods}"
  }

  decision = pick(edit rng, ["approval", "decline", "withdrawal"])
  name = if kind is "request" | "count" { kind } else { decision }
  "{name} {site} {some_goods(edit rng, names, 5)}"
}

fn expect_losses_open_what_is_at_risk(setup: Setup, log: List<Entry>, report: Report, today: Int) {
  losses = report.shipments
    .filter(row => row.hours_overdue is not none)
    .map(row => "lose.{row.id} {today} loss {row.id}")
  after = relief.reconcile(setup, log + log_of(losses), day(today)) catch e { panic("{e}") }

  expect after.balances.map(row => (row.site, row.item, Int(row.open)))
    == report.balances.map(row => (row.site, row.item, row.open + row.at_risk))
}

fn without_risk(row: Balance) -> Text {
  json.encode(row).replace(`"at_risk":` + "{row.at_risk}", "")
}

fn expect_due_times_change_only_risk(setup: Setup, lines: [Text], today: Int) {
  undated: List<Text> =
    lines.filter(line => not line.contains(" delay ")).map(line => line.cut_text(" due=").0)
  plain = relief.reconcile(Setup { ..setup, routes: [] }, log_of(undated), day(today))
  dated = relief.reconcile(setup, log_of(lines), day(today))
  expect plain.balances.map(without_risk) == dated.balances.map(without_risk)
  expect plain.balances.all(row => row.at_risk == 0)
}

// Returns the model, or fails as it does.
fn expect_agreement(setup: Setup, lines: [Text], today: Int) -> LogModel fails BadEntry {
  log = log_of(lines)
  model = replay(setup, log, today) catch bad {
    _ = relief.reconcile(setup, log, day(today)) catch e {
      expect e is Refused(refused) and refused.entry == bad.id and match bad.fault {
        :id_reused => refused.reason is :id_reused
        :unknown_shipment => refused.reason is :unknown_shipment(_)
        :already_settled => refused.reason is :already_settled(_)
        :already_diverted => refused.reason is :already_diverted(_)
        :already_bound_for => refused.reason is :already_bound_for(_, _)
        :not_aboard => refused.reason is :not_aboard(_, _)
        :nothing_lost => refused.reason is :nothing_lost(_)
        :not_lost => refused.reason is :not_lost(_, _)
        :due_too_early => refused.reason is :due_too_early
      }

      fail bad
    }

    panic("the library accepted entry {bad.id} of {lines}")
  }

  report = relief.reconcile(setup, log, day(today)) catch e { panic("{e}, in {lines}") }
  expect report.later_entries == log.count(entry => entry.at > day(today))
  expect messages(report).sorted() == model.notices.sorted()
  expect report.balances.map(row => (row.site, row.item)).sorted()
    == model.accounts.keys().filter(key => not model.accounts[key].need.is_blank()).sorted()

  // As JSON, since `==` would ignore the order of the goods.
  expect json.encode(report.shipments) == json.encode(model.on_the_way(day(today)))
  expect_losses_open_what_is_at_risk(setup, log, report, today)

  for row in report.balances {
    need = model.accounts[(row.site, row.item)].need
    need.expect_amounts_and_dates(row)
    expect row.alert.has("coordinator") == need.has_waited(today, 2)
    expect row.alert.has("shelter lead")
      == (row.site == "north" and row.item is "tarp" | "tent" and need.has_waited(today, 1))
  }

  model
}

// Grows a log an entry at a time, and compares after each. An entry that spoils the log is taken
// out again. Returns the notices and the faults that came up.
fn compare_on_random_log(seed: u64, size: Int) -> List<Text> {
  setup = json.decode_strict<Setup>(busy_setup)
  var rng = random.new(seed), model = LogModel { setup }, today = 2
  var lines = List<Text>(), faults = List<Text>()
  for number in 0..size {
    if rng.below(3) == 0 { today += 1 }
    date = if rng.below(5) == 0 { today - rng.below(3) } else { today }
    var line = "e{number} {date} {some_event(edit rng, model, date)}"
    if not lines.is_empty() and rng.below(6) == 0 {
      earlier = pick(edit rng, lines)
      words = earlier.words().list()
      line = match rng.below(5) {
        0 | 1 => earlier
        2 | 3 => "{words[0]} {date} {words[2..].join(" ")}"
        else => "{words[0]} {date} {some_event(edit rng, model, date)}"
      }
    }

    model = expect_agreement(setup, lines + [line], today) catch bad {
      faults.push(bad.fault.name)
      continue
    }

    lines.push(line)
  }

  _ = expect_agreement(setup, lines, rng.below(today))
  expect_due_times_change_only_risk(setup, lines, today)
  model.notices + faults
}

test "the report agrees with the model of a whole log" (seed: u64) {
  _ = compare_on_random_log(seed, 26)
}

test "the report agrees with that model on long logs, which meet every notice and refusal" {
  var met = List<Text>()
  for seed in 0..40 { met.append(compare_on_random_log(u64(seed), 60)) }
  for words in [
    "counts once",
    "is a minimum",
    "may repeat",
    "were traveling",
    "had been declined",
    "to approve",
    "to decline",
    "to withdraw",
    "more than was open",
    "is rounded down",
    "changes nothing",
    "id_reused",
    "unknown_shipment",
    "already_settled",
    "already_diverted",
    "already_bound_for",
    "not_aboard",
    "nothing_lost",
    "not_lost",
    "due_too_early",
  ] {
    expect met.any(line => line.contains(words))
  }
}

// The logs above seldom settle a shipment that holds one item under several names.
test "the report agrees with that model when kits and loose goods travel together" (seed: u64) {
  setup = json.decode_strict<Setup>(busy_setup)
  overlapping: List<Text> = ["soap", "hygiene", "family", "tarp"]
  has_recoveries = each(false, true)
  var rng = random.new(seed), lines = List<Text>()
  for today in 0..3 {
    var sent = overlapping.map(name => "{name}={rng.below(5)}")
    rng.shuffle(edit sent)
    lines.push("r{today} {today} request north soap=9 hygiene=3 family=3 tarp=9")
    lines.push("d{today} {today} dispatch north {sent.join(" ")} tent/tarp={rng.below(4)}")
    for number in 0..3 {
      kind = pick(edit rng, ["receipt", "loss"])
      lines.push("s{today}.{number} {today} {kind} d{today} {some_goods(edit rng, overlapping, 4)}")
      _ = expect_agreement(setup, lines, today) catch _ { _ = lines.pop() }
    }

    if has_recoveries {
      for number, kind in ["loss", "recovery", "recovery", "receipt"] {
        goods = if kind == "recovery" { some_goods(edit rng, overlapping, 4) } else { "" }
        lines.push("t{today}.{number} {today} {kind} d{today} {goods}")
        _ = expect_agreement(setup, lines, today) catch _ { _ = lines.pop() }
      }
    }

    lines.push("c{today} {today} count north {some_goods(edit rng, overlapping, 2)}")
    _ = expect_agreement(setup, lines, today)
  }
}

// Nor do they often go back to a shipment that was diverted.
test "the report agrees with that model when mixed goods are diverted again and again" (seed: u64) {
  setup = json.decode_strict<Setup>(busy_setup)
  var rng = random.new(seed), shipments: List<Text> = ["d"]
  var lines: List<Text> = [
    "n 0 request north soap=9 hygiene=3 family=3 tent=5 blanket=9",
    "s 0 request south soap=3 hygiene=2 family=4 tent=3 blanket=5",
    "d 1 dispatch north soap=3 hygiene=2 family=2 tent/tarp=5 blanket/tarp=5 tent/blanket=7",
  ]

  for today in 2..18 {
    kind = pick(edit rng, ["receipt", "loss", "recovery", "diversion", "count"])
    site = pick(edit rng, ["north", "south"])
    target = if kind == "count" { site } else { pick(edit rng, shipments) }
    rest = if kind == "diversion" {
      site
    } else {
      some_goods(edit rng, ["soap", "hygiene", "family", "tarp", "blanket"], 3)
    }

    lines.push("e{today} {today} {kind} {target} {rest}")
    model = expect_agreement(setup, lines, today) catch _ {
      _ = lines.pop()
      continue
    }

    shipments = model.trips.keys()
  }
}

// Nor do they often ask for the same goods twice.
test "the report agrees with that model when requests are repeated under new ids" (seed: u64) {
  setup = json.decode_strict<Setup>(busy_setup)
  orders: List<Text> = ["family=1 tent=2", "tent=2 family=1", "soap=1", "tent=2", "tent=2 soap=0"]
  var rng = random.new(seed), lines = List<Text>(), today = 0
  for number in 0..30 {
    today += rng.below(2)
    site = if rng.below(4) == 0 { "south" } else { "north" }
    kind = pick(edit rng, [
      "request", "request", "request", "count", "approval", "decline", "withdrawal", "dispatch",
    ])
    words = "{kind} {site} {pick(edit rng, orders)}"
    lines.push("e{number} {today} {words}")

    later = today + rng.below(3)
    if kind == "dispatch" { lines.push("a{number} {later} receipt e{number}") }
    if kind == "request" and rng.below(4) == 0 { lines.push("e{number} {later} {words}") }
  }

  _ = expect_agreement(setup, lines, today)
}
