// Compares the library with the model of one need, on logs about one site's tents.
import random
import ../relief
import ./samples { day, log_of, sample_setup }
import ./need_model { NeedModel, Truck }

type Few = Int where 0 <= it <= 6

// `which` chooses among the shipments so far, and `goods` is cut down to what is aboard.
type Step =
  | request(Few)
  | count(Few)
  | approval(Few)
  | decline(Few)
  | withdrawal(Few)
  | dispatch(goods: Few, is_tarps: Bool)
  | receipt(which: Few, goods: Few)
  | loss(which: Few, goods: Few)

// Returns the entry's words.
fn settle(edit model: NeedModel, is_loss: Bool, which: Int, most: Int) -> Text? {
  if model.trucks.is_empty() { return none }
  truck = which % model.trucks.size
  goods = min(most, model.trucks[truck].goods_aboard())
  if goods == 0 { return none }

  model.settle(is_loss, truck, goods)
  item = if model.trucks[truck].batch == 2 { "tarp" } else { "tent" }
  "{if is_loss { "loss" } else { "receipt" }} truck{truck} {item}={goods}"
}

// Takes a step, and returns it as a line of the log, or none if it makes no sense now.
fn play(edit model: NeedModel, today: Int, step: Step) -> Text? {
  var id = "entry{today}"
  words = match step {
    :request(tents) => {
      model.request(today, tents)
      "request south tent={tents}"
    }
    :count(tents) => {
      model.count(today, tents)
      "count south tent={tents}"
    }
    :approval(tents) => {
      _ = model.approve(tents)
      "approval south tent={tents}"
    }
    :decline(tents) => {
      _ = model.decline(tents)
      "decline south tent={tents}"
    }
    :withdrawal(tents) => {
      _ = model.withdraw(tents)
      "withdrawal south tent={tents}"
    }
    :dispatch(goods, is_tarps) => {
      id = "truck{model.trucks.size}"
      _ = model.dispatch(Truck { batch: if is_tarps { 2 } else { 1 }, sent: goods })
      "dispatch south {if is_tarps { "tent/tarp" } else { "tent" }}={goods}"
    }
    :receipt(which, goods) => try settle(edit model, false, which, goods)
    :loss(which, goods) => try settle(edit model, true, which, goods)
  }

  "{id} {today} {words}"
}

fn expect_agreement(model: NeedModel, lines: [Text], today: Int) {
  // The library gets the log backward, as if every entry had come in late.
  log = log_of(lines).reversed()
  balances = relief.reconcile(sample_setup(), log, day(today)).balances
  if model.is_blank() {
    expect balances.is_empty()
    return
  }

  [row] = balances else panic("there's one site and one item")
  model.expect_amounts_and_dates(row)
  for (person, days) in [("coordinator", 2), ("director", 5)] {
    expect row.alert.has(person) == model.has_waited(today, days)
  }
}

test "the report agrees with the model after every step" (steps: List<Step>) {
  var model = NeedModel {}, lines = List<Text>()
  for today, step in steps {
    if play(edit model, today, step) is some(line) { lines.push(line) }
    expect_agreement(model, lines, today)
  }
}

// Generated logs are short, so these long ones reach states with many loads and dates at once.
test "the report agrees with the model on long, busy logs" {
  var rng = random.new(each(0..40)), model = NeedModel {}, lines = List<Text>()
  for today in 0..60 {
    which = rng.below(7)
    amount = rng.below(7)
    step: Step = match rng.below(11) {
      0 | 1 => :request(amount)
      2 => :count(amount)
      3 => :approval(amount)
      4 => :decline(amount)
      5 => :withdrawal(amount)
      6 => :dispatch(amount, which < 3)
      7 | 8 => :receipt(which, amount)
      else => :loss(which, amount)
    }

    if play(edit model, today, step) is some(line) { lines.push(line) }
    expect_agreement(model, lines, today)
  }
}

// Once a count has settled what is declined, there's nothing left for a repeat of it to change.
test "a site that keeps repeating its count changes nothing" (steps: List<Step>, total: Few) {
  var model = NeedModel {}, lines = List<Text>()
  for today, step in steps + [:count(total)] {
    if play(edit model, today, step) is some(line) { lines.push(line) }
  }

  for today in steps.size + 1..steps.size + 4 {
    lines.push("again{today} {today} count south tent={total}")
    expect_agreement(model, lines, today)
  }
}
