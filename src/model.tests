// Compares the library with a slow model that follows each tent of one site by itself. The model
// calls none of the library's code.
import random
import ./relief
import ./samples { day, log_of, sample_setup }

type Few = Int where 0 <= it <= 6

// `which` chooses among the shipments so far, and `goods` is cut down to what is aboard.
type Step =
  | request(Few)
  | count(Few)
  | approval(Few)
  | decline(Few)
  | withdrawal(Few)
  | dispatch(goods: Few, is_tarps: Bool)
  | receipt(which: Few, goods: Few)
  | loss(which: Few, goods: Few)

// A declined tent may still be restated, and a dropped one may not.
type State = aboard(Int) | approved | undecided | declined | dropped | received | withdrawn

data Tent { day: Int, state: State }
data Truck { goods_per_tent: Int, sent: Int, arrived: Int = 0, lost: Int = 0 }
data Model { tents: List<Tent> = [], trucks: List<Truck> = [], surplus: Int = 0, lost: Int = 0 }

fn Truck.tents(self) -> Int {
  (@sent - @lost) / @goods_per_tent - @arrived / @goods_per_tent
}

fn is_lacking(state: State) -> Bool { state is :aboard(_) | :approved | :undecided }
fn is_open(state: State) -> Bool { state is :approved | :undecided }

fn seniority(tent: Tent) -> (Int, Int) {
  (
    tent.day,
    match tent.state {
      :aboard(truck) => truck
      :approved => 1000
      else => 1001
    },
  )
}

fn Model.number(self, is_chosen: fn(State) -> Bool) -> Int {
  @tents.count(tent => is_chosen(tent.state))
}

fn Model.first_day(self, is_chosen: fn(State) -> Bool) -> Moment? {
  @tents.filter(tent => is_chosen(tent.state)).map(tent => day(tent.day)).min()
}

fn Model.spare(self, truck: Int) -> Int {
  @trucks[truck].tents() - @number(state => state == :aboard(truck))
}

type End = oldest | newest

// Changes one tent, and returns false if there's none to change.
fn Model.change(edit self, end: End, to: State, is_chosen: fn(State) -> Bool) -> Bool {
  var chosen = List<Int>()
  for at, tent in @tents {
    if is_chosen(tent.state) { chosen.push(at) }
  }

  chosen.sort_by(at => seniority(@tents[at]))
  at = (if end is :oldest { chosen.first() } else { chosen.last() }) else return false
  @tents[at].state = to
  true
}

fn Model.close(edit self, end: End, to: State) -> Bool {
  if @change(end, to, is_lacking) { return true }
  _ = @change(:newest, :dropped, state => state is :declined)
  false
}

fn Model.count(edit self, today: Int, total: Int) {
  while @number(is_lacking) > total { _ = @close(:newest, :withdrawn) }
  while @number(is_lacking) < total {
    if not @change(:oldest, :undecided, state => state is :declined) {
      @tents.push(Tent { day: today, state: :undecided })
    }
  }

  while @change(:newest, :dropped, state => state is :declined) {}
}

// Returns the entry's words.
fn Model.settle(edit self, is_loss: Bool, which: Int, most: Int) -> Text? {
  if @trucks.is_empty() { return none }
  truck = which % @trucks.size
  before = @trucks[truck]
  goods = min(most, before.sent - before.arrived - before.lost)
  if goods == 0 { return none }

  if is_loss { @trucks[truck].lost += goods } else { @trucks[truck].arrived += goods }
  for _ in 0..before.tents() - @trucks[truck].tents() {
    if is_loss {
      @lost += 1
      if @spare(truck) < 0 {
        _ = @change(:newest, :approved, state => state == :aboard(truck))
      }
    } else if not @change(:oldest, :received, state => state == :aboard(truck)) {
      if not @close(:oldest, :received) { @surplus += 1 }
    }
  }

  item = if before.goods_per_tent == 2 { "tarp" } else { "tent" }
  "{if is_loss { "loss" } else { "receipt" }} truck{truck} {item}={goods}"
}

// Takes a step, and returns it as a line of the log, or none if it makes no sense now.
fn Model.play(edit self, today: Int, step: Step) -> Text? {
  var id = "entry{today}"
  words = match step {
    :request(tents) => {
      for _ in 0..tents { @tents.push(Tent { day: today, state: :undecided }) }
      "request south tent={tents}"
    }
    :count(tents) => {
      @count(today, tents)
      "count south tent={tents}"
    }
    :approval(tents) => {
      for _ in 0..tents {
        _ = @change(:oldest, :approved, state => state is :undecided)
      }

      "approval south tent={tents}"
    }
    :decline(tents) => {
      for _ in 0..tents {
        _ = @change(:newest, :declined, state => state is :undecided)
          or @change(:newest, :declined, state => state is :approved)
      }

      "decline south tent={tents}"
    }
    :withdrawal(tents) => {
      for _ in 0..tents { _ = @close(:newest, :withdrawn) }
      "withdrawal south tent={tents}"
    }
    :dispatch(goods, is_tarps) => {
      id = "truck{@trucks.size}"
      @trucks.push(Truck { goods_per_tent: if is_tarps { 2 } else { 1 }, sent: goods })
      "dispatch south {if is_tarps { "tent/tarp" } else { "tent" }}={goods}"
    }
    :receipt(which, goods) => try @settle(false, which, goods)
    :loss(which, goods) => try @settle(true, which, goods)
  }

  for truck in 0..@trucks.size {
    for _ in 0..@spare(truck) {
      _ = @change(:oldest, :aboard(truck), state => state is :approved)
        or @change(:oldest, :aboard(truck), state => state is :undecided)
    }
  }

  "{id} {today} {words}"
}

fn expect_agreement(model: Model, lines: [Text], today: Int) {
  // The library gets the log backward, as if every entry had come in late.
  log = log_of(lines.map(line => line[..])).reversed()
  balances = relief.reconcile(sample_setup(), log, day(today)).balances
  if model.tents.is_empty() and model.trucks.all(truck => truck.sent < truck.goods_per_tent) {
    expect balances.is_empty()
    return
  }

  [row] = balances else panic("there's one site and one item")
  expect row.requested == model.tents.size
  expect row.received == model.number(state => state is :received)
  expect row.traveling == model.number(state => state is :aboard(_))
  expect row.declined == model.number(state => state is :declined | :dropped)
  expect row.withdrawn == model.number(state => state is :withdrawn)
  expect row.open == model.number(is_open)
  expect row.to_send == model.number(state => state is :approved)
  expect row.traveling + row.spare_traveling == model.trucks.sum(truck => truck.tents())
  expect (row.lost, row.surplus_received) == (model.lost, model.surplus)
  expect row.waiting_since == model.first_day(is_lacking)
  expect row.open_since == model.first_day(is_open)

  for (person, days) in [("coordinator", 2), ("director", 5)] {
    expect row.alert.has(person)
      == model.tents.any(tent => is_lacking(tent.state) and today - tent.day >= days)
  }
}

test "the report agrees with the model after every step" (steps: List<Step>) {
  var model = Model {}, lines = List<Text>()
  for today, step in steps {
    if model.play(today, step) is some(line) { lines.push(line) }
    expect_agreement(model, lines, today)
  }
}

// Generated logs are short, so these long ones reach states with many loads and dates at once.
test "the report agrees with the model on long, busy logs" {
  var rng = random.new(each(0..40)), model = Model {}, lines = List<Text>()
  for today in 0..60 {
    which = rng.below(7)
    amount = rng.below(7)
    step: Step = match rng.below(11) {
      0 | 1 => :request(amount)
      2 => :count(amount)
      3 => :approval(amount)
      4 => :decline(amount)
      5 => :withdrawal(amount)
      6 => :dispatch(amount, which < 3)
      7 | 8 => :receipt(which, amount)
      else => :loss(which, amount)
    }

    if model.play(today, step) is some(line) { lines.push(line) }
    expect_agreement(model, lines, today)
  }
}

// Once a count has settled what is declined, there's nothing left for a repeat of it to change.
test "a site that keeps repeating its count changes nothing" (steps: List<Step>, total: Few) {
  var model = Model {}, lines = List<Text>()
  for today, step in steps + [:count(total)] {
    if model.play(today, step) is some(line) { lines.push(line) }
  }

  for today in steps.size + 1..steps.size + 4 {
    lines.push("again{today} {today} count south tent={total}")
    expect_agreement(model, lines, today)
  }
}
