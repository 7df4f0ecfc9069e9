// A slow model of a whole log, written from README.md and NOTES.md. It reads the library's setup
// and entries, and calls none of its code. log_model_agreement.tests compares the two.
import ./entries { Delay, Dispatch, Diversion, Entry, Settlement, SiteGoods }
import ./lots { Quantity }
import ./samples { day, goods_left }
import ./setup { Goods, Setup }
import ./tracking { ShipmentStatus }
import ./need_model { NeedModel, Truck }

pub data ModelAccount { need: NeedModel = NeedModel {}, asked_as: Map<Text, Int> = Map() }

// The goods of one item that a shipment carries for one need, and that need's truck for them.
pub data Cargo { shipment: Text, site: Text, item: Text, wanted: Text, truck: Int }

pub data Trip { site: Text, dispatched: Moment, due: Moment?, is_diverted: Bool = false }

pub data LogModel {
  setup: Setup,
  accounts: Map<(Text, Text), ModelAccount> = Map(),
  trips: Map<Text, Trip> = Map(),
  cargo: List<Cargo> = [],
  // By shipment and item, the name in the dispatch's `goods` of each unit that is still aboard.
  labels: Map<(Text, Text), List<Text>> = Map(),
  lost_labels: Map<(Text, Text), List<Text>> = Map(),
  accepted: List<Entry> = [],
  notices: List<Text> = [],
}

pub type Fault =
  | id_reused
  | unknown_shipment
  | already_settled
  | already_diverted
  | already_bound_for
  | not_aboard
  | nothing_lost
  | not_lost
  | due_too_early

pub data BadEntry { id: Text, fault: Fault }

// Every entry has to be at the start of a day, and to use only the setup's names.
pub fn replay(setup: Setup, log: [Entry], last_day: Int) -> LogModel fails BadEntry {
  var model = LogModel { setup }
  for site in setup.sites {
    for item in setup.items { model.accounts[(site, item)] = ModelAccount {} }
  }

  for today in 0..=last_day {
    for entry in log.filter(entry => entry.at == day(today)) {
      model.play(entry, today) catch fault { fail BadEntry { id: entry.id, fault } }
    }
  }

  model
}

fn LogModel.play(edit self, entry: Entry, today: Int) fails Fault {
  event = entry.event.value
  if @accepted.first_where(earlier => earlier.id == entry.id) is some(first) {
    if event != first.event.value { fail :id_reused }
    if entry.at != first.at and event is not :request(_) | :count(_) { fail :id_reused }
    return @notices.push("{entry.id}: was logged again, and counts once")
  }

  if event is :request(asked) { @point_out_repeat(entry, asked) }
  @accepted.push(entry)
  match event {
    :request(asked) => @ask(entry.id, asked, today, false)
    :count(counted) => @ask(entry.id, counted, today, true)
    :approval(about) => @decide(entry.id, about, "approve")
    :decline(about) => @decide(entry.id, about, "decline")
    :withdrawal(about) => @decide(entry.id, about, "withdraw")
    :dispatch(dispatch) => {
      @schedule(entry, dispatch.site, dispatch.due)
      @dispatch(entry.id, dispatch)
    }
    :delay(delay) => @delay(entry, delay)
    :receipt(settlement) => @settle(settlement, false)
    :loss(settlement) => @settle(settlement, true)
    :recovery(settlement) => @recover(entry.id, settlement)
    :diversion(diversion) => @divert(entry, diversion)
  }

  for _, edit account in @accounts {
    for _, edit asked in account.asked_as { asked = min(asked, account.need.outstanding()) }
  }
}

// How many of `item` there are in one of `name`.
fn per_name(setup: Setup, name: Text, item: Text) -> Int {
  if name == item { 1 } else { setup.kits.get(name)?.get(item) else 0 }
}

// Each item that the goods name, with its quantity.
fn items_in(setup: Setup, goods: Goods) -> List<(Text, Int)> {
  var found = List<(Text, Int)>()
  for item in setup.items {
    if goods.keys().any(name => per_name(setup, name, item) > 0) {
      found.push((item, goods.keys().sum(name => goods[name] * per_name(setup, name, item))))
    }
  }

  found
}

fn LogModel.point_out_repeat(edit self, entry: Entry, asked: SiteGoods) {
  latest = @accepted.last_where(earlier => earlier.event == entry.event) else return
  is_waiting = items_in(@setup, asked.goods).any(((item, units)) => {
    units > 0 and @accounts[(asked.site, item)].need.lacks_unit_from(latest.at)
  })

  if is_waiting {
    @notices.push("{entry.id}: may repeat {latest.id}, but counts as an added need")
  }
}

fn LogModel.ask(edit self, id: Str, about: SiteGoods, today: Int, is_count: Bool) {
  for (item, units) in items_in(@setup, about.goods) {
    edit account = @accounts[(about.site, item)]
    if is_count {
      left_out = account.asked_as.filter((name, asked) => asked > 0 and not about.goods.has(name))
      before = account.need
      account.need.count(today, units, left_out.values().sum())
      for name, _ in left_out {
        @notices.push("{id}: leaves out the request for {name}, so {units} {item} is a minimum")
      }

      if account.need.lacking() < before.lacking() and before.traveling() > 0 {
        @notices.push(
          "{id}: lowers {item} by {before.lacking() - account.need.lacking()} "
            + "while {before.traveling()} were traveling; check that none had arrived"
        )
      }

      account.asked_as = left_out
    } else {
      account.need.request(today, units)
    }

    for name, quantity in about.goods {
      account.asked_as.get_or_insert(name, 0) += quantity * per_name(@setup, name, item)
    }
  }
}

fn LogModel.decide(edit self, id: Str, about: SiteGoods, verb: Str) {
  for (item, units) in items_in(@setup, about.goods) {
    edit account = @accounts[(about.site, item)]
    var beyond_shares = 0
    for kit, contents in @setup.kits {
      listed = (about.goods.get(kit) else 0) * (contents.get(item) else 0)
      beyond_shares += max(listed - (account.asked_as.get(kit) else 0), 0)
    }

    undecided = account.need.undecided()
    matched = match verb {
      "approve" => account.need.approve(units)
      "decline" => account.need.decline(units - beyond_shares)
      else => account.need.withdraw(units - beyond_shares)
    }

    if verb == "withdraw" {
      for name, edit asked in account.asked_as {
        asked = max(asked - (about.goods.get(name) else 0) * per_name(@setup, name, item), 0)
      }
    }

    if verb == "approve" and matched > undecided {
      @notices.push("{id}: approves {matched - undecided} {item} that had been declined")
    }

    if matched < units {
      @notices.push("{id}: {about.site} had only {matched} of {units} {item} to {verb}")
    }
  }
}

fn LogModel.schedule(edit self, entry: Entry, site: Text, stated: Moment?) fails Fault {
  var due = stated
  if due is some(given) and given < entry.at { fail :due_too_early }
  for route in @setup.routes {
    if due is none and route.site == site { due = entry.at + 1h * route.hours }
  }

  @trips[entry.id] = Trip { site, dispatched: entry.at, due }
}

fn LogModel.delay(edit self, entry: Entry, delay: Delay) fails Fault {
  id = delay.shipment
  if not @trips.has(id) { fail :unknown_shipment }
  if delay.due < entry.at { fail :due_too_early }
  if @goods_left(id).is_empty() {
    @notices.push("{entry.id}: changes nothing, since nothing of {id} is still on the way")
  } else {
    @trips[id].due = delay.due
  }
}

fn LogModel.dispatch(edit self, id: Str, dispatch: Dispatch) {
  var loads = List<(Text, Text, Truck)>()
  if dispatch.goods is some(goods) {
    for (item, sent) in items_in(@setup, goods) {
      loads.push((item, item, Truck { sent }))
      @labels[(id, item)] =
        goods.keys().flat_map(name => List.filled(goods[name] * per_name(@setup, name, item), name))
    }
  }

  for wanted, goods in dispatch.in_place_of {
    for item, sent in goods {
      rate = @setup.substitutes.first_where(rate => rate.item == item and rate.wanted == wanted)
        else panic("the log has only accepted substitutes")
      loads.push((item, wanted, Truck { batch: rate.quantity, worth: rate.replaces, sent }))
    }
  }

  @send(id, dispatch.site, loads)
}

fn LogModel.divert(edit self, entry: Entry, diversion: Diversion) fails Fault {
  id = diversion.shipment
  if not @trips.has(id) { fail :unknown_shipment }
  if @goods_left(id).is_empty() { fail @why_empty(id) }
  if @trips[id].site == diversion.site { fail :already_bound_for }
  @schedule(entry, diversion.site, diversion.due)
  @trips[id].is_diverted = true

  var loads = List<(Text, Text, Truck)>()
  for cargo in @cargo.filter(cargo => cargo.shipment == id and @goods_aboard(cargo) > 0) {
    Cargo { site, item, wanted, truck, .. } = cargo
    loads.push((item, wanted, @accounts[(site, wanted)].need.divert(truck)))
    if item == wanted {
      @labels[(entry.id, item)] = replace(edit @labels[(id, item)], [])
    }
  }

  @send(entry.id, diversion.site, loads)
}

fn LogModel.why_empty(self, id: Text) -> Fault {
  if @trips[id].is_diverted { :already_diverted } else { :already_settled }
}

// Each load is an item, the item that it's for, and its truck.
fn LogModel.send(edit self, id: Str, site: Text, loads: [(Text, Text, Truck)]) {
  for (item, wanted, truck) in loads {
    edit need = @accounts[(site, wanted)].need
    @cargo.push(Cargo { shipment: id, site, item, wanted, truck: need.trucks.size })
    spare = need.dispatch(truck)
    whole = truck.sent * truck.worth / truck.batch
    if whole * truck.batch != truck.sent * truck.worth {
      @notices.push(
        "{id}: {truck.sent} {item} in place of {wanted} is rounded down to {whole} {wanted}"
      )
    }

    if spare > 0 {
      @notices.push("{id}: sent {spare} {wanted} more than was open at {site}")
    }
  }
}

pub fn LogModel.goods_aboard(self, cargo: Cargo) -> Int {
  @accounts[(cargo.site, cargo.wanted)].need.trucks[cargo.truck].goods_aboard()
}

fn LogModel.goods_left(self, id: Text) -> Map<Text, Quantity> {
  var goods = Map<Text, Quantity>()
  for item in @setup.items.sorted() {
    left = @cargo
      .filter(cargo => cargo.shipment == id and cargo.item == item)
      .sum(cargo => @goods_aboard(cargo))
    if left > 0 { goods[item] = left }
  }

  goods
}

pub fn LogModel.on_the_way(self, now: Moment) -> List<ShipmentStatus> {
  var rows = List<ShipmentStatus>()
  for id, Trip { site, dispatched, due, .. } in @trips {
    goods = @goods_left(id)
    if goods.is_empty() { continue }

    var row = ShipmentStatus { id, site, dispatched, due, hours_overdue: none, goods, alert: [] }
    var place = rows.size
    if due is some(time) {
      place = rows.count(earlier => earlier.due is some(other) and other <= time)
      if time < now {
        row.hours_overdue = (now.seconds() - time.seconds()) / 3600
        for route in @setup.routes {
          if route.site == site { row.alert.push(route.alert) }
        }
      }
    }

    rows.insert(place, row)
  }

  rows
}

fn LogModel.settle(edit self, settlement: Settlement, is_loss: Bool) fails Fault {
  aboard = @cargo.filter(cargo => cargo.shipment == settlement.shipment)
  if aboard.is_empty() { fail :unknown_shipment }
  if aboard.all(cargo => @goods_aboard(cargo) == 0) {
    if settlement.goods?.values().sum() == 0 { return }
    fail @why_empty(settlement.shipment)
  }

  goods = settlement.goods else {
    for cargo in aboard { @unload(cargo, is_loss, @goods_aboard(cargo), none) }
    return
  }

  var shares = List.filled(aboard.size, 0)
  for (item, quantity) in items_in(@setup, goods) {
    var left = quantity
    for step in 0..aboard.size {
      at = if is_loss { aboard.size - 1 - step } else { step }
      if aboard[at].item != item { continue }
      shares[at] = min(left, @goods_aboard(aboard[at]))
      left -= shares[at]
    }

    if left > 0 { fail :not_aboard }
  }

  for at, cargo in aboard { @unload(cargo, is_loss, shares[at], goods) }
}

fn LogModel.unload(edit self, cargo: Cargo, is_loss: Bool, goods: Int, listed: Goods?) {
  edit account = @accounts[(cargo.site, cargo.wanted)]
  account.need.settle(is_loss, cargo.truck, goods)
  item = cargo.item
  if item != cargo.wanted { return }

  taken = take_labels(@setup, edit @labels[(cargo.shipment, item)], item, goods, listed)
  if is_loss {
    @lost_labels.get_or_insert((cargo.shipment, item), []).extend(taken)
  }

  for name, edit asked in account.asked_as {
    if not is_loss and name != item { asked = max(asked - taken.count(label => label == name), 0) }
  }
}

pub fn LogModel.goods_lost(self, cargo: Cargo) -> Int {
  @accounts[(cargo.site, cargo.wanted)].need.trucks[cargo.truck].lost
}

fn LogModel.recover(edit self, id: Str, recovery: Settlement) fails Fault {
  sent = @cargo.filter(cargo => cargo.shipment == recovery.shipment)
  if sent.is_empty() { fail :unknown_shipment }
  if recovery.goods?.values().sum() == 0 { return }
  if sent.all(cargo => @goods_lost(cargo) == 0) { fail :nothing_lost }

  var to_find = Map<Text, Int>()
  if recovery.goods is some(goods) {
    to_find = Map.of_pairs(items_in(@setup, goods))
  } else {
    for cargo in sent { to_find.get_or_insert(cargo.item, 0) += @goods_lost(cargo) }
  }

  for cargo in sent {
    Cargo { shipment, site, item, wanted, truck } = cargo
    found = min(to_find.get(item) else 0, @goods_lost(cargo))
    if found == 0 { continue }

    to_find[item] -= found
    spare = @accounts[(site, wanted)].need.recover(truck, found)
    if spare > 0 {
      @notices.push("{id}: sent {spare} {wanted} more than was open at {site}")
    }

    if item == wanted {
      key = (shipment, item)
      @labels[key].append(take_labels(@setup, edit @lost_labels[key], item, found, recovery.goods))
    }
  }

  if to_find.values().sum() > 0 { fail :not_lost }
}

fn take_labels(
  setup: Setup,
  edit labels: List<Text>,
  item: Text,
  goods: Int,
  listed: Goods?,
) -> List<Text> {
  var taken = List<Text>()
  for _ in 0..goods {
    listed_kits = labels.filter(name => {
      most = (listed?.get(name) else 0) * per_name(setup, name, item)
      name != item and taken.count(other => other == name) < most
    })

    label: Text = listed_kits.min() else if labels.has(item) { item } else { labels.sorted()[0] }
    _ = labels.remove(labels.find(label) else panic("it's one of them"))
    taken.push(label)
  }

  taken
}
