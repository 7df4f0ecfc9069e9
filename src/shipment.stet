// A shipment: when it's due, what is left of it, and which of its parts an entry's goods come from.
import ./amount { Amount }
import ./lots { Load, Quantity, end_of_time }
import ./parts {
  Outcome, Part, Settled, is_undiverted, kit_units_in, lost_from_kit, lost_in, lost_units_in,
  packed_in, units_in, units_to_come_in,
}
import ./refusal { Reason }
import ./setup { Catalog, Goods, Problem }

pub data Shipment { site: Text, dispatched_at: Moment, due_at: Moment?, parts: List<Part> }

pub spec fn is_due_time(
  due: Moment?,
  catalog: Catalog,
  left_at: Moment,
  site: Text,
  given: Moment?,
) -> Bool {
  if given is none and catalog.routes.get(site) is some(route) {
    due is some(time)
      and time.micros() == min(left_at.micros() + route.hours * 60 * 60 * 1_000_000, end_of_time)
  } else {
    due == given
  }
}

// A new shipment is due when its entry says, or else by its site's route, if it has one.
pub fn due_time(catalog: Catalog, left_at: Moment, site: Text, given: Moment?) -> Moment? {
  claim fails == (given is some(time) and time < left_at)
  claim if succeeds { is_due_time(result, catalog, left_at, site, given) }

  due = given else return catalog.routes.get(site).map(route => left_at + 1h * route.hours)
  check_due(left_at, due)
  due
}

pub fn check_due(at: Moment, due: Moment) {
  if due < at { fail Reason.due_too_early }
}

// The goods of one item that are still on their way.
pub spec fn Shipment.aboard(self, item: Text) -> Int {
  @parts.sum(part => if part.rate.item == item { part.aboard() } else { 0 })
}

// Those that were lost, and haven't been recovered.
pub spec fn Shipment.lost(self, item: Text) -> Int {
  claim result >= 0

  @parts.sum(part => if part.rate.item == item { part.lost } else { 0 })
}

pub spec fn Shipment.available(self, outcome: Outcome, item: Text) -> Int {
  if outcome is :recovered { @lost(item) } else { @aboard(item) }
}

// Since `before`, just so many goods of one item have had this outcome, and none have had another.
pub spec fn Shipment.has_moved_goods(
  self,
  before: Shipment,
  outcome: Outcome,
  item: Text,
  goods: Int,
) -> Bool {
  @aboard(item) == before.aboard(item) + outcome.change_on_the_way(goods)
    and @lost(item) == before.lost(item) + outcome.change_lost(goods)
}

pub proof fn nothing_is_to_come_once_empty(sent: Shipment) {
  require every item: Text { sent.aboard(item) == 0 }
  claim every wanted: Text { units_to_come_in(sent.parts, wanted, none) == 0 }

  prove every part in sent.parts { part.aboard() <= sent.aboard(part.rate.item) }
}

pub spec fn Shipment.has_same_trip(self, before: Shipment) -> Bool {
  @site == before.site and @dispatched_at == before.dispatched_at and @due_at == before.due_at
}

// Since `before`, just the units that are in `settled` have had this outcome.
pub spec fn Shipment.has_moved_units(
  self,
  before: Shipment,
  outcome: Outcome,
  settled: [Settled],
) -> Bool {
  @has_same_trip(before)
    and @parts.size == before.parts.size
    and (every at, part in @parts { part.load == before.parts[at].load })
    and (outcome is :diverted
      or every at, part in @parts { part.diverted == before.parts[at].diverted })
    and (every wanted: Text {
      lost_in(@parts, wanted)
        == lost_in(before.parts, wanted) + outcome.change_lost(lost_units_in(settled, wanted))
    })
    and (if outcome is :lost | :recovered and is_undiverted(before.parts) {
      every wanted: Text {
        lost_units_in(settled, wanted) == units_in(settled, wanted, none)
      }
    })
    and (every wanted: Text, load: Load? {
      units_to_come_in(@parts, wanted, load)
        == units_to_come_in(before.parts, wanted, load)
          + outcome.change_on_the_way(units_in(settled, wanted, load))
    })
    and (every wanted: Text, kit: Text {
      packed_in(@parts, wanted, kit)
        == packed_in(before.parts, wanted, kit)
          + outcome.change_on_the_way(kit_units_in(settled, wanted, kit))
    })
    and every wanted: Text, kit: Text {
      lost_from_kit(@parts, wanted, kit)
        == lost_from_kit(before.parts, wanted, kit)
          + outcome.change_lost(kit_units_in(settled, wanted, kit))
    }
}

// Since `before`, just the listed goods have had this outcome, or with no list, all that could.
pub spec fn Shipment.has_moved_listed(
  self,
  before: Shipment,
  catalog: Catalog,
  listed: Goods?,
  outcome: Outcome,
) -> Bool {
  @has_same_trip(before) and every item: Text {
    @has_moved_goods(
      before,
      outcome,
      item,
      if listed is some(goods) {
        catalog.units(goods, item)
      } else {
        before.available(outcome, item)
      },
    )
  }
}

// Settles the goods that are listed, or else all that the outcome can apply to.
pub fn Shipment.settle(
  edit self,
  catalog: Catalog,
  listed: Goods?,
  outcome: Outcome,
) -> List<Settled> {
  claim if succeeds {
    @has_moved_units(old self, outcome, result)
      and @has_moved_listed(old self, catalog, listed, outcome)
  }

  goods = listed else return @settle_rest(outcome)
  var settled = List<Settled>()
  amounts = catalog.unpack(goods)
  for item, amount in amounts {
    invariant every other: Text {
      @has_moved_goods(
        old self,
        outcome,
        other,
        if _rest.has(other) { 0 } else { catalog.units(goods, other) },
      )
    }

    settled.append(@settle_item(outcome, item, amount))
  }

  // Spare goods cover whatever reopens first, so the order has to be the shipment's own, as it is
  // when nothing is listed.
  settled.sorted_by(one => one.load)
}

// Settles goods as they were counted, by their own name. If an item was sent for several needs,
// what arrives or is recovered serves the first parts, and what is lost comes off the last ones. So
// a receipt and a loss take from the same parts in either order. Their order can still change a
// wait: spare goods that arrive meet the oldest units, unless a loss has put them to newer ones.
fn Shipment.settle_item(edit self, outcome: Outcome, item: Str, listed: Amount) -> List<Settled> {
  claim fails == (listed.quantity > (old self).available(outcome, item))
  claim if succeeds { @has_moved_units(old self, outcome, result) }
  claim if succeeds {
    every other: Text {
      @has_moved_goods(old self, outcome, other, if other == item { listed.quantity } else { 0 })
    }
  }

  goods = listed.quantity

  // The sum isn't bounded by an Int, since each part may be for another need.
  available =
    @parts.sum(part => i128(if part.rate.item == item { part.available(outcome) } else { 0 }))
  if goods > available {
    if outcome is :recovered { fail Reason.not_lost(item, Int(available)) }
    fail Reason.not_aboard(item, Int(available))
  }

  var settled = List<Settled>(), left = goods
  for step in 0..@parts.size {
    invariant every other: Text {
      @has_moved_goods(old self, outcome, other, if other == item { goods - left } else { 0 })
    }

    invariant left == 0 or every at, done in @parts {
      if done.rate.item == item
          and (if outcome is :lost { at >= @parts.size - step } else { at < step }) {
        done.available(outcome) == 0
      }
    }

    edit part = @parts[if outcome is :lost { @parts.size - 1 - step } else { step }]
    if part.rate.item != item { continue }
    share = min(left, part.available(outcome))
    left -= share
    settled.push(part.settle(outcome, share, listed))
  }

  settled
}

// Settles everything that is still on its way, or recovers everything that is still lost.
fn Shipment.settle_rest(edit self, outcome: Outcome) -> List<Settled> {
  claim @has_moved_units(old self, outcome, result)
  claim every item: Text {
    @has_moved_goods(old self, outcome, item, (old self).available(outcome, item))
  }

  var settled = List<Settled>()
  for at, edit part in @parts {
    invariant @has_moved_units(old self, outcome, settled)
    invariant every done in @parts[..at] { done.available(outcome) == 0 }
    invariant every item: Text {
      @has_moved_goods(
        old self,
        outcome,
        item,
        (old self).available(outcome, item) - @available(outcome, item),
      )
    }

    settled.push(part.settle(outcome, part.available(outcome), Amount.new()))
  }

  settled
}

pub fn Shipment.is_settled(self) -> Bool {
  claim result == every part in @parts { part.aboard() == 0 }

  @parts.all(part => part.unsettled() == 0)
}

fn Shipment.has_lost_goods(self) -> Bool { @parts.any(part => part.lost > 0) }

// Fails unless some of its goods could have this outcome. `id` names it in the refusal.
pub fn Shipment.check_available(self, id: Str, outcome: Outcome) {
  match outcome {
    :recovered => if not @has_lost_goods() { fail Reason.nothing_lost(id) }
    :arrived | :lost | :diverted => if @is_settled() {
      if @parts.any(part => part.diverted > 0) { fail Reason.already_diverted(id) }
      fail Reason.already_settled(id)
    }
  }
}

pub fn Shipment.is_overdue(self, now: Moment) -> Bool {
  @due_at is some(due) and now > due and not @is_settled()
}

pub spec fn Shipment.has_left(self, goods: Map<Text, Quantity>) -> Bool {
  (every _, quantity in goods { quantity > 0 })
    and every item: Text { (goods.get(item) else 0) == @aboard(item) }
}

// What is left of each item, in sorted order.
pub fn Shipment.goods_left(self) -> Map<Text, Quantity> {
  claim if succeeds { @has_left(result) }

  var goods = Map<Text, Quantity>()
  sorted = @parts.sorted_by(part => part.rate.item[..])
  for at, part in sorted {
    invariant every _, quantity in goods { quantity > 0 }
    invariant every item: Text {
      (goods.get(item) else 0)
        == sorted[..at].sum(done => if done.rate.item == item { done.aboard() } else { 0 })
    }

    if part.unsettled() == 0 { continue }
    edit total = goods.get_or_insert(part.rate.item, 0)
    total = total.checked_add(part.unsettled()) else fail Problem.too_many(part.rate.item)
  }

  goods
}
