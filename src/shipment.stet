// What is physically in a shipment, and what that is worth to the needs that it was sent for.
import ./lots { Load, Quantity }
import ./refusal { Reason }
import ./setup { Amount, Problem, Substitute }

// Goods that are aboard may arrive, be lost or be diverted into another shipment. Lost ones that
// are recovered are aboard again.
pub type Outcome = arrived | lost | recovered | diverted

// How the amount that is aboard, and the amount that is lost, change when so much has this outcome.
pub spec fn Outcome.change_aboard(self, amount: Int) -> Int {
  if self is :recovered { amount } else { -amount }
}

pub spec fn Outcome.change_lost(self, amount: Int) -> Int {
  if self is :arrived | :diverted { 0 } else { -@change_aboard(amount) }
}

// The goods of one item that were sent for one need. An item that is sent as itself is its own
// substitute, one for one.
pub type Part {
  pub readonly rate: Substitute,
  pub readonly load: Load,
  sent: Quantity,
  arrived: Quantity = 0,
  pub readonly lost: Quantity = 0,
  pub readonly diverted: Quantity = 0,
  // The goods still aboard that were dispatched in each kit. The others are loose.
  pub readonly in_kits: Amount,
  // The same for the goods that are lost, so that they can return to their kits.
  lost_in_kits: Amount = Amount.new(),
}
  claim @arrived + @lost + @diverted + @in_kits.quantity <= @sent
  claim @lost_in_kits.quantity <= @lost
  // Goods in kits are worth one unit each.
  claim @in_kits.quantity + @lost_in_kits.quantity == 0 or @rate.quantity == @rate.replaces == 1

pub fn Part.new(take rate: Substitute, load: Load, sent: Quantity, take in_kits: Amount) -> Part {
  require in_kits.quantity <= sent
  require in_kits.quantity == 0 or rate.quantity == rate.replaces == 1
  claim if succeeds {
    result.rate == rate
      and result.load == load
      and result.due() == rate.worth(sent)
      and result.aboard() == sent
      and result.lost == 0
      and result.diverted == 0
      and identical(result.in_kits, in_kits)
  }

  if sent.mul_div(rate.replaces, rate.quantity, :floor) is none {
    fail Problem.too_many(rate.wanted)
  }

  Part { rate, load, sent, in_kits }
}

// The goods that are still on their way, and the wanted units that they'll make up.
pub spec fn Part.aboard(self) -> Int { @sent - @arrived - @lost - @diverted }

pub spec fn Part.due(self) -> Int {
  claim result >= 0

  @rate.worth(@sent - @lost - @diverted) - @rate.worth(@arrived)
}

pub fn Part.unsettled(self) -> Quantity { @sent - @arrived - @lost - @diverted }

fn Part.available(self, outcome: Outcome) -> Quantity {
  if outcome is :recovered { @lost } else { @unsettled() }
}

// A fraction of a wanted unit is worth nothing: half a tent shelters nobody.
fn worth(rate: Substitute, goods: Quantity) -> Int {
  claim result * rate.quantity <= goods * rate.replaces < (result + 1) * rate.quantity
  claim result == rate.worth(goods)

  goods.mul_div(rate.replaces, rate.quantity, :floor) else panic("all that was sent has a worth")
}

// How many wanted units this part can still deliver. It's worked out from running totals, so goods
// that arrive a few at a time are worth as much as if they came together.
pub fn Part.expected(self) -> Quantity {
  claim result == @due()

  worth(@rate, @sent - @lost - @diverted) - worth(@rate, @arrived)
}

// How many wanted units its losses have cost. Diverted goods don't change how that is rounded, so a
// recovery takes off just what the loss added.
spec fn Part.lost_worth(self) -> Int { @rate.worth(@sent) - @rate.worth(@sent - @lost) }

fn Part.lost_units(self) -> Quantity {
  claim result == @lost_worth()

  worth(@rate, @sent) - worth(@rate, @sent - @lost)
}

// Takes `goods` from the kits that are listed, then from the `loose` ones, and then from any kit.
// Returns those that came from kits.
fn take_from_kits(
  edit in_kits: Amount,
  loose: Quantity,
  goods: Quantity,
  listed: Amount,
) -> Amount {
  require goods - loose <= in_kits.quantity
  claim goods - loose <= result.quantity <= goods
  claim in_kits.quantity + result.quantity == (old in_kits).quantity
  claim every kit: Text {
    in_kits.under(kit) + result.under(kit) == (old in_kits).under(kit)
  }

  // A kit gives less than is listed of it only if other listed kits make up all of the goods. It
  // gives more only once the loose goods have run out.
  claim every kit: Text {
    result.under(kit) >= min(listed.under(kit), (old in_kits).under(kit))
      or (result.quantity == goods
        and every other: Text { result.under(other) <= listed.under(other) })
  }

  claim every kit: Text {
    result.under(kit) <= listed.under(kit) or result.quantity == goods - loose
  }

  kits = in_kits.by_name.keys().sorted()
  var taken = Amount.new()
  for at, kit in kits {
    invariant taken.quantity <= goods
    invariant every other: Text {
      in_kits.under(other) + taken.under(other) == (old in_kits).under(other)
    }

    invariant every other: Text {
      taken.under(other) <= if kits[..at].has(other) { listed.under(other) } else { 0 }
    }

    invariant taken.quantity == goods or every done in kits[..at] {
      taken.under(done) == min(listed.under(done), (old in_kits).under(done))
    }

    prove kits.count(other => other == kit) == 1
    prove not kits[..at].has(kit)
    in_kits.move_to(edit taken, kit, min(listed.under(kit), goods - taken.quantity))
  }

  from_kits = max(taken.quantity, goods - loose)
  spec as_listed = taken
  for at, kit in kits {
    invariant as_listed.quantity <= taken.quantity <= from_kits
    invariant every other: Text {
      0 <= taken.under(other) - as_listed.under(other) <= taken.quantity - as_listed.quantity
    }

    invariant taken.quantity == from_kits or every done in kits[..at] { in_kits.under(done) == 0 }

    in_kits.move_to(edit taken, kit, from_kits - taken.quantity)
  }

  prove taken.quantity == from_kits or every kit: Text { in_kits.under(kit) == 0 }
  proof setup.is_under_some_name(in_kits)
  taken
}

// `goods` is this part's portion of what an entry takes, and `listed` is how the entry names it
// all.
fn Part.settle(edit self, outcome: Outcome, goods: Quantity, listed: Amount) -> Settled {
  require goods <= @available(outcome)
  claim @rate == old @rate and @load == old @load and @sent == old @sent
  claim @lost == old @lost + outcome.change_lost(goods)
  claim @aboard() == (old self).aboard() + outcome.change_aboard(goods)
  claim @due() == (old self).due() + outcome.change_aboard(result.units)
  claim @lost_worth() == (old self).lost_worth() + outcome.change_lost(result.lost_units)
  claim outcome is :diverted or @diverted == old @diverted
  claim @diverted > 0 or outcome.change_lost(result.lost_units) == outcome.change_lost(result.units)
  claim result.wanted == @rate.wanted and result.load == @load
  claim every kit: Text {
    @in_kits.under(kit)
      == (old @in_kits).under(kit) + outcome.change_aboard(result.in_kits.under(kit))
  }

  claim every kit: Text {
    @lost_in_kits.under(kit)
      == (old @lost_in_kits).under(kit) + outcome.change_lost(result.in_kits.under(kit))
  }

  before = @expected()
  lost_before = @lost_units()
  available = @available(outcome)
  edit source = if outcome is :recovered { @lost_in_kits } else { @in_kits }
  in_kits = take_from_kits(edit source, available - source.quantity, goods, listed)
  match outcome {
    :arrived => @arrived += goods
    :lost => {
      @lost += goods
      @lost_in_kits.add(in_kits)
    }
    :recovered => {
      @lost -= goods
      @in_kits.add(in_kits)
    }
    :diverted => @diverted += goods
  }

  units = (before - @expected()).abs()
  lost_units = (lost_before - @lost_units()).abs()
  Settled { wanted: @rate.wanted, load: @load, units, lost_units, in_kits }
}

pub data Shipment { site: Text, dispatched_at: Moment, due_at: Moment?, parts: List<Part> }

// The goods of one item that are still on their way.
pub spec fn Shipment.aboard(self, item: Text) -> Int {
  @parts.sum(part => if part.rate.item == item { part.aboard() } else { 0 })
}

// Those that were lost, and haven't been recovered.
pub spec fn Shipment.lost(self, item: Text) -> Int {
  claim result >= 0

  @parts.sum(part => if part.rate.item == item { part.lost } else { 0 })
}

pub spec fn Shipment.available(self, outcome: Outcome, item: Text) -> Int {
  if outcome is :recovered { @lost(item) } else { @aboard(item) }
}

// Since `before`, just so many goods of one item have had this outcome, and none have had another.
pub spec fn Shipment.has_moved_goods(
  self,
  before: Shipment,
  outcome: Outcome,
  item: Text,
  goods: Int,
) -> Bool {
  @aboard(item) == before.aboard(item) + outcome.change_aboard(goods)
    and @lost(item) == before.lost(item) + outcome.change_lost(goods)
}

pub spec fn has_loads_below(parts: [Part], limit: Load) -> Bool {
  every part in parts { part.load < limit }
}

// The units of `wanted` that some parts will still deliver: in one load, or with none, in them all.
pub spec fn due_in(parts: [Part], wanted: Text, load: Load?) -> Int {
  claim result >= 0

  parts.sum(part => if part.rate.wanted == wanted and (load is none or load == part.load) {
    part.due()
  } else {
    0
  })
}

// The units of `wanted` that some parts have lost, and haven't recovered.
pub spec fn lost_in(parts: [Part], wanted: Text) -> Int {
  parts.sum(part => if part.rate.wanted == wanted { part.lost_worth() } else { 0 })
}

pub spec fn is_undiverted(parts: [Part]) -> Bool {
  every part in parts { part.diverted == 0 }
}

pub proof fn later_loads_are_empty(parts: [Part], limit: Load) {
  claim if has_loads_below(parts, limit) {
    every wanted: Text, load: Load { load < limit or due_in(parts, wanted, load) == 0 }
  }
}

pub proof fn nothing_is_due_once_empty(sent: Shipment) {
  require every item: Text { sent.aboard(item) == 0 }
  claim every wanted: Text { due_in(sent.parts, wanted, none) == 0 }

  prove every part in sent.parts { part.aboard() <= sent.aboard(part.rate.item) }
}

// The units of `wanted` that some parts still hold in one kit.
pub spec fn packed_in(parts: [Part], wanted: Text, kit: Text) -> Int {
  parts.sum(part => if part.rate.wanted == wanted { part.in_kits.under(kit) } else { 0 })
}

// The units of `wanted` that some parts have lost from one kit, and haven't recovered.
pub spec fn lost_from_kit(parts: [Part], wanted: Text, kit: Text) -> Int {
  claim result >= 0

  parts.sum(part => if part.rate.wanted == wanted { part.lost_in_kits.under(kit) } else { 0 })
}

// What an outcome comes to for one need, in that need's units, and how many of those were
// dispatched in each kit. A loss or a recovery changes what is lost by `lost_units`, which differs
// from `units` only by rounding, once some of the load has been diverted.
pub data Settled {
  wanted: Text,
  load: Load,
  units: Quantity,
  lost_units: Quantity,
  in_kits: Amount,
} where in_kits.quantity <= units

pub spec fn units_in(settled: [Settled], wanted: Text, load: Load?) -> Int {
  claim result >= 0

  settled.sum(one => if one.wanted == wanted and (load is none or load == one.load) {
    one.units
  } else {
    0
  })
}

pub spec fn lost_units_in(settled: [Settled], wanted: Text) -> Int {
  settled.sum(one => if one.wanted == wanted { one.lost_units } else { 0 })
}

pub spec fn kit_units_in(settled: [Settled], wanted: Text, kit: Text) -> Int {
  claim result >= 0

  settled.sum(one => if one.wanted == wanted { one.in_kits.under(kit) } else { 0 })
}

pub spec fn Shipment.has_same_trip(self, before: Shipment) -> Bool {
  @site == before.site and @dispatched_at == before.dispatched_at and @due_at == before.due_at
}

// Since `before`, just the units that are in `settled` have had this outcome.
pub spec fn Shipment.has_moved_units(
  self,
  before: Shipment,
  outcome: Outcome,
  settled: [Settled],
) -> Bool {
  @has_same_trip(before)
    and @parts.size == before.parts.size
    and (every at, part in @parts { part.load == before.parts[at].load })
    and (outcome is :diverted
      or every at, part in @parts { part.diverted == before.parts[at].diverted })
    and (every wanted: Text {
      lost_in(@parts, wanted)
        == lost_in(before.parts, wanted) + outcome.change_lost(lost_units_in(settled, wanted))
    })
    and (if outcome is :lost | :recovered and is_undiverted(before.parts) {
      every wanted: Text {
        lost_units_in(settled, wanted) == units_in(settled, wanted, none)
      }
    })
    and (every wanted: Text, load: Load? {
      due_in(@parts, wanted, load)
        == due_in(before.parts, wanted, load)
          + outcome.change_aboard(units_in(settled, wanted, load))
    })
    and (every wanted: Text, kit: Text {
      packed_in(@parts, wanted, kit)
        == packed_in(before.parts, wanted, kit)
          + outcome.change_aboard(kit_units_in(settled, wanted, kit))
    })
    and every wanted: Text, kit: Text {
      lost_from_kit(@parts, wanted, kit)
        == lost_from_kit(before.parts, wanted, kit)
          + outcome.change_lost(kit_units_in(settled, wanted, kit))
    }
}

// Settles goods as they were counted, by their own name. If an item was sent for several needs,
// what arrives serves the first parts and what is lost comes off the last ones, so the order of a
// receipt and a loss makes no difference. A recovery chooses as a receipt does.
pub fn Shipment.settle(edit self, outcome: Outcome, item: Str, listed: Amount) -> List<Settled> {
  claim fails == (listed.quantity > (old self).available(outcome, item))
  claim if succeeds { @has_moved_units(old self, outcome, result) }
  claim if succeeds {
    every other: Text {
      @has_moved_goods(old self, outcome, other, if other == item { listed.quantity } else { 0 })
    }
  }

  goods = listed.quantity

  // The sum isn't bounded by an Int, since each part may be for another need.
  available =
    @parts.sum(part => i128(if part.rate.item == item { part.available(outcome) } else { 0 }))
  if goods > available {
    if outcome is :recovered { fail Reason.not_lost(item, Int(available)) }
    fail Reason.not_aboard(item, Int(available))
  }

  var settled = List<Settled>(), left = goods
  for step in 0..@parts.size {
    invariant every other: Text {
      @has_moved_goods(old self, outcome, other, if other == item { goods - left } else { 0 })
    }

    invariant left == 0 or every at, done in @parts {
      if done.rate.item == item
          and (if outcome is :lost { at >= @parts.size - step } else { at < step }) {
        done.available(outcome) == 0
      }
    }

    edit part = @parts[if outcome is :lost { @parts.size - 1 - step } else { step }]
    if part.rate.item != item { continue }
    share = min(left, part.available(outcome))
    left -= share
    settled.push(part.settle(outcome, share, listed))
  }

  settled
}

// Settles everything that is still on its way, or recovers everything that is still lost.
pub fn Shipment.settle_rest(edit self, outcome: Outcome) -> List<Settled> {
  claim @has_moved_units(old self, outcome, result)
  claim every item: Text {
    @has_moved_goods(old self, outcome, item, (old self).available(outcome, item))
  }

  var settled = List<Settled>()
  for at, edit part in @parts {
    invariant @has_moved_units(old self, outcome, settled)
    invariant every done in @parts[..at] { done.available(outcome) == 0 }
    invariant every item: Text {
      @has_moved_goods(
        old self,
        outcome,
        item,
        (old self).available(outcome, item) - @available(outcome, item),
      )
    }

    settled.push(part.settle(outcome, part.available(outcome), Amount.new()))
  }

  settled
}

pub fn Shipment.is_settled(self) -> Bool {
  claim result == every part in @parts { part.aboard() == 0 }

  @parts.all(part => part.unsettled() == 0)
}

pub fn Shipment.has_lost_goods(self) -> Bool { @parts.any(part => part.lost > 0) }

pub fn Shipment.has_diverted_goods(self) -> Bool { @parts.any(part => part.diverted > 0) }

pub fn Shipment.is_overdue(self, now: Moment) -> Bool {
  @due_at is some(due) and now > due and not @is_settled()
}

pub spec fn Shipment.has_left(self, goods: Map<Text, Quantity>) -> Bool {
  (every _, quantity in goods { quantity > 0 })
    and every item: Text { (goods.get(item) else 0) == @aboard(item) }
}

// What is left of each item, in sorted order.
pub fn Shipment.goods_left(self) -> Map<Text, Quantity> {
  claim if succeeds { @has_left(result) }

  var goods = Map<Text, Quantity>()
  sorted = @parts.sorted_by(part => part.rate.item[..])
  for at, part in sorted {
    invariant every _, quantity in goods { quantity > 0 }
    invariant every item: Text {
      (goods.get(item) else 0)
        == sorted[..at].sum(done => if done.rate.item == item { done.aboard() } else { 0 })
    }

    if part.unsettled() == 0 { continue }
    edit total = goods.get_or_insert(part.rate.item, 0)
    total = total.checked_add(part.unsettled()) else fail Problem.too_many(part.rate.item)
  }

  goods
}
