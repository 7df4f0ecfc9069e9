// The parts of a shipment. Each holds goods of one item, which are worth so many units to one need.
// Goods are "aboard", and the units that they'll make up are "to come".
import ./amount { Amount }
import ./lots { Load, Quantity }
import ./setup { Problem, Substitute }

// Goods that are aboard may arrive, be lost or be diverted into another shipment. Lost ones that
// are recovered are aboard again.
pub type Outcome = arrived | lost | recovered | diverted

// How what is on the way, and what is lost, change when so many goods or units have this outcome.
pub spec fn Outcome.change_on_the_way(self, amount: Int) -> Int {
  if self is :recovered { amount } else { -amount }
}

pub spec fn Outcome.change_lost(self, amount: Int) -> Int {
  if self is :arrived | :diverted { 0 } else { -@change_on_the_way(amount) }
}

// The goods of one item that were sent for one need. An item that is sent as itself is its own
// substitute, one for one.
pub type Part {
  pub readonly rate: Substitute,
  pub readonly load: Load,
  sent: Quantity,
  arrived: Quantity = 0,
  pub readonly lost: Quantity = 0,
  pub readonly diverted: Quantity = 0,
  // The goods still aboard that were dispatched in each kit. The others are loose.
  pub readonly in_kits: Amount,
  // The same for the goods that are lost, so that they can return to their kits.
  lost_in_kits: Amount = Amount.new(),
}
  claim @arrived + @lost + @diverted + @in_kits.quantity <= @sent
  claim @lost_in_kits.quantity <= @lost
  // Goods in kits are worth one unit each.
  claim @in_kits.quantity + @lost_in_kits.quantity == 0 or @rate.quantity == @rate.replaces == 1

pub fn Part.new(take rate: Substitute, load: Load, sent: Quantity, take in_kits: Amount) -> Part {
  require in_kits.quantity <= sent
  require in_kits.quantity == 0 or rate.quantity == rate.replaces == 1
  claim if succeeds {
    result.rate == rate
      and result.load == load
      and result.units_to_come() == rate.worth(sent)
      and result.aboard() == sent
      and result.lost == 0
      and result.diverted == 0
      and identical(result.in_kits, in_kits)
  }

  if sent.mul_div(rate.replaces, rate.quantity, :floor) is none {
    fail Problem.too_many(rate.wanted)
  }

  Part { rate, load, sent, in_kits }
}

// The goods that are still on their way, and the wanted units that they'll make up.
pub spec fn Part.aboard(self) -> Int { @sent - @arrived - @lost - @diverted }

pub spec fn Part.units_to_come(self) -> Int {
  claim result >= 0

  @rate.worth(@sent - @lost - @diverted) - @rate.worth(@arrived)
}

pub fn Part.unsettled(self) -> Quantity { @sent - @arrived - @lost - @diverted }

pub fn Part.available(self, outcome: Outcome) -> Quantity {
  if outcome is :recovered { @lost } else { @unsettled() }
}

// A fraction of a wanted unit is worth nothing: half a tent shelters nobody.
fn worth(rate: Substitute, goods: Quantity) -> Int {
  claim result * rate.quantity <= goods * rate.replaces < (result + 1) * rate.quantity
  claim result == rate.worth(goods)

  goods.mul_div(rate.replaces, rate.quantity, :floor) else panic("all that was sent has a worth")
}

// How many wanted units this part can still deliver. It's worked out from running totals, so goods
// that arrive a few at a time are worth as much as if they came together.
pub fn Part.expected(self) -> Quantity {
  claim result == @units_to_come()

  worth(@rate, @sent - @lost - @diverted) - worth(@rate, @arrived)
}

// How many wanted units its losses have cost. Diverted goods don't change how that is rounded, so a
// recovery takes off just what the loss added.
spec fn Part.lost_worth(self) -> Int { @rate.worth(@sent) - @rate.worth(@sent - @lost) }

fn Part.lost_units(self) -> Quantity {
  claim result == @lost_worth()

  worth(@rate, @sent) - worth(@rate, @sent - @lost)
}

// Takes `goods` from the kits that are listed, then from the `loose` ones, and then from any kit.
// Returns those that came from kits.
fn take_from_kits(
  edit in_kits: Amount,
  loose: Quantity,
  goods: Quantity,
  listed: Amount,
) -> Amount {
  require goods - loose <= in_kits.quantity
  claim goods - loose <= result.quantity <= goods
  claim in_kits.quantity + result.quantity == (old in_kits).quantity
  claim every kit: Text {
    in_kits.under(kit) + result.under(kit) == (old in_kits).under(kit)
  }

  // A kit gives less than is listed of it only if other listed kits make up all of the goods. It
  // gives more only once the loose goods have run out.
  claim every kit: Text {
    result.under(kit) >= min(listed.under(kit), (old in_kits).under(kit))
      or (result.quantity == goods
        and every other: Text { result.under(other) <= listed.under(other) })
  }

  claim every kit: Text {
    result.under(kit) <= listed.under(kit) or result.quantity == goods - loose
  }

  kits = in_kits.by_name.keys().sorted()
  var taken = Amount.new()
  for at, kit in kits {
    invariant taken.quantity <= goods
    invariant every other: Text {
      in_kits.under(other) + taken.under(other) == (old in_kits).under(other)
    }

    invariant every other: Text {
      taken.under(other) <= if kits[..at].has(other) { listed.under(other) } else { 0 }
    }

    invariant taken.quantity == goods or every done in kits[..at] {
      taken.under(done) == min(listed.under(done), (old in_kits).under(done))
    }

    prove kits.count(other => other == kit) == 1
    prove not kits[..at].has(kit)
    in_kits.move_to(edit taken, kit, min(listed.under(kit), goods - taken.quantity))
  }

  from_kits = max(taken.quantity, goods - loose)
  spec as_listed = taken
  for at, kit in kits {
    invariant as_listed.quantity <= taken.quantity <= from_kits
    invariant every other: Text {
      0 <= taken.under(other) - as_listed.under(other) <= taken.quantity - as_listed.quantity
    }

    invariant taken.quantity == from_kits or every done in kits[..at] { in_kits.under(done) == 0 }

    in_kits.move_to(edit taken, kit, from_kits - taken.quantity)
  }

  prove taken.quantity == from_kits or every kit: Text { in_kits.under(kit) == 0 }
  proof amount.is_under_some_name(in_kits)
  taken
}

// What an outcome comes to for one need, in that need's units, and how many of those were
// dispatched in each kit. A loss or a recovery changes what is lost by `lost_units`, which differs
// from `units` only by rounding, once some of the load has been diverted.
pub data Settled {
  wanted: Text,
  load: Load,
  units: Quantity,
  lost_units: Quantity,
  in_kits: Amount,
} where in_kits.quantity <= units

// `goods` is this part's portion of what an entry takes, and `listed` is how the entry names it
// all.
pub fn Part.settle(edit self, outcome: Outcome, goods: Quantity, listed: Amount) -> Settled {
  require goods <= @available(outcome)
  claim @rate == old @rate and @load == old @load and @sent == old @sent
  claim @lost == old @lost + outcome.change_lost(goods)
  claim @aboard() == (old self).aboard() + outcome.change_on_the_way(goods)
  claim @units_to_come() == (old self).units_to_come() + outcome.change_on_the_way(result.units)
  claim @lost_worth() == (old self).lost_worth() + outcome.change_lost(result.lost_units)
  claim outcome is :diverted or @diverted == old @diverted
  claim @diverted > 0 or outcome.change_lost(result.lost_units) == outcome.change_lost(result.units)
  claim result.wanted == @rate.wanted and result.load == @load
  claim every kit: Text {
    @in_kits.under(kit)
      == (old @in_kits).under(kit) + outcome.change_on_the_way(result.in_kits.under(kit))
  }

  claim every kit: Text {
    @lost_in_kits.under(kit)
      == (old @lost_in_kits).under(kit) + outcome.change_lost(result.in_kits.under(kit))
  }

  before = @expected()
  lost_before = @lost_units()
  available = @available(outcome)
  edit source = if outcome is :recovered { @lost_in_kits } else { @in_kits }
  in_kits = take_from_kits(edit source, available - source.quantity, goods, listed)
  match outcome {
    :arrived => @arrived += goods
    :lost => {
      @lost += goods
      @lost_in_kits.add(in_kits)
    }
    :recovered => {
      @lost -= goods
      @in_kits.add(in_kits)
    }
    :diverted => @diverted += goods
  }

  units = (before - @expected()).abs()
  lost_units = (lost_before - @lost_units()).abs()
  Settled { wanted: @rate.wanted, load: @load, units, lost_units, in_kits }
}

pub spec fn has_loads_below(parts: [Part], limit: Load) -> Bool {
  every part in parts { part.load < limit }
}

// The units of `wanted` that some parts will still deliver: in one load, or with none, in them all.
pub spec fn units_to_come_in(parts: [Part], wanted: Text, load: Load?) -> Int {
  claim result >= 0

  parts.sum(part => if part.rate.wanted == wanted and (load is none or load == part.load) {
    part.units_to_come()
  } else {
    0
  })
}

// The units of `wanted` that some parts have lost, and haven't recovered.
pub spec fn lost_in(parts: [Part], wanted: Text) -> Int {
  parts.sum(part => if part.rate.wanted == wanted { part.lost_worth() } else { 0 })
}

pub spec fn is_undiverted(parts: [Part]) -> Bool {
  every part in parts { part.diverted == 0 }
}

pub proof fn later_loads_are_empty(parts: [Part], limit: Load) {
  claim if has_loads_below(parts, limit) {
    every wanted: Text, load: Load { load < limit or units_to_come_in(parts, wanted, load) == 0 }
  }
}

// The units of `wanted` that some parts still hold in one kit.
pub spec fn packed_in(parts: [Part], wanted: Text, kit: Text) -> Int {
  parts.sum(part => if part.rate.wanted == wanted { part.in_kits.under(kit) } else { 0 })
}

// The units of `wanted` that some parts have lost from one kit, and haven't recovered.
pub spec fn lost_from_kit(parts: [Part], wanted: Text, kit: Text) -> Int {
  claim result >= 0

  parts.sum(part => if part.rate.wanted == wanted { part.lost_in_kits.under(kit) } else { 0 })
}

pub spec fn units_in(settled: [Settled], wanted: Text, load: Load?) -> Int {
  claim result >= 0

  settled.sum(one => if one.wanted == wanted and (load is none or load == one.load) {
    one.units
  } else {
    0
  })
}

pub spec fn lost_units_in(settled: [Settled], wanted: Text) -> Int {
  settled.sum(one => if one.wanted == wanted { one.lost_units } else { 0 })
}

pub spec fn kit_units_in(settled: [Settled], wanted: Text, kit: Text) -> Int {
  claim result >= 0

  settled.sum(one => if one.wanted == wanted { one.in_kits.under(kit) } else { 0 })
}
