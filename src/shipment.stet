// What is physically in a shipment, and what that is worth to the needs that it was sent for.
import ./lots { Load, Quantity }
import ./setup { Problem, Substitute }

pub type Outcome = arrived | lost

// The goods of one item that were sent for one need. An item that is sent as itself is its own
// substitute, one for one.
pub type Part {
  pub readonly rate: Substitute,
  pub readonly load: Load,
  sent: Quantity,
  arrived: Quantity = 0,
  lost: Quantity = 0,
}
  claim @arrived + @lost <= @sent

pub fn Part.new(take rate: Substitute, load: Load, sent: Quantity) -> Part {
  if sent.mul_div(rate.replaces, rate.quantity, :floor) is none {
    fail Problem.too_many(rate.wanted)
  }

  Part { rate, load, sent }
}

fn Part.unsettled(self) -> Quantity { @sent - @arrived - @lost }

// A fraction of a wanted unit is worth nothing: half a tent shelters nobody.
fn worth(rate: Substitute, goods: Quantity) -> Int {
  claim result * rate.quantity <= goods * rate.replaces < (result + 1) * rate.quantity

  goods.mul_div(rate.replaces, rate.quantity, :floor) else panic("all that was sent has a worth")
}

// How many wanted units this part can still deliver. It's worked out from running totals, so goods
// that arrive a few at a time are worth as much as if they came together.
pub fn Part.expected(self) -> Quantity { worth(@rate, @sent - @lost) - worth(@rate, @arrived) }

// Returns how many wanted units have now arrived or been lost.
fn Part.settle(edit self, outcome: Outcome, goods: Quantity) -> Quantity {
  require goods <= @unsettled()

  before = @expected()
  match outcome {
    :arrived => @arrived += goods
    :lost => @lost += goods
  }

  before - @expected()
}

pub data Shipment { site: Text, parts: List<Part> }

// What a receipt or a loss comes to for one need, in that need's units.
pub data Settled { wanted: Text, load: Load, units: Quantity }

pub data NotAboard { item: Text, aboard: Quantity }

// Settles goods as they were counted, by their own name. If an item was sent for several needs,
// what arrives serves the first parts and what is lost comes off the last ones, so the order of a
// receipt and a loss makes no difference.
pub fn Shipment.settle(edit self, outcome: Outcome, item: Str, goods: Quantity) -> List<Settled> {
  // The sum isn't bounded by an Int, since each part may be for another need.
  aboard = @parts.sum(part => i128(if part.rate.item == item { part.unsettled() } else { 0 }))
  if goods > aboard { fail NotAboard { item, aboard: Int(aboard) } }

  var settled = List<Settled>(), left = goods
  for step in 0..@parts.size {
    edit part = @parts[if outcome is :arrived { step } else { @parts.size - 1 - step }]
    if part.rate.item != item { continue }
    share = min(left, part.unsettled())
    left -= share
    units = part.settle(outcome, share)
    settled.push(Settled { wanted: part.rate.wanted, load: part.load, units })
  }

  settled
}

// Settles everything that is still on its way.
pub fn Shipment.settle_rest(edit self, outcome: Outcome) -> List<Settled> {
  var settled = List<Settled>()
  for edit part in @parts {
    units = part.settle(outcome, part.unsettled())
    settled.push(Settled { wanted: part.rate.wanted, load: part.load, units })
  }

  settled
}

pub fn Shipment.is_settled(self) -> Bool { @parts.all(part => part.unsettled() == 0) }
