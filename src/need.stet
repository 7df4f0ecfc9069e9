// What one site needs of one item, and what has become of each unit that it asked for.
import ./lots { Lots, Quantity, Stage }

pub type Need {
  pub readonly requested: Quantity = 0,
  pub readonly received: Quantity = 0,
  pub readonly declined: Quantity = 0,
  pub readonly withdrawn: Quantity = 0,
  // What the site lacks, and the declined units that it may still restate.
  pub readonly lots: Lots,
}
  claim @requested
    == @received + @lots.units(:traveling) + @declined + @withdrawn + @lots.units(:open)
  claim @lots.units(:only(:declined)) <= @declined

pub fn Need.new() -> Need { Need { lots: Lots.new() } }

// What the site is short of on the ground, whether or not it's on its way.
pub spec fn Need.lacking(self) -> Int { @lots.units(:lacking) }

// The part of that which was asked for at `date` or earlier.
pub spec fn Need.lacking_by(self, date: Int) -> Int { @lots.by(:lacking, date) }

// Records a need on top of all that the site has asked for before.
pub fn Need.add(edit self, at: Moment, quantity: Quantity) {
  claim @requested == old @requested + quantity
  claim every date: Int {
    @lacking_by(date)
      == (old self).lacking_by(date) + if at.micros() <= date { quantity } else { 0 }
  }

  @requested += quantity
  @lots.add(at, quantity, :pending)
}

// Approves the oldest units that await a decision, and returns how many there were to approve.
pub fn Need.approve(edit self, quantity: Quantity) -> Quantity {
  claim result == min(quantity, (old @lots).units(:only(:pending)))
  claim @lots.units(:only(:approved)) == (old @lots).units(:only(:approved)) + result
  claim every date: Int { @lacking_by(date) == (old self).lacking_by(date) }

  advance(edit @lots, :pending, :approved, quantity)
}

// Declines the newest units that await a decision, and then approved ones that haven't left.
// Returns how many there were to decline.
pub fn Need.decline(edit self, quantity: Quantity) -> Quantity {
  claim result == min(quantity, (old @lots).units(:open))
  claim @declined == old @declined + result and @lacking() == (old self).lacking() - result

  pending = set_back(edit @lots, :pending, :declined, quantity)
  approved = set_back(edit @lots, :approved, :declined, quantity - pending)
  @declined += pending + approved
  pending + approved
}

// Takes back the newest units that the site lacks, and returns how many there were.
pub fn Need.withdraw(edit self, quantity: Quantity) -> Quantity {
  claim result == min(quantity, (old self).lacking())
  claim @requested == old @requested and @withdrawn == old @withdrawn + result
  claim every date: Int {
    @lacking_by(date) == min((old self).lacking() - result, (old self).lacking_by(date))
  }

  withdrawn = @lots.remove_newest(:lacking, quantity).total(:lacking)
  @withdrawn += withdrawn

  // The site no longer wants these either, so a later need mustn't inherit their dates.
  _ = @lots.remove_newest(:only(:declined), quantity - withdrawn)
  withdrawn
}

// Moves up to `amount` of the oldest units from one stage to another, and returns how many.
fn advance(edit lots: Lots, from: Stage, to: Stage, amount: Quantity) -> Quantity {
  moved = lots.remove_oldest(:only(from), amount)
  lots.add_all(moved, to)
  moved.total(:any_stage)
}

// The same, for the newest units.
fn set_back(edit lots: Lots, from: Stage, to: Stage, amount: Quantity) -> Quantity {
  moved = lots.remove_newest(:only(from), amount)
  lots.add_all(moved, to)
  moved.total(:any_stage)
}
