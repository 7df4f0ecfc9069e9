// What one site needs of one item, and what has become of each unit that it asked for.
// Goods are counted here by the units that they're worth, so two tarps may be one tent.
import ./lots { Group, Load, Lots, Quantity, Stage }

pub type Need {
  pub readonly requested: Quantity = 0,
  pub readonly received: Quantity = 0,
  pub readonly declined: Quantity = 0,
  pub readonly withdrawn: Quantity = 0,
  // What the site lacks, and the declined units that a count or an approval may bring back.
  pub readonly lots: Lots,
  // Goods on their way that no need is waiting for. They meet the next need that opens.
  spare: Map<Load, Quantity> = Map(),
  // Goods that arrived beyond what the site lacked.
  pub readonly surplus: Quantity = 0,
}
  claim @requested
    == @received + @lots.units(:traveling) + @declined + @withdrawn + @lots.units(:open)
  claim @lots.units(:only(:declined)) <= @declined
  // Nothing is open while goods that could meet it are already on their way.
  claim @lots.units(:open) == max(@lacking() - @on_the_way(), 0)

pub fn Need.new() -> Need { Need { lots: Lots.new() } }

// What the site is short of on the ground, whether or not it's on its way.
pub spec fn Need.lacking(self) -> Int { @lots.units(:lacking) }

// The part of that which was asked for at `date` or earlier.
pub spec fn Need.lacking_by(self, date: Int) -> Int { @lots.by(:lacking, date) }

// What the site has asked for and could be restating.
pub spec fn Need.outstanding(self) -> Int { @lacking() + @lots.units(:only(:declined)) }

// The declined units that it may still restate, of those that it asked for at `date` or earlier.
pub spec fn Need.declined_by(self, date: Int) -> Int { @lots.by(:only(:declined), date) }

pub spec fn Need.outstanding_by(self, date: Int) -> Int { @lacking_by(date) + @declined_by(date) }

// What a count of `total` adds to `lacking_by(date)`: first the declined units, which keep their
// dates, and then new ones, which date from the count.
pub spec fn Need.gain_by(self, at: Moment, total: Int, date: Int) -> Int {
  min(max(total - @lacking(), 0), @declined_by(date))
    + if at.micros() <= date { max(total - @outstanding(), 0) } else { 0 }
}

// All the goods that have left for the site and haven't arrived, been lost or been diverted.
pub spec fn Need.on_the_way(self) -> Int { @lots.units(:traveling) + @spare.values().sum() }

// The part of those that is in one load.
pub spec fn Need.on_the_way_in(self, load: Load) -> Int {
  @lots.units(:only(:traveling(load))) + (@spare.get(load) else 0)
}

// The goods in one load, or with none, in them all.
pub spec fn Need.carried(self, load: Load?) -> Int {
  if load is some(number) { @on_the_way_in(number) } else { @on_the_way() }
}

// No goods have left, arrived or been lost since `before`.
pub spec fn Need.has_same_goods(self, before: Need) -> Bool {
  @received == before.received
    and @surplus == before.surplus
    and @on_the_way() == before.on_the_way()
    and every load: Load { @on_the_way_in(load) == before.on_the_way_in(load) }
}

// Since `before`, no unit has been added, met or decided against, and none has changed its date.
pub spec fn Need.has_same_request(self, before: Need) -> Bool {
  @requested == before.requested
    and @received == before.received
    and @declined == before.declined
    and @withdrawn == before.withdrawn
    and (every date: Int { @lacking_by(date) == before.lacking_by(date) })
    and every date: Int { @declined_by(date) == before.declined_by(date) }
}

// Since `before`, the newest `settled` of the declined units can no longer be restated.
pub spec fn Need.has_settled_declined(self, before: Need, settled: Int) -> Bool {
  @declined == before.declined and every date: Int {
    @declined_by(date)
      == min(max(before.lots.units(:only(:declined)) - settled, 0), before.declined_by(date))
  }
}

// Since `before`, one load has grown by `change`, and the others are as they were.
pub spec fn Need.has_load_changed(self, before: Need, load: Load, change: Int) -> Bool {
  @on_the_way() == before.on_the_way() + change
    and @on_the_way_in(load) == before.on_the_way_in(load) + change
    and every other: Load {
      other == load or @on_the_way_in(other) == before.on_the_way_in(other)
    }
}

// Unless there were spare goods to stand in, each load still serves the oldest of the units that it
// served `before`, as far as what is left of it goes, and serves no others.
pub spec fn Need.has_kept_oldest_traveling(self, before: Need) -> Bool {
  before.on_the_way() > before.lacking() or every load: Load, date: Int {
    @lots.by(:only(:traveling(load)), date)
      == min(before.lots.by(:only(:traveling(load)), date), @on_the_way_in(load))
  }
}

// All that a request for `quantity` more does to the amounts and the dates.
pub spec fn Need.is_after_request(self, before: Need, at: Moment, quantity: Int) -> Bool {
  @requested == before.requested + quantity
    and @declined == before.declined
    and @withdrawn == before.withdrawn
    and @has_same_goods(before)
    and every date: Int {
      @lacking_by(date)
          == before.lacking_by(date) + (if at.micros() <= date { quantity } else { 0 })
        and @declined_by(date) == before.declined_by(date)
    }
}

// The same for a count of `total`, which says nothing of up to `left_out` more units.
pub spec fn Need.is_after_count(self, before: Need, at: Moment, total: Int, left_out: Int) -> Bool {
  lacking = min(max(before.lacking(), total), total + left_out)
  @lacking() == lacking
    and @requested == before.requested + max(total - before.outstanding(), 0)
    and @withdrawn == before.withdrawn + max(before.lacking() - lacking, 0)
    and @has_same_goods(before)
    and every date: Int {
      @lacking_by(date) == min(lacking, before.lacking_by(date)) + before.gain_by(at, total, date)
        and @declined_by(date) == min(
          max(before.declined_by(date) - max(total - before.lacking(), 0), 0),
          total + left_out - lacking,
        )
    }
}

// These follow from `is_after_count`, and tell a caller nothing more. They're here to check that
// the rule itself does no harm.
pub proof fn count_does_no_harm(
  after: Need,
  before: Need,
  at: Moment,
  total: Quantity,
  left_out: Quantity,
) {
  require after.is_after_count(before, at, total, left_out)

  // The need isn't doubled: only what the goods on their way won't cover is left to send, and only
  // what the site hadn't asked for yet counts as requested.
  claim total <= after.lacking() <= after.outstanding() <= total + left_out
  claim after.lots.units(:open) == max(after.lacking() - before.on_the_way(), 0)
  claim after.requested == before.requested + max(total - before.outstanding(), 0)

  // Its age isn't reset: up to the total, as many units as before date from any given day.
  claim every date: Int {
    after.lacking_by(date) >= min(total + left_out, before.lacking_by(date))
  }

  // Nor is anything made older than it is, which would alert someone early.
  claim every date: Int {
    if date < at.micros() { after.outstanding_by(date) <= before.outstanding_by(date) }
  }
}

// The same for an approval. Every unit keeps its date, whether or not it had been declined.
pub spec fn Need.is_after_approval(self, before: Need, quantity: Int) -> Bool {
  beyond_undecided = max(quantity - before.lots.units(:only(:pending)), 0)
  @requested == before.requested
    and @declined == before.declined - min(beyond_undecided, before.lots.units(:only(:declined)))
    and @withdrawn == before.withdrawn
    and @has_same_goods(before)
    and every date: Int {
      @lots.by(:only(:pending), date) == max(before.lots.by(:only(:pending), date) - quantity, 0)
        and @declined_by(date) == max(before.declined_by(date) - beyond_undecided, 0)
        and @outstanding_by(date) == before.outstanding_by(date)
    }
}

pub fn Need.spare_total(self) -> Quantity {
  claim result == @on_the_way() - @lots.units(:traveling)

  @spare.values().sum()
}

// Records a need on top of all that the site has asked for before.
pub fn Need.add(edit self, at: Moment, quantity: Quantity) {
  claim @is_after_request(old self, at, quantity)

  @requested += quantity
  @lots.add(at, quantity, :pending)
  cover_open(edit @lots, edit @spare)
}

// How many units a count took off what the site lacked, and how many were traveling until then.
pub data Lowered { units: Quantity, were_traveling: Quantity }

// Records a count: at this time the site is short of `total`, whatever is on its way. It may also
// be short of up to `left_out` units that it didn't count. Returns none if that lowers nothing.
pub fn Need.restate(edit self, at: Moment, total: Quantity, left_out: Quantity = 0) -> Lowered? {
  claim @is_after_count(old self, at, total, left_out)

  @raise_to(at, total)
  uncounted = @lots.total(:lacking) - total
  var lowered: Lowered? = none
  if uncounted > left_out {
    were_traveling = @lots.total(:traveling)
    lowered = Lowered { units: @withdraw(uncounted - left_out), were_traveling }
  }

  // The site has stopped counting the other declined units, so a later need starts afresh.
  dropped = max(@lots.total(:any_stage) - total - left_out, 0)
  _ = @lots.remove_newest(:only(:declined), dropped)
  lowered
}

// Records that the site is short of at least `total`. If it's counting units that were declined,
// they go back for a decision with the dates that they had.
fn Need.raise_to(edit self, at: Moment, total: Quantity) {
  claim @lacking() == max(total, (old self).lacking())
  claim @requested == old @requested + max(total - (old self).outstanding(), 0)
  claim every date: Int {
    @lacking_by(date) == (old self).lacking_by(date) + (old self).gain_by(at, total, date)
  }

  // Whatever is older than the count had been asked for before it, and nothing is dropped.
  claim every date: Int {
    @outstanding_by(date)
      == (old self).outstanding_by(date)
        + if at.micros() <= date { @requested - old @requested } else { 0 }
  }

  claim @withdrawn == old @withdrawn
  claim @has_same_goods(old self)

  missing = max(total - @lots.total(:lacking), 0)
  revived = @lots.move_oldest(:declined, :pending, missing)
  @declined -= revived
  cover_open(edit @lots, edit @spare)
  @add(at, missing - revived)
}

// How many units a decision found to act on, and how many of those it brought back from a decline.
pub data Decided { units: Quantity, revived: Quantity = 0 }

// Approves the oldest units that await a decision, and then the oldest declined ones.
pub fn Need.approve(edit self, quantity: Quantity) -> Decided {
  claim result.units
    == min(quantity, (old @lots).units(:only(:pending)) + (old @lots).units(:only(:declined)))
  claim @lots.units(:only(:approved)) + @lots.units(:traveling)
    == (old @lots).units(:only(:approved)) + (old @lots).units(:traveling) + result.units
  claim @is_after_approval(old self, quantity)

  pending = @lots.move_oldest(:pending, :approved, quantity)
  if pending == quantity or @declined == 0 { return Decided { units: pending } }

  revived = @lots.move_oldest(:declined, :approved, quantity - pending)
  @declined -= revived
  cover_open(edit @lots, edit @spare)
  Decided { units: pending + revived, revived }
}

// Declines the newest units that await a decision, and then approved ones that haven't left.
// Returns how many there were to decline.
pub fn Need.decline(edit self, quantity: Quantity) -> Quantity {
  claim result == min(quantity, (old @lots).units(:open))
  claim @declined == old @declined + result and @lacking() == (old self).lacking() - result
  claim @requested == old @requested and @withdrawn == old @withdrawn

  // The oldest units of each stage are left, and every unit keeps its date.
  spec undecided = (old @lots).units(:only(:pending))

  claim every date: Int {
    @lots.by(:only(:pending), date)
      == min(max(undecided - quantity, 0), (old @lots).by(:only(:pending), date))
  }

  claim every date: Int {
    @lots.by(:only(:approved), date)
      == min((old @lots).units(:open) - result, (old @lots).by(:only(:approved), date))
  }

  claim every date: Int {
    @lots.by(:traveling, date) == (old @lots).by(:traveling, date)
  }

  claim every date: Int { @outstanding_by(date) == (old self).outstanding_by(date) }
  claim @has_same_goods(old self)

  pending = @lots.move_newest(:pending, :declined, quantity)
  approved = @lots.move_newest(:approved, :declined, quantity - pending)
  @declined += pending + approved
  pending + approved
}

// Takes back the newest units that the site lacks, and returns how many there were.
pub fn Need.withdraw(edit self, quantity: Quantity) -> Quantity {
  claim result == min(quantity, (old self).lacking())
  claim @requested == old @requested and @withdrawn == old @withdrawn + result
  claim every date: Int {
    @lacking_by(date) == min((old self).lacking() - result, (old self).lacking_by(date))
  }

  claim @has_settled_declined(old self, quantity - result)
  claim @has_same_goods(old self)

  removed = @lots.remove_newest(:lacking, quantity)
  withdrawn = close(removed, quantity, edit @lots, edit @spare)
  @withdrawn += withdrawn
  withdrawn
}

// Records units that were dispatched, recovered or diverted here. They cover what is approved and
// then what is undecided, oldest first. Returns how many of them are spare.
pub fn Need.start_expecting(edit self, load: Load, quantity: Quantity) -> Quantity {
  claim result == max(quantity - (old @lots).units(:open), 0)
  claim @has_load_changed(old self, load, quantity)
  claim @has_same_request(old self) and @surplus == old @surplus

  spare = max(quantity - @lots.total(:open), 0)
  @spare.get_or_insert(load, 0) += quantity
  cover_open(edit @lots, edit @spare)
  spare
}

// Records goods that have arrived. They meet the units that they were covering, oldest first.
pub fn Need.receive(edit self, load: Load, quantity: Quantity) {
  require quantity <= @lots.total(:only(:traveling(load))) + (@spare.get(load) else 0)
  claim @received == old @received + min(quantity, (old self).lacking())
  claim @received + @surplus == old @received + old @surplus + quantity
  claim @lacking() == max((old self).lacking() - quantity, 0)
  claim @requested == old @requested and @withdrawn == old @withdrawn
  claim @has_load_changed(old self, load, -quantity)

  // The load's own oldest units are met, and then the oldest of any others. The rest keep their
  // dates.
  spec beyond = max(quantity - (old @lots).units(:only(:traveling(load))), 0)

  claim every date: Int {
    @lacking_by(date) == max(
      (old self).lacking_by(date)
        - min(quantity, (old @lots).by(:only(:traveling(load)), date))
        - beyond,
      0,
    )
  }

  claim @has_settled_declined(old self, @surplus - old @surplus)

  covered = @lots.remove_oldest(:only(:traveling(load)), quantity).total(:lacking)
  @received += covered
  extra = quantity - covered
  if extra == 0 { return }

  // Spare goods that overtake another load meet its need, so losing that load reopens nothing.
  @spare[load] -= extra
  overtaken = @lots.remove_oldest(:lacking, extra)
  met = close(overtaken, extra, edit @lots, edit @spare)
  @received += met
  @surplus += extra - met
}

// Records units that were lost or diverted away. What is left of the load serves its oldest units,
// and the others open again, as approved.
pub fn Need.stop_expecting(edit self, load: Load, quantity: Quantity) {
  require quantity <= @lots.total(:only(:traveling(load))) + (@spare.get(load) else 0)
  claim @has_load_changed(old self, load, -quantity)
  claim @has_same_request(old self) and @surplus == old @surplus

  // With nothing spare to stand in, the units that reopen have the dates that the load carried.
  claim if (old self).on_the_way() <= (old self).lacking() {
    every date: Int {
      @lots.by(:open, date)
        == (old @lots).by(:open, date)
          + max((old @lots).by(:only(:traveling(load)), date) - @on_the_way_in(load), 0)
    }
  }

  claim @has_kept_oldest_traveling(old self)

  unneeded = min(quantity, @spare.get(load) else 0)
  if unneeded > 0 { @spare[load] -= unneeded }
  _ = @lots.move_newest(:traveling(load), :approved, quantity - unneeded)
  cover_open(edit @lots, edit @spare)
}

// Finishes taking `quantity` units off a need, of which the site lacked those in `removed`.
// Returns how many that is.
fn close(
  removed: Lots,
  quantity: Quantity,
  edit lots: Lots,
  edit spare: Map<Load, Quantity>,
) -> Quantity {
  lacked = removed.total(:lacking)
  removed.count_by_load(edit spare)
  cover_open(edit lots, edit spare)

  // The rest settles what was declined, so that a later need doesn't inherit those dates.
  _ = lots.remove_newest(:only(:declined), quantity - lacked)
  lacked
}

// Assigns spare goods to open units until one or the other runs out, earliest load first.
fn cover_open(edit lots: Lots, edit spare: Map<Load, Quantity>) {
  claim lots.units(:open) == 0 or spare.values().sum() == 0
  claim is_reassigned(lots, spare, old lots, old spare)
  claim lots.units(:only(:pending)) <= (old lots).units(:only(:pending))

  while lots.total(:open) > 0 and spare.keys().min() is some(load) {
    invariant is_reassigned(lots, spare, old lots, old spare)

    var left = spare.swap_remove(load) else panic("the key came from the map")
    left -= lots.move_oldest(:approved, :traveling(load), left)
    left -= lots.move_oldest(:pending, :traveling(load), left)
    if left > 0 { spare[load] = left }
  }
}

// Some spare goods may now cover open units, and nothing else has changed.
spec fn is_reassigned(
  lots: Lots,
  spare: Map<Load, Quantity>,
  old_lots: Lots,
  old_spare: Map<Load, Quantity>,
) -> Bool {
  lots.units(:traveling) + spare.values().sum()
      == old_lots.units(:traveling) + old_spare.values().sum()
    and (every date: Int {
      lots.by(:only(:declined), date) == old_lots.by(:only(:declined), date)
    })
    and (every load: Load {
      lots.units(:only(:traveling(load))) + (spare.get(load) else 0)
        == old_lots.units(:only(:traveling(load))) + (old_spare.get(load) else 0)
    })
    and every date: Int { lots.by(:lacking, date) == old_lots.by(:lacking, date) }
    and (old_spare.values().sum() > 0
      or every group: Group, date: Int { lots.by(group, date) == old_lots.by(group, date) })
}
