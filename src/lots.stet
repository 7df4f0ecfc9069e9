// The units of one item that one site has asked for, in lots that keep the date of the request.

pub type Quantity = Int where it >= 0

// Goods that travel together toward one need. Loads are numbered in the order of their dispatch.
pub type Load = Int

pub type Stage = pending | approved | traveling(Load) | declined

// A choice of stages.
pub type Group = only(Stage) | open | traveling | lacking | any_stage

pub fn Group.has(self, stage: Stage) -> Bool {
  match self {
    :only(chosen) => stage == chosen
    :open => stage is :pending | :approved
    :traveling => stage is :traveling(_)
    :lacking => stage is not :declined
    :any_stage => true
  }
}

pub spec fn Group.includes(self, other: Group) -> Bool {
  match other {
    :only(stage) => @has(stage)
    :open | :traveling => self == other or self is :lacking | :any_stage
    :lacking | :any_stage => self == other or self is :any_stage
  }
}

pub spec fn Group.excludes(self, other: Group) -> Bool {
  match (self, other) {
    (:only(stage), _) => not other.has(stage)
    (_, :only(stage)) => not @has(stage)
    (:open, :traveling) | (:traveling, :open) => true
    else => false
  }
}

data Lot { since: Moment, quantity: Quantity, stage: Stage }

// Of lots with the same date, the one that is furthest along counts as the oldest. So a need that
// shrinks gives up what nobody has acted on before it gives up what is approved or on its way.
fn Lot.rank(self) -> (Moment, Int, Load) {
  match @stage {
    :traveling(load) => (@since, 0, load)
    :approved => (@since, 1, 0)
    :pending => (@since, 2, 0)
    :declined => (@since, 3, 0)
  }
}

pub type Lots { list: List<Lot> = [] }

pub fn Lots.new() -> Lots { Lots {} }

spec fn dated_by(lots: [Lot], group: Group, date: Int) -> Int {
  claim result >= 0

  lots.sum(lot => if group.has(lot.stage) and lot.since.micros() <= date {
    lot.quantity
  } else {
    0
  })
}

// No Moment is later than this many microseconds.
pub const end_of_time = 1 << 59

// How many of the group's units were asked for at `date`, in microseconds, or earlier.
pub spec fn Lots.by(self, group: Group, date: Int) -> Int {
  claim result >= 0

  dated_by(@list, group, date)
}

pub spec fn Lots.units(self, group: Group) -> Int { @by(group, end_of_time) }

// How the groups add up.
proof fn groups_add_up(lots: Lots, group: Group, date: Int) {
  about lots.by(group, date)
  claim lots.by(group, date) <= lots.units(group)
  claim lots.by(:open, date) == lots.by(:only(:pending), date) + lots.by(:only(:approved), date)
  claim lots.by(:lacking, date) == lots.by(:open, date) + lots.by(:traveling, date)
  claim lots.by(:any_stage, date) == lots.by(:lacking, date) + lots.by(:only(:declined), date)
}

// When the group's oldest unit was asked for.
pub fn Lots.oldest(self, group: Group) -> Moment? {
  claim (result is none) == (@units(group) == 0)
  claim if result is some(since) {
    every date: Int { (@by(group, date) > 0) == (since.micros() <= date) }
  }

  @list.filter(lot => group.has(lot.stage) and lot.quantity > 0).min_by(lot => lot.since)?.since
}

// Whether any of the group's units was asked for at just this time.
pub fn Lots.has_units_from(self, group: Group, at: Moment) -> Bool {
  // A recent request's lots are usually at the end.
  @list.last_where(lot => lot.since == at and group.has(lot.stage) and lot.quantity > 0) is not none
}

pub fn Lots.total(self, group: Group) -> Quantity {
  claim result == @units(group)

  @list.sum(lot => if group.has(lot.stage) { lot.quantity } else { 0 })
}

// Adds each traveling unit to the count for its load.
pub fn Lots.count_by_load(self, edit counts: Map<Load, Quantity>) {
  claim counts.values().sum() == (old counts).values().sum() + @units(:traveling)
  claim every load: Load {
    (counts.get(load) else 0) == ((old counts).get(load) else 0) + @units(:only(:traveling(load)))
  }

  for at, lot in @list {
    invariant every load: Load {
      (counts.get(load) else 0)
        == ((old counts).get(load) else 0)
          + dated_by(@list[..at], :only(:traveling(load)), end_of_time)
    }

    if lot.stage is :traveling(load) { counts.get_or_insert(load, 0) += lot.quantity }
  }
}

pub fn Lots.add(edit self, since: Moment, quantity: Quantity, stage: Stage) {
  claim every group: Group, date: Int {
    @by(group, date)
      == (old self).by(group, date)
        + if group.has(stage) and since.micros() <= date { quantity } else { 0 }
  }

  if quantity > 0 { @list.push(Lot { since, quantity, stage }) }
}

// Adds the units of `moved` at a new stage, with the dates that they had.
fn Lots.add_all(edit self, moved: Lots, stage: Stage) {
  claim every group: Group, date: Int {
    @by(group, date)
      == (old self).by(group, date) + if group.has(stage) { moved.by(:any_stage, date) } else { 0 }
  }

  for lot in moved.list { @list.push(Lot { ..lot, stage }) }
}

// Removes and returns the group's oldest `amount` units, or all of them if there are fewer.
pub fn Lots.remove_oldest(edit self, group: Group, amount: Quantity) -> Lots {
  claim (old self).is_parted(self, result, group)
  claim every date: Int {
    result.by(group, date) == min(amount, (old self).by(group, date))
  }

  Split { older, newer, others } = split(@list, group, amount)
  @list = others + newer
  Lots { list: older }
}

// Removes and returns the group's newest `amount` units, or all of them if there are fewer.
pub fn Lots.remove_newest(edit self, group: Group, amount: Quantity) -> Lots {
  claim (old self).is_parted(self, result, group)
  claim every date: Int {
    @by(group, date) == min(max((old self).units(group) - amount, 0), (old self).by(group, date))
  }

  Split { older, newer, others } = split(@list, group, max(@total(group) - amount, 0))
  @list = others + older
  Lots { list: newer }
}

// Moves up to `amount` of the oldest units from one stage to another, and returns how many.
pub fn Lots.move_oldest(edit self, from: Stage, to: Stage, amount: Quantity) -> Quantity {
  claim result == min(amount, (old self).units(:only(from)))
  claim every group: Group, date: Int {
    @by(group, date)
      == (old self).by(group, date)
        + (if group.has(to) { min(amount, (old self).by(:only(from), date)) } else { 0 })
        - (if group.has(from) { min(amount, (old self).by(:only(from), date)) } else { 0 })
  }

  moved = @remove_oldest(:only(from), amount)
  @add_all(moved, to)
  moved.total(:any_stage)
}

// The same, for the newest units.
pub fn Lots.move_newest(edit self, from: Stage, to: Stage, amount: Quantity) -> Quantity {
  moved = @remove_newest(:only(from), amount)
  @add_all(moved, to)
  moved.total(:any_stage)
}

// Each unit is in `kept` or in `removed`, with its date and its stage, and only units of `group`
// were removed.
pub spec fn Lots.is_parted(self, kept: Lots, removed: Lots, group: Group) -> Bool {
  (every part: Group, date: Int {
    @by(part, date) == kept.by(part, date) + removed.by(part, date)
  })
    and every part: Group, date: Int {
      (if part.includes(group) { removed.by(part, date) == removed.by(group, date) })
        and (if part.excludes(group) { removed.by(part, date) == 0 })
    }
}

data Split { older: List<Lot> = [], newer: List<Lot> = [], others: List<Lot> = [] }

// Parts the group's oldest `amount` units from its newer ones, and from the lots outside it.
fn split(lots: [Lot], group: Group, amount: Quantity) -> Split {
  claim every part: Group, date: Int {
    dated_by(lots, part, date)
      == dated_by(result.older, part, date)
        + dated_by(result.newer, part, date)
        + dated_by(result.others, part, date)
  }

  claim every date: Int {
    dated_by(result.older, group, date) == min(amount, dated_by(lots, group, date))
  }

  claim every lot in result.older { group.has(lot.stage) }
  claim every lot in result.newer { group.has(lot.stage) }
  claim every lot in result.others { not group.has(lot.stage) }

  var parts = Split {}, left = amount
  sorted = lots.sorted_by(lot => lot.rank())
  for at, lot in sorted {
    invariant every part: Group, date: Int {
      dated_by(sorted[..at], part, date)
        == dated_by(parts.older, part, date)
          + dated_by(parts.newer, part, date)
          + dated_by(parts.others, part, date)
    }

    invariant left == amount - min(amount, dated_by(sorted[..at], group, end_of_time))
    invariant every date: Int {
      dated_by(parts.older, group, date) == min(amount, dated_by(sorted[..at], group, date))
    }

    if not group.has(lot.stage) {
      parts.others.push(lot)
      continue
    }

    prove every date: Int {
      if lot.since.micros() <= date {
        dated_by(sorted[..at], group, date) == dated_by(sorted[..at], group, end_of_time)
      }
    }

    older = min(left, lot.quantity)
    left -= older
    if older > 0 { parts.older.push(Lot { ..lot, quantity: older }) }
    if older < lot.quantity {
      parts.newer.push(Lot { ..lot, quantity: lot.quantity - older })
    }
  }

  parts
}
