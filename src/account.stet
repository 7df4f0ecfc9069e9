// One site's need for one item, with the goods that were sent for it and the names that it was
// asked for under.
import ./amount { Amount, is_under_some_name }
import ./lots { Load, Quantity }
import ./need { Decided, Lowered, Need }
import ./parts { Outcome, Settled }
import ./setup { Problem }
import ./shares { Shares }

pub type Account {
  pub readonly need: Need,
  pub readonly sent: Quantity = 0,
  pub readonly lost: Quantity = 0,
  // The units that left by a diversion, which are kept only to make the sum below exact. `lost` is
  // rounded as if diverted goods had stayed aboard. So after a diversion, a loss or a recovery of
  // substitutes can change it by more or less than what is on the way, and the difference goes
  // here.
  diverted: Quantity = 0,
  shares: Shares,
}
  // Every unit that was sent is on its way, has arrived, was lost or was diverted.
  claim @sent == @need.on_the_way() + @need.received + @need.surplus + @lost + @diverted
  // No need outlasts the site's word for it.
  claim @need.outstanding() <= @shares.total()

pub fn Account.new() -> Account {
  claim result.need.requested == 0 and result.sent == 0

  Account { need: Need.new(), shares: Shares.new() }
}

// Goods that arrive may have served any name, so no share is more than the whole need.
pub spec fn Account.share(self, name: Text) -> Int { min(@shares.under(name), @need.outstanding()) }

// How much of the need may be under the names that a count leaves out.
pub spec fn Account.left_out(self, is_counted: fn(Text) -> Bool) -> Int {
  min(@shares.total_except(is_counted), @need.outstanding())
}

pub fn Account.request(edit self, item: Str, at: Moment, amount: Amount) {
  claim fails == (old @need.requested + amount.quantity > Int.max_value())
  claim if succeeds { @need.is_after_request(old @need, at, amount.quantity) }
  claim if succeeds {
    every name: Text { @share(name) == (old self).share(name) + amount.under(name) }
  }

  check_room(@need, item, amount.quantity)

  // A share that has been met mustn't grow back with the need.
  @shares.limit_to(@need.lots.total(:any_stage))
  @shares.add(amount)
  @need.add(at, amount.quantity)
}

// What a count did. The names that it left out make it only a minimum.
pub data Counted { left_out: List<Text>, lowered: Lowered? }

// A site that asked for kits and for loose soap, and restates only one of them, hasn't withdrawn
// the other.
pub fn Account.count(edit self, item: Str, at: Moment, amount: Amount) -> Counted {
  spec added = max(amount.quantity - (old @need).outstanding(), 0)

  claim fails == (old @need.requested + added > Int.max_value())
  claim if succeeds {
    every name: Text {
      result.left_out.has(name) == ((old self).share(name) > 0 and not amount.by_name.has(name))
    }
  }

  claim if succeeds {
    @need.is_after_count(
      old @need,
      at,
      amount.quantity,
      (old self).left_out(name => amount.by_name.has(name)),
    )
  }

  claim if succeeds {
    every name: Text {
      @share(name) == (amount.by_name.get(name) else (old self).share(name))
    }
  }

  // A count is exact once the names that it leaves out have no share, and it cancels none that do.
  claim if succeeds and result.left_out.is_empty() { @need.lacking() == amount.quantity }
  claim if succeeds {
    every name in result.left_out {
      @need.lacking() >= min((old self).share(name), (old @need).lacking())
    }
  }

  outstanding = @need.lots.total(:any_stage)
  check_room(@need, item, max(amount.quantity - outstanding, 0))
  @shares.forget(amount)
  lowered = @need.restate(at, amount.quantity, @shares.total_up_to(outstanding))

  @shares.limit_to(outstanding)
  left_out = @shares.names()
  @shares.add(amount)
  Counted { left_out, lowered }
}

// Every other total of requested units is a part of `requested`, so it fits if that does.
fn check_room(need: Need, item: Str, quantity: Quantity) {
  if need.requested.checked_add(quantity) is none { fail Problem.too_many(item) }
}

pub type Decision = approve | decline | withdraw

// What so many units under one name count for in a withdrawal or a decline.
pub spec fn Account.cancelable_as(self, item: Text, name: Text, units: Int) -> Int {
  if name == item { units } else { min(units, @share(name)) }
}

// The same for all the units of an amount.
pub spec fn Account.cancelable_units(self, item: Text, listed: Amount) -> Int {
  listed.by_name.entry_list().sum(line => @cancelable_as(item, line.key, line.value))
}

// An entry's goods may have more names than one item's amount does, and in another order.
pub proof fn cancelable_is_sum_over(account: Account, item: Text, listed: Amount, names: [Text]) {
  require every later in 0..names.size {
    every earlier in 0..later { names[earlier] != names[later] }
  }

  require every name: Text { names.has(name) or listed.under(name) == 0 }
  claim account.cancelable_units(item, listed)
    == names.sum(name => account.cancelable_as(item, name, listed.under(name)))

  if names.last() is some(last) {
    cancelable_is_sum_over(account, item, listed.without(last), names[..names.size - 1])
  } else {
    is_under_some_name(listed)
  }
}

// The part of `listed` that a withdrawal or a decline applies to. Beyond its share, a kit would
// cancel what the site asked for under other names.
fn Account.cancelable(self, item: Text, listed: Amount) -> Amount {
  claim result.quantity == @cancelable_units(item, listed)
  claim every name: Text {
    result.under(name) == @cancelable_as(item, name, listed.under(name))
  }

  outstanding = @need.lots.total(:any_stage)
  var rest = copy listed, part = Amount.new()
  for name, units in listed.by_name {
    invariant every other: Text {
      rest.under(other) + part.under(other) == listed.under(other)
        and part.under(other)
          == if _rest.has(other) { 0 } else { @cancelable_as(item, other, listed.under(other)) }
    }

    invariant part.quantity
        + _rest.entry_list().sum(line => @cancelable_as(item, line.key, line.value))
      == @cancelable_units(item, listed)

    most = if name == item { units } else { min(@shares.under(name), outstanding) }
    rest.move_to(edit part, name, most)
  }

  part
}

// Since `before`, no name's share has changed, except to stay within the need.
pub spec fn Account.has_same_shares(self, before: Account) -> Bool {
  every name: Text { @share(name) == min(before.share(name), @need.outstanding()) }
}

// A decision moves no goods, asks for nothing and changes no unit's date.
pub spec fn Account.is_after_decision(
  self,
  before: Account,
  decision: Decision,
  units: Int,
) -> Bool {
  was = before.need
  @need.requested == was.requested
    and @need.has_same_goods(was)
    and (decision is :withdraw or @has_same_shares(before))
    and match decision {
      :approve => @need.is_after_approval(was, units)
      :decline => @need.declined == was.declined + min(units, was.lots.units(:open))
        and @need.withdrawn == was.withdrawn
        and every date: Int {
          @need.outstanding_by(date) == was.outstanding_by(date)
            and @need.lacking_by(date) <= was.lacking_by(date)
        }
      :withdraw => @need.has_settled_declined(was, max(units - was.lacking(), 0))
        and every date: Int {
          @need.lacking_by(date) == min(max(was.lacking() - units, 0), was.lacking_by(date))
        }
    }
}

// A withdrawal or a decline takes no more of a kit than its share. An approval isn't limited.
pub fn Account.decide(edit self, item: Text, decision: Decision, listed: Amount) -> Decided {
  claim @is_after_decision(
    old self,
    decision,
    if decision is :approve { listed.quantity } else { (old self).cancelable_units(item, listed) },
  )

  claim if decision is :withdraw {
    every name: Text { @has_lowered_share(old self, name, listed.under(name)) }
  }

  // What the agency says it will send, and the site still asks for, is to send or on its way.
  claim if decision is :approve {
    @need.lots.units(:only(:approved)) + @need.lots.units(:traveling)
      >= min(listed.quantity, (old @need).outstanding())
  }

  match decision {
    :approve => @need.approve(listed.quantity)
    :decline => Decided { units: @need.decline(@cancelable(item, listed).quantity) }
    :withdraw => {
      canceled = @cancelable(item, listed)
      @shares.limit_to(@need.lots.total(:any_stage))
      @shares.subtract(canceled)
      Decided { units: @need.withdraw(canceled.quantity) }
    }
  }
}

pub spec fn Account.has_lowered_share(self, before: Account, name: Text, units: Int) -> Bool {
  @share(name) == min(max(before.share(name) - units, 0), @need.outstanding())
}

// Returns how many of the units are spare.
pub fn Account.dispatch(edit self, item: Str, load: Load, units: Quantity) -> Quantity {
  claim fails == (old @sent + units > Int.max_value())
  claim if succeeds {
    @need.has_load_changed(old @need, load, units)
      and @need.has_same_request(old @need)
      and @need.surplus == old @need.surplus
      and @lost == old @lost
      and @has_same_shares(old self)
  }

  @sent = @sent.checked_add(units) else fail Problem.too_many(item)
  @need.start_expecting(load, units)
}

// So many units have had this outcome since `before`, and `lost` has changed by `lost_change`.
pub spec fn Account.is_after_settlement(
  self,
  before: Account,
  outcome: Outcome,
  units: Int,
  lost_change: Int,
) -> Bool {
  was = before.need
  @need.on_the_way() == was.on_the_way() + outcome.change_on_the_way(units)
    and @sent == before.sent
    and @lost == before.lost + lost_change
    and match outcome {
      :lost | :diverted => @need.has_same_request(was)
        and @need.surplus == was.surplus
        and @need.has_kept_oldest_traveling(was)
      :recovered => @need.has_same_request(was) and @need.surplus == was.surplus
      :arrived => @need.requested == was.requested
        and @need.declined == was.declined
        and @need.withdrawn == was.withdrawn
        and @need.lacking() == max(was.lacking() - units, 0)
        and @need.outstanding() == max(was.outstanding() - units, 0)
        and every date: Int {
          was.lacking_by(date) - units <= @need.lacking_by(date) <= was.lacking_by(date)
            and @need.declined_by(date) <= was.declined_by(date)
        }
    }
}

// So many units that were dispatched in a kit have had this outcome since `before`. Only those
// that arrive come off its share.
pub spec fn Account.has_settled_as(
  self,
  before: Account,
  outcome: Outcome,
  kit: Text,
  units: Int,
) -> Bool {
  @has_lowered_share(before, kit, if outcome is :arrived { units } else { 0 })
}

// Units that weren't dispatched in kits come off no share, since they may replace what a kit lost.
// Returns how many recovered units are spare.
pub fn Account.settle(edit self, outcome: Outcome, settled: Settled) -> Quantity {
  claim @is_after_settlement(
    old self,
    outcome,
    settled.units,
    outcome.change_lost(settled.lost_units),
  )
  claim @need.has_load_changed(old @need, settled.load, outcome.change_on_the_way(settled.units))
  claim result
    == if outcome is :recovered { max(settled.units - (old @need).lots.units(:open), 0) } else { 0 }
  claim every name: Text {
    @has_settled_as(old self, outcome, name, settled.in_kits.under(name))
  }

  Settled { load, units, lost_units, in_kits, .. } = settled

  // For a loss or a recovery, this is 0 unless a diversion has parted the load's substitutes.
  rounding = units - lost_units
  match outcome {
    :arrived => {
      // allow(slow-guard): the call reads all of the need's lots anyway.
      @need.receive(load, units)
      @shares.subtract(in_kits)
    }
    :lost => {
      // allow(slow-guard): so does this one.
      @need.stop_expecting(load, units)
      @lost += lost_units
      @diverted += rounding
    }
    :recovered => {
      @lost -= lost_units
      @diverted -= rounding
      return @need.start_expecting(load, units)
    }
    :diverted => {
      // allow(slow-guard): and this one.
      @need.stop_expecting(load, units)
      @diverted += units
    }
  }

  0
}
