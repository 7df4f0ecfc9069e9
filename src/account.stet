// One site's need for one item, with the goods that were sent for it and the names that it was
// asked for under.
import ./lots { Load, Quantity }
import ./need { Need }
import ./setup { Amount, Goods, Problem }
import ./shipment { Outcome }

pub type Account {
  pub readonly need: Need,
  pub readonly sent: Quantity = 0,
  pub readonly lost: Quantity = 0,
  // The names that the present need was asked for under: the item's own, and those of kits.
  asked_as: Set<Text> = Set(),
}
  // Every unit that was sent is on its way, has arrived or was lost.
  claim @sent == @need.on_the_way() + @need.received + @need.surplus + @lost

pub fn Account.new() -> Account {
  claim result.need.requested == 0 and result.sent == 0

  Account { need: Need.new() }
}

// A name is forgotten once the need has been met.
pub spec fn Account.is_asked_as(self, name: Text) -> Bool {
  @need.outstanding() > 0 and @asked_as.has(name)
}

pub fn Account.request(edit self, item: Str, at: Moment, amount: Amount, goods: Goods) {
  claim if succeeds { @need.is_after_request(old @need, at, amount.quantity) }
  claim if succeeds {
    every name: Text {
      @asked_as.has(name) == ((old self).is_asked_as(name) or is_asked_for(name, amount, goods))
    }
  }

  check_room(@need, item, amount.quantity)
  @forget_names_if_met()
  @note_names(amount, goods)
  @need.add(at, amount.quantity)
}

// A site that asked for kits and for loose soap, and restates only one of them, hasn't withdrawn
// the other. Returns the names that the count leaves out, which make it only a minimum.
pub fn Account.count(edit self, item: Str, at: Moment, amount: Amount, goods: Goods) -> List<Text> {
  claim if succeeds {
    every name: Text {
      result.has(name) == ((old self).is_asked_as(name) and not amount.names.has(name))
    }
  }

  claim if succeeds {
    @need.is_after_count(old @need, at, amount.quantity, not result.is_empty())
  }

  claim if succeeds {
    every name: Text {
      @asked_as.has(name)
        == ((not result.is_empty() and (old self).is_asked_as(name))
          or is_asked_for(name, amount, goods))
    }
  }

  check_room(@need, item, max(amount.quantity - @need.lots.total(:lacking), 0))
  @forget_names_if_met()

  left_out = @asked_as.difference(amount.names).keys()
  if left_out.is_empty() {
    @asked_as.clear()
    @need.restate(at, amount.quantity)
  } else {
    @need.raise_to(at, amount.quantity)
  }

  @note_names(amount, goods)
  left_out
}

// Every other total of requested units is a part of `requested`, so it fits if that does.
fn check_room(need: Need, item: Str, quantity: Quantity) {
  if need.requested.checked_add(quantity) is none { fail Problem.too_many(item) }
}

fn Account.forget_names_if_met(edit self) {
  if @need.lots.total(:any_stage) == 0 { @asked_as.clear() }
}

spec fn is_asked_for(name: Text, amount: Amount, goods: Goods) -> Bool {
  amount.names.has(name) and (goods.get(name) else 0) > 0
}

fn Account.note_names(edit self, amount: Amount, goods: Goods) {
  claim identical(self, Account { ..old self, asked_as: @asked_as })
  claim every name: Text {
    @asked_as.has(name) == ((old @asked_as).has(name) or is_asked_for(name, amount, goods))
  }

  for name in amount.names {
    if goods[name] > 0 { @asked_as.add(name) }
  }
}

pub type Decision = approve | decline | withdraw

// No name has been added since `before`, and none has been forgotten while the need lasts.
pub spec fn Account.has_same_names(self, before: Account) -> Bool {
  every name: Text {
    @is_asked_as(name) == (@need.outstanding() > 0 and before.is_asked_as(name))
  }
}

// A decision moves no goods, asks for nothing and changes no unit's date.
pub spec fn Account.is_after_decision(
  self,
  before: Account,
  decision: Decision,
  units: Int,
) -> Bool {
  was = before.need
  @need.requested == was.requested
    and @need.has_same_goods(was)
    and @has_same_names(before)
    and match decision {
      :approve => @need.has_same_request(was)
        and @need.lots.units(:only(:pending)) == max(was.lots.units(:only(:pending)) - units, 0)
      :decline => @need.declined == was.declined + min(units, was.lots.units(:open))
        and @need.withdrawn == was.withdrawn
        and every date: Int {
          @need.outstanding_by(date) == was.outstanding_by(date)
            and @need.lacking_by(date) <= was.lacking_by(date)
        }
      :withdraw => @need.has_settled_declined(was, max(units - was.lacking(), 0))
        and every date: Int {
          @need.lacking_by(date) == min(max(was.lacking() - units, 0), was.lacking_by(date))
        }
    }
}

// Returns how many of the units there were to decide on.
pub fn Account.decide(edit self, decision: Decision, quantity: Quantity) -> Quantity {
  claim @is_after_decision(old self, decision, quantity)

  match decision {
    :approve => @need.approve(quantity)
    :decline => @need.decline(quantity)
    :withdraw => @need.withdraw(quantity)
  }
}

// Returns how many of the units are spare.
pub fn Account.dispatch(edit self, item: Str, load: Load, units: Quantity) -> Quantity {
  claim if succeeds {
    @need.has_load_changed(old @need, load, units)
      and @need.has_same_request(old @need)
      and @need.surplus == old @need.surplus
      and @lost == old @lost
      and @has_same_names(old self)
  }

  @sent = @sent.checked_add(units) else fail Problem.too_many(item)
  @need.dispatch(load, units)
}

// So many units have arrived or been lost since `before`.
pub spec fn Account.is_after_settlement(
  self,
  before: Account,
  outcome: Outcome,
  units: Int,
) -> Bool {
  was = before.need
  @need.on_the_way() == was.on_the_way() - units
    and @sent == before.sent
    and @has_same_names(before)
    and match outcome {
      :lost => @lost == before.lost + units
        and @need.has_same_request(was)
        and @need.has_kept_oldest_aboard(was)
      :arrived => @lost == before.lost
        and @need.requested == was.requested
        and @need.declined == was.declined
        and @need.withdrawn == was.withdrawn
        and @need.lacking() == max(was.lacking() - units, 0)
        and every date: Int {
          was.lacking_by(date) - units <= @need.lacking_by(date) <= was.lacking_by(date)
            and @need.declined_by(date) <= was.declined_by(date)
        }
    }
}

pub fn Account.settle(edit self, outcome: Outcome, load: Load, units: Quantity) {
  claim @is_after_settlement(old self, outcome, units)
  claim @need.has_load_changed(old @need, load, -units)

  match outcome {
    // allow(slow-guard): the call reads all of the need's lots anyway.
    :arrived => @need.receive(load, units)
    :lost => {
      // allow(slow-guard): so does this one.
      @need.lose(load, units)
      @lost += units
    }
  }
}
