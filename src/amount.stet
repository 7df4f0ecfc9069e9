// How much of one item some goods come to, in all and under each name: its own, or that of a kit.
import ./lots { Quantity }

pub type Amount {
  pub readonly quantity: Quantity = 0,
  pub readonly by_name: Map<Text, Quantity> = Map(),
}
  claim @by_name.values().sum() == @quantity

pub fn Amount.new() -> Amount { Amount {} }

pub fn Amount.under(self, name: Text) -> Quantity {
  claim result <= @quantity

  @by_name.get(name) else 0
}

pub fn Amount.add_under(edit self, name: Str, units: Quantity) {
  proved require @quantity + units <= Int.max_value()

  @quantity += units
  @by_name.get_or_insert(name, 0) += units
}

pub fn Amount.add(edit self, more: Amount) {
  claim @quantity == old @quantity + more.quantity
  claim every name: Text { @under(name) == (old self).under(name) + more.under(name) }

  for name, units in more.by_name {
    invariant every other: Text {
      @under(other)
        == (old self).under(other) + if _rest.has(other) { 0 } else { more.under(other) }
    }

    invariant @quantity + _rest.entry_list().sum(line => line.value)
      == old @quantity + more.quantity

    @by_name.get_or_insert(name, 0) += units
    @quantity += units
  }
}

pub fn Amount.without(take self, name: Text) -> Amount {
  claim result.quantity == (old self).quantity - (old self).under(name)
  claim every other: Text {
    result.under(other) == if other == name { 0 } else { (old self).under(other) }
  }

  @quantity -= @by_name.swap_remove(name) else 0
  self
}

// Moves up to `most` of what is under one name to another amount.
pub fn Amount.move_to(edit self, edit other: Amount, name: Text, most: Quantity) {
  spec moved = min((old self).under(name), most)

  claim @quantity == old @quantity - moved and other.quantity == (old other).quantity + moved
  claim every any_name: Text {
    @under(any_name) == (old self).under(any_name) - (if any_name == name { moved } else { 0 })
      and other.under(any_name)
        == (old other).under(any_name) + if any_name == name { moved } else { 0 }
  }

  units = min(@under(name), most)
  if units == 0 { return }
  @by_name[name] -= units
  @quantity -= units
  other.by_name.get_or_insert(name, 0) += units
  other.quantity += units
}

pub proof fn is_under_some_name(amount: Amount) {
  claim amount.quantity == 0 or any name, _ in amount.by_name { amount.under(name) > 0 }
}
