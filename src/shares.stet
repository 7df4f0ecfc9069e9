// The most of one item that a site still needs under each name: the item's own, and those of kits.
// Shares may overlap, since a site can restate its kits as loose items.
import ./amount { Amount }
import ./lots { Quantity }

pub type Shares { by_name: Map<Text, Quantity> = Map() }

pub fn Shares.new() -> Shares { Shares {} }

pub fn Shares.under(self, name: Text) -> Quantity {
  claim 0 <= result <= @total()

  @by_name.get(name) else 0
}

pub spec fn Shares.total(self) -> Int { @by_name.values().sum() }

pub spec fn Shares.total_except(self, is_excepted: fn(Text) -> Bool) -> Int {
  @by_name.entry_list().sum(share => if is_excepted(share.key) { 0 } else { share.value })
}

pub fn Shares.names(self) -> List<Text> {
  claim every name: Text { result.has(name) == (@under(name) > 0) }

  @by_name.filter((_, share) => share > 0).keys()
}

// The total itself isn't bounded by an Int.
pub fn Shares.total_up_to(self, most: Quantity) -> Quantity {
  claim result == min(@total(), most)

  Int(min(@by_name.values().sum(share => i128(share)), i128(most)))
}

pub fn Shares.limit_to(edit self, most: Quantity) {
  claim every name: Text { @under(name) == min((old self).under(name), most) }
  claim @total() >= min((old self).total(), most)

  for _, edit share in @by_name { share = min(share, most) }
}

pub fn Shares.add(edit self, amount: Amount) {
  claim every name: Text { @under(name) == (old self).under(name) + amount.under(name) }
  claim @total() == (old self).total() + amount.quantity

  for name, units in amount.by_name {
    invariant every other: Text {
      @under(other)
        == (old self).under(other) + if _rest.has(other) { 0 } else { amount.under(other) }
    }

    invariant @total() + _rest.entry_list().sum(line => line.value)
      == (old self).total() + amount.quantity

    @by_name.get_or_insert(name, 0) += units
  }
}

pub fn Shares.subtract(edit self, amount: Amount) {
  claim every name: Text {
    @under(name) == max((old self).under(name) - amount.under(name), 0)
  }

  claim @total() >= (old self).total() - amount.quantity

  for name, units in amount.by_name {
    invariant every other: Text {
      @under(other)
        == max((old self).under(other) - if _rest.has(other) { 0 } else { amount.under(other) }, 0)
    }

    invariant @total() - _rest.entry_list().sum(line => line.value)
      >= (old self).total() - amount.quantity

    if edit @by_name.get(name) is some(share) { share = max(share - units, 0) }
  }
}

// Forgets the shares of the names that `amount` has.
pub fn Shares.forget(edit self, amount: Amount) {
  claim every name: Text {
    @under(name) == if amount.by_name.has(name) { 0 } else { (old self).under(name) }
  }

  claim @total() == (old self).total_except(name => amount.by_name.has(name))

  @by_name.retain((name, _) => not amount.by_name.has(name))
}
