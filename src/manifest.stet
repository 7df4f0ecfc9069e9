// What a new shipment leaves with: the goods that a dispatch lists, or what a diversion finds left.
import ./amount { Amount }
import ./entries { Dispatch }
import ./lots { Quantity }
import ./setup { Catalog, Goods, Substitute }
import ./shipment { Shipment }

// The goods of one item that leave for one need, and how many of them are in each kit.
pub data Line { rate: Substitute, quantity: Quantity, in_kits: Amount = Amount.new() }

pub spec fn goods_listed(lines: [Line], item: Text) -> Int {
  lines.sum(line => if line.rate.item == item { line.quantity } else { 0 })
}

pub spec fn units_listed(lines: [Line], wanted: Text) -> Int {
  lines.sum(line => if line.rate.wanted == wanted { line.rate.worth(line.quantity) } else { 0 })
}

pub spec fn kit_units_listed(lines: [Line], wanted: Text, kit: Text) -> Int {
  lines.sum(line => if line.rate.wanted == wanted { line.in_kits.under(kit) } else { 0 })
}

// The units of `wanted` in a dispatch: its own, loose or in kits, and what its substitutes are
// worth.
pub spec fn units_sent(catalog: Catalog, dispatch: Dispatch, wanted: Text) -> Int {
  (if dispatch.goods is some(goods) { catalog.units(goods, wanted) } else { 0 })
    + if dispatch.in_place_of.get(wanted) is some(goods) {
      worth_of(catalog, goods, wanted)
    } else {
      0
    }
}

// The units of `item` that a dispatch sends in one kit. Loose goods and substitutes are in none.
pub spec fn units_packed(catalog: Catalog, dispatch: Dispatch, item: Text, kit: Text) -> Int {
  goods = dispatch.goods else return 0
  if kit == item { 0 } else { catalog.units_as(goods, kit, item) else 0 }
}

spec fn worth_of(catalog: Catalog, goods: Goods, wanted: Text) -> Int {
  goods.entry_list().sum(line => catalog.worth(line.key, wanted, line.value))
}

// Lists a dispatch's items, each with the need that it's for. Substitutes come last.
pub fn lines_dispatched(catalog: Catalog, dispatch: Dispatch) -> List<Line> {
  claim if succeeds {
    every wanted: Text {
      units_listed(result, wanted) == units_sent(catalog, dispatch, wanted)
    }
  }

  claim if succeeds {
    every item: Text, kit: Text {
      kit_units_listed(result, item, kit) == units_packed(catalog, dispatch, item, kit)
    }
  }

  var lines = List<Line>()
  if dispatch.goods is some(goods) {
    amounts = catalog.unpack(goods)
    for item, amount in amounts {
      invariant every wanted: Text {
        units_listed(lines, wanted)
          == if _rest.has(wanted) { 0 } else { catalog.units(goods, wanted) }
      }

      invariant every wanted: Text, kit: Text {
        kit_units_listed(lines, wanted, kit)
          == if _rest.has(wanted) { 0 } else { units_packed(catalog, dispatch, wanted, kit) }
      }

      rate = Substitute { item, wanted: item }
      lines.push(Line { rate, quantity: amount.quantity, in_kits: amount.without(item) })
    }
  }

  for wanted, goods in dispatch.in_place_of {
    invariant every other: Text {
      units_listed(lines, other)
        == units_sent(catalog, dispatch, other)
          - if _rest.get(other) is some(later) { worth_of(catalog, later, other) } else { 0 }
    }

    invariant every other: Text, kit: Text {
      kit_units_listed(lines, other, kit) == units_packed(catalog, dispatch, other, kit)
    }

    spec earlier = lines
    for item, quantity in goods {
      invariant every other: Text {
        units_listed(lines, other)
          == units_listed(earlier, other)
            + if other == wanted {
              worth_of(catalog, goods, wanted)
                - _rest.entry_list().sum(line => catalog.worth(line.key, wanted, line.value))
            } else {
              0
            }
      }

      invariant every other: Text, kit: Text {
        kit_units_listed(lines, other, kit) == units_packed(catalog, dispatch, other, kit)
      }

      lines.push(Line { rate: catalog.substitute(item, wanted), quantity })
    }
  }

  lines
}

// Lists what is left of a shipment, in its own order.
pub fn lines_left(sent: Shipment) -> List<Line> {
  claim every item: Text { goods_listed(result, item) == sent.aboard(item) }

  sent.parts.map(part => Line {
    rate: part.rate,
    quantity: part.unsettled(),
    in_kits: part.in_kits,
  })
}
