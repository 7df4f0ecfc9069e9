// The shipments that still have goods on the way, how late they are, and who should hear of it.
import json { Json }
import ./balance { is_whole_hours, whole_hours }
import ./lots { Quantity }
import ./parts { units_to_come_in }
import ./refusal { Refused }
import ./setup { Catalog }
import ./shipment { Shipment }

pub data ShipmentStatus {
  id: Text,
  site: Text,
  dispatched: Moment,
  due: Moment?,
  // Whole hours since `due`, or none if it isn't overdue.
  hours_overdue: Int?,
  // What is left of each item, with kits opened and substitutes under their own names.
  goods: Map<Text, Quantity>,
  alert: List<Text>,
}

pub ShipmentStatus is Json { writes_null = true }

spec fn is_past_due(sent: Shipment, now: Moment) -> Bool { sent.due_at is some(due) and due < now }

spec fn is_status_of(row: ShipmentStatus, sent: Shipment, catalog: Catalog, now: Moment) -> Bool {
  row.site == sent.site
    and row.dispatched == sent.dispatched_at
    and row.due == sent.due_at
    and sent.has_left(row.goods)
    and (row.hours_overdue is not none) == is_past_due(sent, now)
    and (if row.hours_overdue is some(hours) and sent.due_at is some(due) {
      is_whole_hours(hours, due, now)
    })
    and if is_past_due(sent, now) and catalog.routes.get(sent.site) is some(route) {
      row.alert.size == 1 and row.alert[0] == route.alert
    } else {
      row.alert.is_empty()
    }
}

// Each shipment that has goods left has one row, which shows it, and the earliest due comes first.
pub spec fn is_list_of(
  rows: [ShipmentStatus],
  shipments: Map<Text, Shipment>,
  catalog: Catalog,
  now: Moment,
) -> Bool {
  (every row in rows {
    shipments.get(row.id) is some(sent) and is_status_of(row, sent, catalog, now)
  })
    and (every id: Text {
      rows.count(row => row.id == id) == if has_goods_left(shipments, id) { 1 } else { 0 }
    })
    and every later in 0..rows.size {
      every earlier in 0..later {
        if rows[later].due is some(last) { rows[earlier].due is some(first) and first <= last }
      }
    }
}

spec fn has_goods_left(shipments: Map<Text, Shipment>, id: Text) -> Bool {
  shipments.get(id) is some(sent) and not sent.is_settled()
}

// Lists the shipments that have goods left. The earliest due comes first, and those with no due
// time last. Ties keep the order of `shipments`.
pub fn on_the_way(
  shipments: Map<Text, Shipment>,
  catalog: Catalog,
  now: Moment,
) -> List<ShipmentStatus> fails Refused {
  claim if succeeds { is_list_of(result, shipments, catalog, now) }

  var rows = List<ShipmentStatus>()
  for id, sent in shipments {
    invariant every row in rows {
      shipments.get(row.id) is some(done) and is_status_of(row, done, catalog, now)
    }

    invariant every other: Text {
      rows.count(row => row.id == other)
        == if has_goods_left(shipments, other) and not _rest.has(other) { 1 } else { 0 }
    }

    if not sent.is_settled() { rows.push(status_of(id, sent, catalog, now)) }
  }

  rows.sort_by(row => (row.due is none, row.due else now))
  rows
}

fn status_of(id: Text, sent: Shipment, catalog: Catalog, now: Moment) -> ShipmentStatus {
  claim if succeeds { result.id == id }
  claim if succeeds and not sent.is_settled() { is_status_of(result, sent, catalog, now) }

  is_overdue = sent.is_overdue(now)
  ShipmentStatus {
    id,
    site: sent.site,
    dispatched: sent.dispatched_at,
    due: sent.due_at,
    hours_overdue: if is_overdue { sent.due_at.map(due => whole_hours(due, now)) } else { none },
    goods: sent.goods_left() catch e { fail Refused { entry: id, reason: :bad_goods(e) } },
    alert: if is_overdue and catalog.routes.get(sent.site) is some(route) {
      [route.alert]
    } else {
      []
    },
  }
}

// The units of an item that would still reach a site if all that is past its due time were lost.
pub spec fn left_without_overdue(
  shipments: Map<Text, Shipment>,
  site: Text,
  item: Text,
  now: Moment,
) -> Int {
  shipments.values().sum(sent => if sent.site == site and not is_past_due(sent, now) {
    units_to_come_in(sent.parts, item, none)
  } else {
    0
  })
}

// The units that shipments which aren't overdue will still deliver, by site and item.
pub fn units_on_time(shipments: Map<Text, Shipment>, now: Moment) -> Map<(Text, Text), Quantity> {
  claim every site: Text, item: Text {
    (result.get((site, item)) else 0) == left_without_overdue(shipments, site, item, now)
  }

  var units = Map<(Text, Text), Quantity>()
  for _, sent in shipments {
    invariant every site: Text, item: Text {
      (units.get((site, item)) else 0)
          + _rest.entry_list()
            .sum(later => if later.value.site == site and not is_past_due(later.value, now) {
              units_to_come_in(later.value.parts, item, none)
            } else {
              0
            })
        == left_without_overdue(shipments, site, item, now)
    }

    prove if sent.is_settled() {
      every item: Text { units_to_come_in(sent.parts, item, none) == 0 }
    }

    if sent.is_settled() or sent.is_overdue(now) { continue }

    spec earlier = units
    for at, part in sent.parts {
      invariant every site: Text, item: Text {
        (units.get((site, item)) else 0)
          == (earlier.get((site, item)) else 0)
            + if site == sent.site { units_to_come_in(sent.parts[..at], item, none) } else { 0 }
      }

      units.get_or_insert((sent.site, part.rate.wanted), 0) += part.expected()
    }
  }

  units
}
