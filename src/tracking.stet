// The shipments that still have goods on the way, how late they are, and who should hear of it.
import json { Json }
import ./balance { whole_hours }
import ./ledger { Refused }
import ./lots { Quantity }
import ./setup { Catalog }
import ./shipment { Shipment }

pub data ShipmentStatus {
  id: Text,
  site: Text,
  dispatched: Moment,
  due: Moment?,
  // Whole hours since `due`, or none if it isn't overdue.
  hours_overdue: Int?,
  // What is left of each item, with kits opened and substitutes under their own names.
  goods: Map<Text, Quantity>,
  alert: List<Text>,
}

pub ShipmentStatus is Json { writes_null = true }

// Lists the shipments that have goods left. The earliest due comes first, and those with no due
// time last. Ties keep the order of `shipments`.
pub fn on_the_way(
  shipments: Map<Text, Shipment>,
  catalog: Catalog,
  now: Moment,
) -> List<ShipmentStatus> fails Refused {
  var rows = List<ShipmentStatus>()
  for id, sent in shipments {
    if not sent.is_settled() { rows.push(status_of(id, sent, catalog, now)) }
  }

  rows.sort_by(row => (row.due is none, row.due else now))
  rows
}

fn status_of(id: Text, sent: Shipment, catalog: Catalog, now: Moment) -> ShipmentStatus {
  is_overdue = sent.is_overdue(now)
  ShipmentStatus {
    id,
    site: sent.site,
    dispatched: sent.dispatched_at,
    due: sent.due_at,
    hours_overdue: if is_overdue { sent.due_at.map(due => whole_hours(due, now)) } else { none },
    goods: sent.goods_left() catch e { fail Refused { entry: id, reason: :bad_goods(e) } },
    alert: if is_overdue and catalog.routes.get(sent.site) is some(route) {
      [route.alert]
    } else {
      []
    },
  }
}

// The units that shipments which aren't overdue will still deliver, by site and item.
pub fn units_on_time(shipments: Map<Text, Shipment>, now: Moment) -> Map<(Text, Text), Quantity> {
  var units = Map<(Text, Text), Quantity>()
  for _, sent in shipments {
    if sent.is_settled() or sent.is_overdue(now) { continue }
    for part in sent.parts {
      units.get_or_insert((sent.site, part.rate.wanted), 0) += part.expected()
    }
  }

  units
}
