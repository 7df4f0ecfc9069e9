// The library: folds a log of requests and shipments into each site's true unmet need.

pub module

import json { Json }
import ./src/account { Account }
import ./src/balance { balance_of, is_balance_of }
import ./src/entries
import ./src/ledger { Ledger }
import ./src/lots
import ./src/notice
import ./src/refusal
import ./src/setup as setups { Catalog }
import ./src/tracking

// What the officer provides.
pub type Setup = setups.Setup
pub type Substitute = setups.Substitute
pub type Escalation = setups.Escalation
pub type Route = setups.Route
pub type RouteHours = setups.RouteHours
pub type Name = setups.Name
pub type Positive = setups.Positive

// The log.
pub type Entry = entries.Entry
pub type Event = entries.Event
pub type SiteGoods = entries.SiteGoods
pub type Dispatch = entries.Dispatch
pub type Settlement = entries.Settlement
pub type Delay = entries.Delay
pub type Diversion = entries.Diversion
pub type Goods = setups.Goods
pub type Quantity = lots.Quantity

// Failures.
pub type BadLine = entries.BadLine
pub type Problem = setups.Problem
pub type Refused = refusal.Refused
pub type Reason = refusal.Reason

// The report.
pub type Balance = balance.Balance
pub type ShipmentStatus = tracking.ShipmentStatus
pub type Notice = notice.Notice

pub data Report {
  as_of: Moment,
  // The longest wait comes first, and needs that are met come last.
  balances: List<Balance>,
  // Those with goods left. The earliest due comes first, and those with no due time come last.
  shipments: List<ShipmentStatus>,
  notices: List<Notice>,
  // How many entries were left out because they're dated after `as_of`.
  later_entries: Int,
}

pub Report is Json

// Reads a log that has a JSON entry on each line.
pub fn parse_log(text: Str) -> List<Entry> fails BadLine { entries.parse_log(text) }

// Reports how things stood at `as_of`. The log may be in any order. It fails with a Problem for a
// bad setup, and with Refused for the earliest bad entry, since a report that skipped one could
// have goods sent twice.
pub fn reconcile(setup: Setup, log: [Entry], as_of: Moment) -> Report fails Problem | Refused {
  claim if succeeds {
    result.shows(ledger.fold(Catalog.new(setup), known_at(log, as_of)), setup.escalations, as_of)
  }

  claim if succeeds {
    result.tracks(ledger.fold(Catalog.new(setup), known_at(log, as_of)), Catalog.new(setup))
  }

  claim if succeeds { result.later_entries == log.count(entry => entry.at > as_of) }

  known = known_at(log, as_of)
  catalog = Catalog.new(setup)
  folded = ledger.fold(catalog, known)
  shipments = tracking.on_the_way(folded.shipments, catalog, as_of)
  units_on_time = tracking.units_on_time(folded.shipments, as_of)

  var balances = List<Balance>()
  for (site, item), account in folded.accounts {
    invariant every row in balances {
      is_balance_of(row, folded.account(row.site, row.item), setup.escalations, as_of)
    }

    invariant every row in balances { has_true_risk(row, folded, as_of) }
    invariant every place: Text, name: Text {
      rows_for(balances, place, name)
        == if is_listed(folded.account(place, name)) and not _rest.has((place, name)) {
          1
        } else {
          0
        }
    }

    if account.need.requested == 0 and account.sent == 0 { continue }
    on_time = units_on_time.get((site, item)) else 0
    prove on_time <= folded.units_to_come(site, item, none) == account.need.carried(none)
    balances.push(balance_of(site, item, account, on_time, setup.escalations, as_of))
  }

  balances.sort_by(
    row => (row.waiting_since is none, row.waiting_since else as_of, row.site[..], row.item[..])
  )
  Report {
    as_of,
    balances,
    shipments,
    notices: folded.notices,
    later_entries: log.size - known.size,
  }
}

fn known_at(log: [Entry], as_of: Moment) -> List<Entry> {
  claim identical(result, log.filter(entry => entry.at <= as_of))

  log.filter(entry => entry.at <= as_of)
}

// Each site and item that anything was asked for or sent for has one row, which shows its account.
spec fn Report.shows(self, folded: Ledger, escalations: [Escalation], as_of: Moment) -> Bool {
  @as_of == as_of
    and (every row in @balances {
      is_balance_of(row, folded.account(row.site, row.item), escalations, as_of)
    })
    and every site: Text, item: Text {
      rows_for(@balances, site, item) == if is_listed(folded.account(site, item)) { 1 } else { 0 }
    }
}

// It lists what is on the way, and says how much of that is at risk.
spec fn Report.tracks(self, folded: Ledger, catalog: Catalog) -> Bool {
  tracking.is_list_of(@shipments, folded.shipments, catalog, @as_of)
    and every row in @balances { has_true_risk(row, folded, @as_of) }
}

// What is at risk is how much more would be open if every overdue shipment were lost.
spec fn has_true_risk(row: Balance, folded: Ledger, now: Moment) -> Bool {
  left = tracking.left_without_overdue(folded.shipments, row.site, row.item, now)
  row.open + row.at_risk == max(folded.account(row.site, row.item).need.lacking() - left, 0)
}

spec fn rows_for(balances: [Balance], site: Text, item: Text) -> Int {
  balances.count(row => row.site == site and row.item == item)
}

spec fn is_listed(account: Account) -> Bool { account.need.requested > 0 or account.sent > 0 }
