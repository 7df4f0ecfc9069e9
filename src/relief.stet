// The library: folds a log of requests and shipments into each site's true unmet need.
import json { Json }
import ./account { Account }
import ./balance { Balance }
import ./entries { Entry }
import ./ledger { Ledger, Notice, Refused }
import ./setup { Catalog, Escalation, Problem, Setup }

pub data Report {
  as_of: Moment,
  // The longest wait comes first, and needs that are met come last.
  balances: List<Balance>,
  notices: List<Notice>,
  // How many entries were left out because they're dated after `as_of`.
  later_entries: Int,
}

pub Report is Json

// Reports how things stood at `as_of`. The log may be in any order. It fails with a Problem for a
// bad setup, and with Refused for the earliest bad entry, since a report that skipped one could
// have goods sent twice.
pub fn reconcile(setup: Setup, log: [Entry], as_of: Moment) -> Report fails Problem | Refused {
  claim if succeeds {
    result.shows(ledger.fold(Catalog.new(setup), known_at(log, as_of)), setup.escalations, as_of)
  }

  claim if succeeds { result.later_entries == log.count(entry => entry.at > as_of) }

  known = known_at(log, as_of)
  folded = ledger.fold(Catalog.new(setup), known)

  var balances = List<Balance>()
  for (site, item), account in folded.accounts {
    invariant every row in balances {
      row.shows(folded.account(row.site, row.item), setup.escalations, as_of)
    }

    invariant every place: Text, name: Text {
      rows_for(balances, place, name)
        == if is_listed(folded.account(place, name)) and not _rest.has((place, name)) {
          1
        } else {
          0
        }
    }

    if account.need.requested == 0 and account.sent == 0 { continue }
    balances.push(Balance.new(site, item, account, setup.escalations, as_of))
  }

  balances.sort_by(
    row => (row.waiting_since is none, row.waiting_since else as_of, row.site[..], row.item[..])
  )
  Report { as_of, balances, notices: folded.notices, later_entries: log.size - known.size }
}

fn known_at(log: [Entry], as_of: Moment) -> List<Entry> {
  claim identical(result, log.filter(entry => entry.at <= as_of))

  log.filter(entry => entry.at <= as_of)
}

// Each site and item that anything was asked for or sent for has one row, which shows its account.
spec fn Report.shows(self, folded: Ledger, escalations: [Escalation], as_of: Moment) -> Bool {
  @as_of == as_of
    and (every row in @balances {
      row.shows(folded.account(row.site, row.item), escalations, as_of)
    })
    and every site: Text, item: Text {
      rows_for(@balances, site, item) == if is_listed(folded.account(site, item)) { 1 } else { 0 }
    }
}

spec fn rows_for(balances: [Balance], site: Text, item: Text) -> Int {
  balances.count(row => row.site == site and row.item == item)
}

spec fn is_listed(account: Account) -> Bool { account.need.requested > 0 or account.sent > 0 }
