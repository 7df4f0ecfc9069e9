// The library: folds a log of requests and shipments into each site's true unmet need.
import json { Json }
import ./balance { Balance }
import ./entries { Entry }
import ./ledger { Notice, Refused }
import ./setup { Catalog, Problem, Setup }

pub data Report {
  as_of: Moment,
  // The longest wait comes first, and needs that are met come last.
  balances: List<Balance>,
  notices: List<Notice>,
  // How many entries were left out because they're dated after `as_of`.
  later_entries: Int,
}

pub Report is Json

// Reports how things stood at `as_of`. The log may be in any order. It fails with a Problem for a
// bad setup, and with Refused for the earliest bad entry, since a report that skipped one could
// have goods sent twice.
pub fn reconcile(setup: Setup, log: [Entry], as_of: Moment) -> Report fails Problem | Refused {
  known = log.filter(entry => entry.at <= as_of)
  folded = ledger.fold(Catalog.new(setup), known)

  var balances = List<Balance>()
  for (site, item), account in folded.accounts {
    if account.need.requested == 0 and account.sent == 0 { continue }
    balances.push(Balance.new(site, item, account, setup.escalations, as_of))
  }

  balances.sort_by(
    row => (row.waiting_since is none, row.waiting_since else as_of, row.site[..], row.item[..])
  )
  Report { as_of, balances, notices: folded.notices, later_entries: log.size - known.size }
}
