// Folds a log into an account for each site and item. What each type of entry does is in ledger/.
import ./account { Account, Counted, Decision, cancelable_is_sum_over }
import ./amount { Amount }
import ./entries { Delay, Dispatch, Diversion, Entry, Event, Settlement, SiteGoods }
import ./lots { Load, Quantity, end_of_time }
import ./manifest {
  Line, goods_listed, kit_units_listed, lines_dispatched, lines_left, units_listed, units_packed,
  units_sent,
}
import ./need { Decided, Lowered }
import ./notice { Concern, Notice }
import ./parts {
  Outcome, Part, Settled, has_loads_below, is_undiverted, kit_units_in, lost_from_kit, lost_in,
  lost_units_in, packed_in, units_in, units_to_come_in,
}
import ./refusal { Reason, Refused }
import ./setup { Catalog, Goods, Problem, Substitute }
import ./shipment { Shipment, check_due, due_time, is_due_time }

part ledger/effects, ledger/requests, ledger/shipping

pub type Ledger {
  // By site and item.
  pub readonly accounts: Map<(Text, Text), Account> = Map(),
  pub readonly notices: List<Notice> = [],
  // By id, in the order in which they were dispatched.
  pub readonly shipments: Map<Text, Shipment> = Map(),
  next_load: Load = 0,
  seen: Map<Text, Entry> = Map(),
  // The id of the latest request, by its site and its sorted goods.
  latest_requests: Map<(Text, List<(Text, Quantity)>), Text> = Map(),
  // Every entry so far, repeats included, in the order in which they took effect.
  pub readonly recorded: ProofOnly<List<Entry>> = proof_only([]),
}

// Entries take effect in the order in which they happened, whatever order they were logged in. So a
// count that is reported late is set against what was traveling when it was made, and a receipt
// that came after it still comes off it.
pub fn fold(catalog: Catalog, log: [Entry]) -> Ledger fails Refused {
  claim if succeeds { identical(result.recorded, in_time_order(log)) }
  claim if succeeds { result.matches_shipments() }

  // Whatever the log holds, no need is doubled, and none is older than the site's own word for it.
  claim if succeeds { result.is_within_asked(catalog, result.recorded) }

  var ledger = Ledger {}
  sorted = in_time_order(log)
  for at, entry in sorted {
    invariant ledger.is_consistent()
    invariant ledger.is_within_asked(catalog, sorted[..at])
    invariant every id: Text {
      ledger.seen.has(id) == sorted[..at].any(earlier => earlier.id == id)
    }

    invariant identical(ledger.recorded, sorted[..at])

    spec before = ledger
    ledger.record(catalog, entry) catch e {
      fail Refused {
        entry: entry.id,
        reason: match e {
          Reason(reason) => reason
          Problem(problem) => :bad_goods(problem)
        },
      }
    }

    proof stays_within_asked(ledger, before, catalog, sorted[..at + 1])
  }

  ledger
}

pub fn in_time_order(log: [Entry]) -> List<Entry> {
  claim is_permutation(result, log)
  claim every later in 0..result.size {
    every earlier in 0..later { result[earlier].at <= result[later].at }
  }

  claim keeps_ties(result, log, (a, b) => a.at < b.at)

  log.sorted_by(entry => entry.at)
}

fn Ledger.record(edit self, catalog: Catalog, entry: Entry) {
  spec first_use = (old @seen).get(entry.id)

  claim if succeeds and first_use is none { @has_applied(old self, catalog, entry) }

  claim if entry.event.value is :request(_)
      | :count(_)
      | :approval(_)
      | :decline(_)
      | :withdrawal(_) {
    identical(@shipments, old @shipments)
  }

  // A diversion neither makes nor destroys goods, and changes nothing that was requested or
  // received.
  claim if succeeds and entry.event.value is :diversion(_) and (old self).is_consistent() {
    @has_same_goods(old self) and @has_same_requests(old self)
  }

  // An entry under an old id changes nothing. It's refused unless it says what the first one said,
  // and is at the same time or is a request or a count.
  claim if first_use is some(first) {
    identical(self, Ledger { ..old self, notices: @notices, recorded: @recorded })
      and succeeds
        == (entry.event == first.event and match entry.event.value {
          :request(_) | :count(_) => true
          else => entry.at == first.at
        })
  }

  claim every id: Text {
    identical(
      @seen.get(id),
      if id == entry.id and first_use is none { entry } else { (old @seen).get(id) },
    )
  }

  claim if succeeds and (old self).is_consistent() { @is_consistent() }
  claim identical(@recorded, old @recorded + [entry])

  @recorded = proof_only(@recorded + [entry])
  if @seen.get(entry.id) is some(first) {
    if not is_repeat(entry, first) { fail Reason.id_reused }
    return @notify(entry, :logged_again)
  }

  @seen[entry.id] = entry

  // This step only makes the proof quicker.
  prove if (old self).is_consistent() { @is_consistent() and not @shipments.has(entry.id) }
  match entry.event.value {
    :request(asked) => @request(catalog, entry, asked)
    :count(counted) => @count(catalog, entry, counted)
    :approval(approved) => @decide(catalog, entry, approved, :approve)
    :decline(declined) => @decide(catalog, entry, declined, :decline)
    :withdrawal(withdrawn) => @decide(catalog, entry, withdrawn, :withdraw)
    :dispatch(dispatch) => @dispatch(catalog, entry, dispatch)
    :receipt(settlement) => @settle(catalog, entry, settlement, :arrived)
    :loss(settlement) => @settle(catalog, entry, settlement, :lost)
    :recovery(settlement) => @settle(catalog, entry, settlement, :recovered)
    :delay(delay) => @delay(entry, delay)
    :diversion(diversion) => @divert(catalog, entry, diversion)
  }
}

// A site may send the same request or count again later. But a later dispatch under an old id may
// be a real second shipment, so the other types repeat only if their time is the same too.
fn is_repeat(entry: Entry, first: Entry) -> Bool {
  entry.event == first.event
    and (entry.at == first.at or entry.event.value is :request(_) | :count(_))
}

fn Ledger.notify(edit self, entry: Entry, concern: Concern) {
  @notices.push(Notice { entry: entry.id, message: concern.message() })
}
