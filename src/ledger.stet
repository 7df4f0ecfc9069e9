// Folds a log into an account for each site and item.
import ./account { Account, Decision }
import ./entries { Delay, Dispatch, Diversion, Entry, Event, Settlement, SiteGoods }
import ./lots { Load, Quantity, end_of_time }
import ./manifest {
  Line, goods_listed, kit_units_listed, lines_dispatched, lines_left, units_listed, units_packed,
  units_sent,
}
import ./notice { Concern, Notice }
import ./parts {
  Outcome, Part, Settled, due_in, has_loads_below, is_undiverted, kit_units_in, lost_from_kit,
  lost_in, lost_units_in, packed_in, units_in,
}
import ./refusal { Reason, Refused }
import ./setup { Amount, Catalog, Goods, Problem, Substitute }
import ./shipment { Shipment, check_due, due_time, is_due_time }

part effects

pub type Ledger {
  // By site and item.
  pub readonly accounts: Map<(Text, Text), Account> = Map(),
  pub readonly notices: List<Notice> = [],
  // By id, in the order in which they were dispatched.
  pub readonly shipments: Map<Text, Shipment> = Map(),
  next_load: Load = 0,
  seen: Map<Text, Entry> = Map(),
  // The id of the latest request, by its site and its sorted goods.
  latest_requests: Map<(Text, List<(Text, Quantity)>), Text> = Map(),
  // Every entry so far, repeats included, in the order in which they took effect.
  pub readonly recorded: ProofOnly<List<Entry>> = proof_only([]),
}

// Entries take effect in the order in which they happened, whatever order they were logged in. So a
// count that is reported late is set against what was traveling when it was made, and a receipt
// that came after it still comes off it.
pub fn fold(catalog: Catalog, log: [Entry]) -> Ledger fails Refused {
  claim if succeeds { identical(result.recorded, in_time_order(log)) }
  claim if succeeds { result.matches_shipments() }

  // Whatever the log holds, no need is doubled, and none is older than the site's own word for it.
  claim if succeeds { result.is_within_asked(catalog, result.recorded) }

  var ledger = Ledger {}
  sorted = in_time_order(log)
  for at, entry in sorted {
    invariant ledger.is_consistent()
    invariant ledger.is_within_asked(catalog, sorted[..at])
    invariant every id: Text {
      ledger.seen.has(id) == sorted[..at].any(earlier => earlier.id == id)
    }

    invariant identical(ledger.recorded, sorted[..at])

    spec before = ledger
    ledger.record(catalog, entry) catch e {
      fail Refused {
        entry: entry.id,
        reason: match e {
          Reason(reason) => reason
          Problem(problem) => :bad_goods(problem)
        },
      }
    }

    proof stays_within_asked(ledger, before, catalog, sorted[..at + 1])
  }

  ledger
}

pub fn in_time_order(log: [Entry]) -> List<Entry> {
  claim is_permutation(result, log)
  claim every later in 0..result.size {
    every earlier in 0..later { result[earlier].at <= result[later].at }
  }

  claim keeps_ties(result, log, (a, b) => a.at < b.at)

  log.sorted_by(entry => entry.at)
}

fn Ledger.record(edit self, catalog: Catalog, entry: Entry) {
  spec first_use = (old @seen).get(entry.id)

  claim if succeeds and first_use is none { @has_applied(old self, catalog, entry) }

  claim if entry.event.value is :request(_)
      | :count(_)
      | :approval(_)
      | :decline(_)
      | :withdrawal(_) {
    identical(@shipments, old @shipments)
  }

  // A diversion neither makes nor destroys goods, and changes nothing that was requested or
  // received.
  claim if succeeds and entry.event.value is :diversion(_) and (old self).is_consistent() {
    @has_same_goods(old self) and @has_same_requests(old self)
  }

  // An entry under an old id changes nothing. It's refused unless it says what the first one said,
  // and is at the same time or is a request or a count.
  claim if first_use is some(first) {
    identical(self, Ledger { ..old self, notices: @notices, recorded: @recorded })
      and succeeds
        == (entry.event == first.event and match entry.event.value {
          :request(_) | :count(_) => true
          else => entry.at == first.at
        })
  }

  claim every id: Text {
    identical(
      @seen.get(id),
      if id == entry.id and first_use is none { entry } else { (old @seen).get(id) },
    )
  }

  claim if succeeds and (old self).is_consistent() { @is_consistent() }
  claim identical(@recorded, old @recorded + [entry])

  @recorded = proof_only(@recorded + [entry])
  if @seen.get(entry.id) is some(first) {
    if not is_repeat(entry, first) { fail Reason.id_reused }
    return @notify(entry, :logged_again)
  }

  @seen[entry.id] = entry

  // This step only makes the proof quicker.
  prove if (old self).is_consistent() { @is_consistent() and not @shipments.has(entry.id) }
  match entry.event.value {
    :request(asked) => @request(catalog, entry, asked)
    :count(counted) => @count(catalog, entry, counted)
    :approval(approved) => @decide(catalog, entry, approved, :approve)
    :decline(declined) => @decide(catalog, entry, declined, :decline)
    :withdrawal(withdrawn) => @decide(catalog, entry, withdrawn, :withdraw)
    :dispatch(dispatch) => @dispatch(catalog, entry, dispatch)
    :receipt(settlement) => @settle(catalog, entry, settlement, :arrived)
    :loss(settlement) => @settle(catalog, entry, settlement, :lost)
    :recovery(settlement) => @settle(catalog, entry, settlement, :recovered)
    :delay(delay) => @delay(entry, delay)
    :diversion(diversion) => @divert(catalog, entry, diversion)
  }
}

// A site may send the same request or count again later. But a later dispatch under an old id may
// be a real second shipment, so the other types repeat only if their time is the same too.
fn is_repeat(entry: Entry, first: Entry) -> Bool {
  entry.event == first.event
    and (entry.at == first.at or entry.event.value is :request(_) | :count(_))
}

fn Ledger.notify(edit self, entry: Entry, concern: Concern) {
  @notices.push(Notice { entry: entry.id, message: concern.message() })
}

fn Ledger.notify_of_spare(edit self, entry: Entry, site: Str, item: Str, spare: Quantity) {
  if spare > 0 { @notify(entry, :sent_spare(site, item, spare)) }
}

// Compares a request with the site's latest one for the same goods, and then takes that one's
// place.
fn Ledger.notify_of_likely_repeat(
  edit self,
  entry: Entry,
  asked: SiteGoods,
  amounts: Map<Text, Amount>,
) {
  goods = asked.goods.into_list().sorted()
  earlier = @latest_requests.put((asked.site, goods), entry.id) else return
  asked_at = @seen[earlier].at
  is_still_waiting = amounts.any((item, amount) => {
    amount.quantity > 0
      and @accounts[(asked.site, item)].need.lots.has_units_from(:lacking, asked_at)
  })

  if is_still_waiting { @notify(entry, :may_repeat(earlier)) }
}

fn Ledger.request(edit self, catalog: Catalog, entry: Entry, asked: SiteGoods) {
  claim if succeeds { @has_requested(old self, catalog, entry.at, asked) }
  claim if succeeds and (old self).is_consistent() { @is_consistent() }

  catalog.check_site(asked.site)
  amounts = catalog.unpack(asked.goods)
  @notify_of_likely_repeat(entry, asked, amounts)
  for item, amount in amounts {
    invariant every site: Text, other: Text {
      if _rest.has(other) {
        @change(old self, site, other).is_nothing()
      } else {
        @change(old self, site, other).is_request(catalog, entry.at, asked)
      }
    }

    prove every name: Text {
      amount.under(name) == (catalog.units_as(asked.goods, name, item) else 0)
    }

    spec before = self
    edit account = @accounts.get_or_insert_by((asked.site, item), Account.new)
    account.request(item, entry.at, amount)
    prove @has_changed_only(before, asked.site, item)
    prove @change(old self, asked.site, item).is_request(catalog, entry.at, asked)
  }
}

fn Ledger.count(edit self, catalog: Catalog, entry: Entry, counted: SiteGoods) {
  claim if succeeds { @has_counted(old self, catalog, entry.at, counted) }
  claim if succeeds and (old self).is_consistent() { @is_consistent() }

  catalog.check_site(counted.site)
  amounts = catalog.unpack(counted.goods)
  for item, amount in amounts {
    invariant every site: Text, other: Text {
      if _rest.has(other) {
        @change(old self, site, other).is_nothing()
      } else {
        @change(old self, site, other).is_count(catalog, entry.at, counted)
      }
    }

    edit account = @accounts.get_or_insert_by((counted.site, item), Account.new)
    was_traveling = account.need.lots.total(:traveling)
    was_withdrawn = account.need.withdrawn
    left_out = account.count(item, entry.at, amount)
    lowered = account.need.withdrawn - was_withdrawn
    spec counted_accounts = @accounts
    prove left_out.is_empty() or left_out.has(left_out[0])
    prove @change(old self, counted.site, item).is_count(catalog, entry.at, counted)
    for name in left_out {
      invariant identical(@accounts, counted_accounts)

      @notify(entry, :count_is_minimum(item, amount.quantity, name))
    }

    // If goods had arrived and their receipt is dated late, they'll come off the need twice.
    if lowered > 0 and was_traveling > 0 {
      @notify(entry, :lowered_while_traveling(item, lowered, was_traveling))
    }
  }
}

// A decision on more than is there isn't refused. It may answer a repeat of a request, or a count
// that came in late may have lowered the need since it was made.
fn Ledger.decide(edit self, catalog: Catalog, entry: Entry, about: SiteGoods, decision: Decision) {
  claim if succeeds { @has_decided(old self, catalog, about, decision) }
  claim if succeeds and (old self).is_consistent() { @is_consistent() }

  catalog.check_site(about.site)
  amounts = catalog.unpack(about.goods)
  for item, amount in amounts {
    invariant every site: Text, other: Text {
      if _rest.has(other) {
        @change(old self, site, other).is_nothing()
      } else {
        @change(old self, site, other).is_decision(catalog, about, decision)
      }
    }

    prove every name: Text {
      amount.under(name) == (catalog.units_as(about.goods, name, item) else 0)
    }

    spec before = self
    edit account = @accounts.get_or_insert_by((about.site, item), Account.new)
    decided = if decision is :approve { amount } else { account.cancelable(item, amount) }
    proof setup.is_sum_over(decided, about.goods.keys())
    prove decided.quantity
      == before.change(old self, about.site, item).units_decided(catalog, about.goods, decision)
    was_declined = account.need.declined
    matched = account.decide(decision, decided)
    revived = was_declined - account.need.declined
    prove @has_changed_only(before, about.site, item)
    prove @change(old self, about.site, item).is_decision(catalog, about, decision)
    if revived > 0 { @notify(entry, :decline_undone(item, revived)) }

    if matched < amount.quantity {
      @notify(entry, :too_few(about.site, item, decision, matched, amount.quantity))
    }
  }
}

// A dispatch beyond the need isn't refused either, since the goods have left.
fn Ledger.dispatch(edit self, catalog: Catalog, entry: Entry, dispatch: Dispatch) {
  claim if succeeds { @has_dispatched(old self, catalog, dispatch) }
  claim if succeeds { @has_packed(catalog, entry, dispatch) }
  claim if succeeds and (old self).is_ready_for(entry) { @is_consistent() }

  catalog.check_site(dispatch.site)
  due_at = due_time(catalog, entry.at, dispatch.site, dispatch.due)
  @send(entry, dispatch.site, due_at, lines_dispatched(catalog, dispatch))
}

// Starts a shipment, which the entry's id names.
fn Ledger.send(edit self, entry: Entry, destination: Text, due_at: Moment?, lines: [Line]) {
  claim if succeeds { @has_same_requests(old self) }
  claim if succeeds {
    every site: Text, item: Text {
      @change(old self, site, item)
        .is_dispatch(if site == destination { units_listed(lines, item) } else { 0 })
    }
  }

  claim if succeeds {
    @shipments.get(entry.id) is some(sent)
      and sent.site == destination
      and sent.dispatched_at == entry.at
      and sent.due_at == due_at
      and holds_lines(sent.parts, lines)
      and (every item: Text { due_in(sent.parts, item, none) == units_listed(lines, item) })
      and every item: Text, kit: Text {
        packed_in(sent.parts, item, kit) == kit_units_listed(lines, item, kit)
      }
  }

  claim if succeeds and not (old @shipments).has(entry.id) {
    every item: Text {
      @aboard(item) == (old self).aboard(item) + goods_listed(lines, item)
    }
  }

  claim if succeeds and (old self).is_ready_for(entry) { @is_consistent() }

  // Its goods join no earlier load, so that losing them can't reopen another shipment's dates.
  claim if succeeds and (old self).has_no_later_loads() {
    @has_no_later_loads() and every site: Text, item: Text, load: Load {
      (old self).account(site, item).need.aboard(load) == 0
        or @account(site, item).need.aboard(load)
          == (old self).account(site, item).need.aboard(load)
    }
  }

  claim every id: Text {
    id == entry.id or identical(@shipments.get(id), (old @shipments).get(id))
  }

  var parts = List<Part>()
  for at, Line { rate, quantity, in_kits } in lines {
    invariant every site: Text, item: Text {
      @change(old self, site, item)
        .is_dispatch(if site == destination { units_listed(lines[..at], item) } else { 0 })
    }

    invariant every site: Text, item: Text, load: Load? {
      @account(site, item).need.carried(load)
        == (old self).account(site, item).need.carried(load)
          + if site == destination { due_in(parts, item, load) } else { 0 }
    }

    invariant every site: Text, item: Text, load: Load {
      old @next_load <= load < @next_load
        or @account(site, item).need.aboard(load)
          == (old self).account(site, item).need.aboard(load)
    }

    invariant every item: Text, kit: Text {
      packed_in(parts, item, kit) == kit_units_listed(lines[..at], item, kit)
    }

    invariant has_loads_below(parts, @next_load)
    invariant holds_lines(parts, lines[..at])
    invariant every item: Text { due_in(parts, item, none) == units_listed(lines[..at], item) }
    invariant every item: Text {
      parts.sum(part => if part.rate.item == item { part.aboard() } else { 0 })
        == goods_listed(lines[..at], item)
    }

    part = Part.new(rate, @next_load, quantity, in_kits)
    @next_load += 1

    units = part.expected()
    if rate.rounds_down(quantity) {
      @notify(entry, :rounded_down(rate.item, quantity, rate.wanted, units))
    }

    edit account = @accounts.get_or_insert_by((destination, rate.wanted), Account.new)
    spare = account.dispatch(rate.wanted, part.load, units)
    @notify_of_spare(entry, destination, rate.wanted, spare)
    parts.push(part)
  }

  @shipments[entry.id] = Shipment { site: destination, dispatched_at: entry.at, due_at, parts }
}

fn Ledger.divert(edit self, catalog: Catalog, entry: Entry, diversion: Diversion) {
  claim if succeeds { @has_same_requests(old self) }
  claim if succeeds and not (old @shipments).has(entry.id) { @has_same_goods(old self) }
  claim if succeeds and not (old @shipments).has(entry.id) {
    @has_diverted(old self, catalog, entry, diversion)
  }

  claim if succeeds and (old self).is_ready_for(entry) { @is_consistent() }

  Diversion { shipment: id, site, due } = diversion
  sent = @shipments.get(id) else fail Reason.unknown_shipment(id)
  catalog.check_site(site)
  sent.check_available(id, :diverted)
  if sent.site == site { fail Reason.already_bound_for(id, site) }
  due_at = due_time(catalog, entry.at, site, due)

  spec was = sent
  lines = lines_left(sent)
  @settle(catalog, entry, Settlement { shipment: id }, :diverted)

  proof shipment.nothing_is_due_once_empty(@shipments[id])
  prove every place: Text, item: Text {
    @account(place, item).need.on_the_way()
      == (old self).account(place, item).need.on_the_way()
        - if place == was.site { due_in(was.parts, item, none) } else { 0 }
  }

  spec emptied = self
  @send(entry, site, due_at, lines)

  // This step only makes the proof quicker.
  proof requests_stay_the_same(self, emptied, old self)
  prove every place: Text, item: Text {
    @change(emptied, place, item)
      .is_dispatch(if place == site { due_in(@shipments[entry.id].parts, item, none) } else { 0 })
  }

  prove holds_rest_of(@shipments[entry.id].parts, was.parts)
}

fn Ledger.delay(edit self, entry: Entry, delay: Delay) {
  claim if succeeds { @has_delayed(old self, delay) }
  claim if succeeds and (old self).is_consistent() { @is_consistent() }

  id = delay.shipment
  edit sent = @shipments.get(id) else fail Reason.unknown_shipment(id)
  check_due(entry.at, delay.due)
  if sent.is_settled() { return @notify(entry, :nothing_to_delay(id)) }

  sent.due_at = delay.due
}

fn Ledger.settle(
  edit self,
  catalog: Catalog,
  entry: Entry,
  settlement: Settlement,
  outcome: Outcome,
) {
  claim if succeeds { @has_settled(old self, catalog, settlement, outcome) }
  claim if succeeds and outcome is not :arrived { @has_same_requests(old self) }
  claim if succeeds and (old self).is_consistent() { @is_consistent() }
  claim if succeeds
      and (old @shipments).get(settlement.shipment) is some(was)
      and @shipments.get(settlement.shipment) is some(now) {
    every item: Text {
      @aboard(item) - (old self).aboard(item) == now.aboard(item) - was.aboard(item)
    }
  }

  id = settlement.shipment
  edit sent = @shipments.get(id) else fail Reason.unknown_shipment(id)
  if not settlement.lists_only_zeros() { sent.check_available(id, outcome) }

  proof parts.later_loads_are_empty(sent.parts, @next_load)
  settled = sent.settle(catalog, settlement.goods, outcome)
  proof parts.later_loads_are_empty(sent.parts, @next_load)
  @settle_accounts(entry, sent.site, outcome, settled)
}

fn Ledger.settle_accounts(
  edit self,
  entry: Entry,
  site: Text,
  outcome: Outcome,
  settled: [Settled],
) {
  claim @has_settled_accounts(old self, site, outcome, settled)
  claim identical(self, Ledger { ..old self, accounts: @accounts, notices: @notices })

  for at, one in settled {
    invariant @has_settled_accounts(old self, site, outcome, settled[..at])

    wanted = one.wanted
    spec before = self
    edit account = @accounts.get((site, wanted)) else panic("its dispatch opened the account")
    spare = account.settle(outcome, one)
    prove @has_changed_only(before, site, wanted)
    prove every name: Text {
      @account(site, wanted).has_settled_as(
        (old self).account(site, wanted),
        outcome,
        name,
        kit_units_in(settled[..at], wanted, name) + one.in_kits.under(name),
      )
    }

    @notify_of_spare(entry, site, wanted, spare)
  }
}
