// The entries that start a shipment, or say what has become of one.
part of ledger

// A dispatch beyond the need isn't refused, since the goods have left.
fn Ledger.dispatch(edit self, catalog: Catalog, entry: Entry, dispatch: Dispatch) {
  claim if succeeds { @has_dispatched(old self, catalog, dispatch) }
  claim if succeeds { @has_packed(catalog, entry, dispatch) }
  claim if succeeds and (old self).is_ready_for(entry) { @is_consistent() }

  catalog.check_site(dispatch.site)
  due_at = due_time(catalog, entry.at, dispatch.site, dispatch.due)
  @send(entry, dispatch.site, due_at, lines_dispatched(catalog, dispatch))
}

// Starts a shipment, which the entry's id names.
fn Ledger.send(edit self, entry: Entry, destination: Text, due_at: Moment?, lines: [Line]) {
  claim if succeeds { @has_same_requests(old self) }
  claim if succeeds {
    every site: Text, item: Text {
      @change(old self, site, item)
        .is_dispatch(if site == destination { units_listed(lines, item) } else { 0 })
    }
  }

  claim if succeeds {
    @shipments.get(entry.id) is some(sent)
      and sent.site == destination
      and sent.dispatched_at == entry.at
      and sent.due_at == due_at
      and holds_lines(sent.parts, lines)
      and (every item: Text {
        units_to_come_in(sent.parts, item, none) == units_listed(lines, item)
      })
      and every item: Text, kit: Text {
        packed_in(sent.parts, item, kit) == kit_units_listed(lines, item, kit)
      }
  }

  claim if succeeds and not (old @shipments).has(entry.id) {
    every item: Text {
      @aboard(item) == (old self).aboard(item) + goods_listed(lines, item)
    }
  }

  claim if succeeds and (old self).is_ready_for(entry) { @is_consistent() }

  // Its goods join no earlier load, so that losing them can't reopen another shipment's dates.
  claim if succeeds and (old self).has_no_later_loads() {
    @has_no_later_loads() and every site: Text, item: Text, load: Load {
      (old self).account(site, item).need.on_the_way_in(load) == 0
        or @account(site, item).need.on_the_way_in(load)
          == (old self).account(site, item).need.on_the_way_in(load)
    }
  }

  claim every id: Text {
    id == entry.id or identical(@shipments.get(id), (old @shipments).get(id))
  }

  var parts = List<Part>()
  for at, Line { rate, quantity, in_kits } in lines {
    invariant every site: Text, item: Text {
      @change(old self, site, item)
        .is_dispatch(if site == destination { units_listed(lines[..at], item) } else { 0 })
    }

    invariant every site: Text, item: Text, load: Load? {
      @account(site, item).need.carried(load)
        == (old self).account(site, item).need.carried(load)
          + if site == destination { units_to_come_in(parts, item, load) } else { 0 }
    }

    invariant every site: Text, item: Text, load: Load {
      old @next_load <= load < @next_load
        or @account(site, item).need.on_the_way_in(load)
          == (old self).account(site, item).need.on_the_way_in(load)
    }

    invariant every item: Text, kit: Text {
      packed_in(parts, item, kit) == kit_units_listed(lines[..at], item, kit)
    }

    invariant has_loads_below(parts, @next_load)
    invariant holds_lines(parts, lines[..at])
    invariant every item: Text {
      units_to_come_in(parts, item, none) == units_listed(lines[..at], item)
    }

    invariant every item: Text {
      parts.sum(part => if part.rate.item == item { part.aboard() } else { 0 })
        == goods_listed(lines[..at], item)
    }

    part = Part.new(rate, @next_load, quantity, in_kits)
    @next_load += 1

    units = part.expected()
    if rate.rounds_down(quantity) {
      @notify(entry, :rounded_down(rate.item, quantity, rate.wanted, units))
    }

    edit account = @accounts.get_or_insert_by((destination, rate.wanted), Account.new)
    spare = account.dispatch(rate.wanted, part.load, units)
    @notify_of_spare(entry, destination, rate.wanted, spare)
    parts.push(part)
  }

  @shipments[entry.id] = Shipment { site: destination, dispatched_at: entry.at, due_at, parts }
}

fn Ledger.settle(
  edit self,
  catalog: Catalog,
  entry: Entry,
  settlement: Settlement,
  outcome: Outcome,
) {
  claim if succeeds { @has_settled(old self, catalog, settlement, outcome) }
  claim if succeeds and outcome is not :arrived { @has_same_requests(old self) }
  claim if succeeds and (old self).is_consistent() { @is_consistent() }
  claim if succeeds
      and (old @shipments).get(settlement.shipment) is some(was)
      and @shipments.get(settlement.shipment) is some(now) {
    every item: Text {
      @aboard(item) - (old self).aboard(item) == now.aboard(item) - was.aboard(item)
    }
  }

  id = settlement.shipment
  edit sent = @shipments.get(id) else fail Reason.unknown_shipment(id)
  if not settlement.lists_only_zeros() { sent.check_available(id, outcome) }

  settled = sent.settle(catalog, settlement.goods, outcome)
  proof parts.later_loads_are_empty(sent.parts, @next_load)
  @settle_accounts(entry, sent.site, outcome, settled)
}

fn Ledger.settle_accounts(
  edit self,
  entry: Entry,
  site: Text,
  outcome: Outcome,
  settled: [Settled],
) {
  claim @has_settled_accounts(old self, site, outcome, settled)
  claim identical(self, Ledger { ..old self, accounts: @accounts, notices: @notices })

  for at, one in settled {
    invariant @has_settled_accounts(old self, site, outcome, settled[..at])

    wanted = one.wanted
    spec before = self
    edit account = @accounts.get((site, wanted)) else panic("its dispatch opened the account")
    spare = account.settle(outcome, one)
    prove @has_changed_only(before, site, wanted)
    prove every name: Text {
      @account(site, wanted).has_settled_as(
        (old self).account(site, wanted),
        outcome,
        name,
        kit_units_in(settled[..at], wanted, name) + one.in_kits.under(name),
      )
    }

    @notify_of_spare(entry, site, wanted, spare)
  }
}

fn Ledger.divert(edit self, catalog: Catalog, entry: Entry, diversion: Diversion) {
  claim if succeeds { @has_same_requests(old self) }
  claim if succeeds and not (old @shipments).has(entry.id) { @has_same_goods(old self) }
  claim if succeeds and not (old @shipments).has(entry.id) {
    @has_diverted(old self, catalog, entry, diversion)
  }

  claim if succeeds and (old self).is_ready_for(entry) { @is_consistent() }

  Diversion { shipment: id, site, due } = diversion
  sent = @shipments.get(id) else fail Reason.unknown_shipment(id)
  catalog.check_site(site)
  sent.check_available(id, :diverted)
  if sent.site == site { fail Reason.already_bound_for(id, site) }
  due_at = due_time(catalog, entry.at, site, due)

  spec was = sent
  lines = lines_left(sent)
  @settle(catalog, entry, Settlement { shipment: id }, :diverted)

  proof shipment.nothing_is_to_come_once_empty(@shipments[id])
  prove every place: Text, item: Text {
    @account(place, item).need.on_the_way()
      == (old self).account(place, item).need.on_the_way()
        - if place == was.site { units_to_come_in(was.parts, item, none) } else { 0 }
  }

  spec emptied = self
  @send(entry, site, due_at, lines)

  // This step only makes the proof quicker.
  proof requests_stay_the_same(self, emptied, old self)
  prove every place: Text, item: Text {
    @change(emptied, place, item).is_dispatch(
      if place == site { units_to_come_in(@shipments[entry.id].parts, item, none) } else { 0 }
    )
  }

  prove holds_rest_of(@shipments[entry.id].parts, was.parts)
}

fn Ledger.delay(edit self, entry: Entry, delay: Delay) {
  claim if succeeds { @has_delayed(old self, delay) }
  claim if succeeds and (old self).is_consistent() { @is_consistent() }

  id = delay.shipment
  edit sent = @shipments.get(id) else fail Reason.unknown_shipment(id)
  check_due(entry.at, delay.due)
  if sent.is_settled() { return @notify(entry, :nothing_to_delay(id)) }

  sent.due_at = delay.due
}

fn Ledger.notify_of_spare(edit self, entry: Entry, site: Str, item: Str, spare: Quantity) {
  if spare > 0 { @notify(entry, :sent_spare(site, item, spare)) }
}
