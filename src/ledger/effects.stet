// The terms in which the ledger's claims say what an entry, and a whole log, does to the account of
// every site and item. None of this is built.
part of ledger

// An account that no entry has named yet is blank.
pub spec fn Ledger.account(self, site: Text, item: Text) -> Account {
  @accounts.get((site, item)) else Account.new()
}

// What an entry with a new id does, to every site and item.
spec fn Ledger.has_applied(self, before: Ledger, catalog: Catalog, entry: Entry) -> Bool {
  match entry.event.value {
    :request(asked) => @has_requested(before, catalog, entry.at, asked)
    :count(counted) => @has_counted(before, catalog, entry.at, counted)
    :approval(approved) => @has_decided(before, catalog, approved, :approve)
    :decline(declined) => @has_decided(before, catalog, declined, :decline)
    :withdrawal(withdrawn) => @has_decided(before, catalog, withdrawn, :withdraw)
    :dispatch(dispatch) =>
      @has_dispatched(before, catalog, dispatch) and @has_packed(catalog, entry, dispatch)
    :receipt(settlement) => @has_settled(before, catalog, settlement, :arrived)
    :loss(settlement) => @has_settled(before, catalog, settlement, :lost)
    :recovery(settlement) => @has_settled(before, catalog, settlement, :recovered)
    :delay(delay) => @has_delayed(before, delay)
    :diversion(diversion) => @has_same_requests(before)
      and (before.shipments.has(entry.id) or @has_diverted(before, catalog, entry, diversion))
  }
}

spec fn Ledger.has_requested(
  self,
  before: Ledger,
  catalog: Catalog,
  at: Moment,
  asked: SiteGoods,
) -> Bool {
  every site: Text, item: Text { @change(before, site, item).is_request(catalog, at, asked) }
}

spec fn Ledger.has_counted(
  self,
  before: Ledger,
  catalog: Catalog,
  at: Moment,
  counted: SiteGoods,
) -> Bool {
  every site: Text, item: Text { @change(before, site, item).is_count(catalog, at, counted) }
}

spec fn Ledger.has_decided(
  self,
  before: Ledger,
  catalog: Catalog,
  about: SiteGoods,
  decision: Decision,
) -> Bool {
  every site: Text, item: Text {
    @change(before, site, item).is_decision(catalog, about, decision)
  }
}

spec fn Ledger.has_dispatched(self, before: Ledger, catalog: Catalog, dispatch: Dispatch) -> Bool {
  every site: Text, item: Text {
    @change(before, site, item)
      .is_dispatch(if site == dispatch.site { units_sent(catalog, dispatch, item) } else { 0 })
  }
}

// The shipment holds in each kit just what its dispatch lists, has its due time, and has lost
// nothing.
spec fn Ledger.has_packed(self, catalog: Catalog, entry: Entry, dispatch: Dispatch) -> Bool {
  sent = @shipments.get(entry.id) else return false
  sent.site == dispatch.site
    and sent.dispatched_at == entry.at
    and is_due_time(sent.due_at, catalog, entry.at, dispatch.site, dispatch.due)
    and (every item: Text { sent.lost(item) == 0 })
    and is_undiverted(sent.parts)
    and every item: Text, kit: Text {
      packed_in(sent.parts, item, kit) == units_packed(catalog, dispatch, item, kit)
    }
}

// The settlement's goods have come off its shipment or gone back on it, and no other has changed.
// What they're worth has arrived for that site's needs, been lost to them or been recovered, and
// what arrived from a kit has come off its share.
spec fn Ledger.has_settled(
  self,
  before: Ledger,
  catalog: Catalog,
  settlement: Settlement,
  outcome: Outcome,
) -> Bool {
  id = settlement.shipment
  was = before.shipments.get(id) else return false
  now = @shipments.get(id) else return false
  now.has_moved_listed(was, catalog, settlement.goods, outcome)
    and has_kept_kits(now, was, outcome)
    and has_rounded_alike(now, was, outcome)
    and (every other: Text {
      other == id or @shipments.get(other) == before.shipments.get(other)
    })
    and (every site: Text, item: Text {
      @account(site, item).is_after_settlement(
        before.account(site, item),
        outcome,
        if site == was.site {
          outcome.change_on_the_way(
            units_to_come_in(now.parts, item, none) - units_to_come_in(was.parts, item, none)
          )
        } else {
          0
        },
        if site == was.site { lost_in(now.parts, item) - lost_in(was.parts, item) } else { 0 },
      )
    })
    and every site: Text, item: Text, name: Text {
      @account(site, item).has_settled_as(
        before.account(site, item),
        outcome,
        name,
        if site == was.site {
          outcome.change_on_the_way(
            packed_in(now.parts, item, name) - packed_in(was.parts, item, name)
          )
        } else {
          0
        },
      )
    }
}

// The units in `settled` have had this outcome for the needs of one site.
spec fn Ledger.has_settled_accounts(
  self,
  before: Ledger,
  destination: Text,
  outcome: Outcome,
  settled: [Settled],
) -> Bool {
  (every site: Text, item: Text {
    @account(site, item).is_after_settlement(
      before.account(site, item),
      outcome,
      if site == destination { units_in(settled, item, none) } else { 0 },
      if site == destination { outcome.change_lost(lost_units_in(settled, item)) } else { 0 },
    )
  })
    and (every site: Text, item: Text, load: Load? {
      @account(site, item).need.carried(load)
        == before.account(site, item).need.carried(load)
          + if site == destination {
            outcome.change_on_the_way(units_in(settled, item, load))
          } else {
            0
          }
    })
    and (outcome is :recovered or every site: Text, item: Text, load: Load {
      @account(site, item).need.on_the_way_in(load)
        <= before.account(site, item).need.on_the_way_in(load)
    })
    and every site: Text, item: Text, name: Text {
      @account(site, item).has_settled_as(
        before.account(site, item),
        outcome,
        name,
        if site == destination { kit_units_in(settled, item, name) } else { 0 },
      )
    }
}

// Goods stay in their kit until they arrive, so a kit gets back only what was lost from it.
spec fn has_kept_kits(now: Shipment, was: Shipment, outcome: Outcome) -> Bool {
  every item: Text, kit: Text {
    lost_from_kit(now.parts, item, kit) - lost_from_kit(was.parts, item, kit)
      == if outcome is :arrived | :diverted {
        0
      } else {
        packed_in(was.parts, item, kit) - packed_in(now.parts, item, kit)
      }
  }
}

// Until a shipment is diverted, a loss or a recovery changes what is lost by just as many units as
// what is on the way. No other outcome changes what is lost.
spec fn has_rounded_alike(now: Shipment, was: Shipment, outcome: Outcome) -> Bool {
  (outcome is :diverted or is_undiverted(now.parts) == is_undiverted(was.parts))
    and every item: Text {
      lost_change = lost_in(now.parts, item) - lost_in(was.parts, item)
      match outcome {
        :arrived | :diverted => lost_change == 0
        :lost | :recovered => not is_undiverted(was.parts)
          or lost_change
            == units_to_come_in(was.parts, item, none) - units_to_come_in(now.parts, item, none)
      }
    }
}

// Only the shipment's due time has changed, and not even that if it has nothing left.
spec fn Ledger.has_delayed(self, before: Ledger, delay: Delay) -> Bool {
  was = before.shipments.get(delay.shipment) else return false
  now = @shipments.get(delay.shipment) else return false
  identical(@accounts, before.accounts)
    and identical(now, if was.is_settled() { was } else { Shipment { ..was, due_at: delay.due } })
    and every other: Text {
      other == delay.shipment or @shipments.get(other) == before.shipments.get(other)
    }
}

// All that was left of the old shipment is in a new one, and no other has changed. What it was
// worth has come off the old site's needs, and what it's now worth has gone to the new site's.
spec fn Ledger.has_diverted(
  self,
  before: Ledger,
  catalog: Catalog,
  entry: Entry,
  diversion: Diversion,
) -> Bool {
  id = diversion.shipment
  was = before.shipments.get(id) else return false
  emptied = @shipments.get(id) else return false
  sent = @shipments.get(entry.id) else return false
  sent.site == diversion.site
    and sent.site != was.site
    and sent.dispatched_at == entry.at
    and is_due_time(sent.due_at, catalog, entry.at, diversion.site, diversion.due)
    and holds_rest_of(sent.parts, was.parts)
    and emptied.has_moved_listed(was, catalog, none, :diverted)
    and (every other: Text {
      other == id or other == entry.id or @shipments.get(other) == before.shipments.get(other)
    })
    and every site: Text, item: Text {
      @account(site, item).lost == before.account(site, item).lost
        and @account(site, item).need.on_the_way()
          == before.account(site, item).need.on_the_way()
            - (if site == was.site { units_to_come_in(was.parts, item, none) } else { 0 })
            + (if site == sent.site { units_to_come_in(sent.parts, item, none) } else { 0 })
    }
}

// The same goods are aboard, in the same order and kits and for the same needs, and none is lost.
spec fn holds_rest_of(parts: [Part], earlier: [Part]) -> Bool {
  parts.size == earlier.size and every at, part in parts {
    is_new_part(part, earlier[at].rate, earlier[at].aboard(), earlier[at].in_kits)
  }
}

spec fn holds_lines(parts: [Part], lines: [Line]) -> Bool {
  parts.size == lines.size and every at, part in parts {
    is_new_part(part, lines[at].rate, lines[at].quantity, lines[at].in_kits)
  }
}

spec fn is_new_part(part: Part, rate: Substitute, goods: Int, in_kits: Amount) -> Bool {
  part.rate == rate
    and part.aboard() == goods
    and part.units_to_come() == rate.worth(goods)
    and identical(part.in_kits, in_kits)
    and part.lost == 0
    and part.diverted == 0
}

// The goods of one item that are on their way, in all shipments.
spec fn Ledger.aboard(self, item: Text) -> Int {
  @shipments.values().sum(sent => sent.aboard(item))
}

spec fn Ledger.has_same_goods(self, before: Ledger) -> Bool {
  every item: Text { @aboard(item) == before.aboard(item) }
}

// No site has requested or received any more or less, and no date or share has changed.
spec fn Ledger.has_same_requests(self, before: Ledger) -> Bool {
  every site: Text, item: Text {
    @account(site, item).need.has_same_request(before.account(site, item).need)
      and @account(site, item).need.surplus == before.account(site, item).need.surplus
      and @account(site, item).has_same_shares(before.account(site, item))
  }
}

proof fn requests_stay_the_same(after: Ledger, between: Ledger, before: Ledger) {
  require between.has_same_requests(before), after.has_same_requests(between)
  claim after.has_same_requests(before)
}

// An account before an entry, and after it.
spec data Change { site: Text, item: Text, before: Account, after: Account }

spec fn Ledger.change(self, before: Ledger, site: Text, item: Text) -> Change {
  Change { site, item, before: before.account(site, item), after: @account(site, item) }
}

spec fn Ledger.has_changed_only(self, before: Ledger, site: Text, item: Text) -> Bool {
  every place: Text, name: Text {
    (place == site and name == item) or @change(before, place, name).is_nothing()
  }
}

spec fn Change.is_nothing(self) -> Bool { identical(@after, @before) }

spec fn Change.is_named_by(self, catalog: Catalog, about: SiteGoods) -> Bool {
  about.site == @site and catalog.mentions(about.goods, @item)
}

spec fn Change.is_request(self, catalog: Catalog, at: Moment, asked: SiteGoods) -> Bool {
  if not @is_named_by(catalog, asked) { return @is_nothing() }

  @after.need.is_after_request(@before.need, at, catalog.units(asked.goods, @item))
    and every name: Text {
      @after.share(name)
        == @before.share(name) + (catalog.units_as(asked.goods, name, @item) else 0)
    }
}

spec fn Change.is_count(self, catalog: Catalog, at: Moment, counted: SiteGoods) -> Bool {
  if not @is_named_by(catalog, counted) { return @is_nothing() }

  left_out = @before.left_out(name => catalog.units_as(counted.goods, name, @item) is not none)
  @after.need.is_after_count(@before.need, at, catalog.units(counted.goods, @item), left_out)
    and every name: Text {
      @after.share(name) == (catalog.units_as(counted.goods, name, @item) else @before.share(name))
    }
}

spec fn Change.is_decision(self, catalog: Catalog, about: SiteGoods, decision: Decision) -> Bool {
  if not @is_named_by(catalog, about) { return @is_nothing() }

  @after.is_after_decision(@before, decision, @units_decided(catalog, about.goods, decision))
    and (decision is not :withdraw or every name: Text {
      @after.has_lowered_share(@before, name, catalog.units_as(about.goods, name, @item) else 0)
    })
}

spec fn Change.units_decided(self, catalog: Catalog, goods: Goods, decision: Decision) -> Int {
  if decision is :approve { return catalog.units(goods, @item) }

  goods.keys()
    .sum(name => @before.cancelable_as(@item, name, catalog.units_as(goods, name, @item) else 0))
}

// So many more units are on their way, and the need is otherwise as it was.
spec fn Change.is_dispatch(self, units: Int) -> Bool {
  @after.need.on_the_way() == @before.need.on_the_way() + units
    and @after.need.has_same_request(@before.need)
    and @after.need.surplus == @before.need.surplus
    and @after.lost == @before.lost
    and @after.has_same_shares(@before)
}

// What holds after every entry that is accepted.
spec fn Ledger.is_consistent(self) -> Bool {
  opaque
  @matches_shipments()
    and @has_no_later_loads()
    and every id, sent in @shipments { @seen.has(id) and has_loads_below(sent.parts, @next_load) }
}

// What holds just before an entry starts a shipment.
spec fn Ledger.is_ready_for(self, entry: Entry) -> Bool {
  @is_consistent() and @seen.has(entry.id) and not @shipments.has(entry.id)
}

// The goods that a need counts on are just those that are left in its site's shipments.
pub spec fn Ledger.matches_shipments(self) -> Bool {
  every site: Text, item: Text, load: Load? {
    @account(site, item).need.carried(load) == @units_to_come(site, item, load)
  }
}

// The units of an item that a site's shipments will still deliver, in one load or in them all.
pub spec fn Ledger.units_to_come(self, site: Text, item: Text, load: Load?) -> Int {
  @shipments.values()
    .sum(sent => if sent.site == site { units_to_come_in(sent.parts, item, load) } else { 0 })
}

spec fn Ledger.has_no_later_loads(self) -> Bool {
  every site: Text, item: Text, load: Load {
    load < @next_load or @account(site, item).need.on_the_way_in(load) == 0
  }
}

pub spec fn Ledger.is_within_asked(self, catalog: Catalog, log: [Entry]) -> Bool {
  every site: Text, item: Text, date: Int {
    @account(site, item).need.outstanding_by(date) <= most_asked(catalog, log, site, item, date)
  }
}

// The most that a site can have been short of by `date`, on its own word, if nothing had ever been
// sent or taken back. Requests add up, counts don't, and an id counts once.
pub spec fn most_asked(catalog: Catalog, log: [Entry], site: Text, item: Text, date: Int) -> Int {
  claim result >= 0

  last = log.last() else return 0
  earlier = log[..log.size - 1]
  so_far = most_asked(catalog, earlier, site, item, date)
  if last.at.micros() > date or earlier.any(entry => entry.id == last.id) { return so_far }

  match last.event.value {
    :request(asked) if asked.site == site => so_far + catalog.units(asked.goods, item)
    :count(counted) if counted.site == site => max(so_far, catalog.units(counted.goods, item))
    else => so_far
  }
}

proof fn nothing_is_asked_later(catalog: Catalog, log: [Entry], site: Text, item: Text, date: Int) {
  require every entry in log { entry.at.micros() <= date }
  claim most_asked(catalog, log, site, item, date)
    == most_asked(catalog, log, site, item, end_of_time)
}

proof fn stays_within_asked(after: Ledger, before: Ledger, catalog: Catalog, log: [Entry]) {
  require log.size > 0

  entry = log[log.size - 1]
  earlier = log[..log.size - 1]

  require every other in earlier { other.at <= entry.at }
  require before.is_within_asked(catalog, earlier)
  require if earlier.any(other => other.id == entry.id) {
    identical(after.accounts, before.accounts)
  } else {
    after.has_applied(before, catalog, entry)
  }

  claim after.is_within_asked(catalog, log)

  prove every site: Text, item: Text, date: Int {
    after.account(site, item).need.outstanding_by(date)
      <= most_asked(catalog, log, site, item, date)
  } by {
    if entry.at.micros() <= date { nothing_is_asked_later(catalog, earlier, site, item, date) }
    prove before.account(site, item).need.outstanding()
      <= most_asked(catalog, earlier, site, item, end_of_time)
    cases entry.event.value
  }
}
