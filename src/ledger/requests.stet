// The entries that say what a site needs: requests, counts and the decisions on them.
part of ledger

fn Ledger.request(edit self, catalog: Catalog, entry: Entry, asked: SiteGoods) {
  claim if succeeds { @has_requested(old self, catalog, entry.at, asked) }
  claim if succeeds and (old self).is_consistent() { @is_consistent() }

  catalog.check_site(asked.site)
  amounts = catalog.unpack(asked.goods)
  @notify_of_likely_repeat(entry, asked, amounts)
  for item, amount in amounts {
    invariant every site: Text, other: Text {
      if _rest.has(other) {
        @change(old self, site, other).is_nothing()
      } else {
        @change(old self, site, other).is_request(catalog, entry.at, asked)
      }
    }

    prove every name: Text {
      amount.under(name) == (catalog.units_as(asked.goods, name, item) else 0)
    }

    spec before = self
    edit account = @accounts.get_or_insert_by((asked.site, item), Account.new)
    account.request(item, entry.at, amount)
    prove @has_changed_only(before, asked.site, item)
    prove @change(old self, asked.site, item).is_request(catalog, entry.at, asked)
  }
}

// Compares a request with the site's latest one for the same goods, and then takes that one's
// place.
fn Ledger.notify_of_likely_repeat(
  edit self,
  entry: Entry,
  asked: SiteGoods,
  amounts: Map<Text, Amount>,
) {
  goods = asked.goods.into_list().sorted()
  earlier = @latest_requests.put((asked.site, goods), entry.id) else return
  asked_at = @seen[earlier].at
  is_still_waiting = amounts.any((item, amount) => {
    amount.quantity > 0
      and @accounts[(asked.site, item)].need.lots.has_units_from(:lacking, asked_at)
  })

  if is_still_waiting { @notify(entry, :may_repeat(earlier)) }
}

fn Ledger.count(edit self, catalog: Catalog, entry: Entry, counted: SiteGoods) {
  claim if succeeds { @has_counted(old self, catalog, entry.at, counted) }
  claim if succeeds and (old self).is_consistent() { @is_consistent() }

  catalog.check_site(counted.site)
  amounts = catalog.unpack(counted.goods)
  for item, amount in amounts {
    invariant every site: Text, other: Text {
      if _rest.has(other) {
        @change(old self, site, other).is_nothing()
      } else {
        @change(old self, site, other).is_count(catalog, entry.at, counted)
      }
    }

    edit account = @accounts.get_or_insert_by((counted.site, item), Account.new)
    Counted { left_out, lowered } = account.count(item, entry.at, amount)
    spec counted_accounts = @accounts
    prove left_out.is_empty() or left_out.has(left_out[0])
    prove @change(old self, counted.site, item).is_count(catalog, entry.at, counted)
    for name in left_out {
      invariant identical(@accounts, counted_accounts)

      @notify(entry, :count_is_minimum(item, amount.quantity, name))
    }

    // If goods had arrived and their receipt is dated late, they'll come off the need twice.
    if lowered is some(Lowered { units, were_traveling }) and were_traveling > 0 {
      @notify(entry, :lowered_while_traveling(item, units, were_traveling))
    }
  }
}

// A decision on more than is there isn't refused. It may answer a repeat of a request, or a count
// that came in late may have lowered the need since it was made.
fn Ledger.decide(edit self, catalog: Catalog, entry: Entry, about: SiteGoods, decision: Decision) {
  claim if succeeds { @has_decided(old self, catalog, about, decision) }
  claim if succeeds and (old self).is_consistent() { @is_consistent() }

  catalog.check_site(about.site)
  amounts = catalog.unpack(about.goods)
  for item, amount in amounts {
    invariant every site: Text, other: Text {
      if _rest.has(other) {
        @change(old self, site, other).is_nothing()
      } else {
        @change(old self, site, other).is_decision(catalog, about, decision)
      }
    }

    prove every name: Text {
      amount.under(name) == (catalog.units_as(about.goods, name, item) else 0)
    }

    spec before = self
    edit account = @accounts.get_or_insert_by((about.site, item), Account.new)
    proof cancelable_is_sum_over(account, item, amount, about.goods.keys())
    prove decision is :approve
      or account.cancelable_units(item, amount)
        == before.change(old self, about.site, item).units_decided(catalog, about.goods, decision)
    Decided { units, revived } = account.decide(item, decision, amount)
    prove @has_changed_only(before, about.site, item)
    prove @change(old self, about.site, item).is_decision(catalog, about, decision)
    if revived > 0 { @notify(entry, :decline_undone(item, revived)) }

    if units < amount.quantity {
      @notify(entry, :too_few(about.site, item, decision, units, amount.quantity))
    }
  }
}
