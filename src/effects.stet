// What each type of entry does to the account of any one site and item. These are terms for the
// ledger's claims, and none of them is built.
import ./account { Account, Decision }
import ./entries { Dispatch, Entry, SiteGoods }
import ./lots { end_of_time }
import ./setup { Catalog, Goods }

// An account before an entry, and after it.
pub spec data Change { site: Text, item: Text, before: Account, after: Account }

pub spec fn Change.is_nothing(self) -> Bool { identical(@after, @before) }

spec fn Change.is_named_by(self, catalog: Catalog, about: SiteGoods) -> Bool {
  about.site == @site and catalog.mentions(about.goods, @item)
}

spec fn Change.is_asked_for(self, catalog: Catalog, goods: Goods, name: Text) -> Bool {
  catalog.per(name, @item) > 0 and (goods.get(name) else 0) > 0
}

pub spec fn Change.is_request(self, catalog: Catalog, at: Moment, asked: SiteGoods) -> Bool {
  if not @is_named_by(catalog, asked) { return @is_nothing() }

  @after.need.is_after_request(@before.need, at, catalog.units(asked.goods, @item))
    and every name: Text {
      @after.is_asked_as(name)
        == (@after.need.outstanding() > 0
          and (@before.is_asked_as(name) or @is_asked_for(catalog, asked.goods, name)))
    }
}

pub spec fn Change.is_count(self, catalog: Catalog, at: Moment, counted: SiteGoods) -> Bool {
  if not @is_named_by(catalog, counted) { return @is_nothing() }

  is_minimum = any name: Text {
    @before.is_asked_as(name) and not (counted.goods.has(name) and catalog.per(name, @item) > 0)
  }

  @after.need.is_after_count(@before.need, at, catalog.units(counted.goods, @item), is_minimum)
    and every name: Text {
      @after.is_asked_as(name)
        == (@after.need.outstanding() > 0
          and ((is_minimum and @before.is_asked_as(name))
            or @is_asked_for(catalog, counted.goods, name)))
    }
}

pub spec fn Change.is_decision(
  self,
  catalog: Catalog,
  about: SiteGoods,
  decision: Decision,
) -> Bool {
  if not @is_named_by(catalog, about) { return @is_nothing() }

  @after.is_after_decision(@before, decision, catalog.units(about.goods, @item))
}

// The units of `wanted` in a dispatch: its own, loose or in kits, and what its substitutes are
// worth.
pub spec fn units_sent(catalog: Catalog, dispatch: Dispatch, wanted: Text) -> Int {
  (if dispatch.goods is some(goods) { catalog.units(goods, wanted) } else { 0 })
    + if dispatch.in_place_of.get(wanted) is some(goods) {
      worth_of(catalog, goods, wanted)
    } else {
      0
    }
}

pub spec fn worth_of(catalog: Catalog, goods: Goods, wanted: Text) -> Int {
  goods.entry_list().sum(line => catalog.worth(line.key, wanted, line.value))
}

// So many more units are on their way, and the need is otherwise as it was.
pub spec fn Change.is_dispatch(self, units: Int) -> Bool {
  @after.need.on_the_way() == @before.need.on_the_way() + units
    and @after.need.has_same_request(@before.need)
    and @after.need.surplus == @before.need.surplus
    and @after.lost == @before.lost
    and @after.has_same_names(@before)
}

// The most that a site can have been short of by `date`, on its own word, if nothing had ever been
// sent or taken back. Requests add up, counts don't, and an id counts once.
pub spec fn most_asked(catalog: Catalog, log: [Entry], site: Text, item: Text, date: Int) -> Int {
  claim result >= 0

  last = log.last() else return 0
  earlier = log[..log.size - 1]
  so_far = most_asked(catalog, earlier, site, item, date)
  if last.at.micros() > date or earlier.any(entry => entry.id == last.id) { return so_far }

  match last.event.value {
    :request(asked) if asked.site == site => so_far + catalog.units(asked.goods, item)
    :count(counted) if counted.site == site => max(so_far, catalog.units(counted.goods, item))
    else => so_far
  }
}

pub proof fn nothing_is_asked_later(
  catalog: Catalog,
  log: [Entry],
  site: Text,
  item: Text,
  date: Int,
) {
  require every entry in log { entry.at.micros() <= date }
  claim most_asked(catalog, log, site, item, date)
    == most_asked(catalog, log, site, item, end_of_time)
}
