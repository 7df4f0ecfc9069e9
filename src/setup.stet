// What the supply officer provides: the names in use, kit contents, accepted substitutes,
// escalation times and routes.
import json { Json }
import ./amount { Amount }
import ./lots { Quantity }

pub type Name = Text where not it.is_blank(), "can't be blank"
pub type Positive = Int where it >= 1

// Quantities by the name of an item or a kit.
pub type Goods = Map<Text, Quantity> where it.size > 0, "has to name an item or a kit"

// Sites and items are listed so that a misspelled repeat is refused, and not supplied as new.
pub data Setup {
  sites: List<Name>,
  items: List<Name>,
  kits: Map<Text, Map<Text, Positive>> = Map(),
  substitutes: List<Substitute> = [],
  escalations: List<Escalation> = [],
  routes: List<Route> = [],
}

// Each `quantity` of `item` is accepted in place of `replaces` of `wanted`.
pub data Substitute { item: Text, quantity: Positive = 1, wanted: Text, replaces: Positive = 1 }

// How many whole units of `wanted` so many goods stand in for.
pub spec fn Substitute.worth(self, goods: Int) -> Int { goods * @replaces / @quantity }

// Whether so many goods come to more than the whole units that they stand in for.
pub fn Substitute.rounds_down(self, goods: Quantity) -> Bool {
  claim result == (@worth(goods) * @quantity < goods * @replaces)

  i128(goods) * i128(@replaces) % i128(@quantity) != 0
}

// Whom to alert once a site has waited so long. An empty list stands for every site or item.
pub data Escalation {
  after_hours: Quantity,
  alert: Name,
  sites: List<Text> = [],
  items: List<Text> = [],
}

pub type RouteHours = Int where 1 <= it <= 8_760

// How long a shipment takes to reach a site, and whom to alert once one is overdue.
pub data Route { site: Text, hours: RouteHours, alert: Name }

pub Setup is Json
pub Substitute is Json { wanted as "for" }

pub type Problem =
  | unknown_site(Text)
  | unknown_item(Text)
  | kit_is_item(Text)
  | empty_kit(Text)
  | replaces_itself(Text)
  | two_rates(item: Text, wanted: Text)
  | two_routes(Text)
  | not_accepted(item: Text, wanted: Text)
  | too_many(Text)

pub Problem is Shown {
  fn text(self) -> Text {
    match self {
      :unknown_site(name) => "'{name}' isn't one of the setup's sites"
      :unknown_item(name) => "'{name}' isn't one of the setup's items"
      :kit_is_item(name) => "'{name}' is both a kit and an item"
      :empty_kit(name) => "the kit '{name}' is empty"
      :replaces_itself(name) => "'{name}' is listed as its own substitute"
      :two_rates(item, wanted) => "'{item}' is listed twice as a substitute for '{wanted}'"
      :two_routes(site) => "'{site}' has more than one route"
      :not_accepted(item, wanted) => "'{item}' isn't an accepted substitute for '{wanted}'"
      :too_many(name) => "the quantities of '{name}' are too large to add up"
    }
  }
}

// A setup that has been checked.
pub type Catalog {
  sites: Set<Text>,
  items: Set<Text>,
  kits: Map<Text, Map<Text, Positive>>,
  substitutes: Map<(Text, Text), Substitute> = Map(),
  // By site.
  pub readonly routes: Map<Text, Route> = Map(),
}
  claim every key, rate in @substitutes { key == (rate.item, rate.wanted) }

pub fn Catalog.new(setup: Setup) -> Catalog {
  claim if succeeds { identical(result.kits, setup.kits) }
  claim if succeeds {
    every _, rate in result.substitutes { setup.substitutes.has(rate) }
  }

  claim if succeeds {
    (every route in setup.routes { result.routes.get(route.site) == route })
      and every site, route in result.routes { route.site == site and setup.routes.has(route) }
  }

  var catalog = Catalog { sites: Set(), items: Set(), kits: setup.kits }
  for site in setup.sites { catalog.sites.add(site) }
  for item in setup.items { catalog.items.add(item) }

  for kit, contents in setup.kits {
    if catalog.items.has(kit) { fail Problem.kit_is_item(kit) }
    if contents.is_empty() { fail Problem.empty_kit(kit) }
    for item, _ in contents { catalog.check_item(item) }
  }

  for substitute in setup.substitutes {
    Substitute { item, wanted, .. } = substitute
    catalog.check_item(item)
    catalog.check_item(wanted)
    if item == wanted { fail Problem.replaces_itself(item) }
    if catalog.substitutes.put((item, wanted), substitute) is not none {
      fail Problem.two_rates(item, wanted)
    }
  }

  for escalation in setup.escalations {
    for site in escalation.sites { catalog.check_site(site) }
    for item in escalation.items { catalog.check_item(item) }
  }

  for route in setup.routes {
    catalog.check_site(route.site)
    if catalog.routes.put(route.site, route) is not none { fail Problem.two_routes(route.site) }
  }

  catalog
}

pub fn Catalog.check_site(self, site: Str) {
  if not @sites.has(site) { fail Problem.unknown_site(site) }
}

fn Catalog.check_item(self, item: Str) {
  if not @items.has(item) { fail Problem.unknown_item(item) }
}

// What so many of `item` are worth in place of `wanted`, which is nothing unless they're accepted.
pub spec fn Catalog.worth(self, item: Text, wanted: Text, goods: Int) -> Int {
  if @substitutes.get((item, wanted)) is some(rate) { rate.worth(goods) } else { 0 }
}

pub fn Catalog.substitute(self, item: Text, wanted: Text) -> Substitute {
  @substitutes.get((item, wanted)) else fail Problem.not_accepted(item, wanted)
}

// How many of `item` there are in one of `name`, which is a kit or an item.
pub spec fn Catalog.per(self, name: Text, item: Text) -> Int {
  claim result >= 0

  if @kits.get(name) is some(contents) {
    contents.get(item) else 0
  } else if name == item {
    1
  } else {
    0
  }
}

// Whether `goods` name the item or a kit that holds it, even with a quantity of 0.
pub spec fn Catalog.mentions(self, goods: Goods, item: Text) -> Bool {
  any name, _ in goods { @per(name, item) > 0 }
}

pub spec fn Catalog.units(self, goods: Goods, item: Text) -> Int {
  claim result >= 0
  claim @mentions(goods, item) or result == 0

  goods.entry_list().sum(line => line.value * @per(line.key, item))
}

// How many of `item` the goods have under one name, or none if they don't name it that way.
pub spec fn Catalog.units_as(self, goods: Goods, name: Text, item: Text) -> Int? {
  quantity = try goods.get(name)
  if @per(name, item) > 0 { quantity * @per(name, item) } else { none }
}

// Opens the kits among `goods`, and adds up each item.
pub fn Catalog.unpack(self, goods: Goods) -> Map<Text, Amount> {
  claim if succeeds {
    every item: Text {
      result.has(item) == @mentions(goods, item)
        and (result.get(item)?.quantity else 0) == @units(goods, item)
    }
  }

  claim if succeeds {
    every item, amount in result {
      every name: Text { amount.by_name.get(name) == @units_as(goods, name, item) }
    }
  }

  var amounts = Map<Text, Amount>()
  for name, quantity in goods {
    invariant every item: Text {
      quantity_of(amounts, item) + _rest.entry_list().sum(line => line.value * @per(line.key, item))
        == @units(goods, item)
    }

    invariant every item: Text {
      amounts.has(item) == any done, _ in goods { not _rest.has(done) and @per(done, item) > 0 }
    }

    invariant every item: Text, done: Text {
      quantity_as(amounts, done, item)
        == if _rest.has(done) { none } else { @units_as(goods, done, item) }
    }

    @unpack_one(edit amounts, name, quantity)
  }

  amounts
}

spec fn quantity_of(amounts: Map<Text, Amount>, item: Text) -> Int {
  amounts.get(item)?.quantity else 0
}

spec fn quantity_as(amounts: Map<Text, Amount>, name: Text, item: Text) -> Int? {
  amounts.get(item)?.by_name.get(name)
}

fn Catalog.unpack_one(self, edit amounts: Map<Text, Amount>, name: Text, quantity: Quantity) {
  claim if succeeds {
    every item: Text {
      quantity_of(amounts, item) == quantity_of(old amounts, item) + quantity * @per(name, item)
        and amounts.has(item) == ((old amounts).has(item) or @per(name, item) > 0)
    }
  }

  claim if succeeds {
    every item: Text, other: Text {
      quantity_as(amounts, other, item)
        == if other == name and @per(name, item) > 0 {
          (quantity_as(old amounts, name, item) else 0) + quantity * @per(name, item)
        } else {
          quantity_as(old amounts, other, item)
        }
    }
  }

  if @kits.get(name) is some(contents) {
    for item, per_kit in contents {
      invariant every part: Text {
        quantity_of(amounts, part)
            == quantity_of(old amounts, part)
              + (if _rest.has(part) { 0 } else { quantity * @per(name, part) })
          and amounts.has(part)
            == ((old amounts).has(part) or (contents.has(part) and not _rest.has(part)))
      }

      invariant every part: Text, other: Text {
        quantity_as(amounts, other, part)
          == if other == name and contents.has(part) and not _rest.has(part) {
            (quantity_as(old amounts, name, part) else 0) + quantity * @per(name, part)
          } else {
            quantity_as(old amounts, other, part)
          }
      }

      units = quantity.checked_mul(per_kit) else fail Problem.too_many(item)
      add_amount(edit amounts, item, units, name)
    }
  } else {
    @check_item(name)
    add_amount(edit amounts, name, quantity, name)
  }
}

fn add_amount(edit amounts: Map<Text, Amount>, item: Str, units: Quantity, name: Str) {
  edit amount = amounts.get_or_insert(item, Amount.new())
  if amount.quantity.checked_add(units) is none { fail Problem.too_many(item) }
  amount.add_under(name, units)
}
