import ./samples { sample_setup, setup_json }

fn catalog_with(text: Str, replacement: Str) -> Catalog {
  Catalog.new(json.decode_strict<Setup>(setup_json.replace(text, replacement)))
}

test "kits are opened, and added to the loose items" {
  amounts = Catalog.new(sample_setup()).unpack(Map.of_pairs([("hygiene", 10), ("soap", 7)]))
  expect amounts.keys() == ["soap", "bucket"]
  expect amounts["soap"].quantity == 57
  expect amounts["soap"].by_name.map((name, units) => "{name} {units}") == ["hygiene 50", "soap 7"]
  expect amounts["bucket"].quantity == 10
}

test "a misspelled name or a quantity that can't be held is refused" {
  catalog = Catalog.new(sample_setup())
  expect catalog.check_site("North") fails :unknown_site("North")
  expect catalog.unpack(Map.of_pairs([("blankets", 1)])) fails :unknown_item("blankets")
  expect catalog.unpack(Map.of_pairs([("hygiene", Int.max_value())])) fails :too_many("soap")
  expect catalog.unpack(Map.of_pairs([("hygiene", 1), ("soap", Int.max_value())])) fails :too_many(
    "soap"
  )
}

test "a substitute is accepted in one direction" {
  catalog = Catalog.new(sample_setup())
  expect catalog.substitute("tarp", "tent").quantity == 2
  expect catalog.substitute("tent", "tarp") fails :not_accepted("tent", "tarp")
}

test "a setup that doesn't make sense is refused" {
  expect catalog_with(`"hygiene"`, `"soap"`) fails Problem.kit_is_item("soap")
  expect catalog_with(`"soap": 5, "bucket": 1`, "") fails Problem.empty_kit("hygiene")
  expect catalog_with(`"soap": 5`, `"hygiene": 5`) fails Problem.unknown_item("hygiene")
  expect catalog_with(`"for": "tent"`, `"for": "tarp"`) fails Problem.replaces_itself("tarp")
  expect catalog_with(`"for": "tent"`, `"for": "hut"`) fails Problem.unknown_item("hut")
  expect catalog_with(`"item": "tarp"`, `"item": "hut"`) fails Problem.unknown_item("hut")
  expect catalog_with(`"quantity": 2,`, `"for": "tent"}, {"item": "tarp",`) fails Problem.two_rates(
    "tarp",
    "tent",
  )
  expect catalog_with(`["north"]`, `["east"]`) fails Problem.unknown_site("east")
  expect catalog_with(`["tent"]`, `["hut"]`) fails Problem.unknown_item("hut")
  expect catalog_with(`"quantity": 2`, `"quantity": 0`) fails json.Error { .. }
  expect catalog_with(`"after_hours": 48`, `"after_hours": -1`) fails json.Error { .. }
  expect catalog_with(`"escalations"`, `"escalation"`) fails json.Error { .. }
}

fn catalog_with_routes(routes: Str) -> Catalog {
  catalog_with(`"kits"`, `"routes": [` + routes + `], "kits"`)
}

test "a route has a known site to itself, 1 to 8,760 whole hours, and a person" {
  route = `{"site":"north","hours":10,"alert":"ann"}`
  hours = each(1, 8760)
  expect catalog_with_routes(route.replace("10", "{hours}")).routes["north"].hours == hours
  expect catalog_with_routes(route.replace("north", "east")) fails Problem.unknown_site("east")
  expect catalog_with_routes("{route},{route}") fails Problem.two_routes("north")
  expect catalog_with_routes(route.replace("ann", " ")) fails json.Error { .. }
  for bad_hours in ["0", "-1", "8761", "1.5", `"10"`, "null"] {
    expect catalog_with_routes(route.replace("10", bad_hours)) fails json.Error { .. }
  }

  for field in [`"site":"north",`, `"hours":10,`, `,"alert":"ann"`] {
    expect catalog_with_routes(route.replace(field, "")) fails json.Error { .. }
  }
}
