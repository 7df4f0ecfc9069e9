import ./samples { day }

fn line(fields: Str) -> Text { `{"id":"a","at":"1970-01-02T03:00:00+03:00",` + fields + "}" }

fn reason(text: Str) -> Text {
  _ = parse_log(text) catch e { return "{e}" }
  "accepted"
}

test "a line is an entry, and blank lines are skipped" {
  text = line(`"type":"count","site":"north","goods":{"soap":0}`)
    + "\r\n\n"
    + line(`"shipment":"d","type":"loss"`)
  expect parse_log(text) == [
    Entry.new("a", day(1), :count(SiteGoods { site: "north", goods: Map.of_pairs([("soap", 0)]) })),
    Entry.new("a", day(1), :loss(Settlement { shipment: "d" })),
  ]
}

test "a line that could be misread is refused, with its number" {
  fields = each(
    `"type":"receipt","shipment":"d","good":{"soap":1}`,
    `"type":"receipt","shipment":"d","goods":null`,
    `"type":"receipt","shipment":"d","goods":{}`,
    `"type":"request","site":"north","goods":{"soap":-1}`,
    `"type":"request","site":"north","goods":{"soap":1.5}`,
    `"type":"request","site":"north","goods":{"soap":1,"soap":2}`,
    `"type":"request","site":"north"`,
    `"type":"dispatch","site":"north"`,
    `"type":"dispatch","site":"north","goods":{"soap":1},"due":"noon"`,
    `"type":"delay","shipment":"d"`,
    `"type":"delay","shipment":"d","due":null`,
    `"type":"recovery","shipment":"d","goods":null`,
    `"type":"recovery","shipment":"d","due":"1970-01-09T00:00:00Z"`,
    `"type":"diversion","shipment":"d"`,
    `"type":"diversion","site":"north"`,
    `"type":"diversion","shipment":"d","site":"north","goods":{"tent":5}`,
    `"type":"diversion","shipment":"d","site":"north","goods":null`,
    `"type":"wish","site":"north","goods":{"soap":1}`,
  )

  expect reason("\n" + line(fields)).starts_with("line 2: ")
}

test "a field that isn't known is blamed on its own line, and no other" {
  text = "\n\n" + line(`"type":"receipt","shipment":"d","site":"north"`)
  expect reason(text) == "line 3: the name at column 76 isn't allowed here"
}

test "whatever is wrong with a line, the message names that line alone" {
  good = line(`"type":"dispatch","site":"n","goods":{"soap":1},"in_place_of":{"tent":{"tarp":2}}`)
  at = each(0..good.size)
  message = reason("{good}\n\n{good[..at]}{each("", "x", "0", `"`)}{good[at + 1..]}")
  expect message == "accepted" or (message.starts_with("line 3: ") and message.count("line ") == 1)
}
