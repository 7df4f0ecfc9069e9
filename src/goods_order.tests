// An entry's goods are a JSON object, so the order in which they're listed means nothing.
import random { Rng }
import ./samples { day, open_in_north, report_of }

test "spare goods stand in for the oldest lost units, whichever goods the loss lists first" {
  report = report_of([
    "r 1 request north tent=5",
    "s 5 request north tent=5",
    "d 6 dispatch north tent=5 tent/tarp=10",
    "e 6 dispatch north tent=5",
    each("l 7 loss d", "l 7 loss d tent=5 tarp=10", "l 7 loss d tarp=10 tent=5"),
    "a 8 receipt e",
  ])

  expect open_in_north(report, "tent") == (5, day(5))
}

// Entries as their first words, and their goods. A first shipment carries tents and two substitutes
// for them, so that settling it changes one need several times.
fn some_entries(edit rng: Rng) -> List<(Text, List<Text>)> {
  var entries = List<(Text, List<Text>)>()
  kinds: List<Str> = ["request", "request", "request", "count", "approval", "decline", "withdrawal"]
  for today in 0..14 {
    (words, least, most): (Text, Int, Int) = match today {
      5 => ("dispatch north", 4, 5)
      7 | 8 => ("dispatch north", 0, 6)
      10 | 12 => ("{if rng.below(3) == 0 { "receipt" } else { "loss" }} e5", 1, 2)
      else => ("{kinds[rng.below(kinds.size)]} north", 0, 9)
    }

    names: List<Str> = if today == 5 {
      ["tent", "hygiene", "tent/tarp", "tent/blanket"]
    } else {
      ["tent", "hygiene", "tarp", "blanket"]
    }

    goods = names.map(name => "{name}={least + rng.below(most - least + 1)}")
    entries.push(("e{today} {today} {words}", goods))
  }

  entries
}

// Soap travels loose, in two kits and in place of buckets. Part of it arrives, part is lost, and
// then the site counts all but one of the names, which shows what is left of that one's share.
fn some_kit_entries(edit rng: Rng) -> List<(Text, List<Text>)> {
  plan: List<(Str, Str, Int, Int)> = [
    ("r 1 request north", "soap hygiene family bucket", 0, 9),
    ("d 2 dispatch north", "soap hygiene family bucket/soap", 4, 5),
    ("a 10 receipt d", "soap hygiene family", 0, 2),
    ("l 11 loss d", "soap hygiene family", 0, 1),
    ("b 12 receipt d", "", 0, 0),
    ("c 13 count north", "soap hygiene", 0, 1),
  ]

  plan.map(((words, names, least, most)) => {
    ("{words}", names.words().map(name => "{name}={least + rng.below(most - least + 1)}"))
  })
}

test "no balance depends on the order in which goods are listed" {
  var rng = random.new(each(0..200))
  entries = if each(false, true) { some_kit_entries(edit rng) } else { some_entries(edit rng) }

  var lines = List<Text>(), shuffled = List<Text>()
  for (words, goods) in entries {
    // The order of a dispatch's substitutes does have a meaning, which NOTES.md gives.
    var loose = goods.filter(word => not word.has('/'))
    rng.shuffle(edit loose)
    lines.push("{words} {goods.join(" ")}")
    shuffled.push("{words} {(loose + goods.filter(word => word.has('/'))).join(" ")}")
  }

  for today in 10..14 {
    expect report_of(lines, day(today)).balances == report_of(shuffled, day(today)).balances
  }
}
