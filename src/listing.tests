// An entry's goods are a JSON object, so the order in which they're listed means nothing.
import random { Rng }
import ../relief
import ./samples { day, log_of, sample_setup }
import ./setup { Substitute }

// Entries as their first words, and their goods. A first shipment carries tents and two substitutes
// for them, so that settling it changes one need several times.
fn some_entries(edit rng: Rng) -> List<(Text, List<Text>)> {
  var entries = List<(Text, List<Text>)>()
  kinds: List<Str> = ["request", "request", "request", "count", "approval", "decline", "withdrawal"]
  for today in 0..14 {
    (words, least, most): (Text, Int, Int) = match today {
      5 => ("dispatch north", 4, 5)
      7 | 8 => ("dispatch north", 0, 6)
      10 | 12 => ("{if rng.below(3) == 0 { "receipt" } else { "loss" }} e5", 1, 2)
      else => ("{kinds[rng.below(kinds.size)]} north", 0, 9)
    }

    names: List<Str> = if today == 5 {
      ["tent", "hygiene", "tent/tarp", "tent/blanket"]
    } else {
      ["tent", "hygiene", "tarp", "blanket"]
    }

    goods = names.map(name => "{name}={least + rng.below(most - least + 1)}")
    entries.push(("e{today} {today} {words}", goods))
  }

  entries
}

test "no balance depends on the order in which goods are listed" {
  var setup = sample_setup(), rng = random.new(each(0..200))
  setup.substitutes.push(Substitute { item: "blanket", wanted: "tent" })

  var lines = List<Text>(), shuffled = List<Text>()
  for (words, goods) in some_entries(edit rng) {
    // The order of a dispatch's substitutes does have a meaning, which NOTES.md gives.
    var loose = goods.filter(word => not word.has('/'))
    rng.shuffle(edit loose)
    lines.push("{words} {goods.join(" ")}")
    shuffled.push("{words} {(loose + goods.filter(word => word.has('/'))).join(" ")}")
  }

  for today in 10..14 {
    expect relief.reconcile(setup, log_of(lines.map(line => line[..])), day(today)).balances
      == relief.reconcile(setup, log_of(shuffled.map(line => line[..])), day(today)).balances
  }
}
