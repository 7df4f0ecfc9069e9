// Sets what a site is shown to lack against its own last word on each kit and loose item. It uses
// neither the library's rules nor the models', so that it can't share a mistake with them.
import random
import ./samples { day, report_of }

// The ways to ask for soap, and how much is in one of each.
const ways: List<(Text, Int)> = [("soap", 1), ("hygiene", 5), ("family", 3)]

// Grows a log from entries of these types. After each, `judge` gets the soap that the site lacks,
// and the soap that it last said it needs in each way.
fn on_random_log(seed: u64, kinds: [Str], judge: fn(Int, [Int])) {
  var rng = random.new(seed), lines = List<Text>(), said = List.filled(ways.size, 0)
  for today in 0..30 {
    kind = kinds[rng.below(kinds.size)]
    always_named = rng.below(ways.size)
    var line = "e{today} {today} {kind} north"
    for way, (name, soap_in_one) in ways {
      if way != always_named and rng.below(3) > 0 { continue }
      quantity = rng.below(5)
      line += " {name}={quantity}"
      said[way] = match kind {
        "request" => said[way] + quantity * soap_in_one
        "count" => quantity * soap_in_one
        "withdrawal" => max(said[way] - quantity * soap_in_one, 0)
        else => said[way]
      }
    }

    lines.push(line)
    report = report_of(lines, day(today))
    judge(report.balances.sum(row => if row.item == "soap" { row.lacking() } else { 0 }), said)
  }
}

test "a site is never shown to lack more than all that it last said it needs" (seed: u64) {
  on_random_log(seed, ["request", "count", "withdrawal", "decline", "dispatch"], (lacks, said) => {
    expect lacks <= said.sum()
  })
}

test "a count of one way never drops what the site last said it needs in another" (seed: u64) {
  on_random_log(seed, ["request", "count"], (lacks, said) => {
    expect said.all(soap => soap <= lacks)
  })
}
