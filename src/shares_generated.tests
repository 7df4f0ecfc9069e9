// Kits' shares, on generated logs. Each test keeps its own tally, as the site would. It uses
// neither the library's rules nor the models', so that it can't share a mistake with them.
import random { Rng }
import ../relief { Report }
import ./samples { day, report_of }

fn soap_lacking(report: Report) -> Int {
  report.balances.sum(row => if row.item == "soap" { row.lacking() } else { 0 })
}

// The site's last word on each kit and loose item.

// The ways to ask for soap, and how much is in one of each.
const ways: List<(Text, Int)> = [("soap", 1), ("hygiene", 5), ("family", 3)]

// Grows a log from entries of these types. After each, `judge` gets the soap that the site lacks,
// and the soap that it last said it needs in each way.
fn on_random_log(seed: u64, kinds: [Str], judge: fn(Int, [Int])) {
  var rng = random.new(seed), lines = List<Text>(), said = List.filled(ways.size, 0)
  for today in 0..30 {
    kind = kinds[rng.below(kinds.size)]
    always_named = rng.below(ways.size)
    var line = "e{today} {today} {kind} north"
    for way, (name, soap_in_one) in ways {
      if way != always_named and rng.below(3) > 0 { continue }
      quantity = rng.below(5)
      line += " {name}={quantity}"
      said[way] = match kind {
        "request" => said[way] + quantity * soap_in_one
        "count" => quantity * soap_in_one
        "withdrawal" => max(said[way] - quantity * soap_in_one, 0)
        else => said[way]
      }
    }

    lines.push(line)
    judge(soap_lacking(report_of(lines, day(today))), said)
  }
}

test "a site is never shown to lack more than all that it last said it needs" (seed: u64) {
  on_random_log(seed, ["request", "count", "withdrawal", "decline", "dispatch"], (lacks, said) => {
    expect lacks <= said.sum()
  })
}

test "a count of one way never drops what the site last said it needs in another" (seed: u64) {
  on_random_log(seed, ["request", "count"], (lacks, said) => {
    expect said.all(soap => soap <= lacks)
  })
}

// Kits that arrive.

// `awaited` is the soap that was asked for in this kit and hasn't come in one. `lacked` is the
// same, but never more than the site lacks in all, since other soap may have met the need.
data Kit { name: Text, soap: Int, awaited: Int = 0, lacked: Int = 0 }

fn Kit.change_by(edit self, kits: Int) {
  @awaited = max(@awaited + kits * @soap, 0)
  @lacked = max(@lacked + kits * @soap, 0)
}

fn some_message(edit rng: Rng, edit kits: List<Kit>, today: Int) -> List<Text> {
  kind = ["request", "request", "count", "withdrawal", "decline"][rng.below(5)]
  var line = "e{today} {today} {kind} north soap={rng.below(20)}"
  for edit kit in kits {
    if rng.below(2) == 0 { continue }
    quantity = rng.below(5)
    line += " {kit.name}={quantity}"
    if kind == "count" { kit = Kit { name: kit.name, soap: kit.soap } }
    if kind is "request" | "count" { kit.change_by(quantity) }
    if kind == "withdrawal" { kit.change_by(-quantity) }
  }

  [line]
}

// Kits travel with loose soap and a substitute. Some are lost, and the rest arrive in two parts, of
// which the first is listed under any names. There are buckets enough to list any soap as kits.
fn some_delivery(edit rng: Rng, edit kits: List<Kit>, today: Int) -> List<Text> {
  var arriving = rng.below(8)
  lost_loose = rng.below(4)
  var sent = "soap={arriving + lost_loose} soap/blanket=1", lost = "soap={lost_loose}"
  for edit kit in kits {
    arrived = if rng.below(2) == 0 { kit.awaited / kit.soap } else { rng.below(3) }
    lost_kits = rng.below(3)
    sent += " {kit.name}={arrived + lost_kits}"
    lost += " {kit.name}={lost_kits}"
    arriving += arrived * kit.soap
    kit.change_by(-arrived)
  }

  as_loose = rng.below(arriving + 1)
  named = kits[rng.below(kits.size)]
  [
    "d{today} {today} dispatch north {sent} bucket={arriving}",
    "l{today} {today} loss d{today} {lost}",
    "a{today} {today} receipt d{today} soap={as_loose} {named.name}={(arriving - as_loose) / named.soap}",
    "b{today} {today} receipt d{today}",
  ]
}

test "a count of a loose item keeps just the kits that haven't arrived" (seed: u64) {
  var rng = random.new(seed), lines = List<Text>()
  var kits: List<Kit> = [Kit { name: "hygiene", soap: 5 }, Kit { name: "family", soap: 3 }]
  for today in 0..16 {
    lines += if rng.below(3) == 0 {
      some_delivery(edit rng, edit kits, today)
    } else {
      some_message(edit rng, edit kits, today)
    }

    before = soap_lacking(report_of(lines))
    for edit kit in kits { kit.lacked = min(kit.lacked, before) }

    counted = rng.below(6)
    report = report_of(lines + ["c {today} count north soap={counted}"])
    awaited = kits.sum(kit => kit.awaited)
    expect counted <= soap_lacking(report) <= counted + awaited
    expect awaited > 0 or report.notices.all(notice => notice.entry != "c")
    expect soap_lacking(report) >= min(kits.sum(kit => kit.lacked), before)
  }
}

// Kits that are withdrawn or declined.

data KitOrder { name: Text, soap: Int, awaited: Int = 0 }

test "canceling kits leaves the loose goods and the other kits on order" (seed: u64) {
  var rng = random.new(seed), lines = List<Text>(), loose = 0
  var orders = [KitOrder { name: "hygiene", soap: 5 }, KitOrder { name: "family", soap: 3 }]
  for today in 0..12 {
    edit order = orders[rng.below(orders.size)]
    (more_kits, more_loose, canceled) = (rng.below(6), rng.below(6), rng.below(6))
    delivered = rng.below(order.awaited + more_kits + 1)
    order.awaited = max(order.awaited + more_kits - delivered - canceled, 0)
    loose += more_loose
    lines.push("r{today} {today} request north {order.name}={more_kits} soap={more_loose}")
    lines.push("d{today} {today} dispatch north {order.name}={delivered}")
    lines.push("a{today} {today} receipt d{today} {order.name}={delivered}")

    // Only the withdrawal stays in the log, since declined kits keep their share.
    with_decline = lines + ["n {today} decline north {order.name}={canceled}"]
    lines.push("w{today} {today} withdrawal north {order.name}={canceled}")
    for log in [lines, with_decline] {
      report = report_of(log, day(today))
      expect report.balances.sum(row => if row.item == "soap" { row.open } else { 0 })
        == loose + orders.sum(kit => kit.awaited * kit.soap)
    }
  }
}
