// Substitutes that don't come to whole units. diversion.tests has those that a diversion parts.
import ../relief
import ./samples { day, log_of, messages, open_in_north, report_of, row_for, sample_setup }
import ./setup { Substitute }

test "each shipment's substitutes are rounded down by themselves, with a notice" {
  report = report_of([
    "r 1 request north tent=10",
    "d 2 dispatch north tent/tarp=15",
    "e 3 dispatch north tent/tarp=5",
    "a 4 receipt d",
    "b 5 receipt e",
  ])

  expect (row_for(report, "tent").received, open_in_north(report, "tent")) == (9, (1, day(1)))
  expect messages(report) == [
    "d: 15 tarp in place of tent is rounded down to 7 tent",
    "e: 5 tarp in place of tent is rounded down to 2 tent",
  ]
}

test "a substitute that is rounded down to nothing gets a notice, and a whole one gets none" {
  expect messages(report_of(["d 1 dispatch north tent/tarp=1"]))
    == ["d: 1 tarp in place of tent is rounded down to 0 tent"]

  whole = "d 2 dispatch north tent/tarp={each(0, 2, 20)}"
  expect report_of(["r 1 request north tent=10", whole]).notices.is_empty()
}

test "the notice of rounding comes just before the one that the same goods are spare" {
  expect messages(report_of(["d 1 dispatch north tent=1 tent/tarp=5"])) == [
    "d: sent 1 tent more than was open at north",
    "d: 5 tarp in place of tent is rounded down to 2 tent",
    "d: sent 2 tent more than was open at north",
  ]
}

test "the largest quantity of a substitute is rounded down exactly" {
  var setup = sample_setup()
  setup.substitutes.push(Substitute { item: "tarp", quantity: 4, wanted: "blanket", replaces: 2 })
  most = Int.max_value()
  log = log_of(["d 1 dispatch north blanket/tarp={most}"])
  expect messages(relief.reconcile(setup, log, day(1)))[0]
    == "d: {most} tarp in place of blanket is rounded down to {most / 2} blanket"
}
