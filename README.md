# Outstanding Relief Requests

A library, with a small command, that folds repeated field requests, substitutions, shipments and
losses into each site's true unmet need. It reports what each site still lacks, how long it has
waited and who should be alerted.

## Running it

    stet release
    out/main example/setup.json example/log.jsonl --at 2027-01-07T12:00:00Z

The report begins like this, and ends with a full account of each site and item:

    As of 2027-01-07T12:00:00Z

    Still lacking
    site       item     lacks  traveling  to send  to decide  waited
    Riverside  tent         6          0        6          0   6d 4h
    Riverside  blanket     30          0        0         30   3d 3h
    Hilltop    bucket      30         30        0          0  1d 20h
    Hilltop    soap       200        150        0         50  1d 20h

    Alerts
    - shelter lead: Riverside has waited 6d 4h for tent

Riverside counted 230 blankets short while 200 were on the road, and the count was logged after they
had arrived, so only 30 are new. Its tents were sent as tarps, and those that were lost still date
from the first request.

What is *open* is `to send`, which is approved, plus `to decide`. Without `--at` the report is as of
now, `--json` prints it as JSON, and `-` reads the log from standard input. The exit code is 1 for a
mistake in the setup or the log, 2 for a bad option or an unreadable file, and 3 if output was lost.

## The setup
One JSON object, as in [example/setup.json](example/setup.json). The last three fields are optional.

| Field | Holds |
|-|-|
| `sites`, `items` | Every name in use. Any other is refused, so a misspelled repeat can't become a second need. |
| `kits` | The items in each kit. |
| `substitutes` | Each `quantity` of `item` `replaces` so many of the item that it's `for`. Both numbers are 1 if left out. |
| `escalations` | Whom to `alert` `after_hours` of waiting, optionally just for certain `sites` or `items`. |

## The log
One JSON object on each line, in any order, as in [example/log.jsonl](example/log.jsonl). Each has an
`id`, a `type`, and the time `at` which it **happened**: for a count, when it was made and not when it
was reported. `goods` gives whole quantities of items or kits.

| `type` | Fields | Meaning |
|-|-|-|
| `request` | `site`, `goods` | An added need, on top of all earlier ones. |
| `count` | `site`, `goods` | A restated total: all that the site is short of, whatever is on its way. |
| `approval`, `decline` | `site`, `goods` | The agency will, or won't, send these. |
| `withdrawal` | `site`, `goods` | The site no longer needs these. |
| `dispatch` | `site`, and `goods` or `in_place_of` or both | A shipment left. Its name is the entry's `id`. |
| `receipt`, `loss` | `shipment`, `goods` | These arrived, or never will. Without `goods`, all the rest did. |

[NOTES.md](NOTES.md) has the finer rules.

## The library
`reconcile`, in src/relief.stet, takes a setup, a log and a time, and touches no file or clock. From a
module in src/:

    import json
    import ./entries
    import ./relief
    import ./setup { Setup }

    pub fn print_open_needs(setup_json: Str, log_lines: Str) {
      rules = json.decode_strict<Setup>(setup_json)
      report = relief.reconcile(rules, entries.parse_log(log_lines), Clock.now())
      for row in report.balances { Console.print("{row.site} {row.item} {row.open}") }
    }

## What's proved and what's tested
These are proved of one site's need for one item, in any state that it can reach:
- After a restated total, the site lacks exactly that total, and only the part that goods on their way
  won't cover is open. The amount requested grows only by what exceeds its outstanding request.
- A restatement resets no age: up to the new total, at least as many units date from any given time
  or earlier as did before.
- A loss changes neither what the site lacks nor any unit's date. Unless spare goods stand in, the
  units that reopen have the dates that the lost goods carried.
- In every balance, requested equals received, traveling, declined, withdrawn and open, and nothing is
  open while spare goods are on their way.
- A person is on a balance's alert list exactly when one of their escalations applies, and something
  that was asked for at least that long ago hasn't arrived.

Getting each entry to the right need is only tested: reading the files, ordering the log, spotting
repeated ids, opening kits, telling a total from a minimum, and sharing a receipt or a loss among
substitutes. So is printing the report. Generated logs are compared with a model that follows each
unit by itself, and the built program is run on a log of 120,000 entries. Names, quantities and
shipments are checked at run time.
