# Outstanding Relief Requests

A library, with a small command, that folds repeated field requests, substitutions, shipments and
losses into each site's true unmet need. It reports what each site still lacks, how long it has
waited and who should be alerted, and follows each shipment until it's accounted for.

## Running it

    stet release
    out/main example/setup.json example/log.jsonl --at 2027-01-07T12:00:00Z

The report begins like this, and ends with a full account of each site and item:

    As of 2027-01-07T12:00:00Z

    Still lacking
    site       item     lacks  traveling  at risk  to send  to decide  waited
    Riverside  tent         6          0        0        6          0   6d 4h
    Riverside  blanket     30          0        0        0         30   3d 3h
    Hilltop    bucket      30         30       30        0          0  1d 20h
    Hilltop    soap       200        150      150        0         50  1d 20h

    Alerts
    - shelter lead: Riverside has waited 6d 4h for tent
    - field coordinator: Riverside has waited 6d 4h for tent
    - field coordinator: Riverside has waited 3d 3h for blanket
    - country director: Riverside has waited 6d 4h for tent
    - transport officer: D2 to Hilltop is 16h overdue

    On the way
    id  site     due                   overdue  goods
    D2  Hilltop  2027-01-06T20:00:00Z      16h  30 bucket, 150 soap

Riverside counted 230 blankets short while 200 were on the road, and the count was logged after they
had arrived, so only 30 are new. Its tents were sent as tarps, and those that were lost still date
from the first request. Hilltop's kits should have taken 10 hours, so they're overdue and at risk.

What is *open* is `to send`, which is approved, plus `to decide`. In "Accounts", `(spare)` shows goods
that are on the way beyond the need, and `(surplus)` those that arrived unneeded.

Without `--at` the report is as of now, `--json` prints it as JSON, and `-` reads the log from standard
input. The exit code is 1 for a mistake in the setup or the log, 2 for a bad option or an unreadable
file, and 3 if output was lost.

## The setup
One JSON object, as in [example/setup.json](example/setup.json). The last four fields are optional.

| Field | Holds |
|-|-|
| `sites`, `items` | Every name in use. Any other is refused, so a misspelled repeat can't become a second need. |
| `kits` | The items in each kit. |
| `substitutes` | Each `quantity` of `item` `replaces` so many of the item that it's `for`. Both numbers are 1 if left out. |
| `escalations` | Whom to `alert` `after_hours` of waiting, optionally just for certain `sites` or `items`. |
| `routes` | How many `hours`, from 1 to 8,760, a shipment takes to a `site`, and whom to `alert` if it's overdue. A site has at most one. |

## The log
One JSON object on each line, in any order, as in [example/log.jsonl](example/log.jsonl). Each has an
`id`, a `type`, and the time `at` which it **happened**: for a count, when it was made and not when it
was reported. Only entries with the same time have to be in the order in which they happened. `goods`
gives whole quantities of items or kits.

| `type` | Fields | Meaning |
|-|-|-|
| `request` | `site`, `goods` | An added need, on top of all earlier ones. |
| `count` | `site`, `goods` | A restated total: all that the site is short of, whatever is on its way. |
| `approval`, `decline` | `site`, `goods` | The agency will, or won't, send these. |
| `withdrawal` | `site`, `goods` | The site no longer needs these. |
| `dispatch` | `site`, and `goods` or `in_place_of` or both, and optionally `due` | A shipment left. Its name is the entry's `id`. |
| `receipt`, `loss` | `shipment`, `goods` | These arrived, or never will. Without `goods`, all the rest did. |
| `recovery` | `shipment`, `goods` | These were logged as lost, and are on their way again. Without `goods`, all that is still lost is. |
| `delay` | `shipment`, `due` | The shipment is now due at this time, earlier or later. |
| `diversion` | `shipment`, `site`, and optionally `due` | All that is left of the shipment goes to this site instead, as a new shipment. Its name is the entry's `id`. |

Substitutes are rounded down to whole units in each shipment, with a notice on the dispatch.
[NOTES.md](NOTES.md) has the finer rules.

### Taking back a decline
An approval takes the oldest undecided units, and then the oldest declined ones that a count could still
bring back. Those keep their dates and come off `declined`, with a notice, and spare goods cover them as
usual. **An approval that is logged after its goods have left may undo a decline too,** since the units
that it was meant for are no longer undecided. So give it the time at which it was decided.

### Slips that get a notice
The log can't show whether these are mistakes, so the amounts stay as logged.

**A receipt that is dated late.** If a site counts after goods arrive, but their receipt is dated after
the count, they come off its need twice. So a count that lowers what a site lacks of an item gets a notice
if any of that item was `traveling`, overdue or not. It follows the count's other notices for that item.
The slip isn't spotted if the need had grown enough that the count lowers nothing.

**A repeat under a new id.** A request is compared with that site's latest earlier one that has the same
`goods`, in any order. An id that was logged again counts from its first time. If the site still lacks a
unit of those goods that dates from that request's time, the new one gets a notice that it may be a
repeat. A repeat with different goods isn't spotted.

### Late and lost shipments
A shipment is due when its dispatch says, or else its route's hours after it left. With neither, it has
no due time. A `due` before its own entry's `at` is refused, and a delay of a shipment with nothing left
only gets a notice. A shipment is *overdue* while it has goods left after its due time. They're still
traveling, and what is *at risk* is the part of `traveling` that the site's other shipments, which
aren't overdue, couldn't meet even with their spare goods.

"On the way", or `shipments` in JSON, lists every shipment with goods left. The earliest due comes
first and those with no due time last, with ties in the order of their dispatch. In JSON each has `id`,
`site`, `dispatched`, `due`, `hours_overdue`, `goods` and `alert`. Kits are opened, and substitutes go
under their own names.

If lost goods turn up, log a `recovery`, and then a receipt when they arrive. It chooses among the lost
goods as a receipt would, and returns them to their kit or need in the same shipment, which keeps its
due time. Any that are more than was open get a notice, so that a replacement can be stopped.

### Diverted shipments
If Hilltop's truck goes to Riverside instead, log:

    {"id":"V1","at":"2027-01-07T09:00:00Z","type":"diversion","shipment":"D2","site":"Riverside"}

All that is left of D2 becomes shipment V1, as if it had been dispatched then, in its old order and with
a dispatch's notices. Goods in kits stay in their kits, and substitutes stand in for the same item. V1 is
due at `due`, or else its new route's hours after the diversion. With neither, it has no due time. Later
entries about these goods name V1, which can be diverted too, even back to Hilltop.

D2 has nothing left, and leaves the list. What Hilltop is now short of is open again, as approved, with
its old dates, and isn't counted as lost. Goods that D2 had already lost return to D2 if they're recovered.

A load can't be split, so `goods` is refused. So is an unknown shipment or site, a shipment that has
nothing left or is already for that site, and a `due` before the diversion's `at`.

### Kits and loose goods
A site may ask for an item loose and in kits. Each name has a *share* of the need, and a count that
leaves a name out doesn't cancel its share. An item that was dispatched in a kit comes off that kit's
share as it arrives, however the receipt names it. Lost goods come off no share. Nor do loose goods or
substitutes, since they may replace what a kit lost. So a site whose request was met by loose goods
may still have to count both names, the kit and the item, to lower its need.

In a withdrawal or a decline, a kit counts for no more than its share of each item, even if that's 0. So
canceling an order of kits that has partly arrived leaves the loose goods open. Loose names and approvals
aren't limited this way. Declined units stay in a share, so declining or withdrawing kits that were
already declined can still take loose goods. So can declining kits that are on their way, so decline only
the kits that haven't left.

One dispatch's `goods` may hold an item under several names. What a receipt or a loss takes of those
goods comes first from the kits that it lists, up to what it lists and what is left of each. The rest
comes from the loose item, and then from any kit. In both steps, kits go in sorted order of their names.

## The library
`reconcile`, in relief.stet, takes a setup, a log and a time, and touches no file or clock. In another
project, run `stet add THIS_FOLDER aid/relief`, and then:

    import json
    import aid/relief { Setup }

    pub fn print_open_needs(setup_json: Str, log_lines: Str) {
      rules = json.decode_strict<Setup>(setup_json)
      report = relief.reconcile(rules, relief.parse_log(log_lines), Clock.now())
      for row in report.balances { Console.print("{row.site} {row.item} {row.open}") }
    }

## What's proved and what's tested
**Proved** for every setup and log that `reconcile` accepts, and for every site and item:
- **A count never doubles a need.** After a count, the site lacks exactly that total. If the count leaves
  out a kit or a loose item that still has a [share](#kits-and-loose-goods), the site keeps what it lacked,
  but no less than the total, and no more than the total plus those shares. Only what it counts beyond
  what it lacked, and beyond any declined units that it brings back, is newly requested. However long
  the log, a site never lacks more than its requests add up to, with each count only raising that sum
  to its own total. A repeat that is logged as a `request` under a new id is an added need.
- **No need outlasts the site's word for it.** A site never lacks more than its shares add up to. A
  request adds to a name's share, a count sets it, a withdrawal lowers it, and nothing else raises it.
- **Delivered kits close their share.** A shipment leaves with just what its dispatch lists in each
  kit. What a receipt takes from a kit comes off that kit's share, down to 0. Loose goods, substitutes
  and lost goods come off no share, though none stays above the whole need. A count is exact if the
  names that it leaves out have no share, and it never cancels a share that it leaves out.
- **Canceling kits takes no more than their shares.** A withdrawal or a decline applies to the loose
  goods that it lists, and to each kit up to that kit's share just before it.
- **An approval can undo a decline, and adds no request.** It takes the oldest undecided units, and then
  the oldest declined ones that a count could bring back. They're then to send or traveling. It changes
  neither what the site has requested nor any unit's date.
- **No age is reset, and none is made up.** A count keeps the oldest units with their dates. It brings
  declined ones back with theirs, and what it adds dates from the count itself. Nothing that a site
  lacks is older than its own requests and counts allow.
- **A loss keeps its dates.** It changes neither what the site lacks nor any unit's date. If no more of
  an item was on the way than the site lacked, the goods that are left serve the oldest units that
  they covered, and the others reopen.
- **A recovery brings back only what was lost.** It puts just its goods back in its own shipment, and
  no more of an item, or of an item in a kit, than is still lost. `lost` falls by what they add to the
  shipment's worth, rounded as if any diverted goods were still aboard. It changes neither what the
  site lacks nor any unit's date.
- **A diversion neither makes nor destroys goods.** Across all shipments, as much of each item is on
  the way after it as before. The old shipment is left empty, and the new one holds just what it held,
  in the same order and kits and for the same items. Nothing changes in what any site has requested,
  received or lost, in what it lacks, or in any unit's date.
- **The sums hold.** Requested equals received, traveling, declined, withdrawn and open.
- **Nothing is open while goods that were sent for it could meet it.** What is open is what the site
  lacks beyond what its shipments will still deliver for that item, loose, in kits or as substitutes.
  Tarps that were sent in place of tents count only as tents. Each substitute in a shipment is rounded
  down together with any of it that has arrived. So if 2 tarps replace a tent, and 5 of 20 have
  arrived, 8 tents are still to come.
- **Each entry counts once, where it belongs.** Entries up to the report's time take effect in time
  order, and in the log's order where times are equal. A request, a count or a decision changes only
  the items that it names at its own site. A receipt or a loss takes just its goods off its own
  shipment. An entry under an old id changes nothing, and is refused unless it's a repeat.
- **The report shows it.** Each site and item that a whole unit was requested or sent for has one
  balance, with the amounts in that sum, and its wait. A person is on its alert list exactly when one of
  their escalations applies, and the site still lacks something that it asked for at least that long ago.
- **Each shipment is followed.** It's due when its dispatch or diversion says, or else by its route.
  Only a delay changes that, if goods are left, and a delay changes no site's amounts or dates. Each
  shipment with goods left is listed once, in order of due time, with what is left and its whole hours
  overdue. Its route's person is alerted exactly when it's overdue.
- **The risk is exact.** What is open and what is at risk add up to what the site lacks beyond what is
  left in its shipments that aren't overdue. That's what would be open if the others were lost.

src/effects.stet says what each type of entry does, in the terms that these claims use. The proofs
begin at a parsed setup and log, and end at the `Report`. They say nothing of a run that panics.

**Only tested:**
- That a valid log is accepted, including a receipt, a loss or a recovery of 0, and that a bad setup
  or entry is refused, apart from reused ids and more goods than are aboard or lost.
- Which of a shipment's kits and loose goods a receipt, a loss or a recovery takes. The function that
  chooses is proved to take listed kits, then loose goods, then any kit. What it's given, and the order
  among kits, are only tested.
- How what is open divides into `to send` and `to decide`: for example, that a new request awaits a
  decision, and that lost or diverted units reopen as approved.
- That goods which arrive unneeded all show as surplus, and so that the report accounts for every unit
  that was sent.
- That a shipment starts with the very substitutes that its dispatch lists, by name and number. What
  they're worth to the need is proved.
- Which units a dispatch, a diversion, a recovery or spare goods cover, which ones a loss or a diversion
  reopens if more was on the way than the site lacked, and which of one date's units a count or a
  withdrawal takes off.
- How a receipt, a loss or a recovery is shared when one item went for several needs, and that the
  order of an entry's `goods` changes no balance.
- That routes, and a dispatch's or a diversion's `due`, change nothing in a balance except `at_risk`.
- The order of the balances, of shipments with the same due time, and of each one's goods.
- The notices, reading the files, printing the report and the exit codes.

Generated logs are compared with a model that follows each unit by itself. They have two sites, kits
that overlap, substitutes, repeated ids, and entries that are late, at the same time or wrong. Each is
also run with its overdue shipments lost, and with no due times. Other logs are checked with no model:
that a need follows what the site last said and which of its kits have arrived or been canceled, that late
receipts and repeated requests get their notices, that a recovery undoes a loss, and that a diversion acts
as a loss and a new dispatch would, with nothing lost. The built program is run on three logs of 120,000
entries or more.

**Checked at run time:** names, the sizes of quantities, that a load's kits hold no more than the load,
that a receipt, a loss or a diversion takes no more from a need than its load holds, and that a site's
totals of lost and diverted units don't go below 0.
