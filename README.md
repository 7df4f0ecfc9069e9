# Outstanding Relief Requests

Relief camps often repeat a request because the first shipment hasn't arrived. This library and its
small command help a supply officer to avoid supplying that need twice. They read a log of what was
asked for, sent, received and lost. They report what each site still lacks, how long it has waited, who
should be alerted and which shipments are overdue.

A site can say what it needs in two ways, and the program never guesses which it meant:
- A **request** adds to the need. A site that requests 200 blankets and then requests 230 lacks 430.
- A **count** restates the need. It gives all that the site is short of on the ground, whatever is on its
  way. A site that requests 200 blankets and then counts 230 lacks 230, and the first 200 keep their date.

## Running it
The command takes a [setup](#the-setup) and a [log](#the-log). These are five of the ten entries in
[example/log.jsonl](example/log.jsonl):

    {"id":"R1","at":"2027-01-01T08:00:00Z","type":"request","site":"Riverside","goods":{"blanket":200,"tent":30}}
    {"id":"D1","at":"2027-01-02T06:00:00Z","type":"dispatch","site":"Riverside","goods":{"blanket":200},"in_place_of":{"tent":{"tarp":50}}}
    {"id":"G1","at":"2027-01-05T11:00:00Z","type":"receipt","shipment":"D1","goods":{"blanket":200,"tarp":38}}
    {"id":"L1","at":"2027-01-05T11:00:00Z","type":"loss","shipment":"D1"}
    {"id":"C1","at":"2027-01-04T09:00:00Z","type":"count","site":"Riverside","goods":{"blanket":230}}

Build the command and run it from this folder:

    stet release
    out/main example/setup.json example/log.jsonl --at 2027-01-07T12:00:00Z

It prints this report:

    As of 2027-01-07T12:00:00Z

    Still lacking
    site       item     lacks  traveling  at risk  to send  to decide  waited
    Riverside  tent         6          0        0        6          0   6d 4h
    Riverside  blanket     30          0        0        0         30   3d 3h
    Hilltop    bucket      30         30       30        0          0  1d 20h
    Hilltop    soap       200        150      150        0         50  1d 20h

    Alerts
    - shelter lead: Riverside has waited 6d 4h for tent
    - field coordinator: Riverside has waited 6d 4h for tent
    - field coordinator: Riverside has waited 3d 3h for blanket
    - country director: Riverside has waited 6d 4h for tent
    - transport officer: D2 to Hilltop is 16h overdue

    On the way
    id  site     due                   overdue  goods
    D2  Hilltop  2027-01-06T20:00:00Z      16h  30 bucket, 150 soap

    Accounts
    site       item     requested  received  traveling  declined  withdrawn  open  (lost)  (spare)  (surplus)
    Hilltop    bucket          40         0         30         0         10     0       0        0          0
    Hilltop    soap           200         0        150         0          0    50       0        0          0
    Riverside  blanket        230       200          0         0          0    30       0        0          0
    Riverside  tent            30        19          0         5          0     6       6        0          0

Riverside counted 230 blankets short while 200 were on the road. Those have since arrived, so it lacks
only 30, even though the count was logged after the receipt. Its tents were sent as tarps, and the 6 that
were lost still date from the first request. Hilltop's kits should have taken 10 hours, so they're overdue.

Without `--at`, the report is as of now. It leaves out entries that are dated later, and says how many.
To read the log from standard input, give `-` as its name. The exit code is 1 for a mistake in the setup
or the log, 2 for a bad option or an unreadable file, and 3 if output was lost.

## Reading the report
Kits are shown as the items in them. A substitute counts as the item that it replaces, except in the list
of shipments, where it goes under its own name.

### As text
- **Still lacking** shows what hasn't arrived, with the longest wait first. What a site `lacks` is either
  `traveling`, approved and still `to send`, or left for the agency `to decide`. The last two together are
  what is *open*. What is `at risk` is the part of `traveling` that would be open again if the overdue
  shipments were lost. A site has `waited` since it asked for the oldest unit that hasn't arrived.
- **Alerts** says whom to tell about each long wait and each overdue shipment.
- **Notices**, which the example has none of, points out entries that were accepted but deserve a look,
  such as a dispatch of more than was open.
- **On the way** lists each shipment that has goods left, with the earliest due first. It's *overdue* once
  its due time has passed, and its goods still count as traveling.
- **Accounts** shows what became of all that was `requested`, which is the sum of the next five columns.
  The last three are outside that sum. They show the goods that were `(lost)`, the `(spare)` ones that are
  on the way beyond the need, and the `(surplus)` that arrived unneeded.

### As JSON
With `--json`, the report is one object. Times are in UTC, and a time or a number of hours that doesn't
apply is `null`.

| Field | Meaning |
|-|-|
| `as_of` | This is the report's time. |
| `balances` | Each site and item has an object like the one below. The longest wait comes first, and needs that are met come last. |
| `shipments` | Each row of "On the way" has `id`, `site`, `dispatched`, `due`, `hours_overdue`, `goods` and `alert`. |
| `notices` | Each has the id of its `entry`, and a `message`. |
| `later_entries` | So many entries were left out because they're dated after `as_of`. |

The example's first balance is this one, with its fields put on fewer lines:

    {
      "site": "Riverside", "item": "tent",
      "requested": 30, "received": 19, "traveling": 0, "at_risk": 0, "declined": 5, "withdrawn": 0,
      "open": 6, "to_send": 6, "lost": 6, "spare_traveling": 0, "surplus_received": 0,
      "waiting_since": "2027-01-01T08:00:00.000Z", "open_since": "2027-01-01T08:00:00.000Z",
      "hours_waited": 148, "alert": ["shelter lead", "field coordinator", "country director"]
    }

The site lacks `traveling` plus `open`, and what is to decide is `open` less `to_send`. `waiting_since` is
the date of the oldest unit that hasn't arrived, and `open_since` is that of the oldest that is open.

## The setup
The setup is one JSON object, as in [example/setup.json](example/setup.json). Only `sites` and `items`
are required.

| Field | Meaning |
|-|-|
| `sites`, `items` | These list every name in use. Any other is refused, so a misspelled repeat can't become a second need. |
| `kits` | Each kit holds so many of each item. It can't hold another kit. |
| `substitutes` | Each `quantity` of `item` `replaces` so many of the item that it's `for`. Both numbers are 1 if left out. |
| `escalations` | Each says whom to `alert` `after_hours` of waiting, optionally just for certain `sites` or `items`. |
| `routes` | Each says how many `hours`, from 1 to 8,760, a shipment takes to a `site`, and whom to `alert` if it's overdue. A site has at most one. |

## The log
The log has one JSON object on each line. Each has an `id`, a `type`, and the time `at` which it
**happened**, which for a count is when it was made and not when it was reported. The lines may be in any
order, except that entries with the same time have to be in the order in which they happened. `goods`
gives whole quantities of items or kits. One bad entry stops the report, such as a receipt for more than
was on the way.

| `type` | Fields | Meaning |
|-|-|-|
| `request` | `site`, `goods` | The site needs these on top of all that it has asked for. |
| `count` | `site`, `goods` | The site is short of these in all, whatever is on its way. |
| `approval`, `decline` | `site`, `goods` | The agency will, or won't, send these. |
| `withdrawal` | `site`, `goods` | The site no longer needs these. |
| `dispatch` | `site`, and `goods` or `in_place_of` or both, and optionally `due` | A shipment left. Its name is the entry's `id`. |
| `receipt`, `loss` | `shipment`, `goods` | These arrived, or never will. Without `goods`, all the rest did. |
| `recovery` | `shipment`, `goods` | These were logged as lost, and are on their way again. Without `goods`, all that is still lost is. |
| `delay` | `shipment`, `due` | The shipment is now due at this time, earlier or later. |
| `diversion` | `shipment`, `site`, and optionally `due` | All that is left of the shipment goes to this site instead, as a new shipment. Its name is the entry's `id`. |

Goods count as substitutes only if the dispatch lists them under `in_place_of`, as D1 does above. A
shipment is due at its entry's `due`, or else its site's route's hours after that entry. With neither, it
has no due time. If lost goods turn up, log a recovery, and then a receipt when they arrive. After a
diversion, entries about those goods name the new shipment.

## Limits to watch for
These are the cases that are likeliest to surprise you. [NOTES.md](NOTES.md) has the finer rules.

- **A repeat that is logged as a request under a new id is an added need.** It gets a notice if the site
  still lacks a unit from the time of its latest request for the same goods. A repeat with different goods
  isn't spotted.
- **A receipt that is dated late can drop a need.** If a site counts after goods arrive, but their receipt
  is dated after the count, they come off its need twice. So a count that lowers a need gets a notice if
  any of that item was traveling, but the amounts stay as logged. The slip isn't spotted if the need had
  grown enough that the count lowers nothing.
- **An approval that is dated after its goods have left may undo a decline.** It takes declined units once
  the undecided ones run out, and those that it was meant for are no longer undecided. So give it the time
  at which it was decided.
- **Substitutes are rounded down to whole units in each shipment,** with a notice.
- **The order of a receipt and a loss can change a wait,** even if they have the same time.
- **A diversion can't split a load,** so `goods` is refused. Goods that had been lost before it return to
  the old shipment and its site if they're recovered.
- **Surplus isn't set against a later request,** though spare goods are while they travel.

### Kits and loose goods
A site may ask for an item both loose and in kits. Each of those names has a *share* of the need, which is
what the site last said of that name. A count that leaves out a name with a share doesn't cancel that
share, so it's only a minimum, and gets a notice. A withdrawal or a decline takes no more for a kit than
its share. This has three limits:

- **Only goods that were dispatched in a kit come off a share,** as they arrive. Loose goods and
  substitutes don't, since they may replace what a kit lost. So a site whose request was met by loose goods
  may still have to count both names, the kit and the item, to lower its need.
- **Kits keep their share while they travel, so decline only the kits that haven't left.** Say that a site
  asks for 10 hygiene kits and 20 soap, and 4 kits leave. Declining 6 kits leaves the 20 soap open, but
  declining 10 declines that soap too. An approval of 20 soap brings it back.
- **Declined kits keep their share too.** So declining or withdrawing them again can take loose goods.

## The library
`reconcile`, in relief.stet, takes a setup, a log and a time, and touches no file or clock. In another
project, run `stet add THIS_FOLDER aid/relief`, and then:

    import json
    import aid/relief { Setup }

    pub fn print_open_needs(setup_json: Str, log_lines: Str) {
      rules = json.decode_strict<Setup>(setup_json)
      report = relief.reconcile(rules, relief.parse_log(log_lines), Clock.now())
      for row in report.balances { Console.print("{row.site} {row.item} {row.open}") }
    }

## What's proved and what's tested
These rules are **proved** for every setup and log that `reconcile` accepts, and for every site and item:
- **A count never doubles a need.** After a count, the site lacks exactly that total. If the count leaves
  out a kit or a loose item that still has a [share](#kits-and-loose-goods), the site keeps what it lacked,
  but no less than the total, and no more than the total plus those shares. Only what it counts beyond
  what it lacked, and beyond any declined units that it brings back, is newly requested. However long
  the log, a site never lacks more than its requests add up to, with each count only raising that sum
  to its own total. A repeat that is logged as a `request` under a new id is an added need.
- **No need outlasts the site's word for it.** A site never lacks more than its shares add up to. A
  request adds to a name's share, a count sets it, a withdrawal lowers it, and nothing else raises it.
- **Delivered kits close their share.** A shipment leaves with just what its dispatch lists in each
  kit. What a receipt takes from a kit comes off that kit's share, down to 0. Loose goods, substitutes
  and lost goods come off no share, though none stays above the whole need. A count is exact if the
  names that it leaves out have no share, and it never cancels a share that it leaves out.
- **Canceling kits takes no more than their shares.** A withdrawal or a decline applies to the loose
  goods that it lists, and to each kit up to that kit's share just before it.
- **An approval can undo a decline, and adds no request.** It takes the oldest undecided units, and then
  the oldest declined ones that a count could bring back. They're then to send or traveling. It changes
  neither what the site has requested nor any unit's date.
- **No age is reset, and none is made up.** A count keeps the oldest units with their dates. It brings
  declined ones back with theirs, and what it adds dates from the count itself. Nothing that a site
  lacks is older than its own requests and counts allow.
- **A loss keeps its dates.** It changes neither what the site lacks nor any unit's date. If no more of
  an item was on the way than the site lacked, the goods that are left serve the oldest units that
  they covered, and the others reopen.
- **A recovery brings back only what was lost.** It puts just its goods back in its own shipment, and
  no more of an item, or of an item in a kit, than is still lost. `lost` falls by what they add to the
  shipment's worth, rounded as if any diverted goods were still aboard. It changes neither what the
  site lacks nor any unit's date.
- **A diversion neither makes nor destroys goods.** Across all shipments, as much of each item is on
  the way after it as before. The old shipment is left empty, and the new one holds just what it held,
  in the same order and kits and for the same items. Nothing changes in what any site has requested,
  received or lost, in what it lacks, or in any unit's date.
- **The sums hold.** Requested equals received, traveling, declined, withdrawn and open.
- **Nothing is open while goods that were sent for it could meet it.** What is open is what the site
  lacks beyond what its shipments will still deliver for that item, loose, in kits or as substitutes.
  Tarps that were sent in place of tents count only as tents. Each substitute in a shipment is rounded
  down together with any of it that has arrived. So if 2 tarps replace a tent, and 5 of 20 have
  arrived, 8 tents are still to come.
- **Each entry counts once, where it belongs.** Entries up to the report's time take effect in time
  order, and in the log's order where times are equal. A request, a count or a decision changes only
  the items that it names at its own site. A receipt or a loss takes just its goods off its own
  shipment. An entry under an old id changes nothing, and is refused unless it's a repeat.
- **The report shows it.** Each site and item that a whole unit was requested or sent for has one
  balance, with the amounts in that sum, and its wait. A person is on its alert list exactly when one of
  their escalations applies, and the site still lacks something that it asked for at least that long ago.
- **Each shipment is followed.** It's due when its dispatch or diversion says, or else by its route.
  Only a delay changes that, if goods are left, and a delay changes no site's amounts or dates. Each
  shipment with goods left is listed once, in order of due time, with what is left and its whole hours
  overdue. Its route's person is alerted exactly when it's overdue.
- **The risk is exact.** What is open and what is at risk add up to what the site lacks beyond what is
  left in its shipments that aren't overdue. That's what would be open if the others were lost.

src/ledger/effects.stet says what each type of entry does, in the terms that these claims use. The proofs
begin at a parsed setup and log, and end at the `Report`. They say nothing of a run that panics.

These are **only tested:**
- A valid log is accepted, including a receipt, a loss or a recovery of 0, and a bad setup or entry is
  refused. Just the refusals of reused ids, and of more goods than are aboard or lost, are proved.
- A receipt, a loss or a recovery takes the right ones of a shipment's kits and loose goods. The function
  that chooses is proved to take listed kits, then loose goods, then any kit. What it's given, and the
  order among kits, are only tested.
- What is open is divided rightly into `to send` and `to decide`. For example, a new request awaits a
  decision, and lost or diverted units reopen as approved.
- Goods that arrive unneeded all show as surplus, so the report accounts for every unit that was sent.
- A shipment starts with the very substitutes that its dispatch lists, by name and number. What they're
  worth to the need is proved.
- A dispatch, a diversion, a recovery and spare goods cover the right units. A loss or a diversion reopens
  the right ones if more was on the way than the site lacked. A count or a withdrawal takes off the right
  ones among units of one date.
- A receipt, a loss or a recovery is shared out rightly when one item went for several needs, and the
  order of an entry's `goods` changes no balance.
- Routes, and a dispatch's or a diversion's `due`, change nothing in a balance except `at_risk`.
- The balances, shipments with the same due time, and each shipment's goods are in the right order.
- The notices are right, the files are read, the report is printed and the exit codes are as given above.

Generated logs are compared with a model that follows each unit by itself. They have two sites, kits
that overlap, substitutes, repeated ids, and entries that are late, at the same time or wrong. Each is
also run with its overdue shipments lost, and with no due times. Other logs are checked with no model:
that a need follows what the site last said and which of its kits have arrived or been canceled, that late
receipts and repeated requests get their notices, that a recovery undoes a loss, and that a diversion acts
as a loss and a new dispatch would, with nothing lost. The built program is run on three logs of 120,000
entries or more.

A few things are **checked at run time.** Names have to be known, and quantities have to fit. A load's kits
hold no more than the load, and a receipt, a loss or a diversion takes no more from a need than its load
holds. A site's totals of lost and diverted units don't go below 0.
