# Reviews

## 2027-01-07, at d3bf2eb: no bug found

### What was tried
- 20,000 random logs, against a new model of the rules in README.md and NOTES.md. They had up to three
  sites, every type of entry, overlapping kits, uneven substitute rates, ties and shuffled lines. Every
  balance, shipment and notice agreed, and so did the 2,832 refusals. With quantities near 2^63 put
  into the accepted ones, none panicked.
- Diversions: each refusal, repeats, ties, diverting back, and recovering goods afterward.
- Odd text: repeated and unknown fields, a byte order mark, CRLF, control characters, a line cut short,
  time zones, and the years 0 and 9999.
- The same log twice, an empty one, a link, a folder, a full disk, the report piped back in, and
  test/library.sh, which calls the library from another project.
- Size. Time grows with the square of one site's backlog, but stayed in seconds: 1.5 s for 10,000
  requests waiting at one site, 16 s for 30,000, and 13 s to divert 30,000 shipments from one site.

### For the owner to decide
Each follows a written rule, or one fair reading of it, but could hurt a user. The worst is first. They
use example/setup.json, where a kit is 5 soap and 1 bucket, and 2 tarps replace a tent.

1. **Should withdrawing or declining kits cancel loose goods?** Request 10 kits and 20 soap. Dispatch
   and receive 4 kits. Withdraw 10 kits, meaning to cancel the kit order. The report says "No site lacks
   anything", though the 20 loose soap were neither sent nor withdrawn. The only notice is about
   buckets. A decline of 10 kits closes them too, while a count of 0 kits leaves the 20 open.
2. **Should a likely repeat get a notice?** Request 10 tents, dispatch 10, and log the camp's repeat as
   a `request` with a new id. It lacks 20, with 10 to decide and no notice. The owner has ruled that the
   type decides, but nothing points out this slip, which supplies a need twice.
3. **Should a higher loose count add to the kits?** Request 10 kits and 20 soap, and count 60 soap. The
   site still lacks 70, with a notice that 60 is a minimum. Once the kits arrive it lacks 20. If it
   meant 60 loose soap, 40 have been dropped.
4. **Should diverted substitutes meet a need for themselves?** Dispatch 20 tarps to Hilltop in place of
   tents. Riverside requests 20 tarps. Divert the shipment there, and receive it. Riverside still lacks
   20 tarps, and has a surplus of 10 tents. The ticket asks for this, and there's a notice about tents.
5. **Where do goods go that were lost before a diversion?** This is the open question in NOTES.md.
   Each site requests 10 tents. Dispatch 10 to Hilltop, lose 3, divert the rest, and recover the 3.
   They travel to Hilltop, whose road may be closed, and it has 7 to send, with no notice. If they were
   on the truck all along, the officer has to know to log a second diversion.
6. **Should surplus meet a later request?** Divert 10 tents to Riverside and receive them, and then it
   requests 10. It has 10 open beside a surplus of 10, and the request gets no notice.
7. **Should a withdrawn request keep its date?** Request 20 soap. Eight days later, request 10 kits and
   withdraw the 20 soap. A withdrawal takes the newest units, so the kits' soap has waited eight days,
   and the country director is alerted.
8. **Should substitutes that come back be rounded together?** Request 10 tents, dispatch 20 tarps for
   them, and receive 5. Divert the rest away and back, and receive it. All 20 tarps are at Hilltop, but
   it has 1 tent to send. Both diversions get a notice of rounding.

### What is called proved
Four slips, made in a scratch copy, left all 217 claims proved, so README.md now calls these rules only
tested. The committed program gets each of them right.
- New requests start as approved.
- Goods that arrive unneeded are booked as diverted, and not as surplus.
- A dispatch's substitutes go aboard under the wrong name.
- A partial loss reopens the oldest units, and not the newest, if its load also had spare goods.

`stet test` caught the first three. It missed the last, which `stet test --for 1m` caught, so this case
deserves a plain test: request 5 tents and later 5 more, dispatch 12, lose 7 and receive the rest. The
wait has to date from the second request.

## 2027-01-07, at 3ca60d0: no bug found in a second look

### What was tried
The first review compared the program with a model of its rules, so this one used none.
- 5,000 random logs, each changed in ways that shouldn't matter: every count made twice, repeats with
  their keys shuffled, goods reordered, and requests, decisions, receipts, losses and recoveries split
  into one entry for each name. No balance changed. Swapping a waybill's receipt and loss changed
  dates in 6 logs, and never an amount (question 14).
- For the same logs, every row, alert and notice of the text agreed with `--json`, and a report at an
  earlier time agreed with the log as it then stood.
- Odd forms of times and numbers, nulls, a name twice in `goods`, items called `id` or `type`, 17 odd
  or broken setups, bad options, and names in Arabic, Bengali and Japanese.
- Pipes that stall for 75 s, for the setup, the log and the output.
- From another project: entries built in code, the earliest and latest times, reading a refusal's
  reason, and writing a setup and a log as JSON and reading them back.
- Size. 1.5 million entries took 5 s and 2.6 GB. 2,000 sites with 100 items each took 5 s, and a
  shipment of 10,000 items, received one at a time, took 0.6 s. One unlikely shape is cubic: n shipments
  on the way to one site, with n counts that swing between none and all. It took 3 s for 1,000 and 23 s
  for 2,000.

### For the owner to decide
These go on from the eight above, which still stand. Each follows a written rule, and the worst is
first. They use example/setup.json.

9. **Should a count that lowers a need get a notice while a shipment is overdue?** Hilltop requests 20
   tents, and 10 are dispatched. They arrive, and the next day it counts 10 short. The receipt is dated
   a day after that, when the waybill came back. The report says "No site lacks anything", with 10
   withdrawn and no notice. The receipt's `at` is wrong, but it's an easy slip, and it drops a real need.
10. **Should an approval undo a decline?** Request 10 tents and decline them. Then relent: approve 10,
    dispatch 10 and lose them. Nothing reopens, and the report says "No site lacks anything". If they
    arrive instead, it shows 0 received, 10 declined and 10 surplus. The approval and the dispatch get
    notices, but neither says that the site has to count or ask again first.
11. **Should declined kits keep loose goods on order?** Request 10 kits and decline them. Request and
    approve 20 soap, and then count 0 soap. There are still 20 to send, with a notice that 0 is a
    minimum. And if the decline is followed only by a count of 30 soap, that soap takes the kits' date,
    and alerts people early.
12. **Should losing a kit reopen the kit's own goods?** Add the item rope, and a shelter kit of 2 tarps
    and 1 rope. Request 10 shelter kits and 10 tents. Dispatch the kits together with 20 tarps in place
    of the tents, and lose `{"shelter kit":10}`. The report has 10 rope and 10 tents lost and to send,
    and no tarps lost, with no notice. An item's own need is served first, even if the loss names a kit.
13. **Should a decline hold for units that goods are traveling for?** Request 10 tents, dispatch 15,
    request 5 more, decline 5, and lose the shipment. All 15 are to send, though the agency said no to
    5. The decline gets a notice that there were 0 to decline.
14. **Should the order of a waybill's two lines change a wait?** Request 5 tents, and 10 more eight days
    later. Then dispatch 10 tents together with 20 tarps in place of tents. At one time, receive the
    tarps and lose 5 tents. With the receipt logged first, the wait is 0 hours. With the loss first, it's
    8 days, and the country director is alerted. Either way, 5 tents are still traveling.
15. **Should the text's "(surplus)" include goods that haven't arrived?** Dispatch 10 tents with no
    request. "Accounts" shows 0 traveling and a surplus of 10, as if the site held them. The JSON and
    NOTES.md keep spare and surplus goods apart, and README.md doesn't say that this column adds them.

## The owner's answers
Questions 1, 2, 9, 10 and 15 were faults, and are fixed. Question 5 is now a rule in NOTES.md. The others
stay as built.
