# Notes

## What must always hold
1. Restating a need never doubles it, even if goods were traveling when the site counted.
2. Restating a need never resets its age.
3. Goods lost on the way reopen the need with its original date.
4. For every item, the amount requested equals the amounts received, traveling, declined, withdrawn
   and still open.
5. Nothing is shown as open while goods that could meet it are already on their way to that site.
6. Once a site has waited as long as an escalation time, the person named for it is alerted, and
   not before.
7. A site never lacks more than all that it last said it needs, loose and in each kit.
8. Once all the kits that a site asked for have arrived as kits, its count of a loose item is exactly
   what it lacks, with no notice that the count is a minimum.
9. A count of a loose item never cancels what the site still lacks of the kits that it asked for.
10. The order of the names in an entry's `goods` changes no balance.
11. What is at risk is exactly how much more would be open if every overdue shipment's remaining goods
    were logged as lost now.
12. Due times and delays change nothing in a balance except `at_risk`.
13. A recovery never changes what a site lacks or how long it has waited, and never brings back more
    than was lost.
14. A diversion neither makes nor destroys goods. Across all shipments, just as much of each item is on
    the way after it as before.
15. A diversion never changes what any site has requested or received.
16. Withdrawing or declining kits never takes more of an item than those kits' shares.
17. An approval never changes what a site has requested, or any unit's date.

## Other rules
- Entries with the same time take effect in the order of the log, whatever their types. So a count
  that is logged after a receipt with the same time is taken as made after those goods arrived.
- Entries dated after the report's time are left out, and the report says how many.
- An entry's type says whether it adds to a need or restates it. Nothing is guessed, so a repeat that
  is logged as a `request` under a new id is an added need, even if it gets a notice.
- For that notice, two requests have the same goods only if they list the same names, even those with a
  quantity of 0. But an item of which they ask for none can't be what the site still lacks.
- A request or a count that repeats an earlier one's id and goods counts once, from the earlier
  time. Other entries may be repeated only exactly. Any other reuse of an id is refused.
- A count is the shortage on the ground. The site subtracts nothing for goods that are on their way.
- A count says nothing about the items that it doesn't name. What it adds dates from the count, and
  what it takes off counts as withdrawn.
- An item may be asked for under several names: loose, and in each kit. A name's share is what the
  site last said of it, by its requests, counts and withdrawals, and is never more than the whole
  need. A count that leaves out a name with a share is a minimum, and gets a notice. It lowers the
  item only to its own total plus the shares that it left out.
- An item that was dispatched in a kit comes off that kit's share as it arrives, down to 0, however
  the receipt names it. Goods that were dispatched loose or as substitutes come off no share, and nor
  do lost goods. README.md says which of a shipment's goods a receipt or a loss takes.
- Kits keep their share while they travel, even against a decline.
- A decline takes the newest undecided units, and then approved ones that haven't left. A withdrawal
  takes the newest, even if they're traveling.
- An approval, a decline or a withdrawal of more than is there applies to what is, with a notice.
  That compares what was taken with all that the entry listed, even if a kit's share was the limit.
  A notice that declined units were approved comes just before it.
- A count that includes declined units sends them back for a decision, with their original dates. A
  decline doesn't lapse with time.
- A declined unit can't be approved, or restated with its old date, once a count has no room for it,
  even with the shares that it leaves out, or once the site has withdrawn or received it anyway.
- A dispatch needs no approval. It covers approved units and then undecided ones, oldest first.
- Goods sent beyond the need get a notice. They're spare, as are traveling goods whose need is
  withdrawn or is met by a faster shipment, and they cover that site's next open need for the item.
  If they arrive unneeded they're surplus, which is shown outside the sum and isn't set against
  later requests.
- If part of an item in a shipment is lost, the rest of that item serves the oldest units that it
  was covering. The others reopen as approved. An item and its substitutes each cover their own units.
- Substitutes are counted in whole units of the item that they replace, rounded down in each shipment.
  Each one that a dispatch rounds down, even to 0, gets a notice on that dispatch, just before any
  notice that the same goods were more than was open.
- A receipt or a loss names the goods themselves. If one item went for several needs, what arrives
  serves its own need first, and then the others in the order of the dispatch.
- Goods count as a substitute only if the dispatch lists them under `in_place_of`.
- A kit holds only items, and a substitute is one item for another.
- One bad entry stops the report, such as a receipt for more than was on the way.
- A receipt or a loss whose quantities are all 0 changes nothing and gets no notice, even if its
  shipment has nothing left. Its shipment and names must still be known. Any other receipt or loss for
  a shipment with nothing left is refused, since it may name the wrong shipment.
- A site is still waiting while its goods travel, so alerts go on until they arrive.
- Every escalation that is due stays on the report, and not just the highest.
- A `due` may equal its entry's `at`. A shipment isn't overdue at its due time, but only after it.
- A delay can give a due time to a shipment that had none. One that came while nothing was left on the
  way doesn't apply to goods that are recovered later.
- A shipment is listed, and can be overdue, even if what is left of it is worth no whole unit.
- If what is left of one item in a shipment, for all its needs together, is too large for a 64-bit
  number, its dispatch is refused, as any other such total is.
- A recovery whose quantities are all 0 changes nothing and gets no notice. Any other is refused if
  nothing of its shipment is still lost.
- If one item was lost for several needs, a recovery serves its own need first, and then the others in
  the order of the dispatch. It gets no notice of rounding.
- Recovered goods keep their dispatch's place among spare goods, of which the earliest are used first.
- Goods that were lost before a diversion return to the old shipment and its site if they're recovered,
  and can be diverted from there. Substitutes that are parted this way are rounded in each shipment, so
  such a recovery can add a unit more or less to what is on the way than it takes off `lost`.
- A shipment can be diverted even if what is left of it is worth no whole unit.
- A site keeps its balance for an item that was diverted away, even if every amount in it is 0.
- `lost` is rounded as if diverted goods had stayed aboard. So a diversion never changes it, and it's
  back to 0 once all the lost goods are recovered.
- Goods that are diverted to a site add to all that was ever sent there, even if they're coming back.
  If that total is too large for a 64-bit number, the diversion is refused, as a dispatch would be.
