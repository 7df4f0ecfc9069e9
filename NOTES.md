# Notes

## What must always hold
1. Restating a need never doubles it or resets its age, even if goods were traveling when the site counted.
2. Goods lost on the way reopen the need with its original date.
3. For every item, the amount requested equals the amounts received, traveling, declined, withdrawn
   and still open.
4. Nothing is shown as open while goods that could meet it are already on their way to that site.
5. Once a site has waited as long as an escalation time, the person named for it is alerted, and
   not before.
6. A site never lacks more than all that it last said it needs, loose and in each kit.
7. A count of a loose item never cancels what the site still lacks of the kits that it asked for.
8. Once all the kits that a site asked for have arrived as kits, its count of a loose item is exactly
   what it lacks, with no notice that the count is a minimum.
9. Withdrawing or declining kits never takes more of an item than those kits' shares.
10. An approval never changes what a site has requested, or any unit's date.
11. The order of the names in an entry's `goods` changes no balance.
12. What is at risk is exactly how much more would be open if every overdue shipment's remaining goods
    were logged as lost now. Due times and delays change nothing else in a balance.
13. A recovery never changes what a site lacks or how long it has waited, and never brings back more
    than was lost.
14. A diversion never changes how much of each item is on the way across all shipments, or what any site
    has requested or received.

## Other rules
These are the rules that neither SPEC.md nor README.md gives.

### Repeats
- A request or a count that repeats an earlier one's id, site and goods counts once, from the earlier time,
  with a notice. Other entries may be repeated only exactly. Any other reuse of an id is refused.
- For the notice that a request may be a repeat, two requests have the same goods only if they list the
  same names, in any order, even those with a quantity of 0. The unit that the site still lacks has to be
  of an item that they ask for some of.

### Counts and shares
- A count says nothing about the items that it doesn't name. What it takes off counts as withdrawn.
- The notice that a count lowers a need while goods are traveling, overdue or not, follows the count's
  other notices for that item.
- An item that was dispatched in a kit comes off that kit's share however the receipt names it.

### Decisions
- A decline takes the newest undecided units, and then approved ones that haven't left. A withdrawal
  takes the newest, even if they're traveling or were asked for under another name.
- Shares limit neither an approval nor a loose name.
- A decision on more than is there applies to what is, with a notice. That compares what was taken with
  all that the entry listed, even if a kit's share was the limit.
- Declined units that a count brings back await a decision again. Those that an approval brings back get
  a notice, just before any that there were too few. Both come off `declined`.
- A decline doesn't lapse with time. But a declined unit can't be brought back once a count has no room for
  it, even with the shares that it leaves out, or once the site has withdrawn or received it anyway.

### Dispatches
- A dispatch needs no approval. It covers approved units and then undecided ones, oldest first. An item
  and its substitutes each cover their own units.
- Goods that are dispatched, diverted or recovered beyond what is open get a notice. A notice that they
  were rounded down, even to 0, comes just before it, but a recovery gets none of rounding.
- Traveling goods also become spare if their need is withdrawn or is met by a faster shipment. Spare goods
  cover that site's next open need for the item. The earliest dispatched go first, even if they were lost
  and recovered since.

### Receipts, losses and recoveries
- These name the goods themselves, and not what they stand in for. If one item went for several needs,
  what arrives or is recovered serves its own need first, and then the others in the order of the
  dispatch. What is lost comes off them in the opposite order.
- If a shipment holds an item under several names, an entry takes first from the kits that it lists, up to
  what it lists and what is left of each. The rest comes from the loose item, and then from any kit. In
  both steps, kits go in sorted order of their names. A recovery chooses among the lost goods in the same
  way, and returns them to their kits.
- If part of an item in a shipment is lost, the rest of that item serves the oldest units that it was
  covering, even if some of it was spare.
- An entry whose quantities are all 0 changes nothing and gets no notice, though its shipment and names
  must be known. Any other is refused if its shipment has nothing left, or for a recovery, nothing that is
  still lost, since it may name the wrong shipment.

### Diversions
- A diversion is refused if its shipment or site is unknown, or if the shipment has nothing left or is
  already for that site. Goods can be diverted again, even back, and so can goods that were recovered.
- Substitutes that a diversion parts are rounded in each shipment. So a recovery for the old one can add a
  unit more or less to what is on the way than it takes off `lost`, which is back to 0 once all the lost
  goods are recovered.
- A site keeps its balance for an item that was diverted away, even if every amount in it is 0.

### Due times and the list of shipments
- A `due` may equal its entry's `at`, but an earlier one is refused. A shipment isn't overdue at its due
  time, but only after it.
- A delay can give a due time to a shipment that had none. One that comes while nothing is left on the way
  only gets a notice, and doesn't apply to goods that are recovered later.
- Shipments with no due time are listed last, and ties are in the order of their dispatch.
- A shipment is listed, and can be overdue or diverted, even if what is left of it is worth no whole unit.

### Large totals
- An entry is refused if it makes a total too large for a 64-bit number. One such total is what is left of
  an item in a shipment, for all its needs together, which is blamed on its dispatch. Another is all that
  was ever sent to a site, which diverted goods add to even if they're coming back.
