# Notes

## Open questions about the spec
- **Does a restated total overturn a decline?** The spec doesn't say. Here, if a site still counts
  what was declined, it goes back to the officer for a decision, with its original date. The other
  reading would let one decline hide a real shortage for ever.
- **Does a site's count include goods on the way?** Here a count is the shortage on the ground, and
  the site subtracts nothing for what it expects. A site that does subtract it gets too little.
- **Is a site still waiting while its goods travel?** Here it is, and alerts go on until they
  arrive, since otherwise nobody would hear of a shipment that is stuck.

## What must always hold
1. Restating a need never doubles it, even if goods were traveling when the site counted.
2. Restating a need never resets its age.
3. Goods lost on the way reopen the need with its original date.
4. For every item, the amount requested equals the amounts received, traveling, declined, withdrawn
   and still open.
5. Nothing is shown as open while goods that could meet it are already on their way to that site.
6. Once a site has waited as long as an escalation time, the person named for it is alerted, and
   not before.
