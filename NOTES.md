# Notes

## Open questions
- **Does "the greatest possible number of pairs" have to share out the spacers?** The number on the
  screen counts a lens and a barrel as a pair if the spacers in stock could fit that pair. Several
  pairs may be counting on the same spacers, and the exact number that can all be built is a packing
  problem with no quick answer. So that she's warned on either reading, a set goes without a warning
  only if the program has found a whole plan around it, with separate spacers for every pair.
  Otherwise it says that spacers may run short, which can be a false alarm.
- **What is "length"?** It's taken to be the barrel's seat (from its mounting face to where the
  spacers rest), plus the spacers, plus the lens's thickness. Clearance is the bore less the lens's
  diameter. One pair of limits for each covers the whole batch, and both ends are allowed.
- **Do spacers have serial numbers?** They're taken to be kept by thickness, with a count of each.
  A set may have any number of them, or none.
- **What if a part breaks after its set was accepted?** The brief has no way to take a decision
  back, so the set's other parts stay used.

## What must always hold
1. Every set that I'm offered meets the clearance and length limits, in whole microns.
2. No part is used twice, and a damaged part is never offered again.
3. I'm always warned before a choice lowers the greatest possible number of pairs.
4. I'm warned before I take another lens's only partner.
5. Every barrel that suits a lens is offered for it.
6. Every assembly has a build sheet, and no decision that I saw confirmed is lost, even if the power
   fails.
