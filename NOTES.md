# Notes

## Open questions
- **Does "the greatest possible number of pairs" have to share out the spacers?** The number on the
  screen counts a lens and a barrel as a pair if the spacers in stock could fit that pair. Several
  pairs may be counting on the same spacers, and the exact number that can all be built is a packing
  problem with no quick answer. So that she's warned on either reading, a set goes without a warning
  only if the program has found a whole plan around it, with separate spacers for every pair.
  Otherwise it says that spacers may run short, which can be a false alarm. If there aren't enough for
  all the pairs, every set has a warning, even one that takes no spacers.
- **Should she be able to choose another stack for a barrel?** Each is offered with one. Now and
  then that one costs an assembly where another wouldn't. She's warned, but can't pick the other.
- **Should the plan be saved?** It isn't, so when spacers are tight, a restart may fail to find
  again a way to build every pair. Then all the sets have warnings, and she may build fewer.
- **What is "length"?** It's taken to be the barrel's seat (from its mounting face to where the
  spacers rest), plus the spacers, plus the lens's thickness. Clearance is the bore less the lens's
  diameter. One pair of limits for each covers the whole batch, and both ends are allowed.
- **Do spacers have serial numbers?** They're taken to be kept by thickness, with a count of each.
  A set may have any number of them, or none.
- **What if a part breaks after its set was accepted?** The brief has no way to take a decision
  back, so the set's other parts stay used. Nor can she undo an `a` that she pressed by mistake.
- **Should a cell that runs over several lines be refused?** It's allowed, since spreadsheets write
  notes that way. But two ditto marks (`"`) typed by hand in a column of notes look the same, and
  the rows after the first, down to the second, are then silently taken as part of the note.
- **Does the record need a second copy?** If decisions.json is lost or an older one is put back
  between runs, only a sheet can give that away. Lost damage reports go unnoticed, and so do lost
  sets whose sheets were taken out of the folder. Their parts are then offered again.

## What must always hold
1. Every set that I'm offered meets the clearance and length limits, in whole microns.
2. No part is used twice, and a damaged part is never offered again.
3. I'm always warned before a choice lowers the greatest possible number of pairs.
4. I'm warned before I take another lens's only partner.
5. Every barrel that suits a lens is offered for it.
6. Every assembly has a build sheet, and no decision that I saw confirmed is lost, even if the power
   fails.
7. Once spacers have been found for all the pairs, they stay found while the program runs, unless I
   accept a set that warns otherwise or report damage to a part that was counted on.

## Other rules
- A set has the fewest spacers that can be had without taking any that the plan holds for other
  lenses, or failing that, the fewest in the whole stock. A tie goes to the stack nearest the middle
  of its gap. Each barrel is offered with one stack.
- When spacers are tight, a restart may change the stacks and the warnings about few spacers.
- A deferred lens still counts toward the number of pairs, and its only partner still gets a warning.
- A damaged part is confirmed first, with its effect on the number of pairs, and a warning if
  spacers may then run short. A damaged spacer is one of that thickness. The selected lens and
  barrel stay selected if they're still on offer.
- Measurements run from 1 to 1,000,000 µm and limits from 0, so there are no interference fits.
- Ids in one file may not differ only in case or by invisible characters. A lens and a barrel may
  have the same id. Extra columns and empty rows are ignored, and cells may be separated by commas,
  semicolons or tabs.
- The program won't start if decisions.json uses a part that the CSV files don't list, if there's
  a sheet for an assembly that it doesn't have, or if another run has the folder open. It says why
  and exits with 1. Deferring a lens doesn't use it, so its row may be corrected or removed.
- A decision that can't be saved isn't made, and the screen says so. If the disk reported a failure
  but kept the write, the decision may be there at the next start, and no other is saved till then.
- A decision is refused if the folder has been moved or replaced since the start, or if
  decisions.json has gained decisions from elsewhere. If that file has been deleted, damaged or put
  back to an older copy, the next decision writes it again in full.
- A missing sheet is written at the next start, and one that's there is left alone. A sheet keeps
  the measurements and limits from when its set was accepted, and gives that time in UTC.
