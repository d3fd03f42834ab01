# Notes

## Open questions
None.

## What must always hold
1. Every set that I'm offered meets the clearance and length limits, in whole microns.
2. No part is used twice. Every part that came in is left, in one standing assembly, or out as
   damaged, and none comes back twice. A damaged part isn't offered unless I restore it.
3. I'm always warned before a choice lowers the greatest possible number of pairs.
4. I'm warned before I take another lens's only partner.
5. Every barrel that suits a lens is offered for it.
6. Every assembly has a build sheet, and no decision that I saw confirmed is lost, even if the power
   fails.
7. Once spacers have been found for all the pairs, they stay found, unless I accept a set that warns
   otherwise or report damage to a part that was counted on. Stopping and starting again with the
   same files never loses them, even by a kill or a power cut, if the disk had room for the plan.
   Parts that come back may add pairs that have no spacers, but never leave fewer with spacers.
8. Every part is loaded with the measurements on its own line, or else the file is refused.
9. After any start, a set with no warning costs nothing, judged by the files as they are now.
10. No lens or barrel is ever on two sheets that aren't void, whatever write fails and whenever the
    power goes.
11. I'm always warned before taking a set apart lowers the number built plus the number that can be
    paired.
12. No set that I'm offered has more spacers than `max_spacers`.
13. With no limit on spacers, no stack is ruled out by its number of spacers, and neither the details
    nor a sheet has a line about a limit.
14. A heading in limits.csv that mentions spacers is never ignored.
15. Every start tells me of each part in a standing assembly whose row differs from its sheet.
16. Spacers are always found for at least as many pairs as the full drawers alone would give.

## Other rules
- The number of pairs judges each pair against the whole stock, so several may be counting on the
  same spacers. A set goes without a warning only if a whole plan has been found around it, with
  separate spacers for every pair. Otherwise it says "few spacers", which can be a false alarm. If
  there aren't enough for all the pairs, every set has a warning, even one that takes no spacers.
- Length is seat plus spacers plus thickness. One pair of limits for length, and one for clearance,
  cover the whole batch, and both ends are allowed.
- Spacers are kept by thickness, with a count of each. A set may have any number of them, or none,
  up to `max_spacers` if that's given. It counts all thicknesses together.
- A barrel that would need more spacers than the limit doesn't suit that lens. So it's left out of
  Fits, the number of pairs, the warnings and the plan, as well as the offers. If a lens has no
  barrel, the screen names the limit whenever there is one, even if that isn't the reason.
- Each barrel is offered with one stack, even where another would save an assembly.
- Of the stacks within the limit, a set has the fewest spacers that can be had without taking any
  that the plan holds for other lenses, or failing that, the fewest in the whole stock. A tie goes
  to the stack nearest the middle of its gap.
- The limit on spacers may be changed between runs. Assemblies that stand aren't judged again, and
  each sheet, void or not, gives the limit that its set was accepted under, or none if there wasn't
  one. A planned set, or one that's taken apart, is only kept in the plan if it's within the new one.
- A heading still mentions spacers if the word has an invisible character in it. Plain spaces and
  tabs around `max_spacers` don't count as a misspelling. Of several bad headings, the first is named.
- The plan for spacers is saved with each decision. A start with the same files makes the same
  offers, unless it finds spacers for all the pairs where the last run hadn't, or an earlier version
  saved a plan that falls short of the next rule.
- A plan has at least as many pairs as there would be if every lens that's left had an even share of
  each drawer, rounded down. That's never fewer than the full drawers alone would give. The same
  goes for the other lenses that an offer finds spacers for, judged by what its set leaves.
- If the CSV files have changed, they rule. A start keeps each planned set whose parts are still
  there and still fit, and looks for the rest. If that leaves a pair without spacers, a search from
  scratch may replace the plan with a larger one.
- The plan never costs a decision. One that's missing or can't be read is searched for afresh. If
  the disk has room for the decisions but not for the plan, they're saved without it, and the screen
  says so until a later decision saves it.
- The stock line has as many whole entries as fit, thinnest first, and says how many thicknesses it
  leaves out. `i` lists them all, empty drawers included, and changes nothing.
- Every count of 1,000 or more is written with a comma.
- A deferred lens still counts toward the number of pairs, and its only partner still gets a warning.
- A damaged part is confirmed first, with its effect on the number of pairs, and a warning if
  spacers may then run short. A damaged spacer is one of that thickness. The selected lens and
  barrel stay selected if they're still on offer.
- Any standing assembly can be taken apart from its sheet, with any of its parts marked damaged, in
  one decision. Its number is never given again, and "built" counts only those that stand.
- A part that's out as damaged can be restored, which changes no sheet. They're listed latest
  first, and the parts of one set as lens, spacers, barrel.
- Taking apart and restoring are confirmed first, with the numbers built and that can be paired,
  before and after, and a warning if their sum would fall or spacers may then run short.
- A part that comes back has the measurements that the CSV files gave at this start, and counts as
  never used, so its row may be corrected or removed. A lens takes its place in the file's order,
  isn't deferred, and is selected. Otherwise the selection stays.
- When parts come back, the plan keeps its sets, and gains a set that came back whole and still
  fits. As after any decision, it only gives way to a plan with spacers for more pairs.
- Measurements run from 1 to 1,000,000 µm and limits from 0, so there are no interference fits.
- Ids in one file may not differ only in case or by invisible characters. A lens and a barrel may
  have the same id. Extra columns and empty rows are ignored, and cells may be separated by commas,
  semicolons or tabs.
- The program won't start if decisions.json uses a part that the CSV files don't list, if there's
  a sheet for an assembly that it doesn't have, a void sheet for one that stands, or if another run
  has the folder open. It says why and exits with 1. Deferring a lens doesn't use it, so its row may
  be corrected or removed.
- A decision that can't be saved isn't made, and the screen says so. If the disk reported a failure
  but kept the write, the decision may be there at the next start, and no other is saved till then.
- A decision is refused if the folder has been moved or replaced since the start, or if
  decisions.json has gained decisions from elsewhere. If that file has been deleted, damaged or put
  back to an older copy, the next decision writes it again in full.
- A missing sheet is written at the next start, and one that's there is left alone. A sheet keeps
  the measurements and limits from when its set was accepted, and gives that time in UTC.
- The notice of changed rows gives only the measurements that differ, with a sheet's lens before its
  barrel. Like any dialog, it takes every key, `q` included.
- The sheet of a set that's taken apart gives way to a void one. If that can't be done at once, the
  screen says so, and the next start does it, or else exits with 1. While the old sheet can't be
  removed, a set with its lens or barrel can be accepted, but its own sheet waits for that start.
- After `g`, only digits are taken. A number with no sheet says so and asks again.
- The record has no second copy. README.md says what can go unnoticed if it's lost.
- The speed that README.md gives for nearly empty drawers will do.
