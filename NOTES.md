# Notes

## Open questions
None.

## What must always hold
1. Every set that I'm offered meets the clearance and length limits, in whole microns.
2. No set that I'm offered has more spacers than `max_spacers`, and a heading in limits.csv that
   mentions spacers is never ignored. With no limit, no stack is ruled out by its number of spacers,
   and neither the details nor a sheet has a line about a limit.
3. Every barrel that suits a lens is offered for it.
4. No part is used twice. Every part that came in is left, in one standing assembly, or out as
   damaged, and none comes back twice. A damaged part isn't offered unless I restore it.
5. I'm always warned before a choice lowers the greatest possible number of pairs, or takes another
   lens's only partner. A set with no warning costs nothing, judged by the files at this start.
6. I'm always warned before taking a set apart lowers the number built plus the number that can be
   paired.
7. Spacers are always found for at least as many pairs as the full drawers alone would give.
8. Once spacers have been found for all the pairs, they stay found, unless I accept a set that warns
   otherwise or report damage to a part that was counted on. Stopping and starting again with the
   same files never loses them, even by a kill or a power cut, if the disk had room for the plan.
   Parts that come back may add pairs that have no spacers, but never leave fewer with spacers.
9. Every assembly has a build sheet, and no decision that I saw confirmed is lost, even if the power
   fails.
10. No lens or barrel is ever on two sheets that aren't void, whatever write fails and whenever the
    power goes.
11. Every part is loaded with the measurements on its own line, or else the file is refused.
12. Every start tells me of each part in a standing assembly whose row differs from its sheet.

## Other rules
**The CSV files**
- Measurements run from 1 to 1,000,000 µm and limits from 0, so there are no interference fits.
- Ids in one file may not differ only in case or by invisible characters. A lens and a barrel may
  have the same id.
- Empty rows are ignored, and cells may be separated by commas, semicolons or tabs.
- A heading still mentions spacers if the word has an invisible character in it. Plain spaces and
  tabs around `max_spacers` don't count as a misspelling. Of several bad headings, the first is named.

**Offers**
- A set goes without a warning only if a whole plan has been found around it, with separate spacers
  for every pair. If there aren't enough for all the pairs, every set has a warning, even one that
  takes no spacers.
- Of the stacks within the limit, a set has the fewest spacers that can be had without taking any
  that the plan holds for other lenses, or failing that, the fewest in the whole stock. A tie goes
  to the stack nearest the middle of its gap.
- The limit on spacers may be changed between runs. It binds the plan as well as the offers, but
  assemblies that stand aren't judged again. If a lens has no barrel, the screen names the limit
  whenever there is one, even if that isn't the reason.
- A deferred lens still counts toward the number of pairs, and its only partner still gets a warning.

**The plan**
- A plan has at least as many pairs as there would be if every lens that's left had an even share of
  each drawer, rounded down. The same goes for the other lenses that an offer finds spacers for,
  judged by what its set leaves.
- A start with the same files makes the same offers, unless it finds spacers for all the pairs where
  the last run hadn't, or an earlier version saved a plan that falls short of even shares. If the
  files have changed, it keeps each planned set whose parts are still there and still fit, and looks
  for the rest. If that leaves a pair without spacers, a search from scratch may replace the plan
  with a larger one.
- The plan never costs a decision. One that can't be read is searched for afresh. If the decisions
  had to be saved without it, the screen says so until a later decision saves it.

**Damage, and parts that come back**
- A damaged part is confirmed first, with its effect on the number of pairs, and a warning if
  spacers may then run short. A damaged spacer is one of that thickness. The selected lens and
  barrel stay selected if they're still on offer.
- Damaged parts are listed latest first, and the parts of one set as lens, spacers, barrel.
- Parts come back in one decision, which includes marking any of a set's parts as damaged. Restoring
  one changes no sheet. A lens that comes back takes its place in the file's order, isn't deferred,
  and is selected. Otherwise the selection stays. The plan keeps its sets, and gains a set that came
  back whole and still fits. As after any decision, it only gives way to a plan for more pairs.

**The record and the sheets**
- The program won't start if decisions.json uses a part that the CSV files don't list, or if another
  run has the folder open. Deferring a lens doesn't use it, so its row may be corrected or removed.
- A decision that can't be saved isn't made, and the screen says so.
- A decision is refused if the folder has been moved or replaced since the start, or if
  decisions.json has gained decisions from elsewhere. If that file has been deleted, damaged or put
  back to an older copy, the next decision writes it again in full.
- A sheet, void or not, keeps the measurements and limits from when its set was accepted, and gives
  that time in UTC.
- If a sheet can't be voided at once, the screen says so, and the next start does it, or else exits
  with 1. While the old sheet can't be removed, a set with its lens or barrel can be accepted, but
  its own sheet waits for that start.

**The screen**
- The stock line has as many whole entries as fit, thinnest first, and says how many thicknesses it
  leaves out. Both it and `i` include empty drawers.
- Every count of 1,000 or more is written with a comma.
- The notice of changed rows gives only the measurements that differ, with a sheet's lens before its
  barrel. Like any dialog, it takes every key, `q` included.
- After `g`, only digits are taken. A number with no sheet says so and asks again.
