# A Barrel for Each Lens

This is a terminal program for someone who assembles precision optics. Lenses and barrels that are
all within tolerance still fit only in certain combinations, so a barrel that suits one lens may be
the only one that suits another. You give the program the measurements of your lenses, barrels and
spacers. It shows which barrels suit each lens, warns you when a choice would cost another lens its
partner, and writes a build sheet for every assembly.

## Try it
Run these commands from this folder, in a terminal of 80 columns by 24 rows or more. The program
saves your work in the batch's folder, so they run it on a copy of the example.

    stet build
    cp -r example tmp/batch
    tmp/main tmp/batch

The top of the screen has the lenses on the left, and the barrels for the selected lens on the right.

```
 A Barrel for Each Lens                    0 built  8 of 9 lenses can be paired
 Spacers in stock: 8 of 10 µm, 6 of 25 µm, 6 of 50 µm
╭ Queue ────────────╮╭ Barrels for L-101 ──────────────────────────────────────╮
│Lens          Fits ││Barrel Spacers, µm               Others Effect           │
│L-101            6 ││B-209  none                           7 no loss          │
│L-102            1 ││B-203  25                             7 no loss          │
│L-103            5 ││B-204  2×50                           7 no loss          │
│L-104            3 ││B-205  25 + 2×10                      7 no loss          │
│L-105            6 ││B-202  3×25 + 10                      7 no loss          │
│L-106            5 ││B-201  50 + 10                        6 ! loses 1 pair   │
```

The last barrel has a warning, because it's the only one that suits L-102. Press `a` to accept the
first, B-209, and its build sheet appears. Press Enter to close that, and `q` to quit. The sheet is
now a file that you can print, with your own date and time on it.

    cat tmp/batch/sheets/assembly-0001.txt

```
BUILD SHEET 0001
Accepted 2027-01-07 at 20:47 UTC

Parts, in the order that they go together
[ ] Barrel B-209: bore 25,417 µm, seat 12,099 µm
    No spacers
[ ] Lens L-101: diameter 25,398 µm, thickness 6,004 µm

Clearance  19 µm (limits 10 to 20)
Length     18,103 µm (limits 18,100 to 18,108)

Built by ____________________  on ____________
```

Run `tmp/main tmp/batch` again to carry on with the next lens.

## Working through a batch
Spacers are kept in *drawers*, one for each thickness, and the spacers that go between a lens and
its barrel are a *stack*. A lens and a barrel make a *pair* if some stack that's in stock makes them
fit. A *set* is such a pair with its stack. The program *offers* you a set for each barrel that suits
a lens. Once you accept one, it's an *assembly*, which *stands* unless you take it apart.

| Key | What it does |
|-|-|
| Up, Down | Chooses a lens or a barrel. Left and Right switch between the two lists |
| `a` | Accepts the selected set and shows its sheet. A set with a warning also needs `y` |
| `x` | Reports a damaged lens, barrel or spacer |
| `r` | Restores a part that's out as damaged. Enter chooses it, and `y` confirms |
| `d` | Defers the lens to the back of the queue |
| `s` | Shows the build sheets. Left and Right step through them |
| `g` | On a sheet, goes to another: type its number and press Enter |
| `t` | On a sheet, takes that assembly apart. Space marks a part damaged or good, and `y` confirms |
| `i` | Lists every thickness of spacer and its count, thinnest first. It scrolls, and Enter or Escape closes it |
| `q` | Quits. Each decision is saved as it's made |

The heading counts the assemblies that stand, and the greatest number of pairs that the parts which
are left can make. **Fits** is how many barrels suit a lens. **Others** is how many other lenses
could still be paired once that set was built. **Effect** says "no loss", or gives the worst warning.

| Warning | What it means |
|-|-|
| `! loses 1 pair` | The greatest possible number of pairs would fall, counting this set as one |
| `! only partner` | That number would hold, but another lens would be left with no barrel |
| `! few spacers` | Each of the others could be paired, but no way was found to give them all spacers |

Before a set is taken apart or a part is restored, the screen shows the number built and the number
that can be paired, before and after. It warns if their sum would fall, or if spacers may run short.
The sheet of a set that's taken apart gives way to a void one, such as assembly-0002-void.txt, and
its number is never given again.

### Which offer comes first
Several pairs may be counting on the same spacers. So the program keeps a *plan*, which is a list of
sets that can all be built together, each with spacers of its own. When it says that spacers were
*found* for some lenses, it means that it has such a plan for them. Two rules decide what comes first.
- Offers are listed by how many other lenses spacers were found for, most first. A tie goes to the
  set that loses fewer pairs, then leaves fewer lenses with no partner, and then has fewer spacers.
  So when spacers are short, a set that loses a pair can come before one that doesn't.
- A drawer is *full* if every lens that's left could take from it as many spacers as any one set
  could use. At a start and after each decision, spacers are found for at least as many pairs as the
  full drawers alone would give.

## Setting up your own batch
Put these four CSV files in a folder, as in [example/](example), and give that folder's name to the
program. Measurements are whole microns. If a file is wrong, the program says why and exits with 1.

| File | Columns |
|-|-|
| limits.csv | `min_clearance_um`, `max_clearance_um`, `min_length_um`, `max_length_um` and optionally `max_spacers`, in one row |
| lenses.csv | `id`, `diameter_um`, `thickness_um` |
| barrels.csv | `id`, `bore_um`, `seat_um` (from the mounting face to where the spacers rest) |
| spacers.csv | `thickness_um`, `count`. Rows of one thickness add up |

Clearance is bore less diameter, and length is seat plus spacers plus thickness. A set fits if both
are within their limits, and it may be exactly on a limit.

`max_spacers` is the most spacers that one set may have, of all thicknesses together. It's a whole
number from 0 to 99, and 0 allows none. If the column is missing or its cell is blank, there's no
limit, and anything else in the cell stops a start. A barrel that only fits a lens with more spacers
isn't offered for it, or counted as its partner. With a limit, the selected set and its sheets have
a line such as `Spacers    2 (limit 3)` under Length. A sheet keeps the limit that its set was
accepted under.

Any other heading in limits.csv that has "spacer" in it, in capitals or not, stops a start. The
program names that heading and the right spelling, writes nothing and exits with 1. Other extra
columns are ignored, in all four files.

No cell may run over more than one line, even in a column that's ignored, since that can't be told
from a pair of ditto marks (`"`). The program names the file and the line where such a cell begins,
writes nothing and exits with 1. A quoted cell on one line is fine, as in `"1"" mount, coated"`.

The program never changes those files. It keeps its record in decisions.json, and the sheets in
sheets/. So the files list everything that came in: leave used and damaged parts in them, and to
restock, add rows and start the program again. The record also has the plan for sharing out the
spacers, so stopping doesn't lose it. A start checks that plan against the files as they are then.
A folder from before plans were saved opens too, and is planned afresh.

If the row of a lens or barrel in a standing assembly differs from its sheet, a start opens with a
notice. It gives the sheet's number, the part, and what it measured then and now. It scrolls, and
Enter or Escape closes it. Those parts still count as used, and the notice comes at every start until
the row agrees again or the set is taken apart.

A part that comes back, from a set or by `r`, has the measurements that the files gave at this
start. It counts as never used, so its row may be corrected or removed.

## Known limits
**When spacers are short**
- The heading can promise far more than can be built, since it judges each pair as if it had the
  whole stock to itself. Nine lenses that all need the same spacer show as "9 of 9 lenses can be
  paired".
- Each barrel is offered with one stack, and that can cost an assembly which another stack would save.
- The plan may not be the best one. So `! few spacers` can be a false alarm, the first offer may not
  be the best, and a spare thick spacer can still cost an assembly or two.
- Some batches of thousands of lenses take minutes for a key. [Time and memory](#time-and-memory)
  describes them.

**The CSV files**
- The files are only read at a start. If you change one, quit and start again.
- A file that's cut inside its last number still loads, so a thickness of 6000 can become 600.
- A link to a file outside the folder stops a start, with the words "access is denied". Batches
  that share their limits each need a copy of limits.csv.
- A misspelling of `max_spacers` that loses the word "spacer", such as `max_spcers`, sets no limit.
- A new part is left out with no notice if it reuses the id of a used one with the very same
  measurements, or the id of a damaged one with any.
- There's no notice of a change to the limits, even if a standing assembly no longer meets them. Nor
  is there one for a corrected thickness of spacers, as long as spacers.csv still has enough for
  those that were used.

**The record and the sheets**
- Taking a set apart loses anything that was typed into its sheet, since the void one is written
  afresh.
- If the disk reports a failure but keeps the write, a decision that the screen refused is there at
  the next start. No other decision can be saved until then.
- A sheet is trusted by its name. The program won't notice one that has been emptied or edited, or
  that came from another copy of the batch. The notice of changed rows goes by the record.
- An older record can go unnoticed, and there's no second copy of decisions.json. If it's lost
  between runs, or an older one is put back, the program only refuses to start if sheets/ has a
  sheet for an assembly that the record lacks, or a void sheet for one that it has standing. Lost
  damage reports, restorings and deferrals go unnoticed, and so does the building or taking apart of
  a set whose sheet isn't in the folder. Damaged or used parts may then be offered again.
- Earlier versions of the program refuse a folder once a part has come back, or a set has been
  accepted under a limit on spacers.

## What's proved
`stet prove` shows that the statements below hold for every batch, and `stet test --scripts` runs the
tests.

The proofs start from the measurements, limits and record as they were loaded. Reading the CSV
files, `max_spacers` included, and handing what was loaded to the screen are only tested. So is what
the screen draws, such as the numbers and names in a warning. The proofs don't cover a crash or a
power cut, and don't say that the program never stops with an internal error.

A number of pairs, here and on the screen, judges each pair as if it had the whole stock of spacers
to itself. When spacers are short, fewer assemblies than that can be built.

**Offers**
- Every lens that's left is in the queue, and every barrel that suits the selected lens is on offer.
  A barrel suits if some stack that's in stock, and within any limit on spacers, makes it fit.
- Every set on offer meets the clearance and length limits, has no more spacers than the limit, and
  uses only parts that are left.
- The number of lenses that can be paired is exact.

**Warnings**
- A set is only accepted with no warning if it costs nothing. It leaves no other lens without a
  partner, and the greatest number of pairs can still be built, each with its own spacers.
- An offer finds exactly the lenses whose last partner it takes. It never counts too few lost pairs,
  or too many under Others.
- A set that has a warning is only accepted by `y`, in a dialog with a sentence for each harm that
  was found: lost pairs, lenses with no partner, and few spacers.
- Before parts come back, the numbers built and that can be paired are worked out exactly, for
  before and after. A set is only taken apart by `y`, in a dialog that warns if their sum falls or
  too few spacers were found. That its numbers follow the parts you've marked is only tested.
- Only a set with no warning is proved to leave enough spacers. Anywhere else, that you're told when
  they may run short is only tested. So are the dialogs for reporting damage and for restoring.

**The record and the sheets**
- Each part that came in is either left, in one standing assembly or out as damaged. No two
  standing assemblies have the same lens or barrel, and no more spacers are used than came in.
- Only an assembly that stands can be taken apart, and only a part that's out as damaged can be
  restored. So no part comes back twice.
- The screen shows a decision as made only once it has been saved, with every earlier one. A start
  takes up all the decisions in the record, or else fails.
- Before each save, the program checks whether the folder or the record has been replaced. What
  that check notices is only tested.
- Once a set is saved as built or taken apart, the program goes on to write its sheet or its void
  sheet. If its lens or barrel was in a set that's been taken apart, that set's old sheet is removed
  first. No standing set's sheet is removed.
- After a start, each standing assembly has a sheet, and each that was taken apart has only a void
  one. A start writes over no sheet. It knows a sheet only by its name, and the sheets' names and
  words are only tested.
- A start opens with a notice that holds every lens and barrel in a standing assembly whose row
  differs from the record of its set. That the notice lists nothing else, its order, its words and
  its scrolling are only tested.

**The plan for sharing out spacers**
- At a start and after each decision, the plan's sets can all be built, and are at least as many as
  the full drawers alone would give. The same for each offer's count of the other lenses is only
  tested.
- The plan is saved with each decision, unless the disk has no room for it.
- If all the sets in a saved plan can still be built, the plan that's made from it has at least as
  many. Matching those sets to the parts in the files, at a start, is only tested.
- A wrong or outdated plan can't break any of the rules above for offers and warnings.

## What's checked as it runs
The program would stop if one of these checks failed, and the proofs above rely on that.
- Each time it works out the greatest number of pairs, it checks that there can't be more.
- To keep the rule about full drawers, a plan may fall back on giving every lens an even share of
  each drawer. The program then checks that every pair which fits with its share gets its spacers.
- As it offers a set, it checks that the set fits, is within the limit on spacers and is in stock.
  It checks the set's limits and parts again when it's accepted, and when it's read from the record.

## What's only tested
- The numbers under Others and Effect are exact, and so raise no false alarm. They're compared with
  a slow model, under many limits and in batches of up to 80 barrels. With four lenses and four
  barrels, the model tries every combination. It then also checks the rows and warnings on the
  screen, and what's shown before a part is reported or restored, or a set is taken apart.
- A stack has the fewest spacers, the offers are in order, and there are no false alarms when
  spacers are plentiful.
- A limit that no stack could pass changes no offer, and the line for a limit is only there when
  there is one.
- Spacers that were found for all the pairs stay found from one decision to the next, none are lost
  when parts come back, and a restart makes the same offers. A start keeps what holds of the plan if
  the files have changed, and a plan that can't be read or doesn't fit on the disk costs no decision.
- A part that comes back takes its place in the file's order, and its row may then be removed.
- With fewer barrels, a start, a few keys and a decision take less than twice as long as with a
  barrel for each lens, in seven shapes of batch.
- The screen, its keys and the words on the sheets are as described above. So is reading the CSV
  files, which includes refusing a cell of several lines, or a misspelled `max_spacers`.
- A batch can be resumed after a crash, a power cut or a full disk, a lost record is noticed by its
  sheets, and a second run is kept out. No crash or power cut leaves a lens or a barrel on two
  sheets that aren't void.

## Time and memory
These were measured in the built program, on one core, and vary by up to twice on a busy machine. A
key is one that moves to another lens, and its time depends on how many barrels suit that lens. A
decision takes about as long as a start, and so does choosing a damaged part or marking one.

| Batch | Lenses | Barrels | Start | Key | Memory |
|-|-:|-:|-:|-:|-:|
| Scattered measurements, full drawers | 1,000 | 1,000 | 0.1 s | under 0.1 s | 30 MB |
| | 5,000 | 5,000 | 2 s | 0.9 s | 660 MB |
| | 5,000 | 2,500 | 1 s | 0.4 s | 270 MB |
| Every lens suits every barrel, full drawers | 1,000 | 1,000 | 0.3 s | 0.1 s | 70 MB |
| | 3,000 | 3,000 | 2 s | 0.6 s | 510 MB |
| | 3,000 | 2,700 | 2 s | 0.5 s | 470 MB |
| | 3,000 | 1,500 | 0.7 s | 0.2 s | 270 MB |
| | 5,000 | 5,000 | 5 s | 2 s | 1.4 GB |
| | 5,000 | 2,500 | 2 s | 0.6 s | 720 MB |

Having fewer barrels than lenses doesn't slow it down. These batches are slower, each with as many
barrels as lenses.

| Batch | Lenses | Start | Key | Memory |
|-|-:|-:|-:|-:|
| Every drawer is down to its last spacer | 1,000 | 0.1 s | 0.1 s | 20 MB |
| | 5,000 | 5 s | 2 to 13 s | 290 MB |
| 400 thicknesses, with one spacer of each | 1,000 | 0.3 s | 1 s | 30 MB |
| A limit of 2, full drawers, and three thick spacers that many pairs need | 1,000 | 0.2 s | 0.1 s | 40 MB |
| | 5,000 | 7 s | 7 s | 730 MB |
| A limit of 4 leaves most pairs counting on three thick spacers | 1,000 | 1 s | 1 s | 60 MB |
| | 2,000 | 10 s | 8 s | 190 MB |
| | 3,000 | 40 s | 30 s | 430 MB |
| | 5,000 | 3 minutes | 3 minutes | 1.2 GB |
| No limit, and drawers of hundreds that are too few for all the pairs | 1,000 | 0.7 s | 0.5 s | 70 MB |
| | 2,000 | 6 s | 3 s | 230 MB |
| | 3,000 | 20 s | 9 s | 510 MB |
| | 5,000 | 90 s | 40 s | 1.4 GB |
| `max_length_um` is 1,000,000, with 40,000 in each drawer | 1,000 | 6 s | 6 s | 80 MB |
| | 3,000 | 20 s | 20 s | 520 MB |
| | 5,000 | 35 s | 35 s | 1.2 GB |

In the last three, every lens has a diameter of 25,400 µm, every barrel has a bore of 25,415 µm, and
the clearance is 10 to 20 µm. The other measurements, in microns, are spread evenly over these ranges.

| Batch | Length | Thickness | Seat | Spacers |
|-|-|-|-|-|
| A limit of 4 | 18,100 to 18,120 | 5,970 to 6,030 | 11,920 to 11,980 | 40,000 each of 10 and 25, two of 50 and one of 100 |
| Drawers of hundreds | 18,100 to 18,108 | 5,995 to 6,005 | 12,060 to 12,072 | 240 each of 10, 25 and 50 for every 1,000 lenses |
| A huge `max_length_um` | 18,100 to 1,000,000 | 5,970 to 6,030 | 11,960 to 12,020 | 40,000 each of 10, 25 and 50 |
