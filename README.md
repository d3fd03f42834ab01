# A Barrel for Each Lens

A bench queue for the terminal. It pairs measured lenses with barrels and spacers, warns when a
good fit would cost another lens its partner, and writes a build sheet for every assembly.

    stet build
    cp -r example tmp/batch
    tmp/main tmp/batch

```
 A Barrel for Each Lens                    0 built  8 of 9 lenses can be paired
 Spacers in stock: 8 of 10 µm, 6 of 25 µm, 6 of 50 µm
╭ Queue ────────────╮╭ Barrels for L-101 ──────────────────────────────────────╮
│Lens          Fits ││Barrel Spacers, µm               Others Effect           │
│L-101            6 ││B-209  none                           7 no loss          │
│L-102            1 ││B-203  25                             7 no loss          │
│L-103            5 ││B-204  2×50                           7 no loss          │
│L-104            3 ││B-205  25 + 2×10                      7 no loss          │
│L-105            6 ││B-202  3×25 + 10                      7 no loss          │
│L-106            5 ││B-201  50 + 10                        6 ! loses 1 pair   │
```

**Fits** is how many barrels suit a lens. **Others** is how many other lenses could still be paired
once that set was built. The least harmful set comes first.

| Key | What it does |
|-|-|
| Up, Down | Chooses a lens or a barrel. Left and Right switch between the two lists |
| `a` | Accepts the selected set and shows its sheet. A set with a warning also needs `y` |
| `x` | Reports a damaged lens, barrel or spacer |
| `d` | Defers the lens to the back of the queue |
| `s` | Shows the build sheets |
| `q` | Quits. Each decision is saved as it's made |

| Warning | What it means |
|-|-|
| `! loses 1 pair` | The greatest possible number of pairs would fall, counting this set as one |
| `! only partner` | That number would hold, but another lens would be left with no barrel |
| `! few spacers` | Each of the others could be paired, but no way was found to give them all spacers |

## A batch's folder
Measurements are whole microns. [example/](example) has a small batch.

| File | Columns |
|-|-|
| limits.csv | `min_clearance_um`, `max_clearance_um`, `min_length_um`, `max_length_um`, in one row |
| lenses.csv | `id`, `diameter_um`, `thickness_um` |
| barrels.csv | `id`, `bore_um`, `seat_um` (from the mounting face to where the spacers rest) |
| spacers.csv | `thickness_um`, `count`. Rows of one thickness add up |

Clearance is bore less diameter, and length is seat plus spacers plus thickness.

The program never changes those files. It keeps its record in decisions.json, and the sheets in
sheets/. So the files list everything that came in: leave used and damaged parts in them, and to
restock, add rows and start the program again.

## What's proved
- Every set on offer meets both limits, and its parts are all among those that are left.
- Each part that came in is either left, in one assembly or reported damaged. No two assemblies
  have the same lens or barrel, and no more spacers are used than came in.
- Accepting a set either opens its warning, or costs nothing: the set is one of several that can all
  be built, each with its own spacers, and no other choice of barrels and spacers gives more pairs.
  The upper limit on pairs is checked each time it's worked out, and each set as it's offered. The
  program would stop if one of those checks failed.
- The screen moves on to a new decision, and its sheet is written, only after a save has succeeded.
  What that save holds is only tested.

## What's only tested
- Against a model that tries every combination: that every suitable barrel is offered, the numbers
  under Others and Effect, and the warning about another lens's only partner.
- That a stack has the fewest spacers, and that there are no false alarms when spacers are plentiful.
- The screen and its keys, the sheets, and reading the CSV files.
- Resuming a batch, also after a crash, a power cut or a full disk, and keeping out a second run.

With 1,000 lenses and 1,000 barrels a key takes about a tenth of a second. With 5,000 of each, a
decision takes over a second and the program needs about 650 MB.
