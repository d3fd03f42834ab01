# Reviews

## 2027-01-07, after the limit on spacers (e37bd83)

### What I tried
All of it was in the built program, through a terminal.
- 600 random batches of up to six lenses, with 22 random steps each: accepting, damage, restoring,
  taking apart, deferring, a kill and a restart, and a changed limit. The 7,672 offers were checked
  against a search of every combination. No set was out of limits, no count was wrong, no warning
  was missed, and no part was used twice.
- The order and the stacks of the first lens's offers, in 4,200 batches with few spacers.
- About 90 odd CSV files: forms of `max_spacers` and of its heading, separators, quotes, ditto marks,
  line ends, encodings, and ids that look alike.
- A record that's cut short, older or swapped, links, a second run, one batch inside another, a
  pipe, a paste, long ids and stacks, and screens from 1 by 1 up.
- The time of a start and a key on about 350 batches of 500 to 5,000 lenses.

### Bugs
Below, `i` counts from 0, `%` is the remainder, and the clearance is 10 to 20.

**1. A limit on spacers can make a start or a key take minutes.**
- Input: length 18,100 to 18,120, and `max_spacers` 4. Lens `i` has diameter 25,400 and thickness
  `5970 + 7*i % 61`. Barrel `i` has bore 25,415 and seat `11920 + 11*i % 61`. There are 40,000
  spacers of 10, 40,000 of 25, two of 50 and one of 100. Start, and press Down.
- Right: TICKET.md says that a start and a key stay about as quick "with a limit or without".
  README.md allows three times as long with 1,000 lenses, so about 1.5 s at most.
- It took 15 to 60 times as long as with the cell blank:

  | Lenses, and barrels | Start, blank | Start, limit 4 | Down, blank | Down, limit 4 |
  |-|-|-|-|-|
  | 1,000 | 0.2 s | 3.6 s | 0.1 s | 3.1 s |
  | 2,000 | 1.0 s | 29 s | 0.7 s | 27 s |
  | 3,000 | 2.9 s | 106 s | 1.6 s | 97 s |
  | 5,000 | 7.3 s | 444 s | 4.4 s | not timed |

**2. The first offer can cost an assembly that a later one would keep.**
- Input: length 18,100 to 18,100, and no limit on spacers. There are three spacers of 10, one of 20
  and one of 50.

  | Lens | Diameter | Thickness | Barrel | Bore | Seat |
  |-|-|-|-|-|-|
  | L1 | 25,420 | 6,010 | B1 | 25,415 | 12,080 |
  | L2 | 25,400 | 5,990 | B2 | 25,435 | 12,080 |
  | L3 | 25,400 | 5,990 | B3 | 25,435 | 12,040 |
  | L4 | 25,420 | 6,020 | B4 | 25,415 | 12,040 |

- Right: L1 is offered B3 first, since README.md says "The least harmful set comes first". Three
  assemblies are the most that this batch can give. B3 with the 50 still allows three, and B2 with a
  10 allows only two.
- It put B2 first and selected it, with Others 3 and a yellow "! few spacers". B3 came second, with
  Others 2 and a red "! loses 1 pair". Taking the first offer each time ended at "2 built", and
  starting with B3 ended at "3 built". B2's own details say that spacers were found for just one
  other lens. It's rare: the first offer wasn't the best in 3 of the 4,200 batches.

**3. With no limit, a key can take a minute while the drawers still hold hundreds.**
- Input: length 18,100 to 18,108. Lens `i` has diameter 25,400 and thickness `5995 + 7*i % 11`.
  Barrel `i` has bore 25,415 and seat `12060 + 5*i % 13`. For each 1,000 lenses there are 240 spacers
  each of 10, 25 and 50. Start, and press Down.
- Right: README.md gives a tenth to half of a second with 1,000 lenses, or three times that at the
  slowest, and three to twenty seconds with 5,000. NOTES.md only excuses nearly empty drawers.
- A start and each key took about 3 s with 1,000 lenses and barrels, 18 s with 2,000, and 60 s with
  3,000. With full drawers, 3,000 start in 1.9 s and a key takes 0.6 s. The program from before the
  limit (0d73d62) is slow here too: 2 s with 1,000.

### For the owner to decide
README.md or NOTES.md names most of these gaps. I tried each, and it could hurt.
- **A heading that's nearly `max_spacers` sets no limit, and nothing says so.** That's true of
  `Max_Spacers`, `max spacers`, and `max_spacers` followed by a no-break or zero-width space, which
  looks right in a spreadsheet. With 2 in that column, the ticket's batch offers B4 with three
  spacers. Should such a heading stop a start?
- **The files are only read at a start.** With the window open, I set `max_spacers` to 1. A set with
  three spacers was then accepted with no warning. Should a decision notice a changed file?
- **A sheet is trusted by its name.** An emptied sheet stays empty. I also accepted L1 in one copy of
  a batch and L2 in another, and put the second's decisions.json into the first. It started, offered
  L1 again, and left L1 on two sheets that aren't void. Should a start compare sheets with the record?
- **An older decisions.json can go unnoticed.** With one from before a damage report, the damaged
  lens was offered again.
- **The heading can promise far more than can be built.** Nine lenses that all need the one 50 show
  as "9 of 9 lenses can be paired". A limit makes this likelier, as thin spacers can't stand in.
- **A barrel's one stack can cost an assembly.** Take length 18,100 exactly, limit 2, and three
  spacers of 10, one of 20 and two of 30. The lenses are 25,400/6,020, 25,420/6,000 and 25,400/6,000,
  with a fourth of 25,420/5,980 that fits nothing. The barrels are 25,415/12,050, 25,415/12,080,
  25,435/12,040 and 25,415/12,030. The first lens in the first barrel with 20 + 10 allows three
  assemblies, but that barrel is offered with a 30, and every offer allows only two. Each has a
  warning.
- **A CSV file that's cut inside its last number loads.** A thickness of 6000 became 600.
- **A link to a file outside the folder stops a start,** as when several batches share one
  limits.csv. Nothing is lost, but the message is "access is denied", after advice for a programmer.
