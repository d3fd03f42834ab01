# Reviews

## 2027-01-07, after the limit on spacers (e37bd83)

### What I tried
All of it was in the built program, through a terminal.
- 600 random batches of up to six lenses, with 22 random steps each: accepting, damage, restoring,
  taking apart, deferring, a kill and a restart, and a changed limit. The 7,672 offers were checked
  against a search of every combination. No set was out of limits, no count was wrong, no warning
  was missed, and no part was used twice.
- The order and the stacks of the first lens's offers, in 4,200 batches with few spacers.
- About 90 odd CSV files: forms of `max_spacers` and of its heading, separators, quotes, ditto marks,
  line ends, encodings, and ids that look alike.
- A record that's cut short, older or swapped, links, a second run, one batch inside another, a
  pipe, a paste, long ids and stacks, and screens from 1 by 1 up.
- The time of a start and a key on about 350 batches of 500 to 5,000 lenses.

### Bugs
Below, `i` counts from 0, `%` is the remainder, and the clearance is 10 to 20.

**1. A limit on spacers can make a start or a key take minutes.**
- Input: length 18,100 to 18,120, and `max_spacers` 4. Lens `i` has diameter 25,400 and thickness
  `5970 + 7*i % 61`. Barrel `i` has bore 25,415 and seat `11920 + 11*i % 61`. There are 40,000
  spacers of 10, 40,000 of 25, two of 50 and one of 100. Start, and press Down.
- Right: TICKET.md says that a start and a key stay about as quick "with a limit or without".
  README.md allows three times as long with 1,000 lenses, so about 1.5 s at most.
- It took 15 to 60 times as long as with the cell blank:

  | Lenses, and barrels | Start, blank | Start, limit 4 | Down, blank | Down, limit 4 |
  |-|-|-|-|-|
  | 1,000 | 0.2 s | 3.6 s | 0.1 s | 3.1 s |
  | 2,000 | 1.0 s | 29 s | 0.7 s | 27 s |
  | 3,000 | 2.9 s | 106 s | 1.6 s | 97 s |
  | 5,000 | 7.3 s | 444 s | 4.4 s | not timed |

**2. The first offer can cost an assembly that a later one would keep.**
- Input: length 18,100 to 18,100, and no limit on spacers. There are three spacers of 10, one of 20
  and one of 50.

  | Lens | Diameter | Thickness | Barrel | Bore | Seat |
  |-|-|-|-|-|-|
  | L1 | 25,420 | 6,010 | B1 | 25,415 | 12,080 |
  | L2 | 25,400 | 5,990 | B2 | 25,435 | 12,080 |
  | L3 | 25,400 | 5,990 | B3 | 25,435 | 12,040 |
  | L4 | 25,420 | 6,020 | B4 | 25,415 | 12,040 |

- Right: L1 is offered B3 first, since README.md says "The least harmful set comes first". Three
  assemblies are the most that this batch can give. B3 with the 50 still allows three, and B2 with a
  10 allows only two.
- It put B2 first and selected it, with Others 3 and a yellow "! few spacers". B3 came second, with
  Others 2 and a red "! loses 1 pair". Taking the first offer each time ended at "2 built", and
  starting with B3 ended at "3 built". B2's own details say that spacers were found for just one
  other lens. It's rare: the first offer wasn't the best in 3 of the 4,200 batches.

**3. With no limit, a key can take a minute while the drawers still hold hundreds.**
- Input: length 18,100 to 18,108. Lens `i` has diameter 25,400 and thickness `5995 + 7*i % 11`.
  Barrel `i` has bore 25,415 and seat `12060 + 5*i % 13`. For each 1,000 lenses there are 240 spacers
  each of 10, 25 and 50. Start, and press Down.
- Right: README.md gives a tenth to half of a second with 1,000 lenses, or three times that at the
  slowest, and three to twenty seconds with 5,000. NOTES.md only excuses nearly empty drawers.
- A start and each key took about 3 s with 1,000 lenses and barrels, 18 s with 2,000, and 60 s with
  3,000. With full drawers, 3,000 start in 1.9 s and a key takes 0.6 s. The program from before the
  limit (0d73d62) is slow here too: 2 s with 1,000.

### For the owner to decide
README.md or NOTES.md names most of these gaps. I tried each, and it could hurt.
- **A heading that's nearly `max_spacers` sets no limit, and nothing says so.** That's true of
  `Max_Spacers`, `max spacers`, and `max_spacers` followed by a no-break or zero-width space, which
  looks right in a spreadsheet. With 2 in that column, the ticket's batch offers B4 with three
  spacers. Should such a heading stop a start?
- **The files are only read at a start.** With the window open, I set `max_spacers` to 1. A set with
  three spacers was then accepted with no warning. Should a decision notice a changed file?
- **A sheet is trusted by its name.** An emptied sheet stays empty. I also accepted L1 in one copy of
  a batch and L2 in another, and put the second's decisions.json into the first. It started, offered
  L1 again, and left L1 on two sheets that aren't void. Should a start compare sheets with the record?
- **An older decisions.json can go unnoticed.** With one from before a damage report, the damaged
  lens was offered again.
- **The heading can promise far more than can be built.** Nine lenses that all need the one 50 show
  as "9 of 9 lenses can be paired". A limit makes this likelier, as thin spacers can't stand in.
- **A barrel's one stack can cost an assembly.** Take length 18,100 exactly, limit 2, and three
  spacers of 10, one of 20 and two of 30. The lenses are 25,400/6,020, 25,420/6,000 and 25,400/6,000,
  with a fourth of 25,420/5,980 that fits nothing. The barrels are 25,415/12,050, 25,415/12,080,
  25,435/12,040 and 25,415/12,030. The first lens in the first barrel with 20 + 10 allows three
  assemblies, but that barrel is offered with a 30, and every offer allows only two. Each has a
  warning.
- **A CSV file that's cut inside its last number loads.** A thickness of 6000 became 600.
- **A link to a file outside the folder stops a start,** as when several batches share one
  limits.csv. Nothing is lost, but the message is "access is denied", after advice for a programmer.

## 2027-01-07, a second look at the same program (9fef764)

### What I tried
All of it was in the built program, through a terminal, and where the review above hadn't looked.
- Whole batches of 4 to 80 lenses, taking the first offer each time, with a few thick spacers added
  to full drawers. That found bug 1.
- Times for unequal numbers of lenses and barrels, 400 thicknesses of spacer, gaps of up to 20 mm,
  and no real upper limit on length. That found bugs 2 and 3.
- With no limit, 332 random sessions beside the program from before the limit (0d73d62), with the
  two swapping folders. Every screen and sheet was the same.
- Rule 7 of NOTES.md, and the damage dialog's warning, against the saved plan in 313 random sessions.
- 245 runs with a failed write, sync, rename or removal, or a kill at one of those. Each folder opened
  again, no confirmed decision was lost, and no lens or barrel was on two sheets that aren't void.
- 79,000 random keys, clicks and turns of the wheel, with resizing, empty batches and ids in other
  scripts. Signals, a closed terminal, odd paths to the folder, and about 60 more odd CSV files.

### Bugs
Below, `i` counts from 0, `%` is the remainder, and the clearance is 10 to 20. Every lens has diameter
25,400 and every barrel has bore 25,415. The length is 18,100 to 18,108 unless it says otherwise.

**1. Under a limit, one more spacer in stock can cost a fifth of the batch.**
- Input: `max_spacers` 2, and 40 lenses and barrels, L1 to L40 and B1 to B40. Lens `i` has thickness
  `6390 - 10*i`, and barrel `i` has seat `12000 - 10*i`. There are 500 spacers each of 10, 25 and 50,
  and one of 200. Accept the first offer each time, and defer any lens that has none.
- Right: 40 built. Without the 200 the program builds all 40 with no warning, and she needn't use it.
  README.md says "The least harmful set comes first".
- It ended at "32 built", and every set had a warning. L2's first offer, B30 with a 10, allows only
  39 assemblies. Its sixth, B39 with two 50s, allows 40. All seven rows say "! few spacers", so the
  list doesn't set the good one apart. L3, L4 and L5 each lose another in the same way.
- A small case: limit 2, 500 spacers each of 25 and 50, and one of 100. The thicknesses are 6,050,
  6,025, 6,125, 6,150, 6,000 and 6,150, and the seats 11,850, 11,850, 11,875, 11,950, 11,975 and
  12,000. It builds five, and six without the 100.
- NOTES.md allows a false alarm, and bug 2 above is a rare loss of one assembly when spacers are
  short. Here there are plenty, and it isn't as rare. In 60 batches with random measurements and a
  limit of 1 to 3, I added one to three thick spacers. That brought new warnings in 14, and cost one
  to four assemblies in 3, which all had 80 lenses and a limit of 1.

**2. With fewer barrels than lenses, a start or a key can take minutes.**
- Input: no limit on spacers. Lens `i` has thickness `5970 + 7*i % 61`, and barrel `i` has seat
  `11960 + 11*i % 61`. There are 40,000 spacers each of 10, 25 and 50. Start, and press Down.
- Right: no slower than with a barrel for every lens. README.md gives three to twenty seconds for
  5,000 of each, and says that it's slowest when spacers are nearly gone. These drawers are full.
- It took up to 55 times as long as the batch with more barrels, and accepting a set is as slow:

  | Lenses | Barrels | Start | Down |
  |-|-|-|-|
  | 1,000 | 1,000 | 0.2 s | 0.1 s |
  | 1,500 | 1,000 | 3.7 s | 3.3 s |
  | 3,000 | 3,000 | 1.7 s | 1.0 s |
  | 3,000 | 2,700 | 43 s | 8.7 s |
  | 3,000 | 1,500 | 24 s | 26 s |
  | 5,000 | 5,000 | 4.8 s | 2.2 s |
  | 5,000 | 2,500 | 126 s | 124 s |

- With random measurements, 5,000 lenses and 2,500 barrels took 109 s for Down. The program from
  before the limit is slow too: 5 s with 2,000 and 1,000. Spare barrels do no such harm.

**3. A very large `max_length_um` slows every key.** This is the least of the three.
- Input: the batch of bug 2 with as many barrels as lenses, and length 18,100 to 1,000,000. That's
  how to say that only the least length matters, since the cell can't be blank.
- Right: README.md gives a tenth to half of a second for 1,000 of each. The stacks are no taller.
- A start and each key took 7 s with 1,000 of each, and over 20 s with 3,000. With 4,000 spacers in
  each drawer, 1,000 of each took 1.2 s.

### For the owner to decide
README.md or NOTES.md names or implies each of these. I tried each, and it could hurt.
- **A used part is known only by its id.** I built L1 in B1, and then changed L1's thickness from
  6,000 to 6,050. That assembly is now 42 µm too long, but the start said nothing, and its sheet still
  gives 18,100. I also put in a new delivery that was numbered from 1 again, with other measurements.
  Its L1 and B1 were silently left out as used. Should a start say when a used part's row has changed?
- **A refused decision can be made after all.** When the folder's sync failed, the screen said "That
  decision hasn't been made, so don't act on it". The next start had the set as built, with a sheet,
  and didn't point it out. The same goes for taking apart. Should the message say "may not have been"?
- **Taking a set apart deletes whatever she has typed into its sheet,** such as her name under "Built
  by". The void sheet is written afresh, and the dialog doesn't say so. Should the old file be kept?
- **5,000 lenses and barrels that all fit each other need 1.4 GB.** README.md says about 650 MB.
