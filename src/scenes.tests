// These tests run the real main on a simulated machine, which can crash or run it twice.
import extra/tui
import server/scenarios {
  HostProcess, becomes_true, read_file, remove_file, start_command, write_file,
}
import ./keyboard { down, escape, right }
import ./main
import ./parts { Limits, Range }
import ./samples { write_batch }

fn start() -> HostProcess { start_command("job", has_terminal: true) }

fn screen_of(run: HostProcess) -> Text {
  var pane = tui.Pane.new(80, 24, 0)
  _ = pane.push(run.terminal_output().bytes)
  pane.frame(0).text()
}

fn shows(run: HostProcess, text: Str) -> Bool {
  becomes_true(2s, () => screen_of(run).contains(text))
}

fn cut_power(run: HostProcess) {
  run.signal(:kill)
  _ = run.wait_for_exit(1s)
  scenarios.power_loss()
}

test "of two runs that start together on one batch, only one gets the parts" with scenarios {
  scenarios.run(main.main, autostart: false, () => {
    write_batch()
    runs = [start(), start()]
    opened = runs.filter(run => shows(run, "Barrels for L1"))
    [refused] = runs.filter(run => run.exit_code() == 1) else panic("one has to be refused")
    expect opened.size == 1 and shows(refused, "this batch is open in another window")

    opened[0].type_text("a")
    expect shows(opened[0], "BUILD SHEET 0001")
    opened[0].signal(:kill)
    _ = opened[0].wait_for_exit(1s)
    expect shows(start(), "1 built")
  })
}

const example = embed "../example/"

test "the example batch's first offers build eight of its nine lenses" with scenarios {
  scenarios.run(main.main, autostart: false, () => {
    for (name, contents) in example { write_file("job/{name}", contents) }
    run = start()
    expect shows(run, "8 of 9 lenses can be paired") and shows(run, "Barrels for L-101")
    expect offer_rows(run) == [
      "B-209 none 7 no loss",
      "B-203 25 7 no loss",
      "B-204 2×50 7 no loss",
      "B-205 25 + 2×10 7 no loss",
      "B-202 3×25 + 10 7 no loss",
      "B-201 50 + 10 6 ! loses 1 pair",
    ]

    press(run, "a", ["BUILD SHEET 0001", "No spacers", "Clearance  19 µm", "Length     18,103 µm"])
    for number in 2..=7 { press(run, "\ray", ["BUILD SHEET 000{number}"]) }
    press(run, "\r", ["Barrels for L-108", "No barrel fits this lens"])
    press(run, "day", ["BUILD SHEET 0008"])
    press(run, "\r", ["8 built  0 of 1 lens can be paired", "1 of 10 µm, 3 of 25 µm, 0 of 50 µm"])
  })
}

test "a set is built at the largest measurements, with no room in either limit" with scenarios {
  scenarios.run(main.main, autostart: false, () => {
    var tray = samples.of_lengths([1], [999_998, 999_998], [(1, 1)])
    tray.limits = Limits {
      clearance: Range { min: 0, max: 0 },
      length: Range { min: 1_000_000, max: 1_000_000 },
    }

    tray.lenses[0].diameter = 1_000_000
    tray.barrels[0].bore = 1_000_000
    tray.barrels[1].bore = 999_999
    write_batch(tray)
    run = start()
    expect shows(run, "Barrels for L1") and offer_rows(run) == ["B1 1 0 no loss"]
    press(run, "a", ["BUILD SHEET 0001"])
    expect sheet_has(1, "Clearance  0 µm") and sheet_has(1, "Length     1,000,000 µm")
  })
}

test "a set with no spacers is warned of if the other lenses can't all have theirs" with scenarios {
  scenarios.run(main.main, autostart: false, () => {
    var tray = samples.of_lengths([6_000, 6_000, 6_000], [12_100, 12_090, 12_090], [(10, 1)])
    for at in 0..3 {
      tray.lenses[at].diameter += 100 * at
      tray.barrels[at].bore += 100 * at
    }

    write_batch(tray)
    run = start()
    expect shows(run, "3 of 3 lenses can be paired")
    expect offer_rows(run) == ["B1 none 2 ! few spacers"]
    expect shows(run, "enough were found for 1 of the 2 other lenses")
  })
}

test "whatever fails, a set that was confirmed is kept, and has a sheet" with scenarios {
  scenarios.run(main.main, autostart: false, () => {
    write_batch()
    first = start()
    expect shows(first, "Barrels for L1")
    was_confirmed = simulate(() => {
      first.type_text("a")
      shows(first, "BUILD SHEET 0001")
    })

    cut_power(first)
    second = start()
    expect shows(second, " built")
    is_built = shows(second, "1 built")
    expect is_built or not was_confirmed
    expect is_built
      == (read_file("job/sheets/assembly-0001.txt") is some(text) and text.contains("Lens L1"))
    expect shows(second, if is_built { "Barrels for L2" } else { "Barrels for L1" })
  })
}

fn sheet_has(number: Int, words: Str) -> Bool {
  read_file("job/sheets/assembly-000{number}.txt") is some(text) and text.contains(words)
}

test "whatever fails later on, earlier decisions stand, and no part comes back" with scenarios {
  scenarios.run(main.main, autostart: false, () => {
    write_batch()
    first = start()
    expect shows(first, "Barrels for L1")
    first.type_text("a\r")
    expect shows(first, "Barrels for L2")

    // She reports one of the two spacers of 10 µm, and builds L2 with the other.
    (was_reported, was_built) = simulate(() => {
      first.type_text("x" + down.repeat(3) + "\ry")
      if not shows(first, "1 of 10 µm") { return (false, false) }
      first.type_text("a")
      (true, shows(first, "BUILD SHEET 0002"))
    })

    cut_power(first)
    second = start()
    expect shows(second, " built") and sheet_has(1, "Lens L1")
    if shows(second, "2 built") {
      expect sheet_has(2, "Lens L2") and shows(second, "0 of 10 µm, 0 of 20 µm")
    } else {
      expect not was_built and not sheet_has(2, "")
      expect shows(second, "1 built  1 of 1 lens") and shows(second, "Barrels for L2")
      expect shows(second, "1 of 10 µm") or not was_reported
    }
  })
}

// Takes the first offer for each of these sheets. A warning would keep its sheet from showing.
fn build(run: HostProcess, first: Int, last: Int) {
  for number in first..=last {
    expect shows(run, "No pair is lost.")
    run.type_text("a")
    expect shows(run, "BUILD SHEET 000{number}")
    run.type_text("\r")
  }
}

fn quit(run: HostProcess) {
  run.type_text("q")
  expect becomes_true(2s, () => run.exit_code() == 0)
}

fn start_tight_batch_and_build(sets: Int) -> HostProcess {
  write_batch(samples.tight())
  run = start()
  build(run, 1, sets)
  run
}

test "quitting doesn't cost the tight batch an assembly" with scenarios {
  scenarios.run(main.main, autostart: false, () => {
    first = start_tight_batch_and_build(4)
    defers = each(false, true)
    if defers { first.type_text("d") }
    quit(first)

    second = start()
    expect shows(second, if defers { "Barrels for L6" } else { "Barrels for L5" })
    build(second, 5, 7)
    expect shows(second, "7 built")
  })
}

test "nor does a kill and a power cut after every set" with scenarios {
  scenarios.run(main.main, autostart: false, () => {
    write_batch(samples.tight())
    for number in 1..=7 {
      run = start()
      build(run, number, number)
      cut_power(run)
    }

    expect shows(start(), "7 built")
  })
}

test "whatever fails as a set is saved, the rest of the tight batch can be built" with scenarios {
  scenarios.run(main.main, autostart: false, () => {
    first = start_tight_batch_and_build(3)
    (was_confirmed, was_told_of_no_room) = simulate(() => {
      first.type_text("a")
      (shows(first, "BUILD SHEET 0004"), shows(first, "no room to save the plan"))
    })

    cut_power(first)
    second = start()
    built = if shows(second, "4 built") { 4 } else { 3 }
    expect built == 4 or not was_confirmed

    // A full disk may leave the plan out. She's told so, unless the run died before it confirmed.
    has_plan = read_file("job/decisions.json") is some(record) and record.contains(`"plan"`)
    expect has_plan or (built == 4 and (was_told_of_no_room or not was_confirmed))
    if has_plan { build(second, built + 1, 7) }
  })
}

test "a planned barrel whose row has gone isn't offered or counted" with scenarios {
  scenarios.run(main.main, autostart: false, () => {
    quit(start_tight_batch_and_build(4))
    var tray = samples.tight()
    tray.barrels.retain(barrel => barrel.id != "B6")
    write_batch(tray)

    second = start()
    for words in ["4 built  2 of 3 lenses can be paired", "L5               2", "│B3 ", "│B4 "] {
      expect shows(second, words)
    }

    expect not shows(second, "B6")
  })
}

test "a drawer's count can be lowered to the number that were used, and no further" with scenarios {
  scenarios.run(main.main, autostart: false, () => {
    var tray = samples.of_lengths([6_000], [12_060], [(10, 3), (25, 2), (50, 1)])
    write_batch(tray)
    first = start()
    expect shows(first, "B1, spacers 25 + 2×10")
    build(first, 1, 1)
    quit(first)

    tray.spacers.counts[10] = 1
    write_batch(tray)
    before = record_and_sheets()
    refused = start()
    expect refused.wait_for_exit(1s) == 1 and record_and_sheets() == before
    expect samples.files_of(tray).all(((name, text)) => read_file("job/{name}") == text)
    expect refused.terminal_output()
      .contains("decisions.json has a spacer of 10 µm, which the CSV files don't account for")

    tray.spacers.counts[10] = 2
    write_batch(tray)
    last = start()
    expect shows(last, "1 built") and shows(last, "0 of 10 µm") and not shows(last, notice)
  })
}

// Types the keys, and expects all these words on the screen.
fn press(run: HostProcess, keys: Str, words: [Text]) {
  run.type_text(keys)
  for phrase in words { expect shows(run, phrase) }
}

fn start_small_batch_and_build(sets: Int) -> HostProcess {
  write_batch(samples.small())
  run = start()
  expect shows(run, "Barrels for L1")
  build(run, 1, sets)
  run
}

// The text of each sheet in the folder, by the end of its name, such as "0002-void".
fn sheets() -> Map<Text, Text> {
  var found = Map<Text, Text>()
  for number in 1..=9 {
    for name in ["000{number}", "000{number}-void"] {
      found[name] = read_file("job/sheets/assembly-{name}.txt") else continue
    }
  }

  found
}

fn accept_l1_with_b1(run: HostProcess) {
  press(run, right + down + "a", ["Put L1 in B1?"])
  press(run, "y", ["BUILD SHEET 0001", "2 spacers of 10 µm"])
}

test "a slip is taken back, and its number isn't given again" with scenarios {
  scenarios.run(main.main, autostart: false, () => {
    run = start_small_batch_and_build(0)
    accept_l1_with_b1(run)
    before = (read_file("job/decisions.json"), sheets())
    press(run, "t", ["Take assembly 0001 apart?"])
    press(run, "n", ["BUILD SHEET 0001"])
    expect (read_file("job/decisions.json"), sheets()) == before

    press(run, "t", ["built goes from 1 to 0.", "paired goes from 1 to 3."])
    expect not shows(run, "Warning") and not shows(run, "run short")
    press(run, "y", ["VOID: BUILD SHEET 0001", "0 built  3 of 3 lenses can be paired"])
    press(run, "\r", [
      "3 of 10 µm, 2 of 25 µm, 1 of 50 µm",
      "Barrels for L1",
      "│L1               2 ││B2 ",
    ])
    press(run, "a", ["BUILD SHEET 0002", "Barrel B2", "1 built"])
    expect sheets().keys() == ["0001-void", "0002"]
  })
}

test "an old set whose lens has chipped is taken apart, past a warning" with scenarios {
  scenarios.run(main.main, autostart: false, () => {
    run = start_small_batch_and_build(3)
    before = sheets()
    press(run, "sg0001\r", ["BUILD SHEET 0001"])
    press(run, "t" + down + down + " ", [
      "built goes from 3 to 2.",
      "paired stays at 0.",
      "Warning",
    ])
    press(run, "y", ["2 built  0 of 0 lenses", "2 of 25 µm", "Damaged: lens L1"])
    press(run, "ty", ["VOID: BUILD SHEET 0001"])
    after = sheets()
    expect after.keys() == ["0001-void", "0002", "0003"]
    expect after["0001-void"].contains("Damaged: lens L1")
    expect after["0002"] == before["0002"] and after["0003"] == before["0003"]
    press(run, "g4\r", ["There's no sheet 4."])
    press(run, "g0\r", ["There's no sheet 0."])
  })
}

test "a set whose spacer is damaged is built again with others" with scenarios {
  scenarios.run(main.main, autostart: false, () => {
    run = start_small_batch_and_build(3)
    press(run, "sg2\rt" + down + " ", [
      "damaged  a spacer of 50 µm",
      "from 3 to 2.",
      "from 0 to 1.",
    ])
    expect not shows(run, "Warning") and not shows(run, "run short")
    press(run, "y\r", ["Barrels for L2", "B1, spacers 25 + 3×10"])
    press(run, "a", ["BUILD SHEET 0004", "Length     18,105 µm", "3 built"])
  })
}

test "damaged parts are restored after a kill, and the void sheet stays as it was" with scenarios {
  scenarios.run(main.main, autostart: false, () => {
    first = start_small_batch_and_build(0)
    accept_l1_with_b1(first)
    press(first, "t" + down + down + " y\r", ["0 built", "2 of 10 µm"])
    before = sheets()
    press(first, down + "x" + down + "\r", ["Take barrel B1 out of use?"])
    press(first, "y", ["2 of 3 lenses can be paired"])
    cut_power(first)

    second = start()
    press(second, "r\r", ["Put barrel B1 back in use?", "built stays at 0.", "from 2 to 3."])
    press(second, "y", ["3 of 3 lenses"])
    press(second, "r\r", ["Put a spacer of 10 µm back in use?"])
    press(second, "y", ["3 of 10 µm"])
    press(second, "r", ["There's nothing to restore."])
    expect sheets() == before and before.keys() == ["0001-void"]
  })
}

test "a lens comes back as it's measured now, and then its row can go" with scenarios {
  scenarios.run(main.main, autostart: false, () => {
    quit(start_small_batch_and_build(1))
    var tray = samples.small()
    tray.lenses[0].thickness = 6_015
    write_batch(tray)

    second = start()
    expect shows(second, "thickness was 6,000 µm, now 6,015 µm")
    press(second, "\rsty", ["VOID: BUILD SHEET 0001", "thickness 6,000 µm"])
    press(second, "\r", ["Barrels for L1", "thickness 6,015 µm", "B2, spacers 10 "])
    quit(second)

    tray.lenses.remove(0)
    write_batch(tray)
    expect shows(start(), "0 built  2 of 2 lenses can be paired")
    expect sheets()["0001-void"].contains("thickness 6,000 µm")
  })
}

type PutBack = sheets_in_place | sheets_beside | no_sheets | record

test "a start mends old or missing sheets, but refuses an old record" with scenarios {
  scenarios.run(main.main, autostart: false, () => {
    first = start_small_batch_and_build(3)
    (old_record, old_sheets) = (read_file("job/decisions.json") else panic("it's saved"), sheets())
    press(first, "sg2\rty\r", ["2 built"])
    quit(first)
    good = sheets()
    expect good.keys() == ["0001", "0002-void", "0003"]

    put_back = each(PutBack.all)
    if put_back is :sheets_in_place | :no_sheets {
      for name, _ in good { remove_file("job/sheets/assembly-{name}.txt") }
    }

    if put_back is :sheets_in_place | :sheets_beside {
      for name, text in old_sheets { write_file("job/sheets/assembly-{name}.txt", text) }
    }

    if put_back is :record { write_file("job/decisions.json", old_record) }
    second = start()
    if put_back is :record {
      expect shows(second, "assembly-0002-void.txt") and second.wait_for_exit(1s) == 1
      expect read_file("job/decisions.json") == old_record
    } else {
      expect shows(second, "2 built")
    }

    expect sheets() == good
  })
}

// What the program wrote for the tight batch's first four offers, before sets could be taken apart.
const older_record: List<Text> = [
  `{"decisions":[`,
  `{"built":{"kit":{"lens":{"id":"L1","diameter":25400,"thickness":5990},"barrel":{"id":"B2","bore":25415,"seat":12095},"spacers":[20]},"limits":{"clearance":{"min":10,"max":20},"length":{"min":18100,"max":18110}},"accepted_at":"2027-01-07T15:03:45.348971Z"}},`,
  `{"built":{"kit":{"lens":{"id":"L2","diameter":25400,"thickness":6000},"barrel":{"id":"B1","bore":25415,"seat":12100},"spacers":[]},"limits":{"clearance":{"min":10,"max":20},"length":{"min":18100,"max":18110}},"accepted_at":"2027-01-07T15:03:45.354387Z"}},`,
  `{"built":{"kit":{"lens":{"id":"L3","diameter":25400,"thickness":5980},"barrel":{"id":"B7","bore":25415,"seat":12095},"spacers":[30]},"limits":{"clearance":{"min":10,"max":20},"length":{"min":18100,"max":18110}},"accepted_at":"2027-01-07T15:03:45.358311Z"}},`,
  `{"built":{"kit":{"lens":{"id":"L4","diameter":25400,"thickness":5990},"barrel":{"id":"B5","bore":25415,"seat":12085},"spacers":[30]},"limits":{"clearance":{"min":10,"max":20},"length":{"min":18100,"max":18110}},"accepted_at":"2027-01-07T15:03:45.362171Z"}}`,
  `],"plan":[`,
  `{"lens":{"id":"L5","diameter":25400,"thickness":5985},"barrel":{"id":"B6","bore":25415,"seat":12075},"spacers":[30,10]},`,
  `{"lens":{"id":"L6","diameter":25400,"thickness":5985},"barrel":{"id":"B3","bore":25415,"seat":12065},"spacers":[30,10,10]},`,
  `{"lens":{"id":"L7","diameter":25400,"thickness":6000},"barrel":{"id":"B4","bore":25415,"seat":12050},"spacers":[20,20,10]}`,
  `]}`,
]

test "a set from an older folder is taken apart, and all seven can still be built" with scenarios {
  scenarios.run(main.main, autostart: false, () => {
    write_batch(samples.tight())
    write_file("job/decisions.json", older_record.join(""))
    for number in 1..=4 {
      write_file("job/sheets/assembly-000{number}.txt", "BUILD SHEET")
    }

    first = start()
    press(first, "sg1\rt", ["built goes from 4 to 3.", "paired goes from 3 to 4."])
    expect not shows(first, "Warning") and not shows(first, "run short")
    press(first, "y\r", ["3 built  4 of 4 lenses can be paired"])
    quit(first)

    second = start()
    build(second, 5, 8)
    expect shows(second, "7 built") and sheets().has("0008")
  })
}

fn valid_sheets_with(words: Str) -> Int {
  sheets().count((_, text) => not text.starts_with("VOID") and text.contains(words))
}

test "whatever fails as a set is taken apart and built again, no part is on two sheets"
    with scenarios {
  scenarios.run(main.main, autostart: false, () => {
    first = start_small_batch_and_build(1)
    press(first, "st" + down + " ", ["damaged  a spacer of 25 µm"])
    (was_taken_apart, was_built) = simulate(() => {
      first.type_text("y")
      if not shows(first, "0 built") { return (false, false) }
      expect shows(first, "VOID: BUILD SHEET 0001") != shows(first, "won't be voided")
        or first.exit_code() is not none
      first.type_text("\ra")
      (true, shows(first, "1 built"))
    })

    expect valid_sheets_with("Lens L1") <= 1 and valid_sheets_with("Barrel B2") <= 1
    cut_power(first)
    expect valid_sheets_with("Lens L1") <= 1 and valid_sheets_with("Barrel B2") <= 1

    // The spacer is out just if the set was taken apart, since those are one decision.
    second = start()
    expect shows(second, " built")
    names = sheets().keys()
    if names == ["0001"] {
      expect not was_taken_apart
      press(second, "r", ["1 built  2 of 2", "1 of 25 µm", "There's nothing to restore."])
    } else if names == ["0001-void"] {
      expect not was_built
      press(second, "r", ["0 built  3 of 3", "1 of 25 µm", "a spacer of 25 µm"])
    } else {
      expect names == ["0001-void", "0002"] and valid_sheets_with("Lens L1") == 1
      press(second, "r", ["1 built  2 of 2", "0 of 25 µm", "a spacer of 25 µm"])
    }
  })
}

test "whatever fails as a start voids a sheet, no part is on two, and the next one finishes"
    with scenarios {
  scenarios.run(main.main, autostart: false, () => {
    first = start_small_batch_and_build(1)
    stale = sheets()["0001"]
    press(first, "sty\ra\r", ["1 built", "Barrels for L2"])
    quit(first)
    good = sheets()
    for name, _ in good { remove_file("job/sheets/assembly-{name}.txt") }
    write_file("job/sheets/assembly-0001.txt", stale)

    cut_power(simulate(() => {
      run = start()
      _ = shows(run, "1 built")
      run
    }))

    expect valid_sheets_with("Lens L1") <= 1
    expect shows(start(), "1 built") and sheets() == good
  })
}

test "whatever fails as a spacer is restored, it comes back once at most" with scenarios {
  scenarios.run(main.main, autostart: false, () => {
    first = start_small_batch_and_build(1)
    press(first, "st" + down + " y\rr\r", ["Put a spacer of 25 µm back in use?"])
    was_confirmed = simulate(() => {
      first.type_text("y")
      shows(first, "2 of 25 µm")
    })

    cut_power(first)
    second = start()
    is_back = shows(second, "2 of 25 µm")
    expect is_back or not was_confirmed
    press(
      second,
      "r",
      if is_back { ["nothing to restore"] } else { ["1 of 25 µm", "a spacer of 25"] },
    )
  })
}

// Starts on the stepped batch. With a cell, max_spacers is the first column of its limits.
fn start_stepped_batch(cell: Str?) -> HostProcess {
  write_batch(samples.stepped())
  if cell is some(limit) {
    write_file(
      "job/limits.csv",
      "max_spacers,min_clearance_um,max_clearance_um,min_length_um,max_length_um\n{limit},10,20,18100,18108\n",
    )
  }

  run = start()
  expect shows(run, "Queue")
  run
}

// Each row of offers on the screen, such as "B3 25 + 10 0 no loss".
fn offer_rows(run: HostProcess) -> List<Text> {
  screen = screen_of(run)
  rows = screen.lines().filter_map(line => line.cut_text("││").1)
  rows[1..]
    .map(row => row.replace("│", " ").words().list().join(" "))
    .filter(row => not row.is_empty())
}

// The stepped batch has one lens, so each of its rows ends in the same way.
fn offers(run: HostProcess) -> List<Text> {
  offer_rows(run).map(row => Text(row.strip_suffix(" 0 no loss") else panic("it has no warning")))
}

const stepped_offers: List<Text> = ["B1 none", "B2 25", "B3 25 + 10", "B4 25 + 2×10"]

test "with no column or a blank cell, every barrel is offered, and no line is added"
    with scenarios {
  scenarios.run(main.main, autostart: false, () => {
    run = start_stepped_batch(each(none, ""))
    expect offers(run) == stepped_offers and not shows(run, "Spacers    ")
    press(run, "a", ["BUILD SHEET 0001"])
    expect not sheets()["0001"].contains("Spacers    ")
    expect read_file("job/decisions.json") is some(record) and not record.contains("max_spacers")
  })
}

test "a set may have exactly as many spacers as the limit" with scenarios {
  scenarios.run(main.main, autostart: false, () => {
    limit = each("3", "99")
    run = start_stepped_batch(limit)
    expect offers(run) == stepped_offers
    press(run, right + down.repeat(3), ["B4, spacers", "Spacers    3 (limit {limit})"])
  })
}

const two_of_two = "Length     18,103 µm (limits 18,100 to 18,108)\nSpacers    2 (limit 2)\n"

test "a barrel that needs more isn't offered, and a sheet gives the limit, void or not"
    with scenarios {
  scenarios.run(main.main, autostart: false, () => {
    run = start_stepped_batch("2")
    expect offers(run) == stepped_offers[..3]
    press(run, right + down.repeat(2) + "a", ["BUILD SHEET 0001", "Spacers    2 (limit 2)"])
    expect sheets()["0001"].contains(two_of_two)
    press(run, "ty", ["VOID: BUILD SHEET 0001"])
    expect sheets()["0001-void"].contains(two_of_two)
  })
}

test "a limit of 0 allows no spacers at all" with scenarios {
  scenarios.run(main.main, autostart: false, () => {
    run = start_stepped_batch("0")
    expect offers(run) == ["B1 none"] and shows(run, "Spacers    0 (limit 0)")
  })
}

test "a column that doesn't mention spacers is ignored" with scenarios {
  scenarios.run(main.main, autostart: false, () => {
    write_batch(samples.stepped())
    write_file(
      "job/limits.csv",
      "min_clearance_um,max_clearance_um,min_length_um,max_length_um,max_spacers,drawing\n10,20,18100,18108,1,D-7\n",
    )
    run = start()
    expect shows(run, "Queue") and offers(run) == stepped_offers[..2]
  })
}

// B1 is selected, so the list of parts starts with L1, B1, a 10 and a 25.
fn report_both_25s(run: HostProcess) {
  for left in [1, 0] {
    press(run, "x" + down.repeat(3) + "\r", ["Take a spacer of 25 µm out of use?"])
    press(run, "y", ["{left} of 25 µm"])
  }
}

test "thinner spacers only stand in for damaged ones within the limit" with scenarios {
  scenarios.run(main.main, autostart: false, () => {
    if each(true, false) {
      run = start_stepped_batch("1")
      expect offers(run) == ["B1 none", "B2 25"]
      report_both_25s(run)
      expect offers(run) == ["B1 none"]
      press(run, "r\ry", ["1 of 25 µm"])
      expect offers(run) == ["B1 none", "B2 25"]
    } else {
      run = start_stepped_batch("2")
      report_both_25s(run)
      expect offers(run) == ["B1 none", "B2 2×10"]
    }
  })
}

test "a set keeps the limit that it was accepted under, and its parts come back under the new one"
    with scenarios {
  scenarios.run(main.main, autostart: false, () => {
    before: Str? = each(none, "3")
    first = start_stepped_batch(before)
    press(first, right + down.repeat(3) + "a", ["BUILD SHEET 0001", "Barrel B4"])
    press(first, "\r", ["1 built"])
    quit(first)
    sheet = sheets()["0001"]
    remove_file("job/sheets/assembly-0001.txt")

    after: Str? = each(none, "1")
    second = start_stepped_batch(after)
    expect sheets()["0001"] == sheet
    press(second, "sty\r", ["Barrels for L1"])
    void = sheets()["0001-void"]
    expect void.cut_text("Spacers    ").1 == before.map(_ => "3 (limit 3)\n"[..])
    expect offers(second) == stepped_offers[..if after is none { 4 } else { 2 }]
  })
}

const notice = "Changed measurements"

fn record_and_sheets() -> (Text?, Map<Text, Text>) { (read_file("job/decisions.json"), sheets()) }

// Builds L1 in B1 from the stepped batch, and quits.
fn build_one_stepped_set() {
  run = start_stepped_batch(none)
  press(run, "a", ["BUILD SHEET 0001", "Barrel B1"])
  press(run, "\r", ["1 built"])
  quit(run)
}

test "each start tells of a used part whose row has changed, until its set is taken apart"
    with scenarios {
  scenarios.run(main.main, autostart: false, () => {
    build_one_stepped_set()
    var tray = samples.stepped()
    tray.lenses[0].thickness = 6_050
    tray.barrels[0].bore = 25_416
    write_batch(tray)
    before = record_and_sheets()
    for (closing, is_last) in [("\r", false), (escape, true)] {
      run = start()
      press(run, "", [
        notice,
        "Sheet 0001, lens L1: thickness was 6,000 µm, now 6,050 µm",
        "Sheet 0001, barrel B1: bore was 25,415 µm, now 25,416 µm",
        "still count as used",
      ])
      press(run, closing, ["There are no lenses left.", "1 built"])
      expect not shows(run, notice) and record_and_sheets() == before
      if is_last { press(run, "sty\r", ["0 built"]) }
      quit(run)
    }

    last = start()
    expect shows(last, "0 built") and not shows(last, notice)
  })
}

test "there's no notice if only an unused part or the limits have changed" with scenarios {
  scenarios.run(main.main, autostart: false, () => {
    build_one_stepped_set()
    var tray = samples.stepped()
    if each(true, false) { tray.barrels[1].seat += 1 } else { tray.limits.length.min += 5 }
    write_batch(tray)
    run = start()
    expect shows(run, "1 built") and not shows(run, notice)
  })
}
