// Starting again, with the same files or with changed ones.
import server/scenarios { read_file }
import /src/keyboard { escape }
import /src/main
import /src/samples { write_batch }
import ./machine {
  build, cut_power, notice, press, quit, record_and_sheets, shows, start, start_and_build,
}

// Builds L1 in B1 from the stepped batch, and quits.
fn build_one_stepped_set() {
  run = start_and_build(samples.stepped(), 0)
  press(run, "a", ["BUILD SHEET 0001", "Barrel B1"])
  press(run, "\r", ["1 built"])
  quit(run)
}

test "of two runs that start together on one batch, only one gets the parts" with scenarios {
  scenarios.run(main.main, autostart: false, () => {
    write_batch()
    runs = [start(), start()]
    opened = runs.filter(run => shows(run, "Barrels for L1"))
    [refused] = runs.filter(run => run.exit_code() == 1) else panic("one has to be refused")
    expect opened.size == 1 and shows(refused, "this batch is open in another window")

    opened[0].type_text("a")
    expect shows(opened[0], "BUILD SHEET 0001")
    opened[0].signal(:kill)
    _ = opened[0].wait_for_exit(1s)
    expect shows(start(), "1 built")
  })
}

test "quitting doesn't cost the tight batch an assembly" with scenarios {
  scenarios.run(main.main, autostart: false, () => {
    first = start_and_build(samples.tight(), 4)
    defers = each(false, true)
    if defers { first.type_text("d") }
    quit(first)

    second = start()
    expect shows(second, if defers { "Barrels for L6" } else { "Barrels for L5" })
    build(second, 5, 7)
    expect shows(second, "7 built")
  })
}

test "a kill and a power cut after every set cost the tight batch no assembly" with scenarios {
  scenarios.run(main.main, autostart: false, () => {
    write_batch(samples.tight())
    for number in 1..=7 {
      run = start()
      build(run, number, number)
      cut_power(run)
    }

    expect shows(start(), "7 built")
  })
}

test "a planned barrel whose row has gone isn't offered or counted" with scenarios {
  scenarios.run(main.main, autostart: false, () => {
    quit(start_and_build(samples.tight(), 4))
    var tray = samples.tight()
    tray.barrels.retain(barrel => barrel.id != "B6")
    write_batch(tray)

    second = start()
    for words in ["4 built  2 of 3 lenses can be paired", "L5               2", "│B3 ", "│B4 "] {
      expect shows(second, words)
    }

    expect not shows(second, "B6")
  })
}

test "a drawer's count can be lowered to the number that were used, and no further" with scenarios {
  scenarios.run(main.main, autostart: false, () => {
    var tray = samples.of_lengths([6_000], [12_060], [(10, 3), (25, 2), (50, 1)])
    write_batch(tray)
    first = start()
    expect shows(first, "B1, spacers 25 + 2×10")
    build(first, 1, 1)
    quit(first)

    tray.spacers.counts[10] = 1
    write_batch(tray)
    before = record_and_sheets()
    refused = start()
    expect refused.wait_for_exit(1s) == 1 and record_and_sheets() == before
    expect samples.files_of(tray).all(((name, text)) => read_file("job/{name}") == text)
    expect refused.terminal_output()
      .contains("decisions.json has a spacer of 10 µm, which the CSV files don't account for")

    tray.spacers.counts[10] = 2
    write_batch(tray)
    last = start()
    expect shows(last, "1 built") and shows(last, "0 of 10 µm") and not shows(last, notice)
  })
}

test "each start tells of a used part whose row has changed, until its set is taken apart"
    with scenarios {
  scenarios.run(main.main, autostart: false, () => {
    build_one_stepped_set()
    var tray = samples.stepped()
    tray.lenses[0].thickness = 6_050
    tray.barrels[0].bore = 25_416
    write_batch(tray)
    before = record_and_sheets()
    for (closing, is_last) in [("\r", false), (escape, true)] {
      run = start()
      press(run, "", [
        notice,
        "Sheet 0001, lens L1: thickness was 6,000 µm, now 6,050 µm",
        "Sheet 0001, barrel B1: bore was 25,415 µm, now 25,416 µm",
        "still count as used",
      ])
      press(run, closing, ["There are no lenses left.", "1 built"])
      expect not shows(run, notice) and record_and_sheets() == before
      if is_last { press(run, "sty\r", ["0 built"]) }
      quit(run)
    }

    last = start()
    expect shows(last, "0 built") and not shows(last, notice)
  })
}

test "there's no notice if only an unused part or the limits have changed" with scenarios {
  scenarios.run(main.main, autostart: false, () => {
    build_one_stepped_set()
    var tray = samples.stepped()
    if each(true, false) { tray.barrels[1].seat += 1 } else { tray.limits.length.min += 5 }
    write_batch(tray)
    run = start()
    expect shows(run, "1 built") and not shows(run, notice)
  })
}
