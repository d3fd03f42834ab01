// From a batch's files to its offers and sheets.
import server/scenarios { write_file }
import /src/main
import /src/parts { Limits, Range }
import /src/samples { write_batch }
import ./machine { offer_rows, press, sheet_has, shows, start }

const example = embed "../../example/"

test "the example batch's first offers build eight of its nine lenses" with scenarios {
  scenarios.run(main.main, autostart: false, () => {
    for (name, contents) in example { write_file("job/{name}", contents) }
    run = start()
    expect shows(run, "8 of 9 lenses can be paired") and shows(run, "Barrels for L-101")
    expect offer_rows(run) == [
      "B-209 none 7 no loss",
      "B-203 25 7 no loss",
      "B-204 2×50 7 no loss",
      "B-205 25 + 2×10 7 no loss",
      "B-202 3×25 + 10 7 no loss",
      "B-201 50 + 10 6 ! loses 1 pair",
    ]

    press(run, "a", ["BUILD SHEET 0001", "No spacers", "Clearance  19 µm", "Length     18,103 µm"])
    for number in 2..=7 { press(run, "\ray", ["BUILD SHEET 000{number}"]) }
    press(run, "\r", ["Barrels for L-108", "No barrel fits this lens"])
    press(run, "day", ["BUILD SHEET 0008"])
    press(run, "\r", ["8 built  0 of 1 lens can be paired", "1 of 10 µm, 3 of 25 µm, 0 of 50 µm"])
  })
}

test "a set is built at the largest measurements, with no room in either limit" with scenarios {
  scenarios.run(main.main, autostart: false, () => {
    var tray = samples.of_lengths([1], [999_998, 999_998], [(1, 1)])
    tray.limits = Limits {
      clearance: Range { min: 0, max: 0 },
      length: Range { min: 1_000_000, max: 1_000_000 },
    }

    tray.lenses[0].diameter = 1_000_000
    tray.barrels[0].bore = 1_000_000
    tray.barrels[1].bore = 999_999
    write_batch(tray)
    run = start()
    expect shows(run, "Barrels for L1") and offer_rows(run) == ["B1 1 0 no loss"]
    press(run, "a", ["BUILD SHEET 0001"])
    expect sheet_has(1, "Clearance  0 µm") and sheet_has(1, "Length     1,000,000 µm")
  })
}

test "a set with no spacers is warned of if the other lenses can't all have theirs" with scenarios {
  scenarios.run(main.main, autostart: false, () => {
    var tray = samples.of_lengths([6_000, 6_000, 6_000], [12_100, 12_090, 12_090], [(10, 1)])
    for at in 0..3 {
      tray.lenses[at].diameter += 100 * at
      tray.barrels[at].bore += 100 * at
    }

    write_batch(tray)
    run = start()
    expect shows(run, "3 of 3 lenses can be paired")
    expect offer_rows(run) == ["B1 none 2 ! few spacers"]
    expect shows(run, "enough were found for 1 of the 2 other lenses")
  })
}
