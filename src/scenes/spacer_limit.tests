// The limit on spacers, from limits.csv to the offers and the sheets.
import server/scenarios { HostProcess, read_file, remove_file, write_file }
import /src/keyboard { down, right }
import /src/main
import /src/samples { write_batch }
import ./machine { offer_rows, press, quit, sheets, shows, start }

const stepped_offers: List<Text> = ["B1 none", "B2 25", "B3 25 + 10", "B4 25 + 2×10"]

const two_of_two = "Length     18,103 µm (limits 18,100 to 18,108)\nSpacers    2 (limit 2)\n"

// Starts on the stepped batch. With a cell, max_spacers is the first column of its limits.
fn start_stepped_batch(cell: Str?) -> HostProcess {
  write_batch(samples.stepped())
  if cell is some(limit) {
    write_file(
      "job/limits.csv",
      "max_spacers,min_clearance_um,max_clearance_um,min_length_um,max_length_um\n{limit},10,20,18100,18108\n",
    )
  }

  run = start()
  expect shows(run, "Queue")
  run
}

// The stepped batch has one lens, so each of its rows ends in the same way.
fn offers(run: HostProcess) -> List<Text> {
  offer_rows(run).map(row => Text(row.strip_suffix(" 0 no loss") else panic("it has no warning")))
}

// B1 is selected, so the list of parts starts with L1, B1, a 10 and a 25.
fn report_both_25s(run: HostProcess) {
  for left in [1, 0] {
    press(run, "x" + down.repeat(3) + "\r", ["Take a spacer of 25 µm out of use?"])
    press(run, "y", ["{left} of 25 µm"])
  }
}

test "with max_spacers missing or blank, every barrel is offered, and no line gives a limit"
    with scenarios {
  scenarios.run(main.main, autostart: false, () => {
    run = start_stepped_batch(each(none, ""))
    expect offers(run) == stepped_offers and not shows(run, "Spacers    ")
    press(run, "a", ["BUILD SHEET 0001"])
    expect not sheets()["0001"].contains("Spacers    ")
    expect read_file("job/decisions.json") is some(record) and not record.contains("max_spacers")
  })
}

test "a set may have exactly as many spacers as the limit" with scenarios {
  scenarios.run(main.main, autostart: false, () => {
    limit = each("3", "99")
    run = start_stepped_batch(limit)
    expect offers(run) == stepped_offers
    press(run, right + down.repeat(3), ["B4, spacers", "Spacers    3 (limit {limit})"])
  })
}

test "a barrel that needs too many spacers isn't offered, and a sheet gives the limit, void or not"
    with scenarios {
  scenarios.run(main.main, autostart: false, () => {
    run = start_stepped_batch("2")
    expect offers(run) == stepped_offers[..3]
    press(run, right + down.repeat(2) + "a", ["BUILD SHEET 0001", "Spacers    2 (limit 2)"])
    expect sheets()["0001"].contains(two_of_two)
    press(run, "ty", ["VOID: BUILD SHEET 0001"])
    expect sheets()["0001-void"].contains(two_of_two)
  })
}

test "a limit of 0 allows no spacers at all" with scenarios {
  scenarios.run(main.main, autostart: false, () => {
    run = start_stepped_batch("0")
    expect offers(run) == ["B1 none"] and shows(run, "Spacers    0 (limit 0)")
  })
}

test "a column of limits.csv that doesn't mention spacers is ignored" with scenarios {
  scenarios.run(main.main, autostart: false, () => {
    write_batch(samples.stepped())
    write_file(
      "job/limits.csv",
      "min_clearance_um,max_clearance_um,min_length_um,max_length_um,max_spacers,drawing\n10,20,18100,18108,1,D-7\n",
    )
    run = start()
    expect shows(run, "Queue") and offers(run) == stepped_offers[..2]
  })
}

test "thinner spacers only stand in for damaged ones within the limit" with scenarios {
  scenarios.run(main.main, autostart: false, () => {
    if each(true, false) {
      run = start_stepped_batch("1")
      expect offers(run) == ["B1 none", "B2 25"]
      report_both_25s(run)
      expect offers(run) == ["B1 none"]
      press(run, "r\ry", ["1 of 25 µm"])
      expect offers(run) == ["B1 none", "B2 25"]
    } else {
      run = start_stepped_batch("2")
      report_both_25s(run)
      expect offers(run) == ["B1 none", "B2 2×10"]
    }
  })
}

test "a set keeps the limit that it was accepted under, and its parts come back under the new one"
    with scenarios {
  scenarios.run(main.main, autostart: false, () => {
    before: Str? = each(none, "3")
    first = start_stepped_batch(before)
    press(first, right + down.repeat(3) + "a", ["BUILD SHEET 0001", "Barrel B4"])
    press(first, "\r", ["1 built"])
    quit(first)
    sheet = sheets()["0001"]
    remove_file("job/sheets/assembly-0001.txt")

    after: Str? = each(none, "1")
    second = start_stepped_batch(after)
    expect sheets()["0001"] == sheet
    press(second, "sty\r", ["Barrels for L1"])
    void = sheets()["0001-void"]
    expect void.cut_text("Spacers    ").1 == before.map(_ => "3 (limit 3)\n"[..])
    expect offers(second) == stepped_offers[..if after is none { 4 } else { 2 }]
  })
}
