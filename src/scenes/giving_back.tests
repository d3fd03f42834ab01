// Taking sets apart, and restoring damaged parts.
import server/scenarios { HostProcess, read_file, remove_file, write_file }
import /src/keyboard { down, right }
import /src/main
import /src/samples { write_batch }
import ./machine { build, cut_power, press, quit, sheets, shows, start, start_and_build }

fn accept_l1_with_b1(run: HostProcess) {
  press(run, right + down + "a", ["Put L1 in B1?"])
  press(run, "y", ["BUILD SHEET 0001", "2 spacers of 10 µm"])
}

type PutBack = sheets_in_place | sheets_beside | no_sheets | record

// What the program wrote for the tight batch's first four offers, before sets could be taken apart.
const older_record: List<Text> = [
  `{"decisions":[`,
  `{"built":{"kit":{"lens":{"id":"L1","diameter":25400,"thickness":5990},"barrel":{"id":"B2","bore":25415,"seat":12095},"spacers":[20]},"limits":{"clearance":{"min":10,"max":20},"length":{"min":18100,"max":18110}},"accepted_at":"2027-01-07T15:03:45.348971Z"}},`,
  `{"built":{"kit":{"lens":{"id":"L2","diameter":25400,"thickness":6000},"barrel":{"id":"B1","bore":25415,"seat":12100},"spacers":[]},"limits":{"clearance":{"min":10,"max":20},"length":{"min":18100,"max":18110}},"accepted_at":"2027-01-07T15:03:45.354387Z"}},`,
  `{"built":{"kit":{"lens":{"id":"L3","diameter":25400,"thickness":5980},"barrel":{"id":"B7","bore":25415,"seat":12095},"spacers":[30]},"limits":{"clearance":{"min":10,"max":20},"length":{"min":18100,"max":18110}},"accepted_at":"2027-01-07T15:03:45.358311Z"}},`,
  `{"built":{"kit":{"lens":{"id":"L4","diameter":25400,"thickness":5990},"barrel":{"id":"B5","bore":25415,"seat":12085},"spacers":[30]},"limits":{"clearance":{"min":10,"max":20},"length":{"min":18100,"max":18110}},"accepted_at":"2027-01-07T15:03:45.362171Z"}}`,
  `],"plan":[`,
  `{"lens":{"id":"L5","diameter":25400,"thickness":5985},"barrel":{"id":"B6","bore":25415,"seat":12075},"spacers":[30,10]},`,
  `{"lens":{"id":"L6","diameter":25400,"thickness":5985},"barrel":{"id":"B3","bore":25415,"seat":12065},"spacers":[30,10,10]},`,
  `{"lens":{"id":"L7","diameter":25400,"thickness":6000},"barrel":{"id":"B4","bore":25415,"seat":12050},"spacers":[20,20,10]}`,
  `]}`,
]

test "a slip is taken back, and its number isn't given again" with scenarios {
  scenarios.run(main.main, autostart: false, () => {
    run = start_and_build(samples.small(), 0)
    accept_l1_with_b1(run)
    before = (read_file("job/decisions.json"), sheets())
    press(run, "t", ["Take assembly 0001 apart?"])
    press(run, "n", ["BUILD SHEET 0001"])
    expect (read_file("job/decisions.json"), sheets()) == before

    press(run, "t", ["built goes from 1 to 0.", "paired goes from 1 to 3."])
    expect not shows(run, "Warning") and not shows(run, "run short")
    press(run, "y", ["VOID: BUILD SHEET 0001", "0 built  3 of 3 lenses can be paired"])
    press(run, "\r", [
      "3 of 10 µm, 2 of 25 µm, 1 of 50 µm",
      "Barrels for L1",
      "│L1               2 ││B2 ",
    ])
    press(run, "a", ["BUILD SHEET 0002", "Barrel B2", "1 built"])
    expect sheets().keys() == ["0001-void", "0002"]
  })
}

test "an old set whose lens has chipped is taken apart, past a warning" with scenarios {
  scenarios.run(main.main, autostart: false, () => {
    run = start_and_build(samples.small(), 3)
    before = sheets()
    press(run, "sg0001\r", ["BUILD SHEET 0001"])
    press(run, "t" + down + down + " ", [
      "built goes from 3 to 2.",
      "paired stays at 0.",
      "Warning",
    ])
    press(run, "y", ["2 built  0 of 0 lenses", "2 of 25 µm", "Damaged: lens L1"])
    press(run, "ty", ["VOID: BUILD SHEET 0001"])
    after = sheets()
    expect after.keys() == ["0001-void", "0002", "0003"]
    expect after["0001-void"].contains("Damaged: lens L1")
    expect after["0002"] == before["0002"] and after["0003"] == before["0003"]
    press(run, "g4\r", ["There's no sheet 4."])
    press(run, "g0\r", ["There's no sheet 0."])
  })
}

test "a set whose spacer is damaged is built again with others" with scenarios {
  scenarios.run(main.main, autostart: false, () => {
    run = start_and_build(samples.small(), 3)
    press(run, "sg2\rt" + down + " ", [
      "damaged  a spacer of 50 µm",
      "from 3 to 2.",
      "from 0 to 1.",
    ])
    expect not shows(run, "Warning") and not shows(run, "run short")
    press(run, "y\r", ["Barrels for L2", "B1, spacers 25 + 3×10"])
    press(run, "a", ["BUILD SHEET 0004", "Length     18,105 µm", "3 built"])
  })
}

test "damaged parts are restored after a kill, and the void sheet stays as it was" with scenarios {
  scenarios.run(main.main, autostart: false, () => {
    first = start_and_build(samples.small(), 0)
    accept_l1_with_b1(first)
    press(first, "t" + down + down + " y\r", ["0 built", "2 of 10 µm"])
    before = sheets()
    press(first, down + "x" + down + "\r", ["Take barrel B1 out of use?"])
    press(first, "y", ["2 of 3 lenses can be paired"])
    cut_power(first)

    second = start()
    press(second, "r\r", ["Put barrel B1 back in use?", "built stays at 0.", "from 2 to 3."])
    press(second, "y", ["3 of 3 lenses"])
    press(second, "r\r", ["Put a spacer of 10 µm back in use?"])
    press(second, "y", ["3 of 10 µm"])
    press(second, "r", ["There's nothing to restore."])
    expect sheets() == before and before.keys() == ["0001-void"]
  })
}

test "a lens comes back as it's measured now, and then its row can go" with scenarios {
  scenarios.run(main.main, autostart: false, () => {
    quit(start_and_build(samples.small(), 1))
    var tray = samples.small()
    tray.lenses[0].thickness = 6_015
    write_batch(tray)

    second = start()
    expect shows(second, "thickness was 6,000 µm, now 6,015 µm")
    press(second, "\rsty", ["VOID: BUILD SHEET 0001", "thickness 6,000 µm"])
    press(second, "\r", ["Barrels for L1", "thickness 6,015 µm", "B2, spacers 10 "])
    quit(second)

    tray.lenses.remove(0)
    write_batch(tray)
    expect shows(start(), "0 built  2 of 2 lenses can be paired")
    expect sheets()["0001-void"].contains("thickness 6,000 µm")
  })
}

test "a start mends old or missing sheets, but refuses an old record" with scenarios {
  scenarios.run(main.main, autostart: false, () => {
    first = start_and_build(samples.small(), 3)
    (old_record, old_sheets) = (read_file("job/decisions.json") else panic("it's saved"), sheets())
    press(first, "sg2\rty\r", ["2 built"])
    quit(first)
    good = sheets()
    expect good.keys() == ["0001", "0002-void", "0003"]

    put_back = each(PutBack.all)
    if put_back is :sheets_in_place | :no_sheets {
      for name, _ in good { remove_file("job/sheets/assembly-{name}.txt") }
    }

    if put_back is :sheets_in_place | :sheets_beside {
      for name, text in old_sheets { write_file("job/sheets/assembly-{name}.txt", text) }
    }

    if put_back is :record { write_file("job/decisions.json", old_record) }
    second = start()
    if put_back is :record {
      expect shows(second, "assembly-0002-void.txt") and second.wait_for_exit(1s) == 1
      expect read_file("job/decisions.json") == old_record
    } else {
      expect shows(second, "2 built")
    }

    expect sheets() == good
  })
}

test "a set from an older folder is taken apart, and all seven can still be built" with scenarios {
  scenarios.run(main.main, autostart: false, () => {
    write_batch(samples.tight())
    write_file("job/decisions.json", older_record.join(""))
    for number in 1..=4 {
      write_file("job/sheets/assembly-000{number}.txt", "BUILD SHEET")
    }

    first = start()
    press(first, "sg1\rt", ["built goes from 4 to 3.", "paired goes from 3 to 4."])
    expect not shows(first, "Warning") and not shows(first, "run short")
    press(first, "y\r", ["3 built  4 of 4 lenses can be paired"])
    quit(first)

    second = start()
    build(second, 5, 8)
    expect shows(second, "7 built") and sheets().has("0008")
  })
}
