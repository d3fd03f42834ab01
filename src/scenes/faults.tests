// A failing disk, a kill or a power cut at any point of a decision or a start.
import server/scenarios { read_file, remove_file, write_file }
import /src/keyboard { down }
import /src/main
import /src/samples { write_batch }
import ./machine { build, cut_power, press, quit, sheet_has, sheets, shows, start, start_and_build }

fn valid_sheets_with(words: Str) -> Int {
  sheets().count((_, text) => not text.starts_with("VOID") and text.contains(words))
}

test "whatever fails, a set that was confirmed is kept, and has a sheet" with scenarios {
  scenarios.run(main.main, autostart: false, () => {
    write_batch()
    first = start()
    expect shows(first, "Barrels for L1")
    was_confirmed = simulate(() => {
      first.type_text("a")
      shows(first, "BUILD SHEET 0001")
    })

    cut_power(first)
    second = start()
    expect shows(second, " built")
    is_built = shows(second, "1 built")
    expect is_built or not was_confirmed
    expect is_built
      == (read_file("job/sheets/assembly-0001.txt") is some(text) and text.contains("Lens L1"))
    expect shows(second, if is_built { "Barrels for L2" } else { "Barrels for L1" })
  })
}

test "whatever fails in later decisions, earlier ones stand, and no part comes back"
    with scenarios {
  scenarios.run(main.main, autostart: false, () => {
    write_batch()
    first = start()
    expect shows(first, "Barrels for L1")
    first.type_text("a\r")
    expect shows(first, "Barrels for L2")

    // She reports one of the two spacers of 10 µm, and builds L2 with the other.
    (was_reported, was_built) = simulate(() => {
      first.type_text("x" + down.repeat(3) + "\ry")
      if not shows(first, "1 of 10 µm") { return (false, false) }
      first.type_text("a")
      (true, shows(first, "BUILD SHEET 0002"))
    })

    cut_power(first)
    second = start()
    expect shows(second, " built") and sheet_has(1, "Lens L1")
    if shows(second, "2 built") {
      expect sheet_has(2, "Lens L2") and shows(second, "0 of 10 µm, 0 of 20 µm")
    } else {
      expect not was_built and not sheet_has(2, "")
      expect shows(second, "1 built  1 of 1 lens") and shows(second, "Barrels for L2")
      expect shows(second, "1 of 10 µm") or not was_reported
    }
  })
}

test "whatever fails as a set is saved, the rest of the tight batch can be built" with scenarios {
  scenarios.run(main.main, autostart: false, () => {
    first = start_and_build(samples.tight(), 3)
    (was_confirmed, was_told_of_no_room) = simulate(() => {
      first.type_text("a")
      (shows(first, "BUILD SHEET 0004"), shows(first, "no room to save the plan"))
    })

    cut_power(first)
    second = start()
    built = if shows(second, "4 built") { 4 } else { 3 }
    expect built == 4 or not was_confirmed

    // A full disk may leave the plan out. She's told so, unless the run died before it confirmed.
    has_plan = read_file("job/decisions.json") is some(record) and record.contains(`"plan"`)
    expect has_plan or (built == 4 and (was_told_of_no_room or not was_confirmed))
    if has_plan { build(second, built + 1, 7) }
  })
}

test "whatever fails as a set is taken apart and built again, no part is on two sheets"
    with scenarios {
  scenarios.run(main.main, autostart: false, () => {
    first = start_and_build(samples.small(), 1)
    press(first, "st" + down + " ", ["damaged  a spacer of 25 µm"])
    (was_taken_apart, was_built) = simulate(() => {
      first.type_text("y")
      if not shows(first, "0 built") { return (false, false) }
      expect shows(first, "VOID: BUILD SHEET 0001") != shows(first, "won't be voided")
        or first.exit_code() is not none
      first.type_text("\ra")
      (true, shows(first, "1 built"))
    })

    expect valid_sheets_with("Lens L1") <= 1 and valid_sheets_with("Barrel B2") <= 1
    cut_power(first)
    expect valid_sheets_with("Lens L1") <= 1 and valid_sheets_with("Barrel B2") <= 1

    // The spacer is out just if the set was taken apart, since those are one decision.
    second = start()
    expect shows(second, " built")
    names = sheets().keys()
    if names == ["0001"] {
      expect not was_taken_apart
      press(second, "r", ["1 built  2 of 2", "1 of 25 µm", "There's nothing to restore."])
    } else if names == ["0001-void"] {
      expect not was_built
      press(second, "r", ["0 built  3 of 3", "1 of 25 µm", "a spacer of 25 µm"])
    } else {
      expect names == ["0001-void", "0002"] and valid_sheets_with("Lens L1") == 1
      press(second, "r", ["1 built  2 of 2", "0 of 25 µm", "a spacer of 25 µm"])
    }
  })
}

test "whatever fails as a start voids a sheet, no part is on two, and the next one finishes"
    with scenarios {
  scenarios.run(main.main, autostart: false, () => {
    first = start_and_build(samples.small(), 1)
    stale = sheets()["0001"]
    press(first, "sty\ra\r", ["1 built", "Barrels for L2"])
    quit(first)
    good = sheets()
    for name, _ in good { remove_file("job/sheets/assembly-{name}.txt") }
    write_file("job/sheets/assembly-0001.txt", stale)

    cut_power(simulate(() => {
      run = start()
      _ = shows(run, "1 built")
      run
    }))

    expect valid_sheets_with("Lens L1") <= 1
    expect shows(start(), "1 built") and sheets() == good
  })
}

test "whatever fails as a spacer is restored, it comes back once at most" with scenarios {
  scenarios.run(main.main, autostart: false, () => {
    first = start_and_build(samples.small(), 1)
    press(first, "st" + down + " y\rr\r", ["Put a spacer of 25 µm back in use?"])
    was_confirmed = simulate(() => {
      first.type_text("y")
      shows(first, "2 of 25 µm")
    })

    cut_power(first)
    second = start()
    is_back = shows(second, "2 of 25 µm")
    expect is_back or not was_confirmed
    press(
      second,
      "r",
      if is_back { ["nothing to restore"] } else { ["1 of 25 µm", "a spacer of 25"] },
    )
  })
}
