// These tests run the real main on a simulated machine, which can crash or run it twice.
import extra/tui
import server/scenarios { HostProcess, becomes_true, read_file, start_command, write_file }
import ./main
import ./samples

fn write_batch(files: [(Text, Text)] = samples.files) {
  for (name, text) in files { write_file("job/{name}", text) }
}

fn start() -> HostProcess { start_command("job", has_terminal: true) }

fn shows(run: HostProcess, text: Str) -> Bool {
  becomes_true(2s, () => {
    var pane = tui.Pane.new(80, 24, 0)
    _ = pane.push(run.terminal_output().bytes)
    pane.frame(0).text().contains(text)
  })
}

fn cut_power(run: HostProcess) {
  run.signal(:kill)
  _ = run.wait_for_exit(1s)
  scenarios.power_loss()
}

test "of two runs that start together on one batch, only one gets the parts" with scenarios {
  scenarios.run(main.main, autostart: false, () => {
    write_batch()
    runs = [start(), start()]
    opened = runs.filter(run => shows(run, "Barrels for L1"))
    [refused] = runs.filter(run => run.exit_code() == 1) else panic("one has to be refused")
    expect opened.size == 1 and shows(refused, "this batch is open in another window")

    opened[0].type_text("a")
    expect shows(opened[0], "BUILD SHEET 0001")
    opened[0].signal(:kill)
    _ = opened[0].wait_for_exit(1s)
    expect shows(start(), "1 built")
  })
}

test "whatever fails, a set that was confirmed is kept, and has a sheet" with scenarios {
  scenarios.run(main.main, autostart: false, () => {
    write_batch()
    first = start()
    expect shows(first, "Barrels for L1")
    was_confirmed = simulate(() => {
      first.type_text("a")
      shows(first, "BUILD SHEET 0001")
    })

    cut_power(first)
    second = start()
    expect shows(second, " built")
    is_built = shows(second, "1 built")
    expect is_built or not was_confirmed
    expect is_built
      == (read_file("job/sheets/assembly-0001.txt") is some(text) and text.contains("Lens L1"))
    expect shows(second, if is_built { "Barrels for L2" } else { "Barrels for L1" })
  })
}

fn sheet_has(number: Int, words: Str) -> Bool {
  read_file("job/sheets/assembly-000{number}.txt") is some(text) and text.contains(words)
}

test "whatever fails later on, earlier decisions stand, and no part comes back" with scenarios {
  scenarios.run(main.main, autostart: false, () => {
    write_batch()
    first = start()
    expect shows(first, "Barrels for L1")
    first.type_text("a\r")
    expect shows(first, "Barrels for L2")

    // She reports one of the two spacers of 10 µm, and builds L2 with the other.
    (was_reported, was_built) = simulate(() => {
      first.type_text("x\x1b[B\x1b[B\x1b[B\ry")
      if not shows(first, "1 of 10 µm") { return (false, false) }
      first.type_text("a")
      (true, shows(first, "BUILD SHEET 0002"))
    })

    cut_power(first)
    second = start()
    expect shows(second, " built") and sheet_has(1, "Lens L1")
    if shows(second, "2 built") {
      expect sheet_has(2, "Lens L2") and shows(second, "0 of 10 µm, 0 of 20 µm")
    } else {
      expect not was_built and not sheet_has(2, "")
      expect shows(second, "1 built  1 of 1 lens") and shows(second, "Barrels for L2")
      expect shows(second, "1 of 10 µm") or not was_reported
    }
  })
}

// Takes the first offer for each of these sheets. A warning would keep its sheet from showing.
fn build(run: HostProcess, first: Int, last: Int) {
  for number in first..=last {
    expect shows(run, "No pair is lost.")
    run.type_text("a")
    expect shows(run, "BUILD SHEET 000{number}")
    run.type_text("\r")
  }
}

fn quit(run: HostProcess) {
  run.type_text("q")
  expect becomes_true(2s, () => run.exit_code() == 0)
}

fn start_tight_batch_and_build(sets: Int) -> HostProcess {
  write_batch(samples.files_of(samples.tight()))
  run = start()
  build(run, 1, sets)
  run
}

test "quitting doesn't cost the tight batch an assembly" with scenarios {
  scenarios.run(main.main, autostart: false, () => {
    first = start_tight_batch_and_build(4)
    defers = each(false, true)
    if defers { first.type_text("d") }
    quit(first)

    second = start()
    expect shows(second, if defers { "Barrels for L6" } else { "Barrels for L5" })
    build(second, 5, 7)
    expect shows(second, "7 built")
  })
}

test "nor does a kill and a power cut after every set" with scenarios {
  scenarios.run(main.main, autostart: false, () => {
    write_batch(samples.files_of(samples.tight()))
    for number in 1..=7 {
      run = start()
      build(run, number, number)
      cut_power(run)
    }

    expect shows(start(), "7 built")
  })
}

test "whatever fails as a set is saved, the rest of the tight batch can be built" with scenarios {
  scenarios.run(main.main, autostart: false, () => {
    first = start_tight_batch_and_build(3)
    (was_confirmed, was_told_of_no_room) = simulate(() => {
      first.type_text("a")
      (shows(first, "BUILD SHEET 0004"), shows(first, "no room to save the plan"))
    })

    cut_power(first)
    second = start()
    built = if shows(second, "4 built") { 4 } else { 3 }
    expect built == 4 or not was_confirmed

    // A full disk may leave the plan out. She's told so, unless the run died before it confirmed.
    has_plan = read_file("job/decisions.json") is some(record) and record.contains(`"plan"`)
    expect has_plan or (built == 4 and (was_told_of_no_room or not was_confirmed))
    if has_plan { build(second, built + 1, 7) }
  })
}

test "a planned barrel whose row has gone isn't offered or counted" with scenarios {
  scenarios.run(main.main, autostart: false, () => {
    quit(start_tight_batch_and_build(4))
    var tray = samples.tight()
    tray.barrels.retain(barrel => barrel.id != "B6")
    write_batch(samples.files_of(tray))

    second = start()
    for words in ["4 built  2 of 3 lenses can be paired", "L5               2", "│B3 ", "│B4 "] {
      expect shows(second, words)
    }

    expect not shows(second, "B6")
  })
}
