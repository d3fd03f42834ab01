// These tests run the real main on a fake terminal. Time is simulated, so waiting takes no time.
import sockets { FakeSignals }
import system { FakeEnv, FakeLog, FakeStdin, FakeStdout }
import tasks
import unix { FakeTerminal }
import ./keyboard { ctrl_c, down }
import ./samples { write_batch }

with Env = FakeEnv { vars: Map(), arguments: ["job"] },
  Fs, Disk, FileInfo, FileControl = samples.disk_with_batch(),
  Log = FakeLog.new(),
  Signals = FakeSignals.new(),
  Stdin = FakeStdin { input: [], stays_open: true },
  Stdout, Console = FakeStdout.new(),
  Terminal = FakeTerminal.new()

// Runs main, while someone else changes the disk after 2 s. Returns the files as they left them.
fn run_beside(change: fn() fails io.Error) -> Map<Text, List<u8>> {
  (exit_code, files) = tasks.all(
    () => main(),
    () => {
      _ = tasks.sleep(2s)
      change()
      copy Fs.files
    },
  )

  expect exit_code == 0
  files
}

const foreign_record = `{"decisions":[{"damaged":{"lens":"L1"}}]}`

fn put_away_and_start_another_batch() {
  io.rename("job", "earlier")
  write_batch()
}

type Meddling =
  | folder_replaced
  | folder_replaced_by_copy
  | record_replaced
  | record_replaced_with_bad_plan
  | record_deleted
  | record_cut_short
  | older_record_put_back
  | restocked

fn meddle(meddling: Meddling) {
  match meddling {
    :folder_replaced => put_away_and_start_another_batch()
    :folder_replaced_by_copy => {
      put_away_and_start_another_batch()
      if io.exists("earlier/decisions.json") {
        io.copy_file("earlier/decisions.json", "job/decisions.json")
      }
    }
    :record_replaced => io.save("job/decisions.json", foreign_record)
    :record_replaced_with_bad_plan =>
      io.save("job/decisions.json", foreign_record.replace("]}", `],"plan":7}`))
    :record_deleted => io.remove("job/decisions.json")
    :record_cut_short => io.save("job/decisions.json", foreign_record[..20])
    :older_record_put_back => io.save("job/decisions.json", `{"decisions":[]}`)
    :restocked => io.append_lines("job/spacers.csv", "10,5\n")
  }
}

// --- Starting and ending ---

test "q quits, and the terminal is put back" {
  // If the q were lost, the program would rightly keep running.
  run_as_written()
  Stdin.after(2s, "q")
  expect main() == 0 and Terminal.mode is :normal
  expect Stdout.out.contains("Barrels for L1")
}

test "Ctrl-C isn't a success" {
  run_as_written()
  Stdin.after(1s, ctrl_c)
  expect main() == 130
}

test "the terminal is put back after SIGTERM" {
  run_as_written()  // If the signal were lost, the program would rightly keep running.
  Signals.after(1s, :term)
  _ = main()
  expect Terminal.mode is :normal and Signals.exit_signal == :term
}

test "a folder from before the plan was saved opens as it was left" {
  run_as_written()
  write_batch(samples.tight())
  decisions = [
    `{"built":{"kit":{"lens":{"id":"L1","diameter":25400,"thickness":5990},"barrel":{"id":"B2","bore":25415,"seat":12095},"spacers":[20]},"limits":{"clearance":{"min":10,"max":20},"length":{"min":18100,"max":18110}},"accepted_at":"2027-01-07T14:09:26.877114Z"}}`,
    `{"built":{"kit":{"lens":{"id":"L2","diameter":25400,"thickness":6000},"barrel":{"id":"B1","bore":25415,"seat":12100},"spacers":[]},"limits":{"clearance":{"min":10,"max":20},"length":{"min":18100,"max":18110}},"accepted_at":"2027-01-07T14:09:27.498044Z"}}`,
    `{"built":{"kit":{"lens":{"id":"L3","diameter":25400,"thickness":5980},"barrel":{"id":"B7","bore":25415,"seat":12095},"spacers":[30]},"limits":{"clearance":{"min":10,"max":20},"length":{"min":18100,"max":18110}},"accepted_at":"2027-01-07T14:09:28.113134Z"}}`,
    `{"built":{"kit":{"lens":{"id":"L4","diameter":25400,"thickness":5990},"barrel":{"id":"B5","bore":25415,"seat":12085},"spacers":[30]},"limits":{"clearance":{"min":10,"max":20},"length":{"min":18100,"max":18110}},"accepted_at":"2027-01-07T14:09:28.723175Z"}}`,
  ]

  io.save("job/decisions.json", `{"decisions":[` + decisions.join(",") + "]}")
  io.make_folders("job/sheets")
  for number in 1..=4 {
    io.save("job/sheets/assembly-000{number}.txt", "sheet {number}")
  }

  before = copy Fs.files
  app = open("job")
  expect (app.bench.assembly_count(), app.outlook.pairs.greatest(), app.queue.size) == (4, 3, 3)
  Stdin.after(1s, "q")
  expect main() == 0 and Fs.files == before
}

// --- What stops a start ---

test "with no folder named, the program says so and exits with 2" {
  run_as_written()
  Env.arguments = []
  expect main() == 2 and Log.lines.any(line => line.contains("too few arguments for FOLDER"))
}

test "a folder that's missing, or is a file, stops the start, and nothing is created" {
  run_as_written()
  (folder, reason) =
    each(("nowhere", "no such file or folder"), ("job/lenses.csv", "it isn't a folder"))
  Env.arguments = [folder]
  before = copy Fs.files
  expect main() == 1 and Log.lines.any(line => line.contains(reason))
  expect Fs.files == before and not io.exists("nowhere")
}

test "the program says so if there's no terminal" {
  Terminal.attached = false
  expect main() == 1 and Log.lines.any(line => line.contains("can't use the terminal"))
}

test "a mistake in the measurements is reported before the screen opens" {
  run_as_written()
  Fs.files["job/spacers.csv"] = copy "thickness_um,count\n12.5,4\n".bytes
  expect main() == 1 and Stdout.out.is_empty()
  expect Log.lines == ["barrels: spacers.csv: thickness_um: must be a whole number, on line 2"]
}

test "ditto marks stop the start, and the folder is left as it was" {
  run_as_written()
  Fs.files["job/lenses.csv"] = copy """
    id,note,diameter_um,thickness_um
    L1,coated,25398,6004
    L2,",25391,5987
    L3,",25402,6021
    L4,plain,25409,5996
    """.bytes
  before = copy Fs.files
  Stdin.after(1s, "q")
  expect main() == 1 and Stdout.out.is_empty() and Fs.files == before
  expect Log.lines == [
    "barrels: lenses.csv: a cell can't run over more than one line, but a quote or a ditto mark is left open on line 3",
  ]
}

test "a bad limit on spacers stops the start, and the folder is left as it was" {
  run_as_written()
  (cell, reason) = each(
    ("-1", "must be 0 to 99"),
    ("2.5", "must be a whole number"),
    ("two", "must be a whole number"),
    ("100", "must be 0 to 99"),
  )

  io.save(
    "job/limits.csv",
    "min_clearance_um,max_clearance_um,min_length_um,max_length_um,max_spacers\n10,20,18100,18108,{cell}\n",
  )
  before = copy Fs.files
  Stdin.after(1s, "q")
  expect main() == 1 and Stdout.out.is_empty() and Fs.files == before
  expect Log.lines == ["barrels: limits.csv: max_spacers: {reason}, on line 2"]
}

test "a misspelled max_spacers stops the start, and the folder is left as it was" {
  run_as_written()
  write_batch(samples.stepped())
  heading = each("Max_Spacers", "max spacers", "max_spacer", "SPACERS", "max_spacers\u{a0}")
  (column, cell) = each(("", ""), ("max_spacers,", ","))
  io.save(
    "job/limits.csv",
    "min_clearance_um,max_clearance_um,min_length_um,max_length_um,{column}{heading}\n10,20,18100,18108,{cell}1\n",
  )
  before = copy Fs.files
  Stdin.after(1s, "q")
  expect main() == 1 and Stdout.out.is_empty() and Fs.files == before
  expect Log.lines == [
    "barrels: limits.csv: the heading \"{heading}\" mentions spacers, so it has to be spelled exactly max_spacers",
  ]
}

test "of two misspelled headings for the limit on spacers, only the first is named" {
  run_as_written()
  io.save(
    "job/limits.csv",
    "min_clearance_um,max_clearance_um,min_length_um,max_length_um,Spacer limit,spacers_max\n10,20,18100,18108,1,2\n",
  )
  expect main() == 1
  expect Log.lines == [
    "barrels: limits.csv: the heading \"Spacer limit\" mentions spacers, so it has to be spelled exactly max_spacers",
  ]
}

// --- Saving a decision ---

test "an accepted set is saved, with its sheet" {
  run_as_written()
  Stdin.after(1s, "a\rq")
  expect main() == 0
  expect Fs.files["job/sheets/assembly-0001.txt"].contains("Barrel B2")
  expect ledger.resume("job").bench.assembly_count() == 1
}

test "a sheet has the time at which its set was accepted" {
  run_as_written()
  Stdin.after(90m, "a\rq")  // A test's clock starts just after 09:00.
  expect main() == 0
  expect Fs.files["job/sheets/assembly-0001.txt"].contains("Accepted 2027-03-01 at 10:30 UTC")
}

test "each kind of decision is saved, and each set gets its own sheet" {
  run_as_written()
  Stdin.after(1s, "d")  // L1 goes behind L2.
  Stdin.after(2s, "a\r")
  Stdin.after(3s, "x" + down + down + "\ry")  // The last spacer is listed after L1 and B2.
  Stdin.after(4s, "a\rq")
  expect main() == 0
  expect Fs.files["job/sheets/assembly-0001.txt"].contains("Lens L2")
  expect Fs.files["job/sheets/assembly-0002.txt"].contains("Lens L1")
  expect ledger.resume("job").bench.decisions[..]
    is [:deferred("L1"), :built(_), :damaged(:spacer(10)), :built(_)]
}

test "a decision that can't be saved isn't made" {
  run_as_written()
  Fs.free_bytes = 0
  Stdin.after(1s, "a")
  Stdin.after(2s, "\rq")
  expect main() == 0
  expect Stdout.out.contains("don't act on it") and not Stdout.out.contains("BUILD SHEET")
  expect ledger.resume("job").bench.decisions.is_empty()
}

test "a decision is saved though there's no room for the plan, and she's told" {
  run_as_written()
  room = `{"decisions":[{"deferred":"L1"}]}`.size
  if each(true, false) { Fs.free_bytes = room } else { Fs.max_file_size = room }
  Stdin.after(1s, "d")
  Stdin.after(2s, "q")
  expect main() == 0 and Stdout.out.contains("no room to save the plan")
  expect ledger.resume("job").bench.decisions == [:deferred("L1")]
}

test "a sheet that can't be written is reported, and can still be read" {
  run_as_written()
  Fs.files["job/sheets"] = []
  Stdin.after(1s, "a")
  Stdin.after(2s, "\rs")
  Stdin.after(3s, "\rq")
  expect main() == 0
  expect Stdout.out.contains("The set is accepted") and Stdout.out.contains("BUILD SHEET 0001")
}

// --- A folder that someone else changes ---

test "a window that's left open doesn't write over the batch that has taken its folder's name" {
  run_as_written()
  Stdin.after(3s, "a\rq")
  _ = run_beside(() => {
    put_away_and_start_another_batch()
    io.save("job/decisions.json", foreign_record)
  })

  expect io.read_text("job/decisions.json") == foreign_record and not io.exists("job/sheets")
}

test "a decision is saved in its own batch or not at all, and never over someone else's" {
  run_as_written()
  meddling = each(Meddling.all)
  earlier = each(0, 1)
  Stdin.after(1s, "d".repeat(earlier))
  Stdin.after(3s, each("a", "d", "x\ry"))
  Stdin.after(4s, "\rq")
  files = run_beside(() => meddle(meddling))
  if meddling is :folder_replaced | :folder_replaced_by_copy | :record_replaced
      | :record_replaced_with_bad_plan {
    expect Fs.files == files and Stdout.out.contains("don't act on it")
  } else {
    expect ledger.resume("job").bench.decisions.size == earlier + 1
  }
}
