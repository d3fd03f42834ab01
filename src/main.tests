// These tests run the real main on a fake terminal. Time is simulated, so waiting takes no time.
import random
import sockets { FakeSignals }
import system { FakeEnv, FakeLog, FakeStdin, FakeStdout }
import tasks
import unix { FakeTerminal }
import ./decisions { Move, accept_anyway, accept_unwarned, bench_of, draw_decision, taken_apart }
import ./keyboard { ctrl_c, down }
import ./model { Pile, pile_of }
import ./offers { Offer }
import ./parts { Kit, SpacerLimit }
import ./samples { write_batch }
import ./tray { Tray }

with Env = FakeEnv { vars: Map(), arguments: ["job"] },
  Fs, Disk, FileInfo, FileControl = samples.disk_with_batch(),
  Log = FakeLog.new(),
  Signals = FakeSignals.new(),
  Stdin = FakeStdin { input: [], stays_open: true },
  Stdout, Console = FakeStdout.new(),
  Terminal = FakeTerminal.new()

test "q quits, and the terminal is put back" {
  // If the q were lost, the program would rightly keep running.
  run_as_written()
  Stdin.after(2s, "q")
  expect main() == 0 and Terminal.mode is :normal
  expect Stdout.out.contains("Barrels for L1")
}

test "Ctrl-C isn't a success" {
  run_as_written()
  Stdin.after(1s, ctrl_c)
  expect main() == 130
}

test "the terminal is put back after SIGTERM" {
  run_as_written()  // If the signal were lost, the program would rightly keep running.
  Signals.after(1s, :term)
  _ = main()
  expect Terminal.mode is :normal and Signals.exit_signal == :term
}

test "it says so if there's no terminal" {
  Terminal.attached = false
  expect main() == 1 and Log.lines.any(line => line.contains("can't use the terminal"))
}

test "with no folder named, the program says so and exits with 2" {
  run_as_written()
  Env.arguments = []
  expect main() == 2 and Log.lines.any(line => line.contains("too few arguments for FOLDER"))
}

test "a folder that's missing, or is a file, stops the start, and nothing is created" {
  run_as_written()
  (folder, reason) =
    each(("nowhere", "no such file or folder"), ("job/lenses.csv", "it isn't a folder"))
  Env.arguments = [folder]
  before = copy Fs.files
  expect main() == 1 and Log.lines.any(line => line.contains(reason))
  expect Fs.files == before and not io.exists("nowhere")
}

test "a mistake in the measurements is reported before the screen opens" {
  run_as_written()
  Fs.files["job/spacers.csv"] = copy "thickness_um,count\n12.5,4\n".bytes
  expect main() == 1 and Stdout.out.is_empty()
  expect Log.lines == ["barrels: spacers.csv: thickness_um: must be a whole number, on line 2"]
}

test "a bad limit on spacers stops the start, and the folder is left as it was" {
  run_as_written()
  (cell, reason) = each(
    ("-1", "must be 0 to 99"),
    ("2.5", "must be a whole number"),
    ("two", "must be a whole number"),
    ("100", "must be 0 to 99"),
  )

  io.save(
    "job/limits.csv",
    "min_clearance_um,max_clearance_um,min_length_um,max_length_um,max_spacers\n10,20,18100,18108,{cell}\n",
  )
  before = copy Fs.files
  Stdin.after(1s, "q")
  expect main() == 1 and Stdout.out.is_empty() and Fs.files == before
  expect Log.lines == ["barrels: limits.csv: max_spacers: {reason}, on line 2"]
}

test "a misspelled max_spacers stops the start, and the folder is left as it was" {
  run_as_written()
  write_batch(samples.stepped())
  heading = each("Max_Spacers", "max spacers", "max_spacer", "SPACERS", "max_spacers\u{a0}")
  (column, cell) = each(("", ""), ("max_spacers,", ","))
  io.save(
    "job/limits.csv",
    "min_clearance_um,max_clearance_um,min_length_um,max_length_um,{column}{heading}\n10,20,18100,18108,{cell}1\n",
  )
  before = copy Fs.files
  Stdin.after(1s, "q")
  expect main() == 1 and Stdout.out.is_empty() and Fs.files == before
  expect Log.lines == [
    "barrels: limits.csv: the heading \"{heading}\" mentions spacers, so it has to be spelled exactly max_spacers",
  ]
}

test "of two misspelled headings for the limit on spacers, only the first is named" {
  run_as_written()
  io.save(
    "job/limits.csv",
    "min_clearance_um,max_clearance_um,min_length_um,max_length_um,Spacer limit,spacers_max\n10,20,18100,18108,1,2\n",
  )
  expect main() == 1
  expect Log.lines == [
    "barrels: limits.csv: the heading \"Spacer limit\" mentions spacers, so it has to be spelled exactly max_spacers",
  ]
}

test "ditto marks stop the start, and the folder is left as it was" {
  run_as_written()
  Fs.files["job/lenses.csv"] = copy """
    id,note,diameter_um,thickness_um
    L1,coated,25398,6004
    L2,",25391,5987
    L3,",25402,6021
    L4,plain,25409,5996
    """.bytes
  before = copy Fs.files
  Stdin.after(1s, "q")
  expect main() == 1 and Stdout.out.is_empty() and Fs.files == before
  expect Log.lines == [
    "barrels: lenses.csv: a cell can't run over more than one line, but a quote or a ditto mark is left open on line 3",
  ]
}

test "an accepted set is saved, with its sheet" {
  run_as_written()
  Stdin.after(1s, "a\rq")
  expect main() == 0
  expect Fs.files["job/sheets/assembly-0001.txt"].contains("Barrel B2")
  expect ledger.resume("job").bench.assembly_count() == 1
}

test "a sheet has the time at which its set was accepted" {
  run_as_written()
  Stdin.after(90m, "a\rq")  // A test's clock starts just after 09:00.
  expect main() == 0
  expect Fs.files["job/sheets/assembly-0001.txt"].contains("Accepted 2027-03-01 at 10:30 UTC")
}

test "each kind of decision is saved, and each set gets its own sheet" {
  run_as_written()
  Stdin.after(1s, "d")  // L1 goes behind L2.
  Stdin.after(2s, "a\r")
  Stdin.after(3s, "x" + down + down + "\ry")  // The last spacer is listed after L1 and B2.
  Stdin.after(4s, "a\rq")
  expect main() == 0
  expect Fs.files["job/sheets/assembly-0001.txt"].contains("Lens L2")
  expect Fs.files["job/sheets/assembly-0002.txt"].contains("Lens L1")
  expect ledger.resume("job").bench.decisions[..]
    is [:deferred("L1"), :built(_), :damaged(:spacer(10)), :built(_)]
}

test "a decision that can't be saved isn't made" {
  run_as_written()
  Fs.free_bytes = 0
  Stdin.after(1s, "a")
  Stdin.after(2s, "\rq")
  expect main() == 0
  expect Stdout.out.contains("don't act on it") and not Stdout.out.contains("BUILD SHEET")
  expect ledger.resume("job").bench.decisions.is_empty()
}

test "a sheet that can't be written is reported, and can still be read" {
  run_as_written()
  Fs.files["job/sheets"] = []
  Stdin.after(1s, "a")
  Stdin.after(2s, "\rs")
  Stdin.after(3s, "\rq")
  expect main() == 0
  expect Stdout.out.contains("The set is accepted") and Stdout.out.contains("BUILD SHEET 0001")
}

// Runs main, while someone else changes the disk after 2 s. Returns the files as they left them.
fn run_beside(change: fn() fails io.Error) -> Map<Text, List<u8>> {
  (exit_code, files) = tasks.all(
    () => main(),
    () => {
      _ = tasks.sleep(2s)
      change()
      copy Fs.files
    },
  )

  expect exit_code == 0
  files
}

const foreign_record = `{"decisions":[{"damaged":{"lens":"L1"}}]}`

fn put_away_and_start_another_batch() {
  io.rename("job", "earlier")
  write_batch()
}

test "a window that's left open doesn't write over the batch that has taken its folder's name" {
  run_as_written()
  Stdin.after(3s, "a\rq")
  _ = run_beside(() => {
    put_away_and_start_another_batch()
    io.save("job/decisions.json", foreign_record)
  })

  expect io.read_text("job/decisions.json") == foreign_record and not io.exists("job/sheets")
}

type Meddling =
  | folder_replaced
  | folder_replaced_by_copy
  | record_replaced
  | record_replaced_with_bad_plan
  | record_deleted
  | record_cut_short
  | older_record_put_back
  | restocked

fn meddle(meddling: Meddling) {
  match meddling {
    :folder_replaced => put_away_and_start_another_batch()
    :folder_replaced_by_copy => {
      put_away_and_start_another_batch()
      if io.exists("earlier/decisions.json") {
        io.copy_file("earlier/decisions.json", "job/decisions.json")
      }
    }
    :record_replaced => io.save("job/decisions.json", foreign_record)
    :record_replaced_with_bad_plan =>
      io.save("job/decisions.json", foreign_record.replace("]}", `],"plan":7}`))
    :record_deleted => io.remove("job/decisions.json")
    :record_cut_short => io.save("job/decisions.json", foreign_record[..20])
    :older_record_put_back => io.save("job/decisions.json", `{"decisions":[]}`)
    :restocked => io.append_lines("job/spacers.csv", "10,5\n")
  }
}

test "a decision is saved in its own batch or not at all, and never over someone else's" {
  run_as_written()
  meddling = each(Meddling.all)
  earlier = each(0, 1)
  Stdin.after(1s, "d".repeat(earlier))
  Stdin.after(3s, each("a", "d", "x\ry"))
  Stdin.after(4s, "\rq")
  files = run_beside(() => meddle(meddling))
  if meddling is :folder_replaced | :folder_replaced_by_copy | :record_replaced
      | :record_replaced_with_bad_plan {
    expect Fs.files == files and Stdout.out.contains("don't act on it")
  } else {
    expect ledger.resume("job").bench.decisions.size == earlier + 1
  }
}

fn App.has_full_plan(self) -> Bool { @outlook.supplied() == @outlook.pairs.greatest() }

fn App.every_offer(self) -> List<Offer> {
  @queue.flat_map(waiting => @outlook.offers(waiting.lens))
}

test "after any decision, a start has the same offers, unless it finds spacers for all the pairs" {
  run_as_written()
  (has_returns, limit): (Bool, SpacerLimit?) = each((false, none), (true, none), (true, 2))
  var odds: List<(Move, Size)> = [(:first_offer, 7), (:any_offer, 1), (:defer, 1), (:damage, 1)]
  if has_returns { odds.append([(:take_apart, 3), (:restore, 2)]) }
  var times_rescued = 0
  for seed in 0..16 {
    folder: Path = "./batch-{seed}"
    write_batch(samples.limited(samples.workshop(u64(seed), 20, 8 + seed % 5), limit), folder)
    hold = ledger.lock(folder)
    var rng = random.new(u64(seed)), app = open(folder)
    for _ in 0..20 {
      decision = draw_decision(edit app, odds, edit rng) else break
      carry_out(folder, hold, edit app, decision)
      restarted = open(folder)
      expect restarted.bench.decisions == app.bench.decisions
      expect restarted.bench.tray == app.bench.tray and restarted.queue == app.queue
      if app.has_full_plan() or not restarted.has_full_plan() {
        expect restarted.has_full_plan() == app.has_full_plan()
        expect restarted.every_offer() == app.every_offer()
      }

      if app.has_full_plan() and not App.new(app.bench).has_full_plan() { times_rescued += 1 }
      if rng.below(2) == 0 { app = restarted }
    }
  }

  // Otherwise these batches would pass even if each start searched from scratch.
  expect times_rescued > 0
}

type Correction =
  | rows_reordered
  | lens_removed
  | lens_measured_again
  | barrel_removed
  | barrel_measured_again
  | drawer_emptied
  | restocked
  | limits_narrowed
  | spacers_limited

// Changes the batch's tray. Only the parts that are `left` can be taken off it.
fn correct(edit tray: Tray, left: Tray, correction: Correction) {
  match correction {
    :rows_reordered => {
      tray.lenses.reverse()
      tray.barrels.reverse()
    }
    :lens_removed => tray.lenses.retain(lens => lens != left.lenses[0])
    :lens_measured_again => for edit lens in tray.lenses {
      if lens.id == left.lenses[0].id { lens.thickness += 7 }
    }
    :barrel_removed => tray.barrels.retain(barrel => barrel != left.barrels[0])
    :barrel_measured_again => for edit barrel in tray.barrels {
      if barrel.id == left.barrels[0].id { barrel.bore += 6 }
    }
    :drawer_emptied => tray.spacers.counts[20] -= left.spacers.count(20)
    :restocked => tray.spacers.put_back([10, 30])
    :limits_narrowed => tray.limits.length.min += 2
    :spacers_limited => tray.limits.max_spacers = 2
  }
}

// Returns the pile that's left once the sets are built, or none if they can't all be.
fn Pile.after_building(self, kits: [Kit]) -> Pile? {
  var rest = copy self
  for kit in kits {
    if not (rest.lenses.has(kit.lens) and rest.barrels.has(kit.barrel)) { return none }
    if not rest.stacks(kit.lens, kit.barrel).any(stack => stack.sorted() == kit.spacers.sorted()) {
      return none
    }

    rest = rest.without(kit.lens, kit.barrel, kit.spacers)
  }

  rest
}

test "changed files rule, and a start keeps what still holds of the plan" {
  run_as_written()
  var tray = samples.tight()
  write_batch(tray)
  hold = ledger.lock("job")
  var app = open("job")
  for _ in 0..each(3, 4, 5) { carry_out("job", hold, edit app, accept_unwarned(edit app)) }

  correct(edit tray, app.bench.tray, each(Correction.all))
  write_batch(tray)
  restarted = open("job")
  left = restarted.bench.tray
  pile = pile_of(left)
  plan = restarted.outlook.plan()
  expect pile.after_building(plan) is not none
  expect plan.size >= App.new(restarted.bench).outlook.supplied()

  still_good = app.outlook.plan().filter(kit => pile.after_building([kit]) is not none)
  if pile.after_building(still_good) is not none { expect plan.size >= still_good.size }

  for offer in restarted.every_offer() {
    rest = pile.after_building([offer.pick.kit(left)]) else panic("it can't be built")
    expect offer.needs_warning() or 1 + rest.most_assemblies() == pile.most_assemblies()
  }
}

test "a folder from before the plan was saved opens as it was left" {
  run_as_written()
  write_batch(samples.tight())
  decisions = [
    `{"built":{"kit":{"lens":{"id":"L1","diameter":25400,"thickness":5990},"barrel":{"id":"B2","bore":25415,"seat":12095},"spacers":[20]},"limits":{"clearance":{"min":10,"max":20},"length":{"min":18100,"max":18110}},"accepted_at":"2027-01-07T14:09:26.877114Z"}}`,
    `{"built":{"kit":{"lens":{"id":"L2","diameter":25400,"thickness":6000},"barrel":{"id":"B1","bore":25415,"seat":12100},"spacers":[]},"limits":{"clearance":{"min":10,"max":20},"length":{"min":18100,"max":18110}},"accepted_at":"2027-01-07T14:09:27.498044Z"}}`,
    `{"built":{"kit":{"lens":{"id":"L3","diameter":25400,"thickness":5980},"barrel":{"id":"B7","bore":25415,"seat":12095},"spacers":[30]},"limits":{"clearance":{"min":10,"max":20},"length":{"min":18100,"max":18110}},"accepted_at":"2027-01-07T14:09:28.113134Z"}}`,
    `{"built":{"kit":{"lens":{"id":"L4","diameter":25400,"thickness":5990},"barrel":{"id":"B5","bore":25415,"seat":12085},"spacers":[30]},"limits":{"clearance":{"min":10,"max":20},"length":{"min":18100,"max":18110}},"accepted_at":"2027-01-07T14:09:28.723175Z"}}`,
  ]

  io.save("job/decisions.json", `{"decisions":[` + decisions.join(",") + "]}")
  io.make_folders("job/sheets")
  for number in 1..=4 {
    io.save("job/sheets/assembly-000{number}.txt", "sheet {number}")
  }

  before = copy Fs.files
  app = open("job")
  expect (app.bench.assembly_count(), app.outlook.pairs.greatest(), app.queue.size) == (4, 3, 3)
  Stdin.after(1s, "q")
  expect main() == 0 and Fs.files == before
}

test "a decision is saved though there's no room for the plan, and she's told" {
  run_as_written()
  room = `{"decisions":[{"deferred":"L1"}]}`.size
  if each(true, false) { Fs.free_bytes = room } else { Fs.max_file_size = room }
  Stdin.after(1s, "d")
  Stdin.after(2s, "q")
  expect main() == 0 and Stdout.out.contains("no room to save the plan")
  expect ledger.resume("job").bench.decisions == [:deferred("L1")]
}

test "a plan is saved if it fits in the room that the last one took" {
  run_as_written()
  hold = ledger.lock("job")
  var app = open("job")
  carry_out("job", hold, edit app, :deferred("L1"))
  Fs.free_bytes = 150
  carry_out("job", hold, edit app, :deferred("L2"))
  expect not app.is_plan_unsaved and ledger.resume("job").plan.size == 2
}

test "the next decision that has room saves the plan again" {
  run_as_written()
  hold = ledger.lock("job")
  var app = open("job")
  for (room, planned) in [(100, 0), (10_000, 2)] {
    Fs.free_bytes = room
    carry_out("job", hold, edit app, :deferred("L1"))
    expect app.is_plan_unsaved == (planned == 0) and ledger.resume("job").plan.size == planned
  }
}

test "a start checks a saved plan, and trusts none of it" (sets: List<(u8, u8, List<u8>)>) {
  run_as_written()
  tray = samples.tray_in_files()
  plan = sets.map(((lens, barrel, tens)) => Kit {
    lens: samples.lens("L{lens % 3}"),
    barrel: samples.barrel("B{barrel % 3}"),
    spacers: tens.map(ten => 10 + 10 * Int(ten % 3)),
  })

  _ = ledger.save("job", ledger.resume("job").bench, plan)
  app = open("job")
  expect app.has_full_plan() and pile_of(tray).after_building(app.outlook.plan()) is not none
}

fn accept(hold: ledger.Hold, edit app: App) {
  carry_out("job", hold, edit app, accept_unwarned(edit app))
}

test "while a sheet can't be voided, she's told, and its parts get no other sheet" {
  run_as_written()
  hold = ledger.lock("job")
  var app = open("job")
  accept(hold, edit app)
  Fs.denied.push("job/sheets/assembly-0001.txt")
  carry_out("job", hold, edit app, taken_apart(1))
  expect app.dialog is some(:failure(message))
    and message.starts_with("The set is taken apart, but sheet 0001 won't be voided")

  // L1 and B2 are built again, and then L2 and B1, which that sheet doesn't have.
  app.select_lens(0)
  accept(hold, edit app)
  expect app.dialog is some(:failure(later)) and later.starts_with("The set is accepted")
  accept(hold, edit app)
  expect io.list_names("job/sheets") == ["assembly-0001.txt", "assembly-0003.txt"]

  Fs.denied.clear()
  expect open("job").bench.assembly_count() == 2
  expect io.list_names("job/sheets")
    == ["assembly-0001-void.txt", "assembly-0002.txt", "assembly-0003.txt"]
}

test "a sheet that couldn't be voided goes before a new one has its parts" {
  run_as_written()
  hold = ledger.lock("job")
  var app = open("job")
  accept(hold, edit app)
  Fs.denied.push("job/sheets/assembly-0001.txt")
  carry_out("job", hold, edit app, taken_apart(1))
  Fs.denied.clear()
  app.select_lens(0)
  accept(hold, edit app)
  expect app.dialog == :sheet(2) and io.list_names("job/sheets") == ["assembly-0002.txt"]
}

// Takes each lens's first offer, or defers it if it has none. Returns the offers' effects.
fn take_first_offers(tray: Tray, restarts: Bool) -> List<Text> {
  write_batch(tray)
  hold = ledger.lock("job")
  var app = open("job"), effects = List<Text>()
  for _ in tray.lenses {
    if app.offer() is some(offer) { effects.push(wording.effect(offer)) }
    decision = if app.offers.is_empty() {
      app.defer() else panic("a lens is waiting")
    } else {
      accept_anyway(edit app)
    }

    carry_out("job", hold, edit app, decision)
    if restarts { app = open("job") }
  }

  expect app.bench.assembly_count() == effects.size
  effects
}

test "one spare spacer costs none of 40 assemblies, and brings no warning" {
  run_as_written()
  expect take_first_offers(samples.staircase(), each(false, true)) == List.filled(40, "no loss")
}

test "nor does it cost one of six" {
  run_as_written()
  tray = samples.of_lengths(
    [6_050, 6_025, 6_125, 6_150, 6_000, 6_150],
    [11_850, 11_850, 11_875, 11_950, 11_975, 12_000],
    [(25, 500), (50, 500), (100, 1)],
  )
  expect take_first_offers(samples.limited(tray, 2), each(false, true)) == List.filled(6, "no loss")
}

test "a set that loses a pair comes first, if it leaves spacers for more lenses" {
  run_as_written()
  var tray = samples.of_lengths(
    [6_010, 5_990, 5_990, 6_020],
    [12_080, 12_080, 12_040, 12_040],
    [(10, 3), (20, 1), (50, 1)],
  )
  tray.limits.length.max = 18_100
  for at in [0, 3] { tray.lenses[at].diameter = 25_420 }
  for at in [1, 2] { tray.barrels[at].bore = 25_435 }
  offers = App.new(bench_of(tray)).offers
  expect offers.map(offer => "{tray.barrels[offer.pick.barrel].id} {wording.effect(offer)}")
    == ["B3 ! loses 1 pair", "B2 ! few spacers"]
  expect take_first_offers(tray, each(false, true)).size == 3
}
