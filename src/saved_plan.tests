// Follows the plan through saves and starts, on a fake disk and with no screen.
import random
import ./app { App }
import ./decisions { Move, accept_anyway, accept_unwarned, bench_of, draw_decision }
import ./ledger
import ./main { carry_out, open }
import ./model { Pile, pile_of }
import ./offers { Offer }
import ./parts { Kit, SpacerLimit }
import ./samples { write_batch }
import ./tray { Tray }
import ./wording

with Fs, Disk, FileInfo, FileControl = samples.disk_with_batch()

fn App.has_full_plan(self) -> Bool { @outlook.supplied() == @outlook.pairs.greatest() }

fn App.every_offer(self) -> List<Offer> {
  @queue.flat_map(waiting => @outlook.offers(waiting.lens))
}

// Returns the pile that's left once the sets are built, or none if they can't all be.
fn Pile.after_building(self, kits: [Kit]) -> Pile? {
  var rest = copy self
  for kit in kits {
    if not (rest.lenses.has(kit.lens) and rest.barrels.has(kit.barrel)) { return none }
    if not rest.stacks(kit.lens, kit.barrel).any(stack => stack.sorted() == kit.spacers.sorted()) {
      return none
    }

    rest = rest.without(kit.lens, kit.barrel, kit.spacers)
  }

  rest
}

type Correction =
  | rows_reordered
  | lens_removed
  | lens_measured_again
  | barrel_removed
  | barrel_measured_again
  | drawer_emptied
  | restocked
  | limits_narrowed
  | spacers_limited

// Changes the batch's tray. Only the parts that are `left` can be taken off it.
fn correct(edit tray: Tray, left: Tray, correction: Correction) {
  match correction {
    :rows_reordered => {
      tray.lenses.reverse()
      tray.barrels.reverse()
    }
    :lens_removed => tray.lenses.retain(lens => lens != left.lenses[0])
    :lens_measured_again => for edit lens in tray.lenses {
      if lens.id == left.lenses[0].id { lens.thickness += 7 }
    }
    :barrel_removed => tray.barrels.retain(barrel => barrel != left.barrels[0])
    :barrel_measured_again => for edit barrel in tray.barrels {
      if barrel.id == left.barrels[0].id { barrel.bore += 6 }
    }
    :drawer_emptied => tray.spacers.counts[20] -= left.spacers.count(20)
    :restocked => tray.spacers.put_back([10, 30])
    :limits_narrowed => tray.limits.length.min += 2
    :spacers_limited => tray.limits.max_spacers = 2
  }
}

// Takes each lens's first offer, or defers it if it has none. Returns the offers' effects.
fn take_first_offers(tray: Tray, restarts: Bool) -> List<Text> {
  write_batch(tray)
  hold = ledger.lock("job")
  var app = open("job"), effects = List<Text>()
  for _ in tray.lenses {
    if app.offer() is some(offer) { effects.push(wording.effect(offer)) }
    decision = if app.offers.is_empty() {
      app.defer() else panic("a lens is waiting")
    } else {
      accept_anyway(edit app)
    }

    carry_out("job", hold, edit app, decision)
    if restarts { app = open("job") }
  }

  expect app.bench.assembly_count() == effects.size
  effects
}

// --- A start takes up the saved plan ---

test "after any decision, a start has the same offers, unless it finds spacers for all the pairs" {
  run_as_written()
  (has_returns, limit): (Bool, SpacerLimit?) = each((false, none), (true, none), (true, 2))
  var odds: List<(Move, Size)> = [(:first_offer, 7), (:any_offer, 1), (:defer, 1), (:damage, 1)]
  if has_returns { odds.append([(:take_apart, 3), (:restore, 2)]) }
  var times_rescued = 0
  for seed in 0..16 {
    folder: Path = "./batch-{seed}"
    write_batch(samples.limited(samples.workshop(u64(seed), 20, 8 + seed % 5), limit), folder)
    hold = ledger.lock(folder)
    var rng = random.new(u64(seed)), app = open(folder)
    for _ in 0..20 {
      decision = draw_decision(edit app, odds, edit rng) else break
      carry_out(folder, hold, edit app, decision)
      restarted = open(folder)
      expect restarted.bench.decisions == app.bench.decisions
      expect restarted.bench.tray == app.bench.tray and restarted.queue == app.queue
      if app.has_full_plan() or not restarted.has_full_plan() {
        expect restarted.has_full_plan() == app.has_full_plan()
        expect restarted.every_offer() == app.every_offer()
      }

      if app.has_full_plan() and not App.new(app.bench).has_full_plan() { times_rescued += 1 }
      if rng.below(2) == 0 { app = restarted }
    }
  }

  // Otherwise these batches would pass even if each start searched from scratch.
  expect times_rescued > 0
}

test "changed files rule, and a start keeps what still holds of the plan" {
  run_as_written()
  var tray = samples.tight()
  write_batch(tray)
  hold = ledger.lock("job")
  var app = open("job")
  for _ in 0..each(3, 4, 5) { carry_out("job", hold, edit app, accept_unwarned(edit app)) }

  correct(edit tray, app.bench.tray, each(Correction.all))
  write_batch(tray)
  restarted = open("job")
  left = restarted.bench.tray
  pile = pile_of(left)
  plan = restarted.outlook.plan()
  expect pile.after_building(plan) is not none
  expect plan.size >= App.new(restarted.bench).outlook.supplied()

  still_good = app.outlook.plan().filter(kit => pile.after_building([kit]) is not none)
  if pile.after_building(still_good) is not none { expect plan.size >= still_good.size }

  for offer in restarted.every_offer() {
    rest = pile.after_building([offer.pick.kit(left)]) else panic("it can't be built")
    expect offer.needs_warning() or 1 + rest.most_assemblies() == pile.most_assemblies()
  }
}

test "a start checks a saved plan, and trusts none of it" (sets: List<(u8, u8, List<u8>)>) {
  run_as_written()
  tray = samples.tray_in_files()
  plan = sets.map(((lens, barrel, tens)) => Kit {
    lens: samples.lens("L{lens % 3}"),
    barrel: samples.barrel("B{barrel % 3}"),
    spacers: tens.map(ten => 10 + 10 * Int(ten % 3)),
  })

  _ = ledger.save("job", ledger.resume("job").bench, plan)
  app = open("job")
  expect app.has_full_plan() and pile_of(tray).after_building(app.outlook.plan()) is not none
}

// --- A disk that's short of room ---

test "a plan is saved if it fits in the room that the last one took" {
  run_as_written()
  hold = ledger.lock("job")
  var app = open("job")
  carry_out("job", hold, edit app, :deferred("L1"))
  Fs.free_bytes = 150
  carry_out("job", hold, edit app, :deferred("L2"))
  expect not app.is_plan_unsaved and ledger.resume("job").plan.size == 2
}

test "the next decision that has room saves the plan again" {
  run_as_written()
  hold = ledger.lock("job")
  var app = open("job")
  for (room, planned) in [(100, 0), (10_000, 2)] {
    Fs.free_bytes = room
    carry_out("job", hold, edit app, :deferred("L1"))
    expect app.is_plan_unsaved == (planned == 0) and ledger.resume("job").plan.size == planned
  }
}

// --- A whole batch of first offers, with restarts or without ---

test "one spare spacer costs none of 40 assemblies, and brings no warning" {
  run_as_written()
  expect take_first_offers(samples.staircase(), each(false, true)) == List.filled(40, "no loss")
}

test "one spare spacer costs none of six assemblies, and brings no warning" {
  run_as_written()
  tray = samples.of_lengths(
    [6_050, 6_025, 6_125, 6_150, 6_000, 6_150],
    [11_850, 11_850, 11_875, 11_950, 11_975, 12_000],
    [(25, 500), (50, 500), (100, 1)],
  )
  expect take_first_offers(samples.limited(tray, 2), each(false, true)) == List.filled(6, "no loss")
}

test "a set that loses a pair comes first, if it leaves spacers for more lenses" {
  run_as_written()
  var tray = samples.of_lengths(
    [6_010, 5_990, 5_990, 6_020],
    [12_080, 12_080, 12_040, 12_040],
    [(10, 3), (20, 1), (50, 1)],
  )
  tray.limits.length.max = 18_100
  for at in [0, 3] { tray.lenses[at].diameter = 25_420 }
  for at in [1, 2] { tray.barrels[at].bore = 25_435 }
  offers = App.new(bench_of(tray)).offers
  expect offers.map(offer => "{tray.barrels[offer.pick.barrel].id} {wording.effect(offer)}")
    == ["B3 ! loses 1 pair", "B2 ! few spacers"]
  expect take_first_offers(tray, each(false, true)).size == 3
}
