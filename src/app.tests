import random
import ./decisions { Move, accept_anyway, bench_of, decide, draw_decision, taken_apart }
import ./model { Sketch, pile_of }
import ./parts { Measure, SpacerLimit }
import ./plan { Plan }
import ./samples { limited, of_lengths, workshop }
import ./tray { Tray }

fn App.planned(self) -> Int { @outlook.plan().size }

// Selects the first lens that has a set which loses no pair and leaves spacers for all the others.
fn App.select_safe_set(edit self) -> Bool {
  for row in 0..@queue.size {
    @select_lens(row)
    @offer_row = @offers.find_where(
      offer => offer.pairs_lost == 0 and offer.supplied == offer.others
    ) else continue
    return true
  }

  false
}

test "a full plan isn't lost from one decision to the next, though spacers are tight" {
  var times_rescued = 0
  for seed in 0..12 {
    var app = App.new(bench_of(workshop(u64(seed), 20, 12)))
    if not app.select_safe_set() { continue }

    // Having been promised spacers for all the others, she can build every one of them.
    for left in reverse 0..app.outlook.pairs.greatest() {
      expect app.select_safe_set()
      decide(edit app, accept_anyway(edit app))
      expect app.planned() == left
      if App.new(app.bench).planned() < left { times_rescued += 1 }

      // Nor is it lost by deferring, or by damage to a barrel that it has no use for.
      decide(edit app, app.defer() else continue)
      expect app.planned() == left
      kits = app.outlook.plan()
      unplanned =
        app.bench.tray.barrels.first_where(barrel => kits.all(kit => kit.barrel != barrel))
      decide(edit app, :damaged(:barrel(unplanned?.id else continue)))
      expect app.planned() == left
    }
  }

  // Otherwise these batches would pass even if the plan were dropped each time.
  expect times_rescued > 0
}

fn App.lens_id(self) -> Text? { @bench.tray.lenses[try @lens()].id }

fn App.barrel_id(self, offer: Offer) -> Text { @bench.tray.barrels[offer.pick.barrel].id }

test "a damage report leaves the same lens and barrel selected, if they're still on offer" {
  for seed in 0..20 {
    var app = App.new(bench_of(Sketch.crowded(seed).tray()))
    decide(edit app, :deferred("L{seed % 4}"))
    for row in 0..app.queue.size {
      app.select_lens(row)
      for offer_row in 0..max(app.offers.size, 1) {
        app.offer_row = offer_row
        for part in app.bench.tray.parts() { check_selection_after(app, part) }
      }
    }
  }
}

fn check_selection_after(app: App, damaged: Part) {
  if damaged is :lens(id) and app.lens_id() == id { return }
  var after = copy app
  decide(edit after, :damaged(damaged))
  expect after.lens_id() == app.lens_id()

  chosen = app.barrel_id(app.offer() else return)
  expect after.offer_row
    == (after.offers.find_where(offer => after.barrel_id(offer) == chosen) else 0)
}

test "a set that comes back whole keeps its spacers, and so do the other pairs" {
  var times_rescued = 0
  for seed in 0..12 {
    var app = App.new(bench_of(workshop(u64(seed), 20, 10 + seed % 3)))
    for _ in 0..8 {
      if app.select_safe_set() { decide(edit app, accept_anyway(edit app)) }
    }

    for index, build in copy app.bench.used.builds {
      planned = app.planned()
      damaged = parts_of(build.assembly.kit).last_items(if index % 4 == 3 { 2 } else { 0 })
      decide(edit app, taken_apart(index + 1, damaged))

      promised = planned + Int(damaged.is_empty())
      expect app.planned() >= promised
      if App.new(app.bench).planned() < promised { times_rescued += 1 }
    }

    // Nor does restoring a part lose any.
    while not app.bench.used.damaged.is_empty() {
      planned = app.planned()
      decide(edit app, :restored(app.restoration(0)))
      expect app.planned() >= planned
    }
  }

  // Otherwise these batches would pass even if the plan were dropped each time.
  expect times_rescued > 0
}

// The thin drawers are full, only just or not quite, and there are a few thick spacers.
fn draw_mixed_stock(edit rng: random.Rng) -> Tray {
  size = 4 + rng.below(11)
  limits: [SpacerLimit?] = [none, 1, 2, 2, 3]
  limit = limits[rng.below(5)]
  thicknesses = List.filled_by(size, _ => 6_000 + 25 * rng.below(8))
  seats = List.filled_by(size - 1 + rng.below(3), _ => 11_825 + 25 * rng.below(8))
  var drawers = List<(Measure, Size)>()
  for thin in [Measure(25), 50] {
    drawers.push((thin, size * (limit else (1 + rng.below(11))) + [-1, 0, 0, 20][rng.below(4)]))
  }

  for thick in [Measure(75), 100, 200] { drawers.push((thick, rng.below(3))) }
  limited(of_lengths(thicknesses, seats, drawers), limit)
}

// Runs `check` at the start of many batches, and after each of a few decisions of any kind.
fn check_mixed_sessions(check: fn(App)) {
  odds: [(Move, Size)] = [(:any_offer, 4), (:damage, 1), (:take_apart, 1), (:restore, 1)]
  for seed in 0..120 {
    var rng = random.new(u64(seed))
    var app = App.new(bench_of(draw_mixed_stock(edit rng)))
    for _ in 0..5 {
      check(app)
      decision = draw_decision(edit app, odds, edit rng) else break
      decide(edit app, decision)
    }
  }
}

test "spacers are always found for as many pairs as the full drawers alone would give" {
  var times_short = 0
  check_mixed_sessions(app => {
    least = pile_of(app.bench.tray).most_from_full_drawers()
    expect app.planned() >= least
    times_short += Int(
      0 < least and least == app.planned() and least < app.outlook.pairs.greatest()
    )

    // So they are at a start whose saved plan is smaller, as one from an earlier version may be.
    smaller = Plan.search(app.outlook.pairs).picks.map(pick => pick.kit(app.bench.tray))
    expect App.new(app.bench, smaller).planned() >= least
  })

  // Otherwise these batches would only try plans that have every pair, or that have room to spare.
  expect times_short > 20
}

test "each offer finds spacers for as many other lenses as the full drawers alone would give" {
  check_mixed_sessions(app => {
    pile = pile_of(app.bench.tray)
    for offer in app.offers {
      kit = offer.pick.kit(app.bench.tray)
      rest = pile.without(kit.lens, kit.barrel, kit.spacers)
      expect offer.supplied >= rest.most_from_full_drawers()

      // What she was told before she accepted the set still holds afterwards.
      after = app.outlook_for(app.bench_after(app.build(offer, Moment.epoch())))
      expect after.supplied() >= offer.supplied
    }
  })
}

test "offers go by the lenses that have spacers, and then by lost pairs, partners and spacers" {
  var times_loss_is_first = 0
  check_mixed_sessions(app => {
    partners = app.outlook.pairs.partners[app.lens() else return]
    ranks = app.offers.map(
      offer => (
        -offer.supplied,
        offer.pairs_lost,
        offer.stranded.size,
        offer.pick.spacers.size,
        partners.find(offer.pick.barrel) else panic("it's a partner"),
      )
    )
    expect ranks.is_sorted()
    times_loss_is_first += Int(not app.offers.map(offer => offer.pairs_lost).is_sorted())
  })

  expect times_loss_is_first > 0
}
