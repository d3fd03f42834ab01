import ./model { Sketch }
import ./samples { workshop }

fn App.decide(edit self, decision: Decision) {
  next = @bench_after(decision)
  @advance(next, @outlook_for(next))
}

fn App.planned(self) -> Int { @outlook.plan().size }

// Selects the first lens that has a set which loses no pair and leaves spacers for all the others.
fn App.select_safe_set(edit self) -> Bool {
  for row in 0..@queue.size {
    @select_lens(row)
    @offer_row = @offers.find_where(
      offer => offer.pairs_lost == 0 and offer.supplied == offer.others
    ) else continue
    return true
  }

  false
}

test "a full plan isn't lost from one decision to the next, though spacers are tight" {
  var times_rescued = 0
  for seed in 0..12 {
    var app = App.new(Bench.new(workshop(u64(seed), 20, 12)))
    if not app.select_safe_set() { continue }

    // Having been promised spacers for all the others, she can build every one of them.
    for left in reverse 0..app.outlook.pairs.greatest() {
      expect app.select_safe_set()
      app.decide(app.accept(Moment.epoch()) else app.accept_despite_warning(Moment.epoch()))
      expect app.planned() == left
      if App.new(app.bench).planned() < left { times_rescued += 1 }

      // Nor is it lost by deferring, or by damage to a barrel that it has no use for.
      app.decide(app.defer() else continue)
      expect app.planned() == left
      kits = app.outlook.plan()
      unplanned =
        app.bench.tray.barrels.first_where(barrel => kits.all(kit => kit.barrel != barrel))
      app.decide(:damaged(:barrel(unplanned?.id else continue)))
      expect app.planned() == left
    }
  }

  // Otherwise these batches would pass even if the plan were dropped each time.
  expect times_rescued > 0
}

fn App.lens_id(self) -> Text? { @bench.tray.lenses[try @lens()].id }

fn App.barrel_id(self, offer: Offer) -> Text { @bench.tray.barrels[offer.pick.barrel].id }

test "a damage report leaves the same lens and barrel selected, if they're still on offer" {
  for seed in 0..20 {
    var app = App.new(Bench.new(Sketch.crowded(seed).tray()))
    app.decide(:deferred("L{seed % 4}"))
    for row in 0..app.queue.size {
      app.select_lens(row)
      for offer_row in 0..max(app.offers.size, 1) {
        app.offer_row = offer_row
        for part in app.bench.tray.parts() { check_selection_after(app, part) }
      }
    }
  }
}

fn check_selection_after(app: App, damaged: Part) {
  if damaged is :lens(id) and app.lens_id() == id { return }
  var after = copy app
  after.decide(:damaged(damaged))
  expect after.lens_id() == app.lens_id()

  chosen = app.barrel_id(app.offer() else return)
  expect after.offer_row
    == (after.offers.find_where(offer => after.barrel_id(offer) == chosen) else 0)
}

test "a set that comes back whole keeps its spacers, and so do the other pairs" {
  var times_rescued = 0
  for seed in 0..12 {
    var app = App.new(Bench.new(workshop(u64(seed), 20, 10 + seed % 3)))
    for _ in 0..8 {
      if app.select_safe_set() {
        app.decide(app.accept(Moment.epoch()) else app.accept_despite_warning(Moment.epoch()))
      }
    }

    for index, build in copy app.bench.used.builds {
      planned = app.planned()
      damaged = parts_of(build.assembly.kit).last_items(if index % 4 == 3 { 2 } else { 0 })
      app.decide(:taken_apart(Teardown {
        number: index + 1,
        damaged,
        taken_apart_at: Moment.epoch(),
      }))

      promised = planned + Int(damaged.is_empty())
      expect app.planned() >= promised
      if App.new(app.bench).planned() < promised { times_rescued += 1 }
    }

    // Nor does restoring a part lose any.
    while not app.bench.used.damaged.is_empty() {
      planned = app.planned()
      app.decide(:restored(app.restoration(0)))
      expect app.planned() >= planned
    }
  }

  // Otherwise these batches would pass even if the plan were dropped each time.
  expect times_rescued > 0
}
