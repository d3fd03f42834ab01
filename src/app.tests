import ./samples { workshop }

fn App.decide(edit self, decision: Decision) { @advance(@bench_after(decision)) }

fn App.planned(self) -> Int { @outlook.plan_after(none).size }

// Selects the first lens that has a set which loses no pair and leaves spacers for all the others.
fn App.select_safe_set(edit self) -> Bool {
  for row in 0..@queue.size {
    @select_lens(row)
    @offer_row = @offers.find_where(
      offer => offer.pairs_lost == 0 and offer.supplied == offer.others
    ) else continue
    return true
  }

  false
}

test "a full plan isn't lost from one decision to the next, though spacers are tight" {
  var times_rescued = 0
  for seed in 0..12 {
    var app = App.new(Bench.new(workshop(u64(seed), 20, 12)))
    if not app.select_safe_set() { continue }

    // Having been promised spacers for all the others, she can build every one of them.
    for left in reverse 0..app.outlook.pairs.greatest() {
      expect app.select_safe_set()
      app.decide(app.accept(Moment.epoch()) else app.accept_despite_warning(Moment.epoch()))
      expect app.planned() == left
      if App.new(app.bench).planned() < left { times_rescued += 1 }

      // Nor is it lost by deferring, or by damage to a barrel that it has no use for.
      app.decide(app.defer() else continue)
      expect app.planned() == left
      kits = app.outlook.plan_after(none)
      unplanned =
        app.bench.tray.barrels.first_where(barrel => kits.all(kit => kit.barrel != barrel))
      app.decide(:damaged(:barrel(unplanned?.id else continue)))
      expect app.planned() == left
    }
  }

  // Otherwise these batches would pass even if the plan were dropped each time.
  expect times_rescued > 0
}
