// Decisions for the tests of several modules, made with no screen and no disk.
import random
import ./app { App }
import ./bench { Assembly, Bench, Decision, Teardown, parts_of }
import ./parts { Kit, Measure }
import ./tray { Part, Tray }

pub fn bench_of(tray: Tray, decisions: [Decision] = []) -> Bench {
  Bench.replay(tray, decisions) catch _ { panic("every used part has its row") }
}

pub fn built(tray: Tray, lens_id: Str, barrel_id: Str, spacers: [Measure] = []) -> Decision {
  kit = Kit {
    lens: tray.lenses.first_where(lens => lens.id == lens_id) else panic("it's listed"),
    barrel: tray.barrels.first_where(barrel => barrel.id == barrel_id) else panic("it's listed"),
    spacers,
  }

  :built(Assembly { kit, limits: tray.limits, accepted_at: Moment.epoch() })
}

pub fn taken_apart(number: Size, damaged: [Part] = []) -> Decision {
  :taken_apart(Teardown { number, damaged, taken_apart_at: Moment.epoch() })
}

// Proposes the selected set, which has to have no warning.
pub fn accept_unwarned(edit app: App) -> Decision {
  app.accept(Moment.epoch()) else panic("it has no warning")
}

// Proposes the selected set, past any warning.
pub fn accept_anyway(edit app: App) -> Decision {
  app.accept(Moment.epoch()) else app.accept_despite_warning(Moment.epoch())
}

// Moves the app on as main does, but saves nothing.
pub fn decide(edit app: App, decision: Decision) {
  next = app.bench_after(decision)
  app.advance(next, app.outlook_for(next))
}

pub type Move = first_offer | any_offer | defer | damage | take_apart | restore

// Selects any lens, and proposes one of the moves that can be made. Each is listed with its weight.
// Returns none if no lens is left.
pub fn draw_decision(edit app: App, odds: [(Move, Size)], edit rng: random.Rng) -> Decision? {
  if app.queue.is_empty() { return none }
  app.select_lens(rng.below(app.queue.size))
  moves = odds.flat_map(((move, weight)) => List.filled(weight, move))
  loop {
    move = moves[rng.below(moves.size)]
    if propose(edit app, move, edit rng) is some(decision) { return decision }
  }
}

// Returns none if the move can't be made. A lens that has no offer is deferred.
fn propose(edit app: App, move: Move, edit rng: random.Rng) -> Decision? {
  match move {
    :first_offer | :any_offer => {
      if app.offers.is_empty() { return app.defer() }
      app.offer_row = if move is :any_offer { rng.below(app.offers.size) } else { 0 }
      accept_anyway(edit app)
    }
    :defer => app.defer()
    :damage => :damaged(try rng.choice(app.bench.tray.parts()))
    :take_apart => {
      builds = app.bench.used.builds
      standing = List.filled_by(builds.size, at => at).filter(at => builds[at].stands())
      at = try rng.choice(standing)
      taken_apart(at + 1, parts_of(builds[at].assembly.kit).filter(_ => rng.below(4) == 0))
    }
    :restore => {
      count = app.bench.used.damaged.size
      if count == 0 { none } else { :restored(app.restoration(rng.below(count))) }
    }
  }
}
