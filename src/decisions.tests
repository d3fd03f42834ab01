// Decisions for the tests of several modules, made with no screen and no disk.
import ./app { App }
import ./bench { Assembly, Bench, Decision, Teardown }
import ./parts { Kit, Measure }
import ./tray { Part, Tray }

pub fn bench_of(tray: Tray, decisions: [Decision] = []) -> Bench {
  Bench.replay(tray, decisions) catch _ { panic("every used part has its row") }
}

pub fn built(tray: Tray, lens_id: Str, barrel_id: Str, spacers: [Measure] = []) -> Decision {
  kit = Kit {
    lens: tray.lenses.first_where(lens => lens.id == lens_id) else panic("it's listed"),
    barrel: tray.barrels.first_where(barrel => barrel.id == barrel_id) else panic("it's listed"),
    spacers,
  }

  :built(Assembly { kit, limits: tray.limits, accepted_at: Moment.epoch() })
}

pub fn taken_apart(number: Size, damaged: [Part] = []) -> Decision {
  :taken_apart(Teardown { number, damaged, taken_apart_at: Moment.epoch() })
}

// Proposes the selected set, which has to have no warning.
pub fn accept_unwarned(edit app: App) -> Decision {
  app.accept(Moment.epoch()) else panic("it has no warning")
}

// Proposes the selected set, past any warning.
pub fn accept_anyway(edit app: App) -> Decision {
  app.accept(Moment.epoch()) else app.accept_despite_warning(Moment.epoch())
}

// Moves the app on as main does, but saves nothing.
pub fn decide(edit app: App, decision: Decision) {
  next = app.bench_after(decision)
  app.advance(next, app.outlook_for(next))
}
