// What the screen shows, and what each key does.
import extra/term_ui as ui
import extra/tui { Style }
import ./app { App }
import ./bench { Decision }
import ./dialogs
import ./offers { Offer }
import ./queue { Waiting }
import ./wording

const offer_columns = [
  ui.TableColumn { title: "Barrel", width: :at_most(20) },
  ui.TableColumn { title: "Spacers, µm" },
  ui.TableColumn { title: "Others", width: :fixed(6), align: :right },
  ui.TableColumn { title: "Effect", width: :fixed(16) },
]

// Returns the decision that a key has made, if any, for the caller to save.
pub fn show(edit app: App, now: Moment) -> Decision? {
  // A set is only built by `App.accept`, which finds that it costs nothing, or past its warning.
  claim if result is some(decision) and decision is :built(_) {
    App.accept(_, _) returned result or App.accept_despite_warning(_, _) returned decision
  }

  // She only gets past a warning by pressing y, with all of its words in the dialog.
  claim before App.accept_despite_warning(asked, _) {
    asked.offer() is some(offer)
      and ui.is_pressed(:char('y'), _, _) returned true
      and last ui.text(words, _, _, _) returned _
      and words == wording.warning(offer, asked.bench.tray)
  }

  // There's no way to take a set apart but by its dialog.
  claim if result is some(decision) and decision is :taken_apart(_) {
    dialogs.take_apart(_, _, _, _, _) returned result
  }

  heading(app)
  ui.row(height: :fill, () => {
    ui.panel("Queue", width: :percent(27), () => lens_queue(edit app))
    ui.panel(offers_title(app), width: :fill, () => offer_list(edit app))
  })

  set_rows = if app.bench.tray.limits.max_spacers is none { 9 } else { 10 }
  ui.panel("Selected set", height: :fixed(set_rows), padding: (1, 0), () => selected_set(app))
  decision = keys(edit app, now)
  confirmed = dialogs.show(edit app, now)
  decision else confirmed
}

fn keys(edit app: App, now: Moment) -> Decision? {
  var decision: Decision? = none
  if ui.has_focus("offers") and ui.is_pressed(:left, help: "lenses") { ui.focus("lenses") }
  if ui.has_focus("lenses") and ui.is_pressed(:right, help: "barrels") { ui.focus("offers") }
  if not app.offers.is_empty() and ui.is_pressed(:char('a'), help: "accept") {
    decision = app.accept(now)
  }

  if ui.is_pressed(:char('x'), help: "damage") { app.report_damage() }
  if ui.is_pressed(:char('r'), help: "restore") { app.dialog = :choose_restored(0) }
  if not app.queue.is_empty() and ui.is_pressed(:char('d'), help: "defer") {
    decision = app.defer()
  }

  if not app.bench.used.builds.is_empty() and ui.is_pressed(:char('s'), help: "sheets") {
    app.open_last_sheet()
  }

  if ui.is_pressed(:char('i'), help: "stock") { app.dialog = :stock }
  if ui.is_pressed(:char('q'), help: "quit") { ui.quit() }
  ui.key_help()
  decision
}

fn heading(app: App) {
  lenses = app.queue.size.with_noun("lens", "lenses")
  ui.column(padding: (1, 0), () => {
    ui.row(gap: 2, () => {
      ui.label("A Barrel for Each Lens", style: Style { bold: true }, width: :fill)
      ui.label("{app.bench.assembly_count().with_commas()} built")
      ui.label("{app.outlook.pairs.greatest().with_commas()} of {lenses} can be paired")
    })

    ui.with_size(height: :fixed(1), (columns, _) => {
      ui.label(wording.stock_line(app.bench.tray.spacers, columns), style: Style { dim: true })
    })

    if app.is_plan_unsaved {
      ui.text(
        "There was no room to save the plan for spacers, so a restart may lose it.",
        style: Style { color: :yellow },
      )
    }
  })
}

fn lens_queue(edit app: App) {
  fits_width = max("Fits".size, app.bench.tray.barrels.size.with_commas().size)
  columns = [
    ui.TableColumn { title: "Lens" },
    ui.TableColumn { title: "Fits", width: :fixed(fits_width), align: :right },
  ]

  row = ui.table_list("lenses", columns, app.queue.size, app.lens_row, (row, column) => {
    Waiting { lens, is_deferred } = app.queue[row]
    fits = app.outlook.pairs.partners[lens].size
    style = Style { color: if fits == 0 { :red } else if fits == 1 { :yellow } else { :usual } }
    if column == 0 {
      id = app.bench.tray.lenses[lens].id
      ui.label(if is_deferred { "{id} (later)" } else { id }, style: Style { dim: is_deferred })
    } else {
      ui.label("{fits.with_commas()}", style: style, align: :right)
    }
  })

  app.select_lens(row)
}

fn offers_title(app: App) -> Text {
  lens = app.lens() else return "Barrels"
  "Barrels for {app.bench.tray.lenses[lens].id}"
}

fn offer_list(edit app: App) {
  if app.queue.is_empty() { return ui.text("There are no lenses left.") }
  if app.offers.is_empty() { return ui.text(wording.no_barrel(app.bench.tray.limits)) }

  app.offer_row = ui.table_list(
    "offers",
    offer_columns,
    app.offers.size,
    app.offer_row,
    (row, column) => {
      offer = app.offers[row]
      match column {
        0 => ui.label(app.bench.tray.barrels[offer.pick.barrel].id)
        1 => ui.label(wording.stack(offer.pick.spacers))
        2 => ui.label("{offer.others.with_commas()}", align: :right)
        else => ui.label(wording.effect(offer), style: effect_style(offer))
      }
    },
  )
}

fn effect_style(offer: Offer) -> Style {
  Style {
    color: if offer.pairs_lost > 0 {
      :red
    } else if offer.needs_warning() {
      :yellow
    } else {
      :green
    },
  }
}

fn selected_set(app: App) {
  tray = app.bench.tray
  lens = tray.lenses[app.lens() else return]
  ui.label(
    "Lens       diameter {wording.microns(lens.diameter)}, thickness {wording.microns(lens.thickness)}"
  )

  offer = app.offer() else return
  kit = offer.pick.kit(tray)

  // The set's row may have cut these short.
  ui.text("Barrel     {kit.barrel.id}, spacers {wording.stack(kit.spacers)}")
  for line in wording.fit_lines(kit, tray.limits) { ui.label(line) }
  ui.text(wording.consequences(offer, tray).join(" "), style: effect_style(offer))
}
