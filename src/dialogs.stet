// The dialogs that open over the queue. While one is open, it takes every key.
import extra/term_ui as ui
import extra/tui { Style }
import ./app { App }
import ./bench { Decision }
import ./ledger
import ./sheet
import ./wording

const width = ui.Length.fixed(68)

// Returns the decision that a key has confirmed, if any.
pub fn show(edit app: App, now: Moment) -> Decision? {
  match try app.dialog {
    :warning => return warning(edit app, now)
    :sheet(number) => build_sheet(edit app, number)
    :failure(message) => failure(edit app, message)
  }

  none
}

// This takes a key of its own, so that pressing `a` twice can't get past it.
fn warning(edit app: App, now: Moment) -> Decision? {
  offer = app.offer() else panic("a warning is about an offer")
  kit = offer.pick.kit(app.bench.tray)
  sentences = wording.consequences(offer, app.bench.tray)
  var decision: Decision? = none
  ui.dialog("warning", "Warning", width: width, gap: 1, () => {
    ui.text("Put {kit.lens.id} in {kit.barrel.id}?", style: Style { bold: true })
    ui.text(sentences.join("\n"), style: Style { color: :yellow })
    if ui.is_pressed(:char('y'), help: "accept anyway") {
      decision = app.accept_despite_warning(now)
    }

    if ui.is_pressed(:char('n'), help: "go back") or ui.is_pressed(:escape) { app.dialog = none }
    ui.key_help()
  })

  decision
}

fn build_sheet(edit app: App, number: Int) {
  assemblies = app.bench.assemblies()
  ui.dialog("sheet", "sheets/{ledger.sheet_name(number)}", width: width, () => {
    ui.text(sheet.text(number, assemblies[number - 1]))
    if number > 1 and ui.is_pressed(:left, help: "earlier") { app.dialog = :sheet(number - 1) }
    if number < assemblies.size and ui.is_pressed(:right, help: "later") {
      app.dialog = :sheet(number + 1)
    }

    close_keys(edit app)
  })
}

fn failure(edit app: App, message: Str) {
  ui.dialog("failure", "Couldn't save", width: width, gap: 1, () => {
    ui.text(message, style: Style { color: :red })
    close_keys(edit app)
  })
}

fn close_keys(edit app: App) {
  if ui.is_pressed(:enter, help: "close") or ui.is_pressed(:escape) { app.dialog = none }
  ui.key_help()
}
