// The dialogs that open over the queue. While one is open, it takes every key.
import extra/term_ui as ui
import extra/tui { Style }
import ./app { App, Forecast, Marks }
import ./bench { Decision, Restoration }
import ./notice { ChangedRow }
import ./sheet
import ./tray { Part }
import ./wording

const width = ui.Length.fixed(68)

// Returns the decision that a key has confirmed, if any.
pub fn show(edit app: App, now: Moment) -> Decision? {
  match try app.dialog {
    :warning => return warning(edit app, now)
    :choose_damaged(parts, row) => choose_damaged(edit app, parts, row)
    :confirm_damaged(part, forecast) => return confirm_damaged(edit app, part, forecast)
    :choose_restored(row) => choose_restored(edit app, row)
    :confirm_restored(chosen, forecast) => return confirm_restored(edit app, chosen, forecast)
    :sheet(number) => build_sheet(edit app, number, now)
    :go_to_sheet(from, typed, refused) => go_to_sheet(edit app, from, typed, refused)
    :take_apart(marks, row, forecast) => return take_apart(edit app, marks, row, forecast, now)
    :stock => stock_list(edit app)
    :changed_rows(changes) => changed_rows(edit app, changes)
    :failure(message) => failure(edit app, message)
  }

  none
}

fn warning(edit app: App, now: Moment) -> Decision? {
  offer = app.offer() else panic("a warning is about an offer")
  kit = offer.pick.kit(app.bench.tray)
  question = "Put {kit.lens.id} in {kit.barrel.id}?"
  if not is_confirmed(
    edit app,
    "Warning",
    question,
    wording.warning(offer, app.bench.tray),
    "accept anyway",
  ) {
    return none
  }

  app.accept_despite_warning(now)
}

fn choose_damaged(edit app: App, parts: [Part], row: Size) {
  ui.dialog("parts", "Which part is damaged?", height: :fixed(14), gap: 1, () => {
    selected = ui.list("parts", parts.size, row, at => ui.label(wording.part_name(parts[at])))
    if selected != row { app.dialog = :choose_damaged(copy parts, selected) }
    if not parts.is_empty() and ui.is_pressed(:enter, help: "choose") {
      app.choose_damaged(parts[selected])
    }

    if ui.is_pressed(:escape, help: "go back") { app.dialog = none }
    ui.key_help()
  })
}

fn confirm_damaged(edit app: App, part: Part, forecast: Forecast) -> Decision? {
  effect = wording.damage(forecast)
  question = "Take {wording.part_name(part)} out of use?"
  if not is_confirmed(edit app, "Damaged part", question, effect, "it's damaged") { return none }
  :damaged(part)
}

fn choose_restored(edit app: App, row: Size) {
  count = app.bench.used.damaged.size
  if count == 0 {
    return ui.dialog("none damaged", "Restore a part", gap: 1, () => {
      ui.text("There's nothing to restore. No part is out as damaged.")
      close_keys(edit app)
    })
  }

  ui.dialog("restore", "Restore which part?", height: :fixed(14), gap: 1, () => {
    selected =
      ui.list("damaged", count, row, at => ui.label(wording.part_name(app.restoration(at).part)))
    if selected != row { app.dialog = :choose_restored(selected) }
    if ui.is_pressed(:enter, help: "choose") { app.choose_restored(selected) }
    if ui.is_pressed(:escape, help: "go back") { app.dialog = none }
    ui.key_help()
  })
}

fn confirm_restored(edit app: App, chosen: Restoration, forecast: Forecast) -> Decision? {
  question = "Put {wording.part_name(chosen.part)} back in use?"
  var effect = wording.tallies(forecast)
  if wording.return_warning(forecast) is some(words) { effect.add("\n{words}") }
  if not is_confirmed(edit app, "Restore a part", question, effect, "restore") { return none }
  :restored(chosen)
}

// Only y confirms, so that pressing twice on the key that opened this can't get past it.
fn is_confirmed(edit app: App, title: Str, question: Str, effect: Str, yes: Str) -> Bool {
  var said_yes = false
  ui.dialog("confirm", title, width: width, gap: 1, () => {
    ui.text(question, style: Style { bold: true })
    ui.text(effect, style: Style { color: :yellow })
    said_yes = ui.is_pressed(:char('y'), help: yes)
    if ui.is_pressed(:char('n'), help: "go back") or ui.is_pressed(:escape) { app.dialog = none }
    ui.key_help()
  })

  said_yes
}

fn build_sheet(edit app: App, number: Size, now: Moment) {
  build = app.bench.used.builds[number - 1]
  title = "sheets/{sheet.file_name(number, sheet.kind_of(build))}"
  ui.dialog("sheet", title, width: width, () => {
    // A long sheet scrolls by itself, so that its keys stay in view.
    ui.scroll("sheet", takes_focus: false, height: :fit, () => ui.text(sheet.text(number, build)))
    if number > 1 and ui.is_pressed(:left, help: "earlier") { app.dialog = :sheet(number - 1) }
    if number < app.bench.used.builds.size and ui.is_pressed(:right, help: "later") {
      app.dialog = :sheet(number + 1)
    }

    if ui.is_pressed(:char('g'), help: "go to") { app.dialog = :go_to_sheet(number, "", none) }
    if build.stands() and ui.is_pressed(:char('t'), help: "take apart") {
      app.open_take_apart(number, now)
    }

    close_keys(edit app)
  })
}

fn go_to_sheet(edit app: App, from: Size, typed: Str, refused: Text?) {
  ui.dialog("go to", "Go to which sheet?", gap: 1, () => {
    var edited: Text = typed
    is_entered =
      ui.text_input("number", edit edited, placeholder: "Type its number, and press Enter")
    edited = edited.bytes.filter(byte => byte.is_digit()).utf8_lossy()
    if edited != typed { app.dialog = :go_to_sheet(from, edited, none) }
    if is_entered and not typed.is_empty() { app.go_to_sheet(from, typed) }

    if refused is some(number) {
      ui.text("There's no sheet {number}.", style: Style { color: :yellow })
    }

    if ui.is_pressed(:escape, help: "cancel") { app.dialog = :sheet(from) }
    ui.key_help()
  })
}

pub fn take_apart(
  edit app: App,
  marks: Marks,
  row: Size,
  forecast: Forecast,
  now: Moment,
) -> Decision? {
  // **She's always warned.** Only y takes a set apart, with the forecast's warning in the dialog.
  claim if result is some(decision) {
    decision == marks.decision(now)
      and ui.is_pressed(:char('y'), _, _) returned true
      and if wording.return_warning(forecast) is some(words) {
        any ui.text(shown, _, _, _) returned _ { shown == words }
      }
  }

  var said_yes = false
  title = "Take assembly {wording.sheet_number(marks.number)} apart?"
  ui.dialog("take apart", title, width: width, height: :fixed(16), gap: 1, () => {
    // The list has what room is left, so that it can't push a warning off the screen.
    selected = ui.list("marks", marks.parts.size, row, at => {
      state = if marks.is_damaged[at] { "damaged" } else { "good   " }
      ui.label("{state}  {wording.part_name(marks.parts[at])}")
    })

    show_forecast(forecast)
    if selected != row { app.dialog = :take_apart(marks, selected, forecast) }
    help = if marks.is_damaged[selected] { "mark good" } else { "mark damaged" }
    if ui.is_pressed(:char(' '), help: help) { app.toggle_mark(marks, selected, now) }

    said_yes = ui.is_pressed(:char('y'), help: "take apart")
    if ui.is_pressed(:char('n'), help: "go back") or ui.is_pressed(:escape) {
      app.dialog = :sheet(marks.number)
    }

    ui.key_help()
  })

  if said_yes { marks.decision(now) } else { none }
}

fn show_forecast(forecast: Forecast) {
  ui.text(wording.tallies(forecast))
  if wording.return_warning(forecast) is some(words) {
    ui.text(words, style: Style { color: :yellow })
  }
}

fn stock_list(edit app: App) {
  drawers = wording.drawers(app.bench.tray.spacers)
  ui.dialog("stock", "Spacers in stock", height: :fixed(14), gap: 1, () => {
    if drawers.is_empty() { ui.label("None are listed.") }
    ui.scroll_list("drawers", drawers.size, at => ui.label(drawers[at]))
    close_keys(edit app)
  })
}

fn changed_rows(edit app: App, changes: [ChangedRow]) {
  ui.dialog("changed", "Changed measurements", width: width, height: :fixed(20), gap: 1, () => {
    ui.text(
      "These parts' rows no longer agree with their build sheets.\nThe parts still count as used.",
      style: Style { color: :yellow },
    )
    ui.scroll_list("changes", changes.size, at => ui.text(wording.changed_row(changes[at])))
    close_keys(edit app)
  })
}

fn failure(edit app: App, message: Str) {
  ui.dialog("failure", "Couldn't save", width: width, gap: 1, () => {
    ui.text(message, style: Style { color: :red })
    close_keys(edit app)
  })
}

fn close_keys(edit app: App) {
  if ui.is_pressed(:enter, help: "close") or ui.is_pressed(:escape) { app.dialog = none }
  ui.key_help()
}
