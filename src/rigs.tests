// Runs the screen for a test, with no terminal and no disk.
import extra/term_ui as ui
import ./app { App }
import ./bench { Decision }
import ./decisions { bench_of, decide }
import ./samples { tray_in_files }
import ./tray { Tray }
import ./view

pub data Rig { app: App, session: ui.Session }

// Starts with files that give this tray, and a record that has these decisions.
pub fn Rig.new(
  tray: Tray = tray_in_files(),
  size: (Int, Int) = (80, 24),
  decisions: [Decision] = [],
) -> Rig {
  Rig { app: App.new(bench_of(tray, decisions)), session: ui.Session.new(size) }
}

// Types the keys, and returns the screen.
pub fn Rig.draw(edit self, keys: Str) -> Text {
  @session.send_keys(keys)
  frame = @session.render((edit provider) => with ui.View = edit provider {
    if view.show(edit @app, Moment.epoch()) is some(decision) { decide(edit @app, decision) }
  })

  frame.text()
}

pub fn words_in(drawn: Str) -> Text { drawn.replace("│", " ").words().list().join(" ") }

// Returns the words on the screen, without borders or runs of spaces.
pub fn Rig.press(edit self, keys: Str) -> Text { words_in(@draw(keys)) }

// Returns only the words in the dialog with this title, since the panels behind it repeat some.
pub fn Rig.dialog_after(edit self, keys: Str, title: Str) -> Text? {
  screen = @draw(keys)
  lines = screen.lines()
  top = try lines.find_where(line => line.contains("╭ {title} "))
  margin = lines[top].cut_text("╭ {title} ").0.char_count()
  var inside = ""
  for line in lines[top + 1..] {
    chars = line.char_list()
    if chars[margin] == '╰' { break }
    for char in chars[margin + 1..] {
      if char == '│' { break }
      inside.push_char(char)
    }
  }

  words_in(inside)
}
