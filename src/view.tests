// A Session runs the view with no terminal.
import ./bench { Bench }
import ./samples { barrel, lens, tray_in_files, tray_of }
import ./tray { Tray }

const down = "\x1b[B"
const right = "\x1b[C"
const left = "\x1b[D"

type Rig { app: App, session: ui.Session }

fn Rig.new(tray: Tray = tray_in_files(), size: (Int, Int) = (80, 24)) -> Rig {
  Rig { app: App.new(Bench.new(tray)), session: ui.Session.new(size) }
}

// Types the keys, and returns the words on the screen, without borders or runs of spaces.
fn Rig.press(edit self, keys: Str) -> Text {
  @session.send_keys(keys)
  frame = @session.render((edit provider) => with ui.View = edit provider { show(edit @app) })
  frame.text().replace("│", " ").words().list().join(" ")
}

test "a lens appears with its barrels, their spacers and their effect on the others" {
  var rig = Rig()
  screen = rig.press("")
  expect screen.contains("2 of 2 lenses can be paired Spacers in stock: 2 of 10 µm, 1 of 20 µm")
  expect screen.contains("L1 2 B2 none 1 no loss L2 1 B1 20 + 10 0 ! loses 1 pair")
  expect screen.contains("Clearance 12 µm (limits 10 to 20) Length 15,000 µm")
  expect screen.contains("No pair is lost. 1 other lens can still be paired.")
}

test "selecting a barrel spells out its warning" {
  var rig = Rig()
  expect rig.press(right + down)
    .contains("from 2 to 1, counting this one. It leaves L2 with no partner.")
}

test "selecting another lens starts at its best barrel" {
  var rig = Rig()
  expect rig.press(right + down + left + down).contains("Barrels for L2")
  expect rig.app.offer()?.pick.barrel == 0
}

test "a lens with no barrel, and an empty queue, say so" {
  var rig = Rig(tray_of([lens("L1")], [barrel("B1", short_by: 10)]))
  expect rig.press(right + down).contains("No barrel fits this lens")
  rig = Rig(tray_of([], []))
  expect rig.press(right + down).contains("There are no lenses left.")
}

test "a screen of any size can be drawn" (columns: u8, rows: u8) {
  var rig = Rig(size: (Int(columns), Int(rows)))
  _ = rig.press(right + down)
}
