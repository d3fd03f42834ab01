import ./decisions { built }
import ./keyboard { down, left, right }
import ./parts { Measure }
import ./rigs { Rig, words_in }
import ./samples { barrel, eight_drawers, lens, limited, separate_pairs, tray_of, with_drawers }
import ./stock { Stock }
import ./tray { Tray }

fn Rig.offers_panel(edit self) -> Text? { @dialog_after("", "Barrels for L1") }

fn Rig.stock_line(edit self) -> Text { @draw("").lines()[1].trim() }

// The words that begin with four digits.
fn bare_numbers(screen: Str) -> List<Str> {
  screen.split_in(ascii_set(" ,.:()"))
    .filter(word => word.size >= 4 and word.bytes[..4].all(byte => byte.is_digit()))
}

// --- The queue and the offers ---

test "a lens appears with its barrels, their spacers and their effect on the others" {
  var rig = Rig()
  screen = rig.press("")
  expect screen.contains("2 of 2 lenses can be paired Spacers in stock: 2 of 10 µm, 1 of 20 µm")
  expect screen.contains("L1 2 B2 none 1 no loss L2 1 B1 20 + 10 0 ! loses 1 pair")
  expect screen.contains("Clearance 12 µm (limits 10 to 20) Length 15,000 µm")
  expect screen.contains("Length 15,000 µm (limits 15,000 to 15,004)")
  expect screen.contains("No pair is lost. 1 other lens can still be paired.")
}

test "selecting another lens starts at its best barrel" {
  var rig = Rig()
  expect rig.press(right + down + left + down).contains("Barrels for L2")
  expect rig.app.offer()?.pick.barrel == 0
}

test "the last of a long list of barrels can be reached, and accepted" {
  var rig = Rig(tray_of([lens("L1")], List.filled_by(120, at => barrel("B{at + 1}"))))
  expect rig.press("").contains("L1 120 B1 none")
  expect rig.press(right + down.repeat(119)).contains("B120 none 0 no loss")
  expect rig.press("a").contains("Barrel B120:")
}

test "a lens with no barrel, and an empty queue, say so" {
  var rig = Rig(tray_of([lens("L1")], [barrel("B1", short_by: 10)]))
  expect rig.press(right + down).contains("No barrel fits this lens")
  rig = Rig(tray_of([], []))
  expect rig.press(right + down).contains("There are no lenses left.")
}

test "a lens with no barrel is told of the limit on spacers, if there is one" {
  var tray = samples.stepped()
  tray.barrels.retain(its_barrel => its_barrel.id == "B4")
  var rig = Rig(limited(tray, 1))
  expect rig.offers_panel()
    == "No barrel fits this lens with the spacers in stock and a limit of 1."
  rig = Rig(Tray { ..tray, spacers: Stock {} })
  expect rig.offers_panel() == "No barrel fits this lens with the spacers in stock."
}

// --- The selected set ---

test "she can read a set's whole stack before she accepts it" {
  spacers: List<Measure> = [1000, 500, 200, 100, 50, 20, 5]
  var rig = Rig(tray_of([lens("L1")], [barrel("B1", short_by: 1875)], spacers))
  expect rig.press("").contains("1000 + 500 + 200 + 100 + 50 + 20 + 5")
}

test "every part of the selected set is named in full, with long ids and stacks too" {
  prefix = "X".repeat(each(1, 12, 19, 36))
  spacers = List<Measure>.filled_by(each(1..=12), at => 2048 >> at)
  barrels = ["-B1", "-B2"].map(ending => barrel(prefix + ending, short_by: spacers.sum()))
  var rig = Rig(tray_of([lens(prefix + "-L1")], barrels, spacers))
  for (keys, ending) in [(right, "-B1"), (down, "-B2")] {
    (above, some(selected)) = rig.press(keys).cut_text("Selected set") else panic("it's shown")
    expect above.contains(prefix + "-L1") and selected.contains(prefix + ending)
    expect selected.contains(spacers.map(thickness => "{thickness}").join(" + "))
    expect selected.contains("No pair is lost. 0 other lenses can still be paired.")
  }
}

test "selecting a barrel spells out its warning" {
  var rig = Rig()
  expect rig.press(right + down)
    .contains("from 2 to 1, counting this one. It leaves L2 with no partner.")
}

test "the line for a limit on spacers pushes no warning and no key off the screen" {
  var rig = Rig(limited(samples.every_harm(), 2))
  rig.app.is_plan_unsaved = each(false, true)
  screen = rig.draw(right + down)
  expect words_in(screen).contains(
    [
      "Length 15,000 µm (limits 15,000 to 15,004) Spacers 0 (limit 2)",
      "This lowers the greatest number of pairs from 4 to 3, counting this one.",
      "It leaves L2 with no partner.",
      "Spacers may run short: enough were found for 1 of the 2 other lenses that could be paired.",
    ].join(" ")
  )
  expect screen.lines()[23].ends_with("q quit")
}

// --- Accepting and deferring ---

test "accepting a set shows its sheet, and then the next lens" {
  var rig = Rig()
  expect rig.press("a").contains("BUILD SHEET 0001")
  screen = rig.press("\r")
  expect screen.contains("1 built 1 of 1 lens can be paired") and screen.contains("Barrels for L2")
}

test "holding a down accepts only one set" {
  var rig = Rig()
  _ = rig.press("aaaa")
  expect rig.app.bench.assembly_count() == 1
}

test "after a decision the next lens down comes up, or else the first" {
  var rig = Rig(tray_of(["L1", "L2", "L3"].map(id => lens(id)), []))
  expect rig.press(down + "x\ry").contains("Barrels for L3")
  expect rig.press("x\ry").contains("Barrels for L1")
}

test "a deferred lens goes to the back, and the next one comes up" {
  var rig = Rig()
  screen = rig.press("d")
  expect screen.contains("Barrels for L2") and screen.contains("L1 (later)")
  expect rig.press(down + "d").contains("Barrels for L2")
}

test "a deferred lens's only partner is still protected" {
  var rig = Rig()
  expect rig.press(down + "d" + right + down + "a").contains("It leaves L2 with no partner.")
  expect rig.app.dialog == :warning
}

// --- The heading ---

test "the heading writes both of its counts with a comma" {
  var rig = Rig(separate_pairs(1_000))
  expect rig.press("").contains("1,000 of 1,000 lenses can be paired")
}

test "the stock line cuts no entry, and says how many it leaves out" {
  var rig = Rig(with_drawers(eight_drawers))
  expect rig.stock_line() == "Spacers in stock: 3,000 of 5 µm, 40 of 10 µm, 20 of 15 µm and 5 more"
}

test "at any width, each thickness is either whole on the stock line or counted as left out" (
  drawers: List<(Measure, u32)>,
  extra_columns: u8,
) {
  tray = with_drawers(drawers.first_items(40).map(((thickness, count)) => (thickness, Int(count))))
  entries = tray.spacers.counts.keys()
    .sorted()
    .map(
      thickness => "{tray.spacers.count(thickness).with_commas()} of {thickness.with_commas()} µm"
    )

  // These are all the true lines, from the one that shows the least.
  var lines: List<Text> = [if entries.is_empty() { "none" } else { "{entries.size} not shown" }]
  for shown in 1..=entries.size {
    left_out = if shown < entries.size { " and {entries.size - shown} more" } else { "" }
    lines.push(entries[..shown].join(", ") + left_out)
  }

  columns = 32 + Int(extra_columns)
  var rig = Rig(tray, (columns, 24))
  expect rig.stock_line() == lines
    .map(line => "Spacers in stock: {line}")
    .last_where(line => line.char_count() <= columns - 2)
}

// --- The whole screen ---

test "the queue's keys fit on one line" {
  var rig = Rig(samples.small())
  expect rig.draw("a\r").lines()[23]
    == "right barrels  a accept  x damage  r restore  d defer  s sheets  i stock  q quit"
}

test "a screen of any size can be drawn" (columns: u8, rows: u8) {
  var rig = Rig(size: (Int(columns), Int(rows)))
  for keys in [right + down, "a", "y", "\r", "i", down, "\r", "x", "\r"] { _ = rig.press(keys) }
  for keys in ["n", "s", "g", "2\r", "1\r", "t", " ", "y", "\r", "r", "\r", "y", "r"] {
    _ = rig.press(keys)
  }
}

test "no count on any screen lacks its comma" {
  // Once 1,000 sets are built, the next two lenses share a barrel that needs 1,200 spacers.
  var tray = separate_pairs(2_003)
  tray.spacers.counts[1] = 5_000
  tray.lenses[1_001].diameter = tray.lenses[1_000].diameter
  tray.barrels[1_000].seat -= 1_200
  decisions = List.filled_by(1_000, at => built(tray, tray.lenses[at].id, tray.barrels[at].id))
  var rig = Rig(tray, decisions: decisions)
  expect rig.press("").contains("1,000 built 1,002 of 1,003 lenses")
  for keys in ["", "a", "n" + down + down, "x\r", "nx" + down + "\r", "ni"] {
    expect bare_numbers(rig.press(keys)).is_empty()
  }

  // A sheet's number isn't a count.
  asked = rig.dialog_after("\rst ", "Take assembly 1000 apart?") else panic("it asks")
  expect asked.contains("from 1,000 to 999") and bare_numbers(asked).is_empty()

  rig = Rig(tray_of([lens("L1")], List.filled_by(1_000, at => barrel("B-{at}"))))
  expect rig.press("").contains("L1 1,000 B-0")
}
