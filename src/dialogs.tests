import ./decisions { built, taken_apart }
import ./keyboard { backspace, down, escape, left, right, up }
import ./pairs { Pick }
import ./parts { Measure }
import ./rigs { Rig }
import ./samples { barrel, eight_drawers, lens, separate_pairs, tray_of, with_drawers }

const marks_title = "Take assembly 0001 apart?"
const notice_title = "Changed measurements"

fn Rig.restorable(edit self) -> Text {
  listed = @dialog_after("r", "Restore which part?") else panic("it's shown")
  _ = @press(escape)
  listed.trim_suffix(" enter choose escape go back")
}

// What the notice has to say of a part, given each of its measurements then and now.
fn expected_entry(number: Int, part: Str, measured: [(Text, Int, Int)]) -> Text {
  changes = measured
    .filter(((_, then, now)) => then != now)
    .map(((name, then, now)) => "{name} was {then.with_commas()} µm, now {now.with_commas()} µm")
  if changes.is_empty() { "" } else { "Sheet 000{number}, {part}: {changes.join("; ")} " }
}

type Fate = stands | taken_apart | taken_apart_damaged | built_again | damaged | unused
type Drift = Int where -1 <= it <= 1

// --- A set's warning ---

test "a set with a warning is accepted only by y" {
  var rig = Rig()
  expect rig.press(right + down + "aa\r").contains("Put L1 in B1?")
  expect not rig.press(each("n", escape)).contains("Put L1")
  expect rig.press("y").contains("0 built")
  expect rig.press("ay").contains("Barrel B1")
  expect rig.press("\r").contains("1 built 0 of 1 lens can be paired")
}

test "a warning says all that a set does to the others, on a small screen too" {
  var rig = Rig(samples.every_harm(), each((80, 24), (50, 16)))
  expect rig.dialog_after(right + down + "a", "Warning")
    == [
      "Put L1 in B1?",
      "This lowers the greatest number of pairs from 4 to 3, counting this one.",
      "It leaves L2 with no partner.",
      "Spacers may run short: enough were found for 1 of the 2 other lenses that could be paired.",
      "y accept anyway n go back",
    ].join(" ")
}

test "the selection can't move from under a warning" {
  var rig = Rig()
  expect rig.press(right + down + "a" + up + "\t" + left + down + "y").contains("Lens L1")
  expect rig.app.bench.used.builds[0].assembly.kit.barrel.id == "B1"
}

// --- Reporting damage ---

test "the parts to report start with the selected set's, and include all the others" {
  var rig = Rig()
  _ = rig.press(down + "x")
  expect rig.app.dialog == :choose_damaged(
    [:lens("L2"), :barrel("B1"), :spacer(20), :spacer(10), :barrel("B2"), :lens("L1")],
    0,
  )
}

test "there's no spacer to report from an empty drawer" {
  var rig = Rig(tray_of([], [], [10, 20]))
  _ = rig.press("x\ryx")
  expect rig.app.dialog == :choose_damaged([:spacer(20)], 0)
}

test "a damaged lens leaves the queue, unless she goes back" {
  var rig = Rig()
  _ = rig.press(each("x" + escape, "x\rn"))
  expect rig.app.bench.decisions.is_empty() and rig.app.dialog is none
  expect rig.press(down + "x\ry").contains("1 of 1 lens can be paired")
  expect rig.press("x\ry").contains("There are no lenses left.")
}

test "a damaged barrel is taken off every offer, once she has seen what that costs" {
  var rig = Rig()
  screen = rig.press("x" + down + "\r\r")
  expect screen.contains("Take barrel B2 out of use") and screen.contains("pairs from 2 to 1.")
  expect not rig.press("y").contains("B2")
  expect rig.press("").contains("Barrels for L1")
}

test "a damaged spacer is one of its thickness" {
  var rig = Rig()
  screen = rig.press("x" + down + down + "\r")
  expect screen.contains("pairs stays at 2.") and not screen.contains("run short")
  expect rig.press("y").contains("Spacers in stock: 1 of 10 µm, 1 of 20 µm")
}

test "she's told if a damaged spacer leaves too few for all the pairs" {
  barrels = [barrel("B1", short_by: 10), barrel("B2", short_by: 10)]
  var rig = Rig(tray_of([lens("L1"), lens("L2")], barrels, [10, 10]))
  dialog = rig.dialog_after("x" + down + down + "\r", "Damaged part") else panic("it asks")
  expect dialog.contains("Spacers may run short: enough were found for 1 of the 2 pairs.")
}

test "reporting another lens doesn't change the set that a accepts" {
  var rig = Rig(tray_of(["L1", "L2", "L3"].map(id => lens(id)), ["B1", "B2"].map(id => barrel(id))))
  expect rig.press(down + right + down + "x" + down.repeat(3) + "\r").contains("Take lens L1")
  _ = rig.press("ya")
  kit = rig.app.bench.used.builds[0].assembly.kit
  expect (kit.lens.id, kit.barrel.id) == ("L2", "B2")
}

// --- Restoring a part ---

test "r says so if there's nothing to restore" {
  var rig = Rig()
  before = rig.draw("")
  expect rig.press("ry").contains("There's nothing to restore.")
  expect rig.draw(each("\r", escape)) == before and rig.app.bench.decisions.is_empty()
}

test "r lists damaged parts latest first, and the one that's chosen leaves the list" {
  var rig = Rig(tray_of([lens("L1")], [barrel("B1", short_by: 10)], [10, 10]))
  _ = rig.press("at " + down + " y\r" + "x" + down + "\ry" + "x\ry")
  expect rig.restorable() == "lens L1 a spacer of 10 µm a spacer of 10 µm barrel B1"

  _ = rig.press("r" + down + "\ryx\ry")
  expect rig.restorable() == "a spacer of 10 µm lens L1 a spacer of 10 µm barrel B1"
  _ = rig.press("r" + down + down + "\ry")
  expect rig.restorable() == "a spacer of 10 µm lens L1 barrel B1"
}

test "only y restores a part" {
  var rig = Rig()
  before = rig.draw("x\ry")
  expect rig.press("r\r\rr").contains("Put lens L1 back in use?")
  expect rig.draw(each("n", escape)) == before and rig.app.bench.decisions.size == 1
}

test "a restored lens is selected, and isn't deferred, but other parts leave the selection alone" {
  var rig =
    Rig(tray_of(["L1", "L2", "L3"].map(id => lens(id)), ["B1", "B2", "B3"].map(id => barrel(id))))
  _ = rig.press("d" + down + down + "x\ry" + "x" + down + "\ry" + down + right + down)
  screen = rig.press("r\ry")
  expect screen.contains("Barrels for L3") and screen.contains("Barrel B3, spacers")
  expect rig.press("r\ry").contains("Barrels for L1")
  expect rig.app.queue == Rig(rig.app.bench.received).app.queue
}

// --- Reading the sheets ---

test "earlier sheets can be read again" {
  var rig = Rig()
  expect not rig.press("s").contains("BUILD SHEET")
  expect rig.press("a\ra\rs" + right).contains("BUILD SHEET 0002")
  expect rig.press(left + left).contains("BUILD SHEET 0001")
}

test "each sheet on the screen has its own assembly's parts" {
  var rig = Rig()
  second = rig.dialog_after("a\ra", "sheets/assembly-0002.txt") else panic("it's shown")
  expect second.contains("Lens L2") and second.contains("Barrel B1")
  first = rig.dialog_after(left, "sheets/assembly-0001.txt") else panic("it's shown")
  expect first.contains("Lens L1") and first.contains("Barrel B2")
  expect rig.dialog_after(right, "sheets/assembly-0002.txt") == second
}

test "a sheet's keys fit on one line" {
  var rig = Rig(samples.small())
  expect rig.draw("a\ra\ra" + left)
    .contains("│ left earlier  right later  g go to  t take apart  enter close ")
}

test "g goes to a sheet by its number, with or without leading zeros" {
  var rig = Rig(separate_pairs(12))
  _ = rig.press("a\r".repeat(12) + "s")
  for (typed, number) in [
    ("1", 1),
    ("0012", 12),
    ("0".repeat(80) + "7", 7),
    ("19{backspace}0", 10),
    ("#µ1,1", 11),
  ] {
    expect rig.press("g{typed}\r").contains("BUILD SHEET {number.zero_pad(4)}")
  }
}

test "a number with no sheet says so and asks again, and Escape cancels" {
  var rig = Rig(samples.small())
  sheet = rig.draw("a\ra\ra" + left)
  typed = each("4", "0", "0000", "9".repeat(25))
  expect rig.press("g{typed}\r").contains("There's no sheet {typed}.")
  expect rig.press("3\r").contains("BUILD SHEET 0003")
  expect rig.dialog_after(left + "g\r1tyq", "Go to which sheet?") == "1 escape cancel"
  expect rig.draw(escape) == sheet and rig.app.bench.decisions.size == 3
}

// --- Taking a set apart ---

test "t lists a set's parts, all good, and Space marks one damaged or good again" {
  var rig = Rig(samples.small())
  listed = rig.dialog_after(right + down + "ayt", marks_title) else panic("it asks")
  expect listed
    == [
      "good barrel B1 good a spacer of 25 µm good a spacer of 10 µm good a spacer of 10 µm",
      "good lens L1 The number built goes from 1 to 0. The number that can be paired goes from 1 to 3.",
      "space mark damaged y take apart n go back",
    ].join(" ")
  expect rig.press(down.repeat(3) + " ").contains("damaged a spacer of 10 µm")
  expect rig.dialog_after(" ", marks_title) == listed
}

test "only y takes a set apart, and going back forgets the marks" {
  var rig = Rig(samples.small())
  sheet = rig.draw("a")
  expect rig.press("t tt\raxdsq").contains("damaged barrel B2")
  expect rig.draw(each("n", escape)) == sheet and rig.app.bench.decisions.size == 1
  expect rig.press("ty").contains("Damaged: none")
}

test "a void sheet can be read again, though nothing stands, but not taken apart" {
  var rig = Rig(samples.small())
  void = rig.draw("aty")
  expect void.contains("sheets/assembly-0001-void.txt") and void.contains("0 built")
  expect not void.contains("take apart") and rig.draw("ty") == void and rig.draw("\rs") == void
}

test "a lens that comes back is selected in its own place, and otherwise the selection stays" {
  var rig = Rig(
    tray_of(["L1", "L2", "L3", "L4"].map(id => lens(id)), ["B1", "B2", "B3"].map(id => barrel(id)))
  )
  _ = rig.press(down + "d" + down + down + "a\r" + down + down + right + down + "st")
  if each(true, false) {
    screen = rig.press("y\r")
    expect rig.app.queue == Rig(rig.app.bench.received).app.queue
    expect screen.contains("Barrels for L2") and rig.app.offer_row == 0
  } else {
    screen = rig.press(down + " y\r")
    expect screen.contains("Barrels for L4") and screen.contains("Barrel B3, spacers")
  }
}

test "a long sheet hides no key, and a long list of parts no warning" {
  spacers = List<Measure>.filled_by(12, at => 2048 >> at)
  barrels = [barrel("B1", short_by: spacers.sum())]
  var rig = Rig(tray_of([lens("L1")], barrels, spacers), each((80, 24), (50, 16)))
  expect rig.dialog_after("a", "sheets/assembly-0001.txt") is some(sheet)
    and sheet.contains("t take apart")
  asked = rig.dialog_after("t" + down.repeat(13) + " ", marks_title) else panic("it asks")
  expect asked.contains("damaged lens L1") and asked.contains("lowers their sum from 1 to 0.")
}

// --- The list of drawers ---

test "i lists every drawer, thinnest first, and closing it changes nothing" {
  var rig = Rig(with_drawers(eight_drawers))
  before = rig.draw(down + right + down)
  list = rig.dialog_after("i", "Spacers in stock") else panic("it's shown")
  expect list.starts_with(
    "3,000 of 5 µm 40 of 10 µm 20 of 15 µm 20 of 20 µm 20 of 25 µm 12 of 50 µm 6 of 75 µm 0 of 100 µm"
  )

  // The list takes every key, so none of these reaches the queue.
  _ = rig.press(left + up + "\taxdq")
  expect rig.draw(each("\r", escape)) == before and rig.app.bench.decisions.is_empty()
  expect rig.app.offer()?.pick == Pick { lens: 1, barrel: 1, spacers: [] }
}

test "scrolling reaches each of 40 thicknesses, on a small screen too" {
  drawers = List<(Measure, Size)>.filled_by(40, at => (5 * (40 - at), at))
  var rig = Rig(with_drawers(drawers), each((80, 24), (50, 16), (40, 10))), seen = ""
  for keys in ["i"] + List.filled(40, down) {
    seen += " {rig.dialog_after(keys, "Spacers in stock") else panic("it's shown")} "
  }

  for (thickness, count) in drawers { expect seen.contains(" {count} of {thickness} µm") }
}

test "i says so if there are no drawers" {
  var rig = Rig(tray_of([], []))
  expect rig.press("i").contains("None are listed.")
  expect not rig.press(down + escape).contains("None are listed.")
}

// --- The notice of changed rows ---

test "a start lists just the parts of standing sets whose rows have changed, in the sheets' order" (
  rows: [(Fate, [Drift; 4]); 3],
  are_reordered: Bool,
) {
  // A lens and a barrel may have the same id. The last pair is built first.
  was = tray_of(["P1", "P2", "P3"].map(id => lens(id)), ["P2", "P3", "P1"].map(id => barrel(id)))
  var now = copy was, decisions = List<Decision>(), sheets = 0, expected = ""
  for at, (fate, drift) in reverse rows {
    now.lenses[at].diameter += drift[0]
    now.lenses[at].thickness += drift[1]
    now.barrels[at].bore += drift[2]
    now.barrels[at].seat += drift[3]
    parts = [Part.lens(was.lenses[at].id), Part.barrel(was.barrels[at].id)]
    if fate is :damaged { decisions.append(parts.map(part => Decision.damaged(part))) }
    if fate is :damaged | :unused { continue }

    building = built(was, was.lenses[at].id, was.barrels[at].id)
    decisions.push(building)
    sheets += 1
    if fate is not :stands {
      damaged = parts.first_items(if fate is :taken_apart_damaged { 2 } else { 0 })
      decisions.push(taken_apart(sheets, damaged))
      if fate is not :built_again { continue }
      decisions.push(building)
      sheets += 1
    }

    expected += expected_entry(sheets, "lens {was.lenses[at].id}", [
      ("diameter", 25_000, 25_000 + drift[0]),
      ("thickness", 5_000, 5_000 + drift[1]),
    ])
    expected += expected_entry(sheets, "barrel {was.barrels[at].id}", [
      ("bore", 25_015, 25_015 + drift[2]),
      ("seat", 10_000, 10_000 + drift[3]),
    ])
  }

  if are_reordered {
    now.lenses.reverse()
    now.barrels.reverse()
  }

  var rig = Rig(now, decisions: decisions)
  said = rig.dialog_after("", notice_title)
  expect (said is none) == expected.is_empty()
  if said is some(words) {
    expect words.cut_text("still count as used. ").1 == "{expected}enter close"
  }
}

test "the notice of changed rows scrolls through 40 sheets, takes every key, and changes nothing" {
  var tray = samples.staircase()
  decisions = List.filled_by(40, at => built(tray, "L{at + 1}", "B{40 - at}", [50, 50]))
  for edit its_lens in tray.lenses { its_lens.thickness += 1 }
  var rig = Rig(tray, each((80, 24), (50, 16)), decisions), seen = ""
  expect rig.dialog_after("", notice_title) is some(top)
    and top.contains("as used. Sheet 0001, lens L1:")
    and not top.contains("0040")
  for keys in ["axrdsiq"] + List.filled(80, down) {
    shown = rig.dialog_after(keys, notice_title) else panic("it's still shown")
    expect shown.contains("still count as used") and shown.ends_with("enter close")
    seen += shown
  }

  for at in 0..40 {
    expect seen.contains("Sheet {(at + 1).zero_pad(4)}, lens L{at + 1}:")
  }

  expect rig.press(each("\r", escape)).contains("40 built") and rig.app.dialog is none
  expect rig.app.bench.decisions == decisions
}

test "a long id cuts nothing from the notice of changed rows" {
  id = "X".repeat(each(20, 60))
  was = tray_of([lens(id)], [barrel("B1")])
  var rig = Rig(tray_of([lens(id, 1, 1)], was.barrels), decisions: [built(was, id, "B1")])
  expect rig.dialog_after("", notice_title) is some(words)
    and words.contains(
      "{id}: diameter was 25,000 µm, now 25,001 µm; thickness was 5,000 µm, now 4,999 µm"
    )
}
