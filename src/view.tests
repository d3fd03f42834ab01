// A Session runs the view with no terminal.
import random
import ./decisions { bench_of, built, decide, taken_apart }
import ./keyboard { backspace, down, escape, left, right, up }
import ./model { Pile, Sketch, good_parts, pile_of }
import ./pairs { Pick }
import ./parts { Kit, Measure, SpacerLimit }
import ./samples { barrel, lens, limited, tray_in_files, tray_of }
import ./stock { Stock }
import ./tray { Part, Tray }

type Rig { app: App, session: ui.Session }

// Starts with files that give this tray, and a record that has these decisions.
fn Rig.new(
  tray: Tray = tray_in_files(),
  size: (Int, Int) = (80, 24),
  decisions: [Decision] = [],
) -> Rig {
  Rig { app: App.new(bench_of(tray, decisions)), session: ui.Session.new(size) }
}

// Types the keys, and returns the screen.
fn Rig.draw(edit self, keys: Str) -> Text {
  @session.send_keys(keys)
  frame = @session.render((edit provider) => with ui.View = edit provider {
    if show(edit @app, Moment.epoch()) is some(decision) { decide(edit @app, decision) }
  })

  frame.text()
}

fn words_in(drawn: Str) -> Text { drawn.replace("│", " ").words().list().join(" ") }

// Returns the words on the screen, without borders or runs of spaces.
fn Rig.press(edit self, keys: Str) -> Text { words_in(@draw(keys)) }

// Returns only the words in the dialog with this title, since the panels behind it repeat some.
fn Rig.dialog_after(edit self, keys: Str, title: Str) -> Text? {
  screen = @draw(keys)
  lines = screen.lines()
  top = try lines.find_where(line => line.contains("╭ {title} "))
  margin = lines[top].cut_text("╭ {title} ").0.char_count()
  var inside = ""
  for line in lines[top + 1..] {
    chars = line.char_list()
    if chars[margin] == '╰' { break }
    for char in chars[margin + 1..] {
      if char == '│' { break }
      inside.push_char(char)
    }
  }

  words_in(inside)
}

fn Rig.offers_panel(edit self) -> Text? { @dialog_after("", "Barrels for L1") }

test "a lens appears with its barrels, their spacers and their effect on the others" {
  var rig = Rig()
  screen = rig.press("")
  expect screen.contains("2 of 2 lenses can be paired Spacers in stock: 2 of 10 µm, 1 of 20 µm")
  expect screen.contains("L1 2 B2 none 1 no loss L2 1 B1 20 + 10 0 ! loses 1 pair")
  expect screen.contains("Clearance 12 µm (limits 10 to 20) Length 15,000 µm")
  expect screen.contains("Length 15,000 µm (limits 15,000 to 15,004)")
  expect screen.contains("No pair is lost. 1 other lens can still be paired.")
}

test "she can read a set's whole stack before she accepts it" {
  spacers: List<Measure> = [1000, 500, 200, 100, 50, 20, 5]
  var rig = Rig(tray_of([lens("L1")], [barrel("B1", short_by: 1875)], spacers))
  expect rig.press("").contains("1000 + 500 + 200 + 100 + 50 + 20 + 5")
}

test "every part of the selected set is named in full, with long ids and stacks too" {
  prefix = "X".repeat(each(1, 12, 19, 36))
  spacers = List<Measure>.filled_by(each(1..=12), at => 2048 >> at)
  barrels = ["-B1", "-B2"].map(ending => barrel(prefix + ending, short_by: spacers.sum()))
  var rig = Rig(tray_of([lens(prefix + "-L1")], barrels, spacers))
  for (keys, ending) in [(right, "-B1"), (down, "-B2")] {
    (above, some(selected)) = rig.press(keys).cut_text("Selected set") else panic("it's shown")
    expect above.contains(prefix + "-L1") and selected.contains(prefix + ending)
    expect selected.contains(spacers.map(thickness => "{thickness}").join(" + "))
    expect selected.contains("No pair is lost. 0 other lenses can still be paired.")
  }
}

test "selecting a barrel spells out its warning" {
  var rig = Rig()
  expect rig.press(right + down)
    .contains("from 2 to 1, counting this one. It leaves L2 with no partner.")
}

test "selecting another lens starts at its best barrel" {
  var rig = Rig()
  expect rig.press(right + down + left + down).contains("Barrels for L2")
  expect rig.app.offer()?.pick.barrel == 0
}

test "a lens with no barrel, and an empty queue, say so" {
  var rig = Rig(tray_of([lens("L1")], [barrel("B1", short_by: 10)]))
  expect rig.press(right + down).contains("No barrel fits this lens")
  rig = Rig(tray_of([], []))
  expect rig.press(right + down).contains("There are no lenses left.")
}

test "a lens with no barrel is told of the limit on spacers, if there is one" {
  var tray = samples.stepped()
  tray.barrels.retain(its_barrel => its_barrel.id == "B4")
  var rig = Rig(limited(tray, 1))
  expect rig.offers_panel()
    == "No barrel fits this lens with the spacers in stock and a limit of 1."
  rig = Rig(Tray { ..tray, spacers: Stock {} })
  expect rig.offers_panel() == "No barrel fits this lens with the spacers in stock."
}

test "the reason that's given for having no barrel is true of the model, under any limit" {
  size = each((80, 24), (50, 20))
  limits: List<SpacerLimit?> = [none, 0, 1, 2, 99]
  var owed_to_limit = 0
  for seed in 0..20 {
    tray = Sketch.crowded(seed).tray()
    for limit in limits {
      var rig = Rig(limited(tray, limit), size)
      for its_lens in tray.lenses {
        said = rig.dialog_after("", "Barrels for {its_lens.id}") else panic("it's shown")
        _ = rig.press(down)
        if pile_of(limited(tray, limit)).suitable(its_lens).size > 0 {
          expect not said.contains("No barrel")
          continue
        }

        ending = if limit is some(most) { " and a limit of {most}." } else { "." }
        expect said == "No barrel fits this lens with the spacers in stock{ending}"
        owed_to_limit += Int(pile_of(tray).suitable(its_lens).size > 0)
      }
    }
  }

  expect owed_to_limit > 0
}

test "accepting a set shows its sheet, and then the next lens" {
  var rig = Rig()
  expect rig.press("a").contains("BUILD SHEET 0001")
  screen = rig.press("\r")
  expect screen.contains("1 built 1 of 1 lens can be paired") and screen.contains("Barrels for L2")
}

test "holding a down accepts only one set" {
  var rig = Rig()
  _ = rig.press("aaaa")
  expect rig.app.bench.assembly_count() == 1
}

test "a set with a warning is accepted only by y" {
  var rig = Rig()
  expect rig.press(right + down + "aa\r").contains("Put L1 in B1?")
  expect not rig.press(each("n", escape)).contains("Put L1")
  expect rig.press("y").contains("0 built")
  expect rig.press("ay").contains("Barrel B1")
  expect rig.press("\r").contains("1 built 0 of 1 lens can be paired")
}

test "a warning says all that a set does to the others, on a small screen too" {
  lenses = [lens("L1"), lens("L2", 8), lens("L3", 100), lens("L4", 200)]
  barrels = [barrel("B1", 20), barrel("B2", 12), barrel("B3", 115, 10), barrel("B4", 215, 10)]
  var rig = Rig(tray_of(lenses, barrels, [10]), each((80, 24), (50, 16)))
  expect rig.dialog_after(right + down + "a", "Warning")
    == [
      "Put L1 in B1?",
      "This lowers the greatest number of pairs from 4 to 3, counting this one.",
      "It leaves L2 with no partner.",
      "Spacers may run short: enough were found for 1 of the 2 other lenses that could be paired.",
      "y accept anyway n go back",
    ].join(" ")
}

test "the selection can't move from under a warning" {
  var rig = Rig()
  expect rig.press(right + down + "a" + up + "\t" + left + down + "y").contains("Lens L1")
  expect rig.app.bench.used.builds[0].assembly.kit.barrel.id == "B1"
}

test "earlier sheets can be read again" {
  var rig = Rig()
  expect not rig.press("s").contains("BUILD SHEET")
  expect rig.press("a\ra\rs" + right).contains("BUILD SHEET 0002")
  expect rig.press(left + left).contains("BUILD SHEET 0001")
}

test "each sheet on the screen has its own assembly's parts" {
  var rig = Rig()
  second = rig.dialog_after("a\ra", "sheets/assembly-0002.txt") else panic("it's shown")
  expect second.contains("Lens L2") and second.contains("Barrel B1")
  first = rig.dialog_after(left, "sheets/assembly-0001.txt") else panic("it's shown")
  expect first.contains("Lens L1") and first.contains("Barrel B2")
  expect rig.dialog_after(right, "sheets/assembly-0002.txt") == second
}

test "after a decision the next lens down comes up, or else the first" {
  var rig = Rig(tray_of(["L1", "L2", "L3"].map(id => lens(id)), []))
  expect rig.press(down + "x\ry").contains("Barrels for L3")
  expect rig.press("x\ry").contains("Barrels for L1")
}

test "reporting another lens doesn't change the set that a accepts" {
  var rig = Rig(tray_of(["L1", "L2", "L3"].map(id => lens(id)), ["B1", "B2"].map(id => barrel(id))))
  expect rig.press(down + right + down + "x" + down.repeat(3) + "\r").contains("Take lens L1")
  _ = rig.press("ya")
  kit = rig.app.bench.used.builds[0].assembly.kit
  expect (kit.lens.id, kit.barrel.id) == ("L2", "B2")
}

test "a deferred lens goes to the back, and the next one comes up" {
  var rig = Rig()
  screen = rig.press("d")
  expect screen.contains("Barrels for L2") and screen.contains("L1 (later)")
  expect rig.press(down + "d").contains("Barrels for L2")
}

test "a deferred lens's only partner is still protected" {
  var rig = Rig()
  expect rig.press(down + "d" + right + down + "a").contains("It leaves L2 with no partner.")
  expect rig.app.dialog == :warning
}

test "the parts to report start with the selected set's, and include all the others" {
  var rig = Rig()
  _ = rig.press(down + "x")
  expect rig.app.dialog == :choose_damaged(
    [:lens("L2"), :barrel("B1"), :spacer(20), :spacer(10), :barrel("B2"), :lens("L1")],
    0,
  )
}

test "a damaged barrel is taken off every offer, once she has seen what that costs" {
  var rig = Rig()
  screen = rig.press("x" + down + "\r\r")
  expect screen.contains("Take barrel B2 out of use") and screen.contains("pairs from 2 to 1.")
  expect not rig.press("y").contains("B2")
  expect rig.press("").contains("Barrels for L1")
}

test "a damaged spacer is one of its thickness" {
  var rig = Rig()
  screen = rig.press("x" + down + down + "\r")
  expect screen.contains("pairs stays at 2.") and not screen.contains("run short")
  expect rig.press("y").contains("Spacers in stock: 1 of 10 µm, 1 of 20 µm")
}

test "she's told if a damaged spacer leaves too few for all the pairs" {
  barrels = [barrel("B1", short_by: 10), barrel("B2", short_by: 10)]
  var rig = Rig(tray_of([lens("L1"), lens("L2")], barrels, [10, 10]))
  dialog = rig.dialog_after("x" + down + down + "\r", "Damaged part") else panic("it asks")
  expect dialog.contains("Spacers may run short: enough were found for 1 of the 2 pairs.")
}

test "there's no spacer to report from an empty drawer" {
  var rig = Rig(tray_of([], [], [10, 20]))
  _ = rig.press("x\ryx")
  expect rig.app.dialog == :choose_damaged([:spacer(20)], 0)
}

test "a damaged lens leaves the queue, unless she goes back" {
  var rig = Rig()
  _ = rig.press(each("x" + escape, "x\rn"))
  expect rig.app.bench.decisions.is_empty() and rig.app.dialog is none
  expect rig.press(down + "x\ry").contains("1 of 1 lens can be paired")
  expect rig.press("x\ry").contains("There are no lenses left.")
}

test "a screen of any size can be drawn" (columns: u8, rows: u8) {
  var rig = Rig(size: (Int(columns), Int(rows)))
  for keys in [right + down, "a", "y", "\r", "i", down, "\r", "x", "\r"] { _ = rig.press(keys) }
  for keys in ["n", "s", "g", "2\r", "1\r", "t", " ", "y", "\r", "r", "\r", "y", "r"] {
    _ = rig.press(keys)
  }
}

// The model keeps its own pile of parts, and takes each decision's parts off that or puts them
// back. Returns the decisions that the keys made.
fn compare_keys(tray: Tray, choices: [u8]) -> List<Decision> {
  var rig = Rig(tray), pile = pile_of(tray), screen = rig.press("")
  var standing = List<Kit?>(), out = List<Part>()
  for choice in choices {
    was_warned =
      screen.contains("accept anyway") or screen.contains("Warning: this lowers their sum")
    decided = rig.app.bench.decisions.size
    events = rig.session.active_events().filter(event => event != :key(:char('q'), :plain))
    rig.session.send_event(
      if choice % 3 == 0 { :key(:char('a'), :plain) } else { events[choice / 3 % events.size] }
    )
    screen = rig.press("")

    match rig.app.bench.decisions.get(decided) else continue {
      :built(assembly) => {
        kit = assembly.kit
        expect pile.lenses.has(kit.lens) and pile.barrels.has(kit.barrel)
        expect pile.fits(kit.lens, kit.barrel, kit.spacers)
        rest = pile.without(kit.lens, kit.barrel, kit.spacers)
        if not was_warned {
          expect 1 + rest.most_pairs() == pile.most_pairs()
          expect 1 + rest.most_assemblies() == pile.most_assemblies()
          expect rest.lenses.all(
            other => rest.suitable(other).size > 0 or pile.suitable(other).size == 0
          )
        }

        pile = rest
        standing.push(kit)
      }
      :damaged(part) => {
        pile = pile.without_damaged(part)
        out.push(part)
      }
      :deferred(_) => {}
      :taken_apart(teardown) => {
        kit = standing[teardown.number - 1].take() else panic("it was taken apart twice")
        more = pile.with_returned(good_parts(kit, teardown.damaged), pile_of(tray))
        expect was_warned == (more.most_pairs() - 1 < pile.most_pairs())
        pile = more
        out.extend(teardown.damaged)
      }
      :restored(back) => {
        expect out.remove(back.place) == back.part
        pile = pile.with_returned([back.part], pile_of(tray))
      }
    }

    expect pile_of(rig.app.bench.tray) == pile
  }

  rig.app.bench.decisions
}

test "no keys build a bad set, reuse a part or lose a pair without a warning" (
  sketch: Sketch,
  choices: List<u8>,
) {
  _ = compare_keys(sketch.tray(), choices.first_items(40))
}

test "nor do long runs of keys, which take sets apart and restore parts" {
  limit: SpacerLimit? = each(none, 1, 2)
  var decisions = List<Decision>()
  for seed in 0..10 {
    var rng = random.new(u64(seed))
    choices = List.filled_by(1_000, _ => u8(rng.below(256)))
    decisions.append(compare_keys(limited(Sketch.crowded(seed).tray(), limit), choices))
  }

  expect decisions.any(decision => decision is :restored(_))
  expect decisions.any(decision => decision is :taken_apart(teardown) and teardown.damaged.size > 0)
}

test "the last of a long list of barrels can be reached, and accepted" {
  var rig = Rig(tray_of([lens("L1")], List.filled_by(120, at => barrel("B{at + 1}"))))
  expect rig.press("").contains("L1 120 B1 none")
  expect rig.press(right + down.repeat(119)).contains("B120 none 0 no loss")
  expect rig.press("a").contains("Barrel B120:")
}

// Checks what she's told about the selected set. Returns true if it loses a pair and strands a
// lens.
fn Rig.compare_selected_set(edit self, pile: Pile) -> Bool {
  kit = @app.offer()?.pick.kit(@app.bench.tray) else panic("a set is selected")
  rest = pile.without(kit.lens, kit.barrel, kit.spacers)
  (before, after) = (pile.most_pairs(), rest.most_pairs() + 1)
  stranded =
    rest.lenses.filter(other => pile.suitable(other).size > 0 and rest.suitable(other).is_empty())

  screen = @press("")
  expect screen.contains("{before} of {pile.lenses.size} lenses can be paired")
  row = "{kit.barrel.id} {wording.stack(kit.spacers)} {after - 1}"
  if after == before and stranded.is_empty() {
    expect screen.contains("{row} no loss") or screen.contains("{row} ! few spacers")
    return false
  }

  effect = if after < before { "loses {before - after} pair" } else { "only partner" }
  expect screen.contains("{row} ! {effect}")

  dialog = @dialog_after("a", "Warning") else panic("it was accepted with no warning")
  _ = @press("n")
  said = dialog.strip_prefix("Put {kit.lens.id} in {kit.barrel.id}?") else panic("it's another set")
  expect said.contains("pairs from {before} to {after},") == (after < before)
  expect said.contains("with no partner") == (stranded.size > 0)
  expect pile.lenses.filter(other => said.contains(other.id)) == stranded
  after < before and stranded.size > 0
}

test "each set's row and warning say what the model says" {
  var double_warnings = 0
  for seed in 0..60 {
    tray = Sketch.crowded(seed).tray()
    pile = pile_of(tray)
    var rig = Rig(tray)
    for its_lens in tray.lenses {
      fits = pile.suitable(its_lens).size
      expect rig.press(right).contains(" {its_lens.id} {fits} ")
      for _ in 0..fits {
        double_warnings += Int(rig.compare_selected_set(pile))
        _ = rig.press(down)
      }

      _ = rig.press(left + down)
    }
  }

  expect double_warnings > 0
}

test "before any part is reported damaged, she's told what the model says that it costs" {
  var losses = 0, hidden_losses = 0
  for seed in 0..20 {
    tray = Sketch.crowded(seed).tray()
    pile = pile_of(tray)
    for row in 0..8 + Set.of(pile.spacers).size {
      var rig = Rig(tray)
      dialog = rig.dialog_after("x" + down.repeat(row) + "\r", "Damaged part") else panic("it asks")
      _ = rig.press("y")
      [:damaged(part)] = rig.app.bench.decisions else panic("one part is reported")
      (before, after) = (pile.most_pairs(), pile.without_damaged(part).most_pairs())
      expect dialog.starts_with("Take {wording.part_name(part)} out of use")
      expect dialog.contains(
        if after < before { "from {before} to {after}." } else { "stays at {before}." }
      )
      losses += before - after

      // That number only stands alone if all those pairs can be built, each with its own spacers.
      buildable = pile.without_damaged(part).most_assemblies()
      expect buildable == after or dialog.contains("Spacers may run short")
      for count in buildable + 1..=after { expect not dialog.contains("found for {count} of") }
      hidden_losses += Int(after == before and buildable < pile.most_assemblies())
    }
  }

  expect losses > 0 and hidden_losses > 0
}

// Two lenses that each suit both barrels, and these drawers as (thickness, count).
fn tray_with(drawers: [(Measure, Size)]) -> Tray {
  Tray {
    ..tray_of([lens("L1"), lens("L2")], [barrel("B1"), barrel("B2")]),
    spacers: Stock { counts: Map.of_pairs(drawers) },
  }
}

const eight_drawers: List<(Measure, Size)> = [
  (100, 0),
  (5, 3_000),
  (10, 40),
  (15, 20),
  (20, 20),
  (25, 20),
  (50, 12),
  (75, 6),
]

fn Rig.stock_line(edit self) -> Text { @draw("").lines()[1].trim() }

test "the stock line cuts no entry, and says how many it leaves out" {
  var rig = Rig(tray_with(eight_drawers))
  expect rig.stock_line() == "Spacers in stock: 3,000 of 5 µm, 40 of 10 µm, 20 of 15 µm and 5 more"
}

test "at any width, each thickness is either whole on the stock line or counted as left out" (
  drawers: List<(Measure, u32)>,
  extra_columns: u8,
) {
  tray = tray_with(drawers.first_items(40).map(((thickness, count)) => (thickness, Int(count))))
  entries = tray.spacers.counts.keys()
    .sorted()
    .map(
      thickness => "{tray.spacers.count(thickness).with_commas()} of {thickness.with_commas()} µm"
    )

  // These are all the true lines, from the one that shows the least.
  var lines: List<Text> = [if entries.is_empty() { "none" } else { "{entries.size} not shown" }]
  for shown in 1..=entries.size {
    left_out = if shown < entries.size { " and {entries.size - shown} more" } else { "" }
    lines.push(entries[..shown].join(", ") + left_out)
  }

  columns = 32 + Int(extra_columns)
  var rig = Rig(tray, (columns, 24))
  expect rig.stock_line() == lines
    .map(line => "Spacers in stock: {line}")
    .last_where(line => line.char_count() <= columns - 2)
}

test "i lists every drawer, thinnest first, and closing it changes nothing" {
  var rig = Rig(tray_with(eight_drawers))
  before = rig.draw(down + right + down)
  list = rig.dialog_after("i", "Spacers in stock") else panic("it's shown")
  expect list.starts_with(
    "3,000 of 5 µm 40 of 10 µm 20 of 15 µm 20 of 20 µm 20 of 25 µm 12 of 50 µm 6 of 75 µm 0 of 100 µm"
  )

  // The list takes every key, so none of these reaches the queue.
  _ = rig.press(left + up + "\taxdq")
  expect rig.draw(each("\r", escape)) == before and rig.app.bench.decisions.is_empty()
  expect rig.app.offer()?.pick == Pick { lens: 1, barrel: 1, spacers: [] }
}

test "scrolling reaches each of 40 thicknesses, on a small screen too" {
  drawers = List<(Measure, Size)>.filled_by(40, at => (5 * (40 - at), at))
  var rig = Rig(tray_with(drawers), each((80, 24), (50, 16), (40, 10))), seen = ""
  for keys in ["i"] + List.filled(40, down) {
    seen += " {rig.dialog_after(keys, "Spacers in stock") else panic("it's shown")} "
  }

  for (thickness, count) in drawers { expect seen.contains(" {count} of {thickness} µm") }
}

test "the list says so if there are no drawers" {
  var rig = Rig(tray_of([], []))
  expect rig.press("i").contains("None are listed.")
  expect not rig.press(down + escape).contains("None are listed.")
}

// Each lens suits just the barrel that has its number.
fn separate_pairs(count: Size) -> Tray {
  tray_of(
    List.filled_by(count, at => lens("L-{at.zero_pad(4)}", 20 * at)),
    List.filled_by(count, at => barrel("B-{at.zero_pad(4)}", 15 + 20 * at)),
  )
}

test "the heading writes both of its counts with a comma" {
  var rig = Rig(separate_pairs(1_000))
  expect rig.press("").contains("1,000 of 1,000 lenses can be paired")
}

// The words that begin with four digits.
fn bare_numbers(screen: Str) -> List<Str> {
  screen.split_in(ascii_set(" ,.:()"))
    .filter(word => word.size >= 4 and word.bytes[..4].all(byte => byte.is_digit()))
}

test "no count on any screen lacks its comma" {
  // Once 1,000 sets are built, the next two lenses share a barrel that needs 1,200 spacers.
  var tray = separate_pairs(2_003)
  tray.spacers.counts[1] = 5_000
  tray.lenses[1_001].diameter = tray.lenses[1_000].diameter
  tray.barrels[1_000].seat -= 1_200
  decisions = List.filled_by(1_000, at => built(tray, tray.lenses[at].id, tray.barrels[at].id))
  var rig = Rig(tray, decisions: decisions)
  expect rig.press("").contains("1,000 built 1,002 of 1,003 lenses")
  for keys in ["", "a", "n" + down + down, "x\r", "nx" + down + "\r", "ni"] {
    expect bare_numbers(rig.press(keys)).is_empty()
  }

  // A sheet's number isn't a count.
  asked = rig.dialog_after("\rst ", "Take assembly 1000 apart?") else panic("it asks")
  expect asked.contains("from 1,000 to 999") and bare_numbers(asked).is_empty()

  rig = Rig(tray_of([lens("L1")], List.filled_by(1_000, at => barrel("B-{at}"))))
  expect rig.press("").contains("L1 1,000 B-0")
}

const marking = "Take assembly 0001 apart?"

test "t lists a set's parts, all good, and Space marks one damaged or good again" {
  var rig = Rig(samples.small())
  listed = rig.dialog_after(right + down + "ayt", marking) else panic("it asks")
  expect listed
    == [
      "good barrel B1 good a spacer of 25 µm good a spacer of 10 µm good a spacer of 10 µm",
      "good lens L1 The number built goes from 1 to 0. The number that can be paired goes from 1 to 3.",
      "space mark damaged y take apart n go back",
    ].join(" ")
  expect rig.press(down.repeat(3) + " ").contains("damaged a spacer of 10 µm")
  expect rig.dialog_after(" ", marking) == listed
}

test "only y takes a set apart, and going back forgets the marks" {
  var rig = Rig(samples.small())
  sheet = rig.draw("a")
  expect rig.press("t tt\raxdsq").contains("damaged barrel B2")
  expect rig.draw(each("n", escape)) == sheet and rig.app.bench.decisions.size == 1
  expect rig.press("ty").contains("Damaged: none")
}

test "a void sheet can be read again, though nothing stands, but not taken apart" {
  var rig = Rig(samples.small())
  void = rig.draw("aty")
  expect void.contains("sheets/assembly-0001-void.txt") and void.contains("0 built")
  expect not void.contains("take apart") and rig.draw("ty") == void and rig.draw("\rs") == void
}

test "a lens that comes back is selected in its own place, and otherwise the selection stays" {
  var rig = Rig(
    tray_of(["L1", "L2", "L3", "L4"].map(id => lens(id)), ["B1", "B2", "B3"].map(id => barrel(id)))
  )
  _ = rig.press(down + "d" + down + down + "a\r" + down + down + right + down + "st")
  if each(true, false) {
    screen = rig.press("y\r")
    expect rig.app.queue == Rig(rig.app.bench.received).app.queue
    expect screen.contains("Barrels for L2") and rig.app.offer_row == 0
  } else {
    screen = rig.press(down + " y\r")
    expect screen.contains("Barrels for L4") and screen.contains("Barrel B3, spacers")
  }
}

test "a long sheet hides no key, and a long list of parts no warning" {
  spacers = List<Measure>.filled_by(12, at => 2048 >> at)
  barrels = [barrel("B1", short_by: spacers.sum())]
  var rig = Rig(tray_of([lens("L1")], barrels, spacers), each((80, 24), (50, 16)))
  expect rig.dialog_after("a", "sheets/assembly-0001.txt") is some(sheet)
    and sheet.contains("t take apart")
  asked = rig.dialog_after("t" + down.repeat(13) + " ", marking) else panic("it asks")
  expect asked.contains("damaged lens L1") and asked.contains("lowers their sum from 1 to 0.")
}

// Checks a dialog's numbers and warnings for going from one pile to the other.
fn compare_forecast(dialog: Str, standing: (Int, Int), before: Pile, after: Pile) {
  pairs = (before.most_pairs(), after.most_pairs())
  for (name, (from, to)) in [("built", standing), ("that can be paired", pairs)] {
    expect dialog.contains(
      "{name} {if from == to { "stays at" } else { "goes from {from} to" }} {to}."
    )
  }

  (from, to) = (standing.0 + pairs.0, standing.1 + pairs.1)
  expect dialog.contains("Warning") == (to < from)
  expect dialog.contains("lowers their sum from {from} to {to}.") == (to < from)

  buildable = after.most_assemblies()
  expect buildable == pairs.1 or dialog.contains("Spacers may run short")
  for count in buildable + 1..=pairs.1 { expect not dialog.contains("found for {count} of") }
}

test "whichever parts are marked, she's told what the model says that taking them apart costs" {
  var warnings = 0, shortages = 0, gains = 0
  for seed in 0..20 {
    tray = Sketch.crowded(seed).tray()
    var rig = Rig(tray)
    _ = rig.press("ay\rd".repeat(1 + seed % 3) + "s" + left.repeat(2))
    kit = rig.app.bench.used.builds.first()?.assembly.kit else continue
    (pile, standing, parts) =
      (pile_of(rig.app.bench.tray), rig.app.bench.assembly_count(), good_parts(kit))
    for marks in 0..1 << parts.size {
      var marker = Rig { app: rig.app, session: ui.Session.new((80, 24)) }
      var keys = "t"
      var damaged = List<Part>()
      for row, part in parts {
        if marks >> row & 1 == 1 {
          keys += " "
          damaged.push(part)
        }

        keys += down
      }

      dialog = marker.dialog_after(keys, marking) else panic("it asks")
      more = pile.with_returned(good_parts(kit, damaged), pile_of(tray))
      compare_forecast(dialog, (standing, standing - 1), pile, more)
      _ = marker.press("y")
      expect pile_of(marker.app.bench.tray) == more and marker.app.bench.used.damaged == damaged
      warnings += Int(dialog.contains("Warning"))
      shortages += Int(dialog.contains("run short"))
      gains += Int(more.most_pairs() > pile.most_pairs() + 1)
    }
  }

  expect warnings > 0 and shortages > 0 and gains > 0
}

test "g goes to a sheet by its number, with or without leading zeros" {
  var rig = Rig(separate_pairs(12))
  _ = rig.press("a\r".repeat(12) + "s")
  for (typed, number) in [
    ("1", 1),
    ("0012", 12),
    ("0".repeat(80) + "7", 7),
    ("19{backspace}0", 10),
    ("#µ1,1", 11),
  ] {
    expect rig.press("g{typed}\r").contains("BUILD SHEET {number.zero_pad(4)}")
  }
}

test "a number with no sheet says so and asks again, and Escape cancels" {
  var rig = Rig(samples.small())
  sheet = rig.draw("a\ra\ra" + left)
  typed = each("4", "0", "0000", "9".repeat(25))
  expect rig.press("g{typed}\r").contains("There's no sheet {typed}.")
  expect rig.press("3\r").contains("BUILD SHEET 0003")
  expect rig.dialog_after(left + "g\r1tyq", "Go to which sheet?") == "1 escape cancel"
  expect rig.draw(escape) == sheet and rig.app.bench.decisions.size == 3
}

test "a sheet's keys fit on one line" {
  var rig = Rig(samples.small())
  expect rig.draw("a\ra\ra" + left)
    .contains("│ left earlier  right later  g go to  t take apart  enter close ")
}

test "the queue's keys fit on one line" {
  var rig = Rig(samples.small())
  expect rig.draw("a\r").lines()[23]
    == "right barrels  a accept  x damage  r restore  d defer  s sheets  i stock  q quit"
}

test "r says so if there's nothing to restore" {
  var rig = Rig()
  before = rig.draw("")
  expect rig.press("ry").contains("There's nothing to restore.")
  expect rig.draw(each("\r", escape)) == before and rig.app.bench.decisions.is_empty()
}

fn Rig.restorable(edit self) -> Text {
  listed = @dialog_after("r", "Restore which part?") else panic("it's shown")
  _ = @press(escape)
  listed.trim_suffix(" enter choose escape go back")
}

test "r lists damaged parts latest first, and the one that's chosen leaves the list" {
  var rig = Rig(tray_of([lens("L1")], [barrel("B1", short_by: 10)], [10, 10]))
  _ = rig.press("at " + down + " y\r" + "x" + down + "\ry" + "x\ry")
  expect rig.restorable() == "lens L1 a spacer of 10 µm a spacer of 10 µm barrel B1"

  _ = rig.press("r" + down + "\ryx\ry")
  expect rig.restorable() == "a spacer of 10 µm lens L1 a spacer of 10 µm barrel B1"
  _ = rig.press("r" + down + down + "\ry")
  expect rig.restorable() == "a spacer of 10 µm lens L1 barrel B1"
}

test "only y restores a part" {
  var rig = Rig()
  before = rig.draw("x\ry")
  expect rig.press("r\r\rr").contains("Put lens L1 back in use?")
  expect rig.draw(each("n", escape)) == before and rig.app.bench.decisions.size == 1
}

test "a restored lens is selected, and isn't deferred, but other parts leave the selection alone" {
  var rig =
    Rig(tray_of(["L1", "L2", "L3"].map(id => lens(id)), ["B1", "B2", "B3"].map(id => barrel(id))))
  _ = rig.press("d" + down + down + "x\ry" + "x" + down + "\ry" + down + right + down)
  screen = rig.press("r\ry")
  expect screen.contains("Barrels for L3") and screen.contains("Barrel B3, spacers")
  expect rig.press("r\ry").contains("Barrels for L1")
  expect rig.app.queue == Rig(rig.app.bench.received).app.queue
}

test "before any part is restored, she's told what the model says that it does" {
  var gains = 0, shortages = 0
  for seed in 0..10 {
    tray = Sketch.crowded(seed).tray()
    for row in 0..6 + Set.of(pile_of(tray).spacers).size {
      var rig = Rig(tray)
      _ = rig.press("ay\rx" + down.repeat(row) + "\ry")
      (pile, standing) = (pile_of(rig.app.bench.tray), rig.app.bench.assembly_count())
      [part] = copy rig.app.bench.used.damaged else panic("one part is reported")
      dialog = rig.dialog_after("r\r", "Restore a part") else panic("it asks")
      more = pile.with_returned([part], pile_of(tray))
      compare_forecast(dialog, (standing, standing), pile, more)
      _ = rig.press("y")
      expect pile_of(rig.app.bench.tray) == more
      gains += more.most_pairs() - pile.most_pairs()
      shortages += Int(dialog.contains("run short"))
    }
  }

  expect gains > 0 and shortages > 0
}

test "the line for a limit on spacers pushes no warning and no key off the screen" {
  lenses = [lens("L1"), lens("L2", 8), lens("L3", 100), lens("L4", 200)]
  barrels = [barrel("B1", 20), barrel("B2", 12), barrel("B3", 115, 10), barrel("B4", 215, 10)]
  var rig = Rig(limited(tray_of(lenses, barrels, [10]), 2))
  rig.app.is_plan_unsaved = each(false, true)
  screen = rig.draw(right + down)
  expect words_in(screen).contains(
    [
      "Length 15,000 µm (limits 15,000 to 15,004) Spacers 0 (limit 2)",
      "This lowers the greatest number of pairs from 4 to 3, counting this one.",
      "It leaves L2 with no partner.",
      "Spacers may run short: enough were found for 1 of the 2 other lenses that could be paired.",
    ].join(" ")
  )
  expect screen.lines()[23].ends_with("q quit")
}

const notice = "Changed measurements"

// What the notice has to say of a part, given each of its measurements then and now.
fn expected_entry(number: Int, part: Str, measured: [(Text, Int, Int)]) -> Text {
  changes = measured
    .filter(((_, then, now)) => then != now)
    .map(((name, then, now)) => "{name} was {then.with_commas()} µm, now {now.with_commas()} µm")
  if changes.is_empty() { "" } else { "Sheet 000{number}, {part}: {changes.join("; ")} " }
}

type Fate = stands | taken_apart | taken_apart_damaged | built_again | damaged | unused
type Drift = Int where -1 <= it <= 1

test "a start lists just the parts of standing sets whose rows have changed, in the sheets' order" (
  rows: [(Fate, [Drift; 4]); 3],
  are_reordered: Bool,
) {
  // A lens and a barrel may have the same id. The last pair is built first.
  was = tray_of(["P1", "P2", "P3"].map(id => lens(id)), ["P2", "P3", "P1"].map(id => barrel(id)))
  var now = copy was, decisions = List<Decision>(), sheets = 0, expected = ""
  for at, (fate, drift) in reverse rows {
    now.lenses[at].diameter += drift[0]
    now.lenses[at].thickness += drift[1]
    now.barrels[at].bore += drift[2]
    now.barrels[at].seat += drift[3]
    parts = [Part.lens(was.lenses[at].id), Part.barrel(was.barrels[at].id)]
    if fate is :damaged { decisions.append(parts.map(part => Decision.damaged(part))) }
    if fate is :damaged | :unused { continue }

    building = built(was, was.lenses[at].id, was.barrels[at].id)
    decisions.push(building)
    sheets += 1
    if fate is not :stands {
      damaged = parts.first_items(if fate is :taken_apart_damaged { 2 } else { 0 })
      decisions.push(taken_apart(sheets, damaged))
      if fate is not :built_again { continue }
      decisions.push(building)
      sheets += 1
    }

    expected += expected_entry(sheets, "lens {was.lenses[at].id}", [
      ("diameter", 25_000, 25_000 + drift[0]),
      ("thickness", 5_000, 5_000 + drift[1]),
    ])
    expected += expected_entry(sheets, "barrel {was.barrels[at].id}", [
      ("bore", 25_015, 25_015 + drift[2]),
      ("seat", 10_000, 10_000 + drift[3]),
    ])
  }

  if are_reordered {
    now.lenses.reverse()
    now.barrels.reverse()
  }

  var rig = Rig(now, decisions: decisions)
  said = rig.dialog_after("", notice)
  expect (said is none) == expected.is_empty()
  if said is some(words) {
    expect words.cut_text("still count as used. ").1 == "{expected}enter close"
  }
}

test "the notice scrolls through 40 sheets, takes every key, and closes without a change" {
  var tray = samples.staircase()
  decisions = List.filled_by(40, at => built(tray, "L{at + 1}", "B{40 - at}", [50, 50]))
  for edit its_lens in tray.lenses { its_lens.thickness += 1 }
  var rig = Rig(tray, each((80, 24), (50, 16)), decisions), seen = ""
  expect rig.dialog_after("", notice) is some(top)
    and top.contains("as used. Sheet 0001, lens L1:")
    and not top.contains("0040")
  for keys in ["axrdsiq"] + List.filled(80, down) {
    shown = rig.dialog_after(keys, notice) else panic("it's still shown")
    expect shown.contains("still count as used") and shown.ends_with("enter close")
    seen += shown
  }

  for at in 0..40 {
    expect seen.contains("Sheet {(at + 1).zero_pad(4)}, lens L{at + 1}:")
  }

  expect rig.press(each("\r", escape)).contains("40 built") and rig.app.dialog is none
  expect rig.app.bench.decisions == decisions
}

test "a long id cuts nothing from the notice" {
  id = "X".repeat(each(20, 60))
  was = tray_of([lens(id)], [barrel("B1")])
  var rig = Rig(tray_of([lens(id, 1, 1)], was.barrels), decisions: [built(was, id, "B1")])
  expect rig.dialog_after("", notice) is some(words)
    and words.contains(
      "{id}: diameter was 25,000 µm, now 25,001 µm; thickness was 5,000 µm, now 4,999 µm"
    )
}
