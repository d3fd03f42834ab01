// Checks what the screen and its dialogs say, and what their keys do, against model.tests.
import random
import extra/term_ui as ui
import ./bench { Decision }
import ./keyboard { down, left, right }
import ./model { Pile, Sketch, good_parts, pile_of }
import ./parts { Kit, SpacerLimit }
import ./rigs { Rig }
import ./samples { limited }
import ./tray { Part, Tray }
import ./wording

// The model keeps its own pile of parts, and takes each decision's parts off that or puts them
// back. Returns the decisions that the keys made.
fn compare_keys(tray: Tray, choices: [u8]) -> List<Decision> {
  var rig = Rig(tray), pile = pile_of(tray), screen = rig.press("")
  var standing = List<Kit?>(), out = List<Part>()
  for choice in choices {
    was_warned =
      screen.contains("accept anyway") or screen.contains("Warning: this lowers their sum")
    decided = rig.app.bench.decisions.size
    events = rig.session.active_events().filter(event => event != :key(:char('q'), :plain))
    rig.session.send_event(
      if choice % 3 == 0 { :key(:char('a'), :plain) } else { events[choice / 3 % events.size] }
    )
    screen = rig.press("")

    match rig.app.bench.decisions.get(decided) else continue {
      :built(assembly) => {
        kit = assembly.kit
        expect pile.lenses.has(kit.lens) and pile.barrels.has(kit.barrel)
        expect pile.fits(kit.lens, kit.barrel, kit.spacers)
        rest = pile.without(kit.lens, kit.barrel, kit.spacers)
        if not was_warned {
          expect 1 + rest.most_pairs() == pile.most_pairs()
          expect 1 + rest.most_assemblies() == pile.most_assemblies()
          expect rest.lenses.all(
            other => rest.suitable(other).size > 0 or pile.suitable(other).size == 0
          )
        }

        pile = rest
        standing.push(kit)
      }
      :damaged(part) => {
        pile = pile.without_damaged(part)
        out.push(part)
      }
      :deferred(_) => {}
      :taken_apart(teardown) => {
        kit = standing[teardown.number - 1].take() else panic("it was taken apart twice")
        more = pile.with_returned(good_parts(kit, teardown.damaged), pile_of(tray))
        expect was_warned == (more.most_pairs() - 1 < pile.most_pairs())
        pile = more
        out.extend(teardown.damaged)
      }
      :restored(back) => {
        expect out.remove(back.place) == back.part
        pile = pile.with_returned([back.part], pile_of(tray))
      }
    }

    expect pile_of(rig.app.bench.tray) == pile
  }

  rig.app.bench.decisions
}

// Checks what she's told about the selected set. Returns true if it loses a pair and strands a
// lens.
fn Rig.compare_selected_set(edit self, pile: Pile) -> Bool {
  kit = @app.offer()?.pick.kit(@app.bench.tray) else panic("a set is selected")
  rest = pile.without(kit.lens, kit.barrel, kit.spacers)
  (before, after) = (pile.most_pairs(), rest.most_pairs() + 1)
  stranded =
    rest.lenses.filter(other => pile.suitable(other).size > 0 and rest.suitable(other).is_empty())

  screen = @press("")
  expect screen.contains("{before} of {pile.lenses.size} lenses can be paired")
  row = "{kit.barrel.id} {wording.stack(kit.spacers)} {after - 1}"
  if after == before and stranded.is_empty() {
    expect screen.contains("{row} no loss") or screen.contains("{row} ! few spacers")
    return false
  }

  effect = if after < before { "loses {before - after} pair" } else { "only partner" }
  expect screen.contains("{row} ! {effect}")

  dialog = @dialog_after("a", "Warning") else panic("it was accepted with no warning")
  _ = @press("n")
  said = dialog.strip_prefix("Put {kit.lens.id} in {kit.barrel.id}?") else panic("it's another set")
  expect said.contains("pairs from {before} to {after},") == (after < before)
  expect said.contains("with no partner") == (stranded.size > 0)
  expect pile.lenses.filter(other => said.contains(other.id)) == stranded
  after < before and stranded.size > 0
}

// Checks a dialog's numbers and warnings for going from one pile to the other.
fn compare_forecast(dialog: Str, standing: (Int, Int), before: Pile, after: Pile) {
  pairs = (before.most_pairs(), after.most_pairs())
  for (name, (from, to)) in [("built", standing), ("that can be paired", pairs)] {
    expect dialog.contains(
      "{name} {if from == to { "stays at" } else { "goes from {from} to" }} {to}."
    )
  }

  (from, to) = (standing.0 + pairs.0, standing.1 + pairs.1)
  expect dialog.contains("Warning") == (to < from)
  expect dialog.contains("lowers their sum from {from} to {to}.") == (to < from)

  buildable = after.most_assemblies()
  expect buildable == pairs.1 or dialog.contains("Spacers may run short")
  for count in buildable + 1..=pairs.1 { expect not dialog.contains("found for {count} of") }
}

test "no keys build a bad set, reuse a part or lose a pair without a warning" (
  sketch: Sketch,
  choices: List<u8>,
) {
  _ = compare_keys(sketch.tray(), choices.first_items(40))
}

test "long runs of keys, which take sets apart and restore parts, keep to the model" {
  limit: SpacerLimit? = each(none, 1, 2)
  var decisions = List<Decision>()
  for seed in 0..10 {
    var rng = random.new(u64(seed))
    choices = List.filled_by(1_000, _ => u8(rng.below(256)))
    decisions.append(compare_keys(limited(Sketch.crowded(seed).tray(), limit), choices))
  }

  expect decisions.any(decision => decision is :restored(_))
  expect decisions.any(decision => decision is :taken_apart(teardown) and teardown.damaged.size > 0)
}

test "each set's row and warning say what the model says" {
  var double_warnings = 0
  for seed in 0..60 {
    tray = Sketch.crowded(seed).tray()
    pile = pile_of(tray)
    var rig = Rig(tray)
    for its_lens in tray.lenses {
      fits = pile.suitable(its_lens).size
      expect rig.press(right).contains(" {its_lens.id} {fits} ")
      for _ in 0..fits {
        double_warnings += Int(rig.compare_selected_set(pile))
        _ = rig.press(down)
      }

      _ = rig.press(left + down)
    }
  }

  expect double_warnings > 0
}

test "the reason that's given for having no barrel is true of the model, under any limit" {
  size = each((80, 24), (50, 20))
  limits: List<SpacerLimit?> = [none, 0, 1, 2, 99]
  var owed_to_limit = 0
  for seed in 0..20 {
    tray = Sketch.crowded(seed).tray()
    for limit in limits {
      var rig = Rig(limited(tray, limit), size)
      for its_lens in tray.lenses {
        said = rig.dialog_after("", "Barrels for {its_lens.id}") else panic("it's shown")
        _ = rig.press(down)
        if pile_of(limited(tray, limit)).suitable(its_lens).size > 0 {
          expect not said.contains("No barrel")
          continue
        }

        ending = if limit is some(most) { " and a limit of {most}." } else { "." }
        expect said == "No barrel fits this lens with the spacers in stock{ending}"
        owed_to_limit += Int(pile_of(tray).suitable(its_lens).size > 0)
      }
    }
  }

  expect owed_to_limit > 0
}

test "before any part is reported damaged, she's told what the model says that it costs" {
  var losses = 0, hidden_losses = 0
  for seed in 0..20 {
    tray = Sketch.crowded(seed).tray()
    pile = pile_of(tray)
    for row in 0..8 + Set.of(pile.spacers).size {
      var rig = Rig(tray)
      dialog = rig.dialog_after("x" + down.repeat(row) + "\r", "Damaged part") else panic("it asks")
      _ = rig.press("y")
      [:damaged(part)] = rig.app.bench.decisions else panic("one part is reported")
      (before, after) = (pile.most_pairs(), pile.without_damaged(part).most_pairs())
      expect dialog.starts_with("Take {wording.part_name(part)} out of use")
      expect dialog.contains(
        if after < before { "from {before} to {after}." } else { "stays at {before}." }
      )
      losses += before - after

      // That number only stands alone if all those pairs can be built, each with its own spacers.
      buildable = pile.without_damaged(part).most_assemblies()
      expect buildable == after or dialog.contains("Spacers may run short")
      for count in buildable + 1..=after { expect not dialog.contains("found for {count} of") }
      hidden_losses += Int(after == before and buildable < pile.most_assemblies())
    }
  }

  expect losses > 0 and hidden_losses > 0
}

test "whichever parts are marked, she's told what the model says that taking them apart costs" {
  var warnings = 0, shortages = 0, gains = 0
  for seed in 0..20 {
    tray = Sketch.crowded(seed).tray()
    var rig = Rig(tray)
    _ = rig.press("ay\rd".repeat(1 + seed % 3) + "s" + left.repeat(2))
    kit = rig.app.bench.used.builds.first()?.assembly.kit else continue
    (pile, standing, parts) =
      (pile_of(rig.app.bench.tray), rig.app.bench.assembly_count(), good_parts(kit))
    for marks in 0..1 << parts.size {
      var marker = Rig { app: rig.app, session: ui.Session.new((80, 24)) }
      var keys = "t"
      var damaged = List<Part>()
      for row, part in parts {
        if marks >> row & 1 == 1 {
          keys += " "
          damaged.push(part)
        }

        keys += down
      }

      dialog = marker.dialog_after(keys, "Take assembly 0001 apart?") else panic("it asks")
      more = pile.with_returned(good_parts(kit, damaged), pile_of(tray))
      compare_forecast(dialog, (standing, standing - 1), pile, more)
      _ = marker.press("y")
      expect pile_of(marker.app.bench.tray) == more and marker.app.bench.used.damaged == damaged
      warnings += Int(dialog.contains("Warning"))
      shortages += Int(dialog.contains("run short"))
      gains += Int(more.most_pairs() > pile.most_pairs() + 1)
    }
  }

  expect warnings > 0 and shortages > 0 and gains > 0
}

test "before any part is restored, she's told what the model says that it does" {
  var gains = 0, shortages = 0
  for seed in 0..10 {
    tray = Sketch.crowded(seed).tray()
    for row in 0..6 + Set.of(pile_of(tray).spacers).size {
      var rig = Rig(tray)
      _ = rig.press("ay\rx" + down.repeat(row) + "\ry")
      (pile, standing) = (pile_of(rig.app.bench.tray), rig.app.bench.assembly_count())
      [part] = copy rig.app.bench.used.damaged else panic("one part is reported")
      dialog = rig.dialog_after("r\r", "Restore a part") else panic("it asks")
      more = pile.with_returned([part], pile_of(tray))
      compare_forecast(dialog, (standing, standing), pile, more)
      _ = rig.press("y")
      expect pile_of(rig.app.bench.tray) == more
      gains += more.most_pairs() - pile.most_pairs()
      shortages += Int(dialog.contains("run short"))
    }
  }

  expect gains > 0 and shortages > 0
}
