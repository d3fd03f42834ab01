// A slow model of the brief, which tries every combination, and small trays to try it on. It calls
// none of the program's code.
import random
import ./parts { Barrel, Lens, Measure }
import ./samples
import ./tray { Tray }

type Step = Int where 0 <= it <= 3

// Few sizes, so that parts compete. Only the first few of each list are used.
pub data Sketch { lenses: List<(Step, Bool)>, barrels: List<(Step, Step)>, spacers: List<Step> }

// Generated sketches are mostly sparse, so this makes a full one.
pub fn Sketch.crowded(seed: Size) -> Sketch {
  var rng = random.new(u64(seed)), sketch = Sketch { lenses: [], barrels: [], spacers: [] }
  for _ in 0..4 {
    sketch.lenses.push((rng.below(4), rng.below(2) == 0))
    sketch.barrels.push((rng.below(4), rng.below(4)))
    sketch.spacers.push(rng.below(4))
  }

  sketch
}

pub fn Sketch.tray(self) -> Tray {
  var lenses = List<Lens>(), barrels = List<Barrel>()
  for index, (size, is_thin) in @lenses.first_items(4) {
    lenses.push(samples.lens("L{index}", 5 * size, if is_thin { 6 } else { 0 }))
  }

  for index, (size, shortfall) in @barrels.first_items(4) {
    barrels.push(samples.barrel("B{index}", 15 + 5 * size, 7 * shortfall))
  }

  samples.tray_of(lenses, barrels, @spacers.first_items(4).map(step => 5 + 5 * step))
}

// Each spacer is listed by itself.
pub data Pile { lenses: List<Lens>, barrels: List<Barrel>, spacers: List<Measure> }

pub fn pile_of(tray: Tray) -> Pile {
  var spacers = List<Measure>()
  for thickness, count in tray.spacers.counts { spacers.grow_by(count, thickness) }
  Pile { lenses: tray.lenses, barrels: tray.barrels, spacers }
}

pub fn fits(lens: Lens, barrel: Barrel, stack: [Measure]) -> Bool {
  10 <= barrel.bore - lens.diameter <= 20
    and 15_000 <= barrel.seat + stack.sum() + lens.thickness <= 15_004
}

pub fn Pile.stacks(self, lens: Lens, barrel: Barrel) -> List<List<Measure>> {
  var all: List<List<Measure>> = [[]]
  for thickness in @spacers { all.append(all.map(stack => stack + [thickness])) }
  all.filter(stack => fits(lens, barrel, stack))
}

pub fn Pile.suitable(self, lens: Lens) -> List<Barrel> {
  @barrels.filter(barrel => not @stacks(lens, barrel).is_empty())
}

pub fn Pile.without(self, lens: Lens, barrel: Barrel, stack: [Measure]) -> Pile {
  var spacers = copy @spacers
  for thickness in stack {
    _ = spacers.remove(spacers.find(thickness) else panic("that spacer isn't in stock"))
  }

  Pile {
    lenses: @lenses.filter(other => other != lens),
    barrels: @barrels.filter(other => other != barrel),
    spacers,
  }
}

// The most pairs, if each may count on the whole stock.
pub fn Pile.most_pairs(self) -> Int { @most(uses_up_spacers: false) }

// The most assemblies that can all be built.
pub fn Pile.most_assemblies(self) -> Int { @most(uses_up_spacers: true) }

fn Pile.most(self, uses_up_spacers: Bool) -> Int {
  lens = @lenses.first() else return 0
  var best = Pile { ..self, lenses: copy @lenses[1..] }.most(uses_up_spacers)
  for barrel in @barrels {
    for stack in @stacks(lens, barrel) {
      rest = @without(lens, barrel, if uses_up_spacers { stack[..] } else { [] })
      best = max(best, 1 + rest.most(uses_up_spacers))
      if not uses_up_spacers { break }
    }
  }

  best
}
