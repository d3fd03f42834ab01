// A slow model of the brief, which tries every combination, and small trays to try it on. It calls
// none of the program's code.
import graph
import random
import ./parts { Barrel, Kit, Lens, Limits, Measure, Range }
import ./samples
import ./tray { Part, Tray }

type Step = Int where 0 <= it <= 3

// Few sizes, so that parts compete. Only the first few of each list are used.
pub data Sketch { lenses: List<(Step, Bool)>, barrels: List<(Step, Step)>, spacers: List<Step> }

// Generated sketches are mostly sparse, so this makes a full one.
pub fn Sketch.crowded(seed: Size) -> Sketch {
  var rng = random.new(u64(seed)), sketch = Sketch { lenses: [], barrels: [], spacers: [] }
  for _ in 0..4 {
    sketch.lenses.push((rng.below(4), rng.below(2) == 0))
    sketch.barrels.push((rng.below(4), rng.below(4)))
    sketch.spacers.push(rng.below(4))
  }

  sketch
}

pub fn Sketch.tray(self) -> Tray {
  var lenses = List<Lens>(), barrels = List<Barrel>()
  for index, (size, is_thin) in @lenses.first_items(4) {
    lenses.push(samples.lens("L{index}", 5 * size, if is_thin { 6 } else { 0 }))
  }

  for index, (size, shortfall) in @barrels.first_items(4) {
    barrels.push(samples.barrel("B{index}", 15 + 5 * size, 7 * shortfall))
  }

  samples.tray_of(lenses, barrels, @spacers.first_items(4).map(step => 5 + 5 * step))
}

// Limits near the samples' own, from those that allow one value to those that allow most parts.
pub fn other_limits(seed: Size) -> Limits {
  var rng = random.new(u64(seed) + 1_000)
  (clearance, length) = (5 * rng.below(4), 14_990 + rng.below(20))
  Limits {
    clearance: Range { min: clearance, max: clearance + [0, 5, 10, 30][rng.below(4)] },
    length: Range { min: length, max: length + [0, 1, 7, 20][rng.below(4)] },
  }
}

// Each spacer is listed by itself.
pub data Pile { limits: Limits, lenses: List<Lens>, barrels: List<Barrel>, spacers: List<Measure> }

pub fn pile_of(tray: Tray) -> Pile {
  var spacers = List<Measure>()
  for thickness, count in tray.spacers.counts { spacers.grow_by(count, thickness) }
  Pile { limits: tray.limits, lenses: tray.lenses, barrels: tray.barrels, spacers }
}

pub fn Pile.fits(self, lens: Lens, barrel: Barrel, stack: [Measure]) -> Bool {
  @fits_with(lens, barrel, stack.sum(), stack.size)
}

fn Pile.fits_with(self, lens: Lens, barrel: Barrel, total: Int, spacers: Int) -> Bool {
  if @limits.max_spacers is some(limit) and spacers > limit { return false }
  @limits.clearance.min <= barrel.bore - lens.diameter <= @limits.clearance.max
    and @limits.length.min <= barrel.seat + total + lens.thickness <= @limits.length.max
}

pub fn Pile.stacks(self, lens: Lens, barrel: Barrel) -> List<List<Measure>> {
  var all = Set<List<Measure>>()
  _ = all.add([])
  for thickness in @spacers { all.extend(all.map(stack => stack + [thickness])) }
  all.keys().filter(stack => @fits(lens, barrel, stack))
}

pub fn Pile.suitable(self, lens: Lens) -> List<Barrel> {
  @barrels.filter(barrel => not @stacks(lens, barrel).is_empty())
}

// The positions of the barrels that suit each lens. Unlike `suitable`, it can manage many spacers.
pub fn Pile.partners(self) -> List<List<Int>> {
  var sums_and_sizes = Set.of([(0, 0)])
  for thickness in @spacers {
    sums_and_sizes.extend(sums_and_sizes.map(((sum, size)) => (sum + thickness, size + 1)))
  }

  @lenses.map(lens => {
    var positions = List<Int>()
    for at, barrel in @barrels {
      if sums_and_sizes.any(((sum, size)) => @fits_with(lens, barrel, sum, size)) {
        positions.push(at)
      }
    }

    positions
  })
}

// For a pile that's too large to try every combination, this asks the graph library.
pub fn most_pairs_among(partners: [List<Int>], barrel_count: Int) -> Int {
  var edges = List<(Int, Int)>()
  for lens, barrels in partners {
    for barrel in barrels { edges.push((lens, partners.size + barrel)) }
  }

  network = graph.Network.undirected(partners.size + barrel_count, edges)
    else panic("the edges are in range")
  network.maximum_matching().count(partner => partner is not none) / 2
}

// The most pairs that the full drawers alone would give. A drawer is full if every lens could take
// from it as many as any one set could use.
pub fn Pile.most_from_full_drawers(self) -> Int {
  var needs = Set<Int>()
  for lens in @lenses {
    for barrel in @barrels {
      if @limits.clearance.min <= barrel.bore - lens.diameter <= @limits.clearance.max {
        for length in @limits.length.min..=@limits.length.max {
          _ = needs.add(length - barrel.seat - lens.thickness)
        }
      }
    }
  }

  top = needs.keys().max() else return 0
  drawers = @spacers.group_by(thickness => thickness)
  var stacks: List<List<Measure>> = [[]]
  for _, drawer in drawers {
    for stack in copy stacks {
      for count in 1..=drawer.size {
        taller = stack + drawer[..count]
        if taller.sum() > top or @limits.max_spacers is some(limit) and taller.size > limit {
          break
        }

        stacks.push(taller)
      }
    }
  }

  stacks.retain(stack => needs.has(stack.sum()))
  var spacers = List<Measure>()
  for thickness, drawer in drawers {
    most = stacks.map(stack => stack.count(other => other == thickness)).max() else 0
    if drawer.size >= @lenses.size * most { spacers.extend(drawer[..most]) }
  }

  most_pairs_among(Pile { ..self, spacers }.partners(), @barrels.size)
}

pub fn Pile.without(self, lens: Lens, barrel: Barrel, stack: [Measure]) -> Pile {
  var spacers = copy @spacers
  for thickness in stack {
    _ = spacers.remove(spacers.find(thickness) else panic("that spacer isn't in stock"))
  }

  Pile {
    limits: @limits,
    lenses: @lenses.filter(other => other != lens),
    barrels: @barrels.filter(other => other != barrel),
    spacers,
  }
}

pub fn Pile.without_damaged(self, part: Part) -> Pile {
  var rest = copy self
  match part {
    :lens(id) => rest.lenses.retain(other => other.id != id)
    :barrel(id) => rest.barrels.retain(other => other.id != id)
    :spacer(thickness) =>
      _ = rest.spacers.remove(rest.spacers.find(thickness) else panic("it's in stock"))
  }

  rest
}

// Puts the parts back where they were in `whole`, the pile that came in.
pub fn Pile.with_returned(self, parts: [Part], whole: Pile) -> Pile {
  spacers = parts.filter_map(part => if part is :spacer(thickness) { thickness } else { none })
  Pile {
    limits: @limits,
    lenses: whole.lenses.filter(lens => @lenses.has(lens) or parts.has(:lens(lens.id))),
    barrels: whole.barrels.filter(barrel => @barrels.has(barrel) or parts.has(:barrel(barrel.id))),
    spacers: (@spacers + spacers).sorted_by(
      thickness => whole.spacers.find(thickness) else panic("it came in")
    ),
  }
}

// The parts of a set that aren't among the damaged ones: its barrel, each spacer, and its lens.
pub fn good_parts(kit: Kit, damaged: [Part] = []) -> List<Part> {
  var parts: List<Part> = [:barrel(kit.barrel.id)]
  for thickness in kit.spacers { parts.push(:spacer(thickness)) }
  parts.push(:lens(kit.lens.id))
  for part in damaged {
    _ = parts.remove(parts.find(part) else panic("it's in the set"))
  }

  parts
}

// The most pairs, if each may count on the whole stock.
pub fn Pile.most_pairs(self) -> Int { @most(uses_up_spacers: false) }

// The most assemblies that can all be built.
pub fn Pile.most_assemblies(self) -> Int { @most(uses_up_spacers: true) }

fn Pile.most(self, uses_up_spacers: Bool) -> Int {
  lens = @lenses.first() else return 0
  var best = Pile { ..self, lenses: copy @lenses[1..] }.most(uses_up_spacers)
  for barrel in @barrels {
    for stack in @stacks(lens, barrel) {
      rest = @without(lens, barrel, if uses_up_spacers { stack[..] } else { [] })
      best = max(best, 1 + rest.most(uses_up_spacers))
      if not uses_up_spacers { break }
    }
  }

  best
}
