// Small batches for the tests of several modules.
import random
import ./parts { Barrel, Lens, Limits, Measure, Range }
import ./stock { Stock }
import ./tray { Tray }

pub const limits = Limits {
  clearance: Range { min: 10, max: 20 },
  length: Range { min: 15_000, max: 15_004 },
}

// This lens suits a barrel that's 10 to 20 µm more `oversize` than itself.
pub fn lens(id: Str, oversize: Int = 0, thinner_by: Int = 0) -> Lens {
  Lens { id, diameter: 25_000 + oversize, thickness: 5_000 - thinner_by }
}

// This barrel needs spacers that add up to `short_by`, or to as much as 4 µm more.
pub fn barrel(id: Str, oversize: Int = 15, short_by: Int = 0) -> Barrel {
  Barrel { id, bore: 25_000 + oversize, seat: 10_000 - short_by }
}

pub fn tray_of(lenses: [Lens], barrels: [Barrel], spacers: [Measure] = []) -> Tray {
  var stock = Stock {}
  stock.put_back(spacers)
  Tray { limits, lenses, barrels, spacers: stock }
}

fn scatter(edit rng: random.Rng, spread: Int) -> Int {
  rng.below(spread) + rng.below(spread) - spread
}

// A batch as a workshop might measure it, with `per_drawer` spacers of each of four thicknesses.
pub fn workshop(seed: u64, size: Size, per_drawer: Size) -> Tray {
  var rng = random.new(seed), lenses = List<Lens>(), barrels = List<Barrel>()
  for number in 1..=size {
    lenses.push(lens("L{number}", scatter(edit rng, 15), scatter(edit rng, 40)))
    barrels.push(barrel("B{number}", 15 + scatter(edit rng, 15), 55 + scatter(edit rng, 40)))
  }

  tray_of(
    lenses,
    barrels,
    [10, 20, 25, 50].flat_map(thickness => List<Measure>.filled(per_drawer, thickness)),
  )
}
