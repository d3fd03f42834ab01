// Small batches for the tests of several modules.
import random
import system { FakeDisk }
import ./parts { Barrel, Lens, Limits, Measure, Range }
import ./stock { Stock }
import ./tray { Tray }

pub const limits = Limits {
  clearance: Range { min: 10, max: 20 },
  length: Range { min: 15_000, max: 15_004 },
}

// This lens suits a barrel that's 10 to 20 µm more `oversize` than itself.
pub fn lens(id: Str, oversize: Int = 0, thinner_by: Int = 0) -> Lens {
  Lens { id, diameter: 25_000 + oversize, thickness: 5_000 - thinner_by }
}

// This barrel needs spacers that add up to `short_by`, or to as much as 4 µm more.
pub fn barrel(id: Str, oversize: Int = 15, short_by: Int = 0) -> Barrel {
  Barrel { id, bore: 25_000 + oversize, seat: 10_000 - short_by }
}

pub fn tray_of(lenses: [Lens], barrels: [Barrel], spacers: [Measure] = []) -> Tray {
  var stock = Stock {}
  stock.put_back(spacers)
  Tray { limits, lenses, barrels, spacers: stock }
}

fn scatter(edit rng: random.Rng, spread: Int) -> Int {
  rng.below(spread) + rng.below(spread) - spread
}

// A batch as a workshop might measure it, with `per_drawer` spacers of each of four thicknesses.
pub fn workshop(seed: u64, size: Size, per_drawer: Size) -> Tray {
  var rng = random.new(seed), lenses = List<Lens>(), barrels = List<Barrel>()
  for number in 1..=size {
    lenses.push(lens("L{number}", scatter(edit rng, 15), scatter(edit rng, 40)))
    barrels.push(barrel("B{number}", 15 + scatter(edit rng, 15), 55 + scatter(edit rng, 40)))
  }

  tray_of(
    lenses,
    barrels,
    [10, 20, 25, 50].flat_map(thickness => List<Measure>.filled(per_drawer, thickness)),
  )
}

// A batch's files. L1 suits both barrels, and L2 only B1, which needs 30 µm of spacers.
pub const files: List<(Text, Text)> = [
  (
    "limits.csv",
    "min_clearance_um,max_clearance_um,min_length_um,max_length_um\n10,20,15000,15004\n",
  ),
  ("lenses.csv", "id,diameter_um,thickness_um\nL1,25000,5000\nL2,25008,5000\n"),
  ("barrels.csv", "id,bore_um,seat_um\nB1,25020,9970\nB2,25012,10000\n"),
  ("spacers.csv", "thickness_um,count\n10,2\n20,1\n"),
]

pub fn tray_in_files() -> Tray {
  tray_of([lens("L1"), lens("L2", 8)], [barrel("B1", 20, 30), barrel("B2", 12)], [10, 10, 20])
}

pub fn disk_with_batch() -> FakeDisk {
  var disk = FakeDisk.new()
  for (name, text) in files { disk.files["job/{name}"] = copy text.bytes }
  disk
}
