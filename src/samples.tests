// Small batches for the tests of several modules.
import io
import random
import system { FakeDisk }
import ./parts { Barrel, Lens, Limits, Measure, Range, SpacerLimit }
import ./stock { Stock }
import ./tray { Tray }

pub const limits = Limits {
  clearance: Range { min: 10, max: 20 },
  length: Range { min: 15_000, max: 15_004 },
}

// This lens suits a barrel that's 10 to 20 µm more `oversize` than itself.
pub fn lens(id: Str, oversize: Int = 0, thinner_by: Int = 0) -> Lens {
  Lens { id, diameter: 25_000 + oversize, thickness: 5_000 - thinner_by }
}

// This barrel needs spacers that add up to `short_by`, or to as much as 4 µm more.
pub fn barrel(id: Str, oversize: Int = 15, short_by: Int = 0) -> Barrel {
  Barrel { id, bore: 25_000 + oversize, seat: 10_000 - short_by }
}

pub fn tray_of(lenses: [Lens], barrels: [Barrel], spacers: [Measure] = []) -> Tray {
  var stock = Stock {}
  stock.put_back(spacers)
  Tray { limits, lenses, barrels, spacers: stock }
}

pub fn limited(tray: Tray, max_spacers: SpacerLimit?) -> Tray {
  Tray { ..tray, limits: Limits { ..tray.limits, max_spacers } }
}

fn scatter(edit rng: random.Rng, spread: Int) -> Int {
  rng.below(spread) + rng.below(spread) - spread
}

// A batch as a workshop might measure it, with `per_drawer` spacers of each of four thicknesses.
pub fn workshop(seed: u64, size: Size, per_drawer: Size) -> Tray {
  var rng = random.new(seed), lenses = List<Lens>(), barrels = List<Barrel>()
  for number in 1..=size {
    lenses.push(lens("L{number}", scatter(edit rng, 15), scatter(edit rng, 40)))
    barrels.push(barrel("B{number}", 15 + scatter(edit rng, 15), 55 + scatter(edit rng, 40)))
  }

  tray_of(
    lenses,
    barrels,
    [10, 20, 25, 50].flat_map(thickness => List<Measure>.filled(per_drawer, thickness)),
  )
}

// A batch's files. L1 suits both barrels, and L2 only B1, which needs 30 µm of spacers.
pub const files: List<(Text, Text)> = [
  (
    "limits.csv",
    "min_clearance_um,max_clearance_um,min_length_um,max_length_um\n10,20,15000,15004\n",
  ),
  ("lenses.csv", "id,diameter_um,thickness_um\nL1,25000,5000\nL2,25008,5000\n"),
  ("barrels.csv", "id,bore_um,seat_um\nB1,25020,9970\nB2,25012,10000\n"),
  ("spacers.csv", "thickness_um,count\n10,2\n20,1\n"),
]

pub fn tray_in_files() -> Tray {
  tray_of([lens("L1"), lens("L2", 8)], [barrel("B1", 20, 30), barrel("B2", 12)], [10, 10, 20])
}

pub fn disk_with_batch() -> FakeDisk {
  var disk = FakeDisk.new()
  for (name, text) in files { disk.files["job/{name}"] = copy text.bytes }
  disk
}

// Either lens suits either barrel, with 20 µm of spacers.
pub fn two_pairs() -> Tray {
  barrels = [barrel("B1", short_by: 20), barrel("B2", short_by: 20)]
  tray_of([lens("L1"), lens("L2")], barrels, [10, 10, 10, 20])
}

// Each lens suits just the barrel that has its number.
pub fn separate_pairs(count: Size) -> Tray {
  tray_of(
    List.filled_by(count, at => lens("L-{at.zero_pad(4)}", 20 * at)),
    List.filled_by(count, at => barrel("B-{at.zero_pad(4)}", 15 + 20 * at)),
  )
}

// Putting L1 in B1, its second offer, loses a pair, strands L2 and leaves too few spacers.
pub fn every_harm() -> Tray {
  lenses = [lens("L1"), lens("L2", 8), lens("L3", 100), lens("L4", 200)]
  barrels = [barrel("B1", 20), barrel("B2", 12), barrel("B3", 115, 10), barrel("B4", 215, 10)]
  tray_of(lenses, barrels, [10])
}

// Two lenses that each suit both barrels, and these drawers as (thickness, count).
pub fn with_drawers(drawers: [(Measure, Size)]) -> Tray {
  Tray {
    ..tray_of([lens("L1"), lens("L2")], [barrel("B1"), barrel("B2")]),
    spacers: Stock { counts: Map.of_pairs(drawers) },
  }
}

pub const eight_drawers: List<(Measure, Size)> = [
  (100, 0),
  (5, 3_000),
  (10, 40),
  (15, 20),
  (20, 20),
  (25, 20),
  (50, 12),
  (75, 6),
]

// Its first offers build L1 with B2 and a 25, L2 with B1 and the 50, and L3 with B3 and none.
pub fn small() -> Tray {
  Tray {
    limits: Limits { ..limits, length: Range { min: 18_100, max: 18_108 } },
    lenses: [
      Lens { id: "L1", diameter: 25_400, thickness: 6_000 },
      Lens { id: "L2", diameter: 25_392, thickness: 5_990 },
      Lens { id: "L3", diameter: 25_408, thickness: 6_010 },
    ],
    barrels: [
      Barrel { id: "B1", bore: 25_411, seat: 12_060 },
      Barrel { id: "B2", bore: 25_419, seat: 12_080 },
      Barrel { id: "B3", bore: 25_426, seat: 12_092 },
    ],
    spacers: Stock { counts: Map.of_pairs([(10, 3), (25, 2), (50, 1)]) },
  }
}

// Parts of one diameter, with these thicknesses and seats, and these drawers as (thickness, count).
pub fn of_lengths(thicknesses: [Int], seats: [Int], drawers: [(Measure, Size)]) -> Tray {
  Tray {
    limits: small().limits,
    lenses: List.filled_by(thicknesses.size, at => Lens {
      id: "L{at + 1}",
      diameter: 25_400,
      thickness: thicknesses[at],
    }),
    barrels: List.filled_by(seats.size, at => Barrel {
      id: "B{at + 1}",
      bore: 25_415,
      seat: seats[at],
    }),
    spacers: Stock { counts: Map.of_pairs(drawers) },
  }
}

// Its one lens suits B1 to B4 with no spacers, one, two and three.
pub fn stepped() -> Tray {
  of_lengths([6_000], [12_100, 12_080, 12_068, 12_060], [(10, 3), (25, 2), (50, 1)])
}

// All seven lenses can be built, but after the first four a search from scratch misses the way.
pub fn tight() -> Tray {
  var tray = of_lengths(
    [5_990, 6_000, 5_980, 5_990, 5_985, 5_985, 6_000],
    [12_100, 12_095, 12_065, 12_050, 12_085, 12_075, 12_095],
    [(10, 4), (20, 3), (30, 4)],
  )
  tray.limits.length.max = 18_110
  tray
}

// All 40 lenses can be built without the one spacer of 200 µm, which would suit many of them.
pub fn staircase() -> Tray {
  tray = of_lengths(
    List.filled_by(40, at => 6_390 - 10 * at),
    List.filled_by(40, at => 12_000 - 10 * at),
    [(10, 500), (25, 500), (50, 500), (200, 1)],
  )
  limited(tray, 2)
}

pub fn files_of(tray: Tray) -> List<(Text, Text)> {
  Limits { clearance, length, max_spacers } = tray.limits
  (column, cell) = if max_spacers is some(most) { ("max_spacers,", "{most},") } else { ("", "") }
  lenses = tray.lenses.map(row => "{row.id},{row.diameter},{row.thickness}\n")
  barrels = tray.barrels.map(row => "{row.id},{row.bore},{row.seat}\n")
  spacers = tray.spacers.counts.map((thickness, count) => "{thickness},{count}\n")
  [
    (
      "limits.csv",
      "{column}min_clearance_um,max_clearance_um,min_length_um,max_length_um\n{cell}{clearance.min},{clearance.max},{length.min},{length.max}\n",
    ),
    ("lenses.csv", "id,diameter_um,thickness_um\n" + lenses.join("")),
    ("barrels.csv", "id,bore_um,seat_um\n" + barrels.join("")),
    ("spacers.csv", "thickness_um,count\n" + spacers.join("")),
  ]
}

pub fn write_batch(tray: Tray = tray_in_files(), folder: Path = "job") {
  io.make_folders(folder)
  for (name, text) in files_of(tray) { io.save("{folder}/{name}", text) }
}
