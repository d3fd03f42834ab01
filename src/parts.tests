const limits = Limits {
  clearance: Range { min: 10, max: 20 },
  length: Range { min: 15_000, max: 15_010 },
}

const lens = Lens { id: "L1", diameter: 25_000, thickness: 5_000 }

fn barrel(bore: Measure, seat: Measure) -> Barrel { Barrel { id: "B1", bore, seat } }

test "clearance may touch either limit, and not pass it by a micron" {
  allowed =
    [25_009, 25_010, 25_020, 25_021].map(bore => limits.allow(lens, barrel(bore, 10_000), []))
  expect allowed == [false, true, true, false]
}

test "length may touch either limit, and not pass it by a micron" {
  allowed = [49, 50, 60, 61].map(last => limits.allow(lens, barrel(25_015, 9_900), [50, last]))
  expect allowed == [false, true, true, false]
}

test "a set may have as many spacers as the limit, of all thicknesses together" {
  stacks: List<List<Measure>> = [[100], [50, 50], [50, 25, 25]]
  limited = Limits { ..limits, max_spacers: 2 }
  expect stacks.map(stack => limited.allow(lens, barrel(25_015, 9_900), stack))
    == [true, true, false]
}

test "the gap is what the spacers have to fill" {
  expect limits.gap(lens, barrel(25_015, 9_900)) == Gap { least: 100, most: 110 }
  expect limits.gap(lens, barrel(25_015, 10_004)) == Gap { least: 0, most: 6 }
  expect limits.gap(lens, barrel(25_015, 10_011)) == Gap { least: 0, most: -1 }
  expect limits.gap(lens, barrel(24_990, 9_900)) is none
}

test "a set's clearance and length come from its parts' measurements" {
  kit = Kit { lens, barrel: barrel(25_015, 9_900), spacers: [50, 50, 5] }
  expect kit.clearance() == 15 and kit.length() == 15_005
}
