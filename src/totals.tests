type Thin = Int where 1 <= it <= 12
type Small = Int where 0 <= it <= 60

test "the table gives the thinnest stack that fills a gap" (drawn: List<Thin>, top: Small) {
  var stock = Stock {}, sums: List<Int> = [0]
  for thickness in drawn.first_items(8) {
    stock.put_back([thickness])
    sums.append(sums.map(sum => sum + thickness))
  }

  totals = Totals.of(stock, top, none)
  for least in 0..=top {
    for most in [least - 1, least, min(least + 2, top), top] {
      expected = sums.filter(sum => least <= sum <= most).min()
      expect totals.thinnest(Gap { least, most }).map(total => Int(total)) == expected
    }
  }
}

test "an empty drawer makes nothing, and a full one stops at the top" {
  totals = Totals.of(Stock { counts: Map.of_pairs([(7, 0), (10, 1_000_000_000)]) }, 95, none)
  expect totals.thinnest(Gap { least: 1, most: 9 }) is none
  expect totals.thinnest(Gap { least: 81, most: 95 }) == 90
  expect totals.thinnest(Gap { least: 91, most: 95 }) is none
}

type Drawer = Int where 0 <= it <= 9

test "under a limit, the table has the totals of just the stacks that are within it" (
  drawers: List<(Thin, Drawer)>,
  top: Small,
  limit: Drawer,
) {
  // Each stack is known by its total and its number of spacers.
  var stock = Stock {}, stacks = Set.of([(0, 0)])
  for (thickness, count) in drawers.first_items(4) {
    for _ in 0..count {
      stock.put_back([thickness])
      stacks.extend(stacks.map(((sum, size)) => (sum + thickness, size + 1)))
    }
  }

  totals = Totals.of(stock, top, limit)
  for total in 0..=top {
    expect totals.has(total) == stacks.any(((sum, size)) => sum == total and size <= limit)
  }
}

fn Totals.has(self, total: Int) -> Bool { @thinnest(Gap { least: total, most: total }) is not none }

test "a total counts if any stack within the limit makes it, whichever drawer comes first" {
  drawers: List<(Measure, Size)> = [(10, 9), (30, 2), (40, 1)]
  stock = Stock {
    counts: Map.of_pairs(if each(true, false) { drawers } else { drawers.reversed() }),
  }

  totals = Totals.of(stock, 200, 2)
  expect totals.has(60) and totals.has(70) and totals.thickest() == 70
}

test "a deep drawer is used right up to the limit, and to the top if there's none" {
  stock = Stock { counts: Map.of_pairs([(3, 1_000), (2, 1_000)]) }
  limit = each(0..=99)
  expect Totals.of(stock, 4_000, limit).thickest() == 3 * limit
  expect Totals.of(stock, 4_000, none).thickest() == 4_000
}
