import ./outlook { compare_large_with_model }
import ./samples { lens, limited, workshop }

test "offers are the model's when dozens of pairs count on the last thick spacer" {
  var tray = limited(workshop(u64(each(0..4)), 80, 0), 3)
  tray.spacers.put_back([10, 10, 10, 10, 10, 10, 50])
  tray.lenses[0] = lens("L0")
  pairs = Pairs.of(tray)
  totals = Totals.of(Stock { counts: Map.of_pairs([(10, 6)]) }, pairs.widest_gap, 3)
  broken = List
    .filled_by(80, at => at)
    .count(
      at => pairs.matching.barrel_of[at] is some(held) and filling(tray, totals, at, held) is none
    )
  expect broken >= many_broken
  expect compare_large_with_model(tray).any(offer => offer.pick.spacers.has(50))
}
