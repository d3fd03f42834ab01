import ./model { Sketch, pile_of }
import ./samples { barrel, lens, limited, tray_of }

test "a barrel suits a lens only if the stock can fill its gap" {
  barrels = [barrel("B1", short_by: 30), barrel("B2", short_by: 20), barrel("B3"), barrel("B4", 21)]
  expect Pairs.of(tray_of([lens("L1")], barrels, [10, 10])).partners == [[2, 1]]
}

test "an empty tray has no pairs" {
  expect Pairs.of(tray_of([], [barrel("B1")])).greatest() == 0
  expect Pairs.of(tray_of([lens("L1")], [])).greatest() == 0
}

test "a bottleneck that misses a pair is rejected" {
  tray = tray_of([lens("L1"), lens("L2")], [barrel("B1")])
  totals = Totals.of(tray.spacers, 4, none)
  expect is_bottleneck(tray, totals, Set.of([Member.barrel(0)]))
  expect not is_bottleneck(tray, totals, Set.of([Member.lens(0)]))
}

test "the partners and the greatest number of pairs are the model's" (sketch: Sketch) {
  tray = limited(sketch.tray(), each(none, 0, 1, 2))
  pairs = Pairs.of(tray)
  pile = pile_of(tray)
  expect pairs.greatest() == pile.most_pairs()
  for index, each_lens in tray.lenses {
    expect pairs.partners[index].sorted().map(at => tray.barrels[at]) == pile.suitable(each_lens)
  }
}
