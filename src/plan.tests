import ./model { Sketch, pile_of }
import ./samples { barrel, lens, limited, tray_of }

fn planned(tray: Tray) -> List<Pick> {
  pairs = Pairs.of(tray)
  Plan.search(pairs).picks
}

test "a plan refuses a set that doesn't fit, or whose parts are spoken for" {
  barrels = [barrel("B1", short_by: 10), barrel("B2", short_by: 10), barrel("B3")]
  tray = tray_of([lens("L1"), lens("L2")], barrels, [10, 20])
  var plan = Plan.new(tray)
  expect not plan.add(Pick { lens: 0, barrel: 0, spacers: [20] })
  expect plan.add(Pick { lens: 0, barrel: 2, spacers: [] })
  expect not plan.add(Pick { lens: 0, barrel: 1, spacers: [10] })
  expect not plan.add(Pick { lens: 1, barrel: 2, spacers: [] })
  expect not plan.add(Pick { lens: 1, barrel: 1, spacers: [5, 5] })
  expect plan.add(Pick { lens: 1, barrel: 1, spacers: [10] })
}

test "a plan refuses a set that has too many spacers" {
  tray = limited(tray_of([lens("L1")], [barrel("B1", short_by: 20)], [10, 10, 20]), 1)
  var plan = Plan.new(tray)
  expect not plan.add(Pick { lens: 0, barrel: 0, spacers: [10, 10] })
  expect plan.add(Pick { lens: 0, barrel: 0, spacers: [20] })
}

test "two pairs can't both have the last spacer" {
  barrels = [barrel("B1", short_by: 10), barrel("B2", short_by: 10)]
  expect planned(tray_of([lens("L1"), lens("L2")], barrels, [10])).size == 1
  expect planned(tray_of([lens("L1"), lens("L2")], barrels, [10, 10])).size == 2
}

test "a lens whose spacers have run out gets another barrel" {
  barrels = [barrel("B1", short_by: 10), barrel("B2", short_by: 10), barrel("B3", short_by: 30)]
  picks = planned(tray_of([lens("L1"), lens("L2")], barrels, [10, 30]))
  expect picks
    == [Pick { lens: 0, barrel: 0, spacers: [10] }, Pick { lens: 1, barrel: 2, spacers: [30] }]
}

test "a plan can be built, and leaves no pair that could be added" (sketch: Sketch) {
  tray = limited(sketch.tray(), each(none, 0, 1, 2))
  var pile = pile_of(tray)
  for pick in planned(tray) {
    (its_lens, its_barrel) = (tray.lenses[pick.lens], tray.barrels[pick.barrel])
    expect pile.lenses.has(its_lens) and pile.barrels.has(its_barrel)
    expect pile.fits(its_lens, its_barrel, pick.spacers)
    pile = pile.without(its_lens, its_barrel, pick.spacers)
  }

  expect pile.most_pairs() == 0
}
