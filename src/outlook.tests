import ./model { Sketch, most_pairs_among, other_limits, pile_of }
import ./samples { barrel, lens, limited, tray_of, workshop }

// The first lens's offers, as their barrels, the pairs that they lose and the lenses they strand.
fn effects(tray: Tray) -> List<(Int, Int, List<Size>)> {
  Outlook.of(tray)
    .offers(0)
    .map(offer => (Int(offer.pick.barrel), Int(offer.pairs_lost), offer.stranded))
}

test "taking another lens's only barrel loses a pair, and is offered last" {
  tray = tray_of([lens("L1"), lens("L2", 8)], [barrel("B1", 20), barrel("B2", 12)])
  expect effects(tray) == [(1, 0, []), (0, 1, [1])]
  expect Outlook.of(tray).offers(0).map(offer => offer.needs_warning()) == [false, true]
}

test "a pair can be lost though every other lens still has a barrel" {
  lenses = [lens("L1"), lens("L2", 8), lens("L3", 8)]
  tray = tray_of(lenses, [barrel("B1", 20), barrel("B2", 25), barrel("B3", 12)])
  expect effects(tray) == [(2, 0, []), (0, 1, [])]
}

test "two lenses that share their only barrel get a warning, though no pair is lost" {
  tray = tray_of([lens("L1"), lens("L2")], [barrel("B1")])
  expect effects(tray) == [(0, 0, [1])] and Outlook.of(tray).offers(0)[0].needs_warning()
}

test "taking the last spacer can lose several pairs" {
  lenses = [lens("L1"), lens("L2", 100), lens("L3", 200)]
  barrels = [barrel("B1", 15, 10), barrel("B2", 115, 10), barrel("B3", 215, 10)]
  expect effects(tray_of(lenses, barrels, [10])) == [(0, 2, [1, 2])]
}

test "a set leaves alone a spacer that another lens needs, if it can" {
  tray = tray_of(
    [lens("L1"), lens("L2", 100)],
    [barrel("B1", 15, 16), barrel("B2", 115, 19)],
    [20, 8, 8],
  )
  [offer] = Outlook.of(tray).offers(0) else panic("there's one offer")
  expect offer.pick.spacers == [8, 8] and not offer.needs_warning()
}

test "a set takes a spacer that another lens needs, with a warning, sooner than go over the limit" {
  barrels = [barrel("B1", 15, 16), barrel("B2", 115, 19)]
  tray = limited(tray_of([lens("L1"), lens("L2", 100)], barrels, [20, 8, 8]), 1)
  [offer] = Outlook.of(tray).offers(0) else panic("there's one offer")
  expect offer.pick.spacers == [20] and offer.pairs_lost == 1 and offer.stranded == [1]
}

test "a set may have the spacers that were held for its own lens, or for its own barrel" {
  barrels = [barrel("B1", short_by: 20), barrel("B2", short_by: 20)]
  one_lens = Outlook.of(tray_of([lens("L1")], barrels, [20, 10, 10]))
  expect one_lens.offers(0).map(offer => offer.pick.spacers) == [[20], [20]]

  one_barrel = Outlook.of(tray_of([lens("L1"), lens("L2")], barrels[..1], [20, 10, 10]))
  expect one_barrel.offers(each(0, 1)).map(offer => offer.pick.spacers) == [[20]]
}

test "of sets that lose nothing, one that strands no lens comes first, and then a shorter stack" {
  // L2 suits only B1, and L3 suits both.
  lenses = [lens("L1"), lens("L2", 8), lens("L3")]
  expect effects(tray_of(lenses, [barrel("B1", 20), barrel("B2", 12)])) == [(1, 0, []), (0, 0, [1])]

  barrels = [barrel("B1", short_by: 20), barrel("B2", short_by: 30)]
  expect effects(tray_of([lens("L1")], barrels, [10, 10, 30])) == [(1, 0, []), (0, 0, [])]
}

test "there's a warning when the others can each be paired, but not all at once" {
  lenses = [lens("L1"), lens("L2", 100), lens("L3", 200)]
  barrels = [barrel("B1", 15, 10), barrel("B2", 115, 10), barrel("B3", 215, 10), barrel("B4")]
  [safe, risky] =
    Outlook.of(tray_of(lenses, barrels, [10, 10])).offers(0) else panic("there are two")
  expect safe.pick.barrel == 3 and not safe.needs_warning()
  expect (risky.pairs_lost, risky.others, risky.supplied) == (0, 2, 1) and risky.needs_warning()
}

// Returns the offers that it compared.
fn compare_with_model(tray: Tray) -> List<Offer> {
  var compared = List<Offer>()
  outlook = Outlook.of(tray)
  pile = pile_of(tray)
  for index, its_lens in tray.lenses {
    offers = outlook.offers(index)
    barrels = offers.map(offer => offer.pick.barrel).sorted().map(at => tray.barrels[at])
    expect barrels == pile.suitable(its_lens)
    compared.extend(offers)
    for offer in offers {
      its_barrel = tray.barrels[offer.pick.barrel]
      expect pile.fits(its_lens, its_barrel, offer.pick.spacers)

      rest = pile.without(its_lens, its_barrel, offer.pick.spacers)
      expect offer.others == rest.most_pairs()
      expect offer.pairs_lost == pile.most_pairs() - 1 - rest.most_pairs()
      expect offer.supplied <= rest.most_assemblies()
      expect offer.stranded.map(at => tray.lenses[at]) == rest.lenses.filter(
        other => pile.suitable(other).size > 0 and rest.suitable(other).size == 0
      )
      expect offer.needs_warning() or 1 + rest.most_assemblies() == pile.most_assemblies()
    }
  }

  compared
}

test "every offer and its effects are the model's" (sketch: Sketch) {
  _ = compare_with_model(sketch.tray())
}

test "offers are the model's on crowded trays, which have every kind of warning" {
  var offers = List<Offer>()
  for seed in 0..200 {
    offers.append(compare_with_model(Sketch.crowded(seed).tray()))
  }

  expect offers.any(offer => not offer.needs_warning())
  expect offers.any(offer => offer.pairs_lost > 0 and offer.stranded.is_empty())
  expect offers.any(offer => offer.pairs_lost == 0 and not offer.stranded.is_empty())
  expect offers.any(offer => offer.pairs_lost == 0 and offer.supplied < offer.others)
}

test "offers are the model's under many limits on clearance and length" {
  var offers = List<Offer>()
  for seed in 0..200 {
    offers.append(compare_with_model(Tray {
      ..Sketch.crowded(seed).tray(),
      limits: other_limits(seed),
    }))
  }

  expect offers.any(offer => not offer.needs_warning())
    and offers.any(offer => offer.pairs_lost > 1)
}

test "offers are the model's under a limit on spacers" {
  limit = each(0..=3)
  var offers = List<Offer>()
  for seed in 0..100 {
    tray = Sketch.crowded(seed).tray()
    offers.append(compare_with_model(limited(tray, limit)))
    offers.append(compare_with_model(limited(Tray { ..tray, limits: other_limits(seed) }, limit)))
  }

  expect offers.map(offer => Int(offer.pick.spacers.size)).max() == limit
  expect offers.any(offer => offer.pairs_lost > 0)
    and offers.any(offer => not offer.needs_warning())
}

test "a limit that no stack could pass changes no offer" {
  tray = workshop(u64(each(0..6)), 20, each(2, 8, 20))
  (free, bound) = (Outlook.of(tray), Outlook.of(limited(tray, 99)))
  for index in 0..20 { expect bound.offers(index) == free.offers(index) }
}

// Compares every lens's barrels, and the effects of the first lens's offers, which it returns.
pub fn compare_large_with_model(tray: Tray) -> List<Offer> {
  outlook = Outlook.of(tray)
  pile = pile_of(tray)
  partners = pile.partners()
  most = most_pairs_among(partners, tray.barrels.size)
  expect outlook.pairs.greatest() == most
  for index, barrels in partners {
    expect outlook.pairs.partners[index].map(at => Int(at)).sorted() == barrels
  }

  offers = outlook.offers(0)
  expect offers.map(offer => Int(offer.pick.barrel)).sorted() == partners[0]
  expect offers.map(offer => (-offer.supplied, offer.pairs_lost)).is_sorted()
  for offer in offers {
    kit = offer.pick.kit(tray)
    expect pile.fits(kit.lens, kit.barrel, kit.spacers)

    left = pile.without(kit.lens, kit.barrel, kit.spacers).partners()
    expect offer.others == most_pairs_among(left, tray.barrels.size - 1)
    expect offer.pairs_lost == most - 1 - offer.others
    for other in 1..partners.size {
      expect offer.stranded.has(other) == (partners[other].size > 0 and left[other - 1].is_empty())
    }
  }

  offers
}

test "offers are the model's on large trays, with few spacers or many" {
  var offers = List<Offer>()
  for seed in 0..12 {
    tray = Tray { ..workshop(u64(seed), 30, 1 + seed % 3), limits: other_limits(seed) }
    offers.append(compare_large_with_model(tray))
  }

  expect offers.any(offer => offer.pairs_lost > 1 and offer.stranded.size > 0)
  expect offers.any(offer => offer.pairs_lost == 0 and offer.others > 20)
}

test "offers are the model's on large trays under a limit on spacers" {
  var offers = List<Offer>()
  for seed in 0..12 {
    tray = Tray { ..workshop(u64(seed), 30, 1 + seed % 5), limits: other_limits(seed) }
    offers.append(compare_large_with_model(limited(tray, 1 + seed % 4)))
  }

  expect offers.any(offer => offer.pairs_lost > 1 and offer.stranded.size > 0)
}

test "offers are the model's for a lens that has dozens of barrels" {
  var tray = workshop(1, 60, 3)
  tray.limits.clearance.max = 60
  tray.lenses.truncate(20)
  tray.lenses[0] = lens("L0", -15)
  expect compare_large_with_model(tray).size > 40
}

test "a full plan isn't lost from one set to the next, though spacers are tight" {
  var tray = workshop(u64(each(0..12)), 20, 12), outlook = Outlook.of(tray)
  while outlook.planned.last() is some(next) {
    was_full = outlook.planned.size == outlook.pairs.greatest()
    offer = outlook.offers(next.lens)[0]
    _ = tray.lenses.remove(offer.pick.lens)
    _ = tray.barrels.remove(offer.pick.barrel)
    expect tray.spacers.draw(offer.pick.spacers)

    promised = outlook.planned.size
    outlook = Outlook.of(tray, outlook.plan_after(offer.pick))
    expect outlook.planned.size >= offer.supplied
    if was_full {
      expect offer.pairs_lost == 0 and outlook.planned.size == promised - 1
    }
  }
}

test "with plenty of spacers there are no false alarms" (sketch: Sketch) {
  var tray = limited(sketch.tray(), each(none, 0, 1, 2))
  for thickness in tray.spacers.counts.keys() { tray.spacers.counts[thickness] = 100 }
  outlook = Outlook.of(tray)
  for index in 0..tray.lenses.size {
    offers = outlook.offers(index)
    expect offers.all(offer => offer.supplied == offer.others)
    expect offers.all(
      offer => offer.needs_warning() == (offer.pairs_lost > 0 or offer.stranded.size > 0)
    )

    // Any lens that has a barrel is in some greatest pairing.
    expect offers.is_empty() or offers[0].pairs_lost == 0
  }
}

test "a saved plan that falls short never keeps a start from a full one" {
  // L1 is planned with the one barrel that suits L2, so nothing can be added.
  tray = tray_of([lens("L1"), lens("L2", 8)], [barrel("B1", 20), barrel("B2", 12)])
  saved = [Pick { lens: 0, barrel: 0, spacers: [] }.kit(tray)]
  expect Outlook.resume(tray, saved).supplied() == 2
}

test "with no saved plan, a start plans from scratch" {
  tray = workshop(u64(each(0..12)), 20, each(3, 8, 12))
  expect Outlook.resume(tray, []).planned == Outlook.of(tray).planned
}
