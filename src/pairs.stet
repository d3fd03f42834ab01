// Which barrels suit each lens, and the greatest number of pairs that a tray allows. Each pair is
// judged by itself against the whole stock of spacers. Sharing those out is plan.stet's job.
import ./matching { Matching, Member }
import ./parts { Kit, Measure, Microns, meets_limits }
import ./stock { Stock }
import ./totals { Totals }
import ./tray { Tray }

// A set, by the positions of its lens and its barrel on a tray.
pub data Pick { lens: Size, barrel: Size, spacers: List<Measure> }

pub fn Pick.kit(self, tray: Tray) -> Kit {
  Kit { lens: tray.lenses[@lens], barrel: tray.barrels[@barrel], spacers: @spacers }
}

// The pick's parts are on the tray, and meet its limits.
pub spec fn can_build(tray: Tray, pick: Pick) -> Bool {
  pick.lens < tray.lenses.size
    and pick.barrel < tray.barrels.size
    and tray.spacers.has(pick.spacers)
    and meets_limits(tray.limits, tray.lenses[pick.lens], tray.barrels[pick.barrel], pick.spacers)
}

// Some stack of the spacers in stock makes this pair fit, and is within any limit on spacers.
pub spec fn suits(tray: Tray, lens: Size, barrel: Size) -> Bool {
  any spacers: List<Measure> { can_build(tray, Pick { lens, barrel, spacers }) }
}

pub spec fn is_pairing(tray: Tray, picks: [Pick]) -> Bool {
  picks.all_distinct(pick => pick.lens)
    and picks.all_distinct(pick => pick.barrel)
    and every pick in picks { can_build(tray, pick) }
}

pub spec fn no_pairing_exceeds(tray: Tray, count: Int) -> Bool {
  every picks: List<Pick> {
    if is_pairing(tray, picks) { picks.size <= count }
  }
}

// No set can be built with a barrel that isn't listed for its lens.
pub spec fn lists_every_partner(partners: [List<Size>], tray: Tray) -> Bool {
  partners.size == tray.lenses.size and every pick: Pick {
    if can_build(tray, pick) { partners[pick.lens].has(pick.barrel) }
  }
}

pub spec fn has_only_suitable_pairs(matching: Matching, tray: Tray) -> Bool {
  every lens, partner in matching.barrel_of {
    if partner is some(barrel) { suits(tray, lens, barrel) }
  }
}

pub type Pairs {
  pub readonly tray: Tray,
  // The barrels that suit each lens, starting with those that need the least filling.
  pub readonly partners: List<List<Size>>,
  pub readonly matching: Matching,
  pub readonly widest_gap: Microns,
}
  // The matching is of suitable pairs, and there's no larger one.
  claim has_only_suitable_pairs(@matching, @tray) and no_pairing_exceeds(@tray, @matching.size)
  claim lists_every_partner(@partners, @tray)
  claim every lens, barrels in @partners {
    every barrel in barrels { suits(@tray, lens, barrel) }
  }
  claim has_no_gap_above(@tray, @widest_gap)

pub fn Pairs.of(take tray: Tray) -> Pairs {
  claim identical(result.tray, tray)

  widest_gap = widest_gap_on(tray)
  totals = Totals.of(tray.spacers, widest_gap, tray.limits.max_spacers)
  var partners = List.filled(tray.lenses.size, List<Size>())
  var matching = Matching.new(tray.lenses.size, tray.barrels.size)

  // Starting with the pairs that need the least filling spares the stock.
  suitable = suitable_pairs(tray, totals).sorted()
  for at, (_, lens, barrel) in suitable {
    invariant partners.size == tray.lenses.size and has_only_suitable_pairs(matching, tray)
    invariant every pair in suitable[..at] {
      pair.1 < partners.size and partners[pair.1].has(pair.2)
    }

    invariant every each_lens, barrels in partners {
      every other in barrels { suits(tray, each_lens, other) }
    }

    partners[lens].push(barrel)
    matching.pair_if_free(lens, barrel)
  }

  matching.grow(partners, tray.lenses.size, (_, _) => true)
  bottleneck = matching.bottleneck(partners)
  if bottleneck.size != matching.size or not is_bottleneck(tray, totals, bottleneck) {
    panic("the matching isn't the greatest")
  }

  prove every picks: List<Pick> {
    if is_pairing(tray, picks) { picks.size <= bottleneck.size }
  } by {
    bottleneck_limits(tray, totals, widest_gap, bottleneck, picks)
  }

  Pairs { tray, partners, matching, widest_gap }
}

pub fn Pairs.greatest(self) -> Size { @matching.size }

// The totals that some of the tray's spacers can make, as far as any pair could use them.
pub fn Pairs.totals_of(self, stock: Stock) -> Totals {
  Totals.of(stock, @widest_gap, @tray.limits.max_spacers)
}

// Returns the picks for those sets whose lens and barrel are still on the tray.
pub fn Pairs.locate(self, kits: [Kit]) -> List<Pick> {
  var lens_at = Map<Text, Size>(), barrel_at = Map<Text, Size>()
  for at, lens in @tray.lenses { lens_at[lens.id] = at }
  for at, barrel in @tray.barrels { barrel_at[barrel.id] = at }
  kits.filter_map(kit => Pick {
    lens: try lens_at.get(kit.lens.id),
    barrel: try barrel_at.get(kit.barrel.id),
    spacers: kit.spacers,
  })
}

// Returns the least total of spacers that makes this pair fit, or none if nothing does.
pub fn filling(tray: Tray, totals: Totals, lens: Size, barrel: Size) -> Size? {
  totals.thinnest(try tray.gap(lens, barrel))
}

// Each item has the filling, the lens and the barrel.
fn suitable_pairs(tray: Tray, totals: Totals) -> List<(Size, Size, Size)> {
  proved require totals.invents_none(tray.spacers, tray.limits.max_spacers)

  claim misses_no_pair(result, tray, totals)
  claim every pair in result { suits(tray, pair.1, pair.2) }

  var found = List<(Size, Size, Size)>()
  for lens in 0..tray.lenses.size {
    for barrel in 0..tray.barrels.size {
      if filling(tray, totals, lens, barrel) is some(total) { found.push((total, lens, barrel)) }
    }
  }

  found
}

spec fn misses_no_pair(found: [(Size, Size, Size)], tray: Tray, totals: Totals) -> Bool {
  every lens in 0..tray.lenses.size {
    every barrel in 0..tray.barrels.size {
      if filling(tray, totals, lens, barrel) is some(total) { found.has((total, lens, barrel)) }
    }
  }
}

fn widest_gap_on(tray: Tray) -> Microns {
  claim has_no_gap_above(tray, result)

  thinnest = tray.lenses.min_by(lens => lens.thickness) else return 0
  shortest = tray.barrels.min_by(barrel => barrel.seat) else return 0
  max(tray.limits.length.max - shortest.seat - thinnest.thickness, 0)
}

pub spec fn has_no_gap_above(tray: Tray, top: Int) -> Bool {
  every lens in tray.lenses {
    every barrel in tray.barrels { tray.limits.length.max - barrel.seat - lens.thickness <= top }
  }
}

// Checks that every suitable pair has its lens or its barrel among the members.
fn is_bottleneck(tray: Tray, totals: Totals, members: Set<Member>) -> Bool {
  claim if result { holds_up_every_pair(tray, totals, members) }

  for lens in 0..tray.lenses.size {
    if members.has(:lens(lens)) { continue }
    for barrel in 0..tray.barrels.size {
      if filling(tray, totals, lens, barrel) is not none and not members.has(:barrel(barrel)) {
        return false
      }
    }
  }

  true
}

spec fn holds_up_every_pair(tray: Tray, totals: Totals, members: Set<Member>) -> Bool {
  every lens in 0..tray.lenses.size {
    every barrel in 0..tray.barrels.size {
      members.has(:lens(lens))
        or members.has(:barrel(barrel))
        or filling(tray, totals, lens, barrel) is none
    }
  }
}

// No two picks of a pairing can have the same member of the bottleneck.
proof fn bottleneck_limits(
  tray: Tray,
  totals: Totals,
  top: Int,
  members: Set<Member>,
  picks: List<Pick>,
) {
  require has_no_gap_above(tray, top), totals.covers(tray.spacers, top, tray.limits.max_spacers)
  require holds_up_every_pair(tray, totals, members), is_pairing(tray, picks)

  claim picks.size <= members.size

  // The table misses no stack, so every pick is a pair that the bottleneck was checked against.
  prove every pick in picks { filling(tray, totals, pick.lens, pick.barrel) is not none }

  pigeonhole(picks, pick => member_of(pick, members), members.keys())
}

spec fn member_of(pick: Pick, members: Set<Member>) -> Member {
  if members.has(:lens(pick.lens)) { :lens(pick.lens) } else { :barrel(pick.barrel) }
}
