// What a set leaves for the other lenses: how many of them can be paired, and which have no
// partner. As in pairs.stet, each pair is judged by itself.
import ./matching { Matching }
import ./offers { is_left_open, still_suits, strands }
import ./pairs { Pairs, Pick, filling, has_no_gap_above }
import ./parts { Measure }
import ./stock { Stock }
import ./totals { Totals }
import ./tray { Tray }

// A tray without the pick's lens and barrel, on which each pair may count on these `spacers`.
pub type Remainder {
  pub readonly pairs: read Pairs,
  pub readonly pick: read Pick,
  spacers: Stock,
  totals: Totals,
}

// Has all the spacers that the pick leaves.
pub fn Remainder.after(pairs: Pairs, pick: Pick) -> Remainder {
  claim identical(result.pairs, pairs) and result.pick == pick
  claim is_left_by(result.totals, pick, pairs.tray)

  var spacers = copy pairs.tray.spacers
  if not spacers.draw(pick.spacers) { panic("an offered set isn't in stock") }
  Remainder.with_spacers(pairs, pick, spacers)
}

pub fn Remainder.with_spacers(pairs: Pairs, pick: Pick, take spacers: Stock) -> Remainder {
  Remainder { pairs, pick, totals: pairs.totals_of(spacers), spacers }
}

// `totals` has just the stacks that the pick leaves, as far as any pair could need them.
spec fn is_left_by(totals: Totals, pick: Pick, tray: Tray) -> Bool {
  any left: Stock {
    any top: Int {
      totals.covers(left, top, tray.limits.max_spacers)
        and totals.invents_none(left, tray.limits.max_spacers)
        and has_no_gap_above(tray, top)
        and every thickness: Measure {
          left.count(thickness) + pick.spacers.count_of(thickness) == tray.spacers.count(thickness)
        }
    }
  }
}

// Whether the pair can be built as well as the pick.
fn Remainder.allows(self, lens: Size, barrel: Size) -> Bool {
  claim if is_left_by(@totals, @pick, @pairs.tray) {
    result == still_suits(@pick, lens, barrel, @pairs.tray)
  }

  barrel != @pick.barrel and @allows_if_barrel_is_free(lens, barrel)
}

// Unlike `allows`, this ignores which barrel the pick takes. So it's the same for all of a lens's
// offers that leave the same spacers.
fn Remainder.allows_if_barrel_is_free(self, lens: Size, barrel: Size) -> Bool {
  lens != @pick.lens and filling(@pairs.tray, @totals, lens, barrel) is not none
}

// The other lenses that had a partner, and now have none.
pub fn Remainder.stranded(self) -> List<Size> {
  proved require is_left_by(@totals, @pick, @pairs.tray)

  claim every lens: Size { result.has(lens) == strands(@pick, lens, @pairs.tray) }

  var stranded = List<Size>()
  for lens, barrels in @pairs.partners {
    invariant every other: Size {
      stranded.has(other) == (other < lens and strands(@pick, other, @pairs.tray))
    }

    if lens == @pick.lens or barrels.is_empty() { continue }
    if not barrels.any(barrel => @allows(lens, barrel)) { stranded.push(lens) }
  }

  stranded
}

// A greatest matching of the other lenses that may still use the pick's barrel, and its
// `first_moves`. Each offer's own matching is at most one chain of those moves away from it.
type Draft { matching: Matching, moves: List<List<Size>> }

// The drafts so far, by the `usable_counts` that each was made for. One cache serves the offers for
// one lens.
pub type DraftCache { drafts: Map<List<Size>, Draft> }

pub fn DraftCache.new() -> DraftCache { DraftCache { drafts: Map() } }

// Returns a greatest matching of the other lenses, which keeps to the `planned` sets where it can.
pub fn Remainder.rematch(self, planned: [Pick], edit cache: DraftCache) -> Matching {
  claim if is_left_by(@totals, @pick, @pairs.tray) { is_left_open(result, @pick, @pairs.tray) }

  draft = cache.drafts.get_or_insert_by(@usable_counts(), () => @draft(planned))
  var matching = Matching.new(@pairs.tray.lenses.size, @pairs.tray.barrels.size)
  for lens, partner in draft.matching.barrel_of {
    if partner is some(barrel) and @allows(lens, barrel) { matching.pair_if_free(lens, barrel) }
  }

  // Taking the barrel away can't add to what the draft has.
  matching.grow(draft.moves, draft.matching.size, (lens, barrel) => @allows(lens, barrel))
  matching
}

// Counts each drawer only as far as one set could use it. Stocks that are the same in that give the
// lenses the same choices.
fn Remainder.usable_counts(self) -> List<Size> {
  limit = @pairs.tray.limits.max_spacers
  @spacers.counts.map(
    (thickness, count) => min(min(count, limit else count), @pairs.widest_gap / thickness)
  )
}

// Under a limit, one thick spacer can break hundreds of pairs, and each takes a search to replace.
// From this many, it's quicker to strike off the barrels that no longer suit than to skip them in
// every search. The answer is the same.
const many_broken = 16

fn Remainder.draft(self, planned: [Pick]) -> Draft {
  var matching = Matching.new(@pairs.tray.lenses.size, @pairs.tray.barrels.size)
  for other in planned {
    if @allows_if_barrel_is_free(other.lens, other.barrel) {
      matching.pair_if_free(other.lens, other.barrel)
    }
  }

  var broken = 0
  for lens, partner in @pairs.matching.barrel_of {
    barrel = partner else continue
    if @allows_if_barrel_is_free(lens, barrel) {
      matching.pair_if_free(lens, barrel)
    } else {
      broken += 1
    }
  }

  partners = @pairs.partners
  enough = @pairs.greatest() - 1
  if broken < many_broken {
    matching.grow(partners, enough, (lens, barrel) => @allows_if_barrel_is_free(lens, barrel))
  } else {
    still_open = List.filled_by(
      partners.size,
      lens => partners[lens].filter(barrel => @allows_if_barrel_is_free(lens, barrel)),
    )
    matching.grow(still_open, enough, (_, _) => true)
  }

  moves = matching.first_moves(partners, (lens, barrel) => @allows_if_barrel_is_free(lens, barrel))
  Draft { matching, moves }
}
