// The sets to offer for a lens, and what each would do to the other lenses.
import ./matching { Matching }
import ./offers { Offer, is_honest, is_left_open, offers_every_partner, still_suits, strands }
import ./pairs { Pairs, Pick, filling, has_no_gap_above }
import ./parts { Kit, Measure }
import ./plan { Plan, can_build_all, full_drawers_give_at_most }
import ./stock { Stock }
import ./totals { Totals }
import ./tray { Tray }

// `planned` is one good way to use the whole tray. Each offer is weighed as a small change to it.
pub type Outlook { pub readonly pairs: Pairs, planned: List<Pick>, spare: Stock }
  // **Spacers are found for at least as many pairs as the full drawers alone would give.**
  claim can_build_all(@pairs.tray, @planned)
  claim full_drawers_give_at_most(@pairs.tray, @planned.size)

// `earlier` is the plan from before the last decision. A search from scratch might not find it
// again, and would then warn of a shortage straight after a set that had no warning.
pub fn Outlook.of(tray: Tray, earlier: [Kit] = []) -> Outlook {
  claim identical(result.pairs.tray, tray)

  pairs = Pairs.of(tray)
  var plan = Plan.search(pairs, pairs.locate(earlier))
  plan.fall_back_on_shares(pairs)
  Outlook { pairs, planned: plan.picks, spare: plan.spare }
}

// Takes up the plan that the last run saved, as far as it holds on this tray. Even a larger plan
// may lose a set that had no warning, so one that's intact only gives way to a plan for every pair,
// or if it's an earlier version's and even shares give more.
pub fn Outlook.resume(tray: Tray, saved: [Kit]) -> Outlook {
  claim identical(result.pairs.tray, tray)

  // **A restart loses no spacers.** If the saved sets can all still be built, as many are planned.
  claim if can_build_all(tray, result.pairs.locate(saved)) {
    result.supplied() >= result.pairs.locate(saved).size
  }

  pairs = Pairs.of(tray)
  var plan = Plan.keeping(pairs, pairs.locate(saved))
  if plan.picks.size < pairs.greatest() {
    is_intact = plan.picks.map(pick => pick.kit(tray)) == saved
    fresh = Plan.search(pairs)
    if fresh.picks.size == pairs.greatest()
        or (not is_intact and fresh.picks.size > plan.picks.size) {
      plan = fresh
    }
  }

  plan.fall_back_on_shares(pairs)
  Outlook { pairs, planned: plan.picks, spare: plan.spare }
}

pub fn Outlook.plan(self) -> List<Kit> { @planned.map(pick => pick.kit(@pairs.tray)) }

// How many pairs separate spacers have been found for.
pub fn Outlook.supplied(self) -> Size { @planned.size }

// Returns the plan to carry on from, once this set has been accepted.
pub fn Outlook.plan_after(self, accepted: Pick) -> List<Kit> {
  var starts = Starts()
  @weigh(accepted, edit starts).1.map(pick => pick.kit(@pairs.tray))
}

// Returns a set for each barrel that suits the lens, starting with those that leave spacers for the
// most other lenses.
pub fn Outlook.offers(self, lens: Size) -> List<Offer> {
  claim every offer in result { is_honest(offer, @pairs.tray) }
  claim offers_every_partner(result, lens, @pairs.tray)

  var offers = List<Offer>(), starts = Starts()
  for at, barrel in @pairs.partners[lens] {
    invariant offers.size == at
    invariant every done in 0..at {
      offers[done].pick.lens == lens and offers[done].pick.barrel == @pairs.partners[lens][done]
    }

    offers.push(@weigh(@pick_for(lens, barrel), edit starts).0)
  }

  offers.sorted_by(
    offer => (-offer.supplied, offer.pairs_lost, offer.stranded.size, offer.pick.spacers.size)
  )
}

// Chooses the spacers for a suitable pair, if possible from those that no other lens is counting
// on.
fn Outlook.pick_for(self, lens: Size, barrel: Size) -> Pick {
  claim result.lens == lens and result.barrel == barrel

  tray = @pairs.tray
  gap = tray.gap(lens, barrel) else panic("the pair is suitable")
  limit = tray.limits.max_spacers
  var unclaimed = copy @spare
  for pick in @planned {
    if pick.lens == lens or pick.barrel == barrel { unclaimed.put_back(pick.spacers) }
  }

  spacers = unclaimed.best_stack(gap, limit)
    else tray.spacers.best_stack(gap, limit)
    else panic("the pair is suitable")
  Pick { lens, barrel, spacers }
}

// Returns the offer, and the plan that it's based on.
fn Outlook.weigh(self, pick: Pick, edit starts: Starts) -> (Offer, List<Pick>) {
  claim result.0.pick == pick and is_honest(result.0, @pairs.tray)

  tray = @pairs.tray
  var plan = Plan.new(tray)
  if not plan.add(pick) { panic("an offered set doesn't fit") }

  with_pick = copy plan
  totals = @pairs.totals_of(plan.spare)
  matching = @rematch(pick, plan.spare, totals, edit starts)
  for other in @planned {
    invariant identical(plan.tray, tray) and plan.picks.has(pick)

    // If this pair's spacers have gone, `complete` looks for others.
    if matching.barrel_of[other.lens] == other.barrel { _ = plan.add(other) }
  }

  plan.complete(@pairs, matching, 1 + matching.size)
  plan.fall_back_on_shares_after(
    with_pick,
    @pairs,
    matching,
    share => @rematch(pick, share, @pairs.totals_of(share), edit starts),
  )

  offer = Offer {
    pick,
    others: matching.size,
    pairs_lost: @pairs.greatest() - 1 - matching.size,
    supplied: plan.picks.size - 1,
    stranded: @stranded_by(pick, totals),
  }

  (offer, plan.picks)
}

// `totals` has just the stacks that the pick leaves, as far as any pair could need them.
spec fn is_left_by(totals: Totals, pick: Pick, tray: Tray) -> Bool {
  any left: Stock {
    any top: Int {
      totals.covers(left, top, tray.limits.max_spacers)
        and totals.invents_none(left, tray.limits.max_spacers)
        and has_no_gap_above(tray, top)
        and every thickness: Measure {
          left.count(thickness) + pick.spacers.count_of(thickness) == tray.spacers.count(thickness)
        }
    }
  }
}

// Whether a suitable pair outlasts the pick. `totals` is for the spacers that the pick leaves.
fn outlasts(lens: Size, barrel: Size, pick: Pick, tray: Tray, totals: Totals) -> Bool {
  claim if is_left_by(totals, pick, tray) { result == still_suits(pick, lens, barrel, tray) }

  barrel != pick.barrel and outlasts_stack(lens, barrel, pick, tray, totals)
}

fn outlasts_stack(lens: Size, barrel: Size, pick: Pick, tray: Tray, totals: Totals) -> Bool {
  lens != pick.lens and filling(tray, totals, lens, barrel) is not none
}

// A matching that several offers start from, and its `first_moves`.
type Start { matching: Matching, moves: List<List<Size>> }

// The starts for one lens's offers so far, by the `usable_counts` of the stock that each was for.
type Starts = Map<List<Size>, Start>

// Counts each drawer only as far as one set could use it. Stocks that are the same in that give the
// lenses the same choices.
fn Outlook.usable_counts(self, stock: Stock) -> List<Size> {
  limit = @pairs.tray.limits.max_spacers
  stock.counts.map(
    (thickness, count) => min(min(count, limit else count), @pairs.widest_gap / thickness)
  )
}

// Pairs the other lenses with these totals, keeping to the plan where it can. The pick's barrel is
// left in, so this serves every offer that leaves the same totals.
fn Outlook.start_for(self, pick: Pick, totals: Totals) -> Start {
  tray = @pairs.tray
  var matching = Matching.new(tray.lenses.size, tray.barrels.size)
  for other in @planned {
    if outlasts_stack(other.lens, other.barrel, pick, tray, totals) {
      matching.pair_if_free(other.lens, other.barrel)
    }
  }

  var broken = 0
  for lens, partner in @pairs.matching.barrel_of {
    barrel = partner else continue
    if outlasts_stack(lens, barrel, pick, tray, totals) {
      matching.pair_if_free(lens, barrel)
    } else {
      broken += 1
    }
  }

  enough = @pairs.greatest() - 1
  if broken < many_broken {
    matching.grow(
      @pairs.partners,
      enough,
      (lens, barrel) => outlasts_stack(lens, barrel, pick, tray, totals),
    )
  } else {
    still_open = List.filled_by(
      tray.lenses.size,
      lens => @pairs.partners[lens].filter(
        barrel => outlasts_stack(lens, barrel, pick, tray, totals)
      ),
    )
    matching.grow(still_open, enough, (_, _) => true)
  }

  moves = matching.first_moves(
    @pairs.partners,
    (lens, barrel) => outlasts_stack(lens, barrel, pick, tray, totals),
  )
  Start { matching, moves }
}

// Under a limit, one thick spacer can break hundreds of pairs, and each takes a search to replace.
// From this many, it's quicker to strike off the barrels that no longer suit than to skip them in
// every search. The answer is the same.
const many_broken = 16

// Returns a greatest matching of the lenses and barrels that the pick leaves, if each pair may
// count on `stock`. `totals` is for that stock.
fn Outlook.rematch(
  self,
  pick: Pick,
  stock: Stock,
  totals: Totals,
  edit starts: Starts,
) -> Matching {
  claim if is_left_by(totals, pick, @pairs.tray) { is_left_open(result, pick, @pairs.tray) }

  tray = @pairs.tray
  start = starts.get_or_insert_by(@usable_counts(stock), () => @start_for(pick, totals))
  var matching = Matching.new(tray.lenses.size, tray.barrels.size)
  for lens, partner in start.matching.barrel_of {
    if partner is some(barrel) and outlasts(lens, barrel, pick, tray, totals) {
      matching.pair_if_free(lens, barrel)
    }
  }

  // Taking the barrel away can't add to what `start` has.
  matching.grow(
    start.moves,
    start.matching.size,
    (lens, barrel) => outlasts(lens, barrel, pick, tray, totals),
  )
  matching
}

fn Outlook.stranded_by(self, pick: Pick, totals: Totals) -> List<Size> {
  proved require is_left_by(totals, pick, @pairs.tray)

  claim every lens: Size { result.has(lens) == strands(pick, lens, @pairs.tray) }

  var stranded = List<Size>()
  for lens, barrels in @pairs.partners {
    invariant every other: Size {
      stranded.has(other) == (other < lens and strands(pick, other, @pairs.tray))
    }

    if lens == pick.lens or barrels.is_empty() { continue }
    if not barrels.any(barrel => outlasts(lens, barrel, pick, @pairs.tray, totals)) {
      stranded.push(lens)
    }
  }

  stranded
}
