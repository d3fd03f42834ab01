// The plan for a tray, and the sets to offer for each lens, which are weighed against it.
import ./matching { Matching }
import ./offers { Offer, is_honest, offers_every_partner }
import ./pairs { Pairs, Pick }
import ./parts { Kit }
import ./plan { Plan, can_build_all, full_drawers_give_at_most }
import ./remainder { DraftCache, Remainder }
import ./stock { Stock }
import ./tray { Tray }

// `planned` is one good way to use the whole tray. Each offer is weighed as a small change to it.
pub type Outlook { pub readonly pairs: Pairs, planned: List<Pick>, spare: Stock }
  // **Spacers are found for at least as many pairs as the full drawers alone would give.**
  claim can_build_all(@pairs.tray, @planned)
  claim full_drawers_give_at_most(@pairs.tray, @planned.size)

// `earlier` is the plan from before the last decision. A search from scratch might not find it
// again, and would then warn of a shortage straight after a set that had no warning.
pub fn Outlook.of(tray: Tray, earlier: [Kit] = []) -> Outlook {
  claim identical(result.pairs.tray, tray)

  pairs = Pairs.of(tray)
  var plan = Plan.search(pairs, pairs.locate(earlier))
  plan.fall_back_on_shares(pairs)
  Outlook { pairs, planned: plan.picks, spare: plan.spare }
}

// Takes up the plan that the last run saved, as far as it holds on this tray. Even a larger plan
// may lose a set that had no warning, so one that's intact only gives way to a plan for every pair,
// or if it's an earlier version's and even shares give more.
pub fn Outlook.resume(tray: Tray, saved: [Kit]) -> Outlook {
  claim identical(result.pairs.tray, tray)

  // **A restart loses no spacers.** If the saved sets can all still be built, as many are planned.
  claim if can_build_all(tray, result.pairs.locate(saved)) {
    result.supplied() >= result.pairs.locate(saved).size
  }

  pairs = Pairs.of(tray)
  var plan = Plan.keeping(pairs, pairs.locate(saved))
  if plan.picks.size < pairs.greatest() {
    is_intact = plan.picks.map(pick => pick.kit(tray)) == saved
    fresh = Plan.search(pairs)
    if fresh.picks.size == pairs.greatest()
        or (not is_intact and fresh.picks.size > plan.picks.size) {
      plan = fresh
    }
  }

  plan.fall_back_on_shares(pairs)
  Outlook { pairs, planned: plan.picks, spare: plan.spare }
}

pub fn Outlook.plan(self) -> List<Kit> { @planned.map(pick => pick.kit(@pairs.tray)) }

// How many pairs separate spacers have been found for.
pub fn Outlook.supplied(self) -> Size { @planned.size }

// Returns the plan to carry on from, once this set has been accepted.
pub fn Outlook.plan_after(self, accepted: Pick) -> List<Kit> {
  var cache = DraftCache()
  others = Remainder.after(@pairs, accepted).rematch(@planned, edit cache)
  @plan_around(accepted, others, edit cache).map(pick => pick.kit(@pairs.tray))
}

// Returns a set for each barrel that suits the lens, starting with those that leave spacers for the
// most other lenses.
pub fn Outlook.offers(self, lens: Size) -> List<Offer> {
  claim every offer in result { is_honest(offer, @pairs.tray) }
  claim offers_every_partner(result, lens, @pairs.tray)

  var offers = List<Offer>(), cache = DraftCache()
  for at, barrel in @pairs.partners[lens] {
    invariant offers.size == at
    invariant every done in 0..at {
      offers[done].pick.lens == lens and offers[done].pick.barrel == @pairs.partners[lens][done]
    }

    offers.push(@weigh(@pick_for(lens, barrel), edit cache))
  }

  offers.sorted_by(
    offer => (-offer.supplied, offer.pairs_lost, offer.stranded.size, offer.pick.spacers.size)
  )
}

// Chooses the spacers for a suitable pair, if possible from those that no other lens is counting
// on.
fn Outlook.pick_for(self, lens: Size, barrel: Size) -> Pick {
  claim result.lens == lens and result.barrel == barrel

  tray = @pairs.tray
  gap = tray.gap(lens, barrel) else panic("the pair is suitable")
  limit = tray.limits.max_spacers
  var unclaimed = copy @spare
  for pick in @planned {
    if pick.lens == lens or pick.barrel == barrel { unclaimed.put_back(pick.spacers) }
  }

  spacers = unclaimed.best_stack(gap, limit)
    else tray.spacers.best_stack(gap, limit)
    else panic("the pair is suitable")
  Pick { lens, barrel, spacers }
}

// Works out what building the set would do to the other lenses.
fn Outlook.weigh(self, pick: Pick, edit cache: DraftCache) -> Offer {
  claim result.pick == pick and is_honest(result, @pairs.tray)

  remainder = Remainder.after(@pairs, pick)
  others = remainder.rematch(@planned, edit cache)
  picks = @plan_around(pick, others, edit cache)
  Offer {
    pick,
    others: others.size,
    pairs_lost: @pairs.greatest() - 1 - others.size,
    supplied: picks.size - 1,
    stranded: remainder.stranded(),
  }
}

// Plans the set, and as many more as it can. `others` is a greatest matching of what the set
// leaves.
fn Outlook.plan_around(self, pick: Pick, others: Matching, edit cache: DraftCache) -> List<Pick> {
  claim result.has(pick) and can_build_all(@pairs.tray, result)

  var pick_alone = Plan.new(@pairs.tray)
  if not pick_alone.add(pick) { panic("an offered set doesn't fit") }

  var plan = copy pick_alone
  for other in @planned {
    invariant identical(plan.tray, @pairs.tray) and plan.picks.has(pick)

    // If this pair's spacers have gone, `complete` looks for others.
    if others.barrel_of[other.lens] == other.barrel { _ = plan.add(other) }
  }

  plan.complete(@pairs, others, 1 + others.size)
  plan.fall_back_on_shares_after(
    pick_alone,
    @pairs,
    others,
    share => Remainder.with_spacers(@pairs, pick, share).rematch(@planned, edit cache),
  )
  plan.picks
}
