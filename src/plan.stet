// Sets that can all be built together, each with spacers of its own. Sharing out spacers is a
// packing problem, so the search here is greedy and may fall short of the best plan. Falling back
// on even shares limits how far. Whatever is proposed has to get past `Plan.add`, so a plan never
// promises too much.
import ./matching { Matching }
import ./pairs { Pairs, Pick, can_build, filling, is_pairing }
import ./parts { Gap, Measure }
import ./stock { Stock }
import ./totals { Totals }
import ./tray { Tray }

pub spec fn can_build_all(tray: Tray, picks: [Pick]) -> Bool {
  is_pairing(tray, picks) and every thickness: Measure {
    spacers_in(picks, thickness) <= tray.spacers.count(thickness)
  }
}

pub spec fn spacers_in(picks: [Pick], thickness: Measure) -> Int {
  picks.sum(pick => pick.spacers.count_of(thickness))
}

// Every lens could take from this drawer as many as any one set could use.
pub spec fn is_full(tray: Tray, thickness: Measure) -> Bool {
  every pick: Pick {
    if can_build(tray, pick) {
      tray.lenses.size * pick.spacers.count_of(thickness) <= tray.spacers.count(thickness)
    }
  }
}

pub spec fn full_drawers_give_at_most(tray: Tray, count: Int) -> Bool {
  every picks: List<Pick> {
    if is_pairing(tray, picks) and every pick in picks { uses_only_full_drawers(tray, pick) } {
      picks.size <= count
    }
  }
}

spec fn uses_only_full_drawers(tray: Tray, pick: Pick) -> Bool {
  every thickness in pick.spacers { is_full(tray, thickness) }
}

pub type Plan {
  pub readonly tray: read Tray,
  pub readonly picks: List<Pick>,
  pub readonly spare: Stock,
  uses_lens: List<Bool>,
  uses_barrel: List<Bool>,
}
  claim is_pairing(@tray, @picks)
  claim every thickness: Measure {
    spacers_in(@picks, thickness) + @spare.count(thickness) == @tray.spacers.count(thickness)
  }
  claim @uses_lens.size == @tray.lenses.size and @uses_barrel.size == @tray.barrels.size
  claim every pick in @picks { @uses_lens[pick.lens] and @uses_barrel[pick.barrel] }
  claim every lens, is_used in @uses_lens {
    if is_used {
      any pick in @picks { pick.lens == lens }
    }
  }
  claim every barrel, is_used in @uses_barrel {
    if is_used {
      any pick in @picks { pick.barrel == barrel }
    }
  }

pub fn Plan.new(tray: Tray) -> Plan {
  Plan {
    tray,
    picks: [],
    spare: tray.spacers,
    uses_lens: List.filled(tray.lenses.size, false),
    uses_barrel: List.filled(tray.barrels.size, false),
  }
}

// Returns false, and adds nothing, if the set doesn't fit or needs a part that's spoken for.
pub fn Plan.add(edit self, pick: Pick) -> Bool {
  claim identical(@tray, old @tray)
  claim @picks == if result { old @picks + [pick] } else { old @picks }
  claim if can_build_all(@tray, old @picks + [pick]) { result }

  if @uses_lens[pick.lens] or @uses_barrel[pick.barrel] { return false }
  fits = @tray.limits.allow(@tray.lenses[pick.lens], @tray.barrels[pick.barrel], pick.spacers)
  if not fits or not @spare.draw(pick.spacers) { return false }

  @uses_lens[pick.lens] = true
  @uses_barrel[pick.barrel] = true
  @picks.push(pick)
  true
}

// Keeps each of the `earlier` sets that can still be built, and then adds what it can.
pub fn Plan.keeping(pairs: Pairs, earlier: [Pick], priority: Map<Size, Int> = Map()) -> Plan {
  from pairs
  claim if can_build_all(pairs.tray, earlier) { earlier.is_prefix_of(result.picks) }

  var plan = Plan.new(pairs.tray)
  for at, pick in earlier {
    invariant identical(plan.tray, pairs.tray)
    invariant if can_build_all(pairs.tray, earlier) { plan.picks == earlier[..at] }

    _ = plan.add(pick)
  }

  plan.complete(pairs, pairs.matching, pairs.greatest(), priority)
  plan
}

// Each attempt is a whole plan, and a batch that's short of spacers makes them all at every
// decision, so this trades time for pairs. In nine of ten small, tight batches, eight attempts find
// as many pairs as 24 do. Another number would change some plans, and so some offers.
const max_attempts = 8

// Plans the whole tray. The first attempt keeps what it can of an `earlier` plan. A lens that goes
// without spacers in one attempt chooses sooner in the next.
pub fn Plan.search(pairs: Pairs, earlier: [Pick] = []) -> Plan {
  claim identical(result.tray, pairs.tray)

  var best = Plan.new(pairs.tray), missed = Map<Size, Int>()
  for attempt in 0..max_attempts {
    if best.picks.size == pairs.greatest() { break }
    plan = Plan.keeping(pairs, if attempt == 0 { earlier } else { [] }, missed)
    for lens, is_used in plan.uses_lens {
      if not is_used { missed.increment(lens) }
    }

    if plan.picks.size > best.picks.size { best = plan }
  }

  best
}

// Falls back on even shares for the whole tray. A share of a full drawer is as good as all of it.
pub fn Plan.fall_back_on_shares(edit self, pairs: Pairs) {
  proved require identical(@tray, pairs.tray)

  claim identical(@tray, old @tray) and @picks.size >= (old @picks).size
  claim full_drawers_give_at_most(@tray, @picks.size)

  @fall_back_on_shares_after(
    Plan.new(@tray),
    pairs,
    pairs.matching,
    share => Pairs.of(Tray { ..pairs.tray, spacers: share }).matching,
  )
}

// Starts again from the `fixed` sets, if there'd be more pairs with each other lens kept to its
// even share of every drawer. Then no two compete for a spacer, so a greatest matching is a best
// plan. `goal` is a greatest matching of those lenses, and `match_with` finds one for a share.
pub fn Plan.fall_back_on_shares_after(
  edit self,
  take fixed: Plan,
  pairs: Pairs,
  goal: Matching,
  match_with: fn(Stock) -> Matching,
) {
  enough = fixed.picks.size + goal.size
  if @picks.size >= enough { return }
  share = fixed.spare.share(@tray.lenses.size - fixed.picks.size)
  matching = match_with(share)
  if @picks.size >= fixed.picks.size + matching.size { return }

  self = fixed
  @add_with_shares(matching, share)
  @complete(pairs, goal, enough)
}

// Adds every pair of the matching. Each has to fit with the `share`, and there has to be one of
// those to spare for each.
fn Plan.add_with_shares(edit self, matching: Matching, share: Stock) {
  claim identical(@tray, old @tray) and (old @picks).is_prefix_of(@picks)
  claim @picks.size == (old @picks).size + matching.size

  var stacks = Map<Gap, List<Measure>?>()
  for lens, partner in matching.barrel_of {
    invariant @picks.size
      == (old @picks).size + matching.barrel_of[..lens].count(other => other is not none)

    barrel = partner else continue
    gap = @tray.gap(lens, barrel) else panic("it's suitable")
    stack = stacks.get_or_insert_by(gap, () => share.best_stack(gap, @tray.limits.max_spacers))
    spacers = stack else panic("the pair fits with its share")
    if not @add(Pick { lens, barrel, spacers }) { panic("a share of the spacers was refused") }
  }
}

// Adds what it can of the matching, and then other pairs, unless it has `enough` sets.
pub fn Plan.complete(
  edit self,
  pairs: Pairs,
  matching: Matching,
  enough: Int,
  priority: Map<Size, Int> = Map(),
) {
  claim identical(@tray, old @tray) and (old @picks).is_prefix_of(@picks)

  var totals = pairs.totals_of(@spare)
  @supply_matching(pairs, matching, priority, edit totals)
  if @picks.size < enough { @supply_leftovers(pairs, edit totals) }
}

// A pair that's waiting for its spacers.
type Request { lens: Size, barrel: Size, priority: Int, filling: Size }

// Adds as many of the matching's pairs as it can find spacers for. A lens with a higher `priority`
// chooses its spacers first.
fn Plan.supply_matching(
  edit self,
  pairs: Pairs,
  matching: Matching,
  priority: Map<Size, Int>,
  edit totals: Totals,
) {
  claim identical(@tray, old @tray) and (old @picks).is_prefix_of(@picks)

  var requests = List<Request>()
  for lens, partner in matching.barrel_of {
    if partner is some(barrel) and not @uses_lens[lens] {
      total = filling(@tray, totals, lens, barrel) else continue
      requests.push(Request { lens, barrel, priority: priority.get(lens) else 0, filling: total })
    }
  }

  // A narrow gap has the fewest stacks to choose from, so it goes first among equals.
  requests.sort_by(request => (-request.priority, request.filling))
  for request in requests { @supply(pairs, request.lens, request.barrel, edit totals) }
}

// A lens's partners may nearly all be taken, and then it's quicker to rule out the spare barrels
// than to go down its whole list. It tries one partner for this many spare barrels before it does
// so. That only affects the speed, and was chosen by timing. Ruling them out at once takes twice as
// long with nearly empty drawers, and a 1 here nearly twice as long with drawers that run out late.
const spare_barrels_per_try = 8

// Gives each lens that's still without a set the first spare barrel that there are spacers for.
fn Plan.supply_leftovers(edit self, pairs: Pairs, edit totals: Totals) {
  claim identical(@tray, old @tray) and (old @picks).is_prefix_of(@picks)

  spare_barrels = List.filled_by(@uses_barrel.size, at => at).filter(at => not @uses_barrel[at])
  for lens, barrels in pairs.partners {
    first = barrels.first_items(spare_barrels.size / spare_barrels_per_try)
    @supply_one_of(pairs, lens, first, edit totals)

    rest = barrels[first.size..]
    if rest.is_empty() or @is_done_with(lens, rest[0], totals) { continue }
    if spare_barrels.any(spare => filling(@tray, totals, lens, spare) is not none) {
      @supply_one_of(pairs, lens, rest, edit totals)
    }
  }
}

// Adds the lens with the first of these partners that's spare, and that there are spacers for.
fn Plan.supply_one_of(edit self, pairs: Pairs, lens: Size, barrels: [Size], edit totals: Totals) {
  claim identical(@tray, old @tray) and (old @picks).is_prefix_of(@picks)

  for barrel in barrels {
    if @is_done_with(lens, barrel, totals) { return }
    @supply(pairs, lens, barrel, edit totals)
  }
}

// Whether the lens has its set, or its `next` partner needs more than the spare spacers can fill.
// Its later partners need at least as much.
fn Plan.is_done_with(self, lens: Size, next: Size, totals: Totals) -> Bool {
  @uses_lens[lens] or @tray.gap(lens, next) is some(gap) and gap.least > totals.thickest()
}

// Adds the pair if there are spare spacers for it. `totals` saves searching for a stack that isn't
// there. It may list stacks that have since been drawn, so it's renewed when a search fails.
fn Plan.supply(edit self, pairs: Pairs, lens: Size, barrel: Size, edit totals: Totals) {
  claim identical(@tray, old @tray) and (old @picks).is_prefix_of(@picks)

  if @uses_barrel[barrel] { return }
  gap = @tray.gap(lens, barrel) else return
  if totals.thinnest(gap) is none { return }
  spacers = @spare.best_stack(gap, @tray.limits.max_spacers) else {
    totals = pairs.totals_of(@spare)
    return
  }

  if not @add(Pick { lens, barrel, spacers }) { panic("a stack of spare spacers was refused") }
}
