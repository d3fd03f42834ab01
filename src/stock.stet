// The stock of spacers, and the stacks that can be made from it.
import ./parts { Gap, Measure, SpacerLimit, max_microns }

// How many spacers there are of each thickness.
pub data Stock { counts: Map<Measure, Size> = Map() }

pub fn Stock.count(self, thickness: Measure) -> Size { @counts.get(thickness) else 0 }

pub spec fn Stock.has(self, stack: [Measure]) -> Bool {
  every thickness: Measure { stack.count_of(thickness) <= @count(thickness) }
}

pub fn Stock.put_back(edit self, stack: [Measure]) {
  for thickness in stack { @counts[thickness] = @count(thickness) + 1 }
}

// Takes out the whole stack, or else returns false and takes nothing.
pub fn Stock.draw(edit self, stack: [Measure]) -> Bool {
  claim result == (old self).has(stack)
  claim every thickness: Measure {
    @count(thickness)
      == (old self).count(thickness) - if result { stack.count_of(thickness) } else { 0 }
  }

  var left = copy @counts
  for at, thickness in stack {
    invariant every other: Measure {
      (left.get(other) else 0) == @count(other) - stack[..at].count_of(other)
    }

    count = left.get(thickness) else 0
    if count == 0 { return false }
    left[thickness] = count - 1
  }

  @counts = left
  true
}

// Returns what each of this many lenses would get, if every drawer were shared out evenly.
pub fn Stock.share(self, lenses: Size) -> Stock {
  claim every thickness: Measure {
    result.count(thickness) == @count(thickness) / max(lenses, 1)
  }

  var share = copy self
  for _, edit count in share.counts { count /= max(lenses, 1) }
  share
}

// Some spacers of one thickness, which a search takes or leaves together.
type Bundle { thickness: Measure, count: Size }

// Splits the stock into bundles of 1, 2, 4 and so on, from which any number can be made up.
fn Stock.bundles(self, top: Size) -> List<Bundle> {
  var bundles = List<Bundle>()
  for thickness, count in @counts {
    var left = min(count, top / thickness), size = 1
    while left > 0 {
      bundles.push(Bundle { thickness, count: min(size, left) })
      left -= min(size, left)
      size *= 2
    }
  }

  bundles
}

// Returns the fewest spacers that fill the gap, thickest first, unless that's over the limit. Of
// several such stacks, it takes the one that's nearest to the middle of the gap.
pub fn Stock.best_stack(self, gap: Gap, limit: SpacerLimit?) -> List<Measure>? {
  if gap.most < gap.least { return none }
  if gap.least == 0 { return [] }

  // A stack that's any thicker than this would still fill the gap with one spacer fewer.
  top = min(gap.most, gap.least - 1 + try @counts.keys().max())
  bundles = @bundles(top)
  var fewest: List<Count> = [0], takes_bundle = List<List<Bool>>()
  for bundle in bundles {
    step = bundle.thickness * bundle.count
    without = copy fewest
    fewest.grow_to(min(fewest.size + step, top + 1), no_stack)
    takes_bundle.push(lower_counts(edit fewest[step..], without, Count(bundle.count)))
  }

  var best: (Int, Int, Int)? = none
  for total in gap.least..fewest.size {
    if fewest[total] == no_stack { continue }
    rank = (Int(fewest[total]), (2 * total - gap.least - gap.most).abs(), total)
    if best is some(known) and known <= rank { continue }
    best = rank
  }

  (needed, _, chosen) = try best
  if limit is some(most) and needed > most { return none }

  var left = chosen, stack = List<Measure>()
  for index, bundle in reverse bundles {
    rest = left - bundle.thickness * bundle.count
    if rest >= 0 and takes_bundle[index][rest] {
      stack.grow_by(bundle.count, bundle.thickness)
      left = rest
    }
  }

  stack.sorted_by(thickness => -thickness)
}

// A number of spacers. It's narrow, and has no none, so that many can be compared at once.
type Count = i32 where 0 <= it <= no_stack

const no_stack = max_microns + 1

// Lowers each count to the one at its place in `without`, plus `added`. Returns which ones fell.
fn lower_counts(edit counts: [Count], without: [Count], added: Count) -> List<Bool> {
  require counts.size <= without.size

  var has_fallen = List.filled(counts.size, false)
  for at in 0..counts.size {
    has_fallen[at] = without[at] + added < counts[at]
    counts[at] = min(counts[at], without[at] + added)
  }

  has_fallen
}
