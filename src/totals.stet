// Which total thicknesses a stock of spacers can make. One table answers that for every pair of a
// lens and a barrel, with no search for the stacks themselves.
import ./parts { Gap, Measure, Microns, SpacerLimit, max_microns }
import ./stock { Stock }

// `next[n]` is the least total of n or more that can be made. The table ends at the last of those.
pub type Totals { next: List<Size> }

// Lists the totals up to `top` that can be made with no more spacers than the limit.
pub fn Totals.of(stock: Stock, top: Microns, limit: SpacerLimit?) -> Totals {
  claim result.covers(stock, top, limit)
  claim result.invents_none(stock, limit)

  is_made = least_costs(stock, top, limit is not none).map(cost => cost <= (limit else 0))
  var next = List<Size>()
  for total, is_possible in is_made {
    invariant every made in 0..total {
      if is_made[made] { made < next.size }
    }

    invariant every n in 0..next.size {
      every made in n..is_made.size {
        if is_made[made] { next[n] <= made }
      }
    }

    if is_possible { next.grow_to(total + 1, total) }
  }

  Totals { next }
}

// Returns the thinnest total that fills the gap.
pub fn Totals.thinnest(self, gap: Gap) -> Size? {
  total = try @next.get(gap.least)
  if total <= gap.most { total } else { none }
}

pub fn Totals.thickest(self) -> Size { @next.last() else panic("0 can always be made") }

spec fn is_within(stack: [Measure], limit: SpacerLimit?) -> Bool {
  if limit is some(most) { stack.size <= most }
}

// The table misses no stack that's in stock and within the limit, up to `top`.
pub spec fn Totals.covers(self, stock: Stock, top: Int, limit: SpacerLimit?) -> Bool {
  every stack: List<Measure> {
    if stock.has(stack) and is_within(stack, limit) and stack.sum() <= top {
      stack.sum() < @next.size and every n in 0..=stack.sum() { @next[n] <= stack.sum() }
    }
  }
}

// Each total in the table is that of a stack that's in stock and within the limit.
pub spec fn Totals.invents_none(self, stock: Stock, limit: SpacerLimit?) -> Bool {
  every n, total in @next {
    n <= total and any stack: List<Measure> {
      stock.has(stack) and is_within(stack, limit) and stack.sum() == total
    }
  }
}

// What a stack uses up of the limit: 1 for each spacer, or nothing if spacers aren't counted. That
// fits in a byte however many there are, which is what makes the table quick to fill.
type Cost = u8 where it <= out_of_reach

// The cost of a total that can't be made, or that would be over any limit.
const out_of_reach = 100

spec fn cost_of(spacers: Int, are_counted: Bool) -> Int {
  if are_counted { spacers } else { 0 }
}

spec fn cost_at(costs: [Cost], total: Int) -> Int {
  if 0 <= total < costs.size { costs[total] } else { out_of_reach }
}

// Returns the least that it costs to make each total.
fn least_costs(stock: Stock, top: Microns, are_counted: Bool) -> List<Cost> {
  claim every stack: List<Measure> {
    if stock.has(stack) and stack.sum() <= top {
      cost_at(result, stack.sum()) <= cost_of(stack.size, are_counted)
    }
  }

  claim every total, cost in result {
    if cost < out_of_reach {
      can_make(total, cost, are_counted, stock, stock.counts.keys())
    }
  }

  var costs: List<Cost> = [0]
  thicknesses = stock.counts.keys()
  proof has_made([], 0, are_counted, stock, thicknesses[..0])
  for at, thickness in thicknesses {
    invariant every stack: List<Measure> {
      if is_among(stack, stock, thicknesses[..at], top) {
        cost_at(costs, stack.sum()) <= cost_of(stack.size, are_counted)
      }
    }

    invariant every total, cost in costs {
      if cost < out_of_reach { can_make(total, cost, are_counted, stock, thicknesses[..at]) }
    }

    spec before = costs
    count = min(stock.count(thickness), top / thickness)
    costs = with_spacers(costs, thickness, count, top, are_counted)

    // A stack is some spacers of this thickness, on top of a stack of the earlier ones.
    prove every stack: List<Measure> {
      if is_among(stack, stock, thicknesses[..at + 1], top) {
        cost_at(costs, stack.sum()) <= cost_of(stack.size, are_counted)
      }
    } by {
      splits(stack, thickness)
      spec others = stack.filter(each => each != thickness)
      spec added = stack.count_of(thickness)
      prove cost_at(before, others.sum()) <= cost_of(others.size, are_counted)
      prove added <= count
      prove cost_at(costs, stack.sum())
        <= cost_at(before, stack.sum() - added * thickness) + cost_of(added, are_counted)
    }

    prove every total in 0..costs.size {
      if costs[total] < out_of_reach {
        can_make(total, costs[total], are_counted, stock, thicknesses[..at + 1])
      }
    } by {
      prove every added in 0..=count {
        if costs[total]
            == cost_at(before, total - added * thickness) + cost_of(added, are_counted) {
          can_make(total, costs[total], are_counted, stock, thicknesses[..at + 1])
        }
      } by {
        spec base = total - added * thickness
        makes_more(
          base,
          cost_at(before, base),
          are_counted,
          stock,
          thicknesses[..at],
          thickness,
          added,
        )
      }
    }
  }

  costs
}

spec fn is_among(stack: [Measure], stock: Stock, thicknesses: [Measure], top: Int) -> Bool {
  stock.has(stack) and stack.sum() <= top and every each in stack { thicknesses.has(each) }
}

// Some stack that's in stock, and has only these thicknesses, makes the total at no greater cost.
spec fn can_make(
  total: Int,
  cost: Int,
  are_counted: Bool,
  stock: Stock,
  thicknesses: [Measure],
) -> Bool {
  any stack: List<Measure> {
    is_among(stack, stock, thicknesses, total)
      and stack.sum() == total
      and cost_of(stack.size, are_counted) <= cost
  }
}

proof fn has_made(
  stack: List<Measure>,
  cost: Int,
  are_counted: Bool,
  stock: Stock,
  thicknesses: [Measure],
) {
  require is_among(stack, stock, thicknesses, stack.sum()), stack.sum() <= max_microns
  require cost_of(stack.size, are_counted) <= cost

  claim can_make(stack.sum(), cost, are_counted, stock, thicknesses)
}

proof fn makes_more(
  base: Int,
  cost: Int,
  are_counted: Bool,
  stock: Stock,
  earlier: [Measure],
  thickness: Measure,
  added: Int,
) {
  require can_make(base, cost, are_counted, stock, earlier), not earlier.has(thickness)
  require 0 <= added <= stock.count(thickness), base + added * thickness <= max_microns

  spec total = base + added * thickness
  spec total_cost = cost + cost_of(added, are_counted)
  claim can_make(total, total_cost, are_counted, stock, earlier + [thickness])

  prove every stack: List<Measure> {
    if is_among(stack, stock, earlier, base)
        and stack.sum() == base
        and cost_of(stack.size, are_counted) <= cost {
      can_make(total, total_cost, are_counted, stock, earlier + [thickness])
    }
  } by {
    has_made(stack + pile(thickness, added), total_cost, are_counted, stock, earlier + [thickness])
  }
}

spec fn pile(thickness: Measure, count: Int) -> [Measure] {
  claim result.size == max(count, 0) and result.sum() == max(count, 0) * thickness
  claim every each in result { each == thickness }
  claim every each: Measure {
    result.count_of(each) == if each == thickness { max(count, 0) } else { 0 }
  }

  if count <= 0 { [] } else { pile(thickness, count - 1) + [thickness] }
}

proof fn splits(stack: [Measure], thickness: Measure) {
  spec others = stack.filter(each => each != thickness)
  claim stack.size == others.size + stack.count_of(thickness)
  claim stack.sum() == others.sum() + stack.count_of(thickness) * thickness
  claim every each: Measure { others.count_of(each) <= stack.count_of(each) }
}

// Returns the least costs once up to `count` spacers of one thickness may be added. Any such number
// is at most half of them, with or without all of the rest.
fn with_spacers(
  costs: [Cost],
  thickness: Measure,
  count: Size,
  top: Microns,
  are_counted: Bool,
) -> List<Cost> {
  require 1 <= costs.size <= top + 1, count * thickness <= top

  // No cost is too high, so no total is missed. None is too low, so none is made up.
  claim 1 <= result.size <= top + 1
  claim every total in 0..=top {
    every added in 0..=count {
      cost_at(result, total)
        <= cost_at(costs, total - added * thickness) + cost_of(added, are_counted)
    }
  }

  claim every total in 0..=top {
    any added in 0..=count {
      cost_at(result, total)
        == cost_at(costs, total - added * thickness) + cost_of(added, are_counted)
    }
  }

  if count == 0 { return copy costs }
  with_half = with_spacers(costs, thickness, count / 2, top, are_counted)
  rest = count - count / 2
  with_bundle(
    with_half,
    rest * thickness,
    if are_counted { Cost(min(rest, out_of_reach)) } else { 0 },
    top,
  )
}

// Returns the least costs once a bundle of spacers that's `step` thick may be added, all or none.
fn with_bundle(costs: [Cost], step: Size, extra: Cost, top: Microns) -> List<Cost> {
  require 1 <= costs.size <= top + 1, step <= top

  claim 1 <= result.size <= top + 1
  claim every total in 0..=top {
    cost_at(result, total) == min(cost_at(costs, total), cost_at(costs, total - step) + extra)
  }

  var lowered = copy costs
  lowered.grow_to(min(costs.size + step, top + 1), out_of_reach)
  for base, edit cost in lowered[step..] { cost = min(cost, costs[base] + extra) }
  lowered
}
