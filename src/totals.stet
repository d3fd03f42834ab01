// Which total thicknesses a stock of spacers can make. One table answers that for every pair of a
// lens and a barrel, with no search for the stacks themselves.
import ./parts { Gap, Measure, Microns, max_microns }
import ./stock { Stock }

// `next[n]` is the least total of n or more that can be made. The table ends at the last of those.
pub type Totals { next: List<Size> }

// Lists the totals up to `top`.
pub fn Totals.of(stock: Stock, top: Microns) -> Totals {
  claim result.covers(stock, top)
  claim result.invents_none(stock)

  is_made = marked_totals(stock, top)
  var next = List<Size>()
  for total, is_possible in is_made {
    invariant every made in 0..total {
      if is_made[made] { made < next.size }
    }

    invariant every n in 0..next.size {
      every made in n..is_made.size {
        if is_made[made] { next[n] <= made }
      }
    }

    if is_possible { next.grow_to(total + 1, total) }
  }

  Totals { next }
}

// Returns the thinnest total that fills the gap.
pub fn Totals.thinnest(self, gap: Gap) -> Size? {
  total = try @next.get(gap.least)
  if total <= gap.most { total } else { none }
}

pub fn Totals.thickest(self) -> Size { @next.last() else panic("0 can always be made") }

// The table misses no stack that's in stock, up to `top`.
pub spec fn Totals.covers(self, stock: Stock, top: Int) -> Bool {
  every stack: List<Measure> {
    if stock.has(stack) and stack.sum() <= top {
      stack.sum() < @next.size and every n in 0..=stack.sum() { @next[n] <= stack.sum() }
    }
  }
}

// Each total in the table is that of a stack that's in stock.
pub spec fn Totals.invents_none(self, stock: Stock) -> Bool {
  every n, total in @next {
    n <= total and any stack: List<Measure> { stock.has(stack) and stack.sum() == total }
  }
}

spec fn is_marked(is_made: [Bool], total: Int) -> Bool {
  0 <= total < is_made.size and is_made[total]
}

// Returns whether each total can be made.
fn marked_totals(stock: Stock, top: Microns) -> List<Bool> {
  claim every stack: List<Measure> {
    if stock.has(stack) and stack.sum() <= top { is_marked(result, stack.sum()) }
  }

  claim every total, is_possible in result {
    if is_possible { can_make(total, stock, stock.counts.keys()) }
  }

  var is_made: List<Bool> = [true]
  thicknesses = stock.counts.keys()
  proof has_made([], stock, thicknesses[..0])
  for at, thickness in thicknesses {
    invariant every stack: List<Measure> {
      if is_among(stack, stock, thicknesses[..at], top) { is_marked(is_made, stack.sum()) }
    }

    invariant every total, is_possible in is_made {
      if is_possible { can_make(total, stock, thicknesses[..at]) }
    }

    spec before = is_made
    is_made = with_spacers(is_made, thickness, stock.count(thickness), top)

    // A stack is some spacers of this thickness, on top of a stack of the earlier ones.
    prove every stack: List<Measure> {
      if is_among(stack, stock, thicknesses[..at + 1], top) { is_marked(is_made, stack.sum()) }
    } by {
      splits(stack, thickness)
      spec others = stack.filter(each => each != thickness)
      prove is_marked(before, others.sum())
      prove is_marked(is_made, others.sum() + stack.count_of(thickness) * thickness)
    }

    prove every total in 0..is_made.size {
      if is_made[total] { can_make(total, stock, thicknesses[..at + 1]) }
    } by {
      prove every added in 0..=stock.count(thickness) {
        if is_marked(before, total - added * thickness) {
          can_make(total, stock, thicknesses[..at + 1])
        }
      } by {
        makes_more(total - added * thickness, stock, thicknesses[..at], thickness, added)
        prove thicknesses[..at + 1] == thicknesses[..at] + [thickness]
      }
    }
  }

  is_made
}

spec fn is_among(stack: [Measure], stock: Stock, thicknesses: [Measure], top: Int) -> Bool {
  stock.has(stack) and stack.sum() <= top and every each in stack { thicknesses.has(each) }
}

// Some stack that's in stock, and has only these thicknesses, adds up to the total.
spec fn can_make(total: Int, stock: Stock, thicknesses: [Measure]) -> Bool {
  any stack: List<Measure> {
    is_among(stack, stock, thicknesses, total) and stack.sum() == total
  }
}

proof fn has_made(stack: List<Measure>, stock: Stock, thicknesses: [Measure]) {
  require is_among(stack, stock, thicknesses, stack.sum()), stack.sum() <= max_microns

  claim can_make(stack.sum(), stock, thicknesses)
}

proof fn makes_more(base: Int, stock: Stock, earlier: [Measure], thickness: Measure, added: Int) {
  require can_make(base, stock, earlier), not earlier.has(thickness)
  require 0 <= added <= stock.count(thickness), base + added * thickness <= max_microns

  claim can_make(base + added * thickness, stock, earlier + [thickness])

  prove every stack: List<Measure> {
    if is_among(stack, stock, earlier, base) and stack.sum() == base {
      can_make(base + added * thickness, stock, earlier + [thickness])
    }
  } by {
    has_made(stack + pile(thickness, added), stock, earlier + [thickness])
  }
}

spec fn pile(thickness: Measure, count: Int) -> [Measure] {
  claim result.sum() == max(count, 0) * thickness
  claim every each in result { each == thickness }
  claim every each: Measure {
    result.count_of(each) == if each == thickness { max(count, 0) } else { 0 }
  }

  if count <= 0 { [] } else { pile(thickness, count - 1) + [thickness] }
}

proof fn splits(stack: [Measure], thickness: Measure) {
  spec others = stack.filter(each => each != thickness)
  claim stack.sum() == others.sum() + stack.count_of(thickness) * thickness
  claim every each: Measure { others.count_of(each) <= stack.count_of(each) }
}

// Returns the totals that can be made by adding up to `count` spacers of one thickness.
fn with_spacers(is_made: [Bool], thickness: Measure, count: Size, top: Microns) -> List<Bool> {
  require 1 <= is_made.size <= top + 1

  claim 1 <= result.size <= top + 1
  claim every base in 0..is_made.size {
    every added in 0..=count {
      if is_made[base] and base + added * thickness <= top {
        is_marked(result, base + added * thickness)
      }
    }
  }

  claim every total, is_possible in result {
    if is_possible {
      any added in 0..=count { is_marked(is_made, total - added * thickness) }
    }
  }

  size = min(is_made.size + min(count, max_microns) * thickness, top + 1)

  // How many of the new spacers each total needs. It's above `count` if there's no way to make it.
  var needed = List<Int>()
  for total in 0..size {
    // No count is too high, so no total is missed. None is too low, so none is made up.
    invariant needed.size == total and counts_up(needed, is_made, thickness)
    invariant every done, added in needed {
      if added <= count { is_marked(is_made, done - added * thickness) }
    }

    needed.push(
      if total < is_made.size and is_made[total] {
        0
      } else if total >= thickness {
        needed[total - thickness] + 1
      } else {
        count + 1
      }
    )
  }

  prove every base in 0..is_made.size {
    every added in 0..=count {
      if is_made[base] and base + added * thickness < size {
        needed[base + added * thickness] <= added
      }
    }
  } by {
    needs_no_more(needed, is_made, thickness, base, added)
  }

  needed.map(spacers => spacers <= count)
}

spec fn counts_up(needed: [Int], is_made: [Bool], thickness: Measure) -> Bool {
  every total in 0..needed.size {
    needed[total] >= 0
      and (if is_marked(is_made, total) { needed[total] == 0 })
      and (if total >= thickness { needed[total] <= needed[total - thickness] + 1 })
  }
}

proof fn needs_no_more(needed: [Int], is_made: [Bool], thickness: Measure, base: Int, added: Int) {
  require counts_up(needed, is_made, thickness), is_marked(is_made, base)
  require 0 <= added, base + added * thickness < needed.size

  decreases added
  claim needed[base + added * thickness] <= added

  if added > 0 { needs_no_more(needed, is_made, thickness, base, added - 1) }
}
