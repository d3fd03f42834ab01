fn stock_of(counts: [(Measure, Size)]) -> Stock { Stock { counts: Map.of_pairs(copy counts) } }

test "a stack is drawn whole or not at all" {
  var stock = stock_of([(50, 2), (10, 1)])
  expect not stock.draw([50, 10, 10]) and not stock.draw([20])
  expect stock.draw([50, 10]) and stock == stock_of([(50, 1), (10, 0)])
  stock.put_back([10, 50])
  expect stock == stock_of([(50, 2), (10, 1)])
}

test "the best stack has the fewest spacers, even if it leaves out the thickest" {
  stock = stock_of([(10, 9), (30, 2), (40, 1)])
  expect stock.best_stack(Gap { least: 60, most: 60 }, none) == [30, 30]
  expect stock.best_stack(Gap { least: 80, most: 80 }, none) == [40, 30, 10]
}

test "of equally short stacks, the best is nearest to the middle of the gap" {
  expect stock_of([(20, 1), (25, 1), (30, 1)]).best_stack(Gap { least: 20, most: 32 }, none) == [25]
}

test "of stacks with the same size and total, the best has the fewest from the drawer listed last" {
  gap = Gap { least: 40, most: 40 }
  expect stock_of([(10, 1), (30, 1), (20, 2)]).best_stack(gap, none) == [30, 10]
  expect stock_of([(20, 2), (10, 1), (30, 1)]).best_stack(gap, none) == [20, 20]
}

test "a gap may need no spacers, or more than there are" {
  expect Stock {}.best_stack(Gap { least: 0, most: 5 }, none) == []
  expect Stock {}.best_stack(Gap { least: 0, most: -1 }, none) is none
  expect Stock {}.best_stack(Gap { least: 1, most: 5 }, none) is none
  expect stock_of([(10, 2)]).best_stack(Gap { least: 21, most: 99 }, none) is none
}

test "a stack can take a whole drawer, however deep" {
  count = each(1..=70)
  expect stock_of([(10, count)]).best_stack(Gap { least: 10 * count, most: 10 * count }, none)
    == List<Measure>.filled(count, 10)
}

test "a stack may have as many spacers as the limit, and no more" {
  stock = stock_of([(10, 3), (25, 2)])
  expect stock.best_stack(Gap { least: 40, most: 48 }, 3) == [25, 10, 10]
  expect stock.best_stack(Gap { least: 40, most: 48 }, 2) is none
  expect stock.best_stack(Gap { least: 0, most: 10 }, 0) == []
  expect stock.best_stack(Gap { least: 1, most: 10 }, 0) is none
}

type Thin = Int where 1 <= it <= 12
type Small = Int where 0 <= it <= 40

// Returns the first few of these spacers as a stock, and every stack that they can make.
fn with_every_stack(drawn: [Thin]) -> (Stock, List<List<Measure>>) {
  var stock = Stock {}, stacks: List<List<Measure>> = [[]]
  for thickness in drawn.first_items(8) {
    stock.put_back([thickness])
    stacks.append(stacks.map(stack => stack + [thickness]))
  }

  (stock, stacks)
}

test "the best stack is as good as any" (drawn: List<Thin>, least: Small, width: Thin) {
  (stock, stacks) = with_every_stack(drawn)
  gap = Gap { least, most: least + width - 1 }
  limit: SpacerLimit? = each(none, 0, 1, 2, 3, 5)
  ranks = stacks
    .filter(stack => gap.least <= stack.sum() <= gap.most)
    .filter(stack => stack.size <= (limit else stack.size))
    .map(stack => (stack.size, (2 * stack.sum() - gap.least - gap.most).abs()))

  found = stock.best_stack(gap, limit)
  expect found.map(stack => (stack.size, (2 * stack.sum() - gap.least - gap.most).abs()))
    == ranks.min()
  var left = copy stock
  expect left.draw(found else [])
}
