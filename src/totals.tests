type Thin = Int where 1 <= it <= 12
type Small = Int where 0 <= it <= 60

test "the table gives the thinnest stack that fills a gap" (drawn: List<Thin>, top: Small) {
  var stock = Stock {}, sums: List<Int> = [0]
  for thickness in drawn.first_items(8) {
    stock.put_back([thickness])
    sums.append(sums.map(sum => sum + thickness))
  }

  totals = Totals.of(stock, top)
  for least in 0..=top {
    for most in [least - 1, least, min(least + 2, top), top] {
      expected = sums.filter(sum => least <= sum <= most).min()
      expect totals.thinnest(Gap { least, most }).map(total => Int(total)) == expected
    }
  }
}

test "an empty drawer makes nothing, and a full one stops at the top" {
  totals = Totals.of(Stock { counts: Map.of_pairs([(7, 0), (10, 1_000_000_000)]) }, 95)
  expect totals.thinnest(Gap { least: 1, most: 9 }) is none
  expect totals.thinnest(Gap { least: 81, most: 95 }) == 90
  expect totals.thinnest(Gap { least: 91, most: 95 }) is none
}
