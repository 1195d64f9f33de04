import ../participants { Segment }

// Balances curves that may each give from `low` to `high`, and returns their levels and the price.
fn balanced(offered: [List<Segment>], low: Int, high: Int, target: Int) -> (List<Int>, Price?) {
  generators = List.filled_by(offered.size, at => {
    Generator { name: at.zero_pad(4), curve: offered[at], min_kw: low, max_kw: high }
  })

  market = Market(generators, [])
  balance =
    market.balance(market.limits.without_ramps(), target, 0, Names { generators, loads: [] })
  (balance.outputs.generators.map(kw => kw), balance.price)
}

fn flat_curves(prices: [Price]) -> List<List<Segment>> {
  prices.map(price => [Segment.flat(10, price)])
}

test "the cheapest go first, and the dearest that's needed sets the price" {
  offered = flat_curves([30, -10, 20])
  expect balanced(offered, 0, 10, 1) == ([0, 1, 0], -10)
  expect balanced(offered, 0, 10, 10) == ([0, 10, 0], -10)
  expect balanced(offered, 0, 10, 11) == ([0, 10, 1], 20)
  expect balanced(offered, 0, 10, 30) == ([10, 10, 10], 30)
}

test "the lows and highs hold at any price, and the lows alone set no price" {
  offered = flat_curves([30, -10, 20])
  expect balanced(offered, 2, 7, 6) == ([2, 2, 2], none)
  expect balanced(offered, 2, 7, 12) == ([2, 7, 3], 20)
  expect balanced([], 0, 0, 0) == ([], none)
}

test "rising curves meet at one price" {
  offered: List<List<Segment>> = [[Segment.rising(100, 0, 100)], [Segment.rising(100, 20, 70)]]
  expect balanced(offered, 0, 100, 110) == ([50, 60], 50)
}

test "the search reaches both ends of the range of prices" {
  offered = flat_curves([1_000_000_000, -1_000_000_000])
  expect balanced(offered, 0, 10, 4) == ([0, 4], -1_000_000_000)
  expect balanced(offered, 0, 10, 14) == ([4, 10], 1_000_000_000)
}

test "a tie is shared across blocks, beside others that settle early" {
  prices: List<Price> = List.filled_by(4 * lanes, lane => [5, 1, 9, 5][lane / lanes])
  (levels, price) = balanced(flat_curves(prices), 0, 10, 16 * lanes)
  expect levels == List.filled_by(4 * lanes, lane => [3, 10, 0, 3][lane / lanes])
  expect price == 5
}
