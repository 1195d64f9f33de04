fn pack(all: [List<Segment>]) -> Curves {
  var curves = Curves()
  for curve in all { _ = curves.add(curve) }
  curves
}

// This also checks that the next price finds the same kilowatts below it.
fn response_of(curve: [Segment], price: Price) -> Int {
  curves = pack([copy curve])
  (_, up_to) = curves.responses(0, price)
  if price < max_price { expect curves.responses(0, price + 1).0 == up_to }
  up_to[0]
}

test "a flat segment gives all at its price, and nothing below it" {
  curve = [Segment.flat(70, -5)]
  expect [-6, -5, 900].map(price => response_of(curve, price)) == [0, 70, 70]
}

test "a rising segment gives the whole kilowatts that the price pays for" {
  curve = [Segment.rising(10, 20, 23)]
  expect [19, 20, 21, 22, 23, 24].map(price => response_of(curve, price)) == [0, 0, 3, 6, 10, 10]
}

test "curves of different shapes keep to their own lanes, across blocks" {
  curves = pack(List.filled_by(lanes + 3, at => {
    slopes = List.filled_by(at % 3, k => Segment.rising(50, 2 * k + 1, 2 * k + 3))
    List.filled(at % 4, Segment.flat(at, 1)) + slopes + [Segment.rising(100, 5, 10)]
  }))

  expect curves.blocks.size == 2
  for at in 0..2 * lanes {
    expected = if at < lanes + 3 { at % 4 * at + at % 3 * 50 + 20 } else { 0 }
    expect curves.responses(at / lanes, 6).1[at % lanes] == expected
  }
}

fn expect_exact(kw: Kw, from: Price, to: Price, price: Price) {
  expected = kw * (price.clamp(from, to) - from) / (to - from)
  expect response_of([Segment.rising(kw, from, to)], price) == expected
}

test "a rising segment is exact at the ends of the ranges" {
  prices = [-1_000_000_000, -999_999_999, -1, 0, 3, 999_999_999, 1_000_000_000]
  from = each(prices)
  to = each(prices)
  if from >= to { return }

  for kw in [0, 1, 3, 999_999_999, 1_000_000_000] {
    for price in prices { expect_exact(kw, from, to, price) }
  }
}

test "a rising segment is exact anywhere" (kw: Kw, a: Price, b: Price, price: Price) {
  if a == b { return }

  expect_exact(kw, min(a, b), max(a, b), price)
  expect_exact(kw, min(a, b), max(a, b), (a + b) / 2)
}

test "a very long curve, and those beside it, give what they would give alone" {
  long = List.filled_by(max_scanned + 44, at => Segment.rising(7, 3 * at, 3 * at + at % 2 * 3))
  short = [Segment.flat(5, 4), Segment.rising(90, 4, 13), Segment.flat(6, 700)]
  curves = pack([long, copy short[..], []])
  for price in [-1, 0, 1, 3, 4, 5, 6, 13, 14, 449, 450, 451, 700, 899, 900, 901] {
    (below, up_to) = curves.responses(0, price)
    expect up_to[0] == long.sum(segment => response_of([segment], price))
    expect up_to[1] == response_of(short, price) and up_to[2] == 0
    expect curves.responses(0, price - 1).1 == below
  }
}
