import random

const billion = 1_000_000_000

fn prices_of(curve: [Segment]) -> List<Int> {
  curve.flat_map(segment => List.filled_by(segment.kw, k => {
    segment.from + ((segment.to - segment.from) * (k + 1)).ceil_div(segment.kw)
  }))
}

test "an output costs the sum of its kilowatts' prices" (seed: u64) {
  var rng = random.new(seed)
  for most in [3, 100, billion] {
    ends = List.filled_by(6, _ => rng.between(-most, most)).sorted()
    curve = List.filled_by(3, at => Segment.rising(rng.below(40), ends[2 * at], ends[2 * at + 1]))
    prices = prices_of(curve)
    for kw in 0..=prices.size { expect cost_of(curve, kw) == prices[..kw].sum() }
  }
}

test "the largest outputs at the most extreme prices don't overflow" {
  expect cost_of([Segment.rising(billion, 0, billion)], billion) == 500_000_000_500_000_000
  expect cost_of([Segment.rising(billion, -billion, billion)], billion) == billion
  expect cost_of([Segment.rising(billion, -billion, billion - 1)], billion) == billion - 1
  expect cost_of([Segment.flat(billion, -billion)], billion) == -billion * billion
  expect cost_of([Segment.rising(1, -billion, billion), Segment.flat(billion, billion)], billion)
    == billion * billion
}
