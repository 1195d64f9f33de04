// What a cost curve means, for claims and proofs. None of this is built.

import ./participants { Segment, length_of, max_price, never_falls, terawatt }

// The price of a curve's `kw`th kilowatt, as README.md defines it.
pub spec fn price_of(curve: [Segment], kw: Int) -> Int {
  opaque

  last = curve.last() else return max_price
  before = curve[..curve.size - 1]
  k = kw - length_of(before)
  if k <= 0 or last.kw == 0 { return price_of(before, kw) }
  last.from + ((last.to - last.from) * k).ceil_div(last.kw)
}

// What a curve's first `kw` kilowatts cost.
pub spec fn cost_of(curve: [Segment], kw: Int) -> Int {
  opaque

  if kw <= 0 { 0 } else { cost_of(curve, kw - 1) + price_of(curve, kw) }
}

// The kilowatts of a segment that cost no more than `price`.
pub spec fn bought_of(segment: Segment, price: Int) -> Int {
  opaque

  claim 0 <= result <= segment.kw
  claim if price >= segment.to { result == segment.kw }
  claim if price <= segment.from and price < segment.to { result == 0 }

  if price >= segment.to { return segment.kw }
  if price <= segment.from { return 0 }
  segment.kw * (price - segment.from) / (segment.to - segment.from)
}

// The same for a whole curve.
pub spec fn bought(curve: [Segment], price: Int) -> Int {
  curve.sum(segment => bought_of(segment, price))
}

// Nobody gives more than a terawatt, so the rest of a longer curve makes no difference.
pub spec fn response(curve: [Segment], price: Int) -> Int {
  opaque

  claim 0 <= result <= reach_of(curve)

  min(bought(curve, price), terawatt)
}

// The highest maximum that a curve allows.
pub spec fn reach_of(curve: [Segment]) -> Int { min(length_of(curve), terawatt) }

// Whether no price below `cheapest` buys any of the curve, and `dearest` buys all that can be used.
pub spec fn lies_between(curve: [Segment], cheapest: Int, dearest: Int) -> Bool {
  response(curve, cheapest - 1) == 0 and response(curve, dearest) == reach_of(curve)
}

// This says what never_falls does, of any two segments.
pub spec fn is_in_order(curve: [Segment]) -> Bool {
  opaque

  (every segment in curve { segment.from <= segment.to }) and every j in 0..curve.size {
    every i in 0..j { curve[i].to <= curve[j].from }
  }
}

pub proof fn never_falling_is_in_order(curve: [Segment]) {
  require never_falls(curve)
  claim is_in_order(curve)

  if curve.size > 0 { never_falling_is_in_order(curve[..curve.size - 1]) }
}

pub proof fn response_rises(curve: [Segment], low: Int, high: Int) {
  claim if low <= high { response(curve, low) <= response(curve, high) }

  if low <= high {
    prove every segment in curve { bought_of(segment, low) <= bought_of(segment, high) }
  }
}

// A price that has reached the segment at `at` buys all of those before it.
pub proof fn buys_all_before(curve: [Segment], at: Int, price: Int) {
  require is_in_order(curve), 0 <= at < curve.size, curve[at].from <= price
  claim bought(curve[..at], price) == length_of(curve[..at])
  claim bought(curve[..at + 1], price) == length_of(curve[..at]) + bought_of(curve[at], price)
}

// A price that buys nothing of the segments from `at` on buys just what it does of the others.
pub proof fn buys_none_after(curve: [Segment], at: Int, price: Int) {
  require 0 <= at <= curve.size, every i in at..curve.size { bought_of(curve[i], price) == 0 }
  claim bought(curve, price) == bought(curve[..at], price)
}

pub proof fn nothing_is_below(curve: [Segment], price: Int) {
  require price < -max_price
  claim response(curve, price) == 0
}

proof fn curve_buys(curve: [Segment], kw: Int, price: Int) {
  require is_in_order(curve), 0 < kw <= length_of(curve)
  claim (price_of(curve, kw) <= price) == (kw <= bought(curve, price))

  spec at = curve.size - 1
  spec (before, last) = (curve[..at], curve[at])
  prove bought(before, price) <= length_of(before)
  if kw <= length_of(before) { curve_buys(before, kw, price) }
}

// A price buys a kilowatt just if that kilowatt costs no more.
pub proof fn response_buys(curve: [Segment], kw: Int, price: Int) {
  require is_in_order(curve), 0 < kw <= reach_of(curve)
  claim (price_of(curve, kw) <= price) == (kw <= response(curve, price))

  curve_buys(curve, kw, price)
}

pub proof fn flat_costs(segment: Segment, kw: Int) {
  require segment.from == segment.to, 0 <= kw <= segment.kw
  claim cost_of([segment], kw) == kw * segment.from
  claim kw == 0 or price_of([segment], kw) == segment.from

  if kw > 0 { flat_costs(segment, kw - 1) }
}
