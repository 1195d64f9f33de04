// What an output costs exactly, without adding up its kilowatts one at a time.

part proofs/billing

import ../costs
import ../participants { Kw, Segment, length_of, never_falls }

// What the first `kw` kilowatts of a curve cost, each at its own price. The curve has to be that
// long, and never fall.
pub fn cost_of(curve: [Segment], kw: Kw) -> Int {
  spec is_valid = never_falls(curve) and kw <= length_of(curve)
  claim if is_valid { result == costs.cost_of(curve, kw) }

  var cost = 0, left = kw
  for at, segment in curve {
    invariant left == max(kw - length_of(curve[..at]), 0)
    invariant if is_valid { cost == costs.cost_of(curve, kw - left) }

    if left == 0 { break }
    taken = min(left, segment.kw)
    proof if is_valid { segment_costs(curve, at, taken) }
    cost += taken * segment.from + rise_in(segment, taken)
    left -= taken
  }

  cost
}

// What a segment's first `kw` kilowatts cost above its first price.
fn rise_in(segment: Segment, kw: Kw) -> Int {
  spec rise = segment.to - segment.from
  claim if rise >= 0 and kw <= segment.kw {
    result == under(kw, rise, rise + segment.kw - 1, segment.kw)
  }

  if kw == 0 or segment.is_flat() { return 0 }

  // Adding all but one of the divisor rounds each price up.
  span = segment.to - segment.from
  floor_sum(Line { count: kw, step: span, offset: span + segment.kw - 1, divisor: segment.kw })
}

// The numbers `(step * k + offset) / divisor`, for each k in 0..count.
data Line { count: Int, step: Int, offset: Int, divisor: Int }

spec fn Line.is_valid(self) -> Bool { @count >= 0 and @step >= 0 and @offset >= 0 and @divisor > 0 }

spec fn Line.total(self) -> Int { under(@count, @step, @offset, @divisor) }

// A line's numbers add up to the count of grid points under it. Each pass counts those under the
// whole part of its slope, and swaps the axes for the rest, so it ends as Euclid's algorithm does.
fn floor_sum(first: Line) -> Int {
  claim if first.is_valid() { result == first.total() }

  var line = first, total = 0
  loop {
    invariant if first.is_valid() { line.is_valid() and total + line.total() == first.total() }

    Line { count, step, offset, divisor } = line
    proof if first.is_valid() {
      whole_parts_come_out(count, step, offset, divisor)
      axes_swap(count, step % divisor, offset % divisor, divisor)
    }

    total += count * (count - 1) / 2 * (step / divisor) + count * (offset / divisor)
    top = (step % divisor) * count + offset % divisor
    if top < divisor { return total }
    line = Line {
      count: top / divisor,
      step: divisor,
      offset: top % divisor,
      divisor: step % divisor,
    }
  }
}
