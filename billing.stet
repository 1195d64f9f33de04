// What an output costs exactly, without adding up its kilowatts one at a time.

import ./participants { Kw, Segment }

// What the first `kw` kilowatts of a curve cost, each at its own price. The curve has to be that
// long, and never fall.
pub fn cost_of(curve: [Segment], kw: Kw) -> Int {
  var cost = 0, left = kw
  for segment in curve {
    if left == 0 { break }
    taken = min(left, segment.kw)
    cost += taken * segment.from + rise_in(segment, taken)
    left -= taken
  }

  cost
}

// What a segment's first `kw` kilowatts cost above its first price.
fn rise_in(segment: Segment, kw: Kw) -> Int {
  if kw == 0 or segment.is_flat() { return 0 }

  // Adding all but one of the divisor rounds each price up.
  span = segment.to - segment.from
  floor_sum(Line { count: kw, step: span, offset: span + segment.kw - 1, divisor: segment.kw })
}

// The numbers `(step * k + offset) / divisor`, for each k in 0..count.
data Line { count: Int, step: Int, offset: Int, divisor: Int }

// A line's numbers add up to the count of grid points under it. Each pass counts those under the
// whole part of its slope, and swaps the axes for the rest, so it ends as Euclid's algorithm does.
fn floor_sum(first: Line) -> Int {
  var line = first, total = 0
  loop {
    Line { count, step, offset, divisor } = line
    total += count * (count - 1) / 2 * (step / divisor) + count * (offset / divisor)
    top = (step % divisor) * count + offset % divisor
    if top < divisor { return total }
    line = Line {
      count: top / divisor,
      step: divisor,
      offset: top % divisor,
      divisor: step % divisor,
    }
  }
}
