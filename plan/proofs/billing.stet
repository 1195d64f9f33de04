// Why counting the points under a line gives the sum of a segment's prices.

part of billing

// The sum of `(step * k + offset) / divisor`, for each k in 0..count.
spec fn under(count: Int, step: Int, offset: Int, divisor: Int) -> Int {
  opaque

  claim if step >= 0 and offset >= 0 { result >= 0 }

  if count <= 0 or divisor <= 0 { return 0 }
  under(count - 1, step, offset, divisor) + (step * (count - 1) + offset) / divisor
}

proof fn whole_parts_come_out(count: Int, step: Int, offset: Int, divisor: Int) {
  require count >= 0, step >= 0, offset >= 0, divisor > 0
  claim 2 * under(count, step, offset, divisor)
    == count * (count - 1) * (step / divisor)
      + 2 * count * (offset / divisor)
      + 2 * under(count, step % divisor, offset % divisor, divisor)

  if count > 0 { whole_parts_come_out(count - 1, step, offset, divisor) }
}

// Raising a line by one adds a point for each of its numbers.
proof fn raised(count: Int, step: Int, offset: Int, divisor: Int) {
  require count >= 0, step >= 0, offset >= 0, divisor > 0
  claim under(count, step, offset + divisor, divisor) == under(count, step, offset, divisor) + count

  if count > 0 { raised(count - 1, step, offset, divisor) }
}

proof fn first_comes_out(count: Int, step: Int, offset: Int, divisor: Int) {
  require count >= 0, divisor > 0
  claim under(count + 1, step, offset, divisor)
    == offset / divisor + under(count, step, offset + step, divisor)

  if count > 0 { first_comes_out(count - 1, step, offset, divisor) }
}

proof fn axes_swap(count: Int, step: Int, offset: Int, divisor: Int) {
  require count >= 0, 0 <= step < divisor, 0 <= offset < divisor

  spec top = step * count + offset
  claim under(count, step, offset, divisor) == under(top / divisor, divisor, top % divisor, step)

  if count > 0 {
    axes_swap(count - 1, step, offset, divisor)
    spec (rows, left) = ((top - step) / divisor, (top - step) % divisor)
    if step > 0 {
      raised(rows, divisor, left, step)
      if left + step >= divisor { first_comes_out(rows, divisor, left + step - divisor, step) }
    }
  }
}

// The kilowatts of a curve's last segment cost what the line says.
proof fn last_costs(curve: [Segment], kw: Int) {
  require curve.size > 0

  spec (before, last) = (curve[..curve.size - 1], curve[curve.size - 1])
  spec span = last.to - last.from

  require 0 <= kw <= last.kw, span >= 0

  claim costs.cost_of(curve, length_of(before) + kw)
    == costs.cost_of(curve, length_of(before))
      + kw * last.from
      + under(kw, span, span + last.kw - 1, last.kw)

  if kw > 0 { last_costs(curve, kw - 1) }
}

proof fn later_segments_are_ignored(curve: [Segment], end: Int, kw: Int) {
  require 0 <= end <= curve.size, kw <= length_of(curve[..end])
  claim costs.cost_of(curve, kw) == costs.cost_of(curve[..end], kw)

  if kw > 0 {
    later_segments_are_ignored(curve, end, kw - 1)
    prices_ignore_later(curve, end, kw)
  }
}

proof fn prices_ignore_later(curve: [Segment], end: Int, kw: Int) {
  require 0 <= end <= curve.size, kw <= length_of(curve[..end])
  claim costs.price_of(curve, kw) == costs.price_of(curve[..end], kw)

  if end < curve.size { prices_ignore_later(curve[..curve.size - 1], end, kw) }
}

// What the first `kw` kilowatts of the segment at `at` add to those before it.
proof fn segment_costs(curve: [Segment], at: Int, kw: Int) {
  require 0 <= at < curve.size

  spec (start, segment) = (length_of(curve[..at]), curve[at])
  spec span = segment.to - segment.from

  require 0 <= kw <= segment.kw, span >= 0

  claim costs.cost_of(curve, start + kw)
    == costs.cost_of(curve, start)
      + kw * segment.from
      + under(kw, span, span + segment.kw - 1, segment.kw)

  later_segments_are_ignored(curve, at + 1, start)
  last_costs(curve[..at + 1], kw)
}
