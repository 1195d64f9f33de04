// How the rows stand for the curves that were packed into them.

part of curves

// The flat and the rising segments that a lane keeps of its curve.
spec data Pieces { flats: List<Segment> = [], slopes: List<Segment> = [] }

spec fn Pieces.length(self) -> Int { length_of(@flats) + length_of(@slopes) }

spec fn Pieces.bought(self, price: Int) -> Int { bought(@flats, price) + bought(@slopes, price) }

spec fn are_flats(flats: [Segment]) -> Bool {
  opaque
  costs.is_in_order(flats) and every segment in flats { segment.from == segment.to }
}

spec fn are_slopes(slopes: [Segment]) -> Bool {
  opaque
  costs.is_in_order(slopes) and every segment in slopes { segment.from < segment.to }
}

spec fn Pieces.are_valid(self) -> Bool {
  are_flats(@flats) and are_slopes(@slopes) and @length() < 2 * terawatt
}

spec fn pieces_of(curve: [Segment]) -> Pieces {
  opaque

  last = curve.last() else return Pieces {}
  before = pieces_of(curve[..curve.size - 1])
  if before.length() >= terawatt { return before }
  if last.from == last.to { return Pieces { ..before, flats: before.flats + [last] } }
  Pieces { ..before, slopes: before.slopes + [last] }
}

proof fn pieces_are_valid(curve: [Segment]) {
  require costs.is_in_order(curve)

  spec pieces = pieces_of(curve)
  claim pieces.are_valid()
  claim every segment in pieces.flats { curve.size > 0 and segment.to <= curve[curve.size - 1].to }
  claim every segment in pieces.slopes { curve.size > 0 and segment.to <= curve[curve.size - 1].to }

  if curve.size > 0 { pieces_are_valid(curve[..curve.size - 1]) }
}

// The segments that are dropped come after the first terawatt.
proof fn pieces_respond_alike(curve: [Segment], price: Int) {
  require costs.is_in_order(curve)

  spec pieces = pieces_of(curve)
  claim min(pieces.length(), terawatt) == reach_of(curve)
  claim min(pieces.bought(price), terawatt) == response(curve, price)

  unfold pieces_of(curve)
  unfold response(curve, price)
  if curve.size > 0 {
    spec before = curve[..curve.size - 1]
    pieces_respond_alike(before, price)
    unfold response(before, price)
    if curve[curve.size - 1].from <= price { costs.buys_all_before(curve, curve.size - 1, price) }
  }
}

proof fn rest_is_dropped(curve: [Segment], at: Int) {
  require 0 <= at <= curve.size, pieces_of(curve[..at]).length() >= terawatt
  claim pieces_of(curve) == pieces_of(curve[..at])

  if at < curve.size { rest_is_dropped(curve[..curve.size - 1], at) }
}

// The first `count` segments are all that can be used, so their prices are the curve's range.
proof fn range_of_first(curve: [Segment], count: Int) {
  require costs.is_in_order(curve), 0 < count <= curve.size
  require count == curve.size or length_of(curve[..count]) >= terawatt
  claim lies_between(curve, curve[0].from, curve[count - 1].to)

  costs.buys_all_before(curve, count - 1, curve[count - 1].to)
}

// Whether lane `k` of a row has the segment at `at`, or is padding if there's none.
spec fn Steps.has(self, k: Int, flats: [Segment], at: Int) -> Bool {
  0 <= k < lanes
    and if 0 <= at < flats.size {
      @price[k] == flats[at].from and @end[k] == length_of(flats[..at + 1])
    } else {
      @price[k] == max_price + 1
    }
}

spec fn Slopes.has(self, k: Int, slopes: [Segment], at: Int) -> Bool {
  0 <= k < lanes
    and if 0 <= at < slopes.size {
      @from[k] == slopes[at].from
        and @span[k] == slopes[at].to - slopes[at].from
        and @end[k] == length_of(slopes[..at + 1])
        and is_rate(slopes[at].kw, @span[k], @whole[k], @fraction[k])
    } else {
      @from[k] == max_price + 1
    }
}

// Whether lane `k` of a block's rows has these segments, and then only padding.
spec fn holds_flats(rows: [Steps], k: Int, flats: [Segment]) -> Bool {
  opaque
  flats.size <= rows.size and every at, row in rows { row.has(k, flats, at) }
}

spec fn holds_slopes(rows: [Slopes], k: Int, slopes: [Segment]) -> Bool {
  opaque
  slopes.size <= rows.size and every at, row in rows { row.has(k, slopes, at) }
}

spec fn Block.step_end(self) -> Int { @first_step + @step_count }

spec fn Block.slope_end(self) -> Int { @first_slope + @slope_count }

// Whether lane `k` of the block has this curve.
spec fn Block.holds(self, steps: [Steps], slopes: [Slopes], k: Int, curve: [Segment]) -> Bool {
  @step_end() <= steps.size
    and @slope_end() <= slopes.size
    and holds_flats(steps[@first_step..@step_end()], k, pieces_of(curve).flats)
    and holds_slopes(slopes[@first_slope..@slope_end()], k, pieces_of(curve).slopes)
}

// Whether the rows are as they were, apart from new padding and lane `lane` of those from `first`
// on.
spec fn keeps_other_steps(before: [Steps], after: [Steps], first: Int, lane: Int) -> Bool {
  before.size <= after.size and every at, row in after {
    was = before.get(at) else Steps {}
    if at < first {
      row == was
    } else {
      every k in 0..lanes {
        k == lane or (row.price[k] == was.price[k] and row.end[k] == was.end[k])
      }
    }
  }
}

spec fn keeps_other_slopes(before: [Slopes], after: [Slopes], first: Int, lane: Int) -> Bool {
  before.size <= after.size and every at, row in after {
    was = before.get(at) else Slopes {}
    if at < first {
      row == was
    } else {
      every k in 0..lanes { k == lane or row.is_like(was, k) }
    }
  }
}

spec fn Slopes.is_like(self, other: Slopes, k: Int) -> Bool {
  0 <= k < lanes
    and @from[k] == other.from[k]
    and @span[k] == other.span[k]
    and @end[k] == other.end[k]
    and @whole[k] == other.whole[k]
    and @fraction[k] == other.fraction[k]
}

// The last block's rows are at the end of each list, and the other blocks' come before them.
spec fn are_laid_out(blocks: [Block], step_count: Int, slope_count: Int) -> Bool {
  last = blocks.last() else return true
  last.step_end() == step_count
    and last.slope_end() == slope_count
    and every at in 0..blocks.size - 1 {
      blocks[at].step_end() <= last.first_step and blocks[at].slope_end() <= last.first_slope
    }
}

spec fn curve_in(given: [List<Segment>], lane: Int) -> [Segment] {
  if 0 <= lane < given.size { given[lane] } else { [] }
}

spec fn hold_curves(
  blocks: [Block],
  steps: [Steps],
  slopes: [Slopes],
  given: [List<Segment>],
) -> Bool {
  every at, block in blocks {
    every k in 0..lanes {
      block.holds(steps, slopes, k, curve_in(given, at * lanes + k))
    }
  }
}

// `last` is the last block, once a curve has been put in its next lane.
proof fn lane_is_added(
  blocks: [Block],
  steps: [Steps],
  slopes: [Slopes],
  given: [List<Segment>],
  last: Block,
  new_steps: [Steps],
  new_slopes: [Slopes],
  curve: [Segment],
) {
  spec (top, lane) = (given.size / lanes, given.size % lanes)

  require blocks.size == top + 1
  require are_laid_out(blocks, steps.size, slopes.size), hold_curves(blocks, steps, slopes, given)
  require last.first_step == blocks[top].first_step, last.first_slope == blocks[top].first_slope
  require last.step_end() == new_steps.size, last.slope_end() == new_slopes.size
  require last.holds(new_steps, new_slopes, lane, curve)
  require keeps_other_steps(steps, new_steps, last.first_step, lane)
  require keeps_other_slopes(slopes, new_slopes, last.first_slope, lane)

  claim hold_curves(blocks.with_item_at(top, last), new_steps, new_slopes, given + [curve])

  prove every k in 0..lanes {
    if k != lane {
      last.holds(new_steps, new_slopes, k, curve_in(given, top * lanes + k))
    }
  }
}

pub spec fn cheapest_of(ranges: [Ranges], block: Int) -> Int {
  if 0 <= block < ranges.size * lanes {
    ranges[block / lanes].cheapest[block % lanes]
  } else {
    max_price + 1
  }
}

pub spec fn dearest_of(ranges: [Ranges], block: Int) -> Int {
  if 0 <= block < ranges.size * lanes {
    ranges[block / lanes].dearest[block % lanes]
  } else {
    -max_price - 1
  }
}

// Whether each curve lies in its block's range, and the padding past the last block has none.
spec fn cover_curves(ranges: [Ranges], block_count: Int, given: [List<Segment>]) -> Bool {
  (every lane, curve in given {
    lies_between(curve, cheapest_of(ranges, lane / lanes), dearest_of(ranges, lane / lanes))
  })
    and every block in 0..ranges.size * lanes {
      -max_price <= cheapest_of(ranges, block)
        and dearest_of(ranges, block) <= max_price
        and (block < block_count or dearest_of(ranges, block) < -max_price)
    }
}

proof fn wider_range(curve: [Segment], cheapest: Int, dearest: Int, lowest: Int, highest: Int) {
  require lies_between(curve, cheapest, dearest)
  require cheapest > dearest or (lowest <= cheapest and dearest <= highest)
  claim lies_between(curve, lowest, highest)

  costs.response_rises(curve, dearest, cheapest - 1)
  costs.response_rises(curve, lowest - 1, cheapest - 1)
  costs.response_rises(curve, dearest, highest)
}

spec fn bought_of_first(curve: [Segment], count: Int, price: Int) -> Int {
  opaque

  claim if count <= 0 { result == 0 }
  claim if count >= curve.size { result == bought(curve, price) }

  bought(curve[..count.clamp(0, curve.size)], price)
}

proof fn next_step(rows: [Steps], k: Int, pieces: Pieces, at: Int, price: Int) {
  require 0 <= k < lanes, 0 <= at < rows.size, price <= max_price
  require pieces.are_valid(), holds_flats(rows, k, pieces.flats)
  claim bought_of_first(pieces.flats, at + 1, price)
    == if rows[at].price[k] <= price {
      rows[at].end[k]
    } else {
      bought_of_first(pieces.flats, at, price)
    }

  if rows[at].price[k] <= price { costs.buys_all_before(pieces.flats, at, price) }
}

// The price has reached the first `reached` rows, and not the next.
proof fn steps_are_split(rows: [Steps], k: Int, pieces: Pieces, reached: Int, price: Int) {
  require 0 <= k < lanes, 0 <= reached <= rows.size, price <= max_price
  require pieces.are_valid(), holds_flats(rows, k, pieces.flats)
  require reached == 0 or rows[reached - 1].price[k] <= price
  require reached == rows.size or rows[reached].price[k] > price
  claim bought(pieces.flats, price) == if reached > 0 { rows[reached - 1].end[k] } else { 0 }

  costs.buys_none_after(pieces.flats, reached, price)
}

// Whether `kw` is what lane `k` of the slopes gives at `price`, if those before it end at `start`.
spec fn Slopes.gives(self, k: Int, start: Int, price: Int, kw: Int) -> Bool {
  0 <= k < lanes
    and 0 <= start <= @end[k]
    and @from[k] <= price
    and @span[k] > 0
    and is_rate(@end[k] - start, @span[k], @whole[k], @fraction[k])
    and kw == start + (@end[k] - start) * min(price - @from[k], @span[k]) / @span[k]
}

// Whether lane `k` gives all that the slopes do, at `price` and at the price below it.
spec fn Slopes.decides(self, k: Int, start: Int, slopes: [Segment], price: Int) -> Bool {
  @gives(k, start, price - 1, bought(slopes, price - 1))
    and @gives(k, start, price, bought(slopes, price))
}

// The same for the first `count` slopes. If the price reaches all of those, it's the last of them.
spec fn Slopes.is_last_reached(
  self,
  k: Int,
  start: Int,
  slopes: [Segment],
  count: Int,
  price: Int,
) -> Bool {
  @gives(k, start, price - 1, bought_of_first(slopes, count, price - 1))
    and @gives(k, start, price, bought_of_first(slopes, count, price))
    and if 0 <= count < slopes.size and slopes[count].from < price {
      @end[k] == length_of(slopes[..count])
    } else {
      true
    }
}

// The price has reached the row at `at`.
proof fn slope_is_reached(rows: [Slopes], k: Int, pieces: Pieces, at: Int, price: Int) {
  require 0 <= k < lanes, 0 <= at < rows.size, rows[at].from[k] <= price <= max_price
  require pieces.are_valid(), holds_slopes(rows, k, pieces.slopes)
  claim at < pieces.slopes.size and rows[at].has(k, pieces.slopes, at)
  claim rows[at].gives(
    k,
    length_of(pieces.slopes[..at]),
    price,
    bought(pieces.slopes[..at + 1], price),
  )

  costs.buys_all_before(pieces.slopes, at, price)
}

proof fn next_slope(
  rows: [Slopes],
  k: Int,
  pieces: Pieces,
  at: Int,
  price: Int,
  was: Slopes,
  was_start: Int,
  last: Slopes,
  start: Int,
) {
  require 0 <= k < lanes, 0 <= at < rows.size, price <= max_price
  require pieces.are_valid(), holds_slopes(rows, k, pieces.slopes)
  require was.is_last_reached(k, was_start, pieces.slopes, at, price)
  require if rows[at].from[k] < price {
    last.is_like(rows[at], k) and start == was.end[k]
  } else {
    last.is_like(was, k) and start == was_start
  }

  claim last.is_last_reached(k, start, pieces.slopes, at + 1, price)

  if rows[at].from[k] < price {
    slope_is_reached(rows, k, pieces, at, price - 1)
    slope_is_reached(rows, k, pieces, at, price)
  } else {
    prove bought_of_first(pieces.slopes, at + 1, price - 1)
      == bought_of_first(pieces.slopes, at, price - 1)
    prove bought_of_first(pieces.slopes, at + 1, price) == bought_of_first(pieces.slopes, at, price)
  }
}

proof fn slopes_are_split(rows: [Slopes], k: Int, pieces: Pieces, reached: Int, price: Int) {
  require 0 <= k < lanes, 0 <= reached <= rows.size, price <= max_price
  require pieces.are_valid(), holds_slopes(rows, k, pieces.slopes)
  require reached == 0 or rows[reached - 1].from[k] < price
  require reached == rows.size or rows[reached].from[k] >= price

  spec kw = bought(pieces.slopes, price)
  claim if reached == 0 {
    kw == 0
  } else {
    rows[reached - 1].gives(k, if reached > 1 { rows[reached - 2].end[k] } else { 0 }, price, kw)
  }

  costs.buys_none_after(pieces.slopes, reached, price)
  if reached > 0 { slope_is_reached(rows, k, pieces, reached - 1, price) }
}

proof fn rate_is_right(kw: Kw, span: Int) {
  require 0 < span < 1 << 31

  spec rate = kw * (1 << 32) / span
  claim is_rate(kw, span, rate / (1 << 32), rate % (1 << 32))
}

proof fn estimate_is_close(kw: u32, rise: u32, span: u32, whole: u32, fraction: u32) {
  require is_rate(kw, span, whole, fraction), rise <= span

  spec estimate = whole * rise + fraction * rise / (1 << 32)
  claim 0 <= kw * rise - estimate * span < 2 * span
  claim 0 <= estimate <= kw

  // Rounding `fraction` down loses less than a kilowatt over the whole rise. The shift loses under
  // one more.
  spec rest = kw % span
  prove 0 <= (rest * (1 << 32) - fraction * span) * rise <= span * span
}
