// Cost curves laid out for vector instructions, and the loop that finds their responses to a price.
//
// Each participant has a lane of its own, and `lanes` of them make a block. A curve's response is
// the sum of its segments' responses, so a block keeps its flat segments apart from its rising
// ones, which take more work. A lane that runs out of segments is padded with ones that no price
// reaches.

part proofs/curves

import ../costs { bought, bought_of, lies_between, reach_of, response }
import ../participants { Kw, Price, Segment, length_of, max_price, never_falls, terawatt }

pub const lanes = 16
pub const max_blocks = participants.max_participants / lanes

// Kilowatts, one number for each participant of a block.
pub type Row = [u32; lanes]

// A price, or the nearest number that's outside their range.
pub type Mark = i32 where -max_price - 1 <= it <= max_price + 1

// One flat segment for each lane. It ends at the total of the lane's flat segments so far.
type Steps { price: [Mark; lanes] = [max_price + 1; lanes], end: Row = [0; lanes] }

// One rising segment for each lane. It ends at the total of the lane's rising segments so far.
// There's no vector instruction for integer division, so the kilowatts for each unit of price are
// worked out ahead, as `whole + fraction / 2^32`.
type Slopes {
  from: [Mark; lanes] = [max_price + 1; lanes],
  span: [u32; lanes] = [1; lanes],
  end: Row = [0; lanes],
  whole: Row = [0; lanes],
  fraction: Row = [0; lanes],
}

// Where a block's segments are.
type Block { first_step: Size, step_count: Size = 0, first_slope: Size, slope_count: Size = 0 }

// The range of prices in each block of a shelf, which is 16 blocks. A block with no segments is
// below every price.
pub data Ranges {
  cheapest: [Mark; lanes] = [max_price + 1; lanes],
  dearest: [Mark; lanes] = [-max_price - 1; lanes],
}

// The middle of a block's range.
pub data Middle { price: Price, block: Size }

pub type Curves {
  count: Size = 0,
  blocks: List<Block> = [],
  steps: List<Steps> = [],
  slopes: List<Slopes> = [],
  pub readonly ranges: List<Ranges> = [],

  // The blocks that have segments, in order of price.
  pub readonly by_price: List<Middle> = [],
  pub readonly cheapest: Price = max_price,
  pub readonly dearest: Price = -max_price,

  // The curve that each lane was given.
  pub readonly given: ProofOnly<List<List<Segment>>> = proof_only([]),
}
  claim @by_price.is_sorted_by(middle => middle.price)
  claim every middle in @by_price { middle.block < @blocks.size }
  claim @given.size == @count and @count <= @blocks.size * lanes <= @count + lanes
  claim @ranges.size == @blocks.size.ceil_div(lanes)
  claim every curve in @given { costs.is_in_order(curve) }
  claim are_laid_out(@blocks, @steps.size, @slopes.size)
  claim hold_curves(@blocks, @steps, @slopes, @given)
  claim cover_curves(@ranges, @blocks.size, @given)

pub fn Curves.block_count(self) -> Size { @blocks.size }

// A lane past the last curve has an empty one.
pub spec fn Curves.curve(self, lane: Int) -> [Segment] { curve_in(@given, lane) }

// Whether `cheapest` and `dearest` cover every curve.
pub spec fn Curves.is_finished(self) -> Bool {
  every curve in @given { lies_between(curve, @cheapest, @dearest) }
}

pub proof fn Curves.range_has(self, lane: Int) {
  require lane >= 0
  claim lies_between(
    @curve(lane),
    cheapest_of(@ranges, lane / lanes),
    dearest_of(@ranges, lane / lanes),
  )
}

pub fn Curves.dearest_in(self, block: Size) -> Mark {
  require block < @block_count()
  claim result == dearest_of(@ranges, block)
  claim never panics

  @ranges[block / lanes].dearest[block % lanes]
}

pub fn Curves.new() -> Curves {
  claim result.given.size == 0 and result.block_count() == 0

  Curves {}
}

// Curves that are sorted by this fill their blocks with little padding. Neighbors are also close in
// price, so most blocks are wholly above or below a trial price. No answer depends on the order.
pub inline fn packing_key(curve: [Segment]) -> u64 {
  claim result < 1 << key_bits

  first = curve.first() else return 0
  length = if curve.size < 32 { curve.size } else { 32 + curve.size.bit_width() }
  shape = 4 * length + 2 * Int(first.is_flat()) + Int(curve[curve.size - 1].is_flat())
  u64((shape << 31) + (first.from + max_price))
}

pub const key_bits = 40

// Gives the next lane to a curve that never falls, and returns the highest maximum that it allows.
pub inline fn Curves.add(edit self, curve: [Segment]) -> Kw {
  proved require never_falls(curve)
  claim @given == old @given + [curve] and result == reach_of(curve)
  claim @block_count() == @given.size.ceil_div(lanes)
  claim never panics

  (at, lane) = (@count / lanes, @count % lanes)
  if at == @blocks.size { @add_block() }

  spec before = self
  (reach, dearest) = @blocks[at].add(edit @steps, edit @slopes, lane, curve)
  if curve.first() is some(first) {
    edit ranges = @ranges[at / lanes]
    ranges.cheapest[at % lanes] = min(ranges.cheapest[at % lanes], i32(first.from))
    ranges.dearest[at % lanes] = max(ranges.dearest[at % lanes], dearest)
  }

  @count += 1
  @given = proof_only(@given + [curve])
  proof lane_is_added(
    before.blocks,
    before.steps,
    before.slopes,
    before.given,
    @blocks[at],
    @steps,
    @slopes,
    curve,
  )
  prove every other, kept in @given {
    lies_between(kept, cheapest_of(@ranges, other / lanes), dearest_of(@ranges, other / lanes))
  } by {
    spec (cheapest, highest) =
      (cheapest_of(@ranges, other / lanes), dearest_of(@ranges, other / lanes))
    if other < before.count {
      wider_range(
        kept,
        cheapest_of(before.ranges, other / lanes),
        dearest_of(before.ranges, other / lanes),
        cheapest,
        highest,
      )
    } else {
      if curve.size > 0 {
        wider_range(curve, curve[0].from, dearest, cheapest, highest)
      }
    }
  }

  reach
}

fn Curves.add_block(edit self) {
  proved require @count == @blocks.size * lanes
  claim @given == old @given and @blocks.size == old @blocks.size + 1
  claim never panics

  if @blocks.size % lanes == 0 { @ranges.push(Ranges {}) }
  @blocks.push(Block { first_step: @steps.size, first_slope: @slopes.size })
}

// Puts a curve in an empty lane of the last block. Returns the highest maximum that it allows, and
// the price that buys all of that.
inline fn Block.add(
  edit self,
  edit steps: List<Steps>,
  edit slopes: List<Slopes>,
  lane: Size,
  curve: [Segment],
) -> (Kw, Mark) {
  proved require lane < lanes and costs.is_in_order(curve)
  proved require @step_end() == steps.size and @slope_end() == slopes.size
  proved require @holds(steps, slopes, lane, [])
  claim @first_step == old @first_step and @first_slope == old @first_slope
  claim @step_end() == steps.size and @slope_end() == slopes.size
  claim @holds(steps, slopes, lane, curve)
  claim keeps_other_steps(old steps, steps, @first_step, lane)
  claim keeps_other_slopes(old slopes, slopes, @first_slope, lane)
  claim result.0 == reach_of(curve)
  claim if curve.size > 0 {
    lies_between(curve, curve[0].from, result.1) and result.1 <= max_price
  }

  claim never panics

  var step = @first_step, slope = @first_slope, flat_kw = 0, rising_kw = 0
  var dearest: Mark = -max_price - 1
  spec var kept = 0
  for at, segment in curve {
    spec pieces = pieces_of(curve[..at])

    invariant kept == at and if at > 0 { dearest == curve[at - 1].to }
    invariant flat_kw == length_of(pieces.flats) and rising_kw == length_of(pieces.slopes)
    invariant flat_kw + rising_kw == length_of(curve[..at])
    invariant step == @first_step + pieces.flats.size and slope == @first_slope + pieces.slopes.size
    invariant holds_flats(steps[@first_step..], lane, pieces.flats)
    invariant holds_slopes(slopes[@first_slope..], lane, pieces.slopes)

    // No generator gets this far along its curve. So the ends add up to less than two terawatts.
    if flat_kw + rising_kw >= terawatt {
      proof rest_is_dropped(curve, at)
      break
    }

    spec kept += 1
    dearest = i32(segment.to)
    if segment.is_flat() {
      flat_kw += segment.kw
      add_step(edit steps, step, lane, segment, flat_kw, proof_only(pieces.flats))
      step += 1
    } else {
      rising_kw += segment.kw
      add_slope(edit slopes, slope, lane, segment, rising_kw, proof_only(pieces.slopes))
      slope += 1
    }
  }

  proof if curve.size > 0 { range_of_first(curve, kept) }
  (@step_count, @slope_count) = (steps.size - @first_step, slopes.size - @first_slope)
  (min(flat_kw + rising_kw, terawatt), dearest)
}

// Call this after the last curve is added.
pub fn Curves.finish(edit self) {
  claim @given == old @given and @block_count() == (old self).block_count()
  claim @is_finished()
  claim never panics

  @steps.shrink_to_fit()
  @slopes.shrink_to_fit()
  @by_price.reserve_exact(@blocks.size)
  for block in 0..@blocks.size {
    invariant every done in 0..block {
      cheapest_of(@ranges, done) > dearest_of(@ranges, done)
        or (@cheapest <= cheapest_of(@ranges, done) and dearest_of(@ranges, done) <= @dearest)
    }

    ranges = @ranges[block / lanes]
    (cheapest, dearest) = (Int(ranges.cheapest[block % lanes]), Int(ranges.dearest[block % lanes]))
    if cheapest > dearest { continue }
    @by_price.push(Middle { price: (cheapest + dearest) / 2, block })
    (@cheapest, @dearest) = (min(@cheapest, cheapest), max(@dearest, dearest))
  }

  @by_price.sort_by_int(middle => middle.price)
  prove every lane, curve in @given { lies_between(curve, @cheapest, @dearest) } by {
    wider_range(
      curve,
      cheapest_of(@ranges, lane / lanes),
      dearest_of(@ranges, lane / lanes),
      @cheapest,
      @dearest,
    )
  }
}

// Puts a flat segment in the row at `at`, after the lane's `earlier` ones.
inline fn add_step(
  edit steps: List<Steps>,
  at: Size,
  lane: Size,
  segment: Segment,
  end: Int,
  earlier: ProofOnly<List<Segment>>,
) {
  spec first = at - earlier.size
  proved require lane < lanes and 0 <= first and at <= steps.size
  proved require end == length_of(earlier) + segment.kw and end < 2 * terawatt
  proved require holds_flats(steps[first..], lane, earlier)
  claim at < steps.size and holds_flats(steps[first..], lane, earlier + [segment])
  claim keeps_other_steps(old steps, steps, first, lane)
  claim never panics

  if at == steps.size { steps.push(Steps {}) }
  edit row = steps[at]
  row.price[lane] = i32(segment.from)
  row.end[lane] = u32(end)
}

// The same for a rising segment.
inline fn add_slope(
  edit slopes: List<Slopes>,
  at: Size,
  lane: Size,
  segment: Segment,
  end: Int,
  earlier: ProofOnly<List<Segment>>,
) {
  spec first = at - earlier.size
  proved require lane < lanes and 0 <= first and at <= slopes.size and segment.from < segment.to
  proved require end == length_of(earlier) + segment.kw and end < 2 * terawatt
  proved require holds_slopes(slopes[first..], lane, earlier)
  claim at < slopes.size and holds_slopes(slopes[first..], lane, earlier + [segment])
  claim keeps_other_slopes(old slopes, slopes, first, lane)
  claim never panics

  if at == slopes.size { slopes.push(Slopes {}) }
  slopes[at].put(lane, segment, end)
}

inline fn Slopes.put(edit self, lane: Size, segment: Segment, end: Int) {
  proved require lane < lanes and segment.from < segment.to and 0 <= end < 2 * terawatt
  claim @from[lane] == segment.from and @span[lane] == segment.to - segment.from
  claim @end[lane] == end and is_rate(segment.kw, @span[lane], @whole[lane], @fraction[lane])
  claim every k in 0..lanes { k == lane or @is_like(old self, k) }
  claim never panics

  span = segment.to - segment.from
  rate = (segment.kw << 32) / span
  proof rate_is_right(segment.kw, span)
  @from[lane] = i32(segment.from)
  @span[lane] = u32(span)
  @end[lane] = u32(end)
  @whole[lane] = u32(rate >> 32)
  @fraction[lane] = u32(rate & 0xffff_ffff)
}

// For each lane of a block, the kilowatts on its curve that cost less than `price`, and those that
// cost no more than it. This only becomes vector code when it's inlined in a `simd fn`.
pub inline fn Curves.responses(self, at: Size, price: Price) -> (Row, Row) {
  require at < @block_count()
  claim every k in 0..lanes {
    min(result.0[k], terawatt) == response(@curve(at * lanes + k), price - 1)
      and min(result.1[k], terawatt) == response(@curve(at * lanes + k), price)
  }

  claim never panics

  block = @blocks[at]
  steps = @steps[block.first_step..][..block.step_count]
  slopes = @slopes[block.first_slope..][..block.slope_count]
  spec pieces = range_list(0, lanes).map(k => pieces_of(@curve(at * lanes + k)))
  prove steps == @steps[block.first_step..block.step_end()]
  prove slopes == @slopes[block.first_slope..block.slope_end()]
  prove every k in 0..lanes {
    spec curve = @curve(at * lanes + k)
    pieces[k].are_valid()
      and min(pieces[k].bought(price - 1), terawatt) == response(curve, price - 1)
      and min(pieces[k].bought(price), terawatt) == response(curve, price)
  } by {
    spec curve = @curve(at * lanes + k)
    pieces_are_valid(curve)
    pieces_respond_alike(curve, price - 1)
    pieces_respond_alike(curve, price)
  }

  if steps.size + slopes.size > max_scanned {
    return (
      search_curves(steps, slopes, price - 1, proof_only(pieces)),
      search_curves(steps, slopes, price, proof_only(pieces)),
    )
  }

  var (below, up_to) = scan_steps(steps, i32(price), proof_only(pieces))
  if slopes.is_empty() {
    prove every k in 0..lanes { pieces[k].slopes.size == 0 } by {
      unfold holds_slopes(slopes, k, pieces[k].slopes)
    }

    return (below, up_to)
  }

  (last, start) = scan_slopes(slopes, i32(price), proof_only(pieces))
  (rising_below, rising_up_to) = last.responses(start, i32(price), proof_only(pieces))

  // Nothing wraps here, since a lane's segments add up to less than two terawatts.
  prove every k in 0..lanes {
    below[k] + rising_below[k] < 2 * terawatt and up_to[k] + rising_up_to[k] < 2 * terawatt
  }

  for k in 0..lanes {
    (below[k], up_to[k]) = (below[k] +% rising_below[k], up_to[k] +% rising_up_to[k])
  }

  (below, up_to)
}

// What each lane's flat segments give below a price, and up to it.
inline fn scan_steps(rows: [Steps], price: Mark, pieces: ProofOnly<List<Pieces>>) -> (Row, Row) {
  proved require pieces.size == lanes and price <= max_price
  proved require every k in 0..lanes {
    pieces[k].are_valid() and holds_flats(rows, k, pieces[k].flats)
  }

  claim every k in 0..lanes {
    result.0[k] == bought(pieces[k].flats, price - 1)
      and result.1[k] == bought(pieces[k].flats, price)
  }

  claim never panics

  var below: Row = [0; lanes], up_to: Row = [0; lanes]
  for at, steps in rows {
    invariant every k in 0..lanes {
      below[k] == bought_of_first(pieces[k].flats, at, price - 1)
        and up_to[k] == bought_of_first(pieces[k].flats, at, price)
    }

    prove every k in 0..lanes {
      bought_of_first(pieces[k].flats, at + 1, price - 1)
          == (if steps.price[k] < price { steps.end[k] } else { below[k] })
        and bought_of_first(pieces[k].flats, at + 1, price)
          == (if steps.price[k] <= price { steps.end[k] } else { up_to[k] })
    } by {
      next_step(rows, k, pieces[k], at, price - 1)
    }

    for k in 0..lanes {
      below[k] = if steps.price[k] < price { steps.end[k] } else { below[k] }
      up_to[k] = if steps.price[k] <= price { steps.end[k] } else { up_to[k] }
    }
  }

  (below, up_to)
}

// A curve never falls, so only the last slope that the price has reached can be partly used. This
// returns that slope for each lane, and where it starts.
inline fn scan_slopes(
  rows: [Slopes],
  price: Mark,
  pieces: ProofOnly<List<Pieces>>,
) -> (Slopes, Row) {
  proved require pieces.size == lanes and -max_price <= price <= max_price
  proved require every k in 0..lanes {
    pieces[k].are_valid() and holds_slopes(rows, k, pieces[k].slopes)
  }

  claim every k in 0..lanes { result.0.decides(k, result.1[k], pieces[k].slopes, price) }

  claim never panics

  var last = Slopes { from: [price - 1; lanes] }, start: Row = [0; lanes]
  for at, slopes in rows {
    invariant every k in 0..lanes {
      last.is_last_reached(k, start[k], pieces[k].slopes, at, price)
    }

    spec (was, was_start) = (last, start)
    for k in 0..lanes {
      invariant every j in 0..k {
        if slopes.from[j] < price {
          last.is_like(slopes, j) and start[j] == was.end[j]
        } else {
          last.is_like(was, j) and start[j] == was_start[j]
        }
      }

      is_reached = slopes.from[k] < price
      start[k] = if is_reached { last.end[k] } else { start[k] }
      last.from[k] = if is_reached { slopes.from[k] } else { last.from[k] }
      last.span[k] = if is_reached { slopes.span[k] } else { last.span[k] }
      last.end[k] = if is_reached { slopes.end[k] } else { last.end[k] }
      last.whole[k] = if is_reached { slopes.whole[k] } else { last.whole[k] }
      last.fraction[k] = if is_reached { slopes.fraction[k] } else { last.fraction[k] }
    }

    prove every k in 0..lanes {
      last.is_last_reached(k, start[k], pieces[k].slopes, at + 1, price)
    } by {
      next_slope(rows, k, pieces[k], at, price, was, was_start[k], last, start[k])
    }
  }

  (last, start)
}

// What each lane's rising segments give below a price and up to it, if these are the last that it
// has reached.
inline fn Slopes.responses(
  self,
  start: Row,
  price: Mark,
  pieces: ProofOnly<List<Pieces>>,
) -> (Row, Row) {
  proved require pieces.size == lanes
  proved require every k in 0..lanes { @decides(k, start[k], pieces[k].slopes, price) }
  claim every k in 0..lanes {
    result.0[k] == bought(pieces[k].slopes, price - 1)
      and result.1[k] == bought(pieces[k].slopes, price)
  }

  claim never panics

  var below: Row = [0; lanes], up_to: Row = [0; lanes]
  for k in 0..lanes {
    invariant every j in 0..k {
      below[j] == bought(pieces[j].slopes, price - 1)
        and up_to[j] == bought(pieces[j].slopes, price)
    }

    (kw, span, whole, fraction) = (@end[k] -% start[k], @span[k], @whole[k], @fraction[k])
    rise = u32.wrap(price - @from[k])
    (less, all) = (
      part(kw, min(rise -% 1, span), span, whole, fraction),
      part(kw, min(rise, span), span, whole, fraction),
    )
    (below[k], up_to[k]) = (start[k] +% less, start[k] +% all)
  }

  (below, up_to)
}

// The price of a flat segment in one of these blocks, from `lowest` to `highest`, that's nearest to
// `price`. If there's none, this is `price` itself.
pub simd fn Curves.nearest_step(
  self,
  blocks: [Size],
  price: Price,
  lowest: Price,
  highest: Price,
) -> Price {
  proved require lowest <= price <= highest and every at in blocks { at < @block_count() }
  claim lowest <= result <= highest
  claim never panics

  (guess, low, high) = (i32(price), i32(lowest), i32(highest))
  var under = [low - 1; lanes], over = [high + 1; lanes]
  for at in blocks {
    block = @blocks[at]
    prove block.holds(@steps, @slopes, 0, @curve(at * lanes))
    for steps in @steps[block.first_step..][..min(block.step_count, max_scanned)] {
      for k in 0..lanes {
        under[k] = if steps.price[k] <= guess { max(under[k], steps.price[k]) } else { under[k] }
        over[k] = if steps.price[k] > guess { min(over[k], steps.price[k]) } else { over[k] }
      }
    }
  }

  var below = low - 1, above = high + 1
  for k in 0..lanes { below = max(below, under[k]) }
  for k in 0..lanes { above = min(above, over[k]) }
  if below >= low and (above > high or guess - below <= above - guess) { return Int(below) }
  if above <= high { Int(above) } else { price }
}

// A block with more rows than this is searched a lane at a time, which is then faster.
const max_scanned = 256

// For each lane, the kilowatts that cost no more than `price`.
inline fn search_curves(
  steps: [Steps],
  slopes: [Slopes],
  price: Int,
  pieces: ProofOnly<List<Pieces>>,
) -> Row {
  proved require pieces.size == lanes and -max_price - 1 <= price <= max_price
  proved require every k in 0..lanes {
    pieces[k].are_valid()
      and holds_flats(steps, k, pieces[k].flats)
      and holds_slopes(slopes, k, pieces[k].slopes)
  }

  claim every k in 0..lanes { result[k] == pieces[k].bought(price) }
  claim never panics

  var total: Row = [0; lanes]
  for k in 0..lanes {
    invariant every j in 0..lanes {
      total[j] == if j < k { pieces[j].bought(price) } else { 0 }
    }

    steps_reached = steps.partition_point(row => Int(row.price[k]) <= price)
    proof steps_are_split(steps, k, pieces[k], steps_reached, price)
    if steps_reached > 0 { total[k] = steps[steps_reached - 1].end[k] }

    reached = slopes.partition_point(row => Int(row.from[k]) < price)
    proof slopes_are_split(slopes, k, pieces[k], reached, price)
    if reached == 0 { continue }
    last = slopes[reached - 1]
    start = if reached > 1 { slopes[reached - 2].end[k] } else { 0 }
    rise = min(u32(price - Int(last.from[k])), last.span[k])
    total[k] += start
      + part(last.end[k] - start, rise, last.span[k], last.whole[k], last.fraction[k])
  }

  total
}

// Whether `whole + fraction / 2^32` is `kw / span`, rounded down.
spec fn is_rate(kw: Int, span: Int, whole: Int, fraction: Int) -> Bool {
  opaque
  0 < span < 1 << 31 and whole == kw / span and fraction == (kw % span) * (1 << 32) / span
}

// Returns exactly `kw * rise / span`, rounded down. What the estimate leaves over is under two
// spans, so its low 32 bits are enough to tell whether the estimate is one too low.
inline fn part(kw: u32, rise: u32, span: u32, whole: u32, fraction: u32) -> u32 {
  spec is_valid = is_rate(kw, span, whole, fraction) and rise <= span
  claim if is_valid { result == kw * rise / span and result <= kw }

  estimate = whole *% rise +% u32((u64(fraction) * u64(rise)) >> 32)
  left_over = kw *% rise -% estimate *% span
  spec exact = whole * rise + fraction * rise / (1 << 32)
  prove if is_valid {
    0 <= kw * rise - exact * span < 2 * span and 0 <= exact <= kw
  } by {
    estimate_is_close(kw, rise, span, whole, fraction)
  }

  prove if is_valid { estimate == exact }
  prove if is_valid { left_over == kw * rise - estimate * span }
  estimate +% if left_over >= span { 1 } else { 0 }
}
