// Cost curves laid out for vector instructions, and the loop that finds their responses to a price.
//
// Each participant has a lane of its own, and `lanes` of them make a block. A curve's response is
// the sum of its segments' responses, so a block keeps its flat segments apart from its rising
// ones, which take more work. A lane that runs out of segments is padded with ones that no price
// reaches.

import ./participants { Kw, Price, Segment, max_price, terawatt }

pub const lanes = 16

// Kilowatts, one number for each participant of a block.
pub type Row = [u32; lanes]

// A price, or the nearest number that's outside their range.
pub type Mark = i32 where -max_price - 1 <= it <= max_price + 1

// One flat segment for each lane. It ends at the total of the lane's flat segments so far.
type Steps { price: [Mark; lanes] = [max_price + 1; lanes], end: Row = [0; lanes] }

// One rising segment for each lane. It ends at the total of the lane's rising segments so far.
// There's no vector instruction for integer division, so the kilowatts for each unit of price are
// worked out ahead, as `whole + fraction / 2^32`.
type Slopes {
  from: [Mark; lanes] = [max_price + 1; lanes],
  span: [u32; lanes] = [1; lanes],
  end: Row = [0; lanes],
  whole: Row = [0; lanes],
  fraction: Row = [0; lanes],
}

// Where a block's segments are.
type Block { first_step: Size, step_count: Size = 0, first_slope: Size, slope_count: Size = 0 }

// The range of prices in each block of a shelf, which is 16 blocks. A block with no segments is
// below every price.
pub data Ranges {
  cheapest: [Mark; lanes] = [max_price + 1; lanes],
  dearest: [Mark; lanes] = [-max_price - 1; lanes],
}

// The middle of a block's range.
pub data Middle { price: Price, block: Size }

pub type Curves {
  count: Size = 0,
  blocks: List<Block> = [],
  steps: List<Steps> = [],
  slopes: List<Slopes> = [],
  pub readonly ranges: List<Ranges> = [],

  // The blocks that have segments, in order of price.
  pub readonly by_price: List<Middle> = [],
  pub readonly cheapest: Price = max_price,
  pub readonly dearest: Price = -max_price,
}
  claim @by_price.is_sorted_by(middle => middle.price)

pub fn Curves.block_count(self) -> Size { @blocks.size }

pub fn Curves.dearest_in(self, block: Size) -> Mark {
  @ranges[block / lanes].dearest[block % lanes]
}

pub fn Curves.new() -> Curves { Curves {} }

// Curves that are sorted by this fill their blocks with little padding. Neighbors are also close in
// price, so most blocks are wholly above or below a trial price. No answer depends on the order.
pub inline fn packing_key(curve: [Segment]) -> u64 {
  claim result < 1 << key_bits

  first = curve.first() else return 0
  length = if curve.size < 32 { curve.size } else { 32 + curve.size.bit_width() }
  shape = 4 * length + 2 * Int(first.is_flat()) + Int(curve[curve.size - 1].is_flat())
  u64((shape << 31) + (first.from + max_price))
}

pub const key_bits = 40

// Gives the next lane to a curve that never falls, and returns the highest maximum that it allows.
pub inline fn Curves.add(edit self, curve: [Segment]) -> Kw {
  (at, lane) = (@count / lanes, @count % lanes)
  if lane == 0 { @add_block() }
  @count += 1

  block = @blocks[at]
  var step = block.first_step, slope = block.first_slope, flat_kw = 0, rising_kw = 0
  var dearest: Mark = -max_price - 1
  for segment in curve {
    // No generator gets this far along its curve. So the ends add up to less than two terawatts.
    if flat_kw + rising_kw >= terawatt { break }

    dearest = i32(segment.to)
    if segment.is_flat() {
      flat_kw += segment.kw
      if step == @steps.size { @add_steps() }
      @steps[step].put(lane, segment, flat_kw)
      step += 1
    } else {
      rising_kw += segment.kw
      if slope == @slopes.size { @add_slopes() }
      @slopes[slope].put(lane, segment, rising_kw)
      slope += 1
    }
  }

  first = curve.first() else return 0
  edit ranges = @ranges[at / lanes]
  ranges.cheapest[at % lanes] = min(ranges.cheapest[at % lanes], i32(first.from))
  ranges.dearest[at % lanes] = max(ranges.dearest[at % lanes], dearest)
  min(flat_kw + rising_kw, terawatt)
}

fn Curves.add_block(edit self) {
  if @blocks.size % lanes == 0 { @ranges.push(Ranges {}) }
  @blocks.push(Block { first_step: @steps.size, first_slope: @slopes.size })
}

fn Curves.add_steps(edit self) {
  @steps.push(Steps {})
  @blocks[@blocks.size - 1].step_count += 1
}

fn Curves.add_slopes(edit self) {
  @slopes.push(Slopes {})
  @blocks[@blocks.size - 1].slope_count += 1
}

// Call this after the last curve is added.
pub fn Curves.finish(edit self) {
  @steps.shrink_to_fit()
  @slopes.shrink_to_fit()
  @by_price.reserve_exact(@blocks.size)
  for block in 0..@blocks.size {
    ranges = @ranges[block / lanes]
    (cheapest, dearest) = (Int(ranges.cheapest[block % lanes]), Int(ranges.dearest[block % lanes]))
    if cheapest > dearest { continue }
    @by_price.push(Middle { price: (cheapest + dearest) / 2, block })
    (@cheapest, @dearest) = (min(@cheapest, cheapest), max(@dearest, dearest))
  }

  @by_price.sort_by_int(middle => middle.price)
}

inline fn Steps.put(edit self, lane: Size, segment: Segment, end: Int) {
  @price[lane] = i32(segment.from)
  @end[lane] = u32(end)
}

inline fn Slopes.put(edit self, lane: Size, segment: Segment, end: Int) {
  span = segment.to - segment.from
  rate = (segment.kw << 32) / span
  @from[lane] = i32(segment.from)
  @span[lane] = u32(span)
  @end[lane] = u32(end)
  @whole[lane] = u32(rate >> 32)
  @fraction[lane] = u32(rate & 0xffff_ffff)
}

// For each lane of a block, the kilowatts on its curve that cost less than `price`, and those that
// cost no more than it. This only becomes vector code when it's inlined in a `simd fn`.
pub inline fn Curves.responses(self, at: Size, price: Price) -> (Row, Row) {
  block = @blocks[at]
  if block.step_count + block.slope_count > max_scanned {
    return (@search_curves(block, price - 1), @search_curves(block, price))
  }

  trial = i32(price)
  var below: Row = [0; lanes], up_to: Row = [0; lanes]
  for steps in @steps[block.first_step..][..block.step_count] {
    for k in 0..lanes {
      below[k] = if steps.price[k] < trial { steps.end[k] } else { below[k] }
      up_to[k] = if steps.price[k] <= trial { steps.end[k] } else { up_to[k] }
    }
  }

  if block.slope_count == 0 { return (below, up_to) }

  // A curve never falls, so only the last slope that the price has reached can be partly used.
  var last = Slopes { from: [trial - 1; lanes] }, start: Row = [0; lanes]
  for slopes in @slopes[block.first_slope..][..block.slope_count] {
    for k in 0..lanes {
      is_reached = slopes.from[k] < trial
      start[k] = if is_reached { last.end[k] } else { start[k] }
      last.from[k] = if is_reached { slopes.from[k] } else { last.from[k] }
      last.span[k] = if is_reached { slopes.span[k] } else { last.span[k] }
      last.end[k] = if is_reached { slopes.end[k] } else { last.end[k] }
      last.whole[k] = if is_reached { slopes.whole[k] } else { last.whole[k] }
      last.fraction[k] = if is_reached { slopes.fraction[k] } else { last.fraction[k] }
    }
  }

  // Nothing wraps here, since a lane's segments add up to less than two terawatts.
  for k in 0..lanes {
    (kw, span, whole, fraction) =
      (last.end[k] -% start[k], last.span[k], last.whole[k], last.fraction[k])
    rise = u32.wrap(trial - last.from[k])
    below[k] = below[k] +% start[k] +% part(kw, min(rise -% 1, span), span, whole, fraction)
    up_to[k] = up_to[k] +% start[k] +% part(kw, min(rise, span), span, whole, fraction)
  }

  (below, up_to)
}

// The price of a flat segment in one of these blocks, from `lowest` to `highest`, that's nearest to
// `price`. If there's none, this is `price` itself.
pub simd fn Curves.nearest_step(
  self,
  blocks: [Size],
  price: Price,
  lowest: Price,
  highest: Price,
) -> Price {
  claim if lowest <= price <= highest { lowest <= result <= highest }

  (guess, low, high) = (i32(price), i32(lowest), i32(highest))
  var under = [low - 1; lanes], over = [high + 1; lanes]
  for at in blocks {
    block = @blocks[at]
    for steps in @steps[block.first_step..][..min(block.step_count, max_scanned)] {
      for k in 0..lanes {
        under[k] = if steps.price[k] <= guess { max(under[k], steps.price[k]) } else { under[k] }
        over[k] = if steps.price[k] > guess { min(over[k], steps.price[k]) } else { over[k] }
      }
    }
  }

  var below = low - 1, above = high + 1
  for k in 0..lanes { below = max(below, under[k]) }
  for k in 0..lanes { above = min(above, over[k]) }
  if below >= low and (above > high or guess - below <= above - guess) { return Int(below) }
  if above <= high { Int(above) } else { price }
}

// A block with more rows than this is searched a lane at a time, which is then faster.
const max_scanned = 256

// For each lane, the kilowatts that cost no more than `price`.
inline fn Curves.search_curves(self, block: Block, price: Int) -> Row {
  steps = @steps[block.first_step..][..block.step_count]
  slopes = @slopes[block.first_slope..][..block.slope_count]
  var total: Row = [0; lanes]
  for k in 0..lanes {
    steps_reached = steps.partition_point(row => Int(row.price[k]) <= price)
    if steps_reached > 0 { total[k] = steps[steps_reached - 1].end[k] }

    reached = slopes.partition_point(row => Int(row.from[k]) < price)
    if reached == 0 { continue }
    last = slopes[reached - 1]
    start = if reached > 1 { slopes[reached - 2].end[k] } else { 0 }
    rise = min(u32(price - Int(last.from[k])), last.span[k])
    total[k] += start
      + part(last.end[k] - start, rise, last.span[k], last.whole[k], last.fraction[k])
  }

  total
}

// Whether `whole + fraction / 2^32` is `kw / span`, rounded down.
spec fn is_rate(kw: Int, span: Int, whole: Int, fraction: Int) -> Bool {
  0 < span < 1 << 31 and whole == kw / span and fraction == (kw % span) * (1 << 32) / span
}

// Returns exactly `kw * rise / span`, rounded down. What the estimate leaves over is under two
// spans, so its low 32 bits are enough to tell whether the estimate is one too low.
inline fn part(kw: u32, rise: u32, span: u32, whole: u32, fraction: u32) -> u32 {
  spec is_valid = is_rate(kw, span, whole, fraction) and rise <= span
  claim if is_valid { result == kw * rise / span }

  estimate = whole *% rise +% u32((u64(fraction) * u64(rise)) >> 32)
  left_over = kw *% rise -% estimate *% span
  spec exact = whole * rise + fraction * rise / (1 << 32)
  prove if is_valid {
    0 <= kw * rise - exact * span < 2 * span and 0 <= exact <= kw
  } by {
    estimate_is_close(kw, rise, span, whole, fraction)
  }

  prove if is_valid { estimate == exact }
  prove if is_valid { left_over == kw * rise - estimate * span }
  estimate +% if left_over >= span { 1 } else { 0 }
}

proof fn estimate_is_close(kw: u32, rise: u32, span: u32, whole: u32, fraction: u32) {
  require is_rate(kw, span, whole, fraction), rise <= span

  spec estimate = whole * rise + fraction * rise / (1 << 32)
  claim 0 <= kw * rise - estimate * span < 2 * span
  claim 0 <= estimate <= kw

  // Rounding `fraction` down loses less than a kilowatt over the whole rise. The shift loses under
  // one more.
  spec rest = kw % span
  prove 0 <= (rest * (1 << 32) - fraction * span) * rise <= span * span
}
