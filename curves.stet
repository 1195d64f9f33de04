// Cost curves laid out for vector instructions, and the loop that finds their responses to a price.
//
// Each participant has a lane of its own, and `lanes` of them make a block. A curve's response is
// the sum of its segments' responses, so a block keeps its flat segments apart from its rising
// ones, which take more work. A lane that runs out of segments is padded with empty ones.

import ./participants { Price, Segment }

pub const lanes = 16

// Kilowatts, one number for each participant of a block.
pub type Row = [u32; lanes]

// One flat segment for each lane.
type Steps { price: [i32; lanes] = [0; lanes], kw: Row = [0; lanes] }

// One rising segment for each lane. There's no vector instruction for integer division, so the
// kilowatts for each unit of price are worked out ahead, as `whole + fraction / 2^32`.
type Slopes {
  from: [i32; lanes] = [0; lanes],
  span: [i32; lanes] = [1; lanes],
  kw: Row = [0; lanes],
  whole: Row = [0; lanes],
  fraction: Row = [0; lanes],
}

pub type Block { steps: List<Steps> = [], slopes: List<Slopes> = [] }

// Curves that are sorted by this fill their blocks with little padding. Neighbors are also close in
// price, so whole blocks settle early in a search.
pub fn packing_key(curve: [Segment]) -> (Int, Int, Int) {
  steps = curve.count(segment => segment.is_flat())
  (curve.size - steps, steps, curve.first()?.from else 0)
}

// Gives the nth curve the nth lane. Each curve's kilowatts have to add up to less than 2^32.
pub fn pack(curves: [List<Segment>]) -> List<Block> {
  var blocks = List.filled(curves.size.ceil_div(lanes), Block {})
  for at, curve in curves { blocks[at / lanes].put(at % lanes, curve) }
  blocks
}

fn Block.put(edit self, lane: Size, curve: [Segment]) {
  require lane < lanes

  for at, segment in curve.filter(segment => segment.is_flat()) {
    @steps.grow_to(at + 1, Steps {})
    @steps[at].price[lane] = i32(segment.from)
    @steps[at].kw[lane] = u32(segment.kw)
  }

  for at, segment in curve.filter(segment => not segment.is_flat()) {
    span = segment.to - segment.from
    @slopes.grow_to(at + 1, Slopes {})
    edit slopes = @slopes[at]
    slopes.from[lane] = i32(segment.from)
    slopes.span[lane] = i32(span)
    slopes.kw[lane] = u32(segment.kw)
    slopes.whole[lane] = u32(segment.kw / span)
    slopes.fraction[lane] = u32(((segment.kw % span) << 32) / span)
  }
}

// For each lane, the kilowatts on its curve that cost no more than `price`. This only becomes
// vector code when it's inlined in a `simd fn`. Nothing wraps here, but a guard would slow it.
pub inline fn Block.response(self, price: Price) -> Row {
  trial = i32(price)
  var total: Row = [0; lanes]
  for steps in @steps {
    for k in 0..lanes {
      total[k] = total[k] +% if steps.price[k] <= trial { steps.kw[k] } else { 0 }
    }
  }

  for slopes in @slopes {
    for k in 0..lanes {
      rise = u32.wrap(min(max(trial -% slopes.from[k], 0), slopes.span[k]))
      span = u32.wrap(slopes.span[k])
      total[k] = total[k] +% part(slopes.kw[k], rise, span, slopes.whole[k], slopes.fraction[k])
    }
  }

  total
}

// Whether `whole + fraction / 2^32` is `kw / span`, rounded down.
spec fn is_rate(kw: Int, span: Int, whole: Int, fraction: Int) -> Bool {
  0 < span < 1 << 31 and whole == kw / span and fraction == (kw % span) * (1 << 32) / span
}

// Returns exactly `kw * rise / span`, rounded down. What the estimate leaves over is under two
// spans, so its low 32 bits are enough to tell whether the estimate is one too low.
inline fn part(kw: u32, rise: u32, span: u32, whole: u32, fraction: u32) -> u32 {
  spec is_valid = is_rate(kw, span, whole, fraction) and rise <= span
  claim if is_valid { result == kw * rise / span }

  estimate = whole *% rise +% u32((u64(fraction) * u64(rise)) >> 32)
  left_over = kw *% rise -% estimate *% span
  spec exact = whole * rise + fraction * rise / (1 << 32)
  prove if is_valid {
    0 <= kw * rise - exact * span < 2 * span and 0 <= exact <= kw
  } by {
    estimate_is_close(kw, rise, span, whole, fraction)
  }

  prove if is_valid { estimate == exact }
  prove if is_valid { left_over == kw * rise - estimate * span }
  estimate +% if left_over >= span { 1 } else { 0 }
}

proof fn estimate_is_close(kw: u32, rise: u32, span: u32, whole: u32, fraction: u32) {
  require is_rate(kw, span, whole, fraction), rise <= span

  spec estimate = whole * rise + fraction * rise / (1 << 32)
  claim 0 <= kw * rise - estimate * span < 2 * span
  claim 0 <= estimate <= kw

  // Rounding `fraction` down loses less than a kilowatt over the whole rise. The shift loses under
  // one more.
  spec rest = kw % span
  prove 0 <= (rest * (1 << 32) - fraction * span) * rise <= span * span
}
