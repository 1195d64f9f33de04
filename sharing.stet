// The rule by which equally priced participants share.

import masks
import sorted
import ./curves { Row, lanes }
import ./windows { Level, Levels, Sum }

// Divides `amount` in proportion to the offers, rounding down. The kilowatts that this leaves go
// one each to those who lost the largest fractions. Among equal fractions they go by `is_before`,
// which is given two places, counted in lanes from the start of `offers`.
pub fn share(amount: Int, offers: [Levels], is_before: fn(Size, Size) -> Bool) -> List<Levels> {
  require 0 < amount <= total_of(offers)
  tested claim result.size == offers.size and result.sum(row => row.sum()) == amount
  tested claim every at, row in offers {
    every k in 0..lanes { result[at][k] <= row[k] }
  }

  ratio = Ratio(amount, total_of(offers))
  var rounded = round_down(ratio, offers)
  if rounded.left == 0 { return take rounded.shares }

  // The lost fractions add up to `left`, so more than that many offers lost one.
  var close = rounded.repay_clear_losses(ratio, offers)
  sorted.select_nth(edit close, rounded.left, (a, b) => {
    if a.remainder == b.remainder { is_before(a.place, b.place) } else { a.remainder > b.remainder }
  })

  for loss in close[..rounded.left] { rounded.shares[loss.place / lanes][loss.place % lanes] += 1 }
  take rounded.shares
}

simd fn total_of(offers: [Levels]) -> Int {
  var sum = Sum()
  for row in offers { sum.add(row) }
  sum.total()
}

// `amount / total`, which is nearly `fraction / 2^32`.
type Ratio { amount: u64, total: u64, fraction: u32 }

fn Ratio.new(amount: Int, total: Int) -> Ratio {
  require 0 < amount <= total

  fraction = min(i128(amount) * (1 << 32) / total, 0xffff_ffff)
  Ratio { amount: u64(amount), total: u64(total), fraction: u32(fraction) }
}

// Returns the quotient and remainder of `kw * amount / total`. What the estimate leaves over is
// under two totals, so its low 64 bits are enough to tell whether the estimate is one too low.
inline fn Ratio.scale(self, kw: Level) -> (u32, u64) {
  estimate = (u64(kw) * u64(@fraction)) >> 32
  left_over = u64(kw) *% @amount -% estimate *% @total
  is_low = left_over >= @total
  (u32(estimate + if is_low { 1 } else { 0 }), if is_low { left_over - @total } else { left_over })
}

// A remainder is cut to 31 bits by dropping this many, so that it fits in a lane.
fn Ratio.shift(self) -> Int { max(@total.bit_width() - 31, 0) }

// The shares, the top bits of their remainders, and the kilowatts that are still to be given out.
type Rounded { shares: List<Levels>, losses: List<Row>, left: Int }

simd fn round_down(ratio: Ratio, offers: [Levels]) -> Rounded {
  var shares = List<Levels>(), losses = List<Row>(), given = Sum()
  shares.reserve_exact(offers.size)
  losses.reserve_exact(offers.size)
  shift = ratio.shift()
  for row in offers {
    var kw: Levels = [0; lanes], loss: Row = [0; lanes]
    for k in 0..lanes {
      (quotient, remainder) = ratio.scale(row[k])
      (kw[k], loss[k]) = (quotient, u32.wrap(remainder >> shift))
    }

    given.add(kw)
    shares.push(kw)
    losses.push(loss)
  }

  Rounded { shares, losses, left: Int(ratio.amount) - given.total() }
}

// The offer at `place` lost `remainder / total` of a kilowatt by rounding down.
data Loss { remainder: u64, place: Size }

// Gives a kilowatt to each loss that's clearly among the largest, and returns those that are too
// close to call.
simd fn Rounded.repay_clear_losses(edit self, ratio: Ratio, offers: [Levels]) -> List<Loss> {
  // At most `left` losses reach `high`, and more than that reach `low`.
  var low: u32 = 0, high = u32((ratio.total >> ratio.shift()) + 1)
  var reach_low = offers.size * lanes, reach_high = 0
  while high - low > 1 and reach_low - reach_high > lanes / 2 {
    middle = low + (high - low) / 2
    var count = 0
    for row in @losses {
      count += masks.bitmask_x16(k => row[k] >= middle).count_ones()
    }

    if count > @left {
      (low, reach_low) = (middle, count)
    } else {
      (high, reach_high) = (middle, count)
    }
  }

  var close = List<Loss>()
  for at, row in @losses {
    var kw = @shares[at]
    for k in 0..lanes {
      kw[k] += if row[k] >= high { 1 } else { 0 }
    }

    @shares[at] = kw

    var undecided = u64(masks.bitmask_x16(k => (low <= row[k]) & (row[k] < high)))
    while undecided != 0 {
      k = masks.first_set_bit(undecided)
      (_, remainder) = ratio.scale(offers[at][k])
      if remainder > 0 { close.push(Loss { remainder, place: at * lanes + k }) }
      undecided = masks.clear_first_set_bit(undecided)
    }
  }

  @left -= reach_high
  close
}
