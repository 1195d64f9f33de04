// The rule by which equally priced participants share.

part proofs/sharing

import masks
import ../participants { max_total_kw, terawatt }
import ./curves { Row, lanes, max_blocks }
import ./losses as ranking { Loss }
import ./windows { Level, Levels, Sum, kw_in }

// How far the share at `place` is above its exact proportion, times the total of the offers.
spec fn excess(amount: Int, offers: [Levels], shares: [Levels], place: Int) -> Int {
  opaque

  kw_at(shares, place) * kw_in(offers) - kw_at(offers, place) * amount
}

spec fn kw_at(rows: [Levels], place: Int) -> Int {
  if 0 <= place < rows.size * lanes { rows[place / lanes][place % lanes] } else { 0 }
}

// Divides `amount` in proportion to the offers, rounding down. The kilowatts that this leaves go
// one each to those who lost the largest fractions. Among equal fractions they go to the first
// names. `name_at` is given the place of an offer, counted in lanes from the start of `offers`.
pub fn share(amount: Int, offers: [Levels], name_at: fn(Size) -> Str) -> List<Levels> {
  proved require offers.size <= max_blocks and 0 < amount <= kw_in(offers)
  claim result.size == offers.size and kw_in(result) == amount
  claim every at, row in offers {
    every k in 0..lanes { result[at][k] <= row[k] }
  }

  // Each share is within a kilowatt of its exact proportion.
  claim every at, row in offers {
    every k in 0..lanes {
      (result[at][k] * kw_in(offers) - row[k] * amount).abs() < kw_in(offers)
    }
  }

  // No share is rounded up while one with a larger fraction is rounded down.
  claim every up in 0..offers.size * lanes {
    every down in 0..offers.size * lanes {
      excess(amount, offers, result, up) - excess(amount, offers, result, down) <= kw_in(offers)
    }
  }

  ratio = Ratio(amount, total_of(offers))
  var rounded = round_down(ratio, offers)
  if rounded.left > 0 {
    // The lost fractions add up to `left`, so more than that many offers lost one.
    var close = rounded.repay_clear_losses(ratio, offers)
    spec unnamed = close
    for at in 0..close.size {
      invariant close.size == unnamed.size
      invariant every i, loss in close {
        loss.place == unnamed[i].place and loss.remainder == unnamed[i].remainder
      }

      close[at].name = name_at(close[at].place)
    }

    proof naming_keeps_waiting(ratio, offers, rounded.shares, unnamed, close)
    rounded.repay_close_losses(edit close, proof_only(ratio), proof_only(offers))
  }

  prove ratio.ranks(offers, rounded.shares)
  prove every up in 0..offers.size * lanes {
    every down in 0..offers.size * lanes {
      excess(amount, offers, rounded.shares, up) - excess(amount, offers, rounded.shares, down)
        <= ratio.total
    }
  } by {
    read_excess(ratio, offers, rounded.shares, up)
    read_excess(ratio, offers, rounded.shares, down)
  }

  prove every at, row in offers {
    every k in 0..lanes {
      (rounded.shares[at][k] * ratio.total - row[k] * amount).abs() < ratio.total
    }
  } by {
    is_within_one(ratio, row[k], rounded.shares[at][k])
  }

  take rounded.shares
}

simd fn total_of(offers: [Levels]) -> Int {
  proved require offers.size <= max_blocks
  claim result == kw_in(offers)
  claim never panics

  var sum = Sum()
  for at, row in offers {
    invariant sum.value() == kw_in(offers[..at])

    sum.add(row)
  }

  sum.total()
}

// `amount / total`, which is nearly `fraction / 2^32`.
type Ratio { amount: u64, total: u64, fraction: u32 }
  claim 0 < @amount <= @total <= max_total_kw
  claim 0 <= @amount * (1 << 32) - @fraction * @total <= @total

fn Ratio.new(amount: Int, total: Int) -> Ratio {
  proved require 0 < amount <= total <= max_total_kw
  claim result.amount == amount and result.total == total
  claim never panics

  fraction = min(i128(amount) * (1 << 32) / total, 0xffff_ffff)
  Ratio { amount: u64(amount), total: u64(total), fraction: u32(fraction) }
}

// Returns the quotient and remainder of `kw * amount / total`. What the estimate leaves over is
// under two totals, so its low 64 bits are enough to tell whether the estimate is one too low.
inline fn Ratio.scale(self, kw: Level) -> (u32, u64) {
  claim result.0 == @quotient(kw) and result.1 == @remainder(kw)
  claim never panics

  estimate = (u64(kw) * u64(@fraction)) >> 32
  left_over = u64(kw) *% @amount -% estimate *% @total
  proof estimate_is_close(self, kw)
  prove left_over == kw * @amount - estimate * @total
  is_low = left_over >= @total
  (u32(estimate + if is_low { 1 } else { 0 }), if is_low { left_over - @total } else { left_over })
}

// A remainder is cut to 31 bits by dropping this many, so that it fits in a lane.
fn Ratio.shift(self) -> Int {
  claim 0 <= result <= 33 and @total >> result < 1 << 31

  max(@total.bit_width() - 31, 0)
}

// The shares, the top bits of their remainders, and the kilowatts that are still to be given out.
type Rounded { shares: List<Levels>, losses: List<Row>, left: Int }

// Whether the first `count` rows have been rounded down.
spec fn Ratio.rounds_down(
  self,
  offers: [Levels],
  count: Int,
  shares: [Levels],
  losses: [Row],
) -> Bool {
  shares.size == count and losses.size == count and count <= offers.size and every at in 0..count {
    every k in 0..lanes {
      shares[at][k] == @quotient(offers[at][k]) and losses[at][k] == @loss(offers[at][k])
    }
  }
}

simd fn round_down(ratio: Ratio, offers: [Levels]) -> Rounded {
  proved require offers.size <= max_blocks and ratio.total == kw_in(offers)
  claim ratio.rounds_down(offers, offers.size, result.shares, result.losses)
  claim kw_in(result.shares) + result.left == ratio.amount
  claim result.left == 0 or 0 < result.left < ratio.count_reaching(offers, 0)
  claim never panics

  var shares = List<Levels>(), losses = List<Row>(), given = Sum()
  shares.reserve_exact(offers.size)
  losses.reserve_exact(offers.size)
  shift = ratio.shift()
  for at, row in offers {
    invariant ratio.rounds_down(offers, at, shares, losses)
    invariant given.value() == kw_in(shares)
    invariant kw_in(shares) == ratio.amount - ratio.left_by(offers[..at])

    var kw: Levels = [0; lanes], loss: Row = [0; lanes]
    for k in 0..lanes {
      invariant every j in 0..k {
        kw[j] == ratio.quotient(row[j]) and loss[j] == ratio.loss(row[j])
      }

      (quotient, remainder) = ratio.scale(row[k])
      proof loss_fits(ratio, row[k])
      prove remainder >> shift == ratio.loss(row[k]) by { unfold ratio.loss(row[k]) }
      (kw[k], loss[k]) = (quotient, u32.wrap(remainder >> shift))
    }

    given.add(kw)
    shares.push(kw)
    losses.push(loss)
  }

  proof enough_lost(ratio, offers)
  Rounded { shares, losses, left: Int(ratio.amount) - given.total() }
}

// Gives a kilowatt to each loss that's clearly among the largest, and returns those that are too
// close to call.
simd fn Rounded.repay_clear_losses(edit self, ratio: Ratio, offers: [Levels]) -> List<Loss> {
  proved require ratio.rounds_down(offers, offers.size, @shares, @losses)
  proved require offers.size <= max_blocks and 0 < @left < ratio.count_reaching(offers, 0)
  claim ratio.rounds(offers, @shares) and kw_in(@shares) + @left == kw_in(old @shares) + old @left
  claim 0 <= @left < result.size and ratio.are_waiting(offers, @shares, result)
  claim never panics

  // At most `left` losses reach `high`, and more than that reach `low`.
  var low: u32 = 0, high = u32((ratio.total >> ratio.shift()) + 1)
  var reach_low = offers.size * lanes, reach_high = 0
  prove every row in offers { ratio.count_in_row(row, high) == 0 } by {
    prove every kw in row { ratio.loss(kw) < high }
  }

  while high - low > 1 and reach_low - reach_high > lanes / 2 {
    invariant reach_high == ratio.count_reaching(offers, high)
    invariant 0 <= reach_high <= @left < ratio.count_reaching(offers, low)

    middle = low + (high - low) / 2
    var count = 0
    for at, row in @losses {
      invariant count == ratio.count_reaching(offers[..at], middle) and 0 <= count <= at * lanes

      proof reaching_in_row(ratio, offers[at], row, middle)
      count += count_at_least(row, middle)
    }

    if count > @left {
      (low, reach_low) = (middle, count)
    } else {
      (high, reach_high) = (middle, count)
    }
  }

  var close = List<Loss>()
  for at, row in @losses {
    invariant every done, offered in offers {
      every k in 0..lanes {
        @shares[done][k]
          == ratio.quotient(offered[k]) + Int(done < at and ratio.reaches(offered[k], high))
      }
    }

    invariant kw_in(@shares) == kw_in(old @shares) + ratio.count_reaching(offers[..at], high)
    invariant close.size
      == ratio.count_reaching(offers[..at], low) - ratio.count_reaching(offers[..at], high)

    proof reaching_in_row(ratio, offers[at], row, high)
    var kw = @shares[at]
    for k in 0..lanes {
      invariant every j in 0..lanes { kw[j] == @shares[at][j] + Int(j < k and row[j] >= high) }
      invariant kw.sum() == @shares[at].sum() + row[..k].count(loss => loss >= high)

      kw[k] += if row[k] >= high { 1 } else { 0 }
    }

    @shares[at] = kw
    add_close(edit close, ratio, offers, at, row, low, high)
  }

  proof close_are_waiting(ratio, offers, @shares, close, low, high)
  @left -= reach_high
  close
}

// Gives the kilowatts that are still left to the first of the close losses.
fn Rounded.repay_close_losses(
  edit self,
  edit close: [Loss],
  ratio: ProofOnly<Ratio>,
  offers: ProofOnly<List<Levels>>,
) {
  proved require 0 <= @left <= close.size
  proved require ratio.rounds(offers, @shares) and ratio.are_waiting(offers, @shares, close)
  claim ratio.rounds(offers, @shares) and ratio.ranks(offers, @shares)
  claim kw_in(@shares) == kw_in(old @shares) + old @left
  claim never panics

  ranking.put_first(edit close, @left)
  proof ranking_keeps_waiting(ratio, offers, @shares, old close, close)
  proof unfold ratio.are_waiting(offers, @shares, close)
  for at, loss in close[..@left] {
    invariant ratio.rounds(offers, @shares) and kw_in(@shares) == kw_in(old @shares) + at
    invariant every i, each in close { ratio.is_up(offers, @shares, each.place) == (i < at) }

    @shares[loss.place / lanes][loss.place % lanes] += 1
  }

  proof repaid_are_ranked(ratio, offers, old @shares, @shares, close, @left)
}

inline fn count_at_least(row: Row, mark: u32) -> Int {
  claim result == row.count(loss => loss >= mark) and 0 <= result <= lanes
  claim never panics

  masks.bitmask_x16(k => row[k] >= mark).count_ones()
}

// Adds the losses in the row at `at` that reach `low` and not `high`.
inline fn add_close(
  edit close: List<Loss>,
  ratio: Ratio,
  offers: [Levels],
  at: Size,
  losses: Row,
  low: u32,
  high: u32,
) {
  proved require at < offers.size <= max_blocks and low < high
  proved require every k in 0..lanes { losses[k] == ratio.loss(offers[at][k]) }
  proved require ratio.are_close(offers, close, at * lanes, low, high)
  claim ratio.are_close(offers, close, at * lanes + lanes, low, high)
  claim close.size
    == old close.size + ratio.count_in_row(offers[at], low) - ratio.count_in_row(offers[at], high)
  claim never panics

  var undecided = u64(masks.bitmask_x16(k => (low <= losses[k]) & (losses[k] < high)))
  spec var from = 0
  while undecided != 0 {
    invariant every k in 0..64 {
      has_bit(undecided, k) == (from <= k < lanes and low <= losses[k] < high)
    }

    invariant ratio.are_close(offers, close, at * lanes + from, low, high)
    invariant close.size
      == old close.size
        + ratio.count_in_row(offers[at][..from], low)
        - ratio.count_in_row(offers[at][..from], high)

    k = masks.first_set_bit(undecided)
    proof none_are_close(ratio, offers[at], from, k, low, high)
    (_, remainder) = ratio.scale(offers[at][k])
    if remainder > 0 { close.push(Loss { remainder, place: at * lanes + k }) }
    undecided = masks.clear_first_set_bit(undecided)
    spec from = k + 1
  }

  proof none_are_close(ratio, offers[at], from, lanes, low, high)
}
