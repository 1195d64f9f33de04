// Chooses each trial price of a search. A poor choice costs time, but never changes an answer.

import ../participants { Price, max_price, max_total_kw }
import ./curves { Curves }
import ./windows { Band, Supply, Windows }

// The supply that costs less than a price, and the supply that costs no more than it. `offers`
// counts the lanes in which they differ.
pub data Trial { price: Price, below: Supply, up_to: Supply, offers: Size }

pub spec fn Trial.is_bounded(self) -> Bool { @below.is_bounded() and @up_to.is_bounded() }

// A trial as one search sees it: how far it is from the target, and what's offered at its price.
pub data Miss { price: Price, gap_kw: Int, offered_kw: Int, offers: Size }

// The gap is above zero if the price is too low, below zero if it's too high, and otherwise zero.
pub fn Trial.miss(self, band: Band, target: Int) -> Miss {
  proved require @is_bounded() and 0 < target <= max_total_kw
  proved require @below.in_band(band) <= @up_to.in_band(band)
  claim result.price == @price and is_gap(result.gap_kw)
  claim (result.gap_kw > 0) == (@up_to.in_band(band) < target)
  claim (result.gap_kw < 0) == (@below.in_band(band) >= target)
  claim never panics

  (below, up_to) = (band.of(@below), band.of(@up_to))
  gap_kw = max(target - up_to, 0) + min(target - 1 - below, 0)
  Miss { price: @price, gap_kw, offered_kw: up_to - below, offers: @offers }
}

// With this many lanes' offers at a price, the next price will bring much the same.
const enough_offers = 16

// Remembers the two trials that came nearest to a target.
pub type Estimator { band: Band, target: Int, nearest: Miss? = none, second: Miss? = none }
  claim is_gap(@target) and is_gap(@nearest?.gap_kw else 0) and is_gap(@second?.gap_kw else 0)

spec fn is_gap(kw: Int) -> Bool { -max_total_kw <= kw <= max_total_kw }

pub fn Estimator.new(band: Band, target: Int) -> Estimator {
  proved require is_gap(target)

  Estimator { band, target }
}

pub fn Estimator.add(edit self, miss: Miss) {
  proved require is_gap(miss.gap_kw)
  claim never panics

  if is_nearer(miss, @nearest) {
    (@nearest, @second) = (miss, @nearest)
  } else if is_nearer(miss, @second) {
    @second = miss
  }
}

fn is_nearer(miss: Miss, rival: Miss?) -> Bool {
  other = rival else return true
  miss.gap_kw.abs() <= other.gap_kw.abs()
}

pub fn Estimator.price(self, curves: Curves, windows: Windows) -> Int {
  proved require curves.block_count() == windows.block_count()
  claim never panics

  miss = @nearest else return price_by_blocks(curves, windows, @band, curves.cheapest - 1, @target)
  if miss.gap_kw == 0 { return miss.price }

  // Follow the line through the two trials. If it's level, go twice as far as they're apart.
  if @second is some(other) {
    (run, rise) = ((miss.price - other.price).abs(), (miss.gap_kw - other.gap_kw).abs())
    if rise == 0 { return miss.price + miss.gap_kw.sign() * 2 * run }
    return moved(miss.price, miss.gap_kw, F64(rise) / F64(run))
  }

  if miss.offers >= enough_offers and miss.offered_kw > 0 {
    return moved(miss.price, miss.gap_kw, F64(miss.offered_kw))
  }

  price_by_blocks(curves, windows, @band, miss.price, miss.gap_kw)
}

// The price that closes a gap, at so many kilowatts for each unit of price. It's never the same.
fn moved(price: Int, gap_kw: Int, rate: F64) -> Int {
  price + gap_kw.sign() * (F64(gap_kw.abs()) / rate).ceil().to_int_clamped(1, 2 * max_price)
}

// The price that would close a gap, if each block's supply all came in at the middle of its range.
fn price_by_blocks(curves: Curves, windows: Windows, band: Band, price: Int, gap_kw: Int) -> Int {
  proved require curves.block_count() == windows.block_count()
  proved require is_gap(gap_kw) and -max_price - 1 <= price <= max_price
  claim never panics

  (by_price, direction) = (curves.by_price, if gap_kw > 0 { 1 } else { -1 })
  var at =
    by_price.partition_point(middle => middle.price < price + Int(gap_kw > 0)) - Int(gap_kw < 0)
  var passed = price, left_kw = gap_kw.abs()
  while 0 <= at < by_price.size {
    invariant 0 <= left_kw <= max_total_kw and -max_price - 1 <= passed <= max_price
    decreases if gap_kw > 0 { by_price.size - at } else { at }

    middle = by_price[at]
    kw = band.of(windows.total_of(middle.block))
    if kw >= left_kw {
      if middle.price == passed { return passed }
      return moved(passed, direction * left_kw, F64(kw) / F64((middle.price - passed).abs()))
    }

    (passed, left_kw, at) = (middle.price, left_kw - kw, at + direction)
  }

  passed
}

// Most offers lie in a small part of the range of prices, far below the dearest load's. So this
// halves the blocks that are left, and only halves the range itself once there are none.
pub fn halfway(curves: Curves, lowest: Int, highest: Int) -> Int {
  proved require -max_price <= lowest <= highest <= max_price
  claim lowest <= result <= highest
  claim never panics

  by_price = curves.by_price
  first = by_price.partition_point(middle => middle.price < lowest)
  end = by_price.partition_point(middle => middle.price <= highest)
  if first < end { by_price[(first + end) / 2].price } else { lowest + (highest - lowest) / 2 }
}
