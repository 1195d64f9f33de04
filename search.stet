// The search for the price at which the participants' responses add up to a target.

import masks
import ./curves { Curves, lanes }
import ./estimate { Estimator, Trial }
import ./participants { Price }
import ./windows { Band, Levels, Sum, Supply, Window, Windows }

// What each lane of a block gives above its low, for less than a price and for no more than it.
pub data Reply { below: Levels, up_to: Levels }

// One hour's trials. Each search starts from what the earlier ones found.
pub type Search {
  curves: read Curves,
  windows: read Windows,
  trials: List<Trial>,

  // The blocks whose prices span that of the last trial, and their replies to it. Every other block
  // gives all that it can, or nothing.
  pub readonly blocks: List<Size>,
  pub readonly replies: List<Reply>,
}

pub fn Search.new(curves: read Curves, windows: read Windows) -> Search {
  Search { curves, windows, trials: [], blocks: [], replies: [] }
}

// Finds the lowest price at which the band's supply reaches `target`, and makes that the last
// trial. The target has to be above zero, and within reach. It stops early, at a price that's too
// low, if the supply below that price already has more than `ration` reserved kilowatts.
pub fn Search.find(edit self, band: Band, target: Int, ration: Int = Int.max_value()) -> Trial {
  claim terminates

  var lowest: Int = @curves.cheapest, highest: Int = @curves.dearest
  var estimator = Estimator(band, target)
  for trial in @trials {
    miss = trial.miss(band, target)
    if miss.gap_kw >= 0 { lowest = max(lowest, trial.price + miss.gap_kw.sign()) }
    if miss.gap_kw <= 0 { highest = min(highest, trial.price + miss.gap_kw.sign()) }
    estimator.add(miss)
  }

  last_estimate = @trials.size + max_estimates
  while lowest <= highest {
    decreases highest - lowest

    var price = estimator.price(@curves, @windows)
    if @trials.size >= last_estimate or not (lowest <= price <= highest) {
      price = estimate.halfway(@curves, lowest, highest)
    }

    // Where nobody offered anything, the supply is a staircase, and the answer is one of its steps.
    if @trials.size < last_estimate and @blocks.size <= few_blocks and @trials.last()?.offers == 0 {
      price = @curves.nearest_step(@blocks, price, lowest, highest)
    }

    trial = @try_price(price)
    miss = trial.miss(band, target)
    if miss.gap_kw == 0 { return trial }
    if miss.gap_kw > 0 and Band.reserved.of(trial.below) > ration { return trial }
    if miss.gap_kw > 0 { lowest = price + 1 } else { highest = price - 1 }
    estimator.add(miss)
  }

  panic("the target is in reach")
}

// After this many trials a search only halves the range, so no curves can make it take long.
const max_estimates = 8

// Among more blocks than this, the steps are too close together to be worth looking for.
const few_blocks = 4

// Finds every lane's response to `price`, and to the price below it.
simd fn Search.try_price(edit self, price: Price) -> Trial {
  cheaper = @sort_out_blocks(price)
  @replies.clear()
  @replies.reserve(@blocks.size)

  var all_below = Sum(), free_below = Sum(), all_up_to = Sum(), free_up_to = Sum()
  var offers = 0
  for block in @blocks {
    window = @windows.of(block)
    (below, up_to) = @curves.responses(block, price)
    reply = Reply { below: within(window, below), up_to: within(window, up_to) }
    @replies.push(reply)
    offers += masks.bitmask_x16(k => reply.below[k] != reply.up_to[k]).count_ones()
    all_below.add(reply.below)
    all_up_to.add(reply.up_to)
    free_below.add(free_part(window, reply.below))
    free_up_to.add(free_part(window, reply.up_to))
  }

  trial = Trial {
    price,
    below: Supply { all: cheaper.all + all_below.total(), free: cheaper.free + free_below.total() },
    up_to: Supply { all: cheaper.all + all_up_to.total(), free: cheaper.free + free_up_to.total() },
    offers,
  }

  @trials.push(trial)
  trial
}

// Lists the blocks whose prices span `price`, and returns the supply of those that are cheaper.
inline fn Search.sort_out_blocks(edit self, price: Price) -> Supply {
  @blocks.clear()
  trial = i32(price)
  var cheaper = Supply {}
  for shelf, ranges in @curves.ranges {
    below = masks.bitmask_x16(k => ranges.dearest[k] < trial)
    if below == 0xffff {
      cheaper = cheaper.plus(@windows.shelves[shelf])
      continue
    }

    if below != 0 {
      totals = @windows.totals[shelf]
      var part = Supply {}
      for k in 0..lanes {
        part.all += if ranges.dearest[k] < trial { totals.all[k] } else { 0 }
      }

      for k in 0..lanes {
        part.free += if ranges.dearest[k] < trial { totals.free[k] } else { 0 }
      }

      cheaper = cheaper.plus(part)
    }

    var spanning = u64(masks.bitmask_x16(k => ranges.cheapest[k] <= trial) & ~below)
    while spanning != 0 {
      @blocks.push(shelf * lanes + masks.first_set_bit(spanning))
      spanning = masks.clear_first_set_bit(spanning)
    }
  }

  cheaper
}

// How far above its low each lane would go, if it wanted to give its response.
inline fn within(window: Window, response: curves.Row) -> Levels {
  var levels: Levels = [0; lanes]
  for k in 0..lanes {
    levels[k] = min(response[k].saturating_sub(window.low[k]), window.width[k])
  }

  levels
}

pub inline fn free_part(window: Window, levels: Levels) -> Levels {
  var free: Levels = [0; lanes]
  for k in 0..lanes { free[k] = min(levels[k], window.free[k]) }
  free
}
