// The search for the price at which the participants' responses add up to a target.

import masks
import ./curves { Curves, lanes }
import ./participants { Price }
import ./windows { Levels, Sum, Supply, Window, Windows }

// The kilowatts above a lane's low that a search counts. Those that aren't free use up its reserve.
pub type Band = all | free | reserved

pub fn Band.of(self, supply: Supply) -> Int {
  match self {
    :all => supply.all
    :free => supply.free
    :reserved => supply.all - supply.free
  }
}

// The supply that costs less than a price, and the supply that costs no more than it.
pub data Trial { price: Price, below: Supply, up_to: Supply }

// The same for each lane of a block.
pub data Reply { below: Levels, up_to: Levels }

// One hour's trials. Each search starts from what the earlier ones found.
pub type Search {
  curves: read Curves,
  windows: read Windows,
  trials: List<Trial>,

  // The blocks whose prices span that of the last trial, and their replies to it. Every other block
  // gives all that it can, or nothing.
  pub readonly blocks: List<Size>,
  pub readonly replies: List<Reply>,
}

pub fn Search.new(curves: read Curves, windows: read Windows) -> Search {
  Search { curves, windows, trials: [], blocks: [], replies: [] }
}

// Finds the lowest price at which the band's supply reaches `target`, and makes that the last
// trial. The target has to be above zero, and within reach.
pub fn Search.find(edit self, band: Band, target: Int) -> Trial {
  claim terminates

  corners = @curves.corners
  var lowest: Price = corners[0], highest: Price = corners[corners.size - 1]
  for trial in @trials {
    if band.of(trial.up_to) < target { lowest = max(lowest, trial.price + 1) }
    if band.of(trial.up_to) >= target { highest = min(highest, trial.price) }
  }

  loop {
    decreases highest - lowest

    if lowest > highest { panic("the target is in reach") }
    price = next_trial(corners, lowest, highest)
    trial = @try_price(price)
    if band.of(trial.up_to) < target {
      lowest = price + 1
    } else if band.of(trial.below) >= target {
      highest = price - 1
    } else {
      return trial
    }
  }
}

// Most offers lie in a small part of the range of prices, far below the dearest load's. So a trial
// halves the corners that are left, and only halves the range itself once there are none.
fn next_trial(corners: [Price], lowest: Price, highest: Price) -> Price {
  first = corners.partition_point(price => price < lowest)
  end = corners.partition_point(price => price <= highest)
  if first < end { corners[(first + end) / 2] } else { lowest + (highest - lowest) / 2 }
}

// Finds every lane's response to `price`, and to the price below it.
simd fn Search.try_price(edit self, price: Price) -> Trial {
  cheaper = @sort_out_blocks(price)
  @replies.clear()
  @replies.reserve(@blocks.size)

  var all_below = Sum(), free_below = Sum(), all_up_to = Sum(), free_up_to = Sum()
  for block in @blocks {
    window = @windows.of(block)
    (below, up_to) = @curves.responses(block, price)
    reply = Reply { below: within(window, below), up_to: within(window, up_to) }
    @replies.push(reply)
    all_below.add(reply.below)
    all_up_to.add(reply.up_to)
    free_below.add(free_part(window, reply.below))
    free_up_to.add(free_part(window, reply.up_to))
  }

  trial = Trial {
    price,
    below: Supply { all: cheaper.all + all_below.total(), free: cheaper.free + free_below.total() },
    up_to: Supply { all: cheaper.all + all_up_to.total(), free: cheaper.free + free_up_to.total() },
  }

  @trials.push(trial)
  trial
}

// Lists the blocks whose prices span `price`, and returns the supply of those that are cheaper.
inline fn Search.sort_out_blocks(edit self, price: Price) -> Supply {
  @blocks.clear()
  trial = i32(price)
  var all = [0; lanes], free = [0; lanes]
  for shelf, ranges in @curves.ranges {
    totals = @windows.totals[shelf]
    for k in 0..lanes {
      all[k] = all[k] +% if ranges.dearest[k] < trial { totals.all[k] } else { 0 }
      free[k] = free[k] +% if ranges.dearest[k] < trial { totals.free[k] } else { 0 }
    }

    var spanning =
      u64(masks.bitmask_x16(k => (ranges.cheapest[k] <= trial) & (trial <= ranges.dearest[k])))
    while spanning != 0 {
      @blocks.push(shelf * lanes + masks.first_set_bit(spanning))
      spanning = masks.clear_first_set_bit(spanning)
    }
  }

  Supply { all: all.sum(), free: free.sum() }
}

// How far above its low each lane would go, if it wanted to give its response.
inline fn within(window: Window, response: curves.Row) -> Levels {
  var levels: Levels = [0; lanes]
  for k in 0..lanes {
    levels[k] = min(response[k].saturating_sub(window.low[k]), window.width[k])
  }

  levels
}

pub inline fn free_part(window: Window, levels: Levels) -> Levels {
  var free: Levels = [0; lanes]
  for k in 0..lanes { free[k] = min(levels[k], window.free[k]) }
  free
}
