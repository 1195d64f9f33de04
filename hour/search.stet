// The search for the price at which the participants' responses add up to a target.

part proofs/search

import masks
import ../participants { Price, max_price, max_total_kw, terawatt }
import ./curves { Curves, Ranges, dearest_of, lanes }
import ./estimate { Estimator, Trial }
import ./proofs/bids as model { Bids, are_matched, bids_of, settled, spanning, spans }
import ./proofs/sums
import ./windows { Band, BlockKw, Levels, Sum, Supply, Window, Windows }

// What each lane of a block gives above its low, for less than a price and for no more than it.
pub data Reply { below: Levels, up_to: Levels }

// Whether a trial has the whole market's supply.
pub spec fn is_true(trial: Trial, bids: Bids) -> Bool {
  bids.supplies(trial.below, trial.price - 1) and bids.supplies(trial.up_to, trial.price)
}

// One hour's trials. Each search starts from what the earlier ones found.
pub type Search {
  pub readonly curves: read Curves,
  pub readonly windows: read Windows,
  trials: List<Trial>,

  // The blocks whose prices span that of the last trial, and their replies to it. Every other block
  // gives all that it can, or nothing.
  pub readonly blocks: List<Size>,
  pub readonly replies: List<Reply>,
}
  claim are_matched(@curves, @windows)
  claim every trial in @trials { is_true(trial, bids_of(@curves, @windows)) }
  claim every block in @blocks { block < @curves.block_count() }

pub spec fn Search.bids(self) -> Bids { bids_of(@curves, @windows) }

// Whether `blocks` and `replies` are for this price.
pub spec fn Search.has_replies(self, price: Int) -> Bool {
  @blocks == spanning(@curves, price, @windows.all().size)
    and @replies.size == @blocks.size
    and every at, block in @blocks { @replies[at].is_from(@bids(), block, price) }
}

pub spec fn Reply.is_from(self, bids: Bids, block: Int, price: Int) -> Bool {
  every k in 0..lanes {
    @below[k] == bids.at(block * lanes + k).level(price - 1)
      and @up_to[k] == bids.at(block * lanes + k).level(price)
  }
}

pub fn Search.new(curves: read Curves, windows: read Windows) -> Search {
  proved require are_matched(curves, windows)
  claim identical(result.curves, curves) and identical(result.windows, windows)

  Search { curves, windows, trials: [], blocks: [], replies: [] }
}

// Finds the lowest price at which the band's supply reaches `target`, and makes that the last
// trial. The target has to be above zero, and within reach. It stops early, at a price that's too
// low, if the supply below that price already has more than `ration` reserved kilowatts.
pub fn Search.find(edit self, band: Band, target: Int, ration: Int = Int.max_value()) -> Trial {
  spec bids = (old self).bids()
  proved require 0 < target <= bids.most(band)
  claim identical(@curves, old @curves) and identical(@windows, old @windows)
  claim is_true(result, bids) and @has_replies(result.price)
  claim bids.supply(band, result.price - 1) < target
  claim target <= bids.supply(band, result.price)
    or bids.supply(:reserved, result.price - 1) > ration
  claim terminates
  claim never panics

  proof model.supply_has_range(@curves, @windows, band)
  proof bids.bands_add_up(0)
  var lowest: Int = @curves.cheapest, highest: Int = @curves.dearest
  var estimator = Estimator(band, target)
  for trial in @trials {
    invariant bids.supply(band, lowest - 1) < target <= bids.supply(band, highest)
    invariant -max_price <= lowest and highest <= max_price

    proof trial_is_bounded(bids, trial, band)
    miss = trial.miss(band, target)
    if miss.gap_kw >= 0 { lowest = max(lowest, trial.price + miss.gap_kw.sign()) }
    if miss.gap_kw <= 0 { highest = min(highest, trial.price + miss.gap_kw.sign()) }
    estimator.add(miss)
  }

  last_estimate = @trials.size + max_estimates
  while lowest <= highest {
    invariant bids.supply(band, lowest - 1) < target <= bids.supply(band, highest)
    decreases highest - lowest

    var price = estimator.price(@curves, @windows)
    if @trials.size >= last_estimate or not (lowest <= price <= highest) {
      price = estimate.halfway(@curves, lowest, highest)
    }

    // Where nobody offered anything, the supply is a staircase, and the answer is one of its steps.
    if @trials.size < last_estimate and @blocks.size <= few_blocks and @trials.last()?.offers == 0 {
      price = @curves.nearest_step(@blocks, price, lowest, highest)
    }

    trial = @try_price(price)
    proof trial_is_bounded(bids, trial, band)
    proof trial_is_bounded(bids, trial, :reserved)
    miss = trial.miss(band, target)
    if miss.gap_kw == 0 { return trial }
    if miss.gap_kw > 0 and Band.reserved.of(trial.below) > ration { return trial }
    if miss.gap_kw > 0 { lowest = price + 1 } else { highest = price - 1 }
    estimator.add(miss)
  }

  // The supply never falls as the price rises, so the range can't run out.
  proof bids.supply_rises(band, highest, lowest - 1)
  panic("the target is in reach")
}

// After this many trials a search only halves the range, so no curves can make it take long.
const max_estimates = 8

// Among more blocks than this, the steps are too close together to be worth looking for.
const few_blocks = 4

// Finds every lane's response to `price`, and to the price below it.
simd fn Search.try_price(edit self, price: Price) -> Trial {
  spec bids = (old self).bids()
  claim identical(@curves, old @curves) and identical(@windows, old @windows)
  claim result.price == price and is_true(result, bids) and @has_replies(price)
  claim never panics

  cheaper = sort_out_blocks(@curves, @windows, price, edit @blocks)
  spec asked = spanning(@curves, price, @windows.all().size)
  @replies.clear()
  @replies.reserve(@blocks.size)

  var all_below = Sum(), free_below = Sum(), all_up_to = Sum(), free_up_to = Sum()
  var offers = 0
  for at, block in @blocks {
    invariant @replies.size == at and 0 <= offers <= at * lanes
    invariant every done in 0..at { @replies[done].is_from(bids, @blocks[done], price) }
    invariant is_given(all_below, bids, asked[..at], :all, price - 1)
    invariant is_given(all_up_to, bids, asked[..at], :all, price)
    invariant is_given(free_below, bids, asked[..at], :free, price - 1)
    invariant is_given(free_up_to, bids, asked[..at], :free, price)

    (reply, free) = ask(@curves, @windows, block, price)
    @replies.push(reply)
    offers += masks.bitmask_x16(k => reply.below[k] != reply.up_to[k]).count_ones()
    all_below.add(reply.below)
    all_up_to.add(reply.up_to)
    free_below.add(free.below)
    free_up_to.add(free.up_to)
  }

  proof {
    total_is_supply(all_below, @curves, @windows, :all, price, price - 1)
    total_is_supply(all_up_to, @curves, @windows, :all, price, price)
    total_is_supply(free_below, @curves, @windows, :free, price, price - 1)
    total_is_supply(free_up_to, @curves, @windows, :free, price, price)
  }

  trial = Trial {
    price,
    below: Supply { all: cheaper.all + all_below.total(), free: cheaper.free + free_below.total() },
    up_to: Supply { all: cheaper.all + all_up_to.total(), free: cheaper.free + free_up_to.total() },
    offers,
  }

  prove is_true(trial, bids)
  @trials.push(trial)
  trial
}

// Returns a block's reply to a price, and the part of it that's free.
inline fn ask(curves: Curves, windows: Windows, block: Size, price: Price) -> (Reply, Reply) {
  spec bids = bids_of(curves, windows)
  proved require are_matched(curves, windows) and block < windows.all().size
  claim result.0.is_from(bids, block, price)
  claim result.0.below.sum() == given_by(bids, block, :all, price - 1)
  claim result.0.up_to.sum() == given_by(bids, block, :all, price)
  claim result.1.below.sum() == given_by(bids, block, :free, price - 1)
  claim result.1.up_to.sum() == given_by(bids, block, :free, price)
  claim never panics

  window = windows.of(block)
  (below, up_to) = curves.responses(block, price)
  reply = Reply { below: within(window, below), up_to: within(window, up_to) }
  free = Reply { below: free_part(window, reply.below), up_to: free_part(window, reply.up_to) }
  prove reply.is_from(bids, block, price)
  proof {
    row_is_given(reply.below, bids, block, :all, price - 1)
    row_is_given(free.below, bids, block, :free, price - 1)
    row_is_given(free.up_to, bids, block, :free, price)
  }

  (reply, free)
}

// Lists the blocks whose prices span `price`, and returns the supply of those that are cheaper.
inline fn sort_out_blocks(
  curves: Curves,
  windows: Windows,
  price: Price,
  edit blocks: List<Size>,
) -> Supply {
  proved require curves.block_count() == windows.all().size
  claim blocks == spanning(curves, price, windows.all().size)
  claim result.all == settled_on(curves, windows, :all, price, curves.ranges.size)
  claim result.free == settled_on(curves, windows, :free, price, curves.ranges.size)
  claim 0 <= result.all <= max_total_kw and 0 <= result.free <= max_total_kw
  claim never panics

  blocks.clear()
  trial = i32(price)
  var cheaper = Supply {}
  for shelf, ranges in curves.ranges {
    // The shelves so far have had their spanning blocks listed, and their cheaper ones added up.
    invariant blocks == spanning(curves, price, shelf * lanes)
    invariant cheaper.all == settled_on(curves, windows, :all, price, shelf)
    invariant cheaper.free == settled_on(curves, windows, :free, price, shelf)
    invariant 0 <= cheaper.all <= shelf * max_shelf_kw and 0 <= cheaper.free <= shelf * max_shelf_kw

    below = masks.bitmask_x16(k => ranges.dearest[k] < trial)
    proof next_shelf(curves, windows, :all, price, shelf)
    proof next_shelf(curves, windows, :free, price, shelf)
    if below == 0xffff {
      proof model.none_span(curves, price, shelf * lanes, shelf * lanes + lanes)
      proof whole_shelf(ranges, windows.totals[shelf].all, price)
      proof whole_shelf(ranges, windows.totals[shelf].free, price)
      cheaper = cheaper.plus(windows.shelves[shelf])
      continue
    }

    totals = windows.totals[shelf]
    if below != 0 {
      cheaper = cheaper.plus(Supply {
        all: cheaper_total(ranges, totals.all, trial),
        free: cheaper_total(ranges, totals.free, trial),
      })
    } else {
      proof sum_bounds(range_list(0, lanes), k => cheaper_kw(ranges, totals.all, price, k), 0, 0)
      proof sum_bounds(range_list(0, lanes), k => cheaper_kw(ranges, totals.free, price, k), 0, 0)
    }

    var left = u64(masks.bitmask_x16(k => ranges.cheapest[k] <= trial) & ~below)
    spec var from = 0
    while left != 0 {
      invariant 0 <= from <= lanes and blocks == spanning(curves, price, shelf * lanes + from)
      invariant every k in 0..64 {
        has_bit(left, k) == (from <= k < lanes and ranges.cheapest[k] <= trial <= ranges.dearest[k])
      }

      k = masks.first_set_bit(left)
      proof none_span_on(curves, price, shelf, from, k)
      proof unfold spanning(curves, price, shelf * lanes + k + 1)
      blocks.push(shelf * lanes + k)
      left = masks.clear_first_set_bit(left)
      spec from = k + 1
    }

    proof none_span_on(curves, price, shelf, from, lanes)
  }

  proof model.none_span(curves, price, windows.all().size, curves.ranges.size * lanes)
  cheaper
}

// The total of a shelf's blocks that are wholly cheaper than the price.
inline fn cheaper_total(ranges: Ranges, totals: [BlockKw; lanes], price: i32) -> Int {
  claim result == range_list(0, lanes).sum(k => cheaper_kw(ranges, totals, price, k))
  claim 0 <= result <= max_shelf_kw
  claim never panics

  var total = 0
  for k in 0..lanes {
    total += if ranges.dearest[k] < price { totals[k] } else { 0 }
  }

  total
}

// How far above its low each lane would go, if it wanted to give its response.
inline fn within(window: Window, response: curves.Row) -> Levels {
  claim every k in 0..lanes {
    result[k] == min(max(response[k] - window.low[k], 0), window.width[k])
  }

  var levels: Levels = [0; lanes]
  for k in 0..lanes {
    levels[k] = min(response[k].saturating_sub(window.low[k]), window.width[k])
  }

  levels
}

pub inline fn free_part(window: Window, levels: Levels) -> Levels {
  claim every k in 0..lanes { result[k] == min(levels[k], window.free[k]) }

  var free: Levels = [0; lanes]
  for k in 0..lanes { free[k] = min(levels[k], window.free[k]) }
  free
}
