// Why a trial that only asks the blocks which span its price finds the whole supply.

part of search

const max_shelf_kw = lanes * lanes * terawatt

// What one lane of a shelf's totals adds to the supply of the cheaper blocks.
spec fn cheaper_kw(ranges: Ranges, totals: [BlockKw; lanes], price: Int, k: Int) -> Int {
  claim 0 <= result <= lanes * terawatt

  if 0 <= k < lanes and ranges.dearest[k] < price { totals[k] } else { 0 }
}

// What the blocks on the first `count` shelves give, if they're wholly cheaper than the price.
spec fn settled_on(curves: Curves, windows: Windows, band: Band, price: Int, count: Int) -> Int {
  range_list(0, count * lanes * lanes).sum(lane => settled(curves, windows, band, price, lane))
}

proof fn next_shelf(curves: Curves, windows: Windows, band: Band, price: Int, shelf: Int) {
  require 0 <= shelf < curves.ranges.size, shelf < windows.totals.size, band is not :reserved

  spec totals = if band is :all { windows.totals[shelf].all } else { windows.totals[shelf].free }
  claim settled_on(curves, windows, band, price, shelf + 1)
    == settled_on(curves, windows, band, price, shelf)
      + range_list(0, lanes).sum(k => cheaper_kw(curves.ranges[shelf], totals, price, k))

  prove every k in 0..lanes {
    range_list(0, (shelf * lanes + k + 1) * lanes)
        .sum(lane => settled(curves, windows, band, price, lane))
      == range_list(0, (shelf * lanes + k) * lanes)
          .sum(lane => settled(curves, windows, band, price, lane))
        + cheaper_kw(curves.ranges[shelf], totals, price, k)
  } by {
    next_block(curves, windows, band, price, shelf * lanes + k)
  }

  prove every end in 0..=lanes {
    range_list(0, (shelf * lanes + end) * lanes)
        .sum(lane => settled(curves, windows, band, price, lane))
      == settled_on(curves, windows, band, price, shelf)
        + range_list(0, end).sum(k => cheaper_kw(curves.ranges[shelf], totals, price, k))
  }
}

proof fn next_block(curves: Curves, windows: Windows, band: Band, price: Int, block: Int) {
  require 0 <= block < windows.totals.size * lanes, band is not :reserved

  spec totals = windows.totals[block / lanes]
  spec kw = if band is :all { totals.all[block % lanes] } else { totals.free[block % lanes] }
  claim range_list(0, (block + 1) * lanes).sum(lane => settled(curves, windows, band, price, lane))
    == range_list(0, block * lanes).sum(lane => settled(curves, windows, band, price, lane))
      + (if dearest_of(curves.ranges, block) < price { kw } else { 0 })

  sums.next_row(block, lane => settled(curves, windows, band, price, lane))
  windows.block_adds_up(block)
  cases band, dearest_of(curves.ranges, block) < price
}

proof fn whole_shelf(ranges: Ranges, totals: [BlockKw; lanes], price: Int) {
  require every k in 0..lanes { ranges.dearest[k] < price }
  claim totals.sum() == range_list(0, lanes).sum(k => cheaper_kw(ranges, totals, price, k))
  claim 0 <= totals.sum() <= max_shelf_kw
}

proof fn none_span_on(curves: Curves, price: Int, shelf: Int, from: Int, to: Int) {
  require 0 <= shelf < curves.ranges.size, 0 <= from <= to <= lanes
  require every k in from..to {
    not (curves.ranges[shelf].cheapest[k] <= price <= curves.ranges[shelf].dearest[k])
  }

  claim spanning(curves, price, shelf * lanes + to) == spanning(curves, price, shelf * lanes + from)
}

// What a block gives in a band.
spec fn given_by(bids: Bids, block: Int, band: Band, price: Int) -> Int {
  range_list(0, lanes).sum(k => bids.at(block * lanes + k).gives(band, price))
}

// Whether `sum` is what these blocks give in a band.
spec fn is_given(sum: Sum, bids: Bids, blocks: [Int], band: Band, price: Int) -> Bool {
  sum.value() == blocks.sum(block => given_by(bids, block, band, price))
    and sum.value() <= blocks.size * lanes * terawatt
}

proof fn row_is_given(row: Levels, bids: Bids, block: Int, band: Band, price: Int) {
  require every k in 0..lanes { row[k] == bids.at(block * lanes + k).gives(band, price) }
  claim row.sum() == given_by(bids, block, band, price)
}

// `at` is the trial's price, or the one below it.
proof fn supply_is_found(curves: Curves, windows: Windows, band: Band, price: Int, at: Int) {
  require are_matched(curves, windows), price - 1 <= at <= price

  spec bids = bids_of(curves, windows)
  spec count = windows.all().size
  claim bids.supply(band, at)
    == settled_on(curves, windows, band, price, curves.ranges.size)
      + spanning(curves, price, count).sum(block => given_by(bids, block, band, at))

  sums.without_padding(
    count * lanes,
    curves.ranges.size * lanes * lanes,
    lane => settled(curves, windows, band, price, lane),
  )
  model.spanning_add_up(curves, price, count, lane => bids.at(lane).gives(band, at))
  prove every lane in 0..count * lanes {
    bids.at(lane).gives(band, at)
      == settled(curves, windows, band, price, lane)
        + (if spans(curves, lane / lanes, price) { bids.at(lane).gives(band, at) } else { 0 })
  } by {
    model.lane_is_settled(curves, windows, price, lane)
  }
}

// The same, for the total that a trial has kept.
proof fn total_is_supply(
  sum: Sum,
  curves: Curves,
  windows: Windows,
  band: Band,
  price: Int,
  at: Int,
) {
  spec bids = bids_of(curves, windows)

  require are_matched(curves, windows), price - 1 <= at <= price
  require is_given(sum, bids, spanning(curves, price, windows.all().size), band, at)

  claim bids.supply(band, at)
    == settled_on(curves, windows, band, price, curves.ranges.size) + sum.value()
  claim sum.value() <= max_total_kw

  supply_is_found(curves, windows, band, price, at)
}

// What a trial's gap says about the supply.
proof fn trial_is_bounded(bids: Bids, trial: Trial, band: Band) {
  require bids.are_valid(), is_true(trial, bids)
  claim trial.is_bounded()
  claim trial.below.in_band(band) == bids.supply(band, trial.price - 1)
  claim trial.up_to.in_band(band) == bids.supply(band, trial.price)
  claim trial.below.in_band(band) <= trial.up_to.in_band(band)

  bids.bands_add_up(trial.price - 1)
  bids.bands_add_up(trial.price)
  bids.supply_rises(band, trial.price - 1, trial.price)
}
