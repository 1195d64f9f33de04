// How the shares of a few blocks, and the rosters' outputs for the rest, make up every lane's
// level.

part of market

spec fn Outputs.at(self, participant: Int) -> Int {
  if participant < @generators.size {
    @generators.get(participant) else 0
  } else {
    @loads.get(participant - @generators.size) else 0
  }
}

spec fn Market.has_room_for(self, outputs: Outputs) -> Bool {
  outputs.generators.size == @generators.size and outputs.loads.size == @loads.size
}

// How far above its low each lane is.
spec fn Market.levels_of(self, windows: Windows, outputs: Outputs) -> [Int] {
  opaque

  claim result.size == windows.all().size * lanes
  claim every lane in 0..result.size {
    result[lane] == written(@participant_by_lane, [], outputs, lane) - windows.span(lane).low
  }

  range_list(0, windows.all().size * lanes)
    .map(lane => written(@participant_by_lane, [], outputs, lane) - windows.span(lane).low)
}

// What a lane has in these rows, which are for these blocks.
spec fn share_in(blocks: [Size], rows: [Levels], lane: Int) -> Int {
  claim 0 <= result <= terawatt

  row = position_in(blocks, lane / lanes)
  if lane >= 0 and row < blocks.size and row < rows.size { rows[row][lane % lanes] } else { 0 }
}

spec fn Shares.of(self, lane: Int) -> Int { share_in(@blocks, @rows, lane) }

spec fn Shares.fit(self, block_count: Int) -> Bool {
  @rows.size == @blocks.size and sums.are_picked(@blocks, block_count)
}

// Each lane's level in a band, once the blocks that span its price have these shares.
spec fn allotted(
  curves: Curves,
  windows: Windows,
  shares: Shares,
  band: Band,
  price: Int,
) -> [Int] {
  opaque

  claim every lane in 0..windows.all().size * lanes {
    level_at(result, lane) == settled(curves, windows, band, price, lane) + shares.of(lane)
  }

  range_list(0, windows.all().size * lanes)
    .map(lane => settled(curves, windows, band, price, lane) + shares.of(lane))
}

// Each lane's level in all.
spec fn combined(
  curves: Curves,
  windows: Windows,
  prices: Prices,
  first: Shares,
  second: Shares,
) -> [Int] {
  opaque

  claim result.size == windows.all().size * lanes
  claim every lane in 0..windows.all().size * lanes {
    level_at(result, lane)
      == prices.settle(windows.span(lane), dearest_of(curves.ranges, lane / lanes))
        + first.of(lane)
        + second.of(lane)
  }

  range_list(0, windows.all().size * lanes).map(lane => {
    prices.settle(windows.span(lane), dearest_of(curves.ranges, lane / lanes))
      + first.of(lane)
      + second.of(lane)
  })
}

// The same, if the blocks that span a price have these rows and the others all that's cheaper.
spec fn allotted_rows(
  curves: Curves,
  windows: Windows,
  price: Int,
  blocks: [Size],
  rows: [Levels],
) -> [Int] {
  opaque

  claim result.size == windows.all().size * lanes
  claim are_levels(curves, windows, price, blocks, rows, result)

  range_list(0, windows.all().size * lanes)
    .map(lane => settled(curves, windows, :all, price, lane) + share_in(blocks, rows, lane))
}

// Whether these are the shares of the blocks that span a price, which bring a band to its target.
spec fn Shares.share_out(
  self,
  curves: Curves,
  windows: Windows,
  band: Band,
  price: Int,
  target: Int,
) -> Bool {
  @blocks == spanning(curves, price, windows.all().size)
    and @rows.size == @blocks.size
    and bids_of(curves, windows)
      .are_allotted(allotted(curves, windows, self, band, price), band, price, target)
}

spec fn are_in_spans(windows: Windows, levels: [Int]) -> Bool {
  every lane in 0..windows.all().size * lanes {
    0 <= level_at(levels, lane) <= windows.span(lane).width
  }
}

proof fn no_shares(curves: Curves, windows: Windows, band: Band) {
  require are_matched(curves, windows)
  claim Shares {}.share_out(curves, windows, band, -max_price - 1, 0)

  model.none_span(curves, -max_price - 1, 0, windows.all().size)
  bids_of(curves, windows)
    .nothing_is_allotted(allotted(curves, windows, Shares {}, band, -max_price - 1), band)
}

proof fn nothing_clears(curves: Curves, windows: Windows, wanted: Int) {
  spec bids = bids_of(curves, windows)
  spec levels = combined(curves, windows, Prices {}, Shares {}, Shares {})

  require are_matched(curves, windows)

  claim bids.are_cleared(levels, 0, wanted, -max_price - 1, -max_price - 1)
  claim bids.used(levels) == 0 and are_in_spans(windows, levels)

  bids.nothing_is_allotted(levels, :all)
  sum_bounds(
    range_list(0, bids.size()),
    at => max(level_at(levels, at) - bids.at(at).span.free, 0),
    0,
    0,
  )
}

proof fn one_price_combines(
  curves: Curves,
  windows: Windows,
  prices: Prices,
  shares: Shares,
  needed: Int,
  wanted: Int,
) {
  spec (bids, price) = (bids_of(curves, windows), prices.free)
  spec levels = combined(curves, windows, prices, shares, Shares {})

  require are_matched(curves, windows), prices.reserved == price
  require shares.share_out(curves, windows, :all, price, needed),
    bids.supply(:all, price - 1) < needed

  claim levels == allotted_rows(curves, windows, price, shares.blocks, shares.rows)
  claim shares.fit(windows.all().size) and are_in_spans(windows, levels)
  claim 0 <= bids.used(levels) <= bids.supply(:reserved, price)
  claim bids.supply(:free, price - 1) + bids.used(levels) <= needed
  claim bids.used(levels) > bids.ration(needed, wanted)
    or bids.are_cleared(levels, needed, wanted, price, price)

  spanning_have_rows(curves, price, windows.all().size, shares.blocks)

  bids.used_is_bounded(levels, price, needed)
  if bids.used(levels) <= bids.ration(needed, wanted) {
    bids.one_price_clears(levels, needed, wanted, price)
  }
}

proof fn two_prices_combine(
  curves: Curves,
  windows: Windows,
  prices: Prices,
  free: Shares,
  rationed: Shares,
  needed: Int,
  wanted: Int,
) {
  spec bids = bids_of(curves, windows)
  spec (levels, ration) =
    (combined(curves, windows, prices, free, rationed), bids.ration(needed, wanted))

  require are_matched(curves, windows), prices.reserved <= prices.free
  require free.share_out(curves, windows, :free, prices.free, needed - ration)
  require bids.supply(:free, prices.free - 1) < needed - ration
  require rationed.share_out(curves, windows, :reserved, prices.reserved, ration)

  claim free.fit(windows.all().size) and rationed.fit(windows.all().size)
  claim bids.are_cleared(levels, needed, wanted, prices.free, prices.reserved)
  claim are_in_spans(windows, levels) and 0 <= bids.used(levels) <= bids.most(:reserved)
  claim prices.reserved == prices.free or bids.used(levels) == ration

  spanning_have_rows(curves, prices.free, windows.all().size, free.blocks)
  spanning_have_rows(curves, prices.reserved, windows.all().size, rationed.blocks)
  bids.two_prices_clear(
    levels,
    allotted(curves, windows, free, :free, prices.free),
    allotted(curves, windows, rationed, :reserved, prices.reserved),
    needed,
    wanted,
    prices.free,
    prices.reserved,
  )
  bids.cleared_are_in_spans(levels, needed, wanted, prices.free, prices.reserved)
}

proof fn both_shares_fit(
  curves: Curves,
  windows: Windows,
  prices: Prices,
  free: Shares,
  rationed: Shares,
) {
  require free.blocks == rationed.blocks,
    free.fit(windows.all().size),
    rationed.fit(windows.all().size)
  require are_in_spans(windows, combined(curves, windows, prices, free, rationed))
  claim every at, row in rationed.rows {
    every k in 0..lanes { free.rows[at][k] + row[k] <= terawatt }
  } by {
    spec lane = free.blocks[at] * lanes + k
    prove free.of(lane) == free.rows[at][k] and rationed.of(lane) == row[k]
  }
}

proof fn both_shares_add_up(
  curves: Curves,
  windows: Windows,
  prices: Prices,
  free: Shares,
  rationed: Shares,
  rows: [Levels],
) {
  require prices.free == prices.reserved, free.blocks == rationed.blocks
  require free.rows.size == rows.size, rationed.rows.size == rows.size
  require every at, row in rationed.rows {
    every k in 0..lanes { rows[at][k] == free.rows[at][k] + row[k] }
  }

  spec levels = combined(curves, windows, prices, free, rationed)
  spec together = allotted_rows(curves, windows, prices.free, free.blocks, rows)
  claim levels == together
}

// The blocks that span a price have a row each, and no other block has one.
proof fn spanning_have_rows(curves: Curves, price: Int, count: Int, blocks: [Size]) {
  require blocks == spanning(curves, price, count)
  claim sums.are_picked(blocks, count)
  claim every block in 0..count {
    (position_in(blocks, block) < blocks.size) == spans(curves, block, price)
  }
}

// Rows for the blocks that span a price add up to a sum over the lanes.
proof fn rows_add_up(curves: Curves, price: Int, count: Int, rows: [Levels], term: fn(Int) -> Int) {
  spec blocks = spanning(curves, price, count)

  require count >= 0, rows.size == blocks.size
  require every at, row in rows {
    every k in 0..lanes { row[k] == term(blocks[at] * lanes + k) }
  }

  claim kw_in(rows)
    == range_list(0, count * lanes)
      .sum(lane => if spans(curves, lane / lanes, price) { term(lane) } else { 0 })

  model.spanning_add_up(curves, price, count, term)
  sums.by_blocks(rows, blocks, term)
}

// Whether these are what the blocks have in a band below a price, and what they offer at it.
spec fn are_split(
  bids: Bids,
  blocks: [Size],
  band: Band,
  price: Int,
  below: [Levels],
  offers: [Levels],
) -> Bool {
  below.size == blocks.size and offers.size == blocks.size and every at, block in blocks {
    every k in 0..lanes {
      bid = bids.at(block * lanes + k)
      below[at][k] == bid.gives(band, price - 1)
        and below[at][k] + offers[at][k] == bid.gives(band, price)
    }
  }
}

proof fn offers_add_up(
  curves: Curves,
  windows: Windows,
  blocks: [Size],
  band: Band,
  price: Int,
  below: [Levels],
  offers: [Levels],
) {
  spec (bids, count) = (bids_of(curves, windows), windows.all().size)

  require are_matched(curves, windows), blocks == spanning(curves, price, count)
  require are_split(bids, blocks, band, price, below, offers)

  claim kw_in(offers) == bids.supply(band, price) - bids.supply(band, price - 1)

  rows_add_up(
    curves,
    price,
    count,
    offers,
    lane => bids.at(lane).gives(band, price) - bids.at(lane).gives(band, price - 1),
  )
  prove every lane in 0..count * lanes {
    spans(curves, lane / lanes, price)
      or bids.at(lane).gives(band, price) == bids.at(lane).gives(band, price - 1)
  } by {
    model.lane_is_settled(curves, windows, price, lane)
  }
}

proof fn shares_are_allotted(
  curves: Curves,
  windows: Windows,
  shares: Shares,
  band: Band,
  price: Int,
  below: [Levels],
  offers: [Levels],
  at_price: [Levels],
) {
  spec (bids, count) = (bids_of(curves, windows), windows.all().size)

  require are_matched(curves, windows), shares.blocks == spanning(curves, price, count)
  require are_split(bids, shares.blocks, band, price, below, offers)
  require at_price.size == offers.size, shares.rows.size == offers.size
  require every at, row in at_price {
    every k in 0..lanes {
      row[k] <= offers[at][k] and shares.rows[at][k] == below[at][k] + row[k]
    }
  }

  spec levels = allotted(curves, windows, shares, band, price)
  claim bids.are_allotted(levels, band, price, bids.supply(band, price - 1) + kw_in(at_price))

  spanning_have_rows(curves, price, count, shares.blocks)
  rows_add_up(curves, price, count, at_price, lane => share_in(shares.blocks, at_price, lane))
  prove every lane in 0..count * lanes {
    spec more = if spans(curves, lane / lanes, price) {
      share_in(shares.blocks, at_price, lane)
    } else {
      0
    }

    level_at(levels, lane) == bids.at(lane).gives(band, price - 1) + more
      and level_at(levels, lane) <= bids.at(lane).gives(band, price)
  } by {
    model.lane_is_settled(curves, windows, price, lane)
    if spans(curves, lane / lanes, price) {
      spec row = position_in(shares.blocks, lane / lanes)
      prove shares.blocks[row] * lanes + lane % lanes == lane
      prove below[row][lane % lanes] == bids.at(lane).gives(band, price - 1)
      prove below[row][lane % lanes] + offers[row][lane % lanes] == bids.at(lane).gives(band, price)
    }
  }
}

// Whether the blocks that span a price have these rows, and the others all that's cheaper.
spec fn are_levels(
  curves: Curves,
  windows: Windows,
  price: Int,
  blocks: [Size],
  rows: [Levels],
  levels: [Int],
) -> Bool {
  every lane in 0..windows.all().size * lanes {
    level_at(levels, lane)
      == settled(curves, windows, :all, price, lane) + share_in(blocks, rows, lane)
  }
}

proof fn used_adds_up(
  curves: Curves,
  windows: Windows,
  price: Int,
  blocks: [Size],
  rows: [Levels],
  levels: [Int],
  before: [Levels],
  after: [Levels],
) {
  spec (bids, count) = (bids_of(curves, windows), windows.all().size)

  require are_matched(curves, windows), blocks == spanning(curves, price, count)
  require rows.size == blocks.size, are_levels(curves, windows, price, blocks, rows, levels)
  require are_used(bids, blocks, price, rows, before, after), before.size == blocks.size

  claim bids.used(levels) == bids.supply(:reserved, price - 1) - kw_in(before) + kw_in(after)

  spanning_have_rows(curves, price, count, blocks)
  rows_add_up(curves, price, count, before, lane => bids.at(lane).gives(:reserved, price - 1))
  rows_add_up(
    curves,
    price,
    count,
    after,
    lane => max(share_in(blocks, rows, lane) - bids.at(lane).span.free, 0),
  )
  prove every lane in 0..count * lanes {
    spec bid = bids.at(lane)
    max(level_at(levels, lane) - bid.span.free, 0)
      == bid.gives(:reserved, price - 1)
        - (if spans(curves, lane / lanes, price) { bid.gives(:reserved, price - 1) } else { 0 })
        + (if spans(curves, lane / lanes, price) {
          max(share_in(blocks, rows, lane) - bid.span.free, 0)
        } else {
          0
        })
  } by {
    model.lane_is_settled(curves, windows, price, lane)
  }
}

// Whether these are what the first blocks use up of the reserve below a price, and with their rows.
spec fn are_used(
  bids: Bids,
  blocks: [Size],
  price: Int,
  rows: [Levels],
  before: [Levels],
  after: [Levels],
) -> Bool {
  before.size == after.size
    and before.size <= min(blocks.size, rows.size)
    and every at in 0..before.size {
      every k in 0..lanes {
        bid = bids.at(blocks[at] * lanes + k)
        before[at][k] == bid.gives(:reserved, price - 1)
          and after[at][k] == max(rows[at][k] - bid.span.free, 0)
      }
    }
}

// What a lane has so far, while the outputs are being written.
spec fn written(order: [Size], ramped: [Levels], outputs: Outputs, lane: Int) -> Int {
  if 0 <= lane < ramped.size * lanes { return ramped[lane / lanes][lane % lanes] }
  if 0 <= lane < order.size { outputs.at(order[lane]) } else { 0 }
}
