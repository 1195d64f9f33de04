// Balances the market while keeping room for emergencies.

part of market

// What each generator and each load gives, and the reserve that this leaves. The price is that of
// the dearest kilowatt above the lows, if any was needed.
pub data Balance { outputs: Outputs, price: Price?, reserve_kw: Int, prices: ProofOnly<Prices> }

pub data Outputs { generators: List<Kw>, loads: List<Kw> }

// The records that a market was made from, whose names settle ties.
pub data Names { generators: [Generator], loads: [Load] }

// Whether the outputs clear the lanes' bids, and the price and the reserve are theirs.
pub spec fn Market.is_balanced(
  self,
  windows: Windows,
  supply: Int,
  wanted: Int,
  balance: Balance,
) -> Bool {
  (bids, levels) = (bids_of(@curves, windows), @levels_of(windows, balance.outputs))
  (needed, prices) = (supply - windows.low_kw, balance.prices)
  @has_room_for(balance.outputs)
    and bids.are_cleared(levels, needed, wanted, prices.free, prices.reserved)
    and balance.reserve_kw == bids.most(:reserved) - bids.used(levels)
    and if balance.price is some(price) { needed > 0 and price == prices.free } else { needed == 0 }
}

// Finds the cheapest levels that add up to `supply` and leave `wanted` kilowatts of reserve, or as
// much of it as any levels could. Names settle ties, as sharing.share says.
pub fn Market.balance(self, windows: Windows, supply: Int, wanted: Int, names: Names) -> Balance {
  proved require @fits(windows) and @serves(names.generators, names.loads)
  proved require 0 <= supply - windows.low_kw <= windows.most.all and wanted >= 0
  claim @is_balanced(windows, supply, wanted, result) and result.reserve_kw >= 0
  claim never panics

  spec bids = bids_of(@curves, windows)
  proof model.most_is_known(@curves, windows)
  proof bids.bands_add_up(0)
  (most, needed) = (windows.most, supply - windows.low_kw)
  room = most.all - most.free
  if needed == 0 {
    proof nothing_clears(@curves, windows, wanted)
    return Balance {
      outputs: @outputs(windows, Prices {}, Shares {}, Shares {}),
      price: none,
      reserve_kw: room,
      prices: proof_only(Prices {}),
    }
  }

  // This is how much of the room may be used up.
  ration = max(room - wanted, max(needed - most.free, 0))
  var search = Search(@curves, windows)
  cheapest = search.find(:all, needed, ration)
  proof bids.bands_add_up(cheapest.price - 1)
  if Band.reserved.of(cheapest.below) <= ration {
    shares = @shares(windows, search, cheapest, :all, needed, names)
    prices = Prices { free: i32(cheapest.price), reserved: i32(cheapest.price) }
    spec levels = combined(@curves, windows, prices, shares, Shares {})
    proof one_price_combines(@curves, windows, prices, shares, needed, wanted)
    used = used_room(windows, search, cheapest, shares.rows)
    if used <= ration {
      outputs = @outputs(windows, prices, shares, Shares {})
      return Balance {
        outputs,
        price: cheapest.price,
        reserve_kw: room - used,
        prices: proof_only(prices),
      }
    }
  }

  proof bids.supply_rises(:reserved, cheapest.price - 1, cheapest.price)
  @rationed(
    windows,
    edit search,
    needed,
    ration,
    names,
    proof_only(wanted),
    proof_only(cheapest.price),
  )
}

// The kilowatts that use up room are rationed, so they get a price of their own. That price is
// never the higher of the two, so nobody skips a cheaper kilowatt to give a dearer one. That's
// because `single`, the price that would meet the need by itself, lies between them.
fn Market.rationed(
  self,
  windows: Windows,
  edit search: Search,
  needed: Int,
  ration: Int,
  names: Names,
  wanted: ProofOnly<Int>,
  single: ProofOnly<Price>,
) -> Balance {
  spec bids = bids_of(@curves, windows)
  proved require @fits(windows) and @serves(names.generators, names.loads)
  proved require identical(search.curves, @curves) and identical(search.windows, windows)
  proved require ration == bids.ration(needed, wanted) and needed <= bids.most(:all)
  proved require ration < bids.supply(:reserved, single)
    and bids.supply(:free, single - 1) < needed - ration
  claim @is_balanced(windows, windows.low_kw + needed, wanted, result) and result.reserve_kw >= 0
  claim never panics

  proof model.most_is_known(@curves, windows)
  proof bids.bands_add_up(single)
  proof bids.bands_add_up(single - 1)
  var prices = Prices {}, rationed = Shares {}
  if ration > 0 {
    trial = search.find(:reserved, ration)
    proof bids.supply_rises(:reserved, single, trial.price - 1)
    prices.reserved = i32(trial.price)
    rationed = @shares(windows, search, trial, :reserved, ration, names)
  } else {
    proof no_shares(@curves, windows, :reserved)
  }

  // The free price is at least `single`, so this keeps the two in order.
  prove prices.reserved <= single

  trial = search.find(:free, needed - ration)
  proof bids.bands_add_up(trial.price - 1)
  proof bids.supply_rises(:free, trial.price, single - 1)
  prices.free = i32(trial.price)
  free = @shares(windows, search, trial, :free, needed - ration, names)
  proof two_prices_combine(@curves, windows, prices, free, rationed, needed, wanted)

  // If the prices are the same, a lane's share of the ration may fit in what it has free.
  var used = ration
  if prices.free == prices.reserved {
    proof both_shares_fit(@curves, windows, prices, free, rationed)
    rows = added(free.rows, rationed.rows)
    proof both_shares_add_up(@curves, windows, prices, free, rationed, rows)
    used = used_room(windows, search, trial, rows)
  }

  Balance {
    outputs: @outputs(windows, prices, free, rationed),
    price: trial.price,
    reserve_kw: windows.most.all - windows.most.free - used,
    prices: proof_only(prices),
  }
}

// The rosters have most of the outputs. That leaves the blocks with ramps, and those with shares.
simd fn Market.outputs(
  self,
  windows: Windows,
  prices: Prices,
  first: Shares,
  second: Shares,
) -> Outputs {
  spec levels = combined(@curves, windows, prices, first, second)
  proved require @fits(windows) and first.fit(windows.all().size) and second.fit(windows.all().size)
  proved require are_in_spans(windows, levels)
  claim @has_room_for(result) and @levels_of(windows, result) == levels
  claim never panics

  spec (order, end) = (@participant_by_lane, windows.all().size * lanes)
  var outputs = Outputs { generators: @generators.outputs(prices), loads: @loads.outputs(prices) }
  var ramped = ramped_outputs(@curves, windows, prices)
  prove every lane in order.size..end { windows.span(lane) == Span {} }
  prove every lane in 0..end {
    written(order, ramped, outputs, lane) + first.of(lane) + second.of(lane)
      == windows.span(lane).low + level_at(levels, lane)
  }

  @add_shares(first, edit ramped, edit outputs)
  @add_shares(second, edit ramped, edit outputs)
  prove every lane in 0..end {
    written(order, ramped, outputs, lane) == windows.span(lane).low + level_at(levels, lane)
  }

  spec before = outputs
  for block, row in ramped {
    invariant @has_room_for(outputs)
    invariant every lane, at in order {
      outputs.at(at)
        == if lane < block * lanes { ramped[lane / lanes][lane % lanes] } else { before.at(at) }
    }

    @put_row(block, row, edit outputs, false)
  }

  prove every lane in 0..end {
    written(order, [], outputs, lane) == written(order, ramped, before, lane)
  }

  outputs
}

// What the blocks with ramps give without their shares.
inline fn ramped_outputs(curves: Curves, windows: Windows, prices: Prices) -> List<Levels> {
  proved require curves.block_count() == windows.all().size
  claim result.size == windows.ramped.size
  claim every lane in 0..result.size * lanes {
    spec span = windows.span(lane)
    result[lane / lanes][lane % lanes]
      == span.low + prices.settle(span, dearest_of(curves.ranges, lane / lanes))
  }

  claim never panics

  var ramped = List<Levels>()
  ramped.reserve_exact(windows.ramped.size)
  for block, window in windows.ramped {
    proof windows.ramped_has_spans(block)
    dearest = curves.dearest_in(block)
    ramped.push(
      if dearest < prices.reserved {
        plus(window.low, window.width)
      } else if dearest < prices.free {
        plus(window.low, window.free)
      } else {
        window.low
      }
    )
  }

  ramped
}

inline fn Market.add_shares(self, shares: Shares, edit ramped: [Levels], edit outputs: Outputs) {
  spec order = @participant_by_lane
  spec end = @limits.windows.size * lanes
  proved require @has_room_for(outputs) and shares.fit(@limits.windows.size)
  proved require every lane in 0..end {
    written(order, ramped, outputs, lane) + shares.of(lane) <= terawatt
  }

  proved require every lane in order.size..end { shares.of(lane) == 0 }
  claim @has_room_for(outputs) and ramped.size == old ramped.size
  claim every lane in 0..end {
    written(order, ramped, outputs, lane)
      == written(order, old ramped, old outputs, lane) + shares.of(lane)
  }

  claim never panics

  for row, block in shares.blocks {
    invariant every lane in 0..end {
      written(order, ramped, outputs, lane)
        == written(order, old ramped, old outputs, lane)
          + (if position_in(shares.blocks, lane / lanes) < row { shares.of(lane) } else { 0 })
    }

    levels = shares.rows[row]
    prove every k in 0..lanes {
      levels[k] == shares.of(block * lanes + k)
        and written(order, ramped, outputs, block * lanes + k) + levels[k] <= terawatt
    }

    if block < ramped.size {
      ramped[block] = plus(ramped[block], levels)
    } else {
      @put_row(block, levels, edit outputs, true)
    }
  }
}

// Makes a block's row its participants' outputs, or adds it to them.
inline fn Market.put_row(self, block: Size, row: Levels, edit outputs: Outputs, adds: Bool) {
  spec order = @participant_by_lane
  proved require @has_room_for(outputs) and block < @limits.windows.size
  proved require if adds {
    every k in 0..lanes {
      written(order, [], outputs, block * lanes + k) + row[k] <= terawatt
    }
  }

  claim @has_room_for(outputs)
  claim every lane, at in order {
    spec was = (old outputs).at(at)
    outputs.at(at)
      == if lane / lanes != block {
        was
      } else if adds {
        was + row[lane % lanes]
      } else {
        row[lane % lanes]
      }
  }

  claim never panics

  for k, participant in @participant_by_lane.chunk_up_to(block, lanes) {
    invariant every lane, at in order {
      spec was = (old outputs).at(at)
      outputs.at(at)
        == if not (block * lanes <= lane < block * lanes + k) {
          was
        } else if adds {
          was + row[lane % lanes]
        } else {
          row[lane % lanes]
        }
    }

    if adds {
      outputs.of(participant) += Int(row[k])
    } else {
      outputs.of(participant) = Int(row[k])
    }
  }
}

inline fn Outputs.of(self, participant: Size) -> edit Kw {
  if participant < @generators.size {
    @generators[participant]
  } else {
    @loads[participant - @generators.size]
  }
}

// What some blocks give in one band.
type Shares { blocks: List<Size> = [], rows: List<Levels> = [] }

// The blocks that replied to the search's last trial give all of the band that's below its price,
// and share the rest of the target.
fn Market.shares(
  self,
  windows: Windows,
  search: Search,
  trial: Trial,
  band: Band,
  target: Int,
  names: Names,
) -> Shares {
  spec bids = bids_of(@curves, windows)
  proved require @fits(windows) and @serves(names.generators, names.loads)
  proved require identical(search.curves, @curves) and identical(search.windows, windows)
  proved require search.has_replies(trial.price) and is_true(trial, bids)
  proved require bids.supply(band, trial.price - 1) < target <= bids.supply(band, trial.price)
  claim result.share_out(@curves, windows, band, trial.price, target)
  claim never panics

  (blocks, order) = (search.blocks, @participant_by_lane)
  (below, offers) = split_replies(windows, search, band, proof_only(trial.price))
  proof offers_add_up(@curves, windows, blocks, band, trial.price, below, offers)
  proof bids.bands_add_up(trial.price - 1)
  prove every at, row in offers {
    every k in 0..lanes { row[k] == 0 or blocks[at] * lanes + k < order.size }
  }

  at_price = sharing.share(target - band.of(trial.below), offers, place => {
    participants.name_of(
      names.generators,
      names.loads,
      order[blocks[place / lanes] * lanes + place % lanes],
    )
  })

  spec cheaper = below
  shares = Shares { blocks, rows: added(below, at_price) }
  proof shares_are_allotted(@curves, windows, shares, band, trial.price, cheaper, offers, at_price)
  shares
}

// Returns what each reply has in the band below the trial's price, and what it offers at that
// price.
simd fn split_replies(
  windows: Windows,
  search: Search,
  band: Band,
  price: ProofOnly<Price>,
) -> (List<Levels>, List<Levels>) {
  proved require identical(search.windows, windows) and search.has_replies(price)
  claim are_split(search.bids(), search.blocks, band, price, result.0, result.1)
  claim never panics

  var cheaper = List<Levels>(), offers = List<Levels>()
  cheaper.reserve_exact(search.blocks.size)
  offers.reserve_exact(search.blocks.size)
  for at, block in search.blocks {
    invariant are_split(search.bids(), search.blocks[..at], band, price, cheaper, offers)

    (window, reply) = (windows.of(block), search.replies[at])
    (below, up_to) = (in_band(band, window, reply.below), in_band(band, window, reply.up_to))
    prove every k in 0..lanes {
      spec bid = search.bids().at(block * lanes + k)
      below[k] == bid.gives(band, price - 1)
        and up_to[k] == bid.gives(band, price)
        and below[k] <= up_to[k]
    } by {
      model.lane_is_settled(search.curves, windows, price, block * lanes + k)
    }

    var offer: Levels = [0; lanes]
    for k in 0..lanes { offer[k] = up_to[k] - below[k] }
    cheaper.push(below)
    offers.push(offer)
  }

  (cheaper, offers)
}

inline fn in_band(band: Band, window: Window, levels: Levels) -> Levels {
  claim every k in 0..lanes { result[k] == band.part(levels[k], window.free[k]) }
  claim never panics

  free = free_part(window, levels)
  var reserved: Levels = [0; lanes]
  for k in 0..lanes { reserved[k] = levels[k].saturating_sub(window.free[k]) }
  match band {
    :all => levels
    :free => free
    :reserved => reserved
  }
}

simd fn added(take rows: List<Levels>, more: [Levels]) -> List<Levels> {
  proved require rows.size == more.size
  proved require every at, row in more {
    every k in 0..lanes { rows[at][k] + row[k] <= terawatt }
  }

  claim result.size == more.size
  claim every at, row in more {
    every k in 0..lanes { result[at][k] == rows[at][k] + row[k] }
  }

  claim never panics

  for at in 0..rows.size { rows[at] = plus(rows[at], more[at]) }

  rows
}

inline fn plus(a: Levels, b: Levels) -> Levels {
  proved require every k in 0..lanes { a[k] + b[k] <= terawatt }
  claim every k in 0..lanes { result[k] == a[k] + b[k] }
  claim never panics

  var sum: Levels = [0; lanes]
  for k in 0..lanes { sum[k] = a[k] + b[k] }
  sum
}

// The room that's used up if the blocks that replied to the search's last trial give `rows` above
// their lows, and the other blocks give all that's below its price.
simd fn used_room(windows: Windows, search: Search, trial: Trial, rows: [Levels]) -> Int {
  spec bids = search.bids()
  spec levels = allotted_rows(search.curves, windows, trial.price, search.blocks, rows)
  proved require identical(search.windows, windows) and search.has_replies(trial.price)
  proved require is_true(trial, bids) and rows.size == search.blocks.size
  claim result == bids.used(levels)
  claim never panics

  var before = Sum(), after = Sum()
  spec var rows_before = List<Levels>(), rows_after = List<Levels>()
  for at, block in search.blocks {
    invariant are_used(bids, search.blocks, trial.price, rows, rows_before, rows_after)
      and rows_before.size == at
    invariant before.value() == kw_in(rows_before) and after.value() == kw_in(rows_after)

    was = in_band(:reserved, windows.of(block), search.replies[at].below)
    now = in_band(:reserved, windows.of(block), rows[at])
    before.add(was)
    after.add(now)
    spec rows_before = rows_before + [was]
    spec rows_after = rows_after + [now]
  }

  proof used_adds_up(
    search.curves, windows, trial.price, search.blocks, rows, levels, rows_before, rows_after,
  )
  proof bids.bands_add_up(trial.price - 1)
  Band.reserved.of(trial.below) - before.total() + after.total()
}
