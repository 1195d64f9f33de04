// Balances the market while keeping room for emergencies.

part of market

// What each generator and each load gives, and the reserve that this leaves. The price is that of
// the dearest kilowatt above the lows, if any was needed.
pub data Balance { outputs: Outputs, price: Price?, reserve_kw: Int }

pub data Outputs { generators: List<Kw>, loads: List<Kw> }

// Finds the cheapest levels that add up to `supply` and leave `wanted` kilowatts of reserve, or as
// much of it as any levels could. Names settle ties, as sharing.share says.
pub fn Market.balance(
  self,
  windows: Windows,
  supply: Int,
  wanted: Int,
  name_of: fn(Size) -> Str,
) -> Balance {
  (most, needed) = (windows.most, supply - windows.low_kw)
  room = most.all - most.free
  if needed == 0 {
    return Balance {
      outputs: @outputs(windows, Prices {}, Shares {}, Shares {}),
      price: none,
      reserve_kw: room,
    }
  }

  // This is how much of the room may be used up.
  ration = max(room - wanted, max(needed - most.free, 0))
  var search = Search(@curves, windows)
  cheapest = search.find(:all, needed, ration)
  if Band.reserved.of(cheapest.below) <= ration {
    shares = @shares(windows, search, cheapest, :all, needed, name_of)
    used = used_room(windows, search, cheapest, shares.rows)
    if used <= ration {
      prices = Prices { free: i32(cheapest.price), reserved: i32(cheapest.price) }
      outputs = @outputs(windows, prices, shares, Shares {})
      return Balance { outputs, price: cheapest.price, reserve_kw: room - used }
    }
  }

  // The kilowatts that use up room are rationed, so they get a price of their own. That price is
  // never the higher of the two, so nobody skips a cheaper kilowatt to give a dearer one.
  var prices = Prices {}, rationed = Shares {}
  if ration > 0 {
    trial = search.find(:reserved, ration)
    prices.reserved = i32(trial.price)
    rationed = @shares(windows, search, trial, :reserved, ration, name_of)
  }

  trial = search.find(:free, needed - ration)
  prices.free = i32(trial.price)
  free = @shares(windows, search, trial, :free, needed - ration, name_of)

  // If the prices are the same, a lane's share of the ration may fit in what it has free.
  var used = ration
  if prices.free == prices.reserved {
    used = used_room(windows, search, trial, added(free.rows, rationed.rows))
  }

  Balance {
    outputs: @outputs(windows, prices, free, rationed),
    price: trial.price,
    reserve_kw: room - used,
  }
}

// The rosters have most of the outputs. That leaves the blocks with ramps, and those with shares.
simd fn Market.outputs(
  self,
  windows: Windows,
  prices: Prices,
  first: Shares,
  second: Shares,
) -> Outputs {
  var outputs = Outputs { generators: @generators.outputs(prices), loads: @loads.outputs(prices) }
  var ramped = List<Levels>()
  ramped.reserve_exact(windows.ramped.size)
  for block, window in windows.ramped {
    dearest = @curves.dearest_in(block)
    ramped.push(
      if dearest < prices.reserved {
        plus(window.low, window.width)
      } else if dearest < prices.free {
        plus(window.low, window.free)
      } else {
        window.low
      }
    )
  }

  @add_shares(first, edit ramped, edit outputs)
  @add_shares(second, edit ramped, edit outputs)
  for block, levels in ramped {
    for k, at in @participant_by_lane.chunk_up_to(block, lanes) { outputs.of(at) = Int(levels[k]) }
  }

  outputs
}

inline fn Market.add_shares(self, shares: Shares, edit ramped: [Levels], edit outputs: Outputs) {
  for row, block in shares.blocks {
    levels = shares.rows[row]
    if block < ramped.size {
      ramped[block] = plus(ramped[block], levels)
    } else {
      for k, at in @participant_by_lane.chunk_up_to(block, lanes) {
        outputs.of(at) += Int(levels[k])
      }
    }
  }
}

inline fn Outputs.of(self, participant: Size) -> edit Kw {
  if participant < @generators.size {
    @generators[participant]
  } else {
    @loads[participant - @generators.size]
  }
}

// What some blocks give in one band.
type Shares { blocks: List<Size> = [], rows: List<Levels> = [] }

// The blocks that replied to the search's last trial give all of the band that's below its price,
// and share the rest of the target.
fn Market.shares(
  self,
  windows: Windows,
  search: Search,
  trial: Trial,
  band: Band,
  target: Int,
  name_of: fn(Size) -> Str,
) -> Shares {
  blocks = search.blocks
  (below, offers) = split_replies(windows, search, band)

  // allow(slow-guard): Its check adds up the offers once, which is less work than sharing them.
  at_price = sharing.share(target - band.of(trial.below), offers, place => {
    name_of(@participant_at(blocks, place))
  })

  Shares { blocks: search.blocks, rows: added(below, at_price) }
}

fn Market.participant_at(self, blocks: [Size], place: Size) -> Size {
  @participant_by_lane[blocks[place / lanes] * lanes + place % lanes]
}

// Returns what each reply has in the band below the trial's price, and what it offers at that
// price.
simd fn split_replies(
  windows: Windows,
  search: Search,
  band: Band,
) -> (List<Levels>, List<Levels>) {
  var cheaper = List<Levels>(), offers = List<Levels>()
  cheaper.reserve_exact(search.blocks.size)
  offers.reserve_exact(search.blocks.size)
  for at, block in search.blocks {
    (window, reply) = (windows.of(block), search.replies[at])
    (below, up_to) = (in_band(band, window, reply.below), in_band(band, window, reply.up_to))
    var offer: Levels = [0; lanes]
    for k in 0..lanes { offer[k] = up_to[k] - below[k] }
    cheaper.push(below)
    offers.push(offer)
  }

  (cheaper, offers)
}

inline fn in_band(band: Band, window: Window, levels: Levels) -> Levels {
  free = free_part(window, levels)
  var reserved: Levels = [0; lanes]
  for k in 0..lanes { reserved[k] = levels[k].saturating_sub(window.free[k]) }
  match band {
    :all => levels
    :free => free
    :reserved => reserved
  }
}

simd fn added(take rows: List<Levels>, more: [Levels]) -> List<Levels> {
  for at in 0..rows.size { rows[at] = plus(rows[at], more[at]) }
  rows
}

inline fn plus(a: Levels, b: Levels) -> Levels {
  var sum: Levels = [0; lanes]
  for k in 0..lanes { sum[k] = a[k] + b[k] }
  sum
}

// The room that's used up if the blocks that replied to the search's last trial give `rows` above
// their lows, and the other blocks give all that's below its price.
simd fn used_room(windows: Windows, search: Search, trial: Trial, rows: [Levels]) -> Int {
  var before = Sum(), after = Sum()
  for at, block in search.blocks {
    before.add(in_band(:reserved, windows.of(block), search.replies[at].below))
    after.add(in_band(:reserved, windows.of(block), rows[at]))
  }

  Band.reserved.of(trial.below) - before.total() + after.total()
}
