// Gives each participant a lane, and balances the lanes while keeping room for emergencies.

import ./curves { Curves, lanes, packing_key }
import ./estimate { Trial }
import ./participants { Generator, Kw, Load, Price }
import ./search { Search, free_part }
import ./sharing
import ./windows { Band, Levels, Limits, Sum, Window, Windows }

// The generators are the first participants, and the loads follow them.
pub type Market {
  curves: Curves,
  pub readonly limits: Limits,
  lane_by_participant: List<Size>,
  participant_by_lane: List<Size>,
}

pub fn Market.new(generators: [Generator], loads: [Load]) -> Market {
  (participant_by_lane, ramped) = packing_order(generators, loads)
  count = participant_by_lane.size
  var curves = Curves(), limits = Limits(count, ramped)
  var lane_by_participant = List<Size>.filled(count, 0)
  for lane, at in participant_by_lane {
    lane_by_participant[at] = lane
    if at < generators.size {
      generator = generators[at]
      curves.add(generator.curve)
      limits.set(lane, generator.min_kw, generator.max_kw, generator.max_reserve_kw)
      if lane < ramped {
        limits.set_ramps(lane, at, generator.ramp_up_kw, generator.ramp_down_kw)
      }
    } else {
      // A load that's still on doesn't count as reserve.
      load = loads[at - generators.size]
      curves.add([load.offer()])
      limits.set(lane, 0, load.kw, 0)
    }
  }

  curves.finish()
  Market { curves, limits, lane_by_participant, participant_by_lane }
}

// Returns the participant for each lane, and the number that have ramps, who come first.
fn packing_order(generators: [Generator], loads: [Load]) -> (List<Size>, Size) {
  var order = List<(Int, Size)>(), ramped = 0
  order.reserve_exact(generators.size + loads.size)
  for generator in generators {
    ramped += Int(generator.has_ramps())
    order.push((packing_key(generator.curve) - (Int(generator.has_ramps()) << 60), order.size))
  }

  for load in loads { order.push((packing_key([load.offer()]), order.size)) }
  order.sort_by_int(((key, _)) => key)
  (order.map(((_, participant)) => participant), ramped)
}

// What each lane gives, and the reserve that this leaves. The price is that of the dearest kilowatt
// above the lows, if any was needed.
pub type Balance { levels: List<Levels>, pub readonly price: Price?, pub readonly reserve_kw: Int }

// What the participants from `first` up to `end` give.
pub simd fn Market.outputs(self, balance: Balance, first: Size, end: Size) -> List<Kw> {
  @lane_by_participant[first..end].map(lane => Int(balance.levels[lane / lanes][lane % lanes]))
}

// Finds the cheapest levels that add up to `supply` and leave `wanted` kilowatts of reserve, or as
// much of it as any levels could. `is_before` settles ties, as sharing.share says.
pub fn Market.balance(
  self,
  windows: Windows,
  supply: Int,
  wanted: Int,
  is_before: fn(Size, Size) -> Bool,
) -> Balance {
  (most, needed) = (windows.most(), supply - windows.low_kw)
  room = most.all - most.free
  if needed == 0 {
    return Balance { levels: @levels_below(windows, none, none), price: none, reserve_kw: room }
  }

  // This is how much of the room may be used up.
  ration = max(room - wanted, max(needed - most.free, 0))
  var search = Search(@curves, windows)
  cheapest = search.find(:all, needed, ration)
  if Band.reserved.of(cheapest.below) <= ration {
    var levels = @levels_below(windows, cheapest.price, cheapest.price)
    @add_shares(edit levels, @shares(windows, search, cheapest, :all, needed, is_before))
    reserve_kw = room - used_room(windows, search, cheapest, levels)
    if reserve_kw >= room - ration { return Balance { levels, price: cheapest.price, reserve_kw } }
  }

  // The kilowatts that use up room are rationed, so they get a price of their own. That price is
  // never the higher of the two, so nobody skips a cheaper kilowatt to give a dearer one.
  var rationed_price: Price? = none, rationed = Shares {}
  if ration > 0 {
    trial = search.find(:reserved, ration)
    rationed_price = trial.price
    rationed = @shares(windows, search, trial, :reserved, ration, is_before)
  }

  trial = search.find(:free, needed - ration)
  var levels = @levels_below(windows, trial.price, rationed_price)
  @add_shares(edit levels, rationed)
  @add_shares(edit levels, @shares(windows, search, trial, :free, needed - ration, is_before))

  // If the prices are the same, a lane's share of the ration may fit in what it has free.
  used = if rationed_price == trial.price {
    used_room(windows, search, trial, levels)
  } else {
    ration
  }

  Balance { levels, price: trial.price, reserve_kw: room - used }
}

// The lows, plus the free and the reserved kilowatts of the blocks that lie wholly below each
// price.
simd fn Market.levels_below(
  self,
  windows: Windows,
  free_price: Price?,
  reserved_price: Price?,
) -> List<Levels> {
  (free_below, reserved_below) =
    (free_price else Int.min_value(), reserved_price else Int.min_value())
  var levels = List<Levels>()
  levels.reserve_exact(@curves.block_count())
  for block in 0..@curves.block_count() {
    (window, dearest) = (windows.of(block), Int(@curves.dearest_in(block)))
    var row = window.low
    if dearest < reserved_below {
      for k in 0..lanes { row[k] += window.width[k] }
    } else if dearest < free_below {
      for k in 0..lanes { row[k] += window.free[k] }
    }

    levels.push(row)
  }

  levels
}

// What some blocks give in one band: all that's below its price, and a share of what's at it.
type Shares { blocks: List<Size> = [], below: List<Levels> = [], at_price: List<Levels> = [] }

// Divides a target among the blocks that replied to the search's last trial.
fn Market.shares(
  self,
  windows: Windows,
  search: Search,
  trial: Trial,
  band: Band,
  target: Int,
  is_before: fn(Size, Size) -> Bool,
) -> Shares {
  (below, offers) = split_replies(windows, search, band)
  at_price = sharing.share(target - band.of(trial.below), offers, (a, b) => {
    is_before(@participant_at(search, a), @participant_at(search, b))
  })

  Shares { blocks: search.blocks, below, at_price }
}

fn Market.participant_at(self, search: Search, place: Size) -> Size {
  @participant_by_lane[search.blocks[place / lanes] * lanes + place % lanes]
}

// Returns what each reply has in the band below the trial's price, and what it offers at that
// price.
simd fn split_replies(
  windows: Windows,
  search: Search,
  band: Band,
) -> (List<Levels>, List<Levels>) {
  var cheaper = List<Levels>(), offers = List<Levels>()
  cheaper.reserve_exact(search.blocks.size)
  offers.reserve_exact(search.blocks.size)
  for at, block in search.blocks {
    (window, reply) = (windows.of(block), search.replies[at])
    (below, up_to) = (in_band(band, window, reply.below), in_band(band, window, reply.up_to))
    var offer: Levels = [0; lanes]
    for k in 0..lanes { offer[k] = up_to[k] - below[k] }
    cheaper.push(below)
    offers.push(offer)
  }

  (cheaper, offers)
}

inline fn in_band(band: Band, window: Window, levels: Levels) -> Levels {
  free = free_part(window, levels)
  var reserved: Levels = [0; lanes]
  for k in 0..lanes { reserved[k] = levels[k].saturating_sub(window.free[k]) }
  match band {
    :all => levels
    :free => free
    :reserved => reserved
  }
}

simd fn Market.add_shares(self, edit levels: [Levels], shares: Shares) {
  for at, block in shares.blocks {
    (row, below, share) = (levels[block], shares.below[at], shares.at_price[at])
    var sum: Levels = [0; lanes]
    for k in 0..lanes { sum[k] = row[k] + below[k] + share[k] }
    levels[block] = sum
  }
}

// The room that `levels` use up, if all their bands have the price of the search's last trial.
simd fn used_room(windows: Windows, search: Search, trial: Trial, levels: [Levels]) -> Int {
  var before = Sum(), after = Sum()
  for at, block in search.blocks {
    (window, row) = (windows.of(block), levels[block])
    var given: Levels = [0; lanes]
    for k in 0..lanes { given[k] = row[k].saturating_sub(window.low[k]) }
    before.add(in_band(:reserved, window, search.replies[at].below))
    after.add(in_band(:reserved, window, given))
  }

  Band.reserved.of(trial.below) - before.total() + after.total()
}
