// The search for the price at which the participants' responses add up to a target.

import ./curves { Curves, Row, lanes, packing_key }
import ./participants { Generator, Load, Price }
import ./sharing { Offer }

// The participants' curves, one to a lane.
pub type Market {
  curves: Curves,
  lane_by_participant: List<Size>,
  participant_by_lane: List<Size>,

  // The prices at which the blocks begin and end, in order. There are none if there are no
  // segments.
  corners: List<Price>,
}
  claim @corners.is_sorted()

// A number of kilowatts for each lane.
pub type Levels { rows: List<Row> }

// The price is that of the dearest kilowatt above the lows, if any was needed.
pub data Balance { levels: Levels, price: Price? }

// The generators are the first participants, and the loads follow them.
pub fn Market.new(generators: [Generator], loads: [Load]) -> Market {
  var order = List<(Int, Size)>()
  order.reserve_exact(generators.size + loads.size)
  for generator in generators { order.push((packing_key(generator.curve), order.size)) }
  for load in loads { order.push((packing_key([load.offer()]), order.size)) }
  order.sort_by_int(((key, _)) => key)
  participant_by_lane: List<Size> = order.map(((_, participant)) => participant)

  var curves = Curves(), lane_by_participant = List<Size>.filled(order.size, 0)
  for lane, participant in participant_by_lane {
    lane_by_participant[participant] = lane
    if participant < generators.size {
      curves.add(generators[participant].curve)
    } else {
      curves.add([loads[participant - generators.size].offer()])
    }
  }

  var corners = List<Price>()
  for block in curves.blocks {
    if block.cheapest <= block.dearest { corners.extend([block.cheapest, block.dearest]) }
  }

  corners.sort_by_int(price => price)
  Market { curves, lane_by_participant, participant_by_lane, corners }
}

// The lane of the curve that was at this position when the market was made.
pub fn Market.lane_of(self, participant: Size) -> Size { @lane_by_participant[participant] }

pub fn Market.zeros(self) -> Levels {
  Levels { rows: List.filled(@curves.blocks.size, [0; lanes]) }
}

pub fn Levels.get(self, lane: Size) -> Int { @rows[lane / lanes][lane % lanes] }

pub fn Levels.set(edit self, lane: Size, kw: Int) { @rows[lane / lanes][lane % lanes] = u32(kw) }

pub simd fn Levels.total(self) -> Int {
  var total = 0
  for row in @rows { total += sum_of(row) }
  total
}

// The larger of the two, in each lane.
pub simd fn Levels.at_least(take self, floor: Levels) -> Levels {
  for at in 0..@rows.size {
    (row, other) = (@rows[at], floor.rows[at])
    var larger: Row = [0; lanes]
    for k in 0..lanes { larger[k] = max(row[k], other[k]) }
    @rows[at] = larger
  }

  self
}

// Adds to each lane the amount by which `levels` exceeds `line`.
pub simd fn Levels.plus_excess(take self, levels: Levels, line: Levels) -> Levels {
  for at in 0..@rows.size {
    (row, top, bottom) = (@rows[at], levels.rows[at], line.rows[at])
    var sum: Row = [0; lanes]
    for k in 0..lanes { sum[k] = row[k] + (top[k] - bottom[k]) }
    @rows[at] = sum
  }

  self
}

inline fn sum_of(row: Row) -> Int {
  var total = 0
  for k in 0..lanes { total += row[k] }
  total
}

// Finds the cheapest levels from `low` to `high` that add up to `target`. No lane's high may be
// below its low, or past the end of its curve. `is_before` settles ties, as sharing.share says.
pub fn Market.balance(
  self,
  take low: Levels,
  take high: Levels,
  target: Int,
  is_before: fn(Size, Size) -> Bool,
) -> Balance {
  claim terminates

  (low_total, high_total) = (low.total(), high.total())
  if not (low_total <= target <= high_total) { panic("the target is in reach") }
  if target == low_total { return Balance { levels: low, price: none } }

  var bracket = Bracket {
    below: Side { price: @corners[0] - 1, total: low_total, rows: take low.rows },
    above: Side { price: @corners[@corners.size - 1], total: high_total, rows: take high.rows },
    unsettled: List.filled_by(@curves.blocks.size, block => block),
  }

  var responses = @zeros().rows
  while bracket.above.price - bracket.below.price > 1 {
    decreases bracket.above.price - bracket.below.price

    price = @next_trial(bracket.below.price, bracket.above.price)
    bracket.try_price(@curves, price, target, edit responses)
  }

  price = bracket.above.price
  Balance { levels: @share_the_rest(bracket, target, is_before), price }
}

// Most offers lie in a small part of the range of prices, far below the dearest load's. So a trial
// halves the corners that are left, and only halves the range itself once there are none.
fn Market.next_trial(self, below: Int, above: Int) -> Int {
  claim if above - below > 1 { below < result < above }

  first = @corners.partition_point(price => price <= below)
  end = @corners.partition_point(price => price < above)
  if first < end { @corners[(first + end) / 2] } else { below + (above - below) / 2 }
}

// Every lane's response to a price, and their total.
type Side { price: Int, total: Int, rows: List<Row> }

// The responses fall short of the target at one price, and reach it at the other. Responses never
// fall as the price rises, so a block whose two sides agree is settled, and is never read again.
type Bracket { below: Side, above: Side, unsettled: List<Size> }

// Moves one side of the bracket to `price`. `responses` is scratch space, with a row for each
// block.
simd fn Bracket.try_price(
  edit self,
  curves: Curves,
  price: Price,
  target: Int,
  edit responses: [Row],
) {
  claim (@below.price == price and @above.price == old @above.price)
    or (@above.price == price and @below.price == old @below.price)

  var total = @below.total
  for at, block in @unsettled {
    (low, high) = (@below.rows[block], @above.rows[block])
    var response = curves.response(block, price), gain: Row = [0; lanes]
    for k in 0..lanes {
      response[k] = min(max(response[k], low[k]), high[k])
      gain[k] = response[k] -% low[k]
    }

    responses[at] = response
    total += sum_of(gain)
  }

  if total < target {
    @below.move_to(price, total, responses, @above, edit @unsettled)
  } else {
    @above.move_to(price, total, responses, @below, edit @unsettled)
  }
}

// Takes the responses of the unsettled blocks, and drops those that now agree with the other side.
inline fn Side.move_to(
  edit self,
  price: Price,
  total: Int,
  responses: [Row],
  other: Side,
  edit unsettled: List<Size>,
) {
  var kept = 0
  for at in 0..unsettled.size {
    block = unsettled[at]
    (response, opposite) = (responses[at], other.rows[block])
    var difference: u32 = 0
    for k in 0..lanes { difference |= response[k] ^ opposite[k] }
    @rows[block] = response
    unsettled[kept] = block
    kept += Int(difference != 0)
  }

  unsettled.truncate(kept)
  (@price, @total) = (price, total)
}

// The bracket's prices are one apart, so all the kilowatts between its sides cost the same.
fn Market.share_the_rest(
  self,
  take bracket: Bracket,
  target: Int,
  is_before: fn(Size, Size) -> Bool,
) -> Levels {
  var offers = List<Offer>(), offering_lanes = List<Size>()
  for block in bracket.unsettled {
    for k in 0..lanes {
      kw = bracket.above.rows[block][k] - bracket.below.rows[block][k]
      if kw == 0 { continue }
      offers.push(Offer { kw, participant: @participant_by_lane[block * lanes + k] })
      offering_lanes.push(block * lanes + k)
    }
  }

  // allow(slow-guard): Its check adds up the offers once, which is less work than sharing them.
  shares = sharing.share(target - bracket.below.total, offers, is_before)
  var levels = Levels { rows: take bracket.below.rows }
  for at, lane in offering_lanes { levels.set(lane, levels.get(lane) + shares[at]) }
  levels
}
