// The windows of one of the caller's lists, in the order of that list.
//
// Most participants are in a block that's wholly above or below an hour's price. One pass over a
// roster writes their outputs, which is much faster than fetching each from its lane.

import ./curves { Curves, Mark, lanes }
import ./participants { Kw, max_price }
import ./windows { Levels, Limits, Window, plus }

// The outputs of 16 participants with nothing above their lows, with all that they have free, and
// with everything. `dearest` is the dearest price in each one's block.
pub data Choices { dearest: [Mark; lanes], low: Levels, line: Levels, high: Levels }

// The price of an hour's free kilowatts, and of those that use up reserve, which is never higher.
// One that isn't needed is below every block.
pub data Prices { free: Mark = -max_price - 1, reserved: Mark = -max_price - 1 }

pub inline fn Choices.new(window: Window, dearest: [Mark; lanes]) -> Choices {
  Choices {
    dearest,
    low: window.low,
    line: plus(window.low, window.free),
    high: plus(window.low, window.width),
  }
}

// The lows, plus each band that's in a block wholly below its price.
pub inline fn Choices.at(self, prices: Prices) -> Levels {
  (dearest, line, high) = (copy @dearest, copy @line, copy @high)
  var levels = @low
  for k in 0..lanes {
    levels[k] = if dearest[k] < prices.free { line[k] } else { levels[k] }
  }

  for k in 0..lanes {
    levels[k] = if dearest[k] < prices.reserved { high[k] } else { levels[k] }
  }

  levels
}

pub type Roster { size: Size, rows: List<Choices> }

pub simd fn Roster.new(lane_by_place: [Size], curves: Curves, limits: Limits) -> Roster {
  var rows = List<Choices>()
  rows.reserve_exact(lane_by_place.size.ceil_div(lanes))
  for neighbors in lane_by_place.chunks(lanes) {
    var window = Window {}, dearest: [Mark; lanes] = [0; lanes]
    for k in 0..min(neighbors.size, lanes) {
      (block, lane) = (neighbors[k] / lanes, neighbors[k] % lanes)
      dearest[k] = curves.dearest_in(block)
      window.low[k] = limits.windows[block].low[lane]
      window.width[k] = limits.windows[block].width[lane]
      window.free[k] = limits.windows[block].free[lane]
    }

    rows.push(Choices(window, dearest))
  }

  Roster { size: lane_by_place.size, rows }
}

// Everyone's choice at these prices, as though no ramp were binding.
pub simd fn Roster.outputs(self, prices: Prices) -> List<Kw> {
  var outputs = List<Kw>()
  outputs.reserve_exact(@rows.size * lanes)
  for choices in @rows {
    levels = choices.at(prices)
    var row: [Kw; lanes] = [0; lanes]
    for k in 0..lanes { row[k] = Int(levels[k]) }
    outputs.extend(row)
  }

  outputs.truncate(@size)
  outputs
}
