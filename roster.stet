// The windows of one of the caller's lists, in the order of that list.
//
// Most participants are in a block that's wholly above or below an hour's price. One pass over a
// roster writes their outputs, which is much faster than fetching each from its lane.

import ./curves { Curves, Mark, lanes }
import ./participants { Kw, max_price }
import ./windows { Levels, Limits }

// The outputs of 16 participants with nothing above their lows, with all that they have free, and
// with everything. `dearest` is the dearest price in each one's block.
type Choices {
  dearest: [Mark; lanes] = [0; lanes],
  low: Levels = [0; lanes],
  line: Levels = [0; lanes],
  high: Levels = [0; lanes],
}

// The price of an hour's free kilowatts, and of those that use up reserve, which is never higher.
// One that isn't needed is below every block.
pub data Prices { free: Mark = -max_price - 1, reserved: Mark = -max_price - 1 }

// The lows, plus each band that's in a block wholly below its price.
inline fn Choices.at(self, prices: Prices) -> Levels {
  (dearest, line, high) = (copy @dearest, copy @line, copy @high)
  var levels = @low
  for k in 0..lanes {
    levels[k] = if dearest[k] < prices.free { line[k] } else { levels[k] }
  }

  for k in 0..lanes {
    levels[k] = if dearest[k] < prices.reserved { high[k] } else { levels[k] }
  }

  levels
}

pub type Roster { size: Size, rows: List<Choices> }

pub fn Roster.new(size: Size, lane_of: fn(Size) -> Size, curves: Curves, limits: Limits) -> Roster {
  var rows = List.filled(size.ceil_div(lanes), Choices {})
  for at in 0..size {
    lane = lane_of(at)
    (window, k) = (limits.windows[lane / lanes], lane % lanes)
    edit choices = rows[at / lanes]
    choices.dearest[at % lanes] = curves.dearest_in(lane / lanes)
    choices.low[at % lanes] = window.low[k]
    choices.line[at % lanes] = window.low[k] + window.free[k]
    choices.high[at % lanes] = window.low[k] + window.width[k]
  }

  Roster { size, rows }
}

pub inline fn Roster.low_of(self, at: Size) -> Kw { Int(@rows[at / lanes].low[at % lanes]) }

pub inline fn Roster.set_high(edit self, at: Size, line: Kw, high: Kw) {
  edit choices = @rows[at / lanes]
  (choices.line[at % lanes], choices.high[at % lanes]) = (u32(line), u32(high))
}

// Everyone's choice at these prices, as though no ramp were binding.
pub simd fn Roster.outputs(self, prices: Prices) -> List<Kw> {
  var outputs = List<Kw>()
  outputs.reserve_exact(@rows.size * lanes)
  for choices in @rows {
    levels = choices.at(prices)
    var row: [Kw; lanes] = [0; lanes]
    for k in 0..lanes { row[k] = Int(levels[k]) }
    outputs.extend(row)
  }

  outputs.truncate(@size)
  outputs
}
