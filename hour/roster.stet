// The windows of one of the caller's lists, in the order of that list.
//
// Most participants are in a block that's wholly above or below an hour's price. One pass over a
// roster writes their outputs, which is much faster than fetching each from its lane.

import ../participants { Kw, max_price }
import ./curves { Curves, Mark, dearest_of, lanes }
import ./windows { Levels, Limits, Span }

// The outputs of 16 participants with nothing above their lows, with all that they have free, and
// with everything. `dearest` is the dearest price in each one's block.
type Choices {
  dearest: [Mark; lanes] = [0; lanes],
  low: Levels = [0; lanes],
  line: Levels = [0; lanes],
  high: Levels = [0; lanes],
}

spec fn Choices.span(self, k: Int) -> Span {
  require 0 <= k < lanes

  Span { low: @low[k], width: @high[k] - @low[k], free: @line[k] - @low[k] }
}

// The price of an hour's free kilowatts, and of those that use up reserve, which is never higher.
// One that isn't needed is below every block.
pub data Prices { free: Mark = -max_price - 1, reserved: Mark = -max_price - 1 }

// What a lane gives above its low without a share, if `dearest` is the dearest price in its block.
pub spec fn Prices.settle(self, span: Span, dearest: Int) -> Int {
  if dearest < @reserved { span.width } else if dearest < @free { span.free } else { 0 }
}

// The lows, plus each band that's in a block wholly below its price.
inline fn Choices.at(self, prices: Prices) -> Levels {
  claim every k in 0..lanes { result[k] == @low[k] + prices.settle(@span(k), @dearest[k]) }

  (dearest, line, high) = (copy @dearest, copy @line, copy @high)
  var levels = @low
  for k in 0..lanes {
    levels[k] = if dearest[k] < prices.free { line[k] } else { levels[k] }
  }

  for k in 0..lanes {
    levels[k] = if dearest[k] < prices.reserved { high[k] } else { levels[k] }
  }

  levels
}

pub type Roster { pub readonly size: Size, rows: List<Choices> }
  claim @rows.size == @size.ceil_div(lanes)

// One participant's window, and the dearest price in its block.
pub spec data Entry { span: Span = Span {}, dearest: Int = 0 }

pub spec fn Roster.entry(self, at: Int) -> Entry {
  opaque

  entry_in(@rows, at)
}

spec fn entry_in(rows: [Choices], at: Int) -> Entry {
  if not (0 <= at < rows.size * lanes) { return Entry {} }
  Entry { span: rows[at / lanes].span(at % lanes), dearest: rows[at / lanes].dearest[at % lanes] }
}

pub spec fn entry_for(curves: Curves, limits: Limits, lane: Int) -> Entry {
  Entry { span: limits.span(lane), dearest: dearest_of(curves.ranges, lane / lanes) }
}

pub fn Roster.new(size: Size, lane_of: fn(Size) -> Size, curves: Curves, limits: Limits) -> Roster {
  proved require limits.windows.size == curves.block_count()
  proved require every at in 0..size { lane_of(at) < limits.windows.size * lanes }
  claim result.size == size
  claim every at in 0..size { result.entry(at) == entry_for(curves, limits, lane_of(at)) }

  var rows = List.filled(size.ceil_div(lanes), Choices {})
  for at in 0..size {
    invariant rows.size == size.ceil_div(lanes)
    invariant every done in 0..at {
      entry_in(rows, done) == entry_for(curves, limits, lane_of(done))
    }

    lane = lane_of(at)
    proof limits.span_is_in_window(lane)
    (window, k) = (limits.windows[lane / lanes], lane % lanes)
    edit choices = rows[at / lanes]
    choices.dearest[at % lanes] = curves.dearest_in(lane / lanes)
    choices.low[at % lanes] = window.low[k]
    choices.line[at % lanes] = window.low[k] + window.free[k]
    choices.high[at % lanes] = window.low[k] + window.width[k]
  }

  Roster { size, rows }
}

pub inline fn Roster.low_of(self, at: Size) -> Kw {
  proved require at < @size
  claim result == @entry(at).span.low
  claim never panics

  Int(@rows[at / lanes].low[at % lanes])
}

pub inline fn Roster.set_high(edit self, at: Size, line: Kw, high: Kw) {
  spec before = (old self).entry(at)
  spec low = before.span.low
  proved require at < @size
  claim @size == old @size
  claim @entry(at) == Entry { ..before, span: Span { low, width: high - low, free: line - low } }
  claim every other: Size { other == at or @entry(other) == (old self).entry(other) }
  claim never panics

  edit choices = @rows[at / lanes]
  (choices.line[at % lanes], choices.high[at % lanes]) = (u32(line), u32(high))
}

pub inline fn Roster.set(edit self, at: Size, low: Kw, line: Kw, high: Kw) {
  spec span = Span { low, width: high - low, free: line - low }
  proved require at < @size
  claim @size == old @size and @entry(at) == Entry { ..(old self).entry(at), span }
  claim every other: Size { other == at or @entry(other) == (old self).entry(other) }
  claim never panics

  edit choices = @rows[at / lanes]
  choices.low[at % lanes] = u32(low)
  (choices.line[at % lanes], choices.high[at % lanes]) = (u32(line), u32(high))
}

// Everyone's choice at these prices, as though no ramp were binding.
pub simd fn Roster.outputs(self, prices: Prices) -> List<Kw> {
  proved require @size <= participants.max_participants
  claim result.size == @size
  claim every at, kw in result {
    kw == @entry(at).span.low + prices.settle(@entry(at).span, @entry(at).dearest)
  }

  claim never panics

  var outputs = List<Kw>()
  outputs.reserve_exact(@rows.size * lanes)
  for choices in @rows {
    levels = choices.at(prices)
    var row: [Kw; lanes] = [0; lanes]
    for k in 0..lanes { row[k] = Int(levels[k]) }
    outputs.extend(row)
  }

  outputs.truncate(@size)
  outputs
}
