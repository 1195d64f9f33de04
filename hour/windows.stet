// What each lane may give in an hour, worked out a block at a time.

part proofs/windows

import cpu/simd
import ../participants { Kw, max_participants, max_total_kw, terawatt }
import ./curves { lanes, max_blocks }
import ./proofs/sums

// A Kw that fits in a lane.
pub type Level = u32 where it <= terawatt
pub type Levels = [Level; lanes]

// Each lane gives its `low`, and may give up to `width` more. Of that, the first `free` kilowatts
// take nothing from its reserve.
pub data Window { low: Levels = [0; lanes], width: Levels = [0; lanes], free: Levels = [0; lanes] }

// One lane of a window.
pub spec data Span { low: Int = 0, width: Int = 0, free: Int = 0 }

pub spec fn Window.span(self, k: Int) -> Span {
  require 0 <= k < lanes

  Span { low: @low[k], width: @width[k], free: @free[k] }
}

// The span from `low` to `high`, whose last `reserve` kilowatts aren't free.
pub spec fn span_between(low: Int, high: Int, reserve: Int) -> Span {
  Span { low, width: high - low, free: max(high - low - reserve, 0) }
}

// Kilowatts above the lows, and how many of them are free.
pub data Supply { all: Int = 0, free: Int = 0 }

pub spec fn Supply.is_bounded(self) -> Bool { 0 <= @free <= @all <= max_total_kw }

pub spec fn Supply.in_band(self, band: Band) -> Int {
  match band {
    :all => @all
    :free => @free
    :reserved => @all - @free
  }
}

pub fn Supply.plus(self, other: Supply) -> Supply {
  Supply { all: @all + other.all, free: @free + other.free }
}

// The kilowatts above a lane's low that a search counts. Those that aren't free use up its reserve.
pub type Band = all | free | reserved

pub fn Band.of(self, supply: Supply) -> Int {
  match self {
    :all => supply.all
    :free => supply.free
    :reserved => supply.all - supply.free
  }
}

// The part of a lane's level that's in the band.
pub spec fn Band.part(self, level: Int, free: Int) -> Int {
  match self {
    :all => level
    :free => min(level, free)
    :reserved => max(level - free, 0)
  }
}

pub type BlockKw = Int where 0 <= it <= lanes * terawatt

// The total widths and free kilowatts of each block on a shelf.
pub data Totals { all: [BlockKw; lanes] = [0; lanes], free: [BlockKw; lanes] = [0; lanes] }

// A lane that has no ramps keeps these defaults, which never bind whatever output it's given.
type Ramps {
  up: Levels = [terawatt; lanes],
  down: Levels = [terawatt; lanes],
  generator: [Size; lanes] = [0; lanes],
}

// The windows for an hour in which no ramp binds, and the ramps. Only the first blocks have those.
pub type Limits {
  pub readonly windows: List<Window>,
  totals: List<Totals>,
  low_kw: Int,
  ramps: List<Ramps>,
}
  claim are_valid(@windows) and add_up(@windows, @totals) and @low_kw == lows_in(@windows)
  claim @ramps.size <= @windows.size

pub spec fn Limits.span(self, lane: Int) -> Span {
  opaque

  claim 0 <= result.low and 0 <= result.free <= result.width <= terawatt - result.low
  claim if lane >= @windows.size * lanes { result == Span {} }

  span_in(@windows, lane)
}

pub proof fn Limits.span_is_in_window(self, lane: Int) {
  require 0 <= lane < @windows.size * lanes
  claim @span(lane) == @windows[lane / lanes].span(lane % lanes)
}

// One lane's ramps, and the place of its previous output.
pub spec data Ramp { up: Int = terawatt, down: Int = terawatt, generator: Int = 0 }

pub spec fn Limits.ramp(self, lane: Int) -> Ramp {
  opaque

  claim if lane >= @ramped_blocks() * lanes { result == Ramp {} }

  if not (0 <= lane < @ramps.size * lanes) { return Ramp {} }
  (ramps, k) = (@ramps[lane / lanes], lane % lanes)
  Ramp { up: ramps.up[k], down: ramps.down[k], generator: ramps.generator[k] }
}

pub spec fn Limits.ramped_blocks(self) -> Int { @ramps.size }

// What's left of a lane's span after these outputs. Its width is negative if it's out of reach.
pub spec fn Limits.span_after(self, lane: Int, previous_kw: [Kw]) -> Span {
  (span, ramp) = (@span(lane), @ramp(lane))
  previous = previous_kw.get(ramp.generator) else 0
  span_between(
    max(span.low, previous - ramp.down),
    min(span.low + span.width, previous + ramp.up),
    span.width - span.free,
  )
}

// The first `ramped` of the `count` lanes are the only ones that may have ramps.
pub fn Limits.new(count: Size, ramped: Size) -> Limits {
  proved require ramped <= count <= max_participants
  claim result.windows.size == count.ceil_div(lanes)
    and result.ramped_blocks() == ramped.ceil_div(lanes)
  claim every lane: Size {
    result.span(lane) == Span {} and result.ramp(lane) == Ramp {}
  }

  claim never panics

  blocks = count.ceil_div(lanes)
  Limits {
    windows: List.filled(blocks, Window {}),
    totals: List.filled(blocks.ceil_div(lanes), Totals {}),
    low_kw: 0,
    ramps: List.filled(ramped.ceil_div(lanes), Ramps {}),
  }
}

// The lane has to be new, or cleared.
pub inline fn Limits.set(edit self, lane: Size, min_kw: Kw, max_kw: Kw, max_reserve_kw: Kw) {
  proved require lane < @windows.size * lanes and @span(lane) == Span {} and min_kw <= max_kw
  claim @span(lane) == span_between(min_kw, max_kw, max_reserve_kw)
  claim @keeps_all_but_span(old self, lane)
  claim never panics

  @windows[lane / lanes].low[lane % lanes] = u32(min_kw)
  @low_kw += min_kw
  @set_width(lane, max_kw - min_kw, max(max_kw - min_kw - max_reserve_kw, 0))
}

pub inline fn Limits.clear(edit self, lane: Size) {
  proved require lane < @windows.size * lanes
  claim @span(lane) == Span {} and @keeps_all_but_span(old self, lane)
  claim never panics

  @set_width(lane, 0, 0)
  @low_kw -= Int(@windows[lane / lanes].low[lane % lanes])
  @windows[lane / lanes].low[lane % lanes] = 0
}

pub inline fn Limits.set_width(edit self, lane: Size, width: Kw, free: Kw) {
  proved require lane < @windows.size * lanes and free <= width <= terawatt - @span(lane).low
  claim @span(lane) == Span { low: (old self).span(lane).low, width, free }
  claim @keeps_all_but_span(old self, lane)
  claim never panics

  (block, k) = (lane / lanes, lane % lanes)
  edit window = @windows[block]
  edit totals = @totals[block / lanes]
  totals.all[block % lanes] += width - Int(window.width[k])
  totals.free[block % lanes] += free - Int(window.free[k])
  (window.width[k], window.free[k]) = (u32(width), u32(free))
}

pub spec fn Limits.keeps_all_but_span(self, before: Limits, lane: Int) -> Bool {
  @windows.size == before.windows.size
    and @ramped_blocks() == before.ramped_blocks()
    and (every other: Size { other == lane or @span(other) == before.span(other) })
    and every other: Size { @ramp(other) == before.ramp(other) }
}

// The lane's previous output will be the one at `generator`.
pub fn Limits.set_ramps(edit self, lane: Size, generator: Size, up_kw: Kw, down_kw: Kw) {
  proved require lane < @ramped_blocks() * lanes
  claim @windows.size == old @windows.size and @ramped_blocks() == (old self).ramped_blocks()
  claim every other: Size { @span(other) == (old self).span(other) }
  claim every other: Size {
    @ramp(other)
      == if other == lane {
        Ramp { up: up_kw, down: down_kw, generator }
      } else {
        (old self).ramp(other)
      }
  }

  claim never panics

  edit ramps = @ramps[lane / lanes]
  k = lane % lanes
  (ramps.up[k], ramps.down[k], ramps.generator[k]) = (u32(up_kw), u32(down_kw), generator)
}

// Every block's window for one hour. Only those that ramps may have narrowed are stored.
pub type Windows {
  pub readonly ramped: List<Window>,
  standing: [Window],
  pub readonly totals: List<Totals>,

  // What each shelf can give above their lows, and what all of them can.
  pub readonly shelves: List<Supply>,
  pub readonly most: Supply,
  pub readonly low_kw: Int,
}
  claim @ramped.size <= @standing.size and are_valid(@all()) and add_up(@all(), @totals)
  claim @shelves.size == @totals.size
  claim every at, shelf in @totals {
    @shelves[at].all == shelf.all.sum() and @shelves[at].free == shelf.free.sum()
  }

  claim @most.all == @all().sum(window => window.width.sum())
  claim @most.free == @all().sum(window => window.free.sum())
  claim @low_kw == lows_in(@all()) and 0 <= @most.all <= max_total_kw

pub fn Windows.block_count(self) -> Size { @standing.size }

pub spec fn Windows.all(self) -> [Window] { joined(@ramped, @standing) }

pub spec fn Windows.span(self, lane: Int) -> Span {
  opaque

  claim 0 <= result.low and 0 <= result.free <= result.width <= terawatt - result.low
  claim if lane >= @all().size * lanes { result == Span {} }

  span_in(@all(), lane)
}

simd fn Windows.new(
  take ramped: List<Window>,
  standing: [Window],
  take totals: List<Totals>,
  low_kw: Int,
) -> Windows {
  spec all = joined(old ramped, standing)
  proved require ramped.size <= standing.size and are_valid(all)
  proved require add_up(all, totals) and low_kw == lows_in(all)
  claim result.all() == all and result.ramped.size == ramped.size
  claim never panics

  var shelves = List<Supply>(), most = Supply {}
  shelves.reserve_exact(totals.size)
  for at, shelf in totals {
    invariant shelves.size == at
    invariant every done in 0..at {
      shelves[done].all == totals[done].all.sum() and shelves[done].free == totals[done].free.sum()
    }

    invariant 0 <= most.all <= at * lanes * lanes * terawatt
      and 0 <= most.free <= at * lanes * lanes * terawatt

    var supply = Supply {}
    for k in 0..lanes { supply.all += Int(shelf.all[k]) }
    for k in 0..lanes { supply.free += Int(shelf.free[k]) }
    shelves.push(supply)
    most = most.plus(supply)
  }

  proof shelves_add_up(all, totals)
  Windows { ramped, standing, totals, shelves, most, low_kw }
}

pub inline fn Windows.of(self, block: Size) -> read Window {
  require block < @block_count()
  claim result == @all()[block]
  claim every k in 0..lanes { result.span(k) == @span(block * lanes + k) }
  claim never panics

  if block < @ramped.size { @ramped[block] } else { @standing[block] }
}

pub fn Windows.total_of(self, block: Size) -> Supply {
  require block < @block_count()
  claim 0 <= result.free <= result.all <= lanes * terawatt
  claim never panics

  totals = @totals[block / lanes]
  Supply { all: totals.all[block % lanes], free: totals.free[block % lanes] }
}

pub fn Limits.without_ramps(self) -> Windows {
  claim result.all().size == @windows.size and result.ramped.size == 0
  claim every lane: Size { result.span(lane) == @span(lane) }
  claim never panics

  Windows([], @windows, @totals, @low_kw)
}

// Returns none if a generator can't ramp from its previous output to within its limits.
pub simd fn Limits.after(self, previous_kw: [Kw]) -> Windows? {
  proved require every lane in 0..@ramped_blocks() * lanes {
    @ramp(lane).generator < previous_kw.size
  }

  claim (result is not none)
    == every lane in 0..@ramped_blocks() * lanes { @span_after(lane, previous_kw).width >= 0 }
  claim if result is some(windows) {
    windows.all().size == @windows.size
      and windows.ramped.size == @ramped_blocks()
      and every lane: Size { windows.span(lane) == @span_after(lane, previous_kw) }
  }

  claim never panics

  simd.enable_gathers()

  var ramped = List<Window>(), totals = @totals
  var raised = Sum(), overshoot: [u32; lanes] = [0; lanes]
  ramped.reserve_exact(@ramps.size)
  for block in 0..@ramps.size {
    invariant ramped.size == block and add_up(joined(ramped, @windows), totals)
    invariant lows_in(joined(ramped, @windows)) == @low_kw + raised.value()
    invariant (every k in 0..lanes { overshoot[k] == 0 })
      == every lane in 0..block * lanes { @span_after(lane, previous_kw).width >= 0 }
    invariant every lane in 0..block * lanes {
      spec span = @span_after(lane, previous_kw)
      span.width < 0 or ramped[lane / lanes].span(lane % lanes) == span
    }

    (window, raise) = @narrow(block, previous_kw, edit overshoot)
    spec before = joined(ramped, @windows)
    raised.add(raise)
    ramped.push(window)
    prove joined(ramped, @windows) == before.with_item_at(block, window)
    totals[block / lanes].all[block % lanes] = sum_of(window.width)
    totals[block / lanes].free[block % lanes] = sum_of(window.free)
  }

  if overshoot.any(kw => kw > 0) { return none }
  Windows(ramped, @windows, totals, @low_kw + raised.total())
}

// Returns a ramped block's window, and how far its lows have risen. A lane that's out of reach is
// marked in `overshoot`.
inline fn Limits.narrow(
  self,
  block: Size,
  previous_kw: [Kw],
  edit overshoot: [u32; lanes],
) -> (Window, Levels) {
  proved require block < @ramps.size
  proved require every k in 0..lanes { @ramp(block * lanes + k).generator < previous_kw.size }
  claim result.0.is_valid() and result.0.low.sum() == @windows[block].low.sum() + result.1.sum()
  claim every k in 0..lanes {
    spec span = @span_after(block * lanes + k, previous_kw)
    if span.width < 0 {
      overshoot[k] > 0
    } else {
      overshoot[k] == old overshoot[k] and result.0.span(k) == span
    }
  }

  claim never panics

  (standing, ramps) = (@windows[block], @ramps[block])
  prove every k in 0..lanes {
    @span(block * lanes + k) == standing.span(k)
      and @ramp(block * lanes + k)
        == Ramp { up: ramps.up[k], down: ramps.down[k], generator: ramps.generator[k] }
  }

  var previous: Levels = [0; lanes], window = Window {}, raise: Levels = [0; lanes]
  for k in 0..lanes { previous[k] = u32(previous_kw[ramps.generator[k]]) }
  for k in 0..lanes {
    invariant every j in 0..k {
      spec span = @span_after(block * lanes + j, previous_kw)
      window.low[j] == standing.low[j] + raise[j]
        and if span.width < 0 {
          overshoot[j] > 0
        } else {
          overshoot[j] == old overshoot[j] and window.span(j) == span
        }
    }

    low = max(standing.low[k], previous[k].saturating_sub(ramps.down[k]))
    high = min(standing.low[k] + standing.width[k], previous[k] + ramps.up[k])
    overshoot[k] |= low.saturating_sub(high)
    raise[k] = low - standing.low[k]
    window.low[k] = low
    window.width[k] = min(high.saturating_sub(low), standing.width[k])

    // This is its max_reserve_kw, or else its whole width, which holds back just as much.
    reserve = standing.width[k] - standing.free[k]
    window.free[k] = window.width[k].saturating_sub(reserve)
  }

  (window, raise)
}

// A running total of many rows. It can't wrap, since no fleet has more than max_total_kw.
pub type Sum { parts: [u64; lanes / 2] = [0; lanes / 2] }

pub spec fn Sum.value(self) -> Int {
  opaque

  claim result >= 0

  @parts.sum()
}

pub fn Sum.new() -> Sum {
  claim result.value() == 0

  Sum {}
}

pub inline fn Sum.add(edit self, row: Levels) {
  claim if (old self).value() <= max_total_kw { @value() == (old self).value() + row.sum() }

  for k in 0..lanes / 2 { @parts[k] = @parts[k] +% u64(row[k] + row[k + lanes / 2]) }
}

pub inline fn Sum.total(self) -> Int {
  proved require @value() <= max_total_kw
  claim result == @value()
  claim never panics

  var total: u64 = 0
  for k in 0..lanes / 2 { total = total +% @parts[k] }
  Int(total)
}

pub spec fn kw_in(rows: [Levels]) -> Int {
  claim 0 <= result <= rows.size * lanes * terawatt

  rows.sum(row => row.sum())
}

inline fn sum_of(row: Levels) -> Int {
  claim result == row.sum()

  var total = 0
  for k in 0..lanes / 2 { total += Int(row[k] + row[k + lanes / 2]) }
  total
}
