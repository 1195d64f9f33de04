// What each lane may give in an hour, worked out a block at a time.

import cpu/simd
import ./curves { lanes }
import ./participants { Kw, max_total_kw, terawatt }

// A Kw that fits in a lane.
pub type Level = u32 where it <= terawatt
pub type Levels = [Level; lanes]

// Each lane gives its `low`, and may give up to `width` more. Of that, the first `free` kilowatts
// take nothing from its reserve.
pub data Window { low: Levels = [0; lanes], width: Levels = [0; lanes], free: Levels = [0; lanes] }

// Kilowatts above the lows, and how many of them are free.
pub data Supply { all: Int = 0, free: Int = 0 }

pub fn Supply.plus(self, other: Supply) -> Supply {
  Supply { all: @all + other.all, free: @free + other.free }
}

// The kilowatts above a lane's low that a search counts. Those that aren't free use up its reserve.
pub type Band = all | free | reserved

pub fn Band.of(self, supply: Supply) -> Int {
  match self {
    :all => supply.all
    :free => supply.free
    :reserved => supply.all - supply.free
  }
}

pub type BlockKw = Int where 0 <= it <= lanes * terawatt

// The total widths and free kilowatts of each block on a shelf.
pub data Totals { all: [BlockKw; lanes] = [0; lanes], free: [BlockKw; lanes] = [0; lanes] }

// A lane that has no ramps keeps these defaults, which never bind whatever output it's given.
type Ramps {
  up: Levels = [terawatt; lanes],
  down: Levels = [terawatt; lanes],
  generator: [Size; lanes] = [0; lanes],
}

// The windows for an hour in which no ramp binds, and the ramps. Only the first blocks have those.
pub type Limits {
  pub readonly windows: List<Window>,
  totals: List<Totals>,
  low_kw: Int,
  ramps: List<Ramps>,
}

// The first `ramped` of the `count` lanes are the only ones that may have ramps.
pub fn Limits.new(count: Size, ramped: Size) -> Limits {
  blocks = count.ceil_div(lanes)
  Limits {
    windows: List.filled(blocks, Window {}),
    totals: List.filled(blocks.ceil_div(lanes), Totals {}),
    low_kw: 0,
    ramps: List.filled(ramped.ceil_div(lanes), Ramps {}),
  }
}

// Call this once for each lane.
pub inline fn Limits.set(edit self, lane: Size, min_kw: Kw, max_kw: Kw, max_reserve_kw: Kw) {
  @windows[lane / lanes].low[lane % lanes] = u32(min_kw)
  @low_kw += min_kw
  @set_width(lane, max_kw - min_kw, max(max_kw - min_kw - max_reserve_kw, 0))
}

pub inline fn Limits.set_width(edit self, lane: Size, width: Kw, free: Kw) {
  (block, k) = (lane / lanes, lane % lanes)
  edit window = @windows[block]
  edit totals = @totals[block / lanes]
  totals.all[block % lanes] += width - Int(window.width[k])
  totals.free[block % lanes] += free - Int(window.free[k])
  (window.width[k], window.free[k]) = (u32(width), u32(free))
}

// The lane's previous output will be the one at `generator`.
pub fn Limits.set_ramps(edit self, lane: Size, generator: Size, up_kw: Kw, down_kw: Kw) {
  edit ramps = @ramps[lane / lanes]
  k = lane % lanes
  (ramps.up[k], ramps.down[k], ramps.generator[k]) = (u32(up_kw), u32(down_kw), generator)
}

// Every block's window for one hour. Only those that ramps may have narrowed are stored.
pub type Windows {
  pub readonly ramped: List<Window>,
  standing: [Window],
  pub readonly totals: List<Totals>,

  // What each shelf can give above their lows, and what all of them can.
  pub readonly shelves: List<Supply>,
  pub readonly most: Supply,
  pub readonly low_kw: Int,
}

simd fn Windows.new(
  take ramped: List<Window>,
  standing: [Window],
  take totals: List<Totals>,
  low_kw: Int,
) -> Windows {
  var shelves = List<Supply>(), most = Supply {}
  shelves.reserve_exact(totals.size)
  for shelf in totals {
    var supply = Supply {}
    for k in 0..lanes { supply.all += Int(shelf.all[k]) }
    for k in 0..lanes { supply.free += Int(shelf.free[k]) }
    shelves.push(supply)
    most = most.plus(supply)
  }

  Windows { ramped, standing, totals, shelves, most, low_kw }
}

pub inline fn Windows.of(self, block: Size) -> read Window {
  if block < @ramped.size { @ramped[block] } else { @standing[block] }
}

pub fn Windows.total_of(self, block: Size) -> Supply {
  totals = @totals[block / lanes]
  Supply { all: totals.all[block % lanes], free: totals.free[block % lanes] }
}

pub fn Limits.without_ramps(self) -> Windows { Windows([], @windows, @totals, @low_kw) }

// Returns none if a generator can't ramp from its previous output to within its limits.
pub simd fn Limits.after(self, previous_kw: [Kw]) -> Windows? {
  simd.enable_gathers()

  var ramped = List<Window>(), totals = @totals
  var raised = Sum {}, overshoot: [u32; lanes] = [0; lanes]
  ramped.reserve_exact(@ramps.size)
  for block, ramps in @ramps {
    standing = @windows[block]
    var previous: Levels = [0; lanes], window = Window {}, raise: Levels = [0; lanes]
    for k in 0..lanes { previous[k] = u32(previous_kw[ramps.generator[k]]) }
    for k in 0..lanes {
      low = max(standing.low[k], previous[k].saturating_sub(ramps.down[k]))
      high = min(standing.low[k] + standing.width[k], previous[k] + ramps.up[k])
      overshoot[k] |= low.saturating_sub(high)
      raise[k] = low - standing.low[k]
      window.low[k] = low
      window.width[k] = min(high.saturating_sub(low), standing.width[k])

      // This is its max_reserve_kw, or else its whole width, which holds back just as much.
      reserve = standing.width[k] - standing.free[k]
      window.free[k] = window.width[k].saturating_sub(reserve)
    }

    raised.add(raise)
    ramped.push(window)
    totals[block / lanes].all[block % lanes] = sum_of(window.width)
    totals[block / lanes].free[block % lanes] = sum_of(window.free)
  }

  if overshoot.any(kw => kw > 0) { return none }
  Windows(ramped, @windows, totals, @low_kw + raised.total())
}

// A running total of many rows. It can't wrap, since no fleet has more than max_total_kw.
pub type Sum { parts: [u64; lanes / 2] = [0; lanes / 2] }

pub spec fn Sum.value(self) -> Int {
  opaque

  claim result >= 0

  @parts.sum()
}

pub fn Sum.new() -> Sum {
  claim result.value() == 0

  Sum {}
}

pub inline fn Sum.add(edit self, row: Levels) {
  claim if (old self).value() <= max_total_kw { @value() == (old self).value() + row.sum() }

  for k in 0..lanes / 2 { @parts[k] = @parts[k] +% u64(row[k] + row[k + lanes / 2]) }
}

pub inline fn Sum.total(self) -> Int {
  claim if @value() <= max_total_kw { result == @value() }

  var total: u64 = 0
  for k in 0..lanes / 2 { total = total +% @parts[k] }
  prove if @value() <= max_total_kw { total == @value() }
  Int(total)
}

pub spec fn kw_in(rows: [Levels]) -> Int {
  claim 0 <= result <= rows.size * lanes * terawatt

  rows.sum(row => row.sum())
}

inline fn sum_of(row: Levels) -> Int {
  claim result == row.sum()

  var total = 0
  for k in 0..lanes / 2 { total += Int(row[k] + row[k + lanes / 2]) }
  total
}
