// How the market's copies of each participant's limits are tied to the caller's records.

part of market

// Whether the lane has this generator's curve, limits and ramps, and its seat says so.
spec fn has_generator(
  curves: Curves,
  limits: Limits,
  lane: Int,
  seat: Seat,
  at: Int,
  generator: Generator,
) -> Bool {
  ramp = limits.ramp(lane)
  generator.is_valid()
    and curves.curve(lane) == generator.curve
    and limits.span(lane)
      == span_between(generator.min_kw, generator.max_kw, generator.max_reserve_kw)
    and ramp.up == generator.ramp_up_kw
    and ramp.down == generator.ramp_down_kw
    and (ramp.generator == at or not generator.has_ramps())
    and seat.lane == lane
    and seat.curve_kw == reach_of(generator.curve)
    and seat.max_reserve_kw == generator.max_reserve_kw
}

spec fn has_load(curves: Curves, limits: Limits, lane: Int, load: Load) -> Bool {
  curves.curve(lane) == [load.offer()]
    and limits.span(lane) == span_between(0, load.kw, 0)
    and limits.ramp(lane) == Ramp {}
}

// Whether the participant at `at` is in this lane.
spec fn has_participant(
  curves: Curves,
  limits: Limits,
  seats: [Seat],
  lane: Int,
  at: Size,
  generators: [Generator],
  loads: [Load],
) -> Bool {
  if at < generators.size {
    at < seats.size and has_generator(curves, limits, lane, seats[at], at, generators[at])
  } else {
    at - generators.size < loads.size
      and has_load(curves, limits, lane, loads[at - generators.size])
  }
}

// The sort's keys say who has ramps in their top bit, and who they are in their low ones.
proof fn key_is_readable(key: u64, count: Size, at: Size) {
  require at < count <= max_participants

  spec mask = (u64(1) << count.bit_width()) - 1
  spec packed = (key & ~u64(mask)) | u64(at)
  claim packed & u64(mask) == at and (packed < 1 << 63) == (key < 1 << 63)
}

// In a sorted list, the keys without the top bit come first.
proof fn low_keys_come_first(keys: [u64]) {
  require every at in 1..keys.size { keys[at - 1] <= keys[at] }
  claim every at, key in keys { (key < 1 << 63) == (at < keys.count(each => each < 1 << 63)) }

  if keys.size > 0 { low_keys_come_first(keys[..keys.size - 1]) }
}

proof fn distinct_is_order(order: [Size]) {
  require order.all_distinct(at => at), every at in order { at < order.size }
  claim is_order(order)

  pigeonhole_in_range(order, at => at, 0, order.size)
}

spec fn is_ramped(generators: [Generator], at: Int) -> Bool {
  0 <= at < generators.size and generators[at].has_ramps()
}

spec fn are_keys(keys: [u64], mask: u64, generators: [Generator]) -> Bool {
  every at, key in keys {
    key & mask == at and (key < 1 << 63) == is_ramped(generators, at)
  }
}

// What the market found by lane also holds of the participants, in the order of their lists.
pub proof fn Market.balance_by_list(
  self,
  windows: Windows,
  supply: Int,
  wanted: Int,
  balance: Balance,
  generators: [Generator],
  loads: [Load],
  previous_kw: List<Kw>?,
) {
  require @serves(generators, loads), @has_windows(windows, generators, loads, previous_kw)
  require @is_balanced(windows, supply, wanted, balance)

  spec listed = listed_bids(generators, loads, previous_kw)
  spec levels = listed.levels_of(balance.outputs.generators + balance.outputs.loads)
  claim listed.are_valid()
    and listed.low_kw() == windows.low_kw
    and listed.most(:all) == windows.most.all
  claim listed.are_cleared(
    levels,
    supply - windows.low_kw,
    wanted,
    balance.prices.free,
    balance.prices.reserved,
  )
  claim balance.reserve_kw == listed.most(:reserved) - listed.used(levels)

  spec (bids, by_lane) = (bids_of(@curves, windows), @levels_of(windows, balance.outputs))
  prove every lane, at in @participant_by_lane {
    bids.at(lane) == listed.at(at) and level_at(by_lane, lane) == level_at(levels, at)
  } by {
    prove lane == @lane_of(at)
  }

  bids.reordered(
    by_lane,
    listed,
    levels,
    @participant_by_lane,
    supply - windows.low_kw,
    wanted,
    balance.prices.free,
    balance.prices.reserved,
  )
  model.most_is_known(@curves, windows)
}

pub proof fn Market.generators_are_valid(self, generators: [Generator], loads: [Load]) {
  require @serves(generators, loads)
  claim every at, generator in generators { generator.is_valid() } by {
    prove @participant_by_lane[@lane_of(at)] == at
  }
}
