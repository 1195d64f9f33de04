// Gives each participant a lane, and keeps all that an hour needs to know about it.

part balance, proofs/balance, proofs/market

import sorted/numbers
import ../costs { reach_of }
import ../participants {
  Flaw, Generator, Kw, Load, Price, Segment, max_participants, max_price, previous_of, terawatt,
}
import ./curves { Curves, dearest_of, key_bits, lanes, packing_key }
import ./estimate { Trial }
import ./proofs/bids as model {
  Bids, are_matched, bids_of, level_at, listed_bids, settled, span_of, spanning, spans,
}
import ./proofs/sums { is_order, position_in }
import ./roster { Prices, Roster, entry_for }
import ./search { Search, free_part, is_true }
import ./sharing
import ./windows {
  Band, Level, Levels, Limits, Ramp, Span, Sum, Window, Windows, kw_in, span_between,
}

// What it takes to change a generator's maximum, without reading its much larger record.
type Seat { lane: Size = 0, curve_kw: Level = 0, max_reserve_kw: Level = 0 }

// The generators are the first participants, and the loads follow them.
pub type Market {
  curves: Curves,
  limits: Limits,
  participant_by_lane: List<Size>,
  seats: List<Seat>,
  generators: Roster,
  loads: Roster,
}
  claim is_order(@participant_by_lane)
    and @participant_by_lane.size == @generators.size + @loads.size
  claim @participant_by_lane.size <= max_participants
  claim @curves.given.size == @participant_by_lane.size and @curves.is_finished()
  claim @curves.block_count() == @limits.windows.size
    and @limits.windows.size == @participant_by_lane.size.ceil_div(lanes)
  claim every lane in 0..@limits.ramped_blocks() * lanes {
    @limits.ramp(lane).generator < @generators.size
  }
  claim every lane in @participant_by_lane.size..@limits.windows.size * lanes {
    @limits.span(lane) == Span {} and @limits.ramp(lane) == Ramp {}
  }
  // The rosters agree with the lanes.
  claim every lane, at in @participant_by_lane {
    entry_for(@curves, @limits, lane)
      == if at < @generators.size {
        @generators.entry(at)
      } else {
        @loads.entry(at - @generators.size)
      }
  }

// Whether the lanes and the seats agree with the caller's records.
pub spec fn Market.serves(self, generators: [Generator], loads: [Load]) -> Bool {
  @generators.size == generators.size
    and @seats.size == generators.size
    and @loads.size == loads.size
    and every lane, at in @participant_by_lane {
      has_participant(@curves, @limits, @seats, lane, at, generators, loads)
    }
}

pub spec fn Market.lane_of(self, participant: Int) -> Int {
  position_in(@participant_by_lane, participant)
}

// Whether these windows are the market's own, apart from what ramps may have narrowed.
pub spec fn Market.fits(self, windows: Windows) -> Bool {
  windows.all().size == @limits.windows.size
    and windows.ramped.size <= @limits.ramped_blocks()
    and every lane in 0..windows.all().size * lanes {
      span = windows.span(lane)
      span.low + span.width <= reach_of(@curves.curve(lane))
        and (lane < windows.ramped.size * lanes or span == @limits.span(lane))
    }
}

// Whether each participant's lane has the window that its own record gives it.
pub spec fn Market.has_windows(
  self,
  windows: Windows,
  generators: [Generator],
  loads: [Load],
  previous_kw: List<Kw>?,
) -> Bool {
  @fits(windows)
    and (every at, generator in generators {
      windows.span(@lane_of(at)) == span_of(generator, previous_of(previous_kw, at))
    })
    and every at, load in loads {
      windows.span(@lane_of(generators.size + at)) == span_between(0, load.kw, 0)
    }
}

// Returns each lane's window for an hour, or none if a generator is out of reach. `generators` and
// `loads` are the records that the market was made from.
pub fn Market.windows(
  self,
  previous_kw: List<Kw>?,
  generators: ProofOnly<List<Generator>>,
  loads: ProofOnly<List<Load>>,
) -> Windows? {
  proved require @serves(generators, loads)
  proved require (previous_kw?.size else generators.size) == generators.size
  claim (result is not none)
    == every at, generator in generators { generator.can_run(previous_of(previous_kw, at)) }
  claim if result is some(windows) { @has_windows(windows, generators, loads, previous_kw) }
  claim never panics

  prove every at, generator in generators {
    @participant_by_lane[@lane_of(at)] == at
      and has_generator(@curves, @limits, @lane_of(at), @seats[at], at, generator)
  }

  prove every at, load in loads {
    @participant_by_lane[@lane_of(generators.size + at)] == generators.size + at
      and has_load(@curves, @limits, @lane_of(generators.size + at), load)
  }

  prove every lane in 0..@limits.windows.size * lanes {
    @limits.span(lane).low + @limits.span(lane).width <= reach_of(@curves.curve(lane))
  } by {
    if lane < @participant_by_lane.size {
      prove has_participant(
        @curves,
        @limits,
        @seats,
        lane,
        @participant_by_lane[lane],
        generators,
        loads,
      )
    }
  }

  previous = previous_kw else return @limits.without_ramps()
  prove every at, generator in generators {
    (@limits.span_after(@lane_of(at), previous).width >= 0) == generator.can_run(previous[at])
      and (not generator.can_run(previous[at])
        or @limits.span_after(@lane_of(at), previous) == span_of(generator, previous[at]))
  }

  prove every lane in 0..@limits.windows.size * lanes {
    spec at = @participant_by_lane.get(lane) else generators.size
    if at < generators.size {
      lane == @lane_of(at)
    } else {
      @limits.span_after(lane, previous) == @limits.span(lane)
    }
  }

  @limits.after(previous)
}

pub fn Market.new(generators: [Generator], loads: [Load]) -> Market {
  proved require every generator in generators { generator.is_valid() }
  proved require generators.size + loads.size <= max_participants
  claim result.serves(generators, loads)
  claim never panics

  (participant_by_lane, ramped) = packing_order(generators, loads)
  var curves = Curves(), limits = Limits(participant_by_lane.size, ramped)
  var seats = List.filled(generators.size, Seat {}), load_lanes = List<Size>.filled(loads.size, 0)
  for lane, at in participant_by_lane {
    invariant curves.given.size == lane and curves.block_count() == lane.ceil_div(lanes)
    invariant limits.windows.size == participant_by_lane.size.ceil_div(lanes)
    invariant limits.ramped_blocks() == ramped.ceil_div(lanes)
    invariant seats.size == generators.size and load_lanes.size == loads.size
    invariant every done in 0..lane {
      spec who = participant_by_lane[done]
      has_participant(curves, limits, seats, done, who, generators, loads)
        and (who < generators.size or load_lanes[who - generators.size] == done)
    }

    invariant every later: Size {
      later < lane or (limits.span(later) == Span {} and limits.ramp(later) == Ramp {})
    }

    invariant every each: Size { ramped == 0 or limits.ramp(each).generator < generators.size }

    prefetch(generators, participant_by_lane[lane..])
    if at < generators.size {
      generator = generators[at]
      curve_kw = curves.add(generator.curve)
      seats[at] = Seat {
        lane,
        curve_kw: u32(curve_kw),
        max_reserve_kw: u32(generator.max_reserve_kw),
      }

      limits.set(lane, generator.min_kw, generator.max_kw, generator.max_reserve_kw)
      if lane < ramped {
        limits.set_ramps(lane, at, generator.ramp_up_kw, generator.ramp_down_kw)
      }
    } else {
      // A load that's still on doesn't count as reserve.
      load = loads[at - generators.size]
      _ = curves.add([load.offer()])
      load_lanes[at - generators.size] = lane
      limits.set(lane, 0, load.kw, 0)
    }
  }

  curves.finish()
  prove every at, seat in seats { seat.lane == position_in(participant_by_lane, at) }
  prove every at, lane in load_lanes {
    lane == position_in(participant_by_lane, generators.size + at)
  }

  Market {
    generators: Roster(seats.size, at => seats[at].lane, curves, limits),
    loads: Roster(load_lanes.size, at => load_lanes[at], curves, limits),
    curves,
    limits,
    participant_by_lane,
    seats,
  }
}

// The lanes' order jumps about the list, so this fetches each record early, and then its curve.
inline fn prefetch(generators: [Generator], coming: [Size]) {
  if coming.size <= 16 { return }

  // A record is longer than a cache line, and the start of the next one fetches its end.
  generators.prefetch(coming[16])
  generators.prefetch(coming[16] + 1)
  curve = generators.get(coming[8])?.curve else return
  curve.prefetch(0)
  curve.prefetch(curve.size - 1)
}

// Returns the participant for each lane, and the number that have ramps, who come first.
fn packing_order(generators: [Generator], loads: [Load]) -> (List<Size>, Size) {
  spec count = generators.size + loads.size
  proved require count <= max_participants
  claim result.0.size == count and is_order(result.0) and result.1 <= generators.size
  claim every lane, at in result.0 { (lane < result.1) == is_ramped(generators, at) }
  claim never panics

  // A key has the participant in its low bits. In a huge fleet, they replace some of the price's.
  participant_mask = (u64(1) << (generators.size + loads.size).bit_width()) - 1
  var keys = List<u64>(), ramped = 0
  keys.reserve_exact(generators.size + loads.size)
  for at, generator in generators {
    invariant keys.size == at and are_keys(keys, participant_mask, generators)
    invariant ramped == keys.count(key => key < 1 << 63) and 0 <= ramped <= at

    ramped += Int(generator.has_ramps())
    key = sort_key(generator.has_ramps(), generator.curve)
    proof key_is_readable(key, count, keys.size)
    keys.push((key & ~participant_mask) | u64(keys.size))
  }

  for at, load in loads {
    invariant keys.size == generators.size + at and are_keys(keys, participant_mask, generators)
    invariant ramped == keys.count(key => key < 1 << 63)

    key = sort_key(false, [load.offer()])
    proof key_is_readable(key, count, keys.size)
    keys.push((key & ~participant_mask) | u64(keys.size))
  }

  spec unsorted = keys
  numbers.sort_u64s(edit keys)
  order: List<Size> = keys.map(key => Int(key & participant_mask))
  proof {
    permutation_distinct(keys, unsorted, key => key & participant_mask)
    permutation_has_same_items(keys, unsorted)
    low_keys_come_first(keys)
    distinct_is_order(order)
  }

  (order, ramped)
}

inline fn sort_key(has_ramps: Bool, curve: [Segment]) -> u64 {
  claim (result < 1 << 63) == has_ramps
  claim never panics

  (u64(Int(not has_ramps)) << 63) | (packing_key(curve) << (63 - key_bits))
}

// Changes the maximum of the generator at `at`, or else returns what would be wrong with that.
// `generators` and `loads` are the records that the market was made from.
pub inline fn Market.set_max_kw(
  edit self,
  at: Size,
  max_kw: Kw,
  generators: ProofOnly<List<Generator>>,
  loads: ProofOnly<List<Load>>,
) -> Flaw? {
  spec changed = Generator { ..generators[at], max_kw }
  proved require at < generators.size and @serves(generators, loads)
  claim if result is some(flaw) {
    changed.has_flaw(flaw) and identical(self, old self)
  } else {
    changed.is_valid() and @serves(generators.with_item_at(at, changed), loads)
  }

  claim never panics

  prove @participant_by_lane[@lane_of(at)] == at
  prove has_generator(@curves, @limits, @lane_of(at), @seats[at], at, generators[at])
  (seat, min_kw) = (@seats[at], @generators.low_of(at))
  if max_kw < min_kw { return :min_above_max }
  if max_kw > Int(seat.curve_kw) { return :curve_short }

  line = max(min_kw, max_kw - Int(seat.max_reserve_kw))
  @limits.set_width(seat.lane, max_kw - min_kw, line - min_kw)
  @generators.set_high(at, line, max_kw)
  none
}

// The highest maximum that the curve of the generator at `at` allows.
pub inline fn Market.curve_kw(self, at: Size) -> Kw { Int(@seats[at].curve_kw) }

// Changes both limits of the generator at `at`.
pub inline fn Market.set_limits(
  edit self,
  at: Size,
  min_kw: Kw,
  max_kw: Kw,
  generators: ProofOnly<List<Generator>>,
  loads: ProofOnly<List<Load>>,
) {
  spec changed = Generator { ..generators[at], min_kw, max_kw }
  proved require at < generators.size and @serves(generators, loads)
  proved require min_kw <= max_kw <= @curve_kw(at)
  claim @serves(generators.with_item_at(at, changed), loads)
  claim never panics

  prove @participant_by_lane[@lane_of(at)] == at
  prove has_generator(@curves, @limits, @lane_of(at), @seats[at], at, generators[at])
  seat = @seats[at]
  @limits.clear(seat.lane)
  @limits.set(seat.lane, min_kw, max_kw, Int(seat.max_reserve_kw))
  @generators.set(at, min_kw, max(min_kw, max_kw - Int(seat.max_reserve_kw)), max_kw)
}
