// Gives each participant a lane, and keeps all that an hour needs to know about it.

part balance

import sorted/numbers
import ./curves { Curves, key_bits, lanes, packing_key }
import ./estimate { Trial }
import ./participants { Flaw, Generator, Kw, Load, Price, Segment }
import ./roster { Prices, Roster }
import ./search { Search, free_part }
import ./sharing
import ./windows { Band, Level, Levels, Limits, Sum, Window, Windows }

// What it takes to change a generator's maximum, without reading its much larger record.
type Seat { lane: Size = 0, curve_kw: Level = 0, max_reserve_kw: Level = 0 }

// The generators are the first participants, and the loads follow them.
pub type Market {
  curves: Curves,
  pub readonly limits: Limits,
  participant_by_lane: List<Size>,
  seats: List<Seat>,
  generators: Roster,
  loads: Roster,
}

pub fn Market.new(generators: [Generator], loads: [Load]) -> Market {
  proved require every generator in generators { generator.is_valid() }

  (participant_by_lane, ramped) = packing_order(generators, loads)
  var curves = Curves(), limits = Limits(participant_by_lane.size, ramped)
  var seats = List.filled(generators.size, Seat {}), load_lanes = List<Size>.filled(loads.size, 0)
  for lane, at in participant_by_lane {
    prefetch(generators, participant_by_lane[lane..])
    if at < generators.size {
      generator = generators[at]
      curve_kw = curves.add(generator.curve)
      seats[at] = Seat {
        lane,
        curve_kw: u32(curve_kw),
        max_reserve_kw: u32(generator.max_reserve_kw),
      }

      limits.set(lane, generator.min_kw, generator.max_kw, generator.max_reserve_kw)
      if lane < ramped {
        limits.set_ramps(lane, at, generator.ramp_up_kw, generator.ramp_down_kw)
      }
    } else {
      // A load that's still on doesn't count as reserve.
      load = loads[at - generators.size]
      _ = curves.add([load.offer()])
      load_lanes[at - generators.size] = lane
      limits.set(lane, 0, load.kw, 0)
    }
  }

  curves.finish()
  Market {
    generators: Roster(seats.size, at => seats[at].lane, curves, limits),
    loads: Roster(load_lanes.size, at => load_lanes[at], curves, limits),
    curves,
    limits,
    participant_by_lane,
    seats,
  }
}

// The lanes' order jumps about the list, so this fetches each record early, and then its curve.
inline fn prefetch(generators: [Generator], coming: [Size]) {
  if coming.size <= 16 { return }
  generators.prefetch(coming[16])
  curve = generators.get(coming[8])?.curve else return
  curve.prefetch(0)
  curve.prefetch(curve.size - 1)
}

// Returns the participant for each lane, and the number that have ramps, who come first.
fn packing_order(generators: [Generator], loads: [Load]) -> (List<Size>, Size) {
  // A key has the participant in its low bits. In a huge fleet, they replace some of the price's.
  participant_mask = (u64(1) << (generators.size + loads.size).bit_width()) - 1
  var keys = List<u64>(), ramped = 0
  keys.reserve_exact(generators.size + loads.size)
  for generator in generators {
    ramped += Int(generator.has_ramps())
    keys.push(
      (sort_key(generator.has_ramps(), generator.curve) & ~participant_mask) | u64(keys.size)
    )
  }

  for load in loads {
    keys.push((sort_key(false, [load.offer()]) & ~participant_mask) | u64(keys.size))
  }

  numbers.sort_u64s(edit keys)
  (keys.map(key => Int(key & participant_mask)), ramped)
}

inline fn sort_key(has_ramps: Bool, curve: [Segment]) -> u64 {
  (u64(Int(not has_ramps)) << 63) | (packing_key(curve) << (63 - key_bits))
}

// Changes the maximum of the generator at `at`, or else returns what would be wrong with that.
pub inline fn Market.set_max_kw(edit self, at: Size, max_kw: Kw) -> Flaw? {
  (seat, min_kw) = (@seats[at], @generators.low_of(at))
  if max_kw < min_kw { return :min_above_max }
  if max_kw > Int(seat.curve_kw) { return :curve_short }

  line = max(min_kw, max_kw - Int(seat.max_reserve_kw))
  @limits.set_width(seat.lane, max_kw - min_kw, line - min_kw)
  @generators.set_high(at, line, max_kw)
  none
}
