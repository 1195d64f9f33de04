// A made-up but lifelike grid, with prices in cents per MWh.

import dispatch { Fleet, Generator, Hour, Load, Segment }
import random { Rng }

// Demand through a day, in percent of the fleet's capacity. The reserve binds around the peak.
const daily_demand = [
  46, 44, 43, 43, 45, 50, 58, 66, 70, 71, 71, 70, 69, 68, 69, 72, 77, 82, 84, 81, 74, 65, 57, 50,
]

// Has a flexible load for every five generators.
pub fn fleet(generator_count: Size) -> Fleet {
  var rng = random.new(1)
  generators = List.filled_by(generator_count, at => generator(edit rng, "unit {at}"))
  loads = List.filled_by(generator_count / 5, at => {
    Load { name: "site {at}", kw: rng.between(100, 20_000), price: 5000 * rng.between(2, 200) }
  })

  Fleet(generators, loads)
}

// The hours of a day, each following on from the schedule for the one before.
pub fn day(grid: Fleet) -> List<Hour> {
  capacity = grid.generators.sum(plant => plant.max_kw)
  var hours = List<Hour>(), hour = Hour { demand_kw: 0, reserve_kw: capacity / 25 }
  for percent in daily_demand {
    hour.demand_kw = capacity * percent / 100
    hours.push(hour)
    hour.previous_kw = grid.dispatch(hour).outputs_kw
  }

  hours
}

fn generator(edit rng: Rng, name: Str) -> Generator {
  size = rng.between(1000, 60_000)
  match rng.below(10) {
    // Wind and sun, which mostly offer at one of a few prices.
    0..=3 => {
      curve: List<Segment> = [Segment.flat(size, -500 * rng.below(3))]
      Generator { name, curve, max_kw: size, max_reserve_kw: 0 }
    }
    // Steam plants, which are slow and must keep running.
    4..=6 => Generator {
      name,
      curve: rising_curve(edit rng, rng.between(2, 4), size, rng.between(1500, 6000)),
      min_kw: size / 2,
      max_kw: 2 * size,
      ramp_up_kw: size / 2,
      ramp_down_kw: size / 2,
      max_reserve_kw: size / 6,
    }
    // Turbines, which offer in steps.
    else => {
      price = rng.between(4000, 20_000)
      curve = List.filled_by(4, step => Segment.flat(size / 4 + 1, price + 300 * step))
      Generator { name, curve, max_kw: size, max_reserve_kw: size / 8 }
    }
  }
}

fn rising_curve(edit rng: Rng, count: Size, size: Int, lowest_price: Int) -> List<Segment> {
  var curve = List<Segment>(), from = lowest_price
  for _ in 0..count {
    to = from + rng.between(100, 900)
    curve.push(Segment.rising(2 * size / count + 1, from, to))
    from = to
  }

  curve
}
