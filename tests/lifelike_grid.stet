// A made-up but lifelike grid and its weather, for dividing single hours. Prices are in cents per
// MWh.

import dispatch { Fleet, Generator, Hour, Kw, Load, Segment }
import random { Rng }

// Demand through a day, in percent of the fleet's capacity. The reserve binds around the peak.
const daily_demand = [
  46, 44, 43, 43, 45, 50, 58, 66, 70, 71, 71, 70, 69, 68, 69, 72, 77, 82, 84, 81, 74, 65, 57, 50,
]

// Has a flexible load for every five generators.
pub fn fleet(generator_count: Size) -> Fleet {
  var rng = random.new(1)
  generators = List.filled_by(generator_count, at => generator(edit rng, "unit {at}"))
  loads = List.filled_by(generator_count / 5, at => {
    Load { name: "site {at}", kw: rng.between(100, 20_000), price: 5000 * rng.between(2, 200) }
  })

  Fleet(generators, loads)
}

// The hours of a day, each following on from the schedule for the one before.
pub fn day(grid: Fleet) -> List<Hour> {
  capacity = grid.generators.sum(plant => plant.max_kw)
  var hours = List<Hour>(), hour = Hour { demand_kw: 0, reserve_kw: capacity / 25 }
  for time in 0..24 {
    hour.demand_kw = demand_kw(capacity, time)
    hours.push(hour)
    hour.previous_kw = grid.dispatch(hour).outputs_kw
  }

  hours
}

// The demand at a time that's counted in hours from a midnight. No two days in a month are alike.
pub fn demand_kw(capacity: Int, time: Size) -> Int {
  capacity * daily_demand[time % 24] / 100 * (1000 - 3 * (time / 24 % 31)) / 1000
}

// A wind or solar farm: its place among the generators, its size, and the weather that it gets.
pub data Farm { at: Size, kw: Kw, region: Size }

const regions = 64
const cycle_hours = 17 * 24

// What each region's farms can give in each hour of a cycle, in 1024ths of their size.
pub type Weather { pub readonly farms: List<Farm>, hours: List<[u16; regions]> }

pub fn Weather.new(generators: [Generator]) -> Weather {
  var rng = random.new(2), farms = List<Farm>()
  for at, plant in generators {
    if plant.max_reserve_kw > 0 { continue }
    farms.push(Farm { at, kw: plant.max_kw, region: rng.below(regions) })
  }

  // One region in four has solar farms, which give nothing at night.
  var hours = List<[u16; regions]>(), wind = 800
  for time in 0..cycle_hours {
    wind = (wind + rng.between(-60, 60)).clamp(500, 1024)
    sun = max(1024 - 150 * (time % 24 - 13).abs(), 0)
    var shares = [u16(0); regions]
    for region in 0..regions {
      strength = if region % 4 == 0 { sun } else { wind }
      shares[region] = u16(strength * rng.between(80, 100) / 100)
    }

    hours.push(shares)
  }

  Weather { farms, hours }
}

pub fn Weather.max_kw(self, farm: Farm, time: Size) -> Kw {
  farm.kw * @hours[time % cycle_hours][farm.region] / 1024
}

fn generator(edit rng: Rng, name: Str) -> Generator {
  size = rng.between(1000, 60_000)
  match rng.below(10) {
    // Wind and sun, which mostly offer at one of a few prices.
    0..=3 => {
      curve: List<Segment> = [Segment.flat(size, -500 * rng.below(3))]
      Generator { name, curve, max_kw: size, max_reserve_kw: 0 }
    }
    // Steam plants, which are slow and must keep running.
    4..=6 => Generator {
      name,
      curve: rising_curve(edit rng, rng.between(2, 4), size, rng.between(1500, 6000)),
      min_kw: size / 2,
      max_kw: 2 * size,
      ramp_up_kw: size / 2,
      ramp_down_kw: size / 2,
      max_reserve_kw: size / 6,
    }
    // Turbines, which offer in steps.
    else => {
      price = rng.between(4000, 20_000)
      curve = List.filled_by(4, step => Segment.flat(size / 4 + 1, price + 300 * step))
      Generator { name, curve, max_kw: size, max_reserve_kw: size / 8 }
    }
  }
}

fn rising_curve(edit rng: Rng, count: Size, size: Int, lowest_price: Int) -> List<Segment> {
  var curve = List<Segment>(), from = lowest_price
  for _ in 0..count {
    to = from + rng.between(100, 900)
    curve.push(Segment.rising(2 * size / count + 1, from, to))
    from = to
  }

  curve
}
