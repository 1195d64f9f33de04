// Valid random inputs, at any scale.

import dispatch { Generator, Hour, Kw, Load, Segment }
import random { Rng }

// The most participants of each kind, the most kilowatts in a segment, the highest price, and the
// most segments in a curve.
pub data Scale { count: Int, kw: Int, price: Int, segments: Int = 4 }

pub data Grid { generators: List<Generator>, loads: List<Load>, hour: Hour }

pub fn grid(edit rng: Rng, scale: Scale) -> Grid {
  var generators = List<Generator>(), loads = List<Load>()
  for at in 0..up_to(edit rng, scale.count) {
    generators.push(generator(edit rng, scale, "{rng.below(100)} plant {at}"))
  }

  for at in 0..up_to(edit rng, scale.count / 2) {
    name = "{rng.below(100)} load {at}"
    loads.push(Load { name, kw: up_to(edit rng, scale.kw), price: price(edit rng, scale) })
  }

  capacity = generators.sum(each => each.max_kw)
  demand_kw = loads.sum(load => load.kw) + rng.below(capacity + capacity / 8 + 2)
  reserve_kw = up_to(edit rng, capacity / 3 + 1)
  hour = Hour { demand_kw, reserve_kw, previous_kw: previous_outputs(edit rng, generators) }
  Grid { generators, loads, hour }
}

// Most generators of a random grid have ramps, and those without take another path.
pub fn with_few_ramps(edit rng: Rng, take original: Grid) -> Grid {
  for edit plant in original.generators {
    if rng.chance(0.9) {
      (plant.ramp_up_kw, plant.ramp_down_kw) = (1_000_000_000, 1_000_000_000)
    }
  }

  original
}

pub fn previous_outputs(edit rng: Rng, generators: [Generator]) -> List<Kw>? {
  if rng.chance(0.7) { generators.map(each => previous_output(edit rng, each)) } else { none }
}

// This may be outside the generator's limits, but is never more than a ramp away from them.
fn previous_output(edit rng: Rng, plant: Generator) -> Kw {
  lowest = max(plant.min_kw - plant.ramp_up_kw, 0)
  highest = min(plant.max_kw + min(plant.ramp_down_kw, plant.max_kw + 1), 1_000_000_000)
  lowest + up_to(edit rng, highest - lowest)
}

fn generator(edit rng: Rng, scale: Scale, name: Str) -> Generator {
  var prices = List.filled_by(2 * up_to(edit rng, scale.segments), _ => price(edit rng, scale))
  prices.sort()

  var curve = List<Segment>()
  for at in 0..prices.size by 2 {
    to = if rng.chance(0.5) { prices[at] } else { prices[at + 1] }
    curve.push(Segment { kw: up_to(edit rng, scale.kw), from: prices[at], to })
  }

  length = min(curve.sum(segment => segment.kw), 1_000_000_000)
  max_kw = if rng.chance(0.5) { length } else { up_to(edit rng, length) }
  min_kw = if rng.chance(0.6) { 0 } else { up_to(edit rng, max_kw) }
  var plant = Generator { name, curve, min_kw, max_kw }
  if rng.chance(0.6) { plant.ramp_up_kw = up_to(edit rng, max_kw) }
  if rng.chance(0.6) { plant.ramp_down_kw = up_to(edit rng, max_kw) }
  if rng.chance(0.7) { plant.max_reserve_kw = up_to(edit rng, max_kw) }
  plant
}

fn price(edit rng: Rng, scale: Scale) -> Int { up_to(edit rng, 2 * scale.price) - scale.price }

// A number from 0 to `most`, which is often one of those two.
fn up_to(edit rng: Rng, most: Int) -> Int {
  match rng.below(12) {
    0 => 0
    1 | 2 => most
    else => rng.below(most + 1)
  }
}
