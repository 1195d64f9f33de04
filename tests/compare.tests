// Compares the package with the plain version, and with itself in another order.

import dispatch { BadParticipant, Fleet, Generator, Hour }
import random
import ./plain
import ./random_grid { Scale }

// From tiny and full of ties, to the largest numbers that the types allow.
const scales: List<Scale> = [
  Scale { count: 4, kw: 6, price: 2 },
  Scale { count: 60, kw: 9, price: 3 },
  Scale { count: 60, kw: 300_000, price: 20_000 },
  Scale { count: 40, kw: 1_000_000_000, price: 1 },
  Scale { count: 40, kw: 1_000_000_000, price: 1_000_000_000 },
]

test "the schedule is the plain version's" (seed: u64) {
  var rng = random.new(seed)
  for scale in scales {
    grid = random_grid.grid(edit rng, scale)
    expect Fleet(grid.generators, grid.loads).dispatch(grid.hour)
      == plain.schedule(grid.generators, grid.loads, grid.hour)
  }
}

test "it's the plain version's when few generators have ramps" (seed: u64) {
  var rng = random.new(seed)
  for scale in scales {
    grid = random_grid.with_few_ramps(edit rng, random_grid.grid(edit rng, scale))
    expect Fleet(grid.generators, grid.loads).dispatch(grid.hour)
      == plain.schedule(grid.generators, grid.loads, grid.hour)
  }
}

// A block with over 256 rows of segments is searched by halving. These scales have blocks on both
// sides of that, and the last has curves that run past a terawatt.
const long_scales: List<Scale> = [
  Scale { count: 3, kw: 5, price: 40, segments: 300 },
  Scale { count: 20, kw: 2000, price: 3000, segments: 400 },
  Scale { count: 4, kw: 6_000_000, price: 1_000_000_000, segments: 600 },
]

test "it's the plain version's when the curves are long" (seed: u64) {
  var rng = random.new(seed)
  for scale in long_scales {
    grid = random_grid.grid(edit rng, scale)
    expect Fleet(grid.generators, grid.loads).dispatch(grid.hour)
      == plain.schedule(grid.generators, grid.loads, grid.hour)
  }
}

test "the first generator that's out of reach is named, in whichever lane" (seed: u64) {
  var rng = random.new(seed)
  for scale in scales {
    var grid = random_grid.grid(edit rng, scale)
    var previous = grid.hour.previous_kw else continue
    for _ in 0..min(previous.size, 3) {
      previous[rng.below(previous.size)] = if rng.chance(0.5) { 0 } else { 1_000_000_000 }
    }

    grid.hour.previous_kw = previous

    stuck = List.filled_by(previous.size, at => at).first_where(at => {
      plant = grid.generators[at]
      previous[at] + plant.ramp_up_kw < plant.min_kw
        or previous[at] - plant.ramp_down_kw > plant.max_kw
    })

    fleet = Fleet(grid.generators, grid.loads)
    if stuck is some(at) {
      expect fleet.dispatch(grid.hour) fails :out_of_reach(name)
        and name == grid.generators[at].name
    } else {
      expect fleet.dispatch(grid.hour) == plain.schedule(grid.generators, grid.loads, grid.hour)
    }
  }
}

test "changing maximums is like making a new fleet, refusals included" (seed: u64) {
  var rng = random.new(seed)
  for scale in scales {
    var grid = random_grid.grid(edit rng, scale)
    var fleet = Fleet(grid.generators, grid.loads)
    for at in 0..grid.generators.size {
      changed = Generator {
        ..grid.generators[at],
        max_kw: rng.below(min(2 * scale.kw, 1_000_000_000) + 1),
      }

      _ = Fleet([changed], []) catch refusal {
        expect fleet.set_max_kw(at, changed.max_kw) fails BadParticipant(e) and e == refusal
        continue
      }

      fleet.set_max_kw(at, changed.max_kw)
      grid.generators[at] = changed
    }

    grid.hour.previous_kw = random_grid.previous_outputs(edit rng, grid.generators)
    expect fleet.generators == grid.generators
    expect fleet.dispatch(grid.hour) == plain.schedule(grid.generators, grid.loads, grid.hour)
  }
}

test "the order of the lists changes nobody's share" (seed: u64) {
  var rng = random.new(seed)
  for scale in scales {
    grid = random_grid.grid(edit rng, scale)
    var plant_order = List.filled_by(grid.generators.size, at => at)
    var load_order = List.filled_by(grid.loads.size, at => at)
    rng.shuffle(edit plant_order)
    rng.shuffle(edit load_order)

    var expected = Fleet(grid.generators, grid.loads).dispatch(grid.hour)
    expected.outputs_kw = in_order(expected.outputs_kw, plant_order)
    expected.switched_off_kw = in_order(expected.switched_off_kw, load_order)

    shuffled = Fleet(in_order(grid.generators, plant_order), in_order(grid.loads, load_order))
    previous_kw = grid.hour.previous_kw.map(outputs => in_order(outputs, plant_order))
    expect shuffled.dispatch(Hour { ..grid.hour, previous_kw }) == expected
  }
}

fn in_order<T: Copy>(items: [T], order: [Int]) -> List<T> { order.map(at => items[at]) }
