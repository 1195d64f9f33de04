// Judges schedules for tiny grids against every other schedule that the limits allow. The plain
// version shares the package's method, so only this would notice if the method were wrong.

import dispatch { Fleet, Generator, Segment }
import random
import ./random_grid { Grid, Scale }

// What a level for one participant, or for each of several, comes to.
data Outcome { supply: Int = 0, reserve: Int = 0, cost: Int = 0, dearest: Int? = none }

fn Outcome.plus(self, other: Outcome) -> Outcome {
  Outcome {
    supply: @supply + other.supply,
    reserve: @reserve + other.reserve,
    cost: @cost + other.cost,
    dearest: [@dearest, other.dearest].filter_map(price => price).max(),
  }
}

// Every output that the generator may give.
fn choices(plant: Generator, previous: Int?) -> List<Outcome> {
  prices = plant.curve.flat_map(segment => List.filled_by(segment.kw, k => {
    segment.from + ((segment.to - segment.from) * (k + 1)).ceil_div(segment.kw)
  }))

  allowed = List.filled_by(plant.max_kw + 1, kw => kw).filter(kw => {
    change = kw - (previous else kw)
    kw >= plant.min_kw and -plant.ramp_down_kw <= change <= plant.ramp_up_kw
  })

  allowed.map(kw => Outcome {
    supply: kw,
    reserve: min(allowed[allowed.size - 1] - kw, plant.max_reserve_kw),
    cost: prices[..kw].sum(),
    dearest: prices[allowed[0]..kw].max(),
  })
}

// The generators' choices, and then the loads'.
fn choices_of_each(grid: Grid) -> List<List<Outcome>> {
  var all = List<List<Outcome>>()
  for at, plant in grid.generators {
    all.push(
      choices(plant, if grid.hour.previous_kw is some(outputs) { outputs[at] } else { none })
    )
  }

  for load in grid.loads {
    curve: List<Segment> = [Segment.flat(load.kw, load.price)]
    all.push(
      choices(Generator { name: load.name, curve, max_kw: load.kw, max_reserve_kw: 0 }, none)
    )
  }

  all
}

// Meeting demand matters most, then the reserve, and then the cost. Lower is better.
data Miss { imbalance_kw: Int, missing_reserve_kw: Int, cost: Int }

Miss is Ordered

fn miss(outcome: Outcome, grid: Grid) -> Miss {
  Miss {
    imbalance_kw: (outcome.supply - grid.hour.demand_kw).abs(),
    missing_reserve_kw: max(grid.hour.reserve_kw - outcome.reserve, 0),
    cost: outcome.cost,
  }
}

fn expect_best(grid: Grid) {
  schedule = Fleet(grid.generators, grid.loads).dispatch(grid.hour)
  levels = schedule.outputs_kw + schedule.switched_off_kw
  var ours = Outcome {}, every_outcome: List<Outcome> = [Outcome {}]
  for at, allowed in choices_of_each(grid) {
    chosen = allowed.first_where(choice => choice.supply == levels[at])
      else panic("it's within its limits")
    ours = ours.plus(chosen)
    every_outcome = every_outcome.flat_map(so_far => allowed.map(choice => so_far.plus(choice)))
  }

  expect every_outcome.all(other => miss(ours, grid) <= miss(other, grid))
  expect schedule.shortage_kw == max(grid.hour.demand_kw - ours.supply, 0)
  expect schedule.surplus_kw == max(ours.supply - grid.hour.demand_kw, 0)
  expect schedule.reserve_kw == ours.reserve
  expect schedule.missing_reserve_kw == miss(ours, grid).missing_reserve_kw
  expect schedule.price == ours.dearest
}

test "no schedule is better, and what's reported is true" (seed: u64) {
  var rng = random.new(seed)
  for price in [1, 2, 20] {
    for _ in 0..10 {
      expect_best(random_grid.grid(edit rng, Scale { count: 4, kw: 3, price }))
    }
  }
}
