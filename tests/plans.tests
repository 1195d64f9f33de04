// Plans for a few plants, whose answers were worked out by hand.

import dispatch {
  Fleet, Forecast, Generator, Kw, Load, Maximum, Plan, Price, Segment, Status, Stoppable,
}

fn flat(name: Str, price: Price) -> Generator {
  Generator { name, curve: [Segment.flat(100, price)], max_kw: 100 }
}

fn gas() -> Generator { flat("gas", 90) }

fn coal() -> Generator {
  Generator { ..flat("coal", 20), min_kw: 40, ramp_up_kw: 10, ramp_down_kw: 10 }
}

fn running(output_kw: Kw, hours: Int) -> Status { Status { output_kw, is_running: true, hours } }

fn stopped(hours: Int) -> Status { Status { output_kw: 0, is_running: false, hours } }

fn demands(all: [Int]) -> List<Forecast> { all.map(demand_kw => Forecast { demand_kw }) }

fn outputs(plan: Plan) -> List<List<Kw>> { plan.hours.map(hour => hour.schedule.outputs_kw) }

fn forced(plan: Plan) -> List<List<Text>> { plan.hours.map(hour => hour.forced) }

test "an outage outranks a ramp, and stops a plant that then restarts from its minimum" {
  fleet = Fleet([coal(), gas()], [])
  history: List<Status> = [running(100, 5), running(0, 5)]
  var hours = demands([100, 100, 100, 100])
  hours[0].maximums = [Maximum { at: 0, max_kw: 60 }]
  hours[1].maximums = [Maximum { at: 0, max_kw: 39 }]

  plan = fleet.plan(hours, history)
  expect outputs(plan) == [[60, 40], [0, 100], [40, 60], [50, 50]] and plan.cost == 25_500
  expect forced(plan) == [["coal"], ["coal"], [], []]
  expect plan.hours.map(hour => hour.running[0]) == [true, false, true, true]
  expect plan.history == some([running(50, 2), running(50, 9)])
  expect fleet.generators == [coal(), gas()]

  hours[2].maximums = [Maximum { at: 0, max_kw: 101 }]
  expect fleet.plan(hours, history) fails :maximum_past_curve(2, "coal")
}

test "a plant's own maximum outranks its ramp too, and the names are in byte order" {
  fleet = Fleet([coal(), Generator { ..coal(), name: "Zinc" }], [])
  plan = fleet.plan(demands([200]), [running(111, 1), running(200, 1)])
  expect outputs(plan) == [[100, 100]] and forced(plan) == [["Zinc", "coal"]]
  expect forced(fleet.plan(demands([200]), [running(110, 1), stopped(1)])) == [[]]
}

test "an outage names a plant only in the hour that it stops it" {
  out = Forecast { demand_kw: 50, maximums: [Maximum { at: 0, max_kw: 0 }] }
  expect forced(Fleet([coal()], []).plan([out, out])) == [["coal"], []]

  plan = Fleet([gas()], []).plan([out])
  expect forced(plan) == [[]] and plan.hours[0].running == [true]
}

test "without a history, ramps don't apply to the first hour" {
  plan = Fleet([coal(), gas()], []).plan(demands([45, 100]))
  expect outputs(plan) == [[45, 0], [55, 45]]
}

test "a starting plant keeps no reserve above what it could give" {
  fleet = Fleet([Generator { ..coal(), ramp_up_kw: 55 }], [])
  plan = fleet.plan([Forecast { demand_kw: 45, reserve_kw: 30 }], [stopped(1)])
  expect plan.hours[0].schedule.reserve_kw == 10 and plan.hours[0].schedule.missing_reserve_kw == 20
}

test "a load that switches off costs its price" {
  fleet = Fleet([gas()], [Load { name: "mill", kw: 10, price: 70 }])
  expect fleet.plan(demands([30])).cost == 10 * 70 + 20 * 90
}

test "costs may add up to more than an Int" {
  billion = 1_000_000_000
  giant = Generator { name: "giant", curve: [Segment.rising(billion, 0, billion)], max_kw: billion }
  plan = Fleet([giant], []).plan(demands(List.filled(20, billion)))
  expect plan.hours.all(hour => hour.cost == 500_000_000_500_000_000)
  expect plan.cost == 10_000_000_010_000_000_000
}

test "no hours means no cost and the same history, which is still checked" {
  fleet = Fleet([coal()], [])
  expect fleet.plan([]) == Plan { hours: [], cost: 0, history: none }
  expect fleet.plan([], [running(30, 7)]) == Plan { hours: [], cost: 0, history: [running(30, 7)] }
  expect fleet.plan([], [running(29, 7)]) fails :minimum_out_of_reach("coal")
}

test "a history's hours stop at the largest Int" {
  forever = running(50, Int.max_value())
  expect Fleet([coal()], []).plan(demands([50, 50]), [forever]).history == some([forever])
}

test "a stoppable plant pays for each start and each running hour" {
  most = 1_000_000_000_000_000_000
  dear = Generator { ..gas(), stoppable: Stoppable { start_cost: most, hourly_cost: most } }
  plan = Fleet([dear], []).plan(demands([1, 1]), [stopped(1)])
  expect plan.hours.map(hour => hour.cost) == [2 * most + 90, most + 90]
}

test "a single hour treats a stoppable plant as running" {
  fleet = Fleet([Generator { ..coal(), stoppable: Stoppable {} }], [])
  expect fleet.dispatch(dispatch.Hour { demand_kw: 10 }).surplus_kw == 30
}
