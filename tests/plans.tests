// Plans for a few plants, whose answers were worked out by hand.

import dispatch {
  Fleet, Forecast, Generator, Kw, Load, Maximum, Plan, Price, Segment, Status, Stoppable,
}
import ./statuses { running, stopped }

fn flat(name: Str, price: Price) -> Generator {
  Generator { name, curve: [Segment.flat(100, price)], max_kw: 100 }
}

fn gas() -> Generator { flat("gas", 90) }

fn wind() -> Generator { Generator { ..flat("wind", 0), max_reserve_kw: 0 } }

const usual = Stoppable { start_cost: 500, hourly_cost: 100 }

fn steam(terms: Stoppable = usual) -> Generator {
  Generator { ..flat("steam", 30), min_kw: 40, stoppable: terms }
}

fn coal() -> Generator {
  Generator { ..flat("coal", 20), min_kw: 40, ramp_up_kw: 10, ramp_down_kw: 10 }
}

fn demands(all: [Int]) -> List<Forecast> { all.map(demand_kw => Forecast { demand_kw }) }

fn outputs(plan: Plan) -> List<List<Kw>> { plan.hours.map(hour => hour.schedule.outputs_kw) }

fn forced(plan: Plan) -> List<List<Text>> { plan.hours.map(hour => hour.forced) }

test "a plant stops for a lull" {
  plan = Fleet([wind(), steam(), gas()], []).plan(demands([150, 60, 60, 150]))
  expect outputs(plan) == [[100, 50, 0], [60, 0, 0], [60, 0, 0], [100, 50, 0]]
  expect plan.hours.map(hour => hour.schedule.price) == [some(30), some(0), some(0), some(30)]
  expect plan.hours.map(hour => hour.cost) == [1600, 0, 0, 2100] and plan.cost == 3700
  expect plan.hours.map(hour => hour.running[1]) == [true, false, false, true]
  expect forced(plan) == [[], [], [], []]
}

test "a plant runs through a lull if a start is too dear, or its rest too long" {
  hours = demands([150, 60, 60, 150])
  dear = Fleet([wind(), steam(Stoppable { ..usual, start_cost: 2700 }), gas()], []).plan(hours)
  expect outputs(dear) == [[100, 50, 0], [20, 40, 0], [20, 40, 0], [100, 50, 0]]
  expect dear.cost == 5800

  slow = Fleet([wind(), steam(Stoppable { ..usual, least_rest_hours: 3 })], []).plan(hours)
  expect outputs(slow) == [[100, 50], [20, 40], [20, 40], [100, 50]] and slow.cost == 5800
}

test "a plant runs for the reserve's sake, unless that would cause a surplus" {
  hours = [60, 30].map(demand_kw => Forecast { demand_kw, reserve_kw: 10 })
  plan = Fleet([wind(), steam()], []).plan(hours)
  expect outputs(plan) == [[20, 40], [30, 0]] and plan.cost == 1300
  expect plan.hours.map(hour => hour.schedule.reserve_kw) == [60, 0]
  expect plan.hours.map(hour => hour.schedule.missing_reserve_kw) == [0, 10]
}

test "a slow plant starts early for a peak, and winds down before it stops" {
  fleet = Fleet([wind(), Generator { ..steam(), ramp_up_kw: 30, ramp_down_kw: 30 }], [])
  up = fleet.plan(demands([60, 60, 60, 170]), [running(60, 5), stopped(5)])
  expect outputs(up) == [[60, 0], [60, 0], [20, 40], [100, 70]] and up.cost == 4000

  down = fleet.plan(demands([100, 100, 100]), [running(0, 5), running(100, 5)])
  expect outputs(down) == [[30, 70], [60, 40], [100, 0]] and down.cost == 3500
}

test "a plant stops for an hour, so that a slow one is high enough for the peak after it" {
  terms = Stoppable { start_cost: 500, least_run_hours: 2 }
  (slow_name, other_name) = each(("a", "b"), ("b", "a"))
  slow = Generator {
    ..flat(slow_name, 70),
    min_kw: 1,
    max_kw: 6,
    ramp_up_kw: 3,
    ramp_down_kw: 3,
    stoppable: Stoppable { ..terms, least_rest_hours: 3 },
  }

  other = Generator { ..flat(other_name, 90), min_kw: 3, max_kw: 4, stoppable: terms }
  plan = Fleet([slow, other], []).plan(demands([10, 3, 8, 4, 10]))
  expect outputs(plan) == [[6, 4], [3, 3], [5, 3], [4, 0], [6, 4]] and plan.cost == 3440
  expect plan.hours.map(hour => hour.schedule.surplus_kw) == [0, 3, 0, 0, 0]
  expect plan.hours.all(hour => hour.schedule.shortage_kw == 0)
}

test "a least run carries over from one plan to the next" {
  fleet = Fleet([wind(), steam(Stoppable { ..usual, least_run_hours: 3 })], [])
  first = fleet.plan(demands([60, 150]), [running(60, 5), stopped(5)])
  expect outputs(first) == [[60, 0], [100, 50]] and first.cost == 2100
  expect first.history == some([running(100, 7), running(50, 1)])

  second = fleet.plan(demands([60, 60, 60]), first.history)
  expect outputs(second) == [[20, 40], [20, 40], [60, 0]] and second.cost == 2600
}

test "an outage outranks a ramp, and stops a plant that then restarts from its minimum" {
  fleet = Fleet([coal(), gas()], [])
  history: List<Status> = [running(100, 5), running(0, 5)]
  var hours = demands([100, 100, 100, 100])
  hours[0].maximums = [Maximum { at: 0, max_kw: 60 }]
  hours[1].maximums = [Maximum { at: 0, max_kw: 39 }]

  plan = fleet.plan(hours, history)
  expect outputs(plan) == [[60, 40], [0, 100], [40, 60], [50, 50]] and plan.cost == 25_500
  expect forced(plan) == [["coal"], ["coal"], [], []]
  expect plan.hours.map(hour => hour.running[0]) == [true, false, true, true]
  expect plan.history == some([running(50, 2), running(50, 9)])
  expect fleet.generators == [coal(), gas()]

  hours[2].maximums = [Maximum { at: 0, max_kw: 101 }]
  expect fleet.plan(hours, history) fails :maximum_past_curve(2, "coal")
}

test "a plant's own maximum outranks its ramp too, and the names are in byte order" {
  fleet = Fleet([coal(), Generator { ..coal(), name: "Zinc" }], [])
  plan = fleet.plan(demands([200]), [running(111, 1), running(200, 1)])
  expect outputs(plan) == [[100, 100]] and forced(plan) == [["Zinc", "coal"]]
  expect forced(fleet.plan(demands([200]), [running(110, 1), stopped(1)])) == [[]]
}

test "an outage names a plant only in the hour that it stops it" {
  out = Forecast { demand_kw: 50, maximums: [Maximum { at: 0, max_kw: 0 }] }
  expect forced(Fleet([coal()], []).plan([out, out])) == [["coal"], []]

  plan = Fleet([gas()], []).plan([out])
  expect forced(plan) == [[]] and plan.hours[0].running == [true]
}

test "without a history, ramps don't apply to the first hour" {
  plan = Fleet([coal(), gas()], []).plan(demands([45, 100]))
  expect outputs(plan) == [[45, 0], [55, 45]]
}

test "a starting plant keeps no reserve above what it could give" {
  fleet = Fleet([Generator { ..coal(), ramp_up_kw: 55 }], [])
  plan = fleet.plan([Forecast { demand_kw: 45, reserve_kw: 30 }], [stopped(1)])
  expect plan.hours[0].schedule.reserve_kw == 10 and plan.hours[0].schedule.missing_reserve_kw == 20
}

test "a load that switches off costs its price" {
  fleet = Fleet([gas()], [Load { name: "mill", kw: 10, price: 70 }])
  expect fleet.plan(demands([30])).cost == 10 * 70 + 20 * 90
}

test "costs may add up to more than an Int" {
  billion = 1_000_000_000
  giant = Generator { name: "giant", curve: [Segment.rising(billion, 0, billion)], max_kw: billion }
  plan = Fleet([giant], []).plan(demands(List.filled(20, billion)))
  expect plan.hours.all(hour => hour.cost == 500_000_000_500_000_000)
  expect plan.cost == 10_000_000_010_000_000_000
}

test "no hours means no cost and the same history, which is still checked" {
  fleet = Fleet([coal()], [])
  expect fleet.plan([]) == Plan { hours: [], cost: 0, history: none }
  expect fleet.plan([], [running(30, 7)]) == Plan { hours: [], cost: 0, history: [running(30, 7)] }
  expect fleet.plan([], [running(29, 7)]) fails :minimum_out_of_reach("coal")
}

test "a history's hours stop at the largest Int" {
  forever = running(50, Int.max_value())
  expect Fleet([coal()], []).plan(demands([50, 50]), [forever]).history == some([forever])
}

test "a stoppable plant pays for each start and each running hour" {
  most = 1_000_000_000_000_000_000
  dear = Generator { ..gas(), stoppable: Stoppable { start_cost: most, hourly_cost: most } }
  plan = Fleet([dear], []).plan(demands([1, 1]), [stopped(1)])
  expect plan.hours.map(hour => hour.cost) == [2 * most + 90, most + 90]
}

test "a single hour treats a stoppable plant as running" {
  fleet = Fleet([Generator { ..coal(), stoppable: Stoppable {} }], [])
  expect fleet.dispatch(dispatch.Hour { demand_kw: 10 }).surplus_kw == 30
}

fn oil() -> Generator {
  Generator { ..flat("oil", 50), min_kw: 40, stoppable: usual }
}

// These demands, of which one hour lists some plants.
fn listing(all: [Int], hour: Size, must_run: [Int]) -> List<Forecast> {
  var hours = demands(all)
  hours[hour].must_run = must_run
  hours
}

test "a listed plant is kept on" {
  fleet = Fleet([wind(), steam(), gas()], [])
  plan = fleet.plan(listing([150, 60, 60, 150], 1, [1]))
  expect outputs(plan) == [[100, 50, 0], [20, 40, 0], [60, 0, 0], [100, 50, 0]]
  expect plan.hours.map(hour => hour.schedule.price) == [some(30), some(0), some(0), some(30)]
  expect plan.hours.map(hour => hour.cost) == [1600, 1300, 0, 2100] and plan.cost == 5000
  expect forced(plan) == [[], [], [], []]
}

test "listing plants that aren't stoppable changes nothing" {
  (fleet, hours) = (Fleet([wind(), steam(), gas()], []), demands([150, 60, 60, 150]))
  plan = fleet.plan(hours.map(hour => Forecast { ..hour, must_run: [0, 2] }))
  expect plan == fleet.plan(hours) and plan.cost == 3700
}

test "a listed plant is started, and the history doesn't carry the list" {
  fleet = Fleet([wind(), steam()], [])
  first = fleet.plan(listing([60, 60], 1, [1]), [running(60, 5), stopped(5)])
  expect outputs(first) == [[60, 0], [20, 40]] and first.cost == 1800 and forced(first) == [[], []]
  expect first.history == some([running(20, 7), running(40, 1)])

  second = fleet.plan(demands([60]), first.history)
  expect outputs(second) == [[60, 0]] and second.cost == 0
}

test "a listed plant runs even if that causes a surplus" {
  plan = Fleet([wind(), steam()], []).plan(listing([30], 0, [1]))
  expect outputs(plan) == [[0, 40]] and plan.cost == 1300 and forced(plan) == [[]]
  expect plan.hours[0].schedule.surplus_kw == 10 and plan.hours[0].schedule.price is none
}

test "another plant gives way to a listed one" {
  fleet = Fleet([wind(), steam(), oil()], [])
  (free, one) = (fleet.plan(demands([150])), fleet.plan(listing([150], 0, [2])))
  expect outputs(free) == [[100, 50, 0]] and free.cost == 1600
  expect outputs(one) == [[100, 0, 50]] and one.cost == 2600

  both = fleet.plan(listing([150], 0, [1, 2]))
  expect outputs(both) == [[70, 40, 40]] and both.cost == 3400
  expect fleet.plan(listing([150], 0, [2, 1])) == both
}

test "a listed plant may run at nothing" {
  fleet = Fleet([wind(), Generator { ..gas(), stoppable: Stoppable { hourly_cost: 100 } }], [])
  plan = fleet.plan(listing([60, 60], 0, [1]))
  expect outputs(plan) == [[60, 0], [60, 0]] and plan.cost == 100
  expect plan.hours.map(hour => hour.running[1]) == [true, false]
}

test "a listed plant gets no favor in a tie" {
  fleet = Fleet([flat("a", 90), flat("b", 90)], [])
  expect outputs(fleet.plan(listing([51], 0, [1]))) == [[26, 25]]
}

test "a list with no such generator, or the same plant twice, is refused" {
  (fleet, all) = (Fleet([wind(), steam(), gas()], []), [150, 60, 60, 150])
  expect fleet.plan(listing(all, 2, [3])) fails :no_such_listed_generator(2, 3)
  expect fleet.plan(listing(all, 2, [-1])) fails :no_such_listed_generator(2, -1)
  expect fleet.plan(listing(all, 2, [1, 1])) fails :listed_twice(2, "steam")

  // The order of the list doesn't change which fault is named.
  expect fleet.plan(listing(all, 2, each([4, 3], [3, 4]))) fails :no_such_listed_generator(2, 3)
  expect fleet.plan(listing(all, 2, each([1, 2, 1, 2], [2, 2, 1, 1]))) fails :listed_twice(2, "gas")
}

test "a listed plant that has an outage, or is still resting, is refused" {
  fleet = Fleet([steam(Stoppable { least_rest_hours: 3 }), coal()], [])
  history: List<Status> = [stopped(1), running(40, 1)]
  expect fleet.plan(listing([80, 80, 80], 1, [0]), history) fails :cannot_run(1, "steam")
  expect fleet.plan(listing([80, 80, 80], 2, [0]), history).hours[2].running[0]

  var hours = listing([80, 80, 80], 2, [0, 1])
  hours[2].maximums = [Maximum { at: 0, max_kw: 39 }, Maximum { at: 1, max_kw: 39 }]
  expect fleet.plan(hours, history) fails :cannot_run(2, "coal")

  hours[1].must_run = [0]
  expect fleet.plan(hours, history) fails :cannot_run(1, "steam")
}

test "a plant stops ahead of an outage to be rested for a listed hour, even into a shortage" {
  fleet = Fleet([steam(Stoppable { ..usual, least_rest_hours: 3 })], [])
  var hours = listing([50, 50, 50, 50, 50], 4, [0])
  hours[3].maximums = [Maximum { at: 0, max_kw: 0 }]
  plan = fleet.plan(hours)
  expect outputs(plan) == [[50], [0], [0], [0], [50]] and forced(plan) == [[], [], [], [], []]

  hours[1].must_run = [0]
  expect fleet.plan(hours) fails :cannot_run(4, "steam")
}

test "an hour's maximum outranks one that was set on the fleet, and leaves it set" {
  var fleet = Fleet([wind(), gas()], []), hours = demands([80, 80, 80])
  fleet.set_max_kw(0, 50)
  hours[1].maximums = [Maximum { at: 0, max_kw: 70 }]
  plan = fleet.plan(hours)
  expect outputs(plan) == [[50, 30], [70, 10], [50, 30]] and plan.cost == 6300
  expect forced(plan) == [[], [], []] and fleet.generators[0].max_kw == 50
}

test "a fleet with only a load can be planned" {
  fleet = Fleet([], [Load { name: "mill", kw: 10, price: 70 }])
  plan = fleet.plan([Forecast { demand_kw: 10 }, Forecast { demand_kw: 25, reserve_kw: 5 }])
  expect plan.hours.map(hour => hour.schedule.switched_off_kw) == [[10], [10]]
  expect plan.hours.map(hour => hour.schedule.price) == [some(70), some(70)]
  expect plan.hours.map(hour => hour.schedule.shortage_kw) == [0, 15]
  expect plan.hours.map(hour => hour.schedule.missing_reserve_kw) == [0, 5]
  expect plan.cost == 1400 and plan.history == some([])
}

test "the only stoppable plant may be out all day" {
  var hours = demands([50, 120, 50])
  for edit hour in hours { hour.maximums = [Maximum { at: 0, max_kw: 0 }] }
  plan = Fleet([steam(), gas()], []).plan(hours, [running(60, 2), running(0, 5)])
  expect outputs(plan) == [[0, 50], [0, 100], [0, 50]] and plan.cost == 18_000
  expect plan.hours.map(hour => hour.schedule.shortage_kw) == [0, 20, 0]
  expect forced(plan) == [["steam"], [], []]
  expect plan.history == some([stopped(3), running(50, 8)])
}

test "a plan may cost less than nothing" {
  waste = Generator {
    name: "waste",
    curve: [Segment.rising(3, -10, 0)],
    min_kw: 2,
    max_kw: 3,
    stoppable: Stoppable { hourly_cost: 4 },
  }

  plan = Fleet([wind(), waste], []).plan(demands([1, 2, 50]))
  expect outputs(plan) == [[1, 0], [0, 2], [48, 2]]
  expect plan.hours.map(hour => hour.schedule.price) == [some(0), none, some(0)]
  expect plan.hours.map(hour => hour.cost) == [0, -5, -5] and plan.cost == -10
}

test "an hour that asks for far too much doesn't upset the others" {
  huge = 1_000_000_000_000_000_000
  var hours = demands([60, huge, 60])
  hours[1].reserve_kw = huge
  plan = Fleet([steam(), wind()], []).plan(hours)
  expect outputs(plan) == [[0, 60], [100, 100], [0, 60]] and plan.cost == 3600
  expect plan.hours.map(hour => hour.running[0]) == [false, true, false]
  expect plan.hours.map(hour => hour.schedule.shortage_kw) == [0, huge - 200, 0]
  expect plan.hours.map(hour => hour.schedule.missing_reserve_kw) == [0, huge, 0]
}

test "a history's fault is named before an hour's, and that before a plant that can't run" {
  fleet = Fleet([steam(Stoppable { ..usual, least_rest_hours: 3 }), gas()], [])
  var hours = listing([50, 50, 50], 0, [0])
  expect fleet.plan(hours, [stopped(1), running(0, 5)]) fails :cannot_run(0, "steam")

  hours[2].reserve_kw = -1
  expect fleet.plan(hours, [stopped(1), running(0, 5)]) fails :negative_reserve(2)
  expect fleet.plan(hours, [stopped(1), running(0, 0)]) fails :hours_below_one("gas")
}

test "a planned hour rations a tie as a single hour does" {
  a = Generator { ..flat("a", 5), max_reserve_kw: 50 }
  b = Generator { ..flat("b", 5), max_reserve_kw: 0, stoppable: Stoppable { hourly_cost: 1 } }
  hours = [(120, 40), (120, 41), (50, 41)].map(((demand_kw, reserve_kw)) => Forecast {
    demand_kw,
    reserve_kw,
  })

  plan = Fleet([a, b], []).plan(hours)
  expect outputs(plan) == [[60, 60], [46, 74], [50, 0]] and plan.cost == 1452
  expect plan.hours.map(hour => hour.running[1]) == [true, true, false]
  expect plan.hours.map(hour => hour.schedule.reserve_kw) == [40, 50, 50]
}
