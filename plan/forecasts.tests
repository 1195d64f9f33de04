import ../participants { Segment }
import ../tests/statuses { running, stopped }

// Each has a curve of 100 kW, and can ramp up to its minimum from 30.
fn plants() -> List<Generator> {
  ["steam", "coal"].map(name => {
    Generator { name, curve: [Segment.flat(100, 20)], min_kw: 40, max_kw: 90, ramp_up_kw: 10 }
  })
}

// The second of two hours has these maximums.
fn second_has(pairs: [(Int, Kw)]) -> List<List<Kw>> {
  maximums = pairs.map(((at, max_kw)) => Maximum { at, max_kw })
  maximums_of(plants(), 5, [Forecast { demand_kw: 5 }, Forecast { demand_kw: 5, maximums }])
}

// It says that it was stopped, and yet that it gave power.
const leaking = Status { ..stopped(1), output_kw: 1 }

test "a maximum is for one hour, and may be anywhere on the curve" {
  expect second_has([(1, 100), (0, 0)]) == [[90, 0], [90, 100]]
}

test "a maximum that's past its curve, repeated or for no generator is refused" {
  expect second_has([(1, 101)]) fails :maximum_past_curve(1, "coal")
  expect second_has([(0, 50), (1, 50), (0, 50)]) fails :repeated_maximum(1, "steam")
  expect second_has([(2, 50)]) fails :no_such_generator(1, 2)
  expect second_has([(-1, 50)]) fails :no_such_generator(1, -1)
}

test "a demand or a reserve that's refused in a single hour is refused, with its hour" {
  fine = Forecast { demand_kw: 5 }
  expect maximums_of([], 5, [fine, Forecast { demand_kw: 4 }]) fails :demand_below_loads(1, 5)
  expect maximums_of([], 5, [Forecast { ..fine, reserve_kw: -1 }]) fails :negative_reserve(0)
}

test "a history has to have one possible entry for each generator" {
  expect check_history(plants(), [running(30, 1), stopped(1)]) succeeds
  expect check_history(plants(), [running(500, 1), running(40, Int.max_value())]) succeeds
  expect check_history(plants(), [running(30, 1)]) fails :wrong_history_count(2)
  expect check_history([], [running(30, 1)]) fails :wrong_history_count(0)
  expect check_history(plants(), [running(30, 0), stopped(1)]) fails :hours_below_one("steam")
  expect check_history(plants(), [running(30, 1), stopped(-1)]) fails :hours_below_one("coal")
  expect check_history(plants(), [running(30, 1), leaking]) fails :output_while_stopped("coal")
  expect check_history(plants(), [running(29, 1), stopped(1)]) fails :minimum_out_of_reach("steam")
}

test "of several plants at fault, the first by name is named" {
  expect check_history(plants(), [running(0, 1), leaking]) fails :output_while_stopped("coal")
  expect second_has([(0, 101), (1, 101)]) fails :maximum_past_curve(1, "coal")
  expect second_has([(1, 101), (0, 101), (1, 5)]) fails :repeated_maximum(1, "coal")
}

expect "{BadPlan.maximum_past_curve(2, "coal")}"
  == "hour 2 has a maximum past the end of coal's curve"

expect "{BadPlan.no_such_listed_generator(2, -1)}"
  == "hour 2 lists -1 to run, which is no generator"

expect "{BadPlan.listed_twice(2, "coal")}" == "hour 2 lists coal more than once"

expect "{BadPlan.cannot_run(2, "coal")}"
  == "hour 2 lists coal, but an outage or its least rest keeps it from running"
