// What a planner says about the hours to plan and the hours before them, and what makes that valid.

import ../participants { Generator, Kw }
import ./rules { maximum_in }

// The maximum of the generator at position `at`, for one hour.
pub data Maximum { at: Int, max_kw: Kw }

// One of the hours to plan. Its demand and reserve are those of an Hour.
pub data Forecast {
  demand_kw: Int,
  reserve_kw: Int = 0,
  maximums: List<Maximum> = [],

  // The positions of the generators that have to run in this hour, whatever that costs.
  must_run: List<Int> = [],
}

// One generator's part of a history: its last output, whether it was running, and for how many
// hours it had been so.
pub data Status { output_kw: Kw, is_running: Bool, hours: Int }

internal spec fn Status.is_possible(self, plant: Generator) -> Bool {
  @hours >= 1
    and if @is_running { @output_kw + plant.ramp_up_kw >= plant.min_kw } else { @output_kw == 0 }
}

// Hours are counted from 0.
pub type BadPlan =
  // There has to be one entry in the history for each of this many generators.
  | wrong_history_count(count: Int)
  | hours_below_one(name: Text)
  | output_while_stopped(name: Text)
  | minimum_out_of_reach(name: Text)
  | demand_below_loads(hour: Int, kw: Int)
  | negative_reserve(hour: Int)
  | no_such_generator(hour: Int, at: Int)
  | repeated_maximum(hour: Int, name: Text)
  | maximum_past_curve(hour: Int, name: Text)
  | no_such_listed_generator(hour: Int, at: Int)
  | listed_twice(hour: Int, name: Text)
  // An outage or a least rest keeps a listed plant stopped, whatever it does in the hours before.
  | cannot_run(hour: Int, name: Text)

BadPlan is Shown {
  fn text(self) -> Text {
    match self {
      :wrong_history_count(count) => "the history has to have {count} entries"
      :hours_below_one(name) => "{name} has less than one hour in the history"
      :output_while_stopped(name) => "{name} has an output in the history, but was stopped"
      :minimum_out_of_reach(name) => "{name} can't ramp from its last output up to its minimum"
      :demand_below_loads(hour, kw) =>
        "the demand in hour {hour} has to include the {kw} kW of flexible loads"
      :negative_reserve(hour) => "the reserve in hour {hour} can't be negative"
      :no_such_generator(hour, at) => "hour {hour} has a maximum for {at}, which is no generator"
      :repeated_maximum(hour, name) => "hour {hour} has more than one maximum for {name}"
      :maximum_past_curve(hour, name) => "hour {hour} has a maximum past the end of {name}'s curve"
      :no_such_listed_generator(hour, at) => "hour {hour} lists {at} to run, which is no generator"
      :listed_twice(hour, name) => "hour {hour} lists {name} more than once"
      :cannot_run(hour, name) =>
        "hour {hour} lists {name}, but an outage or its least rest keeps it from running"
    }
  }
}

// Of several generators at fault, this names the first by name, whatever their order.
pub fn check_history(generators: [Generator], history: [Status]) fails BadPlan {
  claim succeeds
    == (history.size == generators.size
      and every at, plant in generators { history[at].is_possible(plant) })

  if history.size != generators.size { fail :wrong_history_count(generators.size) }

  var faults = List<(Str, BadPlan)>()
  for at, plant in generators {
    if history[at].fault(plant) is some(fault) { faults.push((plant.name, fault)) }
  }

  if faults.min_by(((name, _)) => name) is some((_, fault)) { fail fault }
}

fn Status.fault(self, plant: Generator) -> BadPlan? {
  if @hours < 1 { return :hours_below_one(plant.name) }
  if not @is_running and @output_kw > 0 { return :output_while_stopped(plant.name) }
  if @is_running and @output_kw + plant.ramp_up_kw < plant.min_kw {
    return :minimum_out_of_reach(plant.name)
  }

  none
}

// Checks the hours, and returns each generator's maximum in each of them.
pub fn maximums_of(
  generators: [Generator],
  flexible_kw: Int,
  forecasts: [Forecast],
) -> List<List<Kw>> fails BadPlan {
  claim if succeeds {
    result.size == generators.size and every at, plant in generators {
      result[at] == forecasts.map(forecast => maximum_in(forecast.maximums, at, plant.max_kw))
    }
  }

  for hour, forecast in forecasts { forecast.check(hour, generators, flexible_kw) }

  by_hour = forecasts.map(forecast => forecast.maximums_of(generators))
  List.filled_by(generators.size, at => by_hour.map(row => row[at]))
}

fn Forecast.maximums_of(self, generators: [Generator]) -> List<Kw> {
  claim result.size == generators.size
  claim every at, plant in generators { result[at] == maximum_in(@maximums, at, plant.max_kw) }

  var row = generators.map(plant => plant.max_kw)
  for maximum in @maximums { row[maximum.at] = maximum.max_kw }

  row
}

fn Forecast.check(self, hour: Int, generators: [Generator], flexible_kw: Int) fails BadPlan {
  if @demand_kw < flexible_kw { fail :demand_below_loads(hour, flexible_kw) }
  if @reserve_kw < 0 { fail :negative_reserve(hour) }
  if @maximums.map(maximum => maximum.at).filter(at => not (0 <= at < generators.size)).min()
      is some(at) {
    fail :no_such_generator(hour, at)
  }

  if @must_run.filter(at => not (0 <= at < generators.size)).min() is some(at) {
    fail :no_such_listed_generator(hour, at)
  }

  var counts = List.filled(generators.size, 0)
  for maximum in @maximums { counts[maximum.at] += 1 }

  var faults = List<(Str, BadPlan)>()
  for maximum in @maximums {
    plant = generators[maximum.at]
    if counts[maximum.at] > 1 {
      faults.push((plant.name, :repeated_maximum(hour, plant.name)))
    } else if maximum.max_kw > plant.curve.sum(segment => i128(segment.kw)) {
      faults.push((plant.name, :maximum_past_curve(hour, plant.name)))
    }
  }

  var seen = Set<Int>()
  for at in @must_run {
    name = generators[at].name[..]
    if seen.has(at) { faults.push((name, :listed_twice(hour, name))) }
    seen.add(at)
  }

  if faults.min_by(((name, _)) => name) is some((_, fault)) { fail fault }
}
