// The terms that plan's claims use. They read only the caller's own records and the plan, and share
// no code with the planner.

import ../costs
import ../participants { Generator, Kw, Load, Stoppable }
import ./forecasts { Forecast, Status }
import ./planner { PlannedHour }

// Everything that a plan is made from.
pub spec data Brief {
  generators: [Generator],
  loads: [Load],
  forecasts: [Forecast],
  history: List<Status>?,
}

// Whether these hours keep all of the rules below.
pub spec fn Brief.is_met_by(self, hours: [PlannedHour]) -> Bool {
  hours.size == @forecasts.size
    and (every count, hour in hours { @is_met_in(hours[..count], hour) })
    and @keeps_least_hours(hours)
    and (every count, hour in hours { runs_listed(@forecasts[count], hour) })
}

// Whether every plant that an hour lists runs in it.
pub spec fn runs_listed(forecast: Forecast, hour: PlannedHour) -> Bool {
  every at in forecast.must_run { runs_in(hour, at) }
}

pub spec fn Brief.is_met_in(self, earlier: [PlannedHour], hour: PlannedHour) -> Bool {
  forecast = @forecasts.get(earlier.size) else return false
  @is_balanced(forecast, hour)
    and @keeps_limits(earlier, forecast, hour)
    and hour.cost == @cost_of(earlier, hour)
}

pub spec fn Brief.status(self, at: Int) -> Status? {
  if @history is some(statuses) { statuses.get(at) } else { none }
}

// The last of these maximums that's for the generator at `at`, or else its usual one.
pub spec fn maximum_in(maximums: [forecasts.Maximum], at: Int, usual_kw: Kw) -> Kw {
  last = maximums.last() else return usual_kw
  if last.at == at { last.max_kw } else { maximum_in(maximums[..maximums.size - 1], at, usual_kw) }
}

pub spec fn runs_in(hour: PlannedHour, at: Int) -> Bool { hour.running.get(at) else false }

pub spec fn output_in(hour: PlannedHour, at: Int) -> Kw { hour.schedule.outputs_kw.get(at) else 0 }

// Whether a generator ran in the last of the `earlier` hours, or else in the history.
pub spec fn Brief.ran(self, earlier: [PlannedHour], at: Int) -> Bool {
  if earlier.last() is some(last) { runs_in(last, at) } else { @status(at)?.is_running else true }
}

// What it gave then, if that's known.
pub spec fn Brief.previous_kw(self, earlier: [PlannedHour], at: Int) -> Kw? {
  if earlier.last() is some(last) { output_in(last, at) } else { @status(at)?.output_kw }
}

// Whether everyone has one output, no load switches off more than it draws, and every kilowatt of
// the demand is accounted for.
pub spec fn Brief.is_balanced(self, forecast: Forecast, hour: PlannedHour) -> Bool {
  schedule = hour.schedule
  hour.running.size == @generators.size
    and schedule.outputs_kw.size == @generators.size
    and schedule.switched_off_kw.size == @loads.size
    and (every at, load in @loads { schedule.switched_off_kw[at] <= load.kw })
    and min(schedule.shortage_kw, schedule.surplus_kw) == 0
    and schedule.outputs_kw.sum()
        + schedule.switched_off_kw.sum()
        + schedule.shortage_kw
        - schedule.surplus_kw
      == forecast.demand_kw
}

// Whether every plant keeps its limits and its ramps in the hour after the `earlier` ones, except
// by an outage that the hour names.
pub spec fn Brief.keeps_limits(
  self,
  earlier: [PlannedHour],
  forecast: Forecast,
  hour: PlannedHour,
) -> Bool {
  every at, plant in @generators {
    Step {
      ran: @ran(earlier, at),
      previous_kw: @previous_kw(earlier, at),
      max_kw: maximum_in(forecast.maximums, at, plant.max_kw),
      runs: runs_in(hour, at),
      output_kw: output_in(hour, at),
      is_named: hour.forced.has(plant.name),
    }.is_allowed(plant)
  }
}

// One plant's way from one hour to the next.
pub spec data Step {
  ran: Bool,
  previous_kw: Kw?,
  max_kw: Kw,
  runs: Bool,
  output_kw: Kw,
  is_named: Bool,
}

pub spec fn Step.is_allowed(self, plant: Generator) -> Bool {
  if @max_kw < plant.min_kw {
    return not @runs and @output_kw == 0 and (@is_named or not @ran)
  }

  if not @runs {
    return plant.stoppable is not none
      and @output_kw == 0
      and (not @ran or (@previous_kw else 0) <= max(plant.min_kw, plant.ramp_down_kw))
  }

  if not (plant.min_kw <= @output_kw <= @max_kw) { return false }
  if not @ran { return @output_kw <= max(plant.min_kw, plant.ramp_up_kw) }

  previous = @previous_kw else return true
  @output_kw <= previous + plant.ramp_up_kw
    and (@output_kw >= previous - plant.ramp_down_kw or (@output_kw == @max_kw and @is_named))
}

// Whether each start, and each stop that no outage forces, comes after the plant's least hours.
pub spec fn Brief.keeps_least_hours(self, hours: [PlannedHour]) -> Bool {
  every at, plant in @generators {
    keeps_least_hours(
      plant,
      @status(at),
      @forecasts.map(forecast => maximum_in(forecast.maximums, at, plant.max_kw)),
      hours.map(hour => runs_in(hour, at)),
    )
  }
}

pub spec fn keeps_least_hours(
  plant: Generator,
  status: Status?,
  maximums: [Kw],
  runs: [Bool],
) -> Bool {
  terms = plant.stoppable else Stoppable {}
  maximums.size == runs.size and every hour in 0..runs.size {
    ran = if hour > 0 { runs[hour - 1] } else { status?.is_running else true }
    least = if ran { terms.least_run_hours } else { terms.least_rest_hours }
    runs[hour] == ran or maximums[hour] < plant.min_kw or had_been(status, runs, hour, ran, least)
  }
}

// Whether a plant had been running, or else resting, for `count` hours before `hour`. Without a
// history, it had been running for as long as need be.
pub spec fn had_been(
  status: Status?,
  runs: [Bool],
  hour: Int,
  is_running: Bool,
  count: Int,
) -> Bool {
  (every earlier, ran in runs { not (hour - count <= earlier < hour) or ran == is_running })
    and (count <= hour
      or if status is some(first) {
        first.is_running == is_running and count <= hour + first.hours
      } else {
        is_running
      })
}

// Every kilowatt at its price, each plant's charges, and each load that switches off at its price.
pub spec fn Brief.cost_of(self, earlier: [PlannedHour], hour: PlannedHour) -> Int {
  range_list(0, @generators.size)
      .sum(at => costs.cost_of(@generators[at].curve, output_in(hour, at)))
    + range_list(0, @generators.size)
      .sum(at => charges_of(@generators[at], @ran(earlier, at), runs_in(hour, at)))
    + range_list(0, @loads.size)
      .sum(at => (hour.schedule.switched_off_kw.get(at) else 0) * @loads[at].price)
}

pub spec fn charges_of(plant: Generator, ran: Bool, runs: Bool) -> Int {
  terms = plant.stoppable else Stoppable {}
  (if runs { terms.hourly_cost } else { 0 }) + (if runs and not ran { terms.start_cost } else { 0 })
}
