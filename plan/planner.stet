// Divides the hours of a plan in turn, once it's known who runs in each, and works out their cost.

part proofs/planner

import ../costs
import ../dispatch { Fleet, Hour, Schedule }
import ../participants { Generator, Kw, Load, length_of, never_falls }
import ./billing
import ./forecasts { BadPlan, Forecast, Status }
import ./moves { Moves, listed_hours_run, moves_of, serve_all }
import ./rota { Duty, Rota, ceiling_before, first_duty }
import ./rules { Brief, charges_of, keeps_least_hours, maximum_in, output_in, runs_in }

pub data PlannedHour {
  schedule: Schedule,

  // Whether each generator runs, in the order that they were listed.
  running: List<Bool>,

  // The plants that this hour's maximums stopped, or took down faster than their ramps. Their names
  // are in byte order.
  forced: List<Text>,

  // Every kilowatt at its price, the loads that switch off, the running costs and the starts.
  cost: i128,
}

pub data Plan {
  hours: List<PlannedHour>,
  cost: i128,

  // The history for the next plan. It's none only if this one had neither a history nor any hours.
  history: List<Status>?,
}

pub type Planner {
  pub readonly generators: [Generator],
  pub readonly loads: [Load],
  pub readonly forecasts: [Forecast],
  pub readonly history: List<Status>?,

  // Each generator's maximum in each hour, and its moves up to the last hour that lists it.
  maximums: List<List<Kw>>,
  moves: List<List<Moves>>,

  // A copy of the fleet, whose limits are those of the last hour that `narrow` was called for.
  pub readonly narrowed: Fleet,
}
  claim are_alike(@generators, @narrowed.generators) and @narrowed.loads == @loads
  claim if @history is some(statuses) {
    statuses.size == @generators.size
      and every at, plant in @generators { statuses[at].is_possible(plant) }
  }
  claim @maximums.size == @generators.size and every at, plant in @generators {
    @maximums[at] == @forecasts.map(forecast => maximum_in(forecast.maximums, at, plant.max_kw))
  }
  claim every forecast in @forecasts {
    every at in forecast.must_run { 0 <= at < @generators.size }
  }
  claim serve_all(@generators, @history, @maximums, @forecasts, @moves)

pub fn Planner.new(fleet: Fleet, hours: [Forecast], history: List<Status>?) -> Planner
    fails BadPlan {
  claim if succeeds {
    result.brief()
      == Brief { generators: fleet.generators, loads: fleet.loads, forecasts: hours, history }
  }

  if history is some(statuses) { forecasts.check_history(fleet.generators, statuses) }
  maximums = forecasts.maximums_of(fleet.generators, fleet.loads.sum(load => load.kw), hours)
  moves = moves_of(fleet.generators, history, maximums, hours)
  Planner {
    generators: fleet.generators,
    loads: fleet.loads,
    forecasts: hours,
    history,
    maximums,
    moves,
    narrowed: fleet,
  }
}

pub fn Planner.status(self, at: Size) -> Status? {
  if @history is some(statuses) { statuses[at] } else { none }
}

// The generator at `at` runs or rests in each hour as `wishes` says, as far as the rules let it.
pub fn Planner.rota(self, at: Size, wishes: [Bool]) -> Rota {
  claim @allows(at, result)

  rota = Rota(@generators[at], @status(at), @maximums[at], @moves[at], wishes)
  spec first = first_duty(@generators[at], @status(at))
  proof listed_hours_run(
    @generators[at],
    first,
    @maximums[at],
    @moves[at],
    @forecasts,
    at,
    rota.duties,
  )
  rota
}

// The rotas in which every plant runs whenever it can, without missing an hour that lists it.
pub fn Planner.everything(self) -> List<Rota> {
  always = List.filled(@forecasts.size, true)
  List.filled_by(@generators.size, at => @rota(at, always))
}

// The plan in which each generator runs or rests as it wishes, as far as the rules let it. So a
// slip in choosing the wishes can make a plan worse, but can't make it break a rule.
pub fn Planner.follow(edit self, wishes: [List<Bool>]) -> Plan {
  claim (old self).brief().is_met_by(result.hours)
  claim result.cost == result.hours.sum(hour => hour.cost)

  rotas = List.filled_by(@generators.size, at => @rota(at, wishes[at]))
  hours = @divide_all(rotas)
  last = hours.last() else return Plan { hours, cost: 0, history: @history }
  history = List.filled_by(rotas.size, at => {
    rotas[at].status_after(@generators[at], @status(at), last.schedule.outputs_kw[at])
  })

  Plan { cost: hours.sum(hour => hour.cost), hours, history }
}

pub fn Planner.divide_all(edit self, rotas: [Rota]) -> List<PlannedHour> {
  spec brief = (old self).brief()
  spec are_allowed = (old self).allows_all(rotas)
  claim if are_allowed { brief.is_met_by(result) }

  var hours = List<PlannedHour>()
  for count in 0..@forecasts.size {
    invariant hours.size == count and @brief() == brief
    invariant if are_allowed { is_on_course(brief, rotas, hours) }
    invariant if are_allowed {
      every done, hour in hours {
        brief.is_met_in(hours[..done], hour)
          and every at, rota in rotas { runs_in(hour, at) == rota.duties[done].runs }
      }
    }

    hour = @divide(rotas, hours)
    proof if are_allowed { @stays_on_course(rotas, hours, hour) }
    hours.push(hour)
  }

  prove if are_allowed {
    every at, rota in rotas {
      hours.map(hour => runs_in(hour, at)) == rota.duties.map(duty => duty.runs)
    }
  }

  hours
}

// A generator's output in the last of the `earlier` hours, or else in the history.
fn Planner.previous_kw(self, earlier: [PlannedHour], at: Size) -> Kw? {
  if earlier.last() is some(last) { last.schedule.outputs_kw[at] } else { @status(at)?.output_kw }
}

// Divides the hour that comes after the `earlier` ones.
pub fn Planner.divide(edit self, rotas: [Rota], earlier: [PlannedHour]) -> PlannedHour {
  spec brief = (old self).brief()
  claim keeps_rotas(brief, rotas, earlier, result)
  claim brief.is_balanced(@forecasts[earlier.size], result)
  claim if is_on_course(brief, rotas, earlier) { result.cost == brief.cost_of(earlier, result) }

  // So all that's proved of a single hour holds of this one, within the plants' windows.
  spec forecast = (old @forecasts)[earlier.size]
  claim result.schedule
    == @narrowed.dispatch(Hour { demand_kw: forecast.demand_kw, reserve_kw: forecast.reserve_kw })
  claim every at in 0..@generators.size {
    is_narrowed(brief, rotas, earlier, @narrowed.generators, result.forced, at)
  }

  hour = earlier.size
  (forced, charges) = @narrow(rotas, earlier)

  // The limits already have the ramps in them, so there are no previous outputs to give.
  Forecast { demand_kw, reserve_kw, .. } = @forecasts[hour]
  schedule = @narrowed.dispatch(Hour { demand_kw, reserve_kw }) catch _ {
    panic("the demand and the reserve were checked")
  }

  proof @narrowed.generators_are_valid()
  cost = charges + cost_of(@generators, @loads, schedule)
  running = List.filled_by(@generators.size, at => rotas[at].duties[hour].runs)
  PlannedHour { schedule, running, forced, cost }
}

// Gives the copy of the fleet the limits of the hour after the `earlier` ones. Returns the plants
// that its maximums force, and the cost of its starts and its running plants.
pub fn Planner.narrow(edit self, rotas: [Rota], earlier: [PlannedHour]) -> (List<Text>, i128) {
  spec brief = (old self).brief()
  claim every at in 0..@generators.size {
    is_narrowed(brief, rotas, earlier, @narrowed.generators, result.0, at)
  }

  claim if is_on_course(brief, rotas, earlier) {
    result.1 == charges_in(brief, rotas, earlier, @generators.size)
  }

  hour = earlier.size
  var forced = List<Text>(), charges: i128 = 0
  for at, plant in @generators {
    invariant if is_on_course(brief, rotas, earlier) {
      charges == charges_in(brief, rotas, earlier, at)
    }

    (duty, ran) = (rotas[at].duties[hour], rotas[at].before(hour).runs)
    previous = @previous_kw(earlier, at)
    (low, high) = duty.window(plant, ran, previous)
    @narrowed.set_limits(at, low, high)
    if duty.is_forced(plant, ran, previous) { forced.push(plant.name) }
    charges += duty.charges(plant, ran)
  }

  (forced.sorted(), charges)
}

// What a schedule's kilowatts cost.
fn cost_of(generators: [Generator], loads: [Load], schedule: Schedule) -> i128 {
  spec are_on_curves = every at, plant in generators {
    never_falls(plant.curve) and (schedule.outputs_kw.get(at) else 0) <= length_of(plant.curve)
  }

  spec outputs = schedule.outputs_kw
  spec off = schedule.switched_off_kw
  claim if are_on_curves {
    result
      == range_list(0, generators.size)
          .sum(at => costs.cost_of(generators[at].curve, outputs.get(at) else 0))
        + range_list(0, loads.size).sum(at => (off.get(at) else 0) * loads[at].price)
  }

  var plants: i128 = 0, switched_off: i128 = 0
  for at, plant in generators {
    invariant if are_on_curves {
      plants == range_list(0, at)
        .sum(done => costs.cost_of(generators[done].curve, outputs.get(done) else 0))
    }

    plants += billing.cost_of(plant.curve, schedule.outputs_kw[at])
  }

  for at, load in loads {
    invariant switched_off
      == range_list(0, at).sum(done => (off.get(done) else 0) * loads[done].price)

    switched_off += schedule.switched_off_kw[at] * load.price
  }

  plants + switched_off
}
