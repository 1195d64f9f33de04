// Divides the hours of a plan in turn, once it's known who runs in each, and works out their cost.

import ./billing
import ./dispatch { Fleet, Hour, Schedule }
import ./forecasts { BadPlan, Forecast, Status }
import ./participants { Generator, Kw, Load }
import ./rota { Rota }

pub data PlannedHour {
  schedule: Schedule,

  // Whether each generator runs, in the order that they were listed.
  running: List<Bool>,

  // The plants that this hour's maximums stopped, or took down faster than their ramps. Their names
  // are in byte order.
  forced: List<Text>,

  // Every kilowatt at its price, the loads that switch off, the running costs and the starts.
  cost: i128,
}

pub data Plan {
  hours: List<PlannedHour>,
  cost: i128,

  // The history for the next plan. It's none only if this one had neither a history nor any hours.
  history: List<Status>?,
}

// How good some hours are. The lower score is better, and its fields are compared in order.
pub data Score { shortage_kw: i128, surplus_kw: i128, missing_reserve_kw: i128, cost: i128 }

pub Score is Ordered

pub fn Score.of(hours: [PlannedHour]) -> Score {
  Score {
    shortage_kw: hours.sum(hour => i128(hour.schedule.shortage_kw)),
    surplus_kw: hours.sum(hour => i128(hour.schedule.surplus_kw)),
    missing_reserve_kw: hours.sum(hour => i128(hour.schedule.missing_reserve_kw)),
    cost: hours.sum(hour => hour.cost),
  }
}

// The score once some hours have been replaced by others.
pub fn Score.after(self, removed: Score, added: Score) -> Score {
  Score {
    shortage_kw: @shortage_kw - removed.shortage_kw + added.shortage_kw,
    surplus_kw: @surplus_kw - removed.surplus_kw + added.surplus_kw,
    missing_reserve_kw: @missing_reserve_kw - removed.missing_reserve_kw + added.missing_reserve_kw,
    cost: @cost - removed.cost + added.cost,
  }
}

pub type Planner {
  pub readonly generators: [Generator],
  pub readonly loads: [Load],
  pub readonly forecasts: [Forecast],
  history: List<Status>?,

  // Each generator's maximum in each hour.
  maximums: List<List<Kw>>,

  // A copy of the fleet, whose limits are those of the last hour that was divided.
  narrowed: Fleet,
}

pub fn Planner.new(fleet: Fleet, hours: [Forecast], history: List<Status>?) -> Planner
    fails BadPlan {
  if history is some(statuses) { forecasts.check_history(fleet.generators, statuses) }
  maximums = forecasts.maximums_of(fleet.generators, fleet.loads.sum(load => load.kw), hours)
  Planner {
    generators: fleet.generators,
    loads: fleet.loads,
    forecasts: hours,
    history,
    maximums,
    narrowed: fleet,
  }
}

pub fn Planner.status(self, at: Size) -> Status? {
  if @history is some(statuses) { statuses[at] } else { none }
}

// The generator at `at` runs or rests in each hour as `wishes` says, as far as the rules let it.
pub fn Planner.rota(self, at: Size, wishes: [Bool]) -> Rota {
  Rota(@generators[at], @status(at), @maximums[at], wishes)
}

// The rotas in which every plant runs whenever it can.
pub fn Planner.everything(self) -> List<Rota> {
  always = List.filled(@forecasts.size, true)
  List.filled_by(@generators.size, at => @rota(at, always))
}

// The plan in which each generator keeps to its rota.
pub fn Planner.follow(edit self, rotas: [Rota]) -> Plan {
  hours = @divide_all(rotas)
  last = hours.last() else return Plan { hours, cost: 0, history: @history }
  history = List.filled_by(rotas.size, at => {
    rotas[at].status_after(@generators[at], @status(at), last.schedule.outputs_kw[at])
  })

  Plan { cost: hours.sum(hour => hour.cost), hours, history }
}

pub fn Planner.divide_all(edit self, rotas: [Rota]) -> List<PlannedHour> {
  var hours = List<PlannedHour>()
  for _ in @forecasts { hours.push(@divide(rotas, hours)) }
  hours
}

// A generator's output in the last of the `earlier` hours, or else in the history.
fn Planner.previous_kw(self, earlier: [PlannedHour], at: Size) -> Kw? {
  if earlier.last() is some(last) { last.schedule.outputs_kw[at] } else { @status(at)?.output_kw }
}

// Divides the hour that comes after the `earlier` ones.
pub fn Planner.divide(edit self, rotas: [Rota], earlier: [PlannedHour]) -> PlannedHour {
  hour = earlier.size
  var forced = List<Text>(), cost: i128 = 0
  for at, plant in @generators {
    (duty, ran) = (rotas[at].duties[hour], rotas[at].before(hour).runs)
    previous = @previous_kw(earlier, at)
    (low, high) = duty.window(plant, ran, previous)
    @narrowed.set_limits(at, low, high)
    if duty.is_forced(plant, ran, previous) { forced.push(plant.name) }
    cost += duty.charges(plant, ran)
  }

  // The limits already have the ramps in them, so there are no previous outputs to give.
  Forecast { demand_kw, reserve_kw, .. } = @forecasts[hour]
  schedule = @narrowed.dispatch(Hour { demand_kw, reserve_kw }) catch _ {
    panic("the demand and the reserve were checked")
  }

  for at, load in @loads { cost += schedule.switched_off_kw[at] * load.price }
  for at, plant in @generators {
    cost += billing.cost_of(plant.curve, schedule.outputs_kw[at])
  }

  forced.sort()
  PlannedHour { schedule, running: rotas.map(each => each.duties[hour].runs), forced, cost }
}
