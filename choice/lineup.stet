// The part of a plan's input that bears on which plants should run.
//
// Plants are chosen from this alone. So neither the order of the caller's lists, nor a plant that
// can't run in any hour, can change the choice or the work that goes into it.

import ../dispatch { Fleet }
import ../plan/forecasts { Forecast, Maximum, Status }
import ../plan/planner { Planner }

pub type Lineup {
  // Where the caller listed each generator that can run, in order of name.
  pub readonly positions: List<Size>,

  fleet: Fleet,
  hours: List<Forecast>,
  history: List<Status>?,
}

pub fn Lineup.new(planning: Planner) -> Lineup {
  (generators, rotas) = (planning.generators, planning.everything())
  positions = List<Size>
    .filled_by(generators.size, at => at)
    .filter(at => rotas[at].runs().has(true))
    .sorted_by(at => generators[at].name[..])

  var places = List<Int?>.filled(generators.size, none)
  var capacities = List.filled(planning.forecasts.size, planning.loads.sum(load => load.kw))
  for place, at in positions {
    places[at] = place
    for hour, duty in rotas[at].duties {
      if not generators[at].is_out(duty.max_kw) { capacities[hour] += duty.max_kw }
    }
  }

  loads = planning.loads.sorted_by(load => load.name[..])
  Lineup {
    fleet: Fleet(positions.map(at => generators[at]), loads) catch _ { panic("they were checked") },
    hours: List.filled_by(
      capacities.size,
      hour => forecast_for(planning.forecasts[hour], places, capacities[hour]),
    ),
    history: planning.history.map(statuses => positions.map(at => statuses[at])),
    positions,
  }
}

// `places` has each generator's place in the lineup. Every plan lacks whatever is asked beyond the
// capacity, so leaving that out changes no plan's rank, and nobody is called on for it in vain.
fn forecast_for(forecast: Forecast, places: [Int?], capacity_kw: Int) -> Forecast {
  demand_kw = min(forecast.demand_kw, capacity_kw)
  Forecast {
    demand_kw,
    reserve_kw: min(forecast.reserve_kw, capacity_kw - demand_kw),
    maximums: forecast.maximums.filter_map(maximum => {
      places[maximum.at].map(at => Maximum { ..maximum, at })
    }),
    must_run: forecast.must_run.filter_map(at => places[at]),
  }
}

pub fn Lineup.planner(self) -> Planner {
  Planner(@fleet, @hours, @history) catch _ { panic("the hours and the history were checked") }
}
