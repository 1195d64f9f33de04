// Why dividing each hour within its rotas' windows keeps the rules in plan/rules.stet.

part of planner

pub spec fn Planner.brief(self) -> Brief {
  Brief { generators: @generators, loads: @loads, forecasts: @forecasts, history: @history }
}

// Whether two lists of generators differ in nothing but their limits.
spec fn are_alike(generators: [Generator], narrowed: [Generator]) -> Bool {
  narrowed.size == generators.size and every at, plant in generators {
    narrowed[at] == Generator { ..plant, min_kw: narrowed[at].min_kw, max_kw: narrowed[at].max_kw }
  }
}

// Whether this is a rota that the generator at `at` may keep to.
pub spec fn Planner.allows(self, at: Int, rota: Rota) -> Bool {
  plant = @generators.get(at) else return false
  maximums = @forecasts.map(forecast => maximum_in(forecast.maximums, at, plant.max_kw))
  rota.is_sound(plant, @brief().status(at), maximums)
    and keeps_least_hours(plant, @brief().status(at), maximums, rota.duties.map(duty => duty.runs))
    and every hour, forecast in @forecasts {
      rota.duties[hour].runs or not forecast.must_run.has(at)
    }
}

pub spec fn Planner.allows_all(self, rotas: [Rota]) -> Bool {
  rotas.size == @generators.size and every at, rota in rotas { @allows(at, rota) }
}

// Whether each generator keeps to its rota in the hour after the `earlier` ones.
spec fn keeps_rotas(
  brief: Brief,
  rotas: [Rota],
  earlier: [PlannedHour],
  hour: PlannedHour,
) -> Bool {
  every at, plant in brief.generators {
    at < rotas.size
      and earlier.size < rotas[at].duties.size
      and keeps_duty(
        plant,
        rotas[at].duties[earlier.size],
        rotas[at].before(earlier.size).runs,
        brief.previous_kw(earlier, at),
        hour,
        at,
      )
  }
}

spec fn keeps_duty(
  plant: Generator,
  duty: Duty,
  ran: Bool,
  previous: Kw?,
  hour: PlannedHour,
  at: Int,
) -> Bool {
  (low, high) = duty.window(plant, ran, previous)
  runs_in(hour, at) == duty.runs
    and low <= output_in(hour, at) <= high
    and (hour.forced.has(plant.name) or not duty.is_forced(plant, ran, previous))
}

// Whether each plant ends the `earlier` hours as its rota says, and low enough for what follows.
spec fn is_on_course(brief: Brief, rotas: [Rota], earlier: [PlannedHour]) -> Bool {
  every at, plant in brief.generators {
    at < rotas.size
      and earlier.size <= rotas[at].duties.size
      and brief.ran(earlier, at) == rotas[at].before(earlier.size).runs
      and (earlier.size == rotas[at].duties.size
        or (brief.previous_kw(earlier, at) else 0)
          <= ceiling_before(rotas[at].duties[earlier.size], plant))
  }
}

proof fn Planner.stays_on_course(self, rotas: [Rota], earlier: [PlannedHour], hour: PlannedHour) {
  require @allows_all(rotas), earlier.size < @forecasts.size
  require is_on_course(@brief(), rotas, earlier), keeps_rotas(@brief(), rotas, earlier, hour)
  claim is_on_course(@brief(), rotas, earlier + [hour])
  claim @brief().keeps_limits(earlier, @forecasts[earlier.size], hour)
}

// Whether the generator at `at` has its window for limits, and is named if it's forced.
spec fn is_narrowed(
  brief: Brief,
  rotas: [Rota],
  earlier: [PlannedHour],
  narrowed: [Generator],
  forced: [Text],
  at: Int,
) -> Bool {
  if not (0 <= at < min(min(rotas.size, narrowed.size), brief.generators.size)) { return false }
  (plant, previous) = (brief.generators[at], brief.previous_kw(earlier, at))
  duty = rotas[at].duties.get(earlier.size) else return false
  ran = rotas[at].before(earlier.size).runs
  (narrowed[at].min_kw, narrowed[at].max_kw) == duty.window(plant, ran, previous)
    and (forced.has(plant.name) or not duty.is_forced(plant, ran, previous))
}

// The charges of the first `count` generators, in the hour after the `earlier` ones.
spec fn charges_in(brief: Brief, rotas: [Rota], earlier: [PlannedHour], count: Int) -> Int {
  require count <= min(brief.generators.size, rotas.size)

  range_list(0, count).sum(at => {
    charges_of(
      brief.generators[at],
      brief.ran(earlier, at),
      rotas[at].duties.get(earlier.size)?.runs else false,
    )
  })
}
