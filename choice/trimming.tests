import ../dispatch { Fleet }
import ../tests/extras
import ../tests/island

test "a plant's wishes are split into the stretches that change" {
  (runs, wishes) = ([true, true, false, false, true], [false, false, true, false, false])
  expect changes(7, runs, wishes) == [
    Change { at: 7, from: 0, to: 2, runs: false },
    Change { at: 7, from: 2, to: 3, runs: true },
    Change { at: 7, from: 4, to: 5, runs: false },
  ]
}

test "with work for only a few changes, an emergency plant is stopped but for the emergency" {
  var day = extras.without_loads(island.day(4))
  day.generators.push(extras.emergency())
  day.hours[18].demand_kw = 2000 * extras.mw

  fleet = Fleet(day.generators, [])
  plants = List<Size>.filled_by(21, at => at).filter(at => day.generators[at].stoppable is not none)
  var planning = Planner(fleet, day.hours, none)
  var draft = Draft(edit planning, planning.everything()), budget = Budget(4 * 24)
  trim(edit planning, edit draft, plants, Gauge(planning, plants), edit budget)
  expect draft.rotas[20].runs() == List.filled_by(24, hour => hour == 18)
}
