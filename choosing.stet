// Chooses which plants run, by the rule in README.md.

import ./drafts { Draft }
import ./planner { Planner }
import ./polish { polish }

// Returns whether each generator should run in each hour.
pub fn wishes(edit planning: Planner) -> List<List<Bool>> {
  generators = planning.generators
  stoppable = List<Size>
    .filled_by(generators.size, at => at)
    .filter(at => generators[at].stoppable is not none)
    .sorted_by(at => generators[at].name[..])

  var draft = Draft(edit planning, planning.everything())
  polish(edit planning, edit draft, stoppable, polishing_hours(planning))
  draft.rotas.map(rota => rota.duties.map(duty => duty.runs))
}

// How many hours the polish may divide. It's a count, and not a time, so that a plan is the same on
// any machine. An hour's work grows with the participants and their segments.
fn polishing_hours(planning: Planner) -> Int {
  segments = planning.generators.sum(plant => plant.curve.size)
  work = 50 + planning.generators.size + planning.loads.size + segments
  (50_000_000 + 200_000 * planning.forecasts.size) / work
}
