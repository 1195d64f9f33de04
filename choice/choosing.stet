// Chooses which plants run, by the rule in README.md.

import random { Rng }
import ../plan/planner { Planner }
import ./auction { Auction }
import ./drafts { Draft }
import ./gauge { Gauge }
import ./lineup { Lineup }
import ./mending { mend }
import ./polish { polish }
import ./trimming { trim }

// Returns whether each generator should run in each hour.
pub fn wishes(planning: Planner) -> List<List<Bool>> {
  var all = List.filled(planning.generators.size, List.filled(planning.forecasts.size, true))
  if planning.generators.all(plant => plant.stoppable is none) { return all }

  lineup = Lineup(planning)
  var trial = lineup.planner()
  for place, rota in best_draft(edit trial).rotas { all[lineup.positions[place]] = rota.runs() }
  all
}

fn best_draft(edit planning: Planner) -> Draft {
  // The stoppable plants, from the cheapest to start for its size.
  generators = planning.generators
  plants = List<Size>
    .filled_by(generators.size, at => at)
    .filter(at => generators[at].stoppable is not none)
    .sorted_by(at => generators[at].starting_charges() / max(generators[at].max_kw, 1))

  var best = Draft(edit planning, planning.everything())
  if plants.is_empty() { return best }

  // A quarter of the work is kept for the polish. A few plants have few orders to bid in, so they
  // get few attempts.
  (gauge, budget) = (Gauge(planning, plants), most_hours(planning))
  var rng = random.new(0), hours_left = budget, is_beaten = false
  for _ in 0..plants.size.ceil_div(2).pow(2) {
    (draft, hours) = attempt(edit planning, plants, gauge, edit rng)
    if draft.score < best.score { (best, is_beaten) = (draft, true) }
    hours_left -= hours
    if hours_left < budget / 4 { break }
  }

  // Running everything can have the fewest faults, but it's never been trimmed.
  if not is_beaten {
    _ = trim(edit planning, edit best, plants, gauge, budget / 4)
  }

  // A host of free plants would use up the work, so they get only what the others leave.
  hours_left = polish(edit planning, edit best, gauge.costly, hours_left)
  if gauge.costly != plants { _ = polish(edit planning, edit best, plants, hours_left) }
  best
}

// Returns a draft, and about how many hours could have been divided in the time that it took.
fn attempt(edit planning: Planner, plants: [Size], gauge: Gauge, edit rng: Rng) -> (Draft, Int) {
  (rotas, prices) = {
    var bidding = Auction(planning, gauge)
    bidding.hold(edit rng)
    (bidding.rotas(planning.generators.size), bidding.prices())
  }

  var draft = Draft(edit planning, rotas)
  mendings = mend(edit planning, edit draft, plants, prices, gauge, edit rng)
  trimmings = trim(edit planning, edit draft, plants, gauge, most_hours(planning) / 4)
  passes = 4 * auction.rounds + 8 * mendings + 5 * trimmings
  hours = passes * draft.hours.size + draft.hours_tried
  (draft, hours)
}

// How much work the choice may take, in divided hours. It's a count, and not a time, so that a plan
// is the same on any machine. An hour's work grows with the participants and their segments.
fn most_hours(planning: Planner) -> Int {
  segments = planning.generators.sum(plant => plant.curve.size)
  work = 50 + planning.generators.size + planning.loads.size + segments
  (30_000_000 + 100_000 * planning.forecasts.size) / work
}
