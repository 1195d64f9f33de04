// Chooses which plants run, by the rule in README.md. Nothing in this folder is proved. It only
// returns wishes, which plan/ grants as far as its rules allow.
//
// A number in this folder that's marked "by trial" has no known derivation, so only trials support
// its size. Those marked "checked" were halved and doubled, one at a time, on 70 drawn fleets of 8
// to 1,000 plants. Each time, at most 7 plans got worse by a fault or by 1%, and at most 8 got
// better, which is about what another shuffle does. bench/fleets.stet measures such a change.

import random { Rng }
import ../plan/planner { Planner }
import ./auction { Auction }
import ./budget { Budget }
import ./drafts { Draft }
import ./gauge { Gauge }
import ./lineup { Lineup }
import ./mending { mend }
import ./polish { polish }
import ./trimming { trim }

// Returns whether each generator should run in each hour.
pub fn wishes(planning: Planner) -> List<List<Bool>> {
  var all = List.filled(planning.generators.size, List.filled(planning.forecasts.size, true))
  if planning.generators.all(plant => plant.stoppable is none) { return all }

  lineup = Lineup(planning)
  var trial = lineup.planner()
  for place, rota in best_draft(edit trial).rotas { all[lineup.positions[place]] = rota.runs() }
  all
}

fn best_draft(edit planning: Planner) -> Draft {
  // The stoppable plants, from the cheapest to start for its size.
  generators = planning.generators
  plants = List<Size>
    .filled_by(generators.size, at => at)
    .filter(at => generators[at].stoppable is not none)
    .sorted_by(at => generators[at].starting_charges() / max(generators[at].max_kw, 1))

  var best = Draft(edit planning, planning.everything())
  if plants.is_empty() { return best }

  // A quarter of the work is kept for the polish. A few plants have few orders to bid in, so they
  // get few attempts.
  gauge = Gauge(planning, plants)
  var rng = random.new(0), budget = Budget.for_plan(planning), is_beaten = false
  for _ in 0..plants.size.ceil_div(2).pow(2) {
    draft = attempt(edit planning, plants, gauge, edit rng, edit budget)
    if draft.score < best.score { (best, is_beaten) = (draft, true) }
    if not budget.has_quarter_left() { break }
  }

  // Running everything can have the fewest faults, but it's never been trimmed. This trim has a
  // budget of its own, so it takes nothing from the polish.
  if not is_beaten {
    var extra = Budget.for_plan(planning)
    trim(edit planning, edit best, plants, gauge, edit extra)
  }

  // A host of free plants would use up the work, so they get only what the others leave.
  polish(edit planning, edit best, gauge.costly, edit budget)
  if gauge.costly != plants { polish(edit planning, edit best, plants, edit budget) }
  best
}

// Holds an auction, and then mends and trims its draft.
fn attempt(
  edit planning: Planner,
  plants: [Size],
  gauge: Gauge,
  edit rng: Rng,
  edit budget: Budget,
) -> Draft {
  (rotas, rates) = {
    var bidding = Auction(planning, gauge)
    bidding.hold(edit rng, edit budget)
    (bidding.rotas(planning.generators.size), bidding.rates())
  }

  var draft = Draft(edit planning, rotas)
  mend(edit planning, edit draft, plants, rates, gauge, edit rng, edit budget)
  trim(edit planning, edit draft, plants, gauge, edit budget)
  draft
}
