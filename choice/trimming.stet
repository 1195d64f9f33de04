// Improves a draft by trying what its plants would rather do at the draft's own prices. The most
// promising changes are tried first, so a dear plant that isn't needed is found in any size of
// fleet.

import ../plan/planner { Planner }
import ./budget { Budget }
import ./drafts { Change, Draft }
import ./gauge { Gauge }
import ./offers { Rates }
import ./outlook { Fines, Outlook, Proposal }

// A round's changes move the prices, so the next may find more. The limit is by trial.
const rounds = 4

// The changes that it tries may cost a quarter of the whole budget, however much of that is left.
pub fn trim(
  edit planning: Planner,
  edit draft: Draft,
  plants: [Size],
  gauge: Gauge,
  edit budget: Budget,
) {
  var share = budget.quarter()
  for _ in 0..rounds {
    budget.spend_round(:trimming, draft.hours.size)
    proposals = ranked_proposals(planning, draft, plants, gauge)
    if not try_each(edit planning, edit draft, proposals, edit share) { break }
  }

  budget.spend(share.spent)
}

// The proposals that mend a fault come first, from the cheapest, and then the greatest savings.
fn ranked_proposals(
  planning: Planner,
  draft: Draft,
  plants: [Size],
  gauge: Gauge,
) -> List<Proposal> {
  // No saving is worth a fault, and each kind of fault far outweighs the next. That much is
  // reasoned, and the hundredfold steps are just large.
  missing = gauge.most_cost
  fines = Fines { shortage: 1.0e4 * missing, surplus: 1.0e2 * missing, missing }
  rates = draft.hours.map(hour => Rates { power: F64(hour.schedule.price else 0) })
  view = Outlook(planning, draft, rates, fines)
  plants.filter_map(at => view.proposal(at)).sorted_by(each => (each.relief <= 0.0, -each.saving))
}

// Returns whether it kept a change, and tried them all within the budget.
fn try_each(
  edit planning: Planner,
  edit draft: Draft,
  proposals: [Proposal],
  edit budget: Budget,
) -> Bool {
  var is_improved = false
  for proposal in proposals {
    for change in changes(proposal.at, draft.rotas[proposal.at].runs(), proposal.rota.runs()) {
      if budget.is_spent() { return false }
      is_improved |= draft.try_changes(edit planning, [change], edit budget)
    }
  }

  is_improved
}

// Each stretch of hours in which the generator at `at` wishes to do other than it does.
fn changes(at: Size, runs: [Bool], wishes: [Bool]) -> List<Change> {
  var all = List<Change>()
  for hour, wish in wishes {
    if wish == runs[hour] { continue }
    if edit all.last() is some(last) and last.to == hour and last.runs == wish {
      last.to += 1
    } else {
      all.push(Change { at, from: hour, to: hour + 1, runs: wish })
    }
  }

  all
}
