// A plan that's still being chosen, on which a change can be tried without dividing every hour.

import ../plan/planner { PlannedHour, Planner }
import ../plan/rota { Rota }
import ./budget { Budget }

// How good some hours are. The lower score is better, and its fields are compared in order.
pub data Score { shortage_kw: i128, surplus_kw: i128, missing_reserve_kw: i128, cost: i128 }

pub Score is Ordered

fn Score.of(hours: [PlannedHour]) -> Score {
  Score {
    shortage_kw: hours.sum(hour => i128(hour.schedule.shortage_kw)),
    surplus_kw: hours.sum(hour => i128(hour.schedule.surplus_kw)),
    missing_reserve_kw: hours.sum(hour => i128(hour.schedule.missing_reserve_kw)),
    cost: hours.sum(hour => hour.cost),
  }
}

// The score once some hours have been replaced by others.
fn Score.after(self, removed: Score, added: Score) -> Score {
  Score {
    shortage_kw: @shortage_kw - removed.shortage_kw + added.shortage_kw,
    surplus_kw: @surplus_kw - removed.surplus_kw + added.surplus_kw,
    missing_reserve_kw: @missing_reserve_kw - removed.missing_reserve_kw + added.missing_reserve_kw,
    cost: @cost - removed.cost + added.cost,
  }
}

// Asks the generator at `at` to run, or else to rest, in the hours `from..to`.
pub data Change { at: Size, from: Size, to: Size, runs: Bool }

// What a change has to give, to be kept.
pub type Goal = better | less_shortage

pub type Draft {
  pub readonly rotas: List<Rota>,
  pub readonly hours: List<PlannedHour>,
  pub readonly score: Score,
}

pub fn Draft.new(edit planning: Planner, take rotas: List<Rota>) -> Draft {
  hours = planning.divide_all(rotas)
  Draft { rotas, score: Score.of(hours), hours }
}

// Keeps these changes, each to a different plant, if together they meet the goal. Either way, it
// spends the hours that it had to divide again.
pub fn Draft.try_changes(
  edit self,
  edit planning: Planner,
  changes: [Change],
  edit budget: Budget,
  goal: Goal = :better,
) -> Bool {
  undos = changes.map(change => {
    @rotas[change.at].change(planning.generators[change.at], change.from, change.to, change.runs)
  })

  from = undos.map(undo => undo.from).min() else return false
  to = undos.map(undo => undo.to()).max() else return false

  // Once an hour after the changes has its old outputs, the rest are as they were.
  var replaced = List<PlannedHour>()
  for hour in from..@hours.size {
    divided = planning.divide(@rotas, @hours[..hour])
    is_settled = hour >= to and divided.schedule.outputs_kw == @hours[hour].schedule.outputs_kw
    replaced.push(replace(edit @hours[hour], divided))
    if is_settled { break }
  }

  budget.spend(replaced.size)
  score = @score.after(Score.of(replaced), Score.of(@hours[from..][..replaced.size]))
  is_met = match goal {
    :better => score < @score
    :less_shortage => score.shortage_kw < @score.shortage_kw
  }

  if is_met {
    @score = score
    return true
  }

  for at, hour in take replaced { @hours[from + at] = hour }
  for at, change in changes { @rotas[change.at].undo(undos[at]) }
  false
}
