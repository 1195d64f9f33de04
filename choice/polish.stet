// Improves a draft by trying small changes, and keeping each one that makes it better.

import ../plan/planner { Planner }
import ../plan/rota { Rota }
import ./budget { Budget }
import ./drafts { Change, Draft, Goal }

// The longest part of a run or a rest that's tried, which is a day since demand repeats daily. A
// whole one may be of any length.
const longest_part = 24

// The positions of the plants that may change, and what a change has to give to be kept.
data Aim { plants: [Size], goal: Goal = :better }

// Changes the hours of these `plants`, for as long as the budget lasts.
pub fn polish(edit planning: Planner, edit best: Draft, plants: [Size], edit budget: Budget) {
  descend(edit planning, edit best, Aim { plants }, edit budget)
  upset_each(edit planning, edit best, plants, edit budget)
  lessen_shortage(edit planning, edit best, plants, edit budget)
}

// Some gains take many changes at once. So each plant is made to rest all that it can, and then to
// run all that it can, and the others get to adjust before it may go back.
fn upset_each(edit planning: Planner, edit best: Draft, plants: [Size], edit budget: Budget) {
  for at in plants {
    for runs in [false, true] {
      if budget.is_spent() { return }
      upset = planning.rota(at, List.filled(best.hours.size, runs))
      if upset.runs() == best.rotas[at].runs() { continue }

      var rotas = best.rotas
      rotas[at] = upset
      others = plants.filter(other => other != at)
      aims = [Aim { plants: others }, Aim { plants }]
      start_afresh(edit planning, edit best, rotas, aims, edit budget)
    }
  }
}

// A stop that lessens a surplus or a cost can rule out the one that would end a shortage. So this
// starts from running everything, and sees to the shortage before anything else.
fn lessen_shortage(edit planning: Planner, edit best: Draft, plants: [Size], edit budget: Budget) {
  if budget.is_spent() or best.score.shortage_kw == 0 { return }
  aims = [Aim { plants, goal: :less_shortage }, Aim { plants }]
  start_afresh(edit planning, edit best, planning.everything(), aims, edit budget)
}

// Descends from other rotas with each aim in turn, and keeps the result if it's better.
fn start_afresh(
  edit planning: Planner,
  edit best: Draft,
  take rotas: List<Rota>,
  aims: [Aim],
  edit budget: Budget,
) {
  var draft = Draft(edit planning, rotas)
  for aim in aims { descend(edit planning, edit draft, aim, edit budget) }

  // Dividing the new draft is paid for last, so that its changes get all that was left.
  budget.spend(draft.hours.size)
  if draft.score < best.score { best = draft }
}

// Tries changes to one plant until none helps, then to two, and so on by turns.
fn descend(edit planning: Planner, edit draft: Draft, aim: Aim, edit budget: Budget) {
  while pass(edit planning, edit draft, aim, [], edit budget)
    or pass(edit planning, edit draft, aim, aim.plants, edit budget) {}
}

// Tries each change once, either alone or with each of the `partners` doing the opposite. Returns
// whether it kept any, and tried them all within the budget.
fn pass(
  edit planning: Planner,
  edit draft: Draft,
  aim: Aim,
  partners: [Size],
  edit budget: Budget,
) -> Bool {
  var is_improved = false
  for length in 0..=longest_part {
    for from in 0..draft.hours.size {
      for at in aim.plants {
        if budget.is_spent() { return false }
        change = flip(draft.rotas[at], at, from, length) else continue
        if partners.is_empty() {
          is_improved |= draft.try_changes(edit planning, [change], edit budget, aim.goal)
        }

        for partner in partners {
          if budget.is_spent() { return false }
          duties = draft.rotas[partner].duties[from..change.to]
          if partner == at or duties.all(duty => duty.runs != change.runs) { continue }
          opposite = Change { ..change, at: partner, runs: not change.runs }
          if draft.try_changes(edit planning, [change, opposite], edit budget, aim.goal) {
            is_improved = true
            break
          }
        }
      }
    }
  }

  is_improved
}

// The change that turns `length` hours of a run into rest, or of a rest into a run. A length of 0
// means the whole of one that begins at `from`.
fn flip(rota: Rota, at: Size, from: Size, length: Size) -> Change? {
  (duties, before) = (rota.duties[from..], rota.before(from))
  runs = duties[0].runs
  if before.runs == runs and before.owed_hours > 0 { return none }
  if length == 0 {
    if from > 0 and before.runs == runs { return none }
    to = from + (duties.find_where(duty => duty.runs != runs) else duties.size)
    return Change { at, from, to, runs: not runs }
  }

  if length > duties.size or duties[..length].any(duty => duty.runs != runs) { return none }
  Change { at, from, to: from + length, runs: not runs }
}
