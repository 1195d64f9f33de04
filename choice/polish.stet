// Improves a draft by trying small changes, and keeping each one that makes it better.

import ../plan/planner { Planner }
import ../plan/rota { Rota }
import ./drafts { Change, Draft, Goal }

// The longest part of a run or a rest that's tried. A whole one may be of any length.
const longest_part = 24

// `plants` has the positions of those that may change. This gives up once it has divided
// `most_hours`, and otherwise returns how many of those are left.
pub fn polish(edit planning: Planner, edit best: Draft, plants: [Size], most_hours: Int) -> Int {
  limit = best.hours_tried + most_hours
  descend(edit planning, edit best, plants, limit)

  // Some gains take many changes at once. So each plant is made to rest all that it can, and then
  // to run all that it can, and the others get to adjust before it may go back.
  var hours_left = limit - best.hours_tried
  for at in plants {
    for runs in [false, true] {
      if hours_left <= 0 { return 0 }
      upset = planning.rota(at, List.filled(best.hours.size, runs))
      if upset.runs() == best.rotas[at].runs() { continue }

      var rotas = best.rotas
      rotas[at] = upset
      var draft = Draft(edit planning, rotas)
      descend(edit planning, edit draft, plants.filter(other => other != at), hours_left)
      descend(edit planning, edit draft, plants, hours_left)
      hours_left -= draft.hours.size + draft.hours_tried
      if draft.score < best.score { best = draft }
    }
  }

  if hours_left <= 0 or best.score.shortage_kw == 0 { return hours_left }

  // A stop that lessens a surplus or a cost can rule out the one that would end a shortage. So this
  // starts afresh, and sees to the shortage before anything else.
  var draft = Draft(edit planning, planning.everything())
  descend(edit planning, edit draft, plants, hours_left, :less_shortage)
  descend(edit planning, edit draft, plants, hours_left)
  hours_left -= draft.hours.size + draft.hours_tried
  if draft.score < best.score { best = draft }
  hours_left
}

// Tries changes to one plant until none helps, then to two, and so on by turns.
fn descend(
  edit planning: Planner,
  edit draft: Draft,
  plants: [Size],
  most_hours: Int,
  goal: Goal = :better,
) {
  while pass(edit planning, edit draft, plants, [], most_hours, goal)
    or pass(edit planning, edit draft, plants, plants, most_hours, goal) {}
}

// Tries each change once, either alone or with each of the `partners` doing the opposite. Returns
// whether any was kept.
fn pass(
  edit planning: Planner,
  edit draft: Draft,
  plants: [Size],
  partners: [Size],
  most_hours: Int,
  goal: Goal,
) -> Bool {
  var is_improved = false
  for length in 0..=longest_part {
    for from in 0..draft.hours.size {
      for at in plants {
        if draft.hours_tried >= most_hours { return false }
        change = flip(draft.rotas[at], at, from, length) else continue
        if partners.is_empty() {
          is_improved |= draft.try_changes(edit planning, [change], goal)
        }

        for partner in partners {
          if draft.hours_tried >= most_hours { return false }
          duties = draft.rotas[partner].duties[from..change.to]
          if partner == at or duties.all(duty => duty.runs != change.runs) { continue }
          opposite = Change { ..change, at: partner, runs: not change.runs }
          if draft.try_changes(edit planning, [change, opposite], goal) {
            is_improved = true
            break
          }
        }
      }
    }
  }

  is_improved
}

// The change that turns `length` hours of a run into rest, or of a rest into a run. A length of 0
// means the whole of one that begins at `from`.
fn flip(rota: Rota, at: Size, from: Size, length: Size) -> Change? {
  (duties, before) = (rota.duties[from..], rota.before(from))
  runs = duties[0].runs
  if before.runs == runs and before.owed_hours > 0 { return none }
  if length == 0 {
    if from > 0 and before.runs == runs { return none }
    to = from + (duties.find_where(duty => duty.runs != runs) else duties.size)
    return Change { at, from, to, runs: not runs }
  }

  if length > duties.size or duties[..length].any(duty => duty.runs != runs) { return none }
  Change { at, from, to: from + length, runs: not runs }
}
