// Mends the shortages, surpluses and missing reserve that are left in a draft, by fining them.
//
// The fines start low and rise with each round, so the cheapest way to mend a fault is found first.

import random { Rng }
import ../dispatch { Hour }
import ../participants { max_total_kw }
import ../plan/forecasts { Forecast }
import ../plan/planner { Planner }
import ./budget { Budget }
import ./drafts { Draft }
import ./gauge { Gauge }
import ./offers { Rates }
import ./outlook { Fines, Outlook }

// It gives up after this many rounds. From `last_rounds_from` on, the fines are at their highest,
// and being near a fault is no longer fined. Both by trial.
const rounds = 20
const last_rounds_from = 16

// How many times as much a shortage and a surplus are fined at first as missing reserve is. Their
// order is reasoned, since it's that of a Score. The sizes are by trial.
const first_shortage_weight = 4.0
const first_surplus_weight = 2.0

// A weight is multiplied by this in each round that its fault lasts, so that the fault comes to far
// outweigh those that rank below it. By trial, and checked at 1.15 and 1.6.
const weight_growth = 1.3

// The fine that should tempt any ordinary plant, in usual prices. It's well above what their power
// costs, since a few kilowatts may have to pay for a start. By trial, and checked.
const ordinary_fine = 20.0

// The fine begins to rise past that after this round. It's reasoned that this is after round 5,
// where doubling first reaches the ordinary fine. How long after is by trial, and checked.
const last_ordinary_round = 6

// The highest fine, in prices of the dearest plant, so that it tempts that one too. By trial.
const highest_fine = 4.0

// A small nudge finds the plants that give way first, and a large one looks past them, so the
// rounds take turns with each. A knock-on is trusted over `knock_on_span`. These are multiples of a
// round's step, by trial.
const nudges = [0.5, 4.0]
const knock_on_span = 4.0

// Mending one hour can upset the next, so each round goes on from the last, and `best` keeps the
// best. The `plants` bid at `rates`.
pub fn mend(
  edit planning: Planner,
  edit best: Draft,
  plants: [Size],
  rates: [Rates],
  gauge: Gauge,
  edit rng: Rng,
  edit budget: Budget,
) {
  var draft = copy best, turns = copy plants
  var shortage_weight = first_shortage_weight, surplus_weight = first_surplus_weight

  // These carry over from round to round while the fine rises, so they're in units of the fine.
  var knock_ons = List.filled(draft.hours.size, 0.0)
  for round in 0..rounds {
    worst_kw = worst_fault_kw(draft)
    if worst_kw == 0 { return }
    budget.spend_round(:mending, draft.hours.size)

    if draft.score.shortage_kw + draft.score.surplus_kw > 0 { shortage_weight *= weight_growth }
    if draft.score.shortage_kw == 0 and draft.score.surplus_kw > 0 {
      surplus_weight *= weight_growth
    }

    (fine, step_kw) = (fine_in(round, gauge), min(F64(worst_kw), largest_step_kw(round, gauge)))
    var view = Outlook(planning, draft, rates, Fines {
      shortage: fine * shortage_weight,
      surplus: fine * surplus_weight,
      missing: fine,
      near_kw: if round < last_rounds_from { step_kw } else { 0.0 },
    })

    // Each round's findings are averaged with what was found before.
    nudge_kw = step_kw * nudges[round % 2]
    reliefs = view.later_reliefs(knock_ons.map(each => each * fine))
    for hour, found in find_knock_ons(edit planning, draft, reliefs, nudge_kw) {
      knock_ons[hour] = if round == 0 {
        found / fine
      } else {
        (knock_ons[hour] + found / fine) / 2.0
      }
    }

    view.set_knock_ons(knock_ons.map(each => each * fine), knock_on_span * step_kw)
    rng.shuffle(edit turns)
    if not accept_proposals(edit view, turns) { continue }
    draft = Draft(edit planning, view.rotas())
    if draft.score < best.score { best = copy draft }
  }
}

fn worst_fault_kw(draft: Draft) -> Int {
  faults = draft.hours.map(hour => {
    max(max(hour.schedule.shortage_kw, hour.schedule.surplus_kw), hour.schedule.missing_reserve_kw)
  })

  faults.max() else 0
}

// The fine for a kilowatt of missing reserve. It soon tempts an ordinary plant, and then waits for
// those to do what they can before it rises to tempt the dearest.
fn fine_in(round: Int, gauge: Gauge) -> F64 {
  ordinary = ordinary_fine * gauge.usual_price
  progress =
    (F64(round - last_ordinary_round) / F64(last_rounds_from - last_ordinary_round)).clamp(0.0, 1.0)
  min(gauge.usual_price * (2.0).pow(F64(round)), ordinary)
    * max(highest_fine * gauge.dearest_price / ordinary, 1.0).pow(progress)
}

// About how much a round should change an hour by. It shrinks from 3% of the peak to 0.3%, by
// trial.
fn largest_step_kw(round: Int, gauge: Gauge) -> F64 {
  0.03 * gauge.peak_kw * (0.1).pow(F64(round) / F64(rounds))
}

// What a kilowatt more in each hour takes off later fines, through the plants that give way to it.
// Those are the ones whose outputs would move if the demand moved by `nudge_kw` either way.
fn find_knock_ons(
  edit planning: Planner,
  draft: Draft,
  reliefs: [List<F64>],
  nudge_kw: F64,
) -> List<F64> {
  kw = nudge_kw.to_int_clamped(1, max_total_kw)
  var all = List.filled(draft.hours.size, 0.0)
  for hour in 0..all.size {
    if reliefs.all(row => row[hour] == 0.0) { continue }
    for at, moved_kw in moved_outputs(edit planning, draft, hour, kw) {
      all[hour] -= reliefs[at][hour] * F64(moved_kw) / F64(2 * kw)
    }
  }

  all
}

// How much more each generator would give in an hour if its demand were `kw` higher, than if it
// were `kw` lower.
fn moved_outputs(edit planning: Planner, draft: Draft, hour: Size, kw: Int) -> List<Int> {
  _ = planning.narrow(draft.rotas, draft.hours[..hour])
  Forecast { demand_kw, reserve_kw, .. } = planning.forecasts[hour]
  lower_kw = max(demand_kw - kw, planning.loads.sum(load => load.kw))
  schedules = [lower_kw, demand_kw + kw].map(moved_kw => {
    planning.narrowed.dispatch(Hour { demand_kw: moved_kw, reserve_kw }) catch _ {
      panic("the demand and the reserve were checked")
    }
  })

  List.filled_by(draft.rotas.size, at => schedules[1].outputs_kw[at] - schedules[0].outputs_kw[at])
}

// Accepts each proposal in turn that lessens the fines. Returns whether there was one.
fn accept_proposals(edit view: Outlook, turns: [Size]) -> Bool {
  var is_changed = false
  for at in turns {
    if view.proposal(at) is some(proposal) and proposal.relief > 0.0 {
      view.accept(proposal)
      is_changed = true
    }
  }

  is_changed
}
