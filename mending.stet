// Mends the shortages, surpluses and missing reserve that are left in a draft, a plant at a time.

import ./bidder { Bidder, Offer }
import ./drafts { Draft }
import ./participants { Kw }
import ./planner { Planner }
import ./rota { Rota }

// An hour's faults depend on nothing but these totals of its windows. The lows and the highs are
// less the demand, and `room` is the most reserve that the plants could keep.
data Margins { low: Int, high: Int, room: Int = 0, reserve_kw: Int }

fn Margins.plus(self, made: Offer, max_reserve_kw: Kw, times: Int) -> Margins {
  Margins {
    ..self,
    low: @low + times * made.low,
    high: @high + times * made.high,
    room: @room + times * min(made.high - made.low, max_reserve_kw),
  }
}

fn Margins.shortage_kw(self) -> Int { max(-@high, 0) }

fn Margins.surplus_kw(self) -> Int { max(@low, 0) }

fn Margins.missing_kw(self) -> Int { max(@reserve_kw - min(@room, max(@high, 0)), 0) }

fn faults_in(hours: [Margins]) -> (i128, i128, i128) {
  (
    hours.sum(hour => i128(hour.shortage_kw())),
    hours.sum(hour => i128(hour.surplus_kw())),
    hours.sum(hour => i128(hour.missing_kw())),
  )
}

// How much of an hour's faults has gone. Each kind of fault far outweighs the next.
fn Margins.mended_by(self, after: Margins) -> F64 {
  1.0e6 * F64(@shortage_kw() - after.shortage_kw())
    + 1.0e4 * F64(@surplus_kw() - after.surplus_kw())
    + 1.0e2 * F64(@missing_kw() - after.missing_kw())
}

// Lets each of the `plants` in turn take a rota that lessens the faults, if everyone's outputs stay
// as near the draft's as they can. Returns none if no plant finds one.
pub fn mended(planning: Planner, draft: Draft, plants: [Size]) -> List<Rota>? {
  if draft.score.shortage_kw + draft.score.surplus_kw + draft.score.missing_reserve_kw == 0 {
    return none
  }

  flexible_kw = planning.loads.sum(load => load.kw)
  var hours = planning.forecasts.map(hour => {
    Margins {
      low: -hour.demand_kw,
      high: flexible_kw - hour.demand_kw,
      reserve_kw: hour.reserve_kw,
    }
  })

  for at in 0..draft.rotas.size { add_offers(edit hours, as_drafted(planning, draft, at), 1) }

  var rotas = copy draft.rotas, is_changed = false
  for at in plants {
    var bidder = as_drafted(planning, draft, at), changed = copy hours
    add_offers(edit changed, bidder, -1)

    // Keeping an hour as it is outweighs any charge, so the plant changes only what it has to.
    plant = planning.generators[at]
    weight = 1.0 + F64(plant.starting_charges())
    bidder.bid((hour, low, high) => {
      made = nearest(draft, at, hour, low, high)
      mends = changed[hour].mended_by(changed[hour].plus(made, plant.max_reserve_kw, 1))
      keeps = if draft.hours[hour].running[at] { 1.0 } else { -1.0 }
      Offer { ..made, gain: weight * (mends + keeps) }
    })

    add_offers(edit changed, bidder, 1)
    if faults_in(changed) < faults_in(hours) {
      (hours, rotas[at], is_changed) = (changed, bidder.rota, true)
    }
  }

  if is_changed { rotas } else { none }
}

fn as_drafted(planning: Planner, draft: Draft, at: Size) -> Bidder {
  var bidder = Bidder(planning.generators[at], planning.status(at), draft.rotas[at])
  bidder.make_offers((hour, low, high) => nearest(draft, at, hour, low, high))
  bidder
}

fn nearest(draft: Draft, at: Size, hour: Size, low: Kw, high: Kw) -> Offer {
  Offer { low, high, output_kw: draft.hours[hour].schedule.outputs_kw[at].clamp(low, high) }
}

fn add_offers(edit hours: [Margins], bidder: Bidder, times: Int) {
  for hour, made in bidder.offers {
    hours[hour] = hours[hour].plus(made, bidder.plant.max_reserve_kw, times)
  }
}
