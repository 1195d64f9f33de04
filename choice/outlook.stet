// A draft as each of its plants sees it, if everyone else's outputs stay as they are.

import ../participants { Kw, max_price, terawatt }
import ../plan/planner { Planner }
import ../plan/rota { Rota }
import ./bidder { Bid, Bidder }
import ./drafts { Draft }
import ./offers { Faults, Offer, Rates, Tally }

// The fine for a kilowatt of each kind of fault. It begins gently, `near_kw` ahead of the fault, so
// that mending one hour doesn't just move the fault to the next.
pub data Fines { shortage: F64, surplus: F64, missing: F64, near_kw: F64 = 0.0 }

inline fn Fines.of(self, faults: Faults) -> F64 {
  fine = @shortage * @eased(faults.shortage_kw) + @surplus * @eased(faults.surplus_kw)
  if faults.reserve_kw == 0 { return fine }
  fine + @missing * @eased(faults.missing_reserve_kw())
}

inline fn Fines.eased(self, fault_kw: Int) -> F64 {
  kw = F64(fault_kw) + @near_kw
  if kw <= 0.0 { return 0.0 }
  if kw < @near_kw { kw * kw / (2.0 * @near_kw) } else { kw - @near_kw / 2.0 }
}

// How much an offer takes off the fines of its own hour. `others` has the faults without it.
inline fn Fines.relief(self, others: Faults, made: Offer, max_reserve_kw: Kw) -> F64 {
  @of(others) - @of(others.plus(made, max_reserve_kw))
}

// An hour's rates, whose knock-on is what a kilowatt takes off later hours' fines. That's only
// known near the draft, which leaves `drafted_unmet_kw` of the demand unmet. So it falls by `fall`
// with each kilowatt that the proposals add, and rises with each that they remove.
data Stakes { rates: Rates, drafted_unmet_kw: Int, fall: F64 = 0.0 }

// How much an offer takes off the fines, in its hour and later.
inline fn Stakes.relief(self, fines: Fines, others: Tally, made: Offer, max_reserve_kw: Kw) -> F64 {
  (kw, added_kw) = (F64(made.output_kw), F64(@drafted_unmet_kw - others.unmet_kw))
  later = kw * (@rates.knock_on - @fall * (added_kw + kw / 2.0))
  fines.relief(others.faults, made, max_reserve_kw) + later
}

// How much an offer earns at an hour's rates, less what its kilowatts cost.
inline fn Stakes.profit(self, bidder: Bidder, made: Offer) -> F64 {
  (kw, reserve_kw) = (F64(made.output_kw), F64(made.reserve_kw(bidder.plant.max_reserve_kw)))
  @rates.power * kw + @rates.reserve * reserve_kw - bidder.curve.cost_of(kw)
}

pub type Outlook {
  bidders: List<Bidder>,

  // The output that each generator would give in each hour, if its window allowed it.
  targets: List<List<Kw>>,

  hours: List<Stakes>,
  tallies: List<Tally>,
  fines: Fines,
}

pub fn Outlook.new(planning: Planner, draft: Draft, rates: [Rates], fines: Fines) -> Outlook {
  flexible_kw = planning.loads.sum(load => load.kw)
  var tallies = planning.forecasts.map(forecast => Tally(forecast, flexible_kw))
  bidders = List.filled_by(draft.rotas.size, at => bidder_in(planning, draft, at))
  for bidder in bidders { bidder.add_to(edit tallies) }

  targets = bidders.map(bidder => targets_of(bidder, draft))
  hours = List.filled_by(rates.size, hour => {
    Stakes { rates: rates[hour], drafted_unmet_kw: tallies[hour].unmet_kw }
  })

  Outlook { bidders, targets, hours, tallies, fines }
}

// The generator at `at`, which offers just what it gives in the draft.
fn bidder_in(planning: Planner, draft: Draft, at: Size) -> Bidder {
  var bidder = Bidder(planning.generators[at], planning.status(at), draft.rotas[at])
  bidder.make_offers((hour, low, high) => {
    Offer { low, high, output_kw: draft.hours[hour].schedule.outputs_kw[at] }
  })

  bidder
}

// A plant keeps its output, unless an end of its window held it back from the hour's price.
fn targets_of(bidder: Bidder, draft: Draft) -> List<Kw> {
  List<Kw>.filled_by(draft.hours.size, hour => {
    Offer { low, high, output_kw, .. } = bidder.offers[hour]
    bidder.curve.output_at(
      F64(draft.hours[hour].schedule.price else -max_price) + 0.5,
      if output_kw > low { output_kw } else { 0 },
      if output_kw < high { output_kw } else { terawatt },
    )
  })
}

inline fn offer_near(target_kw: Kw, low: Kw, high: Kw) -> Offer {
  Offer { low, high, output_kw: target_kw.clamp(low, high) }
}

// Gives each hour its knock-on, which falls by its own size over `span_kw`.
pub fn Outlook.set_knock_ons(edit self, knock_ons: [F64], span_kw: F64) {
  for hour, knock_on in knock_ons {
    (@hours[hour].rates.knock_on, @hours[hour].fall) = (knock_on, knock_on.abs() / span_kw)
  }
}

// What each generator would take off later hours' fines by giving a kilowatt more in each hour, if
// those hours have these knock-ons in their turn.
pub fn Outlook.later_reliefs(self, knock_ons: [F64]) -> List<List<F64>> {
  List.filled_by(@bidders.size, at => {
    (bidder, targets) = (@bidders[at], @targets[at])
    limit = bidder.plant.max_reserve_kw
    bidder.later_gains((hour, low, high) => {
      made = offer_near(targets[hour], low, high)
      others = @tallies[hour].faults.plus(bidder.offers[hour], limit, -1)
      later = F64(made.output_kw) * knock_ons[hour]
      Offer { ..made, gain: @fines.relief(others, made, limit) + later }
    })
  })
}

// A new rota for the generator at `at`, with its offers, and what it expects that to take off the
// fines and off the cost.
pub data Proposal { at: Size, rota: Rota, offers: List<Offer>, relief: F64, saving: F64 }

// What the generator at `at` would rather do, unless it does best by the rota that it has.
pub fn Outlook.proposal(self, at: Size) -> Proposal? {
  (bidder, targets) = (@bidders[at], @targets[at])
  limit = bidder.plant.max_reserve_kw
  var others = copy @tallies
  bidder.remove_from(edit others)
  bid = bidder.bid((hour, low, high) => {
    (made, stakes) = (offer_near(targets[hour], low, high), @hours[hour])
    relief = stakes.relief(@fines, others[hour], made, limit)
    Offer { ..made, gain: relief + stakes.profit(bidder, made) }
  })

  Bid { offers, rota: some(rota) } = take bid else return none
  var relief = 0.0, saving = bidder.charges(bidder.rota) - bidder.charges(rota)
  for hour, stakes in @hours {
    (was, made, rest) = (bidder.offers[hour], offers[hour], others[hour])
    relief += stakes.relief(@fines, rest, made, limit) - stakes.relief(@fines, rest, was, limit)
    saving += stakes.profit(bidder, made) - stakes.profit(bidder, was)
  }

  Proposal { at, rota, offers, relief, saving }
}

// Later proposals will count on this one.
pub fn Outlook.accept(edit self, take proposal: Proposal) {
  Proposal { at, rota, offers, .. } = take proposal
  edit bidder = @bidders[at]
  bidder.remove_from(edit @tallies)
  bidder.commit(Bid { offers, rota })
  bidder.add_to(edit @tallies)
}

pub fn Outlook.rotas(self) -> List<Rota> { @bidders.map(bidder => bidder.rota) }
