// A draft as each of its plants sees it, if everyone else's outputs stay as they are.

import ../participants { Kw, max_price, terawatt }
import ../plan/forecasts { Forecast }
import ../plan/planner { Planner }
import ../plan/rota { Rota }
import ./bidder { Bid, Bidder, Offer, Prices }
import ./drafts { Draft }

// An hour's faults depend on nothing but these totals of its windows. The lows and the highs are
// less the demand, and `room` is the most reserve that the plants could keep.
data Margins { low: Int, high: Int, room: Int = 0, reserve_kw: Int }

inline fn Margins.plus(self, made: Offer, max_reserve_kw: Kw, times: Int) -> Margins {
  Margins {
    ..self,
    low: @low + times * made.low,
    high: @high + times * made.high,
    room: @room + times * min(made.high - made.low, max_reserve_kw),
  }
}

// The fine for a kilowatt of each kind of fault. It begins gently, `near_kw` ahead of the fault, so
// that mending one hour doesn't just move the fault to the next.
pub data Fines { shortage: F64, surplus: F64, missing: F64, near_kw: F64 = 0.0 }

inline fn Fines.of(self, margins: Margins) -> F64 {
  fine = @shortage * @eased(-margins.high) + @surplus * @eased(margins.low)
  if margins.reserve_kw == 0 { return fine }
  fine + @missing * @eased(margins.reserve_kw - min(margins.room, margins.high))
}

inline fn Fines.eased(self, fault_kw: Int) -> F64 {
  kw = F64(fault_kw) + @near_kw
  if kw <= 0.0 { return 0.0 }
  if kw < @near_kw { kw * kw / (2.0 * @near_kw) } else { kw - @near_kw / 2.0 }
}

// What a kilowatt more in an hour takes off the fines of later ones. That's only known for a small
// change, so it falls with each kilowatt that the bids add, and rises with each that they remove.
pub data KnockOn { relief: F64 = 0.0, fall: F64 = 0.0 }

// `added_kw` is how much more is offered than in the draft.
data Stakes { margins: Margins, prices: Prices, knock_on: KnockOn = KnockOn {}, added_kw: Int }

inline fn Stakes.plus(self, made: Offer, max_reserve_kw: Kw, times: Int) -> Stakes {
  margins = @margins.plus(made, max_reserve_kw, times)
  Stakes { ..self, margins, added_kw: @added_kw + times * made.output_kw }
}

// How much an offer takes off the fines, in its hour and later.
inline fn Stakes.relief(self, fines: Fines, made: Offer, max_reserve_kw: Kw) -> F64 {
  kw = F64(made.output_kw)
  later = kw * (@knock_on.relief - @knock_on.fall * (F64(@added_kw) + kw / 2.0))
  fines.of(@margins) - fines.of(@margins.plus(made, max_reserve_kw, 1)) + later
}

// How much an offer earns at an hour's prices, less what its kilowatts cost.
inline fn profit(bidder: Bidder, prices: Prices, made: Offer) -> F64 {
  kw = F64(made.output_kw)
  reserve_kw = min(made.high - made.output_kw, bidder.plant.max_reserve_kw)
  prices.power * kw + prices.reserve * F64(reserve_kw) - bidder.curve.cost_of(kw)
}

pub type Outlook {
  bidders: List<Bidder>,

  // The output that each generator would give in each hour, if its window allowed it.
  targets: List<List<Kw>>,

  hours: List<Stakes>,
  fines: Fines,
}

pub fn Outlook.new(planning: Planner, draft: Draft, prices: [Prices], fines: Fines) -> Outlook {
  flexible_kw = planning.loads.sum(load => load.kw)
  var hours = List.filled_by(prices.size, hour => {
    Forecast { demand_kw, reserve_kw, .. } = planning.forecasts[hour]
    margins = Margins { low: -demand_kw, high: flexible_kw - demand_kw, reserve_kw }
    Stakes { margins, prices: prices[hour], added_kw: -draft.hours[hour].schedule.outputs_kw.sum() }
  })

  bidders = List.filled_by(draft.rotas.size, at => bidder_in(planning, draft, at))
  for bidder in bidders { add_offers(edit hours, bidder, 1) }
  Outlook { targets: bidders.map(bidder => targets_of(bidder, draft)), bidders, hours, fines }
}

// The generator at `at`, which offers just what it gives in the draft.
fn bidder_in(planning: Planner, draft: Draft, at: Size) -> Bidder {
  var bidder = Bidder(planning.generators[at], planning.status(at), draft.rotas[at])
  bidder.make_offers((hour, low, high) => {
    Offer { low, high, output_kw: draft.hours[hour].schedule.outputs_kw[at] }
  })

  bidder
}

// A plant keeps its output, unless an end of its window held it back from the hour's price.
fn targets_of(bidder: Bidder, draft: Draft) -> List<Kw> {
  List<Kw>.filled_by(draft.hours.size, hour => {
    Offer { low, high, output_kw, .. } = bidder.offers[hour]
    bidder.curve.output_at(
      F64(draft.hours[hour].schedule.price else -max_price) + 0.5,
      if output_kw > low { output_kw } else { 0 },
      if output_kw < high { output_kw } else { terawatt },
    )
  })
}

inline fn offer_near(target_kw: Kw, low: Kw, high: Kw) -> Offer {
  Offer { low, high, output_kw: target_kw.clamp(low, high) }
}

fn add_offers(edit hours: [Stakes], bidder: Bidder, times: Int) {
  for hour, made in bidder.offers {
    hours[hour] = hours[hour].plus(made, bidder.plant.max_reserve_kw, times)
  }
}

pub fn Outlook.set_knock_on(edit self, hour: Size, knock_on: KnockOn) {
  @hours[hour].knock_on = knock_on
}

// What each generator would take off later hours' fines, by giving a kilowatt more in each hour.
pub fn Outlook.later_reliefs(self) -> List<List<F64>> {
  List.filled_by(@bidders.size, at => {
    (bidder, targets) = (@bidders[at], @targets[at])
    limit = bidder.plant.max_reserve_kw
    bidder.later_gains((hour, low, high) => {
      made = offer_near(targets[hour], low, high)
      others = @hours[hour].plus(bidder.offers[hour], limit, -1)
      Offer { ..made, gain: others.relief(@fines, made, limit) }
    })
  })
}

// A new rota for the generator at `at`, with its offers, and what it expects that to take off the
// fines and off the cost.
pub data Proposal { at: Size, rota: Rota, offers: List<Offer>, relief: F64, saving: F64 }

// What the generator at `at` would rather do, unless it does best by the rota that it has.
pub fn Outlook.proposal(self, at: Size) -> Proposal? {
  (bidder, targets) = (@bidders[at], @targets[at])
  limit = bidder.plant.max_reserve_kw
  var others = copy @hours
  add_offers(edit others, bidder, -1)
  bid = bidder.bid((hour, low, high) => {
    (made, stakes) = (offer_near(targets[hour], low, high), others[hour])
    Offer { ..made, gain: stakes.relief(@fines, made, limit) + profit(bidder, stakes.prices, made) }
  })

  Bid { offers, rota: some(rota) } = take bid else return none
  var relief = 0.0, saving = bidder.charges(bidder.rota) - bidder.charges(rota)
  for hour, stakes in others {
    (was, made) = (bidder.offers[hour], offers[hour])
    relief += stakes.relief(@fines, made, limit) - stakes.relief(@fines, was, limit)
    saving += profit(bidder, stakes.prices, made) - profit(bidder, stakes.prices, was)
  }

  Proposal { at, rota, offers, relief, saving }
}

// Later proposals will count on this one.
pub fn Outlook.accept(edit self, take proposal: Proposal) {
  Proposal { at, rota, offers, .. } = take proposal
  edit bidder = @bidders[at]
  add_offers(edit @hours, bidder, -1)
  bidder.commit(Bid { offers, rota })
  add_offers(edit @hours, bidder, 1)
}

pub fn Outlook.rotas(self) -> List<Rota> { @bidders.map(bidder => bidder.rota) }
