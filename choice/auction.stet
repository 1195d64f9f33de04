// Suggests rotas for a whole fleet, by finding the prices at which its plants choose to run enough.
//
// Each hour has a price for power and one for reserve. The participants bid in turn, and every
// kilowatt that's offered lowers its price for the next, so like plants don't all choose alike.
// That fall is slight at first, and grows with each round until the bids settle. This is the
// method of multipliers.

import random { Rng }
import ../participants { Generator, Kw }
import ../plan/planner { Planner }
import ../plan/rota { Rota }
import ./bidder { Bid, Bidder }
import ./budget { Budget }
import ./gauge { Gauge }
import ./offers { Offer, Rates, Tally }

// Fewer rounds would leave the bids less settled, and more would take longer. By trial.
const rounds = 28

// A round's steepness says by how many usual prices the peak's kilowatts bring a price down. It
// starts low, so that prices find their level before the bids settle. By trial.
const first_steepness = 4.0

// Once a single plant's kilowatts bring a price down by a few usual prices, nobody changes their
// bid. So it's reasoned that the last round's steepness grows with the plants. The 3 is by trial.
const steepness_per_plant = 3.0

// The bounds on that. The least keeps it rising for a few plants. The most keeps a large fleet's
// from rising so fast that bids settle before prices do. By trial, and the most is checked.
const least_last_steepness = 10.0
const most_last_steepness = 340.0

// The most that's paid for reserve, and charged for power in a surplus, in usual prices. It has to
// be above what ordinary plants ask, but without it a reserve that can't be had would outbid the
// demand. By trial, and checked.
const top_price = 30.0

// A surplus isn't fined in the first rounds, while prices may yet end it. After those, its fine is
// multiplied in each round that it lasts, so that it soon outweighs any stop. Both by trial.
const unfined_rounds = rounds / 5
const fine_growth = 6.0

// A kilowatt counts as giving way to more power if it costs within this many usual prices of the
// hour's price, since that price is still moving. By trial, and checked.
const marginal_band = 0.4

// One part in this many of the peak counts as giving way at no loss. It's reasoned that some must,
// or an hour with few such kilowatts would divide by nearly 0. The size is by trial, and checked.
const peak_parts = 1000.0

// Who would give way changes from round to round, so a knock-on follows that over about this many
// rounds. By trial.
const knock_on_rounds = 5.0

// An hour's rates as the last round left them, and its fine for each kilowatt of surplus.
data Lot { rates: Rates = Rates {}, surplus_fine: F64 = 0.0 }

// How far a price falls for each kilowatt that's offered, and the most that's paid for reserve.
data Terms { fall: F64, top_price: F64 }

// What the next kilowatt is paid, given what an hour's offers leave unmet.
inline fn Terms.asking(self, rates: Rates, tally: Tally) -> Rates {
  Rates {
    ..rates,
    power: rates.power + @fall * F64(tally.unmet_kw),
    reserve: (rates.reserve + @fall * F64(tally.unmet_reserve_kw)).clamp(0.0, @top_price),
  }
}

// The kilowatts that would give way to more power in an hour, and what they gain in later ones.
data Marginal { kw: F64 = 0.0, later_gain: F64 = 0.0 }

pub type Auction {
  // The generators in the order of their list, and then the loads.
  bidders: List<Bidder>,

  hours: List<Lot>,
  tallies: List<Tally>,
  gauge: Gauge,
}

pub fn Auction.new(planning: Planner, take gauge: Gauge) -> Auction {
  count = planning.forecasts.size
  var bidders = List<Bidder>()
  for at, rota in take planning.everything() {
    bidders.push(Bidder(planning.generators[at], planning.status(at), rota))
  }

  // A load bids like a plant that can't stop, and keeps no reserve.
  for load in planning.loads {
    plant = Generator { name: load.name, curve: [load.offer()], max_kw: load.kw, max_reserve_kw: 0 }
    rota = Rota(plant, none, List.filled(count, load.kw), [], List.filled(count, true))
    bidders.push(Bidder(plant, none, rota))
  }

  tallies = planning.forecasts.map(forecast => Tally(forecast))
  Auction { bidders, hours: List.filled(count, Lot {}), tallies, gauge }
}

// Holds every round, with the turns in an order that `rng` shuffles.
pub fn Auction.hold(edit self, edit rng: Rng, edit budget: Budget) {
  last =
    (steepness_per_plant * F64(@gauge.costly.size)).clamp(least_last_steepness, most_last_steepness)
  for round in 0..rounds {
    if round >= unfined_rounds { @raise_fines() }
    steepness = first_steepness * (last / first_steepness).pow(F64(round) / F64(rounds - 1))
    fall = steepness * @gauge.usual_price / @gauge.peak_kw
    @hold_round(edit rng, Terms { fall, top_price: top_price * @gauge.usual_price })
    budget.spend_round(:auction, @hours.size)
  }
}

// A price moves by the size of a surplus, so it may never stop a large plant that causes a small
// one. A fine grows for as long as the surplus lasts, and then stays to keep the plant stopped.
fn Auction.raise_fines(edit self) {
  for hour, tally in @tallies {
    edit fine = @hours[hour].surplus_fine
    if tally.faults.surplus_kw > 0 { fine = max(fine_growth * fine, @gauge.usual_price) }
  }
}

// Has everyone bid again, and then moves the prices toward a balance.
fn Auction.hold_round(edit self, edit rng: Rng, terms: Terms) {
  var marginals = List.filled(@hours.size, Marginal {}), asking = List.filled(@hours.size, Rates {})
  var turns = List<Size>.filled_by(@bidders.size, at => at)
  rng.shuffle(edit turns)
  for at in turns {
    @bidders[at].remove_from(edit @tallies)
    for hour, lot in @hours { asking[hour] = terms.asking(lot.rates, @tallies[hour]) }

    bid = @bid_of(@bidders[at], asking, terms.fall)
    @bidders[at].commit(bid)
    @add_marginal(edit marginals, @bidders[at], asking, terms.fall)
    @bidders[at].add_to(edit @tallies)
  }

  for hour, marginal in marginals {
    edit rates = @hours[hour].rates
    rates = terms.asking(rates, @tallies[hour])
    rates.power = max(rates.power, -terms.top_price)

    found = -marginal.later_gain / (marginal.kw + @gauge.peak_kw / peak_parts)
    rates.knock_on += (found - rates.knock_on) / knock_on_rounds
  }
}

// The tallies have to be without this bidder's own offers.
fn Auction.bid_of(self, bidder: Bidder, asking: [Rates], fall: F64) -> Bid {
  bidder.bid((hour, low, high) => {
    made = offer(bidder, asking[hour], fall, low, high)
    surplus_kw = (low + @tallies[hour].faults.surplus_kw).clamp(0, low)
    Offer { ..made, gain: made.gain - @hours[hour].surplus_fine * F64(surplus_kw) }
  })
}

// Adds a bidder's kilowatts that cost about each hour's price, with or without the price of the
// reserve that they use up.
fn Auction.add_marginal(
  self,
  edit marginals: [Marginal],
  bidder: Bidder,
  asking: [Rates],
  fall: F64,
) {
  band = marginal_band * @gauge.usual_price
  gains = bidder.later_gains((hour, low, high) => offer(bidder, asking[hour], fall, low, high))
  for hour, made in bidder.offers {
    if made.low == made.high { continue }
    rates = @hours[hour].rates
    most_kw = bidder.curve.output_at(rates.power + band, made.low, made.high)
    least_kw = bidder.curve.output_at(rates.power - rates.reserve - band, made.low, made.high)
    marginals[hour].kw += F64(most_kw - least_kw)
    marginals[hour].later_gain += F64(most_kw - least_kw) * gains[hour]
  }
}

// The rotas that the first `count` participants have bid.
pub fn Auction.rotas(self, count: Size) -> List<Rota> {
  @bidders[..count].map(bidder => bidder.rota)
}

// The rates that it ended with. Mending finds knock-ons of its own, for its fines, so the auction's
// become part of the price of power.
pub fn Auction.rates(self) -> List<Rates> {
  @hours.map(lot => {
    Rates { power: lot.rates.power + lot.rates.knock_on, reserve: lot.rates.reserve }
  })
}

// The output from `low` to `high` that gains a plant the most, for its power and its reserve.
// Its first kilowatt is paid the `asking` rates, and each further one `fall` less.
inline fn offer(bidder: Bidder, asking: Rates, fall: F64, low: Kw, high: Kw) -> Offer {
  (curve, max_reserve_kw) = (bidder.curve, bidder.plant.max_reserve_kw)
  (price, reserve_price) = (asking.power, asking.reserve)
  var best = curve.response(price, fall)

  // Above this line, each kilowatt that it gives is one less of reserve.
  line = F64(high - max_reserve_kw)
  if best > line and reserve_price > 0.0 {
    net_price = price - reserve_price + fall * F64(high)
    best = min(best, max(line, curve.response(net_price, 2.0 * fall)))
  }

  made = Offer { low, high, output_kw: best.to_int_clamped(low, high) }
  kw = F64(made.output_kw)
  reserve = min(F64(made.reserve_kw(max_reserve_kw)), reserve_price / fall)
  earned = kw * (price - fall * kw / 2.0) + reserve * (reserve_price - fall * reserve / 2.0)
  Offer { ..made, gain: earned + kw * asking.knock_on - curve.cost_of(kw) }
}
