// Suggests rotas for a whole fleet, by finding the prices at which its plants choose to run enough.
//
// Each hour has a price for power and one for reserve. The participants bid in turn, and every
// kilowatt that's offered lowers its price for the next, so like plants don't all choose alike.
// That fall is slight at first, and grows with each round until the bids settle. This is the
// method of multipliers.

import random { Rng }
import ../participants { Generator, Kw }
import ../plan/planner { Planner }
import ../plan/rota { Rota }
import ./bidder { Bidder, Offer, Prices }
import ./budget { Budget }
import ./gauge { Gauge }

const rounds = 28

// An hour's price for power or for reserve, and how many kilowatts of it nobody has offered yet.
data Need { price: F64 = 0.0, kw: Int }

fn Need.asking(self, fall: F64) -> F64 { @price + fall * F64(@kw) }

data Needs {
  power: Need,
  reserve: Need,

  // How far the demand is above everyone's lows, and the fine for each kilowatt of surplus.
  slack_kw: Int,
  surplus_fine: F64 = 0.0,

  // What a kilowatt of power gains in later hours. It's usually a loss, since the plants that give
  // way to it have further to ramp. It counts toward who runs, but an hour is divided without it.
  knock_on: F64 = 0.0,
}

// How far a price falls for each kilowatt that's offered, and the most that's paid for reserve.
// Without that limit, a reserve that can't be had would outbid the demand.
data Terms { fall: F64, top_price: F64 }

// The kilowatts that would give way to more power in an hour, and what they gain in later ones.
data Swing { kw: F64 = 0.0, later_gain: F64 = 0.0 }

pub type Auction {
  // The generators in the order of their list, and then the loads.
  bidders: List<Bidder>,

  hours: List<Needs>,
  gauge: Gauge,
}

pub fn Auction.new(planning: Planner, take gauge: Gauge) -> Auction {
  count = planning.forecasts.size
  var bidders = List<Bidder>()
  for at, rota in take planning.everything() {
    bidders.push(Bidder(planning.generators[at], planning.status(at), rota))
  }

  // A load bids like a plant that can't stop, and keeps no reserve.
  for load in planning.loads {
    plant = Generator { name: load.name, curve: [load.offer()], max_kw: load.kw, max_reserve_kw: 0 }
    rota = Rota(plant, none, List.filled(count, load.kw), [], List.filled(count, true))
    bidders.push(Bidder(plant, none, rota))
  }

  hours = planning.forecasts.map(hour => Needs {
    power: Need { kw: hour.demand_kw },
    reserve: Need { kw: hour.reserve_kw },
    slack_kw: hour.demand_kw,
  })

  Auction { bidders, hours, gauge }
}

// Holds every round, with the turns in an order that `rng` shuffles.
pub fn Auction.hold(edit self, edit rng: Rng, edit budget: Budget) {
  // These say by how many usual prices the peak's kilowatts bring a price down. Once a single
  // plant's do so by a few, nobody changes their bid, so a small fleet needs a gentler fall.
  (first, last) = (4.0, (3.0 * F64(@gauge.costly.size)).clamp(10.0, 340.0))
  for round in 0..rounds {
    if round >= rounds / 5 { @raise_fines() }
    steepness = first * (last / first).pow(F64(round) / F64(rounds - 1))
    fall = steepness * @gauge.usual_price / @gauge.peak_kw
    @hold_round(edit rng, Terms { fall, top_price: 30.0 * @gauge.usual_price })
    budget.spend_round(:auction, @hours.size)
  }
}

// A price moves by the size of a surplus, so it may never stop a large plant that causes a small
// one. A fine grows for as long as the surplus lasts, and then stays to keep the plant stopped.
fn Auction.raise_fines(edit self) {
  for edit needs in @hours {
    if needs.slack_kw < 0 {
      needs.surplus_fine = max(6.0 * needs.surplus_fine, @gauge.usual_price)
    }
  }
}

// Has everyone bid again, and then moves the prices toward a balance.
fn Auction.hold_round(edit self, edit rng: Rng, terms: Terms) {
  var swings = List.filled(@hours.size, Swing {})
  var turns = List<Size>.filled_by(@bidders.size, at => at)
  rng.shuffle(edit turns)
  for at in turns {
    edit bidder = @bidders[at]
    add_offers(edit @hours, bidder, 1)
    bid = bidder.bid((hour, low, high) => {
      made = offer(bidder, @hours[hour], terms, low, high)
      surplus_kw = (low - @hours[hour].slack_kw).clamp(0, low)
      Offer { ..made, gain: made.gain - @hours[hour].surplus_fine * F64(surplus_kw) }
    })

    bidder.commit(bid)
    add_swings(edit swings, bidder, @hours, terms, 0.4 * @gauge.usual_price)
    add_offers(edit @hours, bidder, -1)
  }

  for hour, swing in swings {
    edit needs = @hours[hour]
    needs.power.price = max(needs.power.asking(terms.fall), -terms.top_price)
    needs.reserve.price = needs.reserve_price(terms)

    // Who would give way changes from round to round, so the knock-on follows that slowly.
    found = -swing.later_gain / (swing.kw + @gauge.peak_kw / 1000.0)
    needs.knock_on += (found - needs.knock_on) / 5.0
  }
}

fn Needs.reserve_price(self, terms: Terms) -> F64 {
  @reserve.asking(terms.fall).clamp(0.0, terms.top_price)
}

// Adds a plant's kilowatts that cost within `band` of each hour's price, with or without the price
// of the reserve that they use up.
fn add_swings(edit swings: [Swing], bidder: Bidder, hours: [Needs], terms: Terms, band: F64) {
  gains = bidder.later_gains((hour, low, high) => { offer(bidder, hours[hour], terms, low, high) })

  for hour, made in bidder.offers {
    if made.low == made.high { continue }
    (price, reserve_price) = (hours[hour].power.price, hours[hour].reserve.price)
    most_kw = bidder.curve.output_at(price + band, made.low, made.high)
    least_kw = bidder.curve.output_at(price - reserve_price - band, made.low, made.high)
    swings[hour].kw += F64(most_kw - least_kw)
    swings[hour].later_gain += F64(most_kw - least_kw) * gains[hour]
  }
}

// The rotas that the first `count` participants have bid.
pub fn Auction.rotas(self, count: Size) -> List<Rota> {
  @bidders[..count].map(bidder => bidder.rota)
}

pub fn Auction.prices(self) -> List<Prices> {
  @hours.map(needs => {
    Prices { power: needs.power.price + needs.knock_on, reserve: needs.reserve.price }
  })
}

fn add_offers(edit hours: [Needs], bidder: Bidder, times: Int) {
  for hour, made in bidder.offers {
    hours[hour].power.kw += times * made.output_kw
    hours[hour].reserve.kw += times * min(made.high - made.output_kw, bidder.plant.max_reserve_kw)
    hours[hour].slack_kw += times * made.low
  }
}

// The output from `low` to `high` that gains a plant the most, for its power and its reserve.
fn offer(bidder: Bidder, needs: Needs, terms: Terms, low: Kw, high: Kw) -> Offer {
  (curve, max_reserve_kw, fall) = (bidder.curve, bidder.plant.max_reserve_kw, terms.fall)
  (price, reserve_price) = (needs.power.asking(fall), needs.reserve_price(terms))
  var best = curve.response(price, fall)

  // Above this line, each kilowatt that it gives is one less of reserve.
  line = F64(high - max_reserve_kw)
  if best > line and reserve_price > 0.0 {
    net_price = price - reserve_price + fall * F64(high)
    best = min(best, max(line, curve.response(net_price, 2.0 * fall)))
  }

  output_kw = best.to_int_clamped(low, high)
  kw = F64(output_kw)
  reserve = min(F64(min(high - output_kw, max_reserve_kw)), reserve_price / fall)
  earned = kw * (price - fall * kw / 2.0) + reserve * (reserve_price - fall * reserve / 2.0)
  Offer { low, high, output_kw, gain: earned + kw * needs.knock_on - curve.cost_of(kw) }
}
