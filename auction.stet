// Suggests rotas for a whole fleet, by finding the prices at which its plants choose to run enough.
//
// Each hour has a price for power and one for reserve. The participants bid in turn, and every
// kilowatt that's offered lowers its price for the next, so like plants don't all choose alike.
// That fall is slight at first, and grows with each round until the bids settle. This is the
// method of multipliers.

import random { Rng }
import ./bidder { Bidder, Offer, Prices, Smooth }
import ./forecasts { Status }
import ./participants { Generator, Kw }
import ./planner { Planner }
import ./rota { Rota }
import ./gauge { Gauge }

pub const rounds = 28

// An hour's price for power or for reserve, and how many kilowatts of it nobody has offered yet.
data Need { price: F64 = 0.0, kw: Int }

fn Need.asking(self, fall: F64) -> F64 { @price + fall * F64(@kw) }

data Needs {
  power: Need,
  reserve: Need,

  // How far the demand is above everyone's lows, and the fine for each kilowatt of surplus.
  slack_kw: Int,
  surplus_fine: F64 = 0.0,
}

data Seat { bidder: Bidder, curve: Smooth }

pub type Auction {
  // The generators in the order of their list, and then the loads.
  seats: List<Seat>,

  hours: List<Needs>,
  gauge: Gauge,
}

pub fn Auction.new(planning: Planner, take gauge: Gauge) -> Auction {
  count = planning.forecasts.size
  var seats = List<Seat>()
  for at, rota in take planning.everything() {
    seats.push(seat_for(planning.generators[at], planning.status(at), rota))
  }

  // A load bids like a plant that can't stop, and keeps no reserve.
  for load in planning.loads {
    plant = Generator { name: load.name, curve: [load.offer()], max_kw: load.kw, max_reserve_kw: 0 }
    rota = Rota(plant, none, List.filled(count, load.kw), [], List.filled(count, true))
    seats.push(seat_for(plant, none, rota))
  }

  hours = planning.forecasts.map(hour => Needs {
    power: Need { kw: hour.demand_kw },
    reserve: Need { kw: hour.reserve_kw },
    slack_kw: hour.demand_kw,
  })

  Auction { seats, hours, gauge }
}

fn seat_for(plant: Generator, status: Status?, take rota: Rota) -> Seat {
  Seat { bidder: Bidder(plant, status, rota), curve: Smooth(plant.curve) }
}

// Holds every round, with the turns in an order that `rng` shuffles.
pub fn Auction.hold(edit self, edit rng: Rng) {
  // These say by how many usual prices the peak's kilowatts bring a price down. Once a single
  // plant's do so by a few, nobody changes their bid, so a small fleet needs a gentler fall.
  (first, last) = (4.0, (3.0 * F64(@gauge.costly.size)).clamp(10.0, 340.0))
  for round in 0..rounds {
    if round >= rounds / 5 { @raise_fines() }
    steepness = first * (last / first).pow(F64(round) / F64(rounds - 1))
    fall = steepness * @gauge.usual_price / @gauge.peak_kw
    @hold_round(edit rng, fall)
  }
}

// A price moves by the size of a surplus, so it may never stop a large plant that causes a small
// one. A fine grows for as long as the surplus lasts, and then stays to keep the plant stopped.
fn Auction.raise_fines(edit self) {
  for edit needs in @hours {
    if needs.slack_kw < 0 {
      needs.surplus_fine = max(6.0 * needs.surplus_fine, @gauge.usual_price)
    }
  }
}

// Has everyone bid again, and then moves the prices toward a balance.
fn Auction.hold_round(edit self, edit rng: Rng, fall: F64) {
  var turns = List<Size>.filled_by(@seats.size, at => at)
  rng.shuffle(edit turns)
  for at in turns {
    edit seat = @seats[at]
    limit = seat.bidder.plant.max_reserve_kw
    add_offers(edit @hours, seat.bidder, 1)
    seat.bidder.bid((hour, low, high) => {
      made = offer(seat.curve, limit, @hours[hour], fall, low, high)
      surplus_kw = (low - @hours[hour].slack_kw).clamp(0, low)
      Offer { ..made, gain: made.gain - @hours[hour].surplus_fine * F64(surplus_kw) }
    })

    add_offers(edit @hours, seat.bidder, -1)
  }

  for edit needs in @hours {
    needs.power.price = needs.power.asking(fall)
    needs.reserve.price = max(needs.reserve.asking(fall), 0.0)
  }
}

// The rotas that the first `count` participants have bid.
pub fn Auction.rotas(self, count: Size) -> List<Rota> {
  @seats[..count].map(seat => seat.bidder.rota)
}

pub fn Auction.prices(self) -> List<Prices> {
  @hours.map(needs => Prices { power: needs.power.price, reserve: needs.reserve.price })
}

fn add_offers(edit hours: [Needs], bidder: Bidder, times: Int) {
  for hour, made in bidder.offers {
    hours[hour].power.kw += times * made.output_kw
    hours[hour].reserve.kw += times * min(made.high - made.output_kw, bidder.plant.max_reserve_kw)
    hours[hour].slack_kw += times * made.low
  }
}

// The output from `low` to `high` that gains a plant the most, for its power and its reserve.
fn offer(curve: Smooth, max_reserve_kw: Kw, needs: Needs, fall: F64, low: Kw, high: Kw) -> Offer {
  (price, reserve_price) = (needs.power.asking(fall), max(needs.reserve.asking(fall), 0.0))
  var best = curve.response(price, fall)

  // Above this line, each kilowatt that it gives is one less of reserve.
  line = F64(high - max_reserve_kw)
  if best > line and reserve_price > 0.0 {
    net_price = price - reserve_price + fall * F64(high)
    best = min(best, max(line, curve.response(net_price, 2.0 * fall)))
  }

  output_kw = best.to_int_clamped(low, high)
  kw = F64(output_kw)
  reserve = min(F64(min(high - output_kw, max_reserve_kw)), reserve_price / fall)
  earned = kw * (price - fall * kw / 2.0) + reserve * (reserve_price - fall * reserve / 2.0)
  Offer { low, high, output_kw, gain: earned - curve.cost_of(kw) }
}
