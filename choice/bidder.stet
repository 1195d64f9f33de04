// One participant's view of a plan: what it would give in each hour, and when it would rather run.
//
// These are estimates, in floating point. They only suggest rotas, which are then judged exactly.

import ../participants { Generator, Kw, Segment, terawatt }
import ../plan/forecasts { Status }
import ../plan/moves { Moves, moves_in }
import ../plan/rota { Duty, Rota }
import ./offers { Offer, Tally }

// A segment, with the kilowatts and the cost of those before it.
data Stretch { start: F64, cost: F64, kw: F64, from: F64, slope: F64 }

// A cost curve without its rounding.
pub type Smooth { stretches: List<Stretch> }

pub fn Smooth.new(curve: [Segment]) -> Smooth {
  var stretches = List<Stretch>(), start = 0.0, cost = 0.0
  for segment in curve {
    if segment.kw == 0 { continue }
    (kw, from, to) = (F64(segment.kw), F64(segment.from), F64(segment.to))
    stretches.push(Stretch { start, cost, kw, from, slope: (to - from) / kw })
    (start, cost) = (start + kw, cost + kw * (from + to) / 2.0)
  }

  Smooth { stretches }
}

pub fn Smooth.cost_of(self, kw: F64) -> F64 {
  last = @stretches.get(@stretches.partition_point(each => each.start < kw) - 1) else return 0.0
  last.cost + (kw - last.start) * (last.from + last.slope * (kw - last.start) / 2.0)
}

// The output at which the curve meets a price that falls by `fall` for each kilowatt.
pub fn Smooth.response(self, price: F64, fall: F64) -> F64 {
  reached = @stretches.partition_point(each => each.from + fall * each.start < price)
  last = @stretches.get(reached - 1) else return 0.0
  last.start + min((price - last.from - fall * last.start) / (last.slope + fall), last.kw)
}

// The output from `low` to `high` that's nearest to where the curve meets a steady price.
pub fn Smooth.output_at(self, price: F64, low: Kw, high: Kw) -> Kw {
  reached = @stretches.partition_point(each => each.from < price)
  last = @stretches.get(reached - 1) else return low
  is_past = last.from + last.slope * last.kw <= price
  kw = if is_past { last.kw } else { (price - last.from) / last.slope }
  (last.start + kw).to_int_clamped(low, high)
}

// How far a start or a stop is followed, to estimate what its ramps cost. A day covers any
// lifelike ramp, and keeps a long plan's bids quick.
const ramp_hours = 24

pub type Bidder {
  pub readonly plant: Generator,
  pub readonly curve: Smooth,
  status: Status?,
  pub readonly rota: Rota,
  pub readonly offers: List<Offer>,
}

pub fn Bidder.new(take plant: Generator, status: Status?, take rota: Rota) -> Bidder {
  offers = List.filled(rota.duties.size, Offer {})
  Bidder { curve: Smooth(plant.curve), plant, status, rota, offers }
}

// `offer` says what it gives in an hour, between a low and a high.
pub fn Bidder.make_offers(edit self, offer: fn(Size, Kw, Kw) -> Offer) {
  @offers = @offers_in(@rota, offer)
}

// New offers, and the rota that they're for if that's new too.
pub data Bid { offers: List<Offer>, rota: Rota? = none }

// What it would offer in a rota that gains more, if it finds one, or else in its own.
pub fn Bidder.bid(self, offer: fn(Size, Kw, Kw) -> Offer) -> Bid {
  staying = Bid { offers: @offers_in(@rota, offer) }
  if @plant.stoppable is none { return staying }

  wishes = @best_wishes(offer)
  if wishes == @rota.runs() { return staying }

  rota = Rota(@plant, @status, @rota.duties.map(duty => duty.max_kw), @rota.moves, wishes)
  offers = @offers_in(rota, offer)
  is_better = @gain_in(rota, offers) > @gain_in(@rota, staying.offers)
  if is_better { Bid { offers, rota } } else { staying }
}

pub fn Bidder.commit(edit self, take bid: Bid) {
  @offers = take bid.offers
  if take bid.rota is some(rota) { @rota = rota }
}

// Adds its offers to each hour's tally.
pub fn Bidder.add_to(self, edit tallies: [Tally]) {
  for hour, made in @offers {
    tallies[hour] = tallies[hour].plus(made, @plant.max_reserve_kw)
  }
}

pub fn Bidder.remove_from(self, edit tallies: [Tally]) {
  for hour, made in @offers {
    tallies[hour] = tallies[hour].minus(made, @plant.max_reserve_kw)
  }
}

// What a kilowatt more in each hour would gain it in later ones, by moving the ends of its ramps.
pub fn Bidder.later_gains(self, offer: fn(Size, Kw, Kw) -> Offer) -> List<F64> {
  var gains = List.filled(@offers.size, 0.0)
  for hour in reverse 1..@offers.size {
    (duty, made, previous) = (@rota.duties[hour], @offers[hour], @offers[hour - 1].output_kw)
    if not (duty.runs and @rota.duties[hour - 1].runs) or previous == terawatt { continue }

    (low, high) = duty.window(@plant, true, previous + 1)
    if (low, high) == (made.low, made.high) { continue }

    (was, moved) = (offer(hour, made.low, made.high), offer(hour, low, high))
    gains[hour - 1] = moved.gain - was.gain + gains[hour] * F64(moved.output_kw - was.output_kw)
  }

  gains
}

// What its starts and its running hours cost in a rota.
pub fn Bidder.charges(self, rota: Rota) -> F64 {
  -@gain_in(rota, List.filled(@offers.size, Offer {}))
}

fn Bidder.offers_in(self, rota: Rota, offer: fn(Size, Kw, Kw) -> Offer) -> List<Offer> {
  var offers = List.filled(rota.duties.size, Offer {}), previous = @status?.output_kw
  for hour, duty in rota.duties {
    (low, high) = duty.window(@plant, rota.before(hour).runs, previous)
    if duty.runs { offers[hour] = offer(hour, low, high) }
    previous = offers[hour].output_kw
  }

  offers
}

fn Bidder.gain_in(self, rota: Rota, offers: [Offer]) -> F64 {
  var gain = 0.0
  for hour, duty in rota.duties {
    gain += offers[hour].gain - F64(duty.charges(@plant, rota.before(hour).runs))
  }

  gain
}

fn Bidder.is_out(self, hour: Size) -> Bool { @plant.is_out(@rota.duties[hour].max_kw) }

// What it offers if it runs in this hour.
inline fn Bidder.running(
  self,
  hour: Size,
  ran: Bool,
  previous: Kw?,
  ceiling_kw: Kw,
  offer: fn(Size, Kw, Kw) -> Offer,
) -> Offer {
  duty = Duty { ..@rota.duties[hour], runs: true, ceiling_kw }
  (low, high) = duty.window(@plant, ran, previous)
  offer(hour, low, high)
}

// The output before `hour` of a plant that has always run, if a ramp applies to it.
fn Bidder.steady_before(self, steady: [Offer], hour: Size) -> Kw? {
  if hour == 0 {
    return if @rota.first.runs { @status?.output_kw } else { none }
  }

  if @is_out(hour - 1) { none } else { steady[hour - 1].output_kw }
}

// What a start in `hour` gains, compared with having always run.
fn Bidder.start_gain(self, steady: [Offer], hour: Size, offer: fn(Size, Kw, Kw) -> Offer) -> F64 {
  var gain = -F64(@plant.stoppable?.start_cost else 0), previous: Kw = 0
  for later in hour..min(hour + ramp_hours, steady.size) {
    if @is_out(later) { break }
    made = @running(later, later > hour, previous, terawatt, offer)
    gain += made.gain - steady[later].gain
    previous = made.output_kw
    if previous == steady[later].output_kw { break }
  }

  gain
}

// What winding down for a stop in `hour` gains, compared with running on.
fn Bidder.stop_gain(self, steady: [Offer], hour: Size, offer: fn(Size, Kw, Kw) -> Offer) -> F64 {
  var from = hour
  while from > max(hour - ramp_hours, 0) and @ceiling(hour - from) < steady[from - 1].high {
    from -= 1
  }

  var gain = 0.0, previous = @steady_before(steady, from)
  for earlier in from..hour {
    made = @running(earlier, true, previous, @ceiling(hour - 1 - earlier), offer)
    gain += made.gain - steady[earlier].gain
    previous = made.output_kw
  }

  gain
}

// The most that it may give with this many hours to run after the present one.
fn Bidder.ceiling(self, hours_left: Int) -> Kw {
  min(@plant.stopping_kw() + hours_left * @plant.ramp_down_kw, terawatt)
}

// The most that can be gained from some hour on, and whether that takes running in that hour.
data Prospect { gain: F64 = 0.0, runs: Bool = false }

// Works back from the last hour to find when running gains the most. A run is taken to gain what
// its hours would if the plant had always run, corrected for its start and for its stop.
fn Bidder.best_wishes(self, offer: fn(Size, Kw, Kw) -> Offer) -> List<Bool> {
  count = @rota.duties.size
  var steady = List.filled(count, Offer {}), totals = List.filled(count + 1, 0.0)
  for hour in 0..count {
    if not @is_out(hour) {
      steady[hour] = @running(hour, true, @steady_before(steady, hour), terawatt, offer)
    }

    totals[hour + 1] = totals[hour] + steady[hour].gain - F64(@plant.stoppable?.hourly_cost else 0)
  }

  // These are for a plant that ran, or else rested, in the hour before, and is free to change.
  var ran = List.filled(count + 1, Prospect {}), rested = copy ran, outage = count
  for hour in reverse 0..count {
    after_rest = rested[hour + min(@plant.least_hours(false), count - hour)].gain
    if @is_out(hour) {
      (ran[hour].gain, rested[hour].gain, outage) = (after_rest, rested[hour + 1].gain, hour)
      continue
    }

    moves = moves_in(@rota.moves, hour)
    running_on = totals[hour + 1] - totals[hour] + ran[hour + 1].gain
    ran[hour] = better(moves, true, running_on, @stop_gain(steady, hour, offer) + after_rest)

    free = hour + min(@plant.least_hours(true), outage - hour)
    starting = @start_gain(steady, hour, offer) + totals[free] - totals[hour] + ran[free].gain
    rested[hour] = better(moves, false, starting, rested[hour + 1].gain)
  }

  var last = @rota.first, wishes = List.filled(count, false)
  for hour, duty in @rota.duties {
    wish = if last.runs { ran[hour].runs } else { rested[hour].runs }
    last = last.next(@plant, duty.max_kw, moves_in(@rota.moves, hour), wish)
    wishes[hour] = last.runs
  }

  wishes
}

// Running or resting, whichever gains more, unless the lists leave the plant no choice.
fn better(moves: Moves, ran: Bool, running: F64, resting: F64) -> Prospect {
  runs = moves.grant(ran, running > resting)
  Prospect { gain: if runs { running } else { resting }, runs }
}
