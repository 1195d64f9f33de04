// How large a fleet's kilowatts and prices are, which sets the size of each step in the choice.

import ../participants { Generator, Kw, Stoppable }
import ../plan/planner { Planner }
import ../plan/rota { Rota }
import ./bidder { Smooth }

pub data Gauge {
  // The most that any hour asks for, with its reserve.
  peak_kw: F64,

  // What a kilowatt usually costs. It goes by money, so plants that are free, tiny or not needed
  // hardly affect it, however many they are.
  usual_price: F64,

  // What a kilowatt costs from the dearest plant.
  dearest_price: F64,

  // More than any one plant could cost over the whole plan.
  most_cost: F64,

  // The stoppable plants that aren't nearly free. It matters little when the others run. The
  // line is at a tenth of the usual price, by trial.
  costly: List<Size>,
}

pub fn Gauge.new(planning: Planner, plants: [Size]) -> Gauge {
  (generators, rotas) = (planning.generators, planning.everything())
  sizes: List<Kw> = rotas.map(rota => max(rota.duties.map(duty => duty.max_kw).max() else 0, 1))
  prices = List.filled_by(sizes.size, at => full_price(generators[at], sizes[at]))
  usual_price = 1.0 + price_of_first_quarter(planning, rotas, prices)
  peak_kw = planning.forecasts.map(hour => hour.demand_kw + hour.reserve_kw).max() else 0
  most_hourly = plants.map(at => most_hourly_cost(generators[at], sizes[at])).max() else 0
  Gauge {
    peak_kw: F64(max(peak_kw, 1)),
    usual_price,
    dearest_price: prices.max_by(price => price) else 0.0,
    most_cost: 1.0 + F64(most_hourly) * F64(planning.forecasts.size),
    costly: plants.filter(at => prices[at].abs() >= usual_price / 10.0),
  }
}

// What each kilowatt costs, if a plant starts and then gives this many for a day.
fn full_price(plant: Generator, kw: Kw) -> F64 {
  terms = plant.stoppable else Stoppable {}
  charges = F64(terms.hourly_cost) + F64(terms.start_cost) / 24.0
  (Smooth(plant.curve).cost_of(F64(kw)) + charges) / F64(kw)
}

fn most_hourly_cost(plant: Generator, kw: Kw) -> Int {
  furthest_price = plant.curve.map(segment => max(-segment.from, segment.to)).max() else 0
  plant.starting_charges() + furthest_price * kw
}

// Fills every hour from the cheapest plants, and returns the price at which a quarter of the money
// has been spent. Half of it can go on one hour's emergency.
fn price_of_first_quarter(planning: Planner, rotas: [Rota], prices: [F64]) -> F64 {
  var needs = planning.forecasts.map(hour => (hour.demand_kw, hour.reserve_kw))
  var bills = List<(F64, F64)>(), spent = 0.0
  for at in List<Size>.filled_by(prices.size, at => at).sorted_by(at => prices[at]) {
    for hour, duty in rotas[at].duties {
      if not duty.runs { continue }
      (demand_kw, reserve_kw) = needs[hour]
      given_kw = min(duty.max_kw, demand_kw)
      kept_kw = min(min(duty.max_kw - given_kw, planning.generators[at].max_reserve_kw), reserve_kw)
      needs[hour] = (demand_kw - given_kw, reserve_kw - kept_kw)
      spent += prices[at].abs() * F64(given_kw + kept_kw)
    }

    bills.push((prices[at].abs(), spent))
  }

  (price, _) = bills.first_where(((_, so_far)) => so_far >= spent / 4.0) else return 0.0
  price
}
