import ../participants { Stoppable }
import ../plan/moves { moves_for }
import ../plan/rota { first_duty }

test "a smooth curve's costs and responses are those of its segments" {
  curve = Smooth([Segment.flat(10, 5), Segment.flat(0, 6), Segment.rising(20, 10, 30)])
  expect [0.0, 4.0, 10.0, 30.0].map(kw => curve.cost_of(kw)) == [0.0, 20.0, 50.0, 450.0]
  expect [5.0, 9.0, 18.0, 30.0, 99.0].map(price => curve.response(price, 1.0))
    == [0.0, 4.0, 10.0, 15.0, 30.0]
  expect [5.0, 6.0, 18.0, 99.0].map(price => curve.output_at(price, 2, 25)) == [2, 10, 18, 25]
}

// The hours in which a plant runs, if it gives all that it can, and gains this much for each kW.
fn bid_for(terms: Stoppable, gains: [Int], ramp_kw: Kw = 100, listed_hour: Int? = none) -> Text {
  plant = Generator {
    name: "steam",
    curve: [Segment.flat(100, 30)],
    min_kw: 40,
    max_kw: 100,
    ramp_up_kw: ramp_kw,
    ramp_down_kw: ramp_kw,
    stoppable: terms,
  }

  maximums: List<Kw> = gains.map(_ => 100)
  listed = List.filled_by(gains.size, hour => listed_hour == some(hour))
  moves = moves_for(plant, first_duty(plant, none), maximums, listed) else panic("it can run")
  rota = Rota(plant, none, maximums, moves, gains.map(_ => true))
  var bidder = Bidder(plant, none, rota)
  bid = bidder.bid((hour, low, high) => Offer {
    low,
    high,
    output_kw: high,
    gain: F64(gains[hour] * high),
  })

  bidder.commit(bid)
  bidder.rota.duties.map(duty => if duty.runs { "#" } else { "." }).join("")
}

test "a plant stops for a lull only if that saves more than a start" {
  expect bid_for(Stoppable { start_cost: 199 }, [5, -1, -1, 5]) == "#..#"
  expect bid_for(Stoppable { start_cost: 201 }, [5, -1, -1, 5]) == "####"
  expect bid_for(Stoppable { start_cost: 201, hourly_cost: 1 }, [5, -1, -1, 5]) == "#..#"
}

test "a bid allows for least hours and for ramps" {
  expect bid_for(Stoppable { least_rest_hours: 3 }, [5, -1, -1, 5]) == "####"
  expect bid_for(Stoppable { least_run_hours: 3 }, [-9, -2, 5, -1, -4]) == ".###."
  expect bid_for(Stoppable {}, [-9, -1, 9, -9]) == "..#."
  expect bid_for(Stoppable {}, [-9, -1, -1, 9], ramp_kw: 30) == ".###"
}

test "a bid allows for a listed hour" {
  // One stop would pay for its start, but the two on either side of the listed hour don't.
  expect bid_for(Stoppable { start_cost: 250 }, [5, -2, -2, -2, 5]) == "#...#"
  expect bid_for(Stoppable { start_cost: 250 }, [5, -2, -2, -2, 5], listed_hour: 2) == "#####"

  // It starts early, so that its least run is over before the worst hours.
  gains = [-9, -1, -1, -1, -9, -9]
  expect bid_for(Stoppable { least_run_hours: 3 }, gains, listed_hour: 3) == ".###.."
}

test "a kilowatt more gains in each later hour that a ramp holds the plant back" {
  plant = Generator { name: "coal", curve: [Segment.flat(100, 30)], max_kw: 100, ramp_up_kw: 30 }
  status = Status { output_kw: 0, is_running: true, hours: 1 }
  rota = Rota(plant, status, List<Kw>.filled(5, 100), [], [true; 5])
  var bidder = Bidder(plant, status, rota)
  bidder.make_offers((hour, low, high) => rising_offer(hour, low, high))
  expect bidder.offers.map(made => made.output_kw) == [30, 60, 90, 100, 100]
  expect bidder.later_gains((hour, low, high) => rising_offer(hour, low, high))
    == [110.0, 100.0, 0.0, 0.0, 0.0]
}

// Each hour pays ten times as much as the last, for all that the plant can give.
fn rising_offer(hour: Size, low: Kw, high: Kw) -> Offer {
  Offer { low, high, output_kw: high, gain: F64(10.pow(hour) * high) }
}
