import ../dispatch { Fleet, Forecast, Generator, Price, Segment, Stoppable }

fn plant(name: Str, price: Price, start_cost: dispatch.Charge) -> Generator {
  Generator {
    name,
    curve: [Segment.flat(100, price)],
    min_kw: 30,
    max_kw: 100,
    stoppable: Stoppable { start_cost },
  }
}

fn steam() -> List<Generator> { ["a", "b", "c"].map(name => plant(name, 30, 500)) }

// The hours of three in which each plant runs, once a draft in which they all run or all rest has
// been mended. The plants bid at `price`.
fn after_mending(stoppable: [Generator], middle: Forecast, runs: Bool, price: F64) -> List<Text> {
  wind = Generator { name: "wind", curve: [Segment.flat(200, 0)], max_kw: 200, max_reserve_kw: 0 }
  fleet = Fleet(stoppable + [wind], [])
  hours = [Forecast { demand_kw: 150 }, middle, Forecast { demand_kw: 150 }]
  plants = List<Size>.filled_by(stoppable.size, at => at)
  var planning = Planner(fleet, hours, none), rng = random.new(0), budget = Budget(0)
  var draft =
    Draft(edit planning, List.filled_by(plants.size + 1, at => planning.rota(at, [runs; 3])))
  rates = hours.map(_ => Rates { power: price })
  mend(edit planning, edit draft, plants, rates, Gauge(planning, plants), edit rng, edit budget)
  plants.map(at => draft.rotas[at].runs().map(is_on => if is_on { "#" } else { "." }).join(""))
}

test "just enough plants change, and only in the hour at fault" {
  expect after_mending(steam(), Forecast { demand_kw: 301 }, false, 0.0).sorted()
    == [".#.", ".#.", "..."]
  expect after_mending(steam(), Forecast { demand_kw: 200, reserve_kw: 70 }, false, 0.0).sorted()
    == [".#.", "...", "..."]
  expect after_mending(steam(), Forecast { demand_kw: 60 }, true, 50.0).sorted()
    == ["###", "###", "#.#"]
}

test "a draft without faults is left alone, and so is a fault that only a worse one would mend" {
  expect after_mending(steam(), Forecast { demand_kw: 100 }, true, 0.0) == ["###", "###", "###"]
  expect after_mending(steam(), Forecast { demand_kw: 29, reserve_kw: 50 }, false, 0.0)
    == ["...", "...", "..."]
}

test "a plant that's free to start but dear to run is called on only if the others won't do" {
  plants = [plant("dear", 1_000_000, 0), plant("steam", 30, 500)]
  expect after_mending(plants, Forecast { demand_kw: 250 }, false, 0.0) == ["...", ".#."]
  expect after_mending(plants, Forecast { demand_kw: 350 }, false, 0.0) == [".#.", ".#."]
}

test "a plant stops ahead of a peak, so that a slow one can climb" {
  coal = Generator { name: "coal", curve: [Segment.flat(100, 10)], max_kw: 100, ramp_up_kw: 30 }

  // With all of the gas running in the first hour, coal can give only 50 in the second.
  fleet = Fleet([coal, plant("gas", 30, 0), plant("more gas", 30, 0)], [])
  hours = [80, 270].map(demand_kw => Forecast { demand_kw })
  var planning = Planner(fleet, hours, none), rng = random.new(0), budget = Budget(0)
  var draft = Draft(edit planning, planning.everything())
  expect draft.score.shortage_kw == 20

  rates = hours.map(_ => Rates { power: 50.0 })
  mend(edit planning, edit draft, [1, 2], rates, Gauge(planning, [1, 2]), edit rng, edit budget)
  expect draft.score.shortage_kw == 0
}
