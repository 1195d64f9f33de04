import ./dispatch { Fleet, Forecast, Generator, Segment, Stoppable }

// Who runs in each of three hours, once a draft in which they all run or all rest has been mended.
fn after_mending(middle: Forecast, runs: Bool) -> List<List<Bool>>? {
  wind = Generator { name: "wind", curve: [Segment.flat(100, 0)], max_kw: 100, max_reserve_kw: 0 }
  steam = ["a", "b", "c"].map(name => {
    Generator {
      name,
      curve: [Segment.flat(100, 30)],
      min_kw: 30,
      max_kw: 100,
      stoppable: Stoppable { start_cost: 500 },
    }
  })

  fleet = Fleet(steam + [wind], [])
  hours = [Forecast { demand_kw: 100 }, middle, Forecast { demand_kw: 100 }]
  var planning = Planner(fleet, hours, none)
  draft = Draft(edit planning, List.filled_by(4, at => planning.rota(at, [runs; 3])))
  rotas = try mended(planning, draft, [0, 1, 2])
  rotas[..3].map(rota => rota.runs())
}

test "just enough plants change, and only in the hour at fault" {
  (rests, helps) = (List.filled(3, false), [false, true, false].map(runs => runs))
  expect after_mending(Forecast { demand_kw: 201 }, false) == some([helps, helps, rests])
  expect after_mending(Forecast { demand_kw: 100, reserve_kw: 70 }, false)
    == some([helps, rests, rests])
  expect after_mending(Forecast { demand_kw: 60 }, true)
    == some([[true, false, true], [true, true, true], [true, true, true]])
}

test "a draft without faults is left alone, and so is a fault that only a worse one would mend" {
  expect after_mending(Forecast { demand_kw: 100 }, true) is none
  expect after_mending(Forecast { demand_kw: 29, reserve_kw: 50 }, false) is none
}
