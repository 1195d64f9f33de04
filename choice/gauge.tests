import ../dispatch { Fleet }
import ../tests/extras
import ../tests/island
import ../tests/plain_plan { Day }

fn gauge_of(day: Day) -> Gauge {
  fleet = Fleet(day.generators, day.loads)
  plants = List<Size>.filled_by(day.generators.size, at => at)
  Gauge(
    Planner(fleet, day.hours, none),
    plants.filter(at => day.generators[at].stoppable is not none),
  )
}

test "the usual price is coal's, however many free plants there are, and whatever isn't needed" {
  alone = gauge_of(island.day(1))
  expect alone.usual_price == 3488.5 and alone.peak_kw == 440_000.0 and alone.costly == [0, 1, 2, 3]

  windy = gauge_of(extras.with_copies(island.day(1), extras.turbine(), 50))
  expect (windy.usual_price, windy.costly) == (alone.usual_price, alone.costly)

  dear = Generator { ..extras.turbine(), curve: [dispatch.Segment.flat(1000, 1_000_000)] }
  expect gauge_of(extras.with_copies(island.day(1), dear, 50)).usual_price == alone.usual_price
}

test "if free plants meet the demand, the usual price is that of the reserve" {
  day = extras.with_copies(island.day(1), extras.turbine(), 500)
  expect gauge_of(day).usual_price == 3488.5
}
