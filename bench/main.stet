// Times the package and the plain version on the hours of a day.

import dispatch { Fleet }
import extra/timing
import ../tests/lifelike_grid
import ../tests/plain

fn main() {
  for count in [1000, 10_000, 100_000] {
    fleet = lifelike_grid.fleet(count)
    hours = timing.inputs(lifelike_grid.day(fleet))
    report = timing.run(timing.Options { rounds: 10 }, (edit bench) => {
      bench.time("plain", hours, hour => plain.schedule(fleet.generators, fleet.loads, hour))
      bench.time("dispatch", hours, hour => fleet.dispatch(hour))
    })

    start = Clock.monotonic()
    rebuilt = Fleet(fleet.generators, fleet.loads)
    Console.print(
      "{count} generators and {rebuilt.loads.size} loads, set up in {Clock.monotonic() - start}"
    )
    Console.print(report.comparison_text("plain"))
  }
}
