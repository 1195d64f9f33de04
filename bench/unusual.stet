// Times fleets that are nothing like a national grid, to show that tuning hasn't made them slow.

import dispatch { Fleet, Generator, Hour, Load, Segment }
import random
import extra/timing
import ../tests/random_grid { Grid, Scale }

fn main() {
  var rng = random.new(1)
  time("tiny", List.filled_by(64, _ => random_grid.grid(edit rng, Scale {
    count: 4,
    kw: 90_000,
    price: 9000,
  })))

  widest = Scale { count: 10_000, kw: 1_000_000_000, price: 1_000_000_000 }
  time(
    "random, up to the largest numbers",
    List.filled_by(8, _ => random_grid.grid(edit rng, widest)),
  )

  twins = List.filled_by(10_000, at => {
    Generator {
      name: "one of many identical farms, {at}",
      curve: [Segment.flat(3000, 0)],
      max_kw: 3000,
    }
  })

  time("all tied", [Grid { generators: twins, loads: [], hour: Hour { demand_kw: 12_345_678 } }])

  curve = List.filled_by(100_000, at => Segment.rising(10, 2 * at, 2 * at + at % 2))
  long = Generator { name: "long", curve, max_kw: 1_000_000 }
  time("one long curve", [
    Grid { generators: [long], loads: [], hour: Hour { demand_kw: 777_777 } },
  ])

  capped = Generator { ..long, max_kw: 100 }
  time("a long curve with a low maximum", [
    Grid { generators: [capped], loads: [], hour: Hour { demand_kw: 77 } },
  ])
}

fn time(label: Str, grids: [Grid]) {
  fleets = grids.map(grid => Fleet(grid.generators, grid.loads))
  places = timing.inputs(List.filled_by(grids.size, at => at))
  report = timing.run(timing.Options { rounds: 10 }, (edit bench) => {
    bench.time("make", places, at => Fleet(grids[at].generators, grids[at].loads).loads.size)
    bench.time("dispatch", places, at => fleets[at].dispatch(grids[at].hour))
  })

  Console.print("{label}\n{report.text()}")
}
