// The rule for ties isn't proved of a whole schedule. These tests state parts of it directly, and
// share nothing with the plain version.

import dispatch { Fleet, Generator, Hour, Kw, Load, Segment }
import random { Rng }
import ./random_grid { Scale }

fn plant(name: Str, max_kw: Kw, max_reserve_kw: Kw) -> Generator {
  Generator { name, curve: [Segment.flat(max_kw, 5)], max_kw, max_reserve_kw }
}

// Case, spaces, numbers, accents and UTF-16 would each put these in another order.
const names_in_byte_order: List<Text> = [
  "",
  " weir",
  "Dam",
  "Zinc works",
  "dam",
  "dam ",
  "north sea wind farm 10",
  "north sea wind farm 9",
  "zinc works",
  "éolienne",
  "ｗind",
  "🌊",
]

// The names of those who give 2 kW and not 1, in byte order.
fn rounded_up(fleet: Fleet, hour: Hour) -> List<Text> {
  schedule = fleet.dispatch(hour)
  names = fleet.generators.map(generator => generator.name) + fleet.loads.map(load => load.name)
  levels = schedule.outputs_kw + schedule.switched_off_kw
  expect levels.all(kw => 1 <= kw <= 2)
  names_in_byte_order.filter(name => levels[names.find(name) else panic("it's listed")] == 2)
}

fn shuffled_names(edit rng: Rng) -> List<Text> {
  var names = copy names_in_byte_order
  rng.shuffle(edit names)
  names
}

test "odd kilowatts go by the bytes of the names, among generators and loads" (seed: u64) {
  var rng = random.new(seed)
  names = shuffled_names(edit rng)
  load_count = rng.below(names.size / 2 + 1)
  fleet = Fleet(
    names[load_count..].map(name => plant(name, 2, 0)),
    names[..load_count].map(name => Load { name, kw: 2, price: 5 }),
  )

  for odd in 0..=names.size {
    expect rounded_up(fleet, Hour { demand_kw: names.size + odd }) == names_in_byte_order[..odd]
  }
}

test "so do the odd kilowatts of a ration" (seed: u64) {
  var rng = random.new(seed)
  names = shuffled_names(edit rng)

  // Each plant's first kilowatt is free, and its second uses up reserve. The dear one makes up the
  // demand that the ration leaves.
  dear = Generator { name: "dear", curve: [Segment.flat(2, 9)], max_kw: 2, max_reserve_kw: 0 }
  fleet = Fleet(names.map(name => plant(name, 2, 1)) + [dear], [])
  for ration in 0..names.size {
    hour = Hour { demand_kw: names.size + ration + 1, reserve_kw: names.size - ration }
    expect rounded_up(fleet, hour) == names_in_byte_order[..ration]
  }
}

// Two plants of 100 kW have the same price. Only the first keeps a reserve, which is its last 50
// kW. This returns their outputs, and the reserve that's kept.
fn pair_at(demand_kw: Int, reserve_kw: Int) -> (List<Kw>, Int) {
  fleet = Fleet([plant("a", 100, 50), plant("b", 100, 0)], [])
  schedule = fleet.dispatch(Hour { demand_kw, reserve_kw })
  (schedule.outputs_kw, schedule.reserve_kw)
}

test pair_at {
  // Reserve is missing, but rationing wouldn't keep any more.
  60, 51  => ([30, 30], 50)
  120, 40 => ([60, 60], 40)
  // The first gets the ration of 9 kW. They share the other 111 in the ratio of 50 to 100.
  120, 41 => ([46, 74], 50)
  // No more than 30 kW can be kept, so the ration is 20.
  170, 45 => ([70, 100], 30)
}

test "asking for reserve moves nobody, unless that keeps more of it" (seed: u64) {
  var rng = random.new(seed)
  for count in [2, 3, 4, 40] {
    grid = random_grid.grid(edit rng, Scale { count, kw: 30, price: 1 })
    fleet = Fleet(grid.generators, grid.loads)
    cheapest = fleet.dispatch(Hour { ..grid.hour, reserve_kw: 0 })
    for reserve_kw in [cheapest.reserve_kw, grid.hour.reserve_kw, Int.max_value()] {
      schedule = fleet.dispatch(Hour { ..grid.hour, reserve_kw })
      if min(schedule.reserve_kw, reserve_kw) <= cheapest.reserve_kw {
        expect schedule.outputs_kw == cheapest.outputs_kw
        expect schedule.switched_off_kw == cheapest.switched_off_kw
      }
    }
  }
}
