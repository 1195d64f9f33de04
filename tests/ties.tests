// The rule for ties isn't proved of a whole schedule. These tests state parts of it directly, and
// share nothing with the plain version.

import dispatch { Fleet, Generator, Hour, Kw, Load, Segment }
import random { Rng }

fn plant(name: Str, max_kw: Kw, max_reserve_kw: Kw) -> Generator {
  Generator { name, curve: [Segment.flat(max_kw, 5)], max_kw, max_reserve_kw }
}

// Case, spaces, numbers, accents and UTF-16 would each put these in another order.
const names_in_byte_order: List<Text> = [
  "",
  " weir",
  "Dam",
  "Zinc works",
  "dam",
  "dam ",
  "north sea wind farm 10",
  "north sea wind farm 9",
  "zinc works",
  "éolienne",
  "ｗind",
  "🌊",
]

// The names of those who give 2 kW and not 1, in byte order.
fn rounded_up(fleet: Fleet, hour: Hour) -> List<Text> {
  schedule = fleet.dispatch(hour)
  names = fleet.generators.map(generator => generator.name) + fleet.loads.map(load => load.name)
  levels = schedule.outputs_kw + schedule.switched_off_kw
  expect levels.all(kw => 1 <= kw <= 2)
  names_in_byte_order.filter(name => levels[names.find(name) else panic("it's listed")] == 2)
}

fn shuffled_names(edit rng: Rng) -> List<Text> {
  var names = copy names_in_byte_order
  rng.shuffle(edit names)
  names
}

test "odd kilowatts go by the bytes of the names, among generators and loads" (seed: u64) {
  var rng = random.new(seed)
  names = shuffled_names(edit rng)
  load_count = rng.below(names.size / 2 + 1)
  fleet = Fleet(
    names[load_count..].map(name => plant(name, 2, 0)),
    names[..load_count].map(name => Load { name, kw: 2, price: 5 }),
  )

  for odd in 0..=names.size {
    expect rounded_up(fleet, Hour { demand_kw: names.size + odd }) == names_in_byte_order[..odd]
  }
}

test "so do the odd kilowatts of a ration" (seed: u64) {
  var rng = random.new(seed)
  names = shuffled_names(edit rng)

  // Each plant's first kilowatt is free, and its second uses up reserve. The dear one makes up the
  // demand that the ration leaves.
  dear = Generator { name: "dear", curve: [Segment.flat(2, 9)], max_kw: 2, max_reserve_kw: 0 }
  fleet = Fleet(names.map(name => plant(name, 2, 1)) + [dear], [])
  for ration in 0..names.size {
    hour = Hour { demand_kw: names.size + ration + 1, reserve_kw: names.size - ration }
    expect rounded_up(fleet, hour) == names_in_byte_order[..ration]
  }
}
