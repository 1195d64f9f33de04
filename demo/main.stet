// Divides each hour of a day in turn, for a small island whose plants all run. Prices are in cents
// per MWh.

import dispatch { Fleet, Generator, Hour, Load, Price, Segment }

const reserve_kw = 20_000

const demand_mw = [
  118, 104, 96, 88, 98, 122, 168, 226, 248, 244, 238, 240,
  236, 232, 238, 256, 298, 338, 362, 326, 270, 214, 168, 134,
]

fn island() -> Fleet {
  wind = Generator {
    name: "wind",
    curve: [Segment.flat(40_000, 0)],
    max_kw: 40_000,
    max_reserve_kw: 0,
  }

  coal = Generator {
    name: "coal",
    curve: [Segment.rising(100_000, 2500, 3500), Segment.rising(50_000, 3500, 5500)],
    min_kw: 90_000,
    max_kw: 150_000,
    ramp_up_kw: 20_000,
    ramp_down_kw: 30_000,
    max_reserve_kw: 0,
  }

  loads = [Load { name: "smelter", kw: 25_000, price: 15_000 }]
  Fleet([wind, coal, turbine("gas A", 90_000), turbine("gas B", 45_000)], loads)
}

fn turbine(name: Str, max_kw: Int) -> Generator {
  Generator { name, curve: [Segment.flat(max_kw, 8000)], max_kw }
}

fn main() {
  fleet = island()
  names = fleet.generators.map(plant => plant.name) + fleet.loads.map(load => "{load.name} off")
  print_row("kW", names + ["reserve", "shortage", "surplus", "$/MWh"])

  var hour = Hour { demand_kw: 0, reserve_kw }
  for at, mw in demand_mw {
    hour.demand_kw = 1000 * mw
    schedule = fleet.dispatch(hour)
    hour.previous_kw = schedule.outputs_kw

    levels = (schedule.outputs_kw + schedule.switched_off_kw).map(kw => kw_text(kw))
    totals = [schedule.reserve_kw, schedule.shortage_kw, schedule.surplus_kw].map(kw_text)
    print_row("{at.zero_pad(2)}:00", levels + totals + [price_text(schedule.price)])
  }
}

fn kw_text(kw: Int) -> Text {
  if kw == 0 { "-" } else { kw.with_commas() }
}

fn price_text(price: Price?) -> Text {
  if price is some(cents) { (F64(cents) / 100.0).to_fixed(2) } else { "-" }
}

fn print_row(label: Str, cells: [Text]) {
  Console.print(label.pad_end(5) + cells.map(cell => cell.pad_start(12)).join(""))
}
