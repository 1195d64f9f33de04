fn plant(name: Str, max_kw: Kw, price: Price) -> Generator {
  Generator { name, curve: [Segment.flat(max_kw, price)], max_kw }
}

// Coal must give 20 of its 100 kW. The mill switches off after coal is used up, and before gas
// runs.
fn town() -> Fleet {
  Fleet(
    [plant("gas", 50, 90), Generator { ..plant("coal", 100, 40), min_kw: 20 }],
    [Load { name: "mill", kw: 10, price: 70 }],
  )
}

// The outputs, what's switched off, the price, the shortage and the surplus.
fn town_at(demand_kw: Int) -> (List<Kw>, List<Kw>, Price?, Int, Int) {
  schedule = town().dispatch(Hour { demand_kw })
  (
    schedule.outputs_kw,
    schedule.switched_off_kw,
    schedule.price,
    schedule.shortage_kw,
    schedule.surplus_kw,
  )
}

test town_at {
  15  => ([0, 20], [0], none, 0, 5)
  20  => ([0, 20], [0], none, 0, 0)
  21  => ([0, 21], [0], 40, 0, 0)
  100 => ([0, 100], [0], 40, 0, 0)
  104 => ([0, 100], [4], 70, 0, 0)
  111 => ([1, 100], [10], 90, 0, 0)
  160 => ([50, 100], [10], 90, 0, 0)
  161 => ([50, 100], [10], 90, 1, 0)
}

test "an empty fleet is short of the whole demand, however large" {
  schedule = Fleet([], []).dispatch(Hour { demand_kw: Int.max_value() })
  expect schedule.shortage_kw == Int.max_value() and schedule.price is none
}

test "a demand that leaves out the flexible loads is refused" {
  expect town().dispatch(Hour { demand_kw: 9 }) fails :demand_below_loads(10)
  expect town().dispatch(Hour { demand_kw: 10 }) succeeds
  expect Fleet([], []).dispatch(Hour { demand_kw: -1 }) fails :demand_below_loads(0)
}

test "a flawed participant is refused" {
  expect Fleet([plant("gas", 5, 1), plant("gas", 6, 2)], []) fails BadParticipant {
    name: "gas",
    flaw: :repeated_name,
  }
}

test "generators and loads at one price share alike, and the first name gets the odd kilowatt" {
  fleet = Fleet([plant("c", 10, 5), plant("b", 10, 5)], [Load { name: "a", kw: 10, price: 5 }])
  schedule = fleet.dispatch(Hour { demand_kw: 14 })
  expect schedule.outputs_kw == [4, 5] and schedule.switched_off_kw == [5]
}

test "a curve may run far past the maximum" {
  curve = List.filled(5, Segment.flat(858_993_460, 7))  // These add up to 2^32 + 4.
  fleet = Fleet([Generator { name: "dam", curve, max_kw: 100 }, plant("gas", 100, 7)], [])
  expect fleet.dispatch(Hour { demand_kw: 50 }).outputs_kw == [25, 25]
}

test "a maximum may change, from the minimum to the end of the curve" {
  var fleet = town()
  fleet.set_max_kw(1, 20)
  expect fleet.generators[1].max_kw == 20
  expect fleet.dispatch(Hour { demand_kw: 40 }).outputs_kw == [10, 20]

  fleet.set_max_kw(1, 100)
  expect fleet.dispatch(Hour { demand_kw: 40 }).outputs_kw == [0, 40]
}

test "a farm that began with nothing to give can be raised" {
  var fleet = Fleet([Generator { ..plant("sun", 30, 0), max_kw: 0 }, plant("gas", 50, 90)], [])
  fleet.set_max_kw(0, 25)
  expect fleet.dispatch(Hour { demand_kw: 40 }).outputs_kw == [25, 15]
}

test "a flawed maximum is refused, and changes nothing" {
  var fleet = town()
  expect fleet.set_max_kw(1, 19) fails BadParticipant { name: "coal", flaw: :min_above_max }
  expect fleet.set_max_kw(1, 101) fails BadParticipant { name: "coal", flaw: :curve_short }
  expect fleet.generators == town().generators
  expect fleet.dispatch(Hour { demand_kw: 161 }) == town().dispatch(Hour { demand_kw: 161 })
}

// Coal is cheap and slow, and gas is dear and quick.
fn slow_coal() -> Fleet {
  coal = Generator { ..plant("coal", 100, 40), min_kw: 20, ramp_up_kw: 10, ramp_down_kw: 30 }
  Fleet([coal, plant("gas", 50, 90)], [])
}

test "a slow plant takes hours to follow a jump in demand" {
  var outputs: List<Kw> = [20, 0], seen = List<List<Kw>>()
  for _ in 0..4 {
    outputs = slow_coal().dispatch(Hour { demand_kw: 55, previous_kw: outputs }).outputs_kw
    seen.push(outputs)
  }

  expect seen == [[30, 25], [40, 15], [50, 5], [55, 0]]
}

test "ramps alone can cause a shortage or a surplus" {
  rising = slow_coal().dispatch(Hour { demand_kw: 100, previous_kw: [20, 0] })
  expect rising.outputs_kw == [30, 50] and rising.shortage_kw == 20

  falling = slow_coal().dispatch(Hour { demand_kw: 50, previous_kw: [100, 50] })
  expect falling.outputs_kw == [70, 0] and falling.surplus_kw == 20
}

test "a slow plant isn't started early, even if that would avoid a shortage" {
  fleet = Fleet([plant("wind", 50, 0), Generator { ..plant("coal", 100, 40), ramp_up_kw: 25 }], [])
  before = fleet.dispatch(Hour { demand_kw: 50 }).outputs_kw
  expect fleet.dispatch(Hour { demand_kw: 100, previous_kw: before }).shortage_kw == 25
  expect fleet.dispatch(Hour { demand_kw: 100, previous_kw: [25, 25] }).shortage_kw == 0
}

test "kilowatts that a ramp forces on a plant don't set the price" {
  fleet =
    Fleet([plant("wind", 50, 0), Generator { ..plant("oil", 100, 900), ramp_down_kw: 10 }], [])
  schedule = fleet.dispatch(Hour { demand_kw: 100, previous_kw: [0, 100] })
  expect schedule.outputs_kw == [10, 90] and schedule.price == 0
}

test "a plant that can't ramp to within its limits is named" {
  fleet = slow_coal()
  expect fleet.dispatch(Hour { demand_kw: 50, previous_kw: [9, 0] }) fails :out_of_reach("coal")
  expect fleet.dispatch(Hour { demand_kw: 50, previous_kw: [10, 0] }).outputs_kw == [20, 30]
  expect fleet.dispatch(Hour { demand_kw: 50, previous_kw: [130, 0] }).outputs_kw == [100, 0]
  expect fleet.dispatch(Hour { demand_kw: 50, previous_kw: [131, 0] }) fails :out_of_reach("coal")
}

test "there's one previous output for each generator" {
  hour = Hour { demand_kw: 50, previous_kw: List.filled(each(0, 1, 3), 20) }
  expect slow_coal().dispatch(hour) fails :wrong_previous_count(2)
}

// Only the dam can answer an emergency, with up to 30 of its 100 kW.
fn valley() -> Fleet {
  dam = Generator { ..plant("dam", 100, 10), max_reserve_kw: 30 }
  gas = Generator { ..plant("gas", 50, 90), max_reserve_kw: 0 }
  Fleet([dam, gas], [Load { name: "mill", kw: 10, price: 200 }])
}

// The levels of the dam, gas and the mill, the price, the reserve, what it's missing and the
// shortage.
fn valley_at(demand_kw: Int, reserve_kw: Int) -> (List<Kw>, Price?, Int, Int, Int) {
  schedule = valley().dispatch(Hour { demand_kw, reserve_kw })
  levels = schedule.outputs_kw + schedule.switched_off_kw
  (levels, schedule.price, schedule.reserve_kw, schedule.missing_reserve_kw, schedule.shortage_kw)
}

// As demand grows, gas runs, the mill stops and the reserve goes, all before anyone is cut off.
test valley_at {
  50, 20  => ([50, 0, 0], 10, 30, 0, 0)
  50, 31  => ([50, 0, 0], 10, 30, 1, 0)
  80, 20  => ([80, 0, 0], 10, 20, 0, 0)
  81, 20  => ([80, 1, 0], 90, 20, 0, 0)
  81, 99  => ([70, 11, 0], 90, 30, 69, 0)
  135, 20 => ([80, 50, 5], 200, 20, 0, 0)
  145, 20 => ([85, 50, 10], 200, 15, 5, 0)
  165, 20 => ([100, 50, 10], 200, 0, 20, 5)
}

test "room that a plant can't ramp up to isn't reserve" {
  schedule = slow_coal().dispatch(Hour { demand_kw: 25, reserve_kw: 60, previous_kw: [20, 0] })
  expect schedule.outputs_kw == [25, 0]
  expect schedule.reserve_kw == 55 and schedule.missing_reserve_kw == 5
}

test "a reserve may be huge, but not negative" {
  expect valley_at(50, Int.max_value()) == ([50, 0, 0], 10, 30, Int.max_value() - 30, 0)
  expect valley_at(50, -1) fails :negative_reserve
}

test "a refusal says what to change" {
  expect "{BadHour.demand_below_loads(10)}"
    == "the demand has to include the 10 kW of flexible loads"
  expect "{BadHour.negative_reserve}" == "the reserve can't be negative"
  expect "{BadHour.wrong_previous_count(2)}" == "there have to be 2 previous outputs"
  expect "{BadHour.out_of_reach("coal")}"
    == "coal can't ramp from its previous output to within its limits"
}

test "new limits may be wholly above or below the old ones" {
  var fleet = town()
  fleet.set_limits(1, 0, 0)
  fleet.set_limits(0, 30, 40)
  expect fleet.dispatch(Hour { demand_kw: 10 }).outputs_kw == [30, 0]
  expect fleet.dispatch(Hour { demand_kw: 60 }).outputs_kw == [40, 0]

  fleet.set_limits(1, 90, 100)
  rebuilt = Fleet(fleet.generators, fleet.loads)
  for demand_kw in 110..160 {
    hour = Hour { demand_kw, reserve_kw: 15 }
    expect fleet.dispatch(hour) == rebuilt.dispatch(hour)
  }
}
