fn plant(curve: [Segment], min_kw: Kw = 0) -> Generator {
  Generator { name: "plant", curve, min_kw, max_kw: 10 }
}

test "a curve may be flat, rise, jump up and go past the maximum" {
  curve = [Segment.flat(4, -5), Segment.rising(4, -5, 20), Segment.flat(4, 30)]
  expect validate([plant(curve, min_kw: 10)], [Load { name: "mill", kw: 3, price: 9 }]) succeeds
  expect validate([], []) succeeds
}

test "a curve may not fall, inside a segment or between two" {
  expect flaw_of(plant([Segment.rising(10, 6, 5)])) == :curve_falls
  expect flaw_of(plant([Segment.rising(5, 1, 6), Segment.flat(5, 5)])) == :curve_falls
}

test "a segment of 0 kW may not fall either" {
  expect flaw_of(plant([Segment.flat(10, 5), Segment.flat(0, 0)])) == :curve_falls
  expect flaw_of(plant([Segment.flat(10, 5), Segment.flat(0, 5)])) is none
}

test "a curve has to reach the maximum" {
  expect flaw_of(plant([Segment.flat(10, 5)])) is none
  expect flaw_of(plant([Segment.flat(9, 5)])) == :curve_short
  expect flaw_of(plant([])) == :curve_short
}

test "a minimum above the maximum is refused, by name" {
  expect validate([plant([Segment.flat(20, 5)], min_kw: 11)], []) fails BadParticipant {
    name: "plant",
    flaw: :min_above_max,
  }
}

test "no two participants have the same name" {
  generator = plant([Segment.flat(10, 5)])
  load = Load { name: "plant", kw: 3, price: 9 }
  expect validate([generator, generator], []) fails BadParticipant { flaw: :repeated_name, .. }
  expect validate([generator], [load]) fails BadParticipant { flaw: :repeated_name, .. }
  expect validate([], [load, load]) fails BadParticipant { flaw: :repeated_name, .. }
}

expect "{BadParticipant { name: "dam", flaw: :curve_falls }}" == "dam has a cost curve that falls"
