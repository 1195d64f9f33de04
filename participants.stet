// What a planner says about each generator and flexible load, and what makes that valid.

import ./names

// Two of these have to fit in a 32-bit lane.
pub const terawatt = 1_000_000_000

// One participant's power.
pub type Kw = Int where 0 <= it <= terawatt

// The difference of any two prices has to fit in a 32-bit lane too.
pub const max_price = 1_000_000_000

// A price, in a unit of the caller's choice, such as cents per MWh.
pub type Price = Int where -max_price <= it <= max_price

// A stretch of a cost curve, over which the price rises evenly. Its kth kilowatt costs
// `from + (to - from) * k / kw`, rounded up.
pub data Segment { kw: Kw, from: Price, to: Price }

pub fn Segment.flat(kw: Kw, price: Price) -> Segment { Segment { kw, from: price, to: price } }

pub fn Segment.rising(kw: Kw, from: Price, to: Price) -> Segment { Segment { kw, from, to } }

pub fn Segment.is_flat(self) -> Bool { @from == @to }

pub data Generator {
  name: Text,

  // The price of each kilowatt from 0 to at least max_kw. It may jump up, but never falls.
  curve: List<Segment>,

  // It gives at least this much at any price. Leave it at 0 for a plant that may stop.
  min_kw: Kw = 0,
  max_kw: Kw,

  // The most that its output may rise or fall from one hour to the next. The defaults never bind.
  ramp_up_kw: Kw = terawatt,
  ramp_down_kw: Kw = terawatt,

  // The most that it can add in an emergency. By default, all of its unused room counts as reserve.
  max_reserve_kw: Kw = terawatt,
}

// Whether an output keeps all of the generator's limits, given its output last hour.
pub spec fn Generator.allows(self, output: Int, previous: Kw?) -> Bool {
  @min_kw <= output <= @max_kw
    and if previous is some(kw) { kw - @ramp_down_kw <= output <= kw + @ramp_up_kw } else { true }
}

// The lowest and highest outputs that the generator may give this hour. If it can't reach any
// output within its limits, the first is above the second.
pub fn Generator.window(self, previous: Kw?) -> (Kw, Kw) {
  claim every output: Int {
    (result.0 <= output <= result.1) == @allows(output, previous)
  }

  kw = previous else return (@min_kw, @max_kw)
  (max(@min_kw, kw - @ramp_down_kw), min(@max_kw, kw + @ramp_up_kw))
}

// Whether any output keeps all of its limits.
pub spec fn Generator.can_run(self, previous: Kw?) -> Bool {
  @window(previous).0 <= @window(previous).1
}

pub fn Generator.has_ramps(self) -> Bool { min(@ramp_up_kw, @ramp_down_kw) < terawatt }

// A part of the demand that would rather switch off than pay more than its price.
pub data Load { name: Text, kw: Kw, price: Price }

// To the market, a load that switches off is one more source of power.
pub fn Load.offer(self) -> Segment { Segment.flat(@kw, @price) }

pub table Flaw  | words: Str {
  repeated_name | "is the name of two participants"
  min_above_max | "has a minimum above its maximum"
  curve_falls   | "has a cost curve that falls"
  curve_short   | "has a cost curve that ends below its maximum"
}

pub data BadParticipant { name: Text, flaw: Flaw }

BadParticipant is Shown {
  fn text(self) -> Text { "{@name} {@flaw.words}" }
}

// Fails with the first flaw that it finds.
pub fn validate(generators: [Generator], loads: [Load]) fails BadParticipant {
  for generator in generators {
    if flaw_of(generator) is some(flaw) { fail BadParticipant { name: generator.name, flaw } }
  }

  // Names settle the last kilowatt of a tie, which would otherwise depend on the lists' order.
  count = generators.size + loads.size
  if names.first_repeat(count, at => name_of(generators, loads, at)) is some(at) {
    fail BadParticipant { name: name_of(generators, loads, at), flaw: :repeated_name }
  }
}

// The generators are the first participants, and the loads follow them.
pub fn name_of(generators: [Generator], loads: [Load], participant: Size) -> Str {
  if participant < generators.size {
    generators[participant].name
  } else {
    loads[participant - generators.size].name
  }
}

fn flaw_of(generator: Generator) -> Flaw? {
  if generator.min_kw > generator.max_kw { return :min_above_max }

  var length = 0, price: Price = -max_price, falls = false
  for segment in generator.curve {
    falls |= (segment.from < price) | (segment.to < segment.from)
    (length, price) = (length + segment.kw, segment.to)
  }

  if falls { :curve_falls } else if length < generator.max_kw { :curve_short } else { none }
}
