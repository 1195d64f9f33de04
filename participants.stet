// What a planner says about each generator and flexible load, and what makes that valid.

import ./names

// Two of these have to fit in a 32-bit lane.
pub const terawatt = 1_000_000_000

// One participant's power.
pub type Kw = Int where 0 <= it <= terawatt

// With no more participants than this, any two totals of their kilowatts add up to an Int.
pub const max_participants = 1 << 32
pub const max_total_kw = max_participants * terawatt

// The difference of any two prices has to fit in a 32-bit lane too.
pub const max_price = 1_000_000_000

// A price, in a unit of the caller's choice, such as cents per MWh.
pub type Price = Int where -max_price <= it <= max_price

// A stretch of a cost curve, over which the price rises evenly. Its kth kilowatt costs
// `from + (to - from) * k / kw`, rounded up.
pub data Segment { kw: Kw, from: Price, to: Price }

pub fn Segment.flat(kw: Kw, price: Price) -> Segment { Segment { kw, from: price, to: price } }

pub fn Segment.rising(kw: Kw, from: Price, to: Price) -> Segment { Segment { kw, from, to } }

pub fn Segment.is_flat(self) -> Bool { @from == @to }

// A cost, in price times kilowatts.
pub type Charge = Int where 0 <= it <= 1_000_000_000_000_000_000
pub type Hours = Int where it >= 1

// The terms on which a plan may start and stop a generator.
pub data Stoppable {
  start_cost: Charge = 0,
  hourly_cost: Charge = 0,

  // The least that it runs once started, and rests once stopped.
  least_run_hours: Hours = 1,
  least_rest_hours: Hours = 1,
}

pub data Generator {
  name: Text,

  // The price of each kilowatt from 0 to at least max_kw. It may jump up, but never falls.
  curve: List<Segment>,

  // While it runs, it gives at least this much at any price.
  min_kw: Kw = 0,
  max_kw: Kw,

  // The most that its output may rise or fall from one hour to the next. The defaults never bind.
  ramp_up_kw: Kw = terawatt,
  ramp_down_kw: Kw = terawatt,

  // The most that it can add in an emergency. By default, all of its unused room counts as reserve.
  max_reserve_kw: Kw = terawatt,

  // Without this, a plan runs it whenever it can. A single hour treats it as running either way.
  stoppable: Stoppable? = none,
}

// Whether an hour with this maximum has an outage that stops it.
internal fn Generator.is_out(self, max_kw: Kw) -> Bool { max_kw < @min_kw }

// The least hours that it runs once started, or else rests once stopped.
internal fn Generator.least_hours(self, is_running: Bool) -> Hours {
  terms = @stoppable else return 1
  if is_running { terms.least_run_hours } else { terms.least_rest_hours }
}

// What a start and the hour that it's in cost, besides the kilowatts.
internal fn Generator.starting_charges(self) -> Int {
  terms = @stoppable else return 0
  terms.start_cost + terms.hourly_cost
}

// The most that it may give in the hour before a chosen stop.
internal fn Generator.stopping_kw(self) -> Kw { max(@min_kw, @ramp_down_kw) }

// Whether an output keeps all of the generator's limits, given its output last hour.
pub spec fn Generator.allows(self, output: Int, previous: Kw?) -> Bool {
  @min_kw <= output <= @max_kw
    and if previous is some(kw) { kw - @ramp_down_kw <= output <= kw + @ramp_up_kw } else { true }
}

// The lowest and highest outputs that the generator may give this hour. If it can't reach any
// output within its limits, the first is above the second.
pub fn Generator.window(self, previous: Kw?) -> (Kw, Kw) {
  claim every output: Int {
    (result.0 <= output <= result.1) == @allows(output, previous)
  }

  kw = previous else return (@min_kw, @max_kw)
  (max(@min_kw, kw - @ramp_down_kw), min(@max_kw, kw + @ramp_up_kw))
}

// The output last hour of the generator at `at`, if that's known.
pub spec fn previous_of(previous_kw: List<Kw>?, at: Int) -> Kw? {
  if previous_kw is some(outputs) and 0 <= at < outputs.size { outputs[at] } else { none }
}

// Whether any output keeps all of its limits.
pub spec fn Generator.can_run(self, previous: Kw?) -> Bool {
  @window(previous).0 <= @window(previous).1
}

pub fn Generator.has_ramps(self) -> Bool { min(@ramp_up_kw, @ramp_down_kw) < terawatt }

// A part of the demand that would rather switch off than pay more than its price.
pub data Load { name: Text, kw: Kw, price: Price }

// To the market, a load that switches off is one more source of power.
pub fn Load.offer(self) -> Segment { Segment.flat(@kw, @price) }

pub table Flaw  | words: Str {
  repeated_name | "is the name of two participants"
  min_above_max | "has a minimum above its maximum"
  curve_falls   | "has a cost curve that falls"
  curve_short   | "has a cost curve that ends below its maximum"
}

pub data BadParticipant { name: Text, flaw: Flaw }

BadParticipant is Shown {
  fn text(self) -> Text { "{@name} {@flaw.words}" }
}

// No price on the curve is below one before it, even in a segment of 0 kW.
pub spec fn never_falls(curve: [Segment]) -> Bool {
  (every segment in curve { segment.from <= segment.to })
    and every at in 1..curve.size { curve[at - 1].to <= curve[at].from }
}

pub spec fn length_of(curve: [Segment]) -> Int { curve.sum(segment => segment.kw) }

// Whether the generator has this flaw, all by itself.
pub spec fn Generator.has_flaw(self, flaw: Flaw) -> Bool {
  match flaw {
    :repeated_name => false
    :min_above_max => @min_kw > @max_kw
    :curve_falls => not never_falls(@curve)
    :curve_short => length_of(@curve) < @max_kw
  }
}

pub spec fn Generator.is_valid(self) -> Bool {
  @min_kw <= @max_kw <= length_of(@curve) and never_falls(@curve)
}

// The name of a participant, as name_of numbers them.
spec fn stated_name(generators: [Generator], loads: [Load], at: Int) -> [u8] {
  if 0 <= at < generators.size { return generators[at].name }
  if 0 <= at - generators.size < loads.size { loads[at - generators.size].name } else { [] }
}

spec fn repeats_a_name(generators: [Generator], loads: [Load], at: Int) -> Bool {
  any earlier in 0..at {
    stated_name(generators, loads, earlier) == stated_name(generators, loads, at)
  }
}

pub spec fn are_valid(generators: [Generator], loads: [Load]) -> Bool {
  (every generator in generators { generator.is_valid() })
    and every at in 0..generators.size + loads.size { not repeats_a_name(generators, loads, at) }
}

// Whether a participant with this name really has this flaw.
pub spec fn BadParticipant.is_among(self, generators: [Generator], loads: [Load]) -> Bool {
  if @flaw is :repeated_name {
    any at in 0..generators.size + loads.size {
      stated_name(generators, loads, at) == @name and repeats_a_name(generators, loads, at)
    }
  } else {
    any generator in generators { generator.name == @name and generator.has_flaw(@flaw) }
  }
}

// Fails with the first flaw that it finds.
pub fn validate(generators: [Generator], loads: [Load]) fails BadParticipant {
  proved require generators.size + loads.size <= max_participants
  claim succeeds == are_valid(generators, loads)
  claim if fails BadParticipant(bad) { bad.is_among(generators, loads) }
  claim never panics
  claim terminates

  for generator in generators {
    if flaw_of(generator) is some(flaw) { fail BadParticipant { name: generator.name, flaw } }
  }

  // Names settle the last kilowatt of a tie, which would otherwise depend on the lists' order.
  count = generators.size + loads.size
  if names.first_repeat(count, at => name_of(generators, loads, at)) is some(at) {
    fail BadParticipant { name: name_of(generators, loads, at), flaw: :repeated_name }
  }
}

// The generators are the first participants, and the loads follow them.
pub fn name_of(generators: [Generator], loads: [Load], participant: Size) -> Str {
  claim result == stated_name(generators, loads, participant)

  if participant < generators.size {
    generators[participant].name
  } else {
    loads[participant - generators.size].name
  }
}

fn flaw_of(generator: Generator) -> Flaw? {
  claim if result is some(flaw) { generator.has_flaw(flaw) } else { generator.is_valid() }

  if generator.min_kw > generator.max_kw { return :min_above_max }

  var length = 0, price: Price = -max_price, falls = false
  for at, segment in generator.curve {
    invariant length == min(length_of(generator.curve[..at]), terawatt)
    invariant price == if at == 0 { -max_price } else { generator.curve[at - 1].to }
    invariant falls == not never_falls(generator.curve[..at])

    falls |= (segment.from < price) | (segment.to < segment.from)
    (length, price) = (min(length + segment.kw, terawatt), segment.to)
  }

  if falls { :curve_falls } else if length < generator.max_kw { :curve_short } else { none }
}
