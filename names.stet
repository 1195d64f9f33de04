// Finds a repeated name among many, without putting them all in a set.

// Returns the first position whose name is also at an earlier one.
pub fn first_repeat(count: Size, name_at: fn(Size) -> Str) -> Size? {
  claim if result is some(at) {
    at < count and any earlier in 0..at { name_at(earlier) == name_at(at) }
  }

  claim every at in 0..(result else count) {
    every earlier in 0..at { name_at(earlier) != name_at(at) }
  }

  // Names that are equal get the same slot. Few others do, so only those need a closer look. If
  // the names are chosen to collide, they all go in the set, and this is no worse than that.
  slot_bits = min(count.bit_width() + 4, 32)
  slots = List.filled_by(count, at => u32(hash(name_at(at)) >> (64 - slot_bits)))
  var taken = Bits(1 << slot_bits), contested = Bits(1 << slot_bits)
  for at, slot in slots {
    invariant every i in 0..at { taken.holds(slots[i]) }
    invariant every j in 0..at {
      every i in 0..j { slots[i] != slots[j] or contested.holds(slots[j]) }
    }

    if taken.has(slot) { contested.add(slot) }
    taken.add(slot)
  }

  var seen = Set<Str>()
  for at, slot in slots {
    invariant every i in 0..at { not contested.holds(slots[i]) or seen.has(name_at(i)) }
    invariant every name in seen {
      any i in 0..at { name_at(i) == name }
    }

    invariant every j in 0..at {
      every i in 0..j { name_at(i) != name_at(j) }
    }

    if contested.has(slot) and not seen.add(name_at(at)) { return at }
  }

  none
}

type Bits { words: List<u64> }

fn Bits.new(count: Size) -> Bits { Bits { words: List.filled(count.ceil_div(64), 0) } }

spec fn Bits.holds(self, bit: u32) -> Bool {
  opaque
  bit / 64 < @words.size and has_bit(@words[bit / 64], bit % 64)
}

fn Bits.has(self, bit: u32) -> Bool {
  claim result == @holds(bit)

  ((@words[bit / 64] >> (bit % 64)) & 1) == 1
}

fn Bits.add(edit self, bit: u32) {
  claim every other: u32 { @holds(other) == (other == bit or (old self).holds(other)) }

  @words[bit / 64] |= u64(1) << (bit % 64)
}

// Its high bits are the well mixed ones.
inline fn hash(name: [u8]) -> u64 {
  var state = u64(name.size)
  if name.size < 8 {
    for byte in name { state = (state <<% 8) | u64(byte) }
    return mix(state)
  }

  for at in 0..name.size - 8 by 8 { state = mix(state ^ name.load_le64(at)) }
  mix(state ^ name.load_le64(name.size - 8))
}

fn mix(word: u64) -> u64 {
  product = word *% 0x9e37_79b9_7f4a_7c15
  (product ^ (product >> 32)) *% 0xd6e8_feb8_6659_fd93
}
