// Finds a repeated name among many, without putting them all in a set.

// Returns the first position whose name is also at an earlier one.
pub fn first_repeat(count: Size, name_at: fn(Size) -> Str) -> Size? {
  // Names that are equal get the same slot. Few others do, so only those need a closer look. If
  // the names are chosen to collide, they all go in the set, and this is no worse than that.
  slot_bits = min(count.bit_width() + 4, 32)
  slots = List.filled_by(count, at => u32(hash(name_at(at)) >> (64 - slot_bits)))
  var taken = Bits(1 << slot_bits), contested = Bits(1 << slot_bits)
  for slot in slots {
    if taken.has(slot) { contested.add(slot) }
    taken.add(slot)
  }

  var seen = Set<Str>()
  for at, slot in slots {
    if contested.has(slot) and not seen.add(name_at(at)) { return at }
  }

  none
}

type Bits { words: List<u64> }

fn Bits.new(count: Size) -> Bits { Bits { words: List.filled(count.ceil_div(64), 0) } }

fn Bits.has(self, bit: u32) -> Bool { ((@words[bit / 64] >> (bit % 64)) & 1) == 1 }

fn Bits.add(edit self, bit: u32) { @words[bit / 64] |= u64(1) << (bit % 64) }

// Its high bits are the well mixed ones.
inline fn hash(name: [u8]) -> u64 {
  var state = u64(name.size)
  if name.size < 8 {
    for byte in name { state = (state <<% 8) | u64(byte) }
    return mix(state)
  }

  for at in 0..name.size - 8 by 8 { state = mix(state ^ name.load_le64(at)) }
  mix(state ^ name.load_le64(name.size - 8))
}

fn mix(word: u64) -> u64 {
  product = word *% 0x9e37_79b9_7f4a_7c15
  (product ^ (product >> 32)) *% 0xd6e8_feb8_6659_fd93
}
