// Numbers the floats in order, so that "just above this limit" is the limit's level plus one, and
// nothing after this module has to round. Zero and minus zero are equal, so they share a level.

const sign_bit: u64 = 1 << 63
const infinite = 0x7ff0_0000_0000_0000

pub type Level = Int where -infinite <= it <= infinite
pub type Number = F64 where not it.is_nan()

pub fn level_of(number: Number) -> Level {
  bits = number.bits()
  if bits < sign_bit { Int(bits) } else { -Int(bits - sign_bit) }
}

pub fn number_at(level: Level) -> Number {
  claim level_of(result) == level

  F64.from_bits(if level >= 0 { u64(level) } else { u64(-level) + sign_bit })
}

// Levels compare just as their floats do.
pub proof fn keeps_order(a: Number, b: Number) {
  claim (a < b) == (level_of(a) < level_of(b))
  claim (a == b) == (level_of(a) == level_of(b))
}

test "neighboring floats have neighboring levels" {
  expect level_of(0.0) == 0 and level_of(-0.0) == 0
  expect level_of(0.30000000000000004) == level_of(0.3) + 1
  expect number_at(level_of(-1.0) - 1) == -1.0000000000000002
  expect number_at(level_of(F64.max_value()) + 1) == F64.infinity()
}
