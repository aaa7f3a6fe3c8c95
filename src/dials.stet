// The dials of the test rig, which move in fixed steps. All of this is worked out in decimal.
import big { Integer }
import ./intervals { Interval }
import ./levels { Level, level_of, number_at }

type Millionths = Decimal(6)
type StepSize = Millionths where 0.000001 <= it <= 1_000_000

pub data Dial { step: StepSize }

fn is_digits(text: Str) -> Bool {
  not text.is_empty() and text.bytes.all(byte => byte.is_digit())
}

pub fn Dial.parse(step: Str) -> Dial? {
  (whole, decimals) = step.cut('.')
  if not is_digits(whole) { return none }
  if decimals is some(digits) and not (is_digits(digits) and digits.size <= 6) { return none }
  Dial { step: try StepSize.of(try Millionths.read(step)) }
}

// Stands for `digits` times 10 to the power of `exponent`.
data Digits { digits: Int, exponent: Int }

// A limit is taken as the report prints it, so 0.1 is one tenth.
fn digits_of(limit: Level) -> Digits {
  (digits, exponent) = number_at(limit).decimal_digits() else panic("ranges have finite limits")
  Digits { digits, exponent }
}

// How many times 10 to the power of `exponent` goes into this number.
fn Digits.in_units(self, exponent: Int) -> Integer {
  require exponent <= @exponent

  Integer.from_int(10).pow(@exponent - exponent).mul_int(@digits)
}

// The numbers of steps to the multiples on each side of an interval's middle. The nearer is first,
// or on a tie the lower.
fn Dial.counts_around(self, side: Interval) -> [Integer; 2] {
  (low, high) = (digits_of(side.low.limit), digits_of(side.high.limit))
  exponent = min(-6, min(low.exponent, high.exponent))
  step = Digits { digits: @step.units, exponent: -6 }.in_units(exponent)
  twice_middle = low.in_units(exponent).add(high.in_units(exponent))
  division = twice_middle.div_rem_floor(step.mul_int(2)) else panic("a step isn't zero")
  (below, above) = (division.quotient, division.quotient.add_int(1))
  if division.remainder.compare(step) <= 0 { [below, above] } else { [above, below] }
}

// Of the step's multiples that are in an interval, the one that's nearest to its middle.
pub fn Dial.setting_in(self, side: Interval) -> Level? {
  claim if result is some(level) { side.has(level) }

  for count in @counts_around(side) {
    multiple = count.mul_int(@step.units).divide_to_float(Integer.from_int(1_000_000))
    if multiple is some(number) and side.has(level_of(number)) { return level_of(number) }
  }

  none
}
