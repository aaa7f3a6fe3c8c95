// The sensors that the user names, with their ranges.
import big
import ./intervals { Bound, Interval, between, bound }
import ./regions { Region }

pub data Sensor { name: Text, range: Interval }

pub fn ranges_of(sensors: [Sensor]) -> Region {
  Region { sides: sensors.map(sensor => sensor.range) }
}

pub table BadRange | message: Str {
  malformed        | "expected NAME=LOW..HIGH, as in pressure=0..120"
  not_a_number     | "each limit has to be a finite number"
  empty            | "it has no readings"
}

// `inward` is 1 if the range lies above this limit, and -1 if it lies below.
fn parse_bound(text: Str, is_included: Bool, inward: Int) -> Bound {
  number = text.trim().to_float() else fail BadRange.not_a_number

  // Python compares a reading with a whole number exactly. So if that had to be rounded, the float
  // is in the range just when the rounding went inward.
  whole = big.Integer.parse_decimal(text.trim()) else return bound(number, is_included)
  rounded = big.Integer.from_float(number) else panic("a parsed float is finite")
  rounding = rounded.compare(whole)
  bound(number, if rounding == 0 { is_included } else { rounding == inward })
}

// Reads NAME=LOW..HIGH. A `<` beside the dots excludes that limit, as in `flow=0<..<90`.
pub fn parse_sensor(text: Str) -> Sensor {
  (name, some(limits)) = text.cut_last('=') else fail BadRange.malformed
  (low, some(high)) = limits.cut_text("..") else fail BadRange.malformed

  // 0...5 could end at 5 or at .5.
  if limits.contains("...") { fail BadRange.malformed }

  range = between(
    parse_bound(low.trim_suffix("<"), not low.ends_with("<"), inward: 1),
    parse_bound(high.trim_prefix("<"), not high.starts_with("<"), inward: -1),
  ) else fail BadRange.empty
  Sensor { name: name.trim(), range }
}
