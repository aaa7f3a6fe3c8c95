// The sensors that the user names, with their ranges and steps.
import big
import ./dials { Dial }
import ./intervals { Bound, Interval, between, bound }
import ./regions { Region }

pub data Sensor { name: Text, range: Interval, dial: Dial? = none }

pub fn ranges_of(sensors: [Sensor]) -> Region {
  Region { sides: sensors.map(sensor => sensor.range) }
}

pub fn dials_of(sensors: [Sensor]) -> List<Dial?> { sensors.map(sensor => sensor.dial) }

pub table BadRange | message: Str {
  malformed        | "expected NAME=LOW..HIGH, as in pressure=0..120"
  not_a_number     | "each limit has to be a finite number"
  empty            | "it has no readings"
}

// `inward` is 1 if the range lies above this limit, and -1 if it lies below.
fn parse_bound(text: Str, is_included: Bool, inward: Int) -> Bound {
  number = text.trim().to_float() else fail BadRange.not_a_number

  // Python compares a reading with a whole number exactly. So if that had to be rounded, the float
  // is in the range just when the rounding went inward.
  whole = big.Integer.parse_decimal(text.trim()) else return bound(number, is_included)
  rounded = big.Integer.from_float(number) else panic("a parsed float is finite")
  rounding = rounded.compare(whole)
  bound(number, if rounding == 0 { is_included } else { rounding == inward })
}

// Reads NAME=LOW..HIGH. A `<` beside the dots excludes that limit, as in `flow=0<..<90`.
pub fn parse_sensor(text: Str) -> Sensor {
  (name, some(limits)) = text.cut_last('=') else fail BadRange.malformed
  (low, some(high)) = limits.cut_text("..") else fail BadRange.malformed

  // 0...5 could end at 5 or at .5.
  if limits.contains("...") { fail BadRange.malformed }

  range = between(
    parse_bound(low.trim_suffix("<"), not low.ends_with("<"), inward: 1),
    parse_bound(high.trim_prefix("<"), not high.starts_with("<"), inward: -1),
  ) else fail BadRange.empty
  Sensor { name: name.trim(), range }
}

pub table BadStep | message: Str {
  malformed       | "expected NAME=STEP, as in pressure=0.5"
  no_range        | "NAME has to be written exactly as in one of the ranges"
  bad_size        | "STEP has to be from 0.000001 to 1000000, in digits with at most six decimals"
  repeated        | "that sensor already has a step"
}

// Reads NAME=STEP, and gives that sensor its dial. The sensors were parsed from `ranges`.
pub fn add_step(edit sensors: List<Sensor>, ranges: [Text], text: Str) {
  (name, some(step)) = text.cut_last('=') else fail BadStep.malformed
  at = sensors.find_where(sensor => sensor.name == name)
    else ranges.find_where(range => range.cut_last('=').0 == name)  // It has spaces around it.
    else fail BadStep.no_range
  dial = Dial.parse(step) else fail BadStep.bad_size
  if sensors[at].dial is not none { fail BadStep.repeated }
  sensors[at].dial = dial
}
