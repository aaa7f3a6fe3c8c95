import big
import ./intervals { excluding, including }
import ./levels { Level, level_of, number_at }

test "a range includes its limits unless it says otherwise" {
  expect parse_sensor("well.t=-1.5..3e2")
    == Sensor { name: "well.t", range: Interval { low: including(-1.5), high: including(300.0) } }
  expect parse_sensor("p=0<..9").range == Interval { low: excluding(0.0), high: including(9.0) }
  expect parse_sensor("p=0..<9").range == Interval { low: including(0.0), high: excluding(9.0) }
  expect parse_sensor("p=4..4").range == Interval { low: including(4.0), high: including(4.0) }
}

type Finite = F64 where it.is_finite()

// With no point or exponent, a float's fewest digits may be those of a different whole number.
fn written(number: Finite) -> Text {
  text = "{number}"
  if text.contains(".") or text.contains("e") { text } else { number.to_fixed(0) }
}

test "a range has the readings that its limits allow" (low: Finite, high: Finite) {
  (after_low, before_high) = (each("", "<"), each("", "<"))
  text = "p={written(low)}{after_low}..{before_high}{written(high)}"
  range = parse_sensor(text).range catch :empty { none }
  for level in [level_of(low), level_of(high)].flat_map(limit => [limit - 1, limit, limit + 1]) {
    p = number_at(level)
    is_allowed = (if after_low == "<" { low < p } else { low <= p })
      and (if before_high == "<" { p < high } else { p <= high })
    expect (range is some(interval) and interval.has(level)) == is_allowed
  }
}

test "a name may have spaces around it, and any characters in a key" {
  expect parse_sensor(" row['a=..'] = 0 .. 9 ")
    == Sensor { name: "row['a=..']", range: parse_sensor("p=0..9").range }
}

test "a bad range is refused" {
  expect parse_sensor(each("", "p", "p=5", "0..5", "p=0...5")) fails :malformed
  expect parse_sensor(
    each("p=..5", "p=0..inf", "p=nan..1", "p=0..1e999", "p=0..1,5")
  ) fails :not_a_number
  expect parse_sensor(each("p=5..4", "p=4..<4")) fails :empty
}

test "a whole limit that no float equals isn't rounded" {
  expect parse_sensor("p=0..<9007199254740993").range.has(level_of(9007199254740992.0))
  expect not parse_sensor("p=0..9007199254740995").range.has(level_of(9007199254740996.0))
  expect not parse_sensor("p=-135517595971996430..0").range.has(level_of(-135517595971996430.0))
  expect parse_sensor("p=-135517595971996430.0..0").range.has(level_of(-135517595971996430.0))
}

// A float's 53 bits hold every whole number up to 2^53, and ever fewer of the larger ones.
type Mantissa = Int where 1 << 52 <= it < 1 << 53
type Shift = Int where 0 <= it <= 970

test "whole limits are compared with readings exactly, as in Python" (
  mantissa: Mantissa,
  shift: Shift,
  offset: i8,
) {
  signed = each(mantissa, -mantissa)
  limit = big.Integer.from_int(signed).shl(shift).add_int(offset)
  less = each("", "<")
  below = parse_sensor("p={F64.min_value()}..{less}{limit}").range
  above = parse_sensor("p={limit}{less}..{F64.max_value()}").range
  for step in -1..=1 {
    reading = level_of(F64(signed + step).ldexp(shift))
    order = big.Integer.from_int(signed + step).shl(shift).compare(limit)
    expect below.has(reading) == (order < 0 or (order == 0 and less == ""))
    expect above.has(reading) == (order > 0 or (order == 0 and less == ""))
  }
}

// Which of these ranges' sensors have a dial, after one step.
fn stepped_by(step: Str, ranges: List<Text>) -> List<Bool> {
  var sensors = ranges.map(range => parse_sensor(range))
  add_step(edit sensors, ranges, step)
  dials_of(sensors).map(dial => dial is not none)
}

test "a step's name is written exactly as in a range" {
  ranges: List<Text> = ["p=0..9", "row['a=b']=0..9", " t = 0..9"]
  expect stepped_by("p=1", ranges) == [true, false, false]
  expect stepped_by("row['a=b']=1", ranges) == [false, true, false]
  expect stepped_by(each("t=1", " t =1"), ranges) == [false, false, true]
  expect stepped_by(each("P=1", "p =1", "=1", `row["a=b"]=1`), ranges) fails BadStep.no_range
}
