// Picks a reading to show for a region.
import ./dials { Dial }
import ./intervals { Interval }
import ./levels { Level, level_of, number_at }
import ./regions { Reading, Region }

// A gap or a dropped region, with the reading that a report shows for it.
pub data SampledRegion { region: Region, sample: Reading }

const most_digits = 17  // No float needs more.

// The interval's middle, cut to as few digits as will keep it clear of both limits.
fn sample_level(side: Interval) -> Level {
  claim side.has(result)

  middle = number_at(side.first()) / 2.0 + number_at(side.last()) / 2.0
  if middle.decimal_digits() is some((digits, exponent)) {
    for dropped in reverse 0..=most_digits {
      level = level_of(F64.from_decimal(digits / 10.pow(dropped), exponent + dropped))
      if side.low.limit < level < side.high.limit { return level }
    }
  }

  side.first()
}

// `dials` has an item for each sensor. A sample has to be in its region, even if its dial can't be
// set there.
pub fn sample_of(region: Region, dials: [Dial?]) -> Reading {
  claim region.has(result)

  List.filled_by(region.sides.size, sensor => {
    side = region.sides[sensor]
    dials[sensor]?.setting_in(side) else sample_level(side)
  })
}
