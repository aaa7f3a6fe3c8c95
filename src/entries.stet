// Finds which conditions of a chain a reading can enter, without keeping all that's left over.
//
// With a rule of three sensors for each well, every rule triples the regions that are left. But
// once no later condition reads a sensor, its cuts can be forgotten.
import ./conditions { Condition }
import ./regions {
  Reading, Region, covers, differ_only_in, has_readings, is_inside, merged_if_grown, rereads,
  widened,
}

// Starting from one condition, the reading may get as far as another, and may satisfy it.
pub spec fn may_stop_at(conditions: [Condition], from: Int, index: Int, reading: Reading) -> Bool {
  0 <= from <= index < conditions.size
    and (every earlier in from..index { conditions[earlier].at(reading) != :yes })
    and conditions[index].at(reading) != :no
}

spec fn any_stops_at(conditions: [Condition], from: Int, index: Int, regions: [Region]) -> Bool {
  any reading: Reading {
    covers(regions, reading) and may_stop_at(conditions, from, index, reading)
  }
}

// For each condition, whether a reading in range may be the first to satisfy it.
pub fn entered(conditions: [Condition], ranges: Region) -> List<Bool> {
  claim result.size == conditions.size
  claim every index, is_entered in result {
    is_entered == any reading: Reading {
      ranges.has(reading) and may_stop_at(conditions, 0, index, reading)
    }
  }

  var left: List<Region> = [ranges], found = List<Bool>()
  for at, condition in conditions {
    invariant is_inside(left, ranges) and found.size == at

    // What's left may not be the readings that are really left, but it enters the same conditions.
    invariant every index in at..conditions.size {
      any_stops_at(conditions, at, index, left) == any_stops_at(conditions, 0, index, [ranges])
    }

    split = condition.split(left)
    found.push(has_readings(split.yes) or has_readings(split.maybe))
    passing = merged_if_grown(split.no + split.maybe, left.size)
    prove every index in at + 1..conditions.size {
      any_stops_at(conditions, at + 1, index, passing) == any_stops_at(conditions, at, index, left)
    }

    // Forgetting thousands of cuts takes time, which the last condition alone wouldn't repay.
    has_more = at + 2 < conditions.size
    left = if has_more { with_cuts_forgotten(passing, conditions, at, ranges) } else { passing }
  }

  found
}

// Widens the regions along each sensor that the condition at `last` is the last to read.
fn with_cuts_forgotten(
  regions: [Region],
  conditions: [Condition],
  last: Size,
  ranges: Region,
) -> List<Region> {
  proved require last < conditions.size, is_inside(regions, ranges)
  claim is_inside(result, ranges)
  claim every index in last + 1..conditions.size {
    any_stops_at(conditions, last + 1, index, result)
      == any_stops_at(conditions, last + 1, index, regions)
  }

  var wide = copy regions
  for sensor in 0..ranges.sides.size {
    if conditions[last].reads(sensor) and not is_read_from(conditions, last + 1, sensor) {
      wide = widened(wide, sensor, ranges)
    }
  }

  wide
}

fn is_read_from(conditions: [Condition], from: Size, sensor: Size) -> Bool {
  claim if not result {
    every index in from..conditions.size, before: Reading, after: Reading {
      if differ_only_in(sensor, before, after) {
        conditions[index].at(before) == conditions[index].at(after)
      }
    }
  }

  for index in from..conditions.size {
    if conditions[index].reads(sensor) { return true }
  }

  false
}
