// Regions of readings. A reading has a level for each sensor, and a region has an interval for
// each, both in the order in which the sensors' ranges were given.
import ./intervals { Bound, Interval }
import ./levels { Level }

pub type Reading = List<Level>
pub data Region { sides: List<Interval> }

pub spec fn Region.has(self, reading: Reading) -> Bool {
  reading.size == @sides.size and every sensor, side in @sides { side.has(reading[sensor]) }
}

pub spec fn covers(regions: [Region], reading: Reading) -> Bool {
  any region in regions { region.has(reading) }
}

pub fn Region.with_side(self, sensor: Size, side: Interval) -> Region {
  var sides = copy @sides
  sides[sensor] = side
  Region { sides }
}

// The part of this region where one sensor is within a lower bound.
pub fn Region.above(self, sensor: Size, low: Bound) -> Region? {
  require sensor < @sides.size
  claim every reading: Reading {
    (result is some(part) and part.has(reading))
      == (@has(reading) and low.first_above() <= reading[sensor])
  }

  @with_side(sensor, try @sides[sensor].above(low))
}

// The part of this region where one sensor is within an upper bound.
pub fn Region.below(self, sensor: Size, high: Bound) -> Region? {
  require sensor < @sides.size
  claim every reading: Reading {
    (result is some(part) and part.has(reading))
      == (@has(reading) and reading[sensor] <= high.last_below())
  }

  @with_side(sensor, try @sides[sensor].below(high))
}

// Every region has a reading, such as this one.
pub fn Region.lowest(self) -> Reading {
  claim @has(result)

  @sides.map(side => side.first())
}

// Joins this region to one that continues it along one sensor.
fn Region.followed_by(self, next: Region, sensor: Size) -> Region? {
  claim if result is some(whole) {
    every reading: Reading { whole.has(reading) == (@has(reading) or next.has(reading)) }
  }

  if @with_side(sensor, next.sides[sensor]) != next { return none }
  @with_side(sensor, try @sides[sensor].followed_by(next.sides[sensor]))
}

// A sort key that puts regions side by side if they differ only in one sensor.
fn Region.row_key(self, sensor: Size) -> List<Int> {
  var key = List<Int>()
  for other, side in @sides {
    if other != sensor { key.extend([side.first(), side.last()]) }
  }

  key.push(@sides[sensor].first())
  key
}

// Whether one region starts just where another ends, along a sensor. It's quicker than sorting
// them.
fn any_meet(regions: [Region], sensor: Size) -> Bool {
  starts = Set.of(regions.map(region => Int(region.sides[sensor].first())))
  regions.any(region => starts.has(region.sides[sensor].last() + 1))
}

fn merged_along(regions: [Region], sensor: Size) -> List<Region> {
  claim every reading: Reading { covers(result, reading) == covers(regions, reading) }

  rows = regions.sorted_by(region => region.row_key(sensor))
  var merged = List<Region>()
  for at, region in rows {
    invariant every reading: Reading { covers(merged, reading) == covers(rows[..at], reading) }

    if merged.last()?.followed_by(region, sensor) is some(whole) {
      merged[merged.size - 1] = whole
    } else {
      merged.push(region)
    }
  }

  merged
}

// The same readings in fewer regions, though not always the fewest, from the lowest up.
pub fn merged(regions: [Region]) -> List<Region> {
  claim every reading: Reading { covers(result, reading) == covers(regions, reading) }

  first = regions.first() else return []
  var fewer = copy regions, size_before = regions.size + 1
  while fewer.size < size_before {
    size_before = fewer.size
    for sensor in reverse 0..first.sides.size {
      if any_meet(fewer, sensor) { fewer = merged_along(fewer, sensor) }
    }
  }

  fewer.sorted_by(region => region.lowest())
}

// Merges what a step has made of some regions, if there are now many more. Otherwise each sensor's
// cuts would multiply those of the others. Merging after every step would slow a long chain down.
pub fn merged_if_grown(take regions: List<Region>, size_before: Size) -> List<Region> {
  claim every reading: Reading { covers(result, reading) == covers(old regions, reading) }

  if regions.size > size_before + size_before / 8 { merged(regions) } else { regions }
}

fn Region.meets(self, other: Region) -> Bool {
  claim if not result {
    every reading: Reading { not (@has(reading) and other.has(reading)) }
  }

  for sensor, side in @sides {
    across = other.sides[sensor]
    if side.last() < across.first() or across.last() < side.first() { return false }
  }

  true
}

// The parts of this region that are outside another.
fn Region.outside(self, other: Region) -> List<Region> {
  require other.sides.size == @sides.size
  claim every reading: Reading {
    covers(result, reading) == (@has(reading) and not other.has(reading))
  }

  var parts = List<Region>(), core = self
  for sensor, side in other.sides {
    if core.below(sensor, side.low.opposite()) is some(part) { parts.push(part) }
    core = core.above(sensor, side.low) else return [self]
    if core.above(sensor, side.high.opposite()) is some(part) { parts.push(part) }
    core = core.below(sensor, side.high) else return [self]
  }

  parts
}

// How many parts `outside` would make, if the two regions meet.
fn Region.count_outside(self, other: Region) -> Int {
  var count = 0
  for sensor, side in @sides {
    if side.first() < other.sides[sensor].first() { count += 1 }
    if side.last() > other.sides[sensor].last() { count += 1 }
  }

  count
}

// The readings of some regions that are in none of the others.
pub fn without(regions: [Region], others: [Region]) -> List<Region> {
  claim every reading: Reading {
    covers(result, reading) == (covers(regions, reading) and not covers(others, reading))
  }

  var kept = List<Region>(), pending = copy regions
  while pending.pop() is some(region) {
    // The simplest cut comes first, or each sensor's cuts could multiply those of the others.
    in_the_way = others.filter(other => region.meets(other))
    if in_the_way.min_by(other => region.count_outside(other)) is some(other) {
      pending += region.outside(other)
    } else {
      kept.push(region)
    }
  }

  kept
}
