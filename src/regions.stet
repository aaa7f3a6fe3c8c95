// Regions of readings. A reading has a level for each sensor, and a region has an interval for
// each, both in the order in which the sensors' ranges were given.
import ./intervals { Bound, Interval }
import ./levels { Level }

pub type Reading = List<Level>
pub data Region { sides: List<Interval> }

pub spec fn Region.has(self, reading: Reading) -> Bool {
  reading.size == @sides.size and every sensor, side in @sides { side.has(reading[sensor]) }
}

pub spec fn covers(regions: [Region], reading: Reading) -> Bool {
  any region in regions { region.has(reading) }
}

pub fn Region.with_side(self, sensor: Size, side: Interval) -> Region {
  var sides = copy @sides
  sides[sensor] = side
  Region { sides }
}

// The part of this region where one sensor is within a lower bound.
pub fn Region.above(self, sensor: Size, low: Bound) -> Region? {
  require sensor < @sides.size
  claim every reading: Reading {
    (result is some(part) and part.has(reading))
      == (@has(reading) and low.first_above() <= reading[sensor])
  }

  @with_side(sensor, try @sides[sensor].above(low))
}

// The part of this region where one sensor is within an upper bound.
pub fn Region.below(self, sensor: Size, high: Bound) -> Region? {
  require sensor < @sides.size
  claim every reading: Reading {
    (result is some(part) and part.has(reading))
      == (@has(reading) and reading[sensor] <= high.last_below())
  }

  @with_side(sensor, try @sides[sensor].below(high))
}

// Every region has a reading, such as this one.
pub fn Region.lowest(self) -> Reading {
  claim @has(result)

  @sides.map(side => side.first())
}

// Joins this region to one that continues it along one sensor.
fn Region.followed_by(self, next: Region, sensor: Size) -> Region? {
  claim if result is some(whole) {
    every reading: Reading { whole.has(reading) == (@has(reading) or next.has(reading)) }
  }

  if @with_side(sensor, next.sides[sensor]) != next { return none }
  @with_side(sensor, try @sides[sensor].followed_by(next.sides[sensor]))
}

// A sort key that puts regions side by side if they differ only in one sensor.
fn Region.row_key(self, sensor: Size) -> List<Int> {
  var key = List<Int>()
  for other, side in @sides {
    if other != sensor { key.extend([side.first(), side.last()]) }
  }

  key.push(@sides[sensor].first())
  key
}

// Whether one region starts just where another ends, along a sensor. It's quicker than sorting
// them.
fn any_meet(regions: [Region], sensor: Size) -> Bool {
  starts = Set.of(regions.map(region => Int(region.sides[sensor].first())))
  regions.any(region => starts.has(region.sides[sensor].last() + 1))
}

fn merged_along(regions: [Region], sensor: Size) -> List<Region> {
  claim every reading: Reading { covers(result, reading) == covers(regions, reading) }

  rows = regions.sorted_by(region => region.row_key(sensor))
  var merged = List<Region>()
  for at, region in rows {
    invariant every reading: Reading { covers(merged, reading) == covers(rows[..at], reading) }

    if merged.last()?.followed_by(region, sensor) is some(whole) {
      merged[merged.size - 1] = whole
    } else {
      merged.push(region)
    }
  }

  merged
}

// The same readings in fewer regions, though not always the fewest, from the lowest up.
pub fn merged(regions: [Region]) -> List<Region> {
  claim every reading: Reading { covers(result, reading) == covers(regions, reading) }

  first = regions.first() else return []
  var fewer = copy regions, size_before = regions.size + 1
  while fewer.size < size_before {
    size_before = fewer.size
    for sensor in reverse 0..first.sides.size {
      if any_meet(fewer, sensor) { fewer = merged_along(fewer, sensor) }
    }
  }

  fewer.sorted_by(region => region.lowest())
}

// Merges what a step has made of some regions, if there are now many more. Otherwise each sensor's
// cuts would multiply those of the others. Merging after every step would slow a long chain down.
pub fn merged_if_grown(take regions: List<Region>, size_before: Size) -> List<Region> {
  claim every reading: Reading { covers(result, reading) == covers(old regions, reading) }

  if regions.size > size_before + size_before / 8 { merged(regions) } else { regions }
}

fn Region.meets(self, other: Region) -> Bool {
  claim if not result {
    every reading: Reading { not (@has(reading) and other.has(reading)) }
  }

  for sensor, side in @sides {
    across = other.sides[sensor]
    if side.last() < across.first() or across.last() < side.first() { return false }
  }

  true
}

// How many of this region's limits on one sensor lie beyond another region's.
fn Region.overhangs(self, other: Region, sensor: Size) -> Int {
  (side, across) = (@sides[sensor], other.sides[sensor])
  Int(side.first() < across.first()) + Int(side.last() > across.last())
}

// Cuts this region in two at a limit of one of the others. Returns nothing if one of them holds it
// all.
fn Region.cut_by(self, others: [Region]) -> List<Region> {
  require others.all(other => other.sides.size == @sides.size)
  claim every reading: Reading {
    if not covers(others, reading) { covers(result, reading) == @has(reading) }
  }

  // Without this care, each sensor's cuts could multiply those of the others. It takes the region
  // that needs the fewest cuts, and the sensor that the most regions need cut.
  sensors = List.filled_by(@sides.size, sensor => sensor)
  simplest =
    others.min_by(other => sensors.sum(sensor => @overhangs(other, sensor))) else return [self]
  to_cut = sensors.filter(sensor => @overhangs(simplest, sensor) > 0)
  sensor =
    to_cut.max_by(sensor => others.count(other => @overhangs(other, sensor) > 0)) else return []

  side = simplest.sides[sensor]
  high = if @sides[sensor].first() < side.first() { side.low.opposite() } else { side.high }
  [@below(sensor, high), @above(sensor, high.opposite())].filter_map(part => part)
}

// The smallest region that holds them all.
fn hull_of(regions: [Region]) -> Region {
  require regions.size > 0, regions.all(region => region.sides.size == regions[0].sides.size)
  claim every reading: Reading {
    if covers(regions, reading) { result.has(reading) }
  }

  var hull = regions[0]
  for region in regions {
    for sensor, side in region.sides {
      hull.sides[sensor] = hull.sides[sensor].stretched_over(side)
    }
  }

  hull
}

// Some regions, with the others that are still to be taken from them.
data Subtraction { regions: List<Region>, others: List<Region> }

spec fn Subtraction.leaves(self, reading: Reading) -> Bool {
  covers(@regions, reading) and not covers(@others, reading)
}

// Keeps just the others that are near, so that thousands needn't each be compared with thousands.
fn Subtraction.new(regions: [Region], others: [Region]) -> Subtraction {
  claim every reading: Reading {
    result.leaves(reading) == (covers(regions, reading) and not covers(others, reading))
  }

  if regions.is_empty() { return Subtraction { regions: [], others: [] } }
  hull = hull_of(regions)
  Subtraction { regions: copy regions, others: others.filter(other => hull.meets(other)) }
}

// The readings of some regions that are in none of the others.
pub fn without(regions: [Region], others: [Region]) -> List<Region> {
  claim every reading: Reading {
    covers(result, reading) == (covers(regions, reading) and not covers(others, reading))
  }

  var kept = List<Region>(), pending: List<Subtraction> = [Subtraction(regions, others)]
  while pending.pop() is some(job) {
    invariant every reading: Reading {
      (covers(kept, reading) or any waiting in pending { waiting.leaves(reading) })
        == (covers(regions, reading) and not covers(others, reading))
    }

    if job.others.is_empty() {
      kept += job.regions
    } else if job.regions is [region] {
      pending.push(Subtraction(region.cut_by(job.others), job.others))
    } else {
      half = job.regions.size / 2
      pending.push(Subtraction(job.regions[half..], job.others))
      pending.push(Subtraction(job.regions[..half], job.others))
    }
  }

  kept
}

pub fn has_readings(regions: [Region]) -> Bool {
  claim result == any reading: Reading { covers(regions, reading) }

  prove if regions.size > 0 { covers(regions, regions[0].lowest()) }
  not regions.is_empty()
}

pub spec fn is_inside(regions: [Region], ranges: Region) -> Bool {
  every reading: Reading {
    if covers(regions, reading) { ranges.has(reading) }
  }
}

pub spec fn differ_only_in(sensor: Size, before: Reading, after: Reading) -> Bool {
  after.size == before.size
    and every other, level in before { other == sensor or after[other] == level }
}

// Whether a reading of the regions may become this one, if a sensor is read again.
pub spec fn rereads(regions: [Region], sensor: Size, ranges: Region, after: Reading) -> Bool {
  ranges.has(after) and any before: Reading {
    covers(regions, before) and differ_only_in(sensor, before, after)
  }
}

// The regions, with one sensor anywhere in its range.
pub fn widened(regions: [Region], sensor: Size, ranges: Region) -> List<Region> {
  claim if is_inside(regions, ranges) {
    every after: Reading {
      covers(result, after) == rereads(regions, sensor, ranges, after)
    }
  }

  var wide = List<Region>()
  for region in regions { wide = joined(wide, [widened_one(region, sensor, ranges)]) }

  wide
}

fn widened_one(region: Region, sensor: Size, ranges: Region) -> Region {
  claim if is_inside([region], ranges) {
    every after: Reading {
      result.has(after) == rereads([region], sensor, ranges, after)
    }
  }

  wide = region.with_side(sensor, ranges.sides[sensor])
  spec low = region.lowest()
  prove every after: Reading {
    if is_inside([region], ranges) and wide.has(after) { rereads([region], sensor, ranges, after) }
  } by {
    spec before = with_level(after, sensor, low[sensor])
    prove covers([region], low) and ranges.has(low)
    prove covers([region], before) and ranges.has(before)
    prove differ_only_in(sensor, before, after)
  }

  wide
}

spec fn with_level(reading: Reading, sensor: Size, level: Level) -> Reading {
  claim result.size == reading.size
  claim every other, found in result {
    found == if other == sensor { level } else { reading[other] }
  }

  range_list(0, reading.size).map(other => if other == sensor { level } else { reading[other] })
}

// No reading is added twice, or each fork that joins up again would double the regions.
pub fn joined(take regions: List<Region>, take more: List<Region>) -> List<Region> {
  claim every reading: Reading {
    covers(result, reading) == (covers(old regions, reading) or covers(old more, reading))
  }

  if regions.is_empty() { return more }
  size_before = max(regions.size, more.size)
  regions += without(more, regions)
  merged_if_grown(regions, size_before)
}
