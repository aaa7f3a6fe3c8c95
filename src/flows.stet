// Follows readings through a function, to its answer or to the place where it drops them.
part fates, ways_to_drop

import ./conditions { Condition }
import ./dials { Dial }
import ./regions {
  Reading, Region, covers, differ_only_in, has_readings, is_inside, joined, merged, merged_if_grown,
  widened, without,
}
import ./samples { SampledRegion, sample_of }

// Which readings may take a step. A condition's unknown parts may go either way, each time. After
// `new_reading`, as in a loop's next lap, that sensor may be anywhere in its range.
pub type Move = always | holds(Condition) | does_not_hold(Condition) | new_reading(sensor: Size)

pub data Step { move: Move, to: Size }

// A reading goes on from a junction by any step that it may take. A drop with no line is the
// function's end.
pub type Point = junction(List<Step>) | answer | drop(line: Int?)

// Readings start at the first point. Following them is quickest if only loops lead back to an
// earlier one.
pub data Flow { points: List<Point> }

// Whether a step may turn one reading into another. Only `new_reading` changes it.
spec fn Move.allows(self, ranges: Region, before: Reading, after: Reading) -> Bool {
  match self {
    :always => after == before
    :holds(condition) => after == before and condition.at(before) != :no
    :does_not_hold(condition) => after == before and condition.at(before) != :yes
    :new_reading(sensor) => ranges.has(after) and differ_only_in(sensor, before, after)
  }
}

spec fn Move.gives(self, ranges: Region, regions: [Region], after: Reading) -> Bool {
  any before: Reading { covers(regions, before) and @allows(ranges, before, after) }
}

// Whether some run gets to a point with this reading, in so many steps.
spec fn Flow.gets_in(self, ranges: Region, at: Int, reading: Reading, steps: Int) -> Bool {
  claim if result { steps >= 0 and ranges.has(reading) }

  (steps == 0 and at == 0 and ranges.has(reading))
    or (steps > 0 and any from: Int, before: Reading {
      @gets_in(ranges, from, before, steps - 1) and @leads(ranges, from, before, at, reading)
    })
}

spec fn Flow.leads(
  self,
  ranges: Region,
  from: Int,
  before: Reading,
  to: Int,
  after: Reading,
) -> Bool {
  0 <= from < @points.size
    and @points[from] is :junction(steps)
    and any step in steps { step.to == to and step.move.allows(ranges, before, after) }
}

spec data Count { steps: Int }  // Unlike an Int, it has no limit.

pub spec fn Flow.may_get(self, ranges: Region, at: Int, reading: Reading) -> Bool {
  any count: Count { @gets_in(ranges, at, reading, count.steps) }
}

fn Move.apply(self, regions: [Region], ranges: Region) -> List<Region> {
  claim if is_inside(regions, ranges) {
    every after: Reading { covers(result, after) == @gives(ranges, regions, after) }
  }

  match self {
    :always => copy regions
    :holds(condition) => merged_if_grown(condition.where_possible(regions), regions.size)
    :does_not_hold(condition) => {
      split = condition.split(regions)
      merged_if_grown(split.no + split.maybe, regions.size)
    }
    :new_reading(sensor) => widened(regions, sensor, ranges)
  }
}

// The readings in range that a step may give.
fn Move.results(self, ranges: Region) -> List<Region> {
  claim every after: Reading {
    covers(result, after)
      == any before: Reading { ranges.has(before) and @allows(ranges, before, after) }
  }

  @apply([ranges], ranges)
}

fn straight_to(targets: [Size]) -> Point {
  claim result is :junction(steps)
    and steps.size == targets.size
    and every at, step in steps { step.to == targets[at] and step.move is :always }

  :junction(targets.map(to => Step { move: :always, to }))
}

// Whether the readings that get to a point have to be kept: it's an ending, or it closes a loop.
fn Flow.is_remembered(self, at: Size) -> Bool {
  if @points[at] is :junction(steps) { steps.any(step => step.to <= at) } else { true }
}

// Some run takes one of these readings from one point to another, where it's `after`.
spec fn Flow.carries(
  self,
  ranges: Region,
  from: Int,
  regions: [Region],
  to: Int,
  after: Reading,
) -> Bool {
  any before: Reading {
    covers(regions, before) and @leads(ranges, from, before, to, after)
  }
}

// Sends readings along each step from a point. Returns the first point that may now have some
// waiting.
fn Flow.send_on(
  self,
  ranges: Region,
  at: Size,
  regions: [Region],
  edit waiting: List<List<Region>>,
) -> Int {
  proved require waiting.size == @points.size, at < @points.size, is_inside(regions, ranges)
  claim waiting.size == @points.size and 0 <= result <= at + 1
  claim every to in 0..result { waiting[to] == (old waiting)[to] }
  claim every to in 0..@points.size, reading: Reading {
    covers(waiting[to], reading)
      == (covers((old waiting)[to], reading) or @carries(ranges, at, regions, to, reading))
  }

  var next = at + 1
  if @points[at] is :junction(steps) and not regions.is_empty() {
    for done, step in steps {
      invariant every to in 0..@points.size, reading: Reading {
        covers(waiting[to], reading)
          == (covers((old waiting)[to], reading) or any taken in steps[..done] {
            taken.to == to and taken.move.gives(ranges, regions, reading)
          })
      }

      waiting[step.to] =
        joined(replace(edit waiting[step.to], []), step.move.apply(regions, ranges))
      next = min(next, step.to)
    }
  }

  next
}

// The readings have got to their points in some run.
spec fn Flow.explains(self, ranges: Region, found: [List<Region>]) -> Bool {
  found.size == @points.size and every at in 0..found.size, reading: Reading {
    if covers(found[at], reading) { @may_get(ranges, at, reading) }
  }
}

// Whatever starts, or comes of a reading that has passed, has passed too or is waiting.
spec fn Flow.loses_none(
  self,
  ranges: Region,
  passed: [List<Region>],
  waiting: [List<Region>],
) -> Bool {
  passed.size == @points.size == waiting.size
    and passed.size > 0
    and (every reading: Reading {
      if ranges.has(reading) { covers(passed[0], reading) or covers(waiting[0], reading) }
    })
    and every from in 0..passed.size, to in 0..passed.size, reading: Reading {
      if @carries(ranges, from, passed[from], to, reading) {
        covers(passed[to], reading) or covers(waiting[to], reading)
      }
    }
}

// The readings that may get to each point that's remembered.
fn Flow.arrivals(self, ranges: Region) -> List<List<Region>> {
  claim result.size == @points.size
  claim every at in 0..@points.size, reading: Reading {
    if @points[at] is not :junction(_) {
      covers(result[at], reading) == @may_get(ranges, at, reading)
    }
  }

  var arrived = List.filled(@points.size, List<Region>()), waiting = copy arrived, at = 0
  spec var passed = arrived  // The same, for every point.
  waiting[0] = [ranges]

  while at < @points.size {
    // No reading is made up, and none is lost.
    invariant @explains(ranges, passed) and @explains(ranges, waiting)
    invariant @loses_none(ranges, passed, waiting)
    invariant every point in 0..at { waiting[point].is_empty() }
    invariant every point in 0..@points.size, reading: Reading {
      covers(arrived[point], reading) == (@is_remembered(point) and covers(passed[point], reading))
    }

    // Only new readings go on, so every loop settles.
    fresh = without(replace(edit waiting[at], []), arrived[at])
    next = @send_on(ranges, at, fresh, edit waiting)
    proof @goes_on(ranges, at, fresh)
    spec passed[at] = passed[at] + fresh
    if @is_remembered(at) { arrived[at] += fresh }
    at = next
  }

  prove every count: Count { @has_all(ranges, passed, count.steps) } by {
    @misses_none(ranges, passed, waiting, count.steps)
  }

  arrived
}

proof fn Flow.goes_on(self, ranges: Region, from: Int, regions: [Region]) {
  require every reading: Reading {
    if covers(regions, reading) { @may_get(ranges, from, reading) }
  }

  claim every to: Int, reading: Reading {
    if @carries(ranges, from, regions, to, reading) { @may_get(ranges, to, reading) }
  }

  prove every to: Int, before: Reading, after: Reading {
    if covers(regions, before) and @leads(ranges, from, before, to, after) {
      @may_get(ranges, to, after)
    }
  } by {
    @takes_step(ranges, from, before)
  }
}

proof fn Flow.takes_step(self, ranges: Region, from: Int, before: Reading) {
  claim every to: Int, after: Reading {
    if @may_get(ranges, from, before) and @leads(ranges, from, before, to, after) {
      @may_get(ranges, to, after)
    }
  }

  prove every to: Int, after: Reading, count: Count {
    if @gets_in(ranges, from, before, count.steps) and @leads(ranges, from, before, to, after) {
      @may_get(ranges, to, after)
    }
  } by {
    prove @gets_in(ranges, to, after, count.steps + 1)
    @got_in(ranges, to, after, Count { steps: count.steps + 1 })
  }
}

proof fn Flow.got_in(self, ranges: Region, at: Int, reading: Reading, count: Count) {
  claim if @gets_in(ranges, at, reading, count.steps) { @may_get(ranges, at, reading) }
}

spec fn Flow.has_all(self, ranges: Region, passed: [List<Region>], steps: Int) -> Bool {
  every at in 0..passed.size, reading: Reading {
    if @gets_in(ranges, at, reading, steps) { covers(passed[at], reading) }
  }
}

proof fn Flow.misses_none(
  self,
  ranges: Region,
  passed: [List<Region>],
  waiting: [List<Region>],
  steps: Int,
) {
  require @loses_none(ranges, passed, waiting), every regions in waiting { regions.is_empty() }
  claim @has_all(ranges, passed, steps)

  if steps > 0 { @misses_none(ranges, passed, waiting, steps - 1) }
}

// The readings that are dropped at one point. Those in `sure` can't end up anywhere else.
pub data Drop { at: Size, line: Int?, sure: List<SampledRegion>, possible: List<Region> }

spec fn Drop.is_sure_of(self, reading: Reading) -> Bool {
  any sampled in @sure { sampled.region.has(reading) }
}

spec fn Flow.may_end_elsewhere(self, ranges: Region, at: Int, reading: Reading) -> Bool {
  any other, point in @points {
    other != at and point is not :junction(_) and @may_get(ranges, other, reading)
  }
}

spec fn Flow.is_exact(self, drop: Drop, ranges: Region) -> Bool {
  drop.at < @points.size
    and @points[drop.at] is :drop(line)
    and line == drop.line
    and (any reading: Reading { @may_get(ranges, drop.at, reading) })
    and (every sampled in drop.sure { sampled.region.has(sampled.sample) })
    and every reading: Reading {
      drop.is_sure_of(reading)
          == (@may_get(ranges, drop.at, reading)
            and not @may_end_elsewhere(ranges, drop.at, reading))
        and covers(drop.possible, reading)
          == (@may_get(ranges, drop.at, reading) and @may_end_elsewhere(ranges, drop.at, reading))
    }
}

pub spec fn Flow.may_drop(self, ranges: Region) -> Bool {
  any at, point in @points {
    point is :drop(_) and any reading: Reading { @may_get(ranges, at, reading) }
  }
}

// The places where a reading may be dropped, in the order of their points.
pub fn Flow.drops(self, ranges: Region, dials: [Dial?]) -> List<Drop> {
  // Each place has just the readings that may get there, and is sure of those that can't end up
  // elsewhere.
  claim every drop in result { @is_exact(drop, ranges) }
  claim result.is_empty() == not @may_drop(ranges)

  // No dropped reading goes unlisted.
  claim every at, point in @points, reading: Reading {
    if point is :drop(_) and @may_get(ranges, at, reading) {
      any drop in result {
        drop.at == at and (drop.is_sure_of(reading) or covers(drop.possible, reading))
      }
    }
  }

  // A reading that's called dropped is in range, and no run gives it an answer.
  claim every drop in result, reading: Reading {
    if drop.is_sure_of(reading) {
      ranges.has(reading) and every at, point in @points {
        if point is :answer { not @may_get(ranges, at, reading) }
      }
    }
  }

  if not @has_way_to_drop(ranges) { return [] }
  arrived = @arrivals_at_endings(ranges)
  var drops = List<Drop>()
  for at, point in @points {
    invariant every drop in drops { @is_exact(drop, ranges) }
    invariant every earlier in 0..at {
      if @points[earlier] is :drop(_) and not arrived[earlier].is_empty() {
        any drop in drops { drop.at == earlier }
      }
    }

    if point is :drop(line) and has_readings(arrived[at]) {
      sure = merged(without(arrived[at], @ended_elsewhere(arrived, at)))
      drops.push(Drop {
        at,
        line,
        sure: sure.map(region => SampledRegion { region, sample: sample_of(region, dials) }),
        possible: merged(without(arrived[at], sure)),
      })
    }
  }

  drops
}

fn Flow.ended_elsewhere(self, arrived: [List<Region>], at: Size) -> List<Region> {
  require arrived.size == @points.size
  claim every reading: Reading {
    covers(result, reading) == any other, point in @points {
      other != at and point is not :junction(_) and covers(arrived[other], reading)
    }
  }

  var regions = List<Region>()
  for other, point in @points {
    if other != at and point is not :junction(_) { regions.extend(arrived[other]) }
  }

  regions
}
