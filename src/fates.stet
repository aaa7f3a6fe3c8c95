// Skips the tests that don't decide where a reading goes, so that they don't cut regions in vain.
part of flows

// The tests of so few sensors can't make many regions.
const few_sensors = 8

// The readings that may get to each ending.
fn Flow.arrivals_at_endings(self, ranges: Region) -> List<List<Region>> {
  claim result.size == @points.size
  claim every at in 0..@points.size, reading: Reading {
    if @points[at] is not :junction(_) {
      covers(result[at], reading) == @may_get(ranges, at, reading)
    }
  }

  // Skipping tests may change how a report divides its readings into regions, so it's done only at
  // need.
  sensors = List.filled_by(ranges.sides.size, sensor => sensor)
  if sensors.count(sensor => @reads(sensor)) <= few_sensors { return @arrivals(ranges) }
  @straightened(ranges).arrivals(ranges)
}

fn Flow.reads(self, sensor: Size) -> Bool {
  @points.any(point => point is :junction(steps) and steps.any(step => step.move.reads(sensor)))
}

fn Move.reads(self, sensor: Size) -> Bool {
  match self {
    :holds(condition) | :does_not_hold(condition) => condition.reads(sensor)
    :always | :new_reading(_) => false
  }
}

// A junction has a fate if every reading goes on from it to the same points, whatever its tests
// say.
type Fate = List<Size>?

spec fn fate_in(fates: [Fate], at: Int) -> Fate {
  if 0 <= at < fates.size { fates[at] } else { none }
}

spec fn is_fated(fates: [Fate], at: Int, goal: Int) -> Bool {
  fate_in(fates, at) is some(goals) and any fated in goals { fated == goal }
}

// A step forward to a junction that has a fate is as good as one to each of that fate's points.
spec fn lands_on(fates: [Fate], from: Int, to: Int, goal: Int) -> Bool {
  if to > from and fate_in(fates, to) is not none { is_fated(fates, to, goal) } else { goal == to }
}

fn landings(fates: [Fate], from: Size, to: Size) -> List<Size> {
  claim every goal: Int {
    (any landing in result { landing == goal }) == lands_on(fates, from, to, goal)
  }

  if to > from and fates[to] is some(goals) { goals } else { [to] }
}

// Whether a junction's fate agrees with those of the points that it leads to.
spec fn Flow.has_fate(self, ranges: Region, at: Int, goals: [Size], fates: [Fate]) -> Bool {
  @points[at] is :junction(_)
    and (every before: Reading, to: Int, after: Reading {
      if ranges.has(before) and @leads(ranges, at, before, to, after) {
        after == before and every goal: Int {
          if lands_on(fates, at, to, goal) {
            any fated in goals { fated == goal }
          }
        }
      }
    })
    and every goal in goals, reading: Reading {
      if ranges.has(reading) {
        any to: Int {
          @leads(ranges, at, reading, to, reading) and lands_on(fates, at, to, goal)
        }
      }
    }
}

fn Flow.fate_of(self, at: Size, fates: [Fate], ranges: Region) -> Fate {
  require at < @points.size
  claim if result is some(goals) { @has_fate(ranges, at, goals, fates) }

  :junction(steps) = @points[at] else return none
  if steps.any(step => step.move is :new_reading(_)) { return none }
  var goals = List<Size>()
  for done, step in steps {
    invariant every taken in steps[..done], before: Reading, after: Reading, goal: Int {
      if ranges.has(before)
          and taken.move.allows(ranges, before, after)
          and lands_on(fates, at, taken.to, goal) {
        any fated in goals { fated == goal }
      }
    }

    if has_readings(step.move.results(ranges)) {
      for goal in landings(fates, at, step.to) { goals.push_unique(goal) }
    }
  }

  if goals.all(goal => all_land_on(goal, at, steps, fates, ranges)) { goals } else { none }
}

// Whether every reading may take one of a junction's steps, and so land on this point.
fn all_land_on(goal: Size, from: Size, steps: [Step], fates: [Fate], ranges: Region) -> Bool {
  claim if result {
    every after: Reading {
      if ranges.has(after) {
        any step in steps, before: Reading {
          lands_on(fates, from, step.to, goal)
            and ranges.has(before)
            and step.move.allows(ranges, before, after)
        }
      }
    }
  }

  ways = steps.filter(step => landings(fates, from, step.to).has(goal))
  not has_readings(without([ranges], ways.flat_map(step => step.move.results(ranges))))
}

// The same flow, but each junction that has a fate leads straight to that fate's points.
fn Flow.straightened(self, ranges: Region) -> Flow {
  claim result.points.size == @points.size
  claim every at in 0..@points.size, reading: Reading {
    if @points[at] is not :junction(_) {
      result.points[at] is not :junction(_)
        and result.may_get(ranges, at, reading) == @may_get(ranges, at, reading)
    }
  }

  fates = @fates(ranges)
  straight = Flow {
    points: List.filled_by(@points.size, at => if fates[at] is some(goals) {
      straight_to(goals)
    } else {
      @points[at]
    }),
  }

  prove every at: Int, reading: Reading, count: Count {
    if @gets_in(ranges, at, reading, count.steps) { straight.keeps_up(ranges, fates, at, reading) }
  } by {
    @loses_no_run(straight, ranges, fates, at, reading, count.steps)
  }

  prove every at: Int, reading: Reading, count: Count {
    if straight.gets_in(ranges, at, reading, count.steps) { @may_get(ranges, at, reading) }
  } by {
    @adds_no_run(straight, ranges, fates, at, reading, count.steps)
  }

  straight
}

spec fn Flow.has_fates(self, ranges: Region, fates: [Fate]) -> Bool {
  fates.size == @points.size and every at, fate in fates {
    if fate is some(goals) { @has_fate(ranges, at, goals, fates) }
  }
}

fn Flow.fates(self, ranges: Region) -> List<Fate> {
  claim @has_fates(ranges, result)

  var fates = List<Fate>.filled(@points.size, none)
  for at in reverse 0..@points.size {
    invariant @has_fates(ranges, fates) and every waiting in 0..at { fates[waiting] is none }

    fates[at] = @fate_of(at, fates, ranges)
  }

  fates
}

spec fn Flow.is_straight_in(self, straight: Flow, ranges: Region, fates: [Fate]) -> Bool {
  @has_fates(ranges, fates) and every from: Int, before: Reading, to: Int, after: Reading {
    straight.leads(ranges, from, before, to, after)
      == if fate_in(fates, from) is none {
        @leads(ranges, from, before, to, after)
      } else {
        after == before and is_fated(fates, from, to)
      }
  }
}

// The reading gets to this point, or else to all the points of its fate.
spec fn Flow.keeps_up(self, ranges: Region, fates: [Fate], at: Int, reading: Reading) -> Bool {
  if fate_in(fates, at) is some(goals) {
    every goal in goals { @may_get(ranges, goal, reading) }
  } else {
    @may_get(ranges, at, reading)
  }
}

proof fn Flow.goes_straight_on(
  self,
  straight: Flow,
  ranges: Region,
  fates: [Fate],
  at: Int,
  reading: Reading,
) {
  require @is_straight_in(straight, ranges, fates)
  claim if straight.may_get(ranges, at, reading) { straight.keeps_up(ranges, fates, at, reading) }

  straight.takes_step(ranges, at, reading)
}

proof fn Flow.keeps_step(
  self,
  straight: Flow,
  ranges: Region,
  fates: [Fate],
  from: Int,
  before: Reading,
  to: Int,
  after: Reading,
) {
  require @is_straight_in(straight, ranges, fates), ranges.has(before)
  require straight.keeps_up(ranges, fates, from, before), @leads(ranges, from, before, to, after)
  claim straight.keeps_up(ranges, fates, to, after)

  @goes_straight_on(straight, ranges, fates, to, after)
  if fate_in(fates, from) is none {
    straight.takes_step(ranges, from, before)
  } else if to > from and fate_in(fates, to) is some(goals) {
    prove every goal in goals {
      lands_on(fates, from, to, goal) and is_fated(fates, from, goal)
    }
  } else {
    prove lands_on(fates, from, to, to) and is_fated(fates, from, to)
  }
}

proof fn Flow.loses_no_run(
  self,
  straight: Flow,
  ranges: Region,
  fates: [Fate],
  at: Int,
  reading: Reading,
  steps: Int,
) {
  require @is_straight_in(straight, ranges, fates)
  claim if @gets_in(ranges, at, reading, steps) { straight.keeps_up(ranges, fates, at, reading) }

  @goes_straight_on(straight, ranges, fates, at, reading)
  if steps > 0 {
    prove every from: Int, before: Reading {
      if @gets_in(ranges, from, before, steps - 1) and @leads(ranges, from, before, at, reading) {
        straight.keeps_up(ranges, fates, at, reading)
      }
    } by {
      @loses_no_run(straight, ranges, fates, from, before, steps - 1)
      @keeps_step(straight, ranges, fates, from, before, at, reading)
    }
  }
}

proof fn Flow.adds_no_run(
  self,
  straight: Flow,
  ranges: Region,
  fates: [Fate],
  at: Int,
  reading: Reading,
  steps: Int,
) {
  require @is_straight_in(straight, ranges, fates)
  claim if straight.gets_in(ranges, at, reading, steps) { @may_get(ranges, at, reading) }

  if steps > 0 {
    prove every from: Int, before: Reading {
      if straight.gets_in(ranges, from, before, steps - 1)
          and straight.leads(ranges, from, before, at, reading) {
        @may_get(ranges, at, reading)
      }
    } by {
      @adds_no_run(straight, ranges, fates, from, before, steps - 1)
      @takes_step(ranges, from, before)
      @meets_fate(ranges, fates, from, before, at)
    }
  }
}

proof fn Flow.meets_fate(
  self,
  ranges: Region,
  fates: [Fate],
  at: Int,
  reading: Reading,
  goal: Int,
) {
  require @has_fates(ranges, fates)
  claim if @may_get(ranges, at, reading) and is_fated(fates, at, goal) {
    @may_get(ranges, goal, reading)
  }

  decreases fates.size - at

  @takes_step(ranges, at, reading)
  if 0 <= at < fates.size {
    prove every to in at + 1..fates.size {
      if @may_get(ranges, to, reading) and is_fated(fates, to, goal) {
        @may_get(ranges, goal, reading)
      }
    } by {
      @meets_fate(ranges, fates, to, reading, goal)
    }
  }
}
