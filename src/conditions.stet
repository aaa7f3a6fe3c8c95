// A branch's condition, and how it divides regions of readings.
import ./intervals { Bound, excluding, including }
import ./levels { Number, keeps_order, number_at }
import ./regions { Reading, Region, covers, differ_only_in, merged_if_grown }

// A part of a condition that couldn't be interpreted.
pub data Unknown { line: Int, source: Text, reason: Text }

// Python's other comparisons are made from these two: `p >= 5` is `not p < 5`.
pub type Condition =
  | constant(Bool)
  | under(sensor: Size, limit: Number)
  | at_most(sensor: Size, limit: Number)
  | opposite(Condition)
  | both(Condition, Condition)
  | either(Condition, Condition)
  | unknown(Unknown)

// Whether the condition holds at a reading. It's :maybe if that rests on an unknown part.
pub type Truth = yes | no | maybe

spec fn truth_of(holds: Bool) -> Truth {
  if holds { :yes } else { :no }
}

// What a condition means, with each comparison made between floats, as Python makes it.
pub spec fn Condition.at(self, reading: Reading) -> Truth {
  match self {
    :constant(holds) => truth_of(holds)
    :under(sensor, limit) =>
      truth_of(reading.get(sensor) is some(level) and number_at(level) < limit)
    :at_most(sensor, limit) =>
      truth_of(reading.get(sensor) is some(level) and number_at(level) <= limit)
    :opposite(inner) => match inner.at(reading) {
      :yes => :no
      :no => :yes
      :maybe => :maybe
    }
    :both(left, right) => match (left.at(reading), right.at(reading)) {
      (:no, _) | (_, :no) => :no
      (:yes, :yes) => :yes
      else => :maybe
    }
    :either(left, right) => match (left.at(reading), right.at(reading)) {
      (:yes, _) | (_, :yes) => :yes
      (:no, :no) => :no
      else => :maybe
    }
    :unknown(_) => :maybe
  }
}

// What a condition comes to in a run of the script where just the given unknown parts are true.
// It's written apart from `at`, so that each is a check on the other.
pub spec fn Condition.holds(self, reading: Reading, true_parts: [Unknown]) -> Bool {
  claim @at(reading) != if result { :no } else { :yes }

  match self {
    :constant(holds) => holds
    :under(sensor, limit) => sensor < reading.size and number_at(reading[sensor]) < limit
    :at_most(sensor, limit) => sensor < reading.size and number_at(reading[sensor]) <= limit
    :opposite(inner) => not inner.holds(reading, true_parts)
    :both(left, right) => left.holds(reading, true_parts) and right.holds(reading, true_parts)
    :either(left, right) => left.holds(reading, true_parts) or right.holds(reading, true_parts)
    :unknown(part) => true_parts.has(part)
  }
}

// Regions, sorted by whether a condition holds in them.
pub data Split { yes: List<Region> = [], no: List<Region> = [], maybe: List<Region> = [] }

// Each reading of the regions is under the condition's truth at that reading, and nowhere else.
pub spec fn Split.is_exact(self, condition: Condition, regions: [Region]) -> Bool {
  every reading: Reading {
    covers(@yes, reading) == (covers(regions, reading) and condition.at(reading) == :yes)
      and covers(@no, reading) == (covers(regions, reading) and condition.at(reading) == :no)
      and covers(@maybe, reading) == (covers(regions, reading) and condition.at(reading) == :maybe)
  }
}

// Regions, sorted by a question that has an answer at every reading.
data Halves { yes: List<Region> = [], no: List<Region> = [] }

// Whether the condition holds, with `in_doubt` as the answer where that rests on an unknown part.
spec fn Condition.accepts(self, reading: Reading, in_doubt: Bool) -> Bool {
  if in_doubt { @at(reading) != :no } else { @at(reading) == :yes }
}

spec fn Halves.is_exact(self, condition: Condition, regions: [Region], in_doubt: Bool) -> Bool {
  every reading: Reading {
    covers(@yes, reading) == (covers(regions, reading) and condition.accepts(reading, in_doubt))
      and covers(@no, reading)
        == (covers(regions, reading) and not condition.accepts(reading, in_doubt))
  }
}

// Puts the readings that are within an upper bound under `yes`, and the rest under `no`.
fn cut(regions: [Region], sensor: Size, high: Bound) -> Halves {
  claim every reading: Reading {
    covers(result.yes, reading)
        == (covers(regions, reading) and reading[sensor] <= high.last_below())
      and covers(result.no, reading)
        == (covers(regions, reading) and reading[sensor] > high.last_below())
  }

  Halves {
    yes: regions.filter_map(region => region.below(sensor, high)),
    no: regions.filter_map(region => region.above(sensor, high.opposite())),
  }
}

fn Condition.divide(self, regions: [Region], in_doubt: Bool) -> Halves {
  claim result.is_exact(self, regions, in_doubt)

  if regions.is_empty() { return Halves {} }
  match self {
    :constant(true) => Halves { yes: copy regions }
    :unknown(_) if in_doubt => Halves { yes: copy regions }
    :constant(false) | :unknown(_) => Halves { no: copy regions }
    :under(sensor, limit) => cut(regions, sensor, excluding(limit))
    :at_most(sensor, limit) => cut(regions, sensor, including(limit))
    :opposite(inner) => {
      Halves { yes, no } = inner.divide(regions, not in_doubt)
      Halves { yes: no, no: yes }
    }
    :both(left, right) => {
      first = left.divide(regions, in_doubt)
      rest = right.divide(merged_if_grown(first.yes, regions.size), in_doubt)
      Halves { yes: rest.yes, no: first.no + rest.no }
    }
    :either(left, right) => {
      first = left.divide(regions, in_doubt)
      rest = right.divide(merged_if_grown(first.no, regions.size), in_doubt)
      Halves { yes: first.yes + rest.yes, no: rest.no }
    }
  }
}

// A region that the condition misses stays whole, or each branch would shred all that's left.
fn Condition.divide_each(self, regions: [Region], in_doubt: Bool) -> Halves {
  claim result.is_exact(self, regions, in_doubt)

  var halves = Halves {}
  for region in regions {
    parts = @divide([region], in_doubt)
    if parts.yes.is_empty() {
      halves.no.push(region)
    } else {
      halves.yes += parts.yes
      halves.no += parts.no
    }
  }

  halves
}

// The parts of the regions where the condition holds, or may.
pub fn Condition.where_possible(self, regions: [Region]) -> List<Region> {
  claim every reading: Reading {
    covers(result, reading) == (covers(regions, reading) and @at(reading) != :no)
  }

  @divide_each(regions, in_doubt: true).yes
}

pub fn Condition.split(self, regions: [Region]) -> Split {
  claim result.is_exact(self, regions)

  possible = @divide_each(regions, in_doubt: true)
  certain = @divide_each(possible.yes, in_doubt: false)
  Split { yes: certain.yes, no: possible.no, maybe: certain.no }
}

pub fn Condition.reads(self, sensor: Size) -> Bool {
  claim if not result {
    every before: Reading, after: Reading {
      if differ_only_in(sensor, before, after) { @at(before) == @at(after) }
    }
  }

  match self {
    :under(compared, _) | :at_most(compared, _) => compared == sensor
    :opposite(inner) => inner.reads(sensor)
    :both(left, right) | :either(left, right) => left.reads(sensor) or right.reads(sensor)
    :constant(_) | :unknown(_) => false
  }
}

// The parts of which any one is enough to make this condition fail, as an `and` has.
pub fn Condition.obstacles(self) -> List<Condition> {
  claim every reading: Reading {
    (@at(reading) == :no) == any obstacle in result { obstacle.at(reading) == :yes }
  }

  match self {
    :both(left, right) => left.obstacles() + right.obstacles()
    :opposite(inner) => inner.alternatives()
    else => [:opposite(self)]
  }
}

// The parts of which any one is enough to make this condition hold, as an `or` has.
fn Condition.alternatives(self) -> List<Condition> {
  claim every reading: Reading {
    (@at(reading) == :yes) == any part in result { part.at(reading) == :yes }
  }

  if self is :either(left, right) { left.alternatives() + right.alternatives() } else { [self] }
}

// The parts that couldn't be interpreted, in the order that they're written.
pub fn Condition.unknowns(self) -> List<Unknown> {
  claim result.is_empty() == @is_interpreted()

  match self {
    :unknown(unknown) => [unknown]
    :opposite(inner) => inner.unknowns()
    :both(left, right) | :either(left, right) => left.unknowns() + right.unknowns()
    :constant(_) | :under(_, _) | :at_most(_, _) => []
  }
}

pub spec fn Condition.is_interpreted(self) -> Bool {
  claim if result {
    every reading: Reading { @at(reading) != :maybe }
  }

  match self {
    :unknown(_) => false
    :opposite(inner) => inner.is_interpreted()
    :both(left, right) | :either(left, right) => left.is_interpreted() and right.is_interpreted()
    :constant(_) | :under(_, _) | :at_most(_, _) => true
  }
}
