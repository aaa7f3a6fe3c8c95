// A branch's condition, and how it divides regions of readings.
import ./intervals { Bound, excluding, including }
import ./levels { Number, keeps_order, number_at }
import ./regions { Reading, Region, covers }

// A part of a condition that couldn't be interpreted.
pub data Unknown { line: Int, source: Text, reason: Text }

// Python's other comparisons are made from these two: `p >= 5` is `not p < 5`.
pub type Condition =
  | constant(Bool)
  | under(sensor: Size, limit: Number)
  | at_most(sensor: Size, limit: Number)
  | opposite(Condition)
  | both(Condition, Condition)
  | either(Condition, Condition)
  | unknown(Unknown)

// Whether the condition holds at a reading. It's :maybe if that rests on an unknown part.
pub type Truth = yes | no | maybe

spec fn truth_of(holds: Bool) -> Truth {
  if holds { :yes } else { :no }
}

// What a condition means, with each comparison made between floats, as Python makes it.
pub spec fn Condition.at(self, reading: Reading) -> Truth {
  match self {
    :constant(holds) => truth_of(holds)
    :under(sensor, limit) =>
      truth_of(reading.get(sensor) is some(level) and number_at(level) < limit)
    :at_most(sensor, limit) =>
      truth_of(reading.get(sensor) is some(level) and number_at(level) <= limit)
    :opposite(inner) => match inner.at(reading) {
      :yes => :no
      :no => :yes
      :maybe => :maybe
    }
    :both(left, right) => match (left.at(reading), right.at(reading)) {
      (:no, _) | (_, :no) => :no
      (:yes, :yes) => :yes
      else => :maybe
    }
    :either(left, right) => match (left.at(reading), right.at(reading)) {
      (:yes, _) | (_, :yes) => :yes
      (:no, :no) => :no
      else => :maybe
    }
    :unknown(_) => :maybe
  }
}

// What a condition comes to in a run of the script where just the given unknown parts are true.
// It's written apart from `at`, so that each is a check on the other.
pub spec fn Condition.holds(self, reading: Reading, true_parts: [Unknown]) -> Bool {
  claim @at(reading) != if result { :no } else { :yes }

  match self {
    :constant(holds) => holds
    :under(sensor, limit) => sensor < reading.size and number_at(reading[sensor]) < limit
    :at_most(sensor, limit) => sensor < reading.size and number_at(reading[sensor]) <= limit
    :opposite(inner) => not inner.holds(reading, true_parts)
    :both(left, right) => left.holds(reading, true_parts) and right.holds(reading, true_parts)
    :either(left, right) => left.holds(reading, true_parts) or right.holds(reading, true_parts)
    :unknown(part) => true_parts.has(part)
  }
}

// Regions, sorted by whether a condition holds in them.
pub data Split { yes: List<Region> = [], no: List<Region> = [], maybe: List<Region> = [] }

// Each reading of the regions is under the condition's truth at that reading, and nowhere else.
pub spec fn Split.is_exact(self, condition: Condition, regions: [Region]) -> Bool {
  every reading: Reading {
    covers(@yes, reading) == (covers(regions, reading) and condition.at(reading) == :yes)
      and covers(@no, reading) == (covers(regions, reading) and condition.at(reading) == :no)
      and covers(@maybe, reading) == (covers(regions, reading) and condition.at(reading) == :maybe)
  }
}

// Puts the readings that are within an upper bound under `yes`, and the rest under `no`.
fn cut(regions: [Region], sensor: Size, high: Bound) -> Split {
  claim result.maybe.is_empty()
  claim every reading: Reading {
    covers(result.yes, reading)
        == (covers(regions, reading) and reading[sensor] <= high.last_below())
      and covers(result.no, reading)
        == (covers(regions, reading) and reading[sensor] > high.last_below())
  }

  Split {
    yes: regions.filter_map(region => region.below(sensor, high)),
    no: regions.filter_map(region => region.above(sensor, high.opposite())),
  }
}

fn Condition.divide(self, regions: [Region]) -> Split {
  claim result.is_exact(self, regions)

  if regions.is_empty() { return Split {} }
  match self {
    :constant(true) => Split { yes: copy regions }
    :constant(false) => Split { no: copy regions }
    :unknown(_) => Split { maybe: copy regions }
    :under(sensor, limit) => cut(regions, sensor, excluding(limit))
    :at_most(sensor, limit) => cut(regions, sensor, including(limit))
    :opposite(inner) => {
      Split { yes, no, maybe } = inner.divide(regions)
      Split { yes: no, no: yes, maybe }
    }
    :both(left, right) => {
      first = left.divide(regions)
      after_yes = right.divide(first.yes)
      after_maybe = right.divide(first.maybe)
      Split {
        yes: after_yes.yes,
        no: first.no + after_yes.no + after_maybe.no,
        maybe: after_yes.maybe + after_maybe.yes + after_maybe.maybe,
      }
    }
    :either(left, right) => {
      first = left.divide(regions)
      after_no = right.divide(first.no)
      after_maybe = right.divide(first.maybe)
      Split {
        yes: first.yes + after_no.yes + after_maybe.yes,
        no: after_no.no,
        maybe: after_no.maybe + after_maybe.no + after_maybe.maybe,
      }
    }
  }
}

pub fn Condition.split(self, regions: [Region]) -> Split {
  claim result.is_exact(self, regions)

  var split = Split {}
  for region in regions {
    parts = @divide([region])

    // A region that the condition misses stays whole, or each branch would shred all that's left.
    if parts.yes.is_empty() and parts.maybe.is_empty() {
      split.no.push(region)
    } else {
      split.yes += parts.yes
      split.no += parts.no
      split.maybe += parts.maybe
    }
  }

  split
}

// The parts that couldn't be interpreted, in the order that they're written.
pub fn Condition.unknowns(self) -> List<Unknown> {
  claim result.is_empty() == @is_interpreted()

  match self {
    :unknown(unknown) => [unknown]
    :opposite(inner) => inner.unknowns()
    :both(left, right) | :either(left, right) => left.unknowns() + right.unknowns()
    :constant(_) | :under(_, _) | :at_most(_, _) => []
  }
}

pub spec fn Condition.is_interpreted(self) -> Bool {
  claim if result {
    every reading: Reading { @at(reading) != :maybe }
  }

  match self {
    :unknown(_) => false
    :opposite(inner) => inner.is_interpreted()
    :both(left, right) | :either(left, right) => left.is_interpreted() and right.is_interpreted()
    :constant(_) | :under(_, _) | :at_most(_, _) => true
  }
}
