// The readings of one sensor that lie between two limits.
import ./levels { Level, Number, keeps_order, level_of }

// A bound keeps the limit as it was written, so that a report can say `5 < p` and not
// `5.000000000000001 <= p`.
pub data Bound { limit: Level, is_included: Bool }

pub fn bound(limit: Number, is_included: Bool) -> Bound {
  Bound { limit: level_of(limit), is_included }
}

pub fn including(limit: Number) -> Bound { bound(limit, true) }
pub fn excluding(limit: Number) -> Bound { bound(limit, false) }

// The bound that the readings on the other side of this one have.
pub fn Bound.opposite(self) -> Bound { Bound { limit: @limit, is_included: not @is_included } }

pub fn Bound.first_above(self) -> Int {
  if @is_included { @limit } else { @limit + 1 }
}

pub fn Bound.last_below(self) -> Int {
  if @is_included { @limit } else { @limit - 1 }
}

// An interval is never empty.
pub data Interval { low: Bound, high: Bound } where low.first_above() <= high.last_below()

pub fn between(low: Bound, high: Bound) -> Interval? {
  if low.first_above() <= high.last_below() { Interval { low, high } } else { none }
}

pub fn Interval.first(self) -> Level { @low.first_above() }
pub fn Interval.last(self) -> Level { @high.last_below() }

pub fn Interval.has(self, level: Level) -> Bool {
  claim result
    == ((@low.limit < level or (@low.is_included and level == @low.limit))
      and (level < @high.limit or (@high.is_included and level == @high.limit)))

  @first() <= level <= @last()
}

// An interval has just the floats that Python would put between its limits, and there's no interval
// only if there are no such floats.
pub proof fn keeps_its_limits(
  low: Number,
  has_low: Bool,
  high: Number,
  has_high: Bool,
  number: Number,
) {
  claim (between(bound(low, has_low), bound(high, has_high)) is some(interval)
      and interval.has(level_of(number)))
    == ((low < number or (has_low and low == number))
      and (number < high or (has_high and number == high)))

  // An interval compares levels, which are in the same order as their floats.
  keeps_order(low, number)
  keeps_order(number, high)
}

// The part of this interval that's within a lower bound.
pub fn Interval.above(self, low: Bound) -> Interval? {
  claim every level: Level {
    (result is some(part) and part.has(level)) == (@has(level) and low.first_above() <= level)
  }

  if low.first_above() <= @first() { self } else { between(low, @high) }
}

// The part of this interval that's within an upper bound.
pub fn Interval.below(self, high: Bound) -> Interval? {
  claim every level: Level {
    (result is some(part) and part.has(level)) == (@has(level) and level <= high.last_below())
  }

  if high.last_below() >= @last() { self } else { between(@low, high) }
}

// Joins this interval to one that starts just where it ends.
pub fn Interval.followed_by(self, next: Interval) -> Interval? {
  claim if result is some(whole) {
    every level: Level { whole.has(level) == (@has(level) or next.has(level)) }
  }

  if @last() + 1 == next.first() { Interval { low: @low, high: next.high } } else { none }
}

// The smallest interval that holds both.
pub fn Interval.stretched_over(self, other: Interval) -> Interval {
  claim result.first() == min(@first(), other.first())
    and result.last() == max(@last(), other.last())

  Interval {
    low: if other.first() < @first() { other.low } else { @low },
    high: if other.last() > @last() { other.high } else { @high },
  }
}
