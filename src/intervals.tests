fn closed(low: Number, high: Number) -> Interval {
  Interval { low: including(low), high: including(high) }
}

test "a cut at an interval's end keeps the limit only if it's included" {
  expect closed(0.0, 5.0).above(including(5.0)) == closed(5.0, 5.0)
  expect closed(0.0, 5.0).above(excluding(5.0)) is none
  expect closed(0.0, 5.0).below(including(-0.0)) == closed(0.0, 0.0)
  expect closed(0.0, 5.0).below(excluding(0.0)) is none
}

test "there's no reading between neighboring floats" {
  expect between(excluding(0.3), excluding(0.30000000000000004)) is none
}

test "intervals are joined only if no reading lies between them" {
  under_five = Interval { low: including(0.0), high: excluding(5.0) }
  over_five = Interval { low: excluding(5.0), high: including(9.0) }
  expect under_five.followed_by(closed(5.0, 9.0)) == closed(0.0, 9.0)
  expect under_five.followed_by(over_five) is none
}
