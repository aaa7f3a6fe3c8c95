import ./intervals { Bound, between, bound, excluding, including }

fn setting(step: StepSize, low: Bound, high: Bound) -> F64? {
  Dial { step }.setting_in(Interval { low, high }).map(level => number_at(level))
}

test "a step is from 0.000001 to 1000000, in digits with at most six decimals" {
  expect Dial.parse("0.000001") == Dial { step: 0.000001 }
  expect Dial.parse(each("1000000", "1000000.000000")) == Dial { step: 1_000_000.0 }
  expect Dial.parse(each("2.5", "2.50", "0".repeat(50) + "2.5")) == Dial { step: 2.5 }
  expect Dial.parse(each("0", "0.000000", "1000000.000001", "9".repeat(50))) is none
  expect Dial.parse(each("0.0000001", "0.5000000", ".5", "5.", "1.2.3", "")) is none
  expect Dial.parse(each("-1", "+1", "1e3", "1.5e1", " 1", "1 ", "1_0", "1,5", "inf", "٣")) is none
}

test "a setting is the multiple that's nearest to halfway, counting from zero" {
  expect setting(0.5, including(40.0), including(45.0)) == 42.5
  expect setting(4.0, including(40.0), including(45.0)) == 44.0
  expect setting(7.0, excluding(100.0), including(120.0)) == 112.0
  expect setting(4.0, including(-45.0), including(-40.0)) == -44.0
  expect setting(1_000_000.0, including(-1.0), including(120.0)) == 0.0
}

test "a tie goes to the lower multiple" {
  expect setting(4.0, excluding(100.0), including(120.0)) == 108.0
  expect setting(2.0, including(-7.0), including(-3.0)) == -6.0
  expect setting(5.0, including(40.0), including(45.0)) == 40.0
}

test "multiples and ties are worked out in decimal" {
  expect setting(0.1, including(0.1), including(0.5)) == 0.3
  expect setting(0.1, including(0.1), including(0.2)) == 0.1
  expect setting(0.1, including(0.3), including(0.3)) == 0.3
  expect setting(0.000001, including(0.000002), including(0.000005)) == 0.000003
}

test "a multiple that the interval leaves out is never a setting" {
  expect setting(5.0, excluding(40.0), including(45.0)) == 45.0
  expect setting(5.0, excluding(40.0), excluding(45.0)) is none
  expect setting(10.0, including(41.0), including(45.0)) is none
  expect setting(0.1, excluding(0.3), including(0.30000000000000004)) is none
}

test "limits of any size count exactly" {
  expect setting(1.0, including(5e-324), including(3.0)) == 2.0
  expect setting(1.0, including(-5e-324), including(3.0)) == 1.0
  expect setting(0.000007, including(F64.min_value()), including(F64.max_value())) == 0.0
  expect setting(0.000007, including(1e308), including(1.7e308)) == 1.35e308
  expect setting(7.0, including(F64.max_value()), including(F64.max_value())) == F64.max_value()
}

type Tenths = Int where 1 <= it <= 40

test "a setting is the best of all the multiples" (step: Tenths, low: i8, width: Tenths) {
  (has_low, has_high) = (each(true, false), each(true, false))
  high = Int(low) + width - 1
  best = List
    .filled_by(401, at => (at - 200) * step)
    .filter(tenths => low < tenths or (has_low and tenths == low))
    .filter(tenths => tenths < high or (has_high and tenths == high))
    .min_by(tenths => ((2 * tenths - low - high).abs(), tenths))
  side = between(bound(F64(low) / 10.0, has_low), bound(F64(high) / 10.0, has_high)) else return
  expect Dial { step: StepSize.units(step * 100_000) }.setting_in(side)
    == best.map(tenths => level_of(F64(tenths) / 10.0))
}
