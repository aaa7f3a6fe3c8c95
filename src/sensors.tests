import ./intervals { excluding, including }

test "a range includes its limits unless it says otherwise" {
  expect parse_sensor("well.t=-1.5..3e2")
    == Sensor { name: "well.t", range: Interval { low: including(-1.5), high: including(300.0) } }
  expect parse_sensor("p=0<..9").range == Interval { low: excluding(0.0), high: including(9.0) }
  expect parse_sensor("p=0..<9").range == Interval { low: including(0.0), high: excluding(9.0) }
  expect parse_sensor("p=4..4").range == Interval { low: including(4.0), high: including(4.0) }
}

test "a bad range is refused" {
  expect parse_sensor(each("", "p", "p=5", "0..5", "p=0...5")) fails :malformed
  expect parse_sensor(
    each("p=..5", "p=0..inf", "p=nan..1", "p=0..1e999", "p=0..1,5")
  ) fails :not_a_number
  expect parse_sensor(each("p=5..4", "p=4..<4")) fails :empty
}
