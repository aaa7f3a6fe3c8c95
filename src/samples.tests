import ./intervals { excluding, including }

fn sample_between(low: F64, high: F64) -> F64 {
  number_at(sample_level(Interval { low: excluding(low), high: including(high) }))
}

test "a sample is round, and clear of the limits if there's room" {
  expect sample_between(0.0, 120.0) == 60.0
  expect sample_between(40.0, 45.0) == 42.0
  expect sample_between(-45.0, -40.0) == -42.0
  expect sample_between(10.0, 10.1) == 10.05
  expect sample_between(-1e308, 1.7e308) == 0.0
  expect sample_between(0.3, 0.30000000000000004) == 0.30000000000000004
  expect sample_between(0.0, 5e-324) == 5e-324
}
