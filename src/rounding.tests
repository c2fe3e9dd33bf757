import ./specimens { point_at }

expect nearest(0.125, 2) == 13 and nearest(0.124999, 2) == 12
expect nearest(-9.995, 2) == -1000 and nearest(-9.994999, 2) == -999
expect nearest(-0.004, 2) == 0
expect nearest(2.5, 0) == 3 and nearest(-2.5, 0) == -3
expect nearest(Value.units(Int.max_value()), 0) == 9_223_372_036_855
expect nearest(Value.units(Int.min_value()), 0) == -9_223_372_036_855
expect nearest(Value.units(Int.min_value()), 6) == Int.min_value()

expect staying_above(0.3, 0.01, 0) == 1 and staying_above(0.000001, 0, 5) == 1
expect staying_above(0.010001, 0.01, 2) == 2 and staying_above(0.010001, 0.01, 6) == 10_001
expect staying_above(0.024, 0.01, 2) == 2 and staying_above(0.024, 0.019999, 2) == 2
expect staying_above(0.01, 0.01, 2) == 1 and staying_above(0.01, 0.01, 1) == 0
expect staying_above(0, 0, 0) == 0

test "each number is rounded, and a missing one stays missing" {
  expect round(point_at(20.04, 2.46), 1, 0.01) == Rounded {
    time: 70,
    temperature: 200,
    total: 30,
    reversing: 12,
    non_reversing: 18,
    heat_capacity: some(25),
    temperature_amplitude: 10,
    heat_flow_amplitude: 39,
    calibration_factor: none,
  }

  expect round(point_at(20.0, none), 1, 0.01).heat_capacity is none
}

test "the parts still add up, where each would be rounded up by itself" {
  point = point_at(20.0, 2.5)
  expect point.reversing == 1.25 and point.non_reversing == 1.75
  rounded = round(point, 1, 0.01)
  expect (rounded.total, rounded.reversing, rounded.non_reversing) == (30, 13, 17)
}
