const peak = through([
  Knot { temperature: -2.0, level: 1.0 },
  Knot { temperature: 0.0, level: 5.0 },
  Knot { temperature: 8.0, level: 3.0 },
])

test "the level is on a straight line between knots, and flat beyond them" {
  (temperature, level) =
    each((-9.0, 1.0), (-2.0, 1.0), (-1.5, 2.0), (0.0, 5.0), (6.0, 3.5), (8.0, 3.0), (1e12, 3.0))
  expect peak.level_at(temperature) == level
}

test "a polyline spans its ends, and nothing beyond them" {
  expect peak.spans(-2.0) and peak.spans(1.0) and peak.spans(8.0)
  expect not peak.spans(-2.000001) and not peak.spans(8.000001)
}

test "one knot gives its level everywhere" {
  expect through([Knot { temperature: 3.0, level: 7.0 }]).level_at(each(2.0, 3.0, 4.0)) == 7.0
}

test "knots may be as close, and their levels as far apart, as floats allow" {
  cliff = through([
    Knot { temperature: 0.0, level: 1e19 },
    Knot { temperature: 1e-323, level: 1e-19 },
    Knot { temperature: 1.0, level: 1e19 },
  ])

  expect cliff.level_at(5e-324) == 5e18 and cliff.level_at(1e-323) == 1e-19
}
