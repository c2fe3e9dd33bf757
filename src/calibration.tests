import ./specific_heats
import ./specimens { modulated_point, point_at }

// A standard of 2 mg, whose specific heat is 1 J/(g K) up to 20 degrees, and 3 at 30 degrees.
// Unless a period is given, a disturbed point takes no neighbors with it.
fn fitted(standard: [Point], samples_per_period: Size = 0) -> Calibration {
  heats = specific_heats.parse("temperature,specific_heat\n-10,1\n20,1\n30,3\n")
  fit(standard, samples_per_period, heats, 2.0)
}

fn is_near(factor: F64?, expected: F64) -> Bool {
  factor is some(known) and (known - expected).abs() <= 1e-15 * expected
}

test "a degree's factor is the ratio of its sums, and not the mean of its ratios" {
  // The known heat capacities are 3.9 and 4.1 mJ/K.
  expect is_near(fitted([point_at(24.75, 1.0), point_at(25.25, 4.0)]).factor_at(25), 1.6)
}

test "a point belongs to its nearest degree, and a half goes up" {
  (temperature, degree) =
    each((-1.5, -1), (-0.500001, -1), (-0.5, 0), (0.499999, 0), (0.5, 1), (2.5, 3))
  expect fitted([point_at(temperature, 1.0)]).range == Range { low: degree - 1, high: degree + 1 }
}

test "the factor is on a line across a gap, and flat for one degree beyond each end" {
  // The standard comes back to a degree that it had left.
  gapped = fitted([
    point_at(2.0, 1.0),
    point_at(-2.0, 2.0),
    point_at(2.0, 1.0 / 3.0),
    point_at(2.0, 2.0 / 3.0),
  ])
  expect gapped.factor_at(-3.000001) is none and gapped.factor_at(3.000001) is none
  expect is_near(gapped.factor_at(-3), 1.0) and is_near(gapped.factor_at(-2), 1.0)
  expect is_near(gapped.factor_at(0.5), 2.25)
  expect is_near(gapped.factor_at(2), 3.0) and is_near(gapped.factor_at(3), 3.0)
}

test "a point is usable at the table's ends" {
  expect fitted([point_at(30.0, 1.0), point_at(-10.0, 1.0)]).range == Range { low: -11, high: 31 }
}

test "a point outside the table, or without a heat capacity above zero, counts for nothing" {
  useless = each(
    point_at(-10.000001, 5.0),
    point_at(30.000001, 5.0),
    point_at(30.0, none),
    modulated_point(30.0, 1.0, 1),  // Its amplitude is steady, but within the floor.
    point_at(30.0, 4e-7),
  )

  usable = point_at(29.9, 1.0)
  expect fitted([useless]) fails NoUsablePoint { .. }
  expect fitted([useless, usable]) == fitted([usable])
}

test "a point that isn't steady counts for nothing" {
  standard = [point_at(1.0, 1.0), point_at(2.0, 1.0), modulated_point(3.0, 2.0, 0)]
  expect fitted(standard, 1) == fitted(standard[..1])
  expect fitted(standard, 2) fails NoUsablePoint { .. }
}

test "a long hold's factor is as exact as one point's" {
  point = point_at(20.3, 0.1)
  expect is_near(fitted(List.filled(100_000, point)).factor_at(20), 21.2)
}

test "degrees may be any distance apart" {
  wide = specific_heats.parse("temperature,specific_heat\n-1e12,1e12\n1e12,1e-12\n")
  calibration = fit([point_at(1e12, 1.0), point_at(-1e12, 1e-6)], 0, wide, 1.0)
  expect is_near(calibration.factor_at(-1_000_000_000_001), 1e18)
  expect is_near(calibration.factor_at(0), 5e17)
  expect is_near(calibration.factor_at(1_000_000_000_001), 1e-12)
  expect calibration.factor_at(1_000_000_000_001.000001) is none
}
