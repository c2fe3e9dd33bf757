import ./points { TooLarge }
import ./specific_heats
import ./specimens { point_at }

// The calibrated range is from 19 to 21.
fn calibration_by(factor: Milligrams) -> Calibration {
  flat = specific_heats.parse("temperature,specific_heat\n0,1\n50,1\n")
  calibration.fit([point_at(20.0, 1.0)], flat, factor)
}

test "in the range, the heat capacity and the reversing part are multiplied by the factor" {
  point = apply([point_at(20.0, 2.0)], calibration_by(1.25), none)[0]
  expect point.heat_capacity == some(2.5) and point.calibration_factor == some(1.25)
  expect point.total == 3 and point.reversing == 1.25 and point.non_reversing == 1.75
}

test "outside the range, a row stays with no heat capacity, and is still divided by the mass" {
  curve = apply([point_at(21.000001, 2.0), point_at(21.0, 2.0)], calibration_by(1.25), 2.0)
  expect curve.map(point => point.heat_capacity) == [none, some(1.25)]
  expect curve[0].calibration_factor is none
  expect curve[0].total == 1.5 and curve[0].reversing == 0 and curve[0].non_reversing == 1.5
}

test "a point in the range has a factor, even with no heat capacity" {
  point = apply([point_at(19.0, none)], calibration_by(1.25), none)[0]
  expect point.heat_capacity is none and point.calibration_factor == some(1.25)
}

test "only the results are rounded" {
  point = apply([point_at(20.0, 2.0)], calibration_by(1e-7), 1e-6)[0]
  expect point.calibration_factor == some(0) and point.heat_capacity == some(0.2)
}

test "only the results have to be small enough to write" {
  large = point_at(20.0, 1e12)
  expect apply([large], calibration_by(64.0), none) fails TooLarge { .. }
  expect apply([large], calibration_by(64.0), 64.0)[0].heat_capacity == large.heat_capacity
}

test "a factor that's too large to write is refused, whatever it multiplies" {
  point = point_at(20.0, each(none, some(0.0), some(1.0)))
  factor = each(1e13, F64.max_value())
  expect apply([point], calibration_by(factor), factor) fails TooLarge { .. }
}

test "a curve that's wholly outside the range is refused, ahead of a result that's too large" {
  curve = [point_at(18.999999, 2.0), point_at(21.000001, 2.0)]
  expect apply(curve, calibration_by(1.25), each(none, some(1e-300))) fails NothingInRange {
    range: Range { low: 19, high: 21 },
  }
}
