// Calibrates a finished curve, and divides it by the sample's mass.
must only panic explicitly

import ./calibration { Calibration, Factor, Milligrams, Range }
import ./points { Point, TooLarge, Value, is_written_as }

pub data NothingInRange { range: Range }

pub NothingInRange is Shown {
  fn text(self) -> Text {
    "no point of the sample is in the calibrated range, which is from {@range.low} to "
      + "{@range.high}. Are both runs on the same temperature scale?"
  }
}

// What calibration does to a point.
type Correction = uncalibrated | out_of_range | factor(Factor)

// Whether `after` is `before * factor / mass`, to the nearest millionth.
spec fn is_scaled(before: Value, after: Value, factor: F64, mass: F64) -> Bool {
  F64(after.units) == (F64(before.units) * factor / mass).round()
}

// Whether only a mass has changed the total and the heat flow's amplitude, and nothing has changed
// the time, the temperature or its amplitude.
spec fn keeps_measurements(before: Point, after: Point, mass: Milligrams?) -> Bool {
  after.time == before.time
    and after.temperature == before.temperature
    and after.temperature_amplitude == before.temperature_amplitude
    and if mass is some(milligrams) {
      is_scaled(before.total, after.total, 1.0, milligrams)
        and is_scaled(before.heat_flow_amplitude, after.heat_flow_amplitude, 1.0, milligrams)
    } else {
      after.total == before.total and after.heat_flow_amplitude == before.heat_flow_amplitude
    }
}

// Whether the heat capacity and the reversing part are scaled, and neither is lost, made up or
// turned around.
spec fn has_scaled_split(before: Point, after: Point, factor: F64, mass: F64) -> Bool {
  capacity = before.heat_capacity else return after.heat_capacity is none
  after.heat_capacity is some(new_capacity)
    and is_scaled(capacity, new_capacity, factor, mass)
    and is_scaled(before.reversing, after.reversing, factor, mass)
    and (before.reversing < 0 or after.reversing >= 0)
    and (before.reversing > 0 or after.reversing <= 0)
}

spec fn is_corrected(
  before: Point,
  after: Point,
  correction: Correction,
  mass: Milligrams?,
) -> Bool {
  match correction {
    :uncalibrated => has_scaled_split(before, after, 1.0, mass else 1.0)
    :out_of_range => after.heat_capacity is none and after.calibration_factor is none
    :factor(factor) => has_scaled_split(before, after, factor, mass else 1.0)
      and after.calibration_factor is some(written)
      and is_written_as(factor, written)
  }
}

// Whether `after` is `before`, with the factor at its own temperature and the sample's mass.
spec fn is_result_of(before: Point, after: Point, fitted: Calibration?, mass: Milligrams?) -> Bool {
  keeps_measurements(before, after, mass)
    and is_corrected(before, after, correction_of(before, fitted), mass)
}

// The curve is changed in place, since a long run's takes most of the program's memory.
pub fn apply(take curve: List<Point>, fitted: Calibration?, mass: Milligrams?) -> List<Point> {
  claim if fitted is none and mass is none { succeeds and identical(result, old curve) }
  claim if succeeds { result.size == (old curve).size }
  claim if succeeds and (fitted is not none or mass is not none) {
    every at, point in result { is_result_of((old curve)[at], point, fitted, mass) }
  }

  // Calibration never extrapolates.
  claim if succeeds and fitted is some(known) {
    every point in result {
      if calibration.is_in_range(point.temperature, known.range) {
        point.calibration_factor is not none
      } else {
        point.calibration_factor is none and point.heat_capacity is none and point.reversing == 0
      }
    }
  }

  claim (fails NothingInRange { .. })
    == (fitted is some(known)
      and every point in old curve { not calibration.is_in_range(point.temperature, known.range) })

  if fitted is none and mass is none { return curve }
  if fitted is some(known) and curve.all(point => known.factor_at(point.temperature) is none) {
    fail NothingInRange { range: known.range }
  }

  for at in 0..curve.size {
    curve[at] = scale(curve[at], correction_of(curve[at], fitted), mass)
  }

  curve
}

fn correction_of(point: Point, fitted: Calibration?) -> Correction {
  claim (result is :uncalibrated) == (fitted is none)
  claim if fitted is some(known) and result is :factor(factor) {
    known.factor_at(point.temperature) == some(factor)
  }

  some(known) = fitted else return :uncalibrated
  if known.factor_at(point.temperature) is some(factor) { :factor(factor) } else { :out_of_range }
}

// Whether a point's numbers and its factor are still within 4e12 once they're scaled. A Value ends
// at about 9.22e12, so that leaves room to take the reversing part from the total.
spec fn stays_small(point: Point, correction: Correction, mass: F64) -> Bool {
  factor = if correction is :factor(given) { given } else { 1.0 }
  factor <= 4e12
    and is_small(point.total, 1.0, mass)
    and is_small(point.heat_flow_amplitude, 1.0, mass)
    and is_small(point.reversing, factor, mass)
    and is_small(point.heat_capacity else 0, factor, mass)
}

// This counts in millionths, in which 4e12 is 4e18.
spec fn is_small(value: Value, factor: F64, mass: F64) -> Bool {
  (F64(value.units) * factor / mass).abs() <= 4e18
}

// Calibrates a point, and divides it by the sample's mass if there is one. Each result is rounded
// once, after both.
fn scale(point: Point, correction: Correction, mass: Milligrams?) -> Point {
  claim if stays_small(point, correction, mass else 1.0) { succeeds }
  claim if succeeds { keeps_measurements(point, result, mass) }
  claim if succeeds { is_corrected(point, result, correction, mass) }

  scale_if_it_fits(point, correction, mass) else fail TooLarge { time: F64(point.time) }
}

fn scale_if_it_fits(point: Point, correction: Correction, mass: Milligrams?) -> Point? {
  var factor: Factor = 1.0, calibration_factor: Value? = none
  if correction is :factor(given) {
    factor = given
    calibration_factor = try points.rounded(given)
  }

  var heat_capacity: Value? = none, reversing: Value = 0
  if point.heat_capacity is some(capacity) and correction is not :out_of_range {
    heat_capacity = try scaled(capacity, factor, mass else 1.0)
    reversing = try scaled(point.reversing, factor, mass else 1.0)
  }

  var total = point.total, heat_flow_amplitude = point.heat_flow_amplitude
  if mass is some(milligrams) {
    total = try scaled(total, 1.0, milligrams)
    heat_flow_amplitude = try scaled(heat_flow_amplitude, 1.0, milligrams)
  }

  // So the total leaves room to take the reversing part from it.
  prove if is_small(point.total, 1.0, mass else 1.0) {
    -4_100_000_000_000 <= total <= 4_100_000_000_000
  }

  point.with_results(total, reversing, heat_capacity, heat_flow_amplitude, calibration_factor)
}

// Returns none if the result doesn't fit in a Value. Working in millionths saves two roundings,
// which would show in a large value's last places.
fn scaled(value: Value, factor: Factor, mass: Milligrams) -> Value? {
  claim if result is some(after) { is_scaled(value, after, factor, mass) }
  claim if result is some(after) { (value < 0 or after >= 0) and (value > 0 or after <= 0) }

  // This adds a generous 0.1e12 for rounding, and the difference of two such results still fits.
  claim if is_small(value, factor, mass) {
    result is some(after) and -4_100_000_000_000 <= after <= 4_100_000_000_000
  }

  millionths = F64(value.units) * factor / mass
  prove value < 0 or not (millionths < 0.0) by {
    prove value < 0 or not (F64(value.units) * factor < 0.0)
  }

  prove value > 0 or not (millionths > 0.0) by {
    prove value > 0 or not (F64(value.units) * factor > 0.0)
  }

  Value.units(try millionths.round().to_int())
}
