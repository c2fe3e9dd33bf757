// Calibrates a finished curve, and divides it by the sample's mass.
must only panic explicitly

import ./calibration { Calibration, Range }
import ./points { Correction, Milligrams, Point }

pub data NothingInRange { range: Range }

pub NothingInRange is Shown {
  fn text(self) -> Text {
    "no point of the sample is in the calibrated range, which is from {@range.low} to "
      + "{@range.high}. Are both runs on the same temperature scale?"
  }
}

// Whether `after` is `before`, with the factor at its own temperature and the sample's mass.
spec fn is_result_of(before: Point, after: Point, fitted: Calibration?, mass: Milligrams?) -> Bool {
  points.keeps_measurements(before, after, mass)
    and points.is_corrected(before, after, correction_of(before, fitted), mass)
}

// The curve is changed in place, since a long run's takes most of the program's memory.
pub fn apply(take curve: List<Point>, fitted: Calibration?, mass: Milligrams?) -> List<Point> {
  claim if fitted is none and mass is none { succeeds and identical(result, old curve) }
  claim if succeeds { result.size == (old curve).size }
  claim if succeeds and (fitted is not none or mass is not none) {
    every at, point in result { is_result_of((old curve)[at], point, fitted, mass) }
  }

  // Calibration never extrapolates.
  claim if succeeds and fitted is some(known) {
    every point in result {
      if calibration.is_in_range(point.temperature, known.range) {
        point.calibration_factor is not none
      } else {
        point.calibration_factor is none and point.heat_capacity is none and point.reversing == 0
      }
    }
  }

  claim (fails NothingInRange { .. })
    == (fitted is some(known)
      and every point in old curve { not calibration.is_in_range(point.temperature, known.range) })

  if fitted is none and mass is none { return curve }
  if fitted is some(known) and curve.all(point => known.factor_at(point.temperature) is none) {
    fail NothingInRange { range: known.range }
  }

  for at in 0..curve.size {
    curve[at] = points.scale(curve[at], correction_of(curve[at], fitted), mass)
  }

  curve
}

fn correction_of(point: Point, fitted: Calibration?) -> Correction {
  claim (result is :uncalibrated) == (fitted is none)
  claim if fitted is some(known) and result is :factor(factor) {
    known.factor_at(point.temperature) == some(factor)
  }

  some(known) = fitted else return :uncalibrated
  if known.factor_at(point.temperature) is some(factor) { :factor(factor) } else { :out_of_range }
}
