// Calibrates a finished curve, and divides it by the sample's mass.
must only panic explicitly

import ./calibration { Calibration, Range }
import ./points { Correction, Milligrams, Point }

pub data NothingInRange { range: Range }

pub NothingInRange is Shown {
  fn text(self) -> Text {
    "no point of the sample is in the calibrated range, which is from {@range.low} to "
      + "{@range.high}. Are both runs on the same temperature scale?"
  }
}

// The curve is changed in place, since a long run's takes most of the program's memory.
pub fn apply(take curve: List<Point>, fitted: Calibration?, mass: Milligrams?) -> List<Point> {
  if fitted is none and mass is none { return curve }
  if fitted is some(known) and curve.all(point => known.factor_at(point.temperature) is none) {
    fail NothingInRange { range: known.range }
  }

  for at in 0..curve.size {
    curve[at] = points.scale(curve[at], correction_of(curve[at], fitted), mass)
  }

  curve
}

fn correction_of(point: Point, fitted: Calibration?) -> Correction {
  some(known) = fitted else return :uncalibrated
  if known.factor_at(point.temperature) is some(factor) { :factor(factor) } else { :out_of_range }
}
