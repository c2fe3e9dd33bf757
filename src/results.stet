// Puts the steps in order: the sample's analysis, and then any calibration and mass.
must only panic explicitly

import ./analysis { Method, analyze }
import ./calibration { Milligrams }
import ./points { Point }
import ./scaling
import ./standards { Standard, calibrate }

// The points to print for the sample's run.
pub fn of_sample(
  input: [u8],
  standard: Standard?,
  method: Method,
  mass: Milligrams?,
) -> List<Point> {
  claim before calibrate(given, used) {
    identical(some(given), standard) and identical(used, method)
  }

  claim before scaling.apply(curve, fitted, divisor) {
    (any analyze(text, used) returned analyzed {
      text == input and identical(used, method) and identical(analyzed.curve, curve)
    })
      and (fitted is none) == (standard is none)
      and (fitted is none or any calibrate returned found { identical(fitted, some(found)) })
      and divisor == mass
  }

  claim if succeeds {
    last scaling.apply returned scaled and identical(result, scaled)
  }

  claim if succeeds {
    every point in result { points.keeps_to_floor(point, method.noise_floor) }
  }

  curve = analyze(input, method).curve
  fitted = if standard is some(given) { some(calibrate(given, method)) } else { none }
  scaling.apply(curve, fitted, mass)
}
