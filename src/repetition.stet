// Checks the period against the temperatures. With the right one, the modulation is at the same
// place in its cycle in any two windows that are a period apart.
must only panic explicitly

import ./fourier { Phase }
import ./points { Point }
import ./windows { Window }

const shift_tolerance = 0.02  // of a cycle

pub data DoesNotRepeat { period: F64 }

pub DoesNotRepeat is Shown {
  fn text(self) -> Text {
    "the temperature doesn't repeat every {@period} s. Check --period, or raise --noise-floor if "
      + "much of the run is unmodulated noise"
  }
}

// Whether two phases are more than a fiftieth of a cycle apart, both ways round.
spec fn are_apart(a: Phase, b: Phase) -> Bool {
  (a - b).abs() > 0.02 and 1.0 - (a - b).abs() > 0.02
}

// Whether the point at `first` and the one `samples` later both have a heat capacity.
spec fn is_counted(curve: [Point], samples: Size, first: Int) -> Bool {
  0 <= first < curve.size - samples
    and curve[first].heat_capacity is not none
    and curve[first + samples].heat_capacity is not none
}

spec fn is_shifted(curve: [Point], samples: Size, first: Int) -> Bool {
  is_counted(curve, samples, first) and are_apart(curve[first].phase, curve[first + samples].phase)
}

// Whether more than half of the counted pairs have shifted, if a period is `samples` points.
pub spec fn has_mostly_shifted(curve: [Point], samples: Size) -> Bool {
  firsts = range_list(0, curve.size)
  2 * firsts.count(first => is_shifted(curve, samples, first))
    > firsts.count(first => is_counted(curve, samples, first))
}

pub fn check(curve: [Point], window: Window) {
  claim fails == has_mostly_shifted(curve, window.samples_per_period)

  samples = window.samples_per_period
  var counted = 0, shifted = 0
  for first, point in curve {
    invariant counted == range_list(0, first).count(at => is_counted(curve, samples, at))
    invariant shifted == range_list(0, first).count(at => is_shifted(curve, samples, at))

    later = curve.get(first + samples) else continue
    if point.heat_capacity is none or later.heat_capacity is none { continue }
    counted += 1
    apart = (point.phase - later.phase).abs()
    if min(apart, 1.0 - apart) > shift_tolerance { shifted += 1 }
  }

  if 2 * shifted > counted { fail DoesNotRepeat { period: window.period } }
}
