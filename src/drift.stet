// Compares a run's elapsed times with an even clock, since the Fourier object only counts samples.
must only panic explicitly

// How late sample `at` is, by a clock that starts with the run and ticks every `step`.
spec fn lag_of(elapsed: [F64], step: F64, at: Int) -> F64 {
  require 0 <= at < elapsed.size

  elapsed[at] - elapsed[0] - step * F64(at)
}

// Whether counting steps gives the time between any two samples to within `tolerance`, if they're
// at most `reach` steps apart.
pub spec fn keeps_time(elapsed: [F64], step: F64, reach: Int, tolerance: F64) -> Bool {
  every a in 0..elapsed.size {
    every b in 0..elapsed.size {
      if -reach <= a - b <= reach {
        lag_of(elapsed, step, a) - lag_of(elapsed, step, b) <= tolerance
      }
    }
  }
}

// Returns a sample whose next `reach` steps don't keep time, or none if the whole run does.
pub fn find_drift(elapsed: [F64], step: F64, reach: Size, tolerance: F64) -> Size? {
  require reach >= 1
  claim (result is none) == keeps_time(elapsed, step, reach, tolerance)
  claim if result is some(first) { first < elapsed.size }

  lags = List.filled_by(elapsed.size, at => elapsed[at] - elapsed[0] - step * F64(at))
  var start = 0
  while start < lags.size {
    invariant start >= 0 and are_close_to_earlier(lags, 0, start, reach, tolerance)

    if find_drift_in_block(lags, start, reach, tolerance) is some(first) { return first }
    start += reach
  }

  none
}

// Whether each lag in `start..end` is close to itself and to the `reach` lags before it.
spec fn are_close_to_earlier(
  lags: [F64],
  start: Size,
  end: Int,
  reach: Size,
  tolerance: F64,
) -> Bool {
  every late in start..min(end, lags.size) {
    every early in max(late - reach, 0)..late + 1 { are_close(lags[early], lags[late], tolerance) }
  }
}

// Comparing every pair would take too long. So this takes a block of `reach` samples, and compares
// each sample with just the extremes of the part of the block that it can reach.
fn find_drift_in_block(lags: [F64], start: Size, reach: Size, tolerance: F64) -> Size? {
  require start < lags.size, reach >= 1
  claim (result is none) == are_close_to_earlier(lags, start, start + reach, reach, tolerance)
  claim if result is some(first) { first < lags.size }

  var least = start, most = start
  for end in start..start + reach {
    spec seen = min(end, lags.size)

    invariant start <= least <= max(start, seen - 1) and start <= most <= max(start, seen - 1)
    invariant every at in start..seen { lags[least] <= lags[at] <= lags[most] }
    invariant every late in start..seen {
      every early in max(late - reach, 0)..late + 1 {
        if early >= start or early < end - reach { are_close(lags[early], lags[late], tolerance) }
      }
    }

    first = max(end - reach, 0)
    last = min(end, lags.size - 1)
    if lags[last] < lags[least] { least = last }
    if lags[last] > lags[most] { most = last }
    if not (is_close_to_all(lags[first], lags[least], lags[most], tolerance)
        and is_close_to_all(lags[last], lags[least], lags[most], tolerance)) {
      return first
    }
  }

  none
}

fn are_close(a: F64, b: F64, tolerance: F64) -> Bool { a - b <= tolerance and b - a <= tolerance }

// Whether `lag` is close to everything from `low` to `high`.
fn is_close_to_all(lag: F64, low: F64, high: F64, tolerance: F64) -> Bool {
  claim every other: F64 {
    if result and low <= other <= high { are_close(lag, other, tolerance) }
  }

  are_close(lag, low, tolerance) and are_close(lag, high, tolerance)
}
