// Compares a run's times with an even clock, since the Fourier object only counts samples.
must only panic explicitly

// How late sample `at` is, by a clock that starts with the run and ticks every `step`.
spec fn lag_of(times: [F64], step: F64, at: Int) -> F64 {
  require 0 <= at < times.size

  times[at] - times[0] - step * F64(at)
}

// Whether counting steps gives the time between any two samples to within `tolerance`, if they're
// at most `reach` steps apart.
pub spec fn keeps_time(times: [F64], step: F64, reach: Int, tolerance: F64) -> Bool {
  every a in 0..times.size {
    every b in 0..times.size {
      if -reach <= a - b <= reach { lag_of(times, step, a) - lag_of(times, step, b) <= tolerance }
    }
  }
}
