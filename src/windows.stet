// Counts the modulation's period in samples, and chooses a window of whole periods.
must only panic explicitly

import ./fourier { min_periods, min_samples_per_period }

// Clocks drift and times are rounded, so a period may miss a whole number of samples by a little:
// by this share of itself on average, and by this many samples anywhere in the run.
const mean_tolerance = 0.001
const sample_tolerance = 0.25

pub type Seconds = F64 where it > 0.0 and it.is_finite(), "has to be above 0"
pub type Periods = Int where it >= min_periods, "has to be at least 2"

pub type Window {
  pub readonly size: Size,  // in samples
  pub readonly periods: Periods,
  pub readonly samples_per_period: Size,
  pub readonly period: Seconds,
}
  claim @size == @periods * @samples_per_period and @samples_per_period >= min_samples_per_period

pub type Problem =
  | shorter_than_a_period
  | too_few_samples(per_period: F64)
  | fractional_period(samples: F64)
  | rate_drifts(time: F64)
  | too_long(max_periods: Int)

pub Problem is Shown {
  fn text(self) -> Text {
    match self {
      :shorter_than_a_period => "the run is shorter than one period"
      :too_few_samples(samples) =>
        "a period is {samples.to_fixed(3)} samples, and has to be at least {min_samples_per_period}"
      :fractional_period(samples) =>
        "a period is {samples.to_fixed(3)} samples, and has to be a whole number"
      :rate_drifts(time) => "the sampling rate drifts in the period that starts at {time} s"
      :too_long(max_periods) =>
        "the window is longer than the run, which has {max_periods.with_noun("whole period")}"
    }
  }
}

// `times` are those of a run's samples.
pub fn choose(times: [F64], period: Seconds, periods: Periods) -> Window {
  claim if succeeds { result.periods == periods and result.size <= times.size }

  // A window is only called too long if it is.
  claim every count_samples returned samples { succeeds == (periods * samples <= times.size) }
  claim if succeeds {
    last count_samples returned samples and samples == result.samples_per_period
  }

  samples_per_period = count_samples(times, period)
  max_periods = times.size / samples_per_period
  if periods > max_periods { fail Problem.too_long(max_periods) }
  Window { size: periods * samples_per_period, periods, samples_per_period, period }
}

// Returns how many samples a period has, if that's the same whole number throughout the run.
fn count_samples(times: [F64], period: Seconds) -> Size {
  claim if succeeds { result >= min_samples_per_period }

  if times.size < 2 { fail Problem.shorter_than_a_period }
  step = (times[times.size - 1] - times[0]) / F64(times.size - 1)
  exact = period / step
  whole = exact.round().to_int(0, times.size) else fail Problem.shorter_than_a_period
  if whole < min_samples_per_period { fail Problem.too_few_samples(exact) }
  if (exact - F64(whole)).abs() > min(mean_tolerance * exact, sample_tolerance) {
    fail Problem.fractional_period(exact)
  }

  for first in 0..times.size - whole {
    error = times[first + whole] - times[first] - period
    if error.abs() > sample_tolerance * step { fail Problem.rate_drifts(times[first]) }
  }

  whole
}
