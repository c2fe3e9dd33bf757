// Counts the modulation's period in samples, and chooses a window of whole periods.
must only panic explicitly

import ./fourier { min_periods, min_samples_per_period }

// Clocks drift and times are rounded, so a period may miss a whole number of samples by a little:
// by this share of itself on average, and by this many samples anywhere in the run.
const mean_tolerance = 0.001
const sample_tolerance = 0.25

pub type Seconds = F64 where it > 0.0 and it.is_finite(), "has to be above 0"
pub type Periods = Int where it >= min_periods, "has to be at least 2"

pub type Window {
  pub readonly size: Size,  // in samples
  pub readonly periods: Periods,
  pub readonly samples_per_period: Size,
  pub readonly period: Seconds,
}
  claim @size == @periods * @samples_per_period and @samples_per_period >= min_samples_per_period

pub type Problem =
  | shorter_than_a_period
  | too_few_samples(per_period: F64)
  | fractional_period(samples: F64)
  | rate_drifts(time: F64)
  | too_long(max_periods: Int)

pub Problem is Shown {
  fn text(self) -> Text {
    match self {
      :shorter_than_a_period => "the run is shorter than one period"
      :too_few_samples(samples) =>
        "a period is {samples.to_fixed(3)} samples, and has to be at least {min_samples_per_period}"
      :fractional_period(samples) =>
        "a period is {samples.to_fixed(3)} samples, and has to be a whole number"
      :rate_drifts(time) => "the sampling rate drifts in the period that starts at {time} s"
      :too_long(max_periods) =>
        "the window is longer than the run, which has {max_periods.with_noun("whole period")}"
    }
  }
}

// The run's mean step in time.
spec fn step_of(times: [F64]) -> F64 {
  if times.size < 2 { 0.0 } else { (times[times.size - 1] - times[0]) / F64(times.size - 1) }
}

// Whether `period` is `samples` steps of the run: to within 0.1% on average, and to within a
// quarter of a step both on average and from any sample on.
pub spec fn is_period_of(times: [F64], period: F64, samples: Size) -> Bool {
  step = step_of(times)
  miss = (period / step - F64(samples)).abs()
  3 <= samples <= times.size
    and miss <= 0.001 * (period / step)
    and miss <= 0.25
    and every first in 0..times.size - samples {
      (times[first + samples] - times[first] - period).abs() <= 0.25 * step
    }
}

// `times` are those of a run's samples.
pub fn choose(times: [F64], period: Seconds, periods: Periods) -> Window {
  claim if succeeds { result.periods == periods and result.size <= times.size }

  claim if succeeds {
    result.period == period and is_period_of(times, period, result.samples_per_period)
  }

  // A window of a true period is accepted if it fits.
  claim every samples: Size {
    if is_period_of(times, period, samples) { succeeds == (periods * samples <= times.size) }
  }

  // A window is only called too long if it is.
  claim every count_samples returned samples { succeeds == (periods * samples <= times.size) }
  claim if succeeds {
    last count_samples returned samples and samples == result.samples_per_period
  }

  samples_per_period = count_samples(times, period)
  max_periods = times.size / samples_per_period
  if periods > max_periods { fail Problem.too_long(max_periods) }
  Window { size: periods * samples_per_period, periods, samples_per_period, period }
}

// Returns how many samples a period has, if that's the same whole number throughout the run.
fn count_samples(times: [F64], period: Seconds) -> Size {
  claim if succeeds {
    result >= min_samples_per_period and is_period_of(times, period, result)
  }

  claim every samples: Size {
    if is_period_of(times, period, samples) { succeeds and result == samples }
  } by {
    if is_period_of(times, period, samples) { rounds_to_nearest(period / step_of(times), samples) }
  }

  if times.size < 2 { fail Problem.shorter_than_a_period }
  step = (times[times.size - 1] - times[0]) / F64(times.size - 1)
  exact = period / step
  whole = exact.round().to_int(0, times.size) else fail Problem.shorter_than_a_period
  if whole < min_samples_per_period { fail Problem.too_few_samples(exact) }
  miss = (exact - F64(whole)).abs()
  if not (miss <= mean_tolerance * exact and miss <= sample_tolerance) {
    fail Problem.fractional_period(exact)
  }

  for first in 0..times.size - whole {
    error = times[first + whole] - times[first] - period
    if not (error.abs() <= sample_tolerance * step) { fail Problem.rate_drifts(times[first]) }
  }

  whole
}

proof fn rounds_to_nearest(number: F64, whole: Size) {
  require whole <= 1 << 48, (number - F64(whole)).abs() <= 0.25
  claim number.round().to_int() == some(whole)

  prove 0.0 <= F64(whole) <= 3e14
  prove -1.0 <= number <= 4e14
  prove (number.round() - F64(whole)).abs() <= 0.9
}
