// Counts the modulation's period in samples, and chooses a window of whole periods.
must only panic explicitly

import ./drift
import ./fourier { min_periods, min_samples_per_period }
import ./runs { Timeline }
import ./timing { mean_tolerance, sample_tolerance, slip_tolerance, with_margin }

pub type Seconds = F64 where it > 0.0 and it.is_finite(), "has to be above 0"
pub type Periods = Int where it >= min_periods, "has to be at least 2"

pub type Window {
  pub readonly size: Size,  // in samples
  pub readonly periods: Periods,
  pub readonly samples_per_period: Size,
  pub readonly period: Seconds,
}
  claim @size == @periods * @samples_per_period and @samples_per_period >= min_samples_per_period

// `start` is the clock's time where the trouble starts.
pub type Problem =
  | shorter_than_a_period
  | too_few_samples(per_period: F64)
  | fractional_period(samples: F64)
  | rate_drifts(start: F64)
  | too_long(max_periods: Int)
  | window_slips(start: F64, periods: F64)
  | window_wanders(start: F64)

pub Problem is Shown {
  fn text(self) -> Text {
    match self {
      :shorter_than_a_period => "the run is shorter than one period"
      :too_few_samples(samples) =>
        "a period is {samples.to_fixed(3)} samples, and has to be at least {min_samples_per_period}"
      :fractional_period(samples) =>
        "a period is {samples.to_fixed(3)} samples, and has to be a whole number"
      :rate_drifts(start) => "the sampling rate drifts in the period that starts at {start} s"
      :too_long(max_periods) =>
        "the window is longer than the run, which has {max_periods.with_noun("whole period")}"
      :window_slips(start, periods) =>
        "the window that starts at {start} s spans {periods.to_fixed(3)} periods, and has to span "
          + "a whole number. Try a shorter one"
      :window_wanders(start) =>
        "the sampling rate drifts too far within a window, after {start} s. Try a shorter one"
    }
  }
}

// The time from the run's first sample to its last.
spec fn length_of(elapsed: [F64]) -> F64 {
  if elapsed.size < 2 { 0.0 } else { elapsed[elapsed.size - 1] - elapsed[0] }
}

// The run's mean step in time.
spec fn step_of(elapsed: [F64]) -> F64 {
  if elapsed.size < 2 { 0.0 } else { length_of(elapsed) / F64(elapsed.size - 1) }
}

// Whether `period` is `samples` steps of the run: to within 0.1% on average, and to within a
// quarter of a step both on average and over any period, or any part of one.
pub spec fn is_period_of(elapsed: [F64], period: F64, samples: Size) -> Bool {
  step = step_of(elapsed)
  exact = period / step
  miss = (exact - F64(samples)).abs()
  tolerance = with_margin(0.25 * step, length_of(elapsed))
  3 <= samples <= elapsed.size
    and miss <= with_margin(0.001 * exact, exact)
    and miss <= with_margin(0.25, exact)
    and drift.keeps_time(elapsed, period / F64(samples), samples, tolerance)
}

// Whether each window of `size` samples is `periods` periods to within a tenth of one, both from
// end to end and between any two of its samples.
pub spec fn spans_whole_periods(elapsed: [F64], period: F64, periods: Periods, size: Int) -> Bool {
  tolerance = with_margin(0.1 * period, length_of(elapsed))
  lasts_whole_periods(elapsed, period, periods, size)
    and drift.keeps_time(elapsed, period / F64(size / periods), size - 1, tolerance)
}

spec fn lasts_whole_periods(elapsed: [F64], period: F64, periods: Int, size: Int) -> Bool {
  1 <= size <= elapsed.size and every first in 0..elapsed.size - size + 1 {
    duration = elapsed[first + size - 1] - elapsed[first] + step_of(elapsed)
    (duration / period - F64(periods)).abs() <= with_margin(0.1, length_of(elapsed) / period)
  }
}

pub fn choose(timeline: Timeline, period: Seconds, periods: Periods) -> Window {
  spec elapsed = timeline.elapsed
  claim if succeeds { result.periods == periods and result.size <= elapsed.size }

  claim if succeeds {
    result.period == period and is_period_of(elapsed, period, result.samples_per_period)
  }

  // However long a window is, the clock agrees with the count of its periods.
  claim if succeeds { spans_whole_periods(elapsed, period, periods, result.size) }

  // Every such window that fits is accepted.
  claim every samples: Size {
    if is_period_of(elapsed, period, samples) {
      succeeds == spans_whole_periods(elapsed, period, periods, periods * samples)
    }
  }

  // A window is only called too long if it is.
  claim every count_samples returned samples {
    (fails :too_long(_)) == (periods * samples > elapsed.size)
  }

  claim if succeeds {
    last count_samples returned samples and samples == result.samples_per_period
  }

  samples_per_period = count_samples(timeline, period)
  max_periods = timeline.size() / samples_per_period
  if periods > max_periods { fail Problem.too_long(max_periods) }
  window = Window { size: periods * samples_per_period, periods, samples_per_period, period }
  check_slip(timeline, window)
  window
}

fn check_slip(timeline: Timeline, window: Window) {
  require 2 <= window.size <= timeline.size()
  claim succeeds
    == spans_whole_periods(timeline.elapsed, window.period, window.periods, window.size)

  elapsed = timeline.elapsed
  step = mean_step(elapsed)
  max_slip = with_margin(slip_tolerance, length(elapsed) / window.period)
  for first in 0..elapsed.size - window.size + 1 {
    spanned = (elapsed[first + window.size - 1] - elapsed[first] + step) / window.period
    if not ((spanned - F64(window.periods)).abs() <= max_slip) {
      fail Problem.window_slips(timeline.clock_times[first], spanned)
    }
  }

  // A window can also slip and then slip back.
  counted_step = window.period / F64(window.samples_per_period)
  tolerance = with_margin(slip_tolerance * window.period, length(elapsed))
  if drift.find_drift(elapsed, counted_step, window.size - 1, tolerance) is some(first) {
    fail Problem.window_wanders(timeline.clock_times[first])
  }
}

fn length(elapsed: [F64]) -> F64 {
  require elapsed.size >= 2

  elapsed[elapsed.size - 1] - elapsed[0]
}

fn mean_step(elapsed: [F64]) -> F64 {
  require elapsed.size >= 2

  length(elapsed) / F64(elapsed.size - 1)
}

// Returns how many samples a period has, if that's the same whole number throughout the run.
fn count_samples(timeline: Timeline, period: Seconds) -> Size {
  claim if succeeds {
    result >= min_samples_per_period and is_period_of(timeline.elapsed, period, result)
  }

  claim every samples: Size {
    if is_period_of(timeline.elapsed, period, samples) { succeeds and result == samples }
  } by {
    if is_period_of(timeline.elapsed, period, samples) {
      rounds_to_nearest(period / step_of(timeline.elapsed), samples)
    }
  }

  elapsed = timeline.elapsed
  if elapsed.size < 2 { fail Problem.shorter_than_a_period }
  step = mean_step(elapsed)
  exact = period / step
  whole = exact.round().to_int(0, elapsed.size) else fail Problem.shorter_than_a_period
  if whole < min_samples_per_period { fail Problem.too_few_samples(exact) }
  miss = (exact - F64(whole)).abs()
  if not (miss <= with_margin(mean_tolerance * exact, exact)
      and miss <= with_margin(sample_tolerance, exact)) {
    fail Problem.fractional_period(exact)
  }

  tolerance = with_margin(sample_tolerance * step, length(elapsed))
  if drift.find_drift(elapsed, period / F64(whole), whole, tolerance) is some(first) {
    fail Problem.rate_drifts(timeline.clock_times[first])
  }

  whole
}

proof fn rounds_to_nearest(number: F64, whole: Size) {
  require whole <= 1 << 48, (number - F64(whole)).abs() <= 0.26
  claim number.round().to_int() == some(whole)

  prove 0.0 <= F64(whole) <= 3e14
  prove -1.0 <= number <= 4e14
  prove (number.round() - F64(whole)).abs() <= 0.9
}
