// A slow and obvious version of the analysis, for tests to compare with.
import math { tau }
import ./fourier { Fit }

// The sine and cosine sums of one window, once the moving average is taken away.
fn plain_sums(samples: [F64], period: Int) -> (F64, F64) {
  var sine = 0.0, cosine = 0.0
  for at in 0..samples.size - period {
    around = samples[at..at + period + 1]
    average = (around[1..].sum() + around[..period].sum()) / F64(2 * period)
    middle = if period % 2 == 0 {
      around[period / 2]
    } else {
      (around[period / 2] + around[period / 2 + 1]) / 2.0
    }

    angle = tau * (F64(at) + F64(period) / 2.0) / F64(period)
    sine += (middle - average) * angle.sin()
    cosine += (middle - average) * angle.cos()
  }

  (sine, cosine)
}

// When the modulation peaks, in cycles after the window's first sample.
pub fn plain_phase(samples: [F64], period: Int) -> F64 {
  (sine, cosine) = plain_sums(samples, period)
  sine.atan2(cosine) / tau
}

// How far apart two places in a cycle are, the shorter way round.
pub fn cycles_apart(a: F64, b: F64) -> F64 { (a - b - (a - b).round()).abs() }

// The C object's analysis of one window, with every sum written out.
pub fn plain_fit(samples: [F64], period: Int) -> Fit {
  count = samples.size - period
  (sine, cosine) = plain_sums(samples, period)
  shrinkage = if period % 2 == 0 { 1.0 } else { (tau / F64(2 * period)).cos() }
  Fit {
    mean: samples.sum() / F64(samples.size),
    slope: (samples[count..].sum() - samples[..period].sum()) / F64(period * count),
    amplitude: 2.0 * sine.hypot(cosine) / F64(count) / shrinkage,
  }
}

// The numbers in one window's row, from README.md's definitions, if exotherms point down.
pub fn plain_row(
  times: [F64],
  temperatures: [F64],
  heat_flows: [F64],
  samples_per_period: Int,
) -> List<F64> {
  step = times[1] - times[0]
  temperature = plain_fit(temperatures, samples_per_period)
  heat_flow = plain_fit(heat_flows, samples_per_period)
  omega = tau / (step * F64(samples_per_period))
  heat_capacity = heat_flow.amplitude / (omega * temperature.amplitude)
  reversing = heat_capacity * temperature.slope / step
  [
    times.sum() / F64(times.size),
    temperature.mean,
    heat_flow.mean,
    reversing,
    heat_flow.mean - reversing,
    heat_capacity,
    temperature.amplitude,
    heat_flow.amplitude,
  ]
}

// Whether README.md's rule refuses these temperatures for their period, with the default floor.
pub fn plain_is_refused(temperatures: [F64], period: Int, periods: Int) -> Bool {
  size = period * periods
  var shifts = List<F64>()
  for first in 0..temperatures.size - size - period + 1 {
    early = temperatures[first..first + size]
    late = temperatures[first + period..first + period + size]
    if min(plain_fit(early, period).amplitude, plain_fit(late, period).amplitude) >= 0.0100005 {
      shifts.push(cycles_apart(plain_phase(early, period), plain_phase(late, period)))
    }
  }

  shifts.count(shift => shift > 1.0 / 50.0) > shifts.count(shift => shift <= 1.0 / 50.0)
}
