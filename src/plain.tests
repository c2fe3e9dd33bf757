// A slow and obvious version of the analysis, for tests to compare with.
import math { tau }
import ./fourier { Fit }
import ./points { Point, Value }

// The sine and cosine sums of one window, once the moving average is taken away.
fn plain_sums(samples: [F64], samples_per_period: Int) -> (F64, F64) {
  var sine = 0.0, cosine = 0.0
  for at in 0..samples.size - samples_per_period {
    around = samples[at..at + samples_per_period + 1]
    average = (around[1..].sum() + around[..samples_per_period].sum()) / F64(2 * samples_per_period)
    middle = if samples_per_period % 2 == 0 {
      around[samples_per_period / 2]
    } else {
      (around[samples_per_period / 2] + around[samples_per_period / 2 + 1]) / 2.0
    }

    angle = tau * (F64(at) + F64(samples_per_period) / 2.0) / F64(samples_per_period)
    sine += (middle - average) * angle.sin()
    cosine += (middle - average) * angle.cos()
  }

  (sine, cosine)
}

// When the modulation peaks, in cycles after the window's first sample.
pub fn plain_phase(samples: [F64], samples_per_period: Int) -> F64 {
  (sine, cosine) = plain_sums(samples, samples_per_period)
  sine.atan2(cosine) / tau
}

// How far apart two places in a cycle are, the shorter way round.
pub fn cycles_apart(a: F64, b: F64) -> F64 { (a - b - (a - b).round()).abs() }

// The C object's analysis of one window, with every sum written out.
pub fn plain_fit(samples: [F64], samples_per_period: Int) -> Fit {
  count = samples.size - samples_per_period
  (sine, cosine) = plain_sums(samples, samples_per_period)
  shrinkage = if samples_per_period % 2 == 0 {
    1.0
  } else {
    (tau / F64(2 * samples_per_period)).cos()
  }

  Fit {
    mean: samples.sum() / F64(samples.size),
    slope: (samples[count..].sum() - samples[..samples_per_period].sum())
      / F64(samples_per_period * count),
    amplitude: 2.0 * sine.hypot(cosine) / F64(count) / shrinkage,
  }
}

// The numbers in one window's row, from README.md's definitions, if exotherms point down.
pub fn plain_row(
  times: [F64],
  temperatures: [F64],
  heat_flows: [F64],
  samples_per_period: Int,
) -> List<F64> {
  step = times[1] - times[0]
  temperature = plain_fit(temperatures, samples_per_period)
  heat_flow = plain_fit(heat_flows, samples_per_period)
  omega = tau / (step * F64(samples_per_period))
  heat_capacity = heat_flow.amplitude / (omega * temperature.amplitude)
  reversing = heat_capacity * temperature.slope / step
  [
    times.sum() / F64(times.size),
    temperature.mean,
    heat_flow.mean,
    reversing,
    heat_flow.mean - reversing,
    heat_capacity,
    temperature.amplitude,
    heat_flow.amplitude,
  ]
}

// Whether README.md's rule refuses these temperatures for their period, with the default floor.
pub fn plain_is_refused(temperatures: [F64], samples_per_period: Int, periods: Int) -> Bool {
  size = samples_per_period * periods
  var shifts = List<F64>()
  for first in 0..temperatures.size - size - samples_per_period + 1 {
    early = temperatures[first..first + size]
    late = temperatures[first + samples_per_period..first + samples_per_period + size]
    if min(
      plain_fit(early, samples_per_period).amplitude,
      plain_fit(late, samples_per_period).amplitude,
    ) >= 0.0100005 {
      shifts.push(
        cycles_apart(plain_phase(early, samples_per_period), plain_phase(late, samples_per_period))
      )
    }
  }

  shifts.count(shift => shift > 1.0 / 50.0) > shifts.count(shift => shift <= 1.0 / 50.0)
}

// Whether a run is within every limit on timing, edges included. Its times and its period are in
// whole ticks, and each limit is multiplied out, so nothing is rounded.
pub fn plain_is_well_timed(times: [Int], period: Int, periods: Int) -> Bool {
  steps = times.size - 1
  length = times[steps] - times[0]
  samples = (2 * period * steps + length) / (2 * length)
  size = samples * periods
  miss = (period * steps - samples * length).abs()
  if samples < 3 or size > times.size or 1000 * miss > period * steps or 4 * miss > length {
    return false
  }

  first_step = times[1] - times[0]
  for late in 1..times.size {
    if 4 * (times[late] - times[late - 1] - first_step).abs() > first_step { return false }
    for apart in 1..=min(late, size - 1) {
      between = times[late] - times[late - apart]
      drift = (between * samples - apart * period).abs()
      if apart <= samples and 4 * drift * steps > length * samples { return false }
      if 10 * drift > period * samples { return false }

      slip = ((between - periods * period) * steps + length).abs()
      if apart == size - 1 and 10 * slip > period * steps { return false }
    }
  }

  true
}

// The height at `x` of the straight lines between `corners`, or none beyond their ends.
pub fn plain_height(corners: [(F64, F64)], x: F64) -> F64? {
  for at in 1..corners.size {
    (x0, y0) = corners[at - 1]
    (x1, y1) = corners[at]
    if x0 <= x <= x1 { return y0 + (y1 - y0) * (x - x0) / (x1 - x0) }
  }

  none
}

// The points of a standard that aren't disturbed, and have no disturbed point within a period.
pub fn plain_steady(standard: [Point], samples_per_period: Int) -> List<Point> {
  counted = standard.filter(point => point.heat_capacity is not none)
  if counted.is_empty() { return [] }
  usual = counted.map(point => point.temperature_amplitude).sorted()[(counted.size - 1) / 2]

  var steady = List<Point>()
  for at, point in standard {
    near =
      standard[max(at - samples_per_period, 0)..min(at + samples_per_period + 1, standard.size)]
    if near.all(other => (other.temperature_amplitude - usual).abs() * 100 <= usual * 5) {
      steady.push(point)
    }
  }

  steady
}

// The factor at each degree that has one, and at the ends of the calibrated range, from README.md's
// rules. It's empty if no point is usable. It only tries degrees from -100 to 100.
pub fn plain_factors(standard: [Point], heats: [(F64, F64)], mass: F64) -> List<(F64, F64)> {
  var factors = List<(F64, F64)>()
  for degree in -100..=100 {
    var known = 0.0, measured = 0.0
    for point in standard {
      temperature = F64(point.temperature)
      if F64(degree) - 0.5 <= temperature < F64(degree) + 0.5
          and point.heat_capacity is some(capacity)
          and capacity > 0
          and plain_height(heats, temperature) is some(specific_heat) {
        known += mass * specific_heat
        measured += F64(capacity)
      }
    }

    if measured > 0.0 { factors.push((F64(degree), known / measured)) }
  }

  lowest = factors.first() else return []
  highest = factors[factors.size - 1]
  factors.insert(0, (lowest.0 - 1.0, lowest.1))
  factors.push((highest.0 + 1.0, highest.1))
  factors
}

// A point's total, reversing part, heat capacity, heat flow amplitude and factor, before rounding.
pub fn plain_scaled(point: Point, factors: [(F64, F64)], mass: F64) -> List<F64?> {
  total = F64(point.total) / mass
  amplitude = F64(point.heat_flow_amplitude) / mass
  factor =
    plain_height(factors, F64(point.temperature)) else return [total, 0.0, none, amplitude, none]
  capacity = point.heat_capacity.map(known => F64(known) * factor / mass)
  [total, F64(point.reversing) * factor / mass, capacity, amplitude, factor]
}

// Rounds a six-place cell as a person would, by its first dropped digit. The result is counted in
// the last place that's kept.
fn plain_rounded(cell: Str, places: Int) -> Int {
  digits = cell.trim_prefix("-").replace(".", "") + "0"
  kept = digits.size - 7 + places
  truncated = digits[..kept].to_int() else panic("a cell is a number")
  magnitude = if digits[kept] >= '5' { truncated + 1 } else { truncated }
  if cell.starts_with("-") { -magnitude } else { magnitude }
}

fn plain_text(units: Int, places: Int) -> Text {
  sign = if units < 0 { "-" } else { "" }
  digits = units.abs().zero_pad(places + 1)
  point = digits.size - places
  if places == 0 { "{sign}{digits}" } else { "{sign}{digits[..point]}.{digits[point..]}" }
}

// What `--places` makes of a row that was printed with six.
pub fn plain_rounded_row(row: Str, places: Int, noise_floor: Value) -> Text {
  cells = row.split(',').list()
  var rounded = cells.map(cell => if cell == "" { 0 } else { plain_rounded(cell, places) })
  rounded[4] = rounded[2] - rounded[3]
  before = Value.read(cells[6]) else panic("an amplitude is a number")
  after = Value.read(plain_text(rounded[6], places)) else panic("an amplitude is a number")
  if after <= noise_floor < before { rounded[6] += 1 }
  List
    .filled_by(cells.size, at => {
      if cells[at] == "" { "" } else { plain_text(rounded[at], places) }
    })
    .join(",")
}
