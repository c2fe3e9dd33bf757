// These tests call the real C code, in its sandbox.
import math { tau }
import random
import sim
import tasks
import ./plain { cycles_apart, plain_fit, plain_phase }

type SamplesPerPeriod = Int where 3 <= it <= 40
type Periods = Int where 2 <= it <= 5

// Feeds `signal` as the temperatures, and a multiple of it as the heat flows.
fn feed_both(edit window: SlidingWindow, signal: [F64]) -> List<Frame> {
  window.feed(signal.map(value => Reading(value)), signal.map(value => Reading(-0.5 * value)))
}

fn analyze(signal: [F64], samples_per_period: Int, periods: Int) -> List<Frame> {
  var window = SlidingWindow.open(samples_per_period * periods, periods)
  feed_both(edit window, signal)
}

fn noise(size: Int, seed: u64) -> List<F64> {
  var rng = random.new(seed)
  List.filled_by(size, _ => 200.0 * rng.float() - 100.0)
}

fn Fit.is_near(self, other: Fit) -> Bool {
  (@mean - other.mean).abs() < 1e-9
    and (@slope - other.slope).abs() < 1e-9
    and (@amplitude - other.amplitude).abs() < 1e-9
}

test "a sinusoid is told from the ramp that it rides on" (
  samples_per_period: SamplesPerPeriod,
  periods: Periods,
  slope: i8,
  amplitude: u8,
  phase: u8,
) {
  size = samples_per_period * periods
  signal = List.filled_by(3 * size, at => {
    25.0
      + F64(slope) * F64(at)
      + F64(amplitude) * (tau * F64(at) / F64(samples_per_period) + F64(phase)).sin()
  })

  frames = analyze(signal, samples_per_period, periods)
  expect frames.size == 2 * size + 1
  for first, frame in frames {
    mean = 25.0 + F64(slope) * (F64(first) + F64(size - 1) / 2.0)
    expect frame.temperature.is_near(Fit { mean, slope: F64(slope), amplitude: F64(amplitude) })
  }
}

test "every window gives the time at which a sinusoid on a ramp peaks" (
  samples_per_period: SamplesPerPeriod,
  periods: Periods,
  slope: i8,
  delay: u8,
) {
  peak = F64(delay) / 256.0
  signal = List.filled_by(2 * samples_per_period * periods, at => {
    F64(slope) * F64(at) + (tau * (F64(at) / F64(samples_per_period) - peak)).cos()
  })

  expect analyze(signal, samples_per_period, periods)
    .all(frame => cycles_apart(frame.phase, peak) < 1e-9)
}

test "a bend in the trend and an overtone don't change the amplitude" (
  samples_per_period: SamplesPerPeriod,
  periods: Periods,
  bend: i8,
) {
  // Three samples can't tell it from the modulation.
  overtone = if samples_per_period > 3 { 5.0 } else { 0.0 }
  signal = List.filled_by(2 * samples_per_period * periods, at => {
    angle = tau * F64(at) / F64(samples_per_period)
    F64(bend) * F64(at * at) / 1000.0 + angle.sin() + overtone * (2.0 * angle + 1.0).sin()
  })

  expect analyze(signal, samples_per_period, periods)
    .all(frame => frame.temperature.amplitude.is_near(1.0, 1e-9))
}

// The rounding in a period's sum grows with its length, and with the readings and not their mean.
test "a steady ramp has no amplitude at all, if it's level or passes through zero" {
  samples_per_period = each(3, 61, 3000, 20_000)
  (middle, slope) = each((1e8 + 0.1, 0.0), (298.15, 0.0), (0.0, 1e8 / 7.0), (0.0, -0.001))
  signal = List.filled_by(
    3 * samples_per_period,
    at => middle + slope * (F64(at - samples_per_period) + 0.5),
  )
  expect analyze(signal, samples_per_period, 2).all(frame => frame.temperature.amplitude == 0.0)
}

// A ramp has no amplitude, and the analysis is linear. So the worst that rounding can do is to move
// each reading by 0.005 K, in the direction that adds to a sinusoid of some phase.
test "no rounding to 0.01 K can give a ramp an amplitude above 0.008 K" {
  samples_per_period = each(3, 4, 5, 6, 7, 60)
  periods = each(2, 3)
  size = samples_per_period * periods
  effects = List.filled_by(size, moved => {
    analyze(
      List.filled_by(size, at => if at == moved { 0.005 } else { 0.0 }),
      samples_per_period,
      periods,
    )[0]
  })

  for degrees in 0..180 {
    worst = effects.sum(frame => {
      frame.temperature.amplitude * (tau * (frame.phase - F64(degrees) / 360.0)).cos().abs()
    })

    expect 0.005 < worst <= 0.008
  }
}

test "each frame is the plain fit of just the samples that it names" (
  samples_per_period: SamplesPerPeriod,
  periods: Periods,
  count: u8,
  seed: u64,
) {
  size = samples_per_period * periods
  signal = noise(count, seed)
  frames = analyze(signal, samples_per_period, periods)
  expect frames.size == max(signal.size - size + 1, 0)
  for first, frame in frames {
    expect (frame.first, frame.size) == (first, size)
    samples = signal[first..first + size]
    expect frame.temperature.is_near(plain_fit(samples, samples_per_period))
    expect frame.heat_flow.is_near(
      plain_fit(samples.map(value => -0.5 * value), samples_per_period)
    )
    expect cycles_apart(
      frame.phase,
      plain_phase(samples, samples_per_period) + F64(first) / F64(samples_per_period),
    ) < 1e-9
  }
}

test "the frames don't depend on how the samples are batched" (batches: List<u8>, seed: u64) {
  signal = noise(batches.sum(batch => Int(batch) % 30), seed)
  var window = SlidingWindow.open(12, 2), frames = List<Frame>(), fed = 0
  for batch in batches {
    samples = signal[fed..fed + Int(batch) % 30]
    frames.append(feed_both(edit window, samples))
    fed += samples.size
  }

  expect frames == analyze(signal, 6, 2)
}

test "a spike leaves no trace in the windows that don't hold it" {
  spike_at = each(0..40)
  calm = noise(40, 1)
  var spiked = copy calm
  spiked[spike_at] = 1e12

  expected = analyze(calm, 5, 2)
  for first, frame in analyze(spiked, 5, 2) {
    expect (frame == expected[first]) == not (first <= spike_at < first + 10)
  }
}

test "the largest readings give finite results, in any pattern" (
  samples_per_period: SamplesPerPeriod,
  periods: Periods,
  signs: List<Bool>,
) {
  pattern = signs.map(is_high => if is_high { max_reading } else { -max_reading }) + [max_reading]
  signal = List.filled_by(2 * samples_per_period * periods, at => pattern[at % pattern.size])
  for frame in analyze(signal, samples_per_period, periods) {
    fit = frame.temperature
    expect fit.mean.abs() <= max_reading and fit.slope.abs() <= max_reading
    expect 0.0 <= fit.amplitude <= 8.0 * max_reading
  }
}

test "an amplitude that's negative or not finite never gets past the port" {
  sim.allow_panics(1)
  good = Fit { mean: 0.0, slope: 0.0, amplitude: 0.0 }
  bad = Fit { ..good, amplitude: each(-1e-300, F64.infinity(), F64.nan()) }
  (temperature, heat_flow) = each((bad, good), (good, bad))
  Fourier.feed.answer_next([Frame { first: 0, size: 8, temperature, heat_flow, phase: 0.0 }])
  expect tasks.isolated(() => analyze([0.0; 8], 4, 2)) fails tasks.StopReport { .. }
}
