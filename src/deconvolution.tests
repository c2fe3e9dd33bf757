import sim
import tasks
import ./fourier { Fit, Frame }
import ./points { Exotherm, NoiseFloor, Value }
import ./specimens { Specimen, run_by_second }

type SamplesPerPeriod = Int where 3 <= it <= 30
type Periods = Int where 2 <= it <= 4

// A run's points, before the check on its period. There's no noise floor unless one is given.
pub fn curve_of(
  csv: Str,
  period: windows.Seconds,
  periods: windows.Periods = 2,
  exotherm: Exotherm = :down,
  noise_floor: NoiseFloor = 0,
) -> List<Point> {
  run = runs.parse(csv)
  window = windows.choose(run.timeline, period, periods)
  deconvolve(run, Settings { window, exotherm, noise_floor })
}

fn Specimen.curve(self, periods: windows.Periods = 2) -> List<Point> {
  curve_of(@csv(), @period, periods)
}

fn is_near(value: Value?, expected: F64) -> Bool {
  value is some(known) and (F64(known) - expected).abs() <= 1e-6
}

test "a specimen's heat capacity and reaction are recovered, on heating or cooling" (
  samples: SamplesPerPeriod,
  periods: Periods,
  extra_samples: u8,
  rate: i8,
  heat_capacity: u8,
  reaction: i8,
) {
  size = samples * periods
  specimen = Specimen {
    count: size + Int(extra_samples),
    step: 0.5,
    period: 0.5 * F64(samples),
    heating_rate: F64(rate) / 600.0,
    heat_capacity: F64(heat_capacity),
    reaction: F64(reaction),
  }

  curve = specimen.curve(periods)
  expect curve.size == Int(extra_samples) + 1
  for first, point in curve {
    time = 0.5 * (F64(first) + F64(size - 1) / 2.0)
    expect is_near(point.time, time)
    expect is_near(point.temperature, 25.0 + specimen.heating_rate * time)
    expect is_near(point.temperature_amplitude, 0.5)
    expect is_near(point.heat_capacity, specimen.heat_capacity)
    expect is_near(point.reversing, specimen.heat_capacity * specimen.heating_rate)
    expect is_near(point.non_reversing, specimen.reaction)
  }
}

test "the window carries on from one batch to the next" {
  count = each(batch_size, batch_size + 1, 2 * batch_size + 7)
  periods = each(2, 68)
  curve = Specimen { count, reaction: -3.0 }.curve(periods)
  expect curve.size == count - 60 * periods + 1
  expect curve.all(point => point.heat_capacity == some(20) and point.non_reversing == -3)
}

// A reaction of 4 mW, which is four times the reversing heat flow, peaks over a few periods.
test "a reaction's peak isn't mistaken for heat capacity, at any window length" {
  specimen = Specimen { count: 1500 }
  heat_flows = specimen.times().map(time => {
    specimen.heat_flow(time) - 4.0 * (-((time - 750.0) / 100.0).powi(2) / 2.0).exp()
  })

  (periods, tolerance) = each((2, 0.3), (5, 0.15), (8, 0.06))
  for point in curve_of(
    run_by_second(specimen.temperatures(), heat_flows),
    specimen.period,
    periods,
  ) {
    expect point.heat_capacity is some(capacity) and (F64(capacity) - 20.0).abs() < tolerance
  }
}

test "a ramp with no modulation gets no heat capacity" {
  curve = Specimen { modulation: 0.0, heating_rate: each(0.0, 0.05, -7.0) }.curve(each(2, 3))
  expect curve.all(point => point.heat_capacity is none and point.non_reversing == point.total)
}

type Level = Int where -900_000_000_000 <= it <= 900_000_000_000

fn ramp_curve(level: F64, rise: F64, samples: Size, periods: Periods) -> List<Point> {
  readings = List.filled_by(samples * (periods + 1), at => level + rise * F64(at))
  curve_of(run_by_second(readings, readings.map(reading => -reading)), F64(samples), periods, :up)
}

fn has_no_modulation(point: Point) -> Bool {
  point.heat_capacity is none
    and point.temperature_amplitude == 0
    and point.heat_flow_amplitude == 0
}

test "a steady ramp is never mistaken for modulation, whatever its level and rate" (
  level: Level,
  rise: i32,
  samples: SamplesPerPeriod,
  periods: Periods,
) {
  expect ramp_curve(F64(level) + 0.1, F64(rise) / 7.0, samples, periods).all(has_no_modulation)
}

// Rounding in the sums once gave these an amplitude, and so a heat capacity.
test "rounding isn't mistaken for modulation, with large readings or long periods" {
  (level, rise) = each((1e10, 0.137), (9e11, 0.137), (1e8 + 0.1, 0.0), (-1e11, 1e8 / 7.0))
  expect ramp_curve(level, rise, each(3, 60, 3000), 2).all(has_no_modulation)
}

type Thousandths = Int where 0 <= it <= 100

// Times a second apart on average, which lose `rate` on each step for half of each `cycle` samples,
// and gain it back in the other half.
fn wandering_times(count: Size, cycle: Int, rate: F64, phase: Int) -> List<F64> {
  List.filled_by(count, at => F64(at) + rate * (F64((at + phase) % cycle) - F64(cycle) / 2.0).abs())
}

test "uneven times are refused before a ramp seems to swing by a quarter of a step's rise" (
  samples: SamplesPerPeriod,
  rate: Thousandths,
  phase: u8,
) {
  ramp = Specimen { period: F64(samples), heating_rate: 1.0, modulation: 0.0 }
  times = wandering_times(3 * samples + 1, samples, F64(rate) / 1000.0, phase)
  curve = curve_of(ramp.csv_at(times), ramp.period) catch windows.Problem(_) {
    expect rate * samples >= 500
    return
  }

  expect curve.all(point => point.temperature_amplitude <= 0.25)
}

test "a window is refused before a wandering clock takes a tenth off its amplitude" (
  samples: SamplesPerPeriod,
  rate: Thousandths,
  phase: u8,
) {
  periods = each(2, 10, 40)
  size = samples * periods
  specimen = Specimen { period: F64(samples), heating_rate: 0.0 }

  // The clock is off by at most a fifth of a sample in each period, so the period itself is
  // allowed.
  error = F64(rate) / 500.0 / F64(samples)
  times = wandering_times(2 * size + 1, size, error, phase)
  curve = curve_of(specimen.csv_at(times), specimen.period, periods) catch windows.Problem(_) {
    expect error * F64(size) / 2.0 >= 0.099 * specimen.period
    return
  }

  expect curve.all(point => 0.45 <= point.temperature_amplitude <= 0.55)
}

test "the smallest modulation that can be written still counts, in a furnace at 2000 degrees" {
  specimen = Specimen { count: 12_000, step: 0.01, heating_rate: 2000.0 / 60.0, modulation: 1e-6 }
  expect specimen.curve().all(point => point.temperature_amplitude == 0.000001)
}

test "a sample only affects the points whose windows hold it" (
  samples: SamplesPerPeriod,
  periods: Periods,
  position: u8,
  spike: Level,
) {
  size = samples * periods
  specimen = Specimen { count: 3 * size, period: F64(samples) }
  at = Int(position) % specimen.count
  var temperatures = specimen.temperatures(), heat_flows = specimen.heat_flows()
  temperatures[at] = F64(spike)
  heat_flows[at] = F64(-spike)

  calm = specimen.curve(periods)
  for first, point in curve_of(run_by_second(temperatures, heat_flows), specimen.period, periods) {
    expect (point == calm[first]) == not (first <= at < first + size)
  }
}

test "C's rounding never trips the check on its averages" (
  levels: List<Level>,
  scale: u8,
  samples: SamplesPerPeriod,
  periods: Periods,
) {
  pattern = levels.map(level => (F64(level) + 0.1) / F64(1 << (scale % 60))) + [0.0000005]
  size = samples * periods
  heat_flows = List.filled_by(3 * size, at => pattern[at % pattern.size])
  run = run_by_second(List.filled(3 * size, 25.0), heat_flows)
  expect curve_of(run, F64(samples), periods).size == 2 * size + 1
}

// Nine samples at 25 degrees and 3 mW, so its windows of eight start at samples 0 and 1.
const steady = Specimen { count: 9, period: 4.0, heating_rate: 0.0, modulation: 0.0, reaction: 3.0 }

fn steady_frame(
  first: Size,
  size: Size = 8,
  temperature: F64 = 25.0,
  heat_flow: F64 = 3.0,
) -> Frame {
  fit = Fit { mean: 0.0, slope: 0.0, amplitude: 1.0 }
  Frame {
    first,
    size,
    temperature: Fit { ..fit, mean: temperature },
    heat_flow: Fit { ..fit, mean: heat_flow },
    phase: 0.0,
  }
}

// This shows that the next two tests stop for the reasons that they give.
test "the right frames are used, wherever they come from" {
  Fourier.feed.answer_next([steady_frame(0), steady_frame(1)])
  expect steady.curve().map(point => point.total) == [3, 3]
}

test "frames that aren't the run's windows are never used" {
  sim.allow_panics(1)
  spans: List<(Size, Size)> =
    each([(0, 8)], [(0, 8), (1, 7)], [(0, 8), (0, 8)], [(0, 8), (1, 8), (2, 8)])
  Fourier.feed.answer_next(spans.map(((first, size)) => steady_frame(first, size)))
  expect tasks.isolated(() => steady.curve()) fails tasks.StopReport { .. }
}

test "a frame whose average isn't its window's is never used" {
  sim.allow_panics(1)
  (temperature, heat_flow) = each((25.000003, 3.0), (25.0, 2.999997), (3.0, 25.0))
  var frames: List<Frame> = [steady_frame(0), steady_frame(1)]
  wrong = each(0, 1)
  frames[wrong] = steady_frame(wrong, 8, temperature, heat_flow)
  Fourier.feed.answer_next(frames)
  expect tasks.isolated(() => steady.curve()) fails tasks.StopReport { .. }
}

test "a mean or a slope that isn't finite stops the program, and isn't blamed on the run" {
  sim.allow_panics(1)
  good = steady_frame(1)
  value = each(F64.nan(), F64.infinity())
  bad = each(
    Frame { ..good, temperature: Fit { ..good.temperature, slope: value } },
    Frame { ..good, temperature: Fit { ..good.temperature, mean: value } },
    Frame { ..good, heat_flow: Fit { ..good.heat_flow, mean: value } },
  )

  Fourier.feed.answer_next([steady_frame(0), bad])
  expect tasks.isolated(() => steady.curve()) fails tasks.StopReport { .. }
}
