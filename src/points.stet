// Splits one window's heat flow into its reversing and non-reversing parts.
must only panic explicitly

import math { tau }
import ./fourier { Frame, Phase, is_amplitude }
import ./windows { Window }

// Results are rounded before the parts are subtracted, so that they add up as they're written.
pub type Value = Decimal(6)

// The sign that the instrument gives to heat that leaves the sample.
pub type Exotherm = up | down

pub type NoiseFloor = Value where it >= 0, "can't be negative"

// A temperature amplitude up to `noise_floor` counts as no modulation.
pub data Settings { window: Window, exotherm: Exotherm, noise_floor: NoiseFloor }

// The units are seconds, degrees, milliwatts and mJ/K. Per gram, the last two are W/g and J/(g K).
pub type Point {
  pub readonly time: Value,
  pub readonly temperature: Value,
  pub readonly total: Value,
  pub readonly reversing: Value,
  pub readonly non_reversing: Value,
  pub readonly heat_capacity: Value?,
  pub readonly temperature_amplitude: Value,
  pub readonly heat_flow_amplitude: Value,
  pub readonly calibration_factor: Value? = none,
  pub readonly phase: Phase,  // of the temperature's modulation, which isn't printed
}
  claim @reversing + @non_reversing == @total
  claim if @heat_capacity is some(capacity) { capacity >= 0 }
  claim @temperature_amplitude >= 0 and @heat_flow_amplitude >= 0
  claim if @temperature_amplitude == 0 { @heat_capacity is none }
  claim if @heat_capacity is none { @reversing == 0 }

// The same window's point with other results, and the rest of the total as its non-reversing part.
// Returns none if that doesn't fit in a Value.
pub fn Point.with_results(
  self,
  total: Value,
  reversing: Value,
  heat_capacity: Value?,
  heat_flow_amplitude: Value,
  calibration_factor: Value?,
) -> Point? {
  proved require heat_flow_amplitude >= 0
  proved require if heat_capacity is some(capacity) {
    capacity >= 0 and @heat_capacity is not none
  } else {
    reversing == 0
  }

  non_reversing = try total.checked_sub(reversing)
  Point {
    ..self,
    total,
    reversing,
    non_reversing,
    heat_capacity,
    heat_flow_amplitude,
    calibration_factor,
  }
}

// Whether the point only has a heat capacity if its temperature amplitude is above the floor.
pub spec fn keeps_to_floor(point: Point, noise_floor: NoiseFloor) -> Bool {
  point.heat_capacity is none or point.temperature_amplitude > noise_floor
}

pub data TooLarge { time: F64 }

pub TooLarge is Shown {
  fn text(self) -> Text { "a result at {@time} s is too large to write" }
}

// Whether `value` is `number` to six places, allowing for a float's own rounding.
pub spec fn is_written_as(number: F64, value: Value) -> Bool {
  (F64(value.units) / 1e6 - number).abs() <= 5.1e-7 + 1e-14 * number.abs()
}

// Whether `point` has the frame's averages, amplitudes and phase, each in its own place.
pub spec fn has_measurements(point: Point, frame: Frame) -> Bool {
  is_written_as(frame.temperature.mean, point.temperature)
    and is_written_as(frame.heat_flow.mean, point.total)
    and is_written_as(frame.temperature.amplitude, point.temperature_amplitude)
    and is_written_as(frame.heat_flow.amplitude, point.heat_flow_amplitude)
    and point.phase == frame.phase
}

// A sample takes up heat as it warms, and gives it off as it cools, which is an exotherm.
pub spec fn has_right_sign(reversing: Value, slope: F64, exotherm: Exotherm) -> Bool {
  given_off = if exotherm == :up { reversing } else { -reversing }
  (slope < 0.0 or given_off <= 0) and (slope > 0.0 or given_off >= 0)
}

// The heat capacity and the reversing part, as README.md defines them.
pub spec fn defined_capacity(frame: Frame, window: Window) -> F64 {
  frame.heat_flow.amplitude / frame.temperature.amplitude * (window.period / tau)
}

pub spec fn defined_reversing(frame: Frame, settings: Settings) -> F64 {
  window = settings.window
  per_sample = defined_capacity(frame, window) * frame.temperature.slope
  per_second = per_sample * (F64(window.samples_per_period) / window.period)
  if settings.exotherm == :up { -per_second } else { per_second }
}

pub spec fn follows_definitions(point: Point, frame: Frame, settings: Settings) -> Bool {
  capacity = point.heat_capacity else return point.temperature_amplitude <= settings.noise_floor
  point.temperature_amplitude > settings.noise_floor
    and is_written_as(defined_capacity(frame, settings.window), capacity)
    and is_written_as(defined_reversing(frame, settings), point.reversing)
}

// Whether each result is small enough to write, since a Value ends at about 9.22e12. The total and
// the reversing part leave room for their difference.
spec fn is_small_enough(frame: Frame, time: F64, settings: Settings) -> Bool {
  time.abs() <= 9e12
    and frame.temperature.mean.abs() <= 9e12
    and frame.temperature.amplitude <= 9e12
    and frame.heat_flow.amplitude <= 9e12
    and frame.heat_flow.mean.abs() <= 2e12
    and (frame.temperature.amplitude <= 4e-7
      or defined_capacity(frame, settings.window).abs() <= 9e12
        and defined_reversing(frame, settings).abs() <= 7e12)
}

// `time` is the middle of the frame's window.
pub fn split(frame: Frame, time: F64, settings: Settings) -> Point {
  proved require is_amplitude(frame.temperature.amplitude)
  proved require is_amplitude(frame.heat_flow.amplitude)
  claim if is_small_enough(frame, time, settings) { succeeds }
  claim if succeeds { follows_definitions(result, frame, settings) }
  claim if succeeds {
    is_written_as(time, result.time) and has_measurements(result, frame)
  }

  claim if succeeds {
    has_right_sign(result.reversing, frame.temperature.slope, settings.exotherm)
  }

  split_if_it_fits(frame, time, settings) else fail TooLarge { time }
}

fn split_if_it_fits(frame: Frame, time: F64, settings: Settings) -> Point? {
  proved require is_amplitude(frame.temperature.amplitude)
  proved require is_amplitude(frame.heat_flow.amplitude)

  temperature_amplitude = try rounded(frame.temperature.amplitude)
  var heat_capacity: Value? = none, reversing: Value = 0
  if temperature_amplitude > settings.noise_floor {
    capacity = heat_capacity_of(frame, settings.window)
    heat_capacity = try rounded(capacity)
    reversing = try rounded(reversing_heat_flow(capacity, frame, settings))
  }

  total = try rounded(frame.heat_flow.mean)
  Point {
    time: try rounded(time),
    temperature: try rounded(frame.temperature.mean),
    total,
    reversing,
    non_reversing: try total.checked_sub(reversing),
    heat_capacity,
    temperature_amplitude,
    heat_flow_amplitude: try rounded(frame.heat_flow.amplitude),
    phase: frame.phase,
  }
}

// The amplitude of the heat flow, over that of the heating rate.
fn heat_capacity_of(frame: Frame, window: Window) -> F64 {
  proved require frame.temperature.amplitude > 0.0
  claim if frame.heat_flow.amplitude >= 0.0 { not (result < 0.0) }

  frame.heat_flow.amplitude / frame.temperature.amplitude * (window.period / tau)
}

// The heat flow that the heat capacity takes up at the underlying heating rate.
fn reversing_heat_flow(heat_capacity: F64, frame: Frame, settings: Settings) -> F64 {
  spec slope = frame.temperature.slope
  spec taken_up = if settings.exotherm == :down { result } else { -result }
  claim if heat_capacity >= 0.0 and not (slope < 0.0) { not (taken_up < 0.0) }
  claim if heat_capacity >= 0.0 and not (slope > 0.0) { not (taken_up > 0.0) }

  samples_per_second = F64(settings.window.samples_per_period) / settings.window.period
  absorbed = heat_capacity * frame.temperature.slope * samples_per_second
  match settings.exotherm {
    :down => absorbed
    :up => -absorbed
  }
}

// Returns none if the number doesn't fit in a Value.
pub fn rounded(number: F64) -> Value? {
  claim if result is some(value) and number >= 0.0 { value >= 0 }
  claim if result is some(value) and number <= 0.0 { value <= 0 }
  claim if result is some(value) and number == 0.0 { value == 0 }
  claim if result is some(value) { number.abs() <= 1e13 and is_written_as(number, value) }
  claim if number.abs() <= 9e12 { result is not none }
  claim if result is some(value) and number.abs() <= 4e-7 { value == 0 }

  // These are for the total and the reversing part of is_small_enough. Each bound adds a generous
  // 0.1e12 for rounding, and together they come to 9.2e12, so their difference still fits.
  claim if result is some(value) and number.abs() <= 2e12 {
    -2_100_000_000_000 <= value <= 2_100_000_000_000
  }

  claim if result is some(value) and number.abs() <= 7e12 {
    -7_100_000_000_000 <= value <= 7_100_000_000_000
  }

  Value.units(try (number * 1e6).round().to_int())
}
