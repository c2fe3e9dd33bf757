// Splits one window's heat flow into its reversing and non-reversing parts.
must only panic explicitly

import math { tau }
import ./fourier { Frame, Phase, is_amplitude }
import ./windows { Window }

// Results are rounded before the parts are subtracted, so that they add up as they're written.
pub type Value = Decimal(6)

// The sign that the instrument gives to heat that leaves the sample.
pub type Exotherm = up | down

pub type NoiseFloor = Value where it >= 0, "can't be negative"

pub type Milligrams = F64 where it > 0.0 and it.is_finite(), "has to be a finite number above 0"

// What calibration multiplies a heat capacity by.
pub type Factor = F64 where it >= 0.0

// A temperature amplitude up to `noise_floor` counts as no modulation.
pub data Settings { window: Window, exotherm: Exotherm, noise_floor: NoiseFloor = 0 }

// The units are seconds, degrees, milliwatts and mJ/K. Per gram, the last two are W/g and J/(g K).
pub type Point {
  pub readonly time: Value,
  pub readonly temperature: Value,
  pub readonly total: Value,
  pub readonly reversing: Value,
  pub readonly non_reversing: Value,
  pub readonly heat_capacity: Value?,
  pub readonly temperature_amplitude: Value,
  pub readonly heat_flow_amplitude: Value,
  pub readonly calibration_factor: Value? = none,
  pub readonly phase: Phase,  // of the temperature's modulation, which isn't printed
}
  claim @reversing + @non_reversing == @total
  claim if @heat_capacity is some(capacity) { capacity >= 0 }
  claim @temperature_amplitude >= 0 and @heat_flow_amplitude >= 0
  claim if @temperature_amplitude == 0 { @heat_capacity is none }
  claim if @heat_capacity is none { @reversing == 0 }

// Whether the point only has a heat capacity if its temperature amplitude is above the floor.
pub spec fn keeps_to_floor(point: Point, noise_floor: NoiseFloor) -> Bool {
  point.heat_capacity is none or point.temperature_amplitude > noise_floor
}

pub data TooLarge { time: F64 }

pub TooLarge is Shown {
  fn text(self) -> Text { "a result at {@time} s is too large to write" }
}

// Whether `value` is `number` to six places, allowing for a float's own rounding.
pub spec fn is_written_as(number: F64, value: Value) -> Bool {
  (F64(value.units) / 1e6 - number).abs() <= 5.1e-7 + 1e-14 * number.abs()
}

// Whether `point` has the frame's averages, amplitudes and phase, each in its own place.
pub spec fn has_measurements(point: Point, frame: Frame) -> Bool {
  is_written_as(frame.temperature.mean, point.temperature)
    and is_written_as(frame.heat_flow.mean, point.total)
    and is_written_as(frame.temperature.amplitude, point.temperature_amplitude)
    and is_written_as(frame.heat_flow.amplitude, point.heat_flow_amplitude)
    and point.phase == frame.phase
}

// A sample takes up heat as it warms, and gives it off as it cools, which is an exotherm.
pub spec fn has_right_sign(reversing: Value, slope: F64, exotherm: Exotherm) -> Bool {
  given_off = if exotherm == :up { reversing } else { -reversing }
  (slope < 0.0 or given_off <= 0) and (slope > 0.0 or given_off >= 0)
}

// The heat capacity and the reversing part, as README.md defines them.
pub spec fn defined_capacity(frame: Frame, window: Window) -> F64 {
  frame.heat_flow.amplitude / frame.temperature.amplitude * (window.period / tau)
}

pub spec fn defined_reversing(frame: Frame, settings: Settings) -> F64 {
  window = settings.window
  per_sample = defined_capacity(frame, window) * frame.temperature.slope
  per_second = per_sample * (F64(window.samples_per_period) / window.period)
  if settings.exotherm == :up { -per_second } else { per_second }
}

pub spec fn follows_definitions(point: Point, frame: Frame, settings: Settings) -> Bool {
  capacity = point.heat_capacity else return point.temperature_amplitude <= settings.noise_floor
  point.temperature_amplitude > settings.noise_floor
    and is_written_as(defined_capacity(frame, settings.window), capacity)
    and is_written_as(defined_reversing(frame, settings), point.reversing)
}

// Whether each result is small enough to write. The total and the reversing part leave room for
// their difference.
spec fn is_in_range(frame: Frame, time: F64, settings: Settings) -> Bool {
  time.abs() <= 9e12
    and frame.temperature.mean.abs() <= 9e12
    and frame.temperature.amplitude <= 9e12
    and frame.heat_flow.amplitude <= 9e12
    and frame.heat_flow.mean.abs() <= 2e12
    and (frame.temperature.amplitude <= 4e-7
      or defined_capacity(frame, settings.window).abs() <= 9e12
        and defined_reversing(frame, settings).abs() <= 7e12)
}

// `time` is the middle of the frame's window.
pub fn split(frame: Frame, time: F64, settings: Settings) -> Point {
  proved require is_amplitude(frame.temperature.amplitude)
  proved require is_amplitude(frame.heat_flow.amplitude)
  claim if is_in_range(frame, time, settings) { succeeds }
  claim if succeeds { follows_definitions(result, frame, settings) }
  claim if succeeds {
    is_written_as(time, result.time) and has_measurements(result, frame)
  }

  claim if succeeds {
    has_right_sign(result.reversing, frame.temperature.slope, settings.exotherm)
  }

  claim if succeeds {
    (result.heat_capacity is none) == (result.temperature_amplitude <= settings.noise_floor)
  }

  point_if_in_range(frame, time, settings) else fail TooLarge { time }
}

fn point_if_in_range(frame: Frame, time: F64, settings: Settings) -> Point? {
  proved require is_amplitude(frame.temperature.amplitude)
  proved require is_amplitude(frame.heat_flow.amplitude)

  temperature_amplitude = try rounded(frame.temperature.amplitude)
  var heat_capacity: Value? = none, reversing: Value = 0
  if temperature_amplitude > settings.noise_floor {
    capacity = heat_capacity_of(frame, settings.window)
    heat_capacity = try rounded(capacity)
    reversing = try rounded(reversing_heat_flow(capacity, frame, settings))
  }

  total = try rounded(frame.heat_flow.mean)
  Point {
    time: try rounded(time),
    temperature: try rounded(frame.temperature.mean),
    total,
    reversing,
    non_reversing: try total.checked_sub(reversing),
    heat_capacity,
    temperature_amplitude,
    heat_flow_amplitude: try rounded(frame.heat_flow.amplitude),
    phase: frame.phase,
  }
}

// What calibration does to a point.
pub type Correction = uncalibrated | out_of_range | factor(Factor)

// Whether `after` is `before * factor / mass`, to the nearest millionth.
spec fn is_scaled(before: Value, after: Value, factor: F64, mass: F64) -> Bool {
  F64(after.units) == (F64(before.units) * factor / mass).round()
}

// Whether only a mass has changed the total and the heat flow's amplitude, and nothing has changed
// the time, the temperature or its amplitude.
pub spec fn keeps_measurements(before: Point, after: Point, mass: Milligrams?) -> Bool {
  after.time == before.time
    and after.temperature == before.temperature
    and after.temperature_amplitude == before.temperature_amplitude
    and if mass is some(milligrams) {
      is_scaled(before.total, after.total, 1.0, milligrams)
        and is_scaled(before.heat_flow_amplitude, after.heat_flow_amplitude, 1.0, milligrams)
    } else {
      after.total == before.total and after.heat_flow_amplitude == before.heat_flow_amplitude
    }
}

// Whether the heat capacity and the reversing part are scaled, and neither is lost, made up or
// turned around.
spec fn has_scaled_split(before: Point, after: Point, factor: F64, mass: F64) -> Bool {
  capacity = before.heat_capacity else return after.heat_capacity is none
  after.heat_capacity is some(new_capacity)
    and is_scaled(capacity, new_capacity, factor, mass)
    and is_scaled(before.reversing, after.reversing, factor, mass)
    and (before.reversing < 0 or after.reversing >= 0)
    and (before.reversing > 0 or after.reversing <= 0)
}

pub spec fn is_corrected(
  before: Point,
  after: Point,
  correction: Correction,
  mass: Milligrams?,
) -> Bool {
  match correction {
    :uncalibrated => has_scaled_split(before, after, 1.0, mass else 1.0)
    :out_of_range => after.heat_capacity is none and after.calibration_factor is none
    :factor(factor) => has_scaled_split(before, after, factor, mass else 1.0)
      and after.calibration_factor is some(written)
      and is_written_as(factor, written)
  }
}

// Whether a point's numbers and its factor are still within 4e12 once they're scaled.
spec fn stays_small(point: Point, correction: Correction, mass: F64) -> Bool {
  factor = if correction is :factor(given) { given } else { 1.0 }
  factor <= 4e12
    and is_small(point.total, 1.0, mass)
    and is_small(point.heat_flow_amplitude, 1.0, mass)
    and is_small(point.reversing, factor, mass)
    and is_small(point.heat_capacity else 0, factor, mass)
}

spec fn is_small(value: Value, factor: F64, mass: F64) -> Bool {
  (F64(value.units) * factor / mass).abs() <= 4e18
}

// Calibrates a point, and divides it by the sample's mass if there is one. Each result is rounded
// once, after both.
pub fn scale(point: Point, correction: Correction, mass: Milligrams?) -> Point {
  claim if stays_small(point, correction, mass else 1.0) { succeeds }
  claim if succeeds { keeps_measurements(point, result, mass) }
  claim if succeeds { is_corrected(point, result, correction, mass) }

  scaled_if_it_fits(point, correction, mass) else fail TooLarge { time: F64(point.time) }
}

fn scaled_if_it_fits(point: Point, correction: Correction, mass: Milligrams?) -> Point? {
  var factor: Factor = 1.0, calibration_factor: Value? = none
  if correction is :factor(given) {
    factor = given
    calibration_factor = try rounded(given)
  }

  var heat_capacity: Value? = none, reversing: Value = 0
  if point.heat_capacity is some(capacity) and correction is not :out_of_range {
    heat_capacity = try scaled(capacity, factor, mass else 1.0)
    reversing = try scaled(point.reversing, factor, mass else 1.0)
  }

  var total = point.total, heat_flow_amplitude = point.heat_flow_amplitude
  if mass is some(milligrams) {
    total = try scaled(total, 1.0, milligrams)
    heat_flow_amplitude = try scaled(heat_flow_amplitude, 1.0, milligrams)
  }

  // So the total leaves room to take the reversing part from it.
  prove if is_small(point.total, 1.0, mass else 1.0) {
    -4_100_000_000_000 <= total <= 4_100_000_000_000
  }

  Point {
    ..point,
    total,
    reversing,
    non_reversing: try total.checked_sub(reversing),
    heat_capacity,
    heat_flow_amplitude,
    calibration_factor,
  }
}

// Returns none if the result doesn't fit in a Value. Working in millionths saves two roundings,
// which would show in a large value's last places.
fn scaled(value: Value, factor: Factor, mass: Milligrams) -> Value? {
  claim if result is some(after) { is_scaled(value, after, factor, mass) }
  claim if result is some(after) { (value < 0 or after >= 0) and (value > 0 or after <= 0) }
  claim if is_small(value, factor, mass) {
    result is some(after) and -4_100_000_000_000 <= after <= 4_100_000_000_000
  }

  millionths = F64(value.units) * factor / mass
  prove value < 0 or not (millionths < 0.0) by {
    prove value < 0 or not (F64(value.units) * factor < 0.0)
  }

  prove value > 0 or not (millionths > 0.0) by {
    prove value > 0 or not (F64(value.units) * factor > 0.0)
  }

  Value.units(try millionths.round().to_int())
}

// The amplitude of the heat flow, over that of the heating rate.
fn heat_capacity_of(frame: Frame, window: Window) -> F64 {
  proved require frame.temperature.amplitude > 0.0
  claim if frame.heat_flow.amplitude >= 0.0 { not (result < 0.0) }

  frame.heat_flow.amplitude / frame.temperature.amplitude * (window.period / tau)
}

// The heat flow that the heat capacity takes up at the underlying heating rate.
fn reversing_heat_flow(heat_capacity: F64, frame: Frame, settings: Settings) -> F64 {
  spec slope = frame.temperature.slope
  spec taken_up = if settings.exotherm == :down { result } else { -result }
  claim if heat_capacity >= 0.0 and not (slope < 0.0) { not (taken_up < 0.0) }
  claim if heat_capacity >= 0.0 and not (slope > 0.0) { not (taken_up > 0.0) }

  samples_per_second = F64(settings.window.samples_per_period) / settings.window.period
  absorbed = heat_capacity * frame.temperature.slope * samples_per_second
  match settings.exotherm {
    :down => absorbed
    :up => -absorbed
  }
}

// Returns none if the number doesn't fit in a Value.
fn rounded(number: F64) -> Value? {
  claim if result is some(value) and number >= 0.0 { value >= 0 }
  claim if result is some(value) and number <= 0.0 { value <= 0 }
  claim if result is some(value) and number == 0.0 { value == 0 }
  claim if result is some(value) { number.abs() <= 1e13 and is_written_as(number, value) }
  claim if number.abs() <= 9e12 { result is not none }
  claim if result is some(value) and number.abs() <= 4e-7 { value == 0 }
  claim if result is some(value) and number.abs() <= 2e12 {
    -2_100_000_000_000 <= value <= 2_100_000_000_000
  }

  claim if result is some(value) and number.abs() <= 7e12 {
    -7_100_000_000_000 <= value <= 7_100_000_000_000
  }

  Value.units(try (number * 1e6).round().to_int())
}
