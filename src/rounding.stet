// Rounds a finished point to the decimal places that are written.
must only panic explicitly

import ./points { NoiseFloor, Point, Value }

pub type Places = Int where 0 <= it <= 6, "has to be a whole number from 0 to 6"

// A point's numbers, each counted in the last place that's written, so 1.25 at two places is 125.
// They aren't Values, since the largest Value would no longer fit in one once it's rounded up.
pub data Rounded {
  time: Int,
  temperature: Int,
  total: Int,
  reversing: Int,
  non_reversing: Int,
  heat_capacity: Int?,
  temperature_amplitude: Int,
  heat_flow_amplitude: Int,
  calibration_factor: Int?,
}

pub fn round(point: Point, places: Places, noise_floor: NoiseFloor) -> Rounded {
  total = nearest(point.total, places)
  reversing = nearest(point.reversing, places)
  Rounded {
    time: nearest(point.time, places),
    temperature: nearest(point.temperature, places),
    total,
    reversing,
    // If this were rounded by itself, the parts wouldn't always add up.
    non_reversing: total - reversing,
    heat_capacity: point.heat_capacity.map(capacity => nearest(capacity, places)),
    temperature_amplitude: staying_above(point.temperature_amplitude, noise_floor, places),
    heat_flow_amplitude: nearest(point.heat_flow_amplitude, places),
    calibration_factor: point.calibration_factor.map(factor => nearest(factor, places)),
  }
}

// A heat capacity is never printed beside an amplitude that's zero or within the noise floor, so an
// amplitude that would fall that far is rounded up. This doesn't ask whether the point has a heat
// capacity, since calibration can take one away, and mustn't change the amplitude.
fn staying_above(amplitude: Value, noise_floor: NoiseFloor, places: Places) -> Int {
  closest = nearest(amplitude, places)
  is_within_floor = closest <= noise_floor.units / power_of_ten(6 - places)
  if is_within_floor and amplitude > noise_floor { closest + 1 } else { closest }
}

// A half goes away from zero.
fn nearest(value: Value, places: Places) -> Int {
  if places == 6 { return value.units }  // This spares the default a division for each number.
  value.div(power_of_ten(6 - places), :half_up).units
}

pub table power_of_ten(exponent: Places) -> Int {
  0 => 1
  1 => 10
  2 => 100
  3 => 1000
  4 => 10_000
  5 => 100_000
  6 => 1_000_000
}
