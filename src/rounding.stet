// Rounds a finished point to the decimal places that are written.
must only panic explicitly

import ./points { NoiseFloor, Point, Value }

pub type Places = Int where 0 <= it <= 6, "has to be a whole number from 0 to 6"

// A point's numbers, each counted in the last place that's written, so 1.25 at two places is 125.
// They aren't Values, since the largest Value would no longer fit in one once it's rounded up.
pub data Rounded {
  time: Int,
  temperature: Int,
  total: Int,
  reversing: Int,
  non_reversing: Int,
  heat_capacity: Int?,
  temperature_amplitude: Int,
  heat_flow_amplitude: Int,
  calibration_factor: Int?,
}

// What a count of the last place is worth, in a Value's units.
pub spec fn millionths(count: Int, places: Places) -> Int { count * pow10(6 - places) }

// Whether `after` is `before` by ordinary rounding, in which a half goes away from zero.
spec fn is_nearest(before: Value, after: Int, places: Places) -> Bool {
  last = millionths(1, places)
  error = millionths(after, places) - before.units
  if before >= 0 { -last < 2 * error <= last } else { -last <= 2 * error < last }
}

spec fn is_within_one(before: Value, after: Int, places: Places) -> Bool {
  millionths(after - 1, places) <= before.units <= millionths(after + 1, places)
}

// Whether both are missing, or `after` is the nearest to `before`.
spec fn is_nearest_if_any(before: Value?, after: Int?, places: Places) -> Bool {
  value = before else return after is none
  after is some(count) and is_nearest(value, count, places)
}

pub fn round(point: Point, places: Places, noise_floor: NoiseFloor) -> Rounded {
  spec amplitude = point.temperature_amplitude
  claim is_nearest(point.time, result.time, places)
    and is_nearest(point.temperature, result.temperature, places)
    and is_nearest(point.total, result.total, places)
    and is_nearest(point.reversing, result.reversing, places)
    and is_nearest_if_any(point.heat_capacity, result.heat_capacity, places)
    and is_nearest(point.heat_flow_amplitude, result.heat_flow_amplitude, places)
    and is_nearest_if_any(point.calibration_factor, result.calibration_factor, places)

  claim result.reversing + result.non_reversing == result.total
  claim if amplitude > noise_floor {
    millionths(result.temperature_amplitude, places) > noise_floor.units
  }

  // The amplitude only departs from ordinary rounding where that would take it down to the floor.
  claim is_nearest(amplitude, result.temperature_amplitude, places)
    or is_nearest(amplitude, result.temperature_amplitude - 1, places)
      and millionths(result.temperature_amplitude - 1, places)
        <= noise_floor.units
        < amplitude.units

  // The two numbers that may not be the nearest stay close, and at six places they don't move.
  claim is_within_one(point.non_reversing, result.non_reversing, places)
    and is_within_one(amplitude, result.temperature_amplitude, places)
  claim if places == 6 {
    result.non_reversing == point.non_reversing.units
      and result.temperature_amplitude == amplitude.units
  }

  total = nearest(point.total, places)
  reversing = nearest(point.reversing, places)
  Rounded {
    time: nearest(point.time, places),
    temperature: nearest(point.temperature, places),
    total,
    reversing,
    // If this were rounded by itself, the parts wouldn't always add up.
    non_reversing: total - reversing,
    heat_capacity: point.heat_capacity.map(capacity => nearest(capacity, places)),
    temperature_amplitude: staying_above(point.temperature_amplitude, noise_floor, places),
    heat_flow_amplitude: nearest(point.heat_flow_amplitude, places),
    calibration_factor: point.calibration_factor.map(factor => nearest(factor, places)),
  }
}

// A heat capacity is never printed beside an amplitude that's zero or within the noise floor, so an
// amplitude that would fall that far is rounded up. This doesn't ask whether the point has a heat
// capacity, since calibration can take one away, and mustn't change the amplitude.
fn staying_above(amplitude: Value, noise_floor: NoiseFloor, places: Places) -> Int {
  closest = nearest(amplitude, places)
  is_within_floor = closest <= noise_floor.units / power_of_ten(6 - places)
  if is_within_floor and amplitude > noise_floor { closest + 1 } else { closest }
}

// A half goes away from zero.
fn nearest(value: Value, places: Places) -> Int {
  claim is_nearest(value, result, places)

  if places == 6 { return value.units }  // This spares the default a division for each number.
  value.div(power_of_ten(6 - places), :half_up).units
}

pub table power_of_ten(exponent: Places) -> Int {
  0 => 1
  1 => 10
  2 => 100
  3 => 1000
  4 => 10_000
  5 => 100_000
  6 => 1_000_000
}
