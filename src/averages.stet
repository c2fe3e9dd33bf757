// Checks the averages that C works out, against exact sums of the readings.
must only panic explicitly

import ./fourier { Reading }
import ./points { Value }

// Whether `mean` is the average of `readings`, to within 0.000002. A sum of floats rounds, so this
// also allows a part in 2^50 of the readings' summed magnitudes.
pub spec fn is_mean(mean: Value, readings: [Reading]) -> Bool {
  sum = readings.sum(reading => millionths(reading))
  magnitude = readings.sum(reading => magnitude_of(reading))
  allowed = readings.size * (2 + magnitude / (1 << 50))
  -allowed <= readings.size * mean.units - sum <= allowed
}

// Whether each row's mean is the average of the `size` readings that start at the row's position.
pub fn are_means<T>(rows: [T], readings: [Reading], size: Size, mean_of: fn(T) -> Value) -> Bool {
  require size >= 1, rows.size == readings.size - size + 1
  claim result == every first, row in rows { is_mean(mean_of(row), readings[first..first + size]) }

  var sum: i128 = 0, magnitude: i128 = 0
  for at, reading in readings {
    invariant sum == readings[max(at - size + 1, 0)..at].sum(each => millionths(each))
    invariant magnitude == readings[max(at - size + 1, 0)..at].sum(each => magnitude_of(each))
    invariant every first in 0..at - size + 1 {
      is_mean(mean_of(rows[first]), readings[first..first + size])
    }

    sum += millionths(reading)
    magnitude += magnitude_of(reading)
    first = at - size + 1
    if first < 0 { continue }

    allowed = i128(size) * (2 + (magnitude >> 50))
    if not (-allowed <= i128(size) * mean_of(rows[first]).units - sum <= allowed) { return false }
    sum -= millionths(readings[first])
    magnitude -= magnitude_of(readings[first])
  }

  true
}

fn millionths(reading: Reading) -> Int {
  claim -(1 << 60) <= result <= 1 << 60
  claim (F64(result) / 1e6 - reading).abs() <= 5.1e-7 + 1e-15 * reading.abs()

  (reading * 1e6).round().to_int(-(1 << 60), 1 << 60) else never
}

fn magnitude_of(reading: Reading) -> Int {
  claim result >= 0 and (result == millionths(reading) or result == -millionths(reading))

  millionths(reading).abs()
}
