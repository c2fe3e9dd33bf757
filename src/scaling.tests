import random
import server/scenarios
import ./commands { mdsc, per_gram_header, printed_under, refused, usual_header }
import ./plain { plain_factors, plain_scaled }
import ./specific_heats
import ./specimens { point_at, run_by_second, wave }

// The calibrated range is from 19 to 21.
fn calibration_by(factor: Milligrams) -> Calibration {
  flat = specific_heats.parse("temperature,specific_heat\n0,1\n50,1\n")
  calibration.fit([point_at(20.0, 1.0)], 0, flat, factor)
}

test "in the range, the heat capacity and the reversing part are multiplied by the factor" {
  point = apply([point_at(20.0, 2.0)], calibration_by(1.25), none)[0]
  expect point.heat_capacity == some(2.5) and point.calibration_factor == some(1.25)
  expect point.total == 3 and point.reversing == 1.25 and point.non_reversing == 1.75
}

test "outside the range, a row stays with no heat capacity, and is still divided by the mass" {
  curve = apply([point_at(21.000001, 2.0), point_at(21.0, 2.0)], calibration_by(1.25), 2.0)
  expect curve.map(point => point.heat_capacity) == [none, some(1.25)]
  expect curve[0].calibration_factor is none
  expect curve[0].total == 1.5 and curve[0].reversing == 0 and curve[0].non_reversing == 1.5
}

test "a point in the range has a factor, even with no heat capacity" {
  point = apply([point_at(19.0, none)], calibration_by(1.25), none)[0]
  expect point.heat_capacity is none and point.calibration_factor == some(1.25)
}

test "only the results are rounded" {
  point = apply([point_at(20.0, 2.0)], calibration_by(1e-7), 1e-6)[0]
  expect point.calibration_factor == some(0) and point.heat_capacity == some(0.2)
}

test "only the results have to be small enough to write" {
  large = point_at(20.0, 1e12)
  expect apply([large], calibration_by(64.0), none) fails TooLarge { .. }
  expect apply([large], calibration_by(64.0), 64.0)[0].heat_capacity == large.heat_capacity
}

test "a factor that's too large to write is refused, whatever it multiplies" {
  point = point_at(20.0, each(none, some(0.0), some(1.0)))
  factor = each(1e13, F64.max_value())
  expect apply([point], calibration_by(factor), factor) fails TooLarge { .. }
}

test "a curve that's wholly outside the range is refused, ahead of a result that's too large" {
  curve = [point_at(18.999999, 2.0), point_at(21.000001, 2.0)]
  expect apply(curve, calibration_by(1.25), each(none, some(1e-300))) fails NothingInRange {
    range: Range { low: 19, high: 21 },
  }
}

// Quarters of a degree often land on a table's row, on a half and on the end of a range.
fn random_points(edit rng: random.Rng) -> List<Point> {
  var curve = List<Point>()
  for _ in 0..1 + rng.below(20) {
    temperature = F64(rng.below(65) - 32) / 4.0 + [0.0, 0.0, 1e-6, -1e-6][rng.below(4)]
    capacities: List<F64?> = [none, 0.0, 0.1 + rng.float(), 50.0 * rng.float()]
    curve.push(point_at(temperature, capacities[rng.below(4)]))
  }

  curve
}

test "every calibrated number is the plain version's" (seed: u64, is_per_gram: Bool) {
  var rng = random.new(seed)
  var heats = List<(F64, F64)>(), temperature = F64(-rng.below(32)) / 4.0
  for _ in 0..2 + rng.below(5) {
    heats.push((temperature, 0.1 + rng.float()))
    temperature += F64(1 + rng.below(16)) / 4.0
  }

  rows = heats.map(row => "{row.0},{row.1}\n").join("")
  known = specific_heats.parse("temperature,specific_heat\n{rows}")
  standard = random_points(edit rng)
  standard_mass = 1.0 + 30.0 * rng.float()
  factors = plain_factors(standard, heats, standard_mass)

  // With no samples in a period, the only points that aren't steady are those with no modulation.
  fitted = calibration.fit(standard, 0, known, standard_mass) catch _ {
    expect factors.is_empty()
    return
  }

  curve = random_points(edit rng)
  mass = if is_per_gram { Milligrams.of(0.1 + 10.0 * rng.float()) } else { none }
  expected = curve.map(point => plain_scaled(point, factors, mass else 1.0))
  scaled = apply(curve, fitted, mass) catch NothingInRange { .. } {
    expect not factors.is_empty() and expected.all(numbers => numbers[4] is none)
    return
  }

  expect scaled.size == curve.size and expected.any(numbers => numbers[4] is not none)
  for at, point in scaled {
    expect point.time == curve[at].time and point.temperature == curve[at].temperature
    expect point.temperature_amplitude == curve[at].temperature_amplitude
    expect point.reversing + point.non_reversing == point.total
    values: List<Value?> = [
      point.total,
      point.reversing,
      point.heat_capacity,
      point.heat_flow_amplitude,
      point.calibration_factor,
    ]
    for column, value in values { expect is_rounded_from(value, expected[at][column]) }
  }
}

fn is_rounded_from(value: Value?, number: F64?) -> Bool {
  exact = number else return value is none
  value is some(written) and (F64(written) - exact).abs() <= 5e-7 + 1e-13 * exact.abs()
}

test "a mass gives results per gram, whose parts still add up" with scenarios {
  input = wave(8, total: 2.0).csv()
  expect mdsc("- --period 4 --exo down --mass 3", input) == printed_under(per_gram_header, [
    "3.500000,23.500000,0.666667,0.333333,0.333334,0.333333,1.000000,0.523599",
  ])

  expect mdsc("- -p 4 --exo down --mass 0.5 --noise-floor 1", input)
    == printed_under(per_gram_header, [
      "3.500000,23.500000,4.000000,0.000000,4.000000,,1.000000,3.141592",
    ])
}

test "a mass of 1 changes no digit, even of a large value" with scenarios {
  heat_flows = List.filled_by(9, at => [987654321098.7, 3e11, -123456789012.3, 3e11][at % 4])
  input = run_by_second(wave(9).temperatures(), heat_flows)
  plain = mdsc("- -p 4 --exo down", input).stdout
  expect mdsc("- -p 4 --exo down --mass 1", input).stdout
    == plain.replace(usual_header, per_gram_header)
}

test "a result per gram that's too large to write is refused" with scenarios {
  // At 2e-13 mg, each part fits by itself, but not the rest of the total.
  mass = each("2e-13", "1e-13", "5e-324")
  input = wave(8).csv()
  expect mdsc("- -p 4 --exo up --mass {mass}", input)
    == refused("a result at 3.5 s is too large to write")
}
