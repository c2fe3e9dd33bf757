import random
import server/scenarios
import ./commands {
  calibrated_header, calibrated_per_gram_header, does_not_repeat, mdsc, mdsc_with_standard,
  per_gram_header, printed, printed_under, refused,
}
import ./plain { plain_rounded_row }
import ./specimens { Specimen, flat_run, point_at, run_by_second, sapphire, sapphire_table, wave }

expect nearest(0.125, 2) == 13 and nearest(0.124999, 2) == 12
expect nearest(-9.995, 2) == -1000 and nearest(-9.994999, 2) == -999
expect nearest(-0.004, 2) == 0
expect nearest(2.5, 0) == 3 and nearest(-2.5, 0) == -3
expect nearest(Value.units(Int.max_value()), 0) == 9_223_372_036_855
expect nearest(Value.units(Int.min_value()), 0) == -9_223_372_036_855
expect nearest(Value.units(Int.min_value()), 6) == Int.min_value()

expect staying_above(0.3, 0.01, 0) == 1 and staying_above(0.000001, 0, 5) == 1
expect staying_above(0.010001, 0.01, 2) == 2 and staying_above(0.010001, 0.01, 6) == 10_001
expect staying_above(0.024, 0.01, 2) == 2 and staying_above(0.024, 0.019999, 2) == 2
expect staying_above(0.01, 0.01, 2) == 1 and staying_above(0.01, 0.01, 1) == 0
expect staying_above(0, 0, 0) == 0

test "each number is rounded, and a missing one stays missing" {
  expect round(point_at(20.04, 2.46), 1, 0.01) == Rounded {
    time: 70,
    temperature: 200,
    total: 30,
    reversing: 12,
    non_reversing: 18,
    heat_capacity: some(25),
    temperature_amplitude: 10,
    heat_flow_amplitude: 39,
    calibration_factor: none,
  }

  expect round(point_at(20.0, none), 1, 0.01).heat_capacity is none
}

test "the parts still add up, where each would be rounded up by itself" {
  point = point_at(20.0, 2.5)
  expect point.reversing == 1.25 and point.non_reversing == 1.75
  rounded = round(point, 1, 0.01)
  expect (rounded.total, rounded.reversing, rounded.non_reversing) == (30, 13, 17)
}

const slow_ramp =
  wave(10, start: 25.1234, rate: 0.05, modulation: 0.5, heat_capacity: 12.3447, total: -0.7312)

test "every number has the places that are asked for, and six unless they're given" with scenarios {
  expect mdsc("- -p 4 --exo up --places 3", slow_ramp.csv()) == printed([
    "3.500,25.298,-0.731,-0.617,-0.114,12.345,0.500,9.696",
    "4.500,25.348,-0.731,-0.617,-0.114,12.345,0.500,9.696",
    "5.500,25.398,-0.731,-0.617,-0.114,12.345,0.500,9.696",
  ])

  for option in ["", " --places 6"] {
    expect mdsc("- -p 4 --exo up{option}", Specimen { ..slow_ramp, count: 8 }.csv())
      == printed(["3.500000,25.298400,-0.731200,-0.617235,-0.113965,12.344700,0.500000,9.695505"])
  }
}

test "with no places there's no decimal point" with scenarios {
  input = wave(10, start: -24.2, rate: 0.2, heat_capacity: 10.6, total: 3.2).csv()
  expect mdsc("- -p 4 --exo down --places 0", input)
    == printed(["4,-24,3,2,1,11,1,17", "5,-23,3,2,1,11,1,17", "6,-23,3,2,1,11,1,17"])
}

test "rounding starts from six places, and a half goes away from zero" with scenarios {
  input = run_by_second(List.filled_by(9, at => -10.345 + 0.1 * F64(at)), List.filled(9, 0.1249996))
  expect mdsc("- -p 4 --exo down --places 2", input) == printed([
    "3.50,-10.00,0.13,0.00,0.13,,0.00,0.00",
    "4.50,-9.90,0.13,0.00,0.13,,0.00,0.00",
  ])
}

test "a number that's rounded to zero has no minus sign" with scenarios {
  input = wave(8, start: 40.0, rate: 0.0, modulation: 0.5, heat_capacity: 3.14, total: -0.004).csv()
  expect mdsc("- -p 4 --exo down --places 2", input)
    == printed(["3.50,40.00,0.00,0.00,0.00,3.14,0.50,2.47"])
}

test "rounding comes after calibration and mass" with scenarios {
  outcome = mdsc_with_standard(
    "- -p 4 --exo down --mass 3 --standard-mass 2.5 --places 4",
    wave(12, heat_capacity: 1.7, total: 2.3).csv(),
    wave(8, heat_capacity: 2.0, total: 2.0).csv(),
    sapphire_table,
  )
  expect outcome == printed_under(calibrated_per_gram_header, [
    "3.5000,23.5000,0.7667,0.6163,0.1504,0.6163,1.0000,0.8901,1.0875",
    "4.5000,24.5000,0.7667,0.6163,0.1504,0.6163,1.0000,0.8901,1.0875",
    "5.5000,25.5000,0.7667,0.0000,0.7667,,1.0000,0.8901,",
    "6.5000,26.5000,0.7667,0.0000,0.7667,,1.0000,0.8901,",
    "7.5000,27.5000,0.7667,0.0000,0.7667,,1.0000,0.8901,",
  ])
}

test "the rounded parts add up to the rounded total" with scenarios {
  // At six places, the parts of 0.666667 are 0.333333 and 0.333334.
  input = wave(8, total: 2.0).csv()
  expect mdsc("- -p 4 --exo down --mass 3 --places 2", input)
    == printed_under(per_gram_header, ["3.50,23.50,0.67,0.33,0.34,0.33,1.00,0.52"])
}

test "rows that come to look alike are all printed" with scenarios {
  input = flat_run(List.filled_by(9, at => F64(at) / 100.0))
  expect mdsc("- -p 0.04 --exo down --places 0", input)
    == printed(["0,20,1,0,1,,0,0", "0,20,1,0,1,,0,0"])
}

test "a run with a wrong period is refused with any places" with scenarios {
  input = Specimen { count: 14, period: 5.0 }.csv()
  places = each(0..7)
  expect mdsc("- -p 4 --exo down --places {places}", input) == refused(does_not_repeat(4.0))
}

test "wrong places exit with 2, and the message names the option" with scenarios {
  places = each("7", "-1", "2.5", "3.0", "two", "99999999999999999999", "")
  outcome = mdsc("run.csv -p 60 --exo up --places {places}")
  expect outcome.exit_code == 2 and outcome.stdout == "" and outcome.stderr.contains("--places")
}

test "the help covers --places" with scenarios {
  expect mdsc("--help").stdout.contains("places to write, from 0 to 6 (6 by default)")
}

test "rounding never puts a heat capacity beside an amplitude within the floor" with scenarios {
  (modulation, options, row) = each(
    (0.3, "--places 0", "60,28,1,1,0,20,1,1"),
    (0.3, "--places 0 --noise-floor 0.3", "60,28,1,0,1,,0,1"),
    (0.012, "--places 2", "59.50,27.98,1.00,1.00,0.00,20.00,0.02,0.03"),
    (0.012, "--places 2 --noise-floor 0", "59.50,27.98,1.00,1.00,0.00,20.00,0.01,0.03"),
    (0.012, "--places 3", "59.500,27.975,1.000,1.000,0.000,20.000,0.012,0.025"),
  )

  input = Specimen { count: 120, modulation }.csv()
  expect mdsc("- -p 60 --exo down {options}", input) == printed([row])
}

test "a row per gram may have both its parts and its amplitude rounded specially" with scenarios {
  input = wave(8, modulation: 0.012, total: 2.0).csv()
  expect mdsc("- -p 4 --exo down --mass 3 --places 2", input)
    == printed_under(per_gram_header, ["3.50,23.50,0.67,0.33,0.34,0.33,0.02,0.01"])
}

test "an amplitude is rounded alike inside and outside the calibrated range" with scenarios {
  sample = wave(9, start: 19.0, modulation: 0.25, heat_capacity: 2.0, total: 3.0).csv()
  arguments = "- -p 4 --exo down --standard-mass 2.5 --places 0"
  expect mdsc_with_standard(arguments, sample, sapphire, sapphire_table)
    == printed_under(calibrated_header, [
      "4,23,3,0,3,,1,1,",
      "5,24,3,2,1,2,1,1,1",
    ])
}

test "fewer places give the plain version's rounding of the six-place rows" (
  places: Places,
  seed: u64,
) with scenarios {
  // Short decimals of every size often land on a half, and on the noise floor.
  var rng = random.new(seed)
  scales = List.filled_by(4, _ => F64(10.pow(rng.below(7))))
  level = F64(rng.below(2001) - 1000) / scales[0]
  swing = F64(rng.below(30)) / scales[1]
  noise_floor = Value.units(rng.below(3) * 10.pow(rng.below(6)))
  input = run_by_second(
    wave(14, start: level, rate: 1.0 / scales[2], modulation: swing).temperatures(),
    List.filled_by(14, _ => F64(rng.below(201) - 100) / scales[3]),
  )

  arguments = "- -p 4 --exo {each("up", "down")} --noise-floor {noise_floor}"
  six = mdsc(arguments, input).stdout.lines()
  expect six.size == 8
  expect mdsc("{arguments} --places {places}", input)
    == printed(six[1..].map(row => plain_rounded_row(row, places, noise_floor)))
}

test "a result that only just fits is still written once it's rounded up" with scenarios {
  input = run_by_second(List.filled(6, 20.0), List.filled(6, -1.0))
  arguments = "- -p 3 --exo down --mass 1.08420217248552e-13"
  expect mdsc(arguments, input).stdout.contains(",-9223372036854.6")
  expect mdsc("{arguments} --places 0", input)
    == printed_under(per_gram_header, ["3,20,-9223372036855,0,-9223372036855,,0,0"])
}
