import math { tau }
import random
import server/scenarios
import ./commands { calibrated_header, mdsc_with_standard, no_usable_point, printed_under, refused }
import ./deconvolution
import ./plain { plain_factors, plain_height, plain_is_refused, plain_steady }
import ./specimens { Specimen, modulated_point, run_by_second, run_csv, wave }

// Each point's temperature is its position, and the noise floor is 0.96 K.
fn curve_with(amplitudes: [F64]) -> List<Point> {
  List.filled_by(amplitudes.size, at => modulated_point(F64(at), amplitudes[at], 0.96))
}

fn steady_positions(amplitudes: [F64], samples_per_period: Size) -> List<Int> {
  keep_steady(curve_with(amplitudes), samples_per_period)
    .map(point => point.temperature.to_int(:floor))
}

test "exactly 5% from the usual amplitude isn't disturbed, and a millionth more is" {
  expect steady_positions([2.0, 2.1, 2.100001, 2.0, 1.9, 1.899999, 2.0], 0) == [0, 1, 3, 4, 6]
  expect steady_positions([9e12, 9e12, 1.0], 0) == [0, 1]
}

test "a disturbed point takes a period on each side with it, ends included" {
  expect steady_positions([1.0, 1.0, 1.0, 3.0, 1.0, 1.0, 1.0], 2) == [0, 6]
  expect steady_positions([3.0, 1.0, 1.0, 1.0, 1.0, 1.0, 3.0], 2) == [3]
  expect steady_positions([1.0, 1.0], 60) == [0, 1]
  expect steady_positions([1.0, 1.0, 3.0], 60) == []
}

test "the usual amplitude is the lower middle one, of the points that have a heat capacity" {
  expect usual_amplitude(curve_with([4.0, 1.0, 3.0, 2.0])) == some(2)
  expect usual_amplitude(curve_with([0.0, 4.0, 0.5, 3.0, 0.96, 2.0])) == some(3)
  expect usual_amplitude(curve_with([0.0, 0.5])) is none
}

test "a point with no heat capacity disturbs others just when its amplitude is off" {
  expect steady_positions([1.0, 1.0, 0.95, 1.0, 1.0], 1) == [0, 1, 2, 3, 4]
  expect steady_positions([1.0, 1.0, 0.0, 1.0, 1.0], 1) == [0, 4]
}

type FewSamples = Int where 0 <= it <= 4

test "the steady points are the plain version's" (
  choices: List<u8>,
  samples_per_period: FewSamples,
) {
  amplitudes = [1.0, 1.0, 1.0, 1.0, 1.02, 0.95, 1.05, 0.949999, 1.050001, 0.0, 3.0]
  curve = curve_with(choices.map(choice => amplitudes[Int(choice) % amplitudes.size]))
  expect keep_steady(curve, samples_per_period) == plain_steady(curve, samples_per_period)
}

const flat_table = "temperature,specific_heat\n0,0.8\n2000,0.8\n"

test "a cool-down at the end of the standard's run isn't calibrated against" with scenarios {
  cool_down = "20,40,-14\n21,34,-9.8\n22,29.8,-6.86\n23,26.86,-4.8\n24,24.8,-3.36\n25,23.36,-2.35\n"
    + "26,22.35,-1.65\n27,21.65,-1.15\n28,21.15,-0.81\n29,20.81,-0.56\n30,20.56,-0.4\n31,20.4,-0.28\n"
  outcome = mdsc_with_standard(
    "- -p 4 --exo down --standard-mass 3",
    wave(13, start: 27.0).csv(),
    wave(20, heat_capacity: 2.0, total: 2.0).csv() + cool_down,
    flat_table,
  )
  expect outcome == printed_under(calibrated_header, [
    "3.500000,30.500000,1.000000,1.200000,-0.200000,1.200000,1.000000,1.570796,1.200000",
    "4.500000,31.500000,1.000000,1.200000,-0.200000,1.200000,1.000000,1.570796,1.200000",
    "5.500000,32.500000,1.000000,1.200000,-0.200000,1.200000,1.000000,1.570796,1.200000",
    "6.500000,33.500000,1.000000,1.200000,-0.200000,1.200000,1.000000,1.570796,1.200000",
    "7.500000,34.500000,1.000000,0.000000,1.000000,,1.000000,1.570796,",
    "8.500000,35.500000,1.000000,0.000000,1.000000,,1.000000,1.570796,",
  ])
}

test "one bad temperature in the standard doesn't stretch the range" with scenarios {
  standard = wave(36, rate: 0.25, heat_capacity: 2.0, total: 0.5)
  var temperatures = standard.temperatures()
  temperatures[18] = 999.0
  outcome = mdsc_with_standard(
    "- -p 4 --exo down --standard-mass 3",
    wave(12, start: 16.0, rate: 2.0, total: 2.0).csv(),
    run_by_second(temperatures, standard.heat_flows()),
    "temperature,specific_heat\n0,0.8\n200,1.2\n",
  )
  expect outcome == printed_under(calibrated_header, [
    "3.500000,23.000000,2.000000,2.538000,-0.538000,1.269000,1.000000,1.570796,1.269000",
    "4.500000,25.000000,2.000000,2.550000,-0.550000,1.275000,1.000000,1.570796,1.275000",
    "5.500000,27.000000,2.000000,2.562000,-0.562000,1.281000,1.000000,1.570796,1.281000",
    "6.500000,29.000000,2.000000,2.566500,-0.566500,1.283250,1.000000,1.570796,1.283250",
    "7.500000,31.000000,2.000000,0.000000,2.000000,,1.000000,1.570796,",
  ])
}

// A standard of 2 mJ/K that stays at 25 degrees.
const holding = wave(29, start: 25.0, rate: 0.0, heat_capacity: 2.0, total: 0.0)

test "a standard's opening hold puts no dip in the sample" with scenarios {
  // It holds at 20 degrees for 14 s, and then heats at 2 K/s.
  held = Specimen { ..holding, start: 20.0 }
  standard = run_by_second(
    held.times().map(time => held.temperature(time) + 2.0 * max(time - 14.0, 0.0)),
    held.times().map(time => held.heat_flow(time) + 2.0 * (time - 13.0).clamp(0.0, 2.0)),
  )

  outcome = mdsc_with_standard(
    "- -p 4 --exo down --standard-mass 3",
    wave(11, start: 14.0, rate: 3.0, total: 3.0).csv(),
    standard,
    flat_table,
  )
  expect outcome == printed_under(calibrated_header, [
    "3.500000,24.500000,3.000000,3.600000,-0.600000,1.200000,1.000000,1.570796,1.200000",
    "4.500000,27.500000,3.000000,3.600000,-0.600000,1.200000,1.000000,1.570796,1.200000",
    "5.500000,30.500000,3.000000,3.600000,-0.600000,1.200000,1.000000,1.570796,1.200000",
    "6.500000,33.500000,3.000000,3.600000,-0.600000,1.200000,1.000000,1.570796,1.200000",
  ])
}

test "a standard's amplitude may be exactly 5% from its usual one" with scenarios {
  stronger = Specimen { ..holding, modulation: 1.05 }
  temperatures = holding.temperatures()[..20] + stronger.temperatures()[20..]
  standard = run_by_second(temperatures, holding.heat_flows())
  outcome = mdsc_with_standard(
    "- -p 4 --exo down --standard-mass 3",
    wave(8, start: 21.5).csv(),
    standard,
    flat_table,
  )
  expect outcome == printed_under(calibrated_header, [
    "3.500000,25.000000,1.000000,1.213228,-0.213228,1.213228,1.000000,1.570796,1.213228",
  ])
}

test "a standard whose amplitude never settles is refused" with scenarios {
  standard = run_by_second(
    [25.0, 26.05, 25.0, 23.85, 25.0, 26.25, 25.0, 23.65, 25.0, 26.45, 25.0, 23.45],
    List.filled_by(12, at => (1.0 + 0.05 * F64(at)) * holding.heat_flow(F64(at))),
  )

  outcome = mdsc_with_standard(
    "- -p 4 --exo down --standard-mass 3",
    wave(8, start: 21.5).csv(),
    standard,
    flat_table,
  )
  expect outcome == refused(no_usable_point(0.0, 2000.0))
}

// What can happen to a standard's run.
type Mishap = bad_reading | change_of_rate | change_of_amplitude | pause | cool_down

// Up to three of them, and how far through the run each one is, in 256ths.
type Mishaps = List<(Mishap, u8)> where it.size <= 3

// Twenty periods of a standard, which starts at 0 degrees and gains one in each period.
fn temperatures_after(mishaps: Mishaps, samples: Int, edit rng: random.Rng) -> List<F64> {
  swings = List.filled_by(20 * samples, at => (tau * F64(at) / F64(samples)).sin())
  var temperatures = List.filled_by(swings.size, at => F64(at) / F64(samples) + swings[at])
  for (mishap, position) in mishaps {
    start = Int(position) * swings.size / 256
    strength = [0.04, 0.1, 1.0][rng.below(3)] * (2.0 * rng.float() - 1.0)
    for at in start..swings.size {
      periods = F64(at - start) / F64(samples)
      match mishap {
        :bad_reading => if at == start { temperatures[at] += 100.0 * strength }
        :change_of_rate => temperatures[at] += 3.0 * strength * periods
        :change_of_amplitude => temperatures[at] += strength * swings[at]
        :pause => if periods < 3.0 { temperatures[at] -= swings[at] }
        :cool_down => temperatures[at] = temperatures[start] * (-periods / 3.0).exp()
      }
    }
  }

  temperatures
}

test "whatever happens to a standard, only its steady points give the factors and the range" (
  mishaps: Mishaps,
  seed: u64,
) with scenarios {
  // The sample has four samples in a period, and the standard may have more or fewer.
  var rng = random.new(seed)
  samples = [3, 4, 5, 8][rng.below(4)]
  temperatures = temperatures_after(mishaps, samples, edit rng)
  times = List.filled_by(temperatures.size, at => 4.0 * F64(at) / F64(samples))
  heat_flows = times.map(time => 3.0 * (tau * time / 4.0).cos() + rng.float())
  standard = run_csv(times, temperatures, heat_flows)

  curve = deconvolution.curve_of(standard, 4.0, noise_floor: 0.01)
  factors = plain_factors(plain_steady(curve, samples), [(-90.0, 0.8), (90.0, 0.8)], 3.0)

  heats = "temperature,specific_heat\n-90,0.8\n90,0.8\n"

  // The sample's points are at every whole degree from -95 to 95.
  outcome = mdsc_with_standard(
    "- -p 4 --exo down --standard-mass 3",
    wave(198, start: -98.5).csv(),
    standard,
    heats,
  )
  is_wrong_period = plain_is_refused(temperatures, samples, 2)
  reason = if is_wrong_period { "doesn't repeat" } else { "has to be steady" }
  if is_wrong_period or factors.is_empty() {
    expect outcome.exit_code == 1 and outcome.stdout == "" and outcome.stderr.contains(reason)
    return
  }

  rows = outcome.stdout.lines()
  expect outcome.exit_code == 0 and rows.size == 192
  for at, row in rows[1..] {
    factor = row.cut_last(',').1?.to_float()
    expected = plain_height(factors, F64(at - 95))
    expect (factor is none) == (expected is none)
    expect ((factor else 0.0) - (expected else 0.0)).abs() <= 5.1e-7
  }
}
