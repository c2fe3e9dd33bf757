import math { tau }
import random
import server/scenarios { CommandResult, start_command }
import ./commands {
  calibrated_header, calibrated_per_gram_header, does_not_repeat, mdsc, mdsc_with_standard,
  no_usable_point, on_machine, printed, printed_under, refused, uneven_step,
}
import ./plain { plain_factors, plain_height, plain_is_refused, plain_row, plain_steady }
import ./points { Value }
import ./specimens {
  Specimen, flat_run, run_by_second, run_csv, sapphire, sapphire_table, six_second_run, wave,
}

type Period = Int where 3 <= it <= 12
type FewPeriods = Int where 2 <= it <= 5

test "a run is deconvolved, with a window of two periods unless another is given" with scenarios {
  expect mdsc("run.csv --period 60 --exo down") == printed([
    "59.500000,27.975000,0.750000,1.000000,-0.250000,20.000000,0.500000,1.047198",
    "60.500000,28.025000,0.750000,1.000000,-0.250000,20.000000,0.500000,1.047198",
  ])

  expect mdsc("- -p 60 -w 3 --exo up", Specimen { count: 180 }.csv())
    == printed(["89.500000,29.475000,1.000000,-1.000000,2.000000,20.000000,0.500000,1.047198"])
}

test "a point with no temperature amplitude has an empty heat capacity" with scenarios {
  input = Specimen { count: 120, modulation: 0.0 }.csv()
  expect mdsc("- -p 60 --exo down", input)
    == printed(["59.500000,27.975000,1.000000,0.000000,1.000000,,0.000000,0.000000"])
}

test "a noise floor keeps a trace of modulation from giving a heat capacity" with scenarios {
  input = Specimen { count: 120, modulation: 0.001 }.csv()
  expect mdsc("- -p 60 --exo down --noise-floor 0.005", input)
    == printed(["59.500000,27.975000,1.000000,0.000000,1.000000,,0.001000,0.002094"])

  stronger = Specimen { count: 120, modulation: 0.02 }.csv()
  expect mdsc("- -p 60 --exo down --noise-floor 0.05", stronger)
    == printed(["59.500000,27.975000,1.000000,0.000000,1.000000,,0.020000,0.041888"])
}

test "a ramp that's recorded to 0.001 K gets no heat capacity, unless the floor is 0"
    with scenarios {
  input = run_by_second(
    [25.0, 25.033, 25.067, 25.1, 25.133, 25.167, 25.2, 25.233, 25.267],
    [0.667, 0.665, 0.668, 0.666, 0.669, 0.667, 0.664, 0.668, 0.666],
  )

  expect mdsc("- -p 4 --exo down", input) == printed([
    "3.500000,25.116625,0.666750,0.000000,0.666750,,0.000419,0.000839",
    "4.500000,25.150000,0.666625,0.000000,0.666625,,0.000265,0.002431",
  ])

  expect mdsc("- -p 4 --exo down --noise-floor 0", input) == printed([
    "3.500000,25.116625,0.666750,0.042415,0.624335,1.273240,0.000419,0.000839",
    "4.500000,25.150000,0.666625,0.194798,0.471827,5.836646,0.000265,0.002431",
  ])
}

test "an amplitude has to be above the floor, which is 0.01 K unless it's given" with scenarios {
  input = run_by_second(
    [25.0, 25.11, 25.2, 25.29, 25.4, 25.51, 25.6, 25.69],
    [2.3, 2.0, 1.7, 2.0, 2.3, 2.0, 1.7, 2.0],
  )

  expect mdsc("- -p 4 --exo down", input)
    == printed(["3.500000,25.350000,2.000000,0.000000,2.000000,,0.010000,0.300000"])
  expect mdsc("- -p 4 --exo down --noise-floor 0.009999", input)
    == printed(["3.500000,25.350000,2.000000,1.909859,0.090141,19.098593,0.010000,0.300000"])
  expect mdsc("- -p 60 --exo down", Specimen { count: 120, modulation: 0.010001 }.csv())
    == printed(["59.500000,27.975000,1.000000,1.000000,0.000000,20.000000,0.010001,0.020946"])
  expect mdsc("--help").stdout.contains("up to this (0.010000 by default)")
}

type ReadingPlaces = Int where 2 <= it <= 6

// Runs five windows of a steady ramp, with its temperatures rounded to `places`.
fn expect_no_modulation(level: F64, rise: F64, places: ReadingPlaces, samples: Int, periods: Int) {
  size = samples * periods
  input = run_by_second(
    List.filled_by(5 * size, at => (level + rise * F64(at)).to_fixed(places)),
    List.filled_by(5 * size, at => F64(at % 7)),
  )

  outcome = mdsc("- -p {samples} -w {periods} --exo down", input)
  rows = outcome.stdout.lines()
  expect outcome.exit_code == 0 and rows.size == 4 * size + 2
  for row in rows[1..] {
    cells = row.split(',').list()
    expect cells[5] == "" and cells[3] == "0.000000"
  }
}

test "by default, a ramp that's rounded to 0.01 K or finer is accepted with no heat capacity" (
  level: i32,
  rise: i32,
  places: ReadingPlaces,
  samples: Period,
  periods: FewPeriods,
) with scenarios {
  expect_no_modulation(F64(level) / 7.0, F64(rise) / 7001.0, places, samples, periods)
}

// Rounding makes a sawtooth, which looks most like modulation if it repeats about once a period.
test "a ramp that gains about 0.01 K a period gets no heat capacity, at any level" with scenarios {
  samples = each(3, 4, 60)
  rise = each(0.01, -0.011) / F64(samples)
  expect_no_modulation(each(25.004, 9e11), rise, 2, samples, 2)
}

test "the printed rows keep the rules, whatever the samples" (
  samples: List<(i8, i16)>,
  is_exo_up: Bool,
) with scenarios {
  // Noise alone is often refused for its period, so it's tried on a strong modulation too.
  modulation = each(0.0, 1e5)
  var temperatures = List.filled(6, 0.0) + samples.map(sample => F64(sample.0) / 3.0)
  for at in 0..temperatures.size by 3 { temperatures[at] += modulation }
  input =
    run_by_second(temperatures, List.filled(6, 0.0) + samples.map(sample => F64(sample.1) / 7.0))

  outcome = mdsc("- -p 3 --exo {if is_exo_up { "up" } else { "down" }}", input)
  if plain_is_refused(temperatures, 3, 2) {
    expect outcome == refused(does_not_repeat(3.0)) and modulation == 0.0
    return
  }

  rows = outcome.stdout.lines()
  expect outcome.exit_code == 0 and rows.size == samples.size + 2
  for row in rows[1..] {
    cells = row.split(',').map(cell => Value.read(cell))
    [_, _, some(total), some(reversing), some(rest), capacity, some(swing), some(flow)] =
      cells else panic("only the heat capacity may be empty")
    expect reversing + rest == total and swing >= 0 and flow >= 0
    expect (capacity is none) == (swing == 0)
  }
}

fn with_last_column_first(csv: Str) -> Text {
  rows = csv.lines().map(line => {
    (others, some(last)) = line.cut_last(',') else panic("a run has three columns")
    "{last},{others}\n"
  })

  rows.join("")
}

test "every printed number is the plain version's, on a run of noise" (
  samples: Period,
  periods: FewPeriods,
  is_exo_up: Bool,
  seed: u64,
) with scenarios {
  var rng = random.new(seed)
  size = samples * periods
  count = size + rng.below(20)
  step = 0.25 * F64(1 + rng.below(12))
  times = List.filled_by(count, at => step * F64(at) - 7.0)

  // From noise that's mostly refused for its period, to a modulation that always shows through it.
  modulation = each(0.0, 500.0, 1e4)
  temperatures = List.filled_by(count, at => {
    200.0 * rng.float() + modulation * (tau * F64(at) / F64(samples)).sin()
  })

  heat_flows = List.filled_by(count, _ => 20.0 * rng.float() - 10.0)

  // An instrument whose exotherms point up records the same heat flows with the other sign.
  (exo, sign) = if is_exo_up { ("up", -1.0) } else { ("down", 1.0) }
  signs = [1.0, 1.0, sign, sign, sign, 1.0, 1.0, 1.0]
  input = with_last_column_first(run_csv(times, temperatures, heat_flows.map(flow => sign * flow)))

  outcome = mdsc("- -p {step * F64(samples)} -w {periods} --exo {exo}", input)
  if plain_is_refused(temperatures, samples, periods) {
    expect outcome == refused(does_not_repeat(step * F64(samples))) and modulation < 1e4
    return
  }

  rows = outcome.stdout.lines()
  expect outcome.exit_code == 0 and rows.size == count - size + 2
  for first, row in rows[1..] {
    end = first + size
    expected =
      plain_row(times[first..end], temperatures[first..end], heat_flows[first..end], samples)
    cells = row.split(',').map(cell => cell.to_float())
    expect cells.size == expected.size
    for at, cell in cells {
      expect cell is some(number) and (number - signs[at] * expected[at]).abs() <= 1.1e-6
    }
  }
}

test "a run that can't be analyzed exits with 1, and prints no curve" with scenarios {
  expect mdsc("run.csv -p 60 -w 3 --exo up")
    == refused("the window is longer than the run, which has 2 whole periods")
  expect mdsc("run.csv -p 30.5 --exo up")
    == refused("a period is 30.500 samples, and has to be a whole number")
  expect mdsc("run.csv -p 2 --exo up")
    == refused("a period is 2.000 samples, and has to be at least 3")

  columns = "time,temperature,heat_flow\n"
  piped = "- -p 3 --exo up"
  expect mdsc(piped, "") == refused("the first row has no column named time")
  expect mdsc(piped, columns) == refused("the run is shorter than one period")
  expect mdsc(piped, "{columns}0,hot,1\n")
    == refused("line 2: temperature has to be a number from -1e12 to 1e12")
  expect mdsc(piped, "{columns}0,1,1\n0,1,1\n")
    == refused("line 3: the time isn't after the one before it")
  expect mdsc(piped, "{columns}0,1,1\n1,1,1\n2.2,1,1\n3.4,1,1\n4.2,1,1\n5,1,1\n")
    == refused("the sampling rate drifts in the period that starts at 0 s")
  expect mdsc(piped, "{columns}9,1,1\n10,1,1\n11.2,1,1\n12.4,1,1\n13.2,1,1\n14,1,1\n")
    == refused("the sampling rate drifts in the period that starts at 9 s")
  expect mdsc(piped, "{columns}0,1,1\n1,1,1\n3,1,1\n") == refused(uneven_step(4))
  expect mdsc("- -p 3.002 -w 200 --exo up", Specimen { count: 600 }.csv()) == refused(
    "the window that starts at 0 s spans 199.867 periods, and has to span a whole number. "
      + "Try a shorter one"
  )

  wandering = List.filled_by(61, at => F64(at) + 0.05 * F64((at - 30).abs()) - 1.5)
  expect mdsc("- -p 3 -w 20 --exo up", flat_run(wandering))
    == refused("the sampling rate drifts too far within a window, after 0 s. Try a shorter one")

  spike = "{columns}0,0,0\n1,0,0\n2,0,0\n3,1e-5,1e12\n4,0,0\n5,0,0\n"
  expect mdsc("{piped} --noise-floor 0", spike)
    == refused("a result at 2.5 s is too large to write")
}

test "a wrong command line or a missing file exits with 2" with scenarios {
  arguments = each(
    "absent.csv -p 60 --exo up",
    "run.csv --exo up",
    "run.csv -p 60",
    "run.csv -p 0 --exo up",
    "run.csv -p nan --exo up",
    "run.csv -p 60 -w 0 --exo up",
    "run.csv -p 60 -w 1 --exo up",
    "run.csv -p 60 -w 1.5 --exo up",
    "run.csv -p 60 --exo up --noise-floor -1",
    "run.csv -p 60 --exo up --mass 0",
    "run.csv -p 60 --exo up --mass -1",
    "run.csv -p 60 --exo up --mass nan",
    "run.csv -p 60 --exo up --mass inf",
    "run.csv -p 60 --exo up --mass 1e999",
    "run.csv -p 60 --exo up --mass 5mg",
  )

  outcome = mdsc(arguments)
  expect outcome.exit_code == 2 and outcome.stdout == ""
}

test "a reader that goes away ends the tool with 141" with scenarios {
  on_machine([], () => {
    process = start_command("run.csv -p 60 --exo up")
    process.close_output()
    expect process.wait_for_exit(1m) == 141
  })
}

// It has a heat capacity of 1 mJ/K from 22.5 to 28.5 degrees.
const resin = wave(14, start: 19.0, total: 1.5).csv()

test "a sample is calibrated within a degree of the standard's points" with scenarios {
  arguments = "- --period 4 --exo down --standard-mass 2.5"
  expect mdsc_with_standard(arguments, resin, sapphire, sapphire_table)
    == printed_under(calibrated_header, [
      "3.500000,22.500000,1.500000,0.000000,1.500000,,1.000000,1.570796,",
      "4.500000,23.500000,1.500000,1.087500,0.412500,1.087500,1.000000,1.570796,1.087500",
      "5.500000,24.500000,1.500000,1.100000,0.400000,1.100000,1.000000,1.570796,1.100000",
      "6.500000,25.500000,1.500000,1.125000,0.375000,1.125000,1.000000,1.570796,1.125000",
      "7.500000,26.500000,1.500000,1.150000,0.350000,1.150000,1.000000,1.570796,1.150000",
      "8.500000,27.500000,1.500000,1.162500,0.337500,1.162500,1.000000,1.570796,1.162500",
      "9.500000,28.500000,1.500000,0.000000,1.500000,,1.000000,1.570796,",
    ])
}

test "a standard may cool at another sampling rate, and the results be per gram" with scenarios {
  cooling = Specimen {
    ..wave(25, start: 28.0, rate: -1.0, heat_capacity: 2.0, total: 2.0),
    step: 0.5,
  }.csv()

  sample = wave(13, start: 16.5, heat_capacity: 2.0, total: -3.0).csv()
  heats = "Specific_Heat;source;Temperature\n1.0;a;21.25\n1.2;a;22.25\n1.6;b;23.25\n"
  expected = printed_under(calibrated_per_gram_header, [
    "3.500000,20.000000,-0.750000,-0.500000,-0.250000,0.500000,1.000000,0.785398,1.000000",
    "4.500000,21.000000,-0.750000,-0.500000,-0.250000,0.500000,1.000000,0.785398,1.000000",
    "5.500000,22.000000,-0.750000,-0.575000,-0.175000,0.575000,1.000000,0.785398,1.150000",
    "6.500000,23.000000,-0.750000,-0.750000,0.000000,0.750000,1.000000,0.785398,1.500000",
    "7.500000,24.000000,-0.750000,-0.750000,0.000000,0.750000,1.000000,0.785398,1.500000",
    "8.500000,25.000000,-0.750000,0.000000,-0.750000,,1.000000,0.785398,",
  ])

  expect mdsc_with_standard("- -p 4 --exo up --mass 4 --standard-mass 2", sample, cooling, heats)
    == expected
}

test "a standard may hold, and a point under the noise floor still has a factor" with scenarios {
  standard = wave(9, start: -0.5, rate: 0.0, heat_capacity: 2.0, total: 0.0).csv()
  sample = wave(10, start: -4.5, modulation: 0.5).csv()
  heats = "temperature,specific_heat\n-10,1\n10,1\n"
  expected = printed_under(calibrated_header, [
    "3.500000,-1.000000,1.000000,0.000000,1.000000,,0.500000,0.785398,1.500000",
    "4.500000,0.000000,1.000000,0.000000,1.000000,,0.500000,0.785398,1.500000",
    "5.500000,1.000000,1.000000,0.000000,1.000000,,0.500000,0.785398,1.500000",
  ])

  arguments = "- -p 4 --exo down --noise-floor 0.5 --standard-mass 3"
  expect mdsc_with_standard(arguments, sample, standard, heats) == expected
}

test "of several reasons to refuse a calibrated run, the first is reported" with scenarios {
  // Each case mends the fault that the one before it reported.
  in_kelvin = wave(8, start: 293.0).csv()
  repeated = "{sapphire_table}30,1.1\n"
  far = "temperature,specific_heat\n293,0.8\n303.5,1.0\n"
  other_period = six_second_run(14)
  (sample, standard, heats, message) = each(
    (other_period, other_period, repeated, does_not_repeat(4.0)),
    (
      in_kelvin,
      other_period,
      repeated,
      "--standard-table: line 4: the temperature isn't above the one before it",
    ),
    (in_kelvin, other_period, far, "--standard-run: {does_not_repeat(4.0)}"),
    (in_kelvin, sapphire, far, no_usable_point(293.0, 303.5)),
    (
      in_kelvin,
      sapphire,
      sapphire_table,
      "no point of the sample is in the calibrated range, which is from 23 to 28. Are both runs "
        + "on the same temperature scale?",
    ),
    (resin, sapphire, sapphire_table, "a result at 3.5 s is too large to write"),
  )

  arguments = "- -p 4 --exo down --mass 1e-20 --standard-mass 2.5"
  expect mdsc_with_standard(arguments, sample, standard, heats) == refused(message)
}

test "the standard's run has the sample's window and noise floor" with scenarios {
  too_short = "--standard-run: the window is longer than the run, which has 2 whole periods"
  (option, message) = each(("-w 3", too_short), ("--noise-floor 1", no_usable_point(20.0, 30.0)))
  arguments = "- -p 4 {option} --exo down --standard-mass 2.5"
  expect mdsc_with_standard(arguments, resin, sapphire, sapphire_table) == refused(message)
}

const flat_table = "temperature,specific_heat\n0,0.8\n2000,0.8\n"

test "a cool-down at the end of the standard's run isn't calibrated against" with scenarios {
  cool_down = "20,40,-14\n21,34,-9.8\n22,29.8,-6.86\n23,26.86,-4.8\n24,24.8,-3.36\n25,23.36,-2.35\n"
    + "26,22.35,-1.65\n27,21.65,-1.15\n28,21.15,-0.81\n29,20.81,-0.56\n30,20.56,-0.4\n31,20.4,-0.28\n"
  outcome = mdsc_with_standard(
    "- -p 4 --exo down --standard-mass 3",
    wave(13, start: 27.0).csv(),
    wave(20, heat_capacity: 2.0, total: 2.0).csv() + cool_down,
    flat_table,
  )
  expect outcome == printed_under(calibrated_header, [
    "3.500000,30.500000,1.000000,1.200000,-0.200000,1.200000,1.000000,1.570796,1.200000",
    "4.500000,31.500000,1.000000,1.200000,-0.200000,1.200000,1.000000,1.570796,1.200000",
    "5.500000,32.500000,1.000000,1.200000,-0.200000,1.200000,1.000000,1.570796,1.200000",
    "6.500000,33.500000,1.000000,1.200000,-0.200000,1.200000,1.000000,1.570796,1.200000",
    "7.500000,34.500000,1.000000,0.000000,1.000000,,1.000000,1.570796,",
    "8.500000,35.500000,1.000000,0.000000,1.000000,,1.000000,1.570796,",
  ])
}

test "one bad temperature in the standard doesn't stretch the range" with scenarios {
  standard = wave(36, rate: 0.25, heat_capacity: 2.0, total: 0.5)
  var temperatures = standard.temperatures()
  temperatures[18] = 999.0
  outcome = mdsc_with_standard(
    "- -p 4 --exo down --standard-mass 3",
    wave(12, start: 16.0, rate: 2.0, total: 2.0).csv(),
    run_by_second(temperatures, standard.heat_flows()),
    "temperature,specific_heat\n0,0.8\n200,1.2\n",
  )
  expect outcome == printed_under(calibrated_header, [
    "3.500000,23.000000,2.000000,2.538000,-0.538000,1.269000,1.000000,1.570796,1.269000",
    "4.500000,25.000000,2.000000,2.550000,-0.550000,1.275000,1.000000,1.570796,1.275000",
    "5.500000,27.000000,2.000000,2.562000,-0.562000,1.281000,1.000000,1.570796,1.281000",
    "6.500000,29.000000,2.000000,2.566500,-0.566500,1.283250,1.000000,1.570796,1.283250",
    "7.500000,31.000000,2.000000,0.000000,2.000000,,1.000000,1.570796,",
  ])
}

// A standard of 2 mJ/K that stays at 25 degrees.
const holding = wave(29, start: 25.0, rate: 0.0, heat_capacity: 2.0, total: 0.0)

test "a standard's opening hold puts no dip in the sample" with scenarios {
  // It holds at 20 degrees for 14 s, and then heats at 2 K/s.
  held = Specimen { ..holding, start: 20.0 }
  standard = run_by_second(
    held.times().map(time => held.temperature(time) + 2.0 * max(time - 14.0, 0.0)),
    held.times().map(time => held.heat_flow(time) + 2.0 * (time - 13.0).clamp(0.0, 2.0)),
  )

  outcome = mdsc_with_standard(
    "- -p 4 --exo down --standard-mass 3",
    wave(11, start: 14.0, rate: 3.0, total: 3.0).csv(),
    standard,
    flat_table,
  )
  expect outcome == printed_under(calibrated_header, [
    "3.500000,24.500000,3.000000,3.600000,-0.600000,1.200000,1.000000,1.570796,1.200000",
    "4.500000,27.500000,3.000000,3.600000,-0.600000,1.200000,1.000000,1.570796,1.200000",
    "5.500000,30.500000,3.000000,3.600000,-0.600000,1.200000,1.000000,1.570796,1.200000",
    "6.500000,33.500000,3.000000,3.600000,-0.600000,1.200000,1.000000,1.570796,1.200000",
  ])
}

test "a standard's amplitude may be exactly 5% from its usual one" with scenarios {
  stronger = Specimen { ..holding, modulation: 1.05 }
  temperatures = holding.temperatures()[..20] + stronger.temperatures()[20..]
  standard = run_by_second(temperatures, holding.heat_flows())
  outcome = mdsc_with_standard(
    "- -p 4 --exo down --standard-mass 3",
    wave(8, start: 21.5).csv(),
    standard,
    flat_table,
  )
  expect outcome == printed_under(calibrated_header, [
    "3.500000,25.000000,1.000000,1.213228,-0.213228,1.213228,1.000000,1.570796,1.213228",
  ])
}

test "a standard whose amplitude never settles is refused" with scenarios {
  standard = run_by_second(
    [25.0, 26.05, 25.0, 23.85, 25.0, 26.25, 25.0, 23.65, 25.0, 26.45, 25.0, 23.45],
    List.filled_by(12, at => (1.0 + 0.05 * F64(at)) * holding.heat_flow(F64(at))),
  )

  outcome = mdsc_with_standard(
    "- -p 4 --exo down --standard-mass 3",
    wave(8, start: 21.5).csv(),
    standard,
    flat_table,
  )
  expect outcome == refused(no_usable_point(0.0, 2000.0))
}

// What can happen to a standard's run.
type Mishap = bad_reading | change_of_rate | change_of_amplitude | pause | cool_down

// Up to three of them, and how far through the run each one is, in 256ths.
type Mishaps = List<(Mishap, u8)> where it.size <= 3

// Twenty periods of a standard, which starts at 0 degrees and gains one in each period.
fn temperatures_after(mishaps: Mishaps, samples: Int, edit rng: random.Rng) -> List<F64> {
  swings = List.filled_by(20 * samples, at => (tau * F64(at) / F64(samples)).sin())
  var temperatures = List.filled_by(swings.size, at => F64(at) / F64(samples) + swings[at])
  for (mishap, position) in mishaps {
    start = Int(position) * swings.size / 256
    strength = [0.04, 0.1, 1.0][rng.below(3)] * (2.0 * rng.float() - 1.0)
    for at in start..swings.size {
      periods = F64(at - start) / F64(samples)
      match mishap {
        :bad_reading => if at == start { temperatures[at] += 100.0 * strength }
        :change_of_rate => temperatures[at] += 3.0 * strength * periods
        :change_of_amplitude => temperatures[at] += strength * swings[at]
        :pause => if periods < 3.0 { temperatures[at] -= swings[at] }
        :cool_down => temperatures[at] = temperatures[start] * (-periods / 3.0).exp()
      }
    }
  }

  temperatures
}

test "whatever happens to a standard, only its steady points give the factors and the range" (
  mishaps: Mishaps,
  seed: u64,
) with scenarios {
  // The sample has four samples in a period, and the standard may have more or fewer.
  var rng = random.new(seed)
  samples = [3, 4, 5, 8][rng.below(4)]
  temperatures = temperatures_after(mishaps, samples, edit rng)
  times = List.filled_by(temperatures.size, at => 4.0 * F64(at) / F64(samples))
  heat_flows = times.map(time => 3.0 * (tau * time / 4.0).cos() + rng.float())
  standard = run_csv(times, temperatures, heat_flows)

  curve = deconvolution.curve_of(standard, 4.0, noise_floor: 0.01)
  factors = plain_factors(plain_steady(curve, samples), [(-90.0, 0.8), (90.0, 0.8)], 3.0)

  heats = "temperature,specific_heat\n-90,0.8\n90,0.8\n"

  // The sample's points are at every whole degree from -95 to 95.
  outcome = mdsc_with_standard(
    "- -p 4 --exo down --standard-mass 3",
    wave(198, start: -98.5).csv(),
    standard,
    heats,
  )
  is_wrong_period = plain_is_refused(temperatures, samples, 2)
  reason = if is_wrong_period { "doesn't repeat" } else { "has to be steady" }
  if is_wrong_period or factors.is_empty() {
    expect outcome.exit_code == 1 and outcome.stdout == "" and outcome.stderr.contains(reason)
    return
  }

  rows = outcome.stdout.lines()
  expect outcome.exit_code == 0 and rows.size == 192
  for at, row in rows[1..] {
    factor = row.cut_last(',').1?.to_float()
    expected = plain_height(factors, F64(at - 95))
    expect (factor is none) == (expected is none)
    expect ((factor else 0.0) - (expected else 0.0)).abs() <= 5.1e-7
  }
}

test "only some of the standard's options exits with 2, and names the rest" with scenarios {
  (given, missing) = each(
    ("--standard-run a --standard-table b", "--standard-mass"),
    ("--standard-run a --standard-mass 1", "--standard-table"),
    ("--standard-table b --standard-mass 1", "--standard-run"),
    ("--standard-run a", "--standard-table and --standard-mass"),
    ("--standard-table b", "--standard-run and --standard-mass"),
    ("--standard-mass 1", "--standard-run and --standard-table"),
  )

  expect mdsc("run.csv -p 60 --exo up {given}")
    == CommandResult { exit_code: 2, stderr: "mdsc: calibration also needs {missing}\n" }
}

test "a standard's wrong mass or unreadable file exits with 2, ahead of any refusal"
    with scenarios {
  (run, heats, mass) = each(
    ("absent.csv", "run.csv", "1"),
    ("run.csv", "absent.csv", "1"),
    ("-", "run.csv", "1"),
    ("run.csv", "-", "1"),
    ("run.csv", "run.csv", "0"),
    ("run.csv", "run.csv", "-1"),
    ("run.csv", "run.csv", "nan"),
    ("run.csv", "run.csv", "1e999"),
  )

  standard = "--standard-run {run} --standard-table {heats} --standard-mass {mass}"
  outcome = mdsc("run.csv -p 2 --exo up {standard}")
  expect outcome.exit_code == 2 and outcome.stdout == ""
}

test "the help explains calibration, with an example" with scenarios {
  help = mdsc("--help").stdout
  for words in ["calibration_factor", "_per_g", "calibrated range", "5%", "--standard-mass 25.4"] {
    expect help.contains(words)
  }
}
