import math { tau }
import random
import server/scenarios
import ./commands { does_not_repeat, mdsc, printed, refused }
import ./plain { plain_is_refused, plain_row }
import ./points { Value }
import ./specimens { Specimen, run_by_second, run_csv }

type SamplesPerPeriod = Int where 3 <= it <= 12
type FewPeriods = Int where 2 <= it <= 5

test "a run is deconvolved, with a window of two periods unless another is given" with scenarios {
  expect mdsc("run.csv --period 60 --exo down") == printed([
    "59.500000,27.975000,0.750000,1.000000,-0.250000,20.000000,0.500000,1.047198",
    "60.500000,28.025000,0.750000,1.000000,-0.250000,20.000000,0.500000,1.047198",
  ])

  expect mdsc("- -p 60 -w 3 --exo up", Specimen { count: 180 }.csv())
    == printed(["89.500000,29.475000,1.000000,-1.000000,2.000000,20.000000,0.500000,1.047198"])
}

test "a file may have semicolons, other columns and any order, and a step of 2 s" with scenarios {
  run = """
    Heat_Flow;gas;TIME;Temperature
    4.119911184;N2, dry;0;40
    1.514966623;N2, dry;2;40.575528258
    -2.699922215;N2, dry;4;40.493892626
    -2.699922215;N2, dry;6;40.006107374
    1.514966623;N2, dry;8;39.924471742
    4.119911184;N2, dry;10;40.5
    1.514966623;N2, dry;12;41.075528258
    -2.699922215;N2, dry;14;40.993892626
    -2.699922215;N2, dry;16;40.506107374
    1.514966623;N2, dry;18;40.424471742
    4.119911184;N2, dry;20;41
    1.514966623;N2, dry;22;41.575528258
    -2.699922215;N2, dry;24;41.493892626
    -2.699922215;N2, dry;26;41.006107374
    1.514966623;N2, dry;28;40.924471742
    4.119911184;N2, dry;30;41.5
    1.514966623;N2, dry;32;42.075528258
    """

  expect mdsc("semicolons.csv -p 10 --exo down --window 3", files: [("semicolons.csv", run.bytes)])
    == printed([
      "14.000000,40.700000,0.350000,0.600000,-0.250000,12.000000,0.500000,3.769911",
      "16.000000,40.800000,0.350000,0.600000,-0.250000,12.000000,0.500000,3.769911",
      "18.000000,40.900000,0.350000,0.600000,-0.250000,12.000000,0.500000,3.769911",
    ])
}

test "a run may cool on a clock that started a day ago, and have tabs and CRLF" with scenarios {
  run = """
    time,temperature,heat_flow
    86400,80,-4.783185307
    86400.5,80.375,1.5
    86401,79.75,7.783185307
    86401.5,79.125,1.5
    86402,79.5,-4.783185307
    86402.5,79.875,1.5
    86403,79.25,7.783185307
    86403.5,78.625,1.5
    86404,79,-4.783185307
    """

  input = "{run}\n".replace(",", "\t").replace("\n", "\r\n")
  expect mdsc("- -p 2 --exo up", input) == printed([
    "86401.750000,79.562500,1.500000,1.000000,0.500000,4.000000,0.500000,6.283185",
    "86402.250000,79.437500,1.500000,1.000000,0.500000,4.000000,0.500000,6.283185",
  ])
}

test "a point with no temperature amplitude has an empty heat capacity" with scenarios {
  input = Specimen { count: 120, modulation: 0.0 }.csv()
  expect mdsc("- -p 60 --exo down", input)
    == printed(["59.500000,27.975000,1.000000,0.000000,1.000000,,0.000000,0.000000"])
}

test "a noise floor keeps a trace of modulation from giving a heat capacity" with scenarios {
  input = Specimen { count: 120, modulation: 0.001 }.csv()
  expect mdsc("- -p 60 --exo down --noise-floor 0.005", input)
    == printed(["59.500000,27.975000,1.000000,0.000000,1.000000,,0.001000,0.002094"])

  stronger = Specimen { count: 120, modulation: 0.02 }.csv()
  expect mdsc("- -p 60 --exo down --noise-floor 0.05", stronger)
    == printed(["59.500000,27.975000,1.000000,0.000000,1.000000,,0.020000,0.041888"])
}

test "a ramp that's recorded to 0.001 K gets no heat capacity, unless the floor is 0"
    with scenarios {
  input = run_by_second(
    [25.0, 25.033, 25.067, 25.1, 25.133, 25.167, 25.2, 25.233, 25.267],
    [0.667, 0.665, 0.668, 0.666, 0.669, 0.667, 0.664, 0.668, 0.666],
  )

  expect mdsc("- -p 4 --exo down", input) == printed([
    "3.500000,25.116625,0.666750,0.000000,0.666750,,0.000419,0.000839",
    "4.500000,25.150000,0.666625,0.000000,0.666625,,0.000265,0.002431",
  ])

  expect mdsc("- -p 4 --exo down --noise-floor 0", input) == printed([
    "3.500000,25.116625,0.666750,0.042415,0.624335,1.273240,0.000419,0.000839",
    "4.500000,25.150000,0.666625,0.194798,0.471827,5.836646,0.000265,0.002431",
  ])
}

test "an amplitude has to be above the floor, which is 0.01 K unless it's given" with scenarios {
  input = run_by_second(
    [25.0, 25.11, 25.2, 25.29, 25.4, 25.51, 25.6, 25.69],
    [2.3, 2.0, 1.7, 2.0, 2.3, 2.0, 1.7, 2.0],
  )

  expect mdsc("- -p 4 --exo down", input)
    == printed(["3.500000,25.350000,2.000000,0.000000,2.000000,,0.010000,0.300000"])
  expect mdsc("- -p 4 --exo down --noise-floor 0.009999", input)
    == printed(["3.500000,25.350000,2.000000,1.909859,0.090141,19.098593,0.010000,0.300000"])
  expect mdsc("- -p 60 --exo down", Specimen { count: 120, modulation: 0.010001 }.csv())
    == printed(["59.500000,27.975000,1.000000,1.000000,0.000000,20.000000,0.010001,0.020946"])
  expect mdsc("--help").stdout.contains("up to this (0.010000 by default)")
}

type ReadingPlaces = Int where 2 <= it <= 6

// Runs five windows of a steady ramp, with its temperatures rounded to `places`.
fn expect_no_modulation(level: F64, rise: F64, places: ReadingPlaces, samples: Int, periods: Int) {
  size = samples * periods
  input = run_by_second(
    List.filled_by(5 * size, at => (level + rise * F64(at)).to_fixed(places)),
    List.filled_by(5 * size, at => F64(at % 7)),
  )

  outcome = mdsc("- -p {samples} -w {periods} --exo down", input)
  rows = outcome.stdout.lines()
  expect outcome.exit_code == 0 and rows.size == 4 * size + 2
  for row in rows[1..] {
    cells = row.split(',').list()
    expect cells[5] == "" and cells[3] == "0.000000"
  }
}

test "by default, a ramp that's rounded to 0.01 K or finer is accepted with no heat capacity" (
  level: i32,
  rise: i32,
  places: ReadingPlaces,
  samples: SamplesPerPeriod,
  periods: FewPeriods,
) with scenarios {
  expect_no_modulation(F64(level) / 7.0, F64(rise) / 7001.0, places, samples, periods)
}

// Rounding makes a sawtooth, which looks most like modulation if it repeats about once a period.
test "a ramp that gains about 0.01 K a period gets no heat capacity, at any level" with scenarios {
  samples = each(3, 4, 60)
  rise = each(0.01, -0.011) / F64(samples)
  expect_no_modulation(each(25.004, 9e11), rise, 2, samples, 2)
}

test "the printed rows keep the rules, whatever the samples" (
  samples: List<(i8, i16)>,
  is_exo_up: Bool,
) with scenarios {
  // Noise alone is often refused for its period, so it's tried on a strong modulation too.
  modulation = each(0.0, 1e5)
  var temperatures = List.filled(6, 0.0) + samples.map(sample => F64(sample.0) / 3.0)
  for at in 0..temperatures.size by 3 { temperatures[at] += modulation }
  input =
    run_by_second(temperatures, List.filled(6, 0.0) + samples.map(sample => F64(sample.1) / 7.0))

  outcome = mdsc("- -p 3 --exo {if is_exo_up { "up" } else { "down" }}", input)
  if plain_is_refused(temperatures, 3, 2) {
    expect outcome == refused(does_not_repeat(3.0)) and modulation == 0.0
    return
  }

  rows = outcome.stdout.lines()
  expect outcome.exit_code == 0 and rows.size == samples.size + 2
  for row in rows[1..] {
    cells = row.split(',').map(cell => Value.read(cell))
    [_, _, some(total), some(reversing), some(rest), capacity, some(swing), some(flow)] =
      cells else panic("only the heat capacity may be empty")
    expect reversing + rest == total and swing >= 0 and flow >= 0
    expect (capacity is none) == (swing == 0)
  }
}

fn with_last_column_first(csv: Str) -> Text {
  rows = csv.lines().map(line => {
    (others, some(last)) = line.cut_last(',') else panic("a run has three columns")
    "{last},{others}\n"
  })

  rows.join("")
}

test "every printed number is the plain version's, on a run of noise" (
  samples: SamplesPerPeriod,
  periods: FewPeriods,
  is_exo_up: Bool,
  seed: u64,
) with scenarios {
  var rng = random.new(seed)
  size = samples * periods
  count = size + rng.below(20)
  step = 0.25 * F64(1 + rng.below(12))
  times = List.filled_by(count, at => step * F64(at) - 7.0)

  // From noise that's mostly refused for its period, to a modulation that always shows through it.
  modulation = each(0.0, 500.0, 1e4)
  temperatures = List.filled_by(count, at => {
    200.0 * rng.float() + modulation * (tau * F64(at) / F64(samples)).sin()
  })

  heat_flows = List.filled_by(count, _ => 20.0 * rng.float() - 10.0)

  // An instrument whose exotherms point up records the same heat flows with the other sign.
  (exo, sign) = if is_exo_up { ("up", -1.0) } else { ("down", 1.0) }
  signs = [1.0, 1.0, sign, sign, sign, 1.0, 1.0, 1.0]
  input = with_last_column_first(run_csv(times, temperatures, heat_flows.map(flow => sign * flow)))

  outcome = mdsc("- -p {step * F64(samples)} -w {periods} --exo {exo}", input)
  if plain_is_refused(temperatures, samples, periods) {
    expect outcome == refused(does_not_repeat(step * F64(samples))) and modulation < 1e4
    return
  }

  rows = outcome.stdout.lines()
  expect outcome.exit_code == 0 and rows.size == count - size + 2
  for first, row in rows[1..] {
    end = first + size
    expected =
      plain_row(times[first..end], temperatures[first..end], heat_flows[first..end], samples)
    cells = row.split(',').map(cell => cell.to_float())
    expect cells.size == expected.size
    for at, cell in cells {
      expect cell is some(number) and (number - signs[at] * expected[at]).abs() <= 1.1e-6
    }
  }
}
