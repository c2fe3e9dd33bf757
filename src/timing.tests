// These try the limits through the command, since a run meets them as it's written.
import random
import server/scenarios
import ./commands { mdsc, printed, refused, uneven_step }
import ./plain { plain_is_well_timed }
import ./specimens { Specimen, flat_run, run_csv, wave }

// A run from 1 s with 12 samples every 5 s, whose times are rounded to 0.1 s. So a step is 0.4 s or
// 0.5 s.
fn run_with_rounded_times() -> Text {
  specimen = Specimen {
    count: 25,
    step: 1.0 / 2.4,
    period: 5.0,
    heating_rate: 0.1,
    heat_capacity: 2.0,
  }

  first_period = [1.0, 1.4, 1.8, 2.2, 2.7, 3.1, 3.5, 3.9, 4.3, 4.8, 5.2, 5.6]
  times = List.filled_by(25, at => (5.0 * F64(at / 12) + first_period[at % 12]).to_fixed(1))
  run_csv(times, specimen.temperatures(), specimen.heat_flows())
}

test "a step may be exactly a quarter from the first, but no more" with scenarios {
  input = run_with_rounded_times()
  expect mdsc("- -p 5 --exo down", input) == printed([
    "5.800000,25.479167,0.200000,0.200000,0.000000,2.000000,0.500000,1.256637",
    "6.200000,25.520833,0.200000,0.200000,0.000000,2.000000,0.500000,1.256637",
  ])

  expect mdsc("- -p 5 --exo down", input.replace("\n2.7,", "\n2.701,")) == refused(uneven_step(6))
}

test "a period may be exactly 0.1% from a whole number of samples" with scenarios {
  times = ["60.000", "61.001", "62.002", "63.003", "64.004", "65.005", "66.006", "67.007"]
  input = run_csv(times, wave(8).temperatures(), wave(8).heat_flows())
  expect mdsc("- -p 4 --exo down", input)
    == printed(["63.503500,23.500000,1.000000,1.000000,0.000000,1.000000,1.000000,1.570796"])
}

// Near 1e12, floats are 0.00012 apart.
test "a sound run is told from one with a missing sample, however large the times" with scenarios {
  zeros = "0".repeat(each(0..9))
  times = List.filled_by(9, at => "999999999999.{zeros}{at}")
  arguments = "- -p 0.{zeros}4 --exo down"
  expect mdsc(arguments, flat_run(times)).exit_code == 0
  expect mdsc(arguments, flat_run(times[..4] + times[5..])) == refused(uneven_step(6))
}

// A run's times and its period, in ticks of any length, and its window.
data Timing { times: List<Int>, period: Int, periods: Int }

type TimingLimit = step | mean_share | mean_samples | part_of_period | window | part_of_window

// A run that's exactly on the limit. Its times are late if `sign` is 1, and early if it's -1.
fn timing_on(limit: TimingLimit, sign: Int) -> Timing {
  (count, step, period, periods) = match limit {
    :step | :part_of_period => (41, 80, 640, 2)
    :mean_share => (41, 1000 + sign, 4000, 2)
    :mean_samples => (601, 4, 1200 - sign, 2)
    :window => (380, 1250 + sign, 3750, 125)
    :part_of_window => (65, 100, 400, 4)
  }

  times = List.filled_by(count, at => {
    lag = match limit {
      :step => if at == 11 { 15 } else if at == 12 { -5 } else { 0 }
      :part_of_period => 5 * (4 - (at % 8 - 4).abs())
      :part_of_window => 5 * (8 - (at % 16 - 8).abs())
      :mean_share | :mean_samples | :window => 0
    }

    at * step + sign * lag
  })

  Timing { times, period, periods }
}

// A count of ticks of 10^-`places` s, with a decimal point or an exponent.
fn written_time(ticks: i128, places: Int, has_exponent: Bool) -> Text {
  if has_exponent { return "{ticks}e-{places}" }
  digits = "{ticks.abs()}".pad_start(places + 1, '0')
  point = digits.size - places
  "{if ticks < 0 { "-" } else { "" }}{digits[..point]}.{digits[point..]}"
}

test "a run is refused for its timing just when it's beyond a limit, wherever its clock starts" (
  seed: u64,
) with scenarios {
  var rng = random.new(seed)
  edge = timing_on(each(TimingLimit.all), 2 * rng.below(2) - 1)
  expect plain_is_well_timed(edge.times, edge.period, edge.periods)

  // With finer ticks, the period or one time may be just to either side of the limit.
  scale = 1000 + rng.below(1000)
  var times = edge.times.map(time => time * scale), period = edge.period * scale
  match rng.below(3) {
    0 => period += 2 * rng.below(2) - 1
    1 => times[rng.below(times.size)] += 2 * rng.below(2) - 1
    else => {}
  }

  places = rng.below(19)
  seconds = i128(rng.below(10.pow(rng.below(13)))) * 99 / 100
  start = (seconds * 10.pow(places) + rng.below(10.pow(places))) * (rng.below(3) - 1)
  var written = List<Text>()
  for time in times {
    written.push(written_time(start + time, places, rng.below(2) == 0))
  }

  arguments = "- -p {written_time(period, places, false)} -w {edge.periods} --exo up"
  is_sound = plain_is_well_timed(times, period, edge.periods)
  expect mdsc(arguments, flat_run(written)).exit_code == if is_sound { 0 } else { 1 }
}
