import server/scenarios
import ./commands { does_not_repeat, mdsc, printed, refused }
import ./fourier { Fit, Frame }
import ./points { Settings }
import ./specimens { Specimen, run_by_second, six_second_run }
import ./windows

// Checks a curve with these phases and three points to a period. None is a point with no
// modulation.
fn check_phases(phases: [F64?], periods: windows.Periods = 2) {
  window = windows.even_window(3, 3.0, periods)
  curve = phases.map(phase => {
    fit = Fit { mean: 0.0, slope: 0.0, amplitude: if phase is none { 0.0 } else { 1.0 } }
    frame = Frame {
      first: 0,
      size: window.size,
      temperature: fit,
      heat_flow: fit,
      phase: phase else 0.25,
    }

    points.split(frame, 0.0, Settings { window, exotherm: :down, noise_floor: 0 })
  })

  check(curve, window)
}

test "a pair has shifted if it's over a fiftieth of a cycle apart, the shorter way round" {
  (a, b, has_shifted) = each(
    (0.0, 0.02, false),
    (0.0, 0.020001, true),
    (0.49, -0.490001, false),
    (0.49, -0.489999, true),
    (0.5, -0.5, false),
    (0.25, -0.25, true),
  )

  phases: List<F64?> = each([some(a), none, none, some(b)], [some(b), none, none, some(a)])
  if has_shifted {
    expect check_phases(phases) fails DoesNotRepeat { .. }
  } else {
    expect check_phases(phases) succeeds
  }
}

test "a point is paired with the one a period later, whatever the window" {
  periods = each(2, 5)
  expect check_phases([0.0, 0.2, 0.4, 0.0, 0.2, 0.4, 0.0], periods) succeeds
  expect check_phases([0.0, 0.0, 0.0, 0.1, 0.1, 0.1, 0.0], periods) fails DoesNotRepeat { .. }
}

test "a pair isn't counted either way unless both points have a heat capacity" {
  expect check_phases([]) succeeds
  expect check_phases([none, 0.0, 0.0, 0.0, none, 0.0]) succeeds
  expect check_phases([0.0, none, 0.25, 0.1, 0.25, none, none, none]) fails DoesNotRepeat { .. }
}

test "a run is refused if its temperature doesn't repeat at the period" with scenarios {
  expect mdsc("- -p 5 --exo down", six_second_run(15)) == refused(does_not_repeat(5.0))
  for period in [50.0, 90.0] {
    expect mdsc("- -p {period} --exo down", Specimen {}.csv()) == refused(does_not_repeat(period))
  }
}

test "a result that's too large is reported before a wrong period" with scenarios {
  input = Specimen { modulation: 1e-5 }.csv()
  arguments = "- -p 90 --exo down --noise-floor 0"
  expect mdsc(arguments, input) == refused(does_not_repeat(90.0))
  expect mdsc(arguments, input + "600,55,1e12\n")
    == refused("a result at 510.5 s is too large to write")
}

type ManySamples = Int where 10 <= it <= 40
type FewPeriods = Int where 2 <= it <= 5
type PercentOff = Int where 3 <= it <= 90

// `percent` is the period that's given, as a share of the true one.
fn expect_no_heat_capacity(samples: Int, periods: Int, percent: Int, rate: i8) {
  specimen = Specimen {
    count: samples * (periods + 3),
    period: F64(100 * samples) / F64(percent),
    heating_rate: F64(rate) / 600.0,
  }

  outcome = mdsc("- -p {samples} -w {periods} --exo down", specimen.csv())

  // A long window can cancel a modulation of another period.
  expect outcome == refused(does_not_repeat(F64(samples)))
    or (outcome.exit_code == 0
      and periods > 2
      and outcome.stdout.lines()[1..].all(row => row.split(',').get(5) == some("")))
}

test "a period that's 3% to 90% too long, or 3% to 45% too short, gives no heat capacity" (
  samples: ManySamples,
  periods: FewPeriods,
  error: PercentOff,
  is_too_long: Bool,
  rate: i8,
) with scenarios {
  percent = if is_too_long { 100 + error } else { 100 - max(error / 2, 3) }
  expect_no_heat_capacity(samples, periods, percent, rate)
}

test "a window that cancels a modulation of another period gives no heat capacity" with scenarios {
  expect_no_heat_capacity(20, 3, 150, 30)
}

type Thousandths = Int where -15 <= it <= 15

test "a period that's within 1.5% is accepted, wherever the cycle starts" (
  samples: ManySamples,
  periods: FewPeriods,
  error: Thousandths,
  start: u8,
) with scenarios {
  specimen = Specimen { period: F64(1000 * samples) / F64(1000 + error) }
  times =
    List.filled_by(samples * (periods + 3), at => F64(at) + specimen.period * F64(start) / 256.0)
  input = run_by_second(
    times.map(time => specimen.temperature(time)),
    times.map(time => specimen.heat_flow(time)),
  )
  outcome = mdsc("- -p {samples} -w {periods} --exo down", input)
  expect outcome.exit_code == 0 and outcome.stdout.lines().size == 3 * samples + 2
}

test "the same run is accepted with its own period" with scenarios {
  rows = List.filled_by(7, at => {
    "{at + 5}.500000,{(22.75 + 0.5 * F64(at)).to_fixed(6)},"
      + "1.000000,0.992392,0.007608,1.984784,1.154701,2.400000"
  })

  expect mdsc("- -p 6 --exo down", six_second_run(18)) == printed(rows)
}

test "a run that's too short for a pair isn't checked against the period" with scenarios {
  expect mdsc("- -p 5 --exo down", six_second_run(14)) == printed([
    "4.500000,22.450000,1.000000,1.040696,-0.040696,2.081391,0.837771,2.191234",
    "5.500000,22.850000,0.640000,0.797380,-0.157380,1.476630,1.004520,1.863975",
    "6.500000,23.150000,0.640000,0.797380,-0.157380,1.476630,1.004520,1.863975",
    "7.500000,23.550000,1.000000,1.040696,-0.040696,2.081391,0.837771,2.191234",
    "8.500000,24.150000,1.360000,0.679250,0.680750,1.476630,1.004520,1.863975",
  ])
}

test "one shifted pair in two is accepted, and two in three are refused" with scenarios {
  temperatures = [
    20.0, 22.0, 22.0, 22.0, 24.0, 26.0, 26.0, 26.0, 28.0, 30.0, 30.0, 30.0, 40.0, 42.0,
  ]
  heat_flows = List.filled_by(14, at => [3.0, 1.0, -1.0, 1.0][at % 4])
  expect mdsc("- -p 4 --exo down", run_by_second(temperatures[..13], heat_flows)) == printed([
    "3.500000,23.500000,1.000000,1.273240,-0.273240,1.273240,1.000000,2.000000",
    "4.500000,24.500000,1.000000,1.273240,-0.273240,1.273240,1.000000,2.000000",
    "5.500000,25.500000,1.000000,1.273240,-0.273240,1.273240,1.000000,2.000000",
    "6.500000,26.500000,1.000000,1.273240,-0.273240,1.273240,1.000000,2.000000",
    "7.500000,27.500000,1.000000,1.273240,-0.273240,1.273240,1.000000,2.000000",
    "8.500000,29.500000,1.000000,1.708230,-0.708230,1.138820,1.118034,2.000000",
  ])

  expect mdsc("- -p 4 --exo down", run_by_second(temperatures, heat_flows))
    == refused(does_not_repeat(4.0))
}
