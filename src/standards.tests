import server/scenarios { CommandResult }
import ./commands {
  calibrated_header, calibrated_per_gram_header, does_not_repeat, mdsc, mdsc_with_standard,
  no_usable_point, printed_under, refused,
}
import ./specimens { Specimen, run_csv, sapphire, sapphire_table, six_second_run, wave }

// It has a heat capacity of 1 mJ/K from 22.5 to 28.5 degrees.
const resin = wave(14, start: 19.0, total: 1.5).csv()

test "a sample is calibrated within a degree of the standard's points" with scenarios {
  arguments = "- --period 4 --exo down --standard-mass 2.5"
  expect mdsc_with_standard(arguments, resin, sapphire, sapphire_table)
    == printed_under(calibrated_header, [
      "3.500000,22.500000,1.500000,0.000000,1.500000,,1.000000,1.570796,",
      "4.500000,23.500000,1.500000,1.087500,0.412500,1.087500,1.000000,1.570796,1.087500",
      "5.500000,24.500000,1.500000,1.100000,0.400000,1.100000,1.000000,1.570796,1.100000",
      "6.500000,25.500000,1.500000,1.125000,0.375000,1.125000,1.000000,1.570796,1.125000",
      "7.500000,26.500000,1.500000,1.150000,0.350000,1.150000,1.000000,1.570796,1.150000",
      "8.500000,27.500000,1.500000,1.162500,0.337500,1.162500,1.000000,1.570796,1.162500",
      "9.500000,28.500000,1.500000,0.000000,1.500000,,1.000000,1.570796,",
    ])
}

test "a standard may cool at another sampling rate, and the results be per gram" with scenarios {
  cooling = Specimen {
    ..wave(25, start: 28.0, rate: -1.0, heat_capacity: 2.0, total: 2.0),
    step: 0.5,
  }.csv()

  sample = wave(13, start: 16.5, heat_capacity: 2.0, total: -3.0).csv()
  heats = "Specific_Heat;source;Temperature\n1.0;a;21.25\n1.2;a;22.25\n1.6;b;23.25\n"
  expected = printed_under(calibrated_per_gram_header, [
    "3.500000,20.000000,-0.750000,-0.500000,-0.250000,0.500000,1.000000,0.785398,1.000000",
    "4.500000,21.000000,-0.750000,-0.500000,-0.250000,0.500000,1.000000,0.785398,1.000000",
    "5.500000,22.000000,-0.750000,-0.575000,-0.175000,0.575000,1.000000,0.785398,1.150000",
    "6.500000,23.000000,-0.750000,-0.750000,0.000000,0.750000,1.000000,0.785398,1.500000",
    "7.500000,24.000000,-0.750000,-0.750000,0.000000,0.750000,1.000000,0.785398,1.500000",
    "8.500000,25.000000,-0.750000,0.000000,-0.750000,,1.000000,0.785398,",
  ])

  expect mdsc_with_standard("- -p 4 --exo up --mass 4 --standard-mass 2", sample, cooling, heats)
    == expected
}

test "a standard may hold, and a point under the noise floor still has a factor" with scenarios {
  standard = wave(9, start: -0.5, rate: 0.0, heat_capacity: 2.0, total: 0.0).csv()
  sample = wave(10, start: -4.5, modulation: 0.5).csv()
  heats = "temperature,specific_heat\n-10,1\n10,1\n"
  expected = printed_under(calibrated_header, [
    "3.500000,-1.000000,1.000000,0.000000,1.000000,,0.500000,0.785398,1.500000",
    "4.500000,0.000000,1.000000,0.000000,1.000000,,0.500000,0.785398,1.500000",
    "5.500000,1.000000,1.000000,0.000000,1.000000,,0.500000,0.785398,1.500000",
  ])

  arguments = "- -p 4 --exo down --noise-floor 0.5 --standard-mass 3"
  expect mdsc_with_standard(arguments, sample, standard, heats) == expected
}

test "of several reasons to refuse a calibrated run, the first is reported" with scenarios {
  // Each case mends the fault that the one before it reported.
  in_kelvin = wave(8, start: 293.0).csv()
  repeated = "{sapphire_table}30,1.1\n"
  far = "temperature,specific_heat\n293,0.8\n303.5,1.0\n"
  other_period = six_second_run(14)
  (sample, standard, heats, message) = each(
    (other_period, other_period, repeated, does_not_repeat(4.0)),
    (
      in_kelvin,
      other_period,
      repeated,
      "--standard-table: line 4: the temperature isn't above the one before it",
    ),
    (in_kelvin, other_period, far, "--standard-run: {does_not_repeat(4.0)}"),
    (in_kelvin, sapphire, far, no_usable_point(293.0, 303.5)),
    (
      in_kelvin,
      sapphire,
      sapphire_table,
      "no point of the sample is in the calibrated range, which is from 23 to 28. Are both runs "
        + "on the same temperature scale?",
    ),
    (resin, sapphire, sapphire_table, "a result at 3.5 s is too large to write"),
  )

  arguments = "- -p 4 --exo down --mass 1e-20 --standard-mass 2.5"
  expect mdsc_with_standard(arguments, sample, standard, heats) == refused(message)
}

test "the standard's run has the sample's window and noise floor" with scenarios {
  too_short = "--standard-run: the window is longer than the run, which has 2 whole periods"
  (option, message) = each(("-w 3", too_short), ("--noise-floor 1", no_usable_point(20.0, 30.0)))
  arguments = "- -p 4 {option} --exo down --standard-mass 2.5"
  expect mdsc_with_standard(arguments, resin, sapphire, sapphire_table) == refused(message)
}

test "a standard's timing is checked too, and the message goes by its own clock" with scenarios {
  standard = wave(9, heat_capacity: 2.0, total: 2.0)
  times = [600.0, 601.0, 602.2, 603.4, 604.2, 605.0, 606.0, 607.0, 608.0]
  drifting = run_csv(times, standard.temperatures(), standard.heat_flows())
  arguments = "- -p 4 --exo down --standard-mass 2.5"
  expect mdsc_with_standard(arguments, wave(9).csv(), drifting, sapphire_table)
    == refused("--standard-run: the sampling rate drifts in the period that starts at 600 s")
}

test "only some of the standard's options exits with 2, and names the rest" with scenarios {
  (given, missing) = each(
    ("--standard-run a --standard-table b", "--standard-mass"),
    ("--standard-run a --standard-mass 1", "--standard-table"),
    ("--standard-table b --standard-mass 1", "--standard-run"),
    ("--standard-run a", "--standard-table and --standard-mass"),
    ("--standard-table b", "--standard-run and --standard-mass"),
    ("--standard-mass 1", "--standard-run and --standard-table"),
  )

  expect mdsc("run.csv -p 60 --exo up {given}")
    == CommandResult { exit_code: 2, stderr: "mdsc: calibration also needs {missing}\n" }
}

test "a standard's wrong mass or unreadable file exits with 2, ahead of any refusal"
    with scenarios {
  (run, heats, mass) = each(
    ("absent.csv", "run.csv", "1"),
    ("run.csv", "absent.csv", "1"),
    ("-", "run.csv", "1"),
    ("run.csv", "-", "1"),
    ("run.csv", "run.csv", "0"),
    ("run.csv", "run.csv", "-1"),
    ("run.csv", "run.csv", "nan"),
    ("run.csv", "run.csv", "1e999"),
  )

  standard = "--standard-run {run} --standard-table {heats} --standard-mass {mass}"
  outcome = mdsc("run.csv -p 2 --exo up {standard}")
  expect outcome.exit_code == 2 and outcome.stdout == ""
}

test "the help explains calibration, with an example" with scenarios {
  help = mdsc("--help").stdout
  for words in ["calibration_factor", "_per_g", "calibrated range", "5%", "--standard-mass 25.4"] {
    expect help.contains(words)
  }
}
