// The command's exit codes. Each topic's tests of the command are beside that topic's module.
import server/scenarios { start_command }
import ./commands { mdsc, on_machine, refused, uneven_step }
import ./specimens { Specimen, flat_run, wave }

test "a run that can't be analyzed exits with 1, and prints no curve" with scenarios {
  expect mdsc("run.csv -p 60 -w 3 --exo up")
    == refused("the window is longer than the run, which has 2 whole periods")
  expect mdsc("run.csv -p 30.5 --exo up")
    == refused("a period is 30.500 samples, and has to be a whole number")
  expect mdsc("run.csv -p 2 --exo up")
    == refused("a period is 2.000 samples, and has to be at least 3")

  columns = "time,temperature,heat_flow\n"
  piped = "- -p 3 --exo up"
  expect mdsc(piped, "") == refused("the first row has no column named time")
  expect mdsc(piped, columns) == refused("the run is shorter than one period")
  expect mdsc(piped, "{columns}0,hot,1\n")
    == refused("line 2: temperature has to be a number from -1e12 to 1e12")
  expect mdsc(piped, "{columns}0,1,1\n0,1,1\n")
    == refused("line 3: the time isn't after the one before it")
  expect mdsc(piped, "{columns}0,1,1\n1,1,1\n2.2,1,1\n3.4,1,1\n4.2,1,1\n5,1,1\n")
    == refused("the sampling rate drifts in the period that starts at 0 s")
  expect mdsc(piped, "{columns}9,1,1\n10,1,1\n11.2,1,1\n12.4,1,1\n13.2,1,1\n14,1,1\n")
    == refused("the sampling rate drifts in the period that starts at 9 s")
  expect mdsc(piped, "{columns}0,1,1\n1,1,1\n3,1,1\n") == refused(uneven_step(4))
  expect mdsc("- -p 3.002 -w 200 --exo up", Specimen { count: 600 }.csv()) == refused(
    "the window that starts at 0 s spans 199.867 periods, and has to span a whole number. "
      + "Try a shorter one"
  )

  wandering = List.filled_by(61, at => F64(at) + 0.05 * F64((at - 30).abs()) - 1.5)
  expect mdsc("- -p 3 -w 20 --exo up", flat_run(wandering))
    == refused("the sampling rate drifts too far within a window, after 0 s. Try a shorter one")

  spike = "{columns}0,0,0\n1,0,0\n2,0,0\n3,1e-5,1e12\n4,0,0\n5,0,0\n"
  expect mdsc("{piped} --noise-floor 0", spike)
    == refused("a result at 2.5 s is too large to write")
}

test "one bad option or cell in a sound run is refused, with its reason" with scenarios {
  run = wave(9)
  expect mdsc("- -p 4 --exo down -w 3", run.csv())
    == refused("the window is longer than the run, which has 2 whole periods")
  expect mdsc("- -p 4 --exo down --mass 1e-13", run.csv())
    == refused("a result at 3.5 s is too large to write")

  damaged = run.csv().replace("\n3,22,{run.heat_flow(3.0)}\n", "\n3,22,n/a\n")
  expect mdsc("- -p 4 --exo down", damaged)
    == refused("line 5: heat_flow has to be a number from -1e12 to 1e12")
}

test "--exo has no default, and the message names it" with scenarios {
  outcome = mdsc("- -p 4", wave(9).csv())
  expect outcome.exit_code == 2 and outcome.stdout == "" and outcome.stderr.contains("--exo")
}

test "a wrong command line or a missing file exits with 2" with scenarios {
  arguments = each(
    "absent.csv -p 60 --exo up",
    "run.csv --exo up",
    "run.csv -p 60",
    "run.csv -p 0 --exo up",
    "run.csv -p nan --exo up",
    "run.csv -p 60 -w 0 --exo up",
    "run.csv -p 60 -w 1 --exo up",
    "run.csv -p 60 -w 1.5 --exo up",
    "run.csv -p 60 --exo up --noise-floor -1",
    "run.csv -p 60 --exo up --mass 0",
    "run.csv -p 60 --exo up --mass -1",
    "run.csv -p 60 --exo up --mass nan",
    "run.csv -p 60 --exo up --mass inf",
    "run.csv -p 60 --exo up --mass 1e999",
    "run.csv -p 60 --exo up --mass 5mg",
  )

  outcome = mdsc(arguments)
  expect outcome.exit_code == 2 and outcome.stdout == ""
}

test "a reader that goes away ends the tool with 141" with scenarios {
  on_machine([], () => {
    process = start_command("run.csv -p 60 --exo up")
    process.close_output()
    expect process.wait_for_exit(1m) == 141
  })
}
