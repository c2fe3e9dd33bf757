# Writes the input files and runs the built program, for the scripts in this folder.
import csv
import math
import os
import subprocess

# Every script's runs are modulated by 0.5 K every 60 s.
PERIOD, MODULATION = 60, 0.5
OMEGA = math.tau / PERIOD


def write_run(name, count, step, readings_at):
    """`readings_at` gives the temperature and the heat flow at a time."""
    with open(name, "w") as run:
        run.write("time,temperature,heat_flow\n")
        for at in range(count):
            time = round(at * step, 4)  # as it's written, so that a script can pick one out
            temperature, heat_flow = readings_at(time)
            run.write(f"{time:.4f},{temperature:.6f},{heat_flow:.6f}\n")


def write_table(name, temperatures, specific_heat_at):
    with open(name, "w") as table:
        table.write("temperature,specific_heat\n")
        table.writelines(f"{each},{specific_heat_at(each)}\n" for each in temperatures)


def standard_options(run, table, mass):
    return ["--standard-run", run, "--standard-table", table, "--standard-mass", str(mass)]


def mdsc(run, *options, period=PERIOD):
    command = [os.environ["PROGRAM"], run, "-p", str(period), "--exo", "down", *options]
    return subprocess.run(command, capture_output=True, text=True, timeout=60)


def printed_rows(run, *options):
    """The rows of a run that has to be accepted, each with its cells by name."""
    outcome = mdsc(run, *options)
    assert outcome.returncode == 0, outcome.stderr
    return list(csv.DictReader(outcome.stdout.splitlines()))
