#!/usr/bin/env python3
# Runs the built program on a sample of 20 mJ/K, against a standard that's perfect apart from an
# opening hold, a bad temperature and a cool-down. With 100,000 samples in a period, searching a
# period around each point would never end.
import csv
import math
import os
import subprocess

RATE, MODULATION, OMEGA, CAPACITY = 0.05, 0.5, math.tau / 60, 20


def ramp(time, hold=0):
    rate = RATE if time >= hold else 0
    temperature = 25 + rate * (time - hold) + MODULATION * math.sin(OMEGA * time)
    return temperature, CAPACITY * (rate + MODULATION * OMEGA * math.cos(OMEGA * time))


# It holds at 25 C for five minutes, heats to 85 C, and cools for ten minutes with no modulation.
def standard(time):
    if time == 900:
        return 9999, ramp(time, 300)[1]
    if time < 1500:
        return ramp(time, 300)
    left = math.exp((1500 - time) / 120)
    return 25 + 60 * left, -10 * left


def write_run(name, seconds, samples_per_period, readings):
    with open(name, "w") as run:
        run.write("time,temperature,heat_flow\n")
        for at in range(seconds * samples_per_period // 60):
            time = at * 60 / samples_per_period
            temperature, heat_flow = readings(time)
            run.write(f"{time:.4f},{temperature:.6f},{heat_flow:.6f}\n")


write_run("sample.csv", 3600, 60, ramp)
with open("table.csv", "w") as table:
    table.write("temperature,specific_heat\n0,0.8\n200,0.8\n")

for samples_per_period in [60, 100_000]:
    write_run("standard.csv", 2100, samples_per_period, standard)
    command = [
        os.environ["PROGRAM"], "sample.csv", "-p", "60", "--exo", "down",
        "--standard-run", "standard.csv", "--standard-table", "table.csv", "--standard-mass", "25",
    ]
    output = subprocess.run(command, check=True, stdout=subprocess.PIPE, text=True, timeout=60).stdout

    # The last steady point is half a window and a period before the cool-down, at 79 C.
    rows = list(csv.DictReader(output.splitlines()))
    assert len(rows) == 3481
    for row in rows:
        if float(row["temperature"]) <= 80:
            assert abs(float(row["heat_capacity"]) - CAPACITY) < 0.0001, row
        else:
            assert row["heat_capacity"] == row["calibration_factor"] == "", row
