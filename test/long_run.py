#!/usr/bin/env python3
# Runs the built program on 14 hours of a noisy resin, at ten samples a second. The resin has a
# glass transition at 60 C and cures at 110 C, and each has to show in the right part.
import csv
import math
import os
import random
import subprocess
from decimal import ROUND_HALF_UP, Decimal

COUNT, PERIOD_SAMPLES, STEP = 500_000, 600, 0.1
RATE, MODULATION, OMEGA = 0.0025, 0.5, math.tau / 60


def heat_capacity(temperature):
    return 15 + 4 / (1 + math.exp((60 - temperature) / 2))


def curing(temperature):
    return -0.4 * math.exp(-((temperature - 110) / 5) ** 2 / 2)


random.seed(1)
with open("run.csv", "w") as run:
    run.write("time,temperature,heat_flow\n")
    for at in range(COUNT):
        time = at * STEP
        ramp = 25 + RATE * time
        temperature = ramp + MODULATION * math.sin(OMEGA * time) + random.gauss(0, 0.001)
        rate = RATE + MODULATION * OMEGA * math.cos(OMEGA * time)
        heat_flow = heat_capacity(ramp) * rate + curing(ramp) + random.gauss(0, 0.001)
        run.write(f"{time:.1f},{temperature:.5f},{heat_flow:.5f}\n")


def deconvolve(periods, *options):
    command = [os.environ["PROGRAM"], "run.csv", "-p", "60", "--exo", "down", "-w", str(periods)]
    output = subprocess.run([*command, *options], check=True, stdout=subprocess.PIPE, text=True).stdout
    lines = output.splitlines()
    assert len(lines) - 1 == COUNT - periods * PERIOD_SAMPLES + 1, len(lines)
    return csv.DictReader(lines)


for row in deconvolve(3):
    assert Decimal(row["reversing"]) + Decimal(row["non_reversing"]) == Decimal(row["total"]), row
    temperature = float(row["temperature"])
    assert abs(float(row["heat_capacity"]) - heat_capacity(temperature)) < 0.02, row
    assert abs(float(row["non_reversing"]) - curing(temperature)) < 0.001, row

last_place = Decimal("0.001")
for row, six_places in zip(deconvolve(3, "--places", "3"), deconvolve(3)):
    expected = {
        name: Decimal(cell).quantize(last_place, ROUND_HALF_UP) for name, cell in six_places.items()
    }
    expected["non_reversing"] = expected["total"] - expected["reversing"]
    assert row == {name: f"{number + 0:f}" for name, number in expected.items()}, row

wrong_period = [os.environ["PROGRAM"], "run.csv", "-p", "50", "--exo", "down"]
wrong = subprocess.run(wrong_period, capture_output=True)
assert (wrong.returncode, wrong.stdout) == (1, b"") and b"--period" in wrong.stderr, wrong.stderr

# Summing each of these windows afresh would take 60 billion steps.
for row in deconvolve(400):
    assert 15 <= float(row["heat_capacity"]) <= 19.01, row
