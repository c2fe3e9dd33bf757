#!/usr/bin/env python3
# Runs the built program on 14 hours of a noisy resin, at ten samples a second. The resin has a
# glass transition at 60 C and cures at 110 C, and each has to show in the right part.
import math
import random
from decimal import ROUND_HALF_UP, Decimal

from helpers import MODULATION, OMEGA, mdsc, printed_rows, write_run

COUNT, SAMPLES_PER_PERIOD, STEP, RATE = 500_000, 600, 0.1, 0.0025


def heat_capacity(temperature):
    return 15 + 4 / (1 + math.exp((60 - temperature) / 2))


def curing(temperature):
    return -0.4 * math.exp(-((temperature - 110) / 5) ** 2 / 2)


def noisy_readings(time):
    ramp = 25 + RATE * time
    temperature = ramp + MODULATION * math.sin(OMEGA * time) + random.gauss(0, 0.001)
    rate = RATE + MODULATION * OMEGA * math.cos(OMEGA * time)
    return temperature, heat_capacity(ramp) * rate + curing(ramp) + random.gauss(0, 0.001)


def deconvolve(periods, *options):
    rows = printed_rows("run.csv", "-w", str(periods), *options)
    assert len(rows) == COUNT - periods * SAMPLES_PER_PERIOD + 1, len(rows)
    return rows


random.seed(1)
write_run("run.csv", COUNT, STEP, noisy_readings)

six_place_rows = deconvolve(3)
for row in six_place_rows:
    assert Decimal(row["reversing"]) + Decimal(row["non_reversing"]) == Decimal(row["total"]), row
    temperature = float(row["temperature"])
    assert abs(float(row["heat_capacity"]) - heat_capacity(temperature)) < 0.02, row
    assert abs(float(row["non_reversing"]) - curing(temperature)) < 0.001, row

last_place = Decimal("0.001")
for row, six_places in zip(deconvolve(3, "--places", "3"), six_place_rows):
    expected = {
        name: Decimal(cell).quantize(last_place, ROUND_HALF_UP) for name, cell in six_places.items()
    }
    expected["non_reversing"] = expected["total"] - expected["reversing"]
    assert row == {name: f"{number + 0:f}" for name, number in expected.items()}, row

wrong = mdsc("run.csv", period=50)
assert (wrong.returncode, wrong.stdout) == (1, "") and "--period" in wrong.stderr, wrong.stderr

# Summing each of these windows afresh would take 60 billion steps.
for row in deconvolve(400):
    assert 15 <= float(row["heat_capacity"]) <= 19.01, row
