#!/usr/bin/env python3
# Runs the built program on a sample of 20 mJ/K, against a standard that's perfect apart from an
# opening hold, a bad temperature and a cool-down. With 100,000 samples in a period, searching a
# period around each point would never end.
import math

from helpers import (
    MODULATION, OMEGA, PERIOD, printed_rows, standard_options, write_run, write_table,
)

RATE, CAPACITY = 0.05, 20


def ramp(time, hold=0):
    rate = RATE if time >= hold else 0
    temperature = 25 + rate * (time - hold) + MODULATION * math.sin(OMEGA * time)
    return temperature, CAPACITY * (rate + MODULATION * OMEGA * math.cos(OMEGA * time))


# It holds at 25 C for five minutes, heats to 85 C, and cools for ten minutes with no modulation.
def standard(time):
    if time == 900:
        return 9999, ramp(time, 300)[1]
    if time < 1500:
        return ramp(time, 300)
    left = math.exp((1500 - time) / 120)
    return 25 + 60 * left, -10 * left


write_run("sample.csv", 3600, 1, ramp)
write_table("table.csv", [0, 200], lambda _: 0.8)

for samples_per_period in [60, 100_000]:
    write_run("standard.csv", 35 * samples_per_period, PERIOD / samples_per_period, standard)
    rows = printed_rows("sample.csv", *standard_options("standard.csv", "table.csv", 25))

    # The last steady point is half a window and a period before the cool-down, at 79 C.
    assert len(rows) == 3481
    for row in rows:
        if float(row["temperature"]) <= 80:
            assert abs(float(row["heat_capacity"]) - CAPACITY) < 0.0001, row
        else:
            assert row["heat_capacity"] == row["calibration_factor"] == "", row
