#!/usr/bin/env python3
# Runs the built program on an instrument with a thermal lag of 5 s, which makes heat capacities 11%
# low. Calibration has to recover a sample's specific heat and the area of its crystallization peak.
# The runs and the table are long enough that searching the table for each point would never end.
import cmath
import math
from decimal import Decimal

from helpers import MODULATION, OMEGA, printed_rows, standard_options, write_run, write_table

RATE, LAG = 0.005, 5
MASS, STANDARD_MASS, PEAK_AREA = 10, 25, -350


def sapphire(temperature):
    return 0.72 + 0.002 * temperature - 0.000003 * temperature**2


def polymer(temperature):
    return 1.2 + 0.002 * temperature


def crystallization(time):
    return PEAK_AREA * math.exp(-((time - 15_000) / 500) ** 2 / 2) / (500 * math.sqrt(math.tau))


def lagging_readings(time, start, rate, heat_capacity, reaction=0):
    ramp = start + rate * time
    swing = MODULATION * cmath.exp(1j * OMEGA * time)
    lagging_rate = rate + (1j * OMEGA * swing / (1 + 1j * OMEGA * LAG)).real
    return ramp + swing.real, heat_capacity(ramp) * lagging_rate + reaction


def sample(time):
    return lagging_readings(time, 25, RATE, lambda t: MASS * polymer(t), crystallization(time))


def standard(time):
    return lagging_readings(time, 160, -RATE, lambda t: STANDARD_MASS * sapphire(t))


# The sample heats from 25 to 175 C, and the standard cools from 160 to 10 C.
write_run("sample.csv", 300_000, 0.1, sample)
write_run("standard.csv", 240_000, 0.125, standard)
write_table("table.csv", (at / 2500 for at in range(500_000)), sapphire)


def peak_area(rows, column):
    return 0.1 * sum(float(row[column]) for row in rows if abs(float(row["time"]) - 15_000) < 2500)


plain = printed_rows("sample.csv")
assert 0.88 < float(plain[0]["heat_capacity"]) / (MASS * polymer(25.3)) < 0.89, plain[0]
assert abs(peak_area(plain, "non_reversing") - PEAK_AREA) > 30

calibrating = standard_options("standard.csv", "table.csv", STANDARD_MASS)
scaled = printed_rows("sample.csv", "--mass", str(MASS), *calibrating)
assert abs(MASS * peak_area(scaled, "non_reversing_per_g") - PEAK_AREA) < 0.1
assert len(scaled) == len(plain)
for row, before in zip(scaled, plain):
    assert all(row[name] == before[name] for name in ["time", "temperature", "temperature_amplitude"])
    parts = Decimal(row["reversing_per_g"]) + Decimal(row["non_reversing_per_g"])
    assert parts == Decimal(row["total_per_g"]), row

    # The standard's first point is at 159.7 C, which is in degree 160.
    temperature = float(row["temperature"])
    if temperature <= 161:
        assert abs(float(row["heat_capacity_per_g"]) - polymer(temperature)) < 0.0005, row
    else:
        assert row["heat_capacity_per_g"] == row["calibration_factor"] == "", row
