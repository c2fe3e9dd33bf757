# Modulated DSC Deconvolver

`mdsc` reads a modulated calorimetry run and splits its heat flow into reversing and non-reversing
parts. It prints both, and the heat capacity, against temperature.

Build it with `stet release -o out/mdsc`, which needs a C compiler. Keep the folder out/ together,
since the C half is beside the program.

## Running it
The input is CSV, separated by commas, semicolons or tabs. It needs the columns `time` (s),
`temperature` (°C or K) and `heat_flow` (mW), with evenly spaced times. `-` reads standard input.

    out/mdsc - --period 4 --exo down <<END
    time,temperature,heat_flow
    0,20,2.570796
    1,22,1
    2,22,-0.570796
    3,22,1
    4,24,2.570796
    5,26,1
    6,26,-0.570796
    7,26,1
    END

That run has room for one window, so it prints one row:

    time,temperature,total,reversing,non_reversing,heat_capacity,temperature_amplitude,heat_flow_amplitude
    3.500000,23.500000,1.000000,1.000000,0.000000,1.000000,1.000000,1.570796

| Option | Meaning |
|-|-|
| `-p`, `--period SECONDS` | The modulation's period. It has to be a whole number of samples, and at least 3. |
| `--exo up` or `--exo down` | Which way exotherms point in the input. The output follows it. |
| `-w`, `--window PERIODS` | The window's length: 2, which is the default, or more. Rerun with a longer one to see which features survive. |
| `--noise-floor KELVIN` | Give no heat capacity where the temperature amplitude is this or less. The default is 0. |

It exits with 1 if the run can't be analyzed, and then prints no rows. It exits with 2 for a wrong
option or a file that can't be read, and with 3 if output was lost.

## What it prints
The window slides one sample at a time, and each row is for a window's middle. So the first and last
half window of a run get no rows.

- `temperature` and `total` are the window's averages.
- The amplitudes are at the modulation's frequency, once a one-period moving average is taken away.
- `heat_capacity`, in mJ/K, is the heat flow's amplitude over the temperature's, times period / 2π.
  It isn't calibrated, corrected for phase or divided by the sample's mass.
- `reversing` is the heat capacity times the window's measured heating rate, negated with
  `--exo up`. `non_reversing` is the rest of the total.

Where the temperature amplitude is zero, `heat_capacity` is empty and `reversing` is 0.

## What's proved, checked and tested
**Proved**
- One C object is opened for the run. Its window is the number of periods that was asked for, counted
  in samples, and is no longer than the run. A window that fits is never refused as too long.
- At every point, the reversing and non-reversing parts add up exactly to the total.
- A point has no heat capacity just when its temperature amplitude, to six places, is zero or within
  the noise floor. The heat capacity is never found by dividing by a zero amplitude.
- No heat capacity or amplitude is negative, given the check on amplitudes below.

**Checked on every run,** since nothing is proved about C. If a check fails, the program stops.
- Each amplitude that C returns is finite and not negative.
- Each window that C reports is the chosen length and wholly inside the run, and none is skipped or
  repeated.

**Only tested**
- The C code's arithmetic, and that it sums just the samples that it reports.
- The formulas for the heat capacity and the reversing part, against simulated runs with known
  answers. No real instrument's data was tried.
- Reading the CSV, counting the samples in a period from the times, and printing the points.
- That a sound run is accepted. The proofs are about the points that are made.

A run is held in memory. Ten million samples take about 8 s and 1.2 GB.
