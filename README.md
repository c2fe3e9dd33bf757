# Modulated DSC Deconvolver

`mdsc` reads a modulated calorimetry run and splits its heat flow into reversing and non-reversing
parts. It prints both, and the heat capacity, against temperature. It can calibrate them against a
standard, and report them per gram.

Build it with `stet release -o out/mdsc`, which needs a C compiler. Keep the folder out/ together,
since the C half is beside the program.

## Running it
The input is CSV, separated by commas, semicolons, tabs or bars. It needs the columns `time` (s),
`temperature` (°C or K) and `heat_flow` (mW), with evenly spaced times. `-` reads standard input.
Two kinds of damage go unnoticed. A file that's cut inside its last number gives a wrong last row. And
ditto marks (`"`) in a column that isn't needed are read as quotes, which swallow every other row.

    out/mdsc - --period 4 --exo down <<END
    time,temperature,heat_flow
    0,20,2.570796
    1,22,1
    2,22,-0.570796
    3,22,1
    4,24,2.570796
    5,26,1
    6,26,-0.570796
    7,26,1
    END

That run has room for one window, so it prints one row:

    time,temperature,total,reversing,non_reversing,heat_capacity,temperature_amplitude,heat_flow_amplitude
    3.500000,23.500000,1.000000,1.000000,0.000000,1.000000,1.000000,1.570796

| Option | Meaning |
|-|-|
| `-p`, `--period SECONDS` | The modulation's period. It has to be a whole number of samples, and at least 3. It's checked against the temperatures, as below. |
| `--exo up` or `--exo down` | Which way exotherms point in the input. The output follows it. |
| `-w`, `--window PERIODS` | The window's length: 2, which is the default, or more. Rerun with a longer one to see which features survive. It's refused if a small error in the period adds up to over a tenth of a period anywhere in it. |
| `--noise-floor KELVIN` | Give no heat capacity where the temperature amplitude is this or less. The default is 0.01. Any floor that's given replaces it, including 0. |
| `--mass MG` | The sample's mass, to report per gram. |
| `--standard-run FILE` | The run of a standard, such as sapphire, to calibrate against. It needs the next two. |
| `--standard-table FILE` | The standard's known specific heats. |
| `--standard-mass MG` | The standard's mass. |
| `--places N` | The decimal places to write, from 0 to 6. The default is 6. |

Every limit on timing includes its edge, and goes by the times and the period as they're written. Times
are read to 36 significant digits and counted from the first sample, so it doesn't matter where the
clock starts. To cover the arithmetic's rounding, each limit has a margin of at most 4e-15 of the run's
length, which is 1.4e-11 s in an hour. It's never over a thousandth of the limit, so it can't hide a
missing sample.

It exits with 1 if the run can't be analyzed, and then prints no rows. It exits with 2 for a wrong
option or a file that can't be read, with 3 if output was lost, and with 141 if its pipe was closed.
101 means a fault in the program, such as a failed check on C.

## What it prints
The window slides one sample at a time, and each row is for a window's middle. So the first and last
half window of a run get no rows.

- `temperature` and `total` are the window's averages.
- The amplitudes are at the modulation's frequency, once a one-period moving average is taken away.
- `heat_capacity`, in mJ/K, is the heat flow's amplitude over the temperature's, times period / 2π.
  It isn't corrected for phase. It's only calibrated, or divided by a mass, if you ask for that.
- `reversing` is the heat capacity times the window's measured heating rate, negated with
  `--exo up`. `non_reversing` is the rest of the total.

Where the temperature amplitude, to six places, is at or below the noise floor, `heat_capacity` is
empty and `reversing` is 0. Both amplitudes are still printed. Noise and rounded readings have an
amplitude too, and the default floor of 0.01 K covers a steady ramp that's rounded to 0.01 K or finer.
Coarser or noisier readings need a higher floor, and a weaker modulation needs a lower one.

A sudden change in the heating rate disturbs the windows that hold it. Where a hold turns into a ramp
of 3 K/min, with 0.5 K of modulation every 60 s, the heat capacity swings by about 25% with
`--window 2`, and by 8% with `--window 4`. Such a change can even give heat capacities to a run that has
no modulation at all.

## Calibration and mass
An instrument's thermal lag makes heat capacities low, by 11% for a lag of 5 s and a period of 60 s.
That also puts some of the reversing heat flow in the non-reversing part. To correct it, run a
standard with the same modulation, and give all three `--standard` options. **No empty pan's run is
subtracted,** from the sample or from the standard.

- The standard's run is analyzed as the sample's is, with the same period, window, `--exo` and noise
  floor. Its sampling rate may differ, and it may heat, cool or hold.
- The table is CSV, read as a run is, with the columns `temperature`, on the runs' own scale, and
  `specific_heat`, in J/(g K). It needs at least two rows, strictly rising temperatures, and specific
  heats above zero. A table on the wrong scale, such as kelvin for runs in °C, is believed if its
  temperatures overlap the standard's.

Calibration starts from both runs' values as they'd be printed without it, to six places.
1. The standard's usual amplitude is the median temperature amplitude of all its points that have a
   heat capacity, within the table or not. With an even count, it's the lower middle one. Any point of
   the standard is disturbed if its temperature amplitude differs from the usual one by more than 5% of
   the usual one. A point is steady if neither it nor any point up to one period before or after it is
   disturbed. That period is counted in the standard's samples, ends included.
2. A point of the standard is usable if it's steady, its heat capacity is above zero, and its
   temperature is within the table, ends included. Its known heat capacity is the standard's mass times
   the specific heat there, on a straight line between the table's rows.
3. The usable points are grouped by their nearest whole degree. A half goes up, so -0.5 is in 0. A
   degree's factor is the sum of its points' known heat capacities over the sum of their measured ones.
4. The calibrated range runs from one degree below the lowest such degree to one above the highest,
   ends included. Between degrees that have factors, however far apart, the factor is on a straight
   line. Beyond the lowest or highest, it's that degree's.
5. In that range, the sample's heat capacity and reversing part are multiplied by the factor at the
   point's temperature. Outside it, the row stays, with no heat capacity and a reversing part of 0.

A last column, `calibration_factor`, is added. It's empty just where the point is outside the range.
Outside, all the heat flow is called non-reversing, which makes a step that can look like a reaction.

Screening the standard leaves out a cool-down, a bad temperature, or the turn from a hold to a ramp.
It has limits:
- It only looks at the temperature. A bad heat flow reading goes unnoticed, and so does a disturbance
  that moves the amplitude by 5% or less.
- An amplitude that drifts narrows the range, to where it's within 5% of the usual one.
- It trusts the majority. If a cool-down takes up most of the standard's run, trim the file.
- The sample's points aren't screened.

`--mass` works with or without calibration. It divides `total`, `reversing`, `non_reversing`,
`heat_capacity` and `heat_flow_amplitude`, giving W/g and J/(g K), and those names then end in
`_per_g`. Only the results are rounded, to six places, and the non-reversing part is always the rest
of the printed total.

For example, say that the run at the top of this page is in sample.csv, and is of 2 mg. This standard
of 2.5 mg reads 2 mJ/K at 23.5 degrees, where it should read 2.175:

    cat > standard.csv <<END
    time,temperature,heat_flow
    0,20,5.141593
    1,22,2
    2,22,-1.141593
    3,22,2
    4,24,5.141593
    5,26,2
    6,26,-1.141593
    7,26,2
    END
    cat > table.csv <<END
    temperature,specific_heat
    20,0.8
    30,1.0
    END
    out/mdsc sample.csv --period 4 --exo down --mass 2 \
      --standard-run standard.csv --standard-table table.csv --standard-mass 2.5

That prints:

    time,temperature,total_per_g,reversing_per_g,non_reversing_per_g,heat_capacity_per_g,temperature_amplitude,heat_flow_amplitude_per_g,calibration_factor
    3.500000,23.500000,0.500000,0.543750,-0.043750,0.543750,1.000000,0.785398,1.087500

A failure prints no rows. It exits with 2 for a mass that isn't a finite number above zero, for a file
that can't be read, or for only some of the three options. Only the sample's file may be `-`.
Otherwise it exits with 1 for the first of these:
1. The sample is refused, just as it would be without these options.
2. The table is bad. The message names `--standard-table`, and the line if there is one.
3. The standard's run is refused, as it is for a wrong period, or else has no usable point. The message
   names `--standard-run`.
4. No point of the sample is in the calibrated range. The message gives the range's ends.
5. A result is too large to write, which is beyond about 9e12.

## Fewer decimal places
`--places N` writes every number with exactly N places, and with no decimal point if N is 0. With
`--places 2`, the row above is:

    3.50,23.50,0.50,0.54,-0.04,0.54,1.00,0.79,1.09

Rounding comes last, and starts from the six-place values, after any calibration and mass. A half goes
away from zero, and a zero has no minus sign. Empty cells stay empty, every row is still printed, and
the same runs are refused.

Two columns can differ from ordinary rounding, but neither is ever further from its six-place value
than one in the last place.
- `non_reversing` is the rest of the printed total, so that the parts still add up. With two places,
  0.666667 = 0.333333 + 0.333334 is written as 0.67 = 0.33 + 0.34.
- A `temperature_amplitude` that's above the noise floor is rounded up if it would otherwise be printed
  at or below it. So a heat capacity is never beside an amplitude that says there's no modulation.
  With the default floor, 0.012 K is `0.02` at two places, and 0.3 K is `1` at none.

## A wrong period
With the right period, the temperature's modulation is at the same place in its cycle in any two
windows that are a period apart. The modulation here is the sinusoid whose amplitude is printed.

So each point is paired with the one a period later, and a pair counts if both have a heat capacity.
It has shifted if its two places differ by more than a fiftieth of a cycle, the shorter way round. If
more than half of the counted pairs have shifted, the run is refused with exit 1. Exactly half is
accepted, and so is a run with no counted pairs. Any other reason to refuse that run is reported
first, apart from those that calibration and `--mass` add.

If you get that refusal, check `--period`, or raise `--noise-floor` if much of the run is unmodulated
noise. The check has limits:
- A period that's under about 2% off passes.
- A run that's too short for a pair isn't checked. A pair takes one period more than the window.
- Twice the true period may just give no heat capacities. So may another multiple, or a long window
  that happens to cancel the real modulation.
- A period that's close to such a multiple passes too, and what leaks through can be above the floor.
  With 0.5 K every 60 s, `--period 119` gives some rows a heat capacity, at amplitudes near 0.01 K.
- A period that's far too short can pass, because too little of the modulation is seen for any pair to
  count. On the same run, `--period 11` gives some rows a heat capacity that's over 20 times too low.
- If no pair counts, there's no warning. Such a wrong period can put everything in `non_reversing`, and
  leave the modulation in `total`.
- A change of period in the lesser half of a run passes, and looks like a transition.

## What's proved, checked and tested
The part that's written in C measures each window: its averages, amplitudes, heating rate and phase,
which is the modulation's place in its cycle. Nothing is proved about C, so the proofs take those
measurements as given. A point is one window's results, and becomes one row.

**Proved of the timing.** These rules go by the `--period` that you give. Nothing proves that it's the
modulation's real period. They're about the times since the first sample, as floats, and each limit has
its margin. That's proved to be tiny, with steps from 1e-20 s up. That those times are the written ones,
and that the margin is enough for a run that's on a limit, is only tested.
- **The run.** No reading that's used is beyond 1e12. Each step in time is within a quarter of the
  first, so no sample is missing, repeated or out of order.
- **The period.** The count of samples in a period matches `--period` and the run's times: within
  0.1% on average, and within a quarter of a sample over any period, or any part of one.
- **The window.** It's `--window` of those periods, and is no longer than the run. Wherever it slides,
  the run's times put it, and each part of it, within a tenth of a period of its counted length.
- **No other limit.** Once a run has been read, a period and a window that meet these conditions are
  never refused for their timing.

**Proved of the points,** before any calibration or mass
- **The measurements.** One C object is fed the run's temperatures and heat flows in order. Each point
  has its window's middle time, and C's averages, amplitudes and phase for that window. All but the
  phase are rounded to six places.
- **The split.** The heat capacity and the reversing part follow the formulas in "What it prints". The
  reversing part never has the wrong sign for the measured heating rate and `--exo`. A point is never
  refused as too large if its measurements and both results are within 2e12.
- **No heat capacity.** A point has none just when its temperature amplitude, to six places, is zero
  or within the noise floor. The heat capacity is never found by dividing by a zero amplitude.
- **The check on the period.** A run that nothing else refuses is refused just when more than half of
  its counted pairs have shifted. Its other refusals come first. Some wrong periods pass this check,
  as "A wrong period" says.

**Proved of calibration and mass.** That the factors are the right ones is only tested.
- **Steady points.** The standard's run is analyzed with the sample's options. The factors and the range
  are worked out from all of its steady points and no others, by its own count of samples in a period.
  So no point within a period of a disturbed one counts toward either.
- **The calibrated range.** The standard's points give a calibration just when at least one is usable.
  The range ends one degree beyond the lowest and the highest degree that has a usable point.
- **No extrapolation.** A point has a factor just when it's in the range. Outside, it has no heat
  capacity and a reversing part of 0. Rounding aside, its factor is between the smallest and largest
  factors of the degrees that have usable points. A sample is refused for the range just when none of
  its points is in it.
- **What stays the same.** No point is added or dropped, and its time, temperature and temperature
  amplitude don't change. With no calibration and no mass, nothing changes.
- **What's scaled.** The total and the heat flow's amplitude are only divided by the mass. The heat
  capacity and the reversing part are multiplied by the point's factor, divided by the mass and rounded
  once, in floats. The reversing part's sign is never reversed. A point is never refused as too large
  if those results and its factor are within 4e12.

**Proved of what's printed**
- **The output.** When it has analyzed a run and exits with 0, it has printed the header and a row for
  each point, in order, and nothing else. A run that's refused prints no rows.
- **Each row.** With any options, its reversing and non-reversing parts add up exactly to its total.
  Its heat capacity is empty if its temperature amplitude is zero or within the noise floor. No heat
  capacity or amplitude is negative, given the check on amplitudes below.
- **Rounding.** Each number is written with `--places` places, and is the nearest to its six-place
  value, with a half going away from zero. Only `non_reversing` and `temperature_amplitude` can differ
  from that, and they're within one in the last place of their six-place values. No cell is filled or
  emptied, and at six places no number changes.

**Checked on every run.** If one of these checks on C fails, the program stops before it prints any
rows.
- Each number that C returns is finite, no amplitude is negative, and no phase is beyond half a cycle.
- Each window that C reports is the chosen length and wholly inside the run, and none is skipped or
  repeated.
- Before `--mass` and `--places`, each `total` and `temperature` is the average of its own window's
  readings, taken to six places. It may be off by 0.000002, plus a part in 2^50 of the sum of those
  readings' magnitudes. This check is proved to pass just when that holds.

**Only tested**
- C's amplitudes, phase and heating rate, against a plain version. That includes that they stay finite
  for readings up to 1e12, that an exact, evenly sampled ramp has no amplitude, and that a sample
  affects only the windows that hold it.
- That some wrong periods do shift the pairs, and that one within 1.5% doesn't, on simulated runs.
- That the default floor gives no heat capacity to an evenly sampled, steady ramp that's rounded to
  0.01 K or finer, and so that such a ramp is never refused for its period.
- That a run on any limit on timing is accepted, and one just beyond it refused, wherever its clock
  starts. That's against a plain version in whole numbers.
- How far the uneven times that are allowed can move an amplitude.
- That C stays inside its buffers and frees them, where Valgrind is installed.
- That the formulas recover a specimen's heat capacity and reaction, on simulated runs with known
  answers. No real instrument's data was tried.
- The degrees' factors, and the straight lines between them and between the table's rows, against a
  plain version. On a simulated instrument with a lag of 5 s, calibration recovers a specific heat and
  a peak's area. It also recovers a heat capacity from a simulated standard that has an opening hold, a
  bad temperature and a cool-down.
- The order of the failures that calibration adds, and their messages.
- That `--places` never changes whether a run is refused.
- Reading the command line and the files, that each CSV row becomes the sample or the table's row that
  it spells, and the header's names.
- That a sound run gets through from start to end. The proofs don't say that the reader accepts it,
  or that C passes the checks.

A run is held in memory. Ten million samples take about 8 s and 1.4 GB. With a standard's run as long,
and a table of two million rows, they take about twice that.
