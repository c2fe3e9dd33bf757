# Modulated DSC Deconvolver

In modulated differential scanning calorimetry (DSC), a small sinusoid rides on the heating ramp, and the
instrument records the heat that flows to the sample. `mdsc` reads such a run and splits that heat flow
into two parts.

- The **reversing** part follows the modulation. It's the heat that the sample takes up because of its
  heat capacity, so a glass transition shows there.
- The **non-reversing** part is the rest. It comes from changes that don't follow the modulation, such
  as curing or crystallization.

It prints both parts and the heat capacity against temperature. It can also calibrate them against a
standard, and report them per gram. Read the [warnings](#warnings) before you trust a result.

## Splitting a run
Building the program needs a C compiler. Keep the folder out/ together, since the half that's written in
C is beside the program.

```sh
stet release -o out/mdsc
```

A run is CSV with the columns `time` (s), `temperature` (°C or K) and `heat_flow` (mW), and evenly spaced
times. This one is heated at 1 K/s, and modulated by 1 K every 4 s:

```sh
cat > sample.csv <<END
time,temperature,heat_flow
0,20,2.570796
1,22,1
2,22,-0.570796
3,22,1
4,24,2.570796
5,26,1
6,26,-0.570796
7,26,1
END
out/mdsc sample.csv --period 4 --exo down
```

The program slides a window of whole periods along the run, one sample at a time, and prints a row for
each window's middle. So the first and last half window get no rows. This run has room for one window:

```text
time,temperature,total,reversing,non_reversing,heat_capacity,temperature_amplitude,heat_flow_amplitude
3.500000,23.500000,1.000000,1.000000,0.000000,1.000000,1.000000,1.570796
```

- `temperature` and `total` are the window's average temperature and heat flow.
- The amplitudes are at the modulation's frequency, once a one-period moving average is taken away.
- `heat_capacity`, in mJ/K, is the heat flow's amplitude over the temperature's, times period / 2π.
- `reversing` is the heat capacity times the window's measured heating rate, negated with `--exo up`.
  `non_reversing` is the rest of the total.

Where the temperature amplitude, to six places, is at or below the noise floor, `heat_capacity` is empty
and `reversing` is 0. Both amplitudes are still printed. This page calls one window's results a *point*,
and each point becomes one row.

## Options and exit codes
The file's cells may be separated by commas, semicolons, tabs or bars. In place of the file's name, `-`
reads standard input.

| Option | Meaning |
|-|-|
| `-p`, `--period SECONDS` | The modulation's period, which is required. It has to be a whole number of samples, and at least 3. |
| `--exo up` or `--exo down` | Which way exotherms point in the input, and so in the output. It's required, because a wrong guess would give a plausible but wrong split. |
| `-w`, `--window PERIODS` | The window's length: 2, which is the default, or more. Rerun with a longer one to see which features survive. |
| `--noise-floor KELVIN` | Give no heat capacity where the temperature amplitude is this or less. The default is 0.01. Any floor that's given replaces it, including 0. |
| `--mass MG` | The sample's mass, to report per gram. |
| `--standard-run FILE` | The run of a standard, such as sapphire, to calibrate against. It needs the next two. |
| `--standard-table FILE` | The standard's known specific heats. |
| `--standard-mass MG` | The standard's mass. |
| `--places N` | The decimal places to write, from 0 to 6. The default is 6. |

The program exits with 1 if it [refuses the run](#why-a-run-is-refused), and then prints no rows. It
exits with 2 for a wrong option or a file that can't be read, with 3 if output was lost, and with 141 if
its pipe was closed. 101 means a fault in the program, such as a failed check on C.

A run is held in memory. Ten million samples take about 8 s and 1.4 GB. With a standard's run as long,
and a table of two million rows, they take about twice that.

## Calibration and mass
An instrument's thermal lag makes heat capacities low, by 11% for a lag of 5 s and a period of 60 s.
That also puts some of the reversing heat flow in the non-reversing part. To correct it, run a standard
with the same modulation, and give all three `--standard` options.

Say that the sample above weighs 2 mg. This standard of 2.5 mg reads 2 mJ/K at 23.5 degrees, where its
table says that it should read 2.175:

```sh
cat > standard.csv <<END
time,temperature,heat_flow
0,20,5.141593
1,22,2
2,22,-1.141593
3,22,2
4,24,5.141593
5,26,2
6,26,-1.141593
7,26,2
END
cat > table.csv <<END
temperature,specific_heat
20,0.8
30,1.0
END
out/mdsc sample.csv --period 4 --exo down --mass 2 \
  --standard-run standard.csv --standard-table table.csv --standard-mass 2.5
```

```text
time,temperature,total_per_g,reversing_per_g,non_reversing_per_g,heat_capacity_per_g,temperature_amplitude,heat_flow_amplitude_per_g,calibration_factor
3.500000,23.500000,0.500000,0.543750,-0.043750,0.543750,1.000000,0.785398,1.087500
```

The standard's run is analyzed as the sample's is, with the same period, window, `--exo` and noise floor.
Its sampling rate may differ, and it may heat, cool or hold. The table is read as a run is, and has the
columns `temperature`, on the runs' own scale, and `specific_heat`, in J/(g K). It needs at least two
rows, strictly rising temperatures, and specific heats above zero. Neither file may be `-`. All three
options have to be given, and a mass has to be a finite number above zero, or the program exits with 2.

Calibration starts from both runs' values as they'd be printed without it, to six places.
1. The standard's usual amplitude is the median temperature amplitude of all its points that have a
   heat capacity, within the table or not. With an even count, it's the lower middle one. Any point of
   the standard is *disturbed* if its temperature amplitude differs from the usual one by more than 5% of
   the usual one. A point is *steady* if neither it nor any point up to one period before or after it is
   disturbed. That period is counted in the standard's samples, ends included. This screening leaves
   out a cool-down, a bad temperature, or the turn from a hold to a ramp.
2. A point of the standard is *usable* if it's steady, its heat capacity is above zero, and its
   temperature is within the table, ends included. Its known heat capacity is the standard's mass times
   the specific heat there, on a straight line between the table's rows.
3. The usable points are grouped by their nearest whole degree. A half goes up, so -0.5 is in 0. A
   degree's factor is the sum of its points' known heat capacities over the sum of their measured ones.
4. The calibrated range runs from one degree below the lowest such degree to one above the highest,
   ends included. Between degrees that have factors, however far apart, the factor is on a straight
   line. Beyond the lowest or highest, it's that degree's.
5. In that range, the sample's heat capacity and reversing part are multiplied by the factor at the
   point's temperature, which is printed in a last column, `calibration_factor`. Outside it, the row
   stays, with no factor, no heat capacity and a reversing part of 0.

`--mass` works with or without calibration. It divides `total`, `reversing`, `non_reversing`,
`heat_capacity` and `heat_flow_amplitude`, giving W/g and J/(g K), and those names then end in
`_per_g`. Only the results are rounded, to six places, and the non-reversing part is always the rest
of the printed total.

## Fewer decimal places
`--places N` writes every number with exactly N places, and with no decimal point if N is 0.

```sh
out/mdsc sample.csv --period 4 --exo down --places 2
```

```text
time,temperature,total,reversing,non_reversing,heat_capacity,temperature_amplitude,heat_flow_amplitude
3.50,23.50,1.00,1.00,0.00,1.00,1.00,1.57
```

Rounding comes last, and starts from the six-place values, after any calibration and mass. A half goes
away from zero, and a zero has no minus sign. Empty cells stay empty, every row is still printed, and
the same runs are refused.

Two columns can differ from ordinary rounding, but neither is ever further from its six-place value
than one in the last place.
- `non_reversing` is the rest of the printed total, so that the parts still add up. With two places,
  0.666667 = 0.333333 + 0.333334 is written as 0.67 = 0.33 + 0.34.
- A `temperature_amplitude` that's above the noise floor is rounded up if it would otherwise be printed
  at or below it. So a heat capacity is never beside an amplitude that says there's no modulation.
  With the default floor, 0.012 K is `0.02` at two places, and 0.3 K is `1` at none.

## Why a run is refused
A run is refused if its CSV is broken, a column is missing, or a reading isn't a number from -1e12 to
1e12. The other reasons follow.

### Its timing
The program counts samples and never resamples, even where several periods together would come to a
whole number of samples. So a run has to keep to these limits.
- **Each step** in time is within a quarter of the first, so no sample is missing, repeated or out of
  order.
- **The period** is a whole number of samples, and at least 3. On average, it may miss that number by
  0.1%, up to a quarter of a sample. The run's times put every period, and every part of one, within a
  quarter of a sample of its counted length. That refuses samples that bunch up.
- **The window** is no longer than the run. Wherever it slides, the run's times put it, and every part
  of it, within a tenth of a period of its counted length. Small errors in the period add up, so a long
  window can be refused where a short one isn't.

Every limit includes its edge, and goes by the times and the period as they're written. Times are read
to 36 significant digits and counted from the first sample, so it doesn't matter where the clock starts.
To cover the arithmetic's rounding, each limit has a margin of at most 4e-15 of the run's length, which
is 1.4e-11 s in an hour. It's never over a thousandth of the limit, so it can't hide a missing sample.

### A wrong period
With the right period, the temperature's modulation is at the same place in its cycle in any two
windows that are a period apart. The modulation here is the sinusoid whose amplitude is printed.

So each point is paired with the one a period later, and a pair counts if both have a heat capacity.
It has shifted if its two places differ by more than a fiftieth of a cycle, the shorter way round. If
more than half of the counted pairs have shifted, the run is refused. Exactly half is accepted, and so
is a run with no counted pairs. Any other reason to refuse that run is reported first, apart from those
that calibration and `--mass` add.

If you get this refusal, check `--period`, or raise `--noise-floor` if much of the run is unmodulated
noise.

### Calibration, mass and large results
The program reports the first of these that applies.
1. The sample is refused, just as it would be without calibration or a mass.
2. The table is bad. The message names `--standard-table`, and the line if there is one.
3. The standard's run is refused, as it is for a wrong period, or else has no usable point. The message
   names `--standard-run`.
4. No point of the sample is in the calibrated range. The message gives the range's ends.
5. A result is too large to write, which is beyond about 9e12. That refuses a run without these options
   too.

## Warnings
The program itself doesn't warn you of any of these.

**A damaged file can go unnoticed.**
- A file that's cut inside its last number gives a wrong last row.
- Ditto marks (`"`) in a column that isn't needed are read as quotes, which swallow every other row.

**The split has limits.**
- The heat capacity isn't corrected for phase. It's only calibrated, or divided by a mass, if you ask.
- No empty pan's run is subtracted, from the sample or from the standard.
- Noise and rounded readings have an amplitude too. The default floor of 0.01 K covers a steady ramp
  that's rounded to 0.01 K or finer. Coarser or noisier readings need a higher floor, and a weaker
  modulation needs a lower one.
- A sudden change in the heating rate disturbs the windows that hold it. Where a hold turns into a ramp
  of 3 K/min, with 0.5 K of modulation every 60 s, the heat capacity swings by about 25% with
  `--window 2`, and by 8% with `--window 4`. Such a change can even give heat capacities to a run that
  has no modulation at all.
- Uneven times that are within the limits aren't corrected for. Samples that bunch up can move a heat
  capacity by 1% (60 samples a period, 3 K/min), and give a ramp an amplitude of 0.005 K. A sampling
  rate that's 2% off for a while (10 samples a period) can put 17% of the reversing heat flow in the
  non-reversing part.

**Some wrong periods pass the check.**
- A period that's under about 2% off passes.
- A run that's too short for a pair isn't checked. A pair takes one period more than the window.
- Twice the true period may just give no heat capacities. So may another multiple, or a long window
  that happens to cancel the real modulation.
- A period that's close to such a multiple passes too, and what leaks through can be above the floor.
  With 0.5 K every 60 s, `--period 119` gives some rows a heat capacity, at amplitudes near 0.01 K.
- A period that's far too short can pass, because too little of the modulation is seen for any pair to
  count. On the same run, `--period 11` gives some rows a heat capacity that's over 20 times too low.
- If no pair counts, a wrong period can put everything in `non_reversing`, and leave the modulation in
  `total`.
- A change of period in the lesser half of a run passes, and looks like a transition.

**Calibration can mislead.**
- A table on the wrong scale, such as kelvin for runs in °C, is believed if its temperatures overlap the
  standard's.
- Outside the calibrated range, all the heat flow is called non-reversing. That makes a step that can
  look like a reaction.
- The screening of the standard only looks at the temperature. A bad heat flow reading goes unnoticed,
  and so does a disturbance that moves the amplitude by 5% or less.
- An amplitude that drifts narrows the range, to where it's within 5% of the usual one.
- The screening trusts the majority. If a cool-down takes up most of the standard's run, trim the file.
- The sample's points aren't screened.

## What's proved, checked and tested
C code measures each window's averages, amplitudes, heating rate and phase, which is the modulation's
place in its cycle. Nothing is proved about C, so the proofs take its measurements as given.

**These are proved.**
- **Timing.** A run that's accepted keeps the limits above, each with its margin. Once a run has been
  read, a period and a window that keep them are never refused for their timing. The margin is tiny,
  with steps from 1e-20 s up. All this is about the times since the first sample, as floats, and the
  `--period` that you give, which may not be the real one.
- **The split.** One C object is fed the run in order. Before any calibration or mass, each point has
  its window's middle time and C's measurements, to six places, and follows the formulas and the rule on
  the noise floor above. No heat capacity is found by dividing by a zero amplitude, and the reversing
  part never has the wrong sign for the measured heating rate and `--exo`.
- **The check on the period.** A run that nothing else refuses is refused just when more than half of
  its counted pairs have shifted.
- **Calibration.** The standard is analyzed with the sample's options. The factors and the range are
  worked out from all of its usable points and no others, and the range ends where step 4 says. A point
  outside it has no factor, no heat capacity and a reversing part of 0. A point inside it has a factor,
  which, rounding aside, is between the smallest and the largest of the degrees' factors.
- **Scaling.** Calibration and mass add and drop no point, and leave its time, temperature and
  temperature amplitude alone. They scale its other numbers as described above, in floats, and never
  reverse the sign of its reversing part.
- **The output.** A refused run prints no rows, and a run that exits with 0 has printed just the header
  and a row for each point, in order. In every row the two parts add up exactly to the total, and the
  heat capacity is empty if the temperature amplitude is within the floor. No heat capacity or
  amplitude is negative, given the check below. Each number is the nearest to its six-place value, apart
  from the two columns that "Fewer decimal places" names, which are within one in the last place.

**These are checked on every run.** If one fails, the program stops before it prints any rows.
- Each number that C returns is finite, no amplitude is negative, and no phase is beyond half a cycle.
- Each window that C reports is the chosen length and wholly inside the run, and none is skipped or
  repeated.
- Before `--mass` and `--places`, each `total` and `temperature` is the average of its own window's
  readings, taken to six places. It may be off by 0.000002, plus a part in 2^50 of the sum of their
  magnitudes.

**These are only tested.** No real instrument's data was tried.
- C's amplitudes, phase and heating rate match a plain version, stay finite for readings up to 1e12, and
  depend only on their own window. Where Valgrind is installed, C stays in its buffers and frees them.
- The formulas recover the heat capacity and the reaction of simulated specimens.
- An evenly sampled, steady ramp gets no heat capacity, if it's exact or, with the default floor,
  rounded to 0.01 K or finer. The uneven times that are allowed move an amplitude only so far.
- Times are read as they're written, so a run on a limit is accepted, and one just beyond it refused,
  wherever its clock starts.
- Some wrong periods are refused, and one that's within 1.5% isn't.
- The factors, and the straight lines between them and between the table's rows, are the right ones.
  Calibration recovers known values on a simulated instrument with a lag, and from a disturbed standard.
- The command line and the files are read correctly. The header, the messages and the order of
  calibration's refusals are right, and `--places` never changes whether a run is refused.
- A sound run gets through from start to end. The proofs don't say that the reader accepts it, or that
  C passes the checks.
