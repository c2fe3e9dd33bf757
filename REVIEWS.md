# Reviews

## 2027-01-07, at f034b15
One bug, a wrong refusal. No panic or slow run was found, and no number that breaks the stated rules.

### Bug: a step that's exactly a quarter off is refused or not, by when the clock started
This is a 20-minute run at 2.4 samples a second, with times written to 0.1 s. No sample is missing.

    run() { awk -v start=$1 'BEGIN { print "time,temperature,heat_flow"; w = 6.283185307 / 60
      for (i = 0; i < 2880; i++) { t = i / 2.4
        printf "%.1f,%.6f,%.6f\n", start + t, 25 + t / 20 + sin(w * t) / 2, 1 + 10 * w * cos(w * t) } }'; }
    run 0 | tmp/main - -p 60 --exo down
    run 1 | tmp/main - -p 60 --exo down

- **The right answer** is 2593 rows from each, with a heat capacity of 20. The first step is 0.4 s, and
  the others are 0.4 or 0.5 s, so each is within a quarter of the first, as NOTES.md asks. The two runs
  differ only by 1 s on the clock.
- **What it did.** The first prints those rows. The second, whose times begin 1.0, 1.4, 1.8, 2.2, 2.7,
  exits with 1: "line 6: the step in time differs from the first. Is a sample missing?" So does a
  start of 600 s. So does a run from 0 at 24 samples a second with times to 0.01 s, though it's
  accepted with its times and period multiplied by 100.

### For the owner to decide
Each of these follows the rules as written, and exits with 0 and no warning. Unless it says otherwise,
the run is of 20 mJ/K at 3 K/min, with 0.5 K of modulation every 60 s and a sample every second.
1. **A period that's far too short can pass.** On an hour's run, `--period 11` gives 476 of 3579 rows a
   heat capacity, of 0.68 to 0.87. They come in bursts shorter than a period, so no pair is counted.
   `--period 1` (minutes for seconds, at 10 samples a second) and `--period 30 --window 3` give no heat
   capacities, and put everything in `non_reversing`. Their totals still carry the modulation: 0.78 to
   1.22 mW in the second, where 1 is right. Should a run with no counted pairs get a warning?
2. **The other limits of that check cost a lot too.** `--period 236` gives 2080 of 3129 rows a heat
   capacity, of up to 114. A run of 149 s with `--period 50` is too short for a pair, and reads as low
   as 13.9. `--period 61` reads up to 3% high.
3. **A table on the wrong scale is believed.** With runs from 100 to 160 °C and sapphire's table in
   kelvin, the ranges overlap, and the calibrated heat capacity is 3.1 to 7.5.
4. **A standard's change of rate gets into the sample.** A perfect standard that holds at 25 °C for 5
   minutes and then ramps gives a factor of 0.90 at 27 °C. So a flat sample shows a 10% dip there.
5. **Outside the calibrated range, all the heat flow is called non-reversing.** With a standard that
   stops at 85 °C, an inert sample's `non_reversing` steps from 0 to 1 mW, which looks like a reaction
   in a plot. Only the empty cells beside it say otherwise.
6. **`--places` can overstate the temperature amplitude many times over.** 0.03 K is `0.1` at one place
   and `1` at none, where the ticket's ordinary rounding gives `0.0` and `0`. This is the open question
   in NOTES.md.
7. **A file that's cut inside its last number is accepted.** With the temperature last, and 84.897736
   cut to 8, the last row's reversing part is 0.57 mW, where 1 is right. Other rows are unharmed.

### What was tried
- 600 random runs against an independent model, with odd and even periods, noise, cooling, holds and
  wrong periods. 196 were also calibrated, divided by a mass and rounded with `--places`. Every number
  and every refusal agreed.
- Every whole period from 3 to 259 s on a 60 s run, with four windows. 320 ramps rounded to 0.01 K.
- Each separator, quotes, a byte-order mark, CRLF, CR, UTF-16, Latin-1, decimal commas, blank lines,
  odd numbers, epoch times, a run given twice, and files cut short. The edges of each option.
- Links, pipes, odd file names, closed streams, and the output piped back in.
- Ten million samples, with windows of 2 to 16,666 periods: at most 7 s and 1.4 GB. With a standard as
  long and a table of two million rows: 13 s and 2.6 GB.

## 2027-01-07, a second review, at afe1bd1
No new bug. The one above is still there, and the 0.1% limit on the period has it too. With
`--period 60`, 720 samples 5.005 s apart are exactly on that limit. They're accepted if the clock starts
at 0 s, and refused if it starts at 600 s: "a period is 11.988 samples, and has to be a whole number".

### For the owner to decide
These follow the rules as written too, and exit with 0 and no warning unless it says otherwise. The run
is the one described above, so the right heat capacity is 20.

8. **A cool-down at the end of the standard's file spoils nearly the whole calibration.** Here a perfect
   standard is left logging for 10 minutes as it cools, with the modulation off.

       run() { awk -v n=$1 'BEGIN { print "time,temperature,heat_flow"; w = 6.283185307 / 60
         for (t = 0; t < n; t++)
           if (t < 1200) printf "%d,%.6f,%.6f\n", t, 25 + t / 20 + sin(w * t) / 2, 1 + 10 * w * cos(w * t)
           else { e = exp((1200 - t) / 120); printf "%d,%.6f,%.6f\n", t, 25 + 60 * e, -10 * e } }'; }
       run 1200 > sample.csv; run 1800 > standard.csv
       printf 'temperature,specific_heat\n0,0.8\n200,0.8\n' > table.csv
       tmp/main sample.csv -p 60 --exo down \
         --standard-run standard.csv --standard-table table.csv --standard-mass 25

   The heat capacity runs from 9.9 to 35.4, and 816 of 1081 rows are over 5% off. The inert sample shows
   a false exotherm of 0.65 mW at 33 °C. Without the cool-down, every row reads 20. With
   `--noise-floor 0.2`, 80 rows are still over 5% off. Should a standard whose points disagree within a
   degree be refused, or should README.md say to trim its file?
9. **One bad reading in the standard can stretch the calibrated range.** A standard that stops at 85 °C
   has one temperature logged as 9999. Its range then ends at 142 °C instead of 83, and the 1198 rows of
   an hour's sample that are above 82 °C read up to 12,182. So "never extrapolates" doesn't keep the
   range to where the standard has been. One temperature logged as 0 gives 10 to 70, over 6 degrees.
10. **A change of period in the lesser half of a run looks like a transition.** An hour's run is at 60 s
    for 2000 s and then at 100 s. With `--period 60`, every row has a heat capacity, and after the
    change it's from 7.2 to 20. That part alone is refused. A change to 40 s gives 20 to 45.
11. **A run with no modulation at all can get heat capacities, where its rate changes.** Heating and
    then cooling at 10 K/min is refused with `--window 2`, but with `--window 4`, 220 rows read 12 to 54.
    A ramp that just eases in, with a time constant of 20 s, gives 44 rows of 9.5 with `--window 2`.
12. **Ditto marks lose rows.** If a column that isn't needed has a bare `"` on each row, that's valid CSV
    with a line break in each quoted cell, so every other row is swallowed. A run of 200 samples gives
    41 rows instead of 81, and a table that loses its last row this way ends the range early.

### What was tried
- Lab programs: stepwise holds with windows of 2 to 20, sawtooth modulation, heating and then cooling,
  and times in minutes. Standards that turn around, cool down, glitch or are in the wrong units.
- 1500 runs with jittered, rounded or wandering times, against the timing rules in exact fractions. All
  agreed, except that 7 of the 13 that were exactly on a limit were refused, which is the bug above.
- The worst that rounding to 0.01 K can add to an amplitude, worked out for nine periods from 3 to 61
  samples, with windows of 2 and 3. It's under 0.008 K, so the default floor holds.
- 300 standards exactly on an end of their table, each calibrated against itself. All gave the table's value.
- Headers and rows inside quoted cells, names that resemble the needed ones, stray quotes and padded tails.
- The release build: moved, linked, with no environment, and 48 copies at once. Pipes that stall for two
  minutes or don't block, a full disk, signals, stopping and resuming, and killing the C process. None
  exited with 0 after wrong or partial output. A file-size limit of 100 KB (`ulimit -f 100`) gives a
  panic that blames "too many open files", but 1 MB is enough, so I didn't count it.
- A file of 4.5 GB (4 s, 8.6 GB), 50,000 columns, a million samples a period, subnormal readings, and a
  standard that spans four million degrees. None took over 6 s.
