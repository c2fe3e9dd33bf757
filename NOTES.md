# Notes

## Rules that must always hold
1. Every window spans a whole number of modulation periods, counted in samples. By the run's times,
   it's within a tenth of a period of that number, and no part of it is further out than that.
2. Every window lies wholly inside the run. Nothing is padded, and no window that fits is left out.
3. At each point, the reversing and non-reversing parts add up to the total heat flow, to the last
   digit that's written, with any options.
4. No amplitude of heat flow or temperature is negative, infinite or not a number.
5. A point whose printed temperature amplitude is zero, or no more than the noise floor, gets no heat
   capacity. The floor is 0.01 K unless it's given.
6. An evenly sampled, steady ramp is never mistaken for modulation: with any floor if its readings are
   exact, and with the default floor if they're rounded to 0.01 K or finer. A sample never affects a
   point whose window it isn't in.
7. A point's total is its window's mean heat flow, over `--mass` if that's given. Its reversing part
   never has the wrong sign for the heating rate and `--exo`.
8. A run that nothing else refuses is refused for its period just when more than half of its counted
   pairs have shifted, as README.md defines them, and then no rows are printed. With the default
   floor, that never happens to a ramp of rule 6. This goes for a standard's run too.
9. Calibration never extrapolates. No point outside the calibrated range gets a heat capacity, and,
   rounding aside, no factor is beyond the smallest or largest of the degrees' factors.
10. Calibration adds and drops no row, and of the old columns changes only the heat capacity and the
    two parts.
11. `--places` only changes how numbers are written. It adds and drops no row, fills and empties no
    cell, and never changes whether a run is refused. Six places, the default, changes nothing.
12. No printed number is further from its six-place value than one in the last place that's written.
13. No point of the standard within a period of a disturbed one, as README.md defines them, counts
    toward a factor or the calibrated range.
14. A run that's within every limit on timing, edges included, is never refused for its timing, wherever
    its clock starts. That goes by the times and the period as they're written. Each limit, including
    rule 1's, has only the margin for rounding that README.md gives.
15. A missing sample is refused, however large the times.

## Other rules that a user would notice
- Columns are found by name, in any order or case, and other columns are ignored. But every row has
  to be valid CSV, with as many cells as the header, and a needed column can't be named twice.
- A reading has to be from -1e12 to 1e12, with a decimal point and not a comma.
- Each step in time has to be within a quarter of the first step.
- A row's `time` is worked out in floats, so on a clock beyond about 1e9 s its last places may be off.
- A period counts as a whole number of samples if it's within 0.1% of one on average, and within a
  quarter of a sample everywhere in the run. So must each part of a period be, which refuses samples
  that bunch up.
- A period that isn't a whole number of samples isn't resampled, even if several periods together
  would come to a whole number. The run is refused.
- Uneven times within those limits aren't corrected for, since samples are counted. Samples that
  bunch up can move a heat capacity by 1% (60 samples a period, 3 K/min), and give a ramp an amplitude
  of 0.005 K. A rate that's 2% off for a while (10 samples a period) can put 17% of the reversing heat
  flow in the non-reversing part.
- An amplitude that rounding could explain is 0. That's up to about 4e-16 of the readings for each
  sample in a period, which is far below the sixth place in any real run.
- Results are rounded to six places, before `--places` rounds them again. One that's beyond about 9e12
  refuses the whole run, with any `--places`.
- A factor and `--mass` are applied together, and rounded once, so only the result has to be small
  enough to write. That's done in floats, which are good to about 15 digits, or fewer where the factor
  is steep. So a result in the millions or more may be off in its last places.
- A standard's table keeps the rules above for columns and readings, so its numbers end at 1e12 too.
  They aren't rounded to six places.
- All three files are read before any is analyzed, so one that can't be read always exits with 2.
- `--exo` has no default, because a wrong guess would give a plausible but wrong split.
