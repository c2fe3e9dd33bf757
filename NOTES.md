# Notes

## Rules that must always hold
1. Every window spans a whole number of modulation periods, counted in samples, and lies wholly inside
   the run. Nothing is padded, and no window that fits is left out.
2. A run is refused for its timing just when it's beyond one of README.md's limits on the step, the
   period and the window. They go by the times and the period as they're written, include their edges,
   and have only the margin for rounding that README.md gives. So a sound run is accepted and a missing
   sample is refused, wherever the clock starts and however large the times.
3. At each point, the reversing and non-reversing parts add up to the total heat flow, to the last
   digit that's written, with any options.
4. No amplitude of heat flow or temperature is negative, infinite or not a number.
5. A point whose printed temperature amplitude is zero, or no more than the noise floor, gets no heat
   capacity. The floor is 0.01 K unless it's given.
6. An evenly sampled, steady ramp is never mistaken for modulation: with any floor if its readings are
   exact, and with the default floor if they're rounded to 0.01 K or finer. A sample never affects a
   point whose window it isn't in.
7. A point's total is its window's mean heat flow, over `--mass` if that's given. Its reversing part
   never has the wrong sign for the heating rate and `--exo`.
8. A run that nothing else refuses is refused for its period just when more than half of its counted
   pairs have shifted, as README.md defines them, and then no rows are printed. With the default
   floor, that never happens to a ramp of rule 6. This goes for a standard's run too.
9. Calibration never extrapolates. No point of the standard within a period of a disturbed one, as
   README.md defines them, counts toward a factor or the calibrated range. No point outside that range
   gets a heat capacity, and, rounding aside, no factor is beyond the smallest or largest of the
   degrees' factors.
10. Calibration adds and drops no row, and changes only the heat capacity and the two parts.
11. `--places` only changes how numbers are written, and none by more than one in the last place from
    its six-place value. It adds and drops no row, fills and empties no cell, and never changes whether
    a run is refused.

## Other rules that a user would notice
- Columns are found by name, in any order or case, and other columns are ignored. But every row has
  to be valid CSV, with as many cells as the header, and a needed column can't be named twice.
- A number has a decimal point and not a comma. Those of a standard's table aren't rounded to six places.
- All three files are read before any is analyzed, so one that can't be read always exits with 2.
- A row's `time` is worked out in floats, so on a clock beyond about 1e9 s its last places may be off.
- An amplitude that rounding could explain is 0. That's up to about 4e-16 of the readings for each
  sample in a period, which is far below the sixth place in any real run.
- A factor and `--mass` are applied together, and rounded once, so only the result has to be small
  enough to write. That's done in floats, which are good to about 15 digits, or fewer where the factor
  is steep. So a result in the millions or more may be off in its last places.
