# Notes

## Open questions about the spec
- **What are the two parts where there's no heat capacity?** They have to add up at each point, so
  the reversing part is 0 there, and the whole heat flow is non-reversing.
- **What if the period isn't a whole number of samples?** The run is refused. It isn't resampled,
  even if several periods together would come to a whole number of samples.
- **What if a period's small error adds up over a long window?** A window that's more than a tenth
  of a period from a whole number, by the run's times, is refused, though it's whole when counted in
  samples. So is one that slips that far and then slips back. Its periods would cancel each other:
  with a period that's 0.09% off, 1113 of them would measure 0.5 K as 0.00005 K.
- **May a window be a single period?** No. One period can't tell a trend from the modulation, and
  fitting a line to it turned a reaction's peak into a false feature in the heat capacity.
- **Should slightly uneven times be corrected for?** They aren't, since samples are counted, and a
  rounded time can't be told from a late sample. Within the limits below, samples that bunch up can
  move a heat capacity by 1% (60 samples a period, 3 K/min), and give a ramp an amplitude of 0.005 K.
  A rate that's 2% off for a while (10 samples a period) can put 17% of the reversing heat flow in
  the non-reversing part. The alternatives are tighter limits, or resampling.

## Rules that must always hold
1. Every window spans a whole number of modulation periods, counted in samples. By the run's times,
   it's within a tenth of a period of that number, and no part of it is further out than that.
2. Every window lies wholly inside the run. Nothing is padded, and no window that fits is left out.
3. At each point, the reversing and non-reversing parts add up to the total heat flow, to the last
   digit that's written.
4. No amplitude of heat flow or temperature is negative, infinite or not a number.
5. A point whose printed temperature amplitude is zero, or no more than the noise floor, gets no heat
   capacity. The floor is 0.01 K unless it's given.
6. An evenly sampled, steady ramp is never mistaken for modulation: with any floor if its readings are
   exact, and with the default floor if they're rounded to 0.01 K or finer. A sample never affects a
   point whose window it isn't in.
7. A point's total is its window's mean heat flow. Its reversing part never has the wrong sign for
   the heating rate and `--exo`.
8. A run that nothing else refuses is refused for its period just when more than half of its counted
   pairs have shifted, as README.md defines them, and then no rows are printed. With the default
   floor, that never happens to a ramp of rule 6.

## Other rules that a user would notice
- Columns are found by name, in any order or case, and other columns are ignored. But every row has
  to be valid CSV, with as many cells as the header, and a needed column can't be named twice.
- A reading has to be from -1e12 to 1e12, with a decimal point and not a comma.
- Each step in time has to be within a quarter of the first step, so a missing sample is refused.
- A period counts as a whole number of samples if it's within 0.1% of one on average, and within a
  quarter of a sample everywhere in the run. So must each part of a period be, which refuses samples
  that bunch up.
- An amplitude that rounding could explain is 0. That's up to about 4e-16 of the readings for each
  sample in a period, which is far below the sixth place in any real run.
- Results are rounded to six places. One that's beyond about 9e12 refuses the whole run.
- `--exo` has no default, because a wrong guess would give a plausible but wrong split.
