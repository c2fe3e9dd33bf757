// The limits on a run's timing, and the margin that keeps a float's rounding out of them. runs.stet
// checks each step, and windows.stet checks the period and the window.
must only panic explicitly

// How far a step in time may differ from the first step, as a share of it. That allows for rounded
// times, but not for a missing sample.
pub const step_tolerance = 0.25

// Clocks drift and times are rounded, so a period may miss a whole number of samples by a little:
// by this share of itself on average, and by this many samples anywhere in the run.
pub const mean_tolerance = 0.001
pub const sample_tolerance = 0.25

// Those misses add up over a window, and its later periods then cancel its earlier ones. A slip of
// this share of a period takes under 2% off an amplitude.
pub const slip_tolerance = 0.1

// Working out how far a run is from a limit takes under 20 roundings, each of up to 1.1e-16.
const rounding_margin = 4e-15

// Widens a limit by what rounding can add, so that its edge is included. `scale` is the largest
// number that the comparison is worked out from, in the limit's own units.
pub fn with_margin(limit: F64, scale: F64) -> F64 {
  // The margin is at most a thousandth of the limit. The last digit allows for the sum's rounding.
  claim if 1e-30 <= limit <= 1e30 { not (result > 1.0011 * limit) }
  claim if 1e-30 <= limit <= 1e30 and 0.0 <= scale <= 1e30 {
    limit <= result <= 1.000000000000001 * limit + 4.1e-15 * scale
  }

  limit + min(rounding_margin * scale, limit / 1000.0)
}
