// A quantity that's known at some temperatures, and follows straight lines between them.
must only panic explicitly

// These hold any Value, and any specific heat over any heat capacity that's above zero.
pub type Temperature = F64 where it.abs() <= 1e13
pub type Level = F64 where 0.0 <= it <= 1e19

pub data Knot { temperature: Temperature, level: Level }

pub type Polyline { pub readonly knots: List<Knot> }
  claim @knots.size >= 1 and is_rising(@knots)

pub spec fn is_rising(knots: [Knot]) -> Bool {
  every at in 1..knots.size { knots[at - 1].temperature < knots[at].temperature }
}

pub fn through(take knots: List<Knot>) -> Polyline {
  proved require knots.size >= 1 and is_rising(knots)
  claim identical(result.knots, knots)

  Polyline { knots }
}

// Whether a temperature is from the first knot's to the last's.
pub fn Polyline.spans(self, temperature: Temperature) -> Bool {
  @knots[0].temperature <= temperature <= @knots[@knots.size - 1].temperature
}

// Whether `a` is at most `b`, allowing for a float's own rounding.
pub spec fn is_nearly_at_most(a: F64, b: F64) -> Bool { a <= b * 1.00000000000001 + 1e-30 }

// Whether `level` is no lower than the lowest knot's, and no higher than the highest's.
pub spec fn is_among(level: F64, knots: [Knot]) -> Bool {
  (any knot in knots { is_nearly_at_most(knot.level, level) })
    and any knot in knots { is_nearly_at_most(level, knot.level) }
}

// Beyond the first or the last knot, the level is that knot's.
pub fn Polyline.level_at(self, temperature: Temperature) -> F64 {
  claim result >= 0.0 and is_among(result, @knots)

  above = @knots.partition_point(knot => knot.temperature <= temperature)
  if above == 0 { return @knots[0].level }
  if above == @knots.size { return @knots[above - 1].level }

  low = @knots[above - 1]
  high = @knots[above]
  share = (temperature - low.temperature) / (high.temperature - low.temperature)
  blend(low.level, high.level, share)
}

fn blend(from: Level, to: Level, share: F64) -> F64 {
  proved require 0.0 <= share <= 1.0
  claim result >= 0.0
  claim is_nearly_at_most(min(from, to), result) and is_nearly_at_most(result, max(from, to))

  // Both terms are positive, so a small level isn't lost in its difference from a large one.
  (1.0 - share) * from + share * to
}
