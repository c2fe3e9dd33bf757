// Finds how far off the instrument's heat capacities are, from a run of a standard.
must only panic explicitly

import math
import ./points { Factor, Milligrams, Point, Value }
import ./polylines { Knot, Level, Polyline }

// A whole temperature, with room for the nearest to any Value.
pub type Degree = Int where -9_300_000_000_000 <= it <= 9_300_000_000_000

// The calibrated range, which includes its ends.
pub data Range { low: Int, high: Int }

pub type Calibration {
  pub readonly range: Range,
  pub readonly standard_mass: Milligrams,
  // The degrees' factors, for each milligram of the standard. So no mass can make one overflow.
  pub readonly per_milligram: Polyline,
}

pub data NoUsablePoint { low: F64, high: F64 }

pub NoUsablePoint is Shown {
  fn text(self) -> Text {
    "it has no usable point. One needs a heat capacity above 0, at a temperature within the "
      + "table, from {@low} to {@high}"
  }
}

// A usable point of the standard, with its known specific heat and its measured heat capacity.
data Comparison { degree: Degree, specific_heat: F64, measured: F64 }

pub fn fit(standard: [Point], specific_heats: Polyline, standard_mass: Milligrams) -> Calibration {
  var comparisons = standard.filter_map(point => compare(point, specific_heats))
  comparisons.sort_by_int(comparison => comparison.degree)
  if comparisons.is_empty() {
    rows = specific_heats.knots
    fail NoUsablePoint { low: rows[0].temperature, high: rows[rows.size - 1].temperature }
  }

  range = Range {
    low: comparisons[0].degree - 1,
    high: comparisons[comparisons.size - 1].degree + 1,
  }

  Calibration { range, standard_mass, per_milligram: polylines.through(knots_of(comparisons)) }
}

// Returns none if the point isn't usable.
fn compare(point: Point, specific_heats: Polyline) -> Comparison? {
  measured = try point.heat_capacity
  temperature = F64(point.temperature)
  if measured == 0 or not specific_heats.spans(temperature) { return none }
  Comparison {
    degree: nearest_degree(point.temperature),
    specific_heat: specific_heats.level_at(temperature),
    measured: F64(measured),
  }
}

// A half goes up, so -0.5 is in 0.
fn nearest_degree(temperature: Value) -> Degree {
  Int((i128(temperature.units) + 500_000).floor_div(1_000_000))
}

// A knot for each degree. The comparisons are in their degrees' order.
fn knots_of(comparisons: [Comparison]) -> List<Knot> {
  var knots = List<Knot>(), start = 0
  while start < comparisons.size {
    degree = comparisons[start].degree
    end = comparisons.partition_point(comparison => comparison.degree <= degree)
    knots.push(Knot { temperature: F64(degree), level: ratio_of(comparisons[start..end]) })
    start = end
  }

  knots
}

// A hold can put millions of points in one degree, where a running sum would lose digits.
fn ratio_of(group: [Comparison]) -> Level {
  known = math.exact_sum(group.map(comparison => comparison.specific_heat))
  measured = math.exact_sum(group.map(comparison => comparison.measured))
  Level.of(known / measured)
    else panic("specific heats are from 0 to 1e12, and heat capacities are at least 0.000001")
}

// Returns none outside the calibrated range.
pub fn Calibration.factor_at(self, temperature: Value) -> Factor? {
  if temperature.to_int(:floor) < @range.low or temperature.to_int(:ceiling) > @range.high {
    return none
  }

  @standard_mass * @per_milligram.level_at(F64(temperature))
}
