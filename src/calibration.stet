// Finds how far off the instrument's heat capacities are, from a run of a standard.
must only panic explicitly

import math
import ./points { Point, Value }
import ./polylines { Knot, Level, Polyline, Temperature }
import ./steadiness

pub type Milligrams = F64 where it > 0.0 and it.is_finite(), "has to be a finite number above 0"

// What calibration multiplies a heat capacity by.
pub type Factor = F64 where it >= 0.0

// A whole temperature, with room for the nearest to any Value.
pub type Degree = Int where -9_300_000_000_000 <= it <= 9_300_000_000_000

// The calibrated range, which includes its ends.
pub data Range { low: Int, high: Int }

pub type Calibration {
  pub readonly range: Range,
  pub readonly standard_mass: Milligrams,
  // The degrees' factors, for each milligram of the standard. So no mass can make one overflow.
  pub readonly per_milligram: Polyline,
}

pub data NoUsablePoint { low: F64, high: F64 }

pub NoUsablePoint is Shown {
  fn text(self) -> Text {
    "it has no usable point. One needs a heat capacity above 0, at a temperature within the "
      + "table, from {@low} to {@high}, and the modulation has to be steady around it"
  }
}

// A usable point of the standard, with its known specific heat and its measured heat capacity.
data Comparison { degree: Degree, specific_heat: F64, measured: F64 }

// The standard's points that count toward the factors and the range. Each is steady, has a heat
// capacity above zero, and is within the table.
spec fn usable_points(
  standard: [Point],
  samples_per_period: Size,
  specific_heats: Polyline,
) -> [Point] {
  steady = steadiness.steady_points(standard, standard.size, samples_per_period)
  steady.filter(point => is_comparable(point, specific_heats))
}

// Whether a point has a measured heat capacity, and a known one to compare it with.
spec fn is_comparable(point: Point, specific_heats: Polyline) -> Bool {
  rows = specific_heats.knots
  point.heat_capacity is some(capacity)
    and capacity > 0
    and rows[0].temperature <= F64(point.temperature) <= rows[rows.size - 1].temperature
}

// Whether a temperature is from half a degree below `degree` to just under half a degree above it.
spec fn is_in_degree(temperature: Value, degree: Int) -> Bool {
  -500_000 <= temperature.units - 1_000_000 * degree < 500_000
}

pub spec fn is_in_range(temperature: Value, range: Range) -> Bool {
  1_000_000 * range.low <= temperature.units <= 1_000_000 * range.high
}

// `standard` is the whole of the standard's curve.
pub fn fit(
  take standard: List<Point>,
  samples_per_period: Size,
  specific_heats: Polyline,
  standard_mass: Milligrams,
) -> Calibration {
  spec usable = usable_points(old standard, samples_per_period, specific_heats)
  claim fails == usable.is_empty()
  claim if succeeds { result.standard_mass == standard_mass }

  // The range ends one degree beyond the lowest and the highest degree that has a usable point.
  claim if succeeds {
    (any point in usable { is_in_degree(point.temperature, result.range.low + 1) })
      and (any point in usable { is_in_degree(point.temperature, result.range.high - 1) })
  }

  claim if succeeds {
    every point in usable {
      1_000_000 * result.range.low + 500_000
        <= point.temperature.units
        < 1_000_000 * result.range.high - 500_000
    }
  }

  // The factors are worked out from all of the usable points, and no others.
  claim before knots_of(given) {
    is_permutation(given, usable.filter_map(point => compare(point, specific_heats)))
  }

  claim if succeeds {
    last knots_of returned knots and identical(result.per_milligram.knots, knots)
  }

  // Only a degree that has a usable point has a factor.
  claim if succeeds {
    every knot in result.per_milligram.knots {
      any point in usable { knot.temperature == F64(nearest_degree(point.temperature)) }
    }
  }

  steady = steadiness.keep_steady(standard, samples_per_period)
  var comparisons = steady.filter_map(point => compare(point, specific_heats))
  proof compares_just_the_comparable(steady, specific_heats)
  comparisons.sort_by_int(comparison => comparison.degree)
  if comparisons.is_empty() {
    rows = specific_heats.knots
    fail NoUsablePoint { low: rows[0].temperature, high: rows[rows.size - 1].temperature }
  }

  range = Range {
    low: comparisons[0].degree - 1,
    high: comparisons[comparisons.size - 1].degree + 1,
  }

  Calibration { range, standard_mass, per_milligram: polylines.through(knots_of(comparisons)) }
}

// Leaving out the points that compare would skip changes nothing.
proof fn compares_just_the_comparable(curve: [Point], specific_heats: Polyline) {
  spec comparable = curve.filter(point => is_comparable(point, specific_heats))
  claim identical(
    curve.filter_map(point => compare(point, specific_heats)),
    comparable.filter_map(point => compare(point, specific_heats)),
  )
}

fn compare(point: Point, specific_heats: Polyline) -> Comparison? {
  claim (result is not none) == is_comparable(point, specific_heats)
  claim if result is some(comparison) { is_in_degree(point.temperature, comparison.degree) }

  measured = try point.heat_capacity
  temperature = to_float(point.temperature)
  if measured == 0 or not specific_heats.spans(temperature) { return none }
  Comparison {
    degree: nearest_degree(point.temperature),
    specific_heat: specific_heats.level_at(temperature),
    measured: F64(measured),
  }
}

fn to_float(temperature: Value) -> Temperature {
  Temperature.of(F64(temperature)) else panic("a Value is under 1e13")
}

// A half goes up, so -0.5 is in 0.
fn nearest_degree(temperature: Value) -> Degree {
  claim is_in_degree(temperature, result)

  Int((i128(temperature.units) + 500_000).floor_div(1_000_000))
}

// A knot for each degree. The comparisons are in their degrees' order.
fn knots_of(comparisons: [Comparison]) -> List<Knot> {
  proved require comparisons.is_sorted_by(comparison => comparison.degree)
  claim polylines.is_rising(result) and result.is_empty() == comparisons.is_empty()
  claim every knot in result {
    any comparison in comparisons { knot.temperature == F64(comparison.degree) }
  }

  var knots = List<Knot>(), start = 0
  while start < comparisons.size {
    degree = comparisons[start].degree
    end = comparisons.partition_point(comparison => comparison.degree <= degree)
    knots.push(Knot { temperature: F64(degree), level: ratio_of(comparisons[start..end]) })
    start = end
  }

  knots
}

// A hold can put millions of points in one degree, where a running sum would lose digits.
fn ratio_of(group: [Comparison]) -> Level {
  known = math.exact_sum(group.map(comparison => comparison.specific_heat))
  measured = math.exact_sum(group.map(comparison => comparison.measured))
  Level.of(known / measured)
    else panic("specific heats are from 0 to 1e12, and heat capacities are at least 0.000001")
}

// Whether `factor` is from the smallest of the degrees' factors to the largest, rounding aside.
pub spec fn is_among_factors(factor: F64, calibration: Calibration) -> Bool {
  any level: F64 {
    factor == calibration.standard_mass * level
      and polylines.is_among(level, calibration.per_milligram.knots)
  }
}

// Returns none outside the calibrated range.
pub fn Calibration.factor_at(self, temperature: Value) -> Factor? {
  claim (result is not none) == is_in_range(temperature, @range)
  claim if result is some(factor) { is_among_factors(factor, self) }

  if temperature.to_int(:floor) < @range.low or temperature.to_int(:ceiling) > @range.high {
    return none
  }

  @standard_mass * @per_milligram.level_at(to_float(temperature))
}
