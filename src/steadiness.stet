// Finds where a standard's modulation was steady. A cool-down, a bad reading or a change of rate
// shows in the temperature amplitude, and spoils the heat capacities around it.
must only panic explicitly

import ./points { Point, Value }

const tolerance_percent = 5  // of the usual amplitude

// Whether `amplitude` would be the middle one, or the lower of the middle two, if the amplitudes of
// the points that have a heat capacity were in order.
spec fn is_usual(amplitude: Value, curve: [Point]) -> Bool {
  counted = curve.filter_map(point => point.heat_capacity.map(_ => point.temperature_amplitude))
  2 * counted.count(other => other < amplitude) < counted.size
    and 2 * counted.count(other => other <= amplitude) >= counted.size
}

// Whether every amplitude from a period before `at` to a period after it is within 5% of `usual`.
spec fn stays_near(usual: Value, curve: [Point], at: Int, samples_per_period: Size) -> Bool {
  every near in 0..curve.size {
    if at - samples_per_period <= near <= at + samples_per_period {
      19 * usual.units <= 20 * curve[near].temperature_amplitude.units <= 21 * usual.units
    }
  }
}

// A curve with no heat capacities has no usual amplitude, and so no steady point.
spec fn is_steady(curve: [Point], at: Int, samples_per_period: Size) -> Bool {
  any usual: Value {
    is_usual(usual, curve) and stays_near(usual, curve, at, samples_per_period)
  }
}

// The steady points among the first `count`, in order.
pub spec fn steady_points(curve: [Point], count: Int, samples_per_period: Size) -> [Point] {
  if not (1 <= count <= curve.size) { return [] }
  earlier = steady_points(curve, count - 1, samples_per_period)
  if is_steady(curve, count - 1, samples_per_period) {
    earlier + [curve[count - 1]]
  } else {
    earlier
  }
}

// Keeps the points that have no disturbed point within a period, themselves included. That's done
// in place, since a long run's curve takes most of the program's memory.
pub fn keep_steady(take curve: List<Point>, samples_per_period: Size) -> List<Point> {
  spec all = old curve
  claim identical(result, steady_points(all, all.size, samples_per_period))

  usual = usual_amplitude(curve) else return []
  marks = mark_steady(curve, usual, samples_per_period)
  var kept = 0
  for at in 0..curve.size {
    invariant 0 <= kept <= at and curve.size == all.size and identical(curve[at..], all[at..])
    invariant identical(curve[..kept], steady_points(all, at, samples_per_period))

    if marks[at] {
      curve[kept] = curve[at]
      kept += 1
    }
  }

  curve.truncate(kept)
  curve
}

// The median temperature amplitude of the points that have a heat capacity, or the lower of the
// middle two. Returns none if there are no such points.
fn usual_amplitude(curve: [Point]) -> Value? {
  claim (result is none) == every point in curve { point.heat_capacity is none }
  claim if result is some(usual) { is_usual(usual, curve) }

  var amplitudes =
    curve.filter_map(point => point.heat_capacity.map(_ => point.temperature_amplitude))

  if amplitudes.is_empty() { return none }
  amplitudes.sort_by_int(amplitude => amplitude.units)
  middle = (amplitudes.size - 1) / 2
  proof splits_counts(amplitudes, middle)
  amplitudes[middle]
}

// In a sorted list, an item's position bounds how many are below it, and how many are no higher.
proof fn splits_counts(rising: [Value], at: Int) {
  require 0 <= at < rising.size, rising.is_sorted_by(amplitude => amplitude.units)
  claim rising.count(other => other < rising[at]) <= at < rising.count(other => other <= rising[at])
}

// Says of each point whether it's steady. It looks a period ahead, and remembers only the latest
// disturbed point, so a long period costs no more than a short one.
fn mark_steady(curve: [Point], usual: Value, samples_per_period: Size) -> List<Bool> {
  claim result.size == curve.size
  claim every at, mark in result { mark == stays_near(usual, curve, at, samples_per_period) }

  var marks = List<Bool>(), steady_from = 0
  for ahead in 0..curve.size + samples_per_period {
    invariant marks.size == max(ahead - samples_per_period, 0)

    // The latest disturbed point sets steady_from.
    invariant every seen in 0..min(ahead, curve.size) {
      if is_disturbed(curve[seen], usual) { seen + samples_per_period < steady_from }
    }

    invariant steady_from == 0
      or (0 <= steady_from - samples_per_period - 1 < min(ahead, curve.size)
        and is_disturbed(curve[steady_from - samples_per_period - 1], usual))

    if curve.get(ahead) is some(point) and is_disturbed(point, usual) {
      steady_from = ahead + samples_per_period + 1
    }

    if ahead >= samples_per_period { marks.push(ahead - samples_per_period >= steady_from) }
  }

  marks
}

fn is_disturbed(point: Point, usual: Value) -> Bool {
  difference = i128(point.temperature_amplitude.units) - usual.units
  100 * difference.abs() > tolerance_percent * i128(usual.units)
}
