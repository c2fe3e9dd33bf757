// Finds where a standard's modulation was steady. A cool-down, a bad reading or a change of rate
// shows in the temperature amplitude, and spoils the heat capacities around it.
must only panic explicitly

import ./points { Point, Value }

const tolerance_percent = 5  // of the usual amplitude

// Keeps the points that have no disturbed point within `period` samples, themselves included.
// That's done in place, since a long run's curve takes most of the program's memory.
pub fn keep_steady(take curve: List<Point>, period: Size) -> List<Point> {
  usual = usual_amplitude(curve) else return []
  is_steady = mark_steady(curve, usual, period)
  var kept = 0
  for at in 0..curve.size {
    if is_steady[at] {
      curve[kept] = curve[at]
      kept += 1
    }
  }

  curve.truncate(kept)
  curve
}

// The median temperature amplitude of the points that have a heat capacity, or the lower of the
// middle two. Returns none if there are no such points.
fn usual_amplitude(curve: [Point]) -> Value? {
  var amplitudes =
    curve.filter_map(point => { point.heat_capacity.map(_ => point.temperature_amplitude) })

  if amplitudes.is_empty() { return none }
  amplitudes.sort_by_int(amplitude => amplitude.units)
  amplitudes[(amplitudes.size - 1) / 2]
}

// Says of each point whether it's steady. It looks a period ahead, and remembers only the latest
// disturbed point, so a long period costs no more than a short one.
fn mark_steady(curve: [Point], usual: Value, period: Size) -> List<Bool> {
  var marks = List<Bool>(), steady_from = 0
  for ahead in 0..curve.size + period {
    if curve.get(ahead) is some(point) and is_disturbed(point, usual) {
      steady_from = ahead + period + 1
    }

    if ahead >= period { marks.push(ahead - period >= steady_from) }
  }

  marks
}

fn is_disturbed(point: Point, usual: Value) -> Bool {
  difference = i128(point.temperature_amplitude.units) - usual.units
  100 * difference.abs() > tolerance_percent * i128(usual.units)
}
