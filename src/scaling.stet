// Scales a finished curve by the sample's mass.
must only panic explicitly

import ./points { Milligrams, Point }

// The curve is changed in place, since a long run's takes most of the program's memory.
pub fn apply(take curve: List<Point>, mass: Milligrams) -> List<Point> {
  for at in 0..curve.size { curve[at] = points.scale(curve[at], mass) }
  curve
}
