import ./plain { plain_steady }
import ./specimens { modulated_point }

// Each point's temperature is its position, and the noise floor is 0.96 K.
fn curve_with(amplitudes: [F64]) -> List<Point> {
  List.filled_by(amplitudes.size, at => modulated_point(F64(at), amplitudes[at], 0.96))
}

fn steady_positions(amplitudes: [F64], period: Size) -> List<Int> {
  keep_steady(curve_with(amplitudes), period).map(point => point.temperature.to_int(:floor))
}

test "exactly 5% from the usual amplitude isn't disturbed, and a millionth more is" {
  expect steady_positions([2.0, 2.1, 2.100001, 2.0, 1.9, 1.899999, 2.0], 0) == [0, 1, 3, 4, 6]
  expect steady_positions([9e12, 9e12, 1.0], 0) == [0, 1]
}

test "a disturbed point takes a period on each side with it, ends included" {
  expect steady_positions([1.0, 1.0, 1.0, 3.0, 1.0, 1.0, 1.0], 2) == [0, 6]
  expect steady_positions([3.0, 1.0, 1.0, 1.0, 1.0, 1.0, 3.0], 2) == [3]
  expect steady_positions([1.0, 1.0], 60) == [0, 1]
  expect steady_positions([1.0, 1.0, 3.0], 60) == []
}

test "the usual amplitude is the lower middle one, of the points that have a heat capacity" {
  expect usual_amplitude(curve_with([4.0, 1.0, 3.0, 2.0])) == some(2)
  expect usual_amplitude(curve_with([0.0, 4.0, 0.5, 3.0, 0.96, 2.0])) == some(3)
  expect usual_amplitude(curve_with([0.0, 0.5])) is none
}

test "a point with no heat capacity disturbs others just when its amplitude is off" {
  expect steady_positions([1.0, 1.0, 0.95, 1.0, 1.0], 1) == [0, 1, 2, 3, 4]
  expect steady_positions([1.0, 1.0, 0.0, 1.0, 1.0], 1) == [0, 4]
}

type FewSamples = Int where 0 <= it <= 4

test "the steady points are the plain version's" (choices: List<u8>, period: FewSamples) {
  amplitudes = [1.0, 1.0, 1.0, 1.0, 1.02, 0.95, 1.05, 0.949999, 1.050001, 0.0, 3.0]
  curve = curve_with(choices.map(choice => amplitudes[Int(choice) % amplitudes.size]))
  expect keep_steady(curve, period) == plain_steady(curve, period)
}
