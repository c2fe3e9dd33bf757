import ./fourier { Fit, Frame }
import ./points { Settings }
import ./windows

// Checks a curve with these phases and three points to a period. None is a point with no
// modulation.
fn check_phases(phases: [F64?], periods: windows.Periods = 2) {
  window = windows.choose(List.filled_by(3 * periods, at => F64(at)), 3.0, periods)
  curve = phases.map(phase => {
    fit = Fit { mean: 0.0, slope: 0.0, amplitude: if phase is none { 0.0 } else { 1.0 } }
    frame = Frame {
      first: 0,
      size: window.size,
      temperature: fit,
      heat_flow: fit,
      phase: phase else 0.25,
    }

    points.split(frame, 0.0, Settings { window, exotherm: :down })
  })

  check(curve, window)
}

test "a pair has shifted if it's over a fiftieth of a cycle apart, the shorter way round" {
  (a, b, has_shifted) = each(
    (0.0, 0.02, false),
    (0.0, 0.020001, true),
    (0.49, -0.490001, false),
    (0.49, -0.489999, true),
    (0.5, -0.5, false),
    (0.25, -0.25, true),
  )

  phases: List<F64?> = each([some(a), none, none, some(b)], [some(b), none, none, some(a)])
  if has_shifted {
    expect check_phases(phases) fails DoesNotRepeat { .. }
  } else {
    expect check_phases(phases) succeeds
  }
}

test "a point is paired with the one a period later, whatever the window" {
  periods = each(2, 5)
  expect check_phases([0.0, 0.2, 0.4, 0.0, 0.2, 0.4, 0.0], periods) succeeds
  expect check_phases([0.0, 0.0, 0.0, 0.1, 0.1, 0.1, 0.0], periods) fails DoesNotRepeat { .. }
}

test "a pair isn't counted either way unless both points have a heat capacity" {
  expect check_phases([]) succeeds
  expect check_phases([none, 0.0, 0.0, 0.0, none, 0.0]) succeeds
  expect check_phases([0.0, none, 0.25, 0.1, 0.25, none, none, none]) fails DoesNotRepeat { .. }
}
