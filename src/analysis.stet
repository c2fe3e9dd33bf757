// Takes one run, of the sample or of the standard, from its CSV to a checked curve.
must only panic explicitly

import ./deconvolution
import ./points { Exotherm, NoiseFloor, Point, Settings }
import ./repetition
import ./runs
import ./windows { Periods, Seconds, Window }

// How the analyst asked for a run to be analyzed. `periods` is the window's length.
pub data Method { period: Seconds, periods: Periods, exotherm: Exotherm, noise_floor: NoiseFloor }

// A run's points, and the window that they were measured with.
pub data Analysis { curve: List<Point>, window: Window }

pub fn analyze(input: [u8], method: Method) -> Analysis {
  // The curve is that of the input's run, with the method that was given.
  claim before deconvolution.deconvolve(run, settings) {
    (any runs.parse(text) returned parsed { text == input.utf8_lossy() and identical(parsed, run) })
      and settings.window.period == method.period
      and settings.window.periods == method.periods
      and settings.exotherm == method.exotherm
      and settings.noise_floor == method.noise_floor
  }

  claim if succeeds {
    last deconvolution.deconvolve(_, settings) returned curve
      and result.curve == curve
      and identical(result.window, settings.window)
  }

  claim if succeeds {
    every point in result.curve { points.keeps_to_floor(point, method.noise_floor) }
  }

  // A run that nothing else refuses is refused just when most of its counted pairs have shifted.
  claim every deconvolution.deconvolve(_, settings) returned curve {
    fails == repetition.has_mostly_shifted(curve, settings.window.samples_per_period)
  }

  // Every other refusal comes first.
  claim (fails repetition.DoesNotRepeat { .. }) == (fails and deconvolution.deconvolve returned _)

  // Instruments may write a degree sign in an older encoding, in a column that isn't needed.
  run = runs.parse(input.utf8_lossy())
  window = windows.choose(run.timeline, method.period, method.periods)
  settings = Settings { window, exotherm: method.exotherm, noise_floor: method.noise_floor }
  curve = deconvolution.deconvolve(run, settings)
  repetition.check(curve, window)
  Analysis { curve, window }
}
