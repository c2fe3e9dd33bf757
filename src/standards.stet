// Takes a standard from its files to a calibration, and says which option a problem comes from.
must only panic explicitly

import ./analysis { Analysis, Method, analyze }
import ./calibration { Calibration, Milligrams }
import ./specific_heats

// What the three --standard options give, with their files read.
pub data Standard { run: List<u8>, specific_heats: List<u8>, mass: Milligrams }

pub type Problem = missing_options(List<Text>) | bad_table(Text) | bad_run(Text)

pub Problem is Shown {
  fn text(self) -> Text {
    match self {
      :missing_options(names) => "calibration also needs {names.join(" and ")}"
      :bad_table(reason) => "--standard-table: {reason}"
      :bad_run(reason) => "--standard-run: {reason}"
    }
  }
}

pub fn calibrate(standard: Standard, method: Method) -> Calibration {
  // The standard's run is analyzed as the sample's is, and its curve is fitted with its own
  // count of samples in a period, its table and its mass.
  claim before analyze(input, used) { input == standard.run and identical(used, method) }
  claim before calibration.fit(curve, samples_per_period, heats, mass) {
    (last analyze returned analyzed
        and identical(analyzed.curve, curve)
        and samples_per_period == analyzed.window.samples_per_period)
      and (last specific_heats.parse(text) returned parsed
        and text == standard.specific_heats.utf8_lossy()
        and identical(parsed, heats))
      and mass == standard.mass
  }

  claim if succeeds {
    last calibration.fit returned fitted and identical(result, fitted)
  }

  known = specific_heats.parse(standard.specific_heats.utf8_lossy()) catch e {
    fail Problem.bad_table("{e}")
  }

  Analysis { curve, window } = analyze(standard.run, method) catch e { fail Problem.bad_run("{e}") }

  calibration.fit(curve, window.samples_per_period, known, standard.mass) catch e {
    fail Problem.bad_run("{e}")
  }
}
