// The mdsc command, which reads a run and prints its deconvolved curve.
import cli
import io
import system
import ./analysis { Method }
import ./calibration { Milligrams }
import ./points { Exotherm, NoiseFloor }
import ./report { Layout }
import ./results
import ./rounding { Places }
import ./standards { Standard }
import ./windows { Periods, Seconds }

// Rounding a steady ramp to 0.01 K can give it an amplitude of up to 0.008 K.
const default_noise_floor: NoiseFloor = 0.01

// Splits modulated heat flow into reversing and non-reversing parts.
//
// To calibrate, give all three --standard options. The standard's run is analyzed as FILE is, and
// each whole degree gets a factor: its points' known heat capacities over their measured ones.
// That multiplies heat_capacity and reversing, and is added as the column calibration_factor. The
// calibrated range ends one degree beyond the lowest and highest degrees that have factors. Outside
// it, a row has no factor, no heat capacity and a reversing part of 0. A point of the standard
// isn't used if any temperature amplitude within a period of it is over 5% from the standard's
// median.
//
// --mass works with or without calibration. The columns that it divides end in _per_g.
//
// --places rounds last, from the six-place values, and a half goes away from zero. non_reversing is
// the rest of the printed total, so that the parts always add up. A temperature amplitude that's
// above the noise floor is rounded up if it would otherwise be printed at or below it.
//
// It exits with 2 for a wrong option or a file that can't be read. It exits with 1, and prints no
// rows, if a run or the table is refused, no point is in the range, or a result is too large.
//
// For example:
// mdsc resin.csv -p 60 --exo down --mass 8.2 --standard-run sapphire.csv \
// --standard-table sapphire-table.csv --standard-mass 25.4
//
// Arguments:
data Options {
  file: cli.FileOrDash,  // CSV with the columns time (s), temperature (C or K) and heat_flow (mW)
  period: Seconds,       // the modulation's period
  exo: Exotherm,         // which way exotherms point in heat_flow
  window: Periods = 2,   // the window's length, at least 2
  // give no heat capacity at temperature amplitudes up to this
  noise_floor: NoiseFloor = default_noise_floor,
  mass: Milligrams?,        // the sample's mass, to report in W/g and J/(g K)
  standard_run: cli.File?,  // the run of a standard, such as sapphire, with FILE's columns
  // CSV of temperature (rising, on the runs' scale) and the standard's specific_heat in J/(g K)
  standard_table: cli.File?,
  standard_mass: Milligrams?,  // the standard's mass
  places: Places = 6,          // the decimal places to write, from 0 to 6
}

Options is cli.Cli {
  file as "FILE"
  period as "-p --period SECONDS"
  exo as "--exo"
  window as "-w --window PERIODS"
  noise_floor as "--noise-floor KELVIN"
  mass as "--mass MG"
  standard_run as "--standard-run FILE"
  standard_table as "--standard-table FILE"
  standard_mass as "--standard-mass MG"
  places as "--places N"
}

// Returns none if no calibration was asked for.
fn read_standard(options: Options) -> Standard? {
  claim if succeeds { (result is not none) == layout_of(options).is_calibrated }
  claim if succeeds { result?.mass == options.standard_mass }

  match (options.standard_run, options.standard_table, options.standard_mass) {
    (none, none, none) => none
    (some(run), some(heats), some(mass)) => Standard {
      run: io.reader(run.path()).read_all(),
      specific_heats: io.reader(heats.path()).read_all(),
      mass,
    }
    (run, heats, mass) => {
      var missing = List<Text>()
      if run is none { missing.push("--standard-run") }
      if heats is none { missing.push("--standard-table") }
      if mass is none { missing.push("--standard-mass") }
      fail standards.Problem.missing_options(missing)
    }
  }
}

fn method_of(options: Options) -> Method {
  Method {
    period: options.period,
    periods: options.window,
    exotherm: options.exo,
    noise_floor: options.noise_floor,
  }
}

fn layout_of(options: Options) -> Layout {
  claim result.places == options.places and result.noise_floor == options.noise_floor

  Layout {
    is_per_gram: options.mass is not none,
    is_calibrated: options.standard_run is not none,
    places: options.places,
    noise_floor: options.noise_floor,
  }
}

fn report_error(exit_code: u8, message: Str) -> u8 {
  io.report(exit_code, "mdsc: {system.unquoted_line(message)}")
}

fn main() -> u8 {
  // Each run is analyzed as the command line asks.
  claim before analysis.analyze(_, method) {
    any cli.read<Options>(_, _, _, _, _) returned given {
      method.period == given.period
        and method.periods == given.window
        and method.exotherm == given.exo
        and method.noise_floor == given.noise_floor
    }
  }

  // The standard and the mass are the command line's too.
  claim before results.of_sample(_, standard, _, mass) {
    last cli.read<Options>(_, _, _, _, _) returned given
      and mass == given.mass
      and any read_standard(used) returned found {
        identical(used, given) and identical(found, standard)
      }
  }

  // Success means that the whole curve was printed, and nothing else, unless it was asked for help.
  claim if result == 0 {
    cli.read<Options> failed _
      or (last cli.read<Options>(_, _, _, _, _) returned given
        and last results.of_sample returned curve
        and io.printed() == report.csv_of(curve, layout_of(given)))
  }

  // A run that's refused prints nothing.
  claim if analysis.analyze failed _ or results.of_sample failed _ {
    result == 1 and io.printed() == ""
  }

  options = cli.read<Options>("mdsc") catch e { return cli.report(e) }
  standard = read_standard(options) catch e { return report_error(2, "{e}") }
  input = io.reader_or_stdin(options.file.path()).read_all() catch e {
    return report_error(2, "{e}")
  }

  // Nothing is printed until the whole run is done, so that a refused run leaves no partial curve.
  curve = results.of_sample(input, standard, method_of(options), options.mass) catch e {
    return report_error(1, "{e}")
  }

  report.print_curve(curve, layout_of(options)) catch e {
    return report_error(3, "the output is incomplete: {e}")
  }

  0
}
