// The mdsc command, which reads a run and prints its deconvolved curve.
import cli
import io
import system
import ./deconvolution
import ./points { Exotherm, Milligrams, NoiseFloor, Point, Settings }
import ./repetition
import ./report { Layout }
import ./runs
import ./scaling
import ./windows { Periods, Seconds }

// Rounding a steady ramp to 0.01 K can give it an amplitude of up to 0.008 K.
const default_noise_floor: NoiseFloor = 0.01

// Splits modulated heat flow into reversing and non-reversing parts.
data Options {
  file: cli.FileOrDash,  // CSV with the columns time (s), temperature (C or K) and heat_flow (mW)
  period: Seconds,       // the modulation's period
  exo: Exotherm,         // which way exotherms point in heat_flow
  window: Periods = 2,   // the window's length, at least 2
  // give no heat capacity at temperature amplitudes up to this
  noise_floor: NoiseFloor = default_noise_floor,
  mass: Milligrams?,  // the sample's mass, to report in W/g and J/(g K)
}

Options is cli.Cli {
  file as "FILE"
  period as "-p --period SECONDS"
  exo as "--exo"
  window as "-w --window PERIODS"
  noise_floor as "--noise-floor KELVIN"
  mass as "--mass MG"
}

fn analyze(input: [u8], options: Options) -> List<Point> {
  // The curve is that of the input's run, with the options that were given.
  claim before deconvolution.deconvolve(run, settings) {
    (any runs.parse(text) returned parsed { text == input.utf8_lossy() and identical(parsed, run) })
      and settings.window.period == options.period
      and settings.window.periods == options.window
      and settings.exotherm == options.exo
      and settings.noise_floor == options.noise_floor
  }

  claim if succeeds {
    last deconvolution.deconvolve returned curve and result == curve
  }

  // A run that nothing else refuses is refused just when most of its counted pairs have shifted.
  claim every deconvolution.deconvolve(_, settings) returned curve {
    fails == repetition.has_mostly_shifted(curve, settings.window.samples_per_period)
  }

  // Every other refusal comes first.
  claim (fails repetition.DoesNotRepeat { .. }) == (fails and deconvolution.deconvolve returned _)

  // Instruments may write a degree sign in an older encoding, in a column that isn't needed.
  run = runs.parse(input.utf8_lossy())
  window = windows.choose(run.times, options.period, options.window)
  settings = Settings { window, exotherm: options.exo, noise_floor: options.noise_floor }
  curve = deconvolution.deconvolve(run, settings)
  repetition.check(curve, window)
  curve
}

// The points to print for the sample's run.
fn results_of(input: [u8], options: Options) -> List<Point> {
  scaling.apply(analyze(input, options), none, options.mass)
}

// The header, and then a line for each point.
spec fn csv_of(curve: [Point], layout: Layout) -> [u8] {
  report.header(layout) + curve.flat_map(point => report.line_of(point) + ['\n'])
}

fn print_curve(curve: [Point], layout: Layout) {
  claim if succeeds { io.printed() == csv_of(curve, layout) }

  io.with_stdout(add => {
    add(report.header(layout))
    for point in curve { add(report.row(point)) }
  })
}

fn report_error(exit_code: u8, message: Str) -> u8 {
  io.report(exit_code, "mdsc: {system.unquoted_line(message)}")
}

fn main() -> u8 {
  claim before analyze(_, used) {
    any cli.read<Options>(_, _, _, _, _) returned given { identical(given, used) }
  }

  // Success means that the whole curve was printed, and nothing else, unless it was asked for help.
  claim if result == 0 { results_of returned _ or cli.read<Options> failed _ }
  claim every results_of(_, used) returned curve {
    result != 0 or io.printed() == csv_of(curve, Layout { is_per_gram: used.mass is not none })
  }

  // A run that's refused prints nothing.
  claim if analyze failed _ or results_of failed _ { result == 1 and io.printed() == "" }

  options = cli.read<Options>("mdsc") catch e { return cli.report(e) }
  input = io.reader_or_stdin(options.file.path()).read_all() catch e {
    return report_error(2, "{e}")
  }

  // Nothing is printed until the whole run is done, so that a refused run leaves no partial curve.
  curve = results_of(input, options) catch e { return report_error(1, "{e}") }
  layout = Layout { is_per_gram: options.mass is not none }
  print_curve(curve, layout) catch e { return report_error(3, "the output is incomplete: {e}") }
  0
}
