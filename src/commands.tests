// Runs the real main, and the real C code, on a simulated machine, for any module's tests.
import server/scenarios { CommandResult, run_command }
import ./main
import ./specimens { Specimen }

// The machine has `files`, and two periods of 60 s in run.csv.
pub fn on_machine(files: [(Str, [u8])], scene: fn()) {
  run = Specimen { count: 121, reaction: -0.25 }.csv()
  scenarios.run(main.main, autostart: false, files: [("run.csv", run.bytes)] + files, scene)
}

pub fn mdsc(arguments: Str, input: Str = "", files: [(Str, [u8])] = []) -> CommandResult {
  var outcome = CommandResult {}
  on_machine(files, () => { outcome = run_command(arguments, input: input) })
  outcome
}

// Adds a standard's run and its table of specific heats. `arguments` has to give its mass.
pub fn mdsc_with_standard(arguments: Str, sample: Str, standard: Str, heats: Str) -> CommandResult {
  files = [("standard.csv", standard.bytes), ("table.csv", heats.bytes)]
  mdsc("{arguments} --standard-run standard.csv --standard-table table.csv", sample, files)
}

pub const usual_header = "time,temperature,total,reversing,non_reversing,heat_capacity,"
  + "temperature_amplitude,heat_flow_amplitude"

pub const per_gram_header = "time,temperature,total_per_g,reversing_per_g,non_reversing_per_g,"
  + "heat_capacity_per_g,temperature_amplitude,heat_flow_amplitude_per_g"

pub const calibrated_header = usual_header + ",calibration_factor"
pub const calibrated_per_gram_header = per_gram_header + ",calibration_factor"

pub fn printed(rows: [Text]) -> CommandResult { printed_under(usual_header, rows) }

pub fn printed_under(header: Str, rows: [Text]) -> CommandResult {
  CommandResult { stdout: "{header}\n{rows.join("\n")}\n" }
}

pub fn refused(message: Str) -> CommandResult {
  CommandResult { exit_code: 1, stderr: "mdsc: {message}\n" }
}

// These are the messages that several tests expect.
pub fn uneven_step(line: Int) -> Text {
  "line {line}: the step in time differs from the first. Is a sample missing?"
}

pub fn does_not_repeat(period: F64) -> Text {
  "the temperature doesn't repeat every {period} s. Check --period, or raise --noise-floor if much "
    + "of the run is unmodulated noise"
}

pub fn no_usable_point(low: F64, high: F64) -> Text {
  "--standard-run: it has no usable point. One needs a heat capacity above 0, at a temperature "
    + "within the table, from {low} to {high}, and the modulation has to be steady around it"
}
