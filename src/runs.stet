// Reads a run's samples from CSV.
must only panic explicitly

import ./columns
import ./fourier { Reading }
import ./timing { step_tolerance, with_margin }
import ./written_times { WrittenTime }

// When each sample was taken, in seconds.
pub type Timeline {
  // As the instrument's clock read. Rows and messages give these.
  pub readonly clock_times: List<Reading> = [],
  // Since the first sample. The limits on timing go by these, since they're the same wherever the
  // clock starts.
  pub readonly elapsed: List<F64> = [],
}
  claim @elapsed.size == @clock_times.size

pub fn Timeline.size(self) -> Size { @elapsed.size }

// Samples that are evenly spaced in time, in degrees and milliwatts.
pub type Run {
  pub readonly timeline: Timeline = Timeline {},
  pub readonly temperatures: List<Reading> = [],
  pub readonly heat_flows: List<Reading> = [],
}
  claim @temperatures.size == @timeline.size() and @heat_flows.size == @timeline.size()
  claim every at in 1..@timeline.size() { is_even_step(@timeline.elapsed, at) }

// Whether the time rises to sample `at`, by the first step give or take a quarter of it. So no
// sample is missing, repeated or out of order.
spec fn is_even_step(elapsed: [F64], at: Int) -> Bool {
  require 1 <= at < elapsed.size

  step = elapsed[at] - elapsed[at - 1]
  first_step = elapsed[1] - elapsed[0]
  step > 0.0
    and (at == 1 or (step - first_step).abs() <= with_margin(0.25 * first_step, elapsed[at]))
}

pub type Problem = time_does_not_rise(line: Int) | uneven_step(line: Int)

pub Problem is Shown {
  fn text(self) -> Text {
    match self {
      :time_does_not_rise(line) => "line {line}: the time isn't after the one before it"
      :uneven_step(line) =>
        "line {line}: the step in time differs from the first. Is a sample missing?"
    }
  }
}

pub fn Run.size(self) -> Size { @timeline.size() }

pub fn parse(text: Str) -> Run {
  var rows = columns.reader(text, [:time, :temperature, :heat_flow])
  var run = Run {}, first: WrittenTime? = none
  while rows.next() {
    // check_step extends this to each new sample, before it's kept.
    invariant every at in 1..run.size() { is_even_step(run.timeline.elapsed, at) }

    clock_time = rows.reading(:time)
    written = written_times.parse(rows.cell(:time), clock_time)
    start = first else written
    first = start
    elapsed = written_times.seconds_between(start, written)
    check_step(run.timeline.elapsed, elapsed, rows.line())
    temperature = rows.reading(:temperature)
    heat_flow = rows.reading(:heat_flow)
    run.timeline.clock_times.push(clock_time)
    run.timeline.elapsed.push(elapsed)
    run.temperatures.push(temperature)
    run.heat_flows.push(heat_flow)
  }

  run
}

// `earlier` has the elapsed times so far, and `latest` is the next sample's.
fn check_step(earlier: [F64], latest: F64, line: Int) {
  claim succeeds == (earlier.is_empty() or is_even_step(earlier + [latest], earlier.size))

  // However far into the run it is, the margin is too small to hide a missing sample. With the
  // largest margin, a quarter comes to 0.25025, and 0.251 leaves room for rounding.
  claim if succeeds and earlier is [first, second, ..] and 1e-20 <= second - first <= 1e20 {
    (latest - earlier[earlier.size - 1] - (second - first)).abs() <= 0.251 * (second - first)
  }

  previous = earlier.last() else return
  step = latest - previous
  if not (step > 0.0) { fail Problem.time_does_not_rise(line) }

  [first, second, ..] = earlier else return
  first_step = second - first
  if not ((step - first_step).abs() <= with_margin(step_tolerance * first_step, latest)) {
    fail Problem.uneven_step(line)
  }
}
