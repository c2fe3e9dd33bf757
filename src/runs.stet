// Reads a run's samples from CSV.
must only panic explicitly

import ./columns
import ./fourier { Reading }
import ./timing { step_tolerance, with_margin }
import ./written_times { WrittenTime }

// Samples that are evenly spaced in time, in seconds, degrees and milliwatts.
pub type Run {
  pub readonly times: List<Reading> = [],
  // The time since the first sample. The limits on timing go by this, since it's the same wherever
  // the clock starts.
  pub readonly elapsed: List<F64> = [],
  pub readonly temperatures: List<Reading> = [],
  pub readonly heat_flows: List<Reading> = [],
}
  claim @temperatures.size == @times.size and @heat_flows.size == @times.size
  claim @elapsed.size == @times.size
  claim every at in 1..@elapsed.size { is_even_step(@elapsed, at) }

// Whether the time rises to sample `at`, by the first step give or take a quarter of it. So no
// sample is missing, repeated or out of order.
spec fn is_even_step(times: [F64], at: Int) -> Bool {
  require 1 <= at < times.size

  step = times[at] - times[at - 1]
  first_step = times[1] - times[0]
  step > 0.0 and (at == 1 or (step - first_step).abs() <= with_margin(0.25 * first_step, times[at]))
}

pub type Problem = time_does_not_rise(line: Int) | uneven_step(line: Int)

pub Problem is Shown {
  fn text(self) -> Text {
    match self {
      :time_does_not_rise(line) => "line {line}: the time isn't after the one before it"
      :uneven_step(line) =>
        "line {line}: the step in time differs from the first. Is a sample missing?"
    }
  }
}

pub fn Run.size(self) -> Size { @times.size }

pub fn parse(text: Str) -> Run {
  var rows = columns.reader(text, [:time, :temperature, :heat_flow])
  var run = Run {}, first: WrittenTime? = none
  while rows.next() {
    // check_step extends this to each new sample, before it's kept.
    invariant every at in 1..run.elapsed.size { is_even_step(run.elapsed, at) }

    time = rows.reading(:time)
    written = written_times.parse(rows.cell(:time), time)
    start = first else written
    first = start
    elapsed = written_times.seconds_between(start, written)
    check_step(run.elapsed, elapsed, rows.line())
    temperature = rows.reading(:temperature)
    heat_flow = rows.reading(:heat_flow)
    run.times.push(time)
    run.elapsed.push(elapsed)
    run.temperatures.push(temperature)
    run.heat_flows.push(heat_flow)
  }

  run
}

fn check_step(earlier: [F64], time: F64, line: Int) {
  claim succeeds == (earlier.is_empty() or is_even_step(earlier + [time], earlier.size))

  // However far into the run it is, the margin is too small to hide a missing sample. With the
  // largest margin, a quarter comes to 0.25025, and 0.251 leaves room for rounding.
  claim if succeeds and earlier is [first, second, ..] and 1e-20 <= second - first <= 1e20 {
    (time - earlier[earlier.size - 1] - (second - first)).abs() <= 0.251 * (second - first)
  }

  previous = earlier.last() else return
  step = time - previous
  if not (step > 0.0) { fail Problem.time_does_not_rise(line) }

  [first, second, ..] = earlier else return
  first_step = second - first
  if not ((step - first_step).abs() <= with_margin(step_tolerance * first_step, time)) {
    fail Problem.uneven_step(line)
  }
}
