// Reads a run's samples from CSV.
must only panic explicitly

import csv
import ./fourier { Reading }

// How far a step in time may differ from the first step, as a share of it. That allows for rounded
// times, but not for a missing sample.
const step_tolerance = 0.25

// A tab comes first, since the others would take the tabs around a name for padding.
const separators: List<csv.Separator> = ['\t', ',', ';', '|']

// Samples that are evenly spaced in time, in seconds, degrees and milliwatts.
pub type Run {
  pub readonly times: List<Reading> = [],
  pub readonly temperatures: List<Reading> = [],
  pub readonly heat_flows: List<Reading> = [],
}
  claim @temperatures.size == @times.size and @heat_flows.size == @times.size
  claim every at in 1..@times.size { is_even_step(@times, at) }

// Whether the time rises to sample `at`, by the first step give or take a quarter of it. So no
// sample is missing, repeated or out of order.
spec fn is_even_step(times: [F64], at: Int) -> Bool {
  require 1 <= at < times.size

  step = times[at] - times[at - 1]
  first_step = times[1] - times[0]
  step > 0.0 and (at == 1 or (step - first_step).abs() <= 0.25 * first_step)
}

pub type Column = time | temperature | heat_flow

pub type Problem =
  | missing_column(Column)
  | bad_number(line: Int, Column)
  | time_does_not_rise(line: Int)
  | uneven_step(line: Int)

pub Problem is Shown {
  fn text(self) -> Text {
    match self {
      :missing_column(column) => "the first row has no column named {column}"
      :bad_number(line, column) => "line {line}: {column} has to be a number from -1e12 to 1e12"
      :time_does_not_rise(line) => "line {line}: the time isn't after the one before it"
      :uneven_step(line) =>
        "line {line}: the step in time differs from the first. Is a sample missing?"
    }
  }
}

pub fn Run.size(self) -> Size { @times.size }

pub fn parse(text: Str) -> Run {
  var rows = csv.reader(text, separator_of(text))
  names = read_names(edit rows)
  for column in Column.all {
    if not names.has(column.name) { fail Problem.missing_column(column) }
    if names.count(name => name == column.name) > 1 {
      fail csv.ParseError { line: rows.line, kind: :duplicate_column }
    }
  }

  var run = Run {}
  while rows.next() {
    // check_step extends this to each new sample, before it's kept.
    invariant every at in 1..run.times.size { is_even_step(run.times, at) }

    if rows.row.size != names.size {
      fail csv.ParseError { line: rows.line, kind: :wrong_cell_count }
    }

    time = reading(rows, names, :time)
    check_step(run.times, time, rows.line)
    temperature = reading(rows, names, :temperature)
    heat_flow = reading(rows, names, :heat_flow)
    run.times.push(time)
    run.temperatures.push(temperature)
    run.heat_flows.push(heat_flow)
  }

  run
}

// The separator that gives the header its columns, whatever else the rows hold. If none does, a
// guess is enough to say what's wrong.
fn separator_of(text: Str) -> csv.Separator {
  for separator in separators {
    var rows = csv.reader(text, separator)
    names = read_names(edit rows) catch _ { continue }
    if Column.all.all(column => names.has(column.name)) { return separator }
  }

  csv.guess_separator(text)
}

// csv.named_reader would refuse a repeated name, even of a column that isn't needed.
fn read_names(edit rows: csv.Reader) -> List<Text> {
  if rows.next() { rows.row.map(name => name.trim().lower_ascii()) } else { [] }
}

fn reading(rows: csv.Reader, names: [Text], column: Column) -> Reading {
  require rows.row.size == names.size

  cell = rows.row[names.find(column.name) else panic("the header has every column")]
  if cell.trim().to_float() is some(number) and Reading.of(number) is some(value) { return value }
  fail Problem.bad_number(rows.line, column)
}

fn check_step(earlier: [Reading], time: Reading, line: Int) {
  claim succeeds == (earlier.is_empty() or is_even_step(earlier + [time], earlier.size))

  previous = earlier.last() else return
  step = time - previous
  if not (step > 0.0) { fail Problem.time_does_not_rise(line) }

  [first, second, ..] = earlier else return
  first_step = second - first
  if not ((step - first_step).abs() <= step_tolerance * first_step) {
    fail Problem.uneven_step(line)
  }
}
