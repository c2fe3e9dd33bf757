// Reads a standard's table of specific heats, in J/(g K), from CSV.
must only panic explicitly

import ./columns
import ./polylines { Knot, Polyline }

pub type Problem = temperature_does_not_rise(line: Int) | not_above_zero(line: Int) | too_few_rows

pub Problem is Shown {
  fn text(self) -> Text {
    match self {
      :temperature_does_not_rise(line) =>
        "line {line}: the temperature isn't above the one before it"
      :not_above_zero(line) => "line {line}: specific_heat has to be above 0"
      :too_few_rows => "it needs at least two rows below the header"
    }
  }
}

pub fn parse(text: Str) -> Polyline {
  claim if succeeds {
    result.knots.size >= 2 and every knot in result.knots { knot.level > 0.0 }
  }

  var rows = columns.reader(text, [:temperature, :specific_heat]), knots = List<Knot>()
  while rows.next() {
    temperature = rows.reading(:temperature)
    if knots.last() is some(previous) and temperature <= previous.temperature {
      fail Problem.temperature_does_not_rise(rows.line())
    }

    specific_heat = rows.reading(:specific_heat)
    if specific_heat <= 0.0 { fail Problem.not_above_zero(rows.line()) }
    knots.push(Knot { temperature, level: specific_heat })
  }

  if knots.size < 2 { fail Problem.too_few_rows }
  polylines.through(knots)
}
