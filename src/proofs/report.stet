// Lemmas about cutting a line into its cells.
part of report

proof fn cells_of_line(point: Point, layout: Layout) {
  spec places = layout.places
  spec rounded = rounding.round(point, places, layout.noise_floor)
  claim not line_of(point, layout).has('\n')
  claim line_of(point, layout).parts(',')
    == [
      text_of(rounded.time, places),
      text_of(rounded.temperature, places),
      text_of(rounded.total, places),
      text_of(rounded.reversing, places),
      text_of(rounded.non_reversing, places),
      text_of(rounded.heat_capacity, places),
      text_of(rounded.temperature_amplitude, places),
      text_of(rounded.heat_flow_amplitude, places),
    ] + if layout.is_calibrated { [text_of(rounded.calibration_factor, places)] } else { [] }

  is_one_cell(rounded.time, places)
  one = text_of(rounded.time, places)
  two = one + next_cell(rounded.temperature, places)
  three = two + next_cell(rounded.total, places)
  four = three + next_cell(rounded.reversing, places)
  five = four + next_cell(rounded.non_reversing, places)
  six = five + next_cell(rounded.heat_capacity, places)
  seven = six + next_cell(rounded.temperature_amplitude, places)
  eight = seven + next_cell(rounded.heat_flow_amplitude, places)
  adds_cell(one, rounded.temperature, places)
  adds_cell(two, rounded.total, places)
  adds_cell(three, rounded.reversing, places)
  adds_cell(four, rounded.non_reversing, places)
  adds_cell(five, rounded.heat_capacity, places)
  adds_cell(six, rounded.temperature_amplitude, places)
  adds_cell(seven, rounded.heat_flow_amplitude, places)
  adds_cell(eight, rounded.calibration_factor, places)
}

proof fn adds_cell(line: [u8], number: Int?, places: Places) {
  claim (line + next_cell(number, places)).parts(',') == line.parts(',') + [text_of(number, places)]
  claim (line + next_cell(number, places)).has('\n') == line.has('\n')
}

proof fn is_one_cell(number: Int?, places: Places) {
  claim not text_of(number, places).has(',') and not text_of(number, places).has('\n')
  claim text_of(number, places).parts(',') == [text_of(number, places)]
  claim text_of(number, places).is_empty() == (number is none)
}

type Places0 = Decimal(0)
type Places1 = Decimal(1)
type Places2 = Decimal(2)
type Places3 = Decimal(3)
type Places4 = Decimal(4)
type Places5 = Decimal(5)
type Places6 = Decimal(6)

// What std's reader makes of a cell, counted in the last place.
fn units_in(cell: Str, places: Places) -> Int? {
  match places {
    0 => Places0.read(cell)?.units
    1 => Places1.read(cell)?.units
    2 => Places2.read(cell)?.units
    3 => Places3.read(cell)?.units
    4 => Places4.read(cell)?.units
    5 => Places5.read(cell)?.units
    6 => Places6.read(cell)?.units
  }
}

proof fn reads_back(units: Int, places: Places) {
  require Int.min_value() <= units <= Int.max_value()
  claim is_utf8(text_of(units, places)) and text_of(units, places).size <= 64
  claim units_in(text_of(units, places), places) == some(units)

  magnitude = max(units, -units)
  if places > 0 { number_reads_back(magnitude / pow10(places), 0) }
}
