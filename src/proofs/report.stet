// Lemmas about cutting a line into its cells.
part of report

proof fn cells_of_line(point: Point, layout: Layout) {
  spec places = layout.places
  spec rounded = rounding.round(point, places, layout.noise_floor)
  claim not line_of(point, layout).has('\n')
  claim line_of(point, layout).parts(',')
    == [
      text_of(rounded.time, places),
      text_of(rounded.temperature, places),
      text_of(rounded.total, places),
      text_of(rounded.reversing, places),
      text_of(rounded.non_reversing, places),
      text_of(rounded.heat_capacity, places),
      text_of(rounded.temperature_amplitude, places),
      text_of(rounded.heat_flow_amplitude, places),
    ] + if layout.is_calibrated { [text_of(rounded.calibration_factor, places)] } else { [] }

  is_one_cell(rounded.time, places)
  one = text_of(rounded.time, places)
  two = one + next_cell(rounded.temperature, places)
  three = two + next_cell(rounded.total, places)
  four = three + next_cell(rounded.reversing, places)
  five = four + next_cell(rounded.non_reversing, places)
  six = five + next_cell(rounded.heat_capacity, places)
  seven = six + next_cell(rounded.temperature_amplitude, places)
  eight = seven + next_cell(rounded.heat_flow_amplitude, places)
  adds_cell(one, rounded.temperature, places)
  adds_cell(two, rounded.total, places)
  adds_cell(three, rounded.reversing, places)
  adds_cell(four, rounded.non_reversing, places)
  adds_cell(five, rounded.heat_capacity, places)
  adds_cell(six, rounded.temperature_amplitude, places)
  adds_cell(seven, rounded.heat_flow_amplitude, places)
  adds_cell(eight, rounded.calibration_factor, places)
}

proof fn adds_cell(line: [u8], number: Int?, places: Places) {
  claim (line + next_cell(number, places)).parts(',') == line.parts(',') + [text_of(number, places)]
  claim (line + next_cell(number, places)).has('\n') == line.has('\n')
}

proof fn is_one_cell(number: Int?, places: Places) {
  claim not text_of(number, places).has(',') and not text_of(number, places).has('\n')
  claim text_of(number, places).parts(',') == [text_of(number, places)]
  claim text_of(number, places).is_empty() == (number is none)
}

// Ordinary code, such as `Value.read`, can be given a cell.
proof fn is_readable(units: Int, places: Places) {
  require Int.min_value() <= units <= Int.max_value()
  claim is_utf8(text_of(units, places)) and text_of(units, places).size <= 64

  magnitude = max(units, -units)
  number_reads_back(magnitude / pow10(places), 0)
}
