// Lemmas about cutting a line into its cells.
part of report

proof fn cells_of_line(point: Point, layout: Layout) {
  claim not line_of(point, layout).has('\n')
  claim line_of(point, layout).parts(',')
    == [
      text_of(point.time),
      text_of(point.temperature),
      text_of(point.total),
      text_of(point.reversing),
      text_of(point.non_reversing),
      text_of(point.heat_capacity),
      text_of(point.temperature_amplitude),
      text_of(point.heat_flow_amplitude),
    ] + if layout.is_calibrated { [text_of(point.calibration_factor)] } else { [] }

  is_one_cell(point.time)
  one = text_of(point.time)
  two = one + next_cell(point.temperature)
  three = two + next_cell(point.total)
  four = three + next_cell(point.reversing)
  five = four + next_cell(point.non_reversing)
  six = five + next_cell(point.heat_capacity)
  seven = six + next_cell(point.temperature_amplitude)
  eight = seven + next_cell(point.heat_flow_amplitude)
  adds_cell(one, point.temperature)
  adds_cell(two, point.total)
  adds_cell(three, point.reversing)
  adds_cell(four, point.non_reversing)
  adds_cell(five, point.heat_capacity)
  adds_cell(six, point.temperature_amplitude)
  adds_cell(seven, point.heat_flow_amplitude)
  adds_cell(eight, point.calibration_factor)
}

proof fn adds_cell(line: [u8], value: Value?) {
  claim (line + next_cell(value)).parts(',') == line.parts(',') + [text_of(value)]
  claim (line + next_cell(value)).has('\n') == line.has('\n')
}

proof fn is_one_cell(value: Value?) {
  claim not text_of(value).has(',') and not text_of(value).has('\n')
  claim text_of(value).parts(',') == [text_of(value)]
  claim text_of(value).is_empty() == (value is none)
}

// Ordinary code, such as `Value.read`, can be given a cell.
proof fn is_readable(value: Value) {
  require Int.min_value() <= value.units <= Int.max_value()
  claim is_utf8(text_of(value)) and text_of(value).size <= 64

  magnitude = max(value.units, -value.units)
  number_reads_back(magnitude / 1_000_000, 0)
}
