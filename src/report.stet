// Writes points as CSV.
must only panic explicitly

part proofs/report

import ./points { Point, Value }

// Which columns are written.
pub data Layout { is_per_gram: Bool, is_calibrated: Bool }

pub fn header(layout: Layout) -> Text {
  unit = if layout.is_per_gram { "_per_g" } else { "" }
  last = if layout.is_calibrated { ",calibration_factor" } else { "" }
  "time,temperature,total{unit},reversing{unit},non_reversing{unit},heat_capacity{unit},"
    + "temperature_amplitude,heat_flow_amplitude{unit}{last}\n"
}

spec fn text_of(value: Value?) -> [u8] {
  if value is some(number) { fixed_point_text(number.units, 6) } else { [] }
}

spec fn next_cell(value: Value?) -> [u8] { [','] + text_of(value) }

// A point's values, in the header's order.
pub spec fn line_of(point: Point, layout: Layout) -> [u8] {
  text_of(point.time)
    + next_cell(point.temperature)
    + next_cell(point.total)
    + next_cell(point.reversing)
    + next_cell(point.non_reversing)
    + next_cell(point.heat_capacity)
    + next_cell(point.temperature_amplitude)
    + next_cell(point.heat_flow_amplitude)
    + if layout.is_calibrated { next_cell(point.calibration_factor) } else { [] }
}

pub fn row(point: Point, layout: Layout) -> Text {
  claim result == line_of(point, layout) + ['\n']

  heat_capacity = cell(point.heat_capacity)
  last = if layout.is_calibrated { ",{cell(point.calibration_factor)}" } else { "" }
  "{point.time},{point.temperature},{point.total},{point.reversing},{point.non_reversing},"
    + "{heat_capacity},{point.temperature_amplitude},{point.heat_flow_amplitude}{last}\n"
}

fn cell(value: Value?) -> Text {
  if value is some(number) { number.text() } else { "" }
}

// The rules hold for someone who cuts a line at its commas, and reads the numbers.
pub proof fn line_keeps_the_rules(point: Point, layout: Layout) {
  spec cells = line_of(point, layout).parts(',')
  claim cells.size == if layout.is_calibrated { 9 } else { 8 }
  claim not line_of(point, layout).has('\n')
  claim Value.read(cells[2]) is some(total)
    and Value.read(cells[3]) is some(reversing)
    and Value.read(cells[4]) is some(non_reversing)
    and reversing + non_reversing == total
  claim Value.read(cells[6]) is some(amplitude)
    and amplitude >= 0
    and (amplitude > 0 or cells[5].is_empty())
  claim Value.read(cells[7]) is some(amplitude) and amplitude >= 0
  claim cells[5].is_empty() == (point.heat_capacity is none)
  claim if layout.is_calibrated { cells[8].is_empty() == (point.calibration_factor is none) }

  cells_of_line(point, layout)
  is_readable(point.total)
  is_readable(point.reversing)
  is_readable(point.non_reversing)
  is_readable(point.temperature_amplitude)
}
