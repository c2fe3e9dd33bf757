// Prints a curve as CSV.
must only panic explicitly

part proofs/report

import io
import ./points { NoiseFloor, Point }
import ./rounding { Places }

// Which columns are written, and how their numbers are rounded.
pub data Layout { is_per_gram: Bool, is_calibrated: Bool, places: Places, noise_floor: NoiseFloor }

// The header, and then a line for each point.
pub spec fn csv_of(curve: [Point], layout: Layout) -> [u8] {
  header(layout) + curve.flat_map(point => line_of(point, layout) + ['\n'])
}

pub fn print_curve(curve: [Point], layout: Layout) {
  // Rounding keeps amplitudes above the layout's floor, so the points have to share that floor.
  proved require every point in curve { points.keeps_to_floor(point, layout.noise_floor) }
  claim if succeeds { io.printed() == csv_of(curve, layout) }

  io.with_stdout(add => {
    add(header(layout))
    for point in curve { add(row(point, layout)) }
  })
}

fn header(layout: Layout) -> Text {
  unit = if layout.is_per_gram { "_per_g" } else { "" }
  last = if layout.is_calibrated { ",calibration_factor" } else { "" }
  "time,temperature,total{unit},reversing{unit},non_reversing{unit},heat_capacity{unit},"
    + "temperature_amplitude,heat_flow_amplitude{unit}{last}\n"
}

spec fn text_of(number: Int?, places: Places) -> [u8] {
  if number is some(units) { fixed_point_text(units, places) } else { [] }
}

spec fn next_cell(number: Int?, places: Places) -> [u8] { [','] + text_of(number, places) }

// A point's rounded values, in the header's order.
spec fn line_of(point: Point, layout: Layout) -> [u8] {
  places = layout.places
  rounded = rounding.round(point, places, layout.noise_floor)
  text_of(rounded.time, places)
    + next_cell(rounded.temperature, places)
    + next_cell(rounded.total, places)
    + next_cell(rounded.reversing, places)
    + next_cell(rounded.non_reversing, places)
    + next_cell(rounded.heat_capacity, places)
    + next_cell(rounded.temperature_amplitude, places)
    + next_cell(rounded.heat_flow_amplitude, places)
    + if layout.is_calibrated { next_cell(rounded.calibration_factor, places) } else { [] }
}

fn row(point: Point, layout: Layout) -> Text {
  claim result == line_of(point, layout) + ['\n']

  places = layout.places
  rounded = rounding.round(point, places, layout.noise_floor)
  var line = ""
  line.reserve(128)  // An ordinary row fits without growing.
  add_number(edit line, rounded.time, places)
  add_cell(edit line, rounded.temperature, places)
  add_cell(edit line, rounded.total, places)
  add_cell(edit line, rounded.reversing, places)
  add_cell(edit line, rounded.non_reversing, places)
  add_cell(edit line, rounded.heat_capacity, places)
  add_cell(edit line, rounded.temperature_amplitude, places)
  add_cell(edit line, rounded.heat_flow_amplitude, places)
  if layout.is_calibrated { add_cell(edit line, rounded.calibration_factor, places) }
  line.push('\n')
  line
}

fn add_cell(edit line: Text, number: Int?, places: Places) {
  claim line == old line + next_cell(number, places)

  line.push(',')
  if number is some(units) { add_number(edit line, units, places) }
}

fn add_number(edit line: Text, units: Int, places: Places) {
  claim line == old line + fixed_point_text(units, places)

  if places == 0 { return line.add_int(units) }
  one = rounding.power_of_ten(places)
  if units < 0 { line.push('-') }
  line.add_int((units / one).abs())
  line.push('.')
  line.add_padded((units % one).abs(), places)
}

// The rules hold for someone who cuts a line at its commas, and reads the numbers.
pub proof fn line_keeps_the_rules(point: Point, layout: Layout) {
  spec places = layout.places
  spec cells = line_of(point, layout).parts(',')
  claim cells.size == if layout.is_calibrated { 9 } else { 8 }
  claim not line_of(point, layout).has('\n')
  claim units_in(cells[2], places) is some(total)
    and units_in(cells[3], places) is some(reversing)
    and units_in(cells[4], places) is some(non_reversing)
    and reversing + non_reversing == total
  claim units_in(cells[6], places) is some(amplitude)
    and amplitude >= 0
    and if points.keeps_to_floor(point, layout.noise_floor) {
      rounding.millionths(amplitude, places) > layout.noise_floor.units or cells[5].is_empty()
    }

  claim units_in(cells[7], places) is some(amplitude) and amplitude >= 0
  claim cells[5].is_empty() == (point.heat_capacity is none)
  claim if layout.is_calibrated { cells[8].is_empty() == (point.calibration_factor is none) }

  cells_of_line(point, layout)
  rounded = rounding.round(point, places, layout.noise_floor)
  reads_back(rounded.total, places)
  reads_back(rounded.reversing, places)
  reads_back(rounded.non_reversing, places)
  reads_back(rounded.temperature_amplitude, places)
  reads_back(rounded.heat_flow_amplitude, places)
}
