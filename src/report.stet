// Writes points as CSV.
must only panic explicitly

import ./points { Point }

pub const header = "time,temperature,total,reversing,non_reversing,heat_capacity,"
  + "temperature_amplitude,heat_flow_amplitude\n"

pub fn row(point: Point) -> Text {
  heat_capacity = if point.heat_capacity is some(value) { value.text() } else { "" }
  "{point.time},{point.temperature},{point.total},{point.reversing},{point.non_reversing},"
    + "{heat_capacity},{point.temperature_amplitude},{point.heat_flow_amplitude}\n"
}
