import csv
import ./specimens { flat_run }

const header = "time,temperature,heat_flow\n"

fn at_times(times: [Str]) -> Run { parse(flat_run(times)) }

// Unlike a run's, these times needn't be even.
pub fn timeline_of(clock_times: [F64]) -> Timeline {
  Timeline {
    clock_times: clock_times.map(time => Reading(time)),
    elapsed: clock_times.map(time => time - clock_times[0]),
  }
}

test "columns are found by name, however they're typed and separated" {
  text = "\u{feff} Heat_Flow |note|TIME|temperature\r\n-1.5|a|0| 20 \r\n\r\n2e-3||0.5|20.25\r\n"
  run = parse(text.replace("|", each(",", ";", "\t")))
  expect run.timeline.clock_times == [0.0, 0.5]
  expect run.temperatures == [20.0, 20.25]
  expect run.heat_flows == [-1.5, 0.002]
}

test "columns that aren't needed may share a name" {
  names = each("unit,unit", "dT,dt")
  expect parse("time,temperature,heat_flow,{names}\n0,20,1,a,b\n").heat_flows == [1.0]
}

test "a column that isn't needed may hold the other separators" {
  text = each(
    "time\ttemperature\theat_flow\tpan, lid, gas, mass, lot\n0\t20\t1\tAl, Al, N2, 5 mg, 7\n",
    "time\t,\ttemperature\t,\theat_flow\n0\t\t20\t\t1\n",
    "time,temperature,heat_flow,a|b|c|d|e\n0,20,1,1|2|3|4|5\n",
  )

  expect parse(text).heat_flows == [1.0]
}

// A few of these make a name or a cell, so names repeat, and cells look like rows of their own.
table Scrap  | text: Str {
  letter     | "x"
  capital    | "X"
  space      | " "
  quote      | "\""
  line_break | "\n"
  commas     | ", , , , ,"
  semicolons | "; ; ; ; ;"
  tabs       | "\t\t\t\t\t"
  bars       | "| | | | |"
}

data OtherColumn { position: u8, name: List<Scrap>, cell: List<Scrap> }

fn spelled(scraps: [Scrap]) -> Text { scraps.map(scrap => scrap.text).join("") }

test "other columns never change the run, whatever they're named and hold" (
  others: List<OtherColumn>,
) {
  var names: List<Text> = ["time", "temperature", "heat_flow"]
  var cells: List<Text> = ["7", "20.5", "-1"]
  for other in others {
    at = Int(other.position) % (names.size + 1)
    names.insert(at, spelled(other.name))
    cells.insert(at, spelled(other.cell))
  }

  var writer = csv.Writer.for_programs(each(',', ';', '\t', '|'))
  writer.write_row(names)
  writer.write_row(cells)
  expect parse(writer.take_text()) == Run {
    timeline: Timeline { clock_times: [7.0], elapsed: [0.0] },
    temperatures: [20.5],
    heat_flows: [-1.0],
  }
}

test "every row is read, in order and to the last digit" (samples: List<(Reading, Reading)>) {
  var text = "temperature,heat_flow,time\n"
  for at, (temperature, heat_flow) in samples { text.add("{temperature},{heat_flow},{at}\n") }

  run = parse(text)
  expect run.timeline.clock_times == List.filled_by(samples.size, at => Reading(F64(at)))
  expect run.temperatures == samples.map(sample => sample.0)
  expect run.heat_flows == samples.map(sample => sample.1)
}

test "every column is needed, and needed once" {
  expect parse("") fails columns.Problem.missing_column(:time)
  expect parse("time,temperature\n0,1\n") fails columns.Problem.missing_column(:heat_flow)
  expect parse("time,Time,temperature,heat_flow\n") fails csv.ParseError {
    kind: :duplicate_column,
    ..,
  }

  expect parse("{header}0,1\n") fails csv.ParseError { line: 2, kind: :wrong_cell_count }
  expect parse("{header}0,20,5,1\n") fails csv.ParseError { line: 2, kind: :wrong_cell_count }
  expect parse("time;heat_flow\n0;1\n") fails columns.Problem.missing_column(:temperature)
}

test "a reading has to be a number in range" {
  cell = each("", "warm", "nan", "inf", "1e999", "-1.1e12", "1000000000000.001", `"1,5"`)
  expect parse("{header}{cell},20,1\n") fails columns.Problem.bad_number(2, :time)
  expect parse("{header}0,20,1\n1,{cell},1\n") fails columns.Problem.bad_number(3, :temperature)
  expect parse("{header}0,20,{cell}\n") fails columns.Problem.bad_number(2, :heat_flow)
  expect parse("{header}1e12,-1e12,1e12\n").size() == 1
}

test "times have to rise in even steps, though they may be rounded" {
  expect at_times(["0", "0.33", "0.67", "1"]).size() == 4
  expect at_times(["0", "0"]) fails Problem.time_does_not_rise(3)
  expect at_times(["0", "1", "2", "1"]) fails Problem.time_does_not_rise(5)
  expect at_times(["0", "1", "2", "4"]) fails Problem.uneven_step(5)
  expect at_times(["0", "2", "3"]) fails Problem.uneven_step(4)
}

test "the margin on a step covers rounding late in a long run, and nothing more" {
  // Steps are of 0.4 s and 0.5 s by turns.
  times = List.filled_by(100_000, at => "{17_000_000_001 + 9 * at / 2}e-1")
  expect parse(flat_run(times)).size() == 100_000
  expect at_times(["1", "1.4", "1.90000000000001"]) fails Problem.uneven_step(4)
}

test "damaged input is read or refused, with no panic" (position: u16, new_byte: u8?) {
  var input = copy "{header}0,20.5,-1\n1,\"21\",2e-3\r\n2,22,3\n".bytes
  index = Int(position) % input.size
  if new_byte is some(byte) { input[index] = byte } else { input.truncate(index) }
  run = parse(input.utf8_lossy()) catch _ { return }
  expect run.size() <= 3
}
