import csv

const header = "temperature,specific_heat\n"

test "a table is read as a run is, and keeps every digit" {
  text = "\u{feff}Specific_Heat|source| TEMPERATURE\r\n0.7180004|a|-5\r\n\r\n 1e0 ||-4.9999999\r\n"
  expect parse(text.replace("|", each(",", ";", "\t", "|"))).knots
    == [Knot { temperature: -5.0, level: 0.7180004 }, Knot { temperature: -4.9999999, level: 1.0 }]
}

test "a table needs both columns, and a number in each" {
  expect parse("") fails columns.Problem.missing_column(:temperature)
  expect parse("temperature,cp\n1,1\n2,1\n") fails columns.Problem.missing_column(:specific_heat)
  expect parse("{header}1,1\n2\n") fails csv.ParseError { line: 3, kind: :wrong_cell_count }

  cell = each("", "nan", "inf", "1.1e12")
  expect parse("{header}1,1\n{cell},1\n") fails columns.Problem.bad_number(3, :temperature)
  expect parse("{header}1,{cell}\n2,1\n") fails columns.Problem.bad_number(2, :specific_heat)
}

test "a table needs two rows" {
  expect parse(each(header, "{header}20,1\n")) fails Problem.too_few_rows
}

test "a table's temperatures have to rise strictly" {
  expect parse(
    "{header}-1,1\n0,1\n\n{each("0", "-0.0", "-0.5")},1\n"
  ) fails Problem.temperature_does_not_rise(5)
}

test "a specific heat has to be above zero" {
  expect parse("{header}20,1\n30,{each("0", "-0.0", "-1")}\n") fails Problem.not_above_zero(3)
}
