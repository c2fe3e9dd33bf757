// Reads numbers from the named columns of CSV, a row at a time.
must only panic explicitly

import csv
import ./fourier { Reading }

// A tab comes first, since the others would take the tabs around a name for padding.
const separators: List<csv.Separator> = ['\t', ',', ';', '|']

pub type Column = time | temperature | heat_flow | specific_heat

pub type Problem = missing_column(Column) | bad_number(line: Int, Column)

pub Problem is Shown {
  fn text(self) -> Text {
    match self {
      :missing_column(column) => "the first row has no column named {column}"
      :bad_number(line, column) => "line {line}: {column} has to be a number from -1e12 to 1e12"
    }
  }
}

pub type Reader { rows: csv.Reader, names: List<Text> }

// Reads the header, which has to name each of the `needed` columns once.
pub fn reader(text: Str, needed: [Column]) -> Reader {
  var rows = csv.reader(text, separator_of(text, needed))
  names = read_names(edit rows)
  for column in needed {
    if not names.has(column.name) { fail Problem.missing_column(column) }
    if names.count(name => name == column.name) > 1 {
      fail csv.ParseError { line: rows.line, kind: :duplicate_column }
    }
  }

  Reader { rows, names }
}

// Moves to the next row, and returns false if there's none.
pub fn Reader.next(edit self) -> Bool {
  if not @rows.next() { return false }
  if @rows.row.size != @names.size {
    fail csv.ParseError { line: @line(), kind: :wrong_cell_count }
  }

  true
}

pub fn Reader.line(self) -> Size { @rows.line }

// The current row's text in one of the needed columns.
pub fn Reader.cell(self, column: Column) -> Str {
  position = @names.find(column.name) else panic("the header has every needed column")
  cell = @rows.row.get(position) else panic("the row has as many cells as the header")
  cell.trim()
}

// The current row's number in one of the needed columns.
pub fn Reader.reading(self, column: Column) -> Reading {
  if @cell(column).to_float() is some(number) and Reading.of(number) is some(value) { return value }
  fail Problem.bad_number(@line(), column)
}

// The separator that gives the header its columns, whatever else the rows hold. If none does, a
// guess is enough to say what's wrong.
fn separator_of(text: Str, needed: [Column]) -> csv.Separator {
  for separator in separators {
    var rows = csv.reader(text, separator)
    names = read_names(edit rows) catch _ { continue }
    if needed.all(column => names.has(column.name)) { return separator }
  }

  csv.guess_separator(text)
}

// csv.named_reader would refuse a repeated name, even of a column that isn't needed.
fn read_names(edit rows: csv.Reader) -> List<Text> {
  if rows.next() { rows.row.map(name => name.trim().lower_ascii()) } else { [] }
}
