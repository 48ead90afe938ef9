// Reads the CSV files that the program takes, whose columns are found by their headings.
import csv
import unicode
import ./quantities { Area, Time }

pub data InvalidSheet { line: Size, message: Text }

pub type Row { pub readonly line: Size, cells: Map<Text, Text> }

// Returns the rows below the header, which has to name all of the `required` columns.
pub fn read_rows(text: Str, required: [Text]) -> List<Row> {
  var rows = List<Row>()
  {
    var reader = csv.named_reader(text, ',')
    reader.rename_columns(name => name.trim().lower_ascii())
    if required.first_where(name => not reader.names.has(name)) is some(missing) {
      fail InvalidSheet { line: reader.line, message: "the header has no \"{missing}\" column" }
    }

    while reader.next() {
      var cells = Map<Text, Text>()
      for at, name in reader.names { cells[name] = unicode.trim(reader.row[at]) }

      // A spreadsheet writes a blank row as a line of commas.
      if reader.row.any(cell => not cell.is_blank()) { rows.push(Row { line: reader.line, cells }) }
    }
  } catch csv.ParseError(e) {
    fail InvalidSheet { line: e.line, message: "{e.kind.message()}" }
  }

  rows
}

// An optional column that the file leaves out reads as empty.
pub fn Row.text(self, column: Str) -> Str {
  if @cells.get(column) is some(cell) { cell } else { "" }
}

pub fn Row.time(self, column: Str) -> Time {
  quantities.parse_time(@text(column))
    else fail @invalid_cell(column, "a number between -1e9 and 1e9")
}

pub fn Row.area(self, column: Str) -> Area {
  quantities.parse_area(@text(column)) else fail @invalid_cell(column, "a number of 0 or more")
}

pub fn Row.invalid_cell(self, column: Str, expected: Str) -> InvalidSheet {
  InvalidSheet { line: @line, message: "{column} is \"{@text(column)}\", but has to be {expected}" }
}
