// Reads the CSV files that the program takes, whose columns are found by their headings.
import csv
import unicode
import ./quantities { Area, Time }

pub data InvalidSheet { line: Size, message: Text }

pub type Row { pub readonly line: Size, cells: Map<Text, Text> }

// If this column is left out, a heading that contains `keyword`, in any case, is taken for a
// misspelling of it. Both are in lower case.
pub data OptionalColumn { name: Text, keyword: Text }

fn check_spelling(column: OptionalColumn, headings: [Text], line: Size) {
  if headings.any(heading => heading.lower_ascii() == column.name) { return }
  suspects = headings.filter(heading => heading.lower_ascii().contains(column.keyword))
  if suspects.is_empty() { return }
  quoted = suspects.map(heading => "\"{heading}\"").join(" and ")
  fail InvalidSheet { line, message: "the header has {quoted}, but no \"{column.name}\" column" }
}

// Returns the rows below the header, which has to name all of the `required` columns. An `optional`
// one that it leaves out reads as empty, and any other is ignored.
pub fn read_rows(text: Str, required: [Text], optional: [OptionalColumn] = []) -> List<Row> {
  var rows = List<Row>()
  {
    var reader = csv.reader(text, ',')
    headings = if reader.next() { reader.row.map(name => Text(name.trim())) } else { [] }
    header = headings.map(heading => heading.lower_ascii())
    if required.first_where(name => not header.has(name)) is some(missing) {
      fail InvalidSheet { line: reader.line, message: "the header has no \"{missing}\" column" }
    }

    for column in optional { check_spelling(column, headings, reader.line) }

    used = required + optional.map(column => column.name)
    if used.any(name => header.count(each => each == name) > 1) {
      fail csv.ParseError { line: reader.line, kind: :duplicate_column }
    }

    while reader.next() {
      if reader.row.size != header.size {
        fail csv.ParseError { line: reader.line, kind: :wrong_cell_count }
      }

      // A spreadsheet writes a blank row as a line of commas.
      if reader.row.all(cell => cell.is_blank()) { continue }

      var cells = Map<Text, Text>()
      for name in used {
        cells[name] = if header.find(name) is some(at) { unicode.trim(reader.row[at]) } else { "" }
      }

      rows.push(Row { line: reader.line, cells })
    }
  } catch csv.ParseError(e) {
    fail InvalidSheet { line: e.line, message: "{e.kind.message()}" }
  }

  rows
}

pub fn Row.text(self, column: Str) -> Str {
  @cells.get(column) else panic("the column was named when the rows were read")
}

pub fn Row.time(self, column: Str) -> Time {
  quantities.parse_time(@text(column))
    else fail @invalid_cell(column, "a number between -1e9 and 1e9")
}

pub fn Row.area(self, column: Str) -> Area {
  quantities.parse_area(@text(column)) else fail @invalid_cell(column, "a number of 0 or more")
}

pub fn Row.invalid(self, message: Str) -> InvalidSheet { InvalidSheet { line: @line, message } }

pub fn Row.invalid_cell(self, column: Str, expected: Str) -> InvalidSheet {
  @invalid("{column} is \"{@text(column)}\", but has to be {expected}")
}
