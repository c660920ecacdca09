// Reads the CSV files that an editor exports from a spreadsheet or a citation index.
import csv
import unicode

// A mistake in an input file.
pub data Mistake { line: Int, message: Text }

pub data Row { line: Int, cells: List<Text> }

// Passes each row that isn't blank to `handle`. A row has the trimmed cells of the `required`
// columns and then the `optional` ones, which are empty if the file has no such column.
pub fn each_row(text: Str, required: [Str], optional: [Str], handle: fn(Row) fails Mistake) {
  // The library's named reader would refuse some blank rows, and a repeated name that isn't used.
  var reader = csv.reader(text, ',')
  headings = if next_row(edit reader) {
    Row { line: reader.line, cells: reader.row }
  } else {
    Row { line: 1, cells: [] }
  }

  var columns = List<Int?>()
  for name in required {
    column = find_column(headings, name)
      else fail Mistake { line: headings.line, message: "there's no column named {name}" }
    columns.push(column)
  }

  for name in optional { columns.push(find_column(headings, name)) }

  while next_row(edit reader) {
    if reader.row.size != headings.cells.size {
      fail bad_csv(csv.ParseError { line: reader.line, kind: :wrong_cell_count })
    }

    var cells = List<Text>()
    for column in columns {
      cells.push(if column is some(at) { unicode.trim(reader.row[at]) } else { "" })
    }

    handle(Row { line: reader.line, cells })
  }
}

// Moves on to the next row that isn't blank. Returns false if there's none.
fn next_row(edit reader: csv.Reader) -> Bool {
  loop {
    has_row = reader.next() catch e { fail bad_csv(e) }
    if not has_row { return false }
    if reader.row.any(cell => not unicode.trim(cell).is_empty()) { return true }
  }
}

fn find_column(headings: Row, name: Str) -> Int? {
  keys = headings.cells.map(heading => unicode.name_key(heading))
  if keys.count(key => key == name) > 1 {
    fail Mistake { line: headings.line, message: "more than one column is named {name}" }
  }

  keys.find_where(key => key == name)
}

fn bad_csv(error: csv.ParseError) -> Mistake {
  Mistake { line: error.line, message: "{error}".trim_suffix(", on line {error.line}") }
}
