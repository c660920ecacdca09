// Reads the CSV files that an editor exports from a spreadsheet or a citation index.
import csv
import unicode

// A mistake in an input file.
pub data Mistake { line: Int, message: Text }

pub data Row { line: Int, cells: List<Text> }

// Passes each row that isn't blank to `handle`. A row has the trimmed cells of the `required`
// columns and then the `optional` ones, which are empty if the file has no such column.
pub fn each_row(text: Str, required: [Str], optional: [Str], handle: fn(Row) fails Mistake) {
  var reader = csv.named_reader(text, ',') catch e { fail bad_csv(e) }
  var columns = List<Int?>()
  for name in required {
    column = find_column(reader.names, name)
      else fail Mistake { line: 1, message: "there's no column named {name}" }
    columns.push(column)
  }

  for name in optional { columns.push(find_column(reader.names, name)) }

  loop {
    has_row = reader.next() catch e { fail bad_csv(e) }
    if not has_row { return }
    if reader.row.all(cell => cell.is_blank()) { continue }

    var cells = List<Text>()
    for column in columns {
      cells.push(if column is some(at) { unicode.trim(reader.row[at]) } else { "" })
    }

    handle(Row { line: reader.line, cells })
  }
}

fn find_column(headings: [Text], name: Str) -> Int? {
  keys = headings.map(heading => unicode.name_key(heading))
  if keys.count(key => key == name) > 1 {
    fail Mistake { line: 1, message: "more than one column is named {name}" }
  }

  keys.find_where(key => key == name)
}

fn bad_csv(error: csv.ParseError) -> Mistake {
  Mistake { line: error.line, message: "{error}".trim_suffix(", on line {error.line}") }
}
