// Reads the rows of one of the agent's CSV files, as a spreadsheet may have exported it.
import csv
import unicode

pub data BadFile { line: Int, message: Text }

// The file, at one of its rows. csv's named reader won't do, since it refuses a repeated heading
// even among the columns that are ignored.
pub type CsvFile { reader: csv.Reader, headings: List<Text> }

// Each of the columns has to have just one heading.
pub fn CsvFile.new(text: Str, columns: [Text]) -> CsvFile {
  var reader = csv.reader(text, ',')
  var headings = List<Text>()
  if next_filled_row(edit reader) {
    headings = reader.row.map(name => unicode.trim(name).lower_ascii())
  }

  missing = columns.filter(column => not headings.has(column))
  if not missing.is_empty() {
    fail BadFile { line: reader.line, message: "the headings lack {missing.join(", ")}" }
  }

  if columns.any(column => headings.count(name => name == column) > 1) {
    fail bad_csv(reader.line, :duplicate_column)
  }

  CsvFile { reader, headings }
}

// Returns false if no row is left.
pub fn CsvFile.next(edit self) -> Bool {
  if not next_filled_row(edit @reader) { return false }
  if @reader.row.size != @headings.size { fail bad_csv(@reader.line, :wrong_cell_count) }
  true
}

// Spreadsheets often export rows of empty cells.
fn next_filled_row(edit reader: csv.Reader) -> Bool {
  while (reader.next() catch e { fail bad_csv(e.line, e.kind) }) {
    if reader.row.any(each => not unicode.trim(each).is_empty()) { return true }
  }

  false
}

fn bad_csv(line: Int, kind: csv.ErrorKind) -> BadFile {
  BadFile { line, message: "{kind.message()}" }
}

pub fn CsvFile.line(self) -> Int { @reader.line }

pub fn CsvFile.cell(self, column: Str) -> Text {
  at = @headings.find(column) else panic("the headings were checked")
  unicode.trim(@reader.row[at])
}

pub fn CsvFile.bad_cell(self, column: Str, expected: Str) -> BadFile {
  BadFile { line: @line(), message: "{column} must be {expected}, but is \"{@cell(column)}\"" }
}
