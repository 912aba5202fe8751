// Refuses a file that repeats its heading row, as when two files have been run together.
//
// A row repeats it if its id and its text are those two columns' headings, in either order. There's
// one exception, since an exact export has to be accepted whole. If a response reads like the
// headings, the export quotes just its id, and a row of an export that's spelled so is a response.
import csv
import error
import unicode
import ./export
import ./headings { Headings }
import ./response { Response }

// A whole file, and what its first row has shown.
pub data RepeatCheck { contents: Str, id_column: Int, text_column: Int, headings: Headings }

// Moves the file's reader on, as `reader.next` does, but fails at a repeated heading row.
pub fn RepeatCheck.next_row(self, edit reader: csv.Reader) -> Bool {
  has_row = reader.next() catch problem {
    if @starts_another_file(problem.line) { fail refusal(problem.line) }
    fail problem
  }

  if has_row and @has_headings(reader.row) and not @is_exported_response(reader.line, reader.row) {
    fail refusal(reader.line)
  }

  has_row
}

fn refusal(line: Int) -> error.Error { error.other("line {line} repeats the heading row") }

fn RepeatCheck.has_headings(self, row: [Text]) -> Bool {
  row.get(@id_column) is some(id)
    and row.get(@text_column) is some(text)
    and @headings.are(id, text)
}

// A byte-order mark and then a quote are valid CSV only at the start of a file, so a line that
// can't be read is tried again as one.
fn RepeatCheck.starts_another_file(self, line: Int) -> Bool {
  var reader = csv.reader(@from_line(line), ',')
  (reader.next() catch _ { false }) and @has_headings(reader.row)
}

// A reader doesn't say which cells were quoted, so this looks at the line as it was written.
fn RepeatCheck.is_exported_response(self, line: Int, row: [Text]) -> Bool {
  @contents.starts_with(export.heading_row)
    and row is [id, text]
    and @from_line(line).starts_with(export.row(Response { id: unicode.trim(id), text }))
}

fn RepeatCheck.from_line(self, line: Int) -> Str {
  var rest = @contents
  for _ in 1..line {
    rest = rest.cut('\n').1 else panic("the reader reached that line")
  }

  rest
}
