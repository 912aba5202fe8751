fn refusal(contents: Str, id_heading: Str = "id", text_heading: Str = "text") -> Text {
  _ = parse(contents, id_heading, text_heading) catch e { return "{e}" }
  "accepted"
}

test "columns are found by heading, in a spreadsheet's export" {
  export = "\u{feff}Why,Text ,Why,ID\r\nx,\"Dear Minister,\r\n\"\"No\"\"\",y, 7 \r\n,,,8\r\n"
  expect parse(export, "id", "text")
    == [Response { id: "7", text: "Dear Minister,\r\n\"No\"" }, Response { id: "8", text: "" }]
}

test "a file that can't be read for certain is refused" {
  expect refusal("") == "the file has no heading row"
  expect refusal("id,body\n") == "no column is headed text"
  expect refusal("id,text,ID\n") == "two columns are headed id"
  expect refusal("id,text\n1,a,b\n") == "line 2: expected 2 cells, but found 3"
  expect refusal("id,text\n ,a\n") == "line 2: the id is blank"
  expect refusal("id,text\n1,\"a\nb\"\n1,c\n") == "line 4: an earlier row has the id 1 too"
  expect refusal("id,text\n1,\"cut sh") == "a quote isn't closed, on line 2"
}

// How some program writes its files.
data Dialect {
  has_byte_order_mark: Bool,
  has_capitals: Bool,
  has_spaces: Bool,
  has_quotes: Bool,
  has_cr: Bool,
  is_swapped: Bool,
  has_third_column: Bool,
}

fn Dialect.file(self, rows: [(Str, Str)]) -> Text {
  var file = if @has_byte_order_mark { Text("\u{feff}") } else { "" }
  for (id, text) in rows {
    var cells: List<Text> = if @is_swapped { [text, id] } else { [id, text] }
    if @has_third_column { cells.push("date") }
    for edit cell in cells {
      if @has_capitals { cell = unicode.upper(cell) }
      if @has_spaces { cell = " {cell} " }
      if @has_quotes or cell.contains("\n") { cell = "\"{cell}\"" }
    }

    file.add(cells.join(",") + if @has_cr { "\r\n" } else { "\n" })
  }

  file
}

test "two files that are run together are refused at the second's headings" (
  first: Dialect,
  second: Dialect,
) {
  for (id, text) in [("id", "text"), ("réf", "your\nview")] {
    start = first.file([(id, text), ("a1", "Keep it\nopen")])
    contents = start + second.file([(id, text), ("a2", "Close it")])
    expect refusal(contents, id, text) == "line {start.count("\n") + 1} repeats the heading row"
  }
}

test "a row that hasn't both of its own file's headings is a response" (dialect: Dialect) {
  for row in [("ref", "no"), ("a1", "view"), ("ref", "ref"), ("view", "view"), ("id", "text")] {
    expect parse(dialect.file([("ref", "view"), row]), "ref", "view").size == 1
  }
}

test "no other mistake in a file is put down to its headings" {
  pieces = ["", "a", ",", "\"", "\r", "\n", "\u{feff}"]
  var files: List<Text> = ["id,text\n"]
  for _ in 0..5 {
    files = files.flat_map(file => pieces.map(piece => file + piece))
  }

  for file in files { expect not refusal(file).contains("heading") }
}

test "any text is read back as it was written" (texts: List<Text>) {
  responses = List.filled_by(texts.size, at => Response { id: "{at}", text: texts[at] })
  var writer = csv.Writer.for_programs(',')
  writer.write_row(["id", "text"])
  for response in responses { writer.write_row([response.id, response.text]) }
  expect parse(writer.take_text(), "id", "text") == responses
}

test "the same text under another id is another response" {
  ann = Response { id: "ann", text: "no" }
  bob = Response { id: "bob", text: "no" }
  expect only_new([ann], [bob, ann]) == [bob]
  expect only_new([ann], [bob, Response { id: "ann", text: "No" }]) fails _
}
