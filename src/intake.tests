fn refusal(contents: Str) -> Text {
  _ = parse(contents, "id", "text") catch e { return "{e}" }
  "accepted"
}

test "columns are found by heading, in a spreadsheet's export" {
  export = "\u{feff}Why,Text ,Why,ID\r\nx,\"Dear Minister,\r\n\"\"No\"\"\",y, 7 \r\n,,,8\r\n"
  expect parse(export, "id", "text")
    == [Response { id: "7", text: "Dear Minister,\r\n\"No\"" }, Response { id: "8", text: "" }]
}

test "a file that can't be read for certain is refused" {
  expect refusal("") == "the file has no heading row"
  expect refusal("id,body\n") == "no column is headed text"
  expect refusal("id,text,ID\n") == "two columns are headed id"
  expect refusal("id,text\n1,a,b\n") == "line 2: expected 2 cells, but found 3"
  expect refusal("id,text\n ,a\n") == "line 2: the id is blank"
  expect refusal("id,text\n1,\"a\nb\"\n1,c\n") == "line 4: an earlier row has the id 1 too"
  expect refusal("id,text\n1,\"cut sh") == "a quote isn't closed, on line 2"
}

test "any text is read back as it was written" (texts: List<Text>) {
  responses = List.filled_by(texts.size, at => Response { id: "{at}", text: texts[at] })
  var writer = csv.Writer.for_programs(',')
  writer.write_row(["id", "text"])
  for response in responses { writer.write_row([response.id, response.text]) }
  expect parse(writer.take_text(), "id", "text") == responses
}

test "the same text under another id is another response" {
  ann = Response { id: "ann", text: "no" }
  bob = Response { id: "bob", text: "no" }
  expect only_new([ann], [bob, ann]) == [bob]
  expect only_new([ann], [bob, Response { id: "ann", text: "No" }]) fails _
}
