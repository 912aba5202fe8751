// The marks that protect a spreadsheet, and the exact export, which has none.
import csv
import server/scenarios { run_command, write_file }
import ../main {
  expect_refusal, monday, output, quoted, store_unchecked, tuesday, with_store, with_tool,
}
import ../response { Response }
import ../store

with scenarios

// These mean something to CSV, to a spreadsheet or to a terminal.
table Piece       | spelling: Str {
  letter          | "é"
  space           | " "
  tab             | "\t"
  comma           | ","
  semicolon       | ";"
  quote           | "\""
  apostrophe      | "'"
  line_feed       | "\n"
  carriage_return | "\r"
  byte_order_mark | "\u{feff}"
  equals          | "="
  minus           | "-"
  at_sign         | "@"
  null            | "\u{0}"
  escape          | "\u{1b}"
}

fn spelled(pieces: [Piece]) -> Text { pieces.map(piece => piece.spelling).join("") }

test "a spreadsheet's list marks a formula's sign inside a text too" {
  with_store(() => {
    write_file("in.csv", "id,text\n@bob,\"Why:\n- cost;=1, - time\"\n")
    _ = output("add s in.csv")
    expect output("responses s") == monday + "\"'@bob\",\"Why:\n'- cost;'=1, - time\"\n"
  })
}

test "passages and campaigns mark a text just as responses does" (pieces: List<Piece>) {
  text = "{spelled(pieces)}a b c{spelled(pieces)}".trim().trim_prefix("\u{feff}").trim()
  with_tool(() => {
    _ = output("init s")
    _ = run_command("add s -", input: "id,text\nann,{quoted(text)}\n")
    marked = csv.rows(output("responses s"), ',')[1][1]
    expect csv.rows(output("passages s"), ',')[1][4] == marked
    added = run_command("add-letter s Letter -", input: "\u{feff}{text}")
    if text.contains("\u{0}") {
      expect added.exit_code == 1
      store_unchecked("Letter", text)
    }

    expect csv.rows(output("campaigns s"), ',')[1][3] == marked
  })
}

test "an exact export has no marks, and only the quotes that CSV needs" {
  file = "id,text\n@bob,- No\n=ann,\"Why:\r\n- \"\"cost\"\"\"\ncat, '=1;+2\t\ndan,\n"
  with_tool(() => {
    _ = output("init s")
    write_file("in.csv", file)
    _ = output("add s in.csv")
    expect output("responses s --exact") == file
  })
}

test "an exact export adds nothing to its store, and gives an empty one the same responses" (
  rows: List<(List<Piece>, List<Piece>)>,
) {
  var file = "id,text\n", expected = List<Response>()
  for (id, text) in rows {
    response = Response { id: spelled(id).trim(), text: spelled(text) }

    // `add` refuses an id that's blank or repeated.
    if response.id.is_empty() or expected.any(each => each.id == response.id) { continue }
    file.add("{quoted(spelled(id))},{quoted(response.text)}\n")
    expected.push(response)
  }

  with_tool(() => {
    for name in ["s", "empty"] { _ = output("init {name}") }
    write_file("in.csv", file)
    _ = output("add s in.csv")
    write_file("export.csv", output("responses s --exact"))

    total = expected.size
    expect output("add s export.csv") == "0 added, {total} already stored, {total} in all\n"
    _ = output("add empty export.csv")
    expect scenarios.main_host().run_function(() => store.responses_in("empty")) == expected
  })
}

// Such a response can come from a file with other headings, or from an earlier release.
test "an exact export is accepted even if a response in it reads like the headings" {
  row = each("id,text", "Text, ID ", "\u{feff}id,text", "id,\"text\n\"")
  with_store(() => {
    write_file("in.csv", "ref,view\nzoe,\"No\nroad\"\n{row}\n")
    _ = output("add s in.csv --id-column ref --text-column view")
    export = output("responses s --exact")
    write_file("export.csv", export)
    expect output("add s export.csv") == "0 added, 5 already stored, 5 in all\n"

    _ = output("init empty")
    write_file("both.csv", export + tuesday)
    expect_refusal("add empty both.csv", "line {export.count("\n") + 1} repeats the heading row")
    _ = output("add empty export.csv")
    expect scenarios.main_host()
      .run_function(() => { store.responses_in("empty") == store.responses_in("s") })
  })
}
