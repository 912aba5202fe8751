// Says when a cell of a CSV file is one of its headings.
import error
import unicode

// Two headings match if they have the same key, which ignores case and the spaces around them.
fn key(heading: Str) -> Text { unicode.name_key(heading) }

pub spec fn is_heading(cell: [u8], wanted: Str) -> Bool {
  cell.utf8() is some(heading)
    and max(heading.size, wanted.size) <= Size.max_items()
    and unicode.name_key(heading) returns _
    and unicode.name_key(wanted) returns _
    and unicode.name_key(heading) == unicode.name_key(wanted)
}

pub fn find_column(first_row: [Text], wanted: Str) -> Int {
  claim if succeeds {
    0 <= result < first_row.size and is_heading(first_row[result], wanted)
  }

  keys = first_row.map(heading => key(heading))
  wanted_key = key(wanted)
  if keys.count(each => each == wanted_key) > 1 {
    fail error.other("two columns are headed {wanted}")
  }

  keys.find(wanted_key) else fail error.other("no column is headed {wanted}")
}

// The keys of the id's heading and the text's, by which to know them in a later row.
pub type Headings { id: Text, text: Text }

pub fn Headings.new(id: Str, text: Str) -> Headings {
  Headings { id: key(without_bom(id)), text: key(without_bom(text)) }
}

// Says whether these two cells are the headings, in either order.
pub fn Headings.are(self, id: Str, text: Str) -> Bool {
  first = key(without_bom(id))
  (first == @id and key(without_bom(text)) == @text)
    or (first == @text and key(without_bom(text)) == @id)
}

// A reader drops the byte-order mark that starts a file, but a second file's ends up in a cell.
fn without_bom(cell: Str) -> Str { unicode.trim(cell).trim_prefix("\u{feff}") }
