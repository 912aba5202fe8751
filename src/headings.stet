// Recognizes a heading row that's out of place, as when two files have been run together.
import unicode

// The keys of the id's heading and the text's.
pub type Headings { id: Text, text: Text }

pub fn Headings.new(id: Str, text: Str) -> Headings { Headings { id: key(id), text: key(text) } }

// Says whether these two cells are the headings, in either order.
pub fn Headings.are(self, id: Str, text: Str) -> Bool {
  first = key(id)
  (first == @id and key(text) == @text) or (first == @text and key(text) == @id)
}

// The second file's byte-order mark ends up in its first cell.
fn key(cell: Str) -> Text { unicode.name_key(unicode.trim(cell).trim_prefix("\u{feff}")) }
