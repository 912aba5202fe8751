// Reads responses from CSV, and decides which of them are new to a store.
import bytes { Bytes }
import csv
import error
import unicode

pub data Response { id: Text, text: Text }

pub Response is Bytes

// Returns every row, or fails. Other columns are ignored.
pub fn parse(contents: Str, id_heading: Str, text_heading: Str) -> List<Response> {
  var reader = csv.reader(contents, ',')
  if not reader.next() { fail error.other("the file has no heading row") }
  width = reader.row.size
  id_column = find_column(reader.row, id_heading)
  text_column = find_column(reader.row, text_heading)

  var responses = List<Response>(), ids = Set<Text>()
  while reader.next() {
    line = reader.line
    if reader.row.size != width {
      fail error.other("line {line}: expected {width} cells, but found {reader.row.size}")
    }

    id = unicode.trim(reader.row[id_column])
    if id.is_empty() { fail error.other("line {line}: the id is blank") }
    if not ids.add(id) {
      fail error.other("line {line}: an earlier row has the id {id} too")
    }

    responses.push(Response { id, text: reader.row[text_column] })
  }

  responses
}

fn find_column(headings: [Text], wanted: Str) -> Int {
  keys = headings.map(heading => unicode.name_key(heading))
  key = unicode.name_key(wanted)
  if keys.count(each => each == key) > 1 { fail error.other("two columns are headed {wanted}") }
  keys.find(key) else fail error.other("no column is headed {wanted}")
}

// Leaves out the responses that are stored already, so that adding a file again is harmless. Fails
// if one of them has changed, since keeping either text would lose the other.
pub fn only_new(stored: [Response], take offered: List<Response>) -> List<Response> {
  var texts = Map<Str, Str>()
  for response in stored { texts[response.id] = response.text }

  var fresh = List<Response>()
  for response in take offered {
    if texts.get(response.id) is some(text) {
      if text != response.text {
        fail error.other("the id {response.id} is already stored, with a different text")
      }
    } else {
      fresh.push(response)
    }
  }

  fresh
}
