// Reads responses from CSV, and decides which of them are new to a store.
import csv
import error
import unicode
import ./headings { Headings, find_column, is_heading }
import ./repeated_headings { RepeatCheck }
import ./response { Response }

pub spec fn has_distinct_ids(responses: [Response]) -> Bool {
  responses.all_distinct(response => response.id)
}

spec fn has_id(responses: [Response], id: Str) -> Bool {
  any response in responses { response.id == id }
}

// The response has this row's text byte for byte, and its id without the spaces around it.
spec fn is_row_of(response: Response, row: [List<u8>], id_at: Int, text_at: Int) -> Bool {
  row.get(text_at) == response.text.bytes
    and row.get(id_at) is some(cell)
    and cell.utf8() is some(id)
    and id.size <= Size.max_items()
    and response.id == unicode.trim(id)
}

// Returns every row, or fails. Other columns are ignored.
pub fn parse(contents: Str, id_heading: Str, text_heading: Str) -> List<Response> {
  // Each row after the headings, as the csv library defines a file's rows, becomes one response.
  spec rows = csv.table_of(csv.without_bom(contents, true), ',')
  claim if succeeds {
    result.size == rows.size - 1 and any id_at in 0..rows[0].size {
      any text_at in 0..rows[0].size {
        is_heading(rows[0][id_at], id_heading)
          and is_heading(rows[0][text_at], text_heading)
          and every at, response in result { is_row_of(response, rows[at + 1], id_at, text_at) }
      }
    }
  }

  claim if succeeds { has_distinct_ids(result) and not has_id(result, "") }

  var reader = csv.reader(contents, ',')
  if not reader.next() { fail error.other("the file has no heading row") }
  width = reader.row.size
  id_column = find_column(reader.row, id_heading)
  text_column = find_column(reader.row, text_heading)
  repeat_check = RepeatCheck {
    contents,
    id_column,
    text_column,
    headings: Headings.new(id_heading, text_heading),
  }

  var responses = List<Response>(), ids = Set<Text>()
  while repeat_check.next_row(edit reader) {
    invariant csv.table_of(reader.remaining(), ',') == rows[responses.size + 1..]
    invariant every at, response in responses {
      is_row_of(response, rows[at + 1], id_column, text_column)
    }

    invariant every response in responses { ids.has(response.id) and response.id != "" }
    invariant has_distinct_ids(responses)

    line = reader.line
    if reader.row.size != width {
      fail error.other("line {line}: expected {width} cells, but found {reader.row.size}")
    }

    id = unicode.trim(reader.row[id_column])
    if id.is_empty() { fail error.other("line {line}: the id is blank") }
    if not ids.add(id) {
      fail error.other("line {line}: an earlier row has the id {id} too")
    }

    responses.push(Response { id, text: reader.row[text_column] })
  }

  responses
}

// Leaves out the responses that are stored already, so that adding a file again is harmless. Fails
// if one of them has changed, since keeping either text would lose the other.
pub fn only_new(stored: [Response], take offered: List<Response>) -> List<Response> {
  // What's left out is stored already, to the letter, and the rest keep their order.
  claim if succeeds {
    result == (old offered).filter(response => not has_id(stored, response.id))
  }

  claim if succeeds {
    every response in old offered { stored.has(response) or result.has(response) }
  }

  // No id would be stored twice.
  claim if succeeds and has_distinct_ids(stored) and has_distinct_ids(old offered) {
    has_distinct_ids(stored + result)
  }

  // Only a changed text is refused.
  claim if fails {
    any response in old offered {
      any each in stored { each.id == response.id and each.text != response.text }
    }
  }

  var texts = Map<Str, Str>()
  for at, response in stored {
    invariant every each in stored[..at] { texts.has(each.id) }
    invariant every id, text in texts {
      any each in stored { each.id == id and each.text == text }
    }

    texts[response.id] = response.text
  }

  var fresh = List<Response>()
  for response in take offered {
    if texts.get(response.id) is some(text) {
      if text != response.text {
        fail error.other("the id {response.id} is already stored, with a different text")
      }
    } else {
      fresh.push(response)
    }
  }

  fresh
}
