// The rows of an exact export, which `add` has to read back.
import csv
import ./headings { Headings }
import ./response { Response }

pub const heading_row = "id,text\n"

// Such a response can come from a file with other headings, or from an earlier release.
fn reads_like_headings(response: Response) -> Bool {
  Headings.new("id", "text").are(response.id, response.text)
}

// The id and the text, with only CSV's quoting added.
pub spec fn as_csv(response: Response) -> [u8] {
  is_set_apart = reads_like_headings(response) returns _ and reads_like_headings(response)
  id = if is_set_apart and not csv.needs_quotes(response.id, false, ',') {
    "\"" + response.id.bytes + "\""
  } else {
    csv.format_cell(response.id, false, ',')
  }

  id + "," + csv.format_cell(response.text, false, ',') + "\n"
}

pub fn row(response: Response) -> Text {
  claim result.bytes == as_csv(response)

  var line = ""
  csv.add_exact_row(edit line, [response.id, response.text], ',', :lf)
  if line.starts_with("\"") or not reads_like_headings(response) { return line }

  // Quotes on just the id set it apart, since programs quote both of their headings or neither.
  "\"{response.id}\"{line[response.id.size..]}"
}
