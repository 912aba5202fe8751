// What the commands print.
import csv
import io
import ./manifest { Manifest }
import ./store { Snapshot }

pub fn status(state: Manifest) -> Text {
  """
    threshold: {state.index.threshold}%
    received: {state.received}
    """
}

// Prints CSV. The public wrote some of its cells, so a spreadsheet mustn't run them as formulas.
fn print_table<E>(headings: [Text], fill: fn(fn([Text]) fails io.Error) fails E) {
  var writer = csv.Writer.for_people(',', line_ending: :lf)
  io.with_stdout(print => {
    writer.write_row(headings)
    print(writer.take_text())
    fill(row => {
      writer.write_row(row)
      print(writer.take_text())
    })
  })
}

pub fn print_responses(snapshot: Snapshot) {
  responses = snapshot.responses()
  print_table(["id", "text"], print_row => {
    for response in responses { print_row([response.id, response.text]) }
  })
}
