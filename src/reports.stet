// What the commands print.
import csv
import error
import io
import ./distinctive
import ./groups { Grouping }
import ./manifest { Manifest }
import ./store { Snapshot }

pub fn status(state: Manifest) -> Text {
  """
    threshold: {state.index.threshold}%
    received: {state.received}
    joined: {state.index.joined}
    waiting: {state.waiting()}
    words: {state.index.word_count}
    pairs: {state.index.pair_count}
    """
}

// Prints CSV. The public wrote some of its cells, so a spreadsheet mustn't run them as formulas.
fn print_table<E>(headings: [Text], fill: fn(fn([Text]) fails io.Error) fails E) {
  var writer = csv.Writer.for_people(',', line_ending: :lf)
  io.with_stdout(print => {
    writer.write_row(headings)
    print(writer.take_text())
    fill(row => {
      writer.write_row(row)
      print(writer.take_text())
    })
  })
}

pub fn print_responses(snapshot: Snapshot) {
  responses = snapshot.responses()
  print_table(["id", "text"], print_row => {
    for response in responses { print_row([response.id, response.text]) }
  })
}

// A report on only some of the responses would look just like a whole one.
fn check_joined(state: Manifest) {
  if state.waiting() > 0 {
    fail error.other(
      "only {state.index.joined} of {state.received} responses are joined, so run `akin join` first"
    )
  }
}

pub fn print_pairs(snapshot: Snapshot) {
  check_joined(snapshot.manifest)
  responses = snapshot.responses()
  sizes = snapshot.indexed().sets.map(set => set.ranks.size)
  print_table(["earlier", "later", "shared", "combined", "percent"], print_row => {
    snapshot.each_pair((later, found) => {
      shared = Int(found.shared)
      combined = sizes[found.earlier] + sizes[later] - shared
      print_row([
        responses[found.earlier].id,
        responses[later].id,
        "{shared}",
        "{combined}",
        "{100 * shared / combined}",
      ])
    })
  })
}

fn groups_of(snapshot: Snapshot) -> List<List<Size>> {
  check_joined(snapshot.manifest)
  var grouping = Grouping.new(snapshot.manifest.received)
  snapshot.each_pair((later, found) => grouping.link(found.earlier, later))
  grouping.groups()
}

// Prints a row for every response, even one that's in a group by itself.
pub fn print_groups(snapshot: Snapshot) {
  groups = groups_of(snapshot)
  responses = snapshot.responses()
  print_table(["group", "size", "id"], print_row => {
    for at, members in groups {
      for member in members {
        print_row(["{at + 1}", "{members.size}", responses[member].id])
      }
    }
  })
}

// Each row says how many distinctive words there are, and lists the `top` rarest.
pub fn print_words(snapshot: Snapshot, top: Size) {
  groups = groups_of(snapshot)
  responses = snapshot.responses()
  indexed = snapshot.indexed()
  found = distinctive.by_response(indexed.words, indexed.sets, groups)
  print_table(["group", "id", "count", "words"], print_row => {
    for at, members in groups {
      for member in members {
        listed = found[member].first_items(top).map(rank => indexed.words[rank][..]).join(" ")
        print_row(["{at + 1}", responses[member].id, "{found[member].size}", listed])
      }
    }
  })
}
