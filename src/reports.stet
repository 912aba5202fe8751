// What the commands print.
import csv
import error
import io
import ./campaigns { Campaigns }
import ./distinctive
import ./export
import ./letters { Letters }
import ./manifest { Manifest }
import ./pairing
import ./recheck
import ./response { Response }
import ./similarity { Percent }
import ./store { Indexed, Snapshot }

pub fn status(state: Manifest) -> Text {
  """
    threshold: {state.index.threshold}%
    received: {state.received}
    joined: {state.index.joined}
    waiting: {state.waiting()}
    words: {state.index.word_count}
    pairs: {state.index.pair_count}
    """
}

// Which cells are quoted in a row that has one that a spreadsheet could misread. The examples are
// for the cells `a`, `=b` and `c`. A CSV reader sees no difference, but each report's exact output
// is relied on.
type Quoting =
  | whole_row    // all of them: "a","'=b","c"
  | rest_of_row  // that one and those after it: a,"'=b","c"

// Prints CSV. The public wrote some of its cells, so a spreadsheet mustn't run them as formulas.
fn print_table<E>(
  headings: [Text],
  fill: fn(fn([Text]) fails io.Error) fails E,
  quoting: Quoting = :whole_row,
) {
  var writer = csv.Writer.for_people(',', line_ending: :lf)
  io.with_stdout(print => {
    writer.write_row(headings)
    print(writer.take_text())
    fill(row => {
      match quoting {
        :whole_row => writer.write_row(row)
        :rest_of_row => {
          for cell in row { writer.write_cell(cell) }
          writer.end_row()
        }
      }

      print(writer.take_text())
    })
  })
}

pub fn print_responses(responses: [Response]) {
  print_table(["id", "text"], print_row => {
    for response in responses { print_row([response.id, response.text]) }
  })
}

// Prints CSV for `add` to read, so no cell is marked, even if a spreadsheet would run it.
pub fn export_responses(responses: [Response]) {
  // It prints every response in order, and adds only CSV's own quoting.
  claim if succeeds {
    io.printed() == "id,text\n" + responses.flat_map(response => export.as_csv(response))
  }

  io.with_stdout(print => {
    print(export.heading_row)
    for response in responses { print(export.row(response)) }
  })
}

// Fails if the index is unfinished or outdated, since its report would look just like a right one.
fn read_finished_join(snapshot: Snapshot) -> (List<Response>, Indexed) {
  state = snapshot.manifest
  if state.waiting() > 0 {
    fail error.other(
      "only {state.index.joined} of {state.received} responses are joined, so run `akin join` first"
    )
  }

  responses = snapshot.responses()
  indexed = snapshot.indexed()
  _ = recheck.index(responses, indexed)
  (responses, indexed)
}

spec fn is_unfinished(state: Manifest) -> Bool { state.index.joined < state.received }

pub fn print_pairs(snapshot: Snapshot, tried: Percent?) {
  claim if is_unfinished(snapshot.manifest) { fails and print_table never called }
  claim before print_table(_, _) { store.has_read_a_right_index() }

  (responses, indexed) = read_finished_join(snapshot)
  sizes = indexed.sets.map(set => set.ranks.size)
  print_table(["earlier", "later", "shared", "combined", "percent"], print_row => {
    // There may be many millions of rows, so their cells are used again.
    var row = List.filled(5, Text(""))
    pairing.each_pair(snapshot, indexed.sets, tried, (later, found) => {
      shared = Int(found.shared)
      combined = sizes[found.earlier] + sizes[later] - shared
      for edit cell in row { cell.clear() }
      row[0].add(responses[found.earlier].id)
      row[1].add(responses[later].id)
      row[2].add_int(shared)
      row[3].add_int(combined)
      row[4].add_int(100 * shared / combined)
      print_row(row)
    })
  })
}

// Prints a row for every response, even one that's in a group by itself.
pub fn print_groups(snapshot: Snapshot, tried: Percent?) {
  claim if is_unfinished(snapshot.manifest) { fails and print_table never called }
  claim before print_table(_, _) { store.has_read_a_right_index() }

  (responses, indexed) = read_finished_join(snapshot)
  groups = pairing.groups_of(snapshot, indexed.sets, tried)
  print_table(["group", "size", "id"], print_row => {
    for at, members in groups {
      for member in members {
        print_row(["{at + 1}", "{members.size}", responses[member].id])
      }
    }
  })
}

// Each row says how many distinctive words there are, and lists the `top` rarest.
pub fn print_words(snapshot: Snapshot, top: Size, tried: Percent?) {
  claim if is_unfinished(snapshot.manifest) { fails and print_table never called }
  claim before print_table(_, _) { store.has_read_a_right_index() }

  (responses, indexed) = read_finished_join(snapshot)
  groups = pairing.groups_of(snapshot, indexed.sets, tried)
  found = distinctive.by_response(indexed.words, indexed.sets, groups)
  print_table(["group", "id", "count", "words"], print_row => {
    for at, members in groups {
      for member in members {
        listed = found[member].first_items(top).map(rank => indexed.words[rank][..]).join(" ")
        print_row(["{at + 1}", responses[member].id, "{found[member].size}", listed])
      }
    }
  })
}

pub fn print_passages(responses: [Response], stored: Letters, share: Percent) {
  known = Campaigns.new(stored)
  findings = known.findings(responses, share)
  headings: List<Text> = ["id", "campaign", "percent", "own_words", "own_text"]
  print_table(headings, quoting: :rest_of_row, fill: print_row => {
    for at, finding in findings {
      var name = "", percent = ""
      if finding.membership is some(membership) {
        campaign = known.all[membership.campaign]
        name = campaign.name
        percent = "{100 * membership.shared / campaign.phrase_count}"
      }

      own = finding.own
      print_row([responses[at].id, name, percent, "{own.word_count}", own.printed()])
    }
  })
}

pub fn print_campaigns(responses: [Response], stored: Letters, share: Percent) {
  known = Campaigns.new(stored)
  tallies = known.tallies(known.findings(responses, share))
  headings: List<Text> = ["campaign", "responses", "with_own_text", "letter"]
  print_table(headings, quoting: :rest_of_row, fill: print_row => {
    for tally in tallies {
      print_row([tally.name, "{tally.responses}", "{tally.with_own_text}", tally.letter])
    }
  })
}
