// What the commands print.
part proofs/reports

import csv
import error
import io
import ./campaigns { Campaigns }
import ./distinctive
import ./export
import ./groups { Grouping, are_linked, has_only_merged, no_group_crosses }
import ./index { Match }
import ./letters { Letters }
import ./manifest { Manifest }
import ./recheck
import ./response { Response }
import ./similarity { Percent, WordSet }
import ./store { PairBatch, PairCursor, Snapshot }
import ./sweep { Sweep }

pub fn status(state: Manifest) -> Text {
  """
    threshold: {state.index.threshold}%
    received: {state.received}
    joined: {state.index.joined}
    waiting: {state.waiting()}
    words: {state.index.word_count}
    pairs: {state.index.pair_count}
    """
}

// What's quoted when a cell has something that a spreadsheet could misread. It's all one to a CSV
// reader, but each report's exact output is relied on.
type Quoting = whole_row | rest_of_row

// Prints CSV. The public wrote some of its cells, so a spreadsheet mustn't run them as formulas.
fn print_table<E>(
  headings: [Text],
  fill: fn(fn([Text]) fails io.Error) fails E,
  quoting: Quoting = :whole_row,
) {
  var writer = csv.Writer.for_people(',', line_ending: :lf)
  io.with_stdout(print => {
    writer.write_row(headings)
    print(writer.take_text())
    fill(row => {
      match quoting {
        :whole_row => writer.write_row(row)
        :rest_of_row => {
          for cell in row { writer.write_cell(cell) }
          writer.end_row()
        }
      }

      print(writer.take_text())
    })
  })
}

pub fn print_responses(responses: [Response]) {
  print_table(["id", "text"], print_row => {
    for response in responses { print_row([response.id, response.text]) }
  })
}

// Prints CSV for `add` to read, so no cell is marked, even if a spreadsheet would run it.
pub fn export_responses(responses: [Response]) {
  // It prints every response in order, and adds only CSV's own quoting.
  claim if succeeds {
    io.printed() == "id,text\n" + responses.flat_map(response => export.as_csv(response))
  }

  io.with_stdout(print => {
    print(export.heading_row)
    for response in responses { print(export.row(response)) }
  })
}

// A report on only some of the responses would look just like a whole one.
fn check_joined(state: Manifest) {
  if state.waiting() > 0 {
    fail error.other(
      "only {state.index.joined} of {state.received} responses are joined, so run `akin join` first"
    )
  }
}

spec fn is_unfinished(state: Manifest) -> Bool { state.index.joined < state.received }

// A sweep doesn't use the stored pairs, but a report still refuses a store whose pairs are damaged.
fn check_stored_pairs(snapshot: Snapshot) {
  snapshot.each_pair((_, _) => {})
}

// Passes on each pair that meets the threshold that's being tried, or else the store's.
fn each_pair<E>(
  snapshot: Snapshot,
  sets: [WordSet],
  tried: Percent?,
  visit: fn(Size, Match) fails E,
) {
  threshold = tried else snapshot.manifest.index.threshold
  if threshold < snapshot.manifest.index.threshold {
    check_stored_pairs(snapshot)
    Sweep.new(threshold, sets).each_pair(visit)
    return
  }

  snapshot.each_pair((later, found) => {
    if still_meets(threshold, sets, later, found) { visit(later, found) }
  })
}

fn still_meets(threshold: Percent, sets: [WordSet], later: Size, found: Match) -> Bool {
  similarity.meets(threshold, found.shared, sets[later].ranks.size, sets[found.earlier].ranks.size)
}

pub fn print_pairs(snapshot: Snapshot, tried: Percent?) {
  claim if is_unfinished(snapshot.manifest) { fails and print_table never called }
  claim before print_table(_, _) { store.has_read_a_right_index() }

  check_joined(snapshot.manifest)
  responses = snapshot.responses()
  indexed = snapshot.indexed()
  _ = recheck.index(responses, indexed)
  sizes = indexed.sets.map(set => set.ranks.size)
  print_table(["earlier", "later", "shared", "combined", "percent"], print_row => {
    each_pair(snapshot, indexed.sets, tried, (later, found) => {
      shared = Int(found.shared)
      combined = sizes[found.earlier] + sizes[later] - shared
      print_row([
        responses[found.earlier].id,
        responses[later].id,
        "{shared}",
        "{combined}",
        "{100 * shared / combined}",
      ])
    })
  })
}

fn groups_of(snapshot: Snapshot, sets: [WordSet], tried: Percent?) -> List<List<Size>> {
  require sets.size == snapshot.manifest.received

  // At any threshold, every response that was received is in exactly one group.
  spec total = snapshot.manifest.received
  claim if succeeds {
    result.sum(group => group.size) == total and every response in 0..total {
      any group in result { group.has(response) }
    }
  }

  // The stored pairs are used only if they include every pair at the figure that was asked for.
  spec own = snapshot.manifest.index.threshold
  claim if succeeds {
    if tried is some(lower) and lower < own {
      sweep.are_the_groups(lower, sets, result)
    } else {
      last stored_groups(_, _, figure) returned found
        and figure == (tried else own)
        and found == result
    }
  }

  threshold = tried else snapshot.manifest.index.threshold
  if threshold < snapshot.manifest.index.threshold {
    check_stored_pairs(snapshot)
    return Sweep.new(threshold, sets).groups()
  }

  stored_groups(snapshot, sets, threshold)
}

spec fn keeps_those_that_meet(
  threshold: Int,
  sets: [WordSet],
  later: Int,
  matches: [Match],
  kept: [Match],
) -> Bool {
  every found: Match {
    kept.has(found)
      == (matches.has(found)
        and sets.get(later) is some(a)
        and sets.get(found.earlier) is some(b)
        and similarity.is_enough(threshold, found.shared, a.ranks.size, b.ranks.size))
  }
}

// Reads a batch of the stored pairs, and keeps those that meet the threshold.
fn next_kept_pairs(
  snapshot: Snapshot,
  sets: [WordSet],
  threshold: Percent,
  edit cursor: PairCursor,
) -> PairBatch? {
  claim if succeeds {
    Snapshot.next_pairs.calls.size == 1
      and last Snapshot.next_pairs returned read
      and if read is some(whole) and threshold > snapshot.manifest.index.threshold {
        result is some(kept)
          and kept.first == whole.first
          and kept.matches.size == whole.matches.size
          and every offset, matches in whole.matches {
            keeps_those_that_meet(
              threshold,
              sets,
              whole.first + offset,
              matches,
              kept.matches[offset],
            )
          }
      } else {
        result == read
      }
  }

  var batch = try snapshot.next_pairs(edit cursor)
  if threshold > snapshot.manifest.index.threshold {
    for offset, edit matches in batch.matches {
      matches.retain(found => still_meets(threshold, sets, batch.first + offset, found))
    }
  }

  batch
}

// No pair of the batch has just one of its responses on this side.
spec fn never_crosses(batch: PairBatch, side: Set<Int>) -> Bool {
  every offset, matches in batch.matches {
    every found in matches { side.has(found.earlier) == side.has(batch.first + offset) }
  }
}

spec fn no_pair_crosses(side: Set<Int>) -> Bool {
  every next_kept_pairs returned read {
    if read is some(batch) { never_crosses(batch, side) }
  }
}

fn stored_groups(snapshot: Snapshot, sets: [WordSet], threshold: Percent) -> List<List<Size>> {
  // Every response that was received is in exactly one group.
  spec total = snapshot.manifest.received
  claim if succeeds {
    result.sum(group => group.size) == total and every response in 0..total {
      any group in result { group.has(response) }
    }
  }

  // It reads the stored pairs to their end, and each that's kept is within one group.
  claim never uses Snapshot.next_pairs except [next_kept_pairs]
  claim if succeeds { last Snapshot.next_pairs returned none }
  claim if succeeds {
    every next_kept_pairs returned read {
      if read is some(batch) {
        every offset, matches in batch.matches {
          every found in matches {
            any group in result {
              group.has(found.earlier) and any member in group { member == batch.first + offset }
            }
          }
        }
      }
    }
  }

  // Only a chain of pairs puts two responses together. That is, however the responses are split
  // into two sides, if no pair has one on each side then no group does.
  claim every side: Set<Int> {
    if succeeds and no_pair_crosses(side) {
      every group in result {
        every member in group { side.has(member) == side.has(group[0]) }
      }
    }
  }

  var grouping = Grouping.new(snapshot.manifest.received)
  var cursor = PairCursor.new()
  loop {
    invariant every next_kept_pairs returned read {
      if read is some(done) { has_linked(grouping, done, done.matches.size) }
    }

    invariant every side: Set<Int> {
      if no_pair_crosses(side) { no_group_crosses(grouping, side) }
    }

    batch = next_kept_pairs(snapshot, sets, threshold, edit cursor) else return grouping.groups()
    link_batch(edit grouping, batch)
  }
}

fn link_batch(edit grouping: Grouping, batch: PairBatch) {
  claim has_only_merged(old grouping, grouping) and has_linked(grouping, batch, batch.matches.size)
  claim every side: Set<Int> {
    if no_group_crosses(old grouping, side) and never_crosses(batch, side) {
      no_group_crosses(grouping, side)
    }
  }

  for offset, matches in batch.matches {
    later = batch.first + offset
    for at, found in matches {
      invariant has_only_merged(old grouping, grouping) and has_linked(grouping, batch, offset)
      invariant every done in matches[..at] { are_linked(grouping, done.earlier, later) }
      invariant every side: Set<Int> {
        if no_group_crosses(old grouping, side) and never_crosses(batch, side) {
          no_group_crosses(grouping, side)
        }
      }

      grouping.link(found.earlier, later)
    }
  }
}

// Prints a row for every response, even one that's in a group by itself.
pub fn print_groups(snapshot: Snapshot, tried: Percent?) {
  claim if is_unfinished(snapshot.manifest) { fails and print_table never called }
  claim before print_table(_, _) { store.has_read_a_right_index() }

  check_joined(snapshot.manifest)
  responses = snapshot.responses()
  indexed = snapshot.indexed()
  _ = recheck.index(responses, indexed)
  groups = groups_of(snapshot, indexed.sets, tried)
  print_table(["group", "size", "id"], print_row => {
    for at, members in groups {
      for member in members {
        print_row(["{at + 1}", "{members.size}", responses[member].id])
      }
    }
  })
}

// Each row says how many distinctive words there are, and lists the `top` rarest.
pub fn print_words(snapshot: Snapshot, top: Size, tried: Percent?) {
  claim if is_unfinished(snapshot.manifest) { fails and print_table never called }
  claim before print_table(_, _) { store.has_read_a_right_index() }

  check_joined(snapshot.manifest)
  responses = snapshot.responses()
  indexed = snapshot.indexed()
  _ = recheck.index(responses, indexed)
  groups = groups_of(snapshot, indexed.sets, tried)
  found = distinctive.by_response(indexed.words, indexed.sets, groups)
  print_table(["group", "id", "count", "words"], print_row => {
    for at, members in groups {
      for member in members {
        listed = found[member].first_items(top).map(rank => indexed.words[rank][..]).join(" ")
        print_row(["{at + 1}", responses[member].id, "{found[member].size}", listed])
      }
    }
  })
}

pub fn print_passages(responses: [Response], stored: Letters, share: Percent) {
  known = Campaigns.new(stored)
  findings = known.findings(responses, share)
  headings: List<Text> = ["id", "campaign", "percent", "own_words", "own_text"]
  print_table(headings, quoting: :rest_of_row, fill: print_row => {
    for at, finding in findings {
      var name = "", percent = ""
      if finding.membership is some(membership) {
        campaign = known.all[membership.campaign]
        name = campaign.name
        percent = "{100 * membership.shared / campaign.phrase_count}"
      }

      own = finding.own
      print_row([responses[at].id, name, percent, "{own.word_count}", own.printed()])
    }
  })
}

pub fn print_campaigns(responses: [Response], stored: Letters, share: Percent) {
  known = Campaigns.new(stored)
  tallies = known.tallies(known.findings(responses, share))
  headings: List<Text> = ["campaign", "responses", "with_own_text", "letter"]
  print_table(headings, quoting: :rest_of_row, fill: print_row => {
    for tally in tallies {
      print_row([tally.name, "{tally.responses}", "{tally.with_own_text}", tally.letter])
    }
  })
}
