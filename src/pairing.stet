// Finds the pairs and the groups for a report, at the store's threshold or at one that's tried.
part proofs/pairing

import ./groups { Grouping, are_linked, has_only_merged, no_group_crosses }
import ./similarity { Match, Percent, WordSet }
import ./store { PairBatch, PairCursor, Snapshot }
import ./sweep { Sweep }

// Where a report's pairs come from: the stored ones that meet a threshold, or a fresh comparison.
type Source = stored(Percent) | swept(Sweep)

// The stored pairs have all that's needed, unless the threshold is below the store's.
fn choose_source(snapshot: Snapshot, sets: [WordSet], tried: Percent?) -> Source {
  threshold = tried else snapshot.manifest.index.threshold
  if threshold >= snapshot.manifest.index.threshold { return :stored(threshold) }

  // A sweep doesn't use the stored pairs, but a report still fails if they're damaged.
  snapshot.each_pair((_, _) => {})
  :swept(Sweep.new(threshold, sets))
}

// Passes on each pair that meets the threshold that's being tried, or else the store's.
pub fn each_pair<E>(
  snapshot: Snapshot,
  sets: [WordSet],
  tried: Percent?,
  visit: fn(Size, Match) fails E,
) {
  match choose_source(snapshot, sets, tried) {
    :swept(fresh) => fresh.each_pair(visit)
    :stored(threshold) => {
      var cursor = PairCursor.new()
      while next_kept_pairs(snapshot, sets, threshold, edit cursor) is some(batch) {
        batch.each_pair(visit)
      }
    }
  }
}

// Returns the groups that those same pairs connect.
pub fn groups_of(snapshot: Snapshot, sets: [WordSet], tried: Percent?) -> List<List<Size>> {
  require sets.size == snapshot.manifest.received

  // At any threshold, every response that was received is in exactly one group.
  spec total = snapshot.manifest.received
  claim if succeeds {
    result.sum(group => group.size) == total and every response in 0..total {
      any group in result { group.has(response) }
    }
  }

  // The stored pairs are used only if they include every pair at the figure that was asked for.
  spec own = snapshot.manifest.index.threshold
  claim if succeeds {
    if tried is some(lower) and lower < own {
      sweep.are_the_groups(lower, sets, result)
    } else {
      last stored_groups(_, _, figure) returned found
        and figure == (tried else own)
        and found == result
    }
  }

  match choose_source(snapshot, sets, tried) {
    :swept(fresh) => fresh.groups()
    :stored(threshold) => stored_groups(snapshot, sets, threshold)
  }
}

spec fn keeps_those_that_meet(
  threshold: Int,
  sets: [WordSet],
  later: Int,
  matches: [Match],
  kept: [Match],
) -> Bool {
  every found: Match {
    kept.has(found)
      == (matches.has(found)
        and sets.get(later) is some(a)
        and sets.get(found.earlier) is some(b)
        and similarity.is_enough(threshold, found.shared, a.ranks.size, b.ranks.size))
  }
}

// Reads a batch of the stored pairs, and keeps those that meet the threshold. They all meet the
// store's own.
fn next_kept_pairs(
  snapshot: Snapshot,
  sets: [WordSet],
  threshold: Percent,
  edit cursor: PairCursor,
) -> PairBatch? {
  claim if succeeds {
    Snapshot.next_pairs.calls.size == 1
      and last Snapshot.next_pairs returned read
      and if read is some(whole) and threshold > snapshot.manifest.index.threshold {
        result is some(kept)
          and kept.first == whole.first
          and kept.matches.size == whole.matches.size
          and every offset, matches in whole.matches {
            keeps_those_that_meet(
              threshold,
              sets,
              whole.first + offset,
              matches,
              kept.matches[offset],
            )
          }
      } else {
        result == read
      }
  }

  var batch = try snapshot.next_pairs(edit cursor)
  if threshold > snapshot.manifest.index.threshold {
    for offset, edit matches in batch.matches {
      matches.retain(found => still_meets(threshold, sets, batch.first + offset, found))
    }
  }

  batch
}

fn still_meets(threshold: Percent, sets: [WordSet], later: Size, found: Match) -> Bool {
  similarity.meets(threshold, found.shared, sets[later].ranks.size, sets[found.earlier].ranks.size)
}

// No pair of the batch has just one of its responses on this side.
spec fn never_crosses(batch: PairBatch, side: Set<Int>) -> Bool {
  every offset, matches in batch.matches {
    every found in matches { side.has(found.earlier) == side.has(batch.first + offset) }
  }
}

spec fn no_pair_crosses(side: Set<Int>) -> Bool {
  every next_kept_pairs returned read {
    if read is some(batch) { never_crosses(batch, side) }
  }
}

fn stored_groups(snapshot: Snapshot, sets: [WordSet], threshold: Percent) -> List<List<Size>> {
  // Every response that was received is in exactly one group.
  spec total = snapshot.manifest.received
  claim if succeeds {
    result.sum(group => group.size) == total and every response in 0..total {
      any group in result { group.has(response) }
    }
  }

  // It reads the stored pairs to their end, and each that's kept is within one group.
  claim never uses Snapshot.next_pairs except [next_kept_pairs]
  claim if succeeds { last Snapshot.next_pairs returned none }
  claim if succeeds {
    every next_kept_pairs returned read {
      if read is some(batch) {
        every offset, matches in batch.matches {
          every found in matches {
            any group in result {
              group.has(found.earlier) and any member in group { member == batch.first + offset }
            }
          }
        }
      }
    }
  }

  // Only a chain of pairs puts two responses together. That is, however the responses are split
  // into two sides, if no pair has one on each side then no group does.
  claim every side: Set<Int> {
    if succeeds and no_pair_crosses(side) {
      every group in result {
        every member in group { side.has(member) == side.has(group[0]) }
      }
    }
  }

  var grouping = Grouping.new(snapshot.manifest.received)
  var cursor = PairCursor.new()
  loop {
    invariant every next_kept_pairs returned read {
      if read is some(done) { has_linked(grouping, done, done.matches.size) }
    }

    invariant every side: Set<Int> {
      if no_pair_crosses(side) { no_group_crosses(grouping, side) }
    }

    batch = next_kept_pairs(snapshot, sets, threshold, edit cursor) else return grouping.groups()
    link_batch(edit grouping, batch)
  }
}

fn link_batch(edit grouping: Grouping, batch: PairBatch) {
  claim has_only_merged(old grouping, grouping) and has_linked(grouping, batch, batch.matches.size)
  claim every side: Set<Int> {
    if no_group_crosses(old grouping, side) and never_crosses(batch, side) {
      no_group_crosses(grouping, side)
    }
  }

  for offset, matches in batch.matches {
    later = batch.first + offset
    for at, found in matches {
      invariant has_only_merged(old grouping, grouping) and has_linked(grouping, batch, offset)
      invariant every done in matches[..at] { are_linked(grouping, done.earlier, later) }
      invariant every side: Set<Int> {
        if no_group_crosses(old grouping, side) and never_crosses(batch, side) {
          no_group_crosses(grouping, side)
        }
      }

      grouping.link(found.earlier, later)
    }
  }
}
