// What's true of a grouping while the stored pairs are being linked.
part of reports

spec fn are_linked(grouping: Grouping, a: Int, b: Int) -> Bool {
  0 <= a < grouping.total and 0 <= b < grouping.total and grouping.are_together(a, b)
}

// The pairs of the batch's first `count` responses are each within a group.
spec fn has_linked(grouping: Grouping, batch: PairBatch, count: Int) -> Bool {
  every offset, matches in batch.matches {
    offset >= count
      or every found in matches { are_linked(grouping, found.earlier, batch.first + offset) }
  }
}

spec fn has_only_merged(was: Grouping, now: Grouping) -> Bool {
  now.total == was.total and every a in 0..was.total {
    every b in 0..was.total {
      if was.are_together(a, b) { now.are_together(a, b) }
    }
  }
}

spec fn no_group_crosses(grouping: Grouping, side: Set<Int>) -> Bool {
  every a in 0..grouping.total {
    every b in 0..grouping.total {
      if grouping.are_together(a, b) { side.has(a) == side.has(b) }
    }
  }
}
