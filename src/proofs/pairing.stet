// What's true of a grouping while the stored pairs are being linked.
part of pairing

// The pairs of the batch's first `count` responses are each within a group.
spec fn has_linked(grouping: Grouping, batch: PairBatch, count: Int) -> Bool {
  every offset, matches in batch.matches {
    offset >= count
      or every found in matches { are_linked(grouping, found.earlier, batch.first + offset) }
  }
}
