// The terms of the claims about a sweep, and why a first look loses no pair.
part of sweep

spec fn Users.has(self, rank: Rank, lane: Lane) -> Bool {
  rank < @row_by_rank.size and @rows[@row_by_rank[rank]].has(lane)
}

spec fn Users.are_of(self, sets: [WordSet]) -> Bool {
  every rank: Rank {
    every lane in 0..lanes.width {
      @has(rank, lane) == (lane < sets.size and sets[lane].ranks.has(rank))
    }
  }
}

spec fn is_limit(limit: Counts, threshold: Int, sets: [WordSet], size: Int) -> Bool {
  every lane in 0..lanes.width {
    every shared: Int {
      (shared > limit.number(lane)) == is_enough(
        threshold,
        shared,
        if lane < sets.size { sets[lane].ranks.size } else { 0 },
        size,
      )
    }
  }
}

spec fn Overlap.is_right(self, threshold: Int, block: [WordSet], set: WordSet) -> Bool {
  every lane in 0..lanes.width {
    if lane < block.size {
      @paired.has(lane) == is_pair(threshold, block[lane].ranks, set.ranks)
        and @shared.number(lane) == shared_words(block[lane].ranks, set.ranks)
    } else {
      not @paired.has(lane)
    }
  }
}

spec fn are_paired(threshold: Int, sets: [WordSet], a: Int, b: Int) -> Bool {
  0 <= a < sets.size and 0 <= b < sets.size and is_pair(threshold, sets[a].ranks, sets[b].ranks)
}

// These are all of the response's pairs with earlier ones, each once and with the right count.
spec fn are_its_matches(threshold: Int, sets: [WordSet], later: Int, matches: [Match]) -> Bool {
  (every earlier in 0..later {
    if are_paired(threshold, sets, later, earlier) {
      any found in matches { found.earlier == earlier }
    }
  })
    and (every found in matches {
      found.earlier < later
        and are_paired(threshold, sets, later, found.earlier)
        and found.shared == shared_words(sets[later].ranks, sets[found.earlier].ranks)
    })
    and every at in 1..matches.size { matches[at - 1].earlier < matches[at].earlier }
}

// These are the overlaps of the first `count` responses with the block at `first`, in order.
spec fn Sweep.are_overlaps(self, first: Size, count: Int, overlaps: [Overlap]) -> Bool {
  (every overlap in overlaps {
    overlap.response < count and every lane in 0..lanes.width {
      overlap.paired.has(lane) == are_paired(@threshold, @sets, first + lane, overlap.response)
        and if overlap.paired.has(lane) {
          overlap.shared.number(lane)
            == shared_words(@sets[first + lane].ranks, @sets[overlap.response].ranks)
        }
    }
  })
    and (every response in 0..count {
      every later in first..first + lanes.width {
        if are_paired(@threshold, @sets, later, response) {
          any overlap in overlaps {
            overlap.response == response and overlap.paired.has(later - first)
          }
        }
      }
    })
    and every at in 1..overlaps.size { overlaps[at - 1].response < overlaps[at].response }
}

// No pair has just one of its responses on this side.
spec fn splits_no_pair(threshold: Int, sets: [WordSet], side: Set<Int>) -> Bool {
  every a in 0..sets.size {
    every b in 0..sets.size {
      if are_paired(threshold, sets, a, b) { side.has(a) == side.has(b) }
    }
  }
}

// Every response is in exactly one group, and each pair is within one. Only a chain of pairs puts
// two together. That is, if a side splits no pair, then it splits no group.
pub spec fn are_the_groups(threshold: Int, sets: [WordSet], found: [List<Size>]) -> Bool {
  found.sum(group => group.size) == sets.size
    and (every response in 0..sets.size {
      any group in found { group.has(response) }
    })
    and (every later in 0..sets.size {
      every earlier in 0..later {
        if are_paired(threshold, sets, later, earlier) {
          any group in found { group.has(earlier) and group.has(later) }
        }
      }
    })
    and every side: Set<Int> {
      if splits_no_pair(threshold, sets, side) {
        every group in found {
          every member in group { side.has(member) == side.has(group[0]) }
        }
      }
    }
}

spec fn Sweep.has_linked_only_pairs(self, grouping: Grouping) -> Bool {
  every side: Set<Int> {
    if splits_no_pair(@threshold, @sets, side) { no_group_crosses(grouping, side) }
  }
}

// The pairs among the first `count` responses are each within a group.
spec fn Sweep.has_linked(self, grouping: Grouping, count: Int) -> Bool {
  every later in 0..count {
    every earlier in 0..later {
      if are_paired(@threshold, @sets, later, earlier) { grouping.are_together(earlier, later) }
    }
  }
}

// Each group has just the lanes of its members' overlaps.
spec fn gathers(gathered: Map<Size, Lanes>, grouping: Grouping, overlaps: [Overlap]) -> Bool {
  (every overlap in overlaps {
    any member, paired in gathered {
      are_linked(grouping, member, overlap.response) and every lane in 0..lanes.width {
        if overlap.paired.has(lane) { paired.has(lane) }
      }
    }
  })
    and every member, paired in gathered {
      every lane in 0..lanes.width {
        if paired.has(lane) {
          any overlap in overlaps {
            overlap.paired.has(lane) and are_linked(grouping, member, overlap.response)
          }
        }
      }
    }
}

spec fn has_linked_lanes(
  grouping: Grouping,
  member: Int,
  first: Int,
  paired: Lanes,
  count: Int,
) -> Bool {
  every lane in 0..lanes.width {
    if lane < count and paired.has(lane) { are_linked(grouping, member, first + lane) }
  }
}

spec fn no_lane_crosses(member: Int, first: Size, paired: Lanes, side: Set<Int>) -> Bool {
  every lane in 0..lanes.width {
    if paired.has(lane) { side.has(member) == side.has(first + lane) }
  }
}

proof fn sharing_is_mutual(a: [Rank], b: [Rank]) {
  require a.all_distinct(rank => rank), b.all_distinct(rank => rank)
  claim shared_words(a, b) == shared_words(b, a)
  decreases a.size

  if a.size > 0 { sharing_is_mutual(a[..a.size - 1], b) }
}

proof fn a_pair_shares_enough_of_each(threshold: Percent, a: WordSet, b: WordSet) {
  claim if is_pair(threshold, a.ranks, b.ranks) {
    100 * shared_words(a.ranks, b.ranks) >= threshold * b.ranks.size
  }

  sharing_is_mutual(a.ranks, b.ranks)
}

// On an index that has passed its check, a sweep's pairs are those of the texts themselves.
pub proof fn a_sweep_compares_the_texts(
  threshold: Percent,
  responses: [Response],
  order: [Text],
  sets: [WordSet],
  later: Size,
  matches: [Match],
) {
  require exhaustive.is_index_of(responses, order, sets), later < sets.size
  require are_its_matches(threshold, sets, later, matches)
  claim exhaustive.are_its_pairs(threshold, responses, later, matches)

  exhaustive.an_index_stands_for_its_texts(responses, order, sets)
}
