// Why the prefixes and the filters can't lose a pair.
part of search

spec fn is_rarest_first(keys: [SearchKey]) -> Bool {
  every j in 0..keys.size {
    every i in 0..j { keys[i] > keys[j] }
  }
}

// If the words of b from j on all come after the first i of a, each one that's shared needs its own
// place in the rest of a.
proof fn shared_words_fit(a: [SearchKey], b: [SearchKey], i: Int, j: Int) {
  require is_rarest_first(a), is_rarest_first(b), 0 <= i <= a.size, 0 <= j <= b.size
  require j == b.size or every k in 0..i { a[k] > b[j] }
  claim shared_words(a, b[j..]) <= a.size - i
  decreases b.size - j

  if j < b.size {
    if a.find(b[j]) is some(k) {
      shared_words_fit(a, b, k + 1, j + 1)
    } else {
      shared_words_fit(a, b, i, j + 1)
    }
  }
}

// The rarest shared word is at i in a and at j in b, and the others all come after it.
spec fn starts_overlap(a: [SearchKey], b: [SearchKey], i: Int, j: Int) -> Bool {
  0 <= i < a.size
    and 0 <= j < b.size
    and a[i] == b[j]
    and shared_words(a, b) <= min(a.size - i, b.size - j)
}

spec fn overlap_start(a: [SearchKey], b: [SearchKey]) -> (Int, Int) {
  j = b.find_where(key => a.has(key)) else return (0, 0)
  (a.find(b[j]) else 0, j)
}

proof fn overlap_has_a_start(a: [SearchKey], b: [SearchKey]) {
  require is_rarest_first(a), is_rarest_first(b), shared_words(a, b) > 0
  claim starts_overlap(a, b, overlap_start(a, b).0, overlap_start(a, b).1)

  (i, j) = overlap_start(a, b)
  shared_words_fit(a, b, i, j)
}

// The search meets the earlier response under the rarest word that the two share.
spec fn is_reachable(search: SearchTable, own: [SearchKey], earlier: Int, position: Int) -> Bool {
  0 <= position < own.size
    and 100 * (own.size - position) >= search.threshold * own.size
    and own[position] < search.postings.size
    and any posting in search.postings[own[position]] {
      posting.response == earlier and passes_filters(search.threshold, own.size, position, posting)
    }
}

spec fn passes_filters(threshold: Int, size: Int, position: Int, other: Posting) -> Bool {
  is_enough(threshold, min(size, other.size), size, other.size)
    and is_enough(
      threshold,
      min(size - position, Int(other.size) - other.position),
      size,
      other.size,
    )
}

proof fn a_pair_is_reachable(search: SearchTable, response: Int, earlier: Int) {
  require 0 <= earlier < response < search.key_sets.size
  require is_pair(search.threshold, search.key_sets[response].keys, search.key_sets[earlier].keys)
  claim is_reachable(
    search,
    search.key_sets[response].keys,
    earlier,
    overlap_start(search.key_sets[response].keys, search.key_sets[earlier].keys).0,
  )

  a = search.key_sets[response].keys
  b = search.key_sets[earlier].keys
  overlap_has_a_start(a, b)
}
