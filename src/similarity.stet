// Says when two responses are a pair, and what follows from that about their sizes.
import bytes { Bytes }
import ./response { ResponseNumber }

// A threshold: how many of the words that either response uses have to be in both.
pub type Percent = Int where 1 <= it <= 100

// A word's place in the stored word order, which never changes during an index's life. A high rank
// means that the word was rare or came late, and not that it's rare now.
pub type Rank = u32

// The words of one response as they're stored, highest rank first.
pub type WordSet { pub readonly ranks: List<Rank> }
  where every at in 1..ranks.size { ranks[at - 1] > ranks[at] }

pub WordSet is Bytes

pub fn WordSet.of(take ranks: List<Rank>) -> WordSet {
  claim every rank: Rank { result.ranks.has(rank) == (old ranks).has(rank) }

  ranks.sort_by_int(rank => -Int(rank))
  ranks.dedup()
  WordSet { ranks }
}

// An earlier response that's a pair with some later one, and how many words they share.
pub data Match { earlier: ResponseNumber, shared: u32 }

pub Match is Bytes

// The words may be numbered in any way, so long as it's the same in both.
pub spec fn shared_words(a: [u32], b: [u32]) -> Int { b.count(word => a.has(word)) }

// The definition of a pair, for two sets of these sizes that have `shared` words in common.
pub spec fn is_enough(threshold: Int, shared: Int, a_size: Int, b_size: Int) -> Bool {
  shared > 0 and 100 * shared >= threshold * (a_size + b_size - shared)
}

pub spec fn is_pair(threshold: Int, a: [u32], b: [u32]) -> Bool {
  is_enough(threshold, shared_words(a, b), a.size, b.size)
}

pub fn meets(threshold: Percent, shared: Size, a_size: Size, b_size: Size) -> Bool {
  claim result == is_enough(threshold, shared, a_size, b_size)

  shared > 0 and (100 + threshold) * shared >= threshold * (a_size + b_size)
}

// Returns the fewest words that two sets of these sizes have to share to be a pair.
pub fn min_shared(threshold: Percent, a_size: Size, b_size: Size) -> Int {
  claim every shared: Int {
    (shared >= result) == is_enough(threshold, shared, a_size, b_size)
  }

  max((threshold * (a_size + b_size)).ceil_div(100 + threshold), 1)
}

// Returns how many of a set's first words make up its prefix. Those after them are too few to
// make it a pair with any other set.
pub fn prefix_size(threshold: Percent, size: Size) -> Size {
  claim result <= size

  // A position is in the prefix just when the words from there on could be enough by themselves.
  claim every at in 0..size { (at < result) == (100 * (size - at) >= threshold * size) }

  if size == 0 { return 0 }
  size - (threshold * size).ceil_div(100) + 1
}
