// Finds a response's pairs without comparing it with every other response.
//
// Take the rarest word that a pair shares. Every other shared word comes after it in both sets, so
// it has to come early in both, or too few would be left. So the table holds only the first few
// words of each set, its prefix, and is searched only for the words of a prefix.
part proofs/search

import bitset { BitSet }
import ./response { ResponseNumber }
import ./similarity { Match, Percent, Rank, WordSet, is_enough, is_pair, shared_words }

// Says that a response of `size` words has some word in its prefix, at this position.
data Posting { response: ResponseNumber, size: u32, position: u32 }

// A join builds this in memory. It's no part of the stored index.
pub type SearchTable {
  pub readonly threshold: Percent,
  pub readonly sets: List<WordSet> = [],  // by response
  postings: List<List<Posting>> = [],     // by rank
}
  // Every word of every prefix has its posting.
  claim every response, set in @sets {
    every position in 0..set.ranks.size {
      if 100 * (set.ranks.size - position) >= @threshold * set.ranks.size {
        is_posted(@postings, set.ranks, response, position)
      }
    }
  }

  // No other word has one.
  claim every rank, postings in @postings {
    every posting in postings {
      @sets.get(posting.response) is some(set)
        and is_in_prefix(@threshold, set.ranks, posting.position, rank)
    }
  }

spec fn is_in_prefix(threshold: Int, ranks: [Rank], position: Int, rank: Int) -> Bool {
  0 <= position < ranks.size
    and ranks[position] == rank
    and 100 * (ranks.size - position) >= threshold * ranks.size
}

spec fn is_posted(postings: [List<Posting>], ranks: [Rank], response: Int, position: Int) -> Bool {
  0 <= position < ranks.size
    and ranks[position] < postings.size
    and any posting in postings[ranks[position]] {
      posting.response == response and posting.size == ranks.size and posting.position == position
    }
}

pub fn SearchTable.new(threshold: Percent) -> SearchTable { SearchTable { threshold } }

// Adds the next response.
pub fn SearchTable.add(edit self, take set: WordSet) {
  claim @sets == old @sets + [old set] and @threshold == old @threshold

  response = ResponseNumber(@sets.size)
  size = u32(set.ranks.size)
  for position in 0..similarity.prefix_size(@threshold, size) {
    invariant every done in 0..position { is_posted(@postings, set.ranks, response, done) }

    // The new postings belong to a set that hasn't been pushed yet.
    invariant every each, postings in @postings {
      every posting in postings {
        (@sets + [set]).get(posting.response) is some(owner)
          and is_in_prefix(@threshold, owner.ranks, posting.position, each)
      }
    }

    rank = Int(set.ranks[position])
    @postings.grow_to(rank + 1, [])
    @postings[rank].push(Posting { response, size, position: u32(position) })
  }

  @sets.push(set)
}

pub fn SearchTable.add_all(edit self, take sets: List<WordSet>) {
  claim @sets == old @sets + old sets and @threshold == old @threshold

  for set in take sets { @add(set) }
}

// Returns the pairs that a response makes with the ones before it.
pub fn SearchTable.matches(self, response: Size) -> List<Match> {
  require response < @sets.size

  // No pair is missed.
  claim every earlier in 0..response {
    if is_pair(@threshold, @sets[response].ranks, @sets[earlier].ranks) {
      any found in result { found.earlier == earlier }
    }
  }

  // No pair is made up, and each has the right count.
  claim every found in result {
    found.earlier < response
      and is_pair(@threshold, @sets[response].ranks, @sets[found.earlier].ranks)
      and found.shared == shared_words(@sets[response].ranks, @sets[found.earlier].ranks)
  }

  // No pair is listed twice.
  claim every at in 1..result.size { result[at - 1].earlier < result[at].earlier }

  own = @sets[response].ranks
  own_words = BitSet.of(own.map(rank => Size(rank)))
  var matches = List<Match>()
  candidates = @candidates(response).list()
  prove every rank: Rank { own_words.has(rank) == own.has(rank) }
  for at, earlier in candidates {
    invariant every found in matches { at > 0 and found.earlier <= candidates[at - 1] }

    other = @sets[earlier].ranks
    prove other.count(rank => own_words.has(rank)) == shared_words(own, other)
    needed = similarity.min_shared(@threshold, own.size, other.size)
    if count_shared(own_words, other, needed) is some(shared) {
      matches.push(Match { earlier: ResponseNumber(earlier), shared: u32(shared) })
    }
  }

  matches
}

// Returns the earlier responses that share a prefix word with this one, and pass both filters.
fn SearchTable.candidates(self, response: Size) -> BitSet {
  require response < @sets.size
  claim every number: Int {
    if result.has(number) { number < response }
  }

  claim every earlier in 0..response {
    if is_pair(@threshold, @sets[response].ranks, @sets[earlier].ranks) { result.has(earlier) }
  }

  own = @sets[response].ranks
  var candidates = BitSet.new()
  for position in 0..similarity.prefix_size(@threshold, own.size) {
    invariant every earlier in 0..response {
      every done in 0..position {
        if is_reachable(self, own, earlier, done) { candidates.has(earlier) }
      }
    }

    postings = @postings[own[position]]
    for at, posting in postings {
      invariant every seen in postings[..at] {
        if seen.response < response and passes_filters(@threshold, own.size, position, seen) {
          candidates.has(seen.response)
        }
      }

      if posting.response < response
          and sizes_allow(@threshold, own.size, posting.size)
          and positions_allow(@threshold, own.size, position, posting) {
        candidates.add(posting.response)
      }
    }
  }

  prove every earlier in 0..response {
    if is_pair(@threshold, own, @sets[earlier].ranks) { candidates.has(earlier) }
  } by {
    a_pair_is_reachable(self, response, earlier)
  }

  candidates
}

// The length filter: would the two be a pair if the smaller set were wholly inside the larger?
fn sizes_allow(threshold: Percent, a_size: Size, b_size: Size) -> Bool {
  claim if a_size > 0 and b_size > 0 {
    result == is_enough(threshold, min(a_size, b_size), a_size, b_size)
  }

  100 * min(a_size, b_size) >= threshold * max(a_size, b_size)
}

// The position filter: would the two be a pair if they shared all that they could from this word
// on? That overlooks any rarer word that they share, but such a word has a posting of its own.
fn positions_allow(threshold: Percent, size: Size, position: Size, other: Posting) -> Bool {
  at_most = min(size - position, Int(other.size) - other.position)
  100 * at_most >= threshold * (size + other.size - at_most)
}

// Returns how many of `other` are in `own`, or none as soon as that has to be less than `needed`.
fn count_shared(own: BitSet, other: [Rank], needed: Int) -> Int? {
  spec shared = other.count(rank => own.has(rank))
  claim if shared >= needed { result == shared } else { result is none }

  var possible: Int = other.size
  for at, rank in other {
    // What's possible is the words found so far, and all of those that haven't been looked at.
    invariant possible == other[..at].count(each => own.has(each)) + other.size - at

    if possible < needed { break }
    possible -= Int(not own.has(rank))
  }

  if possible >= needed { possible } else { none }
}
