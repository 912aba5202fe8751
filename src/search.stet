// Finds a response's pairs without comparing it with every other response.
//
// Take the rarest word that a pair shares. Every other shared word comes after it in both sets, so
// it has to come early in both, or too few would be left. So the table holds only the first few
// words of each set, its prefix, and is searched only for the words of a prefix.
part proofs/search

import bitset { BitSet }
import ./rarity { KeySet, SearchKey }
import ./response { ResponseNumber }
import ./similarity { Match, Percent, is_enough, is_pair, shared_words }

// Says that a response of `size` words has some word in its prefix, at this position.
data Posting { response: ResponseNumber, size: u32, position: u32 }

// A join builds this in memory. It's no part of the stored index.
pub type SearchTable {
  pub readonly threshold: Percent,
  pub readonly key_sets: List<KeySet> = [],  // by response
  postings: List<List<Posting>> = [],        // by key
}
  // Every word of every prefix has its posting.
  claim every response, set in @key_sets {
    every position in 0..set.keys.size {
      if 100 * (set.keys.size - position) >= @threshold * set.keys.size {
        is_posted(@postings, set.keys, response, position)
      }
    }
  }

  // No other word has one.
  claim every key, postings in @postings {
    every posting in postings {
      @key_sets.get(posting.response) is some(set)
        and is_in_prefix(@threshold, set.keys, posting.position, key)
    }
  }

spec fn is_in_prefix(threshold: Int, keys: [SearchKey], position: Int, key: Int) -> Bool {
  0 <= position < keys.size
    and keys[position] == key
    and 100 * (keys.size - position) >= threshold * keys.size
}

spec fn is_posted(
  postings: [List<Posting>],
  keys: [SearchKey],
  response: Int,
  position: Int,
) -> Bool {
  0 <= position < keys.size
    and keys[position] < postings.size
    and any posting in postings[keys[position]] {
      posting.response == response and posting.size == keys.size and posting.position == position
    }
}

pub fn SearchTable.new(threshold: Percent) -> SearchTable { SearchTable { threshold } }

// Adds the next response.
pub fn SearchTable.add(edit self, take set: KeySet) {
  claim @key_sets == old @key_sets + [old set] and @threshold == old @threshold

  response = ResponseNumber(@key_sets.size)
  size = u32(set.keys.size)
  for position in 0..similarity.prefix_size(@threshold, size) {
    invariant every done in 0..position { is_posted(@postings, set.keys, response, done) }

    // The new postings belong to a set that hasn't been pushed yet.
    invariant every each, postings in @postings {
      every posting in postings {
        (@key_sets + [set]).get(posting.response) is some(owner)
          and is_in_prefix(@threshold, owner.keys, posting.position, each)
      }
    }

    key = Int(set.keys[position])
    @postings.grow_to(key + 1, [])
    @postings[key].push(Posting { response, size, position: u32(position) })
  }

  @key_sets.push(set)
}

pub fn SearchTable.add_all(edit self, take sets: List<KeySet>) {
  claim @key_sets == old @key_sets + old sets and @threshold == old @threshold

  for set in take sets { @add(set) }
}

// Returns the pairs that a response makes with the ones before it.
pub fn SearchTable.matches(self, response: Size) -> List<Match> {
  require response < @key_sets.size

  // No pair is missed.
  claim every earlier in 0..response {
    if is_pair(@threshold, @key_sets[response].keys, @key_sets[earlier].keys) {
      any found in result { found.earlier == earlier }
    }
  }

  // No pair is made up, and each has the right count.
  claim every found in result {
    found.earlier < response
      and is_pair(@threshold, @key_sets[response].keys, @key_sets[found.earlier].keys)
      and found.shared == shared_words(@key_sets[response].keys, @key_sets[found.earlier].keys)
  }

  // No pair is listed twice.
  claim every at in 1..result.size { result[at - 1].earlier < result[at].earlier }

  own = @key_sets[response].keys
  own_words = BitSet.of(own.map(key => Size(key)))
  var matches = List<Match>()
  candidates = @candidates(response).list()
  prove every key: SearchKey { own_words.has(key) == own.has(key) }
  for at, earlier in candidates {
    invariant every found in matches { at > 0 and found.earlier <= candidates[at - 1] }

    other = @key_sets[earlier].keys
    prove other.count(key => own_words.has(key)) == shared_words(own, other)
    needed = similarity.min_shared(@threshold, own.size, other.size)
    if count_shared(own_words, other, needed) is some(shared) {
      matches.push(Match { earlier: ResponseNumber(earlier), shared: u32(shared) })
    }
  }

  matches
}

// Returns the earlier responses that share a prefix word with this one, and pass both filters.
fn SearchTable.candidates(self, response: Size) -> BitSet {
  require response < @key_sets.size
  claim every number: Int {
    if result.has(number) { number < response }
  }

  claim every earlier in 0..response {
    if is_pair(@threshold, @key_sets[response].keys, @key_sets[earlier].keys) {
      result.has(earlier)
    }
  }

  own = @key_sets[response].keys
  var candidates = BitSet.new()
  for position in 0..similarity.prefix_size(@threshold, own.size) {
    invariant every earlier in 0..response {
      every done in 0..position {
        if is_reachable(self, own, earlier, done) { candidates.has(earlier) }
      }
    }

    postings = @postings[own[position]]
    for at, posting in postings {
      invariant every seen in postings[..at] {
        if seen.response < response and passes_filters(@threshold, own.size, position, seen) {
          candidates.has(seen.response)
        }
      }

      if posting.response < response
          and sizes_allow(@threshold, own.size, posting.size)
          and positions_allow(@threshold, own.size, position, posting) {
        candidates.add(posting.response)
      }
    }
  }

  prove every earlier in 0..response {
    if is_pair(@threshold, own, @key_sets[earlier].keys) { candidates.has(earlier) }
  } by {
    a_pair_is_reachable(self, response, earlier)
  }

  candidates
}

// The length filter: would the two be a pair if the smaller set were wholly inside the larger?
fn sizes_allow(threshold: Percent, a_size: Size, b_size: Size) -> Bool {
  claim if a_size > 0 and b_size > 0 {
    result == is_enough(threshold, min(a_size, b_size), a_size, b_size)
  }

  100 * min(a_size, b_size) >= threshold * max(a_size, b_size)
}

// The position filter: would the two be a pair if they shared all that they could from this word
// on? That overlooks any rarer word that they share, but such a word has a posting of its own.
fn positions_allow(threshold: Percent, size: Size, position: Size, other: Posting) -> Bool {
  at_most = min(size - position, Int(other.size) - other.position)
  100 * at_most >= threshold * (size + other.size - at_most)
}

// Returns how many of `other` are in `own`, or none as soon as that has to be less than `needed`.
fn count_shared(own: BitSet, other: [SearchKey], needed: Int) -> Int? {
  spec shared = other.count(key => own.has(key))
  claim if shared >= needed { result == shared } else { result is none }

  var possible: Int = other.size
  for at, key in other {
    // What's possible is the words found so far, and all of those that haven't been looked at.
    invariant possible == other[..at].count(each => own.has(each)) + other.size - at

    if possible < needed { break }
    possible -= Int(not own.has(key))
  }

  if possible >= needed { possible } else { none }
}
