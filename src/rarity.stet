// Says which words are rare in the responses as they are now, for one join to search by.
//
// The word order can't follow a word that becomes common, such as one in a website's footer. A
// search by that word would make every response a candidate for every other. So a join gives each
// word a search key, to use in place of its rank. That changes no overlap.
part proofs/rarity

import parallel
import ./exhaustive { is_index_of, words_in_both }
import ./order { Usage, user_count }
import ./response { Response }
import ./similarity { Rank, WordSet, shared_words }
import ./words

// A word's number in one join's search. The higher its key, the rarer the word. Keys are never
// stored, and the next join may give other ones.
pub type SearchKey = u32

// The words of one response as a join searches by them, rarest first.
pub type KeySet { pub readonly keys: List<SearchKey> }
  where every at in 1..keys.size { keys[at - 1] > keys[at] }

pub fn KeySet.of(take keys: List<SearchKey>) -> KeySet {
  claim every key: SearchKey { result.keys.has(key) == (old keys).has(key) }

  keys.sort_by_int(key => -Int(key))
  keys.dedup()
  KeySet { keys }
}

pub type Rarity {
  ranks: List<Rank>,      // by key, so the commonest word is first
  keys: List<SearchKey>,  // by rank
}
  claim @keys.size == @ranks.size
  claim every key, rank in @ranks { rank < @keys.size and @keys[rank] == key }
  claim every rank, key in @keys { key < @ranks.size and @ranks[key] == rank }

// Words that are used equally keep the word order.
pub fn Rarity.of(words: [Text], joined: [WordSet], waiting: Usage) -> Rarity {
  claim result.word_count() == words.size

  // The higher a word's key, the fewer responses use it, whenever they arrived.
  claim every at in 1..words.size {
    users_of(result.ranks[at - 1], words, joined, waiting.texts)
      >= users_of(result.ranks[at], words, joined, waiting.texts)
  }

  var users = words.map(word => waiting.users_of(word))
  for done, set in joined {
    invariant users.size == words.size
    invariant every each, count in users {
      count == users_of(each, words, joined[..done], waiting.texts)
    }

    spec before = users
    for at, rank in set.ranks {
      invariant users.size == words.size
      invariant every each, count in users {
        count == before[each] + set.ranks[..at].count(seen => seen == each)
      }

      users[rank] += 1
    }
  }

  ranks = List.filled_by(words.size, rank => Rank(rank)).sorted_by(rank => -users[rank])
  var keys = List.filled(words.size, SearchKey(0))
  for key, rank in ranks { keys[rank] = SearchKey(key) }
  Rarity { ranks, keys }
}

pub fn Rarity.key_sets(self, sets: [WordSet]) -> List<KeySet> {
  claim @are_same_sets(sets, result)

  parallel.map(sets, set => KeySet.of(set.ranks.map(rank => @keys[rank])))
}
