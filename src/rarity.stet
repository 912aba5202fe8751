// Says which words are rare in the responses as they are now, for one join to search by.
//
// The word order can't follow a word that becomes common, such as one in a website's footer. A
// search by that word would make every response a candidate for every other. So a join numbers the
// words for its own use. That changes no overlap, and none of its numbers is stored.
part proofs/rarity

import parallel
import ./exhaustive { is_index_of }
import ./order { Usage, spells, user_count }
import ./response { Response }
import ./similarity { Rank, WordSet }

pub type Rarity {
  ranks: List<Rank>,    // commonest first
  numbers: List<Rank>,  // where each rank is in that list
}
  claim @numbers.size == @ranks.size
  claim every number, rank in @ranks { rank < @numbers.size and @numbers[rank] == number }
  claim every rank, number in @numbers { number < @ranks.size and @ranks[number] == rank }

// Words that are used equally keep the word order.
pub fn Rarity.of(words: [Text], joined: [WordSet], waiting: Usage) -> Rarity {
  claim result.word_count() == words.size

  // The higher a word's number, the fewer responses use it, whenever they arrived.
  claim every at in 1..words.size {
    users_of(result.ranks[at - 1], words, joined, waiting.texts)
      >= users_of(result.ranks[at], words, joined, waiting.texts)
  }

  var users = words.map(word => waiting.users_of(word))
  for done, set in joined {
    invariant users.size == words.size
    invariant every each, count in users {
      count == users_of(each, words, joined[..done], waiting.texts)
    }

    spec before = users
    for at, rank in set.ranks {
      invariant users.size == words.size
      invariant every each, count in users {
        count == before[each] + set.ranks[..at].count(seen => seen == each)
      }

      users[rank] += 1
    }
  }

  ranks = List.filled_by(words.size, rank => Rank(rank)).sorted_by(rank => -users[rank])
  var numbers = List.filled(words.size, Rank(0))
  for number, rank in ranks { numbers[rank] = Rank(number) }
  Rarity { ranks, numbers }
}

pub fn Rarity.renumbered(self, sets: [WordSet]) -> List<WordSet> {
  claim @renumbers(sets, result)

  parallel.map(sets, set => WordSet.of(set.ranks.map(rank => @numbers[rank])))
}
