// The order of an index's words, from the commonest to the rarest.
//
// The join is exact under any order, as long as every response is sorted by the same one. Rarity
// only makes it fast. So a word is ranked once, and later responses never move it.
import ./similarity { Rank, WordSet }
import ./words

pub type WordOrder { pub readonly words: List<Text> = [], ranks: Map<Text, Rank> = Map() }
  // No two words have the same rank.
  claim every word, rank in @ranks { rank < @words.size and @words[rank] == word }

  // A word that has a rank keeps it.
  claim every method {
    every word, rank in old @ranks { @ranks.get(word) == rank }
  }

pub fn WordOrder.new() -> WordOrder { WordOrder {} }

// Ranks a word as the rarest of all, unless it has a rank already.
pub fn WordOrder.add(edit self, word: Text) {
  claim @ranks.has(word)

  if @ranks.has(word) { return }
  @ranks[word] = Rank(@words.size)
  @words.push(word)
}

// Returns the words of these texts that have no rank yet, starting with those that the most texts
// use. Ties are alphabetical, so the order of the texts makes no difference.
pub fn WordOrder.unranked_words(self, texts: [Str]) -> List<Text> {
  var users = Map<Text, Int>()
  for text in texts {
    for word in words.of(text) {
      if not @ranks.has(word) { users.increment(word) }
    }
  }

  users.entry_list().sorted_by(entry => (-entry.value, entry.key[..])).map(entry => copy entry.key)
}

// Returns none if the text has a word with no rank.
pub fn WordOrder.word_set(self, text: Str) -> WordSet? {
  var ranks = List<Rank>()
  for word in words.of(text) { ranks.push(try @ranks.get(word)) }
  WordSet.of(ranks)
}
