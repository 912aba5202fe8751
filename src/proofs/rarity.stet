// Why a join can search by numbers of its own.
part of rarity

spec fn users_of(rank: Int, words: [Text], joined: [WordSet], waiting: [Str]) -> Int {
  word = words.get(rank) else return 0
  joined.sum(set => set.ranks.count(each => each == rank)) + user_count(waiting, word)
}

pub spec fn Rarity.word_count(self) -> Int { @ranks.size }

// The order's words, each at its number.
pub spec fn Rarity.arranged(self, words: [Text]) -> [Text] {
  @ranks.map(rank => words.get(rank) else "")
}

spec fn Rarity.are_same_words(self, ranked: WordSet, numbered: WordSet) -> Bool {
  (every rank in ranked.ranks { rank < @numbers.size and numbered.ranks.has(@numbers[rank]) })
    and every number in numbered.ranks { number < @ranks.size and ranked.ranks.has(@ranks[number]) }
}

pub spec fn Rarity.renumbers(self, ranked: [WordSet], numbered: [WordSet]) -> Bool {
  ranked.size == numbered.size and every at, set in ranked { @are_same_words(set, numbered[at]) }
}

pub proof fn renumbering_keeps_the_words(
  rarity: Rarity,
  responses: [Response],
  words: [Text],
  ranked: [WordSet],
  numbered: [WordSet],
) {
  require rarity.word_count() == words.size, rarity.renumbers(ranked, numbered)
  require is_index_of(responses, words, ranked)
  claim is_index_of(responses, rarity.arranged(words), numbered)
}
