// Why a join can search by keys of its own.
part of rarity

spec fn users_of(rank: Int, words: [Text], joined: [WordSet], waiting: [Str]) -> Int {
  word = words.get(rank) else return 0
  joined.sum(set => set.ranks.count(each => each == rank)) + user_count(waiting, word)
}

pub spec fn Rarity.word_count(self) -> Int { @ranks.size }

spec fn Rarity.are_same_words(self, ranked: WordSet, keyed: KeySet) -> Bool {
  (every rank in ranked.ranks { rank < @keys.size and keyed.keys.has(@keys[rank]) })
    and every key in keyed.keys { key < @ranks.size and ranked.ranks.has(@ranks[key]) }
}

pub spec fn Rarity.are_same_sets(self, ranked: [WordSet], keyed: [KeySet]) -> Bool {
  ranked.size == keyed.size and every at, set in ranked { @are_same_words(set, keyed[at]) }
}

spec fn Rarity.ranks_of(self, keyed: KeySet) -> [Rank] {
  keyed.keys.map(key => @ranks.get(key) else 0)
}

proof fn keys_list_the_ranks(rarity: Rarity, ranked: WordSet, keyed: KeySet) {
  require rarity.are_same_words(ranked, keyed)
  claim is_permutation(rarity.ranks_of(keyed), ranked.ranks)

  listed = rarity.ranks_of(keyed)
  prove every j in 0..keyed.keys.size {
    every i in 0..j { keyed.keys[i] > keyed.keys[j] }
  }

  prove listed.all_distinct(rank => rank) and ranked.ranks.all_distinct(rank => rank)

  // The two lists have the same ranks, and neither repeats one.
  prove every rank in listed + ranked.ranks { listed.count_of(rank) == ranked.ranks.count_of(rank) }
}

proof fn keys_stand_for_ranks(
  rarity: Rarity,
  a: WordSet,
  b: WordSet,
  a_keyed: KeySet,
  b_keyed: KeySet,
) {
  require rarity.are_same_words(a, a_keyed), rarity.are_same_words(b, b_keyed)
  claim a_keyed.keys.size == a.ranks.size and b_keyed.keys.size == b.ranks.size
  claim shared_words(a_keyed.keys, b_keyed.keys) == shared_words(a.ranks, b.ranks)

  keys_list_the_ranks(rarity, a, a_keyed)
  keys_list_the_ranks(rarity, b, b_keyed)
  prove shared_words(a_keyed.keys, b_keyed.keys)
    == rarity.ranks_of(b_keyed).count(rank => a.ranks.has(rank))
}

// The sets have the sizes and the overlaps of the first few responses' texts.
pub spec fn compare_as_texts(responses: [Response], keyed: [KeySet]) -> Bool {
  keyed.size <= responses.size and every a in 0..keyed.size {
    every b in 0..keyed.size {
      keyed[a].keys.size == words.list(responses[a].text).size
        and keyed[b].keys.size == words.list(responses[b].text).size
        and shared_words(keyed[a].keys, keyed[b].keys)
          == words_in_both(responses[a].text, responses[b].text)
    }
  }
}

pub proof fn keys_change_no_overlap(
  rarity: Rarity,
  responses: [Response],
  order: [Text],
  ranked: [WordSet],
  keyed: [KeySet],
) {
  require rarity.are_same_sets(ranked, keyed)
  require is_index_of(responses, order, ranked)
  claim compare_as_texts(responses, keyed)

  exhaustive.an_index_stands_for_its_texts(responses, order, ranked)
  prove every a in 0..keyed.size {
    every b in 0..keyed.size {
      keyed[a].keys.size == ranked[a].ranks.size
        and keyed[b].keys.size == ranked[b].ranks.size
        and shared_words(keyed[a].keys, keyed[b].keys)
          == shared_words(ranked[a].ranks, ranked[b].ranks)
    }
  } by {
    keys_stand_for_ranks(rarity, ranked[a], ranked[b], keyed[a], keyed[b])
  }
}
