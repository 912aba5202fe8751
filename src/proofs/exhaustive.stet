// Why comparing two word sets is the same as comparing their texts.
part of exhaustive

spec fn spelled(order: [Text], set: WordSet) -> [Text] {
  set.ranks.map(rank => order.get(rank) else "")
}

proof fn set_lists_its_words(order: [Text], set: WordSet, text: Str) {
  require order.all_distinct(word => word), spells(order, set, text)
  claim is_permutation(spelled(order, set), words.list(text))

  listed = spelled(order, set)
  prove every j in 0..set.ranks.size {
    every i in 0..j { set.ranks[i] > set.ranks[j] }
  }

  // The two lists have the same words, and neither repeats one.
  prove every word in listed + words.list(text) {
    listed.count_of(word) == words.list(text).count_of(word)
  }
}

pub proof fn sets_stand_for_texts(order: [Text], a: WordSet, b: WordSet, a_text: Str, b_text: Str) {
  require order.all_distinct(word => word), spells(order, a, a_text), spells(order, b, b_text)
  claim a.ranks.size == words.list(a_text).size and b.ranks.size == words.list(b_text).size
  claim shared_words(a.ranks, b.ranks) == words_in_both(a_text, b_text)

  set_lists_its_words(order, a, a_text)

  // The shared words are counted among b's, whichever way those are listed.
  set_lists_its_words(order, b, b_text)
  prove shared_words(a.ranks, b.ranks) == spelled(order, b).count(word => words.has(a_text, word))
}

// A new index is right, and stays right as responses and words are added after those that it has.
pub proof fn an_index_stays_right(
  responses: [Response],
  order: [Text],
  sets: [WordSet],
  more_responses: [Response],
  more_words: [Text],
) {
  claim is_index_of(responses, [], [])
  claim if is_index_of(responses, order, sets) and (order + more_words).all_distinct(word => word) {
    is_index_of(responses + more_responses, order + more_words, sets)
  }
}

pub proof fn an_index_stands_for_its_texts(responses: [Response], order: [Text], sets: [WordSet]) {
  claim every a in 0..sets.size {
    every b in 0..sets.size {
      if is_index_of(responses, order, sets) {
        sets[a].ranks.size == words.list(responses[a].text).size
          and sets[b].ranks.size == words.list(responses[b].text).size
          and shared_words(sets[a].ranks, sets[b].ranks)
            == words_in_both(responses[a].text, responses[b].text)
      }
    }
  } by {
    sets_stand_for_texts(order, sets[a], sets[b], responses[a].text, responses[b].text)
  }
}
