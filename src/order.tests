import ./store { Indexed }

fn WordOrder.learn(edit self, texts: [Str]) {
  for word in @unranked_words(Usage.of(texts)) { @add(word) }
}

// Returns what a first join of these texts would store.
pub fn index_of(texts: [Str]) -> Indexed {
  var order = WordOrder.new()
  order.learn(texts)
  sets = texts.map(text => order.word_set(text) else panic("every word was ranked"))
  Indexed { words: order.words, sets }
}

test "words are ranked by how many responses use them, and then in code-point order" {
  var order = WordOrder.new()
  order.learn(["zoo zoo zoo the", "the park", "the park bench"])
  expect order.words == ["the", "park", "bench", "zoo"]
  expect order.word_set("The zoo park")?.ranks == [3, 1, 0]
  expect order.word_set("the pond") is none
}

test "later responses add words, and move none" {
  var order = WordOrder.new()
  order.learn(["the zoo", "the"])
  order.learn(["zoo pond", "zoo pond ape", "zoo"])
  order.add("the")
  expect order.words == ["the", "zoo", "pond", "ape"]
}

test "every text that was learned has a rank for each word" (first: Text, second: Text) {
  var order = WordOrder.new()
  order.learn([first])
  order.learn([second])
  for text in [first, second] {
    expect order.word_set(text) is some(set)
      and Set.of(set.ranks.map(rank => copy order.words[rank])) == words.of(text)
  }
}
